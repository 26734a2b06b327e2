// What's true of the whole job, however it got there. A new job is safe, and rules.stet requires a
// proof that every change keeps it so. None of this runs.
part of state

pub proof fn new_job_is_safe() {
  claim State {}.is_safe()
  claim State {}.is_well_connected()
  claim State {}.history_is_sound()
}

spec fn State.is_safe(self) -> Bool {
  @panels_are_safe() and @loads_add_up() and @drafts_are_well_placed() and @amendments_fit()
}

// What a feeder really carries on a phase, in ten-thousandths of an amp: the circuits of every
// panel that it serves, each counted once.
spec fn State.true_load(self, feeder_id: Text, phase: Phase) -> Int {
  @panels.sum(panel => if panel.feeders.has(feeder_id) {
    load.own_load(panel.schedule, phase)
  } else {
    0
  })
}

spec fn State.panels_are_safe(self) -> Bool {
  every id: Text {
    if @panels.row(id) is some(panel) {
      panel.feeders.size > 0
        and panel.feeders[0] == id
        and placement.is_well_placed(panel.schedule)
        and every phase: Phase {
          @true_load(id, phase) <= panel.schedule.feeder_amps.units * 100
        }
    }
  }
}

spec fn State.recorded_load(self, feeder_id: Text, phase: Phase) -> Int {
  if @loads.row(feeder_id) is some(total) { total.on(phase).units } else { 0 }
}

// The running totals are right, and only a panel's feeder has one.
spec fn State.loads_add_up(self) -> Bool {
  every id: Text {
    (@loads.row(id) is none or @panels.row(id) is not none)
      and every phase: Phase { @recorded_load(id, phase) == @true_load(id, phase) }
  }
}

spec fn State.drafts_are_well_placed(self) -> Bool {
  every id: Text {
    if @drafts.row(id) is some(draft) and draft.proposal is :whole(schedule) {
      placement.is_well_placed(schedule)
    }
  }
}

// An amendment fits its panel for as long as none of its slots has changed.
spec fn State.amendments_fit(self) -> Bool {
  every id: Text {
    if @drafts.row(id) is some(draft) and draft.proposal is :amendment(it) {
      @panels.row(draft.panel_id) is some(panel)
        and draft.based_on <= panel.revision
        and if it.is_untouched(panel.slot_history, draft.based_on) { it.fits(panel.schedule) }
    }
  }
}

spec fn State.is_well_connected(self) -> Bool {
  @feeders_are_chains()
    and @none_are_too_deep()
    and @phases_are_supplied()
    and @drafts_keep_phases()
    and @retired_are_unused()
}

// `true_load` goes by a panel's list of feeders. This says that the list skips none: it's the
// panel's own, and then all those of the panel that feeds it.
spec fn State.feeders_are_chains(self) -> Bool {
  every id: Text {
    if @panels.row(id) is some(panel) {
      panel.feeders.size > 0 and panel.feeders[0] == id and every at, feeder_id in panel.feeders {
        @panels.row(feeder_id) is some(served) and served.feeders == panel.feeders[at..]
      }
    }
  }
}

spec fn State.none_are_too_deep(self) -> Bool {
  every id: Text {
    if @panels.row(id) is some(panel) { panel.feeders.size <= 50 }
  }
}

// No slot is on a phase that any feeder between it and the supply lacks.
spec fn State.phases_are_supplied(self) -> Bool {
  every id: Text {
    if @panels.row(id) is some(panel) {
      every feeder_id in panel.feeders {
        @panels.row(feeder_id) is some(served) and has_phases_of(served.schedule, panel.schedule)
      }
    }
  }
}

spec fn State.drafts_keep_phases(self) -> Bool {
  every id: Text {
    if @drafts.row(id) is some(draft) {
      @panels.row(draft.panel_id) is some(panel)
        and if draft.proposal is :whole(schedule) { have_same_phases(panel.schedule, schedule) }
    }
  }
}

// Nothing draws on a retired panel: no circuit of its own, and no live panel at any depth below it.
spec fn State.retired_are_unused(self) -> Bool {
  every id: Text {
    if @panels.row(id) is some(panel) {
      if panel.is_retired {
        panel.schedule.circuits.is_empty()
      } else {
        every feeder_id in panel.feeders { @panels.row(feeder_id)?.is_retired == false }
      }
    }
  }
}

spec fn has_phases_of(wider: Schedule, narrower: Schedule) -> Bool {
  every phase: Phase {
    if narrower.has_phase(phase) { wider.has_phase(phase) }
  }
}

spec fn have_same_phases(one: Schedule, other: Schedule) -> Bool {
  every phase: Phase { one.has_phase(phase) == other.has_phase(phase) }
}

spec fn State.history_is_sound(self) -> Bool {
  @panels_name_their_drafts()
    and @circuits_were_approved()
    and @changes_are_past()
    and @approvals_are_counted()
    and @no_approvals_clash()
}

// A panel has no circuits until it names an approved draft. If that's a whole schedule, it's the
// one in force.
spec fn State.panels_name_their_drafts(self) -> Bool {
  every id: Text {
    if @panels.row(id) is some(panel) {
      match panel.approved_draft {
        none => panel.schedule.circuits.is_empty()
        some(draft_id) => @drafts.row(draft_id) is some(draft)
          and draft.decision?.outcome == :approved
          and draft.panel_id == id
          and if draft.proposal is :whole(schedule) { schedule == panel.schedule }
      }
    }
  }
}

// No circuit is in force unless a draft that was approved for its panel has it.
spec fn State.circuits_were_approved(self) -> Bool {
  every id: Text {
    if @panels.row(id) is some(panel) {
      every circuit in panel.schedule.circuits { @was_approved(id, circuit) }
    }
  }
}

spec fn State.was_approved(self, panel_id: Text, circuit: Circuit) -> Bool {
  any id: Text {
    @drafts.row(id) is some(draft)
      and draft.decision?.outcome == :approved
      and draft.panel_id == panel_id
      and match draft.proposal {
        :whole(schedule) => schedule.circuits.has(circuit)
        :amendment(it) => it.add.has(circuit)
      }
  }
}

spec fn State.changes_are_past(self) -> Bool {
  every id: Text {
    if @panels.row(id) is some(panel) {
      every number: Ordinal { panel.slot_history.last_change(number) <= panel.revision }
    }
  }
}

spec fn State.approvals_are_counted(self) -> Bool {
  every id: Text {
    if @drafts.row(id) is some(draft) {
      @panels.row(draft.panel_id) is some(panel)
        and draft.based_on <= panel.revision
        and if draft.decision?.outcome == :approved { draft.based_on < panel.revision }
    }
  }
}

// If two whole schedules that were written on one revision were both approved, the second would
// have dropped the first one's circuits unseen.
spec fn State.no_approvals_clash(self) -> Bool {
  every one_id: Text {
    every other_id: Text {
      if @drafts.row(one_id) is some(one)
          and @drafts.row(other_id) is some(other)
          and one.proposal is :whole(_)
          and other.proposal is :whole(_)
          and one.decision?.outcome == :approved
          and other.decision?.outcome == :approved
          and one.panel_id == other.panel_id
          and one.based_on == other.based_on {
        one_id == other_id
      }
    }
  }
}

// If a live panel were anywhere below this one, the last link of its chain would be live too.
proof fn none_live_below(state: State, id: Text) {
  claim if state.is_well_connected() and not state.feeds_live_panel(id) {
    every other_id: Text {
      if other_id != id and state.panels.row(other_id) is some(other) and not other.is_retired {
        every at in 0..other.feeders.size { other.feeders[at] != id }
      }
    }
  }
}

// Deciding a pending draft takes no circuit's approval away.
proof fn approvals_stand(before: State, after: State, id: Text) {
  require before.is_pending(id) and after.drafts.differs_only_at(before.drafts, id)
  claim every panel_id: Text {
    every circuit: Circuit {
      if before.was_approved(panel_id, circuit) { after.was_approved(panel_id, circuit) }
    }
  }
}
