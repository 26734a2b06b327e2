// When each change has to be accepted, and what it has to store, for the claims in state.stet. The
// rules alone would be kept by a server that refused everything. None of this runs.
part of state

// Only the caller's own entries count, and only today's.
spec fn State.has_allowance(self, tx: Tx) -> Bool {
  (@tallies.row((tx.user_id, allowance.day_of(tx.now))) else 0) < @daily_limit
}

spec fn State.accepts_panel(self, name: Text, fed_from: Text?, schedule: Schedule) -> Bool {
  names.first_invisible(name) is none and not @is_name_taken(name) and match fed_from {
    none => true
    some(upstream_id) => @panels.row(upstream_id) is some(upstream) and can_feed(upstream, schedule)
  }
}

spec fn State.is_name_taken(self, name: Text) -> Bool {
  any other_id: Text {
    @panels.row(other_id) is some(other)
      and not other.is_retired
      and unicode.name_key(other.name) == unicode.name_key(name)
  }
}

spec fn can_feed(upstream: Panel, schedule: Schedule) -> Bool {
  not upstream.is_retired
    and upstream.feeders.size < 50
    and has_phases_of(upstream.schedule, schedule)
}

// The panel's load goes on its own feeder, and then on all those of the panel that was named.
spec fn State.hangs_from(self, id: Text, panel: Panel, fed_from: Text?) -> Bool {
  match fed_from {
    none => panel.feeders == [id]
    some(upstream_id) =>
      @panels.row(upstream_id) is some(upstream) and panel.feeders == [id] + upstream.feeders
  }
}

spec fn State.is_retirable(self, id: Text) -> Bool {
  @panels.row(id) is some(panel)
    and panel.schedule.circuits.is_empty()
    and not @feeds_live_panel(id)
}

spec fn State.feeds_live_panel(self, id: Text) -> Bool {
  any other_id: Text {
    @panels.row(other_id) is some(other) and not other.is_retired and other.feeders.get(1) == id
  }
}

spec fn State.accepts_draft(self, panel_id: Text, based_on: Int, schedule: Schedule) -> Bool {
  @panels.row(panel_id) is some(panel)
    and not panel.is_retired
    and panel.revision == based_on
    and have_same_phases(panel.schedule, schedule)
    and placement.is_well_placed(schedule)
}

spec fn State.accepts_amendment(
  self,
  panel_id: Text,
  based_on: Int,
  remove: [Ordinal],
  add: [Circuit],
) -> Bool {
  @panels.row(panel_id) is some(panel)
    and not panel.is_retired
    and panel.revision == based_on
    and amendment.is_possible(panel.schedule, remove, add)
}

spec fn State.is_pending(self, draft_id: Text) -> Bool {
  @drafts.row(draft_id) is some(draft) and draft.decision is none
}

// This draft, and no other, has gained the decision.
spec fn State.has_decided(self, before: State, draft_id: Text, decision: Decision) -> Bool {
  @drafts.differs_only_at(before.drafts, draft_id)
    and before.drafts.row(draft_id) is some(draft)
    and @drafts.row(draft_id) == Draft { ..draft, decision }
}

spec fn State.is_approvable(self, draft_id: Text) -> Bool {
  @drafts.row(draft_id) is some(draft)
    and @is_up_to_date(draft)
    and @panels.row(draft.panel_id) is some(panel)
    and not @would_overload(draft.panel_id, panel, draft.proposal.applied_to(panel.schedule))
}

// Nothing but the loads can stand in this draft's way.
pub spec fn State.is_up_to_date(self, draft: Draft) -> Bool {
  draft.decision is none
    and @panels.row(draft.panel_id) is some(panel)
    and not panel.is_retired
    and match draft.proposal {
      :whole(_) => panel.revision == draft.based_on
      :amendment(it) => it.is_untouched(panel.slot_history, draft.based_on)
    }
}

// `now` is the next revision, which is put down for each slot that it changes, and for no other.
spec fn has_recorded(was: Panel, now: Panel) -> Bool {
  now.revision == was.revision + 1 and every number: Ordinal {
    now.slot_history.last_change(number)
      == if changes.changes_slot(was.schedule, now.schedule, number) {
        now.revision
      } else {
        was.slot_history.last_change(number)
      }
  }
}

spec fn State.would_overload(self, panel_id: Text, panel: Panel, schedule: Schedule) -> Bool {
  any id in panel.feeders {
    @panels.row(id) is some(served) and any phase: Phase {
      capacity = if id == panel_id { schedule.feeder_amps } else { served.schedule.feeder_amps }
      @true_load(id, phase) + load_added(panel, schedule, phase) > capacity.units * 100
    }
  }
}

// How much more each of a panel's feeders would carry under a new schedule.
spec fn load_added(panel: Panel, schedule: Schedule, phase: Phase) -> Int {
  load.own_load(schedule, phase) - load.own_load(panel.schedule, phase)
}

// These are all of the panel's feeders, in order, each with its name, capacity and true load.
spec fn State.are_as_they_stand(self, feeders: [Feeder], panel: Panel) -> Bool {
  feeders.size == panel.feeders.size and every i, feeder in feeders {
    feeder.panel_id == panel.feeders[i]
      and @panels.row(feeder.panel_id) is some(served)
      and feeder.panel_name == served.name
      and feeder.capacity == served.schedule.feeder_amps
      and every phase: Phase {
        feeder.load.on(phase).units == @true_load(feeder.panel_id, phase)
      }
  }
}

pub spec fn is_overloaded(feeder: Feeder) -> Bool {
  any phase: Phase { feeder.load.on(phase).units > feeder.capacity.units * 100 }
}
