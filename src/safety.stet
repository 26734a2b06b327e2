// What's true of the whole job, however it got there. A new job is safe, and rules.stet requires a
// proof that every change keeps it so. None of this runs.
part of state

pub proof fn new_job_is_safe() { claim State {}.is_safe() }

spec fn State.is_safe(self) -> Bool {
  @panels_are_safe() and @loads_add_up() and @drafts_are_well_placed()
}

// What a feeder really carries on a phase, in ten-thousandths of an amp: the circuits of every
// panel that it serves, each counted once.
spec fn State.true_load(self, feeder_id: Text, phase: Phase) -> Int {
  @panels.sum(panel => if panel.feeders.has(feeder_id) {
    load.own_load(panel.schedule, phase)
  } else {
    0
  })
}

spec fn State.panels_are_safe(self) -> Bool {
  every id: Text {
    if @panels.row(id) is some(panel) {
      panel.feeders.size > 0
        and panel.feeders[0] == id
        and placement.is_well_placed(panel.schedule)
        and every phase: Phase {
          @true_load(id, phase) <= panel.schedule.feeder_amps.units * 100
        }
    }
  }
}

spec fn State.recorded_load(self, feeder_id: Text, phase: Phase) -> Int {
  if @loads.row(feeder_id) is some(total) { total.on(phase).units } else { 0 }
}

// The running totals are right, and only a panel's feeder has one.
spec fn State.loads_add_up(self) -> Bool {
  every id: Text {
    (@loads.row(id) is none or @panels.row(id) is not none)
      and every phase: Phase { @recorded_load(id, phase) == @true_load(id, phase) }
  }
}

spec fn State.drafts_are_well_placed(self) -> Bool {
  every id: Text {
    if @drafts.row(id) is some(draft) { placement.is_well_placed(draft.schedule) }
  }
}

spec fn State.is_approvable(self, draft_id: Text) -> Bool {
  @drafts.row(draft_id) is some(draft)
    and draft.decision is none
    and @panels.row(draft.panel_id) is some(panel)
    and not panel.is_retired
    and panel.revision == draft.based_on
    and not @would_overload(draft.panel_id, panel, draft.schedule)
}

spec fn State.would_overload(self, panel_id: Text, panel: Panel, schedule: Schedule) -> Bool {
  any id in panel.feeders {
    @panels.row(id) is some(served) and any phase: Phase {
      capacity = if id == panel_id { schedule.feeder_amps } else { served.schedule.feeder_amps }
      @true_load(id, phase) + load_added(panel, schedule, phase) > capacity.units * 100
    }
  }
}

// How much more each of a panel's feeders would carry under a new schedule.
spec fn load_added(panel: Panel, schedule: Schedule, phase: Phase) -> Int {
  load.own_load(schedule, phase) - load.own_load(panel.schedule, phase)
}
