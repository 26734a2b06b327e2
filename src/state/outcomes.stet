// When each change has to be accepted, and what it has to store, for the claims in the other parts.
// The rules alone would be kept by a server that refused everything. None of this runs.
part of state

// ## The daily count

// Only the caller's own entries count, and only today's.
spec fn State.has_allowance(self, tx: Tx) -> Bool {
  (@tallies.row((tx.user_id, allowance.day_of(tx.now))) else 0) < @daily_limit
}

// ## Panels

spec fn State.accepts_panel(self, name: Text, fed_from: Text?, schedule: Schedule) -> Bool {
  visible_text.first_invisible(name) is none and not @is_name_taken(name) and match fed_from {
    none => true
    some(upstream_id) => @panels.row(upstream_id) is some(upstream) and can_feed(upstream, schedule)
  }
}

spec fn State.is_name_taken(self, name: Text) -> Bool {
  any other_id: Text {
    @panels.row(other_id) is some(other)
      and not other.is_retired
      and unicode.name_key(other.name) == unicode.name_key(name)
  }
}

spec fn can_feed(upstream: Panel, schedule: Schedule) -> Bool {
  not upstream.is_retired
    and upstream.feeders.size < 50
    and has_phases_of(upstream.schedule, schedule)
}

// The panel's load goes on its own feeder, and then on all those of the panel that was named.
spec fn State.hangs_from(self, id: Text, panel: Panel, fed_from: Text?) -> Bool {
  match fed_from {
    none => panel.feeders == [id]
    some(upstream_id) =>
      @panels.row(upstream_id) is some(upstream) and panel.feeders == [id] + upstream.feeders
  }
}

spec fn State.is_retirable(self, id: Text) -> Bool {
  @panels.row(id) is some(panel)
    and panel.schedule.circuits.is_empty()
    and not @feeds_live_panel(id)
}

spec fn State.feeds_live_panel(self, id: Text) -> Bool {
  any other_id: Text {
    @panels.row(other_id) is some(other) and not other.is_retired and other.feeders.get(1) == id
  }
}

// ## Moves

spec fn State.accepts_move(self, id: Text, fed_from: Text?) -> Bool {
  @panels.row(id) is some(panel) and not panel.is_retired and match fed_from {
    none => true
    some(upstream_id) => @panels.row(upstream_id) is some(upstream)
      and not upstream.feeders.has(id)
      and can_feed(upstream, panel.schedule)
      and not @would_go_too_deep(id, panel, upstream)
      and not @move_would_overload(id, panel, upstream)
  }
}

// Every panel that goes with it, live or retired, gets deeper by as much as it does.
spec fn State.would_go_too_deep(self, id: Text, panel: Panel, upstream: Panel) -> Bool {
  any other_id: Text {
    @panels.row(other_id) is some(other)
      and other.feeders.has(id)
      and other.feeders.size + (upstream.feeders.size + 1 - panel.feeders.size) > 50
  }
}

// A feeder that already serves the panel carries no more than it did.
spec fn State.move_would_overload(self, id: Text, panel: Panel, upstream: Panel) -> Bool {
  any feeder_id in upstream.feeders {
    not panel.feeders.has(feeder_id)
      and @panels.row(feeder_id) is some(served)
      and any phase: Phase {
        @true_load(feeder_id, phase) + @true_load(id, phase)
          > served.schedule.feeder_amps.units * 100
      }
  }
}

// Nothing has changed but the panels' feeders and last moves, and what the feeders carry.
spec fn State.has_only_rewired(self, before: State) -> Bool {
  identical(self, State { ..before, panels: @panels, loads: @loads })
    and @panels.has_same_origin(before.panels)
    and @panels.contents().size() == before.panels.contents().size()
    and every id: Text {
      match before.panels.row(id) {
        none => @panels.row(id) is none
        some(was) => @panels.row(id) is some(now) and is_only_rewired(was, now)
      }
    }
}

spec fn is_only_rewired(was: Panel, now: Panel) -> Bool {
  identical(now, Panel { ..was, feeders: now.feeders, last_move: now.last_move })
}

// Whether this feeder carries that panel's load.
spec fn State.serves(self, feeder_id: Text, panel_id: Text) -> Bool {
  @panels.row(panel_id) is some(panel) and panel.feeders.has(feeder_id)
}

// The panel that's first in `feeders` now has those, and so does every panel below it, after its
// own way up to that one. Nothing else about any panel has changed, apart from `last_move`.
spec fn State.has_rerouted(self, before: State, feeders: [Text]) -> Bool {
  feeders.size > 0 and every id: Text {
    match before.panels.row(id) {
      none => @panels.row(id) is none
      some(was) => @panels.row(id) is some(now) and is_rerouted(was, now, feeders)
    }
  }
}

spec fn is_rerouted(was: Panel, now: Panel, feeders: [Text]) -> Bool {
  is_only_rewired(was, now) and match was.feeders.find(feeders[0]) {
    none => now.feeders == was.feeders
    some(at) => now.feeders == was.feeders[..at] + feeders
  }
}

// How much more a feeder carries, once a load has gone from the feeders `was` to the feeders `now`.
spec fn load_moved(feeder_id: Text, was: [Text], now: [Text], carried: Int) -> Int {
  (if now.has(feeder_id) { carried } else { 0 }) - (if was.has(feeder_id) { carried } else { 0 })
}

// ## Drafts

spec fn State.accepts_whole_schedule(
  self,
  panel_id: Text,
  based_on: Int,
  sent: SentSchedule,
) -> Bool {
  are_labels_allowed(sent.circuits)
    and @panels.row(panel_id) is some(panel)
    and not panel.is_retired
    and panel.revision == based_on
    and have_same_phases(panel.schedule, sent.filled_in(panel.schedule))
    and placement.is_well_placed(sent.filled_in(panel.schedule))
}

spec fn State.accepts_amendment(
  self,
  panel_id: Text,
  based_on: Int,
  remove: [Ordinal],
  add: SentCircuits,
) -> Bool {
  are_labels_allowed(add)
    and @panels.row(panel_id) is some(panel)
    and not panel.is_retired
    and panel.revision == based_on
    and amendment.is_possible(panel.schedule, remove, circuits_of(add))
}

// This draft, and no other, is new. It's pending, and is the caller's.
spec fn State.has_written(
  self,
  before: State,
  tx: Tx,
  id: Text,
  panel_id: Text,
  based_on: Size,
) -> Bool {
  @drafts.differs_only_at(before.drafts, id)
    and @drafts.row(id) is some(draft)
    and draft == Draft {
      panel_id,
      based_on,
      proposal: draft.proposal,
      author: tx.user_id,
      written_at: tx.now,
    }
}

// Nothing but the loads can stand in this draft's way.
pub spec fn State.is_up_to_date(self, draft: Draft) -> Bool {
  draft.decision is none
    and @panels.row(draft.panel_id) is some(panel)
    and not panel.is_retired
    and match draft.proposal {
      :whole(_) => panel.revision == draft.based_on
      :amendment(it) => it.is_untouched(panel.slot_history, draft.based_on)
    }
}

// ## Decisions

spec fn State.is_pending(self, draft_id: Text) -> Bool {
  @drafts.row(draft_id) is some(draft) and draft.decision is none
}

// This draft, and no other, has gained the decision.
spec fn State.has_decided(self, before: State, draft_id: Text, decision: Decision) -> Bool {
  @drafts.differs_only_at(before.drafts, draft_id)
    and before.drafts.row(draft_id) is some(draft)
    and @drafts.row(draft_id) == Draft { ..draft, decision }
}

spec fn State.is_approvable(self, draft_id: Text) -> Bool {
  @drafts.row(draft_id) is some(draft)
    and @is_up_to_date(draft)
    and @panels.row(draft.panel_id) is some(panel)
    and not @would_overload(draft.panel_id, panel, draft.proposal.applied_to(panel.schedule))
}

// `now` is the next revision, which is put down for each slot that it changes, and for no other.
spec fn records_changed_slots(was: Panel, now: Panel) -> Bool {
  now.revision == was.revision + 1 and every number: Ordinal {
    now.slot_history.last_change(number)
      == if changes.changes_slot(was.schedule, now.schedule, number) {
        now.revision
      } else {
        was.slot_history.last_change(number)
      }
  }
}

// ## Feeder loads

spec fn State.would_overload(self, panel_id: Text, panel: Panel, schedule: Schedule) -> Bool {
  any id in panel.feeders {
    @panels.row(id) is some(served) and any phase: Phase {
      capacity = if id == panel_id { schedule.feeder_amps } else { served.schedule.feeder_amps }
      @true_load(id, phase) + load_added(panel, schedule, phase) > capacity.units * 100
    }
  }
}

// How much more each of a panel's feeders would carry under a new schedule.
spec fn load_added(panel: Panel, schedule: Schedule, phase: Phase) -> Int {
  load.own_load(schedule, phase) - load.own_load(panel.schedule, phase)
}

// These are all of the panel's feeders, in order, each with its name, capacity and true load.
spec fn State.are_as_they_stand(self, feeders: [Feeder], panel: Panel) -> Bool {
  feeders.size == panel.feeders.size and every i, feeder in feeders {
    feeder.panel_id == panel.feeders[i]
      and @panels.row(feeder.panel_id) is some(served)
      and feeder.panel_name == served.name
      and feeder.capacity == served.schedule.feeder_amps
      and every phase: Phase {
        feeder.load.on(phase).units == @true_load(feeder.panel_id, phase)
      }
  }
}

pub spec fn is_overloaded(feeder: Feeder) -> Bool {
  any phase: Phase { feeder.load.on(phase).units > feeder.capacity.units * 100 }
}
