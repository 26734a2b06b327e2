// Why a move keeps the job safe and well connected. None of this runs.
part of state

// ## The branch

// A panel is served by a feeder if it's that feeder's own, or is served by one just below.
proof fn served_from_below(state: State, id: Text) {
  require state.feeders_are_chains()
  claim every other_id: Text {
    if state.serves(id, other_id) and other_id != id {
      any below_id: Text {
        state.panels.row(below_id) is some(below)
          and below.feeders.get(1) == id
          and state.serves(below_id, other_id)
      }
    }
  } by {
    if state.panels.row(other_id) is some(other) and other.feeders.find(id) is some(at) and at > 0 {
      prove state.serves(other.feeders[at - 1], other_id)
    }
  }
}

// What serves a feeder's panel also serves every panel that the feeder does.
proof fn serving_is_transitive(state: State) {
  require state.feeders_are_chains()
  claim every id: Text {
    if state.panels.row(id) is some(panel) {
      every middle_id in panel.feeders {
        state.panels.row(middle_id) is some(middle)
          and every feeder_id in middle.feeders { panel.feeders.has(feeder_id) }
      }
    }
  }
}

// ## The connections

// `feeders` leads from this panel to the supply, by way of no panel that's below it.
spec fn State.is_way_back(self, id: Text, feeders: [Text]) -> Bool {
  feeders.size > 0
    and feeders[0] == id
    and @panels.row(id) is not none
    and every at in 1..feeders.size {
      @panels.row(feeders[at]) is some(served)
        and served.feeders == feeders[at..]
        and not served.feeders.has(id)
    }
}

// Every panel below the first of `feeders` reaches that one by feeders of the branch's own, which
// are on neither its old way back nor its new one, and then goes on as it does.
spec fn State.branch_is_apart(self, was: [Text], feeders: [Text]) -> Bool {
  feeders.size > 0 and every other_id: Text {
    if @panels.row(other_id) is some(other) and other.feeders.find(feeders[0]) is some(at) {
      other.feeders[at..] == was and every i in 0..at {
        not was.has(other.feeders[i]) and not feeders.has(other.feeders[i])
      }
    }
  }
}

proof fn ways_are_apart(state: State, id: Text, was: [Text], feeders: [Text]) {
  require state.feeders_are_chains() and state.is_way_back(id, feeders)
  require state.panels.row(id) is some(panel) and panel.feeders == was
  claim state.branch_is_apart(was, feeders)
}

// These panels have been rerouted, and nothing else has changed.
spec fn State.has_rerouted_just(self, before: State, ids: [Text], feeders: [Text]) -> Bool {
  feeders.size > 0
    and identical(@loads, before.loads)
    and @has_only_rewired(before)
    and (if before.panels.row(feeders[0]) is some(top)
        and before.branch_is_apart(top.feeders, feeders) {
          @keeps_other_loads(before, top.feeders, feeders)
        })
    and every id: Text {
      if ids.has(id) {
        before.panels.row(id) is some(was)
          and @panels.row(id) is some(now)
          and is_rerouted(was, now, feeders)
          and now.last_move == was.last_move
      } else {
        identical(@panels.row(id), before.panels.row(id))
      }
    }
}

proof fn chains_follow(before: State, after: State, id: Text, feeders: [Text]) {
  require before.feeders_are_chains() and before.is_way_back(id, feeders)
  require after.has_rerouted(before, feeders)
  claim after.feeders_are_chains()
}

proof fn connections_follow(before: State, after: State, id: Text, feeders: [Text]) {
  require before.is_well_connected() and before.is_way_back(id, feeders)
  require after.has_rerouted(before, feeders) and identical(after.drafts, before.drafts)
  require before.panels.row(id) is some(panel)
    and not panel.is_retired
    and if feeders.size > 1 {
      before.panels.row(feeders[1]) is some(upstream) and can_feed(upstream, panel.schedule)
    }

  require every other_id: Text {
    if before.panels.row(other_id) is some(other) and other.feeders.find(id) is some(at) {
      at + feeders.size <= 50
    }
  }

  claim after.is_well_connected()

  chains_follow(before, after, id, feeders)
  prove after.phases_are_supplied()
}

// ## The load

// What a feeder carries for the panels that don't go with a move of `id`.
spec fn State.load_apart(self, id: Text, feeder_id: Text, phase: Phase) -> Int {
  @panels.sum(panel => if panel.feeders.has(feeder_id) and not panel.feeders.has(id) {
    load.own_load(panel.schedule, phase)
  } else {
    0
  })
}

proof fn load_is_not_negative(state: State, id: Text) {
  claim every phase: Phase { state.true_load(id, phase) >= 0 }
}

proof fn sum_of_parts<T: Exact>(
  xs: [T],
  whole: fn(T) -> Int,
  one: fn(T) -> Int,
  other: fn(T) -> Int,
) {
  require every x in xs { whole(x) == one(x) + other(x) }
  claim xs.sum(whole) == xs.sum(one) + xs.sum(other)
}

spec fn load_if(is_served: Bool, panel: Panel, phase: Phase) -> Int {
  if is_served { load.own_load(panel.schedule, phase) } else { 0 }
}

// A feeder that serves all of a branch, or none of it, carries all of its load or none.
proof fn load_splits(state: State, id: Text, feeder_id: Text, serves_all: Bool, phase: Phase) {
  require every other_id: Text {
    if state.serves(id, other_id) { state.serves(feeder_id, other_id) == serves_all }
  }

  claim state.true_load(feeder_id, phase)
    == state.load_apart(id, feeder_id, phase)
      + if serves_all { state.true_load(id, phase) } else { 0 }

  rows = state.panels.contents().entry_list()
  prove every row in rows { identical(state.panels.row(row.key), some(row.value)) }
  prove every row in rows {
    if row.value.feeders.has(id) { row.value.feeders.has(feeder_id) == serves_all }
  }

  if serves_all {
    sum_of_parts(
      rows,
      row => load_if(row.value.feeders.has(feeder_id), row.value, phase),
      row => load_if(
        row.value.feeders.has(feeder_id) and not row.value.feeders.has(id),
        row.value,
        phase,
      ),
      row => load_if(row.value.feeders.has(id), row.value, phase),
    )
  } else {
    sum_same(
      rows,
      row => load_if(row.value.feeders.has(feeder_id), row.value, phase),
      row => load_if(
        row.value.feeders.has(feeder_id) and not row.value.feeders.has(id),
        row.value,
        phase,
      ),
    )
  }
}

// Only a feeder that's left or joined has a new load, and only from the panels that move.
spec fn State.keeps_other_loads(self, before: State, was: [Text], feeders: [Text]) -> Bool {
  every feeder_id: Text {
    every phase: Phase {
      @load_apart(feeders[0], feeder_id, phase) == before.load_apart(feeders[0], feeder_id, phase)
        and if was.has(feeder_id) == feeders.has(feeder_id) {
          @true_load(feeder_id, phase) == before.true_load(feeder_id, phase)
        }
    }
  }
}

proof fn loads_follow(before: State, after: State, id: Text, was: [Text], feeders: [Text]) {
  require before.feeders_are_chains() and before.is_way_back(id, feeders)
  require before.panels.row(id) is some(panel) and panel.feeders == was
  require after.has_rerouted(before, feeders) and after.keeps_other_loads(before, was, feeders)
  claim every feeder_id: Text {
    every phase: Phase {
      after.true_load(feeder_id, phase)
        == before.true_load(feeder_id, phase)
          + load_moved(feeder_id, was, feeders, before.true_load(id, phase))
    }
  }

  ways_are_apart(before, id, was, feeders)
  prove every feeder_id: Text {
    every phase: Phase {
      if was.has(feeder_id) != feeders.has(feeder_id) {
        after.true_load(feeder_id, phase)
          == before.true_load(feeder_id, phase)
            + load_moved(feeder_id, was, feeders, before.true_load(id, phase))
      }
    }
  } by {
    if was.has(feeder_id) != feeders.has(feeder_id) {
      load_splits(before, id, feeder_id, was.has(feeder_id), phase)
      load_splits(after, id, feeder_id, feeders.has(feeder_id), phase)
    }
  }
}

// What `id` carried has gone from the running totals of `was` to those of `now`.
spec fn State.has_moved_load(self, before: State, id: Text, was: [Text], now: [Text]) -> Bool {
  every other: Text {
    (@loads.row(other) == before.loads.row(other) or before.panels.row(other) is not none)
      and every phase: Phase {
        @recorded_load(other, phase)
          == before.recorded_load(other, phase)
            + load_moved(other, was, now, before.recorded_load(id, phase))
      }
  }
}

proof fn safety_follows(before: State, after: State, id: Text, was: [Text], feeders: [Text]) {
  require before.is_safe() and before.feeders_are_chains() and before.is_way_back(id, feeders)
  require before.panels.row(id) is some(panel) and panel.feeders == was
  require after.has_rerouted(before, feeders) and after.keeps_other_loads(before, was, feeders)
  require after.has_moved_load(before, id, was, feeders) and identical(after.drafts, before.drafts)
  require every other in feeders {
    if not was.has(other) and before.panels.row(other) is some(served) {
      every phase: Phase {
        before.recorded_load(other, phase) + before.recorded_load(id, phase)
          <= served.schedule.feeder_amps.units * 100
      }
    }
  }

  claim after.is_safe()

  loads_follow(before, after, id, was, feeders)
  load_is_not_negative(before, id)
  chains_follow(before, after, id, feeders)
  prove after.loads_add_up()
  prove after.panels_are_safe()
}

// ## The rules that are checked on every write

proof fn safe_is_within_capacity(state: State) {
  require state.is_safe()
  claim every id: Text { state.is_within_capacity(id) }
}

spec fn State.retired_feed_none(self) -> Bool {
  every id: Text {
    if @panels.row(id)?.is_retired == true { @panels.count_by(it => it.fed_from, id) == 0 }
  }
}

proof fn none_fed_from_retired(state: State) {
  require state.is_well_connected()
  claim state.retired_feed_none()
}
