// Moving a panel, and every panel below it, to another feeder.
part of state

// `fed_from` is none for the supply.
pub fn State.move_panel(edit self, tx: Tx, id: Str, fed_from: Text?) {
  claim if (old self).is_safe() and (old self).is_well_connected() {
    succeeds == (tx.role >= access.master_role and (old self).accepts_move(id, fed_from))
  }

  claim if succeeds and (old self).is_well_connected() {
    @panels.row(id) is some(moved)
      and (old self).hangs_from(id, moved, fed_from)
      and @has_rerouted(old self, moved.feeders)
  }

  // The move is recorded on this panel, and on none of those that go along.
  claim if succeeds and (old @panels).row(id) is some(was) and was.feeders.get(1) != fed_from {
    @panels.row(id)?.last_move == LastMove { from: was.feeders.get(1), by: tx.user_id, at: tx.now }
  }

  claim every other: Text {
    if other != id {
      @panels.row(other)?.last_move == (old @panels).row(other)?.last_move
    }
  }

  // A refusal changes nothing, and nor does a move to where the panel already is.
  claim if fails or (old @panels).row(id)?.feeders.get(1) == fed_from { identical(self, old self) }
  claim @has_only_rewired(old self)

  // These are for rules.stet.
  claim if (old self).is_well_connected() {
    every other: Text {
      if other != id and (old @panels).row(other) is some(was) {
        @panels.row(other) is some(now) and now.feeders.get(1) == was.feeders.get(1)
      }
    }
  }

  claim if (old self).is_well_connected() { @is_well_connected() and @retired_feed_none() } by {
    if @is_well_connected() { none_fed_from_retired(self) }
  }

  claim if (old self).is_well_connected() and (old self).is_safe() {
    @is_safe() and every other: Text { @is_within_capacity(other) }
  } by {
    if @is_safe() { safe_is_within_capacity(self) }
  }

  spec before = self
  access.check_master(tx)
  panel = error.found(@panels.get(id))
  check_is_live(panel)
  if panel.fed_from() == fed_from { return }

  if fed_from is some(upstream_id)
      and @panels.get(upstream_id) is some(upstream)
      and upstream.feeders.has(id) {
    fail error.new(422, "a panel can't be fed from itself or one below it", code: "feeds_itself")
  }

  feeders = @feeders_under(fed_from, id, panel.schedule)
  branch = @branch(id)
  prove if before.is_well_connected() { before.is_way_back(id, feeders) }
  proof if before.is_well_connected() { ways_are_apart(before, id, panel.feeders, feeders) }
  @check_depths(branch, feeders)
  @move_load(id, panel.feeders, feeders)
  @reroute(branch, feeders)
  @set_last_move(id, LastMove { from: panel.fed_from(), by: tx.user_id, at: tx.now })
  prove if before.is_well_connected() { @has_rerouted(before, feeders) }
  proof if before.is_well_connected() {
    connections_follow(before, self, id, feeders)
    if before.is_safe() { safety_follows(before, self, id, panel.feeders, feeders) }
  }
}

fn State.set_last_move(edit self, id: Str, last_move: LastMove) {
  panel = @panels.get(id) else panic("a panel is never deleted")
  @panels.put(id, Panel { ..panel, last_move })
}

// This panel and every one below it, live or retired.
fn State.branch(self, id: Str) -> List<Text> {
  claim if @feeders_are_chains() and @panels.row(id) is not none {
    every other_id: Text { result.has(other_id) == @serves(id, other_id) }
  }

  var ids: List<Text> = [id]
  below = @panels.all_with_key(it => it.below, id).keys()
  proof if @feeders_are_chains() {
    served_from_below(self, id)
    serving_is_transitive(self)
  }

  for at, below_id in below {
    invariant if @feeders_are_chains() {
      every other_id: Text {
        ids.has(other_id) == (other_id == id or any i in 0..at { @serves(below[i], other_id) })
      }
    }

    // allow(may-not-terminate): panels make no loop, and go at most 50 deep.
    ids.append(@branch(below_id))
  }

  ids
}

// A panel's feeders, once the one that's first in `feeders` has those.
fn rerouted(was: [Text], feeders: [Text]) -> List<Text> {
  at = was.find(feeders[0]) else panic("the panel is below the one that moves")
  was[..at] + feeders
}

fn State.check_depths(self, branch: [Text], feeders: [Text]) {
  claim succeeds == every id in branch {
    @panels.row(id) is some(panel)
      and panel.feeders.find(feeders[0]) is some(at)
      and at + feeders.size <= 50
  }

  for id in branch {
    panel = @panels.get(id) else panic("a panel is never deleted")
    if rerouted(panel.feeders, feeders).size > max_depth { fail too_deep() }
  }
}

fn State.reroute(edit self, branch: [Text], feeders: [Text]) {
  proved require feeders.size > 0
  claim @has_rerouted_just(old self, branch, feeders)

  spec before = self
  for at, id in branch {
    invariant @has_rerouted_just(before, branch[..at], feeders)

    panel = @panels.get(id) else panic("a panel is never deleted")
    @panels.put(id, Panel { ..panel, feeders: rerouted(panel.feeders, feeders) })
  }
}

// Takes all that a panel's feeder carries off the feeders that it leaves, and puts it on those that
// it joins, unless one of those would be overloaded. One that's in both lists carries what it did.
fn State.move_load(edit self, id: Str, was: [Text], now: [Text]) {
  claim identical(self, State { ..old self, loads: @loads })
  claim if fails { identical(self, old self) }
  claim fails == any other in now {
    not was.has(other) and @panels.row(other) is some(served) and any phase: Phase {
      (old self).recorded_load(other, phase) + (old self).recorded_load(id, phase)
        > served.schedule.feeder_amps.units * 100
    }
  }

  claim if succeeds { @has_moved_load(old self, id, was, now) }

  spec before = self
  carried = @feeder(id).load
  left = was
    .filter(other => not now.has(other))
    .map(other => @feeder_after_load_change(other, carried, Load {}))
  joined = now
    .filter(other => not was.has(other))
    .map(other => @feeder_after_load_change(other, Load {}, carried))
  check_have_room(joined)
  changed = left + joined
  prove every feeder in changed {
    @panels.row(feeder.panel_id) is not none and every phase: Phase {
      feeder.load.on(phase).units
        == @recorded_load(feeder.panel_id, phase)
          + load_moved(feeder.panel_id, was, now, @recorded_load(id, phase))
    }
  }

  prove every other: Text {
    if was.has(other) != now.has(other) {
      any feeder in changed { feeder.panel_id == other }
    }
  }

  for at, feeder in changed {
    invariant identical(self, State { ..before, loads: @loads })
    invariant every other: Text {
      if any i in 0..at { changed[i].panel_id == other } {
        @panels.row(other) is not none and every phase: Phase {
          @recorded_load(other, phase)
            == before.recorded_load(other, phase)
              + load_moved(other, was, now, before.recorded_load(id, phase))
        }
      } else {
        @loads.row(other) == before.loads.row(other)
      }
    }

    @loads.put(feeder.panel_id, feeder.load)
  }
}
