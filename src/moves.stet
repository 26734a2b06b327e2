// Moving a panel, and every panel below it, to another feeder.
part of state

// `fed_from` is none for the supply.
pub fn State.move_panel(edit self, tx: Tx, id: Str, fed_from: Text?) {
  access.check_master(tx)
  panel = error.found(@panels.get(id))
  check_is_live(panel)
  if panel.fed_from() == fed_from { return }

  if fed_from is some(upstream_id)
      and @panels.get(upstream_id) is some(upstream)
      and upstream.feeders.has(id) {
    fail error.new(422, "a panel can't be fed from itself or one below it", code: "feeds_itself")
  }

  feeders = @feeders_under(fed_from, id, panel.schedule)
  branch = @branch(id)
  for moved_id in branch {
    moved = @panels.get(moved_id) else panic("a panel is never deleted")
    if rerouted(moved.feeders, feeders).size > max_depth { fail too_deep() }
  }

  @move_load(id, panel.feeders, feeders)
  @reroute(branch, feeders)
}

// This panel and every one below it, live or retired.
fn State.branch(self, id: Str) -> List<Text> {
  var ids: List<Text> = [id]
  for below_id in @panels.all_with_key(it => it.below, id).keys() { ids.append(@branch(below_id)) }
  ids
}

// A panel's feeders, once the one that's first in `feeders` has those.
fn rerouted(was: [Text], feeders: [Text]) -> List<Text> {
  at = was.find(feeders[0]) else panic("the panel is below the one that moves")
  was[..at] + feeders
}

fn State.reroute(edit self, branch: [Text], feeders: [Text]) {
  for id in branch {
    panel = @panels.get(id) else panic("a panel is never deleted")
    @panels.put(id, Panel { ..panel, feeders: rerouted(panel.feeders, feeders) })
  }
}

// Takes all that a panel's feeder carries off the feeders that it leaves, and puts it on those that
// it joins, unless one of those would be overloaded. One that's in both lists carries what it did.
fn State.move_load(edit self, id: Str, was: [Text], now: [Text]) {
  carried = @feeder(id).load
  left = was.filter(other => not now.has(other)).map(other => @feeder_with(other, carried, Load {}))
  joined =
    now.filter(other => not was.has(other)).map(other => @feeder_with(other, Load {}, carried))
  check_have_room(joined)
  for feeder in left + joined { @loads.put(feeder.panel_id, feeder.load) }
}

// A feeder as it would be if one share of its load went from `was` to `now`.
fn State.feeder_with(self, id: Str, was: Load, now: Load) -> Feeder {
  feeder = @feeder(id)
  Feeder { ..feeder, load: feeder.load.replacing(was, now) }
}
