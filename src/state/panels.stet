// Adding and retiring a panel.
part of state

const max_depth = 50

pub fn State.add_panel(
  edit self,
  tx: Tx,
  id: Str,
  name: SentName,
  fed_from: Text?,
  schedule: Schedule,
) {
  claim succeeds
    == ((old self).accepts_panel(name, fed_from, schedule) and (old self).has_allowance(tx))
  claim if succeeds {
    @panels.differs_only_at(old @panels, id)
      and @panels.row(id) is some(added)
      and added.name == name
      and added.schedule == schedule
      and not added.is_retired
      and (old self).hangs_from(id, added, fed_from)
  }

  claim if (old self).is_safe() and schedule.circuits.is_empty() { @is_safe() }

  if visible_text.first_invisible(name) is some(char) { fail visible_text.refusal(char, "name") }

  feeders = @feeders_under(fed_from, id, schedule)
  @check_name_is_free(name)
  @check_allowance(tx)
  @panels.insert(id, Panel { name: Name(name), feeders, schedule, revision: 0 })
}

fn State.check_name_is_free(self, name: Str) {
  claim fails == @is_name_taken(name)

  if @panels.count_by(it => it.name, unicode.name_key(name)) > 0 {
    fail error.conflict("another panel has that name", code: "name_taken")
  }
}

// The feeders that a panel would have under `fed_from`. Fails if that couldn't feed it.
fn State.feeders_under(self, fed_from: Text?, id: Str, schedule: Schedule) -> List<Text> {
  var feeders: List<Text> = [id]
  if fed_from is some(upstream_id) {
    upstream = @panels.get(upstream_id)
      else fail error.new(422, "fed_from isn't the id of a panel", code: "no_such_panel")
    check_can_feed(upstream, schedule)
    feeders.extend(upstream.feeders)
  }

  feeders
}

fn check_can_feed(upstream: Panel, schedule: Schedule) {
  claim succeeds == can_feed(upstream, schedule)

  if upstream.is_retired {
    fail error.conflict("the panel upstream was retired", code: "retired")
  }

  if upstream.feeders.size >= max_depth { fail too_deep() }

  // A load on a phase that isn't there would go uncounted on the one that really carries it.
  available = upstream.schedule.phases()
  for phase in schedule.phases() {
    if not available.has(phase) {
      fail error.new(422, "the panel upstream has no phase {phase.letter}", code: "no_such_phase")
    }
  }
}

fn too_deep() -> error.Error {
  error.new(422, "panels can be at most {max_depth} deep", code: "too_deep")
}

// Frees the panel's name, as when it was entered with the wrong phases. Its drafts are kept.
pub fn State.retire_panel(edit self, tx: Tx, id: Str) {
  claim succeeds == (tx.role >= access.master_role and (old self).is_retirable(id))
  claim if succeeds {
    @panels.differs_only_at(old @panels, id)
      and (old @panels).row(id) is some(was)
      and identical(@panels.row(id), some(Panel { ..was, is_retired: true }))
  }

  access.check_master(tx)
  panel = error.found(@panels.get(id))
  if not panel.schedule.circuits.is_empty() or @panels.count_by(it => it.fed_from, id) > 0 {
    fail error.conflict("the panel has circuits, or feeds another panel", code: "in_use")
  }

  proof none_live_below(self, id)
  @panels.put(id, Panel { ..panel, is_retired: true })
}

fn check_is_live(panel: Panel) {
  if panel.is_retired {
    fail error.conflict("the panel was retired", code: "retired")
  }
}
