// The stored data, and the rules that every change to it has to follow.
import error
import unicode
import server/saved_state { Tx }
import server/store
import ./schedule { Name, Schedule }

const max_depth = 50

// A feeder goes by the id of the panel that it powers. `feeders` is every one that carries this
// panel's load: its own first, and then each one upstream, back to the supply.
pub data Panel { name: Name, feeders: List<Text>, schedule: Schedule }

// Returns none if the panel is fed straight from the supply.
pub fn Panel.fed_from(self) -> Text? { @feeders.get(1) }

pub data PanelIndexes { name: store.Index<Text> }

pub PanelIndexes is store.Indexes<Text, Panel> {
  fn add_keys(edit self, _id: Text, panel: Panel) { @name.add_unique(unicode.name_key(panel.name)) }
}

pub type State {
  pub readonly panels: store.Table<Text, Panel, store.InMemory, PanelIndexes> = store.Table(),
}

pub State is store.Tables

pub const database = saved_state.Database<State>.new()

pub fn State.add_panel(edit self, id: Str, name: Name, fed_from: Text?, schedule: Schedule) {
  var feeders: List<Text> = [id]
  if fed_from is some(upstream_id) {
    upstream = @panels.get(upstream_id)
      else fail error.new(422, "fed_from isn't the id of a panel", code: "no_such_panel")
    check_can_feed(upstream, schedule)
    feeders.extend(upstream.feeders)
  }

  panel = Panel { name, feeders, schedule }
  if @panels.has_conflict(id, panel) {
    fail error.conflict("another panel has that name", code: "name_taken")
  }

  @panels.insert(id, panel)
}

fn check_can_feed(upstream: Panel, schedule: Schedule) {
  if upstream.feeders.size >= max_depth {
    fail error.new(422, "panels can be at most {max_depth} deep", code: "too_deep")
  }

  // A load on a phase that isn't there would go uncounted on the one that really carries it.
  available = upstream.schedule.phases()
  for phase in schedule.phases() {
    if not available.has(phase) {
      fail error.new(422, "the panel upstream has no phase {phase.letter}", code: "no_such_phase")
    }
  }
}

pub State is saved_state.Stored {
  fn rules(before: State, after: State, edit tx: Tx) {
    State { panels } = after  // A new table won't compile until it's listed here.

    stay_in_place = panels.all_changes(before.panels, (id, was, now) => match (was, now) {
      (_, none) => false
      (none, some(added)) => before.leads_to_supply(id, added.feeders)
      (some(earlier), some(edited)) => edited.feeders == earlier.feeders
    })

    tx.guard_rule("a panel's feeders lead back to the supply, and never change", stay_in_place)
  }
}

fn State.leads_to_supply(self, id: Str, feeders: [Text]) -> Bool {
  if feeders.is_empty() or feeders[0] != id { return false }
  feeders.size == 1
    or (@panels.get(feeders[1]) is some(upstream) and upstream.feeders == feeders[1..])
}
