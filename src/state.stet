// The stored data, and the rules that every change to it has to follow.
import error
import unicode
import server/saved_state { Tx }
import server/store
import ./schedule { Name, Schedule }

pub data Panel { name: Name, schedule: Schedule }

pub data PanelIndexes { name: store.Index<Text> }

pub PanelIndexes is store.Indexes<Text, Panel> {
  fn add_keys(edit self, _id: Text, panel: Panel) { @name.add_unique(unicode.name_key(panel.name)) }
}

pub type State {
  pub readonly panels: store.Table<Text, Panel, store.InMemory, PanelIndexes> = store.Table(),
}

pub State is store.Tables

pub const database = saved_state.Database<State>.new()

pub fn State.add_panel(edit self, id: Str, name: Name, schedule: Schedule) {
  panel = Panel { name, schedule }
  if @panels.has_conflict(id, panel) {
    fail error.conflict("another panel has that name", code: "name_taken")
  }

  @panels.insert(id, panel)
}

pub State is saved_state.Stored {
  fn rules(before: State, after: State, edit tx: Tx) {
    State { panels } = after  // A new table won't compile until it's listed here.

    stay = panels.all_changes(before.panels, (_, _, panel) => panel is not none)
    tx.guard_rule("a panel is never deleted", stay)
  }
}
