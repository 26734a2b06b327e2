// The stored data. Only this module's parts can change it, and each subject has one. Every change
// is held to rules.stet, and is proved against safety.stet and outcomes.stet.
part state/rows, state/upgrades
part state/daily_count, state/panels, state/drafts, state/decisions, state/feeder_loads, state/moves
part state/rules, state/safety, state/outcomes, state/move_proofs

import error
import json { Json }
import unicode
import server/saved_state { Tx }
import server/store
import ./access
import ./allowance { DailyLimit }
import ./amendment { Amendment }
import ./changes
import ./load { Load }
import ./visible_text
import ./placement
import ./proposal { Proposal }
import ./schedule { Capacity, Circuit, Circuits, Name, Ordinal, Phase, Schedule, SlotNumbers }
import ./sent {
  are_labels_allowed, check_labels, circuits_of, is_as_sent, SentCircuits, SentName, SentSchedule,
}
import ./slot_history { SlotHistory }

pub type State {
  pub readonly panels: store.Table<Text, Panel, store.InMemory, PanelIndexes> = store.Table(),
  pub readonly drafts: store.Table<Text, Draft, store.InMemory, DraftIndexes> = store.Table(),

  // What each feeder carries for all the panels that it serves, so that an approval only has to
  // visit the feeders above its own panel.
  loads: store.Table<Text, Load> = store.Table(),

  // How many panels and drafts were added, by name and day. Past days are kept, so that setting the
  // clock back doesn't give anyone a day's allowance again.
  tallies: store.Table<(Text, Int), Size> = store.Table(),

  // The setting DAILY_LIMIT, which is stored so that the rules can read it.
  pub readonly daily_limit: DailyLimit = allowance.default_limit,
}

pub State is store.Tables

pub const database = saved_state.Database<State>.new()
