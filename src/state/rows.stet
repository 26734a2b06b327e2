// A panel and a draft as they're stored, and the indexes that find them.
part of state

// `from` is what fed the panel just before, or none for the supply.
pub data LastMove { from: Text?, by: Text, at: Moment }
pub LastMove is Json { writes_null = true }

// A feeder goes by the id of the panel that it powers. `feeders` is every one that carries this
// panel's load: its own first, and then each one upstream, back to the supply.
//
// `schedule` is the one in force, and `revision` counts the approvals that led to it.
pub data Panel {
  name: Name,
  feeders: List<Text>,
  schedule: Schedule,
  revision: Size,
  approved_draft: Text? = none,
  is_retired: Bool = false,
  slot_history: SlotHistory = SlotHistory {},
  last_move: LastMove? = none,
}

// Returns none if the panel is fed straight from the supply.
pub fn Panel.fed_from(self) -> Text? { @feeders.get(1) }

// `name` and `fed_from` find only live panels. `below` is `fed_from` with the retired ones too.
pub data PanelIndexes {
  name: store.Index<Text>,
  fed_from: store.Index<Text>,
  below: store.Index<Text>,
}

pub PanelIndexes is store.Indexes<Text, Panel> {
  fn add_keys(edit self, _id: Text, panel: Panel) {
    if panel.fed_from() is some(upstream_id) { @below.add(upstream_id) }
    if panel.is_retired { return }
    @name.add_unique(unicode.name_key(panel.name))
    if panel.fed_from() is some(upstream_id) { @fed_from.add(upstream_id) }
  }
}

pub type Status = pending | approved | returned | withdrawn
pub Status is Json

pub type Outcome = Status where it is not :pending

pub type Reason = Text
  where not it.is_blank() and it.char_count() <= 2_000, "must have 1 to 2,000 characters"

pub data Decision { outcome: Outcome, by: Text, at: Moment, reason: Reason? = none }

// A proposal that was written on the panel's revision `based_on`. It can't be edited, so what a
// master approves is what they read. An edit is a new draft.
pub data Draft {
  panel_id: Text,
  based_on: Size,
  proposal: Proposal,
  author: Text,
  written_at: Moment,
  decision: Decision? = none,
}

pub fn Draft.status(self) -> Status { @decision?.outcome else :pending }

// A draft is listed by its panel and its status, where "" stands for any.
pub data DraftIndexes { listing: store.Index<(Text, Text)> }

pub DraftIndexes is store.Indexes<Text, Draft> {
  fn add_keys(edit self, _id: Text, draft: Draft) {
    status = draft.status().name
    @listing.add((draft.panel_id, status))
    @listing.add((draft.panel_id, ""))
    @listing.add(("", status))
    @listing.add(("", ""))
  }
}
