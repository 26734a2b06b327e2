// How to read the rows that earlier builds stored in another shape.
part of state

pub Draft is store.Row {
  version = 2

  fn upgrade(take old: DraftV1) -> Draft {
    DraftV1 { panel_id, based_on, schedule, author, written_at, decision } = take old
    Draft { panel_id, based_on, proposal: :whole(schedule), author, written_at, decision }
  }
}

// A draft as it was stored when every one was a whole schedule.
data DraftV1 {
  panel_id: Text,
  based_on: Size,
  schedule: Schedule,
  author: Text,
  written_at: Moment,
  decision: Decision? = none,
}

pub DraftV1 is store.Row
