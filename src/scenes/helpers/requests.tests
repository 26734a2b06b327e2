// The requests that the scenes make. A `post_` helper returns the reply. Its `add_` form is for a
// request that should succeed, and returns the new id.
import json
import server/scenarios { Reply }
import ../../schedule { Circuit }
import ./server { signed_in }

fn new_id(reply: Reply) -> Text {
  expect reply.status() == 201
  reply.text_at("id")
}

// ## Panels

// A layout as JSON, numbered across each row, with a phase to each row. The usual one has odd slots
// on the left and even ones on the right.
pub fn slots_json(phases: Str = "ABC", count: Int = 12, columns: Int = 2) -> Text {
  slots = List.filled_by(count, i => {
    (column, row) = (i % columns, i / columns)
    phase = Char(phases.bytes[row % phases.size])
    "\{\"number\":{i + 1},\"column\":{column + 1},\"row\":{row + 1},\"phase\":\"{phase}\"}"
  })

  "[{slots.join(",")}]"
}

pub fn fed_from_json(fed_from: Str?) -> Text {
  if fed_from is some(id) { json.quote(id) } else { "null" }
}

pub fn panel_json(name: Str, amps: Str, fed_from: Str? = none, slots: Str = slots_json()) -> Text {
  upstream = fed_from_json(fed_from)
  "\{\"name\":{json.quote(name)},\"fed_from\":{upstream},\"feeder_amps\":{amps},\"slots\":{slots}}"
}

pub fn post_panel(
  name: Str,
  amps: Str = "100",
  fed_from: Str? = none,
  slots: Str = slots_json(),
  by: Str = "ann",
) -> Reply {
  signed_in(by).post("/panels", panel_json(name, amps, fed_from, slots))
}

pub fn add_panel(name: Str, amps: Str, fed_from: Str? = none, slots: Str = slots_json()) -> Text {
  new_id(post_panel(name, amps, fed_from, slots))
}

pub fn get_panel(id: Str) -> Reply { signed_in("bo").get("/panels/{id}") }

pub fn move_json(fed_from: Str?) -> Text { "\{\"fed_from\":{fed_from_json(fed_from)}}" }

pub fn move(panel_id: Str, fed_from: Str?, by: Str = "mia") -> Reply {
  signed_in(by).post("/panels/{panel_id}/move", move_json(fed_from))
}

pub fn retire(panel_id: Str, by: Str = "mia") -> Reply {
  signed_in(by).post("/panels/{panel_id}/retire", "")
}

// ## Drafts

// A whole schedule. The slots and the feeder are left out unless they're given.
pub fn draft_json(
  based_on: Int,
  circuits: [Circuit],
  slots: Str? = none,
  feeder_amps: Str? = none,
) -> Text {
  var body = "\{\"based_on\":{based_on}"
  if feeder_amps is some(amps) { body += ",\"feeder_amps\":{amps}" }
  if slots is some(layout) { body += ",\"slots\":{layout}" }
  body + ",\"circuits\":{json.encode(copy circuits)}}"
}

pub fn post_draft(
  panel_id: Str,
  based_on: Int,
  circuits: [Circuit],
  slots: Str? = none,
  feeder_amps: Str? = none,
  by: Str = "ann",
) -> Reply {
  body = draft_json(based_on, circuits, slots, feeder_amps)
  signed_in(by).post("/panels/{panel_id}/drafts", body)
}

pub fn add_draft(
  panel_id: Str,
  based_on: Int,
  circuits: [Circuit],
  slots: Str? = none,
  feeder_amps: Str? = none,
) -> Text {
  new_id(post_draft(panel_id, based_on, circuits, slots, feeder_amps))
}

// A list that's empty is left out.
pub fn amendment_json(based_on: Int, remove: [Int], add: [Circuit]) -> Text {
  var body = "\{\"based_on\":{based_on}"
  if not remove.is_empty() { body += ",\"remove\":{json.encode(copy remove)}" }
  if not add.is_empty() { body += ",\"add\":{json.encode(copy add)}" }
  body + "}"
}

pub fn post_amendment(
  panel_id: Str,
  based_on: Int,
  remove: [Int] = [],
  add: [Circuit] = [],
  by: Str = "ann",
) -> Reply {
  signed_in(by).post("/panels/{panel_id}/drafts", amendment_json(based_on, remove, add))
}

pub fn add_amendment(
  panel_id: Str,
  based_on: Int,
  remove: [Int] = [],
  add: [Circuit] = [],
  by: Str = "ann",
) -> Text {
  new_id(post_amendment(panel_id, based_on, remove, add, by))
}

// ## Decisions

pub fn approve(draft_id: Str, by: Str = "mia") -> Reply {
  signed_in(by).post("/drafts/{draft_id}/approve", "")
}

// The draft's id is the key, so a second call is a retry.
pub fn approve_with_key(id: Str) -> Reply {
  signed_in("mia").with_header("idempotency-key", id).post("/drafts/{id}/approve", "")
}

pub fn send_back(draft_id: Str, reason: Str = "Leave two spares.", by: Str = "mia") -> Reply {
  signed_in(by).post("/drafts/{draft_id}/return", json.object().put("reason", reason).finish())
}

pub fn withdraw(draft_id: Str, by: Str = "ann") -> Reply {
  signed_in(by).post("/drafts/{draft_id}/withdraw", "")
}
