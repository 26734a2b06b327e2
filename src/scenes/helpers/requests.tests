// The requests that the scenes make. A `post_` helper returns the reply. Its `add_` form is for a
// request that should succeed, and returns the new id.
import json
import server/scenarios { Reply }
import ../../schedule { Circuit }
import ./server { signed_in }

// ## Panels

// A layout as JSON, numbered across each row, with a phase to each row. The usual one has odd slots
// on the left and even ones on the right.
pub fn slots_json(phases: Str = "ABC", count: Int = 12, columns: Int = 2) -> Text {
  slots = List.filled_by(count, i => {
    (column, row) = (i % columns, i / columns)
    phase = Char(phases.bytes[row % phases.size])
    "\{\"number\":{i + 1},\"column\":{column + 1},\"row\":{row + 1},\"phase\":\"{phase}\"}"
  })

  "[{slots.join(",")}]"
}

pub fn fed_from_json(fed_from: Str?) -> Text {
  if fed_from is some(id) { json.quote(id) } else { "null" }
}

pub fn panel_json(name: Str, amps: Str, fed_from: Str? = none, slots: Str = slots_json()) -> Text {
  upstream = fed_from_json(fed_from)
  "\{\"name\":{json.quote(name)},\"fed_from\":{upstream},\"feeder_amps\":{amps},\"slots\":{slots}}"
}

pub fn post_panel(
  name: Str,
  amps: Str = "100",
  fed_from: Str? = none,
  slots: Str = slots_json(),
  by: Str = "ann",
) -> Reply {
  signed_in(by).post("/panels", panel_json(name, amps, fed_from, slots))
}

pub fn add_panel(name: Str, amps: Str, fed_from: Str? = none, slots: Str = slots_json()) -> Text {
  post_panel(name, amps, fed_from, slots).text_at("id")
}

pub fn get_panel(id: Str) -> Reply { signed_in("bo").get("/panels/{id}") }

pub fn move(panel_id: Str, fed_from: Str?, by: Str = "mia") -> Reply {
  signed_in(by).post("/panels/{panel_id}/move", "\{\"fed_from\":{fed_from_json(fed_from)}}")
}

// ## Drafts

pub fn draft_json(based_on: Int, circuits: [Circuit]) -> Text {
  "\{\"based_on\":{based_on},\"circuits\":{json.encode(copy circuits)}}"
}

pub fn post_draft(name: Str, panel: Str) -> Reply {
  signed_in(name).post("/panels/{panel}/drafts", draft_json(0, []))
}

// Has Ann write a draft, and returns its id.
pub fn add_draft(panel_id: Str, based_on: Int, circuits: [Circuit]) -> Text {
  signed_in("ann").post("/panels/{panel_id}/drafts", draft_json(based_on, circuits)).text_at("id")
}

// Has Ann send a draft that also changes the panel's slots.
pub fn post_new_slots(panel_id: Str, based_on: Int, slots: Str, circuits: [Circuit]) -> Reply {
  body = draft_json(based_on, circuits).replace(`"circuits"`, "\"slots\":{slots},\"circuits\"")
  signed_in("ann").post("/panels/{panel_id}/drafts", body)
}

pub fn resize_feeder(panel: Str, based_on: Int, amps: Int) -> Text {
  body =
    json.object().put("based_on", based_on).put("feeder_amps", amps).put("circuits", List<Int>())
  signed_in("ann").post("/panels/{panel}/drafts", body.finish()).text_at("id")
}

// A list that's empty is left out.
pub fn amendment_json(based_on: Int, remove: [Int], add: [Circuit]) -> Text {
  var body = "\{\"based_on\":{based_on}"
  if not remove.is_empty() { body += ",\"remove\":{json.encode(copy remove)}" }
  if not add.is_empty() { body += ",\"add\":{json.encode(copy add)}" }
  body + "}"
}

// Has someone write an amendment, and returns its id.
pub fn amend(
  name: Str,
  panel_id: Str,
  based_on: Int,
  remove: [Int] = [],
  add: [Circuit] = [],
) -> Text {
  reply = signed_in(name).post("/panels/{panel_id}/drafts", amendment_json(based_on, remove, add))
  expect reply.status() == 201
  reply.text_at("id")
}

// ## Decisions

pub fn approve(draft_id: Str) -> Reply { signed_in("mia").post("/drafts/{draft_id}/approve", "") }

pub fn send_back(draft_id: Str, reason: Str) -> Reply {
  signed_in("mia").post("/drafts/{draft_id}/return", json.object().put("reason", reason).finish())
}
