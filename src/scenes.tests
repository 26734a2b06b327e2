// Helpers for the tests that run the real server on a simulated network, disk and clock.
import json
import server/scenarios { Reply, TestClient, as_user, checkpoint, move_clock }
import ./schedule { Circuit }

// Mia is the master. Ann and Bo are electricians.
pub const crew_settings: List<Text> = [
  "MASTERS=mia:mia-0123456789abcdef",
  "ELECTRICIANS=ann:ann-0123456789abcdef,bo:bo-0123456789abcdef",
]

pub fn signed_in(name: Str) -> TestClient {
  as_user(name).with_header("authorization", "Bearer {name}-0123456789abcdef")
}

// A layout as JSON, numbered across each row, with a phase to each row. The usual one has odd slots
// on the left and even ones on the right.
pub fn slots_json(phases: Str = "ABC", count: Int = 12, columns: Int = 2) -> Text {
  slots = List.filled_by(count, i => {
    (column, row) = (i % columns, i / columns)
    phase = Char(phases.bytes[row % phases.size])
    "\{\"number\":{i + 1},\"column\":{column + 1},\"row\":{row + 1},\"phase\":\"{phase}\"}"
  })

  "[{slots.join(",")}]"
}

pub fn fed_from_json(fed_from: Str?) -> Text {
  if fed_from is some(id) { json.quote(id) } else { "null" }
}

pub fn panel_json(name: Str, amps: Str, slots: Str = slots_json(), fed_from: Str? = none) -> Text {
  upstream = fed_from_json(fed_from)
  "\{\"name\":{json.quote(name)},\"fed_from\":{upstream},\"feeder_amps\":{amps},\"slots\":{slots}}"
}

// Adds a three-phase panel of 12 slots, and returns its id.
pub fn add_panel(name: Str, amps: Str, fed_from: Str? = none) -> Text {
  signed_in("ann").post("/panels", panel_json(name, amps, fed_from: fed_from)).text_at("id")
}

pub fn move(panel_id: Str, fed_from: Str?, by: Str = "mia") -> Reply {
  signed_in(by).post("/panels/{panel_id}/move", "\{\"fed_from\":{fed_from_json(fed_from)}}")
}

pub fn draft_json(based_on: Int, circuits: [Circuit]) -> Text {
  "\{\"based_on\":{based_on},\"circuits\":{json.encode(copy circuits)}}"
}

// Has Ann send a draft that also changes the panel's slots.
pub fn post_new_slots(panel_id: Str, based_on: Int, slots: Str, circuits: [Circuit]) -> Reply {
  body = draft_json(based_on, circuits).replace(`"circuits"`, "\"slots\":{slots},\"circuits\"")
  signed_in("ann").post("/panels/{panel_id}/drafts", body)
}

// Has Ann write a draft, and returns its id.
pub fn add_draft(panel_id: Str, based_on: Int, circuits: [Circuit]) -> Text {
  signed_in("ann").post("/panels/{panel_id}/drafts", draft_json(based_on, circuits)).text_at("id")
}

// A list that's empty is left out.
pub fn amendment_json(based_on: Int, remove: [Int], add: [Circuit]) -> Text {
  var body = "\{\"based_on\":{based_on}"
  if not remove.is_empty() { body += ",\"remove\":{json.encode(copy remove)}" }
  if not add.is_empty() { body += ",\"add\":{json.encode(copy add)}" }
  body + "}"
}

// Has someone write an amendment, and returns its id.
pub fn amend(
  name: Str,
  panel_id: Str,
  based_on: Int,
  remove: [Int] = [],
  add: [Circuit] = [],
) -> Text {
  reply = signed_in(name).post("/panels/{panel_id}/drafts", amendment_json(based_on, remove, add))
  expect reply.status() == 201
  reply.text_at("id")
}

pub fn approve(draft_id: Str) -> Reply { signed_in("mia").post("/drafts/{draft_id}/approve", "") }

// What the list of drafts says of this one. Reading the draft has to agree.
pub fn is_up_to_date(draft_id: Str) -> Bool {
  (listed, shown) = (signed_in("mia").get("/drafts"), signed_in("mia").get("/drafts/{draft_id}"))
  for i in 0..listed.int_at("drafts.size") {
    if listed.text_at("drafts.{i}.id") != draft_id { continue }
    has_changes = shown.contains(`"changes"`)
    expect listed.json_at("drafts.{i}.is_up_to_date") == "{has_changes}"
    expect shown.contains("feeders_if_approved") == has_changes
    return has_changes
  }

  panic("the draft isn't on the first page")
}

// Sets the clock to this long after the next midnight UTC.
pub fn move_to_midnight(offset: Duration = 0s) {
  now = Moment.from_ms(checkpoint().at)
  move_clock(now.round_down(24h) + 24h + offset - now)
}
