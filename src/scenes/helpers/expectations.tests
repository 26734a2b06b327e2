// What the scenes expect of a reply, a panel or a draft.
import json
import server/scenarios { Reply, kill, start }
import ../../schedule { Circuit }
import ./jobs { Site }
import ./requests { approve, fed_from_json, get_panel, move, retire }
import ./server { signed_in }

// The field and the message are checked only if they're given.
pub fn expect_refused(
  reply: Reply,
  status: Int,
  code: Str,
  field: Str? = none,
  message: Str? = none,
) {
  expect reply.status() == status and reply.text_at("error") == code
  if field is some(wanted) { expect reply.text_at("field") == wanted }
  if message is some(wanted) { expect reply.text_at("message") == wanted }
}

pub fn expect_over_limit(reply: Reply) { expect_refused(reply, 429, "daily_limit") }

pub fn expect_invisible(reply: Reply, field: Str, code: Str) {
  expect_refused(reply, 400, "bad_request", field, "{field}: can't have the character {code}")
}

// Expects just these feeders, each with its name and its amps on phases A and B.
pub fn expect_feeders(reply: Reply, feeders: [(Str, Int, Int)], field: Str = "feeders") {
  expect reply.int_at("{field}.size") == feeders.size
  for i, (name, a, b) in feeders {
    expect reply.text_at("{field}.{i}.panel_name") == name
    expect reply.json_at("{field}.{i}.load_amps") == "\{\"A\":{a}.0000,\"B\":{b}.0000,\"C\":0.0000}"
  }
}

// Expects a JSON list of just these circuits, in this order.
pub fn expect_circuits(reply: Reply, path: Str, circuits: [Circuit]) {
  expect reply.json_at(path) == json.encode(copy circuits)
}

pub fn expect_circuit_changes(draft_id: Str, removed: [Circuit], added: [Circuit]) {
  shown = signed_in("mia").get("/drafts/{draft_id}")
  expect shown.json_at("changes.feeder_amps") == "null" and shown.json_at("changes.slots") == "[]"
  expect_circuits(shown, "changes.circuits.removed", removed)
  expect_circuits(shown, "changes.circuits.added", added)
}

pub fn expect_in_force(panel: Str, revision: Int, circuits: [Circuit]) {
  shown = signed_in("bo").get("/panels/{panel}")
  expect shown.int_at("revision") == revision
  expect_circuits(shown, "circuits", circuits)
}

// What the list of drafts says of this one. Reading the draft has to agree.
pub fn is_up_to_date(draft_id: Str) -> Bool {
  (listed, shown) = (signed_in("mia").get("/drafts"), signed_in("mia").get("/drafts/{draft_id}"))
  for i in 0..listed.int_at("drafts.size") {
    if listed.text_at("drafts.{i}.id") != draft_id { continue }
    has_changes = shown.contains(`"changes"`)
    expect listed.json_at("drafts.{i}.is_up_to_date") == "{has_changes}"
    expect shown.contains("feeders_if_approved") == has_changes
    return has_changes
  }

  panic("the draft isn't on the first page")
}

pub fn expect_out_of_date(draft_id: Str, slot: Int) {
  message = "slot {slot} has changed since the draft was written"
  expect_refused(approve(draft_id), 409, "out_of_date", message: message)
  expect signed_in("mia").get("/drafts/{draft_id}").text_at("status") == "pending"
  expect not is_up_to_date(draft_id)
}

// Expects the reply, and the panel when it's read, to show a move that was made just now.
pub fn expect_just_moved(reply: Reply, from: Str?, by: Str) {
  expect reply.json_at("last_move.from") == fed_from_json(from)
  expect reply.text_at("last_move.by") == by and reply.is_time_near("last_move.at", 0s)
  expect get_panel(reply.text_at("id")).body == reply.body
}

// Moves DP1 of the loaded site to MDP, and expects LP1 and all the load to go with it, for good.
pub fn expect_switch_to_mdp(site: Site) {
  Site { temp, mdp, dp1, lp1 } = site
  (was, moved) = (get_panel(dp1), move(dp1, mdp))
  expect moved.status() == 200 and moved.text_at("fed_from") == mdp
  expect moved.int_at("revision") == 1
  for field in ["id", "approved_draft", "feeder_amps", "slots", "circuits"] {
    expect moved.json_at(field) == was.json_at(field)
  }

  for _ in 0..2 {
    expect get_panel(dp1).body == moved.body and get_panel(lp1).text_at("fed_from") == dp1
    expect signed_in("bo").get("/panels").text_at("panels.2.fed_from") == mdp
    expect_feeders(get_panel(lp1), [("LP1", 40, 40), ("DP1", 50, 40), ("MDP", 100, 40)])
    expect_feeders(get_panel(temp), [("TEMP", 0, 0)])
    kill()
    start([])
  }

  expect retire(temp).status() == 200
}
