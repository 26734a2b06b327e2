// Tries what only the built server can show:
// - It won't start with settings that would blur who is a master, or with an empty daily limit.
// - It handles the largest job that its limits allow, which is a chain of 50 panels, each with 200
//   slots and 200 circuits with the longest labels. That job is moved, outlasts a kill, and gets
//   the largest overloads, changes of slots, amendments, bodies and lists.
// - It stops cleanly.
import exec
import json { Json }
import settings
import web

const master_token: Literal = "mia-0123456789abcdef"
const depth = 50
const slot_count = 200

data Slot is Json { number: Int, column: Int, row: Int, phase: Text }
data Circuit is Json { label: Text, slots: List<Int>, amps: Int, continuous: Bool }
data NewDraft is Json { based_on: Int, circuits: List<Circuit>, slots: List<Slot>? = none }
data NewAmendment is Json { based_on: Int, remove: List<Int>, add: List<Circuit> }
data Saved is Json { id: Text }

data NewPanel { name: Text, fed_from: Text?, feeder_amps: Int, slots: List<Slot> }
NewPanel is Json { writes_null = true }

data Move { fed_from: Text? }
Move is Json { writes_null = true }

// ## The server

fn launch(electricians: Setting, daily_limit: Setting = "1000000") -> exec.Child {
  program = settings.program("PROGRAM") else panic("PROGRAM isn't set")
  options = exec.Start {
    output: :pipe,
    settings: [
      exec.EnvVar { name: "MASTERS", value: "mia:{master_token}" },
      exec.EnvVar { name: "ELECTRICIANS", value: electricians },
      exec.EnvVar { name: "DAILY_LIMIT", value: daily_limit },
    ],
    overrides: exec.any_environment(),
  }

  :started(server) = exec.start(program, options) else panic("the server didn't start")
  server
}

fn becomes_ready(server: exec.Child) -> Bool { Exec.stream(server, :output)?.next() is not none }

fn start() -> exec.Child {
  server = launch("ann:ann-0123456789abcdef")
  if not becomes_ready(server) { panic("the server didn't start") }
  server
}

// ## Requests

// Returns the reply, whatever its status.
fn send(api: web.Client, path: Url, request: web.Request) -> web.Response {
  :response(reply) = api.send(path, request) else panic("there was no reply")
  reply
}

fn post(api: web.Client, path: Url, body: Str) -> web.Response {
  send(api, path, web.Request { method: "POST", body: :json(body) })
}

fn approve(api: web.Client, draft: Str) -> web.Response {
  send(api, "/drafts/{draft}/approve", web.Request { method: "POST" })
}

fn move(api: web.Client, panel: Str, fed_from: Text?) -> web.Response {
  post(api, "/panels/{panel}/move", json.encode(Move { fed_from }))
}

// Expects a refusal with this status, which mentions `words`.
fn expect_refused(reply: web.Response, status: Int, words: Str) {
  if reply.status != status or not reply.body.contains(words) {
    Log.line("expected {status} with {words}, and got {reply.status}")
    panic("a request didn't get its refusal")
  }
}

// ## The largest job

// Every circuit is continuous, so 8 A on each of 100 slots a phase counts as 1,000 A.
fn full_circuits(amps: Int) -> List<Circuit> {
  List.filled_by(slot_count, i => {
    Circuit { label: "💡".repeat(80), slots: [i + 1], amps, continuous: true }
  })
}

fn full_draft(based_on: Int, amps: Int) -> Text {
  json.encode(NewDraft { based_on, circuits: full_circuits(amps) })
}

fn full_layout(first: Int) -> List<Slot> {
  List.filled_by(slot_count, i => {
    Slot { number: first + i, column: 1, row: i + 1, phase: if i % 2 == 0 { "A" } else { "B" } }
  })
}

fn add_full_panel(api: web.Client, level: Int, fed_from: Text?) -> Text {
  slots = full_layout(1)
  panel = NewPanel { name: "P{level}", fed_from, feeder_amps: 1_000 * (depth - level), slots }
  id = api.post_json<Saved>("/panels", json.encode(panel)).id
  draft = api.post_json<Saved>("/panels/{id}/drafts", full_draft(0, 8)).id
  _ = api.post_json<Saved>("/drafts/{draft}/approve", "\{}")
  id
}

// Returns the id of the deepest panel.
fn add_full_chain(api: web.Client) -> Text {
  var deepest = add_full_panel(api, 0, none)
  for level in 1..depth { deepest = add_full_panel(api, level, deepest) }
  deepest
}

// ## The checks, in the order that they run

fn expect_bad_settings_refused() {
  if becomes_ready(launch("ann:{master_token}")) { panic("an electrician has a master's token") }
  if becomes_ready(launch("mia:ann-0123456789abcdef")) {
    panic("an electrician has a master's name")
  }

  // A scene can't try this, since it unsets a variable that's empty.
  if becomes_ready(launch("ann:ann-0123456789abcdef", "")) { panic("an empty limit was accepted") }
}

// Takes the 49 lower panels off the chain, and puts them back, which fills its top feeder exactly.
fn expect_deepest_moves(api: web.Client, deepest: Str) {
  was = api.get("/panels/{deepest}").body
  shown = json.parse(was)
  top = shown.at("feeders").item(depth - 1).at("panel_id").text()
  second = shown.at("feeders").item(depth - 2).at("panel_id").text()
  panel = NewPanel { name: "Small", fed_from: none, feeder_amps: 100, slots: full_layout(1) }
  small = api.post_json<Saved>("/panels", json.encode(panel)).id
  expect_refused(move(api, top, small), 422, "too_deep")
  expect_refused(move(api, second, small), 409, "49000 A")

  if move(api, second, none).status != 200
      or api.get_json<json.Tree>("/panels/{deepest}").at("feeders").items().count() != depth - 1 {
    panic("the chain wasn't moved")
  }

  if move(api, second, top).status != 200 or api.get("/panels/{deepest}").body != was {
    panic("the chain wasn't put back as it was")
  }
}

fn expect_full_supply(api: web.Client, deepest: Str) {
  panel = api.get_json<json.Tree>("/panels/{deepest}")
  if panel.at("feeders").item(depth - 1).at("load_amps").at("B").float() != 50_000.0 {
    panic("the supply's load is wrong")
  }
}

// Every feeder is exactly full, so any more overloads both phases of them all.
fn expect_every_overload(api: web.Client, too_heavy: Str) {
  refusal = approve(api, too_heavy)
  expect_refused(refusal, 409, "overloaded")
  if json.parse(refusal.body).at("overloads").items().count() != 2 * depth {
    panic("the overloads weren't all found")
  }
}

// New numbers for every slot remove all the old ones, and add as many.
fn expect_renumbered_slots_shown(api: web.Client, panel: Str) {
  renumbered = json.encode(NewDraft { based_on: 1, circuits: [], slots: full_layout(801) })
  shown = api.post_json<json.Tree>("/panels/{panel}/drafts", renumbered)
  if shown.at("changes").at("slots").items().count() != 2 * slot_count {
    panic("the changes weren't all shown")
  }
}

// Fills a page of the list with amendments that each replace every circuit, and approves one.
fn expect_largest_amendments(api: web.Client, panel: Str) {
  remove = List.filled_by(slot_count, i => slot_count - i)
  body = json.encode(NewAmendment { based_on: 1, remove, add: full_circuits(7) })
  ids = List.filled_by(200, _ => api.post_json<Saved>("/panels/{panel}/drafts", body).id)
  changed = api.get_json<json.Tree>("/drafts/{ids[0]}")
  for list in ["removed", "added"] {
    if changed.at("changes").at("circuits").at(list).items().count() != slot_count {
      panic("the circuits weren't all shown")
    }
  }

  page: Url = "/drafts?panel={panel}&status=pending&limit=200"
  if api.get(page).body.contains(`"is_up_to_date":false`) { panic("an amendment is out of date") }
  _ = api.post_json<Saved>("/drafts/{ids[0]}/approve", "\{}")
  if api.get(page).body.contains(`"is_up_to_date":true`) {
    panic("an amendment is still up to date")
  }

  expect_refused(approve(api, ids[1]), 409, "slot 1 has changed")
}

// Each nearly fills the largest body, and has to be read to its last character.
fn expect_long_text_refused(api: web.Client, panel: Str, draft: Str) {
  name = "{"é".repeat(250_000)}\u{200b}"
  named = NewPanel { name, fed_from: none, feeder_amps: 100, slots: full_layout(1) }
  expect_refused(post(api, "/panels", json.encode(named)), 400, "U+200B")

  circuit = Circuit { label: name, slots: [1], amps: 1, continuous: false }
  labeled = NewDraft { based_on: 2, circuits: [circuit] }
  expect_refused(post(api, "/panels/{panel}/drafts", json.encode(labeled)), 400, "U+200B")

  blank = json.object().put("reason", "\u{200e}".repeat(2_000)).finish()
  padding = " ".repeat(500_000)
  expect_refused(post(api, "/drafts/{draft}/return", padding + blank), 400, "visible")
  expect_refused(post(api, "/drafts/{draft}/approve", padding + blank), 400, "unknown_name")
  expect_refused(post(api, "/drafts/{draft}/withdraw", padding + blank), 400, "unknown_name")
  expect_refused(post(api, "/panels/{panel}/retire", padding + blank), 400, "unknown_name")
}

// `get` fails unless the reply is a success.
fn expect_largest_pages(api: web.Client) {
  _ = api.get("/panels?limit=200")
  _ = api.get("/drafts?limit=200")
}

fn main() {
  expect_bad_settings_refused()

  url = settings.url("URL") else panic("URL isn't set")
  api = web.Client { site: web.site(url), auth: web.bearer_from_secret(copy master_token, url) }
  var server = start()
  deepest = add_full_chain(api)
  expect_deepest_moves(api, deepest)

  _ = exec.stop(server, :kill, 0s)
  server = start()
  expect_full_supply(api, deepest)

  too_heavy = api.post_json<Saved>("/panels/{deepest}/drafts", full_draft(1, 100_000)).id
  expect_every_overload(api, too_heavy)
  expect_renumbered_slots_shown(api, deepest)
  expect_largest_amendments(api, deepest)
  expect_long_text_refused(api, deepest, too_heavy)
  expect_largest_pages(api)
  if exec.stop(server, :term, 10s) is not :exited(0) { panic("the server didn't stop cleanly") }
}
