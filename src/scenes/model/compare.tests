// Takes the same actions on the running server and on the model, and expects the same of both.
import json
import server/scenarios { Reply, kill, start }
import ../../samples { circuit }
import ../../schedule { Amps, Circuit, Ordinal }
import ../helpers/requests {
  amendment_json, approve, get_panel, move, post_panel, retire, send_back, slots_json, withdraw,
}
import ../helpers/server { move_to_midnight, signed_in }
import ./model {
  Amendment, Breaker, Draft, Entries, Job, Layout, Panel, Person, Plan, Verdict, phase_letters,
}

// Picks one of the panels, or of the waiting drafts.
pub type Choice = Int where 0 <= it < 100

// A capacity in 20s of amps above 20, or a load in 10s.
pub type Scale = Int where 0 <= it <= 6

pub type FirstSlot = Int where 1 <= it <= 12
pub type PoleCount = Int where 1 <= it <= 3
pub data NewBreaker { first: FirstSlot, poles: PoleCount, load: Scale, is_continuous: Bool }
pub type NewBreakers = List<NewBreaker> where it.size <= 3

pub data NewPanel { by: Person, upstream: Choice?, capacity: Scale, layout: Layout }

// What's none stays as it is.
pub data Edit {
  by: Person,
  panel: Choice,
  capacity: Scale?,
  layout: Layout?,
  breakers: NewBreakers?,
}

// `used` picks one of the slots that have a breaker, if any has.
pub type Removal = used(Choice) | slot(FirstSlot)
pub type Removals = List<Removal> where it.size <= 3

pub data Amend { by: Person, panel: Choice, remove: Removals, add: NewBreakers }

pub data Move { panel: Choice, upstream: Choice? }

pub type Action =
  | write(Edit)
  | amend(Amend)
  | approve(Choice)
  | add(NewPanel)
  | move(Move)
  | retire(Choice)
  | send_back(Choice)
  | withdraw(Choice)
  | crash
  | midnight

data Waiting { id: Text, author: Person, draft: Draft }

// A draft as the lists should show it.
data Written { draft: Draft, author: Person, at: Text, status: Text = "pending" }

// What came up in a run: the verdicts, how many amendments were approved on a later revision than
// their own, and how many were refused for a slot that had changed. `moves` has the verdicts on
// moves alone.
pub data Reached {
  verdicts: List<Verdict> = [],
  approved_late: Int = 0,
  spoiled: Int = 0,
  moves: List<Verdict> = [],
}

type Comparison {
  entries: Entries,
  job: Job = Job {},
  panel_ids: List<Text> = [],
  waiting: List<Waiting> = [],
  written: Map<Text, Written> = Map(),
  reached: Reached = Reached {},
}

pub fn run(first_panels: [NewPanel], actions: [Action], daily_limit: Int) -> Reached {
  var both = Comparison { entries: Entries { limit: daily_limit } }
  for panel in first_panels { both.add(panel) }
  for action in actions { both.act(action) }
  both.expect_draft_list("", "")
  for at in reverse 0..both.waiting.size { both.approve(at) }
  both.expect_same_panels()
  both.expect_panel_list()
  both.expect_draft_lists()
  both.reached
}

fn Comparison.act(edit self, action: Action) {
  match action {
    :add(panel) => @add(panel)
    :move(change) => @move(change)
    :retire(choice) => @retire(choice % @panel_ids.size)
    :write(change) => @write(change)
    :amend(change) => @amend(change)
    :approve(choice) => if not @waiting.is_empty() { @approve(choice % @waiting.size) }
    :send_back(choice) => @give_up(choice, "returned")
    :withdraw(choice) => @give_up(choice, "withdrawn")
    :crash => {
      kill()
      start([])
    }
    :midnight => {
      move_to_midnight()
      @entries.today.clear()
    }
  }
}

fn layout_json(layout: Layout) -> Text {
  slots_json(layout.row_phases, layout.columns * layout.row_phases.size, layout.columns)
}

fn circuits_of(breakers: [Breaker]) -> List<Circuit> {
  breakers.map(it => circuit(it.slots.map(n => Ordinal(n)), Amps(it.amps), it.is_continuous))
}

fn circuits_json(breakers: [Breaker]) -> Text { json.encode(circuits_of(breakers)) }

// A breaker with an odd load has its slots given from the bottom up.
fn breakers_for(layout: Layout, breakers: [NewBreaker]) -> List<Breaker> {
  breakers.map(it => {
    slots = List.filled_by(it.poles, i => it.first + layout.columns * i)
    Breaker {
      slots: if it.load % 2 == 1 { slots.reversed() } else { slots },
      amps: 10 * it.load,
      is_continuous: it.is_continuous,
    }
  })
}

fn Comparison.add(edit self, new: NewPanel) {
  upstream = if @panel_ids.is_empty() { none } else { new.upstream.map(n => n % @panel_ids.size) }
  plan = Plan { capacity: 20 + 20 * new.capacity, layout: new.layout }
  fed_from: Text? = if upstream is some(number) { @panel_ids[number] } else { none }
  slots = layout_json(plan.layout)
  reply = post_panel("P{@panel_ids.size}", "{plan.capacity}", fed_from, slots, by: new.by.name)
  verdict = @entries.admit(new.by, @job.judge_new_panel(upstream, plan))
  if @agree(reply, verdict, 201) {
    @job.panels.push(Panel { upstream, plan })
    @panel_ids.push(reply.text_at("id"))
  }
}

fn Comparison.move(edit self, change: Move) {
  (panel, upstream) =
    (change.panel % @panel_ids.size, change.upstream.map(n => n % @panel_ids.size))
  fed_from: Text? = if upstream is some(number) { @panel_ids[number] } else { none }
  (reply, verdict) = (move(@panel_ids[panel], fed_from), @job.judge_move(panel, upstream))
  @reached.moves.push(verdict)
  if @agree(reply, verdict, 200) {
    @job = @job.after_move(panel, upstream)
    expect reply.body == get_panel(@panel_ids[panel]).body
  }

  if verdict is :overloaded {
    @expect_overloads(reply, @job.after_move(panel, upstream), panel)
  }

  @expect_same_panels()
}

fn Comparison.retire(edit self, panel: Int) {
  reply = retire(@panel_ids[panel])
  _ = @agree(reply, @job.retire(panel), 200)
}

fn Comparison.write(edit self, change: Edit) {
  panel = change.panel % @panel_ids.size
  based_on = @job.panels[panel].revision()
  var plan = @job.panels[panel].plan, body = "\{\"based_on\":{based_on}"
  if change.capacity is some(scale) {
    plan.capacity = 20 + 20 * scale
    body += ",\"feeder_amps\":{plan.capacity}"
  }

  if change.layout is some(layout) {
    plan.layout = layout
    body += ",\"slots\":{layout_json(layout)}"
  }

  if change.breakers is some(breakers) { plan.breakers = breakers_for(plan.layout, breakers) }
  body += ",\"circuits\":{circuits_json(plan.breakers)}}"
  draft = Draft { panel, based_on, proposal: :whole(plan) }
  @send(change.by, body, draft, @job.judge_new_draft(draft))
}

fn Comparison.amend(edit self, change: Amend) {
  panel = change.panel % @panel_ids.size
  (plan, based_on) = (@job.panels[panel].plan, @job.panels[panel].revision())
  used = plan.breakers.flat_map(breaker => breaker.slots)
  slots = change.remove.flat_map(removal => match removal {
    :used(choice) => if used.is_empty() { List<Int>() } else { [used[choice % used.size]] }
    :slot(number) => [Int(number)]
  })

  add = breakers_for(plan.layout, change.add)
  if slots.is_empty() and add.is_empty() { return }
  amendment = Amendment { remove: plan.breakers_in(slots), add }
  draft = Draft { panel, based_on, proposal: :amendment(amendment) }
  var verdict = @job.judge_removals(panel, slots)
  if verdict is :accepted { verdict = @job.judge_new_draft(draft) }
  @send(change.by, amendment_json(based_on, slots, circuits_of(add)), draft, verdict)
}

// `verdict` is the model's, but for the daily limit.
fn Comparison.send(edit self, author: Person, body: Str, draft: Draft, verdict: Verdict) {
  reply = signed_in(author.name).post("/panels/{@panel_ids[draft.panel]}/drafts", body)
  admitted = @entries.admit(author, verdict)
  if @agree(reply, admitted, 201) {
    expect_proposal(reply, draft)
    @expect_changes(reply, draft)
    id = reply.text_at("id")
    @written[id] = Written { draft, author, at: reply.text_at("written_at") }
    @waiting.push(Waiting { id, author, draft })
  }
}

// The master reads the draft first. It goes on waiting only if there may be room for it later.
fn Comparison.approve(edit self, at: Int) {
  Waiting { id, draft, .. } = copy @waiting[at]
  (verdict, proposed) = (@job.judge_approval(draft), @job.after(draft))
  shown = signed_in("mia").get("/drafts/{id}")
  expect_proposal(shown, draft)
  if verdict is :accepted | :overloaded {
    @expect_feeders(shown, "feeders_if_approved", proposed, draft.panel)
    @expect_changes(shown, draft)
  } else {
    expect_no_preview(shown)
  }

  reply = approve(id)
  if verdict is :out_of_date and @job.spoiled_slot(draft) is some(slot) {
    expect reply.text_at("message") == "slot {slot} has changed since the draft was written"
    @reached.spoiled += 1
  }

  if @agree(reply, verdict, 200) {
    expect_no_preview(reply)
    if draft.based_on < @job.panels[draft.panel].revision() { @reached.approved_late += 1 }
    @job = proposed
    @set_status(id, "approved")
  }

  if verdict is :overloaded {
    @expect_overloads(reply, proposed, draft.panel)
  } else {
    _ = @waiting.remove(at)
  }

  @expect_same_panels()
}

fn Comparison.give_up(edit self, choice: Choice, status: Str) {
  if @waiting.is_empty() { return }
  Waiting { id, author, .. } = @waiting.remove(choice % @waiting.size)
  reply = if status == "withdrawn" { withdraw(id, by: author.name) } else { send_back(id) }
  expect reply.text_at("status") == status
  expect_no_preview(reply)
  expect approve(id).text_at("error") == "already_decided"
  @set_status(id, status)
}

fn Comparison.set_status(edit self, id: Str, status: Str) {
  edit written = @written.get(id) else panic("only a draft that was written is decided")
  written.status = status
}

const placement_codes: List<Text> = ["no_such_slot", "slot_taken", "not_adjacent", "same_phase"]

// Expects the reply to give the model's verdict, and returns whether that's to accept.
fn Comparison.agree(edit self, reply: Reply, verdict: Verdict, success: Int) -> Bool {
  @reached.verdicts.push(verdict)
  expect reply.status() == match verdict {
    :accepted => success
    :no_such_phase | :phases_changed | :no_such_slot | :slot_empty | :misplaced => 422
    :feeds_itself => 422
    :retired | :in_use | :out_of_date | :overloaded => 409
    :daily_limit => 429
  }

  match verdict {
    :accepted => return true
    :misplaced => expect placement_codes.has(reply.text_at("error"))
    else => expect reply.text_at("error") == verdict.name
  }

  false
}

fn expect_plan(reply: Reply, plan: Plan) {
  expect reply.json_at("feeder_amps") == "{plan.capacity}.00"
  expect reply.json_at("slots") == layout_json(plan.layout)
  expect reply.json_at("circuits") == circuits_json(plan.breakers)
}

fn expect_proposal(reply: Reply, draft: Draft) {
  match draft.proposal {
    :whole(plan) => expect_plan(reply, plan)
    :amendment(it) => {
      expect reply.json_at("remove") == circuits_json(it.remove)
      expect reply.json_at("add") == circuits_json(it.add)
    }
  }
}

fn Comparison.expect_changes(self, reply: Reply, draft: Draft) {
  (was, now) = (@job.panels[draft.panel].plan, @job.plan_after(draft))
  feeder = if was.capacity == now.capacity {
    "null"
  } else {
    "\{\"from\":{was.capacity}.00,\"to\":{now.capacity}.00}"
  }

  slots = was.layout.slots_changed_by(now.layout).map(slot => {
    (from, to) = (seat_json(was.layout, slot), seat_json(now.layout, slot))
    "\{\"number\":{slot},\"from\":{from},\"to\":{to}}"
  })

  (removed, added) = (was.breakers_not_in(now), now.breakers_not_in(was))
  expect reply.json_at("changes")
    == "\{\"feeder_amps\":{feeder},\"slots\":[{slots.join(",")}],"
      + "\"circuits\":\{\"removed\":{circuits_json(removed)},\"added\":{circuits_json(added)}}}"
}

fn seat_json(layout: Layout, slot: Int) -> Text {
  seat = layout.seat_of(slot) else return "null"
  "\{\"column\":{seat.column},\"row\":{seat.row},\"phase\":\"{seat.phase}\"}"
}

fn expect_no_preview(reply: Reply) {
  expect not reply.contains("feeders_if_approved") and not reply.contains(`"changes"`)
}

fn Comparison.expect_same_panels(self) {
  for number, panel in @job.panels {
    shown = get_panel(@panel_ids[number])
    expect_plan(shown, panel.plan)
    expect shown.text_at("name") == "P{number}"
    expect shown.json_at("fed_from") == @upstream_json(number)
    expect shown.int_at("revision") == panel.revision()
    expect shown.json_at("is_retired") == "{panel.is_retired}"
    @expect_feeders(shown, "feeders", @job, number)
    if panel.past_upstreams.last() is some(from) {
      expect shown.json_at("last_move.from") == @id_json(from)
      expect shown.text_at("last_move.by") == "mia"
    } else {
      expect shown.json_at("last_move") == "null"
    }
  }
}

fn Comparison.upstream_json(self, panel: Int) -> Text { @id_json(@job.panels[panel].upstream) }

fn Comparison.id_json(self, panel: Int?) -> Text {
  if panel is some(number) { json.quote(@panel_ids[number]) } else { "null" }
}

// Reads a list to its end, in small pages, and returns each item's JSON.
fn read_list(name: Str, filters: Str = "") -> List<Text> {
  var items = List<Text>(), cursor = ""
  loop {
    page = signed_in("bo").get("/{name}?limit=3&from={cursor}{filters}")
    for i in 0..page.int_at("{name}.size") { items.push(page.json_at("{name}.{i}")) }
    if page.json_at("next") == "null" { return items }
    cursor = page.text_at("next")
  }
}

fn Comparison.expect_panel_list(self) {
  var live = List<Text>()
  for number, id in @panel_ids {
    if @job.panels[number].is_retired { continue }
    live.push("\{\"id\":\"{id}\",\"name\":\"P{number}\",\"fed_from\":{@upstream_json(number)}}")
  }

  expect read_list("panels") == live
}

fn Comparison.expect_draft_lists(self) {
  for panel_id in @panel_ids + [""] {
    for status in ["", "pending", "approved", "returned", "withdrawn"] {
      @expect_draft_list(panel_id, status)
    }
  }
}

// An empty filter lets every draft through.
fn Comparison.expect_draft_list(self, panel_id: Str, status: Str) {
  var wanted = List<Text>()
  for id, written in @written {
    its_panel = @panel_ids[written.draft.panel]
    if panel_id != "" and panel_id != its_panel { continue }
    if status != "" and status != written.status { continue }
    is_up_to_date =
      written.status == "pending" and @job.judge_approval(written.draft) is :accepted | :overloaded
    wanted.push(
      "\{\"id\":\"{id}\",\"panel_id\":\"{its_panel}\",\"author\":\"{written.author.name}\","
        + "\"written_at\":\"{written.at}\",\"status\":\"{written.status}\","
        + "\"is_up_to_date\":{is_up_to_date}}"
    )
  }

  expect read_list("drafts", "&panel={panel_id}&status={status}") == wanted
}

fn Comparison.expect_feeders(self, reply: Reply, field: Str, job: Job, panel: Int) {
  feeders = job.path_to_supply(panel).map(number => {
    loads = phase_letters.map(phase => "\"{phase}\":{job.counted_amps(number, phase).to_fixed(4)}")
    "\{\"panel_id\":\"{@panel_ids[number]}\",\"panel_name\":\"P{number}\","
      + "\"feeder_amps\":{job.panels[number].plan.capacity}.00,\"load_amps\":\{{loads.join(",")}},"
      + "\"is_overloaded\":{not job.overloaded_phases(number).is_empty()}}"
  })

  expect reply.json_at(field) == "[{feeders.join(",")}]"
}

fn Comparison.expect_overloads(self, reply: Reply, job: Job, panel: Int) {
  overloads = job.path_to_supply(panel)
    .flat_map(number => job.overloaded_phases(number).map(phase => {
      "\{\"panel_id\":\"{@panel_ids[number]}\",\"panel_name\":\"P{number}\",\"phase\":\"{phase}\","
        + "\"load_amps\":{job.counted_amps(number, phase).to_fixed(4)},"
        + "\"feeder_amps\":{job.panels[number].plan.capacity}.00}"
    }))

  expect reply.json_at("overloads") == "[{overloads.join(",")}]"
  expect overloads.size == job.overloads()
}
