// These break each rule on purpose. The routes never do, so nothing else would notice if a rule
// were weakened.
import ../samples { circuit, two_columns }
import ../sent { SentCircuit }

// The rules that several tests expect.
const connection_rule = "a panel's feeders lead back to the supply"
const phase_rule = "a panel's phases are within those upstream, and never change"
const no_rewrite_rule = "a draft is decided once, and is never rewritten"
const approval_rule = "a schedule changes only to a newly approved, up-to-date draft"
const next_revision_rule = "an approved draft becomes its panel's next revision"
const overload_rule = "no feeder is overloaded"

// ## Sample jobs

// Mia is the master.
fn tx_for(name: Str) -> Tx {
  saved_state.fake_tx(name, Moment.epoch(), if name == "mia" { access.master_role } else { 0 })
}

fn as_sent(circuits: [Circuit]) -> SentCircuits {
  circuits.map(it => SentCircuit {
    label: it.label,
    slots: it.slots,
    amps: it.amps,
    continuous: it.continuous,
  })
}

// Adds a whole schedule that keeps the panel's slots.
fn State.write(
  edit self,
  id: Str,
  panel_id: Str,
  based_on: Size,
  circuits: [Circuit],
  feeder_amps: Capacity? = none,
  by: Str = "ann",
) {
  sent = SentSchedule { feeder_amps, slots: none, circuits: as_sent(circuits) }
  @add_whole_schedule(tx_for(by), id, panel_id, based_on, sent)
}

// "main" feeds "sub". Of Ann's drafts for "sub", "done" was approved, which left "stale" out of
// date. "stale twin" is out of date too, and "no change" isn't. Both have the schedule of "done".
fn sample_job() -> State {
  var state = State {}
  state.add_panel(tx_for("ann"), "main", "MDP", none, two_columns([]))
  state.add_panel(tx_for("ann"), "sub", "LP-1", "main", two_columns([]))
  state.write("stale", "sub", 0, [])
  state.write("done", "sub", 0, [circuit([1], 50)])
  state.write("stale twin", "sub", 0, [circuit([1], 50)])
  state.approve(tx_for("mia"), "done")
  state.write("no change", "sub", 1, [circuit([1], 50)])
  state.write("waiting", "sub", 1, [circuit([1], 60)])
  state
}

// On revision 1 of "sub", "fan" and "bell" each add a circuit in slot 2, and "pump" one in slot 4.
// "fan" was approved, and then taken out again.
fn amended_job() -> State {
  var state = sample_job()
  state.add_amendment(tx_for("ann"), "fan", "sub", 1, [], as_sent([circuit([2], 5)]))
  state.add_amendment(tx_for("ann"), "bell", "sub", 1, [], as_sent([circuit([2], 1)]))
  state.add_amendment(tx_for("ann"), "pump", "sub", 1, [], as_sent([circuit([4])]))
  state.approve(tx_for("mia"), "fan")
  state.add_amendment(tx_for("ann"), "no fan", "sub", 2, [2], [])
  state.approve(tx_for("mia"), "no fan")
  state
}

// "main" also feeds "spare", which is empty, and "old", which was retired.
fn job_with_spares() -> State {
  var state = sample_job()
  state.add_panel(tx_for("ann"), "spare", "Spare", "main", two_columns([]))
  state.add_panel(tx_for("ann"), "old", "Old", "main", two_columns([]))
  state.write("too late", "old", 0, [circuit([1])])
  state.retire_panel(tx_for("mia"), "old")
  state
}

// Ann has `left` entries left today.
fn job_with_allowance(left: Int) -> State {
  var job = sample_job()
  job.tallies.put(("ann", 0), job.daily_limit - left)
  job
}

// ## Edits that skip the usual checks

fn new_panel(feeders: List<Text> = ["new"]) -> Panel {
  Panel { name: "LP-2", feeders, schedule: two_columns([]), revision: 0 }
}

fn new_draft(panel_id: Str, based_on: Size, proposal: Proposal) -> Draft {
  Draft { panel_id, based_on, proposal, author: "ann", written_at: Moment.epoch() }
}

fn State.edit_panel(edit self, id: Str, change: fn(edit Panel)) {
  expect @panels.update(id, change)
}

fn State.edit_draft(edit self, id: Str, change: fn(edit Draft)) {
  expect @drafts.update(id, change)
}

fn State.set_retired(edit self, id: Str, is_retired: Bool) {
  @edit_panel(id, panel => panel.is_retired = is_retired)
}

// Gives these feeders to the panel that's first among them. If that moves it, it's put down to Mia.
fn State.rewire(edit self, feeders: List<Text>) {
  @edit_panel(feeders[0], panel => {
    if panel.fed_from() != feeders.get(1) {
      panel.last_move = LastMove { from: panel.fed_from(), by: "mia", at: Moment.epoch() }
    }

    panel.feeders = feeders
  })
}

fn State.mark(edit self, id: Str, outcome: Outcome, by: Str) {
  @edit_draft(id, draft => draft.decision = Decision { outcome, by, at: Moment.epoch() })
}

// Gives a panel a draft's schedule as its next revision, with no checks and no decision.
fn State.put_in_force(edit self, panel_id: Str, draft_id: Str) {
  draft = @drafts.get(draft_id) else panic("the sample has no such draft")
  @edit_panel(panel_id, panel => {
    schedule = draft.proposal.applied_to(panel.schedule)
    panel.revision += 1
    panel.slot_history = panel.slot_history.after(panel.schedule, schedule, panel.revision)
    panel.schedule = schedule
    panel.approved_draft = draft_id
  })
}

fn State.slip_in_panel(edit self) { @panels.insert("new", new_panel()) }

fn State.slip_in_draft(edit self) {
  @drafts.insert("new", @drafts.get("waiting") else panic("the sample has no such draft"))
}

// ## Running the rules

// Returns the name of the first rule that this edit breaks, or "" if it's allowed.
fn broken_in<E>(before: State, name: Str, make_edit: fn(edit State) fails E) -> Text {
  var after = copy before, tx = tx_for(name)
  make_edit(edit after)
  saved_state.run_rules(before, after, edit tx)
  if tx.broken_rule is some(rule) { "{rule.text()}" } else { "" }
}

fn broken_by<E>(name: Str, make_edit: fn(edit State) fails E) -> Text {
  broken_in(sample_job(), name, make_edit)
}

// ## Connections

test "a panel is never deleted, and a new one has all its feeders" {
  expect broken_by("mia", state => state.panels.remove("sub")) == connection_rule

  shortcut = new_panel(["new", "sub"])
  expect broken_by("ann", state => state.panels.insert("new", shortcut)) == connection_rule
  no_feeder_of_its_own = new_panel(["main"])
  expect broken_by("ann", state => state.panels.insert("new", no_feeder_of_its_own))
    == connection_rule
  expect broken_by(
    "ann",
    state => state.add_panel(tx_for("ann"), "new", "LP-2", "sub", two_columns([])),
  ) == ""
}

test "a move leaves no panel behind, not even a retired one, and makes no loop" {
  var job = job_with_spares()
  job.add_panel(tx_for("ann"), "top", "Top", none, two_columns([]))
  (left_behind, rule) =
    each(("", ""), ("main", connection_rule), ("sub", connection_rule), ("old", connection_rule))
  moved = broken_in(job, "mia", state => {
    if left_behind != "main" { state.rewire(["main", "top"]) }
    for id in ["sub", "spare", "old"] {
      if id != left_behind { state.rewire([id, "main", "top"]) }
    }
  })

  expect moved == rule

  looped = broken_by("mia", state => {
    state.rewire(["main", "sub", "main"])
    state.rewire(["sub", "main", "sub", "main"])
  })

  expect looped == connection_rule
}

test "a panel can't have a phase that the one upstream lacks" {
  (phase, rule) = each((Phase.b, ""), (Phase.c, phase_rule))
  garage = Panel { ..new_panel(["garage", "house"]), schedule: two_columns([], [:a, phase]) }

  var job = State {}
  job.add_panel(tx_for("ann"), "house", "House", none, two_columns([], [:a, :b]))
  expect broken_in(job, "ann", state => state.panels.insert("garage", garage)) == rule

  job.add_panel(tx_for("ann"), "garage", "Garage", none, garage.schedule)
  expect broken_in(job, "mia", state => state.rewire(garage.feeders)) == rule
}

test "not even an approval takes a phase from a panel" {
  var job = sample_job()
  job.edit_draft("waiting", draft => draft.proposal = :whole(two_columns([], [:a, :b])))
  expect broken_in(job, "mia", state => state.approve(tx_for("mia"), "waiting")) == phase_rule
}

// ## Retiring

test "only a master retires a panel, and that's final" {
  (job, rule) = (job_with_spares(), "only a master retires a panel, and then it stays as it is")
  expect broken_in(job, "mia", state => state.set_retired("spare", true)) == ""
  expect broken_in(job, "ann", state => state.set_retired("spare", true)) == rule
  expect broken_in(job, "mia", state => state.set_retired("old", false)) == rule
  expect broken_in(job, "mia", state => state.rewire(["old"])) == rule
  expect broken_in(job, "mia", state => state.edit_panel("old", panel => panel.feeders = ["old"]))
    == "a retired panel moves only with the one that feeds it"

  added_retired = broken_in(job, "ann", state => {
    state.add_panel(tx_for("ann"), "new", "LP-2", none, two_columns([]))
    state.set_retired("new", true)
  })

  expect added_retired == rule

  refilled = broken_in(job, "mia", state => {
    state.set_retired("old", false)
    state.approve(tx_for("mia"), "too late")
    state.set_retired("old", true)
  })

  expect refilled == rule
}

test "nothing draws on a retired panel" {
  (job, rule) = (job_with_spares(), "a retired panel has no circuits, and feeds no live one")
  expect broken_in(job, "mia", state => state.set_retired(each("main", "sub"), true)) == rule

  orphan = new_panel(["new", "old", "main"])

  expect broken_in(job, "ann", state => state.panels.insert("new", orphan)) == rule
  expect broken_in(job, "mia", state => state.rewire(["spare", "old", "main"])) == rule
}

// ## Moves

test "only a master moves a panel, and that changes no schedule and no draft" {
  rule = "only a master moves a panel, and that changes nothing else"
  expect broken_by("mia", state => state.rewire(["sub"])) == ""
  expect broken_by("ann", state => state.rewire(["sub"])) == rule

  slip = each(0..4)
  slipped_in = broken_by("mia", state => {
    match slip {
      0 => state.approve(tx_for("mia"), "waiting")
      1 => state.return_draft(tx_for("mia"), "waiting", "It has moved.")
      2 => state.write("new", "main", 0, [], by: "mia")
      else => state.edit_panel("sub", panel => panel.revision += 1)
    }

    state.rewire(["sub"])
  })

  expect slipped_in == rule
}

test "a move's record is true, and nothing else makes or removes one" {
  rule = "a panel records its own latest move, and no other"
  right = LastMove { from: "main", by: "mia", at: Moment.epoch() }
  wrong: LastMove? = each(
    none,
    some(LastMove { ..right, from: none }),
    some(LastMove { ..right, by: "ann" }),
    some(LastMove { ..right, at: right.at + 1s }),
  )

  misrecorded = broken_by("mia", state => {
    state.rewire(["sub"])
    state.edit_panel("sub", panel => panel.last_move = wrong)
  })

  expect misrecorded == rule

  var job = sample_job()
  job.rewire(["sub"])
  expect broken_in(job, "mia", state => state.edit_panel("sub", panel => panel.last_move = wrong))
    == rule

  fresh = Panel { ..new_panel(), last_move: right }

  expect broken_by("mia", state => state.panels.insert("new", fresh)) == rule
}

// ## Drafts

test "drafts and decisions stand" {
  expect broken_by("ann", state => state.drafts.remove("waiting")) == no_rewrite_rule
  expect broken_by(
    "ann",
    state => state.edit_draft("waiting", draft => draft.proposal = :whole(two_columns([]))),
  ) == no_rewrite_rule
  expect broken_by("mia", state => state.mark("done", :returned, "mia")) == no_rewrite_rule
  expect broken_by("bo", state => state.write("forged", "main", 0, [])) == no_rewrite_rule
}

test "a draft can't arrive already decided" {
  decided = broken_by("mia", state => {
    state.write("new", "main", 0, [], by: "mia")
    state.mark("new", :returned, "mia")
  })

  expect decided == no_rewrite_rule
}

// A draft that's based on a later revision would come into date, and undo an approval unseen.
test "a draft is written on the revision that's in force" {
  (panel_id, based_on) = each(("sub", 0), ("sub", 2), ("nowhere", 0))
  draft = new_draft(panel_id, based_on, :whole(two_columns([])))
  expect broken_by("ann", state => state.drafts.insert("new", draft))
    == "a new draft is based on its panel's latest revision"
}

// ## Visible text

test "a panel gets no invisible character in its name, but may keep one" {
  rule = "a panel is given a visible name, which never changes"
  twin = Panel { ..new_panel(["twin"]), name: "MDP\u{200b}" }
  expect broken_by("ann", state => state.panels.insert("twin", twin)) == rule
  expect broken_by("mia", state => state.edit_panel("sub", panel => panel.name = twin.name)) == rule

  var job = sample_job()
  job.panels.insert("twin", twin)
  expect broken_in(job, "mia", state => state.retire_panel(tx_for("mia"), "twin")) == ""
}

test "a new draft brings no invisible label, but may remove one" {
  hidden: Circuits = [Circuit { ..circuit([2]), label: "Fan\u{200b}" }]
  rule = "each label that's sent in a new draft is visible"
  (proposal, broken) = each(
    (Proposal.whole(two_columns(hidden)), rule),
    (Proposal.amendment(Amendment { remove: [], add: hidden }), rule),
    (Proposal.amendment(Amendment { remove: hidden, add: [] }), ""),
  )

  draft = new_draft("sub", 1, proposal)
  expect broken_by("ann", state => state.drafts.insert("new", draft)) == broken
}

test "a draft isn't returned with a reason that shows nothing" {
  decision = Decision { outcome: :returned, by: "mia", at: Moment.epoch(), reason: " \u{200e}" }
  expect broken_by("mia", state => state.edit_draft("waiting", draft => draft.decision = decision))
    == "a new reason shows something"
}

// ## Decisions

test "each decision takes the right person" {
  rule = "only a master approves or returns, and only the author withdraws"
  expect broken_by("ann", state => state.mark("waiting", each(:approved, :returned), "ann")) == rule
  expect broken_by("bo", state => state.mark("waiting", :withdrawn, "bo")) == rule
  expect broken_by("mia", state => state.mark("waiting", :returned, "bo")) == rule
  expect broken_by("ann", state => state.withdraw_draft(tx_for("ann"), "waiting")) == ""
  expect broken_by("mia", state => state.approve(tx_for("mia"), "waiting")) == ""
}

test "not even a master can change a schedule except by approving it" {
  expect broken_by(
    "mia",
    state => state.edit_panel("sub", panel => panel.schedule.feeder_amps = 400),
  ) == approval_rule
  expect broken_by("mia", state => state.edit_panel("sub", panel => panel.revision = 0))
    == approval_rule

  prefilled = Panel { ..new_panel(), schedule: two_columns([circuit([1])]) }

  expect broken_by("mia", state => state.panels.insert("new", prefilled)) == approval_rule

  slipped_in = broken_by("mia", state => {
    state.approve(tx_for("mia"), "waiting")
    state.edit_panel("sub", panel => panel.schedule.circuits = [circuit([1], 61)])
  })

  expect slipped_in == approval_rule
}

test "an out-of-date draft can't be forced through" {
  forced = broken_by("mia", state => {
    state.edit_panel("sub", panel => panel.revision = 0)
    state.approve(tx_for("mia"), "stale")
    state.edit_panel("sub", panel => panel.revision = 2)
  })

  expect forced == approval_rule
}

test "an amendment can't be forced through once one of its slots has changed" {
  (id, rule) = each(("pump", ""), ("bell", approval_rule))
  forced = broken_in(amended_job(), "mia", state => {
    state.put_in_force("sub", id)
    state.mark(id, :approved, "mia")
  })

  expect forced == rule
}

test "an amendment's approval changes nothing else, and no slot's change is forgotten" {
  job = amended_job()
  expect broken_in(
    job,
    "mia",
    state => state.edit_panel("sub", panel => panel.slot_history = SlotHistory {}),
  ) == approval_rule

  slip = each(0..4)
  slipped_in = broken_in(job, "mia", state => {
    state.approve(tx_for("mia"), "pump")
    state.edit_panel("sub", panel => match slip {
      0 => panel.schedule.feeder_amps = 400
      1 => panel.schedule.circuits = panel.schedule.circuits.reversed()
      2 => panel.slot_history.revisions[4] = 0
      else => panel.slot_history.revisions[6] = 4
    })
  })

  expect slipped_in == approval_rule
}

test "a panel names only the draft that was last approved for it" {
  named: Text? = each(none, some("waiting"))
  expect broken_by("mia", state => state.edit_panel("sub", panel => panel.approved_draft = named))
    == approval_rule

  fresh = new_panel()
  for added in [Panel { ..fresh, approved_draft: "done" }, Panel { ..fresh, revision: 1 }] {
    expect broken_by("mia", state => state.panels.insert("new", added)) == approval_rule
  }
}

test "a draft goes into force only if it's approved, and only in its own panel" {
  expect broken_by("ann", state => state.put_in_force("sub", "waiting")) == approval_rule

  var job = job_with_spares()
  job.write("for spare", "spare", 0, [circuit([1])])
  in_two_panels = broken_in(job, "mia", state => {
    state.approve(tx_for("mia"), "for spare")
    state.put_in_force("main", "for spare")
  })

  expect in_two_panels == approval_rule
}

test "an approval adds just one revision" {
  skipped = broken_by("mia", state => {
    state.approve(tx_for("mia"), "waiting")
    state.edit_panel("sub", panel => panel.revision = 3)
  })

  expect skipped == approval_rule
}

test "an approval takes effect" {
  expect broken_by("mia", state => state.mark("waiting", :approved, "mia")) == next_revision_rule
}

test "a draft isn't marked approved just because its schedule is the one in force" {
  expect broken_by("mia", state => state.mark(each("stale twin", "no change"), :approved, "mia"))
    == next_revision_rule

  both_at_once = broken_by("mia", state => {
    state.approve(tx_for("mia"), "no change")
    state.mark("stale twin", :approved, "mia")
  })

  expect both_at_once == next_revision_rule
}

// ## Loads

test "no feeder is overloaded" {
  expect broken_by("mia", state => state.loads.put("main", Load { c: 100 })) == ""
  expect broken_by("mia", state => state.loads.put("main", Load { c: 100.0025 })) == overload_rule
}

test "a feeder can't shrink below what it carries" {
  var job = sample_job()
  job.write("smaller", "main", 0, [], feeder_amps: 49.99)
  shrunk = broken_in(job, "mia", state => {
    state.put_in_force("main", "smaller")
    state.mark("smaller", :approved, "mia")
  })

  expect shrunk == overload_rule
}

// ## The daily limit

test "panels and drafts count together, however they're added" {
  rule = "nobody adds more than the limit in a day"
  expect broken_in(job_with_allowance(0), "ann", state => state.slip_in_panel()) == rule
  expect broken_in(job_with_allowance(0), "ann", state => state.slip_in_draft()) == rule
  expect broken_in(job_with_allowance(0), "bo", state => state.slip_in_panel()) == ""

  (left, broken) = each((1, rule), (2, ""))
  both = broken_in(job_with_allowance(left), "ann", state => {
    state.slip_in_panel()
    state.slip_in_draft()
  })

  expect both == broken
}

test "nobody gets an entry back, or is charged for another's" {
  (job, rule) = (job_with_allowance(5), "each entry is counted, for today and its author alone")
  expect broken_in(job, "ann", state => state.tallies.remove(("ann", 0))) == rule
  expect broken_in(job, "ann", state => state.tallies.put(("ann", 1), 1)) == rule
  expect broken_in(job, "ann", state => state.tallies.put(("bo", 0), 1)) == rule
}

test "not even a master changes the limit" {
  expect broken_by("mia", state => state.set_daily_limit(2_000))
    == "nobody on the crew changes the limit"
}
