// Approving, returning and withdrawing a draft.
import tasks
import server/scenarios { power_loss, start, wait }
import ../samples { circuit }
import ./helpers/expectations { expect_feeders, expect_refused }
import ./helpers/requests { add_draft, add_panel, approve, get_panel, send_back, withdraw }
import ./helpers/server { signed_in, with_server }

with scenarios

test "only a master's approval puts a schedule in force, and an edit needs another" {
  with_server(() => {
    (ann, panel) = (signed_in("ann"), add_panel("MDP", "200"))
    first = add_draft(panel, 0, [circuit([1], 16)])
    expect approve(first, by: "ann").status() == 403
    expect approve(first).text_at("decision.by") == "mia"
    expect_refused(approve(first), 409, "already_decided")
    expect withdraw(first).status() == 409

    edited = add_draft(panel, 1, [circuit([1], 12)])
    expect ann.get("/panels/{panel}").json_at("circuits.0.amps") == "16.00"
    expect approve(edited).status() == 200
    in_force = ann.get("/panels/{panel}")
    expect in_force.json_at("circuits.0.amps") == "12.00" and in_force.int_at("revision") == 2
    expect in_force.text_at("approved_draft") == edited
    expect ann.get("/drafts/{first}").json_at("circuits.0.amps") == "16.00"
  })
}

test "a draft can't undo an approval that came after it was written" {
  with_server(() => {
    panel = add_panel("MDP", "200")
    (one, other) = (add_draft(panel, 0, [circuit([1])]), add_draft(panel, 0, [circuit([2])]))
    expect approve(other).status() == 200
    expect_refused(approve(one), 409, "out_of_date")
    expect signed_in("ann").get("/panels/{panel}").json_at("circuits.0.slots") == "[2]"
  })
}

test "only a master returns a draft, with a reason, and only once" {
  with_server(() => {
    id = add_draft(add_panel("MDP", "200"), 0, [])
    expect send_back(id, by: "ann").status() == 403
    expect send_back(id, " ").status() == 400
    expect send_back(id, "Leave two spares.").status() == 200

    again = send_back(id, "On second thought.")
    expect_refused(again, 409, "already_decided", message: "the draft was already returned")
    draft = signed_in("ann").get("/drafts/{id}")
    expect draft.text_at("status") == "returned" and draft.text_at("decision.by") == "mia"
    expect draft.text_at("decision.reason") == "Leave two spares."
  })
}

test "only its author withdraws a draft, and it leaves the master's queue" {
  with_server(() => {
    (mia, panel) = (signed_in("mia"), add_panel("MDP", "200"))
    (mistake, mended) = (add_draft(panel, 0, []), add_draft(panel, 0, [circuit([1])]))
    expect withdraw(mistake, by: each("bo", "mia")).status() == 403
    expect withdraw(mistake).text_at("status") == "withdrawn"

    queue = mia.get("/drafts?status=pending")
    expect queue.int_at("drafts.size") == 1 and queue.text_at("drafts.0.id") == mended
    expect mia.get("/drafts?panel={panel}&status=withdrawn").text_at("drafts.0.id") == mistake
    expect mia.get("/drafts?status=lost").status() == 400
  })
}

test "a draft that was returned or withdrawn can't be approved" {
  with_server(() => {
    id = add_draft(add_panel("MDP", "200"), 0, [])
    decided = if each(true, false) { send_back(id) } else { withdraw(id) }
    expect decided.status() == 200
    expect_refused(approve(id), 409, "already_decided")
  })
}

test "drafts and decisions outlast a power failure, with their revisions and times" {
  with_server(() => {
    (mia, panel) = (signed_in("mia"), add_panel("MDP", "200"))
    approved = approve(add_draft(panel, 0, [circuit([1])])).text_at("id")
    (returned, pending) = (add_draft(panel, 1, [circuit([2])]), add_draft(panel, 1, [circuit([3])]))
    wait(2h)
    reply = send_back(returned)
    expect reply.int_at("based_on") == 1
    expect reply.is_time_near("written_at", -2h) and reply.is_time_near("decision.at", 0s)

    paths = [approved, returned, pending].map(id => "/drafts/{id}")
    shown = paths.map(path => mia.get(path).body)
    power_loss()
    start([])
    expect paths.map(path => mia.get(path).body) == shown
  })
}

// ## At the same time

test "when a draft is approved and withdrawn at the same time, just one of those happens" {
  with_server(() => {
    panel = add_panel("MDP", "100")
    id = add_draft(panel, 0, [circuit([1], 10)])
    replies = simulate(only: [], () => tasks.map_index(2, i => {
      if i == 0 { approve(id) } else { withdraw(id) }
    }))

    expect replies.map(reply => reply.status()).sorted() == [200, 409]
    expect_feeders(get_panel(panel), [("MDP", if replies[0].status() == 200 { 10 } else { 0 }, 0)])
  })
}

test "of two drafts for one panel that are approved at the same time, one is out of date" {
  with_server(() => {
    panel = add_panel("MDP", "100")
    ids = [add_draft(panel, 0, [circuit([1], 10)]), add_draft(panel, 0, [circuit([2], 20)])]
    replies = simulate(only: [], () => tasks.map_index(2, i => approve(ids[i])))
    winner = if replies[0].status() == 200 { 0 } else { 1 }
    expect_refused(replies[1 - winner], 409, "out_of_date")
    expect get_panel(panel).text_at("approved_draft") == ids[winner]
    expect_feeders(get_panel(panel), [("MDP", 10 + 10 * winner, 0)])
  })
}
