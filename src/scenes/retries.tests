// Repeating a write under an Idempotency-Key.
import server/scenarios { kill, start, wait }
import ../samples { circuit }
import ./helpers/expectations { expect_feeders, expect_refused }
import ./helpers/jobs { Site, add_site }
import ./helpers/requests {
  add_amendment, add_draft, add_panel, approve, approve_with_key, draft_json, get_panel, move,
  move_json,
}
import ./helpers/server { signed_in, with_server }

with scenarios

test "a refused write runs again under its key, and a saved one gets its first reply" {
  with_server(() => {
    main_panel = add_panel("MDP", "100")
    waiting = add_draft(add_panel("LP-1", "200", main_panel), 0, [circuit([1], 150)])
    expect_refused(approve_with_key(waiting), 409, "overloaded")
    expect approve(add_draft(main_panel, 0, [], feeder_amps: "400")).status() == 200
    saved = approve_with_key(waiting)
    expect saved.status() == 200

    kill()
    start([])
    repeated = approve_with_key(waiting)
    expect repeated.status() == 200 and repeated.body == saved.body
    expect_feeders(get_panel(main_panel), [("MDP", 150, 0)])
  })
}

test "a refused move runs again under its key, and its repeat doesn't undo a later move" {
  with_server(() => {
    Site { temp, mdp, dp1, lp1 } = add_site()
    for id in [lp1, mdp] {
      expect approve(add_draft(id, 0, [circuit([1], 60)])).status() == 200
    }

    mia = signed_in("mia").with_header("idempotency-key", "switch")
    (path, body) = ("/panels/{dp1}/move", move_json(mdp))
    expect_refused(mia.post(path, body), 409, "overloaded")
    expect get_panel(dp1).json_at("last_move") == "null"

    expect approve(add_amendment(mdp, 1, remove: [1])).status() == 200
    saved = mia.post(path, body)
    expect saved.status() == 200 and move(dp1, temp, by: "max").status() == 200

    start([])
    repeated = mia.post(path, body)
    expect repeated.status() == 200 and repeated.body == saved.body
    shown = get_panel(dp1)
    expect shown.text_at("fed_from") == temp
    expect shown.text_at("last_move.from") == mdp and shown.text_at("last_move.by") == "max"
  })
}

test "a key stands for one request, for a day" {
  with_server(() => {
    ann = signed_in("ann").with_header("idempotency-key", "first-draft")
    path = "/panels/{add_panel("MDP", "100")}/drafts"
    id = ann.post(path, draft_json(0, [])).text_at("id")
    expect_refused(ann.post(path, draft_json(0, [circuit([1])])), 409, "key_reused")

    wait(23h)
    expect ann.post(path, draft_json(0, [])).text_at("id") == id
    wait(2h)
    expect ann.post(path, draft_json(0, [])).text_at("id") != id
  })
}
