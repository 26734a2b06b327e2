// How many panels and drafts each person may add in a day.
import tasks
import server/scenarios { checkpoint, kill, move_clock, set_disk_fault, start }
import ../main
import ../samples { circuit }
import ./helpers/expectations { expect_feeders, expect_over_limit, expect_refused }
import ./helpers/jobs { Site, add_loaded_site, add_lp1, pump }
import ./helpers/requests {
  add_amendment, add_draft, add_panel, approve, draft_json, get_panel, move, panel_json,
  post_amendment, post_draft, post_panel, retire, send_back, withdraw,
}
import ./helpers/server {
  crew_settings, move_to_midnight, signed_in, with_daily_limit, with_server,
}

with scenarios

test "a person's panels and drafts stop at the limit, until midnight UTC" {
  with_daily_limit(3, () => {
    (ann, panel) = (signed_in("ann"), add_panel("MDP", "100"))
    (path, misplaced) = ("/panels/{panel}/drafts", draft_json(0, [circuit([1, 2])]))
    expect_refused(ann.post(path, misplaced), 422, "not_adjacent")
    first = add_draft(panel, 0, [])
    with_key = ann.with_header("idempotency-key", "second")
    second = with_key.post(path, draft_json(0, []))
    expect second.status() == 201
    repeated = with_key.post(path, draft_json(0, []))
    expect repeated.status() == 201 and repeated.body == second.body

    for refused in [post_draft(panel, 0, []), post_panel("LP-1")] {
      expect_over_limit(refused)
      expect refused.text_at("message")
        == "the daily limit of 3 for your panels and drafts is used up, and resets at midnight UTC"
    }

    expect ann.get("/drafts").int_at("drafts.size") == 2
    expect ann.get("/panels").int_at("panels.size") == 1
    expect_refused(ann.post(path, misplaced), 422, "not_adjacent")
    expect post_draft(panel, 0, [], by: "bo").status() == 201

    expect withdraw(first).status() == 200
    expect_over_limit(post_draft(panel, 0, []))
    kill()
    start([])
    expect_over_limit(post_draft(panel, 0, []))

    move_to_midnight(-1s)
    expect_over_limit(post_draft(panel, 0, []))
    move_to_midnight()
    expect List.filled_by(4, _ => post_draft(panel, 0, []).status()) == [201, 201, 201, 429]
  })
}

test "an amendment counts toward the daily limit" {
  with_daily_limit(5, () => {
    (ann, panel) = (signed_in("ann"), add_lp1())
    _ = add_amendment(panel, 1, [2])
    expect_over_limit(post_amendment(panel, 1, [], [pump]))
    expect ann.get("/drafts").int_at("drafts.size") == 3
  })
}

test "a move doesn't count toward the daily limit, and isn't held up by it" {
  with_daily_limit(7, () => {
    Site { temp, mdp, dp1, .. } = add_loaded_site()
    for i in 0..6 { expect post_panel("Spare {i}", by: "mia").status() == 201 }
    expect move(dp1, mdp).status() == 200
    expect post_panel("Last", by: "mia").status() == 201
    expect_over_limit(post_panel("Extra", by: "mia"))
    expect move(dp1, temp).status() == 200
    expect_feeders(get_panel(temp), [("TEMP", 50, 40)])
    expect_feeders(get_panel(mdp), [("MDP", 50, 0)])
  })
}

test "at the limit, a request that's wrong in another way gets its usual refusal" {
  with_daily_limit(1, () => {
    with_key = signed_in("ann").with_header("idempotency-key", "only")
    path = "/panels/{with_key.post("/panels", panel_json("MDP", "100")).text_at("id")}/drafts"
    expect_refused(with_key.post(path, draft_json(0, [])), 409, "key_reused")

    refused = [
      ("/panels", panel_json("mdp", "100"), 409, "name_taken"),
      ("/panels", panel_json("LP-1", "100", "nowhere"), 422, "no_such_panel"),
      ("/panels", panel_json("LP-1", "0"), 400, "bad_request"),
      ("/panels", panel_json("LP\u{200b}", "100"), 400, "bad_request"),
      ("/panels/nowhere/drafts", draft_json(0, []), 404, "not_found"),
      (path, draft_json(1, []), 409, "out_of_date"),
      (path, draft_json(0, []), 429, "daily_limit"),
    ]

    for (to, body, status, code) in refused {
      expect_refused(signed_in("ann").post(to, body), status, code)
    }
  })
}

test "the count goes by name, whatever becomes of the token, the role or the limit" {
  with_daily_limit(2, () => {
    panel = add_panel("MDP", "100")
    id = add_draft(panel, 0, [])
    start(["MASTERS=ann:new-0123456789abcdef", "ELECTRICIANS=bo:bo-0123456789abcdef"])
    expect_over_limit(post_draft(panel, 0, [], by: "new"))

    start(["DAILY_LIMIT=1"])
    expect_over_limit(post_draft(panel, 0, [], by: "new"))
    expect approve(id, by: "new").status() == 200

    start(["DAILY_LIMIT=3"])
    expect post_panel("LP-1", by: "new").status() == 201
    expect_over_limit(post_panel("LP-2", by: "new"))
    start(["DAILY_LIMIT="])  // In a scene, this unsets it.
    expect post_panel("LP-2", by: "new").status() == 201
  })
}

test "a clock that's set back over midnight gives neither day's entries again" {
  with_daily_limit(1, () => {
    panel = add_panel("MDP", "100")
    move_clock(24h)
    expect post_draft(panel, 0, []).status() == 201
    for step in [-24h, 24h] {
      move_clock(step)
      expect_over_limit(post_draft(panel, 0, []))
    }
  })
}

// ## Races and failures

test "drafts at the same time can't pass the limit, and a master at the limit still decides" {
  with_daily_limit(3, () => {
    panels = List.filled_by(3, i => post_panel("LP-{i}", by: "mia").text_at("id"))
    expect_over_limit(post_draft(panels[0], 0, [], by: "mia"))

    replies =
      simulate(only: [], () => tasks.map_index(10, _ => post_draft(panels[0], 0, [], by: "bo")))
    ids = replies.filter(reply => reply.status() == 201).map(reply => reply.text_at("id"))
    expect ids.size == 3
    for refused in replies.filter(reply => reply.status() != 201) { expect_over_limit(refused) }

    expect approve(ids[0]).status() == 200
    expect send_back(ids[1]).status() == 200
    expect retire(panels[2]).status() == 200
    expect_over_limit(post_panel("LP-2", by: "mia"))
    expect_over_limit(post_panel("LP-2", by: "bo"))
  })
}

test "whatever fails, a draft that's retried under its key is counted once" {
  set_time_limit(120s)
  with_daily_limit(2, () => {
    path = "/panels/{add_panel("MDP", "100")}/drafts"
    bo = signed_in("bo").with_header("idempotency-key", "retried")
    _ = simulate(() => bo.post(path, draft_json(0, [])))
    expect bo.post(path, draft_json(0, [])).status() == 201
    expect List.filled_by(2, _ => signed_in("bo").post(path, draft_json(0, [])).status())
      == [201, 429]
  })
}

test "a server with a limit still starts on a full disk, and can be read" {
  with_daily_limit(3, () => {
    panel = add_panel("MDP", "100")
    kill()
    set_disk_fault(:full)
    start([])
    expect get_panel(panel).status() == 200
  })
}

// ## The setting

test "the limit is 1,000 unless it's set" {
  set_time_limit(120s)
  with_server(() => {
    panel = add_panel("MDP", "100")
    for _ in 2..=1_000 { expect post_draft(panel, 0, []).status() == 201 }
    expect_over_limit(post_draft(panel, 0, []))
  })
}

test "the server won't start with a limit that isn't a whole number from 1 to 1,000,000" {
  setting = "DAILY_LIMIT={each("0", "1000001", "lots", "-1", "2.5")}"
  scenarios.run(main.main, autostart: false, settings: crew_settings + [setting], () => {
    since = checkpoint()
    start([])
    expect since.exit_codes() == [2] and since.was_logged("DAILY_LIMIT")
  })
}
