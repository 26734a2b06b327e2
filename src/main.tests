import json
import tasks
import server/access_test { Customer }
import server/request_search
import server/scenarios { power_loss, start, wait }
import ./samples { circuit }
import ./scenes/helpers/expectations {
  expect_feeders, expect_invisible, expect_just_moved, expect_refused, expect_switch_to_mdp,
  is_up_to_date,
}
import ./scenes/helpers/jobs { Site, add_loaded_site, add_site, heater, labeled, pump, site_slots }
import ./scenes/helpers/requests {
  add_amendment, add_draft, add_panel, amendment_json, approve, draft_json, get_panel, move,
  post_amendment, post_draft, post_panel, retire, send_back, slots_json, withdraw,
}
import ./scenes/helpers/server { signed_in, with_daily_limit, with_server }

with scenarios

test "panels are listed in pages, each with the panel that feeds it" {
  with_server(() => {
    (bo, main_panel) = (signed_in("bo"), add_panel("MDP", "200"))
    subpanel = add_panel("LP-1", "100", main_panel)
    expect get_panel(subpanel).text_at("fed_from") == main_panel
    expect bo.get("/panels/nowhere").status() == 404

    first = bo.get("/panels?limit=1")
    expect first.text_at("panels.0.name") == "MDP" and first.json_at("panels.0.fed_from") == "null"
    second = bo.get("/panels?limit=1&from={first.text_at("next")}")
    expect second.text_at("panels.0.name") == "LP-1" and second.json_at("next") == "null"
  })
}

// ## Drafts

test "drafts are listed oldest first, for one panel or for all" {
  with_server(() => {
    (one, other) = (add_panel("LP-1", "100"), add_panel("LP-2", "100"))
    ids = [add_draft(one, 0, []), add_draft(other, 0, []), add_draft(one, 0, [])]
    mia = signed_in("mia")
    expect mia.get("/drafts").int_at("drafts.size") == 3
    first = mia.get("/drafts?panel={one}&limit=1")
    expect first.text_at("drafts.0.id") == ids[0]
    expect mia.get("/drafts?panel={one}&from={first.text_at("next")}").text_at("drafts.0.id")
      == ids[2]
  })
}

test "a draft is listed as up to date until it's decided or overtaken, or its panel is retired" {
  with_server(() => {
    (panel, spare) = (add_panel("MDP", "100"), add_panel("Spare", "100"))
    (first, too_large) = (add_draft(panel, 0, []), add_draft(panel, 0, [circuit([1], 101)]))
    (mistake, for_spare) = (add_draft(panel, 0, []), add_draft(spare, 0, []))
    ids = [first, too_large, mistake, for_spare]
    expect withdraw(mistake).status() == 200
    expect ids.map(id => is_up_to_date(id)) == [true, true, false, true]
    expect approve(first).status() == 200
    expect ids.map(id => is_up_to_date(id)) == [false, false, false, true]
    expect retire(spare).status() == 200
    expect not is_up_to_date(for_spare)
  })
}

// ## Names

test "a name with an invisible character is refused, with the first one's code" {
  with_server(() => {
    _ = add_panel("MDP", "100")
    refused = [
      ("MDP\u{200b}", "U+200B"),
      ("MDP\u{fe0f}", "U+FE0F"),
      ("LP\u{a0}1", "U+00A0"),
      ("LP\n2", "U+000A"),
      ("L\u{e0001}P\u{ad}", "U+E0001"),
      ("MDP\u{10ffff}", "U+10FFFF"),
      ("MDP\t", "U+0009"),
      ("\u{200b}", "U+200B"),
      ("{"x".repeat(80)}\u{2060}", "U+2060"),
    ]

    for (name, code) in refused { expect_invisible(post_panel(name), "name", code) }
    expect signed_in("ann").get("/panels").int_at("panels.size") == 1
  })
}

test "a name may have any visible characters, even ones that look like others" {
  with_server(() => {
    for name in [
      "MDP",
      "LP 1",
      "Café #2",
      "厨房",
      "\u{41c}DP",
      "MDP\u{2800}",
      "Cafe\u{301} ½ ⚡",
      "厨".repeat(80),
    ] {
      expect post_panel(name).text_at("name") == name
    }

    expect_refused(post_panel("mdp"), 409, "name_taken")
    for name in ["", " ", "x".repeat(81)] {
      expect post_panel(name).text_at("message") == "name: must have 1 to 80 characters"
    }
  })
}

test "a reason may have invisible characters beside visible ones" {
  with_server(() => {
    text = "Lights\u{200b}\n\u{a0}"
    id = add_draft(add_panel("MDP", "100"), 0, [])
    expect send_back(id, text).text_at("decision.reason") == text
  })
}

// ## Moves

test "a panel moves with those below it, and their load goes to the new feeders" {
  with_server(() => expect_switch_to_mdp(add_loaded_site()))
}

test "a feeder that still serves a moved panel carries what it did, and a second move is no change" {
  with_server(() => {
    Site { temp, dp1, lp1, .. } = add_loaded_site()
    expect move(lp1, temp).status() == 200
    expect_feeders(get_panel(dp1), [("DP1", 10, 0), ("TEMP", 50, 40)])

    moved = move(lp1, none)
    expect moved.json_at("fed_from") == "null"
    expect_feeders(moved, [("LP1", 40, 40)])
    again = move(lp1, none)
    expect again.status() == 200 and again.body == moved.body
    expect_feeders(get_panel(temp), [("TEMP", 10, 0)])
  })
}

test "a move puts no draft out of date, and each then goes by the new feeders" {
  with_server(() => {
    Site { temp, mdp, dp1, lp1 } = add_loaded_site()
    (anns, bos) =
      (add_draft(lp1, 1, [heater, pump]), add_amendment(dp1, 1, add: [circuit([5], 5)], by: "bo"))
    expect move(dp1, mdp).status() == 200
    expect is_up_to_date(anns) and is_up_to_date(bos)
    expect_feeders(
      signed_in("mia").get("/drafts/{anns}"),
      [("LP1", 40, 55), ("DP1", 50, 55), ("MDP", 100, 55)],
      "feeders_if_approved",
    )

    expect approve(anns).status() == 200 and approve(bos).status() == 200
    expect_feeders(get_panel(mdp), [("MDP", 105, 55)])
    expect_feeders(get_panel(temp), [("TEMP", 0, 0)])
  })
}

test "a move that's refused changes nothing" {
  with_server(() => {
    site = add_loaded_site()
    one_leg = add_panel("One leg", "400", slots: slots_json("AC"))
    was = site.bodies()
    expect move(site.dp1, site.mdp, by: "ann").status() == 403
    expect_refused(move(site.dp1, site.dp1), 422, "feeds_itself")
    expect_refused(move(site.dp1, site.lp1), 422, "feeds_itself")
    expect_refused(move(site.dp1, "nowhere"), 422, "no_such_panel")
    expect_refused(move(site.dp1, one_leg), 422, "no_such_phase")
    expect_refused(move("nowhere", site.mdp), 404, "not_found")
    unsaid = signed_in("mia").post("/panels/{site.dp1}/move", `{}`)
    expect_refused(unsaid, 400, "bad_request", "fed_from")
    expect site.bodies() == was
  })
}

test "a retired panel can't be moved or moved to, but goes with the panel that fed it" {
  with_server(() => {
    Site { mdp, dp1, .. } = add_loaded_site()
    retired = add_panel("OLD", "60", dp1, site_slots)
    expect retire(retired).status() == 200
    for refused in [move(retired, mdp), move(mdp, retired), move(retired, dp1)] {
      expect_refused(refused, 409, "retired")
    }

    expect_refused(move(dp1, retired), 422, "feeds_itself")
    expect move(dp1, mdp).status() == 200
    shown = get_panel(retired)
    expect shown.json_at("is_retired") == "true" and shown.text_at("fed_from") == dp1
    expect_feeders(shown, [("OLD", 0, 0), ("DP1", 50, 40), ("MDP", 100, 40)])
  })
}

test "no panel that goes with a move ends up more than 50 deep, not even a retired one" {
  with_server(() => {
    site = add_loaded_site()
    var chain = List<Text>()
    for depth in 1..=49 {
      chain.push(add_panel("P{depth}", "400", chain.last(), site_slots))
    }

    was = site.bodies()
    expect_refused(move(site.dp1, chain[48]), 422, "too_deep")
    expect site.bodies() == was
    expect move(site.dp1, chain[47]).status() == 200
    expect get_panel(site.lp1).int_at("feeders.size") == 50
    expect_refused(move(site.mdp, site.lp1), 422, "too_deep")
    expect_refused(move(site.dp1, site.lp1), 422, "feeds_itself")

    retired = add_panel("OLD", "60", site.temp, site_slots)
    expect retire(retired).status() == 200
    expect_refused(move(site.temp, chain[48]), 422, "too_deep")
  })
}

test "a move that would overload a feeder is refused as an approval is, until there's room" {
  with_server(() => {
    site = add_loaded_site()
    small = add_panel("Small", "45", site.mdp, site_slots)
    expect approve(add_draft(site.mdp, 1, [circuit([3], 360.01)])).status() == 200
    was = site.bodies()
    refused = move(site.dp1, small)
    expect_refused(refused, 409, "overloaded")
    expect refused.int_at("overloads.size") == 2
    expect refused.text_at("message")
      == "phase A of the 45 A feeder to Small would carry 50 A; "
        + "phase B of the 400 A feeder to MDP would carry 400.01 A"
    expect site.bodies() == was

    expect approve(add_draft(small, 0, [], feeder_amps: "50")).status() == 200
    expect approve(add_draft(site.mdp, 2, [circuit([3], 360)])).status() == 200
    expect_feeders(move(site.dp1, small), [("DP1", 50, 40), ("Small", 50, 40), ("MDP", 50, 400)])
  })
}

test "a panel can move around below a feeder that's full" {
  with_server(() => {
    Site { temp, dp1, lp1, .. } = add_loaded_site()
    expect approve(add_draft(temp, 0, [], feeder_amps: "50")).status() == 200
    expect move(lp1, add_panel("DP2", "40", temp, site_slots)).status() == 200
    expect_feeders(move(lp1, dp1), [("LP1", 40, 40), ("DP1", 50, 40), ("TEMP", 50, 40)])
  })
}

test "a draft that fit before a move is refused if the new feeders have no room for it" {
  with_server(() => {
    Site { temp, dp1, lp1, .. } = add_loaded_site()
    waiting = add_amendment(lp1, 1, add: [pump])
    expect move(dp1, add_panel("Small", "50", slots: site_slots)).status() == 200
    expect approve(waiting).text_at("message")
      == "phase B of the 50 A feeder to Small would carry 55 A"
    expect move(dp1, temp).status() == 200 and approve(waiting).status() == 200
  })
}

// ## Labels and reasons

test "hidden text in a label is refused, and isn't stored or counted" {
  with_daily_limit(5, () => {
    (ann, lp1) = (signed_in("ann"), add_site().lp1)
    reversed = [labeled("Pump", 1), labeled("Room \u{202e}01", 2)]
    expect_invisible(post_draft(lp1, 0, reversed), "circuits[1].label", "U+202E")
    for (label, code) in [("\u{200e}", "U+200E"), ("a\nb", "U+000A"), ("a\u{0}b", "U+0000")] {
      refused = post_amendment(lp1, 0, add: [labeled(label, 1)])
      expect_invisible(refused, "add[0].label", code)
    }

    expect ann.get("/drafts").int_at("drafts.size") == 0
    accepted = post_amendment(lp1, 0, add: [labeled("Küche – ½ hp", 1)])
    expect accepted.status() == 201 and accepted.text_at("add.0.label") == "Küche – ½ hp"

    // Ann is now at her limit.
    expect_invisible(post_draft(lp1, 0, reversed), "circuits[1].label", "U+202E")
  })
}

test "hidden text alone is no reason, but a reason may have several lines" {
  with_server(() => {
    id = add_draft(add_site().lp1, 0, [])
    expect_refused(send_back(id, " \u{200e}"), 400, "bad_request", "reason")
    expect signed_in("ann").get("/drafts/{id}").text_at("status") == "pending"

    expect send_back(id, "Wrong slot.\nUse 4.").status() == 200
    expect signed_in("ann").get("/drafts/{id}").text_at("decision.reason") == "Wrong slot.\nUse 4."
  })
}

test "a label of either kind of draft is judged as a panel's name is, even if it's blank or long" {
  with_server(() => {
    (ann, path) = (signed_in("ann"), "/panels/{add_panel("MDP", "100")}/drafts")
    kinds = [
      ("circuits[0].label", draft_json(0, [circuit([1])])),
      ("add[0].label", amendment_json(0, [], [circuit([1])])),
    ]

    full = "厨".repeat(80)
    for label in [full, "{full}x", "{full}\u{2060}", "", " ", "\n", " \t", "a\u{a0}b", "\u{2800}"] {
      named = post_panel(label)
      for (field, body) in kinds {
        reply = ann.post(path, body.replace(`"Lights"`, json.quote(label)))
        expect reply.status() == named.status()
        if reply.status() == 201 { continue }
        expect reply.text_at("field") == field
        expect reply.text_at("message") == named.text_at("message").replace("name", field)
      }
    }
  })
}

// ## Lists

// Has Ann write a draft each for MDP, DP1 and LP1.
fn Site.add_drafts(self) -> List<Text> { [@mdp, @dp1, @lp1].map(id => add_draft(id, 0, [])) }

fn expect_bad_query(path: Str, status: Int, code: Str, field: Str) {
  expect_refused(signed_in("ann").get(path), status, code, field)
}

test "a list refuses a filter that it doesn't know, or a panel that isn't one" {
  with_server(() => {
    site = add_site()
    _ = site.add_drafts()
    expect_bad_query("/drafts?panel=LP1", 422, "no_such_panel", "panel")
    expect_bad_query("/drafts?panel_id={site.lp1}", 400, "unknown_name", "panel_id")
    expect_bad_query("/drafts?stauts=approved", 400, "unknown_name", "stauts")
    expect_bad_query("/panels?name=LP1", 400, "unknown_name", "name")
    expect_bad_query("/panels?status=", 400, "unknown_name", "status")
    for query in ["panel=&status=&from=", "", "&%6cimit=3&"] {
      expect signed_in("ann").get("/drafts?{query}").int_at("drafts.size") == 3
    }
  })
}

test "a list doesn't start over for a cursor that it can't continue from" {
  with_server(() => {
    _ = add_site().add_drafts()
    (path, other_path) = each(("/drafts", "/panels"), ("/panels", "/drafts"))
    own = signed_in("ann").get("{path}?limit=1").text_at("next")
    other = signed_in("ann").get("{other_path}?limit=1").text_at("next")
    for from in [other, "zzz", own[..own.size - 3]] {
      expect_bad_query("{path}?from={from}", 400, "bad_request", "from")
    }
  })
}

test "a list continues after a restart, from a draft that's decided or a panel that's retired" {
  with_server(() => {
    (mia, site) = (signed_in("mia"), add_site())
    (ids, queue) = (site.add_drafts(), "/drafts?status=pending&limit=1")
    (waiting, live) = (mia.get(queue), mia.get("/panels?limit=2"))
    expect waiting.text_at("drafts.0.id") == ids[0] and live.text_at("panels.1.id") == site.mdp
    expect send_back(ids[0], "No.").status() == 200
    expect retire(site.mdp).status() == 200

    start([])
    expect mia.get("{queue}&from={waiting.text_at("next")}").text_at("drafts.0.id") == ids[1]
    rest = mia.get("/panels?limit=2&from={live.text_at("next")}")
    expect rest.text_at("panels.0.id") == site.dp1 and rest.text_at("panels.1.id") == site.lp1
    expect rest.json_at("next") == "null"
  })
}

// Each list, under each kind of filter. They all have a second page.
fn every_list() -> List<Text> {
  site = add_site()
  _ = site.add_drafts() + site.add_drafts()
  var paths: List<Text> = ["/panels?limit=1"]
  for panel in [site.dp1, site.lp1, ""] {
    for status in ["", "pending"] { paths.push("/drafts?limit=1&panel={panel}&status={status}") }
  }

  paths
}

test "every list continues from its own cursor, and refuses what it can't use" (noise: Text) {
  set_time_limit(120s)
  with_server(() => {
    (ann, paths, junk) = (signed_in("ann"), every_list(), "x{noise}".percent_encode())
    cursors = paths.map(path => ann.get(path).text_at("next"))
    for i, path in paths {
      own = cursors[i]
      second = ann.get("{path}&from={own}")
      expect second.status() == 200 and second.body != ann.get(path).body

      cut = 1 + noise.size % (own.size - 1)
      var wrong: List<Text> = [junk, "{own}{junk}", own[..cut], own[..own.size - cut], own[cut..]]
      wrong.extend(cursors[..i] + cursors[i + 1..])
      for from in wrong {
        expect_bad_query("{path}&from={from}", 400, "bad_request", "from")
      }

      for value in ["", "=", "=1"] {
        expect_refused(ann.get("{path}&{junk}{value}"), 400, "unknown_name")
      }
    }

    expect_bad_query("/drafts?panel={junk}", 422, "no_such_panel", "panel")
  })
}

// ## The last move

test "a panel's last move says what fed it, who moved it and when, until it's moved again" {
  with_server(() => {
    start(["MASTERS=mia:mia-0123456789abcdef,max:max-0123456789abcdef"])
    Site { temp, mdp, dp1, lp1 } = add_site()
    for id in [temp, mdp, dp1, lp1] { expect get_panel(id).json_at("last_move") == "null" }

    wait(1h)
    moved = move(dp1, mdp)
    expect_just_moved(moved, temp, "mia")
    expect get_panel(lp1).json_at("last_move") == "null"

    wait(1h)
    expect move(dp1, mdp, "max").body == moved.body and move(dp1, lp1, "max").status() == 422
    expect approve(add_draft(dp1, 0, [circuit([1])])).status() == 200
    power_loss()
    start([])
    expect get_panel(dp1).json_at("last_move") == moved.json_at("last_move")

    expect_just_moved(move(dp1, none, "max"), mdp, "max")
    expect_just_moved(move(dp1, temp), none, "mia")
  })
}

test "a panel that goes along keeps its own last move" {
  with_server(() => {
    Site { temp, mdp, lp1, .. } = add_site()
    own = move(lp1, temp).json_at("last_move")
    wait(1h)
    expect_just_moved(move(temp, mdp), none, "mia")
    expect retire(lp1).json_at("last_move") == own
  })
}

test "of two moves of a panel at the same time, the last move is from where the first left it" {
  with_server(() => {
    site = add_site()
    targets = [site.temp, site.mdp]
    statuses =
      simulate(only: [], () => tasks.map_index(2, i => move(site.lp1, targets[i]).status()))
    expect statuses == [200, 200]
    shown = get_panel(site.lp1)
    expect [shown.text_at("fed_from"), shown.text_at("last_move.from")].sorted() == targets.sorted()
  })
}

// ## Races, failures and access

test "of two panels that are moved below each other at the same time, one feeds itself" {
  with_server(() => {
    ids = [add_panel("East", "100"), add_panel("West", "100")]
    replies = simulate(only: [], () => tasks.map_index(2, i => move(ids[i], ids[1 - i])))
    winner = if replies[0].status() == 200 { 0 } else { 1 }
    expect_refused(replies[1 - winner], 422, "feeds_itself")
    expect get_panel(ids[winner]).int_at("feeders.size") == 2
    expect get_panel(ids[1 - winner]).json_at("fed_from") == "null"
  })
}

test "moves and an approval at the same time can't overload a feeder between them" {
  with_server(() => {
    main_panel = add_panel("MDP", "100")
    waiting = add_draft(main_panel, 0, [circuit([1], 40)])
    ids = [add_panel("East", "100"), add_panel("West", "100")]
    for id in ids {
      expect approve(add_draft(id, 0, [circuit([1], 40)])).status() == 200
    }

    statuses = simulate(only: [], () => tasks.map_index(3, i => {
      if i < 2 { move(ids[i], main_panel).status() } else { approve(waiting).status() }
    }))

    expect statuses.sorted() == [200, 200, 409]
    expect_feeders(get_panel(main_panel), [("MDP", 80, 0)])
  })
}

test "a load and a panel that are added during a move go with it" {
  with_server(() => {
    Site { temp, mdp, dp1, lp1 } = add_loaded_site()
    waiting = add_amendment(lp1, 1, add: [pump])
    replies = simulate(only: [], () => tasks.map_index(3, i => match i {
      0 => move(dp1, mdp)
      1 => approve(waiting)
      else => post_panel("LP2", "60", lp1, slots_json("AB"))
    }))

    expect_feeders(get_panel(temp), [("TEMP", 0, 0)])
    expect_feeders(get_panel(replies[2].text_at("id")), [
      ("LP2", 0, 0),
      ("LP1", 40, 55),
      ("DP1", 50, 55),
      ("MDP", 100, 55),
    ])
  })
}

test "whatever fails, a move is saved whole or not at all, and an acknowledged one is kept" {
  set_time_limit(120s)
  with_server(() => {
    site = add_loaded_site()
    was = site.bodies()
    reply = simulate(() => move(site.dp1, site.mdp))
    now = site.bodies()
    expect move(site.dp1, site.mdp).status() == 200
    expect now == site.bodies() or (now == was and reply.end is not :status(200))
    expect_feeders(get_panel(site.lp1), [("LP1", 40, 40), ("DP1", 50, 40), ("MDP", 100, 40)])
  })
}

// Takes a small job through every route, for the two tests that make up requests of their own.
fn set_up_job(name: Str) -> Customer {
  (ann, mia) = (signed_in("ann"), signed_in("mia"))
  main_panel = add_panel("{name} MDP", "30")
  subpanel = add_panel("{name} LP", "25", main_panel)
  _ = retire(add_panel("{name} old", "25"))
  _ = approve(add_draft(main_panel, 0, [circuit([1, 3], 10)]))
  _ = send_back(add_draft(subpanel, 0, [circuit([1], 20, true)]))
  _ = withdraw(add_draft(subpanel, 0, [circuit([2], 20)]))
  _ = add_draft(subpanel, 0, [circuit([1], 16, true)])
  _ = post_amendment(main_panel, 1, [3], [circuit([1], 12)])
  _ = move(add_panel("{name} spare", "25", main_panel), subpanel)
  Customer {
    people: [mia, ann],
    refused: [
      (ann, "POST /drafts/:id/approve /drafts/:id/return /panels/:id/move /panels/:id/retire"),
    ],
  }
}

// The crew shares everything, so this tries strangers on every route, and Ann on a master's.
test "each route turns away those who may not use it" {
  set_time_limit(5m)
  access_test.run(with_server, set_up_job, [:shared("/*")])
}

test "no sequence of requests breaks a rule" (seed: request_search.Seed) {
  set_time_limit(5m)
  request_search.run(with_server, seed, set_up_job)
}
