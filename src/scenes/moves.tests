// Moving a panel to another feeder.
import tasks
import server/scenarios { power_loss, start, wait }
import ../samples { circuit }
import ../schedule { Circuit }
import ./helpers/expectations {
  expect_feeders, expect_in_force, expect_just_moved, expect_refused, expect_switch_to_mdp,
  is_up_to_date,
}
import ./helpers/jobs { Site, add_loaded_site, add_site, heater, labeled, pump, site_slots }
import ./helpers/requests {
  add_amendment, add_draft, add_panel, approve, get_panel, move, post_amendment, post_draft,
  post_panel, retire, slots_json,
}
import ./helpers/server { signed_in, with_server }

with scenarios

test "a panel moves with those below it, and their load goes to the new feeders" {
  with_server(() => expect_switch_to_mdp(add_loaded_site()))
}

test "a feeder that still serves a moved panel carries what it did, and a second move is no change" {
  with_server(() => {
    Site { temp, dp1, lp1, .. } = add_loaded_site()
    expect move(lp1, temp).status() == 200
    expect_feeders(get_panel(dp1), [("DP1", 10, 0), ("TEMP", 50, 40)])

    moved = move(lp1, none)
    expect moved.json_at("fed_from") == "null"
    expect_feeders(moved, [("LP1", 40, 40)])
    again = move(lp1, none)
    expect again.status() == 200 and again.body == moved.body
    expect_feeders(get_panel(temp), [("TEMP", 10, 0)])
  })
}

test "a panel can move around below a feeder that's full" {
  with_server(() => {
    Site { temp, dp1, lp1, .. } = add_loaded_site()
    expect approve(add_draft(temp, 0, [], feeder_amps: "50")).status() == 200
    expect move(lp1, add_panel("DP2", "40", temp, site_slots)).status() == 200
    expect_feeders(move(lp1, dp1), [("LP1", 40, 40), ("DP1", 50, 40), ("TEMP", 50, 40)])
  })
}

test "a feed breaker adds no load, and stays behind when its subpanel moves" {
  with_server(() => {
    Site { temp, mdp, dp1, lp1 } = add_site()
    feed = Circuit { label: "LP1", slots: [1, 3], amps: 0, continuous: false }
    own = approve(post_draft(dp1, 0, [feed], by: "mia").text_at("id"))
    expect own.text_at("author") == "mia" and own.text_at("decision.by") == "mia"
    expect approve(add_draft(lp1, 0, [heater])).status() == 200
    expect_feeders(get_panel(temp), [("TEMP", 40, 40)])
    expect_refused(post_amendment(dp1, 1, add: [labeled("Fan", 3)]), 422, "slot_taken")

    expect move(lp1, mdp).status() == 200
    expect_feeders(get_panel(temp), [("TEMP", 0, 0)])
    expect_feeders(get_panel(mdp), [("MDP", 40, 40)])
    expect_in_force(dp1, 1, [feed])
  })
}

test "a move puts no draft out of date, and each then goes by the new feeders" {
  with_server(() => {
    Site { temp, mdp, dp1, lp1 } = add_loaded_site()
    (anns, bos) =
      (add_draft(lp1, 1, [heater, pump]), add_amendment(dp1, 1, add: [circuit([5], 5)], by: "bo"))
    expect move(dp1, mdp).status() == 200
    expect is_up_to_date(anns) and is_up_to_date(bos)
    expect_feeders(
      signed_in("mia").get("/drafts/{anns}"),
      [("LP1", 40, 55), ("DP1", 50, 55), ("MDP", 100, 55)],
      "feeders_if_approved",
    )

    expect approve(anns).status() == 200 and approve(bos).status() == 200
    expect_feeders(get_panel(mdp), [("MDP", 105, 55)])
    expect_feeders(get_panel(temp), [("TEMP", 0, 0)])
  })
}

test "a draft that fit before a move is refused if the new feeders have no room for it" {
  with_server(() => {
    Site { temp, dp1, lp1, .. } = add_loaded_site()
    waiting = add_amendment(lp1, 1, add: [pump])
    expect move(dp1, add_panel("Small", "50", slots: site_slots)).status() == 200
    expect approve(waiting).text_at("message")
      == "phase B of the 50 A feeder to Small would carry 55 A"
    expect move(dp1, temp).status() == 200 and approve(waiting).status() == 200
  })
}

// ## Refusals

test "a move that's refused changes nothing" {
  with_server(() => {
    site = add_loaded_site()
    one_leg = add_panel("One leg", "400", slots: slots_json("AC"))
    was = site.bodies()
    expect move(site.dp1, site.mdp, by: "ann").status() == 403
    expect_refused(move(site.dp1, site.dp1), 422, "feeds_itself")
    expect_refused(move(site.dp1, site.lp1), 422, "feeds_itself")
    expect_refused(move(site.dp1, "nowhere"), 422, "no_such_panel")
    expect_refused(move(site.dp1, one_leg), 422, "no_such_phase")
    expect_refused(move("nowhere", site.mdp), 404, "not_found")
    unsaid = signed_in("mia").post("/panels/{site.dp1}/move", `{}`)
    expect_refused(unsaid, 400, "bad_request", "fed_from")
    expect site.bodies() == was
  })
}

test "a move is refused for a retired feeder, then for a missing phase, then for an overload" {
  with_server(() => {
    Site { dp1, lp1, .. } = add_site()
    expect approve(add_draft(lp1, 0, [labeled("Pump", 1)])).status() == 200
    small = add_panel("Small", "5", slots: slots_json("A", 8))
    expect_refused(move(dp1, small), 422, "no_such_phase")

    (retired, again) = (retire(small), retire(small))
    expect retired.status() == 200 and again.status() == 200 and again.body == retired.body
    expect_refused(move(dp1, small), 409, "retired")
  })
}

test "a retired panel can't be moved or moved to, but goes with the panel that fed it" {
  with_server(() => {
    Site { mdp, dp1, .. } = add_loaded_site()
    retired = add_panel("OLD", "60", dp1, site_slots)
    expect retire(retired).status() == 200
    for refused in [move(retired, mdp), move(mdp, retired), move(retired, dp1)] {
      expect_refused(refused, 409, "retired")
    }

    expect_refused(move(dp1, retired), 422, "feeds_itself")
    expect move(dp1, mdp).status() == 200
    shown = get_panel(retired)
    expect shown.json_at("is_retired") == "true" and shown.text_at("fed_from") == dp1
    expect_feeders(shown, [("OLD", 0, 0), ("DP1", 50, 40), ("MDP", 100, 40)])
  })
}

test "no panel that goes with a move ends up more than 50 deep, not even a retired one" {
  with_server(() => {
    site = add_loaded_site()
    var chain = List<Text>()
    for depth in 1..=49 {
      chain.push(add_panel("P{depth}", "400", chain.last(), site_slots))
    }

    was = site.bodies()
    expect_refused(move(site.dp1, chain[48]), 422, "too_deep")
    expect site.bodies() == was
    expect move(site.dp1, chain[47]).status() == 200
    expect get_panel(site.lp1).int_at("feeders.size") == 50
    expect_refused(move(site.mdp, site.lp1), 422, "too_deep")
    expect_refused(move(site.dp1, site.lp1), 422, "feeds_itself")

    retired = add_panel("OLD", "60", site.temp, site_slots)
    expect retire(retired).status() == 200
    expect_refused(move(site.temp, chain[48]), 422, "too_deep")
  })
}

test "a move that would overload a feeder is refused as an approval is, until there's room" {
  with_server(() => {
    site = add_loaded_site()
    small = add_panel("Small", "45", site.mdp, site_slots)
    expect approve(add_draft(site.mdp, 1, [circuit([3], 360.01)])).status() == 200
    was = site.bodies()
    refused = move(site.dp1, small)
    expect_refused(refused, 409, "overloaded")
    expect refused.int_at("overloads.size") == 2
    expect refused.text_at("message")
      == "phase A of the 45 A feeder to Small would carry 50 A; "
        + "phase B of the 400 A feeder to MDP would carry 400.01 A"
    expect site.bodies() == was

    expect approve(add_draft(small, 0, [], feeder_amps: "50")).status() == 200
    expect approve(add_draft(site.mdp, 2, [circuit([3], 360)])).status() == 200
    expect_feeders(move(site.dp1, small), [("DP1", 50, 40), ("Small", 50, 40), ("MDP", 50, 400)])
  })
}

// ## The last move

test "a panel's last move says what fed it, who moved it and when, until it's moved again" {
  with_server(() => {
    Site { temp, mdp, dp1, lp1 } = add_site()
    for id in [temp, mdp, dp1, lp1] { expect get_panel(id).json_at("last_move") == "null" }

    wait(1h)
    moved = move(dp1, mdp)
    expect_just_moved(moved, temp, "mia")
    expect get_panel(lp1).json_at("last_move") == "null"

    wait(1h)
    expect move(dp1, mdp, "max").body == moved.body and move(dp1, lp1, "max").status() == 422
    expect approve(add_draft(dp1, 0, [circuit([1])])).status() == 200
    power_loss()
    start([])
    expect get_panel(dp1).json_at("last_move") == moved.json_at("last_move")

    expect_just_moved(move(dp1, none, "max"), mdp, "max")
    expect_just_moved(move(dp1, temp), none, "mia")
  })
}

test "a panel that goes along keeps its own last move" {
  with_server(() => {
    Site { temp, mdp, lp1, .. } = add_site()
    own = move(lp1, temp).json_at("last_move")
    wait(1h)
    expect_just_moved(move(temp, mdp), none, "mia")
    expect retire(lp1).json_at("last_move") == own
  })
}

// ## Races and failures

test "of two moves of a panel at the same time, the last move is from where the first left it" {
  with_server(() => {
    site = add_site()
    targets = [site.temp, site.mdp]
    statuses =
      simulate(only: [], () => tasks.map_index(2, i => move(site.lp1, targets[i]).status()))
    expect statuses == [200, 200]
    shown = get_panel(site.lp1)
    expect [shown.text_at("fed_from"), shown.text_at("last_move.from")].sorted() == targets.sorted()
  })
}

test "of two panels that are moved below each other at the same time, one feeds itself" {
  with_server(() => {
    ids = [add_panel("East", "100"), add_panel("West", "100")]
    replies = simulate(only: [], () => tasks.map_index(2, i => move(ids[i], ids[1 - i])))
    winner = if replies[0].status() == 200 { 0 } else { 1 }
    expect_refused(replies[1 - winner], 422, "feeds_itself")
    expect get_panel(ids[winner]).int_at("feeders.size") == 2
    expect get_panel(ids[1 - winner]).json_at("fed_from") == "null"
  })
}

test "moves and an approval at the same time can't overload a feeder between them" {
  with_server(() => {
    main_panel = add_panel("MDP", "100")
    waiting = add_draft(main_panel, 0, [circuit([1], 40)])
    ids = [add_panel("East", "100"), add_panel("West", "100")]
    for id in ids {
      expect approve(add_draft(id, 0, [circuit([1], 40)])).status() == 200
    }

    statuses = simulate(only: [], () => tasks.map_index(3, i => {
      if i < 2 { move(ids[i], main_panel).status() } else { approve(waiting).status() }
    }))

    expect statuses.sorted() == [200, 200, 409]
    expect_feeders(get_panel(main_panel), [("MDP", 80, 0)])
  })
}

test "a load and a panel that are added during a move go with it" {
  with_server(() => {
    Site { temp, mdp, dp1, lp1 } = add_loaded_site()
    waiting = add_amendment(lp1, 1, add: [pump])
    replies = simulate(only: [], () => tasks.map_index(3, i => match i {
      0 => move(dp1, mdp)
      1 => approve(waiting)
      else => post_panel("LP2", "60", lp1, slots_json("AB"))
    }))

    expect_feeders(get_panel(temp), [("TEMP", 0, 0)])
    expect_feeders(get_panel(replies[2].text_at("id")), [
      ("LP2", 0, 0),
      ("LP1", 40, 55),
      ("DP1", 50, 55),
      ("MDP", 100, 55),
    ])
  })
}

test "whatever fails, a move is saved whole or not at all, and an acknowledged one is kept" {
  set_time_limit(120s)
  with_server(() => {
    site = add_loaded_site()
    was = site.bodies()
    reply = simulate(() => move(site.dp1, site.mdp))
    now = site.bodies()
    expect move(site.dp1, site.mdp).status() == 200
    expect now == site.bodies() or (now == was and reply.end is not :status(200))
    expect_feeders(get_panel(site.lp1), [("LP1", 40, 40), ("DP1", 50, 40), ("MDP", 100, 40)])
  })
}
