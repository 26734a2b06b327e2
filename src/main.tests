import json
import server/access_test { Customer }
import server/request_search
import server/scenarios { start }
import ./samples { circuit }
import ./scenes/helpers/expectations { expect_invisible, expect_refused, is_up_to_date }
import ./scenes/helpers/jobs { Site, add_site, labeled }
import ./scenes/helpers/requests {
  add_draft, add_panel, amendment_json, approve, draft_json, get_panel, move, post_amendment,
  post_draft, post_panel, retire, send_back, withdraw,
}
import ./scenes/helpers/server { signed_in, with_daily_limit, with_server }

with scenarios

test "panels are listed in pages, each with the panel that feeds it" {
  with_server(() => {
    (bo, main_panel) = (signed_in("bo"), add_panel("MDP", "200"))
    subpanel = add_panel("LP-1", "100", main_panel)
    expect get_panel(subpanel).text_at("fed_from") == main_panel
    expect bo.get("/panels/nowhere").status() == 404

    first = bo.get("/panels?limit=1")
    expect first.text_at("panels.0.name") == "MDP" and first.json_at("panels.0.fed_from") == "null"
    second = bo.get("/panels?limit=1&from={first.text_at("next")}")
    expect second.text_at("panels.0.name") == "LP-1" and second.json_at("next") == "null"
  })
}

// ## Drafts

test "drafts are listed oldest first, for one panel or for all" {
  with_server(() => {
    (one, other) = (add_panel("LP-1", "100"), add_panel("LP-2", "100"))
    ids = [add_draft(one, 0, []), add_draft(other, 0, []), add_draft(one, 0, [])]
    mia = signed_in("mia")
    expect mia.get("/drafts").int_at("drafts.size") == 3
    first = mia.get("/drafts?panel={one}&limit=1")
    expect first.text_at("drafts.0.id") == ids[0]
    expect mia.get("/drafts?panel={one}&from={first.text_at("next")}").text_at("drafts.0.id")
      == ids[2]
  })
}

test "a draft is listed as up to date until it's decided or overtaken, or its panel is retired" {
  with_server(() => {
    (panel, spare) = (add_panel("MDP", "100"), add_panel("Spare", "100"))
    (first, too_large) = (add_draft(panel, 0, []), add_draft(panel, 0, [circuit([1], 101)]))
    (mistake, for_spare) = (add_draft(panel, 0, []), add_draft(spare, 0, []))
    ids = [first, too_large, mistake, for_spare]
    expect withdraw(mistake).status() == 200
    expect ids.map(id => is_up_to_date(id)) == [true, true, false, true]
    expect approve(first).status() == 200
    expect ids.map(id => is_up_to_date(id)) == [false, false, false, true]
    expect retire(spare).status() == 200
    expect not is_up_to_date(for_spare)
  })
}

// ## Names

test "a name with an invisible character is refused, with the first one's code" {
  with_server(() => {
    _ = add_panel("MDP", "100")
    refused = [
      ("MDP\u{200b}", "U+200B"),
      ("MDP\u{fe0f}", "U+FE0F"),
      ("LP\u{a0}1", "U+00A0"),
      ("LP\n2", "U+000A"),
      ("L\u{e0001}P\u{ad}", "U+E0001"),
      ("MDP\u{10ffff}", "U+10FFFF"),
      ("MDP\t", "U+0009"),
      ("\u{200b}", "U+200B"),
      ("{"x".repeat(80)}\u{2060}", "U+2060"),
    ]

    for (name, code) in refused { expect_invisible(post_panel(name), "name", code) }
    expect signed_in("ann").get("/panels").int_at("panels.size") == 1
  })
}

test "a name may have any visible characters, even ones that look like others" {
  with_server(() => {
    for name in [
      "MDP",
      "LP 1",
      "Café #2",
      "厨房",
      "\u{41c}DP",
      "MDP\u{2800}",
      "Cafe\u{301} ½ ⚡",
      "厨".repeat(80),
    ] {
      expect post_panel(name).text_at("name") == name
    }

    expect_refused(post_panel("mdp"), 409, "name_taken")
    for name in ["", " ", "x".repeat(81)] {
      expect post_panel(name).text_at("message") == "name: must have 1 to 80 characters"
    }
  })
}

test "a reason may have invisible characters beside visible ones" {
  with_server(() => {
    text = "Lights\u{200b}\n\u{a0}"
    id = add_draft(add_panel("MDP", "100"), 0, [])
    expect send_back(id, text).text_at("decision.reason") == text
  })
}

// ## Labels and reasons

test "hidden text in a label is refused, and isn't stored or counted" {
  with_daily_limit(5, () => {
    (ann, lp1) = (signed_in("ann"), add_site().lp1)
    reversed = [labeled("Pump", 1), labeled("Room \u{202e}01", 2)]
    expect_invisible(post_draft(lp1, 0, reversed), "circuits[1].label", "U+202E")
    for (label, code) in [("\u{200e}", "U+200E"), ("a\nb", "U+000A"), ("a\u{0}b", "U+0000")] {
      refused = post_amendment(lp1, 0, add: [labeled(label, 1)])
      expect_invisible(refused, "add[0].label", code)
    }

    expect ann.get("/drafts").int_at("drafts.size") == 0
    accepted = post_amendment(lp1, 0, add: [labeled("Küche – ½ hp", 1)])
    expect accepted.status() == 201 and accepted.text_at("add.0.label") == "Küche – ½ hp"

    // Ann is now at her limit.
    expect_invisible(post_draft(lp1, 0, reversed), "circuits[1].label", "U+202E")
  })
}

test "hidden text alone is no reason, but a reason may have several lines" {
  with_server(() => {
    id = add_draft(add_site().lp1, 0, [])
    expect_refused(send_back(id, " \u{200e}"), 400, "bad_request", "reason")
    expect signed_in("ann").get("/drafts/{id}").text_at("status") == "pending"

    expect send_back(id, "Wrong slot.\nUse 4.").status() == 200
    expect signed_in("ann").get("/drafts/{id}").text_at("decision.reason") == "Wrong slot.\nUse 4."
  })
}

test "a label of either kind of draft is judged as a panel's name is, even if it's blank or long" {
  with_server(() => {
    (ann, path) = (signed_in("ann"), "/panels/{add_panel("MDP", "100")}/drafts")
    kinds = [
      ("circuits[0].label", draft_json(0, [circuit([1])])),
      ("add[0].label", amendment_json(0, [], [circuit([1])])),
    ]

    full = "厨".repeat(80)
    for label in [full, "{full}x", "{full}\u{2060}", "", " ", "\n", " \t", "a\u{a0}b", "\u{2800}"] {
      named = post_panel(label)
      for (field, body) in kinds {
        reply = ann.post(path, body.replace(`"Lights"`, json.quote(label)))
        expect reply.status() == named.status()
        if reply.status() == 201 { continue }
        expect reply.text_at("field") == field
        expect reply.text_at("message") == named.text_at("message").replace("name", field)
      }
    }
  })
}

// ## Lists

// Has Ann write a draft each for MDP, DP1 and LP1.
fn Site.add_drafts(self) -> List<Text> { [@mdp, @dp1, @lp1].map(id => add_draft(id, 0, [])) }

fn expect_bad_query(path: Str, status: Int, code: Str, field: Str) {
  expect_refused(signed_in("ann").get(path), status, code, field)
}

test "a list refuses a filter that it doesn't know, or a panel that isn't one" {
  with_server(() => {
    site = add_site()
    _ = site.add_drafts()
    expect_bad_query("/drafts?panel=LP1", 422, "no_such_panel", "panel")
    expect_bad_query("/drafts?panel_id={site.lp1}", 400, "unknown_name", "panel_id")
    expect_bad_query("/drafts?stauts=approved", 400, "unknown_name", "stauts")
    expect_bad_query("/panels?name=LP1", 400, "unknown_name", "name")
    expect_bad_query("/panels?status=", 400, "unknown_name", "status")
    for query in ["panel=&status=&from=", "", "&%6cimit=3&"] {
      expect signed_in("ann").get("/drafts?{query}").int_at("drafts.size") == 3
    }
  })
}

test "a list doesn't start over for a cursor that it can't continue from" {
  with_server(() => {
    _ = add_site().add_drafts()
    (path, other_path) = each(("/drafts", "/panels"), ("/panels", "/drafts"))
    own = signed_in("ann").get("{path}?limit=1").text_at("next")
    other = signed_in("ann").get("{other_path}?limit=1").text_at("next")
    for from in [other, "zzz", own[..own.size - 3]] {
      expect_bad_query("{path}?from={from}", 400, "bad_request", "from")
    }
  })
}

test "a list continues after a restart, from a draft that's decided or a panel that's retired" {
  with_server(() => {
    (mia, site) = (signed_in("mia"), add_site())
    (ids, queue) = (site.add_drafts(), "/drafts?status=pending&limit=1")
    (waiting, live) = (mia.get(queue), mia.get("/panels?limit=2"))
    expect waiting.text_at("drafts.0.id") == ids[0] and live.text_at("panels.1.id") == site.mdp
    expect send_back(ids[0], "No.").status() == 200
    expect retire(site.mdp).status() == 200

    start([])
    expect mia.get("{queue}&from={waiting.text_at("next")}").text_at("drafts.0.id") == ids[1]
    rest = mia.get("/panels?limit=2&from={live.text_at("next")}")
    expect rest.text_at("panels.0.id") == site.dp1 and rest.text_at("panels.1.id") == site.lp1
    expect rest.json_at("next") == "null"
  })
}

// Each list, under each kind of filter. They all have a second page.
fn every_list() -> List<Text> {
  site = add_site()
  _ = site.add_drafts() + site.add_drafts()
  var paths: List<Text> = ["/panels?limit=1"]
  for panel in [site.dp1, site.lp1, ""] {
    for status in ["", "pending"] { paths.push("/drafts?limit=1&panel={panel}&status={status}") }
  }

  paths
}

test "every list continues from its own cursor, and refuses what it can't use" (noise: Text) {
  set_time_limit(120s)
  with_server(() => {
    (ann, paths, junk) = (signed_in("ann"), every_list(), "x{noise}".percent_encode())
    cursors = paths.map(path => ann.get(path).text_at("next"))
    for i, path in paths {
      own = cursors[i]
      second = ann.get("{path}&from={own}")
      expect second.status() == 200 and second.body != ann.get(path).body

      cut = 1 + noise.size % (own.size - 1)
      var wrong: List<Text> = [junk, "{own}{junk}", own[..cut], own[..own.size - cut], own[cut..]]
      wrong.extend(cursors[..i] + cursors[i + 1..])
      for from in wrong {
        expect_bad_query("{path}&from={from}", 400, "bad_request", "from")
      }

      for value in ["", "=", "=1"] {
        expect_refused(ann.get("{path}&{junk}{value}"), 400, "unknown_name")
      }
    }

    expect_bad_query("/drafts?panel={junk}", 422, "no_such_panel", "panel")
  })
}

// ## Races, failures and access

// Takes a small job through every route, for the two tests that make up requests of their own.
fn set_up_job(name: Str) -> Customer {
  (ann, mia) = (signed_in("ann"), signed_in("mia"))
  main_panel = add_panel("{name} MDP", "30")
  subpanel = add_panel("{name} LP", "25", main_panel)
  _ = retire(add_panel("{name} old", "25"))
  _ = approve(add_draft(main_panel, 0, [circuit([1, 3], 10)]))
  _ = send_back(add_draft(subpanel, 0, [circuit([1], 20, true)]))
  _ = withdraw(add_draft(subpanel, 0, [circuit([2], 20)]))
  _ = add_draft(subpanel, 0, [circuit([1], 16, true)])
  _ = post_amendment(main_panel, 1, [3], [circuit([1], 12)])
  _ = move(add_panel("{name} spare", "25", main_panel), subpanel)
  Customer {
    people: [mia, ann],
    refused: [
      (ann, "POST /drafts/:id/approve /drafts/:id/return /panels/:id/move /panels/:id/retire"),
    ],
  }
}

// The crew shares everything, so this tries strangers on every route, and Ann on a master's.
test "each route turns away those who may not use it" {
  set_time_limit(5m)
  access_test.run(with_server, set_up_job, [:shared("/*")])
}

test "no sequence of requests breaks a rule" (seed: request_search.Seed) {
  set_time_limit(5m)
  request_search.run(with_server, seed, set_up_job)
}
