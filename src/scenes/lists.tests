// The lists of panels and drafts, with their filters and cursors.
import server/scenarios { start }
import ../samples { circuit }
import ./helpers/expectations { expect_refused, is_up_to_date }
import ./helpers/jobs { Site, add_site }
import ./helpers/requests { add_draft, add_panel, approve, get_panel, retire, send_back, withdraw }
import ./helpers/server { signed_in, with_server }

with scenarios

fn expect_bad_query(path: Str, status: Int, code: Str, field: Str) {
  expect_refused(signed_in("ann").get(path), status, code, field)
}

test "panels are listed in pages, each with the panel that feeds it" {
  with_server(() => {
    (bo, main_panel) = (signed_in("bo"), add_panel("MDP", "200"))
    subpanel = add_panel("LP-1", "100", main_panel)
    expect get_panel(subpanel).text_at("fed_from") == main_panel
    expect bo.get("/panels/nowhere").status() == 404

    first = bo.get("/panels?limit=1")
    expect first.text_at("panels.0.name") == "MDP" and first.json_at("panels.0.fed_from") == "null"
    second = bo.get("/panels?limit=1&from={first.text_at("next")}")
    expect second.text_at("panels.0.name") == "LP-1" and second.json_at("next") == "null"
  })
}

test "drafts are listed oldest first, for one panel or for all" {
  with_server(() => {
    (one, other) = (add_panel("LP-1", "100"), add_panel("LP-2", "100"))
    ids = [add_draft(one, 0, []), add_draft(other, 0, []), add_draft(one, 0, [])]
    mia = signed_in("mia")
    expect mia.get("/drafts").int_at("drafts.size") == 3
    first = mia.get("/drafts?panel={one}&limit=1")
    expect first.text_at("drafts.0.id") == ids[0]
    expect mia.get("/drafts?panel={one}&from={first.text_at("next")}").text_at("drafts.0.id")
      == ids[2]
  })
}

test "a page has 50 rows, unless it's given a limit from 1 to 200" {
  with_server(() => {
    (ann, lp1) = (signed_in("ann"), add_site().lp1)
    panels = List.filled_by(47, i => add_panel("P{i}", "100"))
    drafts = List.filled_by(51, _ => add_draft(lp1, 0, []))
    for (list, last_id) in [("panels", panels[46]), ("drafts", drafts[50])] {
      first = ann.get("/{list}")
      expect first.int_at("{list}.size") == 50
      rest = ann.get("/{list}?limit=200&from={first.text_at("next")}")
      expect rest.int_at("{list}.size") == 1 and rest.text_at("{list}.0.id") == last_id
      expect rest.json_at("next") == "null"

      whole = ann.get("/{list}?limit=51")
      expect whole.int_at("{list}.size") == 51 and whole.json_at("next") == "null"
      for limit in [0, 201] {
        expect_bad_query("/{list}?limit={limit}", 400, "bad_request", "limit")
      }
    }
  })
}

test "a draft is listed as up to date until it's decided or overtaken, or its panel is retired" {
  with_server(() => {
    (panel, spare) = (add_panel("MDP", "100"), add_panel("Spare", "100"))
    (first, too_large) = (add_draft(panel, 0, []), add_draft(panel, 0, [circuit([1], 101)]))
    (mistake, for_spare) = (add_draft(panel, 0, []), add_draft(spare, 0, []))
    ids = [first, too_large, mistake, for_spare]
    expect withdraw(mistake).status() == 200
    expect ids.map(id => is_up_to_date(id)) == [true, true, false, true]
    expect approve(first).status() == 200
    expect ids.map(id => is_up_to_date(id)) == [false, false, false, true]
    expect retire(spare).status() == 200
    expect not is_up_to_date(for_spare)
  })
}

// ## Parameters and cursors

// Has Ann write a draft each for MDP, DP1 and LP1.
fn Site.add_drafts(self) -> List<Text> { [@mdp, @dp1, @lp1].map(id => add_draft(id, 0, [])) }

test "a list refuses a filter that it doesn't know, or a panel that isn't one" {
  with_server(() => {
    site = add_site()
    _ = site.add_drafts()
    expect_bad_query("/drafts?panel=LP1", 422, "no_such_panel", "panel")
    expect_bad_query("/drafts?panel_id={site.lp1}", 400, "unknown_name", "panel_id")
    expect_bad_query("/drafts?stauts=approved", 400, "unknown_name", "stauts")
    expect_bad_query("/panels?name=LP1", 400, "unknown_name", "name")
    expect_bad_query("/panels?status=", 400, "unknown_name", "status")
    for query in ["panel=&status=&from=", "", "&%6cimit=3&"] {
      expect signed_in("ann").get("/drafts?{query}").int_at("drafts.size") == 3
    }
  })
}

test "a list doesn't start over for a cursor that it can't continue from" {
  with_server(() => {
    _ = add_site().add_drafts()
    (path, other_path) = each(("/drafts", "/panels"), ("/panels", "/drafts"))
    own = signed_in("ann").get("{path}?limit=1").text_at("next")
    other = signed_in("ann").get("{other_path}?limit=1").text_at("next")
    for from in [other, "zzz", own[..own.size - 3]] {
      expect_bad_query("{path}?from={from}", 400, "bad_request", "from")
    }
  })
}

test "a list continues after a restart, from a draft that's decided or a panel that's retired" {
  with_server(() => {
    (mia, site) = (signed_in("mia"), add_site())
    (ids, queue) = (site.add_drafts(), "/drafts?status=pending&limit=1")
    (waiting, live) = (mia.get(queue), mia.get("/panels?limit=2"))
    expect waiting.text_at("drafts.0.id") == ids[0] and live.text_at("panels.1.id") == site.mdp
    expect send_back(ids[0], "No.").status() == 200
    expect retire(site.mdp).status() == 200

    start([])
    expect mia.get("{queue}&from={waiting.text_at("next")}").text_at("drafts.0.id") == ids[1]
    rest = mia.get("/panels?limit=2&from={live.text_at("next")}")
    expect rest.text_at("panels.0.id") == site.dp1 and rest.text_at("panels.1.id") == site.lp1
    expect rest.json_at("next") == "null"
  })
}

// Each list, under each kind of filter. They all have a second page.
fn every_list() -> List<Text> {
  site = add_site()
  _ = site.add_drafts() + site.add_drafts()
  var paths: List<Text> = ["/panels?limit=1"]
  for panel in [site.dp1, site.lp1, ""] {
    for status in ["", "pending"] { paths.push("/drafts?limit=1&panel={panel}&status={status}") }
  }

  paths
}

test "every list continues from its own cursor, and refuses what it can't use" (noise: Text) {
  set_time_limit(120s)
  with_server(() => {
    (ann, paths, junk) = (signed_in("ann"), every_list(), "x{noise}".percent_encode())
    cursors = paths.map(path => ann.get(path).text_at("next"))
    for i, path in paths {
      own = cursors[i]
      second = ann.get("{path}&from={own}")
      expect second.status() == 200 and second.body != ann.get(path).body

      cut = 1 + noise.size % (own.size - 1)
      var wrong: List<Text> = [junk, "{own}{junk}", own[..cut], own[..own.size - cut], own[cut..]]
      wrong.extend(cursors[..i] + cursors[i + 1..])
      for from in wrong {
        expect_bad_query("{path}&from={from}", 400, "bad_request", "from")
      }

      for value in ["", "=", "=1"] {
        expect_refused(ann.get("{path}&{junk}{value}"), 400, "unknown_name")
      }
    }

    expect_bad_query("/drafts?panel={junk}", 422, "no_such_panel", "panel")
  })
}
