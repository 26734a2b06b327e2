// A write refuses a body that it doesn't understand.
import json
import server/scenarios
import ./helpers/expectations { expect_refused }
import ./helpers/jobs { Site, add_site, labeled }
import ./helpers/requests {
  add_amendment, add_draft, approve, draft_json, get_panel, panel_json, post_draft,
}
import ./helpers/server { signed_in, with_server }

with scenarios

test "a body that says no doesn't approve a draft" {
  with_server(() => {
    (mia, lp1) = (signed_in("mia"), add_site().lp1)
    path = "/drafts/{add_draft(lp1, 0, [labeled("Pump", 1)])}"
    expect_refused(mia.post("{path}/approve", `{"approved": false}`), 400, "unknown_name")
    for body in ["false", `{`] {
      expect_refused(mia.post("{path}/approve", body), 400, "bad_request")
    }

    expect signed_in("ann").post("{path}/approve", `{"approved": false}`).status() == 403
    expect mia.get(path).text_at("status") == "pending" and get_panel(lp1).int_at("revision") == 0

    expect mia.post("{path}/approve", `{}`).status() == 200
    expect get_panel(lp1).int_at("revision") == 1
    expect approve(add_amendment(lp1, 1, add: [labeled("Fan", 2)])).status() == 200
  })
}

test "a body with a reason withdraws nothing, and one for a dry run retires nothing" {
  with_server(() => {
    (ann, mia, lp1) = (signed_in("ann"), signed_in("mia"), add_site().lp1)
    path = "/drafts/{add_draft(lp1, 0, [labeled("Pump", 1)])}"
    expect_refused(ann.post("{path}/withdraw", `{"reason": "wrong panel"}`), 400, "unknown_name")
    expect ann.get(path).text_at("status") == "pending"
    expect ann.post("{path}/withdraw", "").text_at("status") == "withdrawn"

    expect_refused(mia.post("/panels/{lp1}/retire", `{"dry_run": true}`), 400, "unknown_name")
    expect get_panel(lp1).json_at("is_retired") == "false"
    expect mia.post("/panels/{lp1}/retire", `{}`).json_at("is_retired") == "true"
    expect ann.get("/drafts?panel={lp1}").text_at("drafts.0.status") == "withdrawn"
  })
}

// The path and the body of a request to each route that writes. Mia could make any one of them.
fn every_write(site: Site) -> List<(Text, Text)> {
  draft = post_draft(site.lp1, 0, [], by: "mia").text_at("id")
  [
    ("/panels", panel_json("LP2", "100")),
    ("/panels/{site.lp1}/move", `{"fed_from":null}`),
    ("/panels/{site.lp1}/retire", `{}`),
    ("/panels/{site.lp1}/drafts", draft_json(0, [])),
    ("/drafts/{draft}/approve", `{}`),
    ("/drafts/{draft}/return", `{"reason":"Leave two spares."}`),
    ("/drafts/{draft}/withdraw", `{}`),
  ]
}

const not_objects: List<Text> = ["null", "false", "0", `""`, `"no"`, "[]", `[{}]`]

test "every write refuses a body that it doesn't understand, and changes nothing" (name: Text) {
  set_time_limit(120s)
  with_server(() => {
    (mia, site) = (signed_in("mia"), add_site())
    writes = every_write(site)
    (shown, listed) = (site.bodies(), mia.get("/drafts").body)
    for (path, good) in writes {
      for value in not_objects {
        member = "{json.quote("x{name}")}:{value}{if good == `{}` { "" } else { "," }}"
        expect_refused(mia.post(path, "\{{member}{good[1..]}"), 400, "unknown_name")
      }

      for body in not_objects + [" ", "no", good[..good.size - 1], good + good] {
        expect_refused(mia.post(path, body), 400, "bad_request")
      }

      expect_refused(mia.post(path, "approved=false", :form), 400, "bad_request")
    }

    expect site.bodies() == shown and mia.get("/drafts").body == listed
  })
}
