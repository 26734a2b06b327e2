// Which characters a name, a label or a reason may have.
import json
import server/scenarios
import ../samples { circuit }
import ./helpers/expectations { expect_invisible, expect_refused }
import ./helpers/jobs { add_site, labeled }
import ./helpers/requests {
  add_draft, add_panel, amendment_json, draft_json, post_amendment, post_draft, post_panel,
  send_back,
}
import ./helpers/server { signed_in, with_daily_limit, with_server }

with scenarios

// ## Names

test "a name with an invisible character is refused, with the first one's code" {
  with_server(() => {
    _ = add_panel("MDP", "100")
    refused = [
      ("MDP\u{200b}", "U+200B"),
      ("MDP\u{fe0f}", "U+FE0F"),
      ("LP\u{a0}1", "U+00A0"),
      ("LP\n2", "U+000A"),
      ("L\u{e0001}P\u{ad}", "U+E0001"),
      ("MDP\u{10ffff}", "U+10FFFF"),
      ("MDP\t", "U+0009"),
      ("\u{200b}", "U+200B"),
      ("{"x".repeat(80)}\u{2060}", "U+2060"),
    ]

    for (name, code) in refused { expect_invisible(post_panel(name), "name", code) }
    expect signed_in("ann").get("/panels").int_at("panels.size") == 1
  })
}

test "a name may have any visible characters, even ones that look like others" {
  with_server(() => {
    for name in [
      "MDP",
      "LP 1",
      "Café #2",
      "厨房",
      "\u{41c}DP",
      "MDP\u{2800}",
      "Cafe\u{301} ½ ⚡",
      "厨".repeat(80),
    ] {
      expect post_panel(name).text_at("name") == name
    }

    expect_refused(post_panel("mdp"), 409, "name_taken")
    for name in ["", " ", "x".repeat(81)] {
      expect post_panel(name).text_at("message") == "name: must have 1 to 80 characters"
    }
  })
}

// ## Labels

test "hidden text in a label is refused, and isn't stored or counted" {
  with_daily_limit(5, () => {
    (ann, lp1) = (signed_in("ann"), add_site().lp1)
    reversed = [labeled("Pump", 1), labeled("Room \u{202e}01", 2)]
    expect_invisible(post_draft(lp1, 0, reversed), "circuits[1].label", "U+202E")
    for (label, code) in [("\u{200e}", "U+200E"), ("a\nb", "U+000A"), ("a\u{0}b", "U+0000")] {
      refused = post_amendment(lp1, 0, add: [labeled(label, 1)])
      expect_invisible(refused, "add[0].label", code)
    }

    expect ann.get("/drafts").int_at("drafts.size") == 0
    accepted = post_amendment(lp1, 0, add: [labeled("Küche – ½ hp", 1)])
    expect accepted.status() == 201 and accepted.text_at("add.0.label") == "Küche – ½ hp"

    // Ann is now at her limit.
    expect_invisible(post_draft(lp1, 0, reversed), "circuits[1].label", "U+202E")
  })
}

test "a label of either kind of draft is judged as a panel's name is, even if it's blank or long" {
  with_server(() => {
    (ann, path) = (signed_in("ann"), "/panels/{add_panel("MDP", "100")}/drafts")
    kinds = [
      ("circuits[0].label", draft_json(0, [circuit([1])])),
      ("add[0].label", amendment_json(0, [], [circuit([1])])),
    ]

    full = "厨".repeat(80)
    for label in [full, "{full}x", "{full}\u{2060}", "", " ", "\n", " \t", "a\u{a0}b", "\u{2800}"] {
      named = post_panel(label)
      for (field, body) in kinds {
        reply = ann.post(path, body.replace(`"Lights"`, json.quote(label)))
        expect reply.status() == named.status()
        if reply.status() == 201 { continue }
        expect reply.text_at("field") == field
        expect reply.text_at("message") == named.text_at("message").replace("name", field)
      }
    }
  })
}

test "a label is refused before its panel is looked at, but after mixed kinds or a reused key" {
  with_server(() => {
    (ann, lp1) = (signed_in("ann"), add_site().lp1)
    circuits = [labeled("Fan", 9), labeled("Pump\u{200b}", 1)]
    for (panel, based_on) in [(lp1, 0), (lp1, 5), ("nowhere", 0)] {
      expect_invisible(post_draft(panel, based_on, circuits), "circuits[1].label", "U+200B")
      expect_invisible(post_amendment(panel, based_on, add: circuits), "add[1].label", "U+200B")
    }

    path = "/panels/{lp1}/drafts"
    mixed = ann.post(path, amendment_json(0, [], circuits).replace(`"add"`, `"circuits":[],"add"`))
    message = "remove and add can't be sent with circuits, feeder_amps or slots"
    expect_refused(mixed, 400, "bad_request", message: message)
    expect json.parse(mixed.body).member("field") is :missing

    with_key = ann.with_header("idempotency-key", "used")
    expect with_key.post(path, draft_json(0, [])).status() == 201
    expect_refused(with_key.post(path, draft_json(0, circuits)), 409, "key_reused")
  })
}

// ## Reasons

test "hidden text alone is no reason, but a reason may have several lines" {
  with_server(() => {
    id = add_draft(add_site().lp1, 0, [])
    expect_refused(send_back(id, " \u{200e}"), 400, "bad_request", "reason")
    expect signed_in("ann").get("/drafts/{id}").text_at("status") == "pending"

    expect send_back(id, "Wrong slot.\nUse 4.").status() == 200
    expect signed_in("ann").get("/drafts/{id}").text_at("decision.reason") == "Wrong slot.\nUse 4."
  })
}

test "a reason may have invisible characters beside visible ones" {
  with_server(() => {
    text = "Lights\u{200b}\n\u{a0}"
    id = add_draft(add_panel("MDP", "100"), 0, [])
    expect send_back(id, text).text_at("decision.reason") == text
  })
}

test "a reason has up to 2,000 characters, and is judged after the caller but before the draft" {
  with_server(() => {
    (id, longest) = (add_draft(add_site().lp1, 0, []), "é".repeat(2_000))
    expect_refused(send_back(id, "{longest}é"), 400, "bad_request", "reason")
    returned = send_back(id, longest)
    expect returned.status() == 200 and returned.text_at("decision.reason") == longest

    expect_refused(send_back(id, "No."), 409, "already_decided")
    expect_refused(send_back(id, "\u{200e}"), 400, "bad_request", "reason")
    expect send_back(id, "\u{200e}", by: "ann").status() == 403
  })
}
