// What each feeder carries, and the approvals that would overload one.
import tasks
import server/scenarios
import ../samples { circuit }
import ./helpers/expectations { expect_feeders, expect_refused }
import ./helpers/requests {
  add_draft, add_panel, approve, approve_with_key, get_panel, post_draft, slots_json,
}
import ./helpers/server { signed_in, with_server }

with scenarios

test "a draft shows what it would do to each feeder, and a panel what they carry now" {
  with_server(() => {
    (bo, main_panel) = (signed_in("bo"), add_panel("MDP", "50"))
    subpanel = add_panel("LP-1", "100", main_panel)
    waiting = add_draft(subpanel, 0, [circuit([1, 3], 16, true)])
    expect bo.get("/drafts/{waiting}").json_at("feeders_if_approved.1.is_overloaded") == "false"
    expect approve(add_draft(main_panel, 0, [circuit([1], 35)])).status() == 200

    draft = bo.get("/drafts/{waiting}")
    expect draft.json_at("feeders_if_approved.0.load_amps")
      == `{"A":20.0000,"B":20.0000,"C":0.0000}`
    expect draft.json_at("feeders_if_approved.1.load_amps.A") == "55.0000"
    expect draft.json_at("feeders_if_approved.1.is_overloaded") == "true"

    panel = get_panel(subpanel)
    expect panel.json_at("feeders.0.load_amps.A") == "0.0000"
    expect panel.text_at("feeders.1.panel_name") == "MDP"
    expect panel.json_at("feeders.1.load_amps.A") == "35.0000"

    // Once it's out of date, it can't be approved at all.
    expect not approve(add_draft(subpanel, 0, [])).contains("feeders_if_approved")
    expect not bo.get("/drafts/{waiting}").contains("feeders_if_approved")
  })
}

test "the markup on a continuous load reaches the supply, and doesn't compound" {
  with_server(() => {
    lighting = add_panel("LP-1", "200", add_panel("DP-1", "200", add_panel("MDP", "100")))
    refused = approve(add_draft(lighting, 0, [circuit([1], 80.01, true)]))
    expect_refused(refused, 409, "overloaded")
    expect refused.text_at("message") == "phase A of the 100 A feeder to MDP would carry 100.0125 A"
    expect approve(add_draft(lighting, 0, [circuit([1], 80, true)])).status() == 200
  })
}

test "approval counts what was approved since the draft was written, and what was freed" {
  with_server(() => {
    main_panel = add_panel("MDP", "100")
    (east, west) = (add_panel("East", "100", main_panel), add_panel("West", "100", main_panel))
    waiting = add_draft(east, 0, [circuit([1, 3], 60)])
    expect approve(add_draft(west, 0, [circuit([3, 5], 60)])).status() == 200

    refused = approve(waiting)
    expect_refused(refused, 409, "overloaded")
    expect refused.int_at("overloads.size") == 1
    expect refused.text_at("overloads.0.panel_id") == main_panel
    expect refused.text_at("overloads.0.phase") == "B"
    expect refused.json_at("overloads.0.load_amps") == "120.0000"
    expect refused.json_at("overloads.0.feeder_amps") == "100.00"

    expect approve(add_draft(west, 1, [circuit([3, 5], 40)])).status() == 200
    expect approve(waiting).status() == 200
  })
}

test "a feeder's new capacity needs approval, and has to carry the panels downstream" {
  with_server(() => {
    main_panel = add_panel("MDP", "100")
    waiting = add_draft(add_panel("LP-1", "200", main_panel), 0, [circuit([1], 150)])
    larger = add_draft(main_panel, 0, [], feeder_amps: "200")
    expect_refused(approve(waiting), 409, "overloaded")
    expect approve(larger).status() == 200 and approve(waiting).status() == 200
    expect_refused(approve(add_draft(main_panel, 1, [], feeder_amps: "149")), 409, "overloaded")
    expect approve(add_draft(main_panel, 1, [], feeder_amps: "150")).status() == 200
  })
}

test "new slots move an unchanged circuit's load on every feeder upstream, once they're approved" {
  with_server(() => {
    lighting = add_panel("LP-1", "100", add_panel("DP-1", "100", add_panel("MDP", "100")))
    circuits = [circuit([1], 32, true)]
    expect approve(add_draft(lighting, 0, circuits)).status() == 200

    corrected = slots_json("BCA", 6)
    draft = post_draft(lighting, 1, circuits, corrected)
    expect draft.status() == 201 and draft.json_at("slots") == corrected
    expect get_panel(lighting).json_at("slots") == slots_json()
    expect_feeders(get_panel(lighting), [("LP-1", 40, 0), ("DP-1", 40, 0), ("MDP", 40, 0)])

    expect approve(draft.text_at("id")).status() == 200
    expect get_panel(lighting).json_at("slots") == corrected
    expect_feeders(get_panel(lighting), [("LP-1", 0, 40), ("DP-1", 0, 40), ("MDP", 0, 40)])

    // A draft that gives no slots is held to the new ones, and frees the phase that they gave it.
    expect_refused(post_draft(lighting, 2, [circuit([7])], by: "bo"), 422, "no_such_slot")
    expect approve(add_draft(lighting, 2, [circuit([5], 10)])).json_at("slots") == corrected
    expect_feeders(get_panel(lighting), [("LP-1", 10, 0), ("DP-1", 10, 0), ("MDP", 10, 0)])
  })
}

test "new slots can't move a load to a phase that has no room upstream" {
  with_server(() => {
    main_panel = add_panel("MDP", "100")
    lighting = add_panel("LP-1", "100", add_panel("DP-1", "100", main_panel))
    circuits = [circuit([1], 60)]
    expect approve(add_draft(lighting, 0, circuits)).status() == 200
    swapped = add_draft(lighting, 1, circuits, slots_json("BAC"))
    expect approve(add_draft(main_panel, 0, [circuit([3], 50)])).status() == 200

    expect approve(swapped).text_at("message")
      == "phase B of the 100 A feeder to MDP would carry 110 A"
    expect get_panel(lighting).json_at("slots") == slots_json()
    expect_feeders(get_panel(main_panel), [("MDP", 60, 50)])
  })
}

// ## At the same time

// Three subpanels of a 100 A panel, each with a draft of 40 A on phase A. Only two can be approved.
fn rival_drafts(main_panel: Str) -> List<Text> {
  List.filled_by(3, i => add_draft(add_panel("LP-{i}", "100", main_panel), 0, [
    circuit([1], 32, true),
  ]))
}

test "approvals at the same time can't overload a feeder between them" {
  with_server(() => {
    main_panel = add_panel("MDP", "100")
    ids = rival_drafts(main_panel)
    statuses = simulate(only: [], () => tasks.map_index(3, i => approve(ids[i]).status()))
    expect statuses.sorted() == [200, 200, 409]
    expect_feeders(get_panel(main_panel), [("MDP", 80, 0)])
  })
}

test "whatever fails, an acknowledged approval is kept, and a retry doesn't count it twice" {
  set_time_limit(120s)
  with_server(() => {
    main_panel = add_panel("MDP", "100")
    ids = rival_drafts(main_panel)
    replies = simulate(() => tasks.map_index(3, i => approve_with_key(ids[i])))
    for i, reply in replies {
      if reply.end is :status(200) {
        expect signed_in("bo").get("/drafts/{ids[i]}").text_at("status") == "approved"
      }
    }

    expect ids.map(id => approve_with_key(id).status()).sorted() == [200, 200, 409]
    expect_feeders(get_panel(main_panel), [("MDP", 80, 0)])
  })
}
