// Adding and retiring panels.
import tasks
import server/scenarios { kill, start }
import ../samples { circuit }
import ./helpers/expectations { expect_invisible, expect_refused }
import ./helpers/jobs { add_site }
import ./helpers/requests {
  add_draft, add_panel, approve, get_panel, panel_json, post_draft, post_panel, retire, slots_json,
}
import ./helpers/server { signed_in, with_server }

with scenarios

test "a panel is stored under a name of its own, and survives a crash" {
  with_server(() => {
    created = post_panel("MDP", "200")
    expect created.status() == 201 and created.int_at("slots.size") == 12

    kill()
    start([])
    expect_refused(post_panel("mdp ", "100", by: "mia"), 409, "name_taken")
  })
}

test "a panel that couldn't exist is refused" {
  with_server(() => {
    for amps in ["0", "-1", "100000.01", "20.001", `"twenty"`] {
      expect_refused(post_panel("MDP", amps), 400, "bad_request", "feeder_amps")
    }

    same_number = slots_json().replace(`"number":2,`, `"number":1,`)
    same_place = slots_json().replace(`"row":2,`, `"row":1,`)
    for slots in ["[]", slots_json(count: 201), same_number, same_place] {
      expect_refused(post_panel("MDP", "200", slots: slots), 400, "bad_request", "slots")
    }

    expect post_panel("MDP", "200", slots: slots_json("AN")).status() == 400
    expect_refused(post_panel(" ", "200"), 400, "bad_request", "name")
  })
}

test "a panel has to say what feeds it, and can only have that panel's phases" {
  with_server(() => {
    ann = signed_in("ann")
    unsaid = panel_json("LP-1", "100").replace(`"fed_from":null,`, "")
    expect_refused(ann.post("/panels", unsaid), 400, "bad_request", "fed_from")
    expect_refused(post_panel("LP-1", "100", "nowhere"), 422, "no_such_panel")

    house = add_panel("House", "200", slots: slots_json("AB"))
    refused = post_panel("Garage", "60", house, slots_json("BC"))
    expect_refused(refused, 422, "no_such_phase", message: "the panel upstream has no phase C")
    expect post_panel("Garage", "60", house, slots_json("B")).status() == 201
  })
}

test "panels go 50 deep, and no further" {
  with_server(() => {
    var deepest = add_panel("P1", "100")
    for depth in 2..=50 { deepest = add_panel("P{depth}", "100", deepest) }
    expect_refused(post_panel("P51", "100", deepest), 422, "too_deep")
  })
}

test "a panel is refused for a hidden character, then for what feeds it, then for a taken name" {
  with_server(() => {
    _ = add_site()
    expect_refused(post_panel("MDP", fed_from: "nowhere"), 422, "no_such_panel")
    expect_invisible(post_panel("LP\u{200b}", fed_from: "nowhere"), "name", "U+200B")
  })
}

// ## Retiring

test "a master can retire a panel once nothing depends on it" {
  with_server(() => {
    (ann, main_panel) = (signed_in("ann"), add_panel("MDP", "200"))
    subpanel = add_panel("LP-1", "100", main_panel)
    expect approve(add_draft(subpanel, 0, [circuit([1])])).status() == 200
    for id in [main_panel, subpanel] { expect_refused(retire(id), 409, "in_use") }

    expect approve(add_draft(subpanel, 1, [])).status() == 200
    waiting = add_draft(subpanel, 2, [circuit([1])])
    expect retire(subpanel, by: "ann").status() == 403
    expect retire(subpanel).json_at("is_retired") == "true"

    expect_refused(approve(waiting), 409, "retired")
    expect_refused(post_draft(subpanel, 2, []), 409, "retired")
    expect_refused(post_panel("LP-2", "60", subpanel), 409, "retired")
    expect ann.get("/drafts?panel={subpanel}").int_at("drafts.size") == 3

    expect retire(main_panel).status() == 200
    expect post_panel("LP-1", "100").status() == 201
    expect ann.get("/panels").int_at("panels.size") == 1
  })
}

test "a panel that's retired as it gains a circuit and a subpanel gets both, or neither" {
  with_server(() => {
    panel = add_panel("MDP", "100")
    id = add_draft(panel, 0, [circuit([1], 10)])
    statuses = simulate(only: [], () => tasks.map_index(3, i => match i {
      0 => retire(panel).status()
      1 => approve(id).status()
      else => post_panel("LP-1", "60", panel).status()
    }))

    is_retired = get_panel(panel).json_at("is_retired") == "true"
    expect statuses == if is_retired { [200, 409, 409] } else { [409, 200, 201] }
  })
}
