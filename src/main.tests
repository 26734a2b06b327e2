import server/scenarios { anonymous, kill, start }
import ./scenes { add_panel, crew_settings, panel_json, signed_in, slots_json }

with scenarios

fn with_server(scene: fn()) { scenarios.run(main, settings: crew_settings, scene) }

test "a panel is stored under a name of its own, and survives a crash" {
  with_server(() => {
    created = signed_in("ann").post("/panels", panel_json("MDP", "200"))
    expect created.status() == 201 and created.int_at("slots.size") == 12

    kill()
    start([])
    expect signed_in("mia").post("/panels", panel_json("mdp ", "100")).text_at("error")
      == "name_taken"
  })
}

test "a stranger is turned away" {
  with_server(() => {
    for stranger in [anonymous(), signed_in("eve")] {
      expect stranger.post("/panels", panel_json("MDP", "200")).status() == 401
    }
  })
}

test "a panel that couldn't exist is refused" {
  with_server(() => {
    ann = signed_in("ann")
    for amps in ["0", "-1", "100000.01", "20.001", `"twenty"`] {
      expect ann.post("/panels", panel_json("MDP", amps)).text_at("field") == "feeder_amps"
    }

    same_number = slots_json().replace(`"number":2,`, `"number":1,`)
    same_place = slots_json().replace(`"row":2,`, `"row":1,`)
    for slots in ["[]", slots_json(count: 201), same_number, same_place] {
      expect ann.post("/panels", panel_json("MDP", "200", slots)).text_at("field") == "slots"
    }

    expect ann.post("/panels", panel_json("MDP", "200", slots_json("AN"))).status() == 400
    expect ann.post("/panels", panel_json(" ", "200")).text_at("field") == "name"
  })
}

test "panels are listed in pages, each with the panel that feeds it" {
  with_server(() => {
    (bo, main_panel) = (signed_in("bo"), add_panel("MDP", "200"))
    subpanel = add_panel("LP-1", "100", main_panel)
    expect bo.get("/panels/{subpanel}").text_at("fed_from") == main_panel
    expect bo.get("/panels/nowhere").status() == 404

    first = bo.get("/panels?limit=1")
    expect first.text_at("panels.0.name") == "MDP" and first.json_at("panels.0.fed_from") == "null"
    second = bo.get("/panels?limit=1&from={first.text_at("next")}")
    expect second.text_at("panels.0.name") == "LP-1" and second.json_at("next") == "null"
  })
}

test "a panel has to say what feeds it, and can only have that panel's phases" {
  with_server(() => {
    ann = signed_in("ann")
    unsaid = panel_json("LP-1", "100").replace(`"fed_from":null,`, "")
    expect ann.post("/panels", unsaid).text_at("field") == "fed_from"
    unknown = panel_json("LP-1", "100", fed_from: "nowhere")
    expect ann.post("/panels", unknown).text_at("error") == "no_such_panel"

    house = ann.post("/panels", panel_json("House", "200", slots_json("AB"))).text_at("id")
    refused = ann.post("/panels", panel_json("Garage", "60", slots_json("BC"), house))
    expect refused.text_at("message") == "the panel upstream has no phase C"
    expect ann.post("/panels", panel_json("Garage", "60", slots_json("B"), house)).status() == 201
  })
}

test "panels go 50 deep, and no further" {
  with_server(() => {
    var deepest = add_panel("P1", "100")
    for depth in 2..=50 { deepest = add_panel("P{depth}", "100", deepest) }
    refused = signed_in("ann").post("/panels", panel_json("P51", "100", fed_from: deepest))
    expect refused.text_at("error") == "too_deep"
  })
}
