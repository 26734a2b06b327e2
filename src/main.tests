import server/scenarios { anonymous, kill, start }
import ./scenes { crew_settings, panel_json, signed_in, slots_json }

with scenarios

fn with_server(scene: fn()) { scenarios.run(main, settings: crew_settings, scene) }

test "a panel is stored under a name of its own, and survives a crash" {
  with_server(() => {
    created = signed_in("ann").post("/panels", panel_json("MDP", "200"))
    expect created.status() == 201 and created.int_at("slots.size") == 12

    kill()
    start([])
    expect signed_in("mia").post("/panels", panel_json("mdp ", "100")).text_at("error")
      == "name_taken"
  })
}

test "a stranger is turned away" {
  with_server(() => {
    for stranger in [anonymous(), signed_in("eve")] {
      expect stranger.post("/panels", panel_json("MDP", "200")).status() == 401
    }
  })
}

test "a panel that couldn't exist is refused" {
  with_server(() => {
    ann = signed_in("ann")
    for amps in ["0", "-1", "100000.01", "20.001", `"twenty"`] {
      expect ann.post("/panels", panel_json("MDP", amps)).text_at("field") == "feeder_amps"
    }

    same_number = slots_json().replace(`"number":2,`, `"number":1,`)
    same_place = slots_json().replace(`"row":2,`, `"row":1,`)
    for slots in ["[]", slots_json(count: 201), same_number, same_place] {
      expect ann.post("/panels", panel_json("MDP", "200", slots)).text_at("field") == "slots"
    }

    expect ann.post("/panels", panel_json("MDP", "200", slots_json("AN"))).status() == 400
    expect ann.post("/panels", panel_json(" ", "200")).text_at("field") == "name"
  })
}
