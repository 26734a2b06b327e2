// Opening the data folder, including those that earlier builds wrote.
import io
import server/scenarios { checkpoint, kill, start }
import ../main
import ./helpers/expectations {
  expect_circuit_changes, expect_circuits, expect_feeders, expect_in_force, expect_invisible,
  expect_just_moved, expect_switch_to_mdp,
}
import ./helpers/jobs { Site, add_site, fan, heater, labeled, lights, pump }
import ./helpers/requests { add_amendment, add_draft, approve, get_panel, move, post_draft, retire }
import ./helpers/server { crew_settings, signed_in, with_server }

with scenarios

// ## A missing folder

test "with DATA_THERE, the server opens the job that's there" {
  with_server(() => {
    site = add_site()
    was = site.bodies()
    start(["DATA_THERE=1"])
    expect site.bodies() == was
  })
}

test "a missing folder starts an empty job, unless DATA_THERE is set" {
  // A scene makes the usual folder itself, so this names another.
  scenarios.run(main.main, autostart: false, settings: crew_settings + ["DATA=job"], () => {
    since = checkpoint()
    start(["DATA_THERE=1"])
    expect since.exit_codes() == [2] and since.was_logged("DATA_THERE")
    expect not io.exists("job")

    start(["DATA_THERE="])  // In a scene, this unsets it.
    expect signed_in("ann").get("/panels").int_at("panels.size") == 0
    expect io.exists("job")
  })
}

// ## Data from earlier builds

// Each folder in stored/ is as its build left it, but without the zeros that padded state.1.
fn with_stored_data(files: [(Str, [u8])], scene: fn()) {
  scenarios.run(main.main, settings: crew_settings + ["DATA=."], files: files, scene)
}

// A build with no daily limit and no rule on names wrote these, as Ann added two panels.
const before_visible_names: [(Str, [u8])] = embed "stored/before_visible_names/"

test "a panel that was stored with an invisible character keeps its name, and works" {
  with_stored_data(before_visible_names, () => {
    (mia, name) = (signed_in("mia"), "MDP\u{200b}")
    listed = mia.get("/panels")
    expect listed.text_at("panels.0.name") == "MDP" and listed.text_at("panels.1.name") == name

    panel = listed.text_at("panels.1.id")
    expect approve(add_draft(panel, 0, [])).status() == 200
    retired = retire(panel)
    expect retired.status() == 200 and retired.text_at("name") == name
  })
}

// A build with no amendments wrote these. MDP feeds LP1, which has the heater and the lights. Its
// pending draft keeps those, and adds the pump.
const before_amendments: [(Str, [u8])] = embed "stored/before_amendments/"

test "drafts from before amendments are read and decided as they were" {
  with_stored_data(before_amendments, () => {
    mia = signed_in("mia")
    listed = mia.get("/drafts")
    (panel, older) = (listed.text_at("drafts.2.panel_id"), listed.text_at("drafts.2.id"))
    in_force = mia.get("/drafts/{listed.text_at("drafts.1.id")}")
    expect in_force.text_at("author") == "ann" and in_force.text_at("decision.by") == "mia"
    expect_circuits(in_force, "circuits", [heater, lights])

    expect_circuit_changes(older, [], [pump])
    newer = add_amendment(panel, 1, add: [fan], by: "bo")
    expect approve(older).status() == 200 and approve(newer).status() == 200
    kill()
    start([])
    expect_in_force(panel, 3, [heater, lights, pump, fan])
  })
}

// A build with no moves wrote these. They have the panels of `add_loaded_site`, and a retired one
// below DP1, with this id.
const before_moves: [(Str, [u8])] = embed "stored/before_moves/"

const retired_before_moves = "066463830b2ec0b740fa76e5c16a100c"

test "panels from before moves can be moved, and take a retired one along" {
  with_stored_data(before_moves, () => {
    listed = signed_in("mia").get("/panels")
    ids = List.filled_by(4, i => listed.text_at("panels.{i}.id"))
    expect_switch_to_mdp(Site { temp: ids[0], mdp: ids[1], dp1: ids[2], lp1: ids[3] })
    expect_feeders(get_panel(retired_before_moves), [
      ("OLD", 0, 0),
      ("DP1", 50, 40),
      ("MDP", 100, 40),
    ])
  })
}

// A build with no rule on labels or reasons wrote these, on the site of `add_site`. LP1 has
// a circuit labeled just U+200E in slot 1, a pending amendment that adds another in slot 2, and a
// draft that was returned with that as its reason. DP1 was then moved to MDP.
const before_visible_labels: [(Str, [u8])] = embed "stored/before_visible_labels/"

test "stored labels and reasons stay as they are, but a whole schedule can't repeat such a label" {
  with_stored_data(before_visible_labels, () => {
    (ann, mark) = (signed_in("ann"), "\u{200e}")
    (listed, first, second) = (ann.get("/drafts"), labeled(mark, 1), labeled(mark, 2))
    (lp1, pending) = (listed.text_at("drafts.1.panel_id"), listed.text_at("drafts.1.id"))
    expect_in_force(lp1, 1, [first])
    expect_circuits(ann.get("/drafts/{pending}"), "add", [second])
    expect ann.get("/drafts/{listed.text_at("drafts.2.id")}").text_at("decision.reason") == mark
    expect approve(pending).status() == 200

    repeated = post_draft(lp1, 2, [first, second])
    expect_invisible(repeated, "circuits[0].label", "U+200E")
    swap = add_amendment(lp1, 2, [1], [labeled("Pump", 1)])
    expect_circuits(ann.get("/drafts/{swap}"), "remove", [first])
    expect approve(swap).status() == 200
    expect_in_force(lp1, 3, [second, labeled("Pump", 1)])
    expect_feeders(get_panel(lp1), [("LP1", 20, 0), ("DP1", 20, 0), ("MDP", 20, 0)])
  })
}

test "a panel that was moved before moves were recorded has no last move" {
  with_stored_data(before_visible_labels, () => {
    listed = signed_in("mia").get("/panels")
    (mdp, dp1) = (listed.text_at("panels.1.id"), listed.text_at("panels.2.id"))
    expect get_panel(dp1).text_at("fed_from") == mdp
      and get_panel(dp1).json_at("last_move") == "null"
    expect_just_moved(move(dp1, none), mdp, "mia")
  })
}
