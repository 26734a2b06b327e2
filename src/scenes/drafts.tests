// Writing a whole schedule, and what its draft shows.
import json
import server/scenarios
import ../samples { circuit, two_columns }
import ../schedule { Circuit, Slot }
import ./helpers/expectations { expect_refused }
import ./helpers/jobs { heater }
import ./helpers/requests {
  add_draft, add_panel, approve, draft_json, get_panel, post_draft, slots_json,
}
import ./helpers/server { signed_in, with_server }

with scenarios

test "a draft is stored with its author, and leaves the panel as it was" {
  with_server(() => {
    (bo, panel) = (signed_in("bo"), add_panel("MDP", "200"))
    id = add_draft(panel, 0, [circuit([1, 3], 30, true)])
    draft = bo.get("/drafts/{id}")
    expect draft.text_at("author") == "ann" and draft.text_at("panel_id") == panel
    expect draft.json_at("circuits.0.slots") == "[1,3]" and draft.json_at("feeder_amps") == "200.00"
    expect get_panel(panel).int_at("circuits.size") == 0
    expect bo.get("/drafts/nowhere").status() == 404
    expect post_draft("nowhere", 0, [], by: "bo").status() == 404
    expect_refused(post_draft(panel, 1, [], by: "bo"), 409, "out_of_date")
  })
}

test "a misplaced breaker is refused, with which circuit and why" {
  with_server(() => {
    (ann, panel) = (signed_in("ann"), add_panel("MDP", "200"))
    (poles, code, why) = each(
      (circuit([13]), "no_such_slot", "the panel has no slot 13"),
      (circuit([3, 1]), "slot_taken", "slot 1 is already in use"),
      (circuit([3, 4]), "not_adjacent", "slots 3 and 4 aren't in one unbroken run"),
    )

    refused = post_draft(panel, 0, [circuit([1]), poles])
    expect_refused(refused, 422, code, message: "circuits[1].slots: {why}")
    expect ann.get("/drafts").int_at("drafts.size") == 0
  })
}

test "a circuit has to give a load, and say whether it's continuous" {
  with_server(() => {
    path = "/panels/{add_panel("MDP", "200")}/drafts"
    (good, bad, field) = each(
      (`,"continuous":false`, "", "continuous"),
      ("10.00", "-10", "amps"),
      ("[1]", "[]", "slots"),
      ("[1]", "[1,3,5,7]", "slots"),
    )

    refused = signed_in("ann").post(path, draft_json(0, [circuit([1])]).replace(good, bad))
    expect_refused(refused, 400, "bad_request", "circuits[0].{field}")
  })
}

test "a draft's new slots have to have the panel's phases, and suit its breakers" {
  with_server(() => {
    (phases, new_phases, code) = each(
      ("ABC", "AB", "phases_changed"),
      ("AB", "AC", "phases_changed"),
      ("AB", "ABC", "phases_changed"),
      ("ABC", "AABC", "same_phase"),
    )

    panel = add_panel("MDP", "200", slots: slots_json(phases))
    refused = post_draft(panel, 0, [circuit([1, 3])], slots_json(new_phases))
    expect_refused(refused, 422, code)
  })
}

// ## What a draft changes

// Slots 1 and 2 are in row 1 on phase A, and 3 and 4 in row 2 on phase B.
fn four_slots() -> List<Slot> { two_columns([], [:a, :b]).slots }

// Adds LP1, and takes it to revision 1, with a 60 A feeder and the heater.
fn add_heater_panel() -> Text {
  panel = add_panel("LP1", "60", slots: json.encode(four_slots()))
  expect approve(add_draft(panel, 0, [heater])).status() == 200
  panel
}

test "a draft shows that it changes the feeder, for as long as it could be approved" {
  with_server(() => {
    (mia, panel) = (signed_in("mia"), add_heater_panel())
    rival = add_draft(panel, 1, [heater])
    circuits = [heater, Circuit { label: "Kiln", slots: [2], amps: 50, continuous: false }]
    created = post_draft(panel, 1, circuits, feeder_amps: "600")
    id = created.text_at("id")
    expect created.status() == 201
    for shown in [created, mia.get("/drafts/{id}")] {
      expect shown.json_at("changes")
        == `{"feeder_amps":{"from":60.00,"to":600.00},"slots":[],"circuits":{"removed":[],"added":[`
          + `{"label":"Kiln","slots":[2],"amps":50.00,"continuous":false}]}}`
    }

    approved = approve(id)
    expect approved.status() == 200
    for shown in [approved, mia.get("/drafts/{id}"), mia.get("/drafts/{rival}")] {
      expect shown.status() == 200 and not shown.contains(`"changes"`)
    }
  })
}

test "the same feeder and slots are no change, however they're sent" {
  with_server(() => {
    panel = add_heater_panel()
    restated = post_draft(panel, 1, [heater], json.encode(four_slots().reversed()), "60.00")
    for draft in [restated, post_draft(panel, 1, [heater])] {
      expect draft.json_at("changes")
        == `{"feeder_amps":null,"slots":[],"circuits":{"removed":[],"added":[]}}`
    }
  })
}

test "a draft shows each slot that it adds, removes or puts on another phase, lowest first" {
  with_server(() => {
    was = four_slots()
    added = Slot { number: 5, column: 1, row: 3, phase: :a }
    slots = json.encode([added, was[2], Slot { ..was[1], phase: :b }, was[0]])
    draft = post_draft(add_heater_panel(), 1, [heater], slots)
    expect draft.json_at("changes.feeder_amps") == "null"
    expect draft.int_at("changes.slots.size") == 3
    expect draft.json_at("changes.slots.0")
      == `{"number":2,"from":{"column":2,"row":1,"phase":"A"},"to":{"column":2,"row":1,"phase":"B"}}`
    expect draft.json_at("changes.slots.1")
      == `{"number":4,"from":{"column":2,"row":2,"phase":"B"},"to":null}`
    expect draft.json_at("changes.slots.2")
      == `{"number":5,"from":null,"to":{"column":1,"row":3,"phase":"A"}}`
  })
}
