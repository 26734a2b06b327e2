// Drafts that remove and add a few circuits.
import json
import tasks
import server/scenarios { kill, start }
import ../samples { circuit, two_columns }
import ../schedule { Circuit, Slot }
import ./helpers/expectations {
  expect_circuit_changes, expect_circuits, expect_feeders, expect_in_force, expect_out_of_date,
  expect_refused, is_up_to_date,
}
import ./helpers/jobs { add_lp1, fan, heater, lights, pump, site_slots }
import ./helpers/requests {
  add_amendment, add_draft, add_panel, amendment_json, approve, get_panel, post_amendment, retire,
  slots_json, withdraw,
}
import ./helpers/server { signed_in, with_daily_limit, with_server }

with scenarios

// ## Writing one

test "an amendment shows the whole breaker that it removes, before and after it's approved" {
  with_server(() => {
    (mia, panel, larger) = (signed_in("mia"), add_lp1(), Circuit { ..heater, amps: 40 })
    remove: List<Int> = each([3], [1, 3])
    id = add_amendment(panel, 1, remove, [larger])
    expect_circuit_changes(id, [heater], [larger])

    for shown in [mia.get("/drafts/{id}"), approve(id), mia.get("/drafts/{id}")] {
      expect_circuits(shown, "remove", [heater])
      expect_circuits(shown, "add", [larger])
      members = json.parse(shown.body)
      for name in ["circuits", "slots", "feeder_amps"] { expect members.member(name) is :missing }
    }

    expect_in_force(panel, 2, [lights, larger])
    expect_feeders(get_panel(panel), [("LP1", 60, 50), ("MDP", 95, 50)])
    expect not is_up_to_date(id)
  })
}

test "an amendment always shows both of its lists, and a whole schedule neither" {
  with_server(() => {
    (mia, panel) = (signed_in("mia"), add_lp1())
    expect mia.get("/drafts/{add_amendment(panel, 1, add: [pump])}").json_at("remove") == "[]"
    removal = mia.get("/drafts/{add_amendment(panel, 1, [2, 3])}")
    expect removal.json_at("add") == "[]"
    expect_circuits(removal, "remove", [heater, lights])

    whole = mia.get("/drafts/{add_draft(panel, 1, [])}")
    expect not whole.contains(`"remove"`) and not whole.contains(`"add"`)
  })
}

test "an amendment that's wrong is refused for that, even at the limit, and stores nothing" {
  with_daily_limit(each(4, 5), () => {
    (ann, path) = (signed_in("ann"), "/panels/{add_lp1()}/drafts")
    refused = [
      (amendment_json(1, [2, 4], []), "slot_empty", "remove[1]"),
      (amendment_json(1, [9], []), "no_such_slot", "remove[0]"),
      (amendment_json(1, [], [circuit([2])]), "slot_taken", "add[0].slots"),
      (amendment_json(1, [], [circuit([7]), circuit([4, 5])]), "not_adjacent", "add[1].slots"),
    ]

    for (body, code, field) in refused { expect_refused(ann.post(path, body), 422, code, field) }

    for based_on in [0, 2] {
      expect_refused(ann.post(path, amendment_json(based_on, [], [pump])), 409, "out_of_date")
    }

    expect post_amendment("nowhere", 1, add: [pump]).status() == 404
    expect ann.get("/drafts").int_at("drafts.size") == 2
  })
}

test "a draft is of one kind or the other, and an amendment isn't empty or too long" {
  with_server(() => {
    (ann, path) = (signed_in("ann"), "/panels/{add_lp1()}/drafts")
    good = amendment_json(1, [], [pump])
    bodies = [
      `{"based_on":1}`,
      `{"based_on":1,"remove":[]}`,
      `{"based_on":1,"remove":[],"add":[]}`,
      `{"based_on":1,"remove":[],"circuits":[]}`,
      good.replace(`"add"`, `"feeder_amps":100,"add"`),
      good.replace(`"add"`, `"circuits":[],"add"`),
      good.replace(`"add"`, "\"slots\":{site_slots},\"add\""),
      amendment_json(1, [0], []),
      amendment_json(1, List.filled(201, 2), []),
      amendment_json(1, [], List.filled(201, pump)),
    ]

    for body in bodies { expect_refused(ann.post(path, body), 400, "bad_request") }

    expect ann.post(path, bodies[0]).text_at("message") == "circuits: is needed"
    expect ann.get("/drafts").int_at("drafts.size") == 2
    expect ann.post(path, amendment_json(1, List.filled(200, 2), [])).status() == 201
    expect ann.post(path, good.replace(`"add"`, `"circuits":null,"remove":[],"add"`)).status()
      == 201
  })
}

// ## Approving one

test "amendments in different slots are both approved, and each counts the other's load" {
  with_server(() => {
    (mia, panel, steady_fan) =
      (signed_in("mia"), add_lp1(), Circuit { ..fan, amps: 8, continuous: true })
    (anns, bos) =
      (add_amendment(panel, 1, add: [pump]), add_amendment(panel, 1, add: [steady_fan], by: "bo"))
    expect approve(anns).status() == 200
    expect is_up_to_date(bos)
    expect_circuit_changes(bos, [], [steady_fan])
    feeders: [(Str, Int, Int)] = [("LP1", 60, 55), ("MDP", 95, 55)]
    expect_feeders(mia.get("/drafts/{bos}"), feeders, "feeders_if_approved")

    expect approve(bos).int_at("based_on") == 1
    expect_in_force(panel, 3, [heater, lights, pump, steady_fan])
    expect mia.get("/panels/{panel}").text_at("approved_draft") == bos
    expect_feeders(get_panel(panel), feeders)
  })
}

test "an amendment that would overload a feeder waits until there's room" {
  with_server(() => {
    panel = add_lp1()
    anns = add_amendment(panel, 1, add: [circuit([5], 25)])
    bos = add_amendment(panel, 1, add: [circuit([6], 20)], by: "bo")
    expect approve(anns).status() == 200
    refused = approve(bos)
    expect_refused(refused, 409, "overloaded")
    expect refused.int_at("overloads.size") == 1
    expect refused.text_at("message") == "phase A of the 125 A feeder to MDP would carry 130 A"
    expect is_up_to_date(bos)

    expect approve(add_amendment(panel, 2, [2])).status() == 200
    expect approve(bos).status() == 200
    expect_feeders(get_panel(panel), [("LP1", 85, 40), ("MDP", 120, 40)])
  })
}

test "an amendment can't bring a circuit to a retired panel" {
  with_server(() => {
    panel = add_panel("MDP", "100")
    id = add_amendment(panel, 0, add: [pump])
    expect retire(panel).status() == 200
    expect_refused(approve(id), 409, "retired")
    expect not is_up_to_date(id)
    expect_refused(post_amendment(panel, 0, [], [pump]), 409, "retired")
  })
}

// ## Going out of date

test "a whole schedule shows what it leaves out, and any amendment puts it out of date" {
  with_server(() => {
    panel = add_lp1()
    whole = add_draft(panel, 1, [pump, Circuit { ..heater, slots: [3, 1] }])
    expect_circuit_changes(whole, [lights], [pump])
    expect approve(add_amendment(panel, 1, add: [circuit([7], 5)], by: "bo")).status() == 200
    expect_refused(approve(whole), 409, "out_of_date")
  })
}

test "an amendment is out of date for good once one of its slots changes" {
  with_server(() => {
    panel = add_lp1()
    dryer = add_amendment(panel, 1, add: [circuit([4, 6], 10)])
    expect approve(add_amendment(panel, 1, add: [fan], by: "bo")).status() == 200
    expect_out_of_date(dryer, 6)
    expect approve(add_amendment(panel, 2, [6], by: "bo")).status() == 200
    expect_out_of_date(dryer, 6)

    kill()
    start([])
    expect_out_of_date(dryer, 6)
    expect approve(add_amendment(panel, 3, add: [pump], by: "bo")).status() == 200
    expect_out_of_date(dryer, 4)
    expect withdraw(dryer).status() == 200
  })
}

test "a whole schedule puts out of date just the amendments whose slots it changes" {
  with_server(() => {
    (panel, clock) = (add_lp1(), Circuit { label: "Clock", slots: [5], amps: 5, continuous: false })
    (no_lights, bell) =
      (add_amendment(panel, 1, [2]), add_amendment(panel, 1, add: [circuit([8], 5)]))
    (with_clock, no_heater) =
      (add_amendment(panel, 1, add: [clock], by: "bo"), add_amendment(panel, 1, [1], by: "bo"))

    var slots = two_columns([], [:a, :b, :a, :b]).slots
    slots[7] = Slot { ..slots[7], phase: :a }
    (same_heater, brighter) = (Circuit { ..heater, slots: [3, 1] }, Circuit { ..lights, amps: 12 })
    whole = add_draft(panel, 1, [same_heater, brighter], json.encode(slots), feeder_amps: "90")
    expect approve(whole).status() == 200

    expect_out_of_date(no_lights, 2)
    expect_out_of_date(bell, 8)
    expect_circuit_changes(no_heater, [same_heater], [])
    expect approve(with_clock).status() == 200
    expect_circuits(approve(no_heater), "remove", [heater])
    expect_in_force(panel, 4, [brighter, clock])
    shown = get_panel(panel)
    expect shown.json_at("feeder_amps") == "90.00" and shown.json_at("slots") == json.encode(slots)
  })
}

test "a slot that was moved or taken away has changed, even once it's back" {
  with_server(() => {
    panel = add_lp1()
    bell = add_amendment(panel, 1, add: [circuit([8], 5)])
    other =
      each(slots_json("AB", 7), site_slots.replace(`"column":2,"row":4`, `"column":3,"row":4`))
    for at, slots in [other, site_slots] {
      expect approve(add_draft(panel, 1 + at, [heater, lights], slots)).status() == 200
      expect_out_of_date(bell, 8)
    }
  })
}

test "a removal is out of date if any slot of its breaker changes, and not if it's put back the same" {
  with_server(() => {
    panel = add_lp1()
    (no_heater, same_again) =
      (add_amendment(panel, 1, [3]), add_amendment(panel, 1, [1], [heater], by: "bo"))
    expect_circuit_changes(same_again, [], [])
    expect approve(same_again).status() == 200
    expect_in_force(panel, 2, [lights, heater])
    expect is_up_to_date(no_heater)

    // Slots 1 and 5 trade places, and the heater stays in 1 and 3.
    var slots = two_columns([], [:a, :b, :a, :b]).slots
    slots[0] = Slot { ..slots[0], row: 3 }
    slots[4] = Slot { ..slots[4], row: 1 }
    moved = add_draft(panel, 2, [heater, lights], json.encode(slots))
    expect approve(moved).status() == 200
    expect_out_of_date(no_heater, 1)
  })
}

// ## At the same time

test "of amendments that are approved at the same time, only a rival for a slot is out of date" {
  with_server(() => {
    panel = add_panel("MDP", "100")
    added = [circuit([1], 10), circuit([1, 3], 20), circuit([2], 40)]
    ids = added.map(it => add_amendment(panel, 0, add: [it]))
    statuses = simulate(only: [], () => tasks.map_index(3, i => approve(ids[i]).status()))
    winner = if statuses[0] == 200 { 0 } else { 1 }
    expect statuses[winner] == 200 and statuses[2] == 200
    expect_out_of_date(ids[1 - winner], 1)
    expect_feeders(get_panel(panel), [("MDP", 50 + 10 * winner, 20 * winner)])
  })
}

test "amendments to one panel at the same time can't overload it between them" {
  with_server(() => {
    panel = add_panel("MDP", "100")
    ids = [1, 2, 7].map(slot => add_amendment(panel, 0, add: [circuit([slot], 40)]))
    statuses = simulate(only: [], () => tasks.map_index(3, i => approve(ids[i]).status()))
    expect statuses.sorted() == [200, 200, 409]
    expect_feeders(get_panel(panel), [("MDP", 80, 0)])
  })
}
