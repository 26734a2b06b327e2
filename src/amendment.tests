import ./samples { circuit, two_columns }

fn sample() -> Schedule { two_columns([circuit([6]), circuit([3, 1]), circuit([2])]) }

// Returns the code and the field of the refusal, or "" if there's none.
fn refusal_of(schedule: Schedule, remove: SlotNumbers, add: Circuits) -> Text {
  _ = Amendment.of(schedule, remove, add) catch e { return "{e.code} {e.problems()[0].field}" }
  ""
}

test "a breaker goes whole and once, whichever of its slots are named" {
  remove: SlotNumbers = each([6, 3], [1, 6], [6, 3, 1, 3, 6])
  amendment = Amendment.of(sample(), remove, [])
  expect amendment.remove == [circuit([3, 1]), circuit([6])]
  expect amendment.applied_to(sample()) == two_columns([circuit([2])])
}

test "only a slot that has a breaker can be removed" {
  expect refusal_of(sample(), [2, 4], []) == "slot_empty remove[1]"
  expect refusal_of(sample(), [2, 2, 13], []) == "no_such_slot remove[2]"
  expect refusal_of(sample(), [4], [circuit([2])]) == "slot_empty remove[0]"
}

test "an added circuit may take a freed slot, but not one that stays or was just taken" {
  expect refusal_of(sample(), [1], [circuit([3, 5]), circuit([1])]) == ""
  expect refusal_of(sample(), [1], [circuit([3]), circuit([4, 2])]) == "slot_taken add[1].slots"
  expect refusal_of(sample(), [1], [circuit([3]), circuit([5, 3])]) == "slot_taken add[1].slots"
  expect refusal_of(sample(), [], [circuit([13])]) == "no_such_slot add[0].slots"
}

test "the circuits that stay keep their order, and the added ones come last, as sent" {
  amendment = Amendment.of(sample(), [1], [circuit([9, 7]), circuit([1])])
  expect amendment.applied_to(sample())
    == two_columns([circuit([6]), circuit([2]), circuit([9, 7]), circuit([1])])
}

test "a circuit is still removed once its slots are in another order" {
  amendment = Amendment.of(sample(), [1], [])
  expect amendment.applied_to(two_columns([circuit([1, 3])], feeder_amps: 90))
    == two_columns([], feeder_amps: 90)
}

test "a full panel refuses more circuits, and can have them all replaced" {
  circuits: Circuits = List.filled_by(200, i => circuit([i + 1]))
  full = two_columns(circuits, List.filled(100, :a))
  expect refusal_of(full, [1], circuits) == "slot_taken add[1].slots"

  amendment = Amendment.of(full, List.filled_by(200, i => i + 1), circuits.reversed())
  expect amendment.applied_to(full).circuits == circuits.reversed()
}
