import ./samples { circuit, two_columns }
import ./schedule { Slot }

const no_circuits = CircuitChanges { removed: [], added: [] }

fn changed_numbers(was: Schedule, now: Schedule) -> List<Int> {
  Changes.between(was, now).slots.map(change => Int(change.number))
}

test "a feeder changes by as little as a hundredth of an amp, up or down" {
  to: Capacity = each(99.99, 100.01)
  expect Changes.between(two_columns([]), two_columns([], feeder_amps: to))
    == Changes { feeder_amps: FeederChange { from: 100, to }, slots: [], circuits: no_circuits }
}

test "a slot that only moves is listed, and one that only gains a circuit isn't" {
  var now = two_columns([circuit([1])])
  now.slots = now.slots.map(slot => match slot.number {
    2 => Slot { ..slot, column: 3 }
    10 => Slot { ..slot, row: 9 }
    else => slot
  })

  expect changed_numbers(two_columns([]), now) == [2, 10]
}

test "a slot with a new number is one removed and one added" {
  var now = two_columns([])
  now.slots =
    now.slots.map(slot => if slot.number == 1 { Slot { ..slot, number: 1_000 } } else { slot })

  seat = Seat { column: 1, row: 1, phase: :a }
  expect Changes.between(two_columns([]), now).slots == [
    SlotChange { number: 1, from: seat, to: none },
    SlotChange { number: 1_000, from: none, to: seat },
  ]
}

test "a circuit that's edited in any way is both removed and added" {
  was = circuit([1, 3])
  now = each(
    Circuit { ..was, label: "lights" },
    Circuit { ..was, amps: 10.01 },
    Circuit { ..was, continuous: true },
    Circuit { ..was, slots: [1] },
    Circuit { ..was, slots: [1, 3, 5] },
  )

  expect Changes.between(two_columns([was]), two_columns([now])).circuits
    == CircuitChanges { removed: [was], added: [now] }
}

test "the order of the circuits, and of a circuit's slots, is no change" {
  was = two_columns([circuit([1, 3, 5]), circuit([2])])
  expect Changes.between(was, two_columns([circuit([2]), circuit([5, 1, 3])])).circuits
    == no_circuits
}

test "circuits are listed by their lowest slot, wherever it was given" {
  (full, empty) = (two_columns([circuit([10]), circuit([2]), circuit([3, 1])]), two_columns([]))
  in_order = [circuit([3, 1]), circuit([2]), circuit([10])]
  expect Changes.between(full, empty).circuits == CircuitChanges { removed: in_order, added: [] }
  expect Changes.between(empty, full).circuits == CircuitChanges { removed: [], added: in_order }
}
