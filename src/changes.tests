import ./samples { circuit, two_columns }
import ./schedule { Slot }

fn changed_numbers(was: Schedule, now: Schedule) -> List<Int> {
  Changes.between(was, now).slots.map(change => Int(change.number))
}

test "a feeder changes by as little as a hundredth of an amp, up or down" {
  to: Capacity = each(99.99, 100.01)
  expect Changes.between(two_columns([]), two_columns([], feeder_amps: to))
    == Changes { feeder_amps: FeederChange { from: 100, to }, slots: [] }
}

test "a slot that only moves is a change, and a new circuit isn't" {
  var now = two_columns([circuit([1])])
  now.slots = now.slots.map(slot => match slot.number {
    2 => Slot { ..slot, column: 3 }
    10 => Slot { ..slot, row: 9 }
    else => slot
  })

  expect changed_numbers(two_columns([]), now) == [2, 10]
}

test "a slot with a new number is one removed and one added" {
  var now = two_columns([])
  now.slots =
    now.slots.map(slot => if slot.number == 1 { Slot { ..slot, number: 1_000 } } else { slot })

  seat = Seat { column: 1, row: 1, phase: :a }
  expect Changes.between(two_columns([]), now).slots == [
    SlotChange { number: 1, from: seat, to: none },
    SlotChange { number: 1_000, from: none, to: seat },
  ]
}
