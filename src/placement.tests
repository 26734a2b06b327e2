import ./samples { circuit, two_columns }

fn fault_of(poles: Poles) -> Fault? { find_misplaced(two_columns([circuit(poles)]))?.fault }

test "a breaker runs down one column, whatever order its slots are given in" {
  expect fault_of([12]) is none
  expect fault_of([1, 3]) is none
  expect fault_of([8, 4, 6]) is none
  expect fault_of([1, 2]) == :not_adjacent(1, 2)
  expect fault_of([2, 3]) == :not_adjacent(2, 3)
  expect fault_of([1, 5]) == :not_adjacent(1, 5)
  expect fault_of([11, 1]) == :not_adjacent(11, 1)
  expect fault_of([11, 13]) == :no_such_slot(13)
  expect fault_of([3, 3]) == :slot_taken(3)
}

test "neighbors on one phase can't share a breaker" {
  paired = two_columns([circuit([3, 5]), circuit([2, 4])], [:a, :a, :b, :b])
  expect find_misplaced(paired) == Misplaced { circuit: 1, fault: :same_phase(2, 4) }

  split_phase = two_columns([circuit([1, 3, 5])], [:a, :b, :a, :b])
  expect find_misplaced(split_phase)?.fault == :same_phase(1, 5)
}

test "a breaker can't bridge a row that has no slot" {
  var gapped = two_columns([circuit([1, 5])])
  gapped.slots = gapped.slots.filter(slot => slot.number != 3)
  expect find_misplaced(gapped)?.fault == :not_adjacent(1, 5)
}

test "a slot holds one breaker" {
  crowded = two_columns([circuit([1, 3]), circuit([2]), circuit([5, 3])])
  expect find_misplaced(crowded) == Misplaced { circuit: 2, fault: :slot_taken(3) }
  expect find_misplaced(two_columns([])) is none
}

test "in the usual panel, three poles fit just in slots n, n + 2 and n + 4" {
  for a in 1..=13 {
    for b in 1..=13 {
      for c in 1..=13 {
        sorted = [a, b, c].sorted()
        fits = sorted[1] == sorted[0] + 2 and sorted[2] == sorted[0] + 4 and sorted[2] <= 12
        expect (fault_of([a, b, c]) is none) == fits
      }
    }
  }
}
