// Where a breaker may sit: in adjacent free slots, on different phases.
import error
import ./schedule { Circuit, Ordinal, Poles, Schedule, Slot }

// The values are slot numbers.
pub type Fault =
  | no_such_slot(Int)
  | slot_empty(Int)
  | slot_taken(Int)
  | not_adjacent(Int, Int)
  | same_phase(Int, Int)

pub data Misplaced { circuit: Int, fault: Fault }

pub spec fn is_well_placed(schedule: Schedule) -> Bool {
  every i in 0..schedule.circuits.size {
    sits_well(schedule, schedule.circuits[i].slots) and is_free(schedule, i)
  }
}

// No earlier circuit has any of this one's slots.
spec fn is_free(schedule: Schedule, at: Int) -> Bool {
  every earlier in schedule.circuits[..at] {
    every number in schedule.circuits[at].slots { not earlier.slots.has(number) }
  }
}

// Each of `added` sits well in the schedule's slots, and shares none with `staying` or with
// another.
pub spec fn can_join(schedule: Schedule, staying: [Circuit], added: [Circuit]) -> Bool {
  every i in 0..added.size {
    sits_well(schedule, added[i].slots) and every number in added[i].slots {
      (every other in staying { not other.slots.has(number) })
        and every earlier in added[..i] { not earlier.slots.has(number) }
    }
  }
}

// The slots exist, in one column and on different phases, and each but the lowest has another of
// them right below it.
spec fn sits_well(schedule: Schedule, poles: [Int]) -> Bool {
  every i in 0..poles.size {
    schedule.slot(poles[i]) is some(one) and every j in 0..poles.size {
      schedule.slot(poles[j]) is some(other)
        and one.column == other.column
        and (i == j or one.phase != other.phase)
        and (other.row <= one.row
          or any k in 0..poles.size { schedule.slot(poles[k])?.row == one.row + 1 })
    }
  }
}

// Whether a breaker sits well depends only on its own slots.
pub proof fn sits_alike(one: Schedule, other: Schedule, circuits: [Circuit]) {
  require every circuit in circuits {
    every number in circuit.slots { one.slot(number) == other.slot(number) }
  }

  claim every circuit in circuits {
    sits_well(one, circuit.slots) == sits_well(other, circuit.slots)
  }
}

// Returns the first breaker that can't sit where the schedule has it.
pub fn find_misplaced(schedule: Schedule) -> Misplaced? {
  claim (result is none) == is_well_placed(schedule)

  find_misplaced_beside(schedule, [], schedule.circuits)
}

// Returns the first of `added` that can't sit in the schedule's slots, if they hold just `staying`.
pub fn find_misplaced_beside(
  schedule: Schedule,
  staying: [Circuit],
  added: [Circuit],
) -> Misplaced? {
  claim (result is none) == can_join(schedule, staying, added)

  for at, circuit in added {
    if breaker_fault(schedule, circuit.slots) is some(fault) {
      return Misplaced { circuit: at, fault }
    }

    for number in circuit.slots {
      if is_taken(number, staying) or is_taken(number, added[..at]) {
        return Misplaced { circuit: at, fault: :slot_taken(number) }
      }
    }
  }

  none
}

// Returns why there's no breaker in this slot, or none if there is one.
pub fn find_vacancy(schedule: Schedule, number: Ordinal) -> Fault? {
  if schedule.slot(number) is none { return :no_such_slot(number) }
  if is_taken(number, schedule.circuits) { none } else { :slot_empty(number) }
}

fn is_taken(number: Ordinal, circuits: [Circuit]) -> Bool {
  circuits.any(circuit => circuit.slots.has(number))
}

fn breaker_fault(schedule: Schedule, poles: Poles) -> Fault? {
  claim (result is none) == sits_well(schedule, poles)

  var seated = List<Slot>()
  for number in poles {
    slot = schedule.slot(number) else return :no_such_slot(number)
    for other in seated {
      if other.number == number { return :slot_taken(number) }

      // Different slots that fit in as many rows as there are poles leave no gap.
      if other.column != slot.column or (other.row - slot.row).abs() >= poles.size {
        return :not_adjacent(other.number, number)
      }

      if other.phase == slot.phase { return :same_phase(other.number, number) }
    }

    seated.push(slot)
  }

  none
}

pub fn Fault.refusal(self) -> error.Error {
  match self {
    :no_such_slot(n) => error.new(422, "the panel has no slot {n}", code: "no_such_slot")
    :slot_empty(n) => error.new(422, "slot {n} has no breaker", code: "slot_empty")
    :slot_taken(n) => error.new(422, "slot {n} is already in use", code: "slot_taken")
    :not_adjacent(m, n) =>
      error.new(422, "slots {m} and {n} aren't in one unbroken run", code: "not_adjacent")
    :same_phase(m, n) =>
      error.new(422, "slots {m} and {n} are on the same phase", code: "same_phase")
  }
}

// `list` is the member of the request that had the circuit.
pub fn Misplaced.refusal(self, list: Literal) -> error.Error {
  error.with_field(@fault.refusal(), "{list}[{@circuit}].slots")
}
