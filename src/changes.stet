// What a draft changes about its panel. A new feeder or new slots can hide an overload, since the
// loads that a master is shown go by those, and a circuit that was left out is easily missed.
import json { Json }
import ./schedule {
  are_lowest_first, Capacity, Circuit, has_same, lowest_first, Ordinal, Phase, Schedule, slots_of,
}

pub data FeederChange { from: Capacity, to: Capacity }
pub data Seat { column: Ordinal, row: Ordinal, phase: Phase }

// A side is none if that schedule has no slot with this number.
pub data SlotChange { number: Ordinal, from: Seat?, to: Seat? }
SlotChange is Json { writes_null = true }

// An edited circuit is in both lists.
pub data CircuitChanges { removed: List<Circuit>, added: List<Circuit> }

pub data Changes { feeder_amps: FeederChange?, slots: List<SlotChange>, circuits: CircuitChanges }
pub Changes is Json { writes_null = true }

// These are all the differences, and no others, each list lowest slot first.
pub spec fn Changes.are_between(self, was: Schedule, now: Schedule) -> Bool {
  feeder_is_right = match @feeder_amps {
    none => was.feeder_amps == now.feeder_amps
    some(change) =>
      change.from == was.feeder_amps and change.to == now.feeder_amps and change.from != change.to
  }

  all_are_real = every change in @slots {
    change.from != change.to
      and is_seat_of(change.from, was, change.number)
      and is_seat_of(change.to, now, change.number)
  }

  none_is_missed = @covers(was, now) and @covers(now, was)

  are_in_order = every i in 1..@slots.size { @slots[i - 1].number < @slots[i].number }
  circuits_are_right =
    are_only_in(@circuits.removed, was, now) and are_only_in(@circuits.added, now, was)
  feeder_is_right and all_are_real and none_is_missed and are_in_order and circuits_are_right
}

// These are the circuits of `one` that `other` lacks, each once.
spec fn are_only_in(shown: [Circuit], one: Schedule, other: Schedule) -> Bool {
  is_permutation(shown, one.circuits.filter(circuit => not has_same(other.circuits, circuit)))
    and are_lowest_first(shown)
}

// Each slot of `one` is just the same in `other`, or else is listed.
spec fn Changes.covers(self, one: Schedule, other: Schedule) -> Bool {
  every slot in one.slots {
    other.slots.has(slot) or any change in @slots { change.number == slot.number }
  }
}

spec fn is_seat_of(shown: Seat?, schedule: Schedule, number: Int) -> Bool {
  match shown {
    none => every slot in schedule.slots { slot.number != number }
    some(seat) => any slot in schedule.slots {
      slot.number == number
        and slot.column == seat.column
        and slot.row == seat.row
        and slot.phase == seat.phase
    }
  }
}

pub fn Changes.between(was: Schedule, now: Schedule) -> Changes {
  claim result.are_between(was, now)

  feeder_amps: FeederChange? = if was.feeder_amps == now.feeder_amps {
    none
  } else {
    FeederChange { from: was.feeder_amps, to: now.feeder_amps }
  }

  var slots = List<SlotChange>()
  numbers = numbers_in_either(was, now)
  for at, number in numbers {
    invariant every done in numbers[..at] {
      seat_of(was, done) == seat_of(now, done) or any change in slots { change.number == done }
    }

    (from, to) = (seat_of(was, number), seat_of(now, number))
    if from != to { slots.push(SlotChange { number, from, to }) }
  }

  circuits = CircuitChanges { removed: only_in(was, now), added: only_in(now, was) }
  Changes { feeder_amps, slots, circuits }
}

// The slot comes, goes, moves or changes phase, or doesn't have the same circuit in both.
pub spec fn changes_slot(was: Schedule, now: Schedule, number: Ordinal) -> Bool {
  was.slot(number) != now.slot(number)
    or has_other_circuit(was, now, number)
    or has_other_circuit(now, was, number)
}

spec fn has_other_circuit(one: Schedule, other: Schedule, number: Ordinal) -> Bool {
  any circuit in one.circuits {
    circuit.slots.has(number) and not has_same(other.circuits, circuit)
  }
}

// The numbers of the slots that change in any way, in no order.
pub fn slots_changed(was: Schedule, now: Schedule) -> List<Ordinal> {
  claim every number: Ordinal { result.has(number) == changes_slot(was, now, number) }

  Changes { slots, circuits, .. } = Changes.between(was, now)
  slots.map(change => change.number) + slots_of(circuits.removed) + slots_of(circuits.added)
}

fn only_in(one: Schedule, other: Schedule) -> List<Circuit> {
  claim are_only_in(result, one, other)

  lowest_first(one.circuits.filter(circuit => not circuit.is_among(other.circuits)))
}

fn numbers_in_either(one: Schedule, other: Schedule) -> List<Ordinal> {
  claim every slot in one.slots { result.has(slot.number) }
  claim every slot in other.slots { result.has(slot.number) }
  claim every i in 0..result.size {
    every j in 0..i { result[j] < result[i] }
  }

  var numbers = one.slots.map(slot => slot.number) + other.slots.map(slot => slot.number)
  numbers.sort()
  numbers.dedup()
  numbers
}

fn seat_of(schedule: Schedule, number: Int) -> Seat? {
  claim is_seat_of(result, schedule, number)
  claim every slot in schedule.slots {
    if slot.number == number {
      result == Seat { column: slot.column, row: slot.row, phase: slot.phase }
    }
  }

  schedule.slot(number).map(slot => Seat { column: slot.column, row: slot.row, phase: slot.phase })
}
