// What a draft changes about its panel's feeder and slots. Either can hide an overload, since the
// loads that a master is shown go by the new ones.
import json { Json }
import ./schedule { Capacity, Ordinal, Phase, Schedule }

pub data FeederChange { from: Capacity, to: Capacity }
pub data Seat { column: Ordinal, row: Ordinal, phase: Phase }

// A side is none if that schedule has no slot with this number.
pub data SlotChange { number: Ordinal, from: Seat?, to: Seat? }
SlotChange is Json { writes_null = true }

pub data Changes { feeder_amps: FeederChange?, slots: List<SlotChange> }
pub Changes is Json { writes_null = true }

// These are all the differences, and no others, with the slots lowest first.
pub spec fn Changes.are_between(self, was: Schedule, now: Schedule) -> Bool {
  feeder_is_right = match @feeder_amps {
    none => was.feeder_amps == now.feeder_amps
    some(change) =>
      change.from == was.feeder_amps and change.to == now.feeder_amps and change.from != change.to
  }

  all_are_real = every change in @slots {
    change.from != change.to
      and is_seat_of(change.from, was, change.number)
      and is_seat_of(change.to, now, change.number)
  }

  none_is_missed = @covers(was, now) and @covers(now, was)

  are_in_order = every i in 1..@slots.size { @slots[i - 1].number < @slots[i].number }
  feeder_is_right and all_are_real and none_is_missed and are_in_order
}

// Each slot of `one` is just the same in `other`, or else is listed.
spec fn Changes.covers(self, one: Schedule, other: Schedule) -> Bool {
  every slot in one.slots {
    other.slots.has(slot) or any change in @slots { change.number == slot.number }
  }
}

spec fn is_seat_of(shown: Seat?, schedule: Schedule, number: Int) -> Bool {
  match shown {
    none => every slot in schedule.slots { slot.number != number }
    some(seat) => any slot in schedule.slots {
      slot.number == number
        and slot.column == seat.column
        and slot.row == seat.row
        and slot.phase == seat.phase
    }
  }
}

pub fn Changes.between(was: Schedule, now: Schedule) -> Changes {
  claim result.are_between(was, now)

  feeder_amps: FeederChange? = if was.feeder_amps == now.feeder_amps {
    none
  } else {
    FeederChange { from: was.feeder_amps, to: now.feeder_amps }
  }

  var slots = List<SlotChange>()
  numbers = numbers_in_either(was, now)
  for at, number in numbers {
    invariant every done in numbers[..at] {
      seat_of(was, done) == seat_of(now, done) or any change in slots { change.number == done }
    }

    (from, to) = (seat_of(was, number), seat_of(now, number))
    if from != to { slots.push(SlotChange { number, from, to }) }
  }

  Changes { feeder_amps, slots }
}

fn numbers_in_either(one: Schedule, other: Schedule) -> List<Ordinal> {
  claim every slot in one.slots { result.has(slot.number) }
  claim every slot in other.slots { result.has(slot.number) }
  claim every i in 0..result.size {
    every j in 0..i { result[j] < result[i] }
  }

  var numbers = one.slots.map(slot => slot.number) + other.slots.map(slot => slot.number)
  numbers.sort()
  numbers.dedup()
  numbers
}

fn seat_of(schedule: Schedule, number: Int) -> Seat? {
  claim is_seat_of(result, schedule, number)
  claim every slot in schedule.slots {
    if slot.number == number {
      result == Seat { column: slot.column, row: slot.row, phase: slot.phase }
    }
  }

  schedule.slot(number).map(slot => Seat { column: slot.column, row: slot.row, phase: slot.phase })
}
