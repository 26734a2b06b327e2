// What circuits put on each phase of a feeder.
//
// The 125 percent is applied once, to a circuit's own amps. Feeders only add up those figures, so
// the markup can't compound on the way to the supply.
import json { Json }
import ./schedule { Capacity, Circuit, Phase, Schedule }

// Amps as they count against a feeder. Four places hold 125 percent of any load exactly.
pub type CountedAmps = Decimal(4)

pub data Load { a: CountedAmps = 0, b: CountedAmps = 0, c: CountedAmps = 0 }

pub Load is Json {
  a as "A"
  b as "B"
  c as "C"
}

pub fn Load.on(self, phase: Phase) -> CountedAmps {
  match phase {
    :a => @a
    :b => @b
    :c => @c
  }
}

// What a schedule's own circuits put on a phase, in ten-thousandths of an amp.
pub spec fn own_load(schedule: Schedule, phase: Phase) -> Int {
  schedule.circuits.sum(circuit => {
    percent = if circuit.continuous { 125 } else { 100 }
    is_on_phase = any number in circuit.slots { schedule.slot(number)?.phase == phase }
    if is_on_phase { circuit.amps.units * percent } else { 0 }
  })
}

pub fn Load.of(schedule: Schedule) -> Load {
  claim every phase: Phase { result.on(phase).units == own_load(schedule, phase) }

  Load { a: phase_load(schedule, :a), b: phase_load(schedule, :b), c: phase_load(schedule, :c) }
}

fn phase_load(schedule: Schedule, phase: Phase) -> CountedAmps {
  claim result.units == own_load(schedule, phase)

  var total: CountedAmps = 0
  for circuit in schedule.circuits {
    if circuit.slots.any(number => schedule.slot(number)?.phase == phase) {
      total += counted_amps(circuit)
    }
  }

  total
}

fn counted_amps(circuit: Circuit) -> CountedAmps {
  actual = circuit.amps.units * 100
  CountedAmps.units(if circuit.continuous { actual + actual / 4 } else { actual })
}

// A feeder's load once one panel's share of it goes from `was` to `now`.
pub fn Load.replacing(self, was: Load, now: Load) -> Load {
  Load { a: @a - was.a + now.a, b: @b - was.b + now.b, c: @c - was.c + now.c }
}

pub fn Load.overloads(self, capacity: Capacity, phase: Phase) -> Bool {
  @on(phase).units > capacity.units * 100
}

pub fn Load.fits(self, capacity: Capacity) -> Bool {
  Phase.all.all(phase => not @overloads(capacity, phase))
}
