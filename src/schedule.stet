// A panel's slots, the circuits in them, and the feeder that powers it.
import json { Json }

pub const max_slots = 200

pub type Name = Text
  where not it.is_blank() and it.char_count() <= 80, "must have 1 to 80 characters"

pub type Amps = Decimal(2) where 0 <= it <= 100_000
pub type Capacity = Amps where it > 0, "must be more than 0"

// A split-phase service has just two of these.
pub table Phase | letter: Literal {
  a             | "A"
  b             | "B"
  c             | "C"
}

pub Phase is Json {
  a as "A"
  b as "B"
  c as "C"
}

// A slot's number, column or row.
pub type Ordinal = Int where 1 <= it <= 1_000

// `number` is what's stamped on the panel. It says nothing about where the slot is: in most panels
// slot 3 is below slot 1, and slot 2 is across from it.
pub data Slot { number: Ordinal, column: Ordinal, row: Ordinal, phase: Phase }
pub Slot is Json

pub type Layout = List<Slot>
  where 1 <= it.size <= max_slots and are_distinct(it),
    "must be 1 to 200 slots, each with its own number and its own place"

fn are_distinct(slots: [Slot]) -> Bool {
  every i in 0..slots.size {
    every j in 0..i {
      slots[i].number != slots[j].number
        and (slots[i].column != slots[j].column or slots[i].row != slots[j].row)
    }
  }
}

// The numbers of a breaker's slots, in any order. Each needs a phase of its own, and there are
// three.
pub type Poles = List<Ordinal> where 1 <= it.size <= 3, "must be 1 to 3 slot numbers"

// `amps` is the actual load on each pole, with no markup.
pub data Circuit { label: Name, slots: Poles, amps: Amps, continuous: Bool }
pub Circuit is Json

// Circuits are the same if they differ only in the order of their slots.
pub spec fn are_same(one: Circuit, other: Circuit) -> Bool {
  one.label == other.label
    and one.amps == other.amps
    and one.continuous == other.continuous
    and (every number in one.slots { other.slots.has(number) })
    and (every number in other.slots { one.slots.has(number) })
}

pub spec fn has_same(circuits: [Circuit], circuit: Circuit) -> Bool {
  any other in circuits { are_same(circuit, other) }
}

pub fn Circuit.is_among(self, circuits: [Circuit]) -> Bool {
  claim result == has_same(circuits, self)

  circuits.any(other => {
    @slots.all(number => other.slots.has(number))
      and other.slots.all(number => @slots.has(number))
      and other == Circuit { ..self, slots: other.slots }
  })
}

// Each circuit has a slot that's as low as any of the next one's.
pub spec fn are_lowest_first(circuits: [Circuit]) -> Bool {
  every i in 1..circuits.size {
    any low in circuits[i - 1].slots {
      every number in circuits[i].slots { low <= number }
    }
  }
}

pub fn lowest_first(take circuits: List<Circuit>) -> List<Circuit> {
  claim is_permutation(result, old circuits) and are_lowest_first(result)

  circuits.sorted_by(circuit => circuit.slots.min() else panic("a breaker has a slot"))
}

pub fn slots_of(circuits: [Circuit]) -> List<Ordinal> {
  claim every number: Ordinal {
    result.has(number) == any circuit in circuits { circuit.slots.has(number) }
  }

  circuits.flat_map(circuit => circuit.slots)
}

pub type Circuits = List<Circuit> where it.size <= max_slots, "must be at most 200 circuits"

pub type SlotNumbers = List<Ordinal> where it.size <= max_slots, "must be at most 200 slot numbers"

// Everything about a panel that it takes a master's approval to change.
pub data Schedule { feeder_amps: Capacity, slots: Layout, circuits: Circuits }

pub fn Schedule.slot(self, number: Int) -> Slot? {
  claim match result {
    some(found) => found.number == number and @slots.has(found)
    none => every slot in @slots { slot.number != number }
  }

  @slots.first_where(slot => slot.number == number)
}

pub spec fn Schedule.has_phase(self, phase: Phase) -> Bool {
  any slot in @slots { slot.phase == phase }
}

// The phases that the panel's feeder brings to it, in order.
pub fn Schedule.phases(self) -> List<Phase> {
  claim every phase: Phase { result.has(phase) == @has_phase(phase) }

  Phase.all.filter(phase => @slots.any(slot => slot.phase == phase))
}
