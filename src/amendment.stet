// A few circuits to take out of a panel and a few to put in, which leave the rest of it alone.
import error
import ./changes
import ./placement
import ./schedule {
  are_lowest_first, Circuit, Circuits, has_same, lowest_first, Ordinal, Schedule, SlotNumbers,
  slots_of,
}
import ./slot_history { SlotHistory }

// `remove` has whole circuits, as they stood when the amendment was written.
pub data Amendment { remove: Circuits, add: Circuits }

spec fn is_named(circuit: Circuit, numbers: [Ordinal]) -> Bool {
  any number in circuit.slots { numbers.has(number) }
}

// Each slot in `remove` has a breaker, and once those are gone, there's a place for all of `add`.
pub spec fn is_possible(schedule: Schedule, remove: [Ordinal], add: [Circuit]) -> Bool {
  are_in_use = every number in remove {
    schedule.slot(number) is not none
      and any circuit in schedule.circuits { circuit.slots.has(number) }
  }

  staying = schedule.circuits.filter(circuit => not is_named(circuit, remove))
  are_in_use and placement.can_join(schedule, staying, add)
}

pub spec fn Amendment.is_as_asked(
  self,
  schedule: Schedule,
  remove: [Ordinal],
  add: [Circuit],
) -> Bool {
  @add == add
    and is_permutation(@remove, schedule.circuits.filter(circuit => is_named(circuit, remove)))
    and are_lowest_first(@remove)
}

// Takes out the whole breaker in each slot of `remove`, and then finds a place for `add`.
pub fn Amendment.of(schedule: Schedule, remove: SlotNumbers, add: Circuits) -> Amendment {
  claim succeeds == is_possible(schedule, remove, add)
  claim if succeeds {
    result.is_as_asked(schedule, remove, add) and result.fits(schedule)
  }

  for at, number in remove {
    if placement.find_vacancy(schedule, number) is some(fault) {
      fail error.with_field(fault.refusal(), "remove[{at}]")
    }
  }

  going = schedule.circuits.filter(circuit => circuit.slots.any(number => remove.has(number)))
  staying = schedule.circuits.filter(circuit => not circuit.slots.any(number => remove.has(number)))
  if placement.find_misplaced_beside(schedule, staying, add) is some(misplaced) {
    fail misplaced.refusal("add")
  }

  amendment = Amendment { remove: lowest_first(going), add }
  prove every circuit in schedule.circuits {
    if is_named(circuit, remove) {
      amendment.remove.has(circuit) and has_same(amendment.remove, circuit)
    }
  }

  prove every circuit in amendment.staying(schedule) { staying.has(circuit) }
  amendment
}

// An amendment's slots are all those of the circuits that it removes or adds.
pub spec fn Amendment.has_slot(self, number: Ordinal) -> Bool {
  (any circuit in @remove { circuit.slots.has(number) })
    or any circuit in @add { circuit.slots.has(number) }
}

pub spec fn Amendment.is_untouched(self, history: SlotHistory, since: Int) -> Bool {
  every number: Ordinal {
    if @has_slot(number) { history.last_change(number) <= since }
  }
}

// Returns the lowest of its slots that has changed after revision `since`.
pub fn Amendment.lowest_changed(self, history: SlotHistory, since: Size) -> Ordinal? {
  claim (result is none) == @is_untouched(history, since)
  claim if result is some(lowest) {
    every number: Ordinal {
      is_changed = @has_slot(number) and history.last_change(number) > since
      if number <= lowest { is_changed == (number == lowest) }
    }
  }

  (slots_of(@remove) + slots_of(@add)).filter(number => history.last_change(number) > since).min()
}

spec fn Amendment.staying(self, schedule: Schedule) -> [Circuit] {
  schedule.circuits.filter(circuit => not has_same(@remove, circuit))
}

// All that it removes is there, and there's a place for all that it adds.
pub spec fn Amendment.fits(self, schedule: Schedule) -> Bool {
  (every circuit in @remove { has_same(schedule.circuits, circuit) })
    and placement.can_join(schedule, @staying(schedule), @add)
}

// Changes to other slots can't spoil an amendment, so it needn't be checked again when it's
// approved.
pub proof fn still_fits(amendment: Amendment, was: Schedule, now: Schedule) {
  require amendment.fits(was)
  require every number: Ordinal {
    if amendment.has_slot(number) { not changes.changes_slot(was, now, number) }
  }

  claim amendment.fits(now)

  prove every circuit in amendment.remove { has_same(now.circuits, circuit) } by {
    same_is_kept(was, now, circuit, circuit.slots[0])
  }

  placement.sits_alike(was, now, amendment.add)
  prove every number: Ordinal {
    if amendment.has_slot(number)
        and (every other in amendment.staying(was) { not other.slots.has(number) }) {
      every other in amendment.staying(now) { not other.slots.has(number) }
    }
  } by {
    stays_free(amendment, was, now, number)
  }
}

// A circuit with a slot that doesn't change is in both schedules, or in neither.
proof fn same_is_kept(was: Schedule, now: Schedule, circuit: Circuit, number: Ordinal) {
  claim if circuit.slots.has(number) and not changes.changes_slot(was, now, number) {
    has_same(was.circuits, circuit) == has_same(now.circuits, circuit)
  }
}

// A slot that the removals would have left free still would be, if it doesn't change.
proof fn stays_free(amendment: Amendment, was: Schedule, now: Schedule, number: Ordinal) {
  claim if not changes.changes_slot(was, now, number)
      and (every other in amendment.staying(was) { not other.slots.has(number) }) {
    every other in amendment.staying(now) { not other.slots.has(number) }
  }
}

// The feeder, the slots and the other circuits are as they were, and the added ones come last.
pub spec fn Amendment.leads_to(self, was: Schedule, now: Schedule) -> Bool {
  now.feeder_amps == was.feeder_amps
    and now.slots == was.slots
    and now.circuits == @staying(was) + @add
}

// The amendment's slots have to be as they were when it was written. Each circuit then has slots of
// its own, so there can't be too many.
pub fn Amendment.applied_to(self, schedule: Schedule) -> Schedule {
  claim @leads_to(schedule, result)
  claim if placement.is_well_placed(schedule) and @fits(schedule) {
    placement.is_well_placed(result)
  }

  staying = schedule.circuits.filter(circuit => not circuit.is_among(@remove))
  amended = Schedule { ..schedule, circuits: staying + @add }
  proof placement.sits_alike(schedule, amended, amended.circuits)
  amended
}
