// Names and circuits as a request has them, before their text has been checked, and how they become
// the ones that are stored.
import json { Json }
import ./schedule { Amps, Capacity, Circuit, Circuits, Layout, max_slots, Name, Poles, Schedule }
import ./visible_text { first_invisible, have_visible_labels }

// A name with an invisible character is read even if it's blank or too long, so that its refusal
// can say which character. The sender can't see it.
pub type SentName = Text
  where Name.of(it) is not none or first_invisible(it) is not none, "must have 1 to 80 characters"

pub data SentCircuit { label: SentName, slots: Poles, amps: Amps, continuous: Bool }
pub SentCircuit is Json

pub type SentCircuits = List<SentCircuit> where it.size <= max_slots, "must be at most 200 circuits"

pub spec fn are_labels_allowed(sent: [SentCircuit]) -> Bool {
  every circuit in sent { first_invisible(circuit.label) is none }
}

// Refuses the first label that has an invisible character. `list` is the request's name for these.
pub fn check_labels(sent: [SentCircuit], list: Literal) {
  claim succeeds == are_labels_allowed(sent)

  for at, circuit in sent {
    if first_invisible(circuit.label) is some(char) {
      fail visible_text.refusal(char, "{list}[{at}].label")
    }
  }
}

pub spec fn are_as_sent(circuits: [Circuit], sent: [SentCircuit]) -> Bool {
  circuits.size == sent.size and every i, circuit in circuits {
    circuit.label == sent[i].label
      and circuit.slots == sent[i].slots
      and circuit.amps == sent[i].amps
      and circuit.continuous == sent[i].continuous
  }
}

// The labels have to have passed `check_labels`, since one that doesn't may not fit a Name.
pub fn circuits_of(sent: SentCircuits) -> Circuits {
  claim are_as_sent(result, sent)
  claim if are_labels_allowed(sent) { have_visible_labels(result) }

  sent.map(it => Circuit {
    label: Name(it.label),
    slots: it.slots,
    amps: it.amps,
    continuous: it.continuous,
  })
}

pub data SentSchedule { feeder_amps: Capacity?, slots: Layout?, circuits: SentCircuits }

// It has what was sent, with the feeder and the slots in force where none were.
pub spec fn is_as_sent(schedule: Schedule, sent: SentSchedule, in_force: Schedule) -> Bool {
  are_as_sent(schedule.circuits, sent.circuits)
    and schedule.feeder_amps == (sent.feeder_amps else in_force.feeder_amps)
    and schedule.slots == (sent.slots else in_force.slots)
}

// As for `circuits_of`, the labels have to have been checked.
pub fn SentSchedule.filled_in(self, in_force: Schedule) -> Schedule {
  claim is_as_sent(result, self, in_force)
  claim if are_labels_allowed(@circuits) { have_visible_labels(result.circuits) }

  Schedule {
    feeder_amps: @feeder_amps else in_force.feeder_amps,
    slots: @slots else in_force.slots,
    circuits: circuits_of(@circuits),
  }
}
