// Which characters a new name, label or reason may have. This isn't part of the types Name and
// Reason, because those that were stored earlier may have others.
import error { Sentence }
import json { Json }
import unicode
import ./schedule { Amps, Circuit, Circuits, max_slots, Name, Poles }

// A name with an invisible character is read even if it's blank or too long, so that its refusal
// can say which character. The sender can't see it.
pub type SentName = Text
  where Name.of(it) is not none or first_invisible(it) is not none, "must have 1 to 80 characters"

// A letter, mark, number, punctuation, symbol or the ordinary space, unless it's default ignorable.
fn is_allowed(char: Char) -> Bool {
  unicode.is_printable(char) and not unicode.is_default_ignorable(char)
}

pub fn first_invisible(name: Str) -> Char? {
  claim (result is none) == every char in name.chars { is_allowed(char) }

  name.char_list().first_where(char => not is_allowed(char))
}

pub fn have_visible_labels(circuits: [Circuit]) -> Bool {
  circuits.all(circuit => first_invisible(circuit.label) is none)
}

pub data SentCircuit { label: SentName, slots: Poles, amps: Amps, continuous: Bool }
pub SentCircuit is Json

pub type SentCircuits = List<SentCircuit> where it.size <= max_slots, "must be at most 200 circuits"

pub spec fn are_as_sent(circuits: [Circuit], sent: [SentCircuit]) -> Bool {
  circuits.size == sent.size and every i, circuit in circuits {
    circuit.label == sent[i].label
      and circuit.slots == sent[i].slots
      and circuit.amps == sent[i].amps
      and circuit.continuous == sent[i].continuous
  }
}

// Refuses the first label that has an invisible character. `list` is the request's name for these.
pub fn accept_circuits(sent: SentCircuits, list: Literal) -> Circuits {
  claim succeeds == every circuit in sent { first_invisible(circuit.label) is none }
  claim if succeeds { are_as_sent(result, sent) and have_visible_labels(result) }

  for at, circuit in sent {
    if first_invisible(circuit.label) is some(char) { fail refusal(char, "{list}[{at}].label") }
  }

  sent.map(it => Circuit {
    label: Name(it.label),
    slots: it.slots,
    amps: it.amps,
    continuous: it.continuous,
  })
}

pub fn shows_something(text: Str) -> Bool {
  claim result == any char in text.chars { char != ' ' and is_allowed(char) }

  text.char_list().any(char => char != ' ' and is_allowed(char))
}

pub fn refusal(char: Char, field: Str) -> error.Error {
  error.with_field(error.bad_request("can't have the character {code_of(char)}"), field)
}

const hex_digits: [Literal] = [
  "0", "1", "2", "3", "4", "5", "6", "7", "8", "9", "A", "B", "C", "D", "E", "F",
]

// As in "U+200B". A Sentence can't hold a Text, so this spells it out.
fn code_of(char: Char) -> Sentence {
  var code: Sentence = "U+"
  for place in reverse 0..Int(char).hex(4).size {
    code = "{code}{hex_digits[(Int(char) >> (4 * place)) & 15]}"
  }

  code
}
