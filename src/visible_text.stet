// Which characters a new name, label or reason may have. This isn't part of the types Name and
// Reason, because those that were stored earlier may have others.
//
// Each is refused by the change in state/ that would store it, and not by a route. So that change's
// claims say all that it refuses, and a request under a used Idempotency-Key still gets its first
// reply or `key_reused`, whatever its text.
import error { Sentence }
import unicode
import ./schedule { Circuit }

// A letter, mark, number, punctuation, symbol or the ordinary space, unless it's default ignorable.
fn is_allowed(char: Char) -> Bool {
  unicode.is_printable(char) and not unicode.is_default_ignorable(char)
}

pub fn first_invisible(name: Str) -> Char? {
  claim (result is none) == every char in name.chars { is_allowed(char) }

  name.char_list().first_where(char => not is_allowed(char))
}

pub fn have_visible_labels(circuits: [Circuit]) -> Bool {
  circuits.all(circuit => first_invisible(circuit.label) is none)
}

pub fn shows_something(text: Str) -> Bool {
  claim result == any char in text.chars { char != ' ' and is_allowed(char) }

  text.char_list().any(char => char != ' ' and is_allowed(char))
}

pub fn refusal(char: Char, field: Str) -> error.Error {
  error.with_field(error.bad_request("can't have the character {code_of(char)}"), field)
}

const hex_digits: [Literal] = [
  "0", "1", "2", "3", "4", "5", "6", "7", "8", "9", "A", "B", "C", "D", "E", "F",
]

// As in "U+200B". A Sentence can't hold a Text, so this spells it out.
fn code_of(char: Char) -> Sentence {
  var code: Sentence = "U+"
  for place in reverse 0..Int(char).hex(4).size {
    code = "{code}{hex_digits[(Int(char) >> (4 * place)) & 15]}"
  }

  code
}
