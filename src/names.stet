// Which characters a new panel's name may have. This isn't part of the type Name, because labels
// and panels that were stored earlier may have others.
import error { Sentence }
import unicode
import ./schedule { Circuit, Name }

// A name with an invisible character is read even if it's blank or too long, so that its refusal
// can say which character. The sender can't see it.
pub type SentName = Text
  where Name.of(it) is not none or first_invisible(it) is not none, "must have 1 to 80 characters"

// A letter, mark, number, punctuation, symbol or the ordinary space, unless it's default ignorable.
fn is_allowed(char: Char) -> Bool {
  unicode.is_printable(char) and not unicode.is_default_ignorable(char)
}

pub fn first_invisible(name: Str) -> Char? {
  claim (result is none) == every char in name.chars { is_allowed(char) }

  name.char_list().first_where(char => not is_allowed(char))
}

pub fn have_visible_labels(circuits: [Circuit]) -> Bool {
  circuits.all(circuit => first_invisible(circuit.label) is none)
}

pub fn shows_something(text: Str) -> Bool {
  claim result == any char in text.chars { char != ' ' and is_allowed(char) }

  text.char_list().any(char => char != ' ' and is_allowed(char))
}

pub fn refusal(char: Char) -> error.Error {
  error.with_field(error.bad_request("can't have the character {code_of(char)}"), "name")
}

const hex_digits: [Literal] = [
  "0", "1", "2", "3", "4", "5", "6", "7", "8", "9", "A", "B", "C", "D", "E", "F",
]

// As in "U+200B". A Sentence can't hold a Text, so this spells it out.
fn code_of(char: Char) -> Sentence {
  var code: Sentence = "U+"
  for place in reverse 0..Int(char).hex(4).size {
    code = "{code}{hex_digits[(Int(char) >> (4 * place)) & 15]}"
  }

  code
}
