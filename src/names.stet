// Which characters a new panel's name may have. This isn't part of the type Name, because labels
// and panels that were stored earlier may have others.
import unicode

// A letter, mark, number, punctuation, symbol or the ordinary space, unless it's default ignorable.
fn is_allowed(char: Char) -> Bool {
  unicode.is_printable(char) and not unicode.is_default_ignorable(char)
}

pub fn first_invisible(name: Str) -> Char? {
  for char in name.chars {
    if not is_allowed(char) { return char }
  }

  none
}
