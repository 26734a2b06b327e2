// Unicode 17's Default_Ignorable_Code_Point, written out so as not to share the code's table.
fn is_ignorable(code: Int) -> Bool {
  code is 0xad | 0x34f | 0x61c | 0x115f..=0x1160 | 0x17b4..=0x17b5 | 0x180b..=0x180f
    or code is 0x200b..=0x200f | 0x202a..=0x202e | 0x2060..=0x206f | 0x3164 | 0xfe00..=0xfe0f
    or code is 0xfeff | 0xffa0 | 0xfff0..=0xfff8 | 0x1bca0..=0x1bca3 | 0x1d173..=0x1d17a
    or code is 0xe0000..=0xe0fff
}

test "every character is allowed or found, by its category and whether it's ignorable" {
  set_time_limit(120s)
  for code in 0..=0x10ffff {
    char = Char.of(u32(code)) else continue
    is_right_kind = char == ' ' or "LMNPS".has(unicode.category(char).label[0])
    found: Char? = if is_right_kind and not is_ignorable(code) { none } else { char }
    expect first_invisible("é{char}P") == found
  }
}
