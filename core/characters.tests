test "a text has a bracket just when its character is one" {
  // These two blocks have ASCII, and its full-width forms.
  for code in u32(0)..0x80 { expect_same_brackets(try Char.of(code)) }
  for code in u32(0xff00)..0xfff0 { expect_same_brackets(try Char.of(code)) }
}

fn expect_same_brackets(char: Char) {
  text = "{char}"
  expect has_opening(text) == is_opening(char) and has_closing(text) == is_closing(char)
  expect openings_in(text) == if is_opening(char) { text[..] } else { "" }
  expect with_ascii_brackets(text)
    == if is_opening(char) { "(" } else if is_closing(char) { ")" } else { text }
}
