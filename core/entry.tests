test "a text is cut at its digits" {
  entry = Entry("+1 (2)")
  expect entry.digits == "12" and entry.gaps == ["+", " (", ")"]
}

expect Entry("＋４٤ २").digits == "442" and Entry("＋４").has_plus()
expect Entry("\u{202a}(+44)").has_plus() and not Entry("4+4").has_plus()

test "the number ends where the text says something else" {
  expect Entry(each("12", "(1) 2 ", "+1.2", "12x3", "12, 3", "12+3", "12 or 34")).dialed() == "12"
  expect Entry(each("", "+", "++12", "*12#", "call 12")).dialed() == ""
}

expect Entry("44 (0)20").is_bracketed(2, 1)
expect not Entry("44 (020)").is_bracketed(2, 1) and not Entry("44 (").is_bracketed(2, 1)
