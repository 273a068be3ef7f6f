test "a text is cut at its digits" {
  entry = Entry("+1 (2)")
  expect entry.digits == "12" and entry.gaps == ["+", " (", ")"]
}

expect Entry("＋４٤ २").digits == "442" and Entry("＋４").has_plus()
expect Entry("\u{202a}(+44)").has_plus() and not Entry("4+4").has_plus()

test "the number ends where the text says something else" {
  expect Entry(each("12", "(1) 2 ", "+1.2", "12x3", "12, 3", "12+3", "12 or 34")).dialed() == "12"
  expect Entry(each("", "+", "++12", "*12#", "call 12")).dialed() == ""
}

test "digits are bracketed only if a bracket opens just before them and closes just after" {
  expect Entry(each("44 (0)20", "44( 0 ) 20", "44 (0)")).is_bracketed(2, 1)
  expect Entry("36 (06) 1").is_bracketed(2, 2)
  expect not Entry(each("9 (0)-12-(p)-01", "9 (0) (12) 3")).is_bracketed(1, 3)

  unpaired = each("44 (020)", "44 (", "44 (0", "44 0)20", "(44 0)20", "44 )0(20", "44 0 20")
  expect not Entry(unpaired).is_bracketed(2, 1)
}
