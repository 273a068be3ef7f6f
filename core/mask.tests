test "a mask matches digits, classes and wildcards" {
  mask = Mask.parse("2[02-4]-xx")
  expect mask.matches(each("2000", "2299", "2345", "2410"))
  expect not mask.matches(each("", "200", "20000", "2100", "2500", "3000", "20a0"))
}

test "optional digits may be left out" {
  mask = Mask.parse("30 x??")
  expect mask.matches(each("301", "3012", "30123"))
  expect not mask.matches(each("30", "301234"))
}

test "a mask knows how its numbers start" {
  mask = Mask.parse("20 xx")
  expect mask.can_start_with(each("", "2", "201", "2012"))
  expect not mask.can_start_with(each("3", "21", "20123"))
}

expect Mask.parse("(2x) [1-3]–x?").layout == ["(", "", ") ", "–", ""]

fn beats(a: Str, b: Str, size: Size) -> Bool { Mask.parse(a).is_narrower(Mask.parse(b), size) }

test "the narrower mask is the one that allows fewer numbers of that size" {
  expect beats("20x", "2xx", 3) and not beats("2xx", "20x", 3)
  expect beats("x55", "8xx", 3)
  expect beats("[12][12]", "1x", 2)
  expect beats("30x????", "3xx", 3)
  expect beats("30x", "30x?", 3)
  expect not beats("1x", "x1", 2) and not beats("x1", "1x", 2)
}

test "long masks are compared exactly" {
  wildcards = "x".repeat(40)
  expect beats("{wildcards}[0-8]", "{wildcards}x", 41)
}

test "a badly written mask is refused" {
  expect Mask.parse(each("", " - ", "??")) fails :no_digits
  expect Mask.parse("NXX") fails :unexpected('N')
  expect Mask.parse("x٣x") fails :unexpected('٣')
  expect Mask.parse(each("[]", "[12", "[9-2]", "[2-]", "[-2]", "[x]")) fails :bad_class
  expect Mask.parse("x?x") fails :digit_after_optional
  expect Mask.parse("(xx)") fails :text_at_end
}

test "one mask can cover the end of another" {
  whole = Mask.parse("20 [2-9]x?")
  expect Mask.parse(each("xx?", "[2-9]-x?", "(xx) xx?")).covers_end_of(whole)
  expect not Mask.parse(each("xxx", "[3-9]x?", "[2-8]x?", "21 xx?", "0xx xx?")).covers_end_of(whole)
}

type Digit = Int where 0 <= it <= 9
type Few = Int where 0 <= it <= 3

// One position of a pattern. A class has a single digit, and then a range between two others.
type Position = exactly(Digit) | wildcard | class(Digit, Digit, Digit)

fn Position.source(self) -> Text {
  match self {
    :exactly(own) => "{own}"
    :wildcard => "x"
    :class(single, a, b) => "[{single}{min(a, b)}-{max(a, b)}]"
  }
}

fn Position.has(self, digit: Int) -> Bool {
  match self {
    :exactly(own) => digit == own
    :wildcard => true
    :class(single, a, b) => digit == single or a <= digit <= b or b <= digit <= a
  }
}

table Spacing | written: Str {
  joined      | ""
  dash        | "-"
  bracket     | ") "
}

test "a pattern reads as the digits and gaps that it was written from" (
  positions: List<(Spacing, Position)>,
  optional: Few,
) {
  source = positions.map(((gap, position)) => gap.written + position.source()).join("")
    + " ?".repeat(optional)

  if positions.is_empty() {
    expect Mask.parse(source) fails :no_digits
    return
  }

  mask = Mask.parse(source)
  expect mask.optional == optional
  expect mask.sets[positions.size..] == List.filled(optional, [true; 10])
  expect mask.layout[positions.size..].all(gap => gap == " ")
  for at, (gap, position) in positions {
    expect mask.layout[at] == gap.written
    for digit in 0..10 { expect mask.sets[at][digit] == position.has(digit) }
  }
}
