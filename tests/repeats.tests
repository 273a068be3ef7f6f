// Patterns that match the same numbers, however they're written.

import dialing { Number, Pattern, PlanError, Plans }
import ../samples { anywhere, at, limited, plan_nine, service, varied_world }

test "patterns for the same numbers can't have different limits" {
  var pair = each(
    [service("911", ["US"]), service("911", ["CA"])],
    [service("911", ["US"]), limited("911", ["US"])],
    [limited("800 xxx xxxx", []), limited("800-[0-9]xx-xxxx", ["US"])],
    [limited("800 xxx xxxx", []), limited("800 xxx xxxx", ["US", "CA"])],
  )

  pair.swap(0, each(0, 1))
  (first, second) = (pair[0].digits, pair[1].digits)
  expect varied_world([pair[0], limited("900 xxx", ["CA"]), pair[1]]) fails PlanError {
    country_code: "1",
    problem: :clashing_patterns(first, second),
  }
}

test "the error quotes both patterns" {
  error = PlanError { country_code: "1", problem: :clashing_patterns("911", "9-1-1") }
  expect "{error}".ends_with(
    `"911" and "9-1-1" match the same numbers, but differ in service or only_in`
  )
}

test "patterns may repeat with the same limits, or overlap with any" {
  pair = each(
    [service("911", ["US", "CA"]), service("9-1-1", ["ca", "US"])],
    [service("911", ["US"]), service("911", ["US", "us"])],
    [limited("800 xxx xxxx", ["US"]), limited("800 xxx xxx?", ["CA"])],
  )

  expect varied_world(pair) succeeds
}

test "a narrower pattern doesn't inherit a wider one's limit" {
  plans = varied_world([limited("800 xxx xxxx", ["US", "CA"]), limited("800 [2-9]xx xxxx", [])])
  expect plans.format(Number("1", "8005550123"), at("GB")) == "00 1 800 555 0123"
}

// The rest of this file generates patterns that often match the same numbers.

// The 2 stands for each of the digits 2 to 9.
table Place   | source: Str | allows: Str {
  zero        | "0"         | "0"
  class       | "[0]"       | "0"
  listed      | "-[10]"     | "01"
  ranged      | "[0-1]"     | "01"
  wild        | "x"         | "012"
  every_digit | " [0-9]"    | "012"
}

table Ending | source: Str | sizes: Str {
  bare       | ""          | "0"
  wild       | "x"         | "1"
  optional   | "?"         | "01"
  both       | "x?"        | "12"
  optionals  | "??"        | "012"
}

table Limit | regions: Str | meaning: Str | is_service: Bool {
  anywhere  | ""           | ""           | false
  home      | "ZZ"         | "ZZ"         | false
  twice     | "zz ZZ"      | "ZZ"         | false
  other     | "YY"         | "YY"         | false
  both      | "ZZ YY"      | "YY ZZ"      | false
  reversed  | "yy ZZ"      | "YY ZZ"      | false
  service   | "ZZ"         | "ZZ"         | true
}

data Drawn { place: Place, ending: Ending, limit: Limit }

fn Drawn.pattern(self) -> Pattern {
  Pattern {
    digits: @place.source + @ending.source,
    only_in: @limit.regions.words().map(region => "{region}"),
    service: @limit.is_service,
  }
}

// Each first digit and size that its numbers can have. Any digits may follow the first.
fn Drawn.numbers(self) -> List<(u8, u8)> {
  @place.allows.bytes.flat_map(digit => @ending.sizes.bytes.map(size => (digit, size)))
}

fn Drawn.hides(self, other: Drawn) -> Bool {
  @numbers() == other.numbers()
    and (@limit.meaning, @limit.is_service) != (other.limit.meaning, other.limit.is_service)
}

test "a plan is refused just when a pattern would hide another's limits" (drawn: [Drawn; 5]) {
  var clashes = List<(Text, Text)>()
  for at, later in drawn {
    for earlier in drawn[..at] {
      if earlier.hides(later) {
        clashes.push((earlier.pattern().digits, later.pattern().digits))
      }
    }
  }

  plan = plan_nine(drawn.map(one => one.pattern()))
  if clashes.first() is some((first, second)) {
    expect Plans([plan]) fails PlanError { problem: :clashing_patterns(first, second), .. }
  } else {
    expect Plans([plan]) succeeds
  }
}
