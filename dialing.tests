// What `format` writes, and the numbers and plans that are refused.

import ./samples { anywhere, at, london, montana, plan_nine, world }

fn shown(country_code: Str, digits: Str, reader: Location) -> Text {
  world().format(Number(country_code, digits), reader)
}

test "a foreign number starts with the reader's exit prefix" {
  expect shown("44", "2079460958", at(each("US", "ca"))) == "011 44 20 7946 0958"
  expect shown("1", "4065550123", at("RU")) == "810 1 406-555-0123"
}

test "a plus stands in for an exit prefix that's unknown or unwanted" {
  reader = each(anywhere, at("JP"), at("ZZ"), Location { region: "US", prefers_plus: true })
  expect shown("44", "2079460958", reader) == "+44 20 7946 0958"
}

test "the domestic prefix goes abroad only if the plan says so" {
  expect shown("33", "199001234", anywhere) == "+33 1 99 00 12 34"
  expect shown("999", "1234", anywhere) == "+999 061–234"
  expect shown("999", "55", anywhere) == "+999 0655"
}

test "a subscriber's digit that looks like a prefix is kept" {
  expect shown("39", "0612345678", anywhere) == "+39 06 1234 5678"
  expect shown("7", "8121234567", anywhere) == "+7 812 123-45-67"
}

test "a number with no pattern, or no plan, is ungrouped" {
  expect shown("44", "207946095", anywhere) == "+44 207946095"
  expect shown("44", "20794609581", anywhere) == "+44 20794609581"
  expect shown("81", "312345678", at("GB")) == "00 81 312345678"
}

test "a plan applies only to its exact country code" {
  code = each("4", "441", "144")
  expect shown(code, "2079460958", anywhere) == "+{code} 2079460958"
  expect shown(code, "2079460958", london) == "00 {code} 2079460958"
  expect shown("9991", "1234", anywhere) == "+9991 1234"
}

test "a plan applies only to its exact regions, in either case" {
  expect shown("44", "2079460958", at(each("GB", "gb", "gB"))) == "020 7946 0958"
  expect shown("44", "2079460958", at(each("G", "B", "GBR", " GB"))) == "+44 20 7946 0958"
}

test "a reader gets the shortest form that reaches the number" {
  number = Number("44", "2079460958")
  (reader, form, text) = each(
    (london, Form.local, "7946 0958"),
    (Location { region: "GB", area_code: "29" }, Form.national, "020 7946 0958"),
    (at("GB"), Form.national, "020 7946 0958"),
    (Location { region: "FR", area_code: "20" }, Form.international, "00 44 20 7946 0958"),
  )

  expect world().form(number, reader) == form
  expect world().format(number, reader) == text
}

test "the national form is the pattern's" {
  expect shown("1", "4065550123", at(each("US", "CA"))) == "(406) 555-0123"
  expect shown("1", "8005550123", at("US")) == "1-800-555-0123"
  expect shown("7", "8121234567", at("RU")) == "8 (812) 123-45-67"
  expect shown("39", "0612345678", at("IT")) == "06 1234 5678"
  expect shown("999", "1234", at("ZZ")) == "06–1–234"
  expect shown("44", "207946095", london) == "0207946095"
}

test "the local form needs the whole area code, and a pattern that allows it" {
  expect shown("1", "4065550123", montana) == "555-0123"
  expect shown("49", "30123456", Location { region: "DE", area_code: "30" }) == "123456"
  expect shown("1", "2125550123", Location { ..montana, area_code: "212" }) == "(212) 555-0123"
  elsewhere = Location { ..montana, area_code: each("40", "4065", "1406", "4065550123", "40é") }
  expect shown("1", "4065550123", elsewhere) == "(406) 555-0123"
}

test "a short form isn't used if it would be taken for a prefix" {
  expect shown("44", "2002221234", london) == "020 0222 1234"
  expect shown("44", "033199001234", london) == "00 44 033199001234"

  plans = Plans([plan_nine([Pattern { digits: "x xxx", local: "xxx" }], exit: "19", domestic: "")])
  expect plans.format(Number("9", "2195"), Location { region: "ZZ", area_code: "2" }) == "2 195"
}

test "a short form isn't used if it could reach another number" {
  patterns: List<Pattern> = [
    Pattern { digits: "2 xxx", local: "xxx" },
    Pattern { digits: "1xx", national: "xxx" },
    Pattern { digits: "8x4xx", national: "xxxxx" },
  ]

  plans = Plans([plan_nine(patterns, domestic: "8")])
  (digits, area_code, text) = each(
    // In area 2, both of these would be 112.
    ("2112", "2", "82 112"),
    ("112", "2", "+9 112"),
    ("112", "3", "112"),
    // Both of these would be 82456.
    ("2456", "3", "+9 2 456"),
    ("82456", "3", "+9 82456"),
    ("2456", "2", "456"),
    // A number with no pattern gives way to one that has a pattern.
    ("5456", "3", "+9 5456"),
    ("85456", "3", "85456"),
  )

  expect plans.format(Number("9", digits), Location { region: "ZZ", area_code }) == text
}

test "an extension has the reader's label" {
  number = Number("1", "4065550123", extension: "007")
  expect world().format(number, anywhere) == "+1 406-555-0123 ext. 007"
  expect world().format(number, at("FR")) == "00 1 406-555-0123 poste 007"
  expect world().format(number, montana) == "555-0123 ext. 007"
}

test "a label that would let an extension run into the number is refused" {
  // "+49 30 123-45" would be the number 3012345.
  plan = Plan {
    country_code: "49",
    regions: ["DE"],
    extension_label: each("-", " ", " / ", "~", "\u{200b}"),
    patterns: [Pattern { digits: "30 xxx??" }],
  }

  expect Plans([plan]) fails PlanError { problem: :bad_extension_label, .. }
}

test "a number is made of digits" {
  expect Number("", "1") fails :no_country_code
  expect Number("1", "") fails :no_digits
  expect Number("+1", "2") fails :not_digits
  expect Number("1", "2 3") fails :not_digits
  expect Number("1", "2", "x3") fails :not_digits
}

test "plans that can't be told apart are refused" {
  first = Plan { country_code: "44", regions: ["GB"] }
  expect Plans([
    first,
    Plan { country_code: each("4", "44", "441"), regions: [] },
  ]) fails PlanError { problem: :clashing_country_code("44"), .. }
  expect Plans([first, Plan { country_code: "1", regions: ["gb"] }]) fails PlanError {
    country_code: "1",
    problem: :repeated_region("gb"),
  }

  expect Plans([Plan { country_code: "1", regions: [""] }]) fails PlanError {
    problem: :empty_region,
    ..,
  }
}

test "a plan's mistake is reported with the plan and the pattern" {
  error = PlanError { country_code: "1", problem: :bad_pattern("Nxx", :unexpected('N')) }
  expect "{error}" == `the plan for "1" is wrong: can't read "Nxx": 'N' can't stand there`
}
