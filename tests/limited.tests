// Numbers that only some regions can dial.

import dialing { Form, Location, Number, Pattern, Plan, PlanError, Plans }
import json
import ../samples {
  anywhere, at, berlin, demo_world, field_after, limited, limited_world, plan_nine, service,
  varied_world,
}

test "a number can only be limited to its plan's regions, in either case" {
  region: Text = each("US", "G", "GB ", "")
  expect limited_world([Pattern { digits: "900 xxx", only_in: ["GB", region] }]) fails PlanError {
    country_code: "44",
    problem: :unlisted_region(region),
  }

  expect limited_world([Pattern { digits: "900 xxx", only_in: ["gB"] }]) succeeds
}

test "a number can't be limited to a region with more than the letters A to Z" {
  region: Text = each("826", "GB-SCT", "G B", "A,B", "Éire")
  plan = plan_nine([Pattern { digits: "900 xxx", only_in: [region] }])
  expect Plans([Plan { ..plan, regions: [region] }]) fails PlanError {
    problem: :bad_region(region),
    ..,
  }
}

test "a limited number has a note everywhere but in its regions" {
  (code, digits, reader, form, text) = each(
    ("44", "8001234567", at("GB"), Form.national, "0800 123 4567"),
    ("44", "8001234567", at("US"), Form.restricted, "0800 123 4567 (GB only)"),
    ("44", "8001234567", at("JP"), Form.restricted, "0800 123 4567 (GB only)"),
    ("44", "8001234567", anywhere, Form.restricted, "0800 123 4567 (GB only)"),
    // At home, this one would start like the exit prefix.
    ("44", "01234", at("GB"), Form.international, "00 44 01 234"),
    ("44", "01234", at("US"), Form.restricted, "+44 01 234 (GB only)"),
    ("1", "8885550123", at("us"), Form.national, "1-888-555-0123"),
    ("1", "8885550123", at("CA"), Form.restricted, "1-888-555-0123 (US only)"),
    // This one's most specific pattern isn't limited.
    ("1", "8887770123", at("GB"), Form.international, "00 1 888-777-0123"),
    ("1", "911", at("GB"), Form.restricted, "911 (US, CA only)"),
  )

  expect limited_world().format(Number(code, digits), reader) == text
  expect limited_world().form(Number(code, digits), reader) == form
}

test "the note comes after an extension, which has the reader's label" {
  expect limited_world().format(Number("44", "8001234567", "12"), at("DE"))
    == "0800 123 4567 Durchwahl 12 (GB only)"
}

test "a note's regions are ordered and spelled as the pattern has them" {
  plans = Plans([plan_nine([Pattern { digits: "2 xxx", only_in: ["yy", "Zz"] }])])
  expect plans.format(Number("9", "2123"), anywhere) == "02 123 (yy, Zz only)"
  expect plans.format(Number("9", "2123"), at("YY")) == "02 123"
}

test "a limited number is local only in its regions" {
  plans = Plans([plan_nine([Pattern { digits: "2 xxx", local: "xxx", only_in: ["ZZ"] }])])
  (region, text) = each(("ZZ", "123"), ("YY", "02 123 (ZZ only)"))
  expect plans.format(Number("9", "2123"), Location { region, area_code: "2" }) == text
}

test "a plan's JSON can have limited numbers and service numbers" {
  source = `{"country_code": "9", "regions": ["ZZ", "YY"], "domestic_prefix": "0", "patterns": [`
    + `{"digits": "1xx", "only_in": ["ZZ"]},`
    + `{"digits": "112", "only_in": ["YY"], "service": true}]}`

  plans = Plans([json.decode_strict<Plan>(source)])
  expect plans.format(Number("9", "123"), anywhere) == "0123 (ZZ only)"
  expect plans.format(Number("9", "112"), anywhere) == "112 (YY only)"
}

test "a note says which plan a text is read in, wherever the writer is" {
  (text, number) = each(
    ("0800 123 4567 Durchwahl 12 (GB only)", Number("44", "8001234567", "12")),
    ("+44 01 234 (GB only)", Number("44", "01234")),
    ("116 117 (DE only)", Number("49", "116117")),
    ("911 (us, ca ONLY)", Number("1", "911")),
    // The number needn't be limited, or even be in that plan.
    ("0116 496 0123 (GB only)", Number("44", "1164960123")),
    ("0011 1 406 555 0123 (AU only)", Number("1", "4065550123")),
  )

  expect limited_world().parse(text, each(anywhere, at("US"), at("GB"), berlin)) == number
}

test "a remark that looks like a note is read as one" {
  expect demo_world().parse("312 555 0123 (IT only)", at("US")) == Number("39", "3125550123")
}

expect demo_world().parse("(GB only)") fails :no_digits

test "a text with a note has no area code" {
  expect limited_world().parse("216117 (DE only)", berlin) fails :unrecognized
}

test "spaces in a note and separators around it don't matter" {
  ending =
    each("(US,CA only)", " ( CA ,\u{a0}US\u{a0}only ) ", " - (CA only).", " (US only)\u{202c}")
  expect limited_world().parse("911{ending}") == Number("1", "911")
}

test "a note's bracket doesn't close a prefix's" {
  expect limited_world().parse("+61 (0 (AU only)") fails :stray_prefix
}

test "other words are refused" {
  text = each(
    "911 (US, GB only)",
    "911 (weekdays only)",
    "911 (only)",
    "911 (US)",
    "911 (USonly)",
    "911 (US on ly)",
    "911 (US, only)",
    "911 (US CA only)",
    "911 US only",
    "911 (US only",
    "911 (US only) (US only)",
    "911 (US only) x12",
    "911 (US only) 2",
    "911 x (US only)",
    "(US only) 911",
  )

  expect limited_world().parse(text, at("US")) fails :not_digits
}

test "a field doesn't act on a note" {
  expect limited_world().format_partial("116117 (DE only)", anywhere).text == "116117 (DE only)"
  expect limited_world().format_partial("4065 (GB only)", at("US")).text == "(406) 5 (GB only)"
}

test "with a note, a number that's a digit short isn't completed by its prefix, even in a field" {
  plans = varied_world()
  text = each("8 800 123-45-6 (nur RU)", "8800123456 (nur RU)", "800 123-45-67 (nur RU)")
  pasted = plans.format_partial(text, at("DE")).text
  for written in [copy text, pasted, field_after(plans, text, at("DE"))] {
    expect plans.parse(written, at(each("DE", "RU"))) fails :unrecognized
  }
}

test "a prefix may be left out if there's no note, or the digits don't start like it" {
  (text, writer, digits) = each(
    ("88001234567 (nur RU)", at("DE"), "8001234567"),
    ("916 123-45-67 (nur RU)", at("DE"), "9161234567"),
    ("+7 800 123-45-67 (nur RU)", at("DE"), "8001234567"),
    ("800 123-45-67", at("RU"), "8001234567"),
  )

  expect varied_world().parse(text, writer) == Number("7", digits)
}

test "with a note, a number that needs no prefix may start like one" {
  plans =
    Plans([plan_nine([service("012", ["ZZ"]), Pattern { digits: "03 xx", national: "xx xx" }])])
  expect plans.parse("0 12 (ZZ only)") == Number("9", "012")
  expect plans.parse("0 345 (ZZ only)") == Number("9", "0345")
}

test "patterns for the same numbers can't have different limits" {
  var pair = each(
    [service("911", ["US"]), service("911", ["CA"])],
    [service("911", ["US"]), limited("911", ["US"])],
    [limited("800 xxx xxxx", []), limited("800-[0-9]xx-xxxx", ["US"])],
    [limited("800 xxx xxxx", []), limited("800 xxx xxxx", ["US", "CA"])],
  )

  pair.swap(0, each(0, 1))
  (first, second) = (pair[0].digits, pair[1].digits)
  expect varied_world([pair[0], limited("900 xxx", ["CA"]), pair[1]]) fails PlanError {
    country_code: "1",
    problem: :clashing_patterns(first, second),
  }
}

test "the error quotes both patterns" {
  error = PlanError { country_code: "1", problem: :clashing_patterns("911", "9-1-1") }
  expect "{error}".ends_with(
    `"911" and "9-1-1" match the same numbers, but differ in service or only_in`
  )
}

test "patterns may repeat with the same limits, or overlap with any" {
  pair = each(
    [service("911", ["US", "CA"]), service("9-1-1", ["ca", "US"])],
    [service("911", ["US"]), service("911", ["US", "us"])],
    [limited("800 xxx xxxx", ["US"]), limited("800 xxx xxx?", ["CA"])],
  )

  expect varied_world(pair) succeeds
}

test "a narrower pattern doesn't inherit a wider one's limit" {
  plans = varied_world([limited("800 xxx xxxx", ["US", "CA"]), limited("800 [2-9]xx xxxx", [])])
  expect plans.format(Number("1", "8005550123"), at("GB")) == "00 1 800 555 0123"
}
