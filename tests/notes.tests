// Reading a note, and the number before it.

import dialing { Number, Pattern, Plan, Plans }
import ../samples {
  anywhere, at, berlin, demo_plan, demo_world, field_after, limited_world, plan_nine, service,
  varied_world, worded_world,
}

test "a note says which plan a text is read in, wherever the writer is" {
  (text, number) = each(
    ("0800 123 4567 Durchwahl 12 (GB only)", Number("44", "8001234567", "12")),
    ("+44 01 234 (GB only)", Number("44", "01234")),
    ("116 117 (DE only)", Number("49", "116117")),
    ("911 (us, ca ONLY)", Number("1", "911")),
    // The number needn't be limited, or even be in that plan.
    ("0116 496 0123 (GB only)", Number("44", "1164960123")),
    ("0011 1 406 555 0123 (AU only)", Number("1", "4065550123")),
  )

  expect limited_world().parse(text, each(anywhere, at("US"), at("GB"), berlin)) == number
}

test "a note is read in any plan's wording, wherever the writer is" {
  (text, number) = each(
    ("0800 123 4567 Durchwahl 12 (nur GB)", Number("44", "8001234567", "12")),
    ("0800 123 4567 (GBのみ)", Number("44", "8001234567")),
    ("911 (nur US, CA)", Number("1", "911")),
    ("8 800 123-45-67 (только RU)", Number("7", "8001234567")),
    ("116 117 (DE only)", Number("49", "116117")),
  )

  expect worded_world().parse(text, each(anywhere, at("US"), at("DE"), at("JP"))) == number
}

test "the default wording is read even if no plan has it" {
  plans = Plans([Plan { ..plan_nine([service("112", ["ZZ"])]), note_wording: "nur %" }])
  expect plans.parse("112 (ZZ only)", each(anywhere, at("YY"))) == Number("9", "112")
}

test "a remark that looks like a note is read as one" {
  expect demo_world().parse("312 555 0123 (IT only)", at("US")) == Number("39", "3125550123")
}

test "a text with a note has no area code" {
  expect limited_world().parse("216117 (DE only)", berlin) fails :unrecognized
}

expect demo_world().parse("(GB only)") fails :no_digits

test "spaces in a note and separators around it don't matter" {
  ending =
    each("(US,CA only)", " ( CA ,\u{a0}US\u{a0}only ) ", " - (CA only).", " (US only)\u{202c}")
  expect limited_world().parse("911{ending}") == Number("1", "911")
}

test "a wording's case and spaces don't matter" {
  (wording, ending) = each(
    ("nur %", "(NUR us,ca)"),
    ("nur %", " - ( ТОЛЬКО\u{a0}US )."),
    ("nur %", " (US のみ)"),
    ("Nur in %!", " (nur  in US !)"),
    (" nur  %  ", " (nur US)"),
    ("(nur) (% only", " ((NUR) (US ONLY)"),
  )

  expect worded_world(wording).parse("911{ending}") == Number("1", "911")
}

test "a note is compared letter for letter, so capitals that respell a word are refused" {
  (wording, alike, respelled) =
    each(("μόνο %", "ΜΌΝΟ", "ΜΟΝΟ"), ("ausschließlich %", "Ausschließlich", "AUSSCHLIESSLICH"))

  plans = demo_world([Plan { ..demo_plan("49"), note_wording: wording }])
  expect plans.parse("020 7946 0958 ({alike} GB)") == Number("44", "2079460958")
  expect plans.parse("020 7946 0958 ({respelled} GB)") fails :not_digits
}

test "other words are refused" {
  text = each(
    "911 (US, GB only)",
    "911 (weekdays only)",
    "911 (only)",
    "911 (US)",
    "911 (USonly)",
    "911 (US on ly)",
    "911 (US, only)",
    "911 (US CA only)",
    "911 US only",
    "911 (US only",
    "911 (US only) (US only)",
    "911 (US only) x12",
    "911 (US only) 2",
    "911 x (US only)",
    "(US only) 911",
  )

  expect limited_world().parse(text, at("US")) fails :not_digits
}

test "words that are no plan's wording are refused" {
  ending = each(
    "(nurUS)",
    "(n ur US)",
    "(US nur)",
    "(nur)",
    "(nur US, GB)",
    "(nur US only)",
    "(solo US)",
    "nur US",
    "(nur US) x1",
  )
  expect worded_world().parse("911 {ending}", at("US")) fails :not_digits
}

test "a note that could mean two plans is refused" {
  plans = Plans([
    Plan {
      country_code: "1",
      regions: ["US"],
      note_wording: "%S",
      patterns: [service("112", ["US"])],
    },
    Plan {
      country_code: "61",
      regions: ["AU"],
      note_wording: "A%",
      patterns: [Pattern { digits: "xxx" }],
    },
  ])

  expect plans.parse("112 (aus)", each(anywhere, at("US"), at("AU"))) fails :not_digits
}

test "a note's bracket doesn't close a prefix's" {
  expect limited_world().parse("+61 (0 (AU only)") fails :stray_prefix
}

test "a field doesn't act on a note" {
  expect limited_world().format_partial("116117 (DE only)", anywhere).text == "116117 (DE only)"
  expect limited_world().format_partial("4065 (GB only)", at("US")).text == "(406) 5 (GB only)"
}

test "with a note, a number that's a digit short isn't completed by its prefix, even in a field" {
  plans = varied_world()
  text = each("8 800 123-45-6 (nur RU)", "8800123456 (nur RU)", "800 123-45-67 (nur RU)")
  pasted = plans.format_partial(text, at("DE")).text
  for written in [copy text, pasted, field_after(plans, text, at("DE"))] {
    expect plans.parse(written, at(each("DE", "RU"))) fails :unrecognized
  }
}

test "a prefix may be left out if there's no note, or the digits don't start like it" {
  (text, writer, digits) = each(
    ("88001234567 (nur RU)", at("DE"), "8001234567"),
    ("916 123-45-67 (nur RU)", at("DE"), "9161234567"),
    ("+7 800 123-45-67 (nur RU)", at("DE"), "8001234567"),
    ("800 123-45-67", at("RU"), "8001234567"),
  )

  expect varied_world().parse(text, writer) == Number("7", digits)
}

test "with a note, a number that needs no prefix may start like one" {
  plans =
    Plans([plan_nine([service("012", ["ZZ"]), Pattern { digits: "03 xx", national: "xx xx" }])])
  expect plans.parse("0 12 (ZZ only)") == Number("9", "012")
  expect plans.parse("0 345 (ZZ only)") == Number("9", "0345")
}
