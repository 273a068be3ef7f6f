// Round brackets around a prefix or a note, of either width.

import dialing { Number, Pattern, Plan, Plans }
import ../samples {
  anywhere, at, demo_plan, demo_world, field_after, japan, moved, plain, plan_nine, varied_world,
  world,
}

test "a prefix in full-width brackets is dropped" {
  text = each("+81（0）3 1234 5678", "+81 (0）3 1234 5678", "＋８１（０）３－１２３４－５６７８")
  expect varied_world().parse(text) == Number("81", "312345678")
  expect varied_world().format_partial(text, anywhere).text == "+81 (0)312345678"
  expect varied_world().parse("+44（0）800 1111") == Number("44", "8001111")
}

test "a note may be in full-width brackets, and a field leaves it as it is" {
  note = each("（GBのみ）", " (GBのみ）", "（nur GB)")
  expect varied_world().parse("0800 123 4567{note}") == Number("44", "8001234567")
  expect varied_world().format_partial("0800 123 4567{note}", at("GB")).text
    == "0800 123 4567{note}"
}

test "a wording's own brackets may be in either width" {
  plan = plan_nine([Pattern { digits: "2 xxx", only_in: ["ZZ"] }])
  plans = Plans([Plan { ..plan, note_wording: each("% (free)", "% （free）") }])
  expect plans.parse(each("02123 (ZZ (free))", "02123（ZZ （free））", "02123（ZZ (free）)"))
    == Number("9", "2123")
}

test "a pattern's full-width brackets don't make a digit a prefix" {
  plans = Plans([plan_nine([Pattern { digits: "（x）xxx" }])])
  expect plans.format(Number("9", "0123"), anywhere) == "+9 （0）123"
  expect plans.parse(each("+9 （0）123", "+9 (0)123")) == Number("9", "0123")
  expect plans.format_partial("+90123", anywhere).text == "+9 0 123"
}

test "a label's bracket doesn't make a prefix of a number that its pattern leaves open" {
  pattern = Pattern { digits: each("(x?) ?", "（x?）?") }
  neighbor = Plan { country_code: "8", regions: ["XX"], extension_label: each(" (p) ", "（内線）") }
  plans = Plans([plan_nine([pattern]), neighbor])
  number = Number("9", "0", "7")
  expect plans.parse(plans.format(number, at("XX"))) == number
}

test "a prefix keeps its brackets when it's typed key by key" {
  (keys, reader, field, number) = each(
    ("+81 (0)3 1234 5678", anywhere, "+81 (0)312345678", Number("81", "312345678")),
    ("+81（0）3 1234 5678", anywhere, "+81 (0)312345678", Number("81", "312345678")),
    ("+36 (06)1 234 5678", anywhere, "+36 (06)12345678", Number("36", "12345678")),
    ("+36 ( 0-6 ) (1) 234 5678", anywhere, "+36 (06)12345678", Number("36", "12345678")),
    ("011 49 (0)89 123456", at("US"), "011 49 (0)89123456", Number("49", "89123456")),
    ("+7 (8) 916 123 45 67", anywhere, "+7 (8)916 123-45-67", Number("7", "9161234567")),
  )

  expect field_after(varied_world(), keys, reader) == field
  expect varied_world().parse(field, reader) == number
}

test "a note keeps its brackets when it's typed key by key" {
  note = each("(GB only)", "（GBのみ）")
  field = field_after(varied_world(), "0800 123 4567 {note}", at("US"))
  expect field == "08001234567{note}"
  expect varied_world().parse(field, at("US")) == Number("44", "8001234567")
}

test "other brackets and separators still go" {
  (keys, field) = each(
    ("+7 (812) 123-45-67", "+7 812 123-45-67"),
    ("+44 (020) 7946 0958", "+44 0 20 7946 0958"),
    ("+44 20 -", "+44 20"),
    ("+44 (20)", "+44 20"),
    ("+44 20 - ( )", "+44 20("),
    ("+44 0)", "+44 0"),
    ("+36 (0)", "+36 (0"),
    ("+81（ ", "+81 ("),
    ("+81 (0） -", "+81 (0)"),
    ("+(", "+"),
  )

  expect field_after(varied_world(), keys, anywhere) == field
  expect varied_world().format_partial(keys, anywhere).text == field
}

test "each Backspace leaves a prefix's brackets shorter" {
  var field = "+81 (0)3", seen = List<Text>()
  for _ in 0..7 {
    field = varied_world().format_partial(field.first_bytes(field.size - 1), anywhere).text
    seen.push(field)
  }

  expect seen == ["+81 (0)", "+81 (0", "+81 (", "+81", "+8", "+", ""]
}

test "the cursor keeps its side of a bracket at the end" {
  (typed, shown) = each(
    ("+81（|", "+81 (|"),
    ("+81|(", "+81| ("),
    ("+81 (0）|", "+81 (0)|"),
    ("+81 (0)|(", "+81 (0)|("),
    ("+44 20 (| ", "+44 20(|"),
    ("+44 20 |(", "+44 20|("),
    ("(|+", "|+"),
  )

  expect moved(varied_world(), typed, anywhere) == shown
}

test "a field keeps a prefix's brackets only after the reader's own exit prefix, whatever the note" {
  plans = demo_world([japan])
  text = "00 81 (0)3 1234 5678 (GB only)"
  expect plans.parse(text, at("US")) == Number("81", "312345678")
  expect plans.format_partial(text, at("GB")).text == "00 81 (0)312345678 (GB only)"
  expect plans.format_partial(text, at("US")).text == "00810312345678 (GB only)"
}

test "in the middle of a number, a field keeps a prefix's brackets only as a pair" {
  (typed, shown) = each(
    ("+81 (|312345678", "+81 |312345678"),
    ("+81 0)|312345678", "+81 0|312345678"),
    ("+81 (0)|312345678", "+81 (0)|312345678"),
  )

  expect moved(demo_world([japan]), typed, anywhere) == shown
}

test "a number that ends inside its pattern's bracket leaves it open, and reads back" {
  plans =
    demo_world([Plan { ..demo_plan("49"), patterns: [Pattern { digits: "30 xxxxx (??) ??" }] }])
  number = Number("49", "301234567")
  expect plans.format(number, anywhere) == "+49 30 12345 (67"
  expect plans.parse("+49 30 12345 (67") == number
}

test "a pattern's own brackets don't make a digit a prefix" {
  plans = Plans([plan_nine([plain("(x) xxx?")], domestic: "8")])
  expect plans.format(Number("9", "8123"), anywhere) == "+9 (8) 123"
  expect plans.parse("+9 (8) 123").digits == "8123"
  expect plans.parse("+9 (8) 1234").digits == "81234"
  expect plans.parse("+9 (8) 12345").digits == "12345"
  expect plans.format_partial("+9 (8) 12", anywhere).text == "+9 (8) 12"
}

test "a pattern's brackets around other digits say nothing about a prefix's" {
  plans = Plans([plan_nine([plain("(7) xxx")], domestic: "8")])
  expect plans.parse("+9 (8) 123").digits == "123"
}

test "a bracketed prefix is dropped if only the rest is a whole number" {
  plans = Plans([plan_nine([plain("(06) xxxx"), plain("1xx")], domestic: "06")])
  expect plans.parse("+9 (06) 123").digits == "123"
  expect plans.parse("+9 (0)6 123").digits == "06123"
}

test "a field doesn't make a prefix of a digit in a number that has no pattern" {
  patterns: List<Pattern> = [plain("[349]xx xxx-xx-xx")]
  plans = Plans([Plan { country_code: "7", regions: [], domestic_prefix: "8", patterns }])
  keys = "+7 843 212 34 56"
  field = each(plans.format_partial(keys, anywhere).text, field_after(plans, keys, anywhere))
  expect field == "+7 8 432 123-45-6"

  // No pattern starts with 8. In brackets it would be dropped, and the rest would be accepted.
  expect plans.parse(field) fails :stray_prefix
}

test "a field keeps a prefix's brackets when the number has no pattern" {
  field = world().format_partial("+44 (0)800 1111", anywhere).text
  expect world().parse(field) == Number("44", "8001111")
  expect field == "+44 (0)8001111"
}

// Only its shorter numbers have their first digit in brackets.
const short_bracketed = plan_nine([plain("(x) xxx"), plain("xxx xxx")], domestic: "8")

test "a field doesn't make a prefix of a digit that a shorter pattern brackets" {
  plans = Plans([short_bracketed])
  expect field_after(plans, "+9812", anywhere) == "+9 8 12"
  expect field_after(plans, "+9712", anywhere) == "+9 (7) 12"
  field = field_after(plans, "+9812345", anywhere)
  expect field == "+9 812 345"
  expect plans.parse(field) == Number("9", "812345")
}

test "adding to a formatted number doesn't make a prefix of a digit that its pattern bracketed" {
  plans = Plans([short_bracketed])
  (added, digits) = each(
    ("45", "812345"),
    // These match only without the 8, and are just how someone would write them with a prefix.
    ("4", "1234"),
    ("456", "123456"),
  )

  field = plans.format_partial(plans.format(Number("9", "8123"), anywhere) + added, anywhere).text
  expect plans.parse(field).digits == digits
}

test "a bracketed digit still counts when an edit leaves the number with no pattern" {
  plans = Plans([short_bracketed])
  edited = plans.format(Number("9", "8123"), anywhere) + "4567"
  expect plans.parse(plans.format_partial(edited, anywhere).text) fails :too_many_digits

  var plan = short_bracketed
  plan.patterns.push(plain("7xxx xxxx"))
  longer = Plans([plan])
  expect longer.parse(longer.format_partial(edited, anywhere).text).digits == "81234567"
}
