// Round brackets around a prefix or a note, of either width.

import dialing { Number, Pattern, Plan, Plans }
import ../samples {
  anywhere, at, demo_plan, demo_world, field_after, japan, moved, plan_nine, varied_world,
}

test "a prefix in full-width brackets is dropped" {
  text = each("+81（0）3 1234 5678", "+81 (0）3 1234 5678", "＋８１（０）３－１２３４－５６７８")
  expect varied_world().parse(text) == Number("81", "312345678")
  expect varied_world().format_partial(text, anywhere).text == "+81 (0)312345678"
  expect varied_world().parse("+44（0）800 1111") == Number("44", "8001111")
}

test "a note may be in full-width brackets, and a field leaves it as it is" {
  note = each("（GBのみ）", " (GBのみ）", "（nur GB)")
  expect varied_world().parse("0800 123 4567{note}") == Number("44", "8001234567")
  expect varied_world().format_partial("0800 123 4567{note}", at("GB")).text
    == "0800 123 4567{note}"
}

test "a wording's own brackets may be in either width" {
  plan = plan_nine([Pattern { digits: "2 xxx", only_in: ["ZZ"] }])
  plans = Plans([Plan { ..plan, note_wording: each("% (free)", "% （free）") }])
  expect plans.parse(each("02123 (ZZ (free))", "02123（ZZ （free））", "02123（ZZ (free）)"))
    == Number("9", "2123")
}

test "a pattern's full-width brackets don't make a digit a prefix" {
  plans = Plans([plan_nine([Pattern { digits: "（x）xxx" }])])
  expect plans.format(Number("9", "0123"), anywhere) == "+9 （0）123"
  expect plans.parse(each("+9 （0）123", "+9 (0)123")) == Number("9", "0123")
  expect plans.format_partial("+90123", anywhere).text == "+9 0 123"
}

test "a label's bracket doesn't make a prefix of a number that its pattern leaves open" {
  pattern = Pattern { digits: each("(x?) ?", "（x?）?") }
  neighbor = Plan { country_code: "8", regions: ["XX"], extension_label: each(" (p) ", "（内線）") }
  plans = Plans([plan_nine([pattern]), neighbor])
  number = Number("9", "0", "7")
  expect plans.parse(plans.format(number, at("XX"))) == number
}

test "a prefix keeps its brackets when it's typed key by key" {
  (keys, reader, field, number) = each(
    ("+81 (0)3 1234 5678", anywhere, "+81 (0)312345678", Number("81", "312345678")),
    ("+81（0）3 1234 5678", anywhere, "+81 (0)312345678", Number("81", "312345678")),
    ("+36 (06)1 234 5678", anywhere, "+36 (06)12345678", Number("36", "12345678")),
    ("+36 ( 0-6 ) (1) 234 5678", anywhere, "+36 (06)12345678", Number("36", "12345678")),
    ("011 49 (0)89 123456", at("US"), "011 49 (0)89123456", Number("49", "89123456")),
    ("+7 (8) 916 123 45 67", anywhere, "+7 (8)916 123-45-67", Number("7", "9161234567")),
  )

  expect field_after(varied_world(), keys, reader) == field
  expect varied_world().parse(field, reader) == number
}

test "a note keeps its brackets when it's typed key by key" {
  note = each("(GB only)", "（GBのみ）")
  field = field_after(varied_world(), "0800 123 4567 {note}", at("US"))
  expect field == "08001234567{note}"
  expect varied_world().parse(field, at("US")) == Number("44", "8001234567")
}

test "other brackets and separators still go" {
  (keys, field) = each(
    ("+7 (812) 123-45-67", "+7 812 123-45-67"),
    ("+44 (020) 7946 0958", "+44 0 20 7946 0958"),
    ("+44 20 -", "+44 20"),
    ("+44 (20)", "+44 20"),
    ("+44 20 - ( )", "+44 20("),
    ("+44 0)", "+44 0"),
    ("+36 (0)", "+36 (0"),
    ("+81（ ", "+81 ("),
    ("+81 (0） -", "+81 (0)"),
    ("+(", "+"),
  )

  expect field_after(varied_world(), keys, anywhere) == field
  expect varied_world().format_partial(keys, anywhere).text == field
}

test "each Backspace leaves a prefix's brackets shorter" {
  var field = "+81 (0)3", seen = List<Text>()
  for _ in 0..7 {
    field = varied_world().format_partial(field.first_bytes(field.size - 1), anywhere).text
    seen.push(field)
  }

  expect seen == ["+81 (0)", "+81 (0", "+81 (", "+81", "+8", "+", ""]
}

test "the cursor keeps its side of a bracket at the end" {
  (typed, shown) = each(
    ("+81（|", "+81 (|"),
    ("+81|(", "+81| ("),
    ("+81 (0）|", "+81 (0)|"),
    ("+81 (0)|(", "+81 (0)|("),
    ("+44 20 (| ", "+44 20(|"),
    ("+44 20 |(", "+44 20|("),
    ("(|+", "|+"),
  )

  expect moved(varied_world(), typed, anywhere) == shown
}

test "a field keeps a prefix's brackets only after the reader's own exit prefix, whatever the note" {
  plans = demo_world([japan])
  text = "00 81 (0)3 1234 5678 (GB only)"
  expect plans.parse(text, at("US")) == Number("81", "312345678")
  expect plans.format_partial(text, at("GB")).text == "00 81 (0)312345678 (GB only)"
  expect plans.format_partial(text, at("US")).text == "00810312345678 (GB only)"
}

test "in the middle of a number, a field keeps a prefix's brackets only as a pair" {
  (typed, shown) = each(
    ("+81 (|312345678", "+81 |312345678"),
    ("+81 0)|312345678", "+81 0|312345678"),
    ("+81 (0)|312345678", "+81 (0)|312345678"),
  )

  expect moved(demo_world([japan]), typed, anywhere) == shown
}

test "a number that ends inside its pattern's bracket leaves it open, and reads back" {
  plans =
    demo_world([Plan { ..demo_plan("49"), patterns: [Pattern { digits: "30 xxxxx (??) ??" }] }])
  number = Number("49", "301234567")
  expect plans.format(number, anywhere) == "+49 30 12345 (67"
  expect plans.parse("+49 30 12345 (67") == number
}
