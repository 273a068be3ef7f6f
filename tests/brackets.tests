// Round brackets around a prefix or a note, of either width.

import dialing { Number, Pattern, Plan, Plans }
import ../samples { anywhere, at, plan_nine, varied_world }

test "a prefix in full-width brackets is dropped" {
  text = each("+81（0）3 1234 5678", "+81 (0）3 1234 5678", "＋８１（０）３－１２３４－５６７８")
  expect varied_world().parse(text) == Number("81", "312345678")
  expect varied_world().format_partial(text, anywhere).text == "+81 (0)312345678"
  expect varied_world().parse("+44（0）800 1111") == Number("44", "8001111")
}

test "a note may be in full-width brackets, and a field leaves it as it is" {
  note = each("（GBのみ）", " (GBのみ）", "（nur GB)")
  expect varied_world().parse("0800 123 4567{note}") == Number("44", "8001234567")
  expect varied_world().format_partial("0800 123 4567{note}", at("GB")).text
    == "0800 123 4567{note}"
}

test "a pattern's full-width brackets don't make a digit a prefix" {
  plans = Plans([plan_nine([Pattern { digits: "（x）xxx" }])])
  expect plans.format(Number("9", "0123"), anywhere) == "+9 （0）123"
  expect plans.parse(each("+9 （0）123", "+9 (0)123")) == Number("9", "0123")
  expect plans.format_partial("+90123", anywhere).text == "+9 0 123"
}

test "a label's bracket doesn't make a prefix of a number that its pattern leaves open" {
  pattern = Pattern { digits: each("(x?) ?", "（x?）?") }
  neighbor = Plan { country_code: "8", regions: ["XX"], extension_label: each(" (p) ", "（内線）") }
  plans = Plans([plan_nine([pattern]), neighbor])
  number = Number("9", "0", "7")
  expect plans.parse(plans.format(number, at("XX"))) == number
}
