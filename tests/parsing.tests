// Which number `parse` reads from a text.

import dialing { Location, Number, Pattern, Plan, Plans }
import ../samples { at, demo_world, london, montana, plain, plan_nine, world }

test "every form of a number reads as the same one" {
  text = each(
    "+442079460958",
    "00 44 20 7946 0958",
    "+44 (0)20 7946 0958",
    "+44 020 7946 0958",
    "(020) 7946-0958",
    "20 7946 0958",
    "7946 0958",
  )
  expect world().parse(text, london) == Number("44", "2079460958")
}

test "any separator may stand between digits" {
  separator = each(" \t\u{a0}-–‑−./·~()（）\u{200e}".char_list())
  text = "+44{separator}207946{separator}0958"
  expect world().parse(text) == Number("44", "2079460958")
  expect world().format_partial(text, london).text == "+44 20 7946 0958"
}

test "a subscriber's digit isn't taken for a prefix" {
  expect world().parse(each("8 843 212-34-56", "843 212-34-56"), at("RU")).digits == "8432123456"
  expect world().parse("+7 843 212-34-567") fails :too_many_digits
  expect world().parse("(+7 8) 43 212-34-56").digits == "8432123456"
  expect world().parse("+7 (8) 843 212-34-56").digits == "8432123456"
  expect world().parse("+39 (0)6 1234 5678").digits == "0612345678"
}

test "digits that could be two numbers are taken as prefixed, or else as local" {
  patterns: List<Pattern> = [
    Pattern { digits: "2 xxx", local: "xxx" },
    Pattern { digits: "[18]xx??", national: "xxx??" },
  ]

  plans = Plans([plan_nine(patterns, domestic: "8")])
  home = Location { region: "ZZ", area_code: "2" }
  expect plans.parse(each("82112", "112"), home).digits == "2112"
}

test "with an area code, whatever has a local number's length is taken as local" {
  expect demo_world().parse("(212) 555-0", montana) == Number("1", "4062125550")
}

test "an area code that isn't digits is ignored" {
  expect world().parse("406 555 0123", Location { ..montana, area_code: "n/a" }).digits
    == "4065550123"
}

expect world().parse(each("+999 061–234", "+999 1234")).digits == "1234"

test "a number that matches no pattern needs its country code" {
  expect world().parse(each("+44 800 1111", "+44 (0)800 1111")) == Number("44", "8001111")
  expect world().parse("+44 0800 1111") fails :stray_prefix
  expect world().parse("0800 1111", london) fails :unrecognized
  expect world()
    .parse("555-0123", Location { ..montana, area_code: each("", "212") }) fails :unrecognized
}

expect world().parse(each("", "+", "+44")) fails :no_digits
expect world().parse("020 7946 0958") fails :no_country_code
expect world().parse("+81 3 1234 5678") fails :unknown_country_code

test "any text is refused or read, and then keeps its country" (ending: Text) {
  number = world().parse("+44 {ending}") catch _ { return }
  expect number.country_code == "44"
}

test "a number that's a digit short isn't completed by its prefix" {
  // These would be +7 891 612-34-56 and +44 02 0794 6095.
  expect world().parse("8 (916) 123-45-6", at("RU")) fails :unrecognized

  patterns: List<Pattern> = [plain("xx xxxx xxxx")]
  plans = Plans([Plan { country_code: "44", regions: ["GB"], domestic_prefix: "0", patterns }])
  expect plans.parse("020 7946 095", at("GB")) fails :unrecognized
}

test "a prefix may be left out, unless the grouping says that it's there" {
  text = each("8432123456", "(843) 2123456", "843212-34-56", "8432123456 x1")
  expect world().parse(text, at("RU")).digits == "8432123456"
  expect world().parse(each("916 123-45-67", "91 61 23 45 67"), at("RU")).digits == "9161234567"
  expect world().parse(each("8 432123456", "8432 123456"), at("RU")) fails :unrecognized
}
