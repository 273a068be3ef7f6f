// How a field groups what's typed, and where it puts the cursor.

import dialing { Location, Number, Pattern, Plans }
import sim
import tasks
import ../samples {
  anywhere, at, demo_world, field_after, london, montana, moved, plain, plan_nine, world,
}

fn shown(typed: Str, reader: Location) -> Text { world().format_partial(typed, reader).text }

// Returns what a field shows after each key, joined by bars.
fn steps(keys: Str, reader: Location) -> Text {
  counts = List.filled_by(keys.char_count(), i => i + 1)
  counts.map(count => field_after(world(), keys.first_chars(count), reader)).join("|")
}

test "a number is grouped as it's typed" {
  expect steps("0207946095", london)
    == "0|02|020|020 7|020 79|020 794|020 7946|020 7946 0|020 7946 09|020 7946 095"
  expect steps("4065550", at("US")) == "(4|(40|(406|(406) 5|(406) 55|(406) 555|(406) 555-0"
  expect steps("+44207", anywhere) == "+|+4|+44|+44 2|+44 20|+44 20 7"
  expect steps("0113319", montana) == "0|01|011|011 3|011 33|011 33 1|011 33 1 9"
}

test "a number is local until it's too long" {
  expect shown("5550123", montana) == "555-0123"
  expect shown("5552123", montana) == "555-2123"
  expect shown("406-55501", montana) == "(406) 555-01"
}

test "the domestic prefix is neither added nor dropped" {
  expect shown("207946", at("GB")) == "20 7946"
  expect shown("1406555", montana) == "1 (406) 555"
  expect shown("1800555", montana) == "1-800-555"
  expect shown("88121", at("RU")) == "8 (812) 1"
  expect shown("8121", at("RU")) == "812 1"
  expect shown("+440207", anywhere) == "+44 0 20 7"
  expect shown("+44(0)207", anywhere) == "+44 (0)20 7"
  expect shown("+9990612", anywhere) == "+999 061–2"
}

test "digits that can't come to match are ungrouped" {
  expect shown("020 7946 09581", london) == "020794609581"
  expect shown("+44 9 9 9", london) == "+44 999"
  expect shown("+81 3 12", london) == "+81312"
  expect shown("020 7946", anywhere) == "0207946"
}

test "a whole number beats one that's unfinished" {
  patterns: List<Pattern> = [
    Pattern { digits: "2 xx-xx", local: "xx-xx" },
    Pattern { digits: "1xx", national: "xxx" },
  ]

  plans = Plans([plan_nine(patterns)])
  expect plans.format_partial("112", Location { region: "ZZ", area_code: "2" }).text == "112"
}

test "a number isn't whole if it lacks a prefix that it needs" {
  patterns: List<Pattern> = [Pattern { digits: "2 xx-xx", local: "xx-xx" }, plain("1xx")]
  plans = Plans([plan_nine(patterns)])
  expect plans.format_partial("112", Location { region: "ZZ", area_code: "2" }).text == "11-2"
}

test "what follows the number is left as it was typed" {
  expect shown("02079460958 ext. 12", london) == "020 7946 0958 ext. 12"
  expect shown("02079460958 ex", london) == "020 7946 0958 ex"
  expect shown("1800-FLOWERS", montana) == "1-800-FLOWERS"
  expect shown("*31# 0207946", london) == "*31# 0207946"
}

test "a pattern's separators never trail, so a backspace doesn't stick at them" {
  expect shown("(406) ", at("US")) == "(406"
  expect shown(each("", "(", " - "), at("US")) == ""
}

test "each digit's position is reported" {
  partial = world().format_partial("٤٠٦５5x1", at("US"))
  expect partial.text == "(406) 55x1" and partial.positions == [1, 2, 3, 6, 7, 9]
}

fn moved_in_us(typed: Str) -> Text { moved(world(), typed, at("US")) }

test "the cursor follows its digit" {
  expect moved_in_us("(4065|") == "(406) 5|"
  expect moved_in_us("(406) 75|55-012") == "(406) 75|5-5012"
  expect moved_in_us("(4096|) 555") == "(409) 6|55-5"
  expect moved_in_us("|406") == "|(406"
  expect moved_in_us("４０|６") == "(40|6"
  expect moved_in_us("+9990612|3") == "+999 061–2|3"
}

test "the cursor can move through separators, and a backspace steps over one" {
  expect moved_in_us("(406) |555") == "(406) |555"
  expect moved_in_us("(406)|555") == "(406)| 555"
  expect moved_in_us("(406) |") == "(406|"
}

test "the cursor isn't left inside a character" {
  // An em dash and the plan's en dash differ only in their last byte.
  expect moved_in_us(each("+999 061—|23", "+999 061-|23")) == "+999 061|–23"
}

test "the cursor keeps its side of a plus, and its place in an extension's label" {
  expect moved_in_us(each("+|", " +|", "＋ |")) == "+|"
  expect moved_in_us("+|x44") == "+|x44"
  expect moved_in_us("|+44") == "|+44"
  expect moved_in_us("(+|44") == "+|44"
  expect moved_in_us("4065 ex|t. 1") == "(406) 5 ex|t. 1"
}

expect world().format_partial("4065 ex", at("US")).cursor == "(406) 5 ex".size
expect world().format_partial("４０", at("US"), cursor: 4).cursor == 2

test "the cursor may be at the end of the text, but past it a field panics" {
  plans = demo_world()
  expect moved(plans, "4065|", at("US")) == "(406) 5|"

  sim.allow_panics(1)
  expect tasks.isolated(
    () => plans.format_partial("4065", at("US"), cursor: 5)
  ) fails tasks.StopReport { reason: :panic, .. }
}

test "a number that's typed as it's shown ends up the same, and reads back" {
  number = each(
    Number("1", "4065550123"),
    Number("1", "8005550123"),
    Number("44", "2079460958"),
    Number("49", "30123456"),
    Number("39", "0612345678"),
    Number("7", "8121234567"),
    Number("999", "1234"),
  )

  reader = each(anywhere, london, montana, at("IT"), at("RU"), at("ZZ"), at("DE"))
  text = world().format(number, reader)
  expect field_after(world(), text, reader) == text
  expect world().parse(text, reader) == number
}

test "any text can be formatted, and doing it again changes no digit's value" (typed: Text) {
  once = world().format_partial(typed, london)
  twice = world().format_partial(once.text, london)
  expect once.positions.map(i => once.text[i]) == twice.positions.map(i => twice.text[i])
}

test "what a field shows as unfinished isn't read as a whole number" {
  field = field_after(world(), each("8916123456", "8432123456"), at("RU"))
  expect field.starts_with("8 (")
  expect world().parse(field, at("RU")) fails :unrecognized
}
