// Reading an extension, and telling a long one from a second number.

import dialing { Number, NumberError, Plan, Plans }
import ../samples { anywhere, at, demo_world, montana, plan_nine, varied_world, world }

test "an extension follows a label" {
  label = each("x", " Ext. ", ", ext. ", ";ext=", " #", " Poste ", " Extension ", ",")
  expect world().parse("555-0123{label}007", montana) == Number("1", "4065550123", "007")
}

test "the common labels need no plan of their own" {
  plans = Plans([Plan { ..plan_nine([], domestic: ""), extension_label: " int " }])
  label = each("x", " EXT. ", ", ext ", ";ext=", " extension ", "#", ",")
  expect plans.parse("+9 123{label}45") == Number("9", "123", "45")
}

expect world().parse("555-0123 x12 34", montana).extension == "1234"

test "a plan's label is read back even if it has a full-width plus" {
  plans = Plans([Plan { ..plan_nine([], domestic: ""), extension_label: " ＋" }])
  expect plans.parse("+9 123 ＋45") == Number("9", "123", "45")
}

test "a label that's only like a common one is refused" {
  expect demo_world().parse("+44 20 7946 0958{each(", x12", " ext: 12")}") fails :not_digits
}

test "other text is refused, so that no digit is dropped or joined to the number" {
  text = each(
    "1-800-FLOWERS",
    "555-0123 or 24",
    "555-0123 x",
    "555-0123 x1 x2",
    "x12",
    "555-0123 x12/34",
    "555-0123 x1a",
  )
  expect world().parse(text, montana) fails :not_digits
}

test "an extension may come before a note" {
  plans = demo_world()
  expect plans.parse("020 7946 0958 (ext. 12)（gb only）.") == Number("44", "2079460958", "12")
  expect plans.parse("020 7946 0958, 123456(GB only)") == Number("44", "2079460958", "123456")
  expect plans.parse("020 7946 0958, 1234567（gb only）") fails :second_number
}

test "a second number isn't saved as an extension" {
  text = each(
    "020 7946 0958, 020 7946 0959",
    "02079460958,02079460959",
    "020 7946 0958, 1234567",
    "020 7946 0958 - (,) 1234567",
    "+44 20 7946 0958 x12\n020 7946 0959",
    "0800 123 4567, 020 7946 0959 (GB only)",
  )

  expect varied_world().parse(text, at("GB")) fails :second_number
}

expect "{NumberError.second_number}" == "give one number only"

test "any other refusal comes before that of a second number" {
  plans = varied_world()
  expect plans.parse("020 7946 095, 020 7946 0959", at("GB")) fails :unrecognized
  expect plans.parse("020 7946 0958, 020 7946 0959") fails :no_country_code
  expect plans.parse("020 7946 0958, 020-7946-0959", at("GB")) fails :not_digits
  expect plans.parse("+44 0800 1111, 020 7946 0959") fails :stray_prefix
  expect plans.parse("+81 (0), 020 7946 0959") fails :no_digits
}

test "an extension is read if it's short, or is one run after a clear label" {
  (ending, extension) = each(
    (", 123456", "123456"),
    (" x12 34 56", "123456"),
    (" x1234567", "1234567"),
    (", ext. 1234567", "1234567"),
    (" (x 1234567) ", "1234567"),
  )

  expect varied_world().parse("020 7946 0958{ending}", at("GB"))
    == Number("44", "2079460958", extension)
}

test "a comma is a clear label if a plan has it" {
  plans = varied_world(german_label: ", ")
  number = Number("44", "8001234567", "1234567")
  text = plans.format(number, at("DE"))
  expect text == "0800 123 4567, 1234567 (nur GB)"
  expect plans.parse(text, each(anywhere, at("DE"), at("GB"))) == number
  expect plans.parse("+44 800 123 4567 -,1234567") == number
  expect plans.parse("+44 800 123 4567, 123 4567") fails :second_number
}

test "a short or unbroken second number passes as an extension" {
  (ending, extension) = each((", 116 123", "116123"), (" x02079460959", "02079460959"))
  expect demo_world().parse("+44 20 7946 0958{ending}") == Number("44", "2079460958", extension)
}
