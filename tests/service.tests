// Numbers that are dialed exactly as they stand.

import dialing { Location, Number, Pattern, Plan, PlanError, PlanProblem, Plans }
import ../samples { anywhere, at, berlin, field_after, limited_world, plan_nine, service }

test "a service pattern needs regions, and has no other form" {
  expect limited_world([service("999", [])]) fails PlanError {
    country_code: "44",
    problem: :service_lacks_regions("999"),
  }

  plain = service("999", ["GB"])
  pattern = each(Pattern { ..plain, national: "xxx" }, Pattern { ..plain, local: "xx" })
  expect limited_world([pattern]) fails PlanError { problem: :service_has_form("999"), .. }
}

test "a service pattern can't start with the whole of an exit prefix" {
  expect limited_world([service("0xx", ["GB"])]) fails PlanError {
    problem: :service_starts_like_exit("0xx"),
    ..,
  }

  expect limited_world([service(each("00", "0?", "xxx"), ["GB"])]) fails PlanError {
    problem: :service_starts_like_exit(_),
    ..,
  }

  expect limited_world([service(each("0", "01x", "100"), ["GB"])]) succeeds
  expect Plans([plan_nine([service("xxx", ["ZZ"])])]) succeeds
}

test "a refusal's message names the region or the pattern" {
  problem: PlanProblem = each(
    :unlisted_region("826"),
    :bad_region("826"),
    :service_lacks_regions("826"),
    :service_has_form("826"),
    :service_starts_like_exit("826"),
  )

  error = PlanError { country_code: "44", problem }
  expect "{error}".contains(`"826"`)
}

test "in its regions, a service number is its own digits" {
  (number, reader, text) = each(
    (Number("1", "911"), at("US"), "911"),
    (Number("1", "911"), Location { region: "CA", prefers_plus: true }, "911"),
    (Number("61", "000"), at("AU"), "000"),
    (Number("49", "116117"), berlin, "116 117"),
    (Number("49", "116117", "12"), berlin, "116 117 Durchwahl 12"),
  )

  expect limited_world().format(number, reader) == text
  expect limited_world().form(number, reader) == :national
}

test "a service number has no prefix even if its plan keeps one abroad" {
  plans = Plans([Plan { ..plan_nine([service("1-12", ["ZZ"])]), keeps_prefix_abroad: true }])
  expect plans.format(Number("9", "112"), at("ZZ")) == "1-12"
}

test "a local form gives way to a service number" {
  expect limited_world().format(Number("49", "30116117"), berlin) == "030 116117"
  expect limited_world().format(Number("49", "30216117"), berlin) == "216117"
}

test "a national form gives way to a service number, throughout the plan" {
  plans = Plans([plan_nine([Pattern { digits: "1x" }, service("012", ["ZZ"])])])
  expect plans.format(Number("9", "012"), at("ZZ")) == "012"
  expect plans.format(Number("9", "12"), at(each("ZZ", "YY"))) == "+9 12"
  expect limited_world().format(Number("61", "00"), at("AU")) == "0011 61 00"
}

test "nothing gives way to a service number after a prefix" {
  plans = Plans([plan_nine([Pattern { digits: "0xxx", national: "xxxx" }, service("112", ["ZZ"])])])
  expect plans.format(Number("9", "0112"), at("ZZ")) == "0112"
}

test "only the most specific pattern makes a service number" {
  plans = Plans([plan_nine([service("1xx", ["ZZ"]), Pattern { digits: "12x" }])])
  expect plans.format(Number("9", "112"), at("ZZ")) == "112"
  expect plans.format(Number("9", "123"), at("ZZ")) == "0123"
}

test "a service number is read ahead of a local or a prefixed one" {
  expect limited_world().parse("000", at("AU")) == Number("61", "000")
  expect limited_world().parse("116 117", at("GB")) == Number("44", "116117")
  expect limited_world().parse("116117", berlin) == Number("49", "116117")
  expect limited_world().parse("030 116117", berlin) == Number("49", "30116117")

  plans = Plans([plan_nine([Pattern { digits: "1-x" }, service("0 12", ["ZZ"])])])
  writer = at(each("ZZ", "YY"))
  expect plans.parse("012 x3", writer) == Number("9", "012", "3")
  expect plans.format_partial("012", writer).text == "0 12"
}

test "a prefix is never dropped to leave a service number" {
  expect limited_world().parse(each("0116 123", "0116123"), at("GB")) fails :unrecognized
  expect limited_world().parse("1 911", at("US")) fails :unrecognized

  // That holds even if a wider pattern matches too.
  plans = Plans([plan_nine([Pattern { digits: "1xx" }, service("112", ["ZZ"])])])
  expect plans.parse("0112", at(each("ZZ", "YY"))) fails :unrecognized
}

expect limited_world().parse("911") fails :no_country_code

test "a field groups a service number by its pattern, but not after a prefix" {
  (keys, reader, text) = each(
    ("116117", berlin, "116 117"),
    ("1161178", berlin, "1161178"),
    ("0116123", at("GB"), "0116 123"),
    ("0116117", berlin, "0116117"),
    ("01161", berlin, "01161"),
    ("1161", at("DE"), "116 1"),
  )

  expect limited_world().format_partial(keys, reader).text == text
  expect field_after(limited_world(), keys, reader) == text
}

test "a service pattern that starts like the area code doesn't ungroup a local number" {
  plans = limited_world([Pattern { digits: "116 xxx xxxx", local: "xx xxxxx" }])
  expect plans.format_partial("496", Location { region: "GB", area_code: "116" }).text == "49 6"
}

test "a stored form still reads back" {
  expect limited_world().parse("+1 911") == Number("1", "911")
  expect limited_world().parse("+44 800 123 4567") == Number("44", "8001234567")
  expect limited_world().parse("+61 000") == Number("61", "000")

  plans = Plans([Plan { ..plan_nine([service("012", ["ZZ"])]), keeps_prefix_abroad: true }])
  expect plans.parse("+9 0012") == Number("9", "012")
}

test "after a country code, a prefix is dropped from a service number as from any other" {
  expect limited_world().parse("+1 1 911") == Number("1", "911")
  expect limited_world().parse(each("+61 (0)000", "+61 0000")) == Number("61", "000")
}

test "a service pattern doesn't let another number keep a stray prefix" {
  expect limited_world().parse("+61 02 9876 5432") == Number("61", "298765432")
  expect limited_world().parse(each("+61 02 9876 543", "+61 00", "+61 (0)00")) fails :stray_prefix
  expect field_after(limited_world(), "+610298765432", anywhere) == "+61 0 2 9876 5432"
  expect field_after(limited_world(), "+61000", anywhere) == "+61 000"
}

test "a service pattern's brackets count only for a service number" {
  plans = Plans([plan_nine([Pattern { digits: "2 xxxx" }, service("(0)12", ["ZZ"])])])
  expect plans.parse("+9 (0)12") == Number("9", "012")
  expect plans.parse("+9 (0)345") == Number("9", "345")

  // These digits match with their first 0 too, but that pattern has no brackets.
  both = Plans([plan_nine([Pattern { digits: "0xx?" }, service("(0)00", ["ZZ"])])])
  expect both.parse("+9 (0)000") == Number("9", "000")
}
