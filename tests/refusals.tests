// What `parse` refuses after a country code, and the numbers with no pattern that it still accepts.

import dialing { Number, NumberError, Plans }
import ../samples { anywhere, at, field_after, plain, plan_nine, sparse_world, world }

test "an extension or a second number doesn't run into a whole number" {
  text = each("+1 406-555-0123-12", "+1 406 555 0123 / 0124")
  expect sparse_world().parse(text) fails :too_many_digits
  expect sparse_world().parse("00 1 406-555-0123-12", at("GB")) fails :too_many_digits
}

test "a field shows too many digits, and its text is refused" {
  field = sparse_world().format_partial("+1 406-555-0123-12", anywhere).text
  expect field == "+1 406555012312"
  expect sparse_world().parse(field) fails :too_many_digits
}

test "an extension and a dropped prefix don't count toward a number's length" {
  expect sparse_world().parse("+1 406 555 0123 x 0124") == Number("1", "4065550123", "0124")
  expect sparse_world().parse("+1 1 406 555 0123") == Number("1", "4065550123")
  expect sparse_world().parse("+44 020 7946 0958") == Number("44", "2079460958")
  expect sparse_world().parse("+44 (0)7700 900123") == Number("44", "7700900123")
  expect sparse_world().parse("+7 (8) 812 123 45 67") == Number("7", "8121234567")
}

test "a number may be as long as a pattern with its optional digits" {
  expect sparse_world().parse("+49 30 123456-12") == Number("49", "3012345612")
  expect sparse_world().parse("+49 89 12345678") == Number("49", "8912345678")
  expect sparse_world().parse("+49 30 123456-123") fails :too_many_digits
}

test "a stray domestic prefix doesn't become part of the number" {
  expect sparse_world().parse(each("+44 0800 1111", "+44 020 7946 095")) fails :stray_prefix
  expect sparse_world().parse("011 44 0800 1111", at("US")) fails :stray_prefix

  // This one is too long as well.
  expect sparse_world().parse("+44 07700 900123") fails :stray_prefix
}

test "a prefix that's typed in a field is refused unless it has brackets of its own" {
  expect sparse_world()
    .parse(field_after(sparse_world(), "+44 (0800) 1111", anywhere)) fails :stray_prefix
  expect sparse_world().parse(field_after(sparse_world(), "+44 (0)800 1111", anywhere))
    == Number("44", "8001111")
}

test "a number with no pattern is accepted if its prefix is bracketed or left out" {
  expect sparse_world().parse(each("+44 (0)800 1111", "+44 800 1111")) == Number("44", "8001111")
}

test "where a pattern starts like the prefix, only the length shows a stray one" {
  expect sparse_world().parse("+7 8 812 123 45 67") fails :too_many_digits
  expect sparse_world().parse("+7 843 212 34 56") == Number("7", "8432123456")
}

test "a second prefix is refused once the first is dropped" {
  expect world().parse(each("+44 (0)0800 1111", "+999 06 0655")) fails :stray_prefix
  expect world().parse("+999 0655") == Number("999", "55")
}

test "only the whole of a prefix is refused, and only if the plan has one" {
  plans = Plans([plan_nine([plain("1xx")], domestic: each("", "06"))])
  expect plans.parse("+9 012") == Number("9", "012")
}

test "a pattern has to allow the whole of a prefix" {
  plans = Plans([plan_nine([plain("0"), plain("07x")], domestic: "06")])
  expect plans.parse(each("+9 06", "+9 061")) fails :stray_prefix
}

test "a plan with no patterns takes any digits" {
  expect sparse_world().parse("+33 01 23 45 67 89 00") == Number("33", "012345678900")
}

test "digits that would be refused can still be made into a number, and shown" {
  expect sparse_world().format(Number("1", "406555012312"), anywhere) == "+1 406555012312"
  expect sparse_world().format(Number("44", "08001111"), anywhere) == "+44 08001111"
}

test "a refusal has a message for a form to show" {
  expect "{NumberError.too_many_digits}" == "the number has too many digits"
  expect "{NumberError.stray_prefix}" == "leave out the domestic prefix after the country code"
}
