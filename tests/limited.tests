// Numbers that only some regions can dial.

import dialing { Form, Location, Number, Pattern, Plan, PlanError, Plans }
import json
import ../samples { anywhere, at, limited_world, plan_nine }

test "a number can only be limited to its plan's regions, in either case" {
  region: Text = each("US", "G", "GB ", "")
  expect limited_world([Pattern { digits: "900 xxx", only_in: ["GB", region] }]) fails PlanError {
    country_code: "44",
    problem: :unlisted_region(region),
  }

  expect limited_world([Pattern { digits: "900 xxx", only_in: ["gB"] }]) succeeds
}

test "a number can't be limited to a region with more than the letters A to Z" {
  region: Text = each("826", "GB-SCT", "G B", "A,B", "Éire")
  plan = plan_nine([Pattern { digits: "900 xxx", only_in: [region] }])
  expect Plans([Plan { ..plan, regions: [region] }]) fails PlanError {
    problem: :bad_region(region),
    ..,
  }
}

test "a limited number has a note everywhere but in its regions" {
  (code, digits, reader, form, text) = each(
    ("44", "8001234567", at("GB"), Form.national, "0800 123 4567"),
    ("44", "8001234567", at("US"), Form.restricted, "0800 123 4567 (GB only)"),
    ("44", "8001234567", at("JP"), Form.restricted, "0800 123 4567 (GB only)"),
    ("44", "8001234567", anywhere, Form.restricted, "0800 123 4567 (GB only)"),
    // At home, this one would start like the exit prefix.
    ("44", "01234", at("GB"), Form.international, "00 44 01 234"),
    ("44", "01234", at("US"), Form.restricted, "+44 01 234 (GB only)"),
    ("1", "8885550123", at("us"), Form.national, "1-888-555-0123"),
    ("1", "8885550123", at("CA"), Form.restricted, "1-888-555-0123 (US only)"),
    // This one's most specific pattern isn't limited.
    ("1", "8887770123", at("GB"), Form.international, "00 1 888-777-0123"),
    ("1", "911", at("GB"), Form.restricted, "911 (US, CA only)"),
  )

  expect limited_world().format(Number(code, digits), reader) == text
  expect limited_world().form(Number(code, digits), reader) == form
}

test "the note comes after an extension, which has the reader's label" {
  expect limited_world().format(Number("44", "8001234567", "12"), at("DE"))
    == "0800 123 4567 Durchwahl 12 (GB only)"
}

test "a note's regions are ordered and spelled as the pattern has them" {
  plans = Plans([plan_nine([Pattern { digits: "2 xxx", only_in: ["yy", "Zz"] }])])
  expect plans.format(Number("9", "2123"), anywhere) == "02 123 (yy, Zz only)"
  expect plans.format(Number("9", "2123"), at("YY")) == "02 123"
}

test "a limited number is local only in its regions" {
  plans = Plans([plan_nine([Pattern { digits: "2 xxx", local: "xxx", only_in: ["ZZ"] }])])
  (region, text) = each(("ZZ", "123"), ("YY", "02 123 (ZZ only)"))
  expect plans.format(Number("9", "2123"), Location { region, area_code: "2" }) == text
}

test "a plan's JSON can have limited numbers and service numbers" {
  source = `{"country_code": "9", "regions": ["ZZ", "YY"], "domestic_prefix": "0", "patterns": [`
    + `{"digits": "1xx", "only_in": ["ZZ"]},`
    + `{"digits": "112", "only_in": ["YY"], "service": true}]}`

  plans = Plans([json.decode_strict<Plan>(source)])
  expect plans.format(Number("9", "123"), anywhere) == "0123 (ZZ only)"
  expect plans.format(Number("9", "112"), anywhere) == "112 (YY only)"
}
