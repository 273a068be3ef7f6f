// Numbers that only some regions can dial.

import dialing { Pattern, Plan, PlanError, Plans }
import ../samples { limited_world, plan_nine }

test "a number can only be limited to its plan's regions, in either case" {
  region: Text = each("US", "G", "GB ", "")
  expect limited_world([Pattern { digits: "900 xxx", only_in: ["GB", region] }]) fails PlanError {
    country_code: "44",
    problem: :unlisted_region(region),
  }

  expect limited_world([Pattern { digits: "900 xxx", only_in: ["gB"] }]) succeeds
}

test "a number can't be limited to a region with more than the letters A to Z" {
  region: Text = each("826", "GB-SCT", "G B", "A,B", "Éire")
  plan = plan_nine([Pattern { digits: "900 xxx", only_in: [region] }])
  expect Plans([Plan { ..plan, regions: [region] }]) fails PlanError {
    problem: :bad_region(region),
    ..,
  }
}
