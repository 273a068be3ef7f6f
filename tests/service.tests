// Numbers that are dialed exactly as they stand.

import dialing { Pattern, PlanError, PlanProblem, Plans }
import ../samples { limited_world, plan_nine, service }

test "a service pattern needs regions, and has no other form" {
  expect limited_world([service("999", [])]) fails PlanError {
    country_code: "44",
    problem: :service_lacks_regions("999"),
  }

  plain = service("999", ["GB"])
  pattern = each(Pattern { ..plain, national: "xxx" }, Pattern { ..plain, local: "xx" })
  expect limited_world([pattern]) fails PlanError { problem: :service_has_form("999"), .. }
}

test "a service pattern can't start with the whole of an exit prefix" {
  expect limited_world([service("0xx", ["GB"])]) fails PlanError {
    problem: :service_starts_like_exit("0xx"),
    ..,
  }

  expect limited_world([service(each("00", "0?", "xxx"), ["GB"])]) fails PlanError {
    problem: :service_starts_like_exit(_),
    ..,
  }

  expect limited_world([service(each("0", "01x", "100"), ["GB"])]) succeeds
  expect Plans([plan_nine([service("xxx", ["ZZ"])])]) succeeds
}

test "a refusal's message names the region or the pattern" {
  problem: PlanProblem = each(
    :unlisted_region("826"),
    :bad_region("826"),
    :service_lacks_regions("826"),
    :service_has_form("826"),
    :service_starts_like_exit("826"),
  )

  error = PlanError { country_code: "44", problem }
  expect "{error}".contains(`"826"`)
}
