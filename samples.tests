// Plans and places that the tests share.

import json
import ./dialing { Location, Pattern, Plan, Plans }

pub const anywhere = Location {}
pub const london = Location { region: "GB", area_code: "20" }
pub const montana = Location { region: "US", area_code: "406" }

pub fn at(region: Str) -> Location { Location { region } }

// The demo's plans, and a made-up one that keeps its prefix abroad and has no exit prefix.
pub fn world() -> Plans {
  var plans = json.decode_strict<List<Plan>>(demo_plans) catch e { panic("{e}") }
  plans.push(Plan {
    country_code: "999",
    regions: ["ZZ"],
    domestic_prefix: "06",
    keeps_prefix_abroad: true,
    patterns: [Pattern { digits: "1–xxx", national: "06–x–xxx" }],
  })

  Plans(plans) catch e { panic("{e}") }
}

const demo_plans: [u8] = embed "demo/plans.json"

// Returns what a field holds once all the keys have been typed.
pub fn field_after(plans: Plans, keys: Str, reader: Location) -> Text {
  var field = ""
  for key in keys.chars { field = plans.format_partial("{field}{key}", reader).text }
  field
}
