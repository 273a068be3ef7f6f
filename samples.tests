// Plans and places that the tests share.

import json
import ./dialing { Location, Pattern, Plan, Plans }

pub const anywhere = Location {}
pub const london = Location { region: "GB", area_code: "20" }
pub const berlin = Location { region: "DE", area_code: "30" }
pub const montana = Location { region: "US", area_code: "406" }

pub fn at(region: Str) -> Location { Location { region } }

const demo_json: [u8] = embed "demo/plans.json"

fn demo_plans() -> List<Plan> {
  json.decode_strict<List<Plan>>(demo_json) catch e { panic("{e}") }
}

pub fn demo_plan(code: Str) -> Plan {
  demo_plans().first_where(plan => plan.country_code == code) else panic("the demo has no {code}")
}

// The demo's plans, and any others. Each takes the place of the demo's plan for its country code.
pub fn demo_world(others: [Plan] = []) -> Plans {
  kept = demo_plans().filter(plan => others.all(other => other.country_code != plan.country_code))
  Plans(kept + others) catch e { panic("{e}") }
}

// The demo's plans, and a made-up one that keeps its prefix abroad and has no exit prefix.
pub fn world() -> Plans {
  demo_world([
    Plan {
      country_code: "999",
      regions: ["ZZ"],
      domestic_prefix: "06",
      keeps_prefix_abroad: true,
      patterns: [Pattern { digits: "1–xxx", national: "06–x–xxx" }],
    },
  ])
}

pub const japan = Plan {
  country_code: "81",
  regions: ["JP"],
  exit_prefix: "010",
  domestic_prefix: "0",
}

pub fn service(digits: Str, only_in: [Text]) -> Pattern {
  Pattern { digits, only_in, service: true }
}

// Plans with limited numbers and service numbers. Any `added` patterns join the plan for 44.
pub fn limited_world(added: [Pattern] = []) -> Plans {
  british: List<Pattern> = [
    Pattern { digits: "11x xxx xxxx" },
    Pattern { digits: "800 xxx xxxx", only_in: ["GB"] },
    Pattern { digits: "0x xxx", only_in: ["GB"] },
    service("116 xxx", ["GB"]),
  ]

  Plans([
    Plan {
      country_code: "1",
      regions: ["US", "CA"],
      exit_prefix: "011",
      domestic_prefix: "1",
      patterns: [
        Pattern { digits: "[2-9]xx-xxx-xxxx", national: "(xxx) xxx-xxxx" },
        Pattern { digits: "888-xxx-xxxx", national: "1-xxx-xxx-xxxx", only_in: ["US"] },
        Pattern { digits: "888-777-xxxx" },
        service("911", ["US", "CA"]),
      ],
    },
    Plan {
      country_code: "44",
      regions: ["GB"],
      exit_prefix: "00",
      domestic_prefix: "0",
      patterns: british + added,
    },
    Plan {
      country_code: "49",
      regions: ["DE"],
      exit_prefix: "00",
      domestic_prefix: "0",
      extension_label: " Durchwahl ",
      patterns: [Pattern { digits: "30 xxxxx???", local: "xxxxx???" }, service("116 xxx", ["DE"])],
    },
    Plan {
      country_code: "61",
      regions: ["AU"],
      exit_prefix: "0011",
      domestic_prefix: "0",
      patterns: [Pattern { digits: "2 xxxx xxxx" }, service("000", ["AU"])],
    },
  ])
}

// Plans with varied prefixes and wordings, two of which have no patterns. Any `added` patterns join
// the plan for 1.
pub fn varied_world(added: [Pattern] = [], german_label: Str = " ext. ") -> Plans {
  american: List<Pattern> = [Pattern { digits: "[2-9]xx xxx xxxx" }]

  Plans([
    Plan {
      country_code: "1",
      regions: ["US", "CA"],
      exit_prefix: "011",
      domestic_prefix: "1",
      patterns: american + added,
    },
    Plan {
      country_code: "44",
      regions: ["GB"],
      exit_prefix: "00",
      domestic_prefix: "0",
      patterns: [
        Pattern { digits: "2x xxxx xxxx" },
        Pattern { digits: "800 xxx xxxx", only_in: ["GB"] },
      ],
    },
    Plan {
      country_code: "49",
      regions: ["DE"],
      exit_prefix: "00",
      domestic_prefix: "0",
      extension_label: german_label,
      note_wording: "nur %",
      patterns: [Pattern { digits: "30 xxxxx???" }],
    },
    Plan {
      country_code: "7",
      regions: ["RU", "KZ"],
      exit_prefix: "810",
      domestic_prefix: "8",
      patterns: [
        Pattern { digits: "[3-9]xx xxx-xx-xx" },
        Pattern { digits: "800 xxx-xx-xx", national: "8 xxx xxx-xx-xx", only_in: ["RU"] },
      ],
    },
    Plan {
      country_code: "81",
      regions: ["JP"],
      exit_prefix: "010",
      domestic_prefix: "0",
      note_wording: "%のみ",
    },
    Plan { country_code: "36", regions: ["HU"], exit_prefix: "00", domestic_prefix: "06" },
  ])
}

// A made-up plan with two regions and no exit prefix.
pub fn plan_nine(patterns: [Pattern]) -> Plan {
  Plan { country_code: "9", regions: ["ZZ", "YY"], domestic_prefix: "0", patterns }
}

// Returns what a field holds once all the keys have been typed.
pub fn field_after(plans: Plans, keys: Str, reader: Location) -> Text {
  var field = ""
  for key in keys.chars { field = plans.format_partial("{field}{key}", reader).text }
  field
}

// Returns what a field shows for a text. A bar marks the cursor, in the text and in the result.
pub fn moved(plans: Plans, typed: Str, reader: Location) -> Text {
  partial = plans.format_partial(typed.replace("|", ""), reader, cursor: typed.find('|'))
  "{partial.text[..partial.cursor]}|{partial.text[partial.cursor..]}"
}
