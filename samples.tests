// Plans and places that the tests share.

import json
import ./dialing { Location, Pattern, Plan, Plans }

pub const anywhere = Location {}
pub const london = Location { region: "GB", area_code: "20" }
pub const berlin = Location { region: "DE", area_code: "30" }
pub const montana = Location { region: "US", area_code: "406" }

pub fn at(region: Str) -> Location { Location { region } }

// Each country's code, regions and prefixes. A world adds the patterns and words that it needs.
const america = country("1", ["US", "CA"], exit: "011", domestic: "1")
const australia = country("61", ["AU"], exit: "0011", domestic: "0")
const britain = country("44", ["GB"], exit: "00", domestic: "0")
const france = country("33", ["FR"], exit: "00", domestic: "0")
const germany = country("49", ["DE"], exit: "00", domestic: "0")
const hungary = country("36", ["HU"], exit: "00", domestic: "06")
pub const japan = country("81", ["JP"], exit: "010", domestic: "0")
const russia = country("7", ["RU", "KZ"], exit: "810", domestic: "8")

fn country(country_code: Str, regions: [Text], exit: Str, domestic: Str) -> Plan {
  Plan { country_code, regions, exit_prefix: exit, domestic_prefix: domestic }
}

// A made-up plan with two regions.
pub fn plan_nine(patterns: [Pattern], exit: Str = "", domestic: Str = "0") -> Plan {
  Plan { ..country("9", ["ZZ", "YY"], exit, domestic), patterns }
}

pub fn plain(digits: Str) -> Pattern { Pattern { digits } }

pub fn limited(digits: Str, only_in: [Text]) -> Pattern { Pattern { digits, only_in } }

pub fn service(digits: Str, only_in: [Text]) -> Pattern {
  Pattern { digits, only_in, service: true }
}

const british_freephone = limited("800 xxx xxxx", ["GB"])

const russian_freephone = Pattern {
  ..limited("800 xxx-xx-xx", ["RU"]),
  national: "8 xxx xxx-xx-xx",
}

// Its service number starts like its domestic prefix.
const australia_with_000 = Plan {
  ..australia,
  patterns: [plain("2 xxxx xxxx"), service("000", ["AU"])],
}

const demo_json: [u8] = embed "demo/plans.json"

fn demo_plans() -> List<Plan> {
  json.decode_strict<List<Plan>>(demo_json) catch e { panic("{e}") }
}

pub fn demo_plan(code: Str) -> Plan {
  demo_plans().first_where(plan => plan.country_code == code) else panic("the demo has no {code}")
}

// The demo's plans, and any others. Each takes the place of the demo's plan for its country code.
pub fn demo_world(others: [Plan] = []) -> Plans {
  kept = demo_plans().filter(plan => others.all(other => other.country_code != plan.country_code))
  Plans(kept + others) catch e { panic("{e}") }
}

// The demo's plans, and a made-up one that keeps its prefix abroad and has no exit prefix.
pub fn world() -> Plans {
  demo_world([
    Plan {
      country_code: "999",
      regions: ["ZZ"],
      domestic_prefix: "06",
      keeps_prefix_abroad: true,
      patterns: [Pattern { digits: "1–xxx", national: "06–x–xxx" }],
    },
  ])
}

// Plans with limited numbers and service numbers. Any `added` patterns join the plan for 44.
pub fn limited_world(added: [Pattern] = []) -> Plans {
  american: List<Pattern> = [
    Pattern { digits: "[2-9]xx-xxx-xxxx", national: "(xxx) xxx-xxxx" },
    Pattern { digits: "888-xxx-xxxx", national: "1-xxx-xxx-xxxx", only_in: ["US"] },
    plain("888-777-xxxx"),
    service("911", ["US", "CA"]),
  ]

  british: List<Pattern> = [
    plain("11x xxx xxxx"),
    british_freephone,
    limited("0x xxx", ["GB"]),
    service("116 xxx", ["GB"]),
  ]
  german: List<Pattern> = [
    Pattern { digits: "30 xxxxx???", local: "xxxxx???" },
    service("116 xxx", ["DE"]),
  ]

  Plans([
    Plan { ..america, patterns: american },
    Plan { ..britain, patterns: british + added },
    Plan { ..germany, extension_label: " Durchwahl ", patterns: german },
    australia_with_000,
  ])
}

// Plans with varied prefixes and wordings, two of which have no patterns. Any `added` patterns join
// the plan for 1.
pub fn varied_world(added: [Pattern] = [], german_label: Str = " ext. ") -> Plans {
  american: List<Pattern> = [plain("[2-9]xx xxx xxxx")]

  Plans([
    Plan { ..america, patterns: american + added },
    Plan { ..britain, patterns: [plain("2x xxxx xxxx"), british_freephone] },
    Plan {
      ..germany,
      extension_label: german_label,
      note_wording: "nur %",
      patterns: [plain("30 xxxxx???")],
    },
    Plan { ..russia, patterns: [plain("[3-9]xx xxx-xx-xx"), russian_freephone] },
    Plan { ..japan, note_wording: "%のみ" },
    hungary,
  ])
}

// Plans whose readers get notes in four wordings.
pub fn worded_world(german_wording: Str = "nur %") -> Plans {
  Plans([
    Plan { ..america, patterns: [service("911", ["US", "CA"])] },
    Plan { ..britain, patterns: [british_freephone] },
    Plan {
      ..germany,
      extension_label: " Durchwahl ",
      note_wording: german_wording,
      patterns: [plain("30 xxxxx???"), service("116 xxx", ["DE"])],
    },
    Plan { ..russia, note_wording: "только %", patterns: [russian_freephone] },
    Plan { ..japan, note_wording: "%のみ" },
    australia_with_000,
  ])
}

// Plans that leave out many real numbers.
pub fn sparse_world() -> Plans {
  Plans([
    Plan { ..america, patterns: [plain("[2-9]xx xxx xxxx")] },
    Plan { ..britain, patterns: [plain("2x xxxx xxxx")] },
    Plan { ..russia, patterns: [plain("812 xxx-xx-xx"), plain("9xx xxx-xx-xx")] },
    Plan { ..germany, patterns: [plain("30 xxxxx???")] },
    france,
  ])
}

// Returns what a field holds once all the keys have been typed.
pub fn field_after(plans: Plans, keys: Str, reader: Location) -> Text {
  var field = ""
  for key in keys.chars { field = plans.format_partial("{field}{key}", reader).text }
  field
}

// Returns what a field shows for a text. A bar marks the cursor, in the text and in the result.
pub fn moved(plans: Plans, typed: Str, reader: Location) -> Text {
  partial = plans.format_partial(typed.replace("|", ""), reader, cursor: typed.find('|'))
  "{partial.text[..partial.cursor]}|{partial.text[partial.cursor..]}"
}
