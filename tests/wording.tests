// Notes in the reader's language.

import dialing { Pattern, Plan, PlanError, Plans }
import ../samples { service }

fn worded_world(german: Str = "nur %") -> Plans {
  Plans([
    Plan {
      country_code: "1",
      regions: ["US", "CA"],
      exit_prefix: "011",
      domestic_prefix: "1",
      patterns: [service("911", ["US", "CA"])],
    },
    Plan {
      country_code: "44",
      regions: ["GB"],
      exit_prefix: "00",
      domestic_prefix: "0",
      patterns: [Pattern { digits: "800 xxx xxxx", only_in: ["GB"] }],
    },
    Plan {
      country_code: "49",
      regions: ["DE"],
      exit_prefix: "00",
      domestic_prefix: "0",
      extension_label: " Durchwahl ",
      note_wording: german,
      patterns: [Pattern { digits: "30 xxxxx???" }, service("116 xxx", ["DE"])],
    },
    Plan {
      country_code: "7",
      regions: ["RU", "KZ"],
      exit_prefix: "810",
      domestic_prefix: "8",
      note_wording: "только %",
      patterns: [Pattern { digits: "800 xxx-xx-xx", national: "8 xxx xxx-xx-xx", only_in: ["RU"] }],
    },
    Plan {
      country_code: "81",
      regions: ["JP"],
      exit_prefix: "010",
      domestic_prefix: "0",
      note_wording: "%のみ",
    },
    Plan {
      country_code: "61",
      regions: ["AU"],
      exit_prefix: "0011",
      domestic_prefix: "0",
      patterns: [Pattern { digits: "2 xxxx xxxx" }, service("000", ["AU"])],
    },
  ])
}

test "a wording needs exactly one %, a letter and no digit" {
  wording: Text =
    each("", "nur", "% oder %", "%", "% !", "nur % 24h", "nur % ٢", "nur %%", "nur ％")
  expect worded_world(wording) fails PlanError {
    country_code: "49",
    problem: :bad_note_wording(wording),
  }

  expect worded_world(each("nur %", "%のみ", "فقط %", "x%", "唯一 %")) succeeds
}

test "the error quotes the wording" {
  error = PlanError { country_code: "49", problem: :bad_note_wording("% !") }
  expect "{error}"
    == `the plan for "49" is wrong: its note wording "% !" needs exactly one %, a letter and no digit`
}
