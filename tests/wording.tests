// Which wordings a plan may have, and the notes that are written in them.

import dialing { Form, Number, Plan, PlanError, Plans }
import json
import ../samples { anywhere, at, field_after, service, worded_world }

test "a wording needs exactly one %, a letter and no digit" {
  wording: Text =
    each("", "nur", "% oder %", "%", "% !", "nur % 24h", "nur % ٢", "nur %%", "nur ％")
  expect worded_world(wording) fails PlanError {
    country_code: "49",
    problem: :bad_note_wording(wording),
  }

  expect worded_world(each("nur %", "%のみ", "فقط %", "x%", "唯一 %")) succeeds
}

test "the error quotes the wording" {
  error = PlanError { country_code: "49", problem: :bad_note_wording("% !") }
  expect "{error}"
    == `the plan for "49" is wrong: its note wording "% !" needs exactly one %, a letter and no digit`
}

test "a note is in the wording of the reader's plan" {
  freephone = Number("44", "8001234567")
  (number, reader, form, text) = each(
    (freephone, at("DE"), Form.restricted, "0800 123 4567 (nur GB)"),
    (
      Number("44", "8001234567", "12"),
      at("DE"),
      Form.restricted,
      "0800 123 4567 Durchwahl 12 (nur GB)",
    ),
    (freephone, at("JP"), Form.restricted, "0800 123 4567 (GBのみ)"),
    (Number("1", "911"), at("de"), Form.restricted, "911 (nur US, CA)"),
    (Number("1", "911"), at("GB"), Form.restricted, "911 (US, CA only)"),
    (Number("49", "116117"), at("US"), Form.restricted, "116 117 (DE only)"),
    (Number("49", "116117"), at("FR"), Form.restricted, "116 117 (DE only)"),
    (Number("49", "116117"), anywhere, Form.restricted, "116 117 (DE only)"),
    (Number("49", "116117"), at("DE"), Form.national, "116 117"),
    (Number("7", "8001234567"), at("KZ"), Form.restricted, "8 800 123-45-67 (только RU)"),
    (Number("7", "8001234567"), at("RU"), Form.national, "8 800 123-45-67"),
    (Number("49", "30123456"), at("JP"), Form.international, "010 49 30 123456"),
  )

  expect worded_world().format(number, reader) == text
  expect worded_world().form(number, reader) == form
}

test "any wording is written as it's supplied, and reads back, even from a field" {
  wording = each(
    " nur  % ",
    "nur (%)",
    "% (gratis)",
    "nur % :)",
    "nur % :(",
    "(% only",
    "a) (% only",
    "% only)",
    "nur, leider, %",
    "%, CA only",
    "nur%",
    "nur\n%.",
    "\u{200f}فقط %",
    "（%のみ＋）",
  )

  plans = worded_world(wording)
  number = Number("44", "8001234567", "12")
  text = plans.format(number, at("DE"))
  expect text == "0800 123 4567 Durchwahl 12 ({wording.replace("%", "GB")})"
  for writer in [anywhere, at("US"), at("DE")] {
    expect plans.parse(text, writer) == number
    expect plans.parse(plans.format_partial(text, writer).text, writer) == number
  }
}

test "a plan's JSON can have a wording" {
  (field, note) = each((`, "note_wording": "Nur in %!"`, "(Nur in GB!)"), ("", "(GB only)"))
  source = `[{"country_code": "49", "regions": ["DE"]`
    + field
    + `},`
    + `{"country_code": "44", "regions": ["GB"], "domestic_prefix": "0",`
    + `"patterns": [{"digits": "800 xxx xxxx", "only_in": ["GB"]}]}]`

  plans = Plans(json.decode_strict<List<Plan>>(source))
  expect plans.format(Number("44", "8001234567"), at("DE")) == "0800 123 4567 {note}"
}

// A plan whose 112 is limited to its one region.
fn emergency_plan(country_code: Str, region: Str, note_wording: Str = "% only") -> Plan {
  Plan { country_code, regions: [region], note_wording, patterns: [service("112", [region])] }
}

test "plans are refused if two of them would get the same note, in any order" {
  (first, second, note) = each(("A%", "%S", "(AUS)"), ("AU, %", "%, US", "(AU, US)"))
  var plans = [
    emergency_plan("1", "US"),
    emergency_plan("61", "AU"),
    emergency_plan("49", "DE", first),
    emergency_plan("33", "FR", second),
  ]

  plans.swap(each(0..4), each(0..4))
  last = plans[3].country_code
  expect Plans(plans) fails PlanError { country_code: last, problem: :clashing_note(note) }
}

test "a wording can clash with the default one" {
  expect Plans([
    emergency_plan("1", "US", "nur %"),
    emergency_plan("61", "AUS", "A% only"),
  ]) fails PlanError { country_code: "61", problem: :clashing_note("(AUS only)") }
}

test "notes that are only alike are allowed, and each reads back" {
  (american, australian) = each(
    // The notes are "(aUS)" and "(AUs)".
    ("%s", "a%"),
    // Nobody sees "(AUS)", since a reader gets no note for their own 112.
    ("A%", "%S"),
    // "(AUS)" is US, though it would be AU in the wording of the plan that has no readers.
    ("% only", "A%"),
  )

  plans = Plans([
    emergency_plan("1", "US", american),
    emergency_plan("61", "AU", australian),
    Plan { country_code: "800", regions: [], note_wording: "%S" },
  ])

  number = Number(each("1", "61"), "112")
  text = plans.format(number, at(if number.country_code == "1" { "AU" } else { "US" }))
  expect plans.parse(text, each(anywhere, at("US"), at("AU"))) == number
  expect plans.parse(field_after(plans, text, anywhere)) == number
  expect plans.parse(text.replace("112", "(112)")) == number
}

test "notes that differ only in the width of a wording's bracket aren't mixed up" {
  plans = Plans([emergency_plan("1", "US", "(%S"), emergency_plan("61", "AU", "（A%")])
  expect plans.parse("112(（AUS)") == Number("1", "112")
  expect plans.parse("112((AUS)") == Number("61", "112")
}

// What a wording could have that's likeliest to be mistaken for another part of a note.
table Piece | written: Str {
  a         | "A"
  b         | "B"
  small_a   | "a"
  comma     | ", "
  open      | "("
  close     | ")"
  only      | " only"
}

data Awkward { before: [Piece?; 2], after: [Piece?; 2] }

fn Awkward.wording(self) -> Text {
  wording =
    [@before, @after].map(side => side.map(piece => piece?.written else "").join("")).join("%")
  if wording.bytes.any(byte => byte.is_letter()) { wording } else { wording.replace("%", "%A") }
}

test "plans are refused just when two numbers would share a text, or else each reads back" (
  awkward: [Awkward; 5],
) {
  regions = ["A", "B", "AA", "AB", "BA"]
  supplied = List.filled_by(5, i => emergency_plan("{i}", regions[i], awkward[i].wording()))
  var shown = List<(Text, Number, Text)>()
  for own in supplied {
    number = Number(own.country_code, "112")
    shown.push(("", number, "112 ({own.regions[0]} only)"))
    for other in supplied {
      if other == own { continue }
      shown.push(
        (other.regions[0], number, "112 ({other.note_wording.replace("%", own.regions[0])})")
      )
    }
  }

  if shown.any(
    ((_, number, text)) => shown.any(((_, other, its)) => its == text and other != number)
  ) {
    expect Plans(supplied) fails PlanError { problem: :clashing_note(_), .. }
    return
  }

  plans = Plans(supplied)
  for (region, number, text) in shown {
    expect plans.format(number, at(region)) == text
    for writer in ["", "A", region] { expect plans.parse(text, at(writer)) == number }
    expect plans.parse(text.replace("112 (", "112（").trim_suffix(")") + "）") == number
    for grouped in ["112", "(112) ", "1 (12)-"] {
      expect plans.parse(text.replace("112 ", grouped)) == number
    }
  }
}
