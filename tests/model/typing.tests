// What a field keeps, on generated plans.

import dialing { Location, Number }
import ../../samples { field_after }
import ./answers { Outcome, digits_of, outcome }
import ./inputs { Key, Pause, Sample, Shape, Stroke, Width, spelled }
import ./model

test "typing keeps every digit, and the cursor between the same two" (
  sample: Sample,
  strokes: List<Stroke>,
  has_plus: Bool,
) {
  plans = sample.plans()
  home = Location { region: "ZZ", area_code: "1" }
  start = if has_plus { "+" } else { "" }
  typed = start + strokes.map(stroke => stroke.typed).join("")
  digits = strokes.map(stroke => stroke.digit).join("")
  for count in 0..=strokes.size {
    cursor = start.size + strokes[..count].sum(stroke => stroke.typed.size)
    partial = plans.format_partial(typed, home, cursor)
    expect digits_of(partial.text) == digits.bytes
    expect partial.positions.map(at => partial.text[at]) == digits.bytes
    expect digits_of(partial.text[..partial.cursor]).size
      == strokes[..count].sum(stroke => stroke.digit.size)
  }
}

test "the cursor stays at the end of a field, and Backspace there empties it" (
  sample: Sample,
  strokes: List<Stroke>,
) {
  plans = sample.plans()
  home = Location { region: "ZZ", area_code: "1" }
  for start in ["", "+9", "+9({sample.domestic.digits}"] {
    typed = start + strokes.map(stroke => stroke.typed).join("")
    var field = plans.format_partial(typed, home)

    // A digit may take a press for itself, and one for each bracket beside it.
    for _ in 0..3 * typed.char_count() {
      expect field.cursor == field.text.size
      var shorter = field.text[..]
      if shorter.next_back() is none { break }
      field = plans.format_partial(shorter, home)
    }

    expect field.text == ""
  }
}

test "a field keeps each form's extension apart" (sample: Sample, keys: [Key; 6], area: Key) {
  plans = sample.plans()
  for size in 1..=6 {
    number = Number("9", spelled(keys[..size]), extension: "01")
    for (region, label) in [("ZZ", sample.label), ("YY", sample.neighbor.label)] {
      reader = Location { region, area_code: area.digit }
      alone = plans.format_partial(plans.format(Number("9", number.digits), reader), reader)
      whole = plans.format_partial(plans.format(number, reader), reader)
      note = if region == "YY" {
        model.note(sample, number.digits, sample.neighbor.phrase)
      } else {
        ""
      }

      expect whole.text == "{try alone.text.strip_suffix(note)}{label.written}01{note}"
    }
  }
}

test "a field never changes which number follows a country code" (sample: Sample, keys: [Key; 7]) {
  plans = sample.plans()
  away = Location { region: "YY" }
  for start in ["+9", "+9{sample.domestic.digits}", "{sample.neighbor.exit.leaving()}9"] {
    var typed = copy start, field = plans.format_partial(start, away).text
    for key in keys {
      typed.add(key.digit)
      field = plans.format_partial(field + key.digit, away).text
      pasted = plans.format_partial(typed, away).text
      expect outcome(plans, field, away) == outcome(plans, typed, away)
      expect outcome(plans, pasted, away) == outcome(plans, typed, away)
    }
  }
}

test "a field never changes what a prefix's brackets mean" (sample: Sample, keys: [Key; 7]) {
  plans = sample.plans()
  away = Location { region: "YY" }
  for start in ["+", sample.neighbor.exit.leaving()] {
    for size in 1..=7 {
      typed = "{start}9 ({sample.domestic.digits}){spelled(keys[..size])}"
      pasted = plans.format_partial(typed, away).text
      expect outcome(plans, pasted, away) == outcome(plans, typed, away)
    }
  }
}

test "if no pattern has brackets, a bracketed prefix is never saved, typed or pasted" (
  drawn: Sample,
  keys: [Key; 5],
  widths: [Width; 2],
  pauses: [Pause?; 4],
) {
  if drawn.domestic == :absent { return }
  shapes = drawn.shapes.map(shape => Shape { ..shape, brackets_area: false })
  sample = Sample { ..drawn, shapes }
  plans = sample.plans()
  away = Location { region: "YY" }
  [a, b, c, d] = pauses.map(pause => pause?.written else "") else panic("there are four")
  prefix = "{a}{widths[0].open}{b}{sample.domestic.digits}{c}{widths[1].close}{d}"
  for start in ["+", sample.neighbor.exit.leaving()] {
    for size in 0..=5 {
      digits = spelled(keys[..size])
      expected: Outcome = if model.refusal(sample, digits) is some(error) {
        :refused(error)
      } else {
        :accepted(Number("9", digits))
      }

      text = "{start}9{prefix}{digits}"
      for field in [plans.format_partial(text, away).text, field_after(plans, text, away)] {
        expect outcome(plans, field, away) == expected
      }
    }
  }
}

test "a formatted number can be edited into any that matches" (sample: Sample, keys: [Key; 5]) {
  plans = sample.plans()
  for start in ["", sample.domestic.digits] {
    digits = start + spelled(keys)
    for size in 3..=5 {
      if model.winner(sample, digits[..size]) is none { continue }
      for old_size in 3..size {
        // A service number is never written after its country code.
        if model.is_service_number(sample, digits[..old_size]) { continue }
        edited = "+{model.abroad(sample, digits[..old_size])}{digits[old_size..size]}"
        field = plans.format_partial(edited, Location {}).text
        expect plans.parse(field) == Number("9", digits[..size])
      }
    }
  }
}
