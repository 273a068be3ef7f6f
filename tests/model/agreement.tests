// Compares the package with the model, on generated plans.

import dialing { Location, Number }
import ../../samples { field_after }
import ./answers { Outcome, digits_of, outcome }
import ./inputs { Key, Neighbor, Pause, Sample, Shape, Stroke, Width, in_widths, spelled }
import ./model

test "formatting agrees with the model" (sample: Sample, keys: [Key; 6], area: Key) {
  plans = sample.plans()
  home = Location { region: "ZZ", area_code: area.digit }
  for size in 1..=6 {
    digits = spelled(keys[..size])
    number = Number("9", digits)
    expect plans.format(number, Location {}) == model.away(sample, "+", digits)
    expect plans.format(number, home) == model.at_home(sample, digits, area.digit)
    expect plans.format(number, Location { ..home, region: "XX" })
      == if model.note(sample, digits) == " (ZZ only)" {
        model.away(sample, "+", digits, phrase: sample.phrase)
      } else {
        model.at_home(sample, digits, area.digit)
      }
  }
}

test "each reader gets their own exit prefix and label" (
  sample: Sample,
  keys: [Key; 6],
  area: Key,
) {
  plans = sample.plans()
  home = Location { region: "ZZ", area_code: area.digit }
  away = Location { region: "YY", area_code: area.digit }
  Neighbor { exit, label, phrase, .. } = sample.neighbor
  start = exit.leaving()
  for size in 1..=6 {
    digits = spelled(keys[..size])
    number = Number("9", digits, extension: "07")
    expect plans.format(number, home)
      == "{model.at_home(sample, digits, area.digit)}{sample.label.written}07"
    expect plans.format(number, Location {}) == model.away(sample, "+", digits, " ext. 07")
    expect plans.format(number, away)
      == model.away(sample, start, digits, "{label.written}07", phrase)
    expect plans.format(number, Location { ..away, prefers_plus: true })
      == model.away(sample, "+", digits, "{label.written}07", phrase)

    // These codes have no plan, though each starts like one that does.
    for code in ["8", "91", "811"] {
      expect plans.format(Number(code, digits), away) == "{start}{code} {digits}"
      expect plans.form(Number(code, digits), home) == :international
    }
  }
}

test "a field keeps each form's extension apart" (sample: Sample, keys: [Key; 6], area: Key) {
  plans = sample.plans()
  for size in 1..=6 {
    number = Number("9", spelled(keys[..size]), extension: "01")
    for (region, label) in [("ZZ", sample.label), ("YY", sample.neighbor.label)] {
      reader = Location { region, area_code: area.digit }
      alone = plans.format_partial(plans.format(Number("9", number.digits), reader), reader)
      whole = plans.format_partial(plans.format(number, reader), reader)
      note = if region == "YY" {
        model.note(sample, number.digits, sample.neighbor.phrase)
      } else {
        ""
      }

      expect whole.text == "{try alone.text.strip_suffix(note)}{label.written}01{note}"
    }
  }
}

test "a matching number's international form reads back" (sample: Sample, keys: [Key; 5]) {
  plans = sample.plans()
  for size in 3..=5 {
    number = Number("9", spelled(keys[..size]), extension: "7")
    if model.winner(sample, number.digits) is none { continue }
    text = "+{model.abroad(sample, number.digits)} ext. 7"
    expect plans.parse(text) == number
    expect plans.format_partial(text, Location {}).text == text
  }
}

test "a reader never dials two numbers the same way" (sample: Sample, keys: [Key; 5], area: Key) {
  plans = sample.plans()
  home = Location { region: "ZZ", area_code: area.digit }
  var owners = Map<List<u8>, Text>()
  for digits in sample.lookalikes(keys, area) {
    expect owners.put(digits_of(plans.format(Number("9", digits), home)), digits) is none
  }
}

test "a matching number reads back where it's shown" (sample: Sample, keys: [Key; 5], area: Key) {
  plans = sample.plans()
  for digits in sample.lookalikes(keys, area) {
    if model.winner(sample, digits) is none { continue }
    number = Number("9", digits, extension: "01")
    for region in ["ZZ", "YY"] {
      reader = Location { region, area_code: area.digit }
      text = plans.format(number, reader)
      expect plans.parse(text, reader) == number

      // A field doesn't act on a note, so it may regroup a restricted form.
      field = plans.format_partial(text, reader).text
      if plans.form(number, reader) == :restricted {
        expect plans.parse(field, reader) == number
      } else {
        expect field == text
      }
    }
  }
}

test "typing keeps every digit, and the cursor between the same two" (
  sample: Sample,
  strokes: List<Stroke>,
  has_plus: Bool,
) {
  plans = sample.plans()
  home = Location { region: "ZZ", area_code: "1" }
  start = if has_plus { "+" } else { "" }
  typed = start + strokes.map(stroke => stroke.typed).join("")
  digits = strokes.map(stroke => stroke.digit).join("")
  for count in 0..=strokes.size {
    cursor = start.size + strokes[..count].sum(stroke => stroke.typed.size)
    partial = plans.format_partial(typed, home, cursor)
    expect digits_of(partial.text) == digits.bytes
    expect partial.positions.map(at => partial.text[at]) == digits.bytes
    expect digits_of(partial.text[..partial.cursor]).size
      == strokes[..count].sum(stroke => stroke.digit.size)
  }
}

test "a field never changes which number follows a country code" (sample: Sample, keys: [Key; 7]) {
  plans = sample.plans()
  away = Location { region: "YY" }
  for start in ["+9", "+9{sample.domestic.digits}", "{sample.neighbor.exit.leaving()}9"] {
    var typed = copy start, field = plans.format_partial(start, away).text
    for key in keys {
      typed.add(key.digit)
      field = plans.format_partial(field + key.digit, away).text
      pasted = plans.format_partial(typed, away).text
      expect outcome(plans, field, away) == outcome(plans, typed, away)
      expect outcome(plans, pasted, away) == outcome(plans, typed, away)
    }
  }
}

test "a field never changes what a prefix's brackets mean" (sample: Sample, keys: [Key; 7]) {
  plans = sample.plans()
  away = Location { region: "YY" }
  for start in ["+", sample.neighbor.exit.leaving()] {
    for size in 1..=7 {
      typed = "{start}9 ({sample.domestic.digits}){spelled(keys[..size])}"
      pasted = plans.format_partial(typed, away).text
      expect outcome(plans, pasted, away) == outcome(plans, typed, away)
    }
  }
}

test "a formatted number can be edited into any that matches" (sample: Sample, keys: [Key; 5]) {
  plans = sample.plans()
  for start in ["", sample.domestic.digits] {
    digits = start + spelled(keys)
    for size in 3..=5 {
      if model.winner(sample, digits[..size]) is none { continue }
      for old_size in 3..size {
        // A service number is never written after its country code.
        if model.is_service_number(sample, digits[..old_size]) { continue }
        edited = "+{model.abroad(sample, digits[..old_size])}{digits[old_size..size]}"
        field = plans.format_partial(edited, Location {}).text
        expect plans.parse(field) == Number("9", digits[..size])
      }
    }
  }
}

test "a national form that's cut short never gains its prefix" (sample: Sample, keys: [Key; 5]) {
  plans = sample.plans()
  home = Location { region: "ZZ" }
  for size in 3..=5 {
    number = Number("9", spelled(keys[..size]))
    if not model.needs_prefix(sample, number.digits) or plans.form(number, home) != :national {
      continue
    }

    text = plans.format(number, home)
    for missing in 1..=size - 2 {
      :accepted(found) = outcome(plans, text[..text.size - missing], home) else continue

      // The same digits may be the right way to dial a number that has no prefix.
      expect found.digits == number.digits[..size - missing]
        or not model.needs_prefix(sample, found.digits)
    }
  }
}

test "reading after a country code agrees with the model" (sample: Sample, keys: [Key; 7]) {
  plans = sample.plans()
  prefix = sample.domestic.digits
  for (written, lead) in [("", ""), (prefix, prefix), ("({prefix})"[..], prefix)] {
    for size in 1..=7 {
      rest = spelled(keys[..size])
      digits = model.subscriber(sample, lead + rest, is_bracketed: written != lead)
      expected: Outcome = if model.refusal(sample, digits) is some(error) {
        :refused(error)
      } else {
        :accepted(Number("9", digits, extension: "01"))
      }

      for start in ["+", sample.neighbor.exit.leaving()] {
        text = "{start}9 {written}{rest} x01"
        expect outcome(plans, text, Location { region: "YY" }) == expected
      }
    }
  }
}

test "a restricted form reads back from anywhere" (sample: Sample, keys: [Key; 5], area: Key) {
  plans = sample.plans()
  places = ["", "ZZ", "XX", "YY"].map(region => Location { region, area_code: area.digit })
  for digits in sample.lookalikes(keys, area) {
    for number in [Number("9", digits), Number("9", digits, extension: "01")] {
      for reader in places {
        if plans.form(number, reader) != :restricted { continue }
        text = plans.format(number, reader)
        for writer in places { expect plans.parse(text, writer) == number }
      }
    }
  }
}

test "in its plan, a service number is read from its own digits and no others" (
  sample: Sample,
  keys: [Key; 5],
  area: Key,
) {
  plans = sample.plans()
  for digits in sample.lookalikes(keys, area) {
    for region in ["ZZ", "XX"] {
      writer = Location { region, area_code: area.digit }
      if model.is_service_number(sample, digits) {
        expect plans.parse(digits, writer) == Number("9", digits)
        expect plans.format_partial(digits, writer).text
          == model.at_home(sample, digits, area.digit)
      } else if outcome(plans, digits, writer) is :accepted(found) {
        expect not model.is_service_number(sample, found.digits)
      }
    }
  }
}

test "a matching number reads back, however long its extension is" (
  sample: Sample,
  keys: [Key; 3],
  extension: List<Key>,
) {
  if model.winner(sample, spelled(keys)) is none { return }
  plans = sample.plans()
  for start in ["", "123456"] {
    number = Number("9", spelled(keys), start + spelled(extension))
    for region in ["", "ZZ", "XX", "YY"] {
      reader = Location { region }
      expect plans.parse(plans.format(number, reader), reader) == number
    }
  }
}

test "digits after a label are an extension only if they don't look like a second number" (
  sample: Sample,
  keys: [Key; 4],
  after: [(Pause?, Key); 9],
) {
  plans = sample.plans()
  own = [sample.label, sample.neighbor.label]
  number = "+9 {spelled(keys)}"
  for label in [",", " - , ", ", ext. ", " x", "#", own[0].written, own[1].written] {
    is_clear = label.has('x') or not label.has(',') or own.has(:comma)
    for size in 1..=9 {
      digits = after[..size].map(((_, key)) => key.digit).join("")
      spaced = after[..size].map(((pause, key)) => "{pause?.written else ""}{key.digit}").join("")
      for written in [digits, spaced] {
        is_extension = size <= 6 or (is_clear and written.trim() == digits)
        expected: Outcome = match outcome(plans, number, Location {}) {
          :accepted(found) if is_extension => :accepted(Number("9", found.digits, digits))
          :accepted(_) => :refused(:second_number)
          :refused(error) => :refused(error)
        }

        expect outcome(plans, "{number}{label}{written}", Location {}) == expected
      }
    }
  }
}

test "a bracket's width never changes what's read, or how a field groups it" (
  sample: Sample,
  keys: [Key; 4],
  strokes: List<Stroke>,
  widths: [Width; 4],
) {
  plans = sample.plans()
  away = Location { region: "YY" }
  texts: List<Text> = [
    "+9 ({sample.domestic.digits}){spelled(keys)}",
    "+9{strokes.map(stroke => stroke.typed).join("")}",
    plans.format(Number("9", spelled(keys[..3]), "01"), away),
    "{sample.domestic.digits}{spelled(keys)}({sample.phrase.wording.replace("%", "zz")})",
  ]

  for text in texts {
    (plain, mixed) = (in_widths(text, [:ascii]), in_widths(text, widths))
    expect outcome(plans, mixed, away) == outcome(plans, plain, away)
    expect in_widths(plans.format_partial(mixed, away).text, [:ascii])
      == in_widths(plans.format_partial(plain, away).text, [:ascii])
  }
}

test "if no pattern has brackets, a bracketed prefix is never saved, typed or pasted" (
  drawn: Sample,
  keys: [Key; 5],
  widths: [Width; 2],
  pauses: [Pause?; 4],
) {
  if drawn.domestic == :absent { return }
  shapes = drawn.shapes.map(shape => Shape { ..shape, brackets_area: false })
  sample = Sample { ..drawn, shapes }
  plans = sample.plans()
  away = Location { region: "YY" }
  [a, b, c, d] = pauses.map(pause => pause?.written else "") else panic("there are four")
  prefix = "{a}{widths[0].open}{b}{sample.domestic.digits}{c}{widths[1].close}{d}"
  for start in ["+", sample.neighbor.exit.leaving()] {
    for size in 0..=5 {
      digits = spelled(keys[..size])
      expected: Outcome = if model.refusal(sample, digits) is some(error) {
        :refused(error)
      } else {
        :accepted(Number("9", digits))
      }

      text = "{start}9{prefix}{digits}"
      for field in [plans.format_partial(text, away).text, field_after(plans, text, away)] {
        expect outcome(plans, field, away) == expected
      }
    }
  }
}

test "a matching number reads back when it's typed as it's shown" (
  sample: Sample,
  keys: [Key; 5],
  area: Key,
) {
  plans = sample.plans()
  for digits in sample.lookalikes(keys, area) {
    if model.winner(sample, digits) is none { continue }
    number = Number("9", digits)
    for region in ["ZZ", "YY"] {
      reader = Location { region, area_code: area.digit }
      expect plans.parse(field_after(plans, plans.format(number, reader), reader), reader) == number
    }
  }
}

test "the cursor stays at the end of a field, and Backspace there empties it" (
  sample: Sample,
  strokes: List<Stroke>,
) {
  plans = sample.plans()
  home = Location { region: "ZZ", area_code: "1" }
  for start in ["", "+9", "+9({sample.domestic.digits}"] {
    typed = start + strokes.map(stroke => stroke.typed).join("")
    var field = plans.format_partial(typed, home)

    // A digit may take a press for itself, and one for each bracket beside it.
    for _ in 0..3 * typed.char_count() {
      expect field.cursor == field.text.size
      var shorter = field.text[..]
      if shorter.next_back() is none { break }
      field = plans.format_partial(shorter, home)
    }

    expect field.text == ""
  }
}

test "with a note and no country code, only the digits decide what's read" (
  sample: Sample,
  keys: [Key; 5],
  area: Key,
  pauses: [Pause?; 8],
) {
  plans = sample.plans()
  away = Location { region: "YY" }
  for digits in sample.lookalikes(keys, area) {
    if model.starts(digits, sample.exit) { continue }
    var grouped = ""
    for at, digit in digits.char_list() { grouped.add("{pauses[at]?.written else ""}{digit}") }

    for text in ["{digits} (ZZ only)", "{grouped} (ZZ only)"] {
      for written in [
        copy text,
        plans.format_partial(text, away).text,
        field_after(plans, text, away),
      ] {
        expect outcome(plans, written, away) == model.noted(sample, digits)
      }
    }
  }
}
