// What `parse` reads and refuses, on generated plans.

import dialing { Location, Number }
import ../../samples { field_after }
import ./answers { Outcome, outcome }
import ./inputs { Key, Pause, Sample, Stroke, Width, in_widths, spelled }
import ./model

test "reading after a country code agrees with the model" (sample: Sample, keys: [Key; 7]) {
  plans = sample.plans()
  prefix = sample.domestic.digits
  for (written, lead) in [("", ""), (prefix, prefix), ("({prefix})"[..], prefix)] {
    for size in 1..=7 {
      rest = spelled(keys[..size])
      digits = model.subscriber(sample, lead + rest, is_bracketed: written != lead)
      expected: Outcome = if model.refusal(sample, digits) is some(error) {
        :refused(error)
      } else {
        :accepted(Number("9", digits, extension: "01"))
      }

      for start in ["+", sample.neighbor.exit.leaving()] {
        text = "{start}9 {written}{rest} x01"
        expect outcome(plans, text, Location { region: "YY" }) == expected
      }
    }
  }
}

test "with a note and no country code, only the digits decide what's read" (
  sample: Sample,
  keys: [Key; 5],
  area: Key,
  pauses: [Pause?; 8],
) {
  plans = sample.plans()
  away = Location { region: "YY" }
  for digits in sample.lookalikes(keys, area) {
    if model.starts(digits, sample.exit) { continue }
    var grouped = ""
    for at, digit in digits.char_list() { grouped.add("{pauses[at]?.written else ""}{digit}") }

    for text in ["{digits} (ZZ only)", "{grouped} (ZZ only)"] {
      for written in [
        copy text,
        plans.format_partial(text, away).text,
        field_after(plans, text, away),
      ] {
        expect outcome(plans, written, away) == model.noted(sample, digits)
      }
    }
  }
}

test "in its plan, a service number is read from its own digits and no others" (
  sample: Sample,
  keys: [Key; 5],
  area: Key,
) {
  plans = sample.plans()
  for digits in sample.lookalikes(keys, area) {
    for region in ["ZZ", "XX"] {
      writer = Location { region, area_code: area.digit }
      if model.is_service_number(sample, digits) {
        expect plans.parse(digits, writer) == Number("9", digits)
        expect plans.format_partial(digits, writer).text
          == model.at_home(sample, digits, area.digit)
      } else if outcome(plans, digits, writer) is :accepted(found) {
        expect not model.is_service_number(sample, found.digits)
      }
    }
  }
}

test "digits after a label are an extension only if they don't look like a second number" (
  sample: Sample,
  keys: [Key; 4],
  after: [(Pause?, Key); 9],
) {
  plans = sample.plans()
  own = [sample.label, sample.neighbor.label]
  number = "+9 {spelled(keys)}"
  for label in [",", " - , ", ", ext. ", " x", "#", own[0].written, own[1].written] {
    is_clear = label.has('x') or not label.has(',') or own.has(:comma)
    for size in 1..=9 {
      digits = after[..size].map(((_, key)) => key.digit).join("")
      spaced = after[..size].map(((pause, key)) => "{pause?.written else ""}{key.digit}").join("")
      for written in [digits, spaced] {
        is_extension = size <= 6 or (is_clear and written.trim() == digits)
        expected: Outcome = match outcome(plans, number, Location {}) {
          :accepted(found) if is_extension => :accepted(Number("9", found.digits, digits))
          :accepted(_) => :refused(:second_number)
          :refused(error) => :refused(error)
        }

        expect outcome(plans, "{number}{label}{written}", Location {}) == expected
      }
    }
  }
}

test "a national form that's cut short never gains its prefix" (sample: Sample, keys: [Key; 5]) {
  plans = sample.plans()
  home = Location { region: "ZZ" }
  for size in 3..=5 {
    number = Number("9", spelled(keys[..size]))
    if not model.needs_prefix(sample, number.digits) or plans.form(number, home) != :national {
      continue
    }

    text = plans.format(number, home)
    for missing in 1..=size - 2 {
      :accepted(found) = outcome(plans, text[..text.size - missing], home) else continue

      // The same digits may be the right way to dial a number that has no prefix.
      expect found.digits == number.digits[..size - missing]
        or not model.needs_prefix(sample, found.digits)
    }
  }
}

test "a bracket's width never changes what's read, or how a field groups it" (
  sample: Sample,
  keys: [Key; 4],
  strokes: List<Stroke>,
  widths: [Width; 4],
) {
  plans = sample.plans()
  away = Location { region: "YY" }
  texts: List<Text> = [
    "+9 ({sample.domestic.digits}){spelled(keys)}",
    "+9{strokes.map(stroke => stroke.typed).join("")}",
    plans.format(Number("9", spelled(keys[..3]), "01"), away),
    "{sample.domestic.digits}{spelled(keys)}({sample.phrase.wording.replace("%", "zz")})",
  ]

  for text in texts {
    (plain, mixed) = (in_widths(text, [:ascii]), in_widths(text, widths))
    expect outcome(plans, mixed, away) == outcome(plans, plain, away)
    expect in_widths(plans.format_partial(mixed, away).text, [:ascii])
      == in_widths(plans.format_partial(plain, away).text, [:ascii])
  }
}
