// A plain model of what's written and read for the numbers of a generated plan. It calls none of
// the code that it checks.

import dialing { Number, NumberError }
import ./answers { Outcome }
import ./inputs { Phrase, Prefix, Sample, Shape, dashes }

// Which pattern a number has.

pub fn winner(sample: Sample, digits: Str) -> Size? {
  var ranked = List<(Int, Int, Size)>()
  for index, shape in sample.shapes {
    places = [shape.area, shape.rest[0], shape.rest[1]]
    var count = if 3 <= digits.size <= 3 + shape.optional { 1 } else { continue }
    for at, place in places {
      count *= if place.allows.has(digits[at]) { place.allows.size } else { 0 }
    }

    if count > 0 { ranked.push((count, shape.optional, index)) }
  }

  (try ranked.min()).2
}

pub fn is_service_number(sample: Sample, digits: Str) -> Bool {
  winner(sample, digits) is some(index) and sample.is_service(sample.shapes[index])
}

pub fn needs_prefix(sample: Sample, digits: Str) -> Bool {
  winner(sample, digits) is some(index)
    and not sample.national_prefix(sample.shapes[index]).is_empty()
}

pub fn starts(digits: Str, prefix: Prefix) -> Bool {
  prefix != :absent and digits.starts_with(prefix.digits)
}

// What `format` writes.

pub fn abroad(sample: Sample, digits: Str) -> Text {
  prefix = if sample.keeps_prefix { sample.domestic.digits } else { "" }
  index = winner(sample, digits) else return "9 {prefix}{digits}"
  "9 {prefix}{sample.shapes[index].first_group(digits[..1])}{dashes(index)}{digits[1..]}"
}

pub fn at_home(sample: Sample, digits: Str, area_code: Str, prefers_plus: Bool = false) -> Text {
  var prefix: Text = sample.domestic.digits, national = "{prefix}{digits}"
  if winner(sample, digits) is some(index) {
    (area, rest) = (digits[..1], digits[1..])
    if is_service_number(sample, digits) {
      return "{sample.shapes[index].first_group(area)}{dashes(index)}{rest}"
    }

    is_mistaken = starts(rest, sample.domestic)
      or starts(rest, sample.exit)
      or is_taken(sample, rest, digits, area_code)
    if sample.shapes[index].has_local and area == area_code and not is_mistaken {
      return "{rest[..1]}.{rest[1..]}"
    }

    prefix = sample.national_prefix(sample.shapes[index])
    national = "({prefix}{area}){dashes(index)}{rest}"
  }

  is_unsafe =
    starts(prefix + digits, sample.exit) or is_taken(sample, prefix + digits, digits, area_code)
  start: Text = if prefers_plus { "+" } else { sample.exit.leaving() }
  if is_unsafe { start + abroad(sample, digits) } else { national }
}

// Whether some other number that has a pattern can be dialed this way.
fn is_taken(sample: Sample, dialed: Str, digits: Str, area_code: Str) -> Bool {
  if dialed != digits
      and winner(sample, dialed) is some(index)
      and sample.national_prefix(sample.shapes[index]) == "" {
    return true
  }

  is_prefixed = starts(dialed, sample.domestic)
  other: Text = if is_prefixed { dialed[sample.domestic.digits.size..] } else { area_code + dialed }
  if is_service_number(sample, other) { return false }
  other != digits
    and winner(sample, other) is some(index)
    and (is_prefixed or (sample.shapes[index].has_local and area_code != ""))
}

// What a reader outside the plan sees, if their calls abroad have this start.
pub fn away(
  sample: Sample,
  start: Str,
  digits: Str,
  extension: Str = "",
  phrase: Phrase = :usual,
) -> Text {
  ending = note(sample, digits, phrase)
  number = if ending.is_empty() {
    start + abroad(sample, digits)
  } else {
    at_home(sample, digits, "", prefers_plus: true)
  }

  number + extension + ending
}

// The note for a reader outside the plan, which is empty unless the number is limited.
pub fn note(sample: Sample, digits: Str, phrase: Phrase = :usual) -> Text {
  index = winner(sample, digits) else return ""
  limit = sample.limit(sample.shapes[index]) else return ""
  " ({phrase.wording.replace("%", limit.regions)})"
}

// What `parse` reads.

// The subscriber's own digits, out of those that follow the country code.
pub fn subscriber(sample: Sample, dialed: Str, is_bracketed: Bool) -> Text {
  if not starts(dialed, sample.domestic) { return dialed }
  rest = dialed[sample.domestic.digits.size..]
  if sample.keeps_prefix { return rest }

  rivals = prefix_rivals(sample, dialed)
  is_rest_better = winner(sample, rest) is not none and winner(sample, dialed) is none
  is_dropped = if is_bracketed {
    is_rest_better
      or sample.domestic.digits.size > 1
      or not rivals.any(shape => shape.brackets_area)
  } else {
    is_rest_better and rivals.is_empty()
  }

  if is_dropped { rest } else { dialed }
}

// The patterns that can start like the domestic prefix, of those that count for these digits.
fn prefix_rivals(sample: Sample, digits: Str) -> List<Shape> {
  sample.shapes.filter(
    shape => shape.can_start(sample.domestic)
      and (is_service_number(sample, digits) or not sample.is_service(shape))
  )
}

// Why a subscriber's digits are refused after the country code, if they are.
pub fn refusal(sample: Sample, digits: Str) -> NumberError? {
  if digits.is_empty() { return :no_digits }
  if sample.shapes.is_empty() or winner(sample, digits) is not none { return none }
  if starts(digits, sample.domestic) and prefix_rivals(sample, digits).is_empty() {
    return :stray_prefix
  }

  if sample.shapes.all(shape => digits.size > 3 + shape.optional) { return :too_many_digits }
  none
}

// What's read from digits that have a note and no country code.
pub fn noted(sample: Sample, dialed: Str) -> Outcome {
  if is_service_number(sample, dialed) { return :accepted(Number("9", dialed)) }
  if starts(dialed, sample.domestic) {
    rest = dialed[sample.domestic.digits.size..]
    if winner(sample, rest) is not none and not is_service_number(sample, rest) {
      return :accepted(Number("9", rest))
    }

    if needs_prefix(sample, dialed) { return :refused(:unrecognized) }
  }

  if winner(sample, dialed) is none {
    :refused(:unrecognized)
  } else {
    :accepted(Number("9", dialed))
  }
}
