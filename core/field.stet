// Groups the digits in a field for `format_partial`, and keeps the brackets that `parse` will need.

import ./entry { Entry }
import ./forms { after_code, has_prefix }
import ./layout { Digits, Draft, Gap, unbracketed }
import ./reading { Call, Reading, Route, with_prefix }

// What a field writes on each side of a bracketed prefix, however it was typed.
const prefix_opening: Gap = " ("
const prefix_closing: Gap = ")"

// Groups digits that may be unfinished.
pub fn group(route: Route) -> Draft {
  claim every size: Size {
    if route.has_size(size) { result.digits.size == size }
  }

  match route {
    :known(call) => group_call(call)
    :unknown_code(draft) | :unknown_home(draft) => draft
  }
}

// Returns what a field keeps of the separators after the last digit: the brackets that a prefix or
// a note may turn out to need. It adds none, since they'd come back each time they were deleted.
pub fn ending(route: Route, entry: Entry) -> Gap {
  match route {
    :known(call) if call.brackets == :open and call.digits.is_empty() => prefix_opening
    :known(call) if call.brackets == :just_closed => prefix_closing + entry.last_openings()
    else => entry.last_openings()
  }
}

// Goes by a reading that could be dialed as it is, or else by the first that could come to match.
fn group_call(call: Call) -> Draft {
  if call.brackets is :open | :just_closed { return bracketed(call.start, call.digits, "") }

  first = call.readings.find_where(reading => reading.is_dialable(call.country)) else 0
  for reading in call.readings[first..] {
    if group_reading(reading, call) is some(draft) { return draft }
  }

  // Without its brackets, `parse` would take this prefix for part of the number.
  if call.brackets == :closed
      and with_prefix(:international, call.country, call.digits) is some(prefixed) {
    return bracketed(call.start, prefixed.prefix, prefixed.rest)
  }

  call.start.then(if call.start.digits.is_empty() { "" } else { " " }, call.digits)
}

// After a country code, brackets tell `parse` to drop a domestic prefix. So they're only written
// there if they were typed, or else a wrong guess at an unfinished number would lose a digit.
fn group_reading(reading: Reading, call: Call) -> Draft? {
  claim if result is some(draft) { draft.digits.size == call.start.digits.size + reading.size() }

  Call { country, start, brackets, .. } = call
  Reading { form, prefix, rest, area_code } = reading
  rule = try country.likeliest_rule(reading.subscriber(), reading.among())
  match form {
    :local => start.then("", rest, try rule.local_after(area_code))
    // A layout that has room for the prefix would put every other digit in the wrong place.
    :national if prefix.is_empty() and rule.shows_prefix() => start.then("", rest, rule.mask.layout)
    :national if prefix.is_empty() or rule.shows_prefix() =>
      start.then("", prefix + rest, rule.national)
    :national => start.then("", prefix).then(" ", rest, rule.national)
    :international if country.keeps_prefix_abroad =>
      after_code(start, prefix, rest, rule.mask.layout)
    :international if prefix.is_empty() => {
      starts_like_prefix = has_prefix(rest, country.domestic_prefix)
      if brackets == :closed or not starts_like_prefix {
        return start.then(" ", rest, rule.mask.layout)
      }

      start.then(" ", rest, unbracketed(rule.mask.layout, country.domestic_prefix.size))
    }
    // This prefix isn't dialed, but a digit that was typed has to stay, so it's set apart.
    :international if brackets == :closed => bracketed(start, prefix, rest, rule.mask.layout)
    :international => start.then(" ", prefix).then(" ", rest, rule.mask.layout)
  }
}

// Adds a prefix in brackets, and then the rest. If there's no rest, the bracket is left open.
fn bracketed(take start: Draft, prefix: Digits, rest: Digits, layout: [Gap] = []) -> Draft {
  opened = start.then(prefix_opening, prefix)
  if rest.is_empty() { opened } else { opened.then(prefix_closing, rest, layout) }
}
