// Chooses the subscriber's number for `parse`, among the ways to read a finished one.

import ./country { Country }
import ./forms { has_prefix }
import ./layout { Digits }
import ./number { Number, NumberError }
import ./reading { Call, Reading, call_at_home, prefix_rivals }

part proofs/at_home

// Returns the subscriber's own digits in a finished number. Returns none for one that was dialed at
// home and matches no pattern, since a guess at its prefix or its area code could change it.
// `first_break` is how many digits were written before the first separator.
pub fn choose_subscriber(call: Call, first_break: Size?, has_note: Bool) -> Digits? {
  chosen = call.readings.first_where(reading => reading.is_dialable(call.country))
    else call.readings.first_where(
      reading => only_lacks_prefix(reading, call.country, first_break, has_note)
    )
    else call.readings.first_where(reading => reading.form == :international)

  chosen?.subscriber()
}

// Whether this is a whole national number whose prefix was left out. One that starts like the
// prefix could as well have it and be unfinished, so its first group has to end where its pattern
// says. With a note, the grouping can't show that, since a field may have used another plan's.
fn only_lacks_prefix(
  reading: Reading,
  country: Country,
  first_break: Size?,
  has_note: Bool,
) -> Bool {
  if reading.form != :national { return false }
  rule = reading.rule(country) else return false
  if not has_prefix(reading.rest, country.domestic_prefix) { return true }
  if has_note { return false }
  at = first_break else return true
  rule.mask.layout.get(at) is some(gap) and not gap.is_empty()
}

// Refuses a subscriber's digits if they're likelier to be a slip than a number that the plan leaves
// out, since nobody could dial what was saved.
pub fn check_plausible(country: Country, digits: Digits) fails NumberError {
  claim if country.rules.is_empty() or country.rule_for(digits) is not none { succeeds }
  claim if succeeds and not country.rules.is_empty() {
    any rule in country.rules { digits.size <= rule.mask.layout.size }
  }

  claim if succeeds
      and not country.rules.is_empty()
      and has_prefix(digits, country.domestic_prefix) {
    any rule in country.rules {
      rule.mask.allows_at(0, country.domestic_prefix)
        and (not rule.is_service or country.is_service(digits))
    }
  }

  if country.rules.is_empty() { return }
  prefix = country.domestic_prefix
  if has_prefix(digits, prefix)
      and not country.can_start_with(prefix, prefix_rivals(country, digits)) {
    fail :stray_prefix
  }

  if country.rules.all(rule => digits.size > rule.mask.layout.size) { fail :too_many_digits }
}
