// The ways to write a number.

import ./country { Country, Rule }
import ./layout { Digits, Draft, Gap, laid_out }
import ./number { Number }

// How much of a number the reader has to dial. It's restricted if they can't dial it from where
// they are.
pub type Form = local | national | international | restricted

pub spec fn Form.is_short(self) -> Bool { self is :local | :national }

// Returns none if the number can't be reached that way from this area.
pub fn local(number: Number, home: Country, rule: read Rule?, area_code: Str) -> Draft? {
  gaps = try rule?.local_after(area_code)
  digits = try number.digits.strip_prefix(area_code)

  // The exchange would take the first digits for a prefix, and call someone else.
  if has_prefix(digits, home.domestic_prefix) or has_prefix(digits, home.exit_prefix) {
    return none
  }

  if reaches_another(digits, number, home, area_code) { return none }
  Draft().then("", digits, gaps)
}

// Returns none if dialing it would start a call abroad, or could reach someone else. A service
// number never gives way, since its digits always reach it.
pub fn national(number: Number, home: Country, rule: read Rule?, area_code: Str) -> Draft? {
  if rule is some(own) and own.is_service { return Draft().then("", number.digits, own.national) }
  prefix: Digits = if rule?.shows_prefix() else true { home.domestic_prefix } else { "" }
  digits = prefix + number.digits
  if has_prefix(digits, home.exit_prefix) { return none }
  if reaches_another(digits, number, home, area_code) { return none }
  Draft().then("", digits, rule?.national else [])
}

// Whether these are a way to dial a number from this area: after the domestic prefix, unless it's a
// service number, or if its pattern allows, with no prefix or with no area code.
pub spec fn is_short_for(dialed: Str, number: Digits, home: Country, area_code: Str) -> Bool {
  if dialed.bytes == home.domestic_prefix.bytes + number.bytes and not home.is_service(number) {
    return true
  }

  rule = home.rule_for(number) else return false
  (dialed == number and not rule.shows_prefix())
    or (number.bytes == area_code.bytes + dialed.bytes
      and rule.local_after(area_code) is not none
      and not has_prefix(dialed, home.domestic_prefix))
}

pub spec fn reaches_only(dialed: Str, intended: Digits, home: Country, area_code: Str) -> Bool {
  every other: Digits {
    if home.rule_for(other) is not none and is_short_for(dialed, other, home, area_code) {
      other == intended
    }
  }
}

// Whether digits that are dialed in this area could connect to a number other than the intended
// one: as a national number with or without the prefix, or as a local one.
fn reaches_another(dialed: Str, intended: Number, home: Country, area_code: Str) -> Bool {
  claim result or reaches_only(dialed, intended.digits, home, area_code)

  if dialed != intended.digits and home.rule_for(dialed) is some(rule) and not rule.shows_prefix() {
    return true
  }

  if has_prefix(dialed, home.domestic_prefix) {
    rest = dialed[home.domestic_prefix.size..]
    return rest != intended.digits and home.rule_for(rest) is some(rule) and not rule.is_service
  }

  neighbor = area_code + dialed
  neighbor != intended.digits and home.rule_for(neighbor)?.local_after(area_code) is not none
}

// A plan leaves a prefix empty if it has none.
pub fn has_prefix(digits: Str, prefix: Str) -> Bool {
  not prefix.is_empty() and digits.starts_with(prefix)
}

// The number as it's written in its own regions, for a reader who has no area code and prefers "+".
pub fn restricted(number: Number, home: Country, rule: read Rule?) -> Draft {
  national(number, home, rule, "") else international(number, home, rule, "")
}

pub fn international(
  number: Number,
  country: read Country?,
  rule: read Rule?,
  exit_prefix: Digits,
) -> Draft {
  start = leaving(exit_prefix, number.country_code)
  known = country else return start.then(" ", number.digits)
  gaps = rule?.mask.layout else []
  prefix: Digits = if known.keeps_prefix_abroad { known.domestic_prefix } else { "" }
  after_code(start, prefix, number.digits, gaps)
}

// Starts a call abroad, as in "+44" or "011 44".
pub fn leaving(exit_prefix: Digits, country_code: Digits) -> Draft {
  claim if not country_code.is_empty() {
    result.spelling()
      == (if exit_prefix.is_empty() { "+".bytes } else { exit_prefix.bytes + " ".bytes })
        + country_code.bytes
  }

  Draft().then("", exit_prefix).then(if exit_prefix.is_empty() { "+" } else { " " }, country_code)
}

// Adds what follows a country code. A prefix joins the number's first group.
pub fn after_code(take start: Draft, prefix: Digits, digits: Digits, gaps: [Gap]) -> Draft {
  claim if not digits.is_empty() {
    result.spelling() == (old start).spelling() + " ".bytes + prefix.bytes + laid_out(digits, gaps)
  }

  start.then(" ", prefix).then(if prefix.is_empty() { " " } else { "" }, digits, gaps)
}
