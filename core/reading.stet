// Works out which of the digits that someone dials are prefixes, and which are the subscriber's.
// Where a subscriber's number can start like a prefix, there's more than one answer.

import ./country { Among, Country, Rule }
import ./entry { Entry }
import ./forms { after_code, has_prefix, leaving }
import ./layout { Digits, Draft, Gap, unbracketed }
import ./number { Number, NumberError }

part proofs/at_home

// Where some dialed digits lead. If no plan applies, all that's known is how to write them.
pub type Route = known(Call) | unknown_code(Draft) | unknown_home(Draft)

pub data Call {
  country: read Country,
  // Any exit prefix and country code.
  start: Draft,
  // The digits after those, and the ways to read them.
  digits: Digits,
  readings: List<Reading>,
  brackets: PrefixBrackets = :absent,
}

// How far the brackets that could hold the domestic prefix have come, right after a country code.
pub type PrefixBrackets =
  | absent
  // Nothing but the prefix or its start follows an opening one, as in "+81 (" or "+81 (0".
  | open
  // They hold the prefix, and only separators follow, as in "+81 (0)".
  | just_closed
  // They hold as many digits as the prefix has, in any other text, as in "+81 (0)3".
  | closed

// The forms that can be dialed. A restricted one is read as one of these.
pub type Reach = local | national | international

// One way to understand the digits after any country code.
pub data Reading {
  form: Reach,
  // The domestic prefix, if the digits start with it.
  prefix: Digits = "",
  // The reader's area code, if the digits leave it out.
  area_code: Digits = "",
  rest: Digits,
}

// Whether it accounts for `size` digits, however it's read.
pub spec fn Route.has_size(self, size: Int) -> Bool {
  match self {
    :known(call) => call.start.digits.size + call.digits.size == size
      and every reading in call.readings { reading.size() == call.digits.size }
    :unknown_code(draft) | :unknown_home(draft) => draft.digits.size == size
  }
}

spec fn Reading.size(self) -> Int {
  if @form == :local { @rest.size } else { @prefix.size + @rest.size }
}

pub fn Route.new(entry: Entry, countries: [Country], home: read Country?, area_code: Str) -> Route {
  from countries, home

  claim result.has_size(entry.dialed().size)

  if entry.has_plus() { return route_abroad(entry, countries, "") }
  digits = entry.dialed()
  country = home else return :unknown_home(Draft().then("", digits))
  if has_prefix(digits, country.exit_prefix) {
    return route_abroad(entry, countries, country.exit_prefix)
  }

  :known(call_at_home(country, area_code, digits))
}

fn call_at_home(country: Country, area_code: Str, take digits: Digits) -> Call {
  from country

  Call { country, start: Draft(), readings: at_home(country, area_code, digits), digits }
}

fn route_abroad(entry: Entry, countries: [Country], exit_prefix: Digits) -> Route {
  from countries
  proved require exit_prefix.size <= entry.dialed().size

  claim result.has_size(entry.dialed().size)

  dialed = entry.dialed()
  foreign = dialed[exit_prefix.size..]
  country = countries.first_where(each => foreign.starts_with(each.code))
    else return :unknown_code(leaving(exit_prefix, foreign))

  start = leaving(exit_prefix, country.code)
  digits = foreign[country.code.size..]
  brackets = prefix_brackets(entry, start.digits.size, digits, country.domestic_prefix)
  readings = abroad(country, digits, brackets)
  :known(Call { country, start, digits, readings, brackets })
}

// `digits` are those that follow a country code, which ends at `start`.
fn prefix_brackets(entry: Entry, start: Size, digits: Str, prefix: Str) -> PrefixBrackets {
  require start <= entry.digits.size

  is_paired = entry.is_bracketed(start, prefix.size)
  if not prefix.is_empty() and prefix.starts_with(digits) and entry.ends_in_bracket(start) {
    return if is_paired { :just_closed } else { :open }
  }

  if is_paired { :closed } else { :absent }
}

// Returns the ways to read digits that are dialed inside a country, likeliest first.
fn at_home(home: Country, area_code: Str, digits: Digits) -> List<Reading> {
  whole = Reading { form: :national, rest: digits }
  if home.is_service(digits) { return [whole] }
  if with_prefix(:national, home, digits) is some(prefixed) { return [prefixed, whole] }
  area = Digits.of(area_code) else return [whole]
  [Reading { form: :local, area_code: area, rest: digits }, whole]
}

// Returns the ways to read the digits after a country code, likeliest first.
fn abroad(country: Country, digits: Digits, brackets: PrefixBrackets) -> List<Reading> {
  whole = Reading { form: :international, rest: digits }
  prefixed = with_prefix(:international, country, digits) else return [whole]
  if country.keeps_prefix_abroad { return [prefixed] }
  rivals = prefix_rivals(country, digits)
  if brackets is :just_closed | :closed {
    // Brackets that a pattern could have put there say nothing about a prefix. It may be one that
    // only matched before the number was edited, or that left one for an extension's label to
    // close.
    is_patterned = country.brackets_start(prefixed.prefix, rivals)
      or (prefixed.rest.is_empty() and country.opens_bracket(digits))

    return if is_patterned { [whole, prefixed] } else { [prefixed] }
  }

  // People often leave the prefix in. But if a subscriber's number can start that way, taking it
  // for a prefix could lose one of their digits.
  if country.likeliest_rule(prefixed.prefix, rivals) is none { [whole, prefixed] } else { [whole] }
}

// Which patterns could show that these digits only start like the domestic prefix. That 000 is a
// service number says nothing about the 0 in "+61 02 9876 5432".
fn prefix_rivals(country: Country, digits: Str) -> Among {
  if country.is_service(digits) { :all } else { :ordinary }
}

fn with_prefix(form: Reach, country: Country, digits: Digits) -> Reading? {
  prefix = country.domestic_prefix
  if has_prefix(digits, prefix) {
    Reading { form, prefix, rest: digits[prefix.size..] }
  } else {
    none
  }
}

fn Reading.subscriber(self) -> Digits { @area_code + @rest }

// With no country code, a service number never follows the domestic prefix or an area code.
fn Reading.among(self) -> Among {
  if @form == :international or (@prefix.is_empty() and @area_code.is_empty()) {
    :all
  } else {
    :ordinary
  }
}

// Returns the rule of the whole number that this is, if it's one.
fn Reading.rule(self, country: Country) -> read Rule? {
  from country

  rule = try country.rule_for(@subscriber())
  if rule.counts(@among()) { rule } else { none }
}

// Whether this is a whole number, with all that has to be dialed to reach it.
fn Reading.is_dialable(self, country: Country) -> Bool {
  rule = @rule(country) else return false
  match @form {
    :local => rule.local_after(@area_code) is not none
    :national => not @prefix.is_empty() or not rule.shows_prefix()
    :international => true
  }
}

// Whether this is a whole national number whose prefix was left out. One that starts like the
// prefix could as well have it and be unfinished, so its first group has to end where its pattern
// says. With a note, the grouping can't show that, since a field may have used another plan's.
fn Reading.only_lacks_prefix(self, country: Country, first_break: Size?, has_note: Bool) -> Bool {
  if @form != :national { return false }
  rule = @rule(country) else return false
  if not has_prefix(@rest, country.domestic_prefix) { return true }
  if has_note { return false }
  at = first_break else return true
  rule.mask.layout.get(at) is some(gap) and not gap.is_empty()
}

// Returns the subscriber's own digits in a finished number. Returns none for one that was dialed at
// home and matches no pattern, since a guess at its prefix or its area code could change it.
// `first_break` is how many digits were written before the first separator.
pub fn Call.subscriber(self, first_break: Size?, has_note: Bool) -> Digits? {
  chosen = @readings.first_where(reading => reading.is_dialable(@country))
    else @readings.first_where(
      reading => reading.only_lacks_prefix(@country, first_break, has_note)
    )
    else @readings.first_where(reading => reading.form == :international)

  chosen?.subscriber()
}

// Refuses a subscriber's digits if they're likelier to be a slip than a number that the plan leaves
// out, since nobody could dial what was saved.
pub fn check_plausible(country: Country, digits: Digits) fails NumberError {
  claim if country.rules.is_empty() or country.rule_for(digits) is not none { succeeds }
  claim if succeeds and not country.rules.is_empty() {
    any rule in country.rules { digits.size <= rule.mask.layout.size }
  }

  claim if succeeds
      and not country.rules.is_empty()
      and has_prefix(digits, country.domestic_prefix) {
    any rule in country.rules {
      rule.mask.allows_at(0, country.domestic_prefix)
        and (not rule.is_service or country.is_service(digits))
    }
  }

  if country.rules.is_empty() { return }
  prefix = country.domestic_prefix
  if has_prefix(digits, prefix)
      and country.likeliest_rule(prefix, prefix_rivals(country, digits)) is none {
    fail :stray_prefix
  }

  if country.rules.all(rule => digits.size > rule.mask.layout.size) { fail :too_many_digits }
}

// Groups digits that may be unfinished.
pub fn Route.grouped(self) -> Draft {
  claim every size: Size {
    if @has_size(size) { result.digits.size == size }
  }

  match self {
    :known(call) => call.grouped()
    :unknown_code(draft) | :unknown_home(draft) => draft
  }
}

// Returns what a field keeps of the separators after the last digit: the brackets that a prefix or
// a note may turn out to need. It adds none, since they'd come back each time they were deleted.
pub fn Route.ending(self, entry: Entry) -> Gap {
  match self {
    :known(call) if call.brackets == :open and call.digits.is_empty() => prefix_opening
    :known(call) if call.brackets == :just_closed => prefix_closing + entry.last_openings()
    else => entry.last_openings()
  }
}

// What a field writes on each side of a bracketed prefix, however it was typed.
const prefix_opening: Gap = " ("
const prefix_closing: Gap = ")"

// Adds a prefix in brackets, and then the rest. If there's no rest, the bracket is left open.
fn bracketed(take start: Draft, prefix: Digits, rest: Digits, layout: [Gap] = []) -> Draft {
  opened = start.then(prefix_opening, prefix)
  if rest.is_empty() { opened } else { opened.then(prefix_closing, rest, layout) }
}

// Goes by a reading that could be dialed as it is, or else by the first that could come to match.
fn Call.grouped(self) -> Draft {
  if @brackets is :open | :just_closed { return bracketed(@start, @digits, "") }

  first = @readings.find_where(reading => reading.is_dialable(@country)) else 0
  for reading in @readings[first..] {
    if reading.grouped(@country, @start, @brackets) is some(draft) { return draft }
  }

  // Without its brackets, `parse` would take this prefix for part of the number.
  if @brackets == :closed and with_prefix(:international, @country, @digits) is some(prefixed) {
    return bracketed(@start, prefixed.prefix, prefixed.rest)
  }

  @start.then(if @start.digits.is_empty() { "" } else { " " }, @digits)
}

// After a country code, brackets tell `parse` to drop a domestic prefix. So they're only written
// there if they were typed, or else a wrong guess at an unfinished number would lose a digit.
fn Reading.grouped(self, country: Country, start: Draft, brackets: PrefixBrackets) -> Draft? {
  claim if result is some(draft) { draft.digits.size == start.digits.size + @size() }

  rule = try country.likeliest_rule(@subscriber(), @among())
  match @form {
    :local => start.then("", @rest, try rule.local_after(@area_code))
    // A layout that has room for the prefix would put every other digit in the wrong place.
    :national if @prefix.is_empty() and rule.shows_prefix() =>
      start.then("", @rest, rule.mask.layout)
    :national if @prefix.is_empty() or rule.shows_prefix() =>
      start.then("", @prefix + @rest, rule.national)
    :national => start.then("", @prefix).then(" ", @rest, rule.national)
    :international if country.keeps_prefix_abroad =>
      after_code(start, @prefix, @rest, rule.mask.layout)
    :international if @prefix.is_empty() => {
      starts_like_prefix = has_prefix(@rest, country.domestic_prefix)
      if brackets == :closed or not starts_like_prefix {
        return start.then(" ", @rest, rule.mask.layout)
      }

      start.then(" ", @rest, unbracketed(rule.mask.layout, country.domestic_prefix.size))
    }
    // This prefix isn't dialed, but a digit that was typed has to stay, so it's set apart.
    :international if brackets == :closed => bracketed(start, @prefix, @rest, rule.mask.layout)
    :international => start.then(" ", @prefix).then(" ", @rest, rule.mask.layout)
  }
}
