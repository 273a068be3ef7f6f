// Works out which of the digits that someone dials are prefixes, and which are the subscriber's.
// Where a subscriber's number can start like a prefix, there's more than one answer.
// subscriber.stet chooses among them for `parse`, and field.stet for `format_partial`.

import ./country { Among, Country, Rule }
import ./entry { Entry }
import ./forms { has_prefix, leaving }
import ./layout { Digits, Draft }

// Where some dialed digits lead. If no plan applies, all that's known is how to write them.
pub type Route = known(Call) | unknown_code(Draft) | unknown_home(Draft)

pub data Call {
  country: read Country,
  // Any exit prefix and country code.
  start: Draft,
  // The digits after those, and the ways to read them.
  digits: Digits,
  readings: List<Reading>,
  brackets: PrefixBrackets = :absent,
}

// How far the brackets that could hold the domestic prefix have come, right after a country code.
pub type PrefixBrackets =
  | absent
  // Nothing but the prefix or its start follows an opening one, as in "+81 (" or "+81 (0".
  | open
  // They hold the prefix, and only separators follow, as in "+81 (0)".
  | just_closed
  // They hold as many digits as the prefix has, in any other text, as in "+81 (0)3".
  | closed

// The forms that can be dialed. A restricted one is read as one of these.
pub type Reach = local | national | international

// One way to understand the digits after any country code.
pub data Reading {
  form: Reach,
  // The domestic prefix, if the digits start with it.
  prefix: Digits = "",
  // The reader's area code, if the digits leave it out.
  area_code: Digits = "",
  rest: Digits,
}

// Whether it accounts for `size` digits, however it's read.
pub spec fn Route.has_size(self, size: Int) -> Bool {
  match self {
    :known(call) => call.start.digits.size + call.digits.size == size
      and every reading in call.readings { reading.size() == call.digits.size }
    :unknown_code(draft) | :unknown_home(draft) => draft.digits.size == size
  }
}

pub spec fn Reading.size(self) -> Int {
  if @form == :local { @rest.size } else { @prefix.size + @rest.size }
}

pub fn Route.new(entry: Entry, countries: [Country], home: read Country?, area_code: Str) -> Route {
  from countries, home

  claim result.has_size(entry.dialed().size)

  if entry.has_plus() { return route_abroad(entry, countries, "") }
  digits = entry.dialed()
  country = home else return :unknown_home(Draft().then("", digits))
  if has_prefix(digits, country.exit_prefix) {
    return route_abroad(entry, countries, country.exit_prefix)
  }

  :known(call_at_home(country, area_code, digits))
}

pub fn call_at_home(country: Country, area_code: Str, take digits: Digits) -> Call {
  from country

  Call { country, start: Draft(), readings: at_home(country, area_code, digits), digits }
}

fn route_abroad(entry: Entry, countries: [Country], exit_prefix: Digits) -> Route {
  from countries
  proved require exit_prefix.size <= entry.dialed().size

  claim result.has_size(entry.dialed().size)

  dialed = entry.dialed()
  foreign = dialed[exit_prefix.size..]
  country = countries.first_where(each => foreign.starts_with(each.code))
    else return :unknown_code(leaving(exit_prefix, foreign))

  start = leaving(exit_prefix, country.code)
  digits = foreign[country.code.size..]
  brackets = prefix_brackets(entry, start.digits.size, digits, country.domestic_prefix)
  readings = abroad(country, digits, brackets)
  :known(Call { country, start, digits, readings, brackets })
}

// `digits` are those that follow a country code, which ends at `start`.
fn prefix_brackets(entry: Entry, start: Size, digits: Str, prefix: Str) -> PrefixBrackets {
  require start <= entry.digits.size

  is_paired = entry.is_bracketed(start, prefix.size)
  if not prefix.is_empty() and prefix.starts_with(digits) and entry.ends_in_bracket(start) {
    return if is_paired { :just_closed } else { :open }
  }

  if is_paired { :closed } else { :absent }
}

// Returns the ways to read digits that are dialed inside a country, likeliest first.
fn at_home(home: Country, area_code: Str, digits: Digits) -> List<Reading> {
  whole = Reading { form: :national, rest: digits }
  if home.is_service(digits) { return [whole] }
  if with_prefix(:national, home, digits) is some(prefixed) { return [prefixed, whole] }
  area = Digits.of(area_code) else return [whole]
  [Reading { form: :local, area_code: area, rest: digits }, whole]
}

// Returns the ways to read the digits after a country code, likeliest first.
fn abroad(country: Country, digits: Digits, brackets: PrefixBrackets) -> List<Reading> {
  whole = Reading { form: :international, rest: digits }
  prefixed = with_prefix(:international, country, digits) else return [whole]
  if country.keeps_prefix_abroad { return [prefixed] }
  rivals = prefix_rivals(country, digits)
  if brackets is :just_closed | :closed {
    // Brackets that a pattern could have put there say nothing about a prefix. It may be one that
    // only matched before the number was edited, or that left one for an extension's label to
    // close.
    is_patterned = country.brackets_start(prefixed.prefix, rivals)
      or (prefixed.rest.is_empty() and country.opens_bracket(digits))

    return if is_patterned { [whole, prefixed] } else { [prefixed] }
  }

  // People often leave the prefix in. But if a subscriber's number can start that way, taking it
  // for a prefix could lose one of their digits.
  if country.can_start_with(prefixed.prefix, rivals) { [whole] } else { [whole, prefixed] }
}

// Which patterns could show that these digits only start like the domestic prefix. That 000 is a
// service number says nothing about the 0 in "+61 02 9876 5432".
pub fn prefix_rivals(country: Country, digits: Str) -> Among {
  if country.is_service(digits) { :all } else { :ordinary }
}

pub fn with_prefix(form: Reach, country: Country, digits: Digits) -> Reading? {
  prefix = country.domestic_prefix
  if has_prefix(digits, prefix) {
    Reading { form, prefix, rest: digits[prefix.size..] }
  } else {
    none
  }
}

pub fn Reading.subscriber(self) -> Digits { @area_code + @rest }

// With no country code, a service number never follows the domestic prefix or an area code.
pub fn Reading.among(self) -> Among {
  if @form == :international or (@prefix.is_empty() and @area_code.is_empty()) {
    :all
  } else {
    :ordinary
  }
}

// Returns the rule of the whole number that this is, if it's one.
pub fn Reading.rule(self, country: Country) -> read Rule? {
  from country

  rule = try country.rule_for(@subscriber())
  if rule.counts(@among()) { rule } else { none }
}

// Whether this is a whole number, with all that has to be dialed to reach it.
pub fn Reading.is_dialable(self, country: Country) -> Bool {
  rule = @rule(country) else return false
  match @form {
    :local => rule.local_after(@area_code) is not none
    :national => not @prefix.is_empty() or not rule.shows_prefix()
    :international => true
  }
}
