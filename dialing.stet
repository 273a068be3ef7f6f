// Writes telephone numbers from numbering plans that the caller supplies, with the grouping and
// prefixes that suit the place the reader is calling from.

pub module

import ./core/country { Country }
import ./core/layout { Draft, Gap }
import ./core/mask
import ./core/number as numbers
import ./core/plan as plans

pub type Digits = layout.Digits

pub type Plan = plans.Plan
pub type Pattern = plans.Pattern
pub type PlanError = plans.PlanError
pub type PlanProblem = plans.PlanProblem
pub type MaskError = mask.MaskError
pub type Number = numbers.Number
pub type NumberError = numbers.NumberError

// Where the reader is calling from. `Location {}` is anywhere, and gets forms that start with "+".
pub data Location {
  // One of a plan's regions, in either case. Any other is the same as anywhere.
  region: Text = "",
  // Without the domestic prefix, so "20" for London. If it's empty, no local form is used.
  area_code: Text = "",
  // Whether to show "+" in place of the exit prefix, as suits a mobile phone.
  prefers_plus: Bool = false,
}

// How much of a number the reader has to dial.
pub type Form = local | national | international

// Numbering plans that have been checked. Make one and keep it.
pub type Plans { countries: List<Country> }

pub fn Plans.new(supplied: [Plan]) -> Plans fails PlanError {
  var checked = Plans { countries: [] }
  for plan in supplied {
    checked.add(plan) catch problem { fail PlanError { country_code: plan.country_code, problem } }
  }

  checked
}

fn Plans.add(edit self, plan: Plan) fails PlanProblem {
  country = Country.new(plan)
  for other in @countries {
    // Nothing marks the end of a country code when it's dialed.
    if other.code.starts_with(country.code) or country.code.starts_with(other.code) {
      fail :clashing_country_code(other.code)
    }
  }

  for region in plan.regions {
    if @country_at(region) is not none { fail :repeated_region(region) }
  }

  @countries.push(country)
}

fn Plans.country_at(self, region: Str) -> read Country? {
  from self

  @countries.first_where(country => country.has_region(region))
}

fn Plans.country_of(self, number: Number) -> read Country? {
  from self

  @countries.first_where(country => country.code == number.country_code)
}

// Writes a number the way that it's dialed from the reader's location.
pub fn Plans.format(self, number: Number, reader: Location) -> Text {
  (_, draft) = @shortest_form(number, reader)
  label: Gap = @country_at(reader.region)?.extension_label else plans.default_extension_label
  draft.then(label, number.extension).write().text
}

// Returns the form that `format` uses.
pub fn Plans.form(self, number: Number, reader: Location) -> Form {
  @shortest_form(number, reader).0
}

fn Plans.shortest_form(self, number: Number, reader: Location) -> (Form, Draft) {
  if @country_at(reader.region) is some(home) and home.code == number.country_code {
    if local_form(number, home, reader.area_code) is some(draft) { return (:local, draft) }
    if national_form(number, home) is some(draft) { return (:national, draft) }
  }

  (:international, international_form(number, @country_of(number), @exit_prefix_for(reader)))
}

// It's empty if the reader is shown "+".
fn Plans.exit_prefix_for(self, reader: Location) -> Digits {
  if reader.prefers_plus { "" } else { @country_at(reader.region)?.exit_prefix else "" }
}

// Returns none if the number can't be reached that way from this area.
fn local_form(number: Number, home: Country, area_code: Str) -> Draft? {
  rule = try home.rule_for(number.digits)
  gaps = try rule.local_after(area_code)
  digits = try number.digits.strip_prefix(area_code)

  // The exchange would take the first digits for a prefix, and call someone else.
  if has_prefix(digits, home.domestic_prefix) or has_prefix(digits, home.exit_prefix) {
    return none
  }

  Draft().then("", digits, gaps)
}

// Returns none if dialing it would start a call abroad.
fn national_form(number: Number, home: Country) -> Draft? {
  rule = home.rule_for(number.digits)
  prefix: Digits = if rule?.shows_prefix() else true { home.domestic_prefix } else { "" }
  digits = prefix + number.digits
  if has_prefix(digits, home.exit_prefix) { return none }
  Draft().then("", digits, rule?.national else [])
}

// A plan leaves a prefix empty if it has none.
fn has_prefix(digits: Str, prefix: Str) -> Bool {
  not prefix.is_empty() and digits.starts_with(prefix)
}

fn international_form(number: Number, country: read Country?, exit_prefix: Digits) -> Draft {
  start = leaving(exit_prefix, number.country_code)
  known = country else return start.then(" ", number.digits)
  layout = known.rule_for(number.digits)?.mask.layout else []
  prefix: Digits = if known.keeps_prefix_abroad { known.domestic_prefix } else { "" }
  start.then(" ", prefix).then(if prefix.is_empty() { " " } else { "" }, number.digits, layout)
}

// Starts a call abroad, as in "+44" or "011 44".
fn leaving(exit_prefix: Digits, country_code: Digits) -> Draft {
  Draft().then("", exit_prefix).then(if exit_prefix.is_empty() { "+" } else { " " }, country_code)
}
