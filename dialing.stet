// Writes telephone numbers from numbering plans that the caller supplies, with the grouping and
// prefixes that suit the place the reader is calling from.

pub module

import ./core/country { Country, Rule }
import ./core/layout { Draft, Gap }
import ./core/mask
import ./core/number as numbers
import ./core/plan as plans

pub type Digits = layout.Digits

pub type Plan = plans.Plan
pub type Pattern = plans.Pattern
pub type PlanError = plans.PlanError
pub type PlanProblem = plans.PlanProblem
pub type MaskError = mask.MaskError
pub type Number = numbers.Number
pub type NumberError = numbers.NumberError

// Where the reader is calling from. `Location {}` is anywhere, and gets forms that start with "+".
pub data Location {
  // One of a plan's regions, in either case. Any other is the same as anywhere.
  region: Text = "",
  // Without the domestic prefix, so "20" for London. If it's empty, no local form is used.
  area_code: Text = "",
  // Whether to show "+" in place of the exit prefix, as suits a mobile phone.
  prefers_plus: Bool = false,
}

// Numbering plans that have been checked. Make one and keep it.
pub type Plans { countries: List<Country> }

pub fn Plans.new(supplied: [Plan]) -> Plans fails PlanError {
  var checked = Plans { countries: [] }
  for plan in supplied {
    checked.add(plan) catch problem { fail PlanError { country_code: plan.country_code, problem } }
  }

  checked
}

fn Plans.add(edit self, plan: Plan) fails PlanProblem {
  country = Country.new(plan)
  for other in @countries {
    // Nothing marks the end of a country code when it's dialed.
    if other.code.starts_with(country.code) or country.code.starts_with(other.code) {
      fail :clashing_country_code(other.code)
    }
  }

  for region in plan.regions {
    if @country_at(region) is not none { fail :repeated_region(region) }
  }

  @countries.push(country)
}

fn Plans.country_at(self, region: Str) -> read Country? {
  from self

  @countries.first_where(country => country.has_region(region))
}

fn Plans.country_of(self, number: Number) -> read Country? {
  from self

  @countries.first_where(country => country.code == number.country_code)
}

// Writes a number the way that it's dialed from the reader's location.
pub fn Plans.format(self, number: Number, reader: Location) -> Text {
  home = @country_at(reader.region)
  exit_prefix: Digits = if reader.prefers_plus { "" } else { home?.exit_prefix else "" }
  draft = international_form(number, @country_of(number), exit_prefix)
  label: Gap = home?.extension_label else plans.default_extension_label
  draft.then(label, number.extension).write().text
}

fn international_form(number: Number, country: read Country?, exit_prefix: Digits) -> Draft {
  start = leaving(exit_prefix, number.country_code)
  known = country else return start.then(" ", number.digits)
  layout = known.rule_for(number.digits)?.mask.layout else []
  prefix: Digits = if known.keeps_prefix_abroad { known.domestic_prefix } else { "" }
  start.then(" ", prefix).then(if prefix.is_empty() { " " } else { "" }, number.digits, layout)
}

// Starts a call abroad, as in "+44" or "011 44".
fn leaving(exit_prefix: Digits, country_code: Digits) -> Draft {
  Draft().then("", exit_prefix).then(if exit_prefix.is_empty() { "+" } else { " " }, country_code)
}
