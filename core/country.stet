// A plan that has been checked, and the choice among its patterns.

import unicode
import ./characters { has_opening }
import ./layout { Digits, Gap, Layout, has_brackets }
import ./mask { Coverage, Mask }
import ./plan { Label, Pattern, Plan, PlanProblem, Region }
import ./wording { Wording }

pub type Country {
  pub readonly code: Digits,
  pub readonly regions: List<Text>,
  pub readonly exit_prefix: Digits,
  pub readonly domestic_prefix: Digits,
  pub readonly keeps_prefix_abroad: Bool,
  pub readonly extension_label: Label,
  pub readonly note_wording: Wording,
  pub readonly rules: List<Rule>,
}
  claim if @domestic_prefix.is_empty() {
    every rule in @rules { not rule.shows_prefix() }
  }
  claim every rule in @rules {
    if rule.is_service { rule.is_fit_for_service(@exit_prefix) }
  }
  claim every rule in @rules {
    every region in rule.only_in { @lists(region) }
  }
  claim every a in @rules {
    every b in @rules {
      if a.mask.is_same_as(b.mask) { a.reaches_like(b) }
    }
  }

// A pattern that has been checked.
pub data Rule {
  mask: Mask,
  national: Layout,
  local: Layout?,
  only_in: List<Region>,
  is_service: Bool,
} where local is not some(gaps) or gaps.size < mask.layout.size

// Whether its numbers are limited, are written just as they stand, and can't start a call abroad.
pub spec fn Rule.is_fit_for_service(self, exit_prefix: [u8]) -> Bool {
  not @only_in.is_empty()
    and @national == @mask.layout
    and @local is none
    and (exit_prefix.is_empty() or not @mask.allows_at(0, exit_prefix))
}

// Whether both rules' numbers are dialed the same way, and from the same regions.
pub spec fn Rule.reaches_like(self, other: Rule) -> Bool {
  @is_service == other.is_service
    and every region: Text { @excludes(region) == other.excludes(region) }
}

// Whether it has the plan's own fields, and a rule with the limits of each pattern.
pub spec fn Country.follows(self, plan: Plan) -> Bool {
  @code == plan.country_code
    and @regions == plan.regions
    and @exit_prefix == plan.exit_prefix
    and @domestic_prefix == plan.domestic_prefix
    and @keeps_prefix_abroad == plan.keeps_prefix_abroad
    and @extension_label == plan.extension_label
    and @note_wording.follows(plan.note_wording)
    and @rules.size == plan.patterns.size
    and every i, pattern in plan.patterns { @rules[i].has_limits_of(pattern) }
}

pub spec fn Rule.has_limits_of(self, pattern: Pattern) -> Bool {
  @is_service == pattern.service
    and @only_in.size == pattern.only_in.size
    and every i, region in pattern.only_in { @only_in[i] == region }
}

pub spec fn Country.lists(self, region: [u8]) -> Bool {
  any own in @regions { own.equals_no_case_ascii(region) }
}

// Whether no dialed code and no region could mean both countries.
pub spec fn Country.is_apart_from(self, other: Country) -> Bool {
  not @code.starts_with(other.code)
    and not other.code.starts_with(@code)
    and every region in other.regions { not @lists(region) }
}

pub fn Country.new(plan: Plan) -> Country fails PlanProblem {
  claim if succeeds { result.follows(plan) }

  code = Digits.of(plan.country_code) else fail :bad_country_code
  if code.is_empty() { fail :bad_country_code }
  if plan.regions.has("") { fail :empty_region }
  label = plan.extension_label
  if label.char_list().any(unicode.is_digit) { fail :bad_extension_label }

  Country {
    code,
    regions: plan.regions,
    exit_prefix: checked_prefix(plan.exit_prefix),
    domestic_prefix: checked_prefix(plan.domestic_prefix),
    keeps_prefix_abroad: plan.keeps_prefix_abroad,
    extension_label: Label.of(label) else fail :bad_extension_label,
    note_wording: Wording.parse(plan.note_wording) else fail :bad_note_wording(plan.note_wording),
    rules: checked_rules(plan),
  }
}

fn checked_rules(plan: Plan) -> List<Rule> fails PlanProblem {
  rules = plan.patterns.map(pattern => Rule.new(pattern, plan))
  if find_clash(rules) is some((first, second)) {
    fail :clashing_patterns(plan.patterns[first].digits, plan.patterns[second].digits)
  }

  rules
}

// Finds two rules that match the same numbers but have different limits. Only the first would ever
// be chosen, so the other's would be ignored.
fn find_clash(rules: [Rule]) -> (Size, Size)? {
  claim if result is some((first, second)) { first < rules.size and second < rules.size }
  claim if result is none {
    every a in rules {
      every b in rules {
        if a.mask.is_same_as(b.mask) { a.reaches_like(b) }
      }
    }
  }

  var firsts = Map<Coverage, Size>()
  for at, rule in rules {
    invariant every done in rules[..at] {
      firsts.get(done.mask.coverage()) is some(first) and done.reaches_like(rules[first])
    }

    first = firsts.get_or_insert(rule.mask.coverage(), at)
    if not rule.has_same_limits(rules[first]) { return (first, at) }
  }

  none
}

fn Rule.has_same_limits(self, other: Rule) -> Bool {
  claim if result { @reaches_like(other) }

  @is_service == other.is_service
    and @only_in.is_empty() == other.only_in.is_empty()
    and not @only_in.any(region => other.excludes(region))
    and not other.only_in.any(region => @excludes(region))
}

fn checked_prefix(prefix: Str) -> Digits fails PlanProblem {
  Digits.of(prefix) else fail :bad_prefix(prefix)
}

fn checked_mask(source: Str) -> Mask fails PlanProblem {
  Mask.parse(source) catch error { fail :bad_pattern(source, error) }
}

fn Rule.new(pattern: Pattern, plan: Plan) -> Rule fails PlanProblem {
  claim if succeeds and plan.domestic_prefix.is_empty() { not result.shows_prefix() }
  claim if succeeds { result.has_limits_of(pattern) }
  claim if succeeds {
    every region in result.only_in {
      any own in plan.regions { own.equals_no_case_ascii(region) }
    }
  }

  claim if succeeds and result.is_service { result.is_fit_for_service(plan.exit_prefix) }

  mask = checked_mask(pattern.digits)
  if pattern.service { check_service(pattern, mask, plan) }

  Rule {
    national: national_layout(pattern, mask, plan),
    local: pattern.local.map(source => local_layout(source, mask)),
    only_in: pattern.only_in.map(region => checked_region(region, plan)),
    is_service: pattern.service,
    mask,
  }
}

fn checked_region(region: Str, plan: Plan) -> Region fails PlanProblem {
  if not plan.regions.any(own => own.equals_no_case_ascii(region)) { fail :unlisted_region(region) }
  Region.of(region) else fail :bad_region(region)
}

fn check_service(pattern: Pattern, mask: Mask, plan: Plan) fails PlanProblem {
  source = pattern.digits
  if pattern.only_in.is_empty() { fail :service_lacks_regions(source) }
  if pattern.national is not none or pattern.local is not none { fail :service_has_form(source) }

  // Such a number would start a call abroad, and it has no longer form to give way to.
  if not plan.exit_prefix.is_empty() and mask.can_start_with(plan.exit_prefix) {
    fail :service_starts_like_exit(source)
  }
}

fn national_layout(pattern: Pattern, mask: Mask, plan: Plan) -> Layout fails PlanProblem {
  if pattern.service { return mask.layout }
  prefixed = checked_mask(plan.domestic_prefix + pattern.digits)
  source = pattern.national else return prefixed.layout
  national = checked_mask(source)
  if fits_whole(national, prefixed) { return national.layout }
  if not fits_whole(national, mask) { fail :national_mismatch(source) }

  // Such a number would be shown with a prefix abroad that it doesn't have at home.
  if plan.keeps_prefix_abroad { fail :national_lacks_prefix(source) }
  national.layout
}

fn fits_whole(form: Mask, mask: Mask) -> Bool {
  form.layout.size == mask.layout.size and form.covers_end_of(mask)
}

fn local_layout(source: Str, mask: Mask) -> Layout fails PlanProblem {
  local = checked_mask(source)
  if local.layout.size >= mask.layout.size or not local.covers_end_of(mask) {
    fail :local_mismatch(source)
  }

  local.layout
}

// Whether the national form has the domestic prefix.
pub fn Rule.shows_prefix(self) -> Bool { @national.size > @mask.layout.size }

// Whether its numbers are limited to regions other than this one.
pub fn Rule.excludes(self, region: Str) -> Bool {
  not @only_in.is_empty() and not @only_in.any(own => own.equals_no_case_ascii(region))
}

// Returns the local form's layout, if what it leaves out is as long as this area code.
pub fn Rule.local_after(self, area_code: Str) -> [Gap]? {
  from self

  local = try @local
  if local.size + area_code.size == @mask.layout.size { local } else { none }
}

pub fn Country.has_region(self, region: Str) -> Bool {
  claim result == @lists(region)

  @regions.any(own => own.equals_no_case_ascii(region))
}

// Returns the most specific rule that matches a whole number.
pub fn Country.rule_for(self, digits: Str) -> read Rule? {
  from self

  claim (result is none) == every rule in @rules { not rule.mask.includes(digits) }
  claim if result is some(best) { @rules.has(best) and best.mask.includes(digits) }
  claim if result is some(best) {
    every rule in @rules {
      if rule.mask.includes(digits) {
        best.mask.breadth(digits.size) <= rule.mask.breadth(digits.size)
      }
    }
  }

  claim if result is some(best) {
    any at, rule in @rules {
      rule == best and @leads(at, @rules.size, digits, :whole, :all)
    }
  }

  @most_specific(digits, :whole, :all)
}

// Whether these digits are a whole service number.
pub fn Country.is_service(self, digits: Str) -> Bool {
  claim result == (@rule_for(digits) is some(rule) and rule.is_service)

  // The first test spares most numbers a search of all the patterns.
  @rules.any(rule => rule.is_service and rule.mask.matches(digits))
    and @rule_for(digits) is some(best)
    and best.is_service
}

// Returns the rule for a number that may be unfinished: the one that matches it as it is, or else
// the most specific so far of those that it could come to match.
pub fn Country.likeliest_rule(self, digits: Str, among: Among = :all) -> read Rule? {
  from self

  claim if among == :all and @rule_for(digits) is some(whole) { result == whole }
  claim if result is some(rule) { rule.counts(among) }
  claim (result is none)
    == every rule in @rules { not (rule.counts(among) and rule.mask.allows_at(0, digits)) }

  @most_specific(digits, :whole, among) else @most_specific(digits, :start, among)
}

// Whether some pattern's numbers can start with these digits.
pub fn Country.can_start_with(self, digits: Str, among: Among) -> Bool {
  claim result == any rule in @rules { rule.counts(among) and rule.mask.allows_at(0, digits) }

  @rules.any(rule => rule.fits(digits, :start, among))
}

// Whether some pattern's numbers can start with these digits, in brackets of their own.
pub fn Country.brackets_start(self, digits: Str, among: Among) -> Bool {
  @rules.any(
    rule => rule.fits(digits, :start, among) and has_brackets(rule.mask.layout, 0, digits.size)
  )
}

// Whether these digits are a whole number whose pattern starts it with a bracket.
pub fn Country.opens_bracket(self, digits: Str) -> Bool {
  @rule_for(digits)?.mask.layout.first() is some(gap) and has_opening(gap)
}

// Which patterns to look at. An ordinary one is any but a service pattern.
pub type Among = all | ordinary

pub fn Rule.counts(self, among: Among) -> Bool { among == :all or not @is_service }

// How much of a number some digits are.
type Extent = whole | start

fn Rule.fits(self, digits: Str, extent: Extent, among: Among) -> Bool {
  if not @counts(among) { return false }
  match extent {
    :whole => @mask.matches(digits)
    :start => @mask.can_start_with(digits)
  }
}

// Whether, of the first `count` rules that fit, the leader outranks those before it, and none after
// it outranks the leader.
spec fn Country.leads(
  self,
  leader: Int,
  count: Int,
  digits: Str,
  extent: Extent,
  among: Among,
) -> Bool {
  0 <= leader < count <= @rules.size
    and @rules[leader].fits(digits, extent, among)
    and every i in 0..count {
      if @rules[i].fits(digits, extent, among) {
        if i < leader {
          @rules[leader].mask.outranks(@rules[i].mask, digits.size)
        } else {
          not @rules[i].mask.outranks(@rules[leader].mask, digits.size)
        }
      }
    }
}

// Returns the most specific of the rules that fit. The first wins a tie.
fn Country.most_specific(self, digits: Str, extent: Extent, among: Among) -> read Rule? {
  from self

  size = digits.size
  var best: Size? = none
  for at, rule in @rules {
    // The leader is the narrowest fit so far.
    invariant if best is some(leader) {
      @leads(leader, at, digits, extent, among)
    } else {
      every i in 0..at { not @rules[i].fits(digits, extent, among) }
    }

    if not rule.fits(digits, extent, among) { continue }
    if best is some(leader) and not rule.mask.is_narrower(@rules[leader].mask, size) { continue }
    best = at
  }

  @rules[try best]
}
