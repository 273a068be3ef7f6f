// Writes telephone numbers from numbering plans that the caller supplies, with the grouping and
// prefixes that suit the place the reader is calling from.

pub module

// Numbers come from strangers, so every index and conversion has to be proved safe.
must only panic explicitly

import ./core/country { Country, Rule }
import ./core/entry { Entry, keeps_ending }
import ./core/extension { Extension }
import ./core/forms
import ./core/layout { Draft, Gap, Written, digits_in, laid_out, locates }
import ./core/mask
import ./core/note_reader { NoteReader, split_after_digits }
import ./core/number as numbers
import ./core/plan as plans
import ./core/reading { Route, check_plausible }
import ./core/wording { Wording, default_wording }

pub type Digits = layout.Digits
pub type Form = forms.Form
pub type Plan = plans.Plan
pub type Pattern = plans.Pattern
pub type PlanError = plans.PlanError
pub type PlanProblem = plans.PlanProblem
pub type MaskError = mask.MaskError
pub type Number = numbers.Number
pub type NumberError = numbers.NumberError

// Where the reader is calling from. `Location {}` is anywhere, and gets forms that start with "+".
pub data Location {
  // One of a plan's regions, in either case. Any other is the same as anywhere.
  region: Text = "",
  // Without the domestic prefix, so "20" for London. If it's empty, no local form is used.
  area_code: Text = "",
  // Whether to show "+" in place of the exit prefix, as suits a mobile phone.
  prefers_plus: Bool = false,
}

// Numbering plans that have been checked. Make one and keep it.
pub type Plans { countries: List<Country>, notes: NoteReader }
  claim every j, later in @countries {
    every i in 0..j { @countries[i].is_apart_from(later) }
  }
  claim @notes.is_complete(@countries)

pub fn Plans.new(supplied: [Plan]) -> Plans fails PlanError {
  claim if succeeds {
    result.countries.size == supplied.size
      and every i, plan in supplied { result.countries[i].follows(plan) }
  }

  var checked = Plans { countries: [], notes: NoteReader() }
  for plan in supplied {
    checked.add(plan) catch problem { fail PlanError { country_code: plan.country_code, problem } }
  }

  checked
}

fn Plans.add(edit self, plan: Plan) fails PlanProblem {
  claim if succeeds {
    @countries.last() is some(added)
      and added.follows(plan)
      and @countries == old @countries + [added]
  }

  country = Country.new(plan)
  for other in @countries {
    // Nothing marks the end of a country code when it's dialed.
    if other.code.starts_with(country.code) or country.code.starts_with(other.code) {
      fail :clashing_country_code(other.code)
    }
  }

  for region in plan.regions {
    if @country_at(region) is not none { fail :repeated_region(region) }
  }

  @notes.add(country, @countries)
  @countries.push(country)
}

fn Plans.country_at(self, region: Str) -> read Country? {
  from self

  claim if result is some(found) { @countries.has(found) and found.lists(region) }
  claim every country in @countries {
    if country.lists(region) { result == country }
  }

  @countries.first_where(country => country.has_region(region))
}

fn Plans.country_of(self, number: Number) -> read Country? {
  from self

  claim if result is some(found) { @countries.has(found) and found.code == number.country_code }
  claim every country in @countries {
    if country.code == number.country_code { result == country }
  }

  @countries.first_where(country => country.code == number.country_code)
}

fn Plans.rule_of(self, number: Number) -> read Rule? {
  from self

  @country_of(number)?.rule_for(number.digits)
}

// Writes a number the way that it's dialed from the reader's location. If it can't be dialed from
// there, a note in the reader's wording says where it can.
pub fn Plans.format(self, number: Number, reader: Location) -> Text {
  claim digits_in(result) == @dialed(number, reader, @form(number, reader)) + number.extension.bytes

  // The number is grouped by its own pattern, and the reader's label sets any extension apart.
  claim result.bytes
    == @shown(number, reader, @form(number, reader))
      + (if number.extension.is_empty() {
        []
      } else {
        @label_for(reader).bytes + number.extension.bytes
      })
      + @note_for(number, reader)

  // Whoever can't dial the number is told so, and for anyone else nothing follows its digits.
  claim if @is_out_of_reach(number, reader) {
    result.bytes.ends_with(@wording_for(reader).after.bytes + ")".bytes)
  } else {
    result.bytes.last() is not some(last) or last.is_digit()
  }

  // A note comes right after a digit.
  claim if @is_out_of_reach(number, reader) {
    result.get(result.size - @note_for(number, reader).size - 1) is some(last) and last.is_digit()
  }

  // A number that matches no pattern has its digits side by side.
  claim if @is_unmatched(number) { result.contains(number.digits) }

  (form, draft) = @shortest_form(number, reader)
  label: Gap = @country_at(reader.region)?.extension_label else plans.default_extension_label
  whole = draft.then(label, number.extension)
  written = whole.write()

  prove written.text.bytes == whole.spelling()
  prove if @is_unmatched(number) { written.text.contains(number.digits) }

  if form == :restricted and @rule_of(number) is some(rule) {
    return written.text + @wording_for(reader).write(rule.only_in)
  }

  written.text
}

fn Plans.wording_for(self, reader: Location) -> Wording {
  // The claims on `format` go by this answer, so it needs claims of its own.
  claim every country in @countries {
    if country.lists(reader.region) { result == country.note_wording }
  }

  claim if (every country in @countries { not country.lists(reader.region) }) {
    result.follows("% only")
  }

  @country_at(reader.region)?.note_wording else default_wording
}

// Whether the number's pattern lists regions, and the reader is in none of them.
spec fn Plans.is_out_of_reach(self, number: Number, reader: Location) -> Bool {
  @rule_of(number) is some(rule)
    and rule.only_in.size > 0
    and every region in rule.only_in { not region.equals_no_case_ascii(reader.region) }
}

spec fn Plans.note_for(self, number: Number, reader: Location) -> [u8] {
  if @is_out_of_reach(number, reader) and @rule_of(number) is some(rule) {
    @wording_for(reader).write(rule.only_in).bytes
  } else {
    []
  }
}

spec fn Plans.is_unmatched(self, number: Number) -> Bool {
  every country in @countries {
    country.code != number.country_code or country.rule_for(number.digits) is none
  }
}

// The digits that each form must have: the subscriber's own, after nothing but the form's prefixes.
// The local form leaves out the reader's own area code.
spec fn Plans.dialed(self, number: Number, reader: Location, form: Form) -> [u8] {
  match form {
    :local => number.digits.bytes.last_items(number.digits.size - reader.area_code.size)
    :national => @dialed_at_home(number)
    :international => @dialed_abroad(number, @exit_prefix_for(reader))
    :restricted if @has_national_form(number) => @dialed_at_home(number)
    :restricted => @dialed_abroad(number, [])
  }
}

spec fn Plans.dialed_at_home(self, number: Number) -> [u8] {
  if @country_of(number) is some(home) and (@rule_of(number)?.shows_prefix() else true) {
    home.domestic_prefix.bytes + number.digits.bytes
  } else {
    number.digits.bytes
  }
}

spec fn Plans.dialed_abroad(self, number: Number, exit: [u8]) -> [u8] {
  exit + number.country_code.bytes + @prefix_abroad(number) + number.digits.bytes
}

spec fn Plans.prefix_abroad(self, number: Number) -> [u8] {
  if @country_of(number) is some(own) and own.keeps_prefix_abroad {
    own.domestic_prefix.bytes
  } else {
    []
  }
}

spec fn Plans.has_national_form(self, number: Number) -> Bool {
  @country_of(number) is some(home)
    and forms.national(number, home, @rule_of(number), "") is not none
}

// The text of each form, with the separators of the most specific pattern that matches.
spec fn Plans.shown(self, number: Number, reader: Location, form: Form) -> [u8] {
  rule = @rule_of(number)
  match form {
    :local => laid_out(@dialed(number, reader, form), rule?.local else [])
    :international => @shown_abroad(number, @exit_prefix_for(reader))
    :restricted if not @has_national_form(number) => @shown_abroad(number, [])
    :national | :restricted => laid_out(@dialed_at_home(number), rule?.national else [])
  }
}

spec fn Plans.shown_abroad(self, number: Number, exit: [u8]) -> [u8] {
  start = if exit.is_empty() { "+".bytes } else { exit + " ".bytes }
  start
    + number.country_code.bytes
    + " ".bytes
    + @prefix_abroad(number)
    + laid_out(number.digits, @rule_of(number)?.mask.layout else [])
}

spec fn Plans.label_for(self, reader: Location) -> Gap {
  claim mask.is_mark(result)

  if @country_at(reader.region) is some(home) {
    home.extension_label
  } else {
    plans.default_extension_label
  }
}

// Returns the form that `format` uses.
pub fn Plans.form(self, number: Number, reader: Location) -> Form {
  claim (result == :restricted) == @is_out_of_reach(number, reader)

  // A short form is only for a reader whom it connects to the number.
  claim if result.is_short() { @country_at(reader.region)?.code == number.country_code }
  claim if result == :local {
    not reader.area_code.is_empty() and number.digits.starts_with(reader.area_code)
  }

  // The reader's area code is all of the number's, by the pattern that groups it.
  claim if result == :local {
    @country_of(number)?.rule_for(number.digits) is some(rule)
      and rule.local is some(gaps)
      and reader.area_code.size == rule.mask.layout.size - gaps.size
  }

  // A short form never starts a call abroad, and a local one never starts a national call.
  claim if result.is_short() and @country_at(reader.region) is some(home) {
    dialed = @dialed(number, reader, result)
    (home.exit_prefix.is_empty() or not dialed.starts_with(home.exit_prefix))
      and (result == :national
        or home.domestic_prefix.is_empty()
        or not dialed.starts_with(home.domestic_prefix))
  }

  @shortest_form(number, reader).0
}

// No reader is given the same digits as the short form of two different numbers.
pub proof fn short_forms_differ(world: Plans, a: Number, b: Number, reader: Location) {
  require world.form(a, reader).is_short(), world.form(b, reader).is_short()
  require a.country_code != b.country_code or a.digits != b.digits

  claim world.dialed(a, reader, world.form(a, reader))
    != world.dialed(b, reader, world.form(b, reader))
}

// In its regions, a service number is shown as its own digits, grouped by its pattern.
pub proof fn service_is_shown_as_it_stands(world: Plans, service: Number, reader: Location) {
  require world.is_service(service), not world.is_out_of_reach(service, reader)

  claim world.form(service, reader) == :national
  claim world.shown(service, reader, :national)
    == laid_out(service.digits, world.rule_of(service)?.mask.layout else [])
}

// Nowhere in its plan are a service number's digits the short form of another number.
pub proof fn others_give_way(world: Plans, service: Number, other: Number, reader: Location) {
  require world.is_service(service), world.form(other, reader).is_short()
  require other.country_code == service.country_code, other.digits != service.digits

  claim world.dialed(other, reader, world.form(other, reader)) != service.digits.bytes
}

// The restricted form shows what a reader in the number's regions sees, if they have no area code
// and prefer "+".
pub proof fn restricted_is_as_in_its_regions(
  world: Plans,
  number: Number,
  reader: Location,
  insider: Location,
) {
  require world.is_out_of_reach(number, reader), not world.is_out_of_reach(number, insider)
  require insider.area_code.is_empty(), insider.prefers_plus

  claim world.shown(number, reader, :restricted)
    == world.shown(number, insider, world.form(number, insider))

  prove world.country_of(number) is some(home) and home.lists(insider.region)
  prove insider.area_code == ""
  prove world.form(number, insider)
    == if world.has_national_form(number) { :national } else { :international }
}

// Wherever a restricted form is read, it loses just its note, and is read in its number's plan.
pub proof fn note_leads_home(world: Plans, number: Number, reader: Location, writer: Location) {
  require world.is_out_of_reach(number, reader)

  spec text = world.format(number, reader)
  spec source = world.source_of(text, writer)
  claim source.text.bytes + world.note_for(number, reader) == text.bytes
  claim source.home?.code == number.country_code and source.area_code.is_empty() and source.has_note

  note_is_indexed(world, number, reader)
  spec ending = world.note_for(number, reader)
  prove every byte in ending { not byte.is_digit() }
  prove text.bytes.ends_with(ending)
  prove text.size > ending.size and text[text.size - ending.size - 1].is_digit()
  prove split_after_digits(text).1.size == ending.size
  prove split_after_digits(text).1.bytes == ending
}

proof fn note_is_indexed(world: Plans, number: Number, reader: Location) {
  require world.is_out_of_reach(number, reader)

  claim world.rule_of(number) is some(rule)
    and world.notes.codes.get(world.wording_for(reader).write(rule.only_in)) == number.country_code

  if world.country_of(number) is some(home) and world.rule_of(number) is some(rule) {
    if world.country_at(reader.region) is some(own) and own.note_wording != default_wording {
      prove own.regions.any(region => rule.excludes(region))
    } else {
      prove rule.excludes("")
      prove world.notes.covers(home, default_wording, [""])
    }
  }
}

spec fn Plans.is_service(self, number: Number) -> Bool { @rule_of(number)?.is_service else false }

fn Plans.shortest_form(self, number: Number, reader: Location) -> (Form, Draft) {
  claim result.1.digits.bytes == @dialed(number, reader, result.0)
  claim result.1.spelling() == @shown(number, reader, result.0)
  claim (result.0 == :restricted) == @is_out_of_reach(number, reader)
  claim if @is_service(number) { result.0 is :national | :restricted }
  claim if result.0.is_short() {
    @country_at(reader.region) is some(home)
      and forms.is_short_for(result.1.digits, number.digits, home, reader.area_code)
      and (home.is_service(number.digits)
        or forms.reaches_only(result.1.digits, number.digits, home, reader.area_code))
  }

  claim if @is_unmatched(number) {
    result.0 != :local
      and result.1.is_ungrouped(result.1.digits.size - number.digits.size, result.1.digits.size)
  }

  country = @country_of(number)
  rule = country?.rule_for(number.digits)
  if country is some(home) and rule is some(own) and own.excludes(reader.region) {
    return (:restricted, forms.restricted(number, home, rule))
  }

  if country is some(home) and home.has_region(reader.region) {
    area_code = reader.area_code
    if forms.local(number, home, rule, area_code) is some(draft) { return (:local, draft) }
    if forms.national(number, home, rule, area_code) is some(draft) { return (:national, draft) }
  }

  (:international, forms.international(number, country, rule, @exit_prefix_for(reader)))
}

// It's empty if the reader is shown "+".
fn Plans.exit_prefix_for(self, reader: Location) -> Digits {
  // The claims on `format` go by this answer, so it needs a claim of its own.
  claim result.is_empty() or @country_at(reader.region)?.exit_prefix == result

  if reader.prefers_plus { "" } else { @country_at(reader.region)?.exit_prefix else "" }
}

// What to show for a number that's being typed.
pub data Partial {
  text: Text,
  // For each digit that was typed, in order, its byte offset in `text`.
  positions: List<Size>,
  // The byte offset in `text` where the cursor belongs.
  cursor: Size,
}

// Groups what has been typed so far. It adds and drops no digit, not even a prefix. Once the text
// says something else, such as "ext.", the rest is left as it was typed. Brackets that a prefix or
// a note may need are kept at the end.
// `cursor` is a byte offset in `typed`, and by default its end.
pub fn Plans.format_partial(self, typed: Str, reader: Location, cursor: Size? = none) -> Partial {
  require (cursor else 0) <= typed.size, "the cursor is past the end of the text"

  spec digits = Entry(typed).digits
  claim digits_in(result.text) == digits.bytes
  claim locates(result.positions, digits, result.text)

  // From any letter or sign that follows a digit, the text stays as it is. So an extension is never
  // joined to the number.
  claim every at, gap in Entry(typed).gaps {
    if at > 0 and mask.is_mark(gap) { result.text.bytes.ends_with(Entry(typed).spelling_from(at)) }
  }

  // The cursor comes after exactly the digits that it was after, and never inside a character.
  spec count = Entry(typed.first_bytes(cursor else typed.size)).digits.size
  claim result.cursor <= result.text.size
  claim result.text.is_boundary(result.cursor)
  claim every i, at in result.positions { (at < result.cursor) == (i < count) }

  entry = Entry(typed)
  route = Route(entry, @countries, @country_at(reader.region), reader.area_code)
  shown = entry.regrouped(route.grouped().layout, route.ending(entry))
  Written { text, positions } = shown.write()
  prove every at, gap in entry.gaps {
    if at > 0 and mask.is_mark(gap) { text.bytes.ends_with(entry.spelling_from(at)) }
  } by {
    keeps_ending(entry, shown, at)
  }

  passed = Entry(typed.first_bytes(cursor else typed.size))
  prove appears_at(
    text,
    shown.gaps.get(passed.digits.size) else "",
    layout.end_of(positions, passed.digits.size),
  )
  Partial { text, cursor: shown.offset_after(passed, positions), positions }
}

// Reads a finished number, as `format` writes it or as someone at `writer` would type it. A note at
// the end, such as "(GB only)" or one in any plan's wording, takes the place of `writer`.
pub fn Plans.parse(self, text: Str, writer: Location = Location {}) -> Number fails NumberError {
  // If the number's plan has patterns, one of them has room for all its digits.
  claim if succeeds and @country_of(result) is some(own) and not own.rules.is_empty() {
    any rule in own.rules { result.digits.size <= rule.mask.layout.size }
  }

  // And it starts with the domestic prefix only if one of them can. A service pattern counts only
  // for a service number.
  claim if succeeds and @country_of(result) is some(own) and not own.rules.is_empty() {
    not forms.has_prefix(result.digits, own.domestic_prefix) or any rule in own.rules {
      rule.mask.allows_at(0, own.domestic_prefix)
        and (not rule.is_service or own.is_service(result.digits))
    }
  }

  source = @source_of(text, writer)
  entry = Entry(source.text)
  extension = Extension.find(entry, @countries) else fail :not_digits
  if entry.digits.is_empty() { fail :no_digits }

  match Route(entry, @countries, source.home, source.area_code) {
    :known(call) => {
      digits = call.subscriber(entry.first_break(), source.has_note) else fail :unrecognized
      check_plausible(call.country, digits)
      number = Number(call.country.code, digits, extension.digits)
      prove @countries.has(call.country)
      prove @country_of(number) == call.country
      if extension.is_second_number(@countries) { fail :second_number }
      number
    }
    :unknown_code(_) => fail :unknown_country_code
    :unknown_home(_) => fail :no_country_code
  }
}

// A text without its note, and the plan and the area code that it's read with.
data Source { text: Str, home: read Country?, area_code: Str, has_note: Bool }

fn Plans.source_of(self, text: Str, writer: Location) -> Source {
  from self, text, writer

  claim if result.home is some(home) { @countries.has(home) }

  // A note that `format` writes leads to the plan that it's written for.
  claim every home in @countries {
    (written, last) = split_after_digits(text)
    if last.ends_with(")") and @notes.codes.get(last) == home.code {
      result.has_note
        and result.text == written
        and result.home == home
        and result.area_code.is_empty()
    }
  }

  if @notes.cut(text, @countries) is some(noted) {
    return Source { text: noted.before, home: noted.home, area_code: "", has_note: true }
  }

  Source { text, home: @country_at(writer.region), area_code: writer.area_code, has_note: false }
}
