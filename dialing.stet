// Writes telephone numbers from numbering plans that the caller supplies, with the grouping and
// prefixes that suit the place the reader is calling from.

pub module

// Numbers come from strangers, so every index and conversion has to be proved safe.
must only panic explicitly

import ./core/characters { is_mark }
import ./core/country { Country, Rule }
import ./core/entry { Entry, keeps_ending }
import ./core/extension { Extension }
import ./core/field
import ./core/forms
import ./core/layout { Draft, Gap, Written, digits_in, laid_out, locates }
import ./core/mask
import ./core/note_reader { NoteReader, readers_anywhere, split_after_digits }
import ./core/number as numbers
import ./core/plan as plans
import ./core/reading { Route }
import ./core/subscriber { check_plausible, choose_subscriber }
import ./core/wording { Wording, default_wording }

// This file has what a user calls. Its parts have the private steps, and the proofs.
part core/lookups, core/writing, core/proofs/terms, core/proofs/across_calls

pub type Digits = layout.Digits
pub type Form = forms.Form
pub type Plan = plans.Plan
pub type Pattern = plans.Pattern
pub type PlanError = plans.PlanError
pub type PlanProblem = plans.PlanProblem
pub type MaskError = mask.MaskError
pub type Number = numbers.Number
pub type NumberError = numbers.NumberError

// Where the reader is calling from. `Location {}` is anywhere, and gets forms that start with "+".
pub data Location {
  // One of a plan's regions, in either case. Any other is the same as anywhere.
  region: Text = "",
  // Without the domestic prefix, so "20" for London. If it's empty, no local form is used.
  area_code: Text = "",
  // Whether to show "+" in place of the exit prefix, as suits a mobile phone.
  prefers_plus: Bool = false,
}

// What to show for a number that's being typed.
pub data Partial {
  text: Text,
  // For each digit that was typed, in order, its byte offset in `text`.
  positions: List<Size>,
  // The byte offset in `text` where the cursor belongs.
  cursor: Size,
}

// Numbering plans that have been checked. Make one and keep it.
pub type Plans { countries: List<Country>, notes: NoteReader }
  claim every j, later in @countries {
    every i in 0..j { @countries[i].is_apart_from(later) }
  }
  claim @notes.is_complete(@countries)

// Checks the plans, each by itself and against the others.
pub fn Plans.new(supplied: [Plan]) -> Plans fails PlanError {
  claim if succeeds {
    result.countries.size == supplied.size
      and every i, plan in supplied { result.countries[i].follows(plan) }
  }

  var checked = Plans { countries: [], notes: NoteReader() }
  for plan in supplied {
    checked.add(plan) catch problem { fail PlanError { country_code: plan.country_code, problem } }
  }

  checked
}

// Reads a finished number, as `format` writes it or as someone at `writer` would type it. A note at
// the end, such as "(GB only)" or one in any plan's wording, takes the place of `writer`.
pub fn Plans.parse(self, text: Str, writer: Location = Location {}) -> Number fails NumberError {
  // If the number's plan has patterns, one of them has room for all its digits.
  claim if succeeds and @country_of(result) is some(own) and not own.rules.is_empty() {
    any rule in own.rules { result.digits.size <= rule.mask.layout.size }
  }

  // And it starts with the domestic prefix only if one of them can. A service pattern counts only
  // for a service number.
  claim if succeeds and @country_of(result) is some(own) and not own.rules.is_empty() {
    not forms.has_prefix(result.digits, own.domestic_prefix) or any rule in own.rules {
      rule.mask.allows_at(0, own.domestic_prefix)
        and (not rule.is_service or own.is_service(result.digits))
    }
  }

  source = @source_of(text, writer)
  entry = Entry(source.text)
  extension = Extension.find(entry, @countries) else fail :not_digits
  if entry.digits.is_empty() { fail :no_digits }

  match Route(entry, @countries, source.home, source.area_code) {
    :known(call) => {
      digits = choose_subscriber(call, entry.first_break(), source.has_note) else fail :unrecognized
      check_plausible(call.country, digits)
      number = Number(call.country.code, digits, extension.digits)
      prove @countries.has(call.country)
      prove @country_of(number) == call.country
      if extension.is_second_number(@countries) { fail :second_number }
      number
    }
    :unknown_code(_) => fail :unknown_country_code
    :unknown_home(_) => fail :no_country_code
  }
}

// Writes a number the way that it's dialed from the reader's location. If it can't be dialed from
// there, a note in the reader's wording says where it can.
pub fn Plans.format(self, number: Number, reader: Location) -> Text {
  claim digits_in(result) == @dialed(number, reader, @form(number, reader)) + number.extension.bytes

  // The number is grouped by its own pattern, and the reader's label sets any extension apart.
  claim result.bytes
    == @shown(number, reader, @form(number, reader))
      + (if number.extension.is_empty() {
        []
      } else {
        @label_for(reader).bytes + number.extension.bytes
      })
      + @note_for(number, reader)

  // Whoever can't dial the number is told so, and for anyone else nothing follows its digits.
  claim if @is_out_of_reach(number, reader) {
    result.bytes.ends_with(@wording_for(reader).after.bytes + ")".bytes)
  } else {
    result.bytes.last() is not some(last) or last.is_digit()
  }

  // A note comes right after a digit.
  claim if @is_out_of_reach(number, reader) {
    result.get(result.size - @note_for(number, reader).size - 1) is some(last) and last.is_digit()
  }

  // A number that matches no pattern has its digits side by side.
  claim if @is_unmatched(number) { result.contains(number.digits) }

  (form, draft) = @shortest_form(number, reader)
  label: Gap = @country_at(reader.region)?.extension_label else plans.default_extension_label
  whole = draft.then(label, number.extension)
  written = whole.write()

  prove written.text.bytes == whole.spelling()
  prove if @is_unmatched(number) { written.text.contains(number.digits) }

  if form == :restricted and @rule_of(number) is some(rule) {
    return written.text + @wording_for(reader).write(rule.only_in)
  }

  written.text
}

// Returns the form that `format` uses.
pub fn Plans.form(self, number: Number, reader: Location) -> Form {
  claim (result == :restricted) == @is_out_of_reach(number, reader)

  // A short form is only for a reader whom it connects to the number.
  claim if result.is_short() { @country_at(reader.region)?.code == number.country_code }
  claim if result == :local {
    not reader.area_code.is_empty() and number.digits.starts_with(reader.area_code)
  }

  // The reader's area code is all of the number's, by the pattern that groups it.
  claim if result == :local {
    @country_of(number)?.rule_for(number.digits) is some(rule)
      and rule.local is some(gaps)
      and reader.area_code.size == rule.mask.layout.size - gaps.size
  }

  // A short form never starts a call abroad, and a local one never starts a national call.
  claim if result.is_short() and @country_at(reader.region) is some(home) {
    dialed = @dialed(number, reader, result)
    (home.exit_prefix.is_empty() or not dialed.starts_with(home.exit_prefix))
      and (result == :national
        or home.domestic_prefix.is_empty()
        or not dialed.starts_with(home.domestic_prefix))
  }

  @shortest_form(number, reader).0
}

// Groups what has been typed so far. It adds and drops no digit, not even a prefix. Once the text
// says something else, such as "ext.", the rest is left as it was typed. Brackets that a prefix or
// a note may need are kept at the end.
// `cursor` is a byte offset in `typed`, and by default its end.
pub fn Plans.format_partial(self, typed: Str, reader: Location, cursor: Size? = none) -> Partial {
  require (cursor else 0) <= typed.size, "the cursor is past the end of the text"

  spec digits = Entry(typed).digits
  claim digits_in(result.text) == digits.bytes
  claim locates(result.positions, digits, result.text)

  // From any letter or sign that follows a digit, the text stays as it is. So an extension is never
  // joined to the number.
  claim every at, gap in Entry(typed).gaps {
    if at > 0 and is_mark(gap) { result.text.bytes.ends_with(Entry(typed).spelling_from(at)) }
  }

  // The cursor comes after exactly the digits that it was after, and never inside a character.
  spec count = Entry(typed.first_bytes(cursor else typed.size)).digits.size
  claim result.cursor <= result.text.size
  claim result.text.is_boundary(result.cursor)
  claim every i, at in result.positions { (at < result.cursor) == (i < count) }

  entry = Entry(typed)
  route = Route(entry, @countries, @country_at(reader.region), reader.area_code)
  shown = entry.regrouped(field.group(route).layout, field.ending(route, entry))
  Written { text, positions } = shown.write()
  prove every at, gap in entry.gaps {
    if at > 0 and is_mark(gap) { text.bytes.ends_with(entry.spelling_from(at)) }
  } by {
    keeps_ending(entry, shown, at)
  }

  passed = Entry(typed.first_bytes(cursor else typed.size))
  prove appears_at(
    text,
    shown.gaps.get(passed.digits.size) else "",
    layout.end_of(positions, passed.digits.size),
  )
  Partial { text, cursor: shown.offset_after(passed, positions), positions }
}
