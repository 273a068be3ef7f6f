// Shows which number is read from digits that have no country code.

part of subscriber

// A service number is read from its own digits, and never from any others.
pub proof fn service_is_read_as_it_stands(
  home: Country,
  area_code: Str,
  dialed: Digits,
  first_break: Size?,
  has_note: Bool,
) {
  spec found = choose_subscriber(call_at_home(home, area_code, dialed), first_break, has_note)
  claim if home.is_service(dialed) { found == dialed }
  claim if found is some(digits) and home.is_service(digits) { digits == dialed }
}

// With no area code, which is how a note has them read, a national form's digits give its number.
pub proof fn national_form_reads_back(
  home: Country,
  number: Number,
  first_break: Size?,
  has_note: Bool,
) {
  require home.rule_for(number.digits) is not none

  claim if forms.national(number, home, home.rule_for(number.digits), "") is some(draft) {
    not has_prefix(draft.digits, home.exit_prefix)
      and choose_subscriber(call_at_home(home, "", draft.digits), first_break, has_note)
        == number.digits
  }
}

// With a note, the grouping doesn't matter. And digits that start like the domestic prefix are only
// read whole if that's how their number is dialed.
pub proof fn note_never_hides_a_prefix(home: Country, dialed: Digits, first_break: Size?) {
  spec call = call_at_home(home, "", dialed)
  spec found = choose_subscriber(call, first_break, true)
  claim found == choose_subscriber(call, none, true)
  claim if found == dialed and has_prefix(dialed, home.domestic_prefix) {
    home.rule_for(dialed) is some(rule) and not rule.shows_prefix()
  }
}
