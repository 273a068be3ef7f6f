// Shows which number is read from digits that have no country code.

part of reading

// A service number is read from its own digits, and never from any others.
pub proof fn service_is_read_as_it_stands(
  home: Country,
  area_code: Str,
  dialed: Digits,
  first_break: Size?,
) {
  spec found = call_at_home(home, area_code, dialed).subscriber(first_break)
  claim if home.is_service(dialed) { found == dialed }
  claim if found is some(digits) and home.is_service(digits) { digits == dialed }
}

// With no area code, which is how a note has them read, a national form's digits give its number.
pub proof fn national_form_reads_back(home: Country, number: Number, first_break: Size?) {
  require home.rule_for(number.digits) is not none

  claim if forms.national(number, home, home.rule_for(number.digits), "") is some(draft) {
    not has_prefix(draft.digits, home.exit_prefix)
      and call_at_home(home, "", draft.digits).subscriber(first_break) == number.digits
  }
}
