// The terms that the claims on `format` and `form` use. They say what has to be written, apart from
// the code that writes it, so don't merge the two.

part of dialing

// Whether the number's pattern lists regions, and the reader is in none of them.
spec fn Plans.is_out_of_reach(self, number: Number, reader: Location) -> Bool {
  @rule_of(number) is some(rule)
    and rule.only_in.size > 0
    and every region in rule.only_in { not region.equals_no_case_ascii(reader.region) }
}

spec fn Plans.is_unmatched(self, number: Number) -> Bool {
  every country in @countries {
    country.code != number.country_code or country.rule_for(number.digits) is none
  }
}

spec fn Plans.is_service(self, number: Number) -> Bool { @rule_of(number)?.is_service else false }

spec fn Plans.has_national_form(self, number: Number) -> Bool {
  @country_of(number) is some(home)
    and forms.national(number, home, @rule_of(number), "") is not none
}

// The digits that each form must have: the subscriber's own, after nothing but the form's prefixes.
// The local form leaves out the reader's own area code.
spec fn Plans.dialed(self, number: Number, reader: Location, form: Form) -> [u8] {
  match form {
    :local => number.digits.bytes.last_items(number.digits.size - reader.area_code.size)
    :national => @dialed_at_home(number)
    :international => @dialed_abroad(number, @exit_prefix_for(reader))
    :restricted if @has_national_form(number) => @dialed_at_home(number)
    :restricted => @dialed_abroad(number, [])
  }
}

spec fn Plans.dialed_at_home(self, number: Number) -> [u8] {
  if @country_of(number) is some(home) and (@rule_of(number)?.shows_prefix() else true) {
    home.domestic_prefix.bytes + number.digits.bytes
  } else {
    number.digits.bytes
  }
}

spec fn Plans.dialed_abroad(self, number: Number, exit: [u8]) -> [u8] {
  exit + number.country_code.bytes + @prefix_abroad(number) + number.digits.bytes
}

spec fn Plans.prefix_abroad(self, number: Number) -> [u8] {
  if @country_of(number) is some(own) and own.keeps_prefix_abroad {
    own.domestic_prefix.bytes
  } else {
    []
  }
}

// The text of each form, with the separators of the most specific pattern that matches.
spec fn Plans.shown(self, number: Number, reader: Location, form: Form) -> [u8] {
  rule = @rule_of(number)
  match form {
    :local => laid_out(@dialed(number, reader, form), rule?.local else [])
    :international => @shown_abroad(number, @exit_prefix_for(reader))
    :restricted if not @has_national_form(number) => @shown_abroad(number, [])
    :national | :restricted => laid_out(@dialed_at_home(number), rule?.national else [])
  }
}

spec fn Plans.shown_abroad(self, number: Number, exit: [u8]) -> [u8] {
  start = if exit.is_empty() { "+".bytes } else { exit + " ".bytes }
  start
    + number.country_code.bytes
    + " ".bytes
    + @prefix_abroad(number)
    + laid_out(number.digits, @rule_of(number)?.mask.layout else [])
}

spec fn Plans.label_for(self, reader: Location) -> Gap {
  claim is_mark(result)

  if @country_at(reader.region) is some(home) {
    home.extension_label
  } else {
    plans.default_extension_label
  }
}

spec fn Plans.note_for(self, number: Number, reader: Location) -> [u8] {
  if @is_out_of_reach(number, reader) and @rule_of(number) is some(rule) {
    @wording_for(reader).write(rule.only_in).bytes
  } else {
    []
  }
}
