// Chooses what a reader is shown: the form, the exit prefix and the note's wording.

part of dialing

fn Plans.shortest_form(self, number: Number, reader: Location) -> (Form, Draft) {
  claim result.1.digits.bytes == @dialed(number, reader, result.0)
  claim result.1.spelling() == @shown(number, reader, result.0)
  claim (result.0 == :restricted) == @is_out_of_reach(number, reader)
  claim if @is_service(number) { result.0 is :national | :restricted }
  claim if result.0.is_short() {
    @country_at(reader.region) is some(home)
      and forms.is_short_for(result.1.digits, number.digits, home, reader.area_code)
      and (home.is_service(number.digits)
        or forms.reaches_only(result.1.digits, number.digits, home, reader.area_code))
  }

  claim if @is_unmatched(number) {
    result.0 != :local
      and result.1.is_ungrouped(result.1.digits.size - number.digits.size, result.1.digits.size)
  }

  country = @country_of(number)
  rule = country?.rule_for(number.digits)
  if country is some(home) and rule is some(own) and own.excludes(reader.region) {
    return (:restricted, forms.restricted(number, home, rule))
  }

  if country is some(home) and home.has_region(reader.region) {
    area_code = reader.area_code
    if forms.local(number, home, rule, area_code) is some(draft) { return (:local, draft) }
    if forms.national(number, home, rule, area_code) is some(draft) { return (:national, draft) }
  }

  (:international, forms.international(number, country, rule, @exit_prefix_for(reader)))
}

// It's empty if the reader is shown "+".
fn Plans.exit_prefix_for(self, reader: Location) -> Digits {
  // The claims on `format` go by this answer, so it needs a claim of its own.
  claim result.is_empty() or @country_at(reader.region)?.exit_prefix == result

  if reader.prefers_plus { "" } else { @country_at(reader.region)?.exit_prefix else "" }
}

fn Plans.wording_for(self, reader: Location) -> Wording {
  // The claims on `format` go by this answer, so it needs claims of its own.
  claim every country in @countries {
    if country.lists(reader.region) { result == country.note_wording }
  }

  claim if (every country in @countries { not country.lists(reader.region) }) {
    result.follows("% only")
  }

  @country_at(reader.region)?.note_wording else default_wording
}
