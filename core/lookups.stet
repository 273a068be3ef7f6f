// Keeps the plans apart, and finds the one for a region, a number or a text.

part of dialing

fn Plans.add(edit self, plan: Plan) fails PlanProblem {
  claim if succeeds {
    @countries.last() is some(added)
      and added.follows(plan)
      and @countries == old @countries + [added]
  }

  country = Country.new(plan)
  for other in @countries {
    // Nothing marks the end of a country code when it's dialed.
    if other.code.starts_with(country.code) or country.code.starts_with(other.code) {
      fail :clashing_country_code(other.code)
    }
  }

  for region in plan.regions {
    if @country_at(region) is not none { fail :repeated_region(region) }
  }

  @notes.add(country, @countries)
  @countries.push(country)
}

fn Plans.country_at(self, region: Str) -> read Country? {
  from self

  claim if result is some(found) { @countries.has(found) and found.lists(region) }
  claim every country in @countries {
    if country.lists(region) { result == country }
  }

  @countries.first_where(country => country.has_region(region))
}

fn Plans.country_of(self, number: Number) -> read Country? {
  from self

  claim if result is some(found) { @countries.has(found) and found.code == number.country_code }
  claim every country in @countries {
    if country.code == number.country_code { result == country }
  }

  @countries.first_where(country => country.code == number.country_code)
}

fn Plans.rule_of(self, number: Number) -> read Rule? {
  from self

  @country_of(number)?.rule_for(number.digits)
}

// A text without its note, and the plan and the area code that it's read with.
data Source { text: Str, home: read Country?, area_code: Str, has_note: Bool }

fn Plans.source_of(self, text: Str, writer: Location) -> Source {
  from self, text, writer

  claim if result.home is some(home) { @countries.has(home) }

  // A note that `format` writes leads to the plan that it's written for.
  claim every home in @countries {
    (written, last) = split_after_digits(text)
    if last.ends_with(")") and @notes.codes.get(last) == home.code {
      result.has_note
        and result.text == written
        and result.home == home
        and result.area_code.is_empty()
    }
  }

  if @notes.cut(text, @countries) is some(noted) {
    return Source { text: noted.before, home: noted.home, area_code: "", has_note: true }
  }

  Source { text, home: @country_at(writer.region), area_code: writer.area_code, has_note: false }
}
