// Shows what holds between calls: for two numbers, for two readers, and from writing to reading.

part of dialing

// No reader is given the same digits as the short form of two different numbers.
pub proof fn short_forms_differ(world: Plans, a: Number, b: Number, reader: Location) {
  require world.form(a, reader).is_short(), world.form(b, reader).is_short()
  require a.country_code != b.country_code or a.digits != b.digits

  claim world.dialed(a, reader, world.form(a, reader))
    != world.dialed(b, reader, world.form(b, reader))
}

// In its regions, a service number is shown as its own digits, grouped by its pattern.
pub proof fn service_is_shown_as_it_stands(world: Plans, service: Number, reader: Location) {
  require world.is_service(service), not world.is_out_of_reach(service, reader)

  claim world.form(service, reader) == :national
  claim world.shown(service, reader, :national)
    == laid_out(service.digits, world.rule_of(service)?.mask.layout else [])
}

// Nowhere in its plan are a service number's digits the short form of another number.
pub proof fn others_give_way(world: Plans, service: Number, other: Number, reader: Location) {
  require world.is_service(service), world.form(other, reader).is_short()
  require other.country_code == service.country_code, other.digits != service.digits

  claim world.dialed(other, reader, world.form(other, reader)) != service.digits.bytes
}

// The restricted form shows what a reader in the number's regions sees, if they have no area code
// and prefer "+".
pub proof fn restricted_is_as_in_its_regions(
  world: Plans,
  number: Number,
  reader: Location,
  insider: Location,
) {
  require world.is_out_of_reach(number, reader), not world.is_out_of_reach(number, insider)
  require insider.area_code.is_empty(), insider.prefers_plus

  claim world.shown(number, reader, :restricted)
    == world.shown(number, insider, world.form(number, insider))

  prove world.country_of(number) is some(home) and home.lists(insider.region)
  prove insider.area_code == ""
  prove world.form(number, insider)
    == if world.has_national_form(number) { :national } else { :international }
}

// Wherever a restricted form is read, it loses just its note, and is read in its number's plan.
pub proof fn note_leads_home(world: Plans, number: Number, reader: Location, writer: Location) {
  require world.is_out_of_reach(number, reader)

  spec text = world.format(number, reader)
  spec source = world.source_of(text, writer)
  claim source.text.bytes + world.note_for(number, reader) == text.bytes
  claim source.home?.code == number.country_code and source.area_code.is_empty() and source.has_note

  note_is_indexed(world, number, reader)
  spec ending = world.note_for(number, reader)
  prove every byte in ending { not byte.is_digit() }
  prove text.bytes.ends_with(ending)
  prove text.size > ending.size and text[text.size - ending.size - 1].is_digit()
  prove split_after_digits(text).1.size == ending.size
  prove split_after_digits(text).1.bytes == ending
}

proof fn note_is_indexed(world: Plans, number: Number, reader: Location) {
  require world.is_out_of_reach(number, reader)

  claim world.rule_of(number) is some(rule)
    and world.notes.codes.get(world.wording_for(reader).write(rule.only_in)) == number.country_code

  if world.country_of(number) is some(home) and world.rule_of(number) is some(rule) {
    if world.country_at(reader.region) is some(own) and own.note_wording != default_wording {
      prove own.regions.any(region => rule.excludes(region))
    } else {
      prove rule.excludes("")
      prove world.notes.covers(home, default_wording, readers_anywhere)
    }
  }
}
