// What `format` writes, on generated plans.

import dialing { Location, Number }
import ./answers { digits_of }
import ./inputs { Key, Neighbor, Sample, spelled }
import ./model

test "formatting agrees with the model" (sample: Sample, keys: [Key; 6], area: Key) {
  plans = sample.plans()
  home = Location { region: "ZZ", area_code: area.digit }
  for size in 1..=6 {
    digits = spelled(keys[..size])
    number = Number("9", digits)
    expect plans.format(number, Location {}) == model.away(sample, "+", digits)
    expect plans.format(number, home) == model.at_home(sample, digits, area.digit)
    expect plans.format(number, Location { ..home, region: "XX" })
      == if model.note(sample, digits) == " (ZZ only)" {
        model.away(sample, "+", digits, phrase: sample.phrase)
      } else {
        model.at_home(sample, digits, area.digit)
      }
  }
}

test "each reader gets their own exit prefix and label" (
  sample: Sample,
  keys: [Key; 6],
  area: Key,
) {
  plans = sample.plans()
  home = Location { region: "ZZ", area_code: area.digit }
  away = Location { region: "YY", area_code: area.digit }
  Neighbor { exit, label, phrase, .. } = sample.neighbor
  start = exit.leaving()
  for size in 1..=6 {
    digits = spelled(keys[..size])
    number = Number("9", digits, extension: "07")
    expect plans.format(number, home)
      == "{model.at_home(sample, digits, area.digit)}{sample.label.written}07"
    expect plans.format(number, Location {}) == model.away(sample, "+", digits, " ext. 07")
    expect plans.format(number, away)
      == model.away(sample, start, digits, "{label.written}07", phrase)
    expect plans.format(number, Location { ..away, prefers_plus: true })
      == model.away(sample, "+", digits, "{label.written}07", phrase)

    // These codes have no plan, though each starts like one that does.
    for code in ["8", "91", "811"] {
      expect plans.format(Number(code, digits), away) == "{start}{code} {digits}"
      expect plans.form(Number(code, digits), home) == :international
    }
  }
}

test "a reader never dials two numbers the same way" (sample: Sample, keys: [Key; 5], area: Key) {
  plans = sample.plans()
  home = Location { region: "ZZ", area_code: area.digit }
  var owners = Map<List<u8>, Text>()
  for digits in sample.lookalikes(keys, area) {
    expect owners.put(digits_of(plans.format(Number("9", digits), home)), digits) is none
  }
}
