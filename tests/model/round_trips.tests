// Whether what `format` writes reads back, on generated plans.

import dialing { Location, Number }
import ../../samples { field_after }
import ./inputs { Key, Sample, spelled }
import ./model

test "a matching number's international form reads back" (sample: Sample, keys: [Key; 5]) {
  plans = sample.plans()
  for size in 3..=5 {
    number = Number("9", spelled(keys[..size]), extension: "7")
    if model.winner(sample, number.digits) is none { continue }
    text = "+{model.abroad(sample, number.digits)} ext. 7"
    expect plans.parse(text) == number
    expect plans.format_partial(text, Location {}).text == text
  }
}

test "a matching number reads back where it's shown" (sample: Sample, keys: [Key; 5], area: Key) {
  plans = sample.plans()
  for digits in sample.lookalikes(keys, area) {
    if model.winner(sample, digits) is none { continue }
    number = Number("9", digits, extension: "01")
    for region in ["ZZ", "YY"] {
      reader = Location { region, area_code: area.digit }
      text = plans.format(number, reader)
      expect plans.parse(text, reader) == number

      // A field doesn't act on a note, so it may regroup a restricted form.
      field = plans.format_partial(text, reader).text
      if plans.form(number, reader) == :restricted {
        expect plans.parse(field, reader) == number
      } else {
        expect field == text
      }
    }
  }
}

test "a matching number reads back when it's typed as it's shown" (
  sample: Sample,
  keys: [Key; 5],
  area: Key,
) {
  plans = sample.plans()
  for digits in sample.lookalikes(keys, area) {
    if model.winner(sample, digits) is none { continue }
    number = Number("9", digits)
    for region in ["ZZ", "YY"] {
      reader = Location { region, area_code: area.digit }
      expect plans.parse(field_after(plans, plans.format(number, reader), reader), reader) == number
    }
  }
}

test "a matching number reads back, however long its extension is" (
  sample: Sample,
  keys: [Key; 3],
  extension: List<Key>,
) {
  if model.winner(sample, spelled(keys)) is none { return }
  plans = sample.plans()
  for start in ["", "123456"] {
    number = Number("9", spelled(keys), start + spelled(extension))
    for region in ["", "ZZ", "XX", "YY"] {
      reader = Location { region }
      expect plans.parse(plans.format(number, reader), reader) == number
    }
  }
}

test "a restricted form reads back from anywhere" (sample: Sample, keys: [Key; 5], area: Key) {
  plans = sample.plans()
  places = ["", "ZZ", "XX", "YY"].map(region => Location { region, area_code: area.digit })
  for digits in sample.lookalikes(keys, area) {
    for number in [Number("9", digits), Number("9", digits, extension: "01")] {
      for reader in places {
        if plans.form(number, reader) != :restricted { continue }
        text = plans.format(number, reader)
        for writer in places { expect plans.parse(text, writer) == number }
      }
    }
  }
}
