// Compares the package with a plain model, on generated plans. They use few digits, so that
// patterns often overlap and numbers often start like a prefix.

import dialing { Location, Number, NumberError, Pattern, Plan, Plans }
import ../samples { field_after }

table Place | source: Str | allows: Str {
  zero      | "0"         | "0"
  one       | "1"         | "1"
  low       | "[01]"      | "01"
  high      | "[1-9]"     | "123456789"
  wild      | "x"         | "0123456789"
}

table Key | digit: Str {
  zero    | "0"
  one     | "1"
  two     | "2"
}

fn spelled(keys: [Key]) -> Text { keys.map(key => key.digit).join("") }

table Prefix | digits: Str {
  absent     | ""
  zero       | "0"
  zeros      | "00"
  long       | "012"
}

fn Prefix.leaving(self) -> Text {
  if self == :absent { "+" } else { "{@digits} " }
}

table Label | written: Str {
  usual     | " ext. "
  letter    | "x"
  sign      | "#"
  cyrillic  | " Доб. "
  dashed    | "-(p)-"
  comma     | ", "
}

table Phrase | wording: Str {
  usual      | "% only"
  leading    | "nur %"
  unspaced   | "%のみ"
  around     | "Только в %!"
  bracketed  | "% (free, or not) :)"
}

type Few = Int where 0 <= it <= 2

// Every number can be dialed in ZZ, and only some in its plan's other region, XX.
table Limit    | regions: Str | is_service: Bool {
  home         | "ZZ"         | false
  both         | "xx, zz"     | false
  home_service | "ZZ"         | true
  both_service | "xx, zz"     | true
}

table Width | open: Str | close: Str {
  ascii     | "("       | ")"
  full      | "（"      | "）"
}

data Shape {
  area: Place,
  rest: [Place; 2],
  optional: Few,
  hides_prefix: Bool,
  has_local: Bool,
  brackets_area: Bool,
  widths: [Width; 2],
  limit: Limit?,
}

fn Shape.first_group(self, area: Str) -> Text {
  if @brackets_area { "{@widths[0].open}{area}{@widths[1].close}" } else { area }
}

// The plan for the code 9 and the regions ZZ and XX.
data Sample {
  shapes: List<Shape>,
  exit: Prefix,
  domestic: Prefix,
  keeps_prefix: Bool,
  label: Label,
  phrase: Phrase,
  neighbor: Neighbor,
}

// The plan for the code 81 and the region YY. Its pattern shows if it's used for another's number.
data Neighbor {
  exit: Prefix,
  keeps_prefix: Bool,
  label: Label,
  phrase: Phrase,
  is_listed_first: Bool,
}

fn Neighbor.plan(self) -> Plan {
  Plan {
    country_code: "81",
    regions: ["Z", "YY"],
    exit_prefix: @exit.digits,
    domestic_prefix: "5",
    keeps_prefix_abroad: @keeps_prefix,
    extension_label: @label.written,
    note_wording: @phrase.wording,
    patterns: [Pattern { digits: "x/?????" }],
  }
}

// Each pattern has its own number of dashes, so the output shows which one won.
fn dashes(index: Size) -> Text { "-".repeat(index + 1) }

fn Sample.plans(self) -> Plans {
  var patterns = List<Pattern>()
  for index, shape in @shapes {
    rest = shape.rest.map(place => place.source).join("") + "?".repeat(shape.optional)
    service = @is_service(shape)
    patterns.push(Pattern {
      digits: "{shape.first_group(shape.area.source)}{dashes(index)}{rest}",
      national: if service { none } else { "({@national_prefix(shape)}x){dashes(index)}{rest}" },
      local: if @has_local(shape) { "x.x" + "?".repeat(shape.optional) } else { none },
      only_in: if @limit(shape) is some(limit) {
        limit.regions.split(',').map(region => "{region.trim()}")
      } else {
        []
      },
      service,
    })
  }

  own = Plan {
    country_code: "9",
    regions: ["ZZ", "XX"],
    exit_prefix: @exit.digits,
    domestic_prefix: @domestic.digits,
    keeps_prefix_abroad: @keeps_prefix,
    extension_label: @label.written,
    note_wording: @phrase.wording,
    patterns,
  }

  Plans(if @neighbor.is_listed_first { [@neighbor.plan(), own] } else { [own, @neighbor.plan()] })
}

// A plan is refused if patterns for the same numbers have different limits, so they share the
// first's.
fn Sample.limit(self, shape: Shape) -> Limit? {
  @shapes.first_where(
    first => (first.area, first.rest, first.optional) == (shape.area, shape.rest, shape.optional)
  )?.limit
}

// A service pattern that could start with the exit prefix would get its plan refused.
fn Sample.is_service(self, shape: Shape) -> Bool {
  (@limit(shape)?.is_service else false) and (@exit == :absent or not shape.can_start(@exit))
}

fn Sample.is_service_number(self, digits: Str) -> Bool {
  @winner(digits) is some(index) and @is_service(@shapes[index])
}

fn Sample.has_local(self, shape: Shape) -> Bool { shape.has_local and not @is_service(shape) }

fn Sample.national_prefix(self, shape: Shape) -> Text {
  if @is_service(shape) { return "" }
  if shape.hides_prefix and not @keeps_prefix { "" } else { @domestic.digits }
}

fn Sample.winner(self, digits: Str) -> Size? {
  var ranked = List<(Int, Int, Size)>()
  for index, shape in @shapes {
    places = [shape.area, shape.rest[0], shape.rest[1]]
    var count = if 3 <= digits.size <= 3 + shape.optional { 1 } else { continue }
    for at, place in places {
      count *= if place.allows.has(digits[at]) { place.allows.size } else { 0 }
    }

    if count > 0 { ranked.push((count, shape.optional, index)) }
  }

  (try ranked.min()).2
}

fn Sample.abroad(self, digits: Str) -> Text {
  prefix = if @keeps_prefix { @domestic.digits } else { "" }
  index = @winner(digits) else return "9 {prefix}{digits}"
  "9 {prefix}{@shapes[index].first_group(digits[..1])}{dashes(index)}{digits[1..]}"
}

fn starts(digits: Str, prefix: Prefix) -> Bool {
  prefix != :absent and digits.starts_with(prefix.digits)
}

// Whether some other number that has a pattern can be dialed this way.
fn Sample.is_taken(self, dialed: Str, digits: Str, area_code: Str) -> Bool {
  if dialed != digits
      and @winner(dialed) is some(index)
      and @national_prefix(@shapes[index]) == "" {
    return true
  }

  is_prefixed = starts(dialed, @domestic)
  other: Text = if is_prefixed { dialed[@domestic.digits.size..] } else { area_code + dialed }
  if @is_service_number(other) { return false }
  other != digits
    and @winner(other) is some(index)
    and (is_prefixed or (@shapes[index].has_local and area_code != ""))
}

fn Sample.at_home(self, digits: Str, area_code: Str, prefers_plus: Bool = false) -> Text {
  var prefix: Text = @domestic.digits, national = "{prefix}{digits}"
  if @winner(digits) is some(index) {
    (area, rest) = (digits[..1], digits[1..])
    if @is_service_number(digits) {
      return "{@shapes[index].first_group(area)}{dashes(index)}{rest}"
    }

    is_mistaken =
      starts(rest, @domestic) or starts(rest, @exit) or @is_taken(rest, digits, area_code)
    if @shapes[index].has_local and area == area_code and not is_mistaken {
      return "{rest[..1]}.{rest[1..]}"
    }

    prefix = @national_prefix(@shapes[index])
    national = "({prefix}{area}){dashes(index)}{rest}"
  }

  is_unsafe = starts(prefix + digits, @exit) or @is_taken(prefix + digits, digits, area_code)
  start: Text = if prefers_plus { "+" } else { @exit.leaving() }
  if is_unsafe { start + @abroad(digits) } else { national }
}

// The note for a reader outside the plan, which is empty unless the number is limited.
fn Sample.note(self, digits: Str, phrase: Phrase = :usual) -> Text {
  index = @winner(digits) else return ""
  limit = @shapes[index].limit else return ""
  " ({phrase.wording.replace("%", limit.regions)})"
}

// What a reader outside the plan sees, if their calls abroad have this start.
fn Sample.away(
  self,
  start: Str,
  digits: Str,
  extension: Str = "",
  phrase: Phrase = :usual,
) -> Text {
  note = @note(digits, phrase)
  number = if note.is_empty() {
    start + @abroad(digits)
  } else {
    @at_home(digits, "", prefers_plus: true)
  }

  number + extension + note
}

test "formatting agrees with the model" (sample: Sample, keys: [Key; 6], area: Key) {
  plans = sample.plans()
  home = Location { region: "ZZ", area_code: area.digit }
  for size in 1..=6 {
    digits = spelled(keys[..size])
    number = Number("9", digits)
    expect plans.format(number, Location {}) == sample.away("+", digits)
    expect plans.format(number, home) == sample.at_home(digits, area.digit)
    expect plans.format(number, Location { ..home, region: "XX" })
      == if sample.note(digits) == " (ZZ only)" {
        sample.away("+", digits, phrase: sample.phrase)
      } else {
        sample.at_home(digits, area.digit)
      }
  }
}

test "each reader gets their own exit prefix and label" (
  sample: Sample,
  keys: [Key; 6],
  area: Key,
) {
  plans = sample.plans()
  home = Location { region: "ZZ", area_code: area.digit }
  away = Location { region: "YY", area_code: area.digit }
  Neighbor { exit, label, phrase, .. } = sample.neighbor
  start = exit.leaving()
  for size in 1..=6 {
    digits = spelled(keys[..size])
    number = Number("9", digits, extension: "07")
    expect plans.format(number, home)
      == "{sample.at_home(digits, area.digit)}{sample.label.written}07"
    expect plans.format(number, Location {}) == sample.away("+", digits, " ext. 07")
    expect plans.format(number, away) == sample.away(start, digits, "{label.written}07", phrase)
    expect plans.format(number, Location { ..away, prefers_plus: true })
      == sample.away("+", digits, "{label.written}07", phrase)

    // These codes have no plan, though each starts like one that does.
    for code in ["8", "91", "811"] {
      expect plans.format(Number(code, digits), away) == "{start}{code} {digits}"
      expect plans.form(Number(code, digits), home) == :international
    }
  }
}

test "a field keeps each form's extension apart" (sample: Sample, keys: [Key; 6], area: Key) {
  plans = sample.plans()
  for size in 1..=6 {
    number = Number("9", spelled(keys[..size]), extension: "01")
    for (region, label) in [("ZZ", sample.label), ("YY", sample.neighbor.label)] {
      reader = Location { region, area_code: area.digit }
      alone = plans.format_partial(plans.format(Number("9", number.digits), reader), reader)
      whole = plans.format_partial(plans.format(number, reader), reader)
      note = if region == "YY" { sample.note(number.digits, sample.neighbor.phrase) } else { "" }
      expect whole.text == "{try alone.text.strip_suffix(note)}{label.written}01{note}"
    }
  }
}

test "a matching number's international form reads back" (sample: Sample, keys: [Key; 5]) {
  plans = sample.plans()
  for size in 3..=5 {
    number = Number("9", spelled(keys[..size]), extension: "7")
    if sample.winner(number.digits) is none { continue }
    text = "+{sample.abroad(number.digits)} ext. 7"
    expect plans.parse(text) == number
    expect plans.format_partial(text, Location {}).text == text
  }
}

// The numbers likeliest to be mistaken for one another: the last few keys, alone or after an area
// code or a prefix.
fn Sample.lookalikes(self, keys: [Key], area: Key) -> Set<Text> {
  var found = Set<Text>()
  for start in ["", area.digit, @domestic.digits, @exit.digits] {
    for at in 0..keys.size { found.add(start + spelled(keys[at..])) }
  }

  found
}

test "a reader never dials two numbers the same way" (sample: Sample, keys: [Key; 5], area: Key) {
  plans = sample.plans()
  home = Location { region: "ZZ", area_code: area.digit }
  var owners = Map<List<u8>, Text>()
  for digits in sample.lookalikes(keys, area) {
    expect owners.put(digits_of(plans.format(Number("9", digits), home)), digits) is none
  }
}

test "a matching number reads back where it's shown" (sample: Sample, keys: [Key; 5], area: Key) {
  plans = sample.plans()
  for digits in sample.lookalikes(keys, area) {
    if sample.winner(digits) is none { continue }
    number = Number("9", digits, extension: "01")
    for region in ["ZZ", "YY"] {
      reader = Location { region, area_code: area.digit }
      text = plans.format(number, reader)
      expect plans.parse(text, reader) == number

      // A field doesn't act on a note, so it may regroup a restricted form.
      field = plans.format_partial(text, reader).text
      if plans.form(number, reader) == :restricted {
        expect plans.parse(field, reader) == number
      } else {
        expect field == text
      }
    }
  }
}

table Stroke | typed: Str | digit: Str {
  zero       | "0"        | "0"
  one        | "1"        | "1"
  two        | "2"        | "2"
  arabic     | "١"        | "1"
  wide       | "０"       | "0"
  plus       | "+"        | ""
  open       | "("        | ""
  close      | ")"        | ""
  wide_open  | "（"       | ""
  wide_close | "）"       | ""
  dash       | "–"        | ""
  letter     | "é"        | ""
}

fn digits_of(text: Str) -> List<u8> { text.bytes.filter(byte => byte is '0'..='9') }

test "typing keeps every digit, and the cursor between the same two" (
  sample: Sample,
  strokes: List<Stroke>,
  has_plus: Bool,
) {
  plans = sample.plans()
  home = Location { region: "ZZ", area_code: "1" }
  start = if has_plus { "+" } else { "" }
  typed = start + strokes.map(stroke => stroke.typed).join("")
  digits = strokes.map(stroke => stroke.digit).join("")
  for count in 0..=strokes.size {
    cursor = start.size + strokes[..count].sum(stroke => stroke.typed.size)
    partial = plans.format_partial(typed, home, cursor)
    expect digits_of(partial.text) == digits.bytes
    expect partial.positions.map(at => partial.text[at]) == digits.bytes
    expect digits_of(partial.text[..partial.cursor]).size
      == strokes[..count].sum(stroke => stroke.digit.size)
  }
}

type Outcome = accepted(Number) | refused(NumberError)

fn outcome(plans: Plans, text: Str, writer: Location) -> Outcome {
  number = plans.parse(text, writer) catch error { return :refused(error) }
  :accepted(number)
}

test "a field never changes which number follows a country code" (sample: Sample, keys: [Key; 7]) {
  plans = sample.plans()
  away = Location { region: "YY" }
  for start in ["+9", "+9{sample.domestic.digits}", "{sample.neighbor.exit.leaving()}9"] {
    var typed = copy start, field = plans.format_partial(start, away).text
    for key in keys {
      typed.add(key.digit)
      field = plans.format_partial(field + key.digit, away).text
      pasted = plans.format_partial(typed, away).text
      expect outcome(plans, field, away) == outcome(plans, typed, away)
      expect outcome(plans, pasted, away) == outcome(plans, typed, away)
    }
  }
}

test "a field never changes what a prefix's brackets mean" (sample: Sample, keys: [Key; 7]) {
  plans = sample.plans()
  away = Location { region: "YY" }
  for start in ["+", sample.neighbor.exit.leaving()] {
    for size in 1..=7 {
      typed = "{start}9 ({sample.domestic.digits}){spelled(keys[..size])}"
      pasted = plans.format_partial(typed, away).text
      expect outcome(plans, pasted, away) == outcome(plans, typed, away)
    }
  }
}

test "a formatted number can be edited into any that matches" (sample: Sample, keys: [Key; 5]) {
  plans = sample.plans()
  for start in ["", sample.domestic.digits] {
    digits = start + spelled(keys)
    for size in 3..=5 {
      if sample.winner(digits[..size]) is none { continue }
      for old_size in 3..size {
        // A service number is never written after its country code.
        if sample.is_service_number(digits[..old_size]) { continue }
        edited = "+{sample.abroad(digits[..old_size])}{digits[old_size..size]}"
        field = plans.format_partial(edited, Location {}).text
        expect plans.parse(field) == Number("9", digits[..size])
      }
    }
  }
}

fn Sample.needs_prefix(self, digits: Str) -> Bool {
  @winner(digits) is some(index) and not @national_prefix(@shapes[index]).is_empty()
}

test "a national form that's cut short never gains its prefix" (sample: Sample, keys: [Key; 5]) {
  plans = sample.plans()
  home = Location { region: "ZZ" }
  for size in 3..=5 {
    number = Number("9", spelled(keys[..size]))
    if not sample.needs_prefix(number.digits) or plans.form(number, home) != :national { continue }
    text = plans.format(number, home)
    for missing in 1..=size - 2 {
      :accepted(found) = outcome(plans, text[..text.size - missing], home) else continue

      // The same digits may be the right way to dial a number that has no prefix.
      expect found.digits == number.digits[..size - missing]
        or not sample.needs_prefix(found.digits)
    }
  }
}

fn Shape.can_start(self, prefix: Prefix) -> Bool {
  places = [@area, @rest[0], @rest[1]]
  every at, digit in prefix.digits.bytes { places[at].allows.has(digit) }
}

// The patterns that can start like the domestic prefix, of those that count for these digits.
fn Sample.rivals(self, digits: Str) -> List<Shape> {
  @shapes.filter(
    shape => shape.can_start(@domestic) and (@is_service_number(digits) or not @is_service(shape))
  )
}

// The subscriber's own digits, out of those that follow the country code.
fn Sample.subscriber(self, dialed: Str, is_bracketed: Bool) -> Text {
  if not starts(dialed, @domestic) { return dialed }
  rest = dialed[@domestic.digits.size..]
  if @keeps_prefix { return rest }

  rivals = @rivals(dialed)
  is_rest_better = @winner(rest) is not none and @winner(dialed) is none
  is_dropped = if is_bracketed {
    is_rest_better or @domestic.digits.size > 1 or not rivals.any(shape => shape.brackets_area)
  } else {
    is_rest_better and rivals.is_empty()
  }

  if is_dropped { rest } else { dialed }
}

// Why a subscriber's digits are refused after the country code, if they are.
fn Sample.refusal(self, digits: Str) -> NumberError? {
  if digits.is_empty() { return :no_digits }
  if @shapes.is_empty() or @winner(digits) is not none { return none }
  if starts(digits, @domestic) and @rivals(digits).is_empty() { return :stray_prefix }

  if @shapes.all(shape => digits.size > 3 + shape.optional) { return :too_many_digits }
  none
}

test "reading after a country code agrees with the model" (sample: Sample, keys: [Key; 7]) {
  plans = sample.plans()
  prefix = sample.domestic.digits
  for (written, lead) in [("", ""), (prefix, prefix), ("({prefix})"[..], prefix)] {
    for size in 1..=7 {
      rest = spelled(keys[..size])
      digits = sample.subscriber(lead + rest, is_bracketed: written != lead)
      expected: Outcome = if sample.refusal(digits) is some(error) {
        :refused(error)
      } else {
        :accepted(Number("9", digits, extension: "01"))
      }

      for start in ["+", sample.neighbor.exit.leaving()] {
        text = "{start}9 {written}{rest} x01"
        expect outcome(plans, text, Location { region: "YY" }) == expected
      }
    }
  }
}

test "a restricted form reads back from anywhere" (sample: Sample, keys: [Key; 5], area: Key) {
  plans = sample.plans()
  places = ["", "ZZ", "XX", "YY"].map(region => Location { region, area_code: area.digit })
  for digits in sample.lookalikes(keys, area) {
    for number in [Number("9", digits), Number("9", digits, extension: "01")] {
      for reader in places {
        if plans.form(number, reader) != :restricted { continue }
        text = plans.format(number, reader)
        for writer in places { expect plans.parse(text, writer) == number }
      }
    }
  }
}

test "in its plan, a service number is read from its own digits and no others" (
  sample: Sample,
  keys: [Key; 5],
  area: Key,
) {
  plans = sample.plans()
  for digits in sample.lookalikes(keys, area) {
    for region in ["ZZ", "XX"] {
      writer = Location { region, area_code: area.digit }
      if sample.is_service_number(digits) {
        expect plans.parse(digits, writer) == Number("9", digits)
        expect plans.format_partial(digits, writer).text == sample.at_home(digits, area.digit)
      } else if outcome(plans, digits, writer) is :accepted(found) {
        expect not sample.is_service_number(found.digits)
      }
    }
  }
}

test "a matching number reads back, however long its extension is" (
  sample: Sample,
  keys: [Key; 3],
  extension: List<Key>,
) {
  if sample.winner(spelled(keys)) is none { return }
  plans = sample.plans()
  for start in ["", "123456"] {
    number = Number("9", spelled(keys), start + spelled(extension))
    for region in ["", "ZZ", "XX", "YY"] {
      reader = Location { region }
      expect plans.parse(plans.format(number, reader), reader) == number
    }
  }
}

table Pause | written: Str {
  space     | " "
  line      | "\n"
}

test "digits after a label are an extension only if they don't look like a second number" (
  sample: Sample,
  keys: [Key; 4],
  after: [(Pause?, Key); 9],
) {
  plans = sample.plans()
  own = [sample.label, sample.neighbor.label]
  number = "+9 {spelled(keys)}"
  for label in [",", " - , ", ", ext. ", " x", "#", own[0].written, own[1].written] {
    is_clear = label.has('x') or not label.has(',') or own.has(:comma)
    for size in 1..=9 {
      digits = after[..size].map(((_, key)) => key.digit).join("")
      spaced = after[..size].map(((pause, key)) => "{pause?.written else ""}{key.digit}").join("")
      for written in [digits, spaced] {
        is_extension = size <= 6 or (is_clear and written.trim() == digits)
        expected: Outcome = match outcome(plans, number, Location {}) {
          :accepted(found) if is_extension => :accepted(Number("9", found.digits, digits))
          :accepted(_) => :refused(:second_number)
          :refused(error) => :refused(error)
        }

        expect outcome(plans, "{number}{label}{written}", Location {}) == expected
      }
    }
  }
}

// Writes a text's brackets in each of these widths by turns.
fn in_widths(text: Str, widths: [Width]) -> Text {
  var written = "", count = 0
  for char in text.chars {
    width = widths[count % widths.size]
    match char {
      '(' | '（' => written.add(width.open)
      ')' | '）' => written.add(width.close)
      else => {
        written.push_char(char)
        continue
      }
    }

    count += 1
  }

  written
}

test "a bracket's width never changes what's read, or how a field groups it" (
  sample: Sample,
  keys: [Key; 4],
  strokes: List<Stroke>,
  widths: [Width; 4],
) {
  plans = sample.plans()
  away = Location { region: "YY" }
  texts: List<Text> = [
    "+9 ({sample.domestic.digits}){spelled(keys)}",
    "+9{strokes.map(stroke => stroke.typed).join("")}",
    plans.format(Number("9", spelled(keys[..3]), "01"), away),
    "{sample.domestic.digits}{spelled(keys)}({sample.phrase.wording.replace("%", "zz")})",
  ]

  for text in texts {
    (plain, mixed) = (in_widths(text, [:ascii]), in_widths(text, widths))
    expect outcome(plans, mixed, away) == outcome(plans, plain, away)
    expect in_widths(plans.format_partial(mixed, away).text, [:ascii])
      == in_widths(plans.format_partial(plain, away).text, [:ascii])
  }
}

test "if no pattern has brackets, a bracketed prefix is never saved, typed or pasted" (
  drawn: Sample,
  keys: [Key; 5],
  widths: [Width; 2],
  pauses: [Pause?; 4],
) {
  if drawn.domestic == :absent { return }
  shapes = drawn.shapes.map(shape => Shape { ..shape, brackets_area: false })
  sample = Sample { ..drawn, shapes }
  plans = sample.plans()
  away = Location { region: "YY" }
  [a, b, c, d] = pauses.map(pause => pause?.written else "") else panic("there are four")
  prefix = "{a}{widths[0].open}{b}{sample.domestic.digits}{c}{widths[1].close}{d}"
  for start in ["+", sample.neighbor.exit.leaving()] {
    for size in 0..=5 {
      digits = spelled(keys[..size])
      expected: Outcome = if sample.refusal(digits) is some(error) {
        :refused(error)
      } else {
        :accepted(Number("9", digits))
      }

      text = "{start}9{prefix}{digits}"
      for field in [plans.format_partial(text, away).text, field_after(plans, text, away)] {
        expect outcome(plans, field, away) == expected
      }
    }
  }
}

test "a matching number reads back when it's typed as it's shown" (
  sample: Sample,
  keys: [Key; 5],
  area: Key,
) {
  plans = sample.plans()
  for digits in sample.lookalikes(keys, area) {
    if sample.winner(digits) is none { continue }
    number = Number("9", digits)
    for region in ["ZZ", "YY"] {
      reader = Location { region, area_code: area.digit }
      expect plans.parse(field_after(plans, plans.format(number, reader), reader), reader) == number
    }
  }
}

test "the cursor stays at the end of a field, and Backspace there empties it" (
  sample: Sample,
  strokes: List<Stroke>,
) {
  plans = sample.plans()
  home = Location { region: "ZZ", area_code: "1" }
  for start in ["", "+9", "+9({sample.domestic.digits}"] {
    typed = start + strokes.map(stroke => stroke.typed).join("")
    var field = plans.format_partial(typed, home)

    // A digit may take a press for itself, and one for each bracket beside it.
    for _ in 0..3 * typed.char_count() {
      expect field.cursor == field.text.size
      var shorter = field.text[..]
      if shorter.next_back() is none { break }
      field = plans.format_partial(shorter, home)
    }

    expect field.text == ""
  }
}

// What's read from digits that have a note and no country code.
fn Sample.noted(self, dialed: Str) -> Outcome {
  if @is_service_number(dialed) { return :accepted(Number("9", dialed)) }
  if starts(dialed, @domestic) {
    rest = dialed[@domestic.digits.size..]
    if @winner(rest) is not none and not @is_service_number(rest) {
      return :accepted(Number("9", rest))
    }

    if @needs_prefix(dialed) { return :refused(:unrecognized) }
  }

  if @winner(dialed) is none { :refused(:unrecognized) } else { :accepted(Number("9", dialed)) }
}

test "with a note and no country code, only the digits decide what's read" (
  sample: Sample,
  keys: [Key; 5],
  area: Key,
  pauses: [Pause?; 8],
) {
  plans = sample.plans()
  away = Location { region: "YY" }
  for digits in sample.lookalikes(keys, area) {
    if starts(digits, sample.exit) { continue }
    var grouped = ""
    for at, digit in digits.char_list() { grouped.add("{pauses[at]?.written else ""}{digit}") }

    for text in ["{digits} (ZZ only)", "{grouped} (ZZ only)"] {
      for written in [
        copy text,
        plans.format_partial(text, away).text,
        field_after(plans, text, away),
      ] {
        expect outcome(plans, written, away) == sample.noted(digits)
      }
    }
  }
}
