// Generates plans, and the digits and keys to try on them. They use few digits, so that patterns
// often overlap and numbers often start like a prefix.

import dialing { Pattern, Plan, Plans }

pub table Place | source: Str | allows: Str {
  zero          | "0"         | "0"
  one           | "1"         | "1"
  low           | "[01]"      | "01"
  high          | "[1-9]"     | "123456789"
  wild          | "x"         | "0123456789"
}

pub table Prefix | digits: Str {
  absent         | ""
  zero           | "0"
  zeros          | "00"
  long           | "012"
}

pub fn Prefix.leaving(self) -> Text {
  if self == :absent { "+" } else { "{@digits} " }
}

pub table Label | written: Str {
  usual         | " ext. "
  letter        | "x"
  sign          | "#"
  cyrillic      | " Доб. "
  dashed        | "-(p)-"
  comma         | ", "
}

pub table Phrase | wording: Str {
  usual          | "% only"
  leading        | "nur %"
  unspaced       | "%のみ"
  around         | "Только в %!"
  bracketed      | "% (free, or not) :)"
}

pub type Few = Int where 0 <= it <= 2

// Every number can be dialed in ZZ, and only some in its plan's other region, XX.
pub table Limit | regions: Str | is_service: Bool {
  home          | "ZZ"         | false
  both          | "xx, zz"     | false
  home_service  | "ZZ"         | true
  both_service  | "xx, zz"     | true
}

pub table Width | open: Str | close: Str {
  ascii         | "("       | ")"
  full          | "（"      | "）"
}

pub data Shape {
  area: Place,
  rest: [Place; 2],
  optional: Few,
  hides_prefix: Bool,
  has_local: Bool,
  brackets_area: Bool,
  widths: [Width; 2],
  // Read it by `Sample.limit`, since an earlier shape's may take its place.
  limit: Limit?,
}

pub fn Shape.first_group(self, area: Str) -> Text {
  if @brackets_area { "{@widths[0].open}{area}{@widths[1].close}" } else { area }
}

pub fn Shape.can_start(self, prefix: Prefix) -> Bool {
  places = [@area, @rest[0], @rest[1]]
  every at, digit in prefix.digits.bytes { places[at].allows.has(digit) }
}

// The plan for the code 9 and the regions ZZ and XX.
pub data Sample {
  shapes: List<Shape>,
  exit: Prefix,
  domestic: Prefix,
  keeps_prefix: Bool,
  label: Label,
  phrase: Phrase,
  neighbor: Neighbor,
}

// The plan for the code 81 and the region YY. Its pattern shows if it's used for another's number.
pub data Neighbor {
  exit: Prefix,
  keeps_prefix: Bool,
  label: Label,
  phrase: Phrase,
  is_listed_first: Bool,
}

fn Neighbor.plan(self) -> Plan {
  Plan {
    country_code: "81",
    regions: ["Z", "YY"],
    exit_prefix: @exit.digits,
    domestic_prefix: "5",
    keeps_prefix_abroad: @keeps_prefix,
    extension_label: @label.written,
    note_wording: @phrase.wording,
    patterns: [Pattern { digits: "x/?????" }],
  }
}

// Each pattern has its own number of dashes, so the output shows which one won.
pub fn dashes(index: Size) -> Text { "-".repeat(index + 1) }

pub fn Sample.plans(self) -> Plans {
  var patterns = List<Pattern>()
  for index, shape in @shapes {
    rest = shape.rest.map(place => place.source).join("") + "?".repeat(shape.optional)
    service = @is_service(shape)
    patterns.push(Pattern {
      digits: "{shape.first_group(shape.area.source)}{dashes(index)}{rest}",
      national: if service { none } else { "({@national_prefix(shape)}x){dashes(index)}{rest}" },
      local: if @has_local(shape) { "x.x" + "?".repeat(shape.optional) } else { none },
      only_in: if @limit(shape) is some(limit) {
        limit.regions.split(',').map(region => "{region.trim()}")
      } else {
        []
      },
      service,
    })
  }

  own = Plan {
    country_code: "9",
    regions: ["ZZ", "XX"],
    exit_prefix: @exit.digits,
    domestic_prefix: @domestic.digits,
    keeps_prefix_abroad: @keeps_prefix,
    extension_label: @label.written,
    note_wording: @phrase.wording,
    patterns,
  }

  Plans(if @neighbor.is_listed_first { [@neighbor.plan(), own] } else { [own, @neighbor.plan()] })
}

// A plan is refused if patterns for the same numbers have different limits, so they share the
// first's.
pub fn Sample.limit(self, shape: Shape) -> Limit? {
  @shapes.first_where(
    first => (first.area, first.rest, first.optional) == (shape.area, shape.rest, shape.optional)
  )?.limit
}

// A service pattern that could start with the exit prefix would get its plan refused.
pub fn Sample.is_service(self, shape: Shape) -> Bool {
  (@limit(shape)?.is_service else false) and (@exit == :absent or not shape.can_start(@exit))
}

pub fn Sample.has_local(self, shape: Shape) -> Bool { shape.has_local and not @is_service(shape) }

pub fn Sample.national_prefix(self, shape: Shape) -> Text {
  if @is_service(shape) { return "" }
  if shape.hides_prefix and not @keeps_prefix { "" } else { @domestic.digits }
}

pub table Key | digit: Str {
  zero        | "0"
  one         | "1"
  two         | "2"
}

pub fn spelled(keys: [Key]) -> Text { keys.map(key => key.digit).join("") }

// The numbers likeliest to be mistaken for one another: the last few keys, alone or after an area
// code or a prefix.
pub fn Sample.lookalikes(self, keys: [Key], area: Key) -> Set<Text> {
  var found = Set<Text>()
  for start in ["", area.digit, @domestic.digits, @exit.digits] {
    for at in 0..keys.size { found.add(start + spelled(keys[at..])) }
  }

  found
}

pub table Stroke | typed: Str | digit: Str {
  zero           | "0"        | "0"
  one            | "1"        | "1"
  two            | "2"        | "2"
  arabic         | "١"        | "1"
  wide           | "０"       | "0"
  plus           | "+"        | ""
  open           | "("        | ""
  close          | ")"        | ""
  wide_open      | "（"       | ""
  wide_close     | "）"       | ""
  dash           | "–"        | ""
  letter         | "é"        | ""
}

pub table Pause | written: Str {
  space         | " "
  line          | "\n"
}

// Writes a text's brackets in each of these widths by turns.
pub fn in_widths(text: Str, widths: [Width]) -> Text {
  var written = "", count = 0
  for char in text.chars {
    width = widths[count % widths.size]
    match char {
      '(' | '（' => written.add(width.open)
      ')' | '）' => written.add(width.close)
      else => {
        written.push_char(char)
        continue
      }
    }

    count += 1
  }

  written
}
