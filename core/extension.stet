// Reads the extension that follows a number, and tells it from a second number.

import unicode
import ./characters { is_mark, without_separators }
import ./country { Country }
import ./entry { Entry }
import ./layout { Digits }

// These are in lower case, with no separators. The plans' own labels count too.
const common_labels: List<Text> = ["x", "ext", ",ext", ";ext=", "extension", "#", ","]

// Any more digits than this could be a number of their own.
const short_size = 6

// What follows a number, as it was written. Its label and digits are empty if nothing does.
pub type Extension {
  // Without its separators.
  label: Text = "",
  pub readonly digits: Digits = "",
  has_spaces: Bool = false,
}

// Returns none if anything but an extension follows the number.
pub fn Extension.find(entry: Entry, countries: [Country]) -> Extension? {
  at = entry.first_mark() else return Extension {}
  end = entry.digits.size
  label = without_separators(entry.gaps[at])
  is_label = common_labels.has(label.lower_ascii()) or is_plans_label(label, countries)
  if not is_label or at == 0 or at == end { return none }

  // Only spaces may break its digits, since "x12/34" is two extensions and not 1234.
  gaps = entry.gaps[at + 1..end]
  first_break = gaps.find_where(gap => not gap.is_empty())
  if first_break is some(first) and not gaps[first..].all(gap => gap.is_blank()) { return none }

  if is_mark(entry.gaps[end]) { return none }
  Extension { label, digits: entry.digits[at..], has_spaces: first_break is not none }
}

// Whether its digits are likelier to be another number than an extension. Those that `format`
// writes never are, since they're one run after a plan's label or the default one.
pub fn Extension.is_second_number(self, countries: [Country]) -> Bool {
  @digits.size > short_size
    and (@has_spaces or (@label == "," and not is_plans_label(",", countries)))
}

// Whether this is some plan's extension label, without its separators.
fn is_plans_label(label: Str, countries: [Country]) -> Bool {
  countries.any(
    each => unicode.equals_no_case(without_separators(Entry(each.extension_label).gaps[0]), label)
  )
}
