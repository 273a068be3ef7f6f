// The note that says where a number can be dialed, such as " (US, CA only)".

import unicode
import ./layout { Gap, digits_in }
import ./mask { is_mark }
import ./plan { Region }

// What a note has on each side of its regions.
pub data Wording { before: Gap, after: Gap }

// Whether this is what's on each side of the source's one "%".
pub spec fn Wording.follows(self, source: Str) -> Bool {
  source.bytes == @before.bytes + "%".bytes + @after.bytes
    and not @before.has('%')
    and not @after.has('%')
}

pub fn Wording.parse(source: Str) -> Wording? {
  claim if result is some(wording) { wording.follows(source) }

  chars = source.char_list()
  if chars.any(unicode.is_digit) or not chars.any(unicode.is_letter) { return none }

  (before, rest) = source.cut('%')
  after = try rest
  if after.has('%') { return none }
  Wording { before: try Gap.of(before), after: try Gap.of(after) }
}

pub fn write(regions: [Region]) -> Text {
  claim result.bytes == " (".bytes + regions.join(", ").bytes + " only)".bytes
  claim digits_in(result).is_empty()

  proof joined_has_no_digit(regions)
  " (" + regions.join(", ") + " only)"
}

proof fn joined_has_no_digit(regions: [Region]) {
  claim every byte in regions.join(", ").bytes { not byte.is_digit() }

  if regions.size > 1 { joined_has_no_digit(regions[..regions.size - 1]) }
}

// A text that ends with a note. Its regions may be any words.
pub data Noted { before: Str, regions: List<Str> }

// Returns none unless the text ends with a note, apart from separators.
pub fn cut(text: Str) -> Noted? {
  (before, opened) = text.cut_last('(')
  (words, after) = (try opened).cut(')')
  if is_mark(try after) { return none }

  (listed, last_word) = unicode.split_suffix_where(unicode.trim(words), char => not char.is_space())
  if not last_word.equals_no_case_ascii("only") { return none }
  Noted { before, regions: listed.split(',').map(region => unicode.trim(region)) }
}
