// Writes the note that says where a number can be dialed, such as " (US, CA only)".

import unicode
import ./layout { Gap, digits_in }
import ./plan { Plan, Region }

// What a note has on each side of its regions.
pub data Wording { before: Gap, after: Gap }

// The wording of a plan that doesn't give one, which is also for a reader who has no plan.
pub const default_wording = Wording.parse(Plan { country_code: "", regions: [] }.note_wording)
  else panic("a plan's default wording is valid")

// Whether this is what's on each side of the source's one "%".
pub spec fn Wording.follows(self, source: Str) -> Bool {
  source.bytes == @before.bytes + "%".bytes + @after.bytes
    and not @before.has('%')
    and not @after.has('%')
}

pub fn Wording.parse(source: Str) -> Wording? {
  claim if result is some(wording) { wording.follows(source) }

  chars = source.char_list()
  if chars.any(unicode.is_digit) or not chars.any(unicode.is_letter) { return none }

  (before, rest) = source.cut('%')
  after = try rest
  if after.has('%') { return none }
  Wording { before: try Gap.of(before), after: try Gap.of(after) }
}

// Returns how many of its characters pass a test.
pub fn Wording.count(self, is_counted: fn(Char) -> Bool) -> Int {
  var count = 0
  for char in @before.chars {
    if is_counted(char) { count += 1 }
  }

  for char in @after.chars {
    if is_counted(char) { count += 1 }
  }

  count
}

pub fn Wording.write(self, regions: [Region]) -> Text {
  claim result.bytes
    == " (".bytes + @before.bytes + regions.join(", ").bytes + @after.bytes + ")".bytes
  claim digits_in(result).is_empty()

  proof joined_has_no_digit(regions)
  " (" + @before + regions.join(", ") + @after + ")"
}

proof fn joined_has_no_digit(regions: [Region]) {
  claim every byte in regions.join(", ").bytes { not byte.is_digit() }

  if regions.size > 1 { joined_has_no_digit(regions[..regions.size - 1]) }
}
