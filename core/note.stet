// The note that says where a number can be dialed, such as " (US, CA only)".

import unicode
import ./layout { Gap, digits_in }
import ./mask { is_mark, is_separator }
import ./plan { Region }

// What a note has on each side of its regions.
pub data Wording { before: Gap, after: Gap }

pub const default_wording = Wording { before: "", after: " only" }

// Whether this is what's on each side of the source's one "%".
pub spec fn Wording.follows(self, source: Str) -> Bool {
  source.bytes == @before.bytes + "%".bytes + @after.bytes
    and not @before.has('%')
    and not @after.has('%')
}

pub fn Wording.parse(source: Str) -> Wording? {
  claim if result is some(wording) { wording.follows(source) }

  chars = source.char_list()
  if chars.any(unicode.is_digit) or not chars.any(unicode.is_letter) { return none }

  (before, rest) = source.cut('%')
  after = try rest
  if after.has('%') { return none }
  Wording { before: try Gap.of(before), after: try Gap.of(after) }
}

pub fn Wording.write(self, regions: [Region]) -> Text {
  claim result.bytes
    == " (".bytes + @before.bytes + regions.join(", ").bytes + @after.bytes + ")".bytes
  claim digits_in(result).is_empty()

  proof joined_has_no_digit(regions)
  " (" + @before + regions.join(", ") + @after + ")"
}

proof fn joined_has_no_digit(regions: [Region]) {
  claim every byte in regions.join(", ").bytes { not byte.is_digit() }

  if regions.size > 1 { joined_has_no_digit(regions[..regions.size - 1]) }
}

// Splits a text after its last digit, which is where `format` starts a note.
pub fn split_after_digits(text: Str) -> (Str, Str) {
  claim text.bytes == result.0.bytes + result.1.bytes
  claim result.0.bytes.last() is not some(last) or last.is_digit()
  claim every byte in result.1.bytes { not byte.is_digit() }

  last = text.bytes.find_last_where(byte => byte.is_digit()) else return ("", text)
  (text[..last + 1], text[last + 1..])
}

// If a text ends with brackets that only separators part from its last digit, returns what comes
// before them and what they hold.
pub fn cut_at_brackets(text: Str) -> (Str, Str)? {
  from text

  var inside = split_after_digits(text).1
  while inside.next_char() is some(char) and is_separator(char) {
    if folded(char) != '(' { continue }
    before = text.first_bytes(text.size - inside.size - char.utf8_size())
    return if folded(try inside.next_back()) == ')' { (before, inside) } else { none }
  }

  none
}

// A text that ends with a note. Its regions may be any words.
pub data Noted { before: Str, regions: List<Str> }

// Returns none unless the text ends with a note in this wording, apart from separators. The text's
// brackets must be ASCII.
pub fn Wording.cut(self, text: Str) -> Noted? {
  from text

  // The note's brackets lie outside the wording's own, which needn't be in pairs.
  var before = text
  for _ in 0..=@count("(") + @count("（") { before = before[..try before.find_last('(')] }
  opened = try text.last_bytes(text.size - before.size).strip_prefix("(")
  var after = opened
  for _ in 0..=@count(")") + @count("）") { after = try after.cut(')').1 }
  inside = try opened.first_bytes(opened.size - after.size).strip_suffix(")")

  listed = try strip_words(try strip_words(inside, @before, :start), @after, :end)
  if is_mark(after) { return none }
  Noted { before, regions: listed.split(',').map(region => unicode.trim(region)) }
}

fn Wording.count(self, part: Str) -> Int { @before.count(part) + @after.count(part) }

type Side = start | end

// Takes words off one side of a text, in either case. Spaces may come before a word but not inside
// it, and the text only needs one that parts the words from the rest.
fn strip_words(text: Str, words: Str, side: Side) -> Str? {
  from text

  var rest = text, wanted = words, is_between_words = true
  while next_from(side, edit wanted) is some(char) {
    if not char.is_space() {
      var found = try next_from(side, edit rest)
      while is_between_words and found.is_space() { found = try next_from(side, edit rest) }
      if folded(found) != folded(char) { return none }
    }

    is_between_words = char.is_space()
  }

  needs_space = is_between_words and rest.size < text.size
  if needs_space and not (try next_from(side, edit rest)).is_space() { return none }
  rest
}

fn next_from(side: Side, edit text: Str) -> Char? {
  if side == :start { text.next_char() } else { text.next_back() }
}

// A field turns a full-width plus into an ASCII one, even in a note. A bracket's width never
// matters.
fn folded(char: Char) -> Char {
  match char {
    '＋' => '+'
    '（' => '('
    '）' => ')'
    else => unicode.fold_char(char)
  }
}
