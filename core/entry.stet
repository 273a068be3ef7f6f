// Finds the digits in what a person has typed.

import unicode
import ./characters { has_closing, has_opening, is_mark, openings_in, without_separators }
import ./layout {
  Digits, Gap, Layout, Written, digits_in, end_of, has_brackets, is_spaced, laid_out, locates,
  spread,
}

// A text, cut at its digits. There's a gap before each digit, and one more at the end.
pub type Entry { pub readonly digits: Digits, pub readonly gaps: Layout }
  where gaps.size == digits.size + 1

// The text from one of its gaps to the end.
pub spec fn Entry.spelling_from(self, at: Int) -> [u8] {
  if not 0 <= at <= @digits.size { return [] }
  laid_out(@digits.bytes[at..], @gaps[at..@digits.size]) + @gaps[@digits.size].bytes
}

// Digits of any script become ASCII, and so does a full-width plus.
pub fn Entry.new(text: Str) -> Entry {
  claim result.digits.bytes == text.char_list().filter_map(ascii_digit)
  claim result.spelling_from(0) == text.char_list().flat_map(in_ascii)

  var digits = "", gaps: Layout = [], gap = ""
  for at, char in text.char_list() {
    invariant gaps.size == digits.size
    invariant laid_out(digits, gaps) + gap.bytes == text.char_list()[..at].flat_map(in_ascii)

    if ascii_digit(char) is some(digit) {
      digits.push(digit)

      // allow(slow-guard): each gap is checked once, so the work is linear.
      gaps.push(replace(edit gap, ""))
    } else {
      gap.push_char(if char == '＋' { '+' } else { char })
    }
  }

  gaps.push(gap)          // allow(slow-guard): as above.
  Entry { digits, gaps }  // allow(slow-guard): the digits are checked once.
}

spec fn in_ascii(char: Char) -> [u8] {
  if ascii_digit(char) is some(digit) {
    [digit]
  } else if char == '＋' {
    ['+']
  } else {
    "{char}".bytes
  }
}

fn ascii_digit(char: Char) -> u8? {
  // The claims that no typed digit changes go by this answer, so it needs a claim of its own.
  claim if char is '0'..='9' { result is some(digit) and Char(digit) == char }

  '0' + u8(try unicode.digit_value(char))
}

// Whether it starts with a plus, apart from separators.
pub fn Entry.has_plus(self) -> Bool { without_separators(@gaps[0]) == "+" }

// Returns the first gap that means something, such as " ext. " or "#". The digits after it aren't
// part of the number, and must never be joined to it.
pub fn Entry.first_mark(self) -> Size? {
  claim every at, gap in @gaps {
    if at > 0 and is_mark(gap) { result is some(first) and first <= at }
  }

  for at, gap in @gaps {
    if is_mark(gap) and not (at == 0 and @has_plus()) { return at }
  }

  none
}

// Returns the digits of the number and its prefixes.
pub fn Entry.dialed(self) -> Digits { @digits[..@first_mark() else @digits.size] }

// Returns how many dialed digits come before the first gap among them, if there is one.
pub fn Entry.first_break(self) -> Size? {
  for at in 1..@dialed().size {
    if not @gaps[at].is_empty() { return at }
  }

  none
}

// Whether the `size` digits at `start` have brackets of their own, as the 0 in "+44 (0)20" does.
pub fn Entry.is_bracketed(self, start: Size, size: Size) -> Bool {
  has_brackets(@gaps, start, size)
}

// Whether all the digits from `start` on, if there are any, are in a bracket that opens just before
// them, and only separators follow.
pub fn Entry.ends_in_bracket(self, start: Size) -> Bool {
  require start <= @digits.size

  @first_mark() is none
    and has_opening(@gaps[start])
    and every at in start + 1..@digits.size { not has_closing(@gaps[at]) }
}

// Returns the opening brackets that follow the last digit.
pub fn Entry.last_openings(self) -> Gap {
  if @digits.is_empty() { "" } else { openings_in(@gaps[@digits.size]) }
}

// Returns this entry with a new layout for its dialed digits. If only separators follow those, the
// ending takes their place.
pub fn Entry.regrouped(self, layout: [Gap], ending: Gap) -> Entry {
  require layout.size <= @digits.size

  var gaps = copy layout
  gaps.extend(@gaps[layout.size..])
  if @first_mark() is none {
    gaps[@digits.size] = if @digits.is_empty() and @has_plus() { "+" } else { ending }
  }

  Entry { digits: @digits, gaps }
}

pub fn Entry.write(self) -> Written {
  claim result.text.bytes == @spelling_from(0)
  claim digits_in(result.text) == @digits.bytes
  claim locates(result.positions, @digits, result.text)
  claim is_spaced(result.positions, @gaps)
  claim layout.has_gaps(result, @gaps)
  claim result.text.size == end_of(result.positions, @digits.size) + @gaps[@digits.size].size

  var written = spread(@digits, @gaps[..@digits.size])
  written.text.add(@gaps[@digits.size])
  written
}

// Returns where a cursor belongs once this entry is written, with its digits at `positions`. The
// cursor stays after the digits that it had `passed`, and after what's left of the text that
// followed them.
pub fn Entry.offset_after(self, passed: Entry, positions: [Size]) -> Int {
  require positions.size == @digits.size

  claim @gaps.get(passed.digits.size) is some(own)
    and 0 <= result - end_of(positions, passed.digits.size) <= own.size
    and own.is_boundary(result - end_of(positions, passed.digits.size))

  count = passed.digits.size
  gap = @gaps.get(count) else panic("the start of a text has more digits than the whole")
  start = if count == 0 { 0 } else { positions[count - 1] + 1 }
  if count == 0 and passed.has_plus() and gap == "+" { return gap.size }

  // A bracket at the end may have been written anew, and the next key still belongs after it.
  typed = passed.gaps[count]
  is_past_bracket =
    0 < count and count == @digits.size and (has_opening(typed) or has_closing(typed))
  if is_past_bracket and not gap.starts_with(typed) { return start + gap.size }
  start + gap.common_prefix(typed).size
}

// Changing the gaps before `at` leaves the text from there on as it was.
pub proof fn keeps_ending(typed: Entry, shown: Entry, at: Int) {
  require 0 <= at <= typed.digits.size
  require shown.digits == typed.digits and shown.gaps[at..] == typed.gaps[at..]

  claim shown.spelling_from(0).ends_with(typed.spelling_from(at))

  digits = shown.digits.bytes
  layout.laid_out_joined(digits[..at], shown.gaps[..at], digits[at..], shown.gaps[at..digits.size])
}
