// Puts text between digits. Every form of a number is written by `spread`, and what it puts in
// can't hold a digit, so no plan can change the digits themselves.

import ./characters { has_closing, has_opening }

pub type Digits = Text where it.bytes.all(byte => byte.is_digit())

// What stands before a digit, such as ") " or " ext. ". Most are empty.
pub type Gap = Text where it.bytes.all(byte => not byte.is_digit())

// The gap before each digit of a number.
pub type Layout = List<Gap>

// Whether a layout puts the `size` digits at `start` in brackets of their own.
pub fn has_brackets(layout: [Gap], start: Size, size: Size) -> Bool {
  if start + size >= layout.size or not has_opening(layout[start]) { return false }

  // It's the next closing bracket that pairs with this one.
  layout[start + 1..].find_where(gap => has_closing(gap)) is some(last) and last + 1 == size
}

// Returns a layout that doesn't put its first `size` digits in brackets of their own.
pub fn unbracketed(layout: [Gap], size: Size) -> Layout {
  var gaps = copy layout
  if has_brackets(layout, 0, size) {
    gaps[0] = ""
    gaps[size] = " "
  }

  gaps
}

// A text, and the byte offset of each of its digits.
pub data Written { text: Text, positions: List<Size> }

pub spec fn digits_in(text: [u8]) -> [u8] { text.filter(byte => byte.is_digit()) }

// Each digit after its gap. Any digits that the layout has no room for are side by side.
pub spec fn laid_out(digits: [u8], layout: [Gap]) -> [u8] {
  claim if layout.is_empty() { result == digits }

  last = digits.last() else return []
  at = digits.size - 1
  laid_out(digits[..at], layout) + gap_at(layout, at) + [last]
}

pub spec fn gap_at(layout: [Gap], at: Int) -> [u8] {
  if 0 <= at < layout.size { layout[at].bytes } else { [] }
}

// Whether there's a position for each digit, in order, and the text has that digit there.
pub spec fn locates(positions: [Size], digits: [u8], text: [u8]) -> Bool {
  positions.size == digits.size
    and (every i, at in positions { at < text.size and text[at] == digits[i] })
    and every i in 0..digits.size {
      every j in 0..i { positions[j] < positions[i] }
    }
}

// Whether each digit is as far from the one before as its gap is long.
pub spec fn is_spaced(positions: [Size], layout: [Gap]) -> Bool {
  positions.size <= layout.size
    and every i, at in positions { at == end_of(positions, i) + layout[i].size }
}

// Whether each gap is in the text, right after the digit before it.
pub spec fn has_gaps(written: Written, layout: [Gap]) -> Bool {
  every i, gap in layout { appears_at(written.text, gap, end_of(written.positions, i)) }
}

// Where the text of the first `count` digits ends.
pub spec fn end_of(positions: [Size], count: Int) -> Int {
  if 0 < count <= positions.size { positions[count - 1] + 1 } else { 0 }
}

// Writes each digit after its gap.
pub fn spread(digits: Digits, layout: [Gap]) -> Written {
  require layout.size == digits.size

  claim result.text.bytes == laid_out(digits, layout)
  claim digits_in(result.text) == digits.bytes
  claim locates(result.positions, digits, result.text)
  claim is_spaced(result.positions, layout)
  claim has_gaps(result, layout)
  claim result.text.size == end_of(result.positions, digits.size)

  var text = "", positions = List<Size>()
  for i, digit in digits.bytes {
    invariant text.bytes == laid_out(digits.bytes[..i], layout)
    invariant digits_in(text) == digits.bytes[..i]
    invariant positions.size == i and text.size == end_of(positions, i)
    invariant every j in 0..i { appears_at(text, layout[j], end_of(positions, j)) }

    text.add(layout[i])
    positions.push(text.size)
    text.push(digit)
  }

  Written { text, positions }
}

// A number that's being put together from its parts.
pub type Draft { pub readonly digits: Digits = "", pub readonly layout: Layout = [] }
  where layout.size == digits.size

pub fn Draft.new() -> Draft { Draft {} }

// Adds a part after `gap`, unless the part is empty. The layout may have room for more digits than
// there are, and those that it has no room for stay ungrouped.
pub fn Draft.then(take self, gap: Gap, digits: Digits, layout: [Gap] = []) -> Draft {
  claim result.digits == old @digits + digits
  claim every i in 0..old @layout.size { result.layout[i] == (old @layout)[i] }
  claim if layout.is_empty() { result.is_ungrouped(old @digits.size, result.digits.size) }
  claim result.spelling()
    == (old self).spelling()
      + if digits.is_empty() { [] } else { gap.bytes + laid_out(digits, layout) }

  var gaps = copy layout.first_items(digits.size)
  gaps.grow_to(digits.size, "")
  if not gaps.is_empty() { gaps[0] = gap + gaps[0] }
  proof laid_out_joined(@digits, @layout, digits, gaps)
  proof laid_out_after(gap, digits, layout, gaps)
  Draft { digits: @digits + digits, layout: @layout + gaps }
}

pub spec fn Draft.spelling(self) -> [u8] { laid_out(@digits, @layout) }

pub fn Draft.write(self) -> Written { spread(@digits, @layout) }

pub spec fn Draft.is_ungrouped(self, start: Int, end: Int) -> Bool {
  0 <= start <= end <= @layout.size and every i in start + 1..end { @layout[i].size == 0 }
}

// Only the gaps that have a digit matter, and what's added to the first comes before all the rest.
proof fn laid_out_after(lead: [u8], digits: [u8], layout: [Gap], led: [Gap]) {
  require digits.size == 0 or gap_at(led, 0) == lead + gap_at(layout, 0)
  require every i in 1..digits.size { gap_at(led, i) == gap_at(layout, i) }

  claim laid_out(digits, led) == if digits.size == 0 { [] } else { lead + laid_out(digits, layout) }

  if digits.size > 0 { laid_out_after(lead, digits[..digits.size - 1], layout, led) }
}

pub proof fn laid_out_joined(first: [u8], first_gaps: [Gap], second: [u8], second_gaps: [Gap]) {
  require first.size == first_gaps.size

  claim laid_out(first + second, first_gaps + second_gaps)
    == laid_out(first, first_gaps) + laid_out(second, second_gaps)

  if second.size > 0 {
    laid_out_joined(first, first_gaps, second[..second.size - 1], second_gaps)
  }
}
