// Puts text between digits. Every form of a number is written by `spread`, and what it puts in
// can't hold a digit, so no plan can change the digits themselves.

pub type Digits = Text where it.bytes.all(byte => byte.is_digit())

// What stands before a digit, such as ") " or " ext. ". Most are empty.
pub type Gap = Text where it.bytes.all(byte => not byte.is_digit())

// The gap before each digit of a number.
pub type Layout = List<Gap>

// A text, and the byte offset of each of its digits.
pub data Written { text: Text, positions: List<Size> }

pub spec fn digits_in(text: [u8]) -> [u8] { text.filter(byte => byte.is_digit()) }

// Writes each digit after its gap.
pub fn spread(digits: Digits, layout: [Gap]) -> Written {
  require layout.size == digits.size

  claim digits_in(result.text) == digits.bytes
  claim result.positions.size == digits.size
  claim every i, at in result.positions { at < result.text.size and result.text[at] == digits[i] }
  claim every i in 1..digits.size { result.positions[i - 1] < result.positions[i] }

  var text = "", positions = List<Size>()
  for i, digit in digits.bytes {
    text.add(layout[i])
    positions.push(text.size)
    text.push(digit)
  }

  Written { text, positions }
}

// A number that's being put together from its parts.
pub type Draft { pub readonly digits: Digits = "", pub readonly layout: Layout = [] }
  where layout.size == digits.size

pub fn Draft.new() -> Draft { Draft {} }

// Adds a part after `gap`, unless the part is empty. The layout may have room for more digits than
// there are, and those that it has no room for stay ungrouped.
pub fn Draft.then(take self, gap: Gap, digits: Digits, layout: [Gap] = []) -> Draft {
  claim result.digits == old @digits + digits

  var gaps = copy layout.first_items(digits.size)
  gaps.grow_to(digits.size, "")
  if not gaps.is_empty() { gaps[0] = gap + gaps[0] }
  Draft { digits: @digits + digits, layout: @layout + gaps }
}

pub fn Draft.write(self) -> Written { spread(@digits, @layout) }
