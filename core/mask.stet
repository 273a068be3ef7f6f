// Says which numbers a pattern such as "[2-9]xx-xxxx" matches, and how specific it is.

import big { Nat }
import ./characters { is_separator }
import ./layout { Layout }

part proofs/breadth

// Which of the digits 0 to 9 may stand at one position.
type DigitSet = [Bool; 10]

const any_digit: DigitSet = [true; 10]

pub type Mask {
  pub readonly layout: Layout,
  sets: List<DigitSet>,
  // How many positions at the end a number may leave out.
  optional: Size,
  // How many ways there are to fill the first n positions, for each n. They outgrow an Int at 19.
  counts: List<Nat>,
}
  claim @layout.size == @sets.size and @counts.size == @sets.size + 1
  claim every size in 0..=@sets.size { @counts[size].value() == combinations(@sets[..size]) }

spec fn combinations(sets: [DigitSet]) -> Int {
  last = sets.last() else return 1
  combinations(sets[..sets.size - 1]) * last.count(has => has)
}

// How many runs of `size` digits the mask's numbers can start with.
pub spec fn Mask.breadth(self, size: Size) -> Int { combinations(@sets.first_items(size)) }

// Whether each of these is a digit that may stand where it does, if the first is at `start`.
pub spec fn Mask.allows_at(self, start: Int, digits: [u8]) -> Bool {
  0 <= start <= @sets.size - digits.size
    and every i, digit in digits { '0' <= digit <= '9' and @sets[start + i][digit - '0'] }
}

// Whether this is one of the mask's numbers: it leaves out optional positions and no others.
pub spec fn Mask.includes(self, number: [u8]) -> Bool {
  @allows_at(0, number) and @sets.size - number.size <= @optional
}

// Whether both allow the same lengths, and the same digits in each place.
pub spec fn Mask.is_same_as(self, other: Mask) -> Bool {
  @sets == other.sets and @optional == other.optional
}

// What a mask allows, apart from its separators. No position's set is empty, so masks that match
// the same numbers always have the same coverage.
pub type Coverage { sets: List<DigitSet>, optional: Size }

pub fn Mask.coverage(self) -> Coverage { Coverage { sets: @sets, optional: @optional } }

// What's wrong with the way that a pattern is written.
pub type MaskError = no_digits | unexpected(Char) | bad_class | digit_after_optional | text_at_end

MaskError is Shown {
  fn text(self) -> Text {
    match self {
      :no_digits => "it needs a digit that isn't optional"
      :unexpected(char) => "'{char}' can't stand there"
      :bad_class => "a class must list digits or rising ranges, as in [02-9]"
      :digit_after_optional => "only the last digits can be optional"
      :text_at_end => "it must end with a digit"
    }
  }
}

pub fn Mask.parse(source: Str) -> Mask fails MaskError {
  var sets = List<DigitSet>(), layout: Layout = [], optional = 0, gap = "", rest = source
  while rest.next_char() is some(char) {
    if is_separator(char) {
      gap.push_char(char)
      continue
    }

    sets.push(match char {
      'x' | '?' => any_digit
      '0'..='9' => parse_class("{char}")
      '[' => {
        (class, after) = rest.cut(']')
        rest = after else fail :bad_class
        parse_class(class)
      }
      else => fail :unexpected(char)
    })

    if char == '?' { optional += 1 } else if optional > 0 { fail :digit_after_optional }

    // allow(slow-guard): each gap is checked once, so the work is linear.
    layout.push(replace(edit gap, ""))
  }

  if sets.size == optional { fail :no_digits }
  if not gap.is_empty() { fail :text_at_end }
  Mask { layout, optional, counts: running_counts(sets), sets }
}

// Reads what stands between a class's brackets, such as "02-9".
fn parse_class(class: [u8]) -> DigitSet fails MaskError {
  if class.is_empty() { fail :bad_class }
  var set: DigitSet = [false; 10], at = 0
  while at < class.size {
    last = if class.get(at + 1) == '-' { at + 2 } else { at }
    low = class[at].to_digit(10) else fail :bad_class
    high = class.get(last)?.to_digit(10) else fail :bad_class
    if low > high { fail :bad_class }
    for digit in low..=high { set[digit] = true }
    at = last + 1
  }

  set
}

fn running_counts(sets: [DigitSet]) -> List<Nat> {
  claim result.size == sets.size + 1
  claim every size in 0..=sets.size { result[size].value() == combinations(sets[..size]) }

  var counts: List<Nat> = [Nat.from_u64(1)]
  for at, set in sets {
    counts.push(counts[at].mul(Nat.from_u64(u64(set.count(has => has)))))
  }

  counts
}

// Whether these digits match, or would if more were typed.
pub fn Mask.can_start_with(self, digits: [u8]) -> Bool {
  claim result == @allows_at(0, digits)

  digits.size <= @sets.size
    and every at, digit in digits { digit.is_digit() and @sets[at][digit - '0'] }
}

pub fn Mask.matches(self, digits: [u8]) -> Bool {
  claim result == @includes(digits)

  digits.size >= @sets.size - @optional and @can_start_with(digits)
}

// Whether this mask is more specific than the other, for numbers of `size` digits. It is if it
// allows fewer of them, or as many in fewer lengths.
pub spec fn Mask.outranks(self, other: Mask, size: Size) -> Bool {
  @breadth(size) < other.breadth(size)
    or (@breadth(size) == other.breadth(size) and @optional < other.optional)
}

pub fn Mask.is_narrower(self, other: Mask, size: Size) -> Bool {
  require size <= @layout.size, size <= other.layout.size

  claim result == @outranks(other, size)

  order = @counts[size].compare(other.counts[size])
  order < 0 or (order == 0 and @optional < other.optional)
}

// Whether this mask allows all that the other does in its last positions.
pub fn Mask.covers_end_of(self, other: Mask) -> Bool {
  skipped = other.sets.size - @sets.size
  skipped >= 0 and @optional == other.optional and every at, set in @sets {
    every digit in 0..10 { set[digit] or not other.sets[skipped + at][digit] }
  }
}
