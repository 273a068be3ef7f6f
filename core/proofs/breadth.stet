// Shows that masks are ranked by how many numbers they really match.

part of mask

pub proof fn breadth_counts_numbers(mask: Mask, number: [u8]) {
  require mask.includes(number)

  claim mask.breadth(number.size) == mask.count_numbers(number.size, 10, [])

  count_by_position(mask, number.size, 10, [])
}

// Tries every run of `size` digits whose last is below `limit`, and counts those that make one of
// the mask's numbers when `end` is added.
pub spec fn Mask.count_numbers(self, size: Int, limit: Int, end: [u8]) -> Int {
  decreases (size, limit)

  if size <= 0 {
    return if @includes(end) { 1 } else { 0 }
  }

  if not 0 < limit <= 10 { return 0 }
  @count_numbers(size, limit - 1, end) + @count_numbers(size - 1, 10, [u8('0' + limit - 1)] + end)
}

proof fn count_by_position(mask: Mask, size: Int, limit: Int, end: [u8]) {
  require 0 <= size, 0 <= limit <= 10
  require mask.sets.size - mask.optional <= size + end.size <= mask.sets.size

  claim mask.count_numbers(size, limit, end)
    == if not mask.allows_at(size, end) {
      0
    } else if size == 0 {
      1
    } else {
      combinations(mask.sets[..size - 1]) * mask.sets[size - 1][..limit].count(has => has)
    }

  decreases (size, limit)

  if size > 0 and limit > 0 {
    longer = [u8('0' + limit - 1)] + end
    count_by_position(mask, size, limit - 1, end)
    count_by_position(mask, size - 1, 10, longer)
  }
}
