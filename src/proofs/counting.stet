// Why running totals give the same count as trying each number.

part of counts

// From the start of one range to the start of the next, only the first one's numbers are counted.
proof fn count_before_next(ranges: [Range], at: Size, limit: Int) {
  require numbers.are_apart(ranges), at < ranges.size, ranges[at].first <= limit
  require at + 1 == ranges.size or limit <= ranges[at + 1].first
  claim count_between(ranges, 0, limit)
    == count_between(ranges, 0, ranges[at].first)
      + min(limit, ranges[at].last + 1)
      - ranges[at].first
}

// The numbers that aren't in the ranges are all the rest.
pub proof fn count_of_others(ranges: [Range], from: Int, to: Int, is_other: fn(Int) -> Bool) {
  require from <= to, every number: Int { is_other(number) != numbers.any_has(ranges, number) }
  decreases to - from
  claim range_list(from, to).count(is_other) == to - from - count_between(ranges, from, to)

  if from < to { count_of_others(ranges, from, to - 1, is_other) }
}
