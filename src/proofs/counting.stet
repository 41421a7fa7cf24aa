// Why running totals give the same count as trying each number.

part of counts

proof fn counts_add(ranges: [Range], from: Int, middle: Int, to: Int) {
  require from <= middle <= to
  claim count_between(ranges, from, to)
    == count_between(ranges, from, middle) + count_between(ranges, middle, to)

  range_list_join(from, middle, to)
  count_join(
    range_list(from, middle),
    range_list(middle, to),
    number => numbers.any_has(ranges, number),
  )
}

// From the start of one range to the start of the next, only the first one's numbers are counted.
proof fn count_before_next(ranges: [Range], at: Size, limit: Int) {
  require numbers.are_apart(ranges), at < ranges.size, ranges[at].first <= limit
  require at + 1 == ranges.size or limit <= ranges[at + 1].first
  claim count_between(ranges, 0, limit)
    == count_between(ranges, 0, ranges[at].first)
      + min(limit, ranges[at].last + 1)
      - ranges[at].first

  start = ranges[at].first
  end = min(limit, ranges[at].last + 1)
  counts_add(ranges, 0, start, end)
  counts_add(ranges, 0, end, limit)
  prove count_between(ranges, start, end) == end - start
  prove count_between(ranges, end, limit) == 0
}

// The numbers that aren't in the ranges are all the rest.
pub proof fn count_of_others(ranges: [Range], from: Int, to: Int, is_other: fn(Int) -> Bool) {
  require from <= to, every number: Int { is_other(number) != numbers.any_has(ranges, number) }
  decreases to - from
  claim range_list(from, to).count(is_other) == to - from - count_between(ranges, from, to)

  if from < to { count_of_others(ranges, from, to - 1, is_other) }
}
