import ./numbers { Small, range, ranges_between }

fn overlap(earlier: Size, later: Size, first: Int, last: Int) -> Overlap {
  Overlap { earlier, later, range: range(first, last) }
}

test find_overlaps {
  []                                      => []
  [range(10, 19), range(20, 29)]          => []
  [range(19, 29), range(10, 19)]          => [overlap(0, 1, 19, 19)]
  [range(5, 5), range(5, 5), range(5, 5)] => [overlap(0, 1, 5, 5), overlap(0, 2, 5, 5)]
  [range(50, 59), range(10, 99), range(20, 29)] => [overlap(1, 2, 20, 29), overlap(0, 1, 50, 59)]
}

test "an entry is named just if it shares a number" (ends: List<(Small, Small)>) {
  ranges = ranges_between(ends)
  overlaps = find_overlaps(ranges)
  expect overlaps.map(found => found.range.first).is_sorted()

  for index, listed in ranges {
    meeting = ranges.count(other => other.first <= listed.last and listed.first <= other.last)
    expect overlaps.any(found => found.earlier == index or found.later == index) == (meeting > 1)
  }
}
