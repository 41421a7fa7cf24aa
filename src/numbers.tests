pub fn range(first: Number, last: Number) -> Range { Range { first, last } }

// Few enough that generated ranges often touch and overlap.
type Small = Int where 1 <= it <= 40

test "ranges that touch or overlap are joined, in any order" {
  set = NumberSet.of([range(30, 39), range(10, 19), range(20, 20), range(12, 13), range(22, 31)])
  expect set.ranges == [range(10, 20), range(22, 39)]
}

expect NumberSet.of([]).ranges.is_empty()

test "a set has just the numbers of its ranges" (ends: List<(Small, Small)>, a: Small, b: Small) {
  ranges = ends.map(((x, y)) => range(min(x, y), max(x, y)))
  asked = range(min(a, b), max(a, b))

  var missing: Number? = none
  for number in reverse asked.first..asked.last + 1 {
    if not ranges.any(listed => listed.first <= number <= listed.last) { missing = number }
  }

  expect NumberSet.of(ranges).first_missing(asked) == missing
}
