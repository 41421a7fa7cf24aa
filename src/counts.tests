import ./numbers { range }

type Small = Int where 1 <= it <= 40

test "a count is that of trying each number" (ends: List<(Small, Small)>, a: Small, b: Small) {
  ranges = ends.map(((x, y)) => range(min(x, y), max(x, y)))
  asked = range(min(a, b), max(a, b))

  var count = 0
  for number in asked.first..=asked.last {
    if ranges.any(listed => listed.first <= number <= listed.last) { count += 1 }
  }

  expect CountedSet.of(NumberSet.of(ranges)).count_in(asked) == count
}

test "the largest ranges are counted" {
  counted = CountedSet.of(NumberSet.of([range(1, 9), range(11, 999_999_999_999_999)]))
  expect counted.count_in(range(1, 999_999_999_999_999)) == 999_999_999_999_998
}
