import ./numbers { Small, between, is_in_any, range, ranges_between }

test "a count is that of trying each number" (ends: List<(Small, Small)>, a: Small, b: Small) {
  (ranges, asked) = (ranges_between(ends), between(a, b))

  var count = 0
  for number in asked.first..=asked.last {
    if is_in_any(ranges, number) { count += 1 }
  }

  expect CountedSet.of(NumberSet.of(ranges)).count_in(asked) == count
}

test "the largest ranges are counted" {
  counted = CountedSet.of(NumberSet.of([range(1, 9), range(11, 999_999_999_999_999)]))
  expect counted.count_in(range(1, 999_999_999_999_999)) == 999_999_999_999_998
}
