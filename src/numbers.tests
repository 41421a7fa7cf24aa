pub fn range(first: Number, last: Number) -> Range { Range { first, last } }

// Few enough that generated ranges often touch and overlap.
pub type Small = Int where 1 <= it <= 40

// The last three digits of a number.
pub type Offset = Int where 0 <= it <= 999

// The range between two drawn ends, which may come in either order, counted from `base`.
pub fn between(a: Int, b: Int, base: Int = 0) -> Range { range(base + min(a, b), base + max(a, b)) }

pub fn ranges_between(ends: [(Small, Small)]) -> List<Range> { ends.map(((a, b)) => between(a, b)) }

pub fn ranges_from(base: Int, ends: [(Offset, Offset)]) -> List<Range> {
  ends.map(((a, b)) => between(a, b, base))
}

pub fn is_in_any(ranges: [Range], number: Int) -> Bool {
  ranges.any(listed => listed.first <= number <= listed.last)
}

test "ranges that touch or overlap are joined, in any order" {
  set = NumberSet.of([range(30, 39), range(10, 19), range(20, 20), range(12, 13), range(22, 31)])
  expect set.ranges == [range(10, 20), range(22, 39)]
}

expect NumberSet.of([]).ranges.is_empty()

test "a set has just the numbers of its ranges" (ends: List<(Small, Small)>, a: Small, b: Small) {
  (ranges, asked) = (ranges_between(ends), between(a, b))

  var missing: Number? = none
  for number in reverse asked.first..asked.last + 1 {
    if not is_in_any(ranges, number) { missing = number }
  }

  expect NumberSet.of(ranges).first_missing(asked) == missing
}

fn set_of(ends: [(Small, Small)]) -> NumberSet { NumberSet.of(ranges_between(ends)) }

test "taking one set from another leaves the numbers that are only in the first" (
  kept: List<(Small, Small)>,
  removed: List<(Small, Small)>,
) {
  var left = List<Range>()
  for number in 1..=40 {
    is_kept = is_in_any(ranges_between(kept), number)
    is_removed = is_in_any(ranges_between(removed), number)
    if is_kept and not is_removed { left.push(range(number, number)) }
  }

  expect set_of(kept).without(set_of(removed)) == NumberSet.of(left)
}

test "a range that's taken away may split one range, or reach across several" {
  set = set_of([(1, 9), (11, 19), (21, 29), (31, 39)])
  expect set.without(set_of([(3, 3), (9, 22), (39, 40)])).ranges
    == [range(1, 2), range(4, 8), range(23, 29), range(31, 38)]
}
