// Counts how many of a range's numbers are in a set.

import ./numbers { NumberSet, Range }

// How many numbers of `from..to` are in the set, counted one at a time.
pub spec fn count_between(set: NumberSet, from: Int, to: Int) -> Int {
  range_list(from, to).count(number => set.has(number))
}

// A set with running totals, so that a count takes two searches, however many ranges it spans.
pub type CountedSet {
  pub readonly set: NumberSet,
  // For each of the set's ranges, how many numbers are in those before it.
  counts_before: List<Size>,
}
  claim @counts_before.size == @set.ranges.size
  claim every at, range in @set.ranges { @counts_before[at] == count_between(@set, 0, range.first) }

pub fn CountedSet.of(take set: NumberSet) -> CountedSet {
  claim result.set == set

  var counts_before = List<Size>(), total = 0
  for range in set.ranges {
    counts_before.push(total)
    total += range.size()
  }

  CountedSet { set, counts_before }
}

pub fn CountedSet.count_in(self, range: Range) -> Int {
  claim result == count_between(@set, range.first, range.last + 1)

  @count_below(range.last + 1) - @count_below(range.first)
}

fn CountedSet.count_below(self, limit: Size) -> Int {
  claim result == count_between(@set, 0, limit)

  begun = @set.ranges.partition_point(range => range.first < limit)
  if begun == 0 { return 0 }

  nearest = @set.ranges[begun - 1]
  @counts_before[begun - 1] + min(limit - nearest.first, nearest.size())
}
