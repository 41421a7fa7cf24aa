// Counts how many of a range's numbers are in a set.

part proofs/counting

import ./numbers { NumberSet, Range }

// How many numbers of `from..to` are in the ranges, counted one at a time.
pub spec fn count_between(ranges: [Range], from: Int, to: Int) -> Int {
  range_list(from, to).count(number => numbers.any_has(ranges, number))
}

// A set with running totals, so that a count takes two searches, however many ranges it spans.
pub type CountedSet {
  pub readonly set: NumberSet,
  // For each of the set's ranges, how many numbers are in those before it.
  counts_before: List<Size>,
}
  claim @counts_before.size == @set.ranges.size
  claim every at, range in @set.ranges {
    @counts_before[at] == count_between(@set.ranges, 0, range.first)
  }

pub fn CountedSet.of(take set: NumberSet) -> CountedSet {
  claim result.set == set

  var counts_before = List<Size>(), total = 0
  for at, range in set.ranges {
    invariant if set.ranges.get(at) is some(next) {
      total == count_between(set.ranges, 0, next.first)
    }

    invariant counts_before.size == at and every done, count in counts_before {
      count == count_between(set.ranges, 0, set.ranges[done].first)
    }

    proof count_before_next(set.ranges, at, set.ranges.get(at + 1)?.first else range.last)
    counts_before.push(total)
    total += range.size()
  }

  CountedSet { set, counts_before }
}

pub fn CountedSet.count_in(self, range: Range) -> Int {
  claim result == count_between(@set.ranges, range.first, range.last + 1)

  @count_below(range.last + 1) - @count_below(range.first)
}

fn CountedSet.count_below(self, limit: Size) -> Int {
  claim result == count_between(@set.ranges, 0, limit)

  begun = @set.ranges.partition_point(range => range.first < limit)
  if begun == 0 { return 0 }

  proof count_before_next(@set.ranges, begun - 1, limit)
  nearest = @set.ranges[begun - 1]
  @counts_before[begun - 1] + min(limit - nearest.first, nearest.size())
}
