// Phone numbers, ranges of them, and sets of ranges.

// E.164 allows this many digits, counting the country code.
pub const max_digits = 15

// A phone number's international digits, so that +999 20 555 0100 is 999205550100. No country code
// begins with 0, so no digit is lost, and numbers of different lengths are never equal.
pub type Number = Int where 1 <= it <= 999_999_999_999_999

// The numbers from `first` to `last`, including both.
pub data Range { first: Number, last: Number } where first <= last

pub fn Range.size(self) -> Int { @last - @first + 1 }

pub spec fn Range.has(self, number: Int) -> Bool { @first <= number <= @last }

pub spec fn any_has(ranges: [Range], number: Int) -> Bool {
  any range in ranges { range.has(number) }
}

// The ranges are in order, with at least one number between any two.
pub spec fn are_apart(ranges: [Range]) -> Bool {
  every j in 0..ranges.size {
    every i in 0..j { ranges[i].last + 1 < ranges[j].first }
  }
}

// A set of numbers, kept as the fewest ranges.
pub type NumberSet { pub readonly ranges: List<Range> }
  claim are_apart(@ranges)

pub spec fn NumberSet.has(self, number: Int) -> Bool { any_has(@ranges, number) }

// Joins the ranges that overlap or touch. They may come in any order.
pub fn NumberSet.of(ranges: [Range]) -> NumberSet {
  claim every number: Int { result.has(number) == any_has(ranges, number) }

  var sorted = copy ranges
  sorted.sort_by_int(range => range.first)

  var joined = List<Range>()
  for at, range in sorted {
    invariant every number: Int { any_has(joined, number) == any_has(sorted[..at], number) }
    invariant every done in joined {
      every later in sorted[at..] { done.first <= later.first }
    }

    if joined.last() is some(previous) and range.first <= previous.last + 1 {
      joined[joined.size - 1] = Range {
        first: previous.first,
        last: max(previous.last, range.last),
      }
    } else {
      joined.push(range)
    }
  }

  NumberSet { ranges: joined }
}

// Returns the lowest number of `range` that isn't in the set.
pub fn NumberSet.first_missing(self, range: Range) -> Number? {
  claim if result is some(number) { range.has(number) and not @has(number) }
  claim if result is none {
    every number: Int {
      if range.has(number) { @has(number) }
    }
  }

  at = @ranges.partition_point(held => held.last < range.first)
  held = @ranges.get(at) else return range.first
  if range.first < held.first { return range.first }
  if held.last < range.last { held.last + 1 } else { none }
}

pub fn NumberSet.has_any(self, range: Range) -> Bool {
  claim result == any number: Int { range.has(number) and @has(number) }

  at = @ranges.partition_point(member => member.last < range.first)
  member = @ranges.get(at) else return false
  spec lowest = max(member.first, range.first)
  prove if member.first <= range.last { range.has(lowest) and @has(lowest) }
  member.first <= range.last
}

pub fn NumberSet.without(self, other: NumberSet) -> NumberSet {
  claim every number: Int {
    result.has(number) == (@has(number) and not other.has(number))
  }

  var left = List<Range>()
  for range in @ranges { left.append(other.gaps_in(range)) }

  NumberSet { ranges: left }
}

// Returns the parts of `range` that aren't in the set. It only visits the ranges that meet it.
fn NumberSet.gaps_in(self, range: Range) -> List<Range> {
  claim every number: Int {
    any_has(result, number) == (range.has(number) and not @has(number))
  }

  claim every gap in result { range.first <= gap.first and gap.last <= range.last }
  claim are_apart(result)

  start = @ranges.partition_point(member => member.last < range.first)
  var gaps = List<Range>(), next: Int = range.first
  for at in start..@ranges.size {
    member = @ranges[at]
    if member.first > range.last { break }
    if next < member.first { gaps.push(Range { first: next, last: member.first - 1 }) }
    next = member.last + 1
  }

  if next <= range.last { gaps.push(Range { first: next, last: range.last }) }
  gaps
}

// Counts the numbers in the set.
pub fn NumberSet.size(self) -> Int {
  var total = 0
  for at, range in @ranges {
    invariant 0 <= total <= if at == 0 { 0 } else { @ranges[at - 1].last }

    total += range.size()
  }

  total
}
