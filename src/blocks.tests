import ./numbers { Offset, range, ranges_from }

fn cover_of(first: Number, last: Number) -> List<(Int, Int)> {
  cover(NumberSet.of([range(first, last)]))
    .map(block => (Int(block.prefix), Int(block.free_digits)))
}

test cover_of {
  5100, 5100                               => [(5100, 0)]
  5100, 5199                               => [(51, 2)]
  5100, 5129                               => [(510, 1), (511, 1), (512, 1)]
  5099, 5211                               => [(5099, 0), (51, 2), (520, 1), (5210, 0), (5211, 0)]
  900_000_000_000_000, 999_999_999_999_999 => [(9, 14)]
}

test "a block that lacks one number isn't used" {
  expect cover_of(5100, 5198).size == 18
  expect cover_of(5101, 5199).size == 18
}

test "ranges that touch share a block" {
  set = NumberSet.of([range(5150, 5199), range(5100, 5149)])
  expect cover(set) == [Block { prefix: 51, free_digits: 2 }]
}

// Works down from a prefix, and takes it whole if all its numbers are wanted.
pub fn plain_cover(wanted: Set<Int>, prefix: Int, free_digits: Int) -> List<Block> {
  size = 10.pow(free_digits)
  if every number in prefix * size..(prefix + 1) * size { wanted.has(number) } {
    return [Block { prefix, free_digits }]
  }

  var blocks = List<Block>()
  if free_digits == 0 { return blocks }
  for digit in 0..10 {
    blocks.append(plain_cover(wanted, prefix * 10 + digit, free_digits - 1))
  }

  blocks
}

test "the blocks are those of a search through all prefixes" (ends: List<(Offset, Offset)>) {
  ranges = ranges_from(5000, ends)
  var wanted = Set<Int>()
  for listed in ranges {
    for number in listed.first..=listed.last { wanted.add(number) }
  }

  expect cover(NumberSet.of(ranges)) == plain_cover(wanted, 5, 3)
}
