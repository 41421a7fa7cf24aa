// Covers a set of numbers with the fewest digit prefixes.

part proofs/fewest

import ./numbers { Number, NumberSet, Range }

// How many digits follow a prefix, which has at least one of a number's 15.
pub type FreeDigits = Int where 0 <= it <= 14

// All the numbers that are `prefix` followed by exactly `free_digits` more digits. The prefix
// begins with the country code, so 9992055501 and 2 stand for +999 20 555 01xx.
pub data Block { prefix: Number, free_digits: FreeDigits }

// How many numbers a prefix covers, which is 10 to the power of the digits that follow it.
pub table block_size(free_digits: FreeDigits) -> Number {
  0  => 1
  1  => 10
  2  => 100
  3  => 1_000
  4  => 10_000
  5  => 100_000
  6  => 1_000_000
  7  => 10_000_000
  8  => 100_000_000
  9  => 1_000_000_000
  10 => 10_000_000_000
  11 => 100_000_000_000
  12 => 1_000_000_000_000
  13 => 10_000_000_000_000
  14 => 100_000_000_000_000
}

claim every digits: FreeDigits { block_size(digits) == 10.pow(digits) }

spec fn Block.first(self) -> Int { @prefix * block_size(@free_digits) }
spec fn Block.last(self) -> Int { @first() + block_size(@free_digits) - 1 }
spec fn Block.has(self, number: Int) -> Bool { @first() <= number <= @last() }

// That is the same as the way a switch matches a prefix, by dropping the digits that follow it.
claim every block: Block {
  every number: Number {
    block.has(number) == (number / block_size(block.free_digits) == block.prefix)
  }
}

pub spec fn covers(blocks: [Block], number: Int) -> Bool {
  any block in blocks { block.has(number) }
}

// The blocks are in order, and no number is in two of them.
pub spec fn are_ascending(blocks: [Block]) -> Bool {
  every j in 0..blocks.size {
    every i in 0..j { blocks[i].last() < blocks[j].first() }
  }
}

spec fn covers_exactly(blocks: [Block], set: NumberSet) -> Bool {
  every number: Int { covers(blocks, number) == set.has(number) }
}

pub fn cover(set: NumberSet) -> List<Block> {
  claim covers_exactly(result, set) and are_ascending(result)
  claim every others: List<Block> {
    if covers_exactly(others, set) { result.size <= others.size }
  }

  var blocks = List<Block>()
  for at, range in set.ranges {
    invariant every block in blocks {
      every later in set.ranges[at..] { block.last() < later.first }
    }

    more = cover_range(range)
    prove every block in more { is_forced_in(set, block.first()) } by {
      forced_in_set(set, at, block.first())
    }

    blocks.append(more)
  }

  prove every others: List<Block> {
    if covers_exactly(others, set) { blocks.size <= others.size }
  } by {
    forced_blocks_are_fewest(set, blocks, others)
  }

  blocks
}

fn cover_range(range: Range) -> List<Block> {
  claim every number: Int { covers(result, number) == range.has(number) }
  claim every block in result { range.first <= block.first() <= block.last() <= range.last }
  claim are_ascending(result)
  claim every block in result { is_forced(range, block.first()) }

  var blocks = List<Block>(), next: Int = range.first
  while next <= range.last {
    // The blocks so far cover exactly the part of the range that's below `next`.
    invariant every number: Int { covers(blocks, number) == (range.first <= number < next) }
    invariant is_forced(range, next) and every block in blocks { is_forced(range, block.first()) }
    decreases range.last + 1 - next

    block = largest_block(Range { first: next, last: range.last })
    proof next_start_is_forced(range, block)
    blocks.push(block)
    next += block_size(block.free_digits)
  }

  blocks
}

// Returns the largest block that begins where `range` does and stays inside it.
fn largest_block(range: Range) -> Block {
  claim result.first() == range.first and result.last() <= range.last
  claim is_largest(result, range.last)

  var free_digits: FreeDigits = 0
  while free_digits < 14 and fits(range, free_digits + 1) { free_digits += 1 }

  Block { prefix: range.first / block_size(free_digits), free_digits }
}

fn fits(range: Range, free_digits: FreeDigits) -> Bool {
  size = block_size(free_digits)
  range.first % size == 0 and size <= range.size()
}
