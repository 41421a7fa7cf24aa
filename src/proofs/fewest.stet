// Why always taking the largest block gives the fewest. Each block then begins at a number where
// any exact cover has to begin one too.

part of blocks

// No block that's inside `range` has both `start` and the number before it.
spec fn is_forced(range: Range, start: Int) -> Bool {
  every block: Block {
    not range.first <= block.first() < start <= block.last() <= range.last
  }
}

spec fn is_inside(block: Block, set: NumberSet) -> Bool {
  every number: Int {
    if block.has(number) { set.has(number) }
  }
}

// Only a block that begins at `start` can cover it and stay inside the set.
spec fn is_forced_in(set: NumberSet, start: Int) -> Bool {
  set.has(start) and every block: Block {
    if is_inside(block, set) and block.has(start) { block.first() == start }
  }
}

// A block with one more free digit couldn't begin at the same number and end by `last`.
spec fn is_largest(block: Block, last: Int) -> Bool {
  block.free_digits == 14
    or block.prefix % 10 != 0
    or block.first() + 10 * block_size(block.free_digits) - 1 > last
}

proof fn next_start_is_forced(range: Range, block: Block) {
  require is_forced(range, block.first()), is_largest(block, range.last)
  claim is_forced(range, block.last() + 1)

  prove every other: Block {
    not range.first <= other.first() < block.last() + 1 <= other.last() <= range.last
  } by {
    blocks_nest(block, other, range.last)
  }
}

proof fn blocks_nest(block: Block, other: Block, last: Int) {
  require is_largest(block, last)
  claim not block.first() <= other.first() <= block.last() < other.last() <= last
}

proof fn forced_in_set(set: NumberSet, at: Size, start: Int) {
  require at < set.ranges.size, set.ranges[at].has(start), is_forced(set.ranges[at], start)
  claim is_forced_in(set, start)

  range = set.ranges[at]
  prove not set.has(range.first - 1) and not set.has(range.last + 1)
}

proof fn forced_blocks_are_fewest(set: NumberSet, blocks: [Block], others: [Block]) {
  require are_ascending(blocks), every block in blocks { is_forced_in(set, block.first()) }
  claim if covers_exactly(others, set) { blocks.size <= others.size }

  if covers_exactly(others, set) {
    starts = others.map(other => other.first())
    pigeonhole(blocks, block => block.first(), starts)
  }
}
