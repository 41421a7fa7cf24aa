// The numbers that the registry says a customer holds, and what a transfer leaves of them.

import ./blocks { Block }
import ./counts { CountedSet, count_between }
import ./numbers { Number, NumberSet, Range }
import ./plans { Plan }

// The numbers from `first` to `last`, including both, in international digits such as 999205550100.
// It may have any values, so that a bad record is refused and doesn't stop the call.
pub data Holding { first: Int, last: Int }

spec fn Holding.has(self, number: Int) -> Bool { @first <= number <= @last }

pub spec fn holds(holdings: [Holding], number: Int) -> Bool {
  any holding in holdings { holding.has(number) }
}

spec fn Holding.is_good(self, plan: Plan) -> Bool {
  @first <= @last and every number: Int {
    if @has(number) { plan.has(number) }
  }
}

pub spec fn are_good(plan: Plan, holdings: [Holding]) -> Bool {
  every holding in holdings { holding.is_good(plan) }
}

pub spec fn is_first_bad(plan: Plan, holdings: [Holding], index: Size) -> Bool {
  index < holdings.size and are_good(plan, holdings[..index]) and not holdings[index].is_good(plan)
}

pub data BadHolding { index: Size }

// Holdings that have been checked: each one's range in the order given, and all of them joined.
pub type Held { ranges: List<Range>, joined: CountedSet }
  claim every number: Int { @joined.set.has(number) == numbers.any_has(@ranges, number) }

spec fn Held.has(self, number: Int) -> Bool { @joined.set.has(number) }

pub spec fn Held.is_from(self, holdings: [Holding]) -> Bool {
  (every number: Int { @has(number) == holds(holdings, number) })
    and @ranges.size == holdings.size
    and every at, range in @ranges {
      range.first == holdings[at].first and range.last == holdings[at].last
    }
}

pub fn check(plan: Plan, holdings: [Holding]) -> Held fails BadHolding {
  claim succeeds == are_good(plan, holdings)
  claim if succeeds { result.is_from(holdings) }
  claim if fails BadHolding { index } { is_first_bad(plan, holdings, index) }

  var ranges = List<Range>()
  for index, holding in holdings {
    range = holding.range_in(plan) else fail BadHolding { index }
    ranges.push(range)
  }

  Held { ranges, joined: CountedSet.of(NumberSet.of(ranges)) }
}

fn Holding.range_in(self, plan: Plan) -> Range? {
  claim (result is not none) == @is_good(plan)
  claim if result is some(range) { range.first == @first and range.last == @last }

  proof plans.plan_has_only_numbers(plan, @last)
  if @last < @first { return none }
  range = Range { first: try Number.of(@first), last: try Number.of(@last) }
  if plan.has_all(range) { range } else { none }
}

// The numbers of an entry that are in no holding. The count includes the lowest.
pub data NotHeld { lowest: Number, count: Int }

pub spec fn NotHeld.is_true_of(self, holdings: [Holding], first: Int, last: Int) -> Bool {
  first <= @lowest <= last
    and not holds(holdings, @lowest)
    and (every number in first..@lowest { holds(holdings, number) })
    and @count == range_list(first, last + 1).count(number => not holds(holdings, number))
}

// Returns none if the customer holds all of `range`.
pub fn Held.lacks(self, range: Range) -> NotHeld? {
  claim (result is none) == every number: Int {
    if range.has(number) { @has(number) }
  }

  claim every holdings: List<Holding> {
    if @is_from(holdings) and result is some(missing) {
      missing.is_true_of(holdings, range.first, range.last)
    }
  } by {
    counts.count_of_others(
      @joined.set.ranges,
      range.first,
      range.last + 1,
      number => not holds(holdings, number),
    )
  }

  lowest = try @joined.set.first_missing(range)
  NotHeld { lowest, count: range.size() - @joined.count_in(range) }
}

// What a transfer leaves of the customer's holdings.
pub data Remainder {
  // The held numbers that aren't transferred, lowest first, as ranges that neither overlap nor
  // touch.
  ranges: List<Range>,
  // The fewest prefixes that cover exactly those numbers, in the same order.
  blocks: List<Block>,
  // For each holding, in the order given, how many of its numbers are transferred.
  transferred_counts: List<Int>,
}

pub spec fn Remainder.is_exact_and_fewest(self) -> Bool {
  numbers.are_apart(@ranges)
    and blocks.are_ascending(@blocks)
    and (every number: Int {
      blocks.covers(@blocks, number) == numbers.any_has(@ranges, number)
    })
    and every others: List<Block> {
      if every number: Int {
        blocks.covers(others, number) == blocks.covers(@blocks, number)
      } {
        @blocks.size <= others.size
      }
    }
}

pub fn Held.remainder_after(self, transferred: NumberSet) -> Remainder {
  claim every number: Int {
    blocks.covers(result.blocks, number) == (@has(number) and not transferred.has(number))
  }

  claim result.is_exact_and_fewest()
  claim result.transferred_counts.size == @ranges.size
  claim every at, range in @ranges {
    result.transferred_counts[at] == count_between(transferred.ranges, range.first, range.last + 1)
  }

  left = @joined.set.without(transferred)
  counted = CountedSet.of(transferred)
  Remainder {
    ranges: left.ranges,
    blocks: blocks.cover(left),
    transferred_counts: @ranges.map(range => counted.count_in(range)),
  }
}
