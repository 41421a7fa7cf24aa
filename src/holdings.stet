// The numbers that the registry says a customer holds.

import ./numbers { Number, Range }
import ./plans { Plan }

// The numbers from `first` to `last`, including both, in international digits such as 999205550100.
// It may have any values, so that a bad record is refused and doesn't stop the call.
pub data Holding { first: Int, last: Int }

pub spec fn Holding.has(self, number: Int) -> Bool { @first <= number <= @last }

pub spec fn Holding.is_good(self, plan: Plan) -> Bool {
  @first <= @last and every number: Int {
    if @has(number) { plan.has(number) }
  }
}

pub spec fn are_good(plan: Plan, holdings: [Holding]) -> Bool {
  every holding in holdings { holding.is_good(plan) }
}

pub spec fn is_first_bad(plan: Plan, holdings: [Holding], index: Size) -> Bool {
  index < holdings.size and are_good(plan, holdings[..index]) and not holdings[index].is_good(plan)
}

pub data BadHolding { index: Size }

// Returns each holding's range, in the same order.
pub fn check(plan: Plan, holdings: [Holding]) -> List<Range> fails BadHolding {
  claim succeeds == are_good(plan, holdings)
  claim if fails BadHolding { index } { is_first_bad(plan, holdings, index) }

  var ranges = List<Range>()
  for index, holding in holdings {
    range = holding.range_in(plan) else fail BadHolding { index }
    ranges.push(range)
  }

  ranges
}

fn Holding.range_in(self, plan: Plan) -> Range? {
  claim (result is not none) == @is_good(plan)
  claim if result is some(range) { range.first == @first and range.last == @last }

  if @last < @first { return none }
  range = Range { first: try Number.of(@first), last: try Number.of(@last) }
  if plan.has_all(range) { range } else { none }
}
