// A country's numbering plan: how its numbers are dialed, which exist, and what each is for.

part plans/checks, plans/formatting, proofs/lookups

import ./digits { are_digits }
import ./numbers { Number, NumberSet, Range, max_digits }
import ./patterns { Series, Service, fits, range_under }

// The digits that are dialed in front of a national number.
pub data Dialing {
  // One to three digits, such as "999".
  country_code: Text,
  // Dialed within the country, such as "0". It's empty if the country has none.
  trunk_prefix: Text,
  // Dialed in place of a +, such as "00". It's empty if only a + will do.
  international_prefix: Text,
}

// A series that has been read. Its `prefix` begins with the country code.
pub data Allocation { series: Series, prefix: Text, national_length: Size, range: Range }

// Its fields say just what its pattern does.
spec fn Allocation.follows_pattern(self, country_code: [u8]) -> Bool {
  @prefix == country_code + @series.leading()
    and @national_length == @series.symbols().size
    and every number: Int { @range.has(number) == @series.has(country_code, number) }
}

// A numbering plan that has been checked. It never changes, so threads may share one.
pub type Plan {
  pub readonly dialing: Dialing,
  allocations: List<Allocation>,
  index_by_prefix: Map<Text, Size>,
  // Each service's numbers, joined, so that a range of any size is checked by one search.
  by_service: List<NumberSet>,
  // The same for all the services together.
  all_numbers: NumberSet,
}
  claim is_good_plan(@dialing, @allocations.map(allocation => allocation.series))
  claim every allocation in @allocations { allocation.follows_pattern(@dialing.country_code) }
  claim @by_service.size == Service.all.size
  claim every service: Service {
    every number: Int {
      @by_service[Int(service)].has(number) == offers(@allocations, service, number)
    }
  }
  claim every number: Int {
    @all_numbers.has(number) == any allocation in @allocations { allocation.range.has(number) }
  }
  claim is_index_of(@index_by_prefix, @allocations)

spec fn is_index_of(index_by_prefix: Map<Text, Size>, allocations: [Allocation]) -> Bool {
  (every prefix, index in index_by_prefix {
    index < allocations.size and allocations[index].prefix == prefix
  }) and every index, allocation in allocations { index_by_prefix.get(allocation.prefix) == index }
}

spec fn offers(allocations: [Allocation], service: Service, number: Int) -> Bool {
  any allocation in allocations {
    allocation.series.service == service and allocation.range.has(number)
  }
}

spec fn Plan.series(self) -> [Series] { @allocations.map(allocation => allocation.series) }

// The number fits the pattern of some series of this service.
pub spec fn Plan.offers(self, service: Service, number: Int) -> Bool {
  any series in @series() {
    series.service == service and series.has(@dialing.country_code, number)
  }
}

// The number fits the pattern of some series, whatever its service.
pub spec fn Plan.has(self, number: Int) -> Bool {
  any series in @series() { series.has(@dialing.country_code, number) }
}

// Some number of the plan begins with these digits after its country code.
pub spec fn Plan.has_number_under(self, digits: [u8]) -> Bool {
  any number: Int {
    number >= 0
      and @has(number)
      and decimal(number).starts_with(@dialing.country_code.bytes + digits)
  }
}

// The series that these international digits begin in.
pub spec fn Plan.series_of(self, digits: [u8]) -> Series? {
  @series()
    .first_where(series => (@dialing.country_code.bytes + series.leading()).is_prefix_of(digits))
}

// Looks up the shortest prefix of `digits` that the index has.
fn find_index(index_by_prefix: Map<Text, Size>, digits: Str) -> Size? {
  proved require every prefix, _ in index_by_prefix {
    1 <= prefix.size <= 15 and are_digits(prefix)
  }

  claim if result is some(index) {
    any prefix, at in index_by_prefix {
      at == index
        and prefix.bytes.is_prefix_of(digits)
        and has_none_below(index_by_prefix, digits, prefix.size)
    }
  } else {
    has_none_below(index_by_prefix, digits, digits.size + 1)
  }

  for size in 1..min(digits.size, max_digits) + 1 {
    invariant has_none_below(index_by_prefix, digits, size)

    if index_by_prefix.get(digits.first_bytes(size)) is some(index) { return index }
  }

  none
}

// The index has no prefix of `digits` that's shorter than `size`.
spec fn has_none_below(index_by_prefix: Map<Text, Size>, digits: [u8], size: Int) -> Bool {
  every prefix, _ in index_by_prefix {
    prefix.size >= size or not prefix.bytes.is_prefix_of(digits)
  }
}

// Returns the series that these international digits begin in, however many of them there are.
pub fn Plan.allocation_of(self, digits: Str) -> read Allocation? {
  claim result?.series == @series_of(digits)
  claim if result is some(allocation) {
    is_good_series(@dialing, allocation.series)
      and allocation.follows_pattern(@dialing.country_code)
  }

  proof only_one_series_begins(self, digits)
  @allocations[try find_index(@index_by_prefix, digits)]
}

// Returns the lowest number of `range` that isn't one of the service's.
pub fn Plan.first_outside(self, service: Service, range: Range) -> Number? {
  claim if result is some(number) { range.has(number) and not @offers(service, number) }
  claim if result is none {
    every number: Int {
      if range.has(number) { @offers(service, number) }
    }
  }

  @by_service[Int(service)].first_missing(range)
}

pub fn Plan.has_all(self, range: Range) -> Bool {
  claim result == every number: Int {
    if range.has(number) { @has(number) }
  }

  @all_numbers.first_missing(range) is none
}

// Says whether some number begins with `digits` after the country code. That takes one search for
// each length that it could have, however many series there are.
pub fn Plan.has_any_under(self, digits: Str) -> Bool {
  proved require are_digits(digits)

  claim result == @has_number_under(digits)

  prefix = @dialing.country_code + digits
  for size in prefix.size..max_digits + 1 {
    invariant every number: Int {
      if number >= 0 and @has(number) and decimal(number).starts_with(prefix) {
        decimal(number).size >= size
      }
    }

    if @all_numbers.has_any(range_under(prefix, size - prefix.size)) { return true }
  }

  false
}
