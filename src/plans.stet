// A country's numbering plan: how its numbers are dialed, which exist, and what each is for.

part proofs/lookups

import ./blocks { Block }
import ./digits { are_digits, is_digits }
import ./numbers { Number, NumberSet, Range, max_digits }
import ./patterns { Series, Service, fits, range_under, without_spaces }

// The digits that are dialed in front of a national number.
pub data Dialing {
  // One to three digits, such as "999".
  country_code: Text,
  // Dialed within the country, such as "0". It's empty if the country has none.
  trunk_prefix: Text,
  // Dialed in place of a +, such as "00". It's empty if only a + will do.
  international_prefix: Text,
}

spec fn is_country_code(code: [u8]) -> Bool {
  1 <= code.size <= 3 and code[0] != '0' and are_digits(code)
}

spec fn is_good_dialing(dialing: Dialing) -> Bool {
  is_country_code(dialing.country_code)
    and are_digits(dialing.trunk_prefix)
    and are_digits(dialing.international_prefix)
}

spec fn is_good_series(dialing: Dialing, series: Series) -> Bool {
  exit = dialing.international_prefix.bytes
  dialed = dialing.trunk_prefix.bytes + series.leading()
  series.is_well_formed()
    and dialing.country_code.size + series.symbols().size <= 15
    and (exit.size == 0 or not (exit.is_prefix_of(dialed) or dialed.is_prefix_of(exit)))
}

spec fn is_good_plan(dialing: Dialing, series: [Series]) -> Bool {
  is_good_dialing(dialing)
    and (every row in series { is_good_series(dialing, row) })
    and every i, outer in series {
      every j, inner in series { i == j or not outer.leading().is_prefix_of(inner.leading()) }
    }
}

// What's wrong with a plan. A number in a case is the index of the series at fault.
pub type BadPlan =
  | bad_country_code
  | bad_trunk_prefix
  | bad_international_prefix
  | bad_pattern(Size)
  // It has more than 15 digits, counting the country code.
  | too_long(Size)
  // It begins with the digits of another series, so a number's length or service would be unclear.
  | inside_another(Size)
  // Dialed with the trunk prefix, some of its numbers would be taken for international ones.
  | looks_international(Size)

// Says what's wrong with a plan, in words for its author.
export fn BadPlan.explain(self) -> Text {
  match self {
    :bad_country_code => "the country code has to be 1 to 3 digits, and can't begin with 0"
    :bad_trunk_prefix => "the trunk prefix has to be digits"
    :bad_international_prefix => "the international prefix has to be digits"
    :bad_pattern(index) => "series {index + 1} has to be digits and then x's, as in 20 xxx xxxx"
    :too_long(index) => "series {index + 1} has over {max_digits} digits with the country code"
    :inside_another(index) => "series {index + 1} begins with the digits of another"
    :looks_international(index) => "series {index + 1} would be dialed like an international number"
  }
}

// A series that has been read. Its `prefix` begins with the country code.
pub data Allocation { series: Series, prefix: Text, national_length: Size, range: Range }

// Its fields say just what its pattern does.
pub spec fn Allocation.follows_pattern(self, country_code: [u8]) -> Bool {
  @prefix == country_code + @series.leading()
    and @national_length == @series.symbols().size
    and every number: Int { @range.has(number) == @series.has(country_code, number) }
}

// A numbering plan that has been checked. It never changes, so threads may share one.
pub type Plan {
  pub readonly dialing: Dialing,
  allocations: List<Allocation>,
  index_by_prefix: Map<Text, Size>,
  // Each service's numbers, joined, so that a range of any size is checked by one search.
  by_service: List<NumberSet>,
  // The same for all the services together.
  all_numbers: NumberSet,
}
  claim is_good_plan(@dialing, @allocations.map(allocation => allocation.series))
  claim every allocation in @allocations { allocation.follows_pattern(@dialing.country_code) }
  claim @by_service.size == Service.all.size
  claim every service: Service {
    every number: Int {
      @by_service[Int(service)].has(number) == offers(@allocations, service, number)
    }
  }
  claim every number: Int {
    @all_numbers.has(number) == any allocation in @allocations { allocation.range.has(number) }
  }
  claim is_index_of(@index_by_prefix, @allocations)

spec fn is_index_of(index_by_prefix: Map<Text, Size>, allocations: [Allocation]) -> Bool {
  (every prefix, index in index_by_prefix {
    index < allocations.size and allocations[index].prefix == prefix
  }) and every index, allocation in allocations { index_by_prefix.get(allocation.prefix) == index }
}

spec fn offers(allocations: [Allocation], service: Service, number: Int) -> Bool {
  any allocation in allocations {
    allocation.series.service == service and allocation.range.has(number)
  }
}

pub spec fn Plan.series(self) -> [Series] { @allocations.map(allocation => allocation.series) }

// The number fits the pattern of some series of this service.
pub spec fn Plan.offers(self, service: Service, number: Int) -> Bool {
  any series in @series() {
    series.service == service and series.has(@dialing.country_code, number)
  }
}

// The number fits the pattern of some series, whatever its service.
pub spec fn Plan.has(self, number: Int) -> Bool {
  any series in @series() { series.has(@dialing.country_code, number) }
}

// Some number of the plan begins with these digits after its country code.
pub spec fn Plan.has_number_under(self, digits: [u8]) -> Bool {
  any number: Int {
    number >= 0
      and @has(number)
      and decimal(number).starts_with(@dialing.country_code.bytes + digits)
  }
}

// The series that these international digits begin in.
pub spec fn Plan.series_of(self, digits: [u8]) -> Series? {
  @series()
    .first_where(series => (@dialing.country_code.bytes + series.leading()).is_prefix_of(digits))
}

// Checks a plan, and keeps a copy of it. The series may come in any order.
export fn Plan.new(dialing: Dialing, series: [Series]) -> Plan fails BadPlan {
  claim never panics
  claim terminates
  claim succeeds == is_good_plan(dialing, series)
  claim if succeeds { result.dialing == dialing and result.series() == series }

  check_dialing(dialing)

  var allocations = List<Allocation>(), index_by_prefix = Map<Text, Size>()
  for index, row in series {
    invariant allocations.map(allocation => allocation.series) == series[..index]
    invariant every allocation in allocations { allocation.follows_pattern(dialing.country_code) }
    invariant every done in series[..index] { is_good_series(dialing, done) }
    invariant is_index_of(index_by_prefix, allocations)

    allocation = allocate(dialing, row, index)
    if index_by_prefix.has(allocation.prefix) { fail :inside_another(index) }
    index_by_prefix[allocation.prefix] = index
    allocations.push(allocation)
  }

  for index, allocation in allocations {
    invariant every j in 0..index {
      every i, outer in allocations {
        i == j or not outer.prefix.bytes.is_prefix_of(allocations[j].prefix)
      }
    }

    if find_index(index_by_prefix, allocation.prefix) != index { fail :inside_another(index) }
  }

  by_service = Service.all.map(service => numbers_of(allocations, service))
  all_numbers = NumberSet.of(allocations.map(allocation => allocation.range))
  Plan { dialing, allocations, index_by_prefix, by_service, all_numbers }
}

fn check_dialing(dialing: Dialing) fails BadPlan {
  claim succeeds == is_good_dialing(dialing)

  code = dialing.country_code
  if not (1 <= code.size <= 3 and is_digits(code)) or code.starts_with("0") {
    fail :bad_country_code
  }

  if not is_digits(dialing.trunk_prefix) { fail :bad_trunk_prefix }
  if not is_digits(dialing.international_prefix) { fail :bad_international_prefix }
}

fn allocate(dialing: Dialing, series: Series, index: Size) -> Allocation fails BadPlan {
  proved require is_country_code(dialing.country_code)

  claim succeeds == is_good_series(dialing, series)
  claim if succeeds {
    result.series == series and result.follows_pattern(dialing.country_code)
  }

  (leading, free) = series.read_pattern() else fail :bad_pattern(index)
  national_length = leading.size + free
  if dialing.country_code.size + national_length > max_digits { fail :too_long(index) }
  if may_look_international(dialing, leading) { fail :looks_international(index) }

  prefix = dialing.country_code + leading
  range = range_under(prefix, free)
  Allocation { series, prefix, national_length, range }
}

fn may_look_international(dialing: Dialing, leading: Str) -> Bool {
  exit = dialing.international_prefix
  dialed = dialing.trunk_prefix + leading
  not exit.is_empty() and (dialed.starts_with(exit) or exit.starts_with(dialed))
}

fn numbers_of(allocations: [Allocation], service: Service) -> NumberSet {
  claim every number: Int { result.has(number) == offers(allocations, service, number) }

  matching = allocations.filter(allocation => allocation.series.service == service)
  NumberSet.of(matching.map(allocation => allocation.range))
}

// Looks up the shortest prefix of `digits` that the index has.
fn find_index(index_by_prefix: Map<Text, Size>, digits: Str) -> Size? {
  proved require every prefix, _ in index_by_prefix {
    1 <= prefix.size <= 15 and are_digits(prefix)
  }

  claim if result is some(index) {
    any prefix, at in index_by_prefix {
      at == index
        and prefix.bytes.is_prefix_of(digits)
        and has_none_below(index_by_prefix, digits, prefix.size)
    }
  } else {
    has_none_below(index_by_prefix, digits, digits.size + 1)
  }

  for size in 1..min(digits.size, max_digits) + 1 {
    invariant has_none_below(index_by_prefix, digits, size)

    if index_by_prefix.get(digits.first_bytes(size)) is some(index) { return index }
  }

  none
}

// The index has no prefix of `digits` that's shorter than `size`.
spec fn has_none_below(index_by_prefix: Map<Text, Size>, digits: [u8], size: Int) -> Bool {
  every prefix, _ in index_by_prefix {
    prefix.size >= size or not prefix.bytes.is_prefix_of(digits)
  }
}

// Returns the series that these international digits begin in, however many of them there are.
pub fn Plan.allocation_of(self, digits: Str) -> read Allocation? {
  claim result?.series == @series_of(digits)
  claim if result is some(allocation) {
    is_good_series(@dialing, allocation.series)
      and allocation.follows_pattern(@dialing.country_code)
  }

  proof only_one_series_begins(self, digits)
  @allocations[try find_index(@index_by_prefix, digits)]
}

// Returns the lowest number of `range` that isn't one of the service's.
pub fn Plan.first_outside(self, service: Service, range: Range) -> Number? {
  claim if result is some(number) { range.has(number) and not @offers(service, number) }
  claim if result is none {
    every number: Int {
      if range.has(number) { @offers(service, number) }
    }
  }

  @by_service[Int(service)].first_missing(range)
}

pub fn Plan.has_all(self, range: Range) -> Bool {
  claim result == every number: Int {
    if range.has(number) { @has(number) }
  }

  @all_numbers.first_missing(range) is none
}

// Says whether some number begins with `digits` after the country code. That takes one search for
// each length that it could have, however many series there are.
pub fn Plan.has_any_under(self, digits: Str) -> Bool {
  proved require are_digits(digits)

  claim result == @has_number_under(digits)

  prefix = @dialing.country_code + digits
  for size in prefix.size..max_digits + 1 {
    invariant every number: Int {
      if number >= 0 and @has(number) and decimal(number).starts_with(prefix) {
        decimal(number).size >= size
      }
    }

    if @all_numbers.has_any(range_under(prefix, size - prefix.size)) { return true }
  }

  false
}

// Writes a number as "+999 20 555 0100". One that isn't in the plan is written without spaces.
export fn Plan.format(self, number: Number) -> Text {
  claim without_spaces(result) == "+" + decimal(number)

  @format_block(Block { prefix: number, free_digits: 0 })
}

// Writes a block as "+999 20 555 01xx", grouped as its first number is.
export fn Plan.format_block(self, block: Block) -> Text {
  claim without_spaces(result)
    == "+" + decimal(block.prefix) + repeated_byte('x', block.free_digits)

  shown = "{block.prefix}" + "x".repeat(block.free_digits)
  prove shown == decimal(block.prefix) + repeated_byte('x', block.free_digits)
  prove every byte in shown.bytes { byte.is_digit() or byte == 'x' }
  prove without_spaces("+" + shown) == "+" + shown
  allocation = @allocation_of(shown.replace("x", "0")) else return "+{shown}"
  var rest = shown.strip_prefix(@dialing.country_code) else return "+{shown}"
  if rest.size != allocation.national_length { return "+{shown}" }

  var text = "+{@dialing.country_code}"
  proof patterns.words_hold_all_symbols(allocation.series)
  for group in allocation.series.pattern.words() {
    invariant without_spaces(text) + rest == "+" + shown
    invariant rest.size == patterns.total_size(_rest.remaining())
    invariant every byte in rest.bytes { byte.is_digit() or byte == 'x' }

    written = rest.first_bytes(group.size)
    spec left = rest
    text.add(" {written}")
    rest = rest.trim_prefix(written)
    prove left == written + rest
    prove without_spaces(written) == written
  }

  text
}
