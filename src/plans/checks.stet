// Checks a plan's prefixes and series, and builds its indexes.

part of plans

import ../digits { is_digits }

spec fn is_country_code(code: [u8]) -> Bool {
  1 <= code.size <= 3 and code[0] != '0' and are_digits(code)
}

spec fn is_good_dialing(dialing: Dialing) -> Bool {
  is_country_code(dialing.country_code)
    and are_digits(dialing.trunk_prefix)
    and are_digits(dialing.international_prefix)
}

spec fn is_good_series(dialing: Dialing, series: Series) -> Bool {
  exit = dialing.international_prefix.bytes
  dialed = dialing.trunk_prefix.bytes + series.leading()
  series.is_well_formed()
    and dialing.country_code.size + series.symbols().size <= 15
    and (exit.size == 0 or not (exit.is_prefix_of(dialed) or dialed.is_prefix_of(exit)))
}

spec fn is_good_plan(dialing: Dialing, series: [Series]) -> Bool {
  is_good_dialing(dialing)
    and (every row in series { is_good_series(dialing, row) })
    and every i, outer in series {
      every j, inner in series { i == j or not outer.leading().is_prefix_of(inner.leading()) }
    }
}

// What's wrong with a plan. A number in a case is the index of the series at fault.
pub type BadPlan =
  | bad_country_code
  | bad_trunk_prefix
  | bad_international_prefix
  | bad_pattern(Size)
  // It has more than 15 digits, counting the country code.
  | too_long(Size)
  // It begins with the digits of another series, so a number's length or service would be unclear.
  | inside_another(Size)
  // Dialed with the trunk prefix, some of its numbers would be taken for international ones.
  | looks_international(Size)

// Says what's wrong with a plan, in words for its author.
export fn BadPlan.explain(self) -> Text {
  match self {
    :bad_country_code => "the country code has to be 1 to 3 digits, and can't begin with 0"
    :bad_trunk_prefix => "the trunk prefix has to be digits"
    :bad_international_prefix => "the international prefix has to be digits"
    :bad_pattern(index) => "series {index + 1} has to be digits and then x's, as in 20 xxx xxxx"
    :too_long(index) => "series {index + 1} has over {max_digits} digits with the country code"
    :inside_another(index) => "series {index + 1} begins with the digits of another"
    :looks_international(index) => "series {index + 1} would be dialed like an international number"
  }
}

// Checks a plan, and keeps a copy of it. The series may come in any order.
export fn Plan.new(dialing: Dialing, series: [Series]) -> Plan fails BadPlan {
  claim never panics
  claim terminates
  claim succeeds == is_good_plan(dialing, series)
  claim if succeeds { result.dialing == dialing and result.series() == series }

  check_dialing(dialing)

  var allocations = List<Allocation>(), index_by_prefix = Map<Text, Size>()
  for index, row in series {
    invariant allocations.map(allocation => allocation.series) == series[..index]
    invariant every allocation in allocations { allocation.follows_pattern(dialing.country_code) }
    invariant every done in series[..index] { is_good_series(dialing, done) }
    invariant is_index_of(index_by_prefix, allocations)

    allocation = allocate(dialing, row, index)
    if index_by_prefix.has(allocation.prefix) { fail :inside_another(index) }
    index_by_prefix[allocation.prefix] = index
    allocations.push(allocation)
  }

  for index, allocation in allocations {
    invariant every j in 0..index {
      every i, outer in allocations {
        i == j or not outer.prefix.bytes.is_prefix_of(allocations[j].prefix)
      }
    }

    if find_index(index_by_prefix, allocation.prefix) != index { fail :inside_another(index) }
  }

  by_service = Service.all.map(service => numbers_of(allocations, service))
  all_numbers = NumberSet.of(allocations.map(allocation => allocation.range))
  Plan { dialing, allocations, index_by_prefix, by_service, all_numbers }
}

fn check_dialing(dialing: Dialing) fails BadPlan {
  claim succeeds == is_good_dialing(dialing)

  code = dialing.country_code
  if not (1 <= code.size <= 3 and is_digits(code)) or code.starts_with("0") {
    fail :bad_country_code
  }

  if not is_digits(dialing.trunk_prefix) { fail :bad_trunk_prefix }
  if not is_digits(dialing.international_prefix) { fail :bad_international_prefix }
}

fn allocate(dialing: Dialing, series: Series, index: Size) -> Allocation fails BadPlan {
  proved require is_country_code(dialing.country_code)

  claim succeeds == is_good_series(dialing, series)
  claim if succeeds {
    result.series == series and result.follows_pattern(dialing.country_code)
  }

  (leading, free) = series.read_pattern() else fail :bad_pattern(index)
  national_length = leading.size + free
  if dialing.country_code.size + national_length > max_digits { fail :too_long(index) }
  if may_look_international(dialing, leading) { fail :looks_international(index) }

  prefix = dialing.country_code + leading
  range = range_under(prefix, free)
  Allocation { series, prefix, national_length, range }
}

fn may_look_international(dialing: Dialing, leading: Str) -> Bool {
  exit = dialing.international_prefix
  dialed = dialing.trunk_prefix + leading
  not exit.is_empty() and (dialed.starts_with(exit) or exit.starts_with(dialed))
}

fn numbers_of(allocations: [Allocation], service: Service) -> NumberSet {
  claim every number: Int { result.has(number) == offers(allocations, service, number) }

  matching = allocations.filter(allocation => allocation.series.service == service)
  NumberSet.of(matching.map(allocation => allocation.range))
}
