// Why a number is in one series at most, and a lookup by its leading digits finds that one.

part of plans

proof fn only_one_series_begins(plan: Plan, digits: [u8]) {
  claim every allocation in plan.allocations {
    if allocation.prefix.bytes.is_prefix_of(digits) { plan.series_of(digits) == allocation.series }
  }

  claim plan.series_of(digits) is none
    or any allocation in plan.allocations { allocation.prefix.bytes.is_prefix_of(digits) }
}

proof fn fitting_digits_begin_in_series(plan: Plan, series: Series, digits: [u8]) {
  require plan.series().has(series),
    fits(digits, plan.dialing.country_code.bytes + series.symbols())
  claim plan.series_of(digits) == series

  only_one_series_begins(plan, digits)
}

pub proof fn number_has_its_series(plan: Plan, number: Int) {
  require plan.has(number)

  spec code = plan.dialing.country_code.bytes
  claim number >= 0 and are_digits(decimal(number)) and decimal(number).starts_with(code)
  claim plan.series_of(decimal(number)) is some(series)
    and decimal(number).size == code.size + series.symbols().size
    and series.longest_shorthand() <= series.symbols().size

  if plan.series().first_where(series => series.has(code, number)) is some(series) {
    fitting_digits_begin_in_series(plan, series, decimal(number))
    patterns.shorthand_fits_in_pattern(series)
  }
}

pub proof fn series_offers_its_number(plan: Plan, number: Int) {
  require number >= 0

  claim if plan.series_of(decimal(number)) is some(series)
      and decimal(number).size == plan.dialing.country_code.size + series.symbols().size {
    plan.offers(series.service, number)
  }
}

pub proof fn plan_has_only_numbers(plan: Plan, number: Int) {
  claim if plan.has(number) { 1 <= number <= 999_999_999_999_999 }
}

// No number is of two services, so one that may not be transferred can't pass as one that may.
pub proof fn number_has_one_service(plan: Plan, number: Int, a: Service, b: Service) {
  require plan.offers(a, number), plan.offers(b, number)
  claim a == b

  prove every series in plan.series() {
    if series.has(plan.dialing.country_code, number) { plan.series_of(decimal(number)) == series }
  } by {
    fitting_digits_begin_in_series(plan, series, decimal(number))
  }
}
