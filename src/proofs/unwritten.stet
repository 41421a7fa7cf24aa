// Why a good range's end changes only the digits that it writes. Whatever the end leaves out is the
// same as in the start, and the two are of one length.

part of meaning

// A number that's longer than the one before it begins with 1, and that one begins with 9.
proof fn next_is_as_long(number: Int) {
  require number >= 1, decimal(number)[0] == decimal(number + 1)[0]
  decreases number
  claim decimal(number).size == decimal(number + 1).size

  if number >= 10 and number % 10 == 9 { next_is_as_long(number / 10) }
}

// Every number of a plan begins with its country code, so a range in it has just one length.
proof fn ends_are_as_long(plan: Plan, service: Service, first: Int, last: Int) {
  require 1 <= first <= last
  require every number: Int {
    if first <= number <= last { plan.offers(service, number) }
  }

  decreases last - first
  claim decimal(first).size == decimal(last).size

  if first < last {
    // So both begin with the same digit.
    prove plan.offers(service, first) and plan.offers(service, first + 1)
    next_is_as_long(first)
    ends_are_as_long(plan, service, first + 1, last)
  }
}

// They're the country code and more digits, so their value is written as just these.
spec fn is_spelled_out(plan: Plan, digits: [u8]) -> Bool {
  digits.starts_with(plan.dialing.country_code) and are_digits(digits)
}

proof fn numbers_are_spelled_out(plan: Plan, terms: Terms, side: [u8]) {
  require are_digits(terms.area_code)

  spec code = plan.dialing.country_code.bytes
  claim if number_in(plan, terms, side) is some(number) {
    is_spelled_out(plan, number.digits)
      and if has_prefix(plan, side) {
        number.digits.size <= code.size + digits_in(side).size
      } else {
        number.digits == code + terms.area_code.bytes + digits_in(side)
      }
  }
}

proof fn end_keeps_front(plan: Plan, terms: Terms, text: [u8], start: Dialed, last: [u8]) {
  require are_digits(terms.area_code)
  require start_in(plan, terms, text) == start, last_digits(plan, terms, text, start) == last
  claim is_spelled_out(plan, start.digits) and is_spelled_out(plan, last)
  claim if start.digits.size == last.size {
    differ_only_in_last(digits_in(sides_of(text).1 else []).size, start.digits, last)
  }

  numbers_are_spelled_out(plan, terms, sides_of(text).0)
  patterns.shorthand_fits_in_pattern(start.series)
  if sides_of(text).1 is some(end) { numbers_are_spelled_out(plan, terms, end) }
}

pub proof fn range_keeps_unwritten_digits(plan: Plan, terms: Terms, part: [u8], range: Range) {
  require are_digits(terms.area_code), is_good_first_part(plan, terms, part)
  require ends_in(plan, terms, numbers_text(part)) is some(ends) and ends.bound(range)
  claim keeps_unwritten_digits(part, range)

  text = numbers_text(part)
  if start_in(plan, terms, text) is some(start)
      and last_digits(plan, terms, text, start) is some(last) {
    end_keeps_front(plan, terms, text, start, last)
    one_decimal(start.digits)
    one_decimal(last)
    ends_are_as_long(plan, start.series.service, range.first, range.last)
  }
}
