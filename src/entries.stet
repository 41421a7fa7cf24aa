// Reads one entry of a request, which is the numbers that one part of an item stands for. The first
// part is a number or a range, and each later one is an ending.

import ./blocks { FreeDigits, block_size }
import ./digits { are_digits, number_of }
import ./holdings { Holding, NotHeld }
import ./meaning { has_misgrouped_end }
import ./numbers { Number, Range }
import ./patterns { Series, Service }
import ./plans { Dialing, Plan }
import ./syntax { Written }

// What the registry knows about one transfer, apart from its text.
pub data Terms {
  // The customer's area code without the trunk prefix, such as "20", which goes in front of local
  // numbers. If it's empty, those are refused.
  area_code: Text,
  // The services that this transfer may include.
  services: List<Service>,
  // What the customer holds, in any order. They may touch or overlap. An empty list means that the
  // customer holds nothing, and with no list, the request isn't checked against any.
  holdings: List<Holding>? = none,
}

pub data WrongLength { found: Size, expected: Size }

// Why an entry was refused. A case's position is its value in C, so a new one goes last.
pub type Reason =
  | unreadable
  | extension_on_range
  | other_country
  // A number is local, and the terms have no area code, or it ends a range that starts in another
  // area.
  | needs_area_code
  | not_in_plan
  // The lengths count neither the country code nor the trunk prefix.
  | wrong_length(WrongLength)
  | ends_below_start
  | service_not_allowed(Service)
  // The range includes this number, which is of another service than its start, or not in the plan.
  | leaves_service(Number)
  // A shorthand end has several groups of digits, and their sizes aren't those of the start's last
  // groups, either as it was written or in the plan.
  | misgrouped_end
  // The entry is otherwise good, but some of its numbers are in none of the terms' holdings.
  | not_held(NotHeld)
  // An ending names a lower number than the one before its slash.
  | ending_below_previous

// Says what's wrong with an entry, in words for the customer.
export fn Reason.explain(self) -> Text {
  match self {
    :unreadable => "can't read this entry: put a comma between separate numbers, "
      + "a dash only in a range, and just the last digits after a slash"
    :extension_on_range => "a range can't have an extension"
    :other_country => "the number is another country's"
    :needs_area_code => "the number needs its area code"
    :not_in_plan => "no number in the plan begins this way"
    :wrong_length(length) =>
      "expected {length.expected} digits from the area code on, and found {length.found}"
    :ends_below_start => "the range ends below its start"
    :service_not_allowed(service) => "this transfer can't include {service.title} numbers"
    :leaves_service(number) =>
      "the range includes +{number}, which isn't in the same service as its start"
    :misgrouped_end => "the range's end isn't grouped like its start"
    :not_held(missing) => {
      more = if missing.count > 1 { " and {missing.count - 1} more" } else { "" }
      "the customer doesn't hold +{missing.lowest}{more}"
    }
    :ending_below_previous => "the number after a slash is below the one before it"
  }
}

// An entry without its place. `extension` is empty if it has none.
pub data Listing { range: Range, service: Service, extension: Text }

// Every number of the range is in the plan, under a service that the transfer may include.
pub spec fn is_transferable(plan: Plan, terms: Terms, service: Service, range: Range) -> Bool {
  terms.services.has(service) and every number: Int {
    if range.has(number) { plan.offers(service, number) }
  }
}

// Reads one part of an item. `previous` is what the part before its slash asked for, if any.
pub fn read_entry(plan: Plan, terms: Terms, previous: read Listing?, text: [u8]) -> Listing
    fails Reason {
  proved require are_digits(terms.area_code)
  proved require if previous is some(before) { plan.has(before.range.last) }

  before = previous else return read_first_part(plan, terms, text)

  // The 13 of 555 0100 x12/13 may be a second extension, so it can't become part of a number.
  if not before.extension.is_empty() { fail :unreadable }
  read_ending(plan, terms, before.range.last, text)
}

// Reads a number or a range, and any extension.
pub fn read_first_part(plan: Plan, terms: Terms, part: [u8]) -> Listing fails Reason {
  proved require are_digits(terms.area_code)

  // A good part is accepted, with just the numbers and the extension that are written in it.
  claim succeeds == meaning.is_good_first_part(plan, terms, part)
  claim if succeeds {
    meaning.asks_for(plan, terms, part, result.range, result.service)
  }

  claim if succeeds {
    result.extension == syntax.digits_in(meaning.extension_text(part))
      and result.extension.is_empty() == (meaning.extension_text(part).size == 0)
  }

  claim if succeeds { is_transferable(plan, terms, result.service, result.range) }

  // Digits that were written apart are never run together, unless they line up.
  claim if succeeds {
    not has_misgrouped_end(plan, terms, syntax.before_extension(part))
  }

  // Holdings are checked afterward, once an part is otherwise good.
  claim never fails :not_held(_)
  claim never fails :ending_below_previous

  numbers = syntax.before_extension(part)
  prove numbers == meaning.numbers_text(part)
  var extension = ""
  if numbers.size < part.size {
    extension = syntax.read_extension_digits(part[numbers.size..]) else fail :unreadable
  }

  (range, service) = read_range(plan, terms, numbers)
  if not extension.is_empty() and range.size() > 1 { fail :extension_on_range }
  if not terms.services.has(service) { fail :service_not_allowed(service) }
  if plan.first_outside(service, range) is some(number) { fail :leaves_service(number) }
  Listing { range, service, extension }
}

// Returns a range, and the service of its first number.
fn read_range(plan: Plan, terms: Terms, text: [u8]) -> (Range, Service) fails Reason {
  proved require are_digits(terms.area_code)

  spec ends = meaning.ends_in(plan, terms, text)
  claim if ends is some(written) and written.first <= written.last {
    succeeds
      and result.0.first == written.first
      and result.0.last == written.last
      and result.1 == written.service
  } else {
    fails
  }

  claim (fails :ends_below_start) == (ends is some(written) and written.last < written.first)
  claim (fails :misgrouped_end) == has_misgrouped_end(plan, terms, text)
  claim never panics

  span = syntax.read_span(text) else fail :unreadable
  (first, series) = read_number(plan, terms, span.start)
  spec start = meaning.start_in(plan, terms, text)
  prove start is some(number)
    and number.series == series
    and first == value_of_digits(number.digits, 10)
    and decimal(first) == number.digits
  end = span.end else return (Range { first, last: first }, series.service)

  if is_shorthand(end, series) {
    prove meaning.shorthand_in(plan, terms, text) == end.digits.bytes
    if not lines_up(end, span.start, series) { fail :misgrouped_end }
    proof meaning.writing_over_last_digits(start?.digits else [], end.digits)
    count = FreeDigits.of(end.digits.size) else panic("a pattern has at most 14 digits")
    shorthand = end.digits.parse_digits(10) else panic("an end has only digits")
    if shorthand >= block_size(count) { panic("an end is below 10 to the power of its size") }
    return (expand_shorthand(first, shorthand, count), series.service)
  }

  prove meaning.shorthand_in(plan, terms, text) is none
  (last, _) = read_number(plan, terms, end)
  if is_local(end, plan.dialing) and not is_in_area(plan, terms, first) { fail :needs_area_code }
  if last < first { fail :ends_below_start }
  (Range { first, last }, series.service)
}

fn is_shorthand(end: Written, series: Series) -> Bool {
  not end.has_plus and end.digits.size <= series.max_shorthand_digits()
}

// A local end gets the customer's area code. After a start in another area, the range would then
// take in every number from the one area to the other.
fn is_in_area(plan: Plan, terms: Terms, number: Number) -> Bool {
  "{number}".starts_with(plan.dialing.country_code + terms.area_code)
}

// A digit too few or too many shifts all those before it, which can add thousands of numbers to a
// range. Only the gaps in an end can show that, so an end of one group has to be taken as it is.
fn lines_up(end: Written, start: Written, series: Series) -> Bool {
  groups = end.group_sizes()
  groups.size < 2 or start.group_sizes().ends_with(groups) or series.group_sizes().ends_with(groups)
}

// Returns the range whose end is `first` with its last `count` digits replaced by `shorthand`.
fn expand_shorthand(first: Number, shorthand: Int, count: FreeDigits) -> Range fails Reason {
  require 0 <= shorthand < block_size(count)

  spec unit = block_size(count)
  claim if shorthand < first % unit { fails :ends_below_start } else { succeeds }
  claim if succeeds { result.first == first and result.last % unit == shorthand }

  // It never rolls over, so the digits that weren't written again are the same throughout.
  claim if succeeds {
    every number: Int {
      if result.has(number) { number / unit == first / unit }
    }
  }

  replaced = first % block_size(count)
  if shorthand < replaced { fail :ends_below_start }
  Range { first, last: first - replaced + shorthand }
}

// More digits after a slash may be a local number, or one with a digit dropped. As an ending,
// either could name a stranger's number.
const max_ending_digits = 4

// Returns the one number that `text` names, where `previous` is the number before its slash.
fn read_ending(plan: Plan, terms: Terms, previous: Number, text: [u8]) -> Listing fails Reason {
  proved require plan.has(previous)

  claim if meaning.good_ending(plan, terms, previous, text) is some(ends) {
    succeeds and ends.are_those_of(result.range, result.service) and result.extension.is_empty()
  } else {
    fails
  }

  claim if succeeds { is_transferable(plan, terms, result.service, result.range) }
  claim (fails :ending_below_previous) == meaning.is_falling_ending(plan, previous, text)
  claim never fails :not_held(_)
  claim never panics

  proof plans.number_has_its_series(plan, previous)
  ending = syntax.read_ending_digits(text) else fail :unreadable
  before = "{previous}"
  allocation = plan.allocation_of(before) else panic("the number before a slash is in the plan")
  if ending.size > min(max_ending_digits, allocation.series.max_shorthand_digits()) {
    fail :unreadable
  }

  digits = before.first_bytes(before.size - ending.size) + ending
  if number_of(digits) < previous { fail :ending_below_previous }

  // The ending may lead into another series, with a length and a service of its own.
  (number, series) = find_number(plan, digits)
  proof plans.series_offers_its_number(plan, number)
  if not terms.services.has(series.service) { fail :service_not_allowed(series.service) }
  Listing { range: Range { first: number, last: number }, service: series.service, extension: "" }
}

fn read_number(plan: Plan, terms: Terms, written: Written) -> (Number, Series) fails Reason {
  proved require are_digits(terms.area_code)

  spec dialed = meaning.number_in(plan, terms, written.text)
  claim succeeds == (dialed is not none)
  claim if succeeds and dialed is some(number) {
    result.0 == value_of_digits(number.digits, 10)
      and decimal(result.0) == number.digits
      and result.1 == number.series
  }

  claim if succeeds and dialed is some(number) {
    result.1.is_well_formed()
      and are_digits(number.digits)
      and result.1.longest_shorthand() < number.digits.size <= 15
  }

  claim not (fails :ends_below_start or fails :misgrouped_end)

  national = national_digits(plan, terms, written)
  find_number(plan, plan.dialing.country_code + national)
}

// Looks up a number's international digits in the plan.
fn find_number(plan: Plan, digits: Str) -> (Number, Series) fails Reason {
  proved require are_digits(digits) and digits.starts_with(plan.dialing.country_code)

  claim if meaning.in_plan(plan, digits) is some(number) {
    succeeds
      and result.0 == value_of_digits(digits, 10)
      and decimal(result.0) == digits
      and result.1 == number.series
      and result.1.is_well_formed()
      and digits.size <= 15
  } else {
    fails :not_in_plan or fails :wrong_length(_)
  }

  claim if succeeds { result.1.longest_shorthand() < digits.size }

  allocation = plan.allocation_of(digits) else fail :not_in_plan
  found = digits.size - plan.dialing.country_code.size
  if found != allocation.national_length {
    fail :wrong_length(WrongLength { found, expected: allocation.national_length })
  }

  proof patterns.shorthand_fits_in_pattern(allocation.series)
  proof one_decimal(digits)
  (number_of(digits), allocation.series)
}

// Returns a number's digits from its area code on, in whichever form it was written.
fn national_digits(plan: Plan, terms: Terms, written: Written) -> Text fails Reason {
  spec digits = meaning.international_digits(plan, terms, written.text)
  claim if succeeds {
    digits == plan.dialing.country_code.bytes + result.bytes
  } else {
    digits is none
  }

  dialing = plan.dialing
  if is_local(written, dialing) {
    if terms.area_code.is_empty() { fail :needs_area_code }
    return terms.area_code + written.digits
  }

  if written.has_plus { return without_country_code(plan, written.digits) }
  if not dialing.international_prefix.is_empty()
      and written.digits.strip_prefix(dialing.international_prefix) is some(rest) {
    return without_country_code(plan, rest)
  }

  written.digits.trim_prefix(dialing.trunk_prefix)
}

// Where there's no trunk prefix, no number is local.
fn is_local(written: Written, dialing: Dialing) -> Bool {
  exit = dialing.international_prefix
  not written.has_plus
    and not written.digits.starts_with(dialing.trunk_prefix)
    and (exit.is_empty() or not written.digits.starts_with(exit))
}

fn without_country_code(plan: Plan, digits: Str) -> Text fails Reason {
  proved require are_digits(digits)

  spec kept = meaning.from_abroad(plan, digits)
  claim if succeeds { kept == plan.dialing.country_code.bytes + result.bytes } else { kept is none }

  national = digits.strip_prefix(plan.dialing.country_code) else fail :other_country
  if plan.allocation_of(digits) is not none { return national }

  // People often leave the trunk prefix in, as in +999 (0)20 555 0100.
  national.trim_prefix(plan.dialing.trunk_prefix)
}
