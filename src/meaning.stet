// What an item means, in terms of its text and the plan's patterns. This is for claims alone. It
// calls none of the code that reads an item, so that a slip there can't change it too.

part proofs/shorthand, proofs/slashes, proofs/unwritten

import ./digits { are_digits }
import ./entries { Terms }
import ./holdings { holds }
import ./numbers { Number, Range }
import ./patterns { Series, Service }
import ./plans { Plan }
import ./syntax { digits_in, groups_in, is_readable, sides_of }

// A part's text in front of its extension, and the extension, which may be empty.
pub spec fn numbers_text(part: [u8]) -> [u8] {
  claim result.size <= part.size

  part[..part.find_where(byte => "xXeE#".has(byte)) else part.size]
}

pub spec fn extension_text(part: [u8]) -> [u8] { part[numbers_text(part).size..] }

// It can be read, and it asks for numbers that are all of one service, which the terms allow.
pub spec fn is_good_first_part(plan: Plan, terms: Terms, part: [u8]) -> Bool {
  extension = extension_text(part)
  ends_in(plan, terms, numbers_text(part)) is some(ends)
    and ends.first <= ends.last
    and (extension.size == 0 or (syntax.is_extension(extension) and ends.first == ends.last))
    and terms.services.has(ends.service)
    and every number: Int {
      if ends.first <= number <= ends.last { plan.offers(ends.service, number) }
    }
}

// The range and the service are those of the part's numbers, whatever its extension is.
pub spec fn asks_for(plan: Plan, terms: Terms, part: [u8], range: Range, service: Service) -> Bool {
  ends_in(plan, terms, numbers_text(part)) is some(ends) and ends.are_those_of(range, service)
}

// If the part has a shorthand end, the range ends in it, and the digits that weren't written again
// are the same throughout.
pub spec fn never_rolls_over(plan: Plan, terms: Terms, part: [u8], range: Range) -> Bool {
  shorthand = shorthand_in(plan, terms, numbers_text(part)) else return true
  unit = pow10(shorthand.size)
  range.last % unit == value_of_digits(shorthand, 10) and every number: Int {
    if range.has(number) { number / unit == range.first / unit }
  }
}

// The range changes no more of its start's last digits than its end has. This looks at neither the
// plan nor the terms, so it holds however they say that the end is read.
pub spec fn keeps_unwritten_digits(part: [u8], range: Range) -> Bool {
  written = digits_in(sides_of(numbers_text(part)).1 else []).size
  differ_only_in_last(written, decimal(range.first), decimal(range.last))
}

spec fn differ_only_in_last(count: Int, a: [u8], b: [u8]) -> Bool {
  a.size == b.size and every at, digit in a { at >= a.size - count or digit == b[at] }
}

// The part has a shorthand end that's below the digits that it would replace.
pub spec fn has_falling_shorthand(plan: Plan, terms: Terms, part: [u8]) -> Bool {
  start_in(plan, terms, numbers_text(part)) is some(start)
    and shorthand_in(plan, terms, numbers_text(part)) is some(shorthand)
    and value_of_digits(shorthand, 10) < value_of_digits(start.digits, 10) % pow10(shorthand.size)
}

// The ends of a range as they were written, in either order, and the service of the first.
pub spec data Ends { first: Int, last: Int, service: Service }

spec fn Ends.bound(self, range: Range) -> Bool { range.first == @first and range.last == @last }

pub spec fn Ends.are_those_of(self, range: Range, service: Service) -> Bool {
  @bound(range) and service == @service
}

// The text is a first part without its extension. A single number is both ends.
pub spec fn ends_in(plan: Plan, terms: Terms, text: [u8]) -> Ends? {
  start = try start_in(plan, terms, text)
  last = try last_digits(plan, terms, text, start)
  Ends {
    first: value_of_digits(start.digits, 10),
    last: value_of_digits(last, 10),
    service: start.series.service,
  }
}

// The number that the text begins with, if all of the text can be read.
pub spec fn start_in(plan: Plan, terms: Terms, text: [u8]) -> Dialed? {
  (start, end) = sides_of(text)
  if not is_readable(start) or (end is some(side) and not is_readable(side)) { return none }
  number_in(plan, terms, start)
}

// A shorthand end is written over the start's last digits, with no arithmetic that could carry.
spec fn last_digits(plan: Plan, terms: Terms, text: [u8], start: Dialed) -> [u8]? {
  end = sides_of(text).1 else return start.digits
  if has_misgrouped_end(plan, terms, text) { return none }
  shorthand = shorthand_in(plan, terms, text) else return whole_end(plan, terms, start, end)
  start.digits[..max(start.digits.size - shorthand.size, 0)] + shorthand
}

// An end may be a local number only if its start is in the customer's area too.
spec fn whole_end(plan: Plan, terms: Terms, start: Dialed, end: [u8]) -> [u8]? {
  area = plan.dialing.country_code.bytes + terms.area_code.bytes
  if not has_prefix(plan, end) and not start.digits.starts_with(area) { return none }
  (try number_in(plan, terms, end)).digits
}

spec fn has_prefix(plan: Plan, side: [u8]) -> Bool {
  exit = plan.dialing.international_prefix.bytes
  side.has('+')
    or (exit.size > 0 and digits_in(side).starts_with(exit))
    or digits_in(side).starts_with(plan.dialing.trunk_prefix)
}

// The digits of the text's end, if that's shorthand and follows a good number.
pub spec fn shorthand_in(plan: Plan, terms: Terms, text: [u8]) -> [u8]? {
  series = (try start_in(plan, terms, text)).series
  end = try sides_of(text).1
  if not end.has('+') and digits_in(end).size <= series.longest_shorthand() {
    digits_in(end)
  } else {
    none
  }
}

// The text is a good number and a shorthand end of several groups, which are neither the number's
// last groups nor its pattern's.
pub spec fn has_misgrouped_end(plan: Plan, terms: Terms, text: [u8]) -> Bool {
  (start, after) = sides_of(text)
  shorthand_in(plan, terms, text) is not none
    and after is some(end)
    and start_in(plan, terms, text) is some(number)
    and groups_in(end).size >= 2
    and not are_last_of(groups_in(end), groups_in(start))
    and not are_last_of(groups_in(end), number.series.groups())
}

spec fn are_last_of(sizes: [Int], all: [Int]) -> Bool {
  sizes.size <= all.size and all[all.size - sizes.size..] == sizes
}

// A number's international digits, and the series whose pattern they fit.
pub spec data Dialed { digits: [u8], series: Series }

// The number that's written in full, in any of its forms, if the plan has it.
pub spec fn number_in(plan: Plan, terms: Terms, side: [u8]) -> Dialed? {
  in_plan(plan, try international_digits(plan, terms, side))
}

pub spec fn in_plan(plan: Plan, digits: [u8]) -> Dialed? {
  series = try plan.series_of(digits)
  if digits.size != plan.dialing.country_code.size + series.symbols().size { return none }
  Dialed { digits, series }
}

// It's none for another country's number, and for a local one if there's no area code.
pub spec fn international_digits(plan: Plan, terms: Terms, side: [u8]) -> [u8]? {
  digits = digits_in(side)
  code = plan.dialing.country_code.bytes
  trunk = plan.dialing.trunk_prefix.bytes
  exit = plan.dialing.international_prefix.bytes
  if side.has('+') { return from_abroad(plan, digits) }
  if exit.size > 0 and digits.starts_with(exit) { return from_abroad(plan, digits[exit.size..]) }
  if digits.starts_with(trunk) { return code + digits[trunk.size..] }
  if terms.area_code.size > 0 { code + terms.area_code.bytes + digits } else { none }
}

// A trunk prefix after the country code is dropped, unless the digits begin a series as they stand.
pub spec fn from_abroad(plan: Plan, digits: [u8]) -> [u8]? {
  code = plan.dialing.country_code.bytes
  trunk = plan.dialing.trunk_prefix.bytes
  if not digits.starts_with(code) { return none }
  if plan.series_of(digits) is none and digits[code.size..].starts_with(trunk) {
    return code + digits[code.size + trunk.size..]
  }

  digits
}

// An ending is written over the last digits of the number before its slash, if it has four digits
// at most, and no more than that number's shorthand end may have.
spec fn named_digits(plan: Plan, previous: Int, part: [u8]) -> [u8]? {
  if previous < 0 or not syntax.is_ending(part) { return none }
  (before, ending) = (decimal(previous), digits_in(part))
  if ending.size > min(4, (try plan.series_of(before)).longest_shorthand()) { return none }
  before[..max(before.size - ending.size, 0)] + ending
}

pub spec fn is_falling_ending(plan: Plan, previous: Int, part: [u8]) -> Bool {
  named_digits(plan, previous, part) is some(digits) and value_of_digits(digits, 10) < previous
}

// The number that an ending names, if it doesn't fall, and is in the plan under an allowed service.
pub spec fn good_ending(plan: Plan, terms: Terms, previous: Int, part: [u8]) -> Ends? {
  named = try in_plan(plan, try named_digits(plan, previous, part))
  number = value_of_digits(named.digits, 10)
  if number < previous or not terms.services.has(named.series.service) { return none }
  Ends { first: number, last: number, service: named.series.service }
}

// The range is one number, no lower than the one before the slash. It ends in the digits that were
// written, and has that number's others. Whatever was written, only its last four digits may
// differ. This looks at neither the plan nor the terms.
pub spec fn adds_just_its_number(previous: Number, part: [u8], range: Range) -> Bool {
  (ending, digits) = (digits_in(part), decimal(range.first))
  previous <= range.first
    and range.first == range.last
    and ending.size <= digits.size
    and digits[digits.size - ending.size..] == ending
    and differ_only_in_last(ending.size, decimal(previous), digits)
    and differ_only_in_last(4, decimal(previous), digits)
}

// The ends of an item's part, if it's good and so are those before it.
pub spec fn good_part(plan: Plan, terms: Terms, parts: [[u8]], at: Int) -> Ends? {
  decreases at

  if at < 0 or at >= parts.size { return none }
  if at == 0 {
    if not is_good_first_part(plan, terms, parts[0]) { return none }
    return ends_in(plan, terms, numbers_text(parts[0]))
  }

  if extension_text(parts[0]).size > 0 { return none }
  good_ending(plan, terms, (try good_part(plan, terms, parts, at - 1)).last, parts[at])
}

// It's good, and if the terms have holdings, each of its numbers is in one.
pub spec fn is_acceptable_part(plan: Plan, terms: Terms, parts: [[u8]], at: Int) -> Bool {
  good_part(plan, terms, parts, at) is some(ends)
    and if terms.holdings is some(given) {
      every number: Int {
        if ends.first <= number <= ends.last { holds(given, number) }
      }
    }
}

pub spec fn is_acceptable(plan: Plan, terms: Terms, item: [u8]) -> Bool {
  every at in 0..item.parts('/').size { is_acceptable_part(plan, terms, item.parts('/'), at) }
}

pub spec fn is_first_bad_part(plan: Plan, terms: Terms, parts: [[u8]], at: Int) -> Bool {
  0 <= at < parts.size
    and not is_acceptable_part(plan, terms, parts, at)
    and every earlier in 0..at { is_acceptable_part(plan, terms, parts, earlier) }
}

// The part is an ending that names a lower number than the good part before it.
pub spec fn is_falling_part(plan: Plan, terms: Terms, parts: [[u8]], at: Int) -> Bool {
  0 < at < parts.size
    and extension_text(parts[0]).size == 0
    and good_part(plan, terms, parts, at - 1) is some(previous)
    and is_falling_ending(plan, previous.last, parts[at])
}

// The range, the service and the extension are those that are written in the part.
pub spec fn is_written_in_part(
  plan: Plan,
  terms: Terms,
  parts: [[u8]],
  at: Int,
  range: Range,
  service: Service,
  extension: [u8],
) -> Bool {
  0 <= at < parts.size
    and good_part(plan, terms, parts, at) is some(ends)
    and ends.are_those_of(range, service)
    and extension == if at == 0 { digits_in(extension_text(parts[0])) } else { [] }
}
