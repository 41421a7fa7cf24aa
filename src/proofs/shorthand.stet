// Why the arithmetic on a shorthand end is the same as writing it over the start's last digits, and
// so never rolls over.

part of meaning

import ../blocks { block_size }

proof fn value_of_joined(front: [u8], back: [u8]) {
  require are_digits(back)
  decreases back.size
  claim 0 <= value_of_digits(back, 10) < pow10(back.size)
  claim value_of_digits(front + back, 10)
    == value_of_digits(front, 10) * pow10(back.size) + value_of_digits(back, 10)

  if back.size > 0 { value_of_joined(front, back[..back.size - 1]) }
}

pub proof fn writing_over_last_digits(start: [u8], shorthand: [u8]) {
  require are_digits(start),
    are_digits(shorthand),
    shorthand.size <= start.size,
    shorthand.size <= 14

  spec first = value_of_digits(start, 10)
  spec unit = block_size(shorthand.size)
  claim unit == pow10(shorthand.size) and value_of_digits(shorthand, 10) < unit
  claim value_of_digits(start[..start.size - shorthand.size] + shorthand, 10)
    == first - first % unit + value_of_digits(shorthand, 10)

  front = start[..start.size - shorthand.size]
  back = start[front.size..]
  value_of_joined(front, back)
  value_of_joined(front, shorthand)
}

// Written over the start's last digits, a shorthand end changes only the remainder by its unit.
proof fn shorthand_sets_remainder(plan: Plan, terms: Terms, text: [u8]) {
  require are_digits(terms.area_code)

  claim if ends_in(plan, terms, text) is some(ends)
      and shorthand_in(plan, terms, text) is some(shorthand) {
    value_of_digits(shorthand, 10) < pow10(shorthand.size)
      and shorthand.size <= 14
      and ends.last
        == ends.first - ends.first % pow10(shorthand.size) + value_of_digits(shorthand, 10)
  }

  if start_in(plan, terms, text) is some(start)
      and shorthand_in(plan, terms, text) is some(shorthand) {
    numbers_are_spelled_out(plan, terms, sides_of(text).0)
    patterns.shorthand_fits_in_pattern(start.series)
    writing_over_last_digits(start.digits, shorthand)
  }
}

pub proof fn range_never_rolls_over(plan: Plan, terms: Terms, part: [u8], range: Range) {
  require are_digits(terms.area_code)
  require ends_in(plan, terms, numbers_text(part)) is some(ends) and ends.bound(range)
  claim never_rolls_over(plan, terms, part, range)

  shorthand_sets_remainder(plan, terms, numbers_text(part))
}

pub proof fn falling_shorthand_is_refused(plan: Plan, terms: Terms, item: [u8]) {
  require are_digits(terms.area_code)
  claim if has_falling_shorthand(plan, terms, item.parts('/')[0]) {
    not is_acceptable(plan, terms, item)
  }

  parts = item.parts('/')
  shorthand_sets_remainder(plan, terms, numbers_text(parts[0]))
  prove if has_falling_shorthand(plan, terms, parts[0]) {
    not is_acceptable_part(plan, terms, parts, 0)
  }
}
