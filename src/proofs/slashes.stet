// What the rules on slash lists mean for endings, for extensions and for items with no slash.

part of meaning

pub proof fn ending_adds_its_number(
  plan: Plan,
  terms: Terms,
  previous: Number,
  part: [u8],
  range: Range,
) {
  require plan.has(previous)
  require good_ending(plan, terms, previous, part) is some(ends) and ends.bound(range)
  claim adds_just_its_number(previous, part, range)

  plans.number_has_its_series(plan, previous)
  if named_digits(plan, previous, part) is some(named) { one_decimal(named) }
}

proof fn byte_is_in_a_part(item: [u8], at: Int) {
  require 0 <= at < item.size, item[at] != '/'
  decreases item.size
  claim any part in item.parts('/') { part.has(item[at]) }

  end = item.find_or_end('/')
  if at > end { byte_is_in_a_part(item[end + 1..], at - end - 1) }
}

// The first part has no extension's mark if there's another part, and neither has an ending.
pub proof fn slash_after_extension_is_refused(plan: Plan, terms: Terms, item: [u8]) {
  claim if extension_text(item).has('/') { not is_acceptable(plan, terms, item) }

  if extension_text(item).has('/') and is_acceptable(plan, terms, item) {
    parts = item.parts('/')
    mark = item[numbers_text(item).size]
    prove is_acceptable_part(plan, terms, parts, 1)
    prove every at in 1..parts.size { not parts[at].has(mark) } by {
      syntax.ending_has_no_mark(parts[at], mark)
    }

    byte_is_in_a_part(item, numbers_text(item).size)
  }
}

// With no slash, an item is its only part, and none of the rules on endings comes into it.
pub proof fn item_with_no_slash_stands_alone(plan: Plan, terms: Terms, item: [u8]) {
  require not item.has('/')
  claim item.parts('/') == [item]
  claim is_acceptable(plan, terms, item)
    == (is_good_first_part(plan, terms, item)
      and ends_in(plan, terms, numbers_text(item)) is some(ends)
      and if terms.holdings is some(given) {
        every number: Int {
          if ends.first <= number <= ends.last { holds(given, number) }
        }
      })

  prove is_acceptable(plan, terms, item) == is_acceptable_part(plan, terms, [item], 0)
}
