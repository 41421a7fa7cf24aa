// How the rules on slash lists bear on extensions, and on entries with no slash.

part of meaning

proof fn byte_is_in_a_part(list: [u8], at: Int) {
  require 0 <= at < list.size, list[at] != '/'
  decreases list.size
  claim any part in list.parts('/') { part.has(list[at]) }

  end = list.find_or_end('/')
  if at > end { byte_is_in_a_part(list[end + 1..], at - end - 1) }
}

// The first part has no extension's mark if there's another part, and neither has an ending.
pub proof fn slash_after_extension(plan: Plan, terms: Terms, list: [u8]) {
  claim if extension_part(list).has('/') { not is_acceptable(plan, terms, list) }

  if extension_part(list).has('/') and is_acceptable(plan, terms, list) {
    parts = list.parts('/')
    mark = list[numbers_part(list).size]
    prove is_acceptable_part(plan, terms, parts, 1)
    prove every at in 1..parts.size { not parts[at].has(mark) } by {
      prove is_acceptable_part(plan, terms, parts, at)
      syntax.ending_has_no_mark(parts[at], mark)
    }

    byte_is_in_a_part(list, numbers_part(list).size)
  }
}

// With no slash, an entry is its only part, and none of the rules on endings comes into it.
pub proof fn entry_with_no_slash_stands_alone(plan: Plan, terms: Terms, entry: [u8]) {
  require not entry.has('/')
  claim entry.parts('/') == [entry]
  claim is_acceptable(plan, terms, entry)
    == (is_good_entry(plan, terms, entry)
      and ends_in(plan, terms, numbers_part(entry)) is some(ends)
      and if terms.holdings is some(given) {
        every number: Int {
          if ends.first <= number <= ends.last { holds(given, number) }
        }
      })

  prove is_acceptable(plan, terms, entry) == is_acceptable_part(plan, terms, [entry], 0)
}
