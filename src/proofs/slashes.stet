// Why no slash follows an extension's mark in an acceptable list. The first part has no mark if
// there's another, and neither has an ending.

part of meaning

proof fn mark_is_in_a_part(list: [u8], at: Int) {
  require 0 <= at < list.size, list[at] != '/'
  decreases list.size
  claim any part in list.parts('/') { part.has(list[at]) }

  end = list.find_or_end('/')
  if at > end {
    mark_is_in_a_part(list[end + 1..], at - end - 1)
  } else {
    prove list.parts('/')[0][at] == list[at]
  }
}

pub proof fn slash_after_extension(plan: Plan, terms: Terms, list: [u8]) {
  claim if extension_part(list).has('/') { not is_acceptable(plan, terms, list) }

  if extension_part(list).has('/') and is_acceptable(plan, terms, list) {
    parts = list.parts('/')
    mark = list[numbers_part(list).size]
    prove "xXeE#".has(mark)
    prove list.has('/')
    prove parts.size > 1
    prove is_acceptable_part(plan, terms, parts, 1)
    prove not parts[0].has(mark)
    prove every at in 1..parts.size { not parts[at].has(mark) } by {
      prove is_acceptable_part(plan, terms, parts, at)
      syntax.ending_has_no_mark(parts[at], mark)
    }

    mark_is_in_a_part(list, numbers_part(list).size)
  }
}
