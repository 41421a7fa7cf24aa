// Why std's text functions read a pattern as the claims describe it.

part of patterns

spec fn has_plain_spaces(text: [u8]) -> Bool {
  every byte in text { byte is not '\t' | '\n' | '\r' | 12 }
}

proof fn only_plain_spaces(series: Series) {
  require series.is_well_formed()
  claim has_plain_spaces(series.pattern)
}

proof fn counts_one_byte(text: [u8], part: [u8]) {
  require part.size == 1
  claim text.count_occurrences(part) == text.count_of(part[0])
}

proof fn groups_around_space(text: [u8], at: Int) {
  require 0 <= at < text.size, text[at] == ' '
  claim sizes_between_spaces(text)
    == sizes_between_spaces(text[..at]) + sizes_between_spaces(text[at + 1..])

  prove text == text[..at] + [' '] + text[at + 1..]
}

proof fn groups_hold_all_but_spaces(text: [u8]) {
  claim sizes_between_spaces(text).sum() == text.size - text.count_of(' ')
}

proof fn outer_spaces_keep_groups(text: [u8], start: Int, end: Int) {
  require 0 <= start <= end <= text.size
  require every at, byte in text { start <= at < end or byte == ' ' }
  decreases text.size
  claim sizes_between_spaces(text[start..end]) == sizes_between_spaces(text)

  if start > 0 {
    groups_around_space(text, 0)
    outer_spaces_keep_groups(text[1..], start - 1, end - 1)
  } else if end < text.size {
    groups_around_space(text, text.size - 1)
    outer_spaces_keep_groups(text[..text.size - 1], start, end)
  }
}

proof fn trimming_keeps_groups(text: [u8]) {
  require has_plain_spaces(text)
  claim sizes_between_spaces(text.trim()) == sizes_between_spaces(text)

  start = spaces_from(text, 0)
  end = spaces_back(text, start, text.size)
  outer_spaces_keep_groups(text, start, end)
}

proof fn groups_after_first(text: [u8]) {
  require text.size == 0 or (text[0] != ' ' and text[text.size - 1] != ' ')

  spec groups = sizes_between_spaces(text)
  claim if text.cut(' ').1 is some(rest) {
    groups.size >= 2 and groups[1..].sum() == rest.size - rest.count_occurrences(" ")
  } else {
    groups.size <= 1
  }

  if text.find(' ') is some(at) {
    rest = text[at + 1..]
    groups_around_space(text, at)
    parts_one(text[..at], ' ')
    groups_hold_all_but_spaces(rest)
    counts_one_byte(rest, " ")
  }
}

proof fn words_are_groups(text: [u8]) {
  require has_plain_spaces(text)
  decreases text.size
  claim text.word_list().map(word => word.size) == sizes_between_spaces(text)

  start = text.word_start(0)
  outer_spaces_keep_groups(text, start, text.size)
  if start < text.size {
    end = text.word_end(start + 1)
    parts_one(text[start..end], ' ')
    words_are_groups(text[end..])
    if end < text.size {
      groups_around_space(text[start..], end - start)
      groups_around_space(text[end..], 0)
    }
  }
}

proof fn removing_is_filtering(text: [u8], part: [u8]) {
  require part.size == 1
  decreases text.size
  claim text.replace(part, []) == text.filter(byte => byte != part[0])

  if text.find_bytes(part) is some(at) {
    filter_all(text[..at], byte => byte != part[0])
    removing_is_filtering(text[at + 1..], part)
  }
}

proof fn xs_come_last(symbols: [u8]) {
  spec leading = symbols.find_or_end('x')
  claim (symbols.count_of('x') == symbols.size - leading)
    == every at in leading..symbols.size { symbols[at] == 'x' }
}

// The numbers from all zeros to all nines are just those that fit the pattern.
proof fn range_of_pattern(prefix: [u8], free: Int) {
  require free >= 0, prefix.size > 0, prefix[0] != '0', every byte in prefix { byte.is_digit() }

  spec first = value_of_digits(prefix + repeated_byte('0', free), 10)
  spec last = value_of_digits(prefix + repeated_byte('9', free), 10)
  claim first <= last
  claim every number: Int {
    (first <= number <= last)
      == (number >= 0 and fits(decimal(number), prefix + repeated_byte('x', free)))
  }

  prove every number: Int {
    (first <= number <= last)
      == (number >= 0 and fits(decimal(number), prefix + repeated_byte('x', free)))
  } by {
    number_in_pattern(prefix, free, number)
  }
}

proof fn number_in_pattern(prefix: [u8], free: Int, number: Int) {
  require free >= 0, prefix.size > 0, prefix[0] != '0', every byte in prefix { byte.is_digit() }
  decreases free

  spec first = value_of_digits(prefix + repeated_byte('0', free), 10)
  spec last = value_of_digits(prefix + repeated_byte('9', free), 10)
  claim 1 <= first <= last
  claim (first <= number <= last)
    == (number >= 0 and fits(decimal(number), prefix + repeated_byte('x', free)))

  // An x allows any last digit, so drop that digit from the pattern and from the number.
  if free == 0 { one_decimal(prefix) } else { number_in_pattern(prefix, free - 1, number / 10) }
}

pub proof fn shorthand_fits_in_pattern(series: Series) {
  claim series.longest_shorthand() <= series.symbols().size

  groups_hold_all_but_spaces(series.pattern)
}

pub spec fn total_size(words: [[u8]]) -> Int {
  claim result >= 0

  if words.size == 0 { 0 } else { words[0].size + total_size(words[1..]) }
}

proof fn total_size_is_sum(words: [[u8]]) {
  claim total_size(words) == words.map(word => word.size).sum()
}

pub proof fn words_hold_all_symbols(series: Series) {
  require series.is_well_formed()
  claim total_size(series.pattern.bytes.word_list()) == series.symbols().size

  only_plain_spaces(series)
  words_are_groups(series.pattern)
  groups_hold_all_but_spaces(series.pattern)
  total_size_is_sum(series.pattern.bytes.word_list())
}
