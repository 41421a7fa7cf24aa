// Why tidying and trimming a text leave its digits, their groups and an extension's mark alone.

part of syntax

spec fn has_no_digit(text: [u8]) -> Bool {
  every byte in text { not byte.is_digit() }
}

spec fn have_same_digits(a: [u8], b: [u8]) -> Bool {
  digits_in(a) == digits_in(b) and groups_in(a) == groups_in(b)
}

proof fn groups_around_byte(before: [u8], byte: u8, after: [u8]) {
  require not byte.is_digit()
  decreases before.size
  claim groups_in(before + [byte] + after) == groups_in(before) + groups_in(after)

  if before.find_where(other => not other.is_digit()) is some(at) {
    prove (before + [byte] + after)[at + 1..] == before[at + 1..] + [byte] + after
    groups_around_byte(before[at + 1..], byte, after)
  }
}

proof fn gap_in_front(gap: [u8], after: [u8]) {
  require has_no_digit(gap)
  decreases gap.size
  claim have_same_digits(gap + after, after)

  if gap.size > 0 {
    prove gap + after == [gap[0]] + (gap[1..] + after)
    gap_in_front(gap[1..], after)
  }
}

proof fn digits_around_gap(before: [u8], gap: [u8], after: [u8]) {
  require gap.size > 0, has_no_digit(gap)
  claim digits_in(before + gap + after) == digits_in(before) + digits_in(after)
  claim groups_in(before + gap + after) == groups_in(before) + groups_in(after)

  prove before + gap + after == before + [gap[0]] + (gap[1..] + after)

  groups_around_byte(before, gap[0], gap[1..] + after)
  gap_in_front(gap[1..], after)
}

proof fn replacing_keeps_digits(text: [u8], part: [u8], by: [u8]) {
  require part.size > 0, has_no_digit(part), by.size > 0, has_no_digit(by)
  decreases text.size
  claim have_same_digits(text.replace(part, by), text)

  if text.find_bytes(part) is some(at) {
    rest = text[at + part.size..]
    replacing_keeps_digits(rest, part, by)
    digits_around_gap(text[..at], part, rest)
    digits_around_gap(text[..at], by, rest.replace(part, by))
  }
}

proof fn lowering_keeps_digits(text: [u8]) {
  decreases text.size
  claim have_same_digits(text.lower_ascii(), text)

  if text.find_where(byte => not byte.is_digit()) is some(at) {
    rest = text[at + 1..]
    prove text.lower_ascii() == text[..at] + [text[at].lower_ascii()] + rest.lower_ascii()
    lowering_keeps_digits(rest)
    digits_around_gap(text[..at], [text[at]], rest)
    digits_around_gap(text[..at], [text[at].lower_ascii()], rest.lower_ascii())
  }
}

proof fn tidying_keeps_digits(text: [u8]) {
  claim have_same_digits(tidied(text), text)

  lowering_keeps_digits(text)

  // Each replacement puts one gap in place of another.
  spaced = text.lower_ascii().replace("\u{a0}", " ")
  replacing_keeps_digits(text.lower_ascii(), "\u{a0}", " ")
  replacing_keeps_digits(spaced, "\u{2013}", "-")
  replacing_keeps_digits(spaced.replace("\u{2013}", "-"), "\u{2014}", "-")
}

proof fn trimming_keeps_digits(text: [u8]) {
  claim have_same_digits(text.trim(), text)

  start = spaces_from(text, 0)
  end = spaces_back(text, start, text.size)
  prove every at in 0..start { not text[at].is_digit() }
  prove every at in end..text.size { not text[at].is_digit() }
  prove text == text[..start] + text[start..]
  gap_in_front(text[..start], text[start..])
  if end < text.size {
    prove text[start..] == text[start..end] + text[end..] + []
    digits_around_gap(text[start..end], text[end..], [])
  }
}

proof fn replacing_keeps_byte(text: [u8], part: [u8], by: [u8], byte: u8) {
  require part.size > 0, text.has(byte), not part.has(byte)
  decreases text.size
  claim text.replace(part, by).has(byte)

  if text.find_bytes(part) is some(at) {
    rest = text[at + part.size..]
    if rest.has(byte) { replacing_keeps_byte(rest, part, by, byte) }
  }
}

pub proof fn ending_has_no_mark(text: [u8], mark: u8) {
  require is_ending(text), "xXeE#".has(mark)
  claim not text.has(mark)

  if text.find(mark) is some(at) {
    (lower, byte) = (text.lower_ascii(), mark.lower_ascii())
    prove lower[at] == byte

    // None of the three replacements takes a mark away.
    spaced = lower.replace("\u{a0}", " ")
    replacing_keeps_byte(lower, "\u{a0}", " ", byte)
    replacing_keeps_byte(spaced, "\u{2013}", "-", byte)
    replacing_keeps_byte(spaced.replace("\u{2013}", "-"), "\u{2014}", "-", byte)
    prove tidied(text).trim().has(byte)
  }
}
