// Reads the digits and the marks in one part of an item, without looking at the plan.

part proofs/tidying

import ./digits { are_digits, is_digits }

// A number, or a range's end. `digits` is its `text` without the punctuation.
pub type Written {
  pub readonly text: List<u8>,
  pub readonly has_plus: Bool,
  pub readonly digits: Text,
}
  claim @digits == digits_in(@text) and @has_plus == @text.has('+')

pub spec fn digits_in(text: [u8]) -> [u8] {
  claim are_digits(result)

  text.filter(byte => byte.is_digit())
}

// The size of each unbroken run of digits, so "(020) 555.0100" has 3, 3 and 4.
pub spec fn groups_in(text: [u8]) -> [Int] {
  text.split_where(byte => not byte.is_digit()).map(run => run.size).filter(size => size > 0)
}

pub fn Written.group_sizes(self) -> List<Size> {
  claim result == groups_in(@text)

  // Each digit is in one group, and nothing else is.
  claim result.sum() == @text.count(byte => byte.is_digit())
  claim every size in result { size > 0 }

  var sizes = List<Size>(), size: Size = 0
  for at, byte in @text {
    invariant size <= at and every digit in @text[at - size..at] { digit.is_digit() }
    invariant sizes + groups_in(@text[at - size..]) == groups_in(@text)

    if byte.is_digit() {
      size += 1
    } else if size > 0 {
      sizes.push(size)
      size = 0
    }
  }

  if size > 0 { sizes.push(size) }
  sizes
}

// A number, or a range if it has an `end`.
pub data Span { start: Written, end: Written? }

// The text in lower case, with plain spaces and dashes.
spec fn tidied(text: [u8]) -> [u8] {
  text.lower_ascii().replace("\u{a0}", " ").replace("\u{2013}", "-").replace("\u{2014}", "-")
}

// What comes before the first dash or "to", and what comes after it, if there is one.
pub spec fn sides_of(text: [u8]) -> ([u8], [u8]?) {
  (start, end) = tidied(text).replace("to", "-").cut('-')
  (start.trim(), if end is some(after) { after.trim() } else { none })
}

// It has digits, their punctuation and perhaps one + in front of them, and it ends in a digit.
pub spec fn is_readable(side: [u8]) -> Bool {
  side.size > 0
    and side[side.size - 1].is_digit()
    and not side.contains("..")
    and has_number_bytes(side)
}

spec fn has_number_bytes(side: [u8]) -> Bool {
  every at, byte in side {
    byte.is_digit()
      or " .()".has(byte)
      or (byte == '+' and every earlier in side[..at] { " .()".has(earlier) })
  }
}

// It's a word for an extension, and then one run of digits.
pub spec fn is_extension(text: [u8]) -> Bool {
  extension_word(tidied(text)) is some(word) and is_one_run(tidied(text)[word.size..].trim())
}

// The longest word for an extension that the text begins with.
spec fn extension_word(text: [u8]) -> [u8]? {
  claim if result is some(word) { text.starts_with(word) and has_no_digit(word) }

  if text.starts_with("extension") { return "extension".bytes }
  if text.starts_with("ext.") { return "ext.".bytes }
  if text.starts_with("ext") { return "ext".bytes }
  if text.starts_with("x") or text.starts_with("#") { text[..1] } else { none }
}

spec fn is_one_run(text: [u8]) -> Bool { text.size > 0 and are_digits(text) }

// It's one run of digits, with nothing but blanks around it.
pub spec fn is_ending(text: [u8]) -> Bool { is_one_run(tidied(text).trim()) }

// Every word for an extension begins with one of these, and no number or range contains one.
fn begins_extension(byte: u8) -> Bool {
  claim result == "xXeE#".has(byte)

  byte is 'x' | 'X' | 'e' | 'E' | '#'
}

// Returns what comes before a part's extension, which is all of it if there's none.
pub fn before_extension(part: [u8]) -> [u8] {
  claim result.size <= part.size and result == part[..result.size]
  claim not result.any(byte => begins_extension(byte))
  claim result.size == part.size or begins_extension(part[result.size])

  part[..part.find_where(byte => begins_extension(byte)) else part.size]
}

// Reads the digits of an extension such as "ext. 12".
pub fn read_extension_digits(text: [u8]) -> Text? {
  claim (result is not none) == is_extension(text)
  claim if result is some(digits) { digits.size > 0 and digits == digits_in(text) }

  proof tidying_keeps_digits(text)
  lower = tidy(text)
  for at, word in ["extension", "ext.", "ext", "x", "#"] {
    invariant at <= 0 or not lower.starts_with("extension")
    invariant at <= 1 or not lower.starts_with("ext.")
    invariant at <= 2 or not lower.starts_with("ext")
    invariant at <= 3 or not lower.starts_with("x")
    invariant at <= 4 or not lower.starts_with("#")

    if lower.strip_prefix(word) is some(rest) {
      proof gap_in_front(word, rest)
      return read_run(rest)
    }
  }

  none
}

// Reads what follows a slash, which is one run of digits.
pub fn read_ending_digits(text: [u8]) -> Text? {
  claim (result is not none) == is_ending(text)
  claim if result is some(digits) { digits.size > 0 and digits == digits_in(text) }

  proof tidying_keeps_digits(text)
  read_run(tidy(text))
}

// Reads one run of digits, with nothing but blanks around it.
fn read_run(text: [u8]) -> Text? {
  claim (result is not none) == is_one_run(text.trim())
  claim if result is some(digits) { digits.size > 0 and digits == digits_in(text) }

  digits = text.trim()
  proof trimming_keeps_digits(text)
  prove if are_digits(digits) { digits_in(digits) == digits and is_utf8(digits) }
  if not digits.is_empty() and is_digits(digits) { try digits.utf8() } else { none }
}

// Reads a number, or two with a dash or "to" between them.
pub fn read_span(text: [u8]) -> Span? {
  spec sides = sides_of(text)
  claim (result is not none)
    == (is_readable(sides.0) and (if sides.1 is some(end) { is_readable(end) }))
  claim if result is some(span) { span.start.text == sides.0 and span.end?.text == sides.1 }

  plain = tidy(text).replace("to", "-")
  (start, end) = plain.cut('-')
  if end is some(after) {
    Span { start: try read_written(start), end: try read_written(after) }
  } else {
    Span { start: try read_written(start), end: none }
  }
}

// No digit is lost, added or moved on the way, and no two groups are run together or split.
pub proof fn sides_have_the_written_digits(text: [u8]) {
  spec start = sides_of(text).0
  spec end = sides_of(text).1 else []
  claim digits_in(start) + digits_in(end) == digits_in(text)
  claim groups_in(start) + groups_in(end) == groups_in(text)

  tidying_keeps_digits(text)
  replacing_keeps_digits(tidied(text), "to", "-")
  plain = tidied(text).replace("to", "-")
  if plain.find('-') is some(at) {
    prove plain == plain[..at] + "-" + plain[at + 1..]
    digits_around_gap(plain[..at], "-", plain[at + 1..])
    trimming_keeps_digits(plain[..at])
    trimming_keeps_digits(plain[at + 1..])
  } else {
    trimming_keeps_digits(plain)
  }
}

// Word processors put in no-break spaces, en dashes and em dashes.
fn tidy(text: [u8]) -> List<u8> {
  claim result == tidied(text)

  lower = text.lower_ascii()
  if lower.is_ascii() { return lower }
  lower.replace("\u{a0}", " ").replace("\u{2013}", "-").replace("\u{2014}", "-")
}

fn read_written(text: [u8]) -> Written? {
  claim (result is not none) == is_readable(text.trim())
  claim if result is some(written) { written.text == text.trim() }

  trimmed = text.trim()

  // Digits in parentheses at the end, or after a tab or "..", may be an extension or a range's end.
  last = try trimmed.last()
  if not last.is_digit() or trimmed.contains("..") { return none }

  var has_plus = false, digits = ""
  for at, byte in trimmed {
    // So far, it has kept every digit and nothing else.
    invariant digits == digits_in(trimmed[..at]) and has_plus == trimmed[..at].has('+')
    invariant has_number_bytes(trimmed[..at])
    invariant (digits.is_empty() and not has_plus)
      == every earlier in trimmed[..at] { " .()".has(earlier) }

    match byte {
      '0'..='9' => digits.push(byte)
      '+' if digits.is_empty() and not has_plus => has_plus = true
      ' ' | '.' | '(' | ')' => {}
      else => return none
    }
  }

  Written { text: trimmed, has_plus, digits }
}
