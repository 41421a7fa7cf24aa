// Takes one entry of a request apart, without looking at the plan.

import ./plans { is_digits }

// A number, or a range's end. `digits` is its `text` without the punctuation.
pub data Written { text: List<u8>, has_plus: Bool, digits: Text }

// The size of each unbroken run of digits, so "(020) 555.0100" has 3, 3 and 4.
pub spec fn groups_in(text: [u8]) -> [Int] {
  text.split_where(byte => not byte.is_digit()).map(run => run.size).filter(size => size > 0)
}

pub fn Written.group_sizes(self) -> List<Size> {
  claim result == groups_in(@text)

  // Each digit is in one group, and nothing else is.
  claim result.sum() == @text.count(byte => byte.is_digit())
  claim every size in result { size > 0 }

  var sizes = List<Size>(), size: Size = 0
  for at, byte in @text {
    invariant size <= at and every digit in @text[at - size..at] { digit.is_digit() }
    invariant sizes + groups_in(@text[at - size..]) == groups_in(@text)

    if byte.is_digit() {
      size += 1
    } else if size > 0 {
      sizes.push(size)
      size = 0
    }
  }

  if size > 0 { sizes.push(size) }
  sizes
}

// A number, or a range if it has an `end`.
pub data Span { start: Written, end: Written? }

// Every word for an extension begins with one of these, and no number or range contains one.
pub fn begins_extension(byte: u8) -> Bool { byte is 'x' | 'X' | 'e' | 'E' | '#' }

// Returns what comes before an entry's extension, which is all of it if there's none.
pub fn before_extension(entry: [u8]) -> [u8] {
  claim result.size <= entry.size and result == entry[..result.size]
  claim not result.any(byte => begins_extension(byte))
  claim result.size == entry.size or begins_extension(entry[result.size])

  entry[..entry.find_where(byte => begins_extension(byte)) else entry.size]
}

// Reads the digits of an extension such as "ext. 12".
pub fn read_extension(text: [u8]) -> Text? {
  lower = tidy(text)
  for word in ["extension", "ext.", "ext", "x", "#"] {
    if lower.strip_prefix(word) is some(rest) {
      digits = rest.trim()
      return if not digits.is_empty() and is_digits(digits) { try digits.utf8() } else { none }
    }
  }

  none
}

// Reads a number, or two with a dash or "to" between them.
pub fn read_span(text: [u8]) -> Span? {
  plain = tidy(text).replace("to", "-")
  (start, end) = plain.cut('-')
  if end is some(after) {
    Span { start: try read_written(start), end: try read_written(after) }
  } else {
    Span { start: try read_written(start), end: none }
  }
}

// Word processors put in no-break spaces, en dashes and em dashes.
fn tidy(text: [u8]) -> List<u8> {
  lower = text.lower_ascii()
  if lower.is_ascii() { return lower }
  lower.replace("\u{a0}", " ").replace("\u{2013}", "-").replace("\u{2014}", "-")
}

fn read_written(text: [u8]) -> Written? {
  trimmed = text.trim()

  // Digits in parentheses at the end, or after a tab or "..", may be an extension or a range's end.
  last = try trimmed.last()
  if not last.is_digit() or trimmed.contains("..") { return none }

  var has_plus = false, digits = ""
  for byte in trimmed {
    match byte {
      '0'..='9' => digits.push(byte)
      '+' if digits.is_empty() and not has_plus => has_plus = true
      ' ' | '.' | '(' | ')' => {}
      else => return none
    }
  }

  Written { text: trimmed, has_plus, digits }
}
