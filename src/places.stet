// Finds where each entry is in a request's text.

// An entry is the `size` bytes from `offset` on. Its line and its column, which is in bytes, are
// counted from 1.
pub data Place { line: Size, column: Size, offset: Size, size: Size }

pub spec fn Place.has(self, at: Int) -> Bool { @offset <= at < @offset + @size }

pub spec fn Place.bytes_in(self, text: [u8]) -> [u8] {
  if @offset + @size <= text.size { text[@offset..@offset + @size] } else { [] }
}

pub fn is_separator(byte: u8) -> Bool {
  claim result == "\n,;".has(byte)

  byte is '\n' | ',' | ';'
}

pub fn is_blank(byte: u8) -> Bool {
  claim result == " \t\r".has(byte)

  byte is ' ' | '\t' | '\r'
}

// Some editors begin a file with a byte order mark, which isn't part of its text.
pub fn start_of_text(text: [u8]) -> Size {
  claim result == if appears_at(text, [0xef, 0xbb, 0xbf], 0) { 3 } else { 0 }

  if text.starts_with("\u{feff}") { 3 } else { 0 }
}

// Nothing but blanks and separators is left out, as far as `end`.
pub spec fn take_in_all(places: [Place], text: [u8], start: Int, end: Int) -> Bool {
  every at, byte in text {
    if start <= at < end and not is_separator(byte) and not is_blank(byte) {
      any place in places { place.has(at) }
    }
  }
}

// The bytes are one entry at most, since they have no separator, and no blank at either end.
spec fn is_one_entry(bytes: [u8]) -> Bool {
  bytes.size > 0
    and not is_blank(bytes[0])
    and not is_blank(bytes[bytes.size - 1])
    and every byte in bytes { not is_separator(byte) }
}

// The places are in order, with a separator between any two, so no entry is cut in two.
spec fn are_separated(places: [Place], text: [u8]) -> Bool {
  every j in 0..places.size {
    every i in 0..j {
      any at, byte in text {
        places[i].offset + places[i].size <= at < places[j].offset and is_separator(byte)
      }
    }
  }
}

// Lines and columns are counted from the start of the text, and only a line feed ends a line.
spec fn is_at(text: [u8], offset: Int, line: Int, column: Int) -> Bool {
  line_start = offset - (column - 1)
  start_of_text(text) <= line_start <= offset <= text.size
    and line == 1 + text[..offset].count_of('\n')
    and (line_start == start_of_text(text) or text[line_start - 1] == '\n')
    and every at in line_start..offset { text[at] != '\n' }
}

// Splits a request at line ends, commas and semicolons, and leaves out the blanks around each
// entry.
pub fn find_entries(text: [u8]) -> List<Place> {
  claim every place in result { place.offset + place.size <= text.size }
  claim take_in_all(result, text, start_of_text(text), text.size)
  claim every place in result { is_one_entry(text[place.offset..place.offset + place.size]) }
  claim are_separated(result, text)
  claim every place in result { is_at(text, place.offset, place.line, place.column) }

  var places = List<Place>(), line = 1, at: Int = start_of_text(text)
  var line_start = at
  while at < text.size {
    invariant is_at(text, at, line, at - line_start + 1)

    // Whatever comes next is past a separator from each place so far.
    invariant every place in places {
      every next in at..text.size {
        if not is_blank(text[next]) {
          any between in place.offset + place.size..next + 1 { is_separator(text[between]) }
        }
      }
    }

    decreases text.size - at

    if is_separator(text[at]) or is_blank(text[at]) {
      if text[at] == '\n' { (line, line_start) = (line + 1, at + 1) }
      at += 1
    } else {
      size = entry_size(text[at..])
      places.push(Place { line, column: at - line_start + 1, offset: at, size })
      at += size
    }
  }

  places
}

// Measures the entry that `rest` begins with, up to its last byte that isn't blank.
fn entry_size(rest: [u8]) -> Size {
  require not rest.is_empty() and not is_blank(rest[0]) and not is_separator(rest[0])

  claim 1 <= result <= rest.size and is_one_entry(rest[..result])

  // Only blanks come between its end and the next separator.
  claim every next in result..rest.size {
    is_blank(rest[next]) or any between in result..=next { is_separator(rest[between]) }
  }

  var size: Size = 1
  for at, byte in rest {
    if is_separator(byte) { break }
    if not is_blank(byte) { size = at + 1 }
  }

  size
}
