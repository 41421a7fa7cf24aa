// Finds where each item is in a request's text. An item is what's between two separators: a number,
// a range or a whole slash list.

// An item is the `size` bytes from `offset` on. Its line and its column, which is in bytes, are
// counted from 1.
pub data Place { line: Size, column: Size, offset: Size, size: Size }

spec fn Place.has(self, at: Int) -> Bool { @offset <= at < @offset + @size }

pub spec fn Place.bytes_in(self, text: [u8]) -> [u8] {
  if @offset + @size <= text.size { text[@offset..@offset + @size] } else { [] }
}

// U+000C is a form feed, which comes between pages.
fn is_separator(byte: u8) -> Bool {
  claim result == "\n\r\u{c},;".has(byte)

  byte is '\n' | '\r' | '\u{c}' | ',' | ';'
}

// A carriage return and a line feed together are one line end, and the line ends at the second.
fn ends_line(text: [u8], at: Int) -> Bool {
  require 0 <= at < text.size

  text[at] == '\n' or (text[at] == '\r' and text.get(at + 1) != '\n')
}

// Both bytes of a no-break space are blank, but neither is without the other.
fn is_blank(text: [u8], at: Int) -> Bool {
  require 0 <= at < text.size

  claim result
    == (" \t".has(text[at]) or appears_at(text, "\u{a0}", at) or appears_at(text, "\u{a0}", at - 1))

  match text[at] {
    ' ' | '\t' => true
    0xc2 => text.get(at + 1) == 0xa0
    0xa0 => text.get(at - 1) == 0xc2
    else => false
  }
}

// Some editors begin a file with a byte order mark, which isn't part of its text.
fn start_of_text(text: [u8]) -> Size {
  claim result == if appears_at(text, [0xef, 0xbb, 0xbf], 0) { 3 } else { 0 }

  if text.starts_with("\u{feff}") { 3 } else { 0 }
}

// Nothing but blanks and separators is left out, as far as `end`.
spec fn take_in_all(places: [Place], text: [u8], start: Int, end: Int) -> Bool {
  every at, byte in text {
    if start <= at < end and not is_separator(byte) and not is_blank(text, at) {
      any place in places { place.has(at) }
    }
  }
}

// The bytes are one item at most, since they have no separator, and no blank at either end.
spec fn is_one_item(text: [u8], start: Int, end: Int) -> Bool {
  0 <= start < end <= text.size
    and not is_blank(text, start)
    and not is_blank(text, end - 1)
    and every at in start..end { not is_separator(text[at]) }
}

// The places are in order, with a separator between any two, so no item is cut in two.
spec fn are_separated(places: [Place], text: [u8]) -> Bool {
  every j in 0..places.size {
    every i in 0..j {
      any at, byte in text {
        places[i].offset + places[i].size <= at < places[j].offset and is_separator(byte)
      }
    }
  }
}

// A line end comes just before `at`.
spec fn begins_line(text: [u8], at: Int) -> Bool {
  (appears_at(text, "\n", at - 1) or appears_at(text, "\r", at - 1))
    and not appears_at(text, "\r\n", at - 1)
}

// Lines and columns are counted from the start of the text.
spec fn is_at(text: [u8], offset: Int, line: Int, column: Int) -> Bool {
  line_start = offset - (column - 1)
  start_of_text(text) <= line_start <= offset <= text.size
    and line == 1 + range_list(0, offset).count(at => begins_line(text, at + 1))
    and (line_start == start_of_text(text) or begins_line(text, line_start))
    and every at in line_start..offset { not begins_line(text, at + 1) }
}

// Splits a request at line ends, form feeds, commas and semicolons, and leaves out the blanks
// around each item.
pub fn find_items(text: [u8]) -> List<Place> {
  claim every place in result { place.offset + place.size <= text.size }
  claim take_in_all(result, text, start_of_text(text), text.size)
  claim every place in result { is_one_item(text, place.offset, place.offset + place.size) }
  claim are_separated(result, text)
  claim every place in result { is_at(text, place.offset, place.line, place.column) }

  var places = List<Place>(), line = 1, at: Int = start_of_text(text)
  var line_start = at
  while at < text.size {
    invariant is_at(text, at, line, at - line_start + 1)

    // Whatever comes next is past a separator from each place so far.
    invariant every place in places {
      every next in at..text.size {
        if not is_blank(text, next) {
          any between in place.offset + place.size..next + 1 { is_separator(text[between]) }
        }
      }
    }

    decreases text.size - at

    if is_separator(text[at]) or is_blank(text, at) {
      if ends_line(text, at) { (line, line_start) = (line + 1, at + 1) }
      at += 1
    } else {
      end = item_end(text, at)
      places.push(Place { line, column: at - line_start + 1, offset: at, size: end - at })
      at = end
    }
  }

  places
}

// Returns where the item that begins at `start` ends, which is after its last byte that isn't
// blank.
fn item_end(text: [u8], start: Size) -> Size {
  require start < text.size and not is_blank(text, start) and not is_separator(text[start])

  claim start < result <= text.size and is_one_item(text, start, result)

  // Only blanks come between its end and the next separator.
  claim every next in result..text.size {
    is_blank(text, next) or any between in result..=next { is_separator(text[between]) }
  }

  var end: Size = start + 1
  for at in start..text.size {
    if is_separator(text[at]) { break }
    if not is_blank(text, at) { end = at + 1 }
  }

  end
}
