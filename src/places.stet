// Finds where each entry is in a request's text.

// An entry is the `size` bytes from `offset` on. Its line and its column, which is in bytes, are
// counted from 1.
pub data Place { line: Size, column: Size, offset: Size, size: Size }

pub spec fn Place.has(self, at: Int) -> Bool { @offset <= at < @offset + @size }

pub fn is_separator(byte: u8) -> Bool { byte is '\n' | ',' | ';' }
pub fn is_blank(byte: u8) -> Bool { byte is ' ' | '\t' | '\r' }

// Some editors begin a file with a byte order mark, which isn't part of its text.
pub fn start_of_text(text: [u8]) -> Size {
  if text.starts_with("\u{feff}") { 3 } else { 0 }
}

// Nothing but blanks and separators is left out, as far as `end`.
pub spec fn take_in_all(places: [Place], text: [u8], start: Int, end: Int) -> Bool {
  every at, byte in text {
    if start <= at < end and not is_separator(byte) and not is_blank(byte) {
      any place in places { place.has(at) }
    }
  }
}

// Splits a request at line ends, commas and semicolons, and leaves out the blanks around each
// entry.
pub fn find_entries(text: [u8]) -> List<Place> {
  claim every place in result { place.offset + place.size <= text.size }
  claim take_in_all(result, text, start_of_text(text), text.size)

  var places = List<Place>(), line = 1, at: Int = start_of_text(text)
  var line_start = at
  while at < text.size {
    decreases text.size - at

    if is_separator(text[at]) or is_blank(text[at]) {
      if text[at] == '\n' { (line, line_start) = (line + 1, at + 1) }
      at += 1
    } else {
      size = entry_size(text[at..])
      places.push(Place { line, column: at - line_start + 1, offset: at, size })
      at += size
    }
  }

  places
}

// Measures the entry that `rest` begins with, up to its last byte that isn't blank.
fn entry_size(rest: [u8]) -> Size {
  require not rest.is_empty()

  claim 1 <= result <= rest.size

  var size: Size = 1
  for at, byte in rest {
    if is_separator(byte) { break }
    if not is_blank(byte) { size = at + 1 }
  }

  size
}
