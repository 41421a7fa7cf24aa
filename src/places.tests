fn located(text: Str) -> List<Text> {
  find_items(text).map(place => {
    "{place.line}:{text.bytes[place.offset..place.offset + place.size].utf8_lossy()}"
  })
}

test located {
  ""                            => []
  " ,;\r\n\t"                   => []
  "1 2, 3;4\r\n\n  5 - 6 \n"    => ["1:1 2", "1:3", "1:4", "3:5 - 6"]
  "\u{feff}1\n2"                => ["1:1", "2:2"]
  "\u{a0}1\u{a0}2\u{a0},\u{a0}" => ["1:1\u{a0}2"]
  "\u{a3}1\u{e0}"               => ["1:\u{a3}1\u{e0}"]  // Each shares a byte with a no-break space.
  "1\r2"                        => ["1:1", "2:2"]
  "1\n\r2\r\r\n3"               => ["1:1", "3:2", "5:3"]
  "1 \u{c} 2"                   => ["1:1", "1:2"]
}

test "a column counts bytes from the start of its line, without a byte order mark" {
  expect find_items("\u{feff} 1;\u{a0}2,3\r\n\n\t4 5 ") == [
    Place { line: 1, column: 2, offset: 4, size: 1 },
    Place { line: 1, column: 6, offset: 8, size: 1 },
    Place { line: 1, column: 8, offset: 10, size: 1 },
    Place { line: 3, column: 2, offset: 15, size: 3 },
  ]
}
