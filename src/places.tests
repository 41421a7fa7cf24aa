fn located(text: Str) -> List<Text> {
  find_entries(text).map(place => {
    "{place.line}:{text.bytes[place.offset..place.offset + place.size].utf8_lossy()}"
  })
}

test located {
  ""                         => []
  " ,;\r\n\t"                => []
  "1 2, 3;4\r\n\n  5 - 6 \n" => ["1:1 2", "1:3", "1:4", "3:5 - 6"]
  "\u{feff}1\n2"             => ["1:1", "2:2"]
  "1\r2"                     => ["1:1\r2"]
}
