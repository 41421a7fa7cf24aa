fn shown(text: [u8]) -> Text? {
  span = try read_span(text)
  if span.end is some(end) { "{dialed(span.start)}|{dialed(end)}" } else { dialed(span.start) }
}

fn dialed(written: Written) -> Text {
  if written.has_plus { "+{written.digits}" } else { written.digits }
}

test shown {
  "(020) 555.0100"          => "0205550100"
  "(+999) 20\u{a0}555 0100" => "+999205550100"
  "555 0100-49"             => "5550100|49"
  "555 0100 \u{2013} 49"    => "5550100|49"
  "555 0100 TO +999 20 5"   => "5550100|+999205"
  ""                        => none
  "+"                       => none
  "++1"                     => none
  "1+1"                     => none
  "-49"                     => none
  "555 0100-"               => none
  "020-555-0100"            => none
  "555 0100/01"             => none
  "555 01..49"              => none
  "555 01 (49)"             => none
  "555 01\t49"              => none
  "555 O100"                => none
  "555 \u{ff10}100"         => none
}

expect read_span([0xff, '1']) is none

fn group_sizes_of_ends(text: [u8]) -> (List<Size>, List<Size>)? {
  span = try read_span(text)
  (span.start.group_sizes(), (try span.end).group_sizes())
}

test group_sizes_of_ends {
  "+999205550100-49"                 => ([12], [2])
  "020 555 0100 to 555 014"          => ([3, 3, 4], [3, 3])
  "+999 (0)20 555.0100 - (555) 0149" => ([3, 1, 2, 3, 4], [3, 4])
  "555  0100\u{2013}49\u{a0}12"      => ([3, 4], [2, 2])
  "555(0100 - . 4()9"                => ([3, 4], [1, 1])
}

test read_extension_digits {
  "x12"          => "12"
  "X 012"        => "012"
  "ext. 12"      => "12"
  "Extension 12" => "12"
  "#12"          => "12"
  "x"            => none
  "xx"           => none
  "e12"          => none
  "x12-15"       => none
  "x12 555 0100" => none
}

test read_ending_digits {
  "05"           => "05"
  " \t205\u{a0}" => "205"
  ""             => none
  " "            => none
  "0 1"          => none
  "0\u{a0}1"     => none
  "0.1"          => none
  "(01)"         => none
  "+01"          => none
  "01-05"        => none
  "01 x2"        => none
}

expect before_extension("555 0100 ext. 12") == "555 0100 ".bytes
