pub fn series(pattern: Str, service: Service = :geographic) -> Series {
  Series { pattern, service }
}

test "a pattern's groups are what its spaces set apart" {
  expect series(each("20 xxx xxxx", "7x xxx xxxx", " 20  5xx xxxx ")).group_sizes() == [2, 3, 4]
  expect series("3xxxxx").group_sizes() == [6]
}

fn max_shorthand_digits_of(pattern: Str) -> Int { series(pattern).max_shorthand_digits() }

test max_shorthand_digits_of {
  "20 xxx xxxx"    => 7
  "7x xxx xxxx"    => 7
  " 20  5xx xxxx " => 7
  " 3xxxxx "       => 5
  "112"            => 0
}
