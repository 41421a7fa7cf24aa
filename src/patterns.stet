// One row of a numbering plan, and what its pattern means.

part proofs/patterns

import ./digits { are_digits, is_digits, number_of }
import ./numbers { Range }

pub table Service | title: Str {
  geographic      | "geographic"
  mobile          | "mobile"
  nomadic         | "nomadic"
  toll_free       | "toll-free"
  shared_cost     | "shared-cost"
  premium_rate    | "premium-rate"
  special         | "special"
}

// One row of a plan.
pub data Series {
  // The digits that begin these national numbers, and then an x for each other digit, as in
  // "20 xxx xxxx". The spaces say how to print one. If there are any, the first group is the
  // area or network code, and a range's shorthand end can't change it.
  pattern: Text,
  service: Service,
}

// The pattern without its spaces, so it has a digit or an x for each digit of a national number.
pub spec fn Series.symbols(self) -> [u8] { without_spaces(@pattern) }

pub spec fn without_spaces(text: [u8]) -> [u8] { text.filter(byte => byte != ' ') }

pub spec fn Series.groups(self) -> [Int] { sizes_between_spaces(@pattern) }

spec fn sizes_between_spaces(text: [u8]) -> [Int] {
  text.parts(' ').map(group => group.size).filter(size => size > 0)
}

// The digits that all of its national numbers begin with.
pub spec fn Series.leading(self) -> [u8] { @symbols()[..@symbols().find_or_end('x')] }

// Spaces aside, the pattern is some digits and then some x's.
pub spec fn Series.is_well_formed(self) -> Bool {
  symbols = @symbols()
  leading = @leading().size
  symbols.size > 0 and every at, byte in symbols {
    if at < leading { byte.is_digit() } else { byte == 'x' }
  }
}

// There's a digit for each symbol, and it's the same one wherever the symbol isn't an x.
pub spec fn fits(digits: [u8], symbols: [u8]) -> Bool {
  digits.size == symbols.size and every at, digit in digits {
    digit.is_digit() and (symbols[at] == 'x' or symbols[at] == digit)
  }
}

// Written out, the number is the country code and then digits that fit the pattern.
pub spec fn Series.has(self, country_code: [u8], number: Int) -> Bool {
  number >= 0 and fits(decimal(number), country_code + @symbols())
}

// The most digits that a shorthand end may replace.
pub spec fn Series.longest_shorthand(self) -> Int {
  if @groups().size >= 2 { @groups()[1..].sum() } else { @symbols().count_of('x') }
}

// Returns the digits that the pattern begins with, and how many x's follow them.
pub fn Series.read_pattern(self) -> (Text, Size)? {
  claim (result is not none) == @is_well_formed()
  claim if result is some((leading, free)) {
    leading == @leading() and leading.size + free == @symbols().size
  }

  var symbols = @pattern.replace(" ", "")
  proof removing_is_filtering(@pattern, " ")
  proof counts_one_byte(symbols, "x")
  proof xs_come_last(symbols)
  prove symbols == @symbols()
  first_x = symbols.find_or_end('x')
  free = symbols.size - first_x
  if symbols.is_empty() or not is_digits(symbols[..first_x]) or symbols.count("x") != free {
    return none
  }

  symbols.truncate(first_x)
  (symbols, free)
}

// The most digits that a shorthand end may have, which also limits an ending. They're those after
// the area code, or if the pattern shows none, those that are free.
pub fn Series.max_shorthand_digits(self) -> Int {
  claim if @is_well_formed() { result == @longest_shorthand() } by {
    trimming_keeps_groups(@pattern)
    groups_after_first(@pattern.trim())
    counts_one_byte(@pattern, "x")
  }

  (_, rest) = @pattern.trim().cut(' ')
  if rest is some(groups) { groups.size - groups.count(" ") } else { @pattern.count("x") }
}

// The size of each of the pattern's groups, so "20 xxx xxxx" has 2, 3 and 4.
pub fn Series.group_sizes(self) -> List<Size> {
  claim if @is_well_formed() { result == @groups() } by { words_are_groups(@pattern) }

  @pattern.words().map(group => group.size)
}

// Returns the numbers that are `prefix` and then `free` more digits.
pub fn range_under(prefix: Str, free: Size) -> Range {
  proved require are_digits(prefix) and 1 <= prefix.size <= 15 - free and prefix[0] != '0'

  claim every number: Int {
    result.has(number)
      == (number >= 0 and fits(decimal(number), prefix.bytes + repeated_byte('x', free)))
  }

  proof range_of_pattern(prefix, free)
  first = number_of(prefix + "0".repeat(free))
  last = number_of(prefix + "9".repeat(free))
  if last < first { panic("nines are larger than zeros") }
  Range { first, last }
}
