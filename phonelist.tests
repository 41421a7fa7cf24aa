// The ranges, blocks and overlaps of an accepted request. Each other subject has a file in tests/.

import ./src/numbers { is_in_any, range }
import ./src/patterns { series }
import ./src/plans { dialing }
import ./tests/helpers { block, block_run, first_555, in_area, read, sample_request }
import ./tests/wishes { Wishes }

test "a request becomes ranges, blocks and overlaps" {
  transfer = read(sample_request)
  expect transfer.entries.map(entry => entry.extension) == ["", "", "7", "", ""]
  expect transfer.entries.map(entry => entry.service)
    == [:geographic, :geographic, :geographic, :toll_free, :mobile]
  expect transfer.ranges == [
    range(999_20_555_0100, 999_20_555_0199),
    range(999_71_000_0009, 999_71_000_0019),
    range(999_800_123_456, 999_800_123_456),
  ]
  expect transfer.blocks == [
    Block { prefix: 999_20_555_01, free_digits: 2 },
    Block { prefix: 999_71_000_0009, free_digits: 0 },
    Block { prefix: 999_71_000_001, free_digits: 1 },
    Block { prefix: 999_800_123_456, free_digits: 0 },
  ]
  expect transfer.overlaps
    == [Overlap { earlier: 1, later: 2, range: range(999_20_555_0120, 999_20_555_0120) }]
}

test "a number matches one prefix if it was wished for, and otherwise none" (wishes: Wishes) {
  transfer = read(wishes.map(wish => wish.text()).join("\n"))
  prefixes = Set.of(transfer.blocks.map(block => Int(block.prefix)))
  wished = wishes.map(wish => wish.range())
  for number in first_555 - 1..=first_555 + 1000 {
    matches = List.filled_by(12, dropped => number / 10.pow(dropped)).count(p => prefixes.has(p))
    expect matches == if is_in_any(wished, number) { 1 } else { 0 }
  }
}

test "a block may span two services, if both were listed" {
  plan = Plan.new(
    dialing("9", "0", "00"),
    List.filled_by(10, digit => {
      series("5{digit}xx", if digit < 5 { :geographic } else { :mobile })
    }),
  )
  transfer = read("05000-05499, 05500-05999", in_area(""), plan)
  expect transfer.blocks == [Block { prefix: 95, free_digits: 3 }]
}

test "numbers of different lengths never share a block" {
  shorter = List.filled_by(9, digit => series("34{digit} xxxx"))
  plan = Plan.new(dialing("999", "0", "00"), shorter + [series("349 xxxxx")])
  transfer = read("0340 0000 to 0348 9999, 0349 00000-99999", in_area(""), plan)
  expect transfer.text.starts_with("190,000 geographic numbers:\n")
  expect transfer.blocks == block_run(999_340, 999_348, 4) + [block(999_349, 5)]
}
