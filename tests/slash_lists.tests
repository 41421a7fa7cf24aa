// Slash lists, such as 020 555 0100/05/12.

import ../src/entries { Reason }
import ../src/holdings { Holding, NotHeld }
import ../src/numbers { Offset, range, ranges_from }
import ../src/overlaps { Overlap }
import ../src/places { Place }
import ../src/requests { Problem, Refusal }
import ./helpers {
  block, explanation, first_555, holdings_of, in_555, only_555, ranges_of, read, remainder_of,
  the_hundred, with_holdings,
}
import ./wishes { Wish }

test "each number of a slash list is an entry, with the place of the whole list" {
  transfer = read("020 555 0100/05/12")
  expect ranges_of(transfer) == [only_555(100), only_555(105), only_555(112)]
  expect transfer.entries.all(
    entry => entry.place == Place { line: 1, column: 1, offset: 0, size: 18 }
  )
  expect transfer.text == """
    3 geographic numbers:
      +999 20 555 0100
      +999 20 555 0105
      +999 20 555 0112
    3 prefix blocks:
      +999 20 555 0100
      +999 20 555 0105
      +999 20 555 0112

    """
}

test "an ending follows the one before it, with or without blanks around its slash" {
  request = each("555 0100 / 205/7", "555 0100/205/7", "555 0100\u{a0}/\u{a0}205\t/\t7")
  expect ranges_of(read(request)) == [only_555(100), only_555(205), only_555(207)]
}

test "an ending after a range follows the range's end" {
  transfer = read("020 555 0100-08/9/250")
  expect transfer.text.starts_with("11 geographic numbers:\n")
  expect transfer.blocks == [block(999_20_555_010, 1), block(999_20_555_0250, 0)]
  expect read("555 0195-205/7").entries[1].range == only_555(207)
  expect read("020 999 9999 to 021 000 0000/5").entries[1].range.first == 999_21_000_0005
  expect explanation("555 0100-49/20")
    == "line 1, column 1: the number after a slash is below the one before it\n"
}

test "an ending may have four digits, and a shorthand end more" {
  expect read("555 0100/0105/1200").ranges == [only_555(100), only_555(105), only_555(1200)]
  expect read("555 0100-50105").ranges == [range(999_20_555_0100, 999_20_555_0105)]
}

test "an ending's number may be listed more than once" {
  transfer = read("555 0100/01\n555 0101")
  expect transfer.ranges == [range(999_20_555_0100, 999_20_555_0101)]
  expect transfer.text.ends_with("Listed more than once:\n  +999 20 555 0101 (lines 1 and 2)\n")
}

test "an ending that names the number before its slash is an overlap" {
  expect read(each("555 0109/9", "555 0100-09/09")).overlaps
    == [Overlap { earlier: 0, later: 1, range: only_555(109) }]
}

test "anything but an ending after a slash is unreadable" {
  rest = each("/", "//01", "/01-05", "/0 1", "/0205550101", "/01/", "/+1", "/01 x2", "/01 to 05")
  expect read("555 0100" + rest) fails Refusal.bad_entries([
    Problem { place: Place { line: 1, column: 1, .. }, reason: :unreadable },
  ])
}

test "an ending of over four digits is unreadable, even if it names the number that was meant" {
  request = each(
    "071 234 5678/5550100",
    "555 0100/555014",
    "555 0100/50105",
    "555 0100/5550105",
    "555 0100/05/00000",
  )
  expect read(request) fails Refusal.bad_entries([
    Problem { place: Place { line: 1, column: 1, .. }, reason: :unreadable },
  ])
}

test "a list doesn't go on past a separator" {
  expect read(each("555 0100\n/05", "555 0100,/05")) fails Refusal.bad_entries([
    Problem { place: Place { offset: 9, .. }, reason: :unreadable },
  ])
}

test "what follows an extension and a slash never becomes part of a number" {
  word = each(" x", " ext. ", " Extension ", "#")
  expect read("555 0100{word}12" + each("/13", " / 13/14", "/0105")) fails Refusal.bad_entries([
    Problem { reason: :unreadable, .. },
  ])
}

test "a bad list is one problem, at its start" {
  expect explanation("020 555 0198/99/00\n555 0100, 0900 123 456/57") == """
    line 1, column 1: the number after a slash is below the one before it
    line 2, column 11: this transfer can't include premium-rate numbers

    """
}

fn reason_against(given: [Holding], text: Str) -> Reason? {
  _ = read(text, with_holdings(given)) catch :bad_entries([problem]) { return problem.reason }
  none
}

test "a list has the reason of its first bad part, whatever follows" {
  (bad, reason) = each(
    ("", Reason.unreadable),
    ("022 555 0100", :not_in_plan),
    ("0900 123 456", :service_not_allowed(:premium_rate)),
    ("555 0195-05", :ends_below_start),
    ("555 0100-49 x1", :extension_on_range),
    ("555 0150/0 1", :unreadable),
    ("555 0150/40", :ending_below_previous),
    ("555 0150/099", :ending_below_previous),
    ("555 0200", :not_held(NotHeld { lowest: 999_20_555_0200, count: 1 })),
    ("555 0150/200", :not_held(NotHeld { lowest: 999_20_555_0200, count: 1 })),
  )
  expect reason_against([the_hundred], bad + each("/", "/000", "/999", "/1-2", "/x1")) == reason
}

test "only a list's first part that isn't held is pointed out" {
  expect explanation("555 0198/99/200/201", with_holdings([the_hundred]))
    == "line 1, column 1: the customer doesn't hold +999205550200\n"
  expect explanation("555 0198-201/5", with_holdings([the_hundred]))
    == "line 1, column 1: the customer doesn't hold +999205550200 and 1 more\n"
}

test "the numbers between a list's parts are left behind" {
  remainder = remainder_of([the_hundred], "555 0100/99")
  expect remainder.transferred_counts == [2]
  expect remainder.ranges == [range(999_20_555_0101, 999_20_555_0198)]
  expect remainder_of([in_555(100, 100), in_555(199, 199)], "555 0100/99").ranges.is_empty()
}

// Each ending has a drawn size, or as many more digits as it takes to name its number.
test "a list gives what its numbers would if they were written in full" (
  wish: Wish,
  steps: List<(Offset, u8)>,
  held: List<(Offset, Offset)>,
) {
  var list = wish.text(), in_full = wish.text(), previous = 555_0000 + max(wish.a, wish.b)
  for (step, draw) in steps {
    number = min(previous + step, 999_9999)
    var size = 1 + Int(draw) % 7
    while number / 10.pow(size) != previous / 10.pow(size) { size += 1 }
    ending = "{number}".last_bytes(size)
    if size > 4 {
      expect read("{list}/{ending}") fails Refusal.bad_entries([
        Problem { reason: :unreadable, .. },
      ])
      continue
    }

    list.add("/{ending}")
    in_full.add(", 020 {number}")
    previous = number
  }

  (listed, expected) = (read(list), read(in_full))
  expect ranges_of(listed) == ranges_of(expected)
  expect listed.text == expected.text

  // Written in full, each number that isn't held has a line of its own.
  given = holdings_of(ranges_from(first_555, held) + [wish.range()])
  if explanation(in_full, with_holdings(given)) is some(lines) {
    expect reason_against(given, list)?.explain() == lines.lines()[0].cut_text(": ").1
  } else {
    expect read(list, with_holdings(given)).text == read(in_full, with_holdings(given)).text
  }
}
