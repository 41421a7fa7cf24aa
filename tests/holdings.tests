// Checking a request against the customer's holdings, and what it leaves behind.

import ../src/blocks { plain_cover }
import ../src/entries { Terms, sample_terms }
import ../src/holdings { Holding, NotHeld, Remainder, holding }
import ../src/numbers { NumberSet, Offset, Range, between, is_in_any, range, ranges_from }
import ../src/overlaps { Overlap }
import ../src/requests { Problem, Refusal }
import ./helpers {
  block, block_run, explanation, first_555, holdings_of, in_555, read, remainder_of, the_hundred,
  with_holdings,
}
import ./wishes { Wishes }

test "the first bad holding refuses any request" {
  bad = each(in_555(300, 299), holding(999_21_999_9990, 999_22_000_0000), holding(0, 5))
  request = each("555 0100", "call us", "")
  expect read(request, with_holdings([the_hundred, bad, bad])) fails Refusal.bad_holding(1)
  expect explanation(request, with_holdings([the_hundred, bad]))
    == "holding 2 isn't a range of the plan's numbers\n"
}

test "a bad area code comes before a bad holding" {
  terms = Terms { ..sample_terms(), area_code: each("2o", "29"), holdings: [holding(0, 5)] }
  expect read("555 0100", terms) fails Refusal.bad_area_code
}

test "an entry that isn't held is listed with the other bad ones, unless it has another fault" {
  request = "020 555 0100 to 020 556 0149\n020 555 0195-05\n0900 123 456\n555 0200 x1"
  expect explanation(request, with_holdings([the_hundred])) == """
    line 1, column 1: the customer doesn't hold +999205550200 and 9949 more
    line 2, column 1: the range ends below its start
    line 3, column 1: this transfer can't include premium-rate numbers
    line 4, column 1: the customer doesn't hold +999205550200

    """
}

test "the numbers that aren't held are counted in every gap between holdings" {
  given = [in_555(100, 149), in_555(151, 197), in_555(199, 199)]
  expect read("555 0100-99", with_holdings(given)) fails Refusal.bad_entries([
    Problem { reason: :not_held(NotHeld { lowest: 999_20_555_0150, count: 2 }), .. },
  ])
  expect explanation("555 0100-99", with_holdings(given))
    == "line 1, column 1: the customer doesn't hold +999205550150 and 1 more\n"
}

test "an empty list holds nothing, and with no list nothing is checked" {
  expect explanation("555 0100", with_holdings([]))
    == "line 1, column 1: the customer doesn't hold +999205550100\n"
  expect read("555 0100").text
    == "1 geographic number:\n  +999 20 555 0100\n1 prefix block:\n  +999 20 555 0100\n"
}

test "a request with good holdings still has to list something" {
  expect read("", with_holdings([the_hundred])) fails Refusal.no_entries
}

fn numbers_in(listed: Range) -> List<Int> {
  List.filled_by(listed.last - listed.first + 1, at => listed.first + at)
}

test "the entries that are refused are those found by trying each number" (
  wishes: Wishes,
  ends: List<(Offset, Offset)>,
) {
  held = ranges_from(first_555, ends)
  var expected = ""
  for at, wish in wishes {
    missing = numbers_in(wish.range()).filter(number => not is_in_any(held, number))
    lowest = missing.first() else continue
    expected.add("line {at + 1}, column 1: the customer doesn't hold +{lowest}")
    expected.add(if missing.size == 1 { "\n" } else { " and {missing.size - 1} more\n" })
  }

  request = wishes.map(wish => wish.text()).join("\n")
  expect (explanation(request, with_holdings(holdings_of(held))) else "") == expected
}

expect read("555 0100").remainder is none

test "half a holding leaves the other half" {
  expect remainder_of([the_hundred], "020 555 0100-49") == Remainder {
    ranges: [range(999_20_555_0150, 999_20_555_0199)],
    blocks: block_run(999_20_555_015, 999_20_555_019, 1),
    transferred_counts: [50],
  }
}

test "a number with an extension takes just itself out of a holding" {
  expect remainder_of([the_hundred], "555 0150 x7") == Remainder {
    ranges: [range(999_20_555_0100, 999_20_555_0149), range(999_20_555_0151, 999_20_555_0199)],
    blocks: block_run(999_20_555_010, 999_20_555_014, 1)
      + block_run(999_20_555_0151, 999_20_555_0159, 0)
      + block_run(999_20_555_016, 999_20_555_019, 1),
    transferred_counts: [1],
  }
}

const the_hundred_in_parts = [in_555(150, 199), in_555(100, 149), in_555(140, 159)]

test "an entry may draw on several holdings, and a number counts once in each" {
  transfer = read("555 0100-99, 555 0120", with_holdings(the_hundred_in_parts))
  expect transfer.blocks == [block(999_20_555_01, 2)]
  expect transfer.overlaps
    == [Overlap { earlier: 0, later: 1, range: range(999_20_555_0120, 999_20_555_0120) }]
  expect transfer.remainder
    == Remainder { ranges: [], blocks: [], transferred_counts: [50, 50, 20] }
}

const two_areas_and_premium_rate = [
  holding(999_20_999_9990, 999_21_000_0009),
  holding(999_900_123_000, 999_900_123_999),
]

test "a holding may span series, or be of a service that can't be transferred" {
  expect remainder_of(two_areas_and_premium_rate, "020 999 9990-94") == Remainder {
    ranges: [range(999_20_999_9995, 999_21_000_0009), range(999_900_123_000, 999_900_123_999)],
    blocks: block_run(999_20_999_9995, 999_20_999_9999, 0)
      + [block(999_21_000_000, 1), block(999_900_123, 3)],
    transferred_counts: [5, 0],
  }
}

test "what's left behind is what's found by trying each number" (
  wishes: Wishes,
  others: List<(Offset, Offset)>,
) {
  // Each wish is held too, so that the request is accepted.
  wished = wishes.map(wish => wish.range())
  held = ranges_from(first_555, others) + wished
  request = wishes.map(wish => wish.text()).join("\n")
  remainder = remainder_of(holdings_of(held), request)

  left = numbers_in(between(0, 999, first_555))
    .filter(number => is_in_any(held, number) and not is_in_any(wished, number))
  expect remainder.ranges == NumberSet.of(left.map(number => range(number, number))).ranges
  expect remainder.blocks == plain_cover(Set.of(left), 999_20_555_0, 3)
  expect remainder.transferred_counts
    == held.map(listed => numbers_in(listed).count(number => is_in_any(wished, number)))
}

test "the text ends with the ranges and the blocks that are left behind" {
  expect read("020 555 0100-49", with_holdings([the_hundred])).text == """
    50 geographic numbers:
      +999 20 555 0100 to +999 20 555 0149
    5 prefix blocks:
      +999 20 555 010x
      +999 20 555 011x
      +999 20 555 012x
      +999 20 555 013x
      +999 20 555 014x
    Left behind, 50 numbers:
      +999 20 555 0150 to +999 20 555 0199
    Left behind, 5 prefix blocks:
      +999 20 555 015x
      +999 20 555 016x
      +999 20 555 017x
      +999 20 555 018x
      +999 20 555 019x

    """
}

// What holdings add to the text that the request has without them.
fn added_text(given: [Holding], request: Str) -> Text? {
  read(request, with_holdings(given)).text.strip_prefix(read(request).text)
}

test "what's left behind follows the extensions" {
  expect added_text([the_hundred], "555 0150 x7") is some(added) and added.starts_with("""
    Left behind, 99 numbers:
      +999 20 555 0100 to +999 20 555 0149
      +999 20 555 0151 to +999 20 555 0199
    Left behind, 18 prefix blocks:
    """)
}

test "one line says that nothing is left behind" {
  expect added_text(the_hundred_in_parts, "555 0100-99, 555 0120") == "Nothing is left behind.\n"
}

test "one number that's left behind is written in the singular" {
  expect added_text([the_hundred], "555 0100-98") == """
    Left behind, 1 number:
      +999 20 555 0199
    Left behind, 1 prefix block:
      +999 20 555 0199

    """
}

test "what's left behind isn't divided by service" {
  expect added_text(two_areas_and_premium_rate, "020 999 9990-94") == """
    Left behind, 1,015 numbers:
      +999 20 999 9995 to +999 21 000 0009
      +999 900 123 000 to +999 900 123 999
    Left behind, 7 prefix blocks:
      +999 20 999 9995
      +999 20 999 9996
      +999 20 999 9997
      +999 20 999 9998
      +999 20 999 9999
      +999 21 000 000x
      +999 900 123 xxx

    """

  geographic_and_nomadic = holding(999_23_999_9989, 999_24_000_0009)
  expect added_text([geographic_and_nomadic], "023 999 9989") == """
    Left behind, 20 numbers:
      +999 23 999 9990 to +999 24 000 0009
    Left behind, 2 prefix blocks:
      +999 23 999 999x
      +999 24 000 000x

    """
}
