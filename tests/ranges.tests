// A range's end, and the slips that can be made in it.

import ../src/numbers { range }
import ../src/patterns { series }
import ../src/plans { Plan, dialing }
import ../src/requests { Problem, Refusal }
import ./helpers { explanation, in_area, only_555, read }

test "a slip in a range's end is refused" {
  entry = each(
    "020 555 0100 to 555 014",
    "020 520 0100 to 52 0149",
    "020 555 0100-49 12",
    "020 345 0100 - 345 014",
  )
  expect explanation(entry) == "line 1, column 1: the range's end isn't grouped like its start\n"
}

test "each slip in a range's end is pointed out" {
  expect explanation("555 0200\n020 555 0100-49.12, 0800 000 100 - 0800 00") == """
    line 2, column 1: the range's end isn't grouped like its start
    line 2, column 21: the range's end isn't grouped like its start

    """
}

test "an end may be grouped like its start or the plan, and a whole number in any way" {
  entry = each(
    "+999205550100 to 555 0149",
    "(020) 555.0100 - (555) 0149",
    "020 555 01 00 - 01 49",
    "020 555 0100 to 0205 550 149",
  )
  expect read(entry).ranges == [range(999_20_555_0100, 999_20_555_0149)]
}

test "an end with no area code doesn't take a range into the customer's area" {
  (pattern, entry) = each(
    ("209xxxxxx", "020 999 0100 to 999 0149"),
    ("209xxxxxx", "020 999 0195-9990105"),
    ("209 xx xxxx", "0209 55 0100 to 555 0149"),
  )
  plan = Plan.new(dialing("999", "0", "00"), [series(pattern), series("21 xxx xxxx")])
  expect read(entry, in_area("21"), plan) fails Refusal.bad_entries([
    Problem { reason: :needs_area_code, .. },
  ])
}

test "a range that starts in the customer's area may end in a local number" {
  plan = Plan.new(dialing("999", "0", "00"), [series("208xxxxxx"), series("209xxxxxx")])
  entry = each("899 9990", "020 899 9990", "+999 20 899 9990") + " to 900 0009"
  expect read(entry, plan: plan).ranges == [range(999_20_899_9990, 999_20_900_0009)]
}

test "a range may have an extension only if it ends at its start" {
  transfer = read("555 0100-00 x12")
  expect transfer.ranges == [only_555(100)]
  expect transfer.entries.map(entry => entry.extension) == ["12"]
  expect explanation("0900 123 400-49 x1") == "line 1, column 1: a range can't have an extension\n"
  expect explanation("555 0195-05 x1") == "line 1, column 1: the range ends below its start\n"
}

test "a range that's cut short can grow" {
  transfer = read("020 555 0100 to 555")
  expect transfer.ranges == [range(999_20_555_0100, 999_20_555_0555)]
  expect transfer.text.starts_with("456 geographic numbers:\n")
  expect transfer.blocks.size == 15
}

test "a pattern with no spaces lets a slip reach other areas" {
  slip = "020 555 0100-55500149"
  grouped = Plan.new(dialing("999", "0", "00"), [series("2x xxx xxxx")])
  expect explanation(slip, plan: grouped)
    == "line 1, column 1: expected 9 digits from the area code on, and found 10\n"

  ungrouped = Plan.new(dialing("999", "0", "00"), [series("2xxxxxxxx")])
  transfer = read(slip, plan: ungrouped)
  expect transfer.ranges == [range(999_20_555_0100, 999_25_550_0149)]
  expect transfer.text.starts_with("49,950,050 geographic numbers:\n")
}
