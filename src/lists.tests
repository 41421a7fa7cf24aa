import ./entries { WrongLength, sample_terms }
import ./numbers { range }
import ./plans { dialing, sample_plan, series }

fn named_after(previous: Number, ending: Str) -> Range {
  read_ending(sample_plan(), sample_terms(), previous, ending).range
}

test "an ending replaces the last digits, and names just that number" {
  (ending, number) = each(
    ("5", 999_20_555_0105),
    ("00", 999_20_555_0100),
    (" 205 ", 999_20_555_0205),
    ("0112", 999_20_555_0112),
    ("9999", 999_20_555_9999),
  )
  expect named_after(999_20_555_0100, ending) == range(number, number)
}

test "an ending never rolls over" {
  expect named_after(999_20_555_0199, each("0", "00", "198", "0000")) fails :ending_below_previous
}

test "an ending has four digits at most, whether it would name a higher number or a lower one" {
  expect named_after(999_20_555_0100, each("50101", "9990000", "0000000")) fails :unreadable
}

test "an ending is no longer than a shorthand end, even if it would name a good number" {
  expect named_after(
    999_20_555_0100,
    each("05550101", "0205550101", "9".repeat(30)),
  ) fails :unreadable
  expect named_after(999_345_0100, "50101") fails :unreadable
}

// An ending of three digits can lead from any of these series into another.
fn patchwork_plan() -> Plan {
  Plan.new(dialing("9", "0", "00"), [
    series("20 2xx"),
    series("20 3xx", :mobile),
    series("20 4xx", :premium_rate),
    series("20 5xxx"),
    series("207 xx"),
    series("20 8xx"),
  ]) catch _ {
    panic("the plan is valid")
  }
}

fn in_patchwork(previous: Number, ending: Str) -> Listing {
  read_ending(patchwork_plan(), sample_terms(), previous, ending)
}

test "an ending's number is checked in its own series" {
  expect in_patchwork(9_20_200, "300")
    == Listing { range: range(9_20_300, 9_20_300), service: :mobile, extension: "" }
  expect in_patchwork(9_20_200, "800").range == range(9_20_800, 9_20_800)
  expect in_patchwork(9_20_200, "400") fails :service_not_allowed(:premium_rate)
  expect in_patchwork(9_20_200, "500") fails :wrong_length(WrongLength { found: 5, expected: 6 })
  expect in_patchwork(9_20_200, "600") fails :not_in_plan
}

test "a lower number is refused for that, whatever else is wrong with it" {
  expect in_patchwork(9_20_800, each("400", "500", "600")) fails :ending_below_previous
}

test "no trunk prefix is dropped from an ending's number" {
  // Written in full, +9 06 12 would be read as +9 12.
  plan = Plan.new(dialing("9", "06", "00"), [series("0 5xx"), series("1x")])
  expect read_ending(plan, sample_terms(), 9_0500, "612") fails :not_in_plan
}

fn last_numbers(text: Str) -> List<Number> {
  var listings = List<Listing>()
  read_list(patchwork_plan(), sample_terms(), none, text, edit listings)
  listings.map(listing => listing.range.last)
}

test "the pattern of the number before a slash says how long its ending may be" {
  expect last_numbers("020 200/700/99") == [9_20_200, 9_20_700, 9_20_799]
  expect last_numbers(each("020 200/700/799", "020 800/0800")) fails :unreadable
  expect last_numbers("0207 00 to 020 800/850") == [9_20_800, 9_20_850]
}
