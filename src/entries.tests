import ./numbers { range }
import ./patterns { series }
import ./plans { dialing, sample_plan }

pub fn sample_terms() -> Terms {
  Terms { area_code: "20", services: [:geographic, :nomadic, :mobile, :toll_free] }
}

fn ends_of(entry: Str) -> (Int, Int) {
  listed = read_first_part(sample_plan(), sample_terms(), entry).range
  (listed.first, listed.last)
}

fn refusal_of(entry: Str) -> Reason? {
  _ = ends_of(entry) catch reason { return reason }
  none
}

fn wrong_length(found: Size, expected: Size) -> Reason {
  :wrong_length(WrongLength { found, expected })
}

test "every form of a number is the same number" {
  entry =
    each("555 0100", "(020) 555 0100", "+999205550100", "00 999 20 555 0100", "+999 (0)20 555 0100")
  expect ends_of(entry) == (999_20_555_0100, 999_20_555_0100)
}

test ends_of {
  "020 555 0100-49"           => (999_20_555_0100, 999_20_555_0149)
  "020 555 0100-9"            => (999_20_555_0100, 999_20_555_0109)
  "020 555 0100-00"           => (999_20_555_0100, 999_20_555_0100)
  "020 555 0195-205"          => (999_20_555_0195, 999_20_555_0205)
  "020 555 9990-60009"        => (999_20_555_9990, 999_20_556_0009)
  "020 555 0100-555014"       => (999_20_555_0100, 999_20_555_5014)
  "020 555 0000-0099"         => (999_20_555_0000, 999_20_555_0099)
  "555 0100 to 556 0000"      => (999_20_555_0100, 999_20_556_0000)
  "021 555 0100 to 555 0149"  => (999_21_555_0100, 999_21_555_0149)
  "555 0100 - 021 000 0000"   => (999_20_555_0100, 999_21_000_0000)
  "0345 0100 - +999 345 0101" => (999_345_0100, 999_345_0101)
}

test refusal_of {
  "020 555 0195-05"                   => :ends_below_start
  "020 555 0199-0"                    => :ends_below_start
  "020 555 0100 - 020 555 0099"       => :ends_below_start
  "020 555 0100 to 554 0149"          => :ends_below_start
  "020 555 010 to 555 014"            => wrong_length(8, 9)
  "020 555 010"                       => wrong_length(8, 9)
  "020 555 0100 12"                   => wrong_length(11, 9)
  "020 555 01-49"                     => wrong_length(7, 9)
  "020 100 0100 - 020 100 01"         => wrong_length(7, 9)
  "020 555 0100-99999999999999999999" => wrong_length(22, 9)
  "022 555 0100"                      => :not_in_plan
  "0"                                 => :not_in_plan
  "+998 20 555 0100"                  => :other_country
  "0900 123 456"                      => :service_not_allowed(:premium_rate)
  "021 999 9999 - 023 000 0000"       => :leaves_service(999_22_000_0000)
  "023 999 9999 - 024 000 0000"       => :leaves_service(999_24_000_0000)
  "0345 9999 - 020 000 0000"          => :leaves_service(999_346_0000)
  "020 555 01xx"                      => :unreadable
  "020 555 0100 x12-15"               => :unreadable
  "020 555 0100-49 x12"               => :extension_on_range
}

type TwoDigits = Int where 0 <= it <= 99

test "a shorthand end replaces the last digits, or is refused" (start: TwoDigits, end: TwoDigits) {
  entry = "020 555 01{start.zero_pad(2)}-{end.zero_pad(2)}"
  if end < start {
    expect refusal_of(entry) == :ends_below_start
  } else {
    expect ends_of(entry) == (999_20_555_0100 + start, 999_20_555_0100 + end)
  }
}

// Every way to write the digits with or without a space between each two.
fn groupings(digits: Str) -> List<Text> {
  var texts: List<Text> = [digits.first_bytes(1)]
  for digit in digits.bytes[1..] {
    texts = texts.map(text => "{text}{Char(digit)}") + texts.map(text => "{text} {Char(digit)}")
  }

  texts
}

test "however a range is grouped, it's accepted just if its end is one group or lines up" {
  plan = sample_plan()
  front = each("", "020 ", "+99920")
  ends = groupings("1234569".last_bytes(each(1..=7)))
  for grouped in groupings("1234560") {
    start = front + grouped

    // The last number, as the customer would write it in full, and as the plan would.
    in_full = [" {start.trim_suffix("0")}9", " 20 123 4569"]
    for end in ends {
      entry = "{start}-{end}"
      if not end.has(' ') or in_full.any(last => last.ends_with(" {end}")) {
        expect read_first_part(plan, sample_terms(), entry).range
          == Range { first: 999_20_123_4560, last: 999_20_123_4569 }
      } else {
        expect read_first_part(plan, sample_terms(), entry) fails :misgrouped_end
      }
    }
  }
}

test "a digit that's dropped from a grouped end never transfers anything" {
  start = each("020 500 0100", "+999205000100", "500 01 00", "0800 500 100")
  end = if start.starts_with("0800") { "555 149" } else { "555 0149" }
  for at, byte in end.bytes {
    slip = end.first_bytes(at) + end.last_bytes(end.size - at - 1)
    if byte.is_digit() { expect refusal_of("{start} to {slip}") is not none }
  }
}

test "a misgrouped end comes after an unreadable entry or a bad start" {
  expect refusal_of(each("020 555 0100-49 12 x", "020 555 0100-49 (12)")) == :unreadable
  expect refusal_of("+998 20 555 0100-49 12") == :other_country
  expect refusal_of("022 555 0100-49 12") == :not_in_plan
  terms = Terms { ..sample_terms(), area_code: "" }
  expect read_first_part(sample_plan(), terms, "555 0100-49 12") fails :needs_area_code
}

test "a misgrouped end comes before every other reason" {
  expect refusal_of(each("020 555 0100-00 49", "020 555 0100-01 49 x12", "0900 123 400-4 49"))
    == :misgrouped_end
  plan = Plan.new(dialing("999", "0", "00"), [series("20 5xx xxxx")])
  expect read_first_part(plan, sample_terms(), "599 9999-600 0000") fails :leaves_service(_)
  expect read_first_part(plan, sample_terms(), "599 9999-6000 000") fails :misgrouped_end
}

test "an unreadable entry is refused for that, whatever else is wrong with it" {
  start = each("020 555 0100", "+998 20 555 0100", "022 555 0100", "555 010", "0900 123 456")
  rest = each("/1", "-", "-49-50", "-4/9 x12", " x", "-00 49 x1-2", " to 022 555 0100 ext")
  expect refusal_of(start + rest) == :unreadable
}

test "a bad start is refused for that, whatever follows it" {
  rest = each("", "-99", "-00", "-49 12", " to +1 555 0100", " to 021 555", " x12", "-99 x12")
  expect refusal_of("+998 20 555 0150" + rest) == :other_country
  expect refusal_of("022 555 0150" + rest) == :not_in_plan
  expect refusal_of("020 555 150" + rest) == wrong_length(8, 9)
  terms = Terms { ..sample_terms(), area_code: "" }
  expect read_first_part(sample_plan(), terms, "555 0150" + rest) fails :needs_area_code
}

test "a range's whole end is refused as a start would be" {
  expect refusal_of("020 555 0100 to +998 20 555 0149") == :other_country
  expect refusal_of("020 555 0100 to 022 555 0149") == :not_in_plan
  expect refusal_of("020 555 0100 to +49") == :other_country
}

test "terms that allow no services refuse every entry" {
  terms = Terms { ..sample_terms(), services: [] }
  expect read_first_part(sample_plan(), terms, "555 0100") fails :service_not_allowed(:geographic)
}

test "an extension is kept beside its number" (extension: u32) {
  word = each("x", " X ", " ext. ", "ext", " Extension ", "#")
  listing = read_first_part(sample_plan(), sample_terms(), "555 0100{word}{extension}")
  expect listing.range == Range { first: 999_20_555_0100, last: 999_20_555_0100 }
  expect listing.extension == "{extension}"
}

test "an extension doesn't make up for missing digits" {
  word = each("x", " ext. ", "#", "-")
  expect refusal_of("020 555 01{word}23") == wrong_length(7, 9)
}

test "a local number needs an area code" {
  terms = Terms { ..sample_terms(), area_code: "" }
  expect read_first_part(sample_plan(), terms, "345 0100") fails :needs_area_code
}

test "without a trunk prefix, a national number may begin with 0" {
  plan = Plan.new(dialing("98", "", "00"), [series("06 xxxx"), series("3xxxxx", :mobile)])
  terms = Terms { ..sample_terms(), area_code: "" }
  entry = each("06 1200-99", "+98 06 1200-99", "0098061200 to 061299")
  expect read_first_part(plan, terms, entry).range == Range { first: 98_06_1200, last: 98_06_1299 }
  expect read_first_part(plan, terms, "300000-99999").range
    == Range { first: 98_300000, last: 98_399999 }
}

test "a series may begin with the trunk prefix" {
  plan = Plan.new(dialing("9", "8", "810"), [series("800 xxxx", :toll_free)])
  entry = each("8 800 1234", "+9 800 1234", "810 9 800 1234", "+9 (8) 800 1234")
  expect read_first_part(plan, sample_terms(), entry).range.first == 9_800_1234
}

fn named_after(previous: Number, ending: Str) -> Range {
  read_ending(sample_plan(), sample_terms(), previous, ending).range
}

test "an ending replaces the last digits, and names just that number" {
  (ending, number) = each(
    ("5", 999_20_555_0105),
    ("00", 999_20_555_0100),
    (" 205 ", 999_20_555_0205),
    ("0112", 999_20_555_0112),
    ("9999", 999_20_555_9999),
  )
  expect named_after(999_20_555_0100, ending) == range(number, number)
}

test "an ending never rolls over" {
  expect named_after(999_20_555_0199, each("0", "00", "198", "0000")) fails :ending_below_previous
}

test "an ending has four digits at most, whether it would name a higher number or a lower one" {
  expect named_after(999_20_555_0100, each("50101", "9990000", "0000000")) fails :unreadable
}

test "an ending is no longer than a shorthand end, even if it would name a good number" {
  expect named_after(
    999_20_555_0100,
    each("05550101", "0205550101", "9".repeat(30)),
  ) fails :unreadable
  expect named_after(999_345_0100, "50101") fails :unreadable
}

// An ending of three digits can lead from any of these series into another.
pub fn patchwork_plan() -> Plan {
  Plan.new(dialing("9", "0", "00"), [
    series("20 2xx"),
    series("20 3xx", :mobile),
    series("20 4xx", :premium_rate),
    series("20 5xxx"),
    series("207 xx"),
    series("20 8xx"),
  ]) catch _ {
    panic("the plan is valid")
  }
}

fn in_patchwork(previous: Number, ending: Str) -> Listing {
  read_ending(patchwork_plan(), sample_terms(), previous, ending)
}

test "an ending's number is checked in its own series" {
  expect in_patchwork(9_20_200, "300")
    == Listing { range: range(9_20_300, 9_20_300), service: :mobile, extension: "" }
  expect in_patchwork(9_20_200, "800").range == range(9_20_800, 9_20_800)
  expect in_patchwork(9_20_200, "400") fails :service_not_allowed(:premium_rate)
  expect in_patchwork(9_20_200, "500") fails :wrong_length(WrongLength { found: 5, expected: 6 })
  expect in_patchwork(9_20_200, "600") fails :not_in_plan
}

test "a lower number is refused for that, whatever else is wrong with it" {
  expect in_patchwork(9_20_800, each("400", "500", "600")) fails :ending_below_previous
}

test "no trunk prefix is dropped from an ending's number" {
  // Written in full, +9 06 12 would be read as +9 12.
  plan = Plan.new(dialing("9", "06", "00"), [series("0 5xx"), series("1x")])
  expect read_ending(plan, sample_terms(), 9_0500, "612") fails :not_in_plan
}
