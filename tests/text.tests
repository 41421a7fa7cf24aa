// The text that's written for an accepted request.

import ../src/entries { Terms }
import ../src/patterns { Service, series }
import ../src/plans { Plan, dialing }
import ./helpers { read, sample_request }
import ./wishes { Wishes }

test "the text has the ranges by service, the blocks, the overlaps and the extensions" {
  expect read(sample_request).text == """
    100 geographic numbers:
      +999 20 555 0100 to +999 20 555 0199
    11 mobile numbers:
      +999 71 000 0009 to +999 71 000 0019
    1 toll-free number:
      +999 800 123 456
    4 prefix blocks:
      +999 20 555 01xx
      +999 71 000 0009
      +999 71 000 001x
      +999 800 123 456
    Listed more than once:
      +999 20 555 0120 (lines 1 and 2)
    Listed with an extension, and transferred whole:
      +999 20 555 0120 ext. 7 (line 2)

    """
}

test "the text lists every service under its own name, and each extension" {
  plan = Plan.new(
    dialing("9", "0", "00"),
    Service.all.map(service => series("{Int(service) + 1}x", service)),
  )
  terms = Terms { area_code: "", services: copy Service.all }
  expect read("070 x1, 060, 050, 040\n030, 020 #02, 019, 010", terms, plan).text == """
    2 geographic numbers:
      +9 10
      +9 19
    1 mobile number:
      +9 20
    1 nomadic number:
      +9 30
    1 toll-free number:
      +9 40
    1 shared-cost number:
      +9 50
    1 premium-rate number:
      +9 60
    1 special number:
      +9 70
    8 prefix blocks:
      +9 10
      +9 19
      +9 20
      +9 30
      +9 40
      +9 50
      +9 60
      +9 70
    Listed with an extension, and transferred whole:
      +9 70 ext. 1 (line 1)
      +9 20 ext. 02 (line 2)

    """
}

test "a shorter number comes first" {
  expect read("020 555 0100, 0345 1200").text == """
    2 geographic numbers:
      +999 345 1200
      +999 20 555 0100
    2 prefix blocks:
      +999 345 1200
      +999 20 555 0100

    """
}

test "an overlap within one line names it once" {
  expect read("555 0100, 555 0100").text.ends_with("once:\n  +999 20 555 0100 (line 1)\n")
}

test "the ranges in the text read back the same" (wishes: Wishes) {
  transfer = read(wishes.map(wish => wish.text()).join(", "))
  (heading_and_ranges, _) = transfer.text.cut_text("prefix block")
  lines = heading_and_ranges.lines().filter(line => line.starts_with("  "))
  expect read(lines.join("\n")).ranges == transfer.ranges
}

// The indented lines under the heading that ends in `heading`, without their spaces.
fn listed_under(text: Str, heading: Str) -> List<Text> {
  var lines = List<Text>(), is_under = false
  for line in text.lines() {
    if not line.starts_with("  ") {
      is_under = line.ends_with(heading)
    } else if is_under {
      lines.push(line.replace(" ", ""))
    }
  }

  lines
}

test "the text counts the numbers, and has every block and overlap" (wishes: Wishes) {
  transfer = read(wishes.map(wish => wish.text()).join("\n"))
  count = transfer.ranges.sum(listed => listed.last - listed.first + 1)
  expect transfer.text.starts_with("{count.with_commas()} geographic number")
  expect transfer.text.contains("\n{transfer.blocks.size.with_commas()} prefix block")

  heading = if transfer.blocks.size == 1 { "prefix block:" } else { "prefix blocks:" }
  expect listed_under(transfer.text, heading)
    == transfer.blocks.map(block => "+{block.prefix}" + "x".repeat(block.free_digits))
  expect listed_under(transfer.text, "more than once:") == transfer.overlaps.map(overlap => {
    (first, last) = (overlap.range.first, overlap.range.last)
    shared = if first == last { "+{first}" } else { "+{first}to+{last}" }
    "{shared}(lines{overlap.earlier + 1}and{overlap.later + 1})"
  })
}
