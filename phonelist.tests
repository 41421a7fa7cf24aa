import ./src/numbers { Offset, is_in_any, range }
import ./src/patterns { Service, series }
import ./src/places { Place }
import ./src/plans { dialing }
import ./src/requests { Problem }
import ./tests/helpers {
  block, block_run, explanation, first_555, in_area, only_555, ranges_of, read, sample_request,
}
import ./tests/wishes { Form, Wish, Wishes }

test "a request becomes ranges, blocks and overlaps" {
  transfer = read(sample_request)
  expect transfer.entries.map(entry => entry.extension) == ["", "", "7", "", ""]
  expect transfer.entries.map(entry => entry.service)
    == [:geographic, :geographic, :geographic, :toll_free, :mobile]
  expect transfer.ranges == [
    range(999_20_555_0100, 999_20_555_0199),
    range(999_71_000_0009, 999_71_000_0019),
    range(999_800_123_456, 999_800_123_456),
  ]
  expect transfer.blocks == [
    Block { prefix: 999_20_555_01, free_digits: 2 },
    Block { prefix: 999_71_000_0009, free_digits: 0 },
    Block { prefix: 999_71_000_001, free_digits: 1 },
    Block { prefix: 999_800_123_456, free_digits: 0 },
  ]
  expect transfer.overlaps
    == [Overlap { earlier: 1, later: 2, range: range(999_20_555_0120, 999_20_555_0120) }]
}

test "the text has the ranges by service, the blocks, the overlaps and the extensions" {
  expect read(sample_request).text == """
    100 geographic numbers:
      +999 20 555 0100 to +999 20 555 0199
    11 mobile numbers:
      +999 71 000 0009 to +999 71 000 0019
    1 toll-free number:
      +999 800 123 456
    4 prefix blocks:
      +999 20 555 01xx
      +999 71 000 0009
      +999 71 000 001x
      +999 800 123 456
    Listed more than once:
      +999 20 555 0120 (lines 1 and 2)
    Listed with an extension, and transferred whole:
      +999 20 555 0120 ext. 7 (line 2)

    """
}

test "an overlap within one line names it once" {
  expect read("555 0100, 555 0100").text.ends_with("once:\n  +999 20 555 0100 (line 1)\n")
}

test "a number matches one prefix if it was wished for, and otherwise none" (wishes: Wishes) {
  transfer = read(wishes.map(wish => wish.text()).join("\n"))
  prefixes = Set.of(transfer.blocks.map(block => Int(block.prefix)))
  wished = wishes.map(wish => wish.range())
  for number in first_555 - 1..=first_555 + 1000 {
    matches = List.filled_by(12, dropped => number / 10.pow(dropped)).count(p => prefixes.has(p))
    expect matches == if is_in_any(wished, number) { 1 } else { 0 }
  }
}

test "the ranges in the text read back the same" (wishes: Wishes) {
  transfer = read(wishes.map(wish => wish.text()).join(", "))
  (heading_and_ranges, _) = transfer.text.cut_text("prefix block")
  lines = heading_and_ranges.lines().filter(line => line.starts_with("  "))
  expect read(lines.join("\n")).ranges == transfer.ranges
}

// The indented lines under the heading that ends in `heading`, without their spaces.
fn listed_under(text: Str, heading: Str) -> List<Text> {
  var lines = List<Text>(), is_under = false
  for line in text.lines() {
    if not line.starts_with("  ") {
      is_under = line.ends_with(heading)
    } else if is_under {
      lines.push(line.replace(" ", ""))
    }
  }

  lines
}

test "the text counts the numbers, and has every block and overlap" (wishes: Wishes) {
  transfer = read(wishes.map(wish => wish.text()).join("\n"))
  count = transfer.ranges.sum(listed => listed.last - listed.first + 1)
  expect transfer.text.starts_with("{count.with_commas()} geographic number")
  expect transfer.text.contains("\n{transfer.blocks.size.with_commas()} prefix block")

  heading = if transfer.blocks.size == 1 { "prefix block:" } else { "prefix blocks:" }
  expect listed_under(transfer.text, heading)
    == transfer.blocks.map(block => "+{block.prefix}" + "x".repeat(block.free_digits))
  expect listed_under(transfer.text, "more than once:") == transfer.overlaps.map(overlap => {
    (first, last) = (overlap.range.first, overlap.range.last)
    shared = if first == last { "+{first}" } else { "+{first}to+{last}" }
    "{shared}(lines{overlap.earlier + 1}and{overlap.later + 1})"
  })
}

test "the text lists every service under its own name, and each extension" {
  plan = Plan.new(
    dialing("9", "0", "00"),
    Service.all.map(service => series("{Int(service) + 1}x", service)),
  )
  terms = Terms { area_code: "", services: copy Service.all }
  expect read("070 x1, 060, 050, 040\n030, 020 #02, 019, 010", terms, plan).text == """
    2 geographic numbers:
      +9 10
      +9 19
    1 mobile number:
      +9 20
    1 nomadic number:
      +9 30
    1 toll-free number:
      +9 40
    1 shared-cost number:
      +9 50
    1 premium-rate number:
      +9 60
    1 special number:
      +9 70
    8 prefix blocks:
      +9 10
      +9 19
      +9 20
      +9 30
      +9 40
      +9 50
      +9 60
      +9 70
    Listed with an extension, and transferred whole:
      +9 70 ext. 1 (line 1)
      +9 20 ext. 02 (line 2)

    """
}

test "one bad entry refuses the request, and each is pointed out" {
  expect read("555 0100\n555 0195-05, 555 0300\n  call us") fails Refusal.bad_entries([
    Problem { place: Place { line: 2, column: 1, offset: 9, size: 11 }, reason: :ends_below_start },
    Problem { place: Place { line: 3, column: 3, offset: 33, size: 7 }, reason: :unreadable },
  ])
}

test "a refusal says where each problem is, and what it is" {
  request = """
    \u{feff}555 0195-05, 020-555-0100
    555 0100-49 x1; +1 555 0100
    022 555 0100
    555 010
    0900 123 456
    0345 9999 to 020 000 0000
    """
  expect explanation(request) == """
    line 1, column 1: the range ends below its start
    line 1, column 14: {unreadable_words}
    line 2, column 1: a range can't have an extension
    line 2, column 17: the number is another country's
    line 3, column 1: no number in the plan begins this way
    line 4, column 1: expected 9 digits from the area code on, and found 8
    line 5, column 1: this transfer can't include premium-rate numbers
    line 6, column 1: the range includes +9993460000, which isn't in the same service as its start

    """
}

const unreadable_words = "can't read this entry: put a comma between separate numbers, "
  + "a dash only in a range, and just the last digits after a slash"

test "an unreadable entry is told what a comma, a dash and a slash are each for" {
  entry = each("555 0100 / 555 0200", "555 0100 & 555 0200", "555 0100 x12/13")
  expect explanation(entry) == "line 1, column 1: {unreadable_words}\n"
}

table Mark | sign: Str {
  comma    | ","
  dash     | "-"
  slash    | "/"
}

test "a customer who tries the first mark that a refusal names gets just their two numbers" (
  forms: (Form, Form),
  a: Offset,
  b: Offset,
) {
  (one, other) = (forms.0.start + a.zero_pad(3), forms.1.start + b.zero_pad(3))
  joint = each("/", " / ", " & ", " and ", " or ", "|", ": ", "\t")
  advice = explanation(one + joint + other) else panic("the entry is unreadable")
  marks = advice.words().filter_map(word => Mark.from_name(word))
  expect ranges_of(read(one + marks[0].sign + other)) == [only_555(a), only_555(b)]
}

test "a slip in a range's end is refused" {
  entry = each(
    "020 555 0100 to 555 014",
    "020 520 0100 to 52 0149",
    "020 555 0100-49 12",
    "020 345 0100 - 345 014",
  )
  expect explanation(entry) == "line 1, column 1: the range's end isn't grouped like its start\n"
}

test "each slip in a range's end is pointed out" {
  expect explanation("555 0200\n020 555 0100-49.12, 0800 000 100 - 0800 00") == """
    line 2, column 1: the range's end isn't grouped like its start
    line 2, column 21: the range's end isn't grouped like its start

    """
}

test "an end may be grouped like its start or the plan, and a whole number in any way" {
  entry = each(
    "+999205550100 to 555 0149",
    "(020) 555.0100 - (555) 0149",
    "020 555 01 00 - 01 49",
    "020 555 0100 to 0205 550 149",
  )
  expect read(entry).ranges == [range(999_20_555_0100, 999_20_555_0149)]
}

test "an end with no area code doesn't take a range into the customer's area" {
  (pattern, entry) = each(
    ("209xxxxxx", "020 999 0100 to 999 0149"),
    ("209xxxxxx", "020 999 0195-9990105"),
    ("209 xx xxxx", "0209 55 0100 to 555 0149"),
  )
  plan = Plan.new(dialing("999", "0", "00"), [series(pattern), series("21 xxx xxxx")])
  expect read(entry, in_area("21"), plan) fails Refusal.bad_entries([
    Problem { reason: :needs_area_code, .. },
  ])
}

test "a range that starts in the customer's area may end in a local number" {
  plan = Plan.new(dialing("999", "0", "00"), [series("208xxxxxx"), series("209xxxxxx")])
  entry = each("899 9990", "020 899 9990", "+999 20 899 9990") + " to 900 0009"
  expect read(entry, plan: plan).ranges == [range(999_20_899_9990, 999_20_900_0009)]
}

test "a request has to list something" { expect read(each("", " \n,")) fails Refusal.no_entries }

test "a no-break space isn't an entry" {
  request = each("555 0100\n\u{a0}\n555 0101", "555 0100,\u{a0}\r\n555 0101")
  expect read(request).ranges == [range(999_20_555_0100, 999_20_555_0101)]
  expect read("\u{a0}") fails Refusal.no_entries
}

fn lines_and_columns(transfer: Transfer) -> List<(Size, Size)> {
  transfer.entries.map(entry => (entry.place.line, entry.place.column))
}

test "a carriage return ends a line, and with a line feed it's still one line end" {
  transfer = read("555 0100\r555 0101\r\n\r555 0101\r")
  expect transfer.ranges == [range(999_20_555_0100, 999_20_555_0101)]
  expect lines_and_columns(transfer) == [(1, 1), (2, 1), (4, 1)]
  expect transfer.text.ends_with("Listed more than once:\n  +999 20 555 0101 (lines 2 and 4)\n")
}

const form_feed = "\u{c}"

test "a form feed ends an entry, and doesn't begin a line" {
  transfer = read("555 0100\n{form_feed}\n555 0101{form_feed}555 0102\n{form_feed}")
  expect transfer.ranges == [range(999_20_555_0100, 999_20_555_0102)]
  expect lines_and_columns(transfer) == [(1, 1), (3, 1), (3, 10)]
  expect read("{form_feed}\r") fails Refusal.no_entries
}

test "a range doesn't go on past a line end or a page break" {
  gap = each("\n", "\r", "\r\n", form_feed)
  expect read("555 0100-{gap}555 0199") fails Refusal.bad_entries([
    Problem { place: Place { line: 1, column: 1, .. }, reason: :unreadable },
  ])
}

table Piece | typed: Str  | pasted: Str {
  number    | "555 0100"  | "555\u{a0}0100"
  range     | "5550100-9" | "5550100\u{2013}9"
  end       | "- 49"      | "\u{2014}\u{a0}49"
  word      | "to 49"     | "TO 49"
  extension | "ext. 1"    | "Ext.\u{a0}1"
  ending    | "/ 50"      | "/\u{a0}50"
  space     | " "         | "\u{a0}"
  blanks    | "\t  "      | "\t\u{a0} "
  comma     | ","         | ","
  line_end  | "\n"        | "\r\n"
}

// The answer without its columns, which count bytes.
fn answer_to(text: Str) -> Text {
  transfer = read(text) catch refusal {
    :bad_entries(problems) = refusal else return refusal.explain()
    return problems.map(problem => "{problem.place.line}: {problem.reason.explain()}").join("\n")
  }

  transfer.text
}

test "a word processor's characters don't change the answer, wherever they are" (
  pieces: List<Piece>,
) {
  // Few long lists are accepted, so each of their beginnings is tried too.
  var typed = "", pasted = ""
  for piece in pieces {
    typed.add(piece.typed)
    pasted.add(piece.pasted)
    expect answer_to(pasted) == answer_to(typed)
  }
}

// The answer with its lines and columns, but without its offsets.
fn placed_answer_to(text: Str) -> Text {
  transfer = read(text) catch refusal { return refusal.explain() }
  "{lines_and_columns(transfer)}\n{transfer.text}"
}

type FewWishes = List<Wish> where it.size <= 16
type FewPieces = List<Piece> where it.size <= 32

test "every kind of line end gives the same answer, and so does a page break for a comma" (
  wishes: FewWishes,
  pieces: FewPieces,
) {
  line_end = each("\n", "\r", "\r\n")
  comma = each(",", form_feed)

  // The good lines come first, so that some long requests are accepted.
  var request = ""
  for more in wishes.map(wish => "{wish.text()}\n") + pieces.map(piece => "{piece.typed}") {
    request.add(more)
    converted = request.replace("\n", line_end).replace(",", comma)
    expect placed_answer_to(converted) == placed_answer_to(request)
  }
}

test "an extension that's set apart isn't taken for a number" {
  expect read(each("555 0100;ext=12", "555 0100, x12", "555 0100,12")) fails Refusal.bad_entries(_)
}

test "an area code is digits, in a plan that has local numbers" {
  expect read("555 0100", in_area("2o")) fails Refusal.bad_area_code
  closed = Plan.new(dialing("9", "", ""), [series("20 xxx")])
  expect read("20 123", plan: closed) fails Refusal.bad_area_code
}

test "an area code that begins no number is bad, whatever the request says" {
  area_code = each("020", "29", "2o", "34512345", "20" + "0".repeat(30))
  request = each("555 0100", "020 555 0100", "call us", "")
  expect read(request, in_area(area_code)) fails Refusal.bad_area_code
}

test "an area code may begin a number of any service, or be empty" {
  expect read("234 5678", in_area("71")).ranges == [range(999_71_234_5678, 999_71_234_5678)]
  expect read("020 555 0100", in_area(each("900", "", "3", "3451234"))).ranges == [only_555(100)]
}

test "an area code may begin with the trunk prefix, if a number does" {
  plan = Plan.new(dialing("7", "8", "810"), [series("812 xxx xxxx")])
  expect read("555 0100", in_area("812"), plan).ranges == [range(7_812_555_0100, 7_812_555_0100)]
}

test "a block may span two services, if both were listed" {
  plan = Plan.new(
    dialing("9", "0", "00"),
    List.filled_by(10, digit => {
      series("5{digit}xx", if digit < 5 { :geographic } else { :mobile })
    }),
  )
  transfer = read("05000-05499, 05500-05999", in_area(""), plan)
  expect transfer.blocks == [Block { prefix: 95, free_digits: 3 }]
}

test "a range that's cut short can grow" {
  transfer = read("020 555 0100 to 555")
  expect transfer.ranges == [range(999_20_555_0100, 999_20_555_0555)]
  expect transfer.text.starts_with("456 geographic numbers:\n")
  expect transfer.blocks.size == 15
}

test "any digits of the right count are a local number" {
  expect read("8.01.2027\n345 1234").ranges
    == [range(999_20_345_1234, 999_20_345_1234), range(999_20_801_2027, 999_20_801_2027)]
}

test "a pattern with no spaces lets a slip reach other areas" {
  slip = "020 555 0100-55500149"
  grouped = Plan.new(dialing("999", "0", "00"), [series("2x xxx xxxx")])
  expect explanation(slip, plan: grouped)
    == "line 1, column 1: expected 9 digits from the area code on, and found 10\n"

  ungrouped = Plan.new(dialing("999", "0", "00"), [series("2xxxxxxxx")])
  transfer = read(slip, plan: ungrouped)
  expect transfer.ranges == [range(999_20_555_0100, 999_25_550_0149)]
  expect transfer.text.starts_with("49,950,050 geographic numbers:\n")
}

test "numbers of different lengths never share a block" {
  shorter = List.filled_by(9, digit => series("34{digit} xxxx"))
  plan = Plan.new(dialing("999", "0", "00"), shorter + [series("349 xxxxx")])
  transfer = read("0340 0000 to 0348 9999, 0349 00000-99999", in_area(""), plan)
  expect transfer.text.starts_with("190,000 geographic numbers:\n")
  expect transfer.blocks == block_run(999_340, 999_348, 4) + [block(999_349, 5)]
}

test "a shorter number comes first" {
  expect read("020 555 0100, 0345 1200").text == """
    2 geographic numbers:
      +999 345 1200
      +999 20 555 0100
    2 prefix blocks:
      +999 345 1200
      +999 20 555 0100

    """
}

test "a range may have an extension only if it ends at its start" {
  transfer = read("555 0100-00 x12")
  expect transfer.ranges == [only_555(100)]
  expect transfer.entries.map(entry => entry.extension) == ["12"]
  expect explanation("0900 123 400-49 x1") == "line 1, column 1: a range can't have an extension\n"
  expect explanation("555 0195-05 x1") == "line 1, column 1: the range ends below its start\n"
}
