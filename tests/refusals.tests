// Where a refusal points, and what it says.

import ../src/numbers { Offset }
import ../src/places { Place }
import ../src/requests { Problem, Refusal }
import ./helpers { explanation, only_555, ranges_of, read }
import ./wishes { Form }

test "a request has to list something" { expect read(each("", " \n,")) fails Refusal.no_entries }

test "one bad entry refuses the request, and each is pointed out" {
  expect read("555 0100\n555 0195-05, 555 0300\n  call us") fails Refusal.bad_entries([
    Problem { place: Place { line: 2, column: 1, offset: 9, size: 11 }, reason: :ends_below_start },
    Problem { place: Place { line: 3, column: 3, offset: 33, size: 7 }, reason: :unreadable },
  ])
}

const unreadable_words = "can't read this entry: put a comma between separate numbers, "
  + "a dash only in a range, and just the last digits after a slash"

test "a refusal says where each problem is, and what it is" {
  request = """
    \u{feff}555 0195-05, 020-555-0100
    555 0100-49 x1; +1 555 0100
    022 555 0100
    555 010
    0900 123 456
    0345 9999 to 020 000 0000
    """
  expect explanation(request) == """
    line 1, column 1: the range ends below its start
    line 1, column 14: {unreadable_words}
    line 2, column 1: a range can't have an extension
    line 2, column 17: the number is another country's
    line 3, column 1: no number in the plan begins this way
    line 4, column 1: expected 9 digits from the area code on, and found 8
    line 5, column 1: this transfer can't include premium-rate numbers
    line 6, column 1: the range includes +9993460000, which isn't in the same service as its start

    """
}

test "an unreadable entry is told what a comma, a dash and a slash are each for" {
  entry = each("555 0100 / 555 0200", "555 0100 & 555 0200", "555 0100 x12/13")
  expect explanation(entry) == "line 1, column 1: {unreadable_words}\n"
}

table Mark | sign: Str {
  comma    | ","
  dash     | "-"
  slash    | "/"
}

test "a customer who tries the first mark that a refusal names gets just their two numbers" (
  forms: (Form, Form),
  a: Offset,
  b: Offset,
) {
  (one, other) = (forms.0.start + a.zero_pad(3), forms.1.start + b.zero_pad(3))
  joint = each("/", " / ", " & ", " and ", " or ", "|", ": ", "\t")
  advice = explanation(one + joint + other) else panic("the entry is unreadable")
  marks = advice.words().filter_map(word => Mark.from_name(word))
  expect ranges_of(read(one + marks[0].sign + other)) == [only_555(a), only_555(b)]
}
