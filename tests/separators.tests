// Line ends, other separators, and the characters that a word processor puts in.

import ../phonelist { Transfer }
import ../src/numbers { range }
import ../src/places { Place }
import ../src/requests { Problem, Refusal }
import ./helpers { read }
import ./wishes { Wish }

test "an extension that's set apart isn't taken for a number" {
  expect read(each("555 0100;ext=12", "555 0100, x12", "555 0100,12")) fails Refusal.bad_entries(_)
}

test "a no-break space isn't an entry" {
  request = each("555 0100\n\u{a0}\n555 0101", "555 0100,\u{a0}\r\n555 0101")
  expect read(request).ranges == [range(999_20_555_0100, 999_20_555_0101)]
  expect read("\u{a0}") fails Refusal.no_entries
}

fn lines_and_columns(transfer: Transfer) -> List<(Size, Size)> {
  transfer.entries.map(entry => (entry.place.line, entry.place.column))
}

test "a carriage return ends a line, and with a line feed it's still one line end" {
  transfer = read("555 0100\r555 0101\r\n\r555 0101\r")
  expect transfer.ranges == [range(999_20_555_0100, 999_20_555_0101)]
  expect lines_and_columns(transfer) == [(1, 1), (2, 1), (4, 1)]
  expect transfer.text.ends_with("Listed more than once:\n  +999 20 555 0101 (lines 2 and 4)\n")
}

const form_feed = "\u{c}"

test "a form feed ends an item, and doesn't begin a line" {
  transfer = read("555 0100\n{form_feed}\n555 0101{form_feed}555 0102\n{form_feed}")
  expect transfer.ranges == [range(999_20_555_0100, 999_20_555_0102)]
  expect lines_and_columns(transfer) == [(1, 1), (3, 1), (3, 10)]
  expect read("{form_feed}\r") fails Refusal.no_entries
}

test "a range doesn't go on past a line end or a page break" {
  gap = each("\n", "\r", "\r\n", form_feed)
  expect read("555 0100-{gap}555 0199") fails Refusal.bad_entries([
    Problem { place: Place { line: 1, column: 1, .. }, reason: :unreadable },
  ])
}

table Piece | typed: Str  | pasted: Str {
  number    | "555 0100"  | "555\u{a0}0100"
  range     | "5550100-9" | "5550100\u{2013}9"
  end       | "- 49"      | "\u{2014}\u{a0}49"
  word      | "to 49"     | "TO 49"
  extension | "ext. 1"    | "Ext.\u{a0}1"
  ending    | "/ 50"      | "/\u{a0}50"
  space     | " "         | "\u{a0}"
  blanks    | "\t  "      | "\t\u{a0} "
  comma     | ","         | ","
  line_end  | "\n"        | "\r\n"
}

// The answer without its columns, which count bytes.
fn answer_to(text: Str) -> Text {
  transfer = read(text) catch refusal {
    :bad_entries(problems) = refusal else return refusal.explain()
    return problems.map(problem => "{problem.place.line}: {problem.reason.explain()}").join("\n")
  }

  transfer.text
}

test "a word processor's characters don't change the answer, wherever they are" (
  pieces: List<Piece>,
) {
  // Few long lists are accepted, so each of their beginnings is tried too.
  var typed = "", pasted = ""
  for piece in pieces {
    typed.add(piece.typed)
    pasted.add(piece.pasted)
    expect answer_to(pasted) == answer_to(typed)
  }
}

// The answer with its lines and columns, but without its offsets.
fn placed_answer_to(text: Str) -> Text {
  transfer = read(text) catch refusal { return refusal.explain() }
  "{lines_and_columns(transfer)}\n{transfer.text}"
}

type FewWishes = List<Wish> where it.size <= 16
type FewPieces = List<Piece> where it.size <= 32

test "every kind of line end gives the same answer, and so does a page break for a comma" (
  wishes: FewWishes,
  pieces: FewPieces,
) {
  line_end = each("\n", "\r", "\r\n")
  comma = each(",", form_feed)

  // The good lines come first, so that some long requests are accepted.
  var request = ""
  for more in wishes.map(wish => "{wish.text()}\n") + pieces.map(piece => "{piece.typed}") {
    request.add(more)
    converted = request.replace("\n", line_end).replace(",", comma)
    expect placed_answer_to(converted) == placed_answer_to(request)
  }
}
