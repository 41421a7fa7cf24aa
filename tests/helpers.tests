// What the tests of whole requests share. They use the sample plan and area code 20 by default.

import ../phonelist { Transfer, read_request }
import ../src/blocks { Block }
import ../src/entries { Terms, sample_terms }
import ../src/holdings { Holding, Remainder, holding }
import ../src/numbers { Range, range }
import ../src/plans { Plan, sample_plan }

pub fn read(text: Str, terms: Terms = sample_terms(), plan: Plan = sample_plan()) -> Transfer {
  read_request(plan, terms, text)
}

// The words of the refusal, or none if the request is accepted.
pub fn explanation(text: Str, terms: Terms = sample_terms(), plan: Plan = sample_plan()) -> Text? {
  _ = read(text, terms, plan) catch refusal { return refusal.explain() }
  none
}

pub fn remainder_of(given: [Holding], text: Str) -> Remainder {
  read(text, with_holdings(given)).remainder else panic("the holdings were given")
}

pub fn in_area(area_code: Str) -> Terms { Terms { ..sample_terms(), area_code } }

pub fn with_holdings(given: [Holding]) -> Terms { Terms { ..sample_terms(), holdings: given } }

pub fn ranges_of(transfer: Transfer) -> List<Range> { transfer.entries.map(entry => entry.range) }

pub fn block(prefix: Int, free_digits: Int) -> Block { Block { prefix, free_digits } }

// The blocks of one size, with each prefix from `first` to `last`.
pub fn block_run(first: Int, last: Int, free_digits: Int) -> List<Block> {
  List.filled_by(last - first + 1, at => block(first + at, free_digits))
}

pub const first_555 = 999_20_555_0000

pub fn only_555(offset: Int) -> Range { range(first_555 + offset, first_555 + offset) }

// A holding among the numbers that begin with 020 555.
pub fn in_555(first: Int, last: Int) -> Holding { holding(first_555 + first, first_555 + last) }

pub const the_hundred = in_555(100, 199)

pub fn holdings_of(ranges: [Range]) -> List<Holding> {
  ranges.map(held => holding(held.first, held.last))
}

pub const sample_request = """
  020 555 0150-99, 555 0100-49
  +999 (0)20 555 0120 ext. 7
  0800 123 456; 00999 71 000 0009 \u{2013} 071 000 0019
  """
