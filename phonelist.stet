// Reads the numbers in a transfer request, and writes them back as exact prefix blocks.

// A panic would end the daemon's call, so no index or sum may fail on any input.
must only panic explicitly

import ./src/blocks { Block }
import ./src/counts { count_between }
import ./src/entries { Terms }
import ./src/holdings { Remainder }
import ./src/meaning
import ./src/numbers { NumberSet, Range }
import ./src/overlaps { Overlap }
import ./src/places { find_items }
import ./src/plans { Plan }
import ./src/report
import ./src/requests { Entry, Refusal }

// A request that was accepted.
pub data Transfer {
  // What was listed, in the request's order, with an entry for each part of a slash list.
  entries: List<Entry>,
  // The requested numbers, lowest first, as ranges that neither overlap nor touch.
  ranges: List<Range>,
  // The fewest prefixes that cover exactly those numbers, in the same order.
  blocks: List<Block>,
  // The numbers that were listed more than once. The indexes are those of `entries`.
  overlaps: List<Overlap>,
  // What's left behind. It's none just if the terms have no list of holdings.
  remainder: Remainder?,
  // All of that for a person to read, with the ranges listed by service.
  text: Text,
}

spec fn Transfer.lists(self, number: Int) -> Bool {
  any entry in @entries { entry.range.has(number) }
}

// Reads a request. Its text may be any bytes, and nothing in the result points into it.
export fn read_request(plan: Plan, terms: Terms, text: [u8]) -> Transfer fails Refusal {
  // These claims are the library's promises. What's in a `by` block is only a step in a proof.
  claim never panics
  claim terminates

  // The ranges and the blocks have just the numbers that were listed, each of them once.
  claim if succeeds {
    every number: Int {
      numbers.any_has(result.ranges, number) == result.lists(number)
        and blocks.covers(result.blocks, number) == result.lists(number)
    }
  }

  claim if succeeds {
    numbers.are_apart(result.ranges) and blocks.are_ascending(result.blocks)
  }

  // Each part of each item has its entry, with the numbers that are written there. An extension is
  // kept apart from them.
  claim if succeeds {
    requests.are_as_written(result.entries, plan, terms, text, find_items(text))
  }

  // A shorthand range never rolls over. If it ends below its start, the request is refused.
  spec parts = requests.parts_at(text, find_items(text))
  claim if succeeds {
    every at, entry in result.entries {
      if parts[at].index == 0 {
        meaning.never_rolls_over(plan, terms, parts[at].bytes_in(text), entry.range)
      }
    }
  } by {
    meaning.range_never_rolls_over(plan, terms, parts[at].bytes_in(text), entry.range)
  }

  claim every place in find_items(text) {
    if meaning.has_falling_shorthand(plan, terms, place.bytes_in(text).parts('/')[0]) { fails }
  } by {
    meaning.falling_shorthand_is_refused(plan, terms, place.bytes_in(text))
  }

  // No end, shorthand or not, changes a digit that it doesn't write.
  claim if succeeds {
    every at, entry in result.entries {
      if parts[at].index == 0 {
        meaning.keeps_unwritten_digits(parts[at].bytes_in(text), entry.range)
      }
    }
  } by {
    meaning.range_keeps_unwritten_digits(plan, terms, parts[at].bytes_in(text), entry.range)
  }

  // An ending adds just the one number that it names, and changes four digits at most.
  claim if succeeds {
    every at, entry in result.entries {
      if parts[at].index != 0 {
        at > 0
          and meaning.adds_just_its_number(
            result.entries[at - 1].range.last,
            parts[at].bytes_in(text),
            entry.range,
          )
      }
    }
  } by {
    requests.ending_follows_its_part(text, find_items(text), at)
    previous = result.entries[at - 1].range.last
    meaning.ending_adds_its_number(plan, terms, previous, parts[at].bytes_in(text), entry.range)
  }

  // Nothing that follows an extension's mark is read as an ending.
  claim every place in find_items(text) {
    if meaning.extension_text(place.bytes_in(text)).has('/') { fails }
  } by {
    meaning.slash_after_extension_is_refused(plan, terms, place.bytes_in(text))
  }

  // A request is accepted just if all of it is good.
  claim succeeds
    == (requests.has_good_area_code(plan, terms)
      and requests.has_good_holdings(plan, terms)
      and find_items(text).size > 0
      and every place in find_items(text) {
        meaning.is_acceptable(plan, terms, place.bytes_in(text))
      })

  claim if fails :bad_entries(problems) {
    problems.map(problem => problem.place)
      == requests.bad_places(plan, terms, text, find_items(text))
  }

  claim if fails :bad_entries(problems) {
    every problem in problems { problem.tells_of_first_bad_part(plan, terms, text) }
  }

  claim (fails :bad_area_code) == not requests.has_good_area_code(plan, terms)

  // The customer's entries are never blamed for an area code that begins no number.
  claim if terms.area_code.size > 0 and not plan.has_number_under(terms.area_code) {
    fails :bad_area_code
  }

  // Only a bad area code comes before a bad holding, and the first one is pointed out.
  claim (fails :bad_holding(_))
    == (requests.has_good_area_code(plan, terms) and not requests.has_good_holdings(plan, terms))

  claim if fails :bad_holding(index) {
    terms.holdings is some(given) and holdings.is_first_bad(plan, given, index)
  }

  // No fewer blocks would do.
  claim if succeeds {
    every others: List<Block> {
      if every number: Int { blocks.covers(others, number) == result.lists(number) } {
        result.blocks.size <= others.size
      }
    }
  }

  // No block hands over a number that isn't in the plan, or whose service may not be transferred.
  claim if succeeds {
    every number: Int {
      if blocks.covers(result.blocks, number) {
        any service in terms.services { plan.offers(service, number) }
      }
    }
  }

  // The overlaps have just the numbers that were listed more than once.
  claim if succeeds {
    overlaps.reports_all(result.overlaps, result.entries.map(entry => entry.range))
      and every overlap in result.overlaps {
        overlap.is_real(result.entries.map(entry => entry.range))
      }
  }

  // No number is transferred that the customer doesn't hold.
  claim if succeeds and terms.holdings is some(given) {
    every number: Int {
      if blocks.covers(result.blocks, number) { holdings.holds(given, number) }
    }
  }

  // Each held number is transferred or left behind, never both, and no other number is either.
  claim if succeeds and terms.holdings is some(given) {
    result.remainder is some(left) and every number: Int {
      Int(blocks.covers(result.blocks, number)) + Int(blocks.covers(left.blocks, number))
        == Int(holdings.holds(given, number))
    }
  }

  claim if succeeds and terms.holdings is none { result.remainder is none }

  // The ranges and the blocks left behind have the same numbers, and no fewer blocks would do.
  claim if succeeds and result.remainder is some(left) { left.is_exact_and_fewest() }

  // Each holding's count is how many of its numbers are transferred.
  claim if succeeds and terms.holdings is some(given) {
    result.remainder is some(left)
      and left.transferred_counts.size == given.size
      and every at, holding in given {
        left.transferred_counts[at] == count_between(result.ranges, holding.first, holding.last + 1)
      }
  }

  held = requests.check_terms(plan, terms)
  listed = requests.read_entries(plan, terms, held, text)
  ranges = listed.map(entry => entry.range)
  set = NumberSet.of(ranges)
  cover = blocks.cover(set)
  repeats = overlaps.find_overlaps(ranges)
  remainder = held?.remainder_after(set)
  Transfer {
    entries: listed,
    ranges: set.ranges,
    blocks: cover,
    overlaps: repeats,
    remainder,
    text: report.write(plan, listed, cover, repeats, remainder),
  }
}
