// Reads a slash list, such as 020 555 0100/05/12.

import ./entries { Listing, Reason, Terms, find_number, is_transferable, read_entry }
import ./holdings { Held }
import ./meaning
import ./numbers { Number, Range }
import ./plans { Plan, are_digits }
import ./syntax

// More digits after a slash may be a local number, or one with a digit dropped. As an ending,
// either could name a stranger's number.
const max_ending_digits = 4

pub spec fn is_from_terms(held: Held?, terms: Terms) -> Bool {
  if terms.holdings is some(given) {
    held is some(checked) and checked.is_from(given)
  } else {
    held is none
  }
}

// The reason is `ending_below_previous` just if the part is an ending that falls. It's `not_held`
// just if the part is otherwise good, and then has the true lowest number and count.
spec fn is_true_of_part(reason: Reason, plan: Plan, terms: Terms, parts: [[u8]], at: Int) -> Bool {
  good = meaning.good_part(plan, terms, parts, at)
  (reason is :ending_below_previous) == meaning.is_falling_part(plan, terms, parts, at)
    and if reason is :not_held(missing) {
      good is some(ends)
        and terms.holdings is some(given)
        and missing.is_true_of(given, ends.first, ends.last)
    } else {
      good is none
    }
}

pub spec fn is_true_of_first_bad_part(
  reason: Reason,
  plan: Plan,
  terms: Terms,
  list: [u8],
) -> Bool {
  parts = list.parts('/')
  any at in 0..parts.size {
    meaning.is_first_bad_part(plan, terms, parts, at)
      and is_true_of_part(reason, plan, terms, parts, at)
  }
}

spec fn is_read_from(listing: Listing, plan: Plan, terms: Terms, parts: [[u8]], at: Int) -> Bool {
  meaning.is_written_in_part(
    plan, terms, parts, at, listing.range, listing.service, listing.extension,
  ) and is_transferable(plan, terms, listing.service, listing.range)
}

// Fills `listings` with one for each part of a list, or fails with the reason of the first bad one.
// An entry with no slash is a list of one part, so the caller saves time by reusing `listings`.
pub fn read_list(plan: Plan, terms: Terms, held: Held?, text: [u8], edit listings: List<Listing>)
    fails Reason {
  proved require are_digits(terms.area_code) and is_from_terms(held, terms)

  spec parts = text.parts('/')
  claim succeeds == meaning.is_acceptable(plan, terms, text)
  claim if succeeds {
    listings.size == parts.size
      and every at, listing in listings { is_read_from(listing, plan, terms, parts, at) }
  }

  // The first part is read as it would be alone.
  claim if succeeds {
    read_entry(plan, terms, parts[0]) returns first and listings[0] == first
  }

  claim if read_entry(plan, terms, parts[0]) fails reason { fails same and same == reason }

  claim if not text.has('/') and succeeds {
    read_entry(plan, terms, text) returns only and listings == [only]
  }

  claim if succeeds {
    meaning.never_rolls_over(plan, terms, parts[0], listings[0].range)
      and meaning.keeps_unwritten_digits(parts[0], listings[0].range)
  }

  claim if meaning.has_falling_shorthand(plan, terms, parts[0]) { fails }

  // Nothing that follows an extension's mark is read as an ending.
  claim if meaning.extension_part(text).has('/') { fails }

  claim if succeeds {
    every at in 1..parts.size {
      meaning.adds_just_its_number(listings[at - 1].range.last, parts[at], listings[at].range)
    }
  }

  claim if fails reason { is_true_of_first_bad_part(reason, plan, terms, text) }
  claim never panics
  claim terminates

  proof meaning.slash_after_extension(plan, terms, text)
  listings.clear()
  for part in text.split('/') {
    invariant listings.size <= parts.size and _rest.remaining() == parts[listings.size..]
    invariant every at, listing in listings {
      is_read_from(listing, plan, terms, parts, at)
        and meaning.is_acceptable_part(plan, terms, parts, at)
    }

    invariant if listings.size > 0 {
      read_entry(plan, terms, parts[0]) returns first and listings[0] == first
    }

    invariant if listings.size > 0 {
      meaning.never_rolls_over(plan, terms, parts[0], listings[0].range)
        and meaning.keeps_unwritten_digits(parts[0], listings[0].range)
        and not meaning.has_falling_shorthand(plan, terms, parts[0])
    }

    invariant every at in 1..listings.size {
      meaning.adds_just_its_number(listings[at - 1].range.last, parts[at], listings[at].range)
    }

    spec at = listings.size
    prove at < parts.size and part == parts[at]
    prove if listings.last() is some(previous) {
      is_read_from(previous, plan, terms, parts, at - 1)
        and previous.extension.is_empty() == (meaning.extension_part(parts[0]).size == 0)
    }

    prove meaning.is_first_bad_part(plan, terms, parts, at)
      == not meaning.is_acceptable_part(plan, terms, parts, at)
    listing = read_part(plan, terms, listings.last(), part)
    prove is_read_from(listing, plan, terms, parts, at)
    lacking = held?.lacks(listing.range)
    prove (lacking is none) == meaning.is_acceptable_part(plan, terms, parts, at)
    if lacking is some(missing) { fail :not_held(missing) }
    listings.push(listing)
  }
}

fn read_part(plan: Plan, terms: Terms, previous: read Listing?, text: [u8]) -> Listing
    fails Reason {
  proved require are_digits(terms.area_code)
  proved require if previous is some(before) { plan.has(before.range.last) }

  before = previous else return read_entry(plan, terms, text)

  // The 13 of 555 0100 x12/13 may be a second extension, so it can't become part of a number.
  if not before.extension.is_empty() { fail :unreadable }
  read_ending(plan, terms, before.range.last, text)
}

// Returns the one number that `text` names, where `previous` is the number before its slash.
fn read_ending(plan: Plan, terms: Terms, previous: Number, text: [u8]) -> Listing fails Reason {
  proved require plan.has(previous)

  claim if meaning.good_ending(plan, terms, previous, text) is some(ends) {
    succeeds and ends.are_those_of(result.range, result.service) and result.extension.is_empty()
  } else {
    fails
  }

  claim if succeeds { is_transferable(plan, terms, result.service, result.range) }
  claim if succeeds { meaning.adds_just_its_number(previous, text, result.range) }
  claim (fails :ending_below_previous) == meaning.is_falling_ending(plan, previous, text)
  claim never fails :not_held(_)
  claim never panics

  proof plans.number_has_its_series(plan, previous)
  ending = syntax.read_ending_digits(text) else fail :unreadable
  before = "{previous}"
  allocation = plan.allocation_of(before) else panic("the number before a slash is in the plan")
  if ending.size > min(max_ending_digits, allocation.series.max_shorthand_digits()) {
    fail :unreadable
  }

  digits = before.first_bytes(before.size - ending.size) + ending
  if plans.number_of(digits) < previous { fail :ending_below_previous }

  // The ending may lead into another series, with a length and a service of its own.
  (number, series) = find_number(plan, digits)
  proof plans.series_offers_its_number(plan, number)
  if not terms.services.has(series.service) { fail :service_not_allowed(series.service) }
  Listing { range: Range { first: number, last: number }, service: series.service, extension: "" }
}
