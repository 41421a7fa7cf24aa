// Reads a slash list, such as 020 555 0100/05/12.

import ./entries { Listing, Reason, Terms, find_number, is_transferable, read_entry }
import ./holdings { Held }
import ./meaning
import ./numbers { Number, Range }
import ./plans { Plan, are_digits }
import ./syntax

// Fills `listings` with one for each part of a list, or fails with the reason of the first bad one.
// An entry with no slash is a list of one part, so the caller saves time by reusing `listings`.
pub fn read_list(plan: Plan, terms: Terms, held: Held?, text: [u8], edit listings: List<Listing>)
    fails Reason {
  proved require are_digits(terms.area_code)

  listings.clear()
  for part in text.split('/') {
    listing = read_part(plan, terms, listings.last(), part)
    if held?.lacks(listing.range) is some(missing) { fail :not_held(missing) }
    listings.push(listing)
  }
}

fn read_part(plan: Plan, terms: Terms, previous: read Listing?, text: [u8]) -> Listing
    fails Reason {
  before = previous else return read_entry(plan, terms, text)

  // The 13 of 555 0100 x12/13 may be a second extension, so it can't become part of a number.
  if not before.extension.is_empty() { fail :unreadable }
  read_ending(plan, terms, before.range.last, text)
}

// Returns the one number that `text` names, where `previous` is the number before its slash.
fn read_ending(plan: Plan, terms: Terms, previous: Number, text: [u8]) -> Listing fails Reason {
  proved require plan.has(previous)

  claim if meaning.good_ending(plan, terms, previous, text) is some(ends) {
    succeeds and ends.are_those_of(result.range, result.service) and result.extension.is_empty()
  } else {
    fails
  }

  claim if succeeds { is_transferable(plan, terms, result.service, result.range) }
  claim if succeeds { meaning.adds_just_its_number(previous, text, result.range) }
  claim (fails :ending_below_previous) == meaning.is_falling_ending(plan, previous, text)
  claim never fails :not_held(_)
  claim never panics

  proof plans.number_has_its_series(plan, previous)
  ending = syntax.read_ending(text) else fail :unreadable
  before = "{previous}"
  allocation = plan.allocation_of(before) else panic("the number before a slash is in the plan")
  if ending.size > allocation.series.subscriber_digits() { fail :unreadable }

  digits = before.first_bytes(before.size - ending.size) + ending
  if plans.number_of(digits) < previous { fail :ending_below_previous }

  // The ending may lead into another series, with a length and a service of its own.
  (number, series) = find_number(plan, digits)
  proof plans.series_offers_its_number(plan, number)
  if not terms.services.has(series.service) { fail :service_not_allowed(series.service) }
  Listing { range: Range { first: number, last: number }, service: series.service, extension: "" }
}
