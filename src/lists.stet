// Reads a slash list, such as 020 555 0100/05/12.

import ./entries { Listing, Reason, Terms, find_number }
import ./numbers { Number, Range }
import ./plans { Plan }
import ./syntax

// Returns the one number that `text` names, where `previous` is the number before its slash.
fn read_ending(plan: Plan, terms: Terms, previous: Number, text: [u8]) -> Listing fails Reason {
  proved require plan.has(previous)

  ending = syntax.read_ending(text) else fail :unreadable
  before = "{previous}"
  allocation = plan.allocation_of(before) else panic("the number before a slash is in the plan")
  if ending.size > allocation.series.subscriber_digits() { fail :unreadable }

  digits = before.first_bytes(before.size - ending.size) + ending
  if plans.number_of(digits) < previous { fail :ending_below_previous }

  // The ending may lead into another series, with a length and a service of its own.
  (number, series) = find_number(plan, digits)
  if not terms.services.has(series.service) { fail :service_not_allowed(series.service) }
  Listing { range: Range { first: number, last: number }, service: series.service, extension: "" }
}
