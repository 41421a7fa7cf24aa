// Reads one item of a request. Its slashes cut it into parts, so 020 555 0100/05/12 has three, and
// an item with no slash has one. Each part is read as an entry.

import ./digits { are_digits }
import ./entries { Listing, Reason, Terms, is_transferable, read_entry, read_first_part }
import ./holdings { Held }
import ./meaning
import ./plans { Plan }

pub spec fn is_from_terms(held: Held?, terms: Terms) -> Bool {
  if terms.holdings is some(given) {
    held is some(checked) and checked.is_from(given)
  } else {
    held is none
  }
}

// The reason is `ending_below_previous` just if the part is an ending that falls. It's `not_held`
// just if the part is otherwise good, and then has the true lowest number and count.
spec fn is_true_of_part(reason: Reason, plan: Plan, terms: Terms, parts: [[u8]], at: Int) -> Bool {
  good = meaning.good_part(plan, terms, parts, at)
  (reason is :ending_below_previous) == meaning.is_falling_part(plan, terms, parts, at)
    and if reason is :not_held(missing) {
      good is some(ends)
        and terms.holdings is some(given)
        and missing.is_true_of(given, ends.first, ends.last)
    } else {
      good is none
    }
}

pub spec fn is_true_of_first_bad_part(
  reason: Reason,
  plan: Plan,
  terms: Terms,
  item: [u8],
) -> Bool {
  parts = item.parts('/')
  any at in 0..parts.size {
    meaning.is_first_bad_part(plan, terms, parts, at)
      and is_true_of_part(reason, plan, terms, parts, at)
  }
}

spec fn is_as_written(listing: Listing, plan: Plan, terms: Terms, parts: [[u8]], at: Int) -> Bool {
  meaning.is_written_in_part(
    plan, terms, parts, at, listing.range, listing.service, listing.extension,
  )
}

// Fills `listings` with one for each part of an item, or fails with the reason of the first bad
// one. Most items have one part, so the caller saves time by reusing `listings`.
pub fn read_item(plan: Plan, terms: Terms, held: Held?, text: [u8], edit listings: List<Listing>)
    fails Reason {
  proved require are_digits(terms.area_code) and is_from_terms(held, terms)

  spec parts = text.parts('/')
  claim succeeds == meaning.is_acceptable(plan, terms, text)
  claim if succeeds {
    listings.size == parts.size
      and every at, listing in listings { is_as_written(listing, plan, terms, parts, at) }
  }

  claim if succeeds {
    every listing in listings { is_transferable(plan, terms, listing.service, listing.range) }
  }

  claim if fails reason { is_true_of_first_bad_part(reason, plan, terms, text) }

  // The first part is read as it would be alone, so the rules on endings never affect an item with
  // no slash.
  claim if succeeds {
    read_first_part(plan, terms, parts[0]) returns first and listings[0] == first
  }

  claim if read_first_part(plan, terms, parts[0]) fails reason { fails same and same == reason }

  claim if not text.has('/') and succeeds {
    read_first_part(plan, terms, text) returns only and listings == [only]
  }

  claim never panics
  claim terminates

  listings.clear()
  for part in text.split('/') {
    invariant listings.size <= parts.size and _rest.remaining() == parts[listings.size..]
    invariant every at, listing in listings {
      is_as_written(listing, plan, terms, parts, at)
        and meaning.is_acceptable_part(plan, terms, parts, at)
    }

    invariant every listing in listings {
      is_transferable(plan, terms, listing.service, listing.range)
    }

    invariant if listings.size > 0 {
      read_first_part(plan, terms, parts[0]) returns first and listings[0] == first
    }

    spec at = listings.size
    prove at < parts.size and part == parts[at]
    prove if listings.last() is some(previous) {
      is_as_written(previous, plan, terms, parts, at - 1)
        and previous.extension.is_empty() == (meaning.extension_text(parts[0]).size == 0)
    }

    prove meaning.is_first_bad_part(plan, terms, parts, at)
      == not meaning.is_acceptable_part(plan, terms, parts, at)
    listing = read_entry(plan, terms, listings.last(), part)
    prove is_as_written(listing, plan, terms, parts, at)
    lacking = held?.lacks(listing.range)
    prove (lacking is none) == meaning.is_acceptable_part(plan, terms, parts, at)
    if lacking is some(missing) { fail :not_held(missing) }
    listings.push(listing)
  }
}
