// Reads all of a request's entries, or says which are wrong.

part proofs/parts

import ./digits { are_digits, is_digits }
import ./entries { Listing, Reason, Terms, is_transferable }
import ./holdings { Held }
import ./items { is_from_terms, read_item }
import ./meaning
import ./numbers { Range }
import ./patterns { Service }
import ./places { Place, find_items }
import ./plans { Plan }

// A number or a range that the request lists. An item has an entry for each of its parts, so a
// slash list has several, all with the place of the whole item.
pub data Entry {
  place: Place,
  range: Range,
  service: Service,
  // The digits of the extension that followed the number. It's empty if there was none.
  extension: Text,
}

// One part of the item at a place. An item with no slash has just the part at index 0.
pub spec data Part { place: Place, index: Int }

// Every part at each of the places, in the order written.
pub spec fn parts_at(text: [u8], places: [Place]) -> [Part] {
  place = places.last() else return []
  count = place.bytes_in(text).parts('/').size
  parts_at(text, places[..places.size - 1])
    + range_list(0, count).map(index => Part { place, index })
}

pub spec fn Part.bytes_in(self, text: [u8]) -> [u8] {
  @place.bytes_in(text).parts('/').get(@index) else []
}

// It has the part's place, and the numbers, service and extension that are written there.
spec fn Entry.is_as_written(self, plan: Plan, terms: Terms, text: [u8], part: Part) -> Bool {
  parts = part.place.bytes_in(text).parts('/')
  @place == part.place
    and meaning.is_written_in_part(plan, terms, parts, part.index, @range, @service, @extension)
}

// Nothing is skipped: each part of the items at these places has its entry, in the order written.
pub spec fn are_as_written(
  entries: [Entry],
  plan: Plan,
  terms: Terms,
  text: [u8],
  places: [Place],
) -> Bool {
  parts = parts_at(text, places)
  entries.size == parts.size
    and every at, entry in entries { entry.is_as_written(plan, terms, text, parts[at]) }
}

spec fn Entry.is_held(self, terms: Terms) -> Bool {
  if terms.holdings is some(given) {
    every number: Int {
      if @range.has(number) { holdings.holds(given, number) }
    }
  }
}

// The place of an item, and what's wrong with its first bad entry.
pub data Problem { place: Place, reason: Reason }

pub spec fn Problem.tells_of_first_bad_part(self, plan: Plan, terms: Terms, text: [u8]) -> Bool {
  items.is_true_of_first_bad_part(@reason, plan, terms, @place.bytes_in(text))
}

// Why a request was refused. None of it is transferred then. A case's position is its value in C,
// so a new one goes last.
pub type Refusal =
  // The terms' area code isn't digits that begin a number of the plan, or the plan has no trunk
  // prefix and so no local numbers.
  | bad_area_code
  | no_entries
  // There's a problem for each item that has a bad entry, in the request's order.
  | bad_entries(List<Problem>)
  // The index of the first holding that ends below its start, or has a number that isn't in the
  // plan.
  | bad_holding(Size)

// Says what's wrong, with a line for each problem. It quotes none of the request's own bytes, so
// it's safe to log.
export fn Refusal.explain(self) -> Text {
  match self {
    :bad_area_code =>
      "the area code has to be digits that begin a number, in a plan that has a trunk prefix\n"
    :no_entries => "the request lists no numbers\n"
    :bad_entries(problems) => {
      var text = ""
      for problem in problems {
        place = problem.place
        text.add("line {place.line}, column {place.column}: {problem.reason.explain()}\n")
      }

      text
    }
    :bad_holding(index) => "holding {index + 1} isn't a range of the plan's numbers\n"
  }
}

pub spec fn has_good_area_code(plan: Plan, terms: Terms) -> Bool {
  are_digits(terms.area_code)
    and (terms.area_code.size == 0
      or (plan.dialing.trunk_prefix.size > 0 and plan.has_number_under(terms.area_code)))
}

pub spec fn has_good_holdings(plan: Plan, terms: Terms) -> Bool {
  if terms.holdings is some(given) { holdings.are_good(plan, given) } else { true }
}

// Checks the registry's side of a request, and returns what the customer holds if the terms say.
pub fn check_terms(plan: Plan, terms: Terms) -> Held? fails Refusal {
  claim if not has_good_area_code(plan, terms) {
    fails :bad_area_code
  } else if has_good_holdings(plan, terms) {
    succeeds and is_from_terms(result, terms)
  } else {
    fails :bad_holding(index)
      and terms.holdings is some(given)
      and holdings.is_first_bad(plan, given, index)
  }

  if not is_usable(terms.area_code, plan) { fail :bad_area_code }
  given = try terms.holdings
  holdings.check(plan, given) catch bad { fail :bad_holding(bad.index) }
}

pub spec fn bad_places(plan: Plan, terms: Terms, text: [u8], places: [Place]) -> [Place] {
  places.filter(place => not meaning.is_acceptable(plan, terms, place.bytes_in(text)))
}

// Returns the entries of all the request's items. Its claims are steps toward the promises that
// `read_request` makes.
pub fn read_entries(plan: Plan, terms: Terms, held: Held?, text: [u8]) -> List<Entry>
    fails Refusal {
  proved require has_good_area_code(plan, terms) and is_from_terms(held, terms)

  claim if succeeds { are_as_written(result, plan, terms, text, find_items(text)) }
  claim if succeeds {
    every entry in result { is_transferable(plan, terms, entry.service, entry.range) }
  }

  claim if succeeds {
    every entry in result { entry.is_held(terms) }
  }

  // A request is refused just when something is wrong with it, and each bad item is pointed out.
  spec bad = bad_places(plan, terms, text, find_items(text))
  claim if find_items(text).size == 0 {
    fails :no_entries
  } else if bad.size == 0 {
    succeeds
  } else {
    fails :bad_entries(problems) and problems.map(problem => problem.place) == bad
  }

  claim if fails :bad_entries(problems) {
    every problem in problems { problem.tells_of_first_bad_part(plan, terms, text) }
  }

  found = find_items(text)
  if found.is_empty() { fail :no_entries }

  var accepted = List<Entry>(), problems = List<Problem>(), listings = List<Listing>()
  for at, place in found {
    invariant if problems.is_empty() { are_as_written(accepted, plan, terms, text, found[..at]) }
    invariant every entry in accepted { is_transferable(plan, terms, entry.service, entry.range) }
    invariant every entry in accepted { entry.is_held(terms) }
    invariant problems.map(problem => problem.place) == bad_places(plan, terms, text, found[..at])

    read_item(plan, terms, held, written_at(text, place), edit listings) catch reason {
      problems.push(Problem { place, reason })
      continue
    }

    add_entries(edit accepted, place, listings)
  }

  if not problems.is_empty() { fail :bad_entries(problems) }
  accepted
}

fn add_entries(edit entries: List<Entry>, place: Place, listings: [Listing]) {
  claim entries.size == (old entries).size + listings.size
    and entries[..(old entries).size] == old entries
  claim every at, listing in listings {
    entries[(old entries).size + at] == Entry {
      place,
      range: listing.range,
      service: listing.service,
      extension: listing.extension,
    }
  }

  for listing in listings {
    entries.push(Entry {
      place,
      range: listing.range,
      service: listing.service,
      extension: listing.extension,
    })
  }
}

fn written_at(text: [u8], place: Place) -> [u8] {
  require place.offset + place.size <= text.size

  text[place.offset..place.offset + place.size]
}

// Without a trunk prefix, nothing would tell a local number from a national one.
fn is_usable(area_code: Str, plan: Plan) -> Bool {
  area_code.is_empty()
    or (is_digits(area_code)
      and not plan.dialing.trunk_prefix.is_empty()
      and plan.has_any_under(area_code))
}
