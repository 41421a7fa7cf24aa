// Reads all of a request's entries, or says which are wrong.

import ./entries { Listing, Reason, Terms, is_transferable, read_entry }
import ./holdings { Held }
import ./lists { is_from_terms, read_list }
import ./meaning
import ./numbers { Range }
import ./places { Place, find_entries }
import ./plans { Plan, Service }
import ./syntax

// A number or a range, as the request lists it. Each part of a slash list is an entry of its own,
// with the place of the whole list.
pub data Entry {
  place: Place,
  range: Range,
  service: Service,
  // The digits of the extension that followed the number. It's empty if there was none.
  extension: Text,
}

// Its numbers, service and extension are those that are written at its place.
pub spec fn Entry.is_as_written(self, plan: Plan, terms: Terms, text: [u8]) -> Bool {
  written = @place.bytes_in(text)
  meaning.asks_for(plan, terms, written, @range, @service)
    and @extension == syntax.digits_in(meaning.extension_part(written))
}

pub data Problem { place: Place, reason: Reason }

// Its reason is `not_held` just if its entry is otherwise good, and then has the true lowest number
// and count.
pub spec fn Problem.tells_what_is_not_held(self, plan: Plan, terms: Terms, text: [u8]) -> Bool {
  written = @place.bytes_in(text)
  :not_held(missing) = @reason else return not meaning.is_good_entry(plan, terms, written)
  meaning.is_good_entry(plan, terms, written)
    and terms.holdings is some(given)
    and meaning.ends_in(plan, terms, meaning.numbers_part(written)) is some(ends)
    and missing.is_true_of(given, ends.first, ends.last)
}

// Why a request was refused. None of it is transferred then. A case's position is its value in C,
// so a new one goes last.
pub type Refusal =
  // The terms' area code isn't digits, or the plan has no trunk prefix and so no local numbers.
  | bad_area_code
  | no_entries
  // There's a problem for each entry that's wrong, in the request's order.
  | bad_entries(List<Problem>)
  // The index of the first holding that ends below its start, or has a number that isn't in the
  // plan.
  | bad_holding(Size)

// Says what's wrong, with a line for each problem. It quotes none of the request's own bytes, so
// it's safe to log.
export fn Refusal.explain(self) -> Text {
  match self {
    :bad_area_code => "the area code has to be digits, in a plan that has a trunk prefix\n"
    :no_entries => "the request lists no numbers\n"
    :bad_entries(problems) => {
      var text = ""
      for problem in problems {
        place = problem.place
        text.add("line {place.line}, column {place.column}: {problem.reason.explain()}\n")
      }

      text
    }
    :bad_holding(index) => "holding {index + 1} isn't a range of the plan's numbers\n"
  }
}

pub spec fn has_good_area_code(plan: Plan, terms: Terms) -> Bool {
  plans.are_digits(terms.area_code)
    and (terms.area_code.size == 0 or plan.dialing.trunk_prefix.size > 0)
}

pub spec fn has_good_holdings(plan: Plan, terms: Terms) -> Bool {
  if terms.holdings is some(given) { holdings.are_good(plan, given) } else { true }
}

// Checks the registry's side of a request, and returns what the customer holds if the terms say.
pub fn check_terms(plan: Plan, terms: Terms) -> Held? fails Refusal {
  claim if not has_good_area_code(plan, terms) {
    fails :bad_area_code
  } else if has_good_holdings(plan, terms) {
    succeeds and is_from_terms(result, terms)
  } else {
    fails :bad_holding(index)
      and terms.holdings is some(given)
      and holdings.is_first_bad(plan, given, index)
  }

  if not is_usable(terms.area_code, plan) { fail :bad_area_code }
  given = try terms.holdings
  holdings.check(plan, given) catch bad { fail :bad_holding(bad.index) }
}

pub spec fn bad_places(plan: Plan, terms: Terms, text: [u8], places: [Place]) -> [Place] {
  places.filter(place => not meaning.is_acceptable(plan, terms, place.bytes_in(text)))
}

pub fn read_entries(plan: Plan, terms: Terms, held: Held?, text: [u8]) -> List<Entry>
    fails Refusal {
  proved require has_good_area_code(plan, terms) and is_from_terms(held, terms)

  // Nothing is skipped: each place has its entry, with the numbers that are written there.
  claim if succeeds { result.map(entry => entry.place) == find_entries(text) }
  claim if succeeds {
    every entry in result {
      read_entry(plan, terms, written_at(text, entry.place)) returns listing
        and listing.range == entry.range
    }
  }

  claim if succeeds {
    every entry in result { is_transferable(plan, terms, entry.service, entry.range) }
  }

  claim if succeeds {
    every entry in result { entry.is_as_written(plan, terms, text) }
  }

  claim if succeeds {
    every entry in result {
      meaning.never_rolls_over(plan, terms, entry.place.bytes_in(text), entry.range)
        and meaning.keeps_unwritten_digits(entry.place.bytes_in(text), entry.range)
    }
  }

  claim if succeeds {
    every entry in result {
      not meaning.has_falling_shorthand(plan, terms, entry.place.bytes_in(text))
    }
  }

  // A request is refused just when something is wrong with it, and each bad entry is pointed out.
  spec bad = bad_places(plan, terms, text, find_entries(text))
  claim if find_entries(text).size == 0 {
    fails :no_entries
  } else if bad.size == 0 {
    succeeds
  } else {
    fails :bad_entries(problems) and problems.map(problem => problem.place) == bad
  }

  claim if fails :bad_entries(problems) {
    every problem in problems { problem.tells_what_is_not_held(plan, terms, text) }
  }

  found = find_entries(text)
  if found.is_empty() { fail :no_entries }

  var accepted = List<Entry>(), problems = List<Problem>(), listings = List<Listing>()
  for at, place in found {
    invariant if problems.is_empty() { accepted.map(entry => entry.place) == found[..at] }
    invariant problems.map(problem => problem.place) == bad_places(plan, terms, text, found[..at])
    invariant every problem in problems { problem.tells_what_is_not_held(plan, terms, text) }
    invariant every entry in accepted {
      entry.is_as_written(plan, terms, text)
        and meaning.never_rolls_over(plan, terms, entry.place.bytes_in(text), entry.range)
        and meaning.keeps_unwritten_digits(entry.place.bytes_in(text), entry.range)
        and not meaning.has_falling_shorthand(plan, terms, entry.place.bytes_in(text))
    }

    read_list(plan, terms, held, written_at(text, place), edit listings) catch reason {
      problems.push(Problem { place, reason })
      continue
    }

    for listing in listings {
      accepted.push(Entry {
        place,
        range: listing.range,
        service: listing.service,
        extension: listing.extension,
      })
    }
  }

  if not problems.is_empty() { fail :bad_entries(problems) }
  accepted
}

fn written_at(text: [u8], place: Place) -> [u8] {
  require place.offset + place.size <= text.size

  text[place.offset..place.offset + place.size]
}

// Without a trunk prefix, nothing would tell a local number from a national one.
fn is_usable(area_code: Str, plan: Plan) -> Bool {
  area_code.is_empty() or (plans.is_digits(area_code) and not plan.dialing.trunk_prefix.is_empty())
}
