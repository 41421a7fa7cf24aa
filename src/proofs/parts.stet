// Why an ending's entry comes just after that of the part before its slash.

part of requests

pub proof fn ending_follows_its_part(text: [u8], places: [Place], at: Int) {
  spec parts = parts_at(text, places)

  require 0 <= at < parts.size, parts[at].index != 0
  decreases places.size

  claim at > 0 and parts[at - 1] == Part { ..parts[at], index: parts[at].index - 1 }

  earlier = places[..places.size - 1]
  if at < parts_at(text, earlier).size { ending_follows_its_part(text, earlier, at) }
}
