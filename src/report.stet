// Writes an accepted request for a person to read.

import ./blocks { Block }
import ./holdings { Remainder }
import ./numbers { NumberSet, Range }
import ./overlaps { Overlap }
import ./patterns { Service }
import ./plans { Plan }
import ./requests { Entry }

spec fn are_among(overlaps: [Overlap], entries: [Entry]) -> Bool {
  every overlap in overlaps {
    overlap.earlier < entries.size and overlap.later < entries.size
  }
}

pub fn write(
  plan: Plan,
  entries: [Entry],
  blocks: [Block],
  overlaps: [Overlap],
  remainder: Remainder?,
) -> Text {
  proved require are_among(overlaps, entries)

  var text = ""
  for service in Service.all { add_service(edit text, plan, entries, service) }

  add_blocks(edit text, plan, blocks)
  add_overlaps(edit text, plan, entries, overlaps)
  add_extensions(edit text, plan, entries)
  if remainder is some(left) { add_remainder(edit text, plan, left) }
  text
}

fn add_service(edit text: Text, plan: Plan, entries: [Entry], service: Service) {
  set = NumberSet.of(entries.filter_map(entry => if entry.service == service {
    entry.range
  } else {
    none
  }))

  if set.ranges.is_empty() { return }

  text.add("{set.size().with_noun("{service.title} number", "{service.title} numbers")}:\n")
  for range in set.ranges { text.add("  {format_range(plan, range)}\n") }
}

fn add_blocks(edit text: Text, plan: Plan, blocks: [Block], label: Str = "") {
  text.add("{label}{blocks.size.with_noun("prefix block", "prefix blocks")}:\n")
  for block in blocks { text.add("  {plan.format_block(block)}\n") }
}

fn add_overlaps(edit text: Text, plan: Plan, entries: [Entry], overlaps: [Overlap]) {
  proved require are_among(overlaps, entries)

  if overlaps.is_empty() { return }

  text.add("Listed more than once:\n")
  for overlap in overlaps {
    a = entries[overlap.earlier].place.line
    b = entries[overlap.later].place.line
    lines = if a == b { "line {a}" } else { "lines {a} and {b}" }
    text.add("  {format_range(plan, overlap.range)} ({lines})\n")
  }
}

fn add_extensions(edit text: Text, plan: Plan, entries: [Entry]) {
  extended = entries.filter(entry => not entry.extension.is_empty())
  if extended.is_empty() { return }

  text.add("Listed with an extension, and transferred whole:\n")
  for entry in extended {
    text.add(
      "  {plan.format(entry.range.first)} ext. {entry.extension} (line {entry.place.line})\n"
    )
  }
}

fn add_remainder(edit text: Text, plan: Plan, remainder: Remainder) {
  if remainder.ranges.is_empty() {
    text.add("Nothing is left behind.\n")
    return
  }

  label = "Left behind, "
  text.add("{label}{NumberSet.of(remainder.ranges).size().with_noun("number")}:\n")
  for range in remainder.ranges { text.add("  {format_range(plan, range)}\n") }

  add_blocks(edit text, plan, remainder.blocks, label)
}

// Both ends are written in full, so that nobody has to expand anything to check them.
fn format_range(plan: Plan, range: Range) -> Text {
  first = plan.format(range.first)
  if range.size() == 1 { first } else { "{first} to {plan.format(range.last)}" }
}
