// Writes numbers and blocks in the groups of their patterns.

part of plans

import ../blocks { Block }
import ../patterns { without_spaces }

// Writes a number as "+999 20 555 0100". One that isn't in the plan is written without spaces.
export fn Plan.format(self, number: Number) -> Text {
  claim without_spaces(result) == "+" + decimal(number)

  @format_block(Block { prefix: number, free_digits: 0 })
}

// Writes a block as "+999 20 555 01xx", grouped as its first number is.
export fn Plan.format_block(self, block: Block) -> Text {
  claim without_spaces(result)
    == "+" + decimal(block.prefix) + repeated_byte('x', block.free_digits)

  shown = "{block.prefix}" + "x".repeat(block.free_digits)
  prove shown == decimal(block.prefix) + repeated_byte('x', block.free_digits)
  prove every byte in shown.bytes { byte.is_digit() or byte == 'x' }
  prove without_spaces("+" + shown) == "+" + shown
  allocation = @allocation_of(shown.replace("x", "0")) else return "+{shown}"
  var rest = shown.strip_prefix(@dialing.country_code) else return "+{shown}"
  if rest.size != allocation.national_length { return "+{shown}" }

  var text = "+{@dialing.country_code}"
  proof patterns.words_hold_all_symbols(allocation.series)
  for group in allocation.series.pattern.words() {
    invariant without_spaces(text) + rest == "+" + shown
    invariant rest.size == patterns.total_size(_rest.remaining())
    invariant every byte in rest.bytes { byte.is_digit() or byte == 'x' }

    written = rest.first_bytes(group.size)
    spec left = rest
    text.add(" {written}")
    rest = rest.trim_prefix(written)
    prove left == written + rest
    prove without_spaces(written) == written
  }

  text
}
