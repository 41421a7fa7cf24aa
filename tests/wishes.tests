// Drawn entries, and the ways that a customer may write them.

import ../src/numbers { Offset, Range, between }
import ./helpers { first_555 }

pub table Form  | start: Str {
  local         | "555 0"
  national      | "(020) 555.0"
  international | "+99920 5550"
  dialed_abroad | "00 999 (0)20 555 0"
}

// One entry, among the thousand numbers from 020 555 0000 on.
pub data Wish { a: Offset, b: Offset, form: Form, is_shorthand: Bool }
pub type Wishes = List<Wish> where not it.is_empty()

pub fn Wish.range(self) -> Range { between(@a, @b, first_555) }

pub fn Wish.text(self) -> Text {
  first = @form.start + min(@a, @b).zero_pad(3)
  last = max(@a, @b).zero_pad(3)
  if @a == @b { return first }
  if @is_shorthand { "{first}-{last}" } else { "{first} to {@form.start}{last}" }
}
