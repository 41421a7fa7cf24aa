// Why the arithmetic on a shorthand end is the same as writing it over the start's last digits.

part of entries

proof fn value_of_joined(front: [u8], back: [u8]) {
  require are_digits(back)
  decreases back.size
  claim 0 <= value_of_digits(back, 10) < pow10(back.size)
  claim value_of_digits(front + back, 10)
    == value_of_digits(front, 10) * pow10(back.size) + value_of_digits(back, 10)

  if back.size > 0 { value_of_joined(front, back[..back.size - 1]) }
}

proof fn writing_over_last_digits(start: [u8], shorthand: [u8]) {
  require are_digits(start),
    are_digits(shorthand),
    shorthand.size <= start.size,
    shorthand.size <= 14

  spec first = value_of_digits(start, 10)
  spec unit = block_size(shorthand.size)
  claim unit == pow10(shorthand.size) and value_of_digits(shorthand, 10) < unit
  claim value_of_digits(start[..start.size - shorthand.size] + shorthand, 10)
    == first - first % unit + value_of_digits(shorthand, 10)

  front = start[..start.size - shorthand.size]
  back = start[front.size..]
  value_of_joined(front, back)
  value_of_joined(front, shorthand)
}
