// Why the arithmetic on a shorthand end is the same as writing it over the start's last digits.

part of entries

proof fn value_of_joined(front: [u8], back: [u8]) {
  require are_digits(back)
  decreases back.size
  claim 0 <= value_of_digits(back, 10) < pow10(back.size)
  claim value_of_digits(front + back, 10)
    == value_of_digits(front, 10) * pow10(back.size) + value_of_digits(back, 10)

  if back.size > 0 { value_of_joined(front, back[..back.size - 1]) }
}

proof fn writing_over_last_digits(start: [u8], ending: [u8]) {
  require are_digits(start), are_digits(ending), ending.size <= start.size, ending.size <= 14

  spec first = value_of_digits(start, 10)
  spec unit = block_size(ending.size)
  claim unit == pow10(ending.size) and value_of_digits(ending, 10) < unit
  claim value_of_digits(start[..start.size - ending.size] + ending, 10)
    == first - first % unit + value_of_digits(ending, 10)

  front = start[..start.size - ending.size]
  back = start[front.size..]
  value_of_joined(front, back)
  value_of_joined(front, ending)
}
