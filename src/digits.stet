// Texts of digits, and the numbers that they spell.

import ./numbers { Number }

pub spec fn are_digits(text: [u8]) -> Bool {
  every byte in text { byte.is_digit() }
}

pub fn is_digits(text: [u8]) -> Bool { text.all(byte => byte.is_digit()) }

// Reads a country code and more digits, at most 15 in all.
pub fn number_of(digits: Str) -> Number {
  proved require are_digits(digits) and 1 <= digits.size <= 15 and digits[0] != '0'

  claim result == value_of_digits(digits, 10)
  claim never panics

  proof value_fits_its_digits(digits)
  value = digits.parse_digits(10) else panic("a number has only digits")
  Number.of(value) else panic("a number has at most 15 digits")
}

proof fn value_fits_its_digits(digits: [u8]) {
  require are_digits(digits), digits.size > 0, digits[0] != '0'
  claim 1 <= value_of_digits(digits, 10) < pow10(digits.size)
}
