import ./plans { sample_plan }

pub fn holding(first: Int, last: Int) -> Holding { Holding { first, last } }

fn is_accepted(first: Int, last: Int) -> Bool {
  holding(first, last).range_in(sample_plan()) is not none
}

test is_accepted {
  999_20_555_0100, 999_20_555_0100 => true
  999_20_555_0100, 999_20_555_0099 => false
  // It may span series and services, but not a gap between them.
  999_20_000_0000, 999_21_999_9999 => true
  999_23_000_0000, 999_24_999_9999 => true
  999_19_999_9999, 999_20_000_0000 => false
  999_21_999_9999, 999_22_000_0000 => false
  999_21_999_9999, 999_23_000_0000 => false
  999_345_9999, 999_20_000_0000    => false
  // These lack a digit, and the country code.
  999_20_555_010, 999_20_555_019   => false
  20_555_0100, 20_555_0199         => false
  // These ends aren't phone numbers at all.
  0, 0                             => false
  -1, 999_20_555_0100              => false
  999_20_555_0100, Int.max_value() => false
  Int.min_value(), Int.max_value() => false
}
