import ./numbers { range }
import ./patterns { series }

pub fn dialing(country_code: Str, trunk_prefix: Str, international_prefix: Str) -> Dialing {
  Dialing { country_code, trunk_prefix, international_prefix }
}

pub fn sample_plan() -> Plan {
  Plan.new(dialing("999", "0", "00"), [
    series("20 xxx xxxx"),
    series("21 xxx xxxx"),
    series("23 xxx xxxx"),
    series("24 xxx xxxx", :nomadic),
    series("345 xxxx"),
    series("7x xxx xxxx", :mobile),
    series("800 xxx xxx", :toll_free),
    series("900 xxx xxx", :premium_rate),
  ]) catch _ {
    panic("the sample plan is valid")
  }
}

fn problem_with(patterns: [Str]) -> BadPlan? {
  _ = Plan.new(dialing("999", "0", "00"), patterns.map(pattern => series(pattern))) catch problem {
    return problem
  }

  none
}

test problem_with {
  []                    => none
  ["112"]               => none
  ["2xx xxx xxx xxx"]   => none
  ["2xx xxx xxx xxxx"]  => :too_long(0)
  ["2xx", ""]           => :bad_pattern(1)
  ["2x5x"]              => :bad_pattern(0)
  ["2-xx"]              => :bad_pattern(0)
  ["2xé"]               => :bad_pattern(0)
  ["2xx", "2 xxx"]      => :inside_another(1)
  ["20x", "3xx", "2xx"] => :inside_another(0)
  ["2xx", "20xx"]       => :inside_another(1)
  ["01xx"]              => :looks_international(0)
  ["xxx"]               => :looks_international(0)
}

test "the dialing prefixes are digits" {
  expect Plan.new(dialing(each("", "09", "1234", "+9"), "0", "00"), []) fails :bad_country_code
  expect Plan.new(dialing("9", "o", "00"), []) fails :bad_trunk_prefix
  expect Plan.new(dialing("9", "0", "+"), []) fails :bad_international_prefix
}

test "a series has the numbers that fit its pattern" {
  plan = sample_plan()
  expect plan.allocation_of("999345")?.range == range(999_345_0000, 999_345_9999)
  expect plan.allocation_of("99971")?.range == range(999_700_000_000, 999_799_999_999)
  expect plan.allocation_of("99934") is none
}

test "a range may cross series, but not a gap or another service" {
  plan = sample_plan()
  expect plan.first_outside(:geographic, range(999_20_000_0000, 999_21_999_9999)) is none
  expect plan.first_outside(:geographic, range(999_21_999_9999, 999_23_000_0000)) == 999_22_000_0000
  expect plan.first_outside(:geographic, range(999_23_999_9999, 999_24_000_0000)) == 999_24_000_0000
}

test "a number is grouped as its pattern is" {
  plan = sample_plan()
  expect plan.format(999_20_555_0100) == "+999 20 555 0100"
  expect plan.format(999_800_000_001) == "+999 800 000 001"
  expect plan.format(999_20_555) == "+99920555"
  expect plan.format(999_22_555_0100) == "+999225550100"
}

test "a block has an x for each free digit" {
  plan = sample_plan()
  expect plan.format_block(Block { prefix: 999_20_55, free_digits: 5 }) == "+999 20 55x xxxx"
  expect plan.format_block(Block { prefix: 999_7, free_digits: 8 }) == "+999 7x xxx xxxx"
}

test "a block that's wider than the country code isn't written as one of the country's" {
  plan = Plan.new(dialing("90", "", ""), [series("0xx")])
  expect plan.format_block(Block { prefix: 9, free_digits: 2 }) == "+9xx"
}

fn explained(problem: BadPlan) -> Text { problem.explain() }

test explained {
  :bad_country_code         => "the country code has to be 1 to 3 digits, and can't begin with 0"
  :bad_trunk_prefix         => "the trunk prefix has to be digits"
  :bad_international_prefix => "the international prefix has to be digits"
  :bad_pattern(1)           => "series 2 has to be digits and then x's, as in 20 xxx xxxx"
  :too_long(2)              => "series 3 has over 15 digits with the country code"
  :inside_another(0)        => "series 1 begins with the digits of another"
  :looks_international(3)   => "series 4 would be dialed like an international number"
}
