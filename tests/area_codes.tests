// The terms' area code, and the local numbers that it completes.

import ../src/numbers { range }
import ../src/patterns { series }
import ../src/plans { Plan, dialing }
import ../src/requests { Refusal }
import ./helpers { in_area, only_555, read }

test "an area code is digits, in a plan that has local numbers" {
  expect read("555 0100", in_area("2o")) fails Refusal.bad_area_code
  closed = Plan.new(dialing("9", "", ""), [series("20 xxx")])
  expect read("20 123", plan: closed) fails Refusal.bad_area_code
}

test "an area code that begins no number is bad, whatever the request says" {
  area_code = each("020", "29", "2o", "34512345", "20" + "0".repeat(30))
  request = each("555 0100", "020 555 0100", "call us", "")
  expect read(request, in_area(area_code)) fails Refusal.bad_area_code
}

test "an area code may begin a number of any service, or be empty" {
  expect read("234 5678", in_area("71")).ranges == [range(999_71_234_5678, 999_71_234_5678)]
  expect read("020 555 0100", in_area(each("900", "", "3", "3451234"))).ranges == [only_555(100)]
}

test "an area code may begin with the trunk prefix, if a number does" {
  plan = Plan.new(dialing("7", "8", "810"), [series("812 xxx xxxx")])
  expect read("555 0100", in_area("812"), plan).ranges == [range(7_812_555_0100, 7_812_555_0100)]
}

test "any digits of the right count are a local number" {
  expect read("8.01.2027\n345 1234").ranges
    == [range(999_20_345_1234, 999_20_345_1234), range(999_20_801_2027, 999_20_801_2027)]
}
