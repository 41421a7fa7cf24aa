// The claims hold the code to what meaning.stet says. These tests don't rely on that: they start
// from the numbers that a customer wants, write them down, and expect to get them back.

import ./entries { Reason, read_first_part }
import ./numbers { range }
import ./patterns { series }
import ./plans { dialing }

table Country | code: Str | trunk: Str | exit: Str {
  usual       | "999"     | "0"        | "00"
  long_exit   | "7"       | "8"        | "810"
  long_trunk  | "36"      | "06"       | "00"
  no_trunk    | "98"      | ""         | "011"
  plus_only   | "90"      | "1"        | ""
}

// Each has the area code 25. With the longest country code, the last has the most digits allowed.
table Layout | pattern: Str       | free_digits: Int {
  short      | "25 x"             | 1
  grouped    | "25 xxx xxxx"      | 7
  ungrouped  | "25xxxx"           | 4
  longest    | " 25  xxxxx xxxxx" | 10
}

type Form = plus | plus_with_trunk | abroad | national | local
type Draw = Int where 0 <= it <= 9_999_999_999

data Setting { country: Country, layout: Layout }

fn Setting.plan(self) -> Plan {
  Plan.new(dialing(@country.code, @country.trunk, @country.exit), [
    series(@layout.pattern),
    series("26 xxxx", :premium_rate),
  ])
}

fn Setting.read(self, entry: Str) -> Range {
  area_code = if @country.trunk.is_empty() { "" } else { "25" }
  read_first_part(@plan(), Terms { area_code, services: [:geographic] }, entry).range
}

// Scrambles the draw, since generated numbers are mostly small.
fn Setting.subscriber(self, draw: Draw) -> Text {
  (draw * 387_420_489 % 10.pow(@layout.free_digits)).zero_pad(@layout.free_digits)
}

fn Setting.number(self, subscriber: Str) -> Int {
  "{@country.code}25{subscriber}".to_int() else panic("it's all digits")
}

// Where the country lacks a form, or the digits couldn't be dialed in it, this uses a +.
fn Setting.write(self, form: Form, subscriber: Str) -> Text {
  (code, trunk, exit) = (@country.code, @country.trunk, @country.exit)
  is_prefixed = subscriber.starts_with(trunk) or (exit != "" and subscriber.starts_with(exit))
  match form {
    :plus_with_trunk => "+{code} ({trunk})25.{subscriber}"
    :abroad if exit != "" => "{exit} {code} 25 {subscriber}"
    :national => "({trunk}25)\u{a0}{subscriber}"
    :local if not is_prefixed => subscriber
    else => "+{code}25{subscriber}"
  }
}

test "a number is read back from every form, in any country" (setting: Setting, draw: Draw) {
  subscriber = setting.subscriber(draw)
  entry = setting.write(each(Form.all), subscriber) + each("", " x12", "#0")
  number = setting.number(subscriber)
  expect setting.read(entry) == range(number, number)
}

test "a digit too few or too many is refused" (setting: Setting, draw: Draw) {
  subscriber = setting.subscriber(draw)
  slip = each(subscriber + "0", copy subscriber.first_bytes(subscriber.size - 1))
  expect setting.read(setting.write(each(Form.plus, :abroad), slip)) fails :wrong_length(_)
}

test "a shorthand end of any size never rolls over" (
  setting: Setting,
  form: Form,
  a: Draw,
  b: Draw,
) {
  (start, end) = (setting.subscriber(a), setting.subscriber(b))
  dash = each("-", " TO ", "\u{2013}", " \u{2014} ")
  for kept in 0..start.size {
    shorthand = end.last_bytes(start.size - kept)
    entry = setting.write(form, start) + dash + shorthand
    last = start.first_bytes(kept) + shorthand
    if last < start {
      expect setting.read(entry) fails Reason.ends_below_start
    } else {
      expect setting.read(entry) == range(setting.number(start), setting.number(last))
    }
  }
}

test "a range's ends may be in different forms" (
  setting: Setting,
  forms: (Form, Form),
  a: Draw,
  b: Draw,
) {
  (start, end) = (setting.subscriber(a), setting.subscriber(b))
  entry = "{setting.write(forms.0, start)} to {setting.write(forms.1, end)}"
  if end < start {
    expect setting.read(entry) fails Reason.ends_below_start
  } else {
    expect setting.read(entry) == range(setting.number(start), setting.number(end))
  }
}

test "an end with no prefix replaces its start's last digits or is refused, in any area" {
  // The areas are neighbors, so a range that strays from one to the next stays in the plan.
  patterns = each(
    ["21 xxx", "22 xxx", "23 xxx"],
    ["21xxx", "22xxx", "23xxx"],
    ["21x xx", "22x xx", "23x xx"],
    ["219xx", "229xx", "23 xxx"],
    ["21 xxx", "2295 x", "23 xxx"],
  )
  plan = Plan.new(dialing("9", "0", "00"), patterns.map(pattern => series(pattern)))
  terms = Terms {
    area_code: each("", "2", "21", "22", "229", "23", "231"),
    services: [:geographic],
  }

  for end in 1..10_000 {
    listing = read_first_part(plan, terms, "022950-{end}") catch _ { continue }
    unit = 10.pow("{end}".size)
    expect listing.range.first == 9_22950
    expect listing.range.last == 9_22950 / unit * unit + end
  }

  expect read_first_part(plan, terms, "022950-9").range == range(9_22950, 9_22959)
}
