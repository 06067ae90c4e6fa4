// Lengths of time in seconds, kept exactly however many digits they have.
//
// The big library's own `parse_decimal`, `mul` and `decimal` are recursive, so nothing that calls
// them can claim never to panic. This module keeps to the calls that aren't.

import big { Nat }

pub type Places = Int where 0 <= it <= 3

// 14.20s is 1420 units, at 2 places.
pub data Seconds { units: Nat, places: Places }

spec fn Seconds.milliseconds(self) -> Int {
  @units.value() * match @places {
    0 => 1000
    1 => 100
    2 => 10
    else => 1
  }
}

table units_per_second(places: Places) -> Size {
  0    => 1
  1    => 10
  2    => 100
  else => 1000
}

fn multiply_add(number: Nat, factor: Size, addend: Size = 0) -> Nat {
  claim result.value() == number.value() * factor + addend

  number.to_integer().mul_int(factor).add_int(addend).magnitude
}

pub fn is_digits(word: Str) -> Bool { not word.is_empty() and word.bytes.all(c => c.is_digit()) }

// Reads a word such as `3s` or `14.2s`.
pub fn read(word: Str) -> Seconds? {
  (whole, fraction) = (try word.strip_suffix("s")).cut('.')
  if not is_digits(whole) or (fraction is some(digits) and not is_digits(digits)) { return none }
  decimals = fraction else ""
  places = try Places.of(decimals.size)

  var units = Nat.zero()
  for digit in whole.bytes { units = multiply_add(units, 10, try digit.to_digit(10)) }
  for digit in decimals.bytes { units = multiply_add(units, 10, try digit.to_digit(10)) }
  Seconds { units, places }
}

// Returns none unless this is a whole number of ticks.
pub fn Seconds.in_ticks(self, tick: Seconds) -> Nat? {
  claim if result is some(ticks) { ticks.value() * tick.milliseconds() == @milliseconds() }
  claim (result is none) == (tick.milliseconds() == 0 or @milliseconds() % tick.milliseconds() != 0)

  division = try @in_milliseconds().long_div_rem(tick.in_milliseconds())
  if division.remainder.is_zero() { division.quotient } else { none }
}

fn Seconds.in_milliseconds(self) -> Nat {
  claim result.value() == @milliseconds()

  multiply_add(@units, units_per_second(3 - @places))
}
