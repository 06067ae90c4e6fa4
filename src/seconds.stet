// Lengths of time in seconds, kept exactly however many digits they have.
//
// The big library's own `parse_decimal`, `mul` and `decimal` are recursive, so nothing that calls
// them can claim never to panic. This module keeps to the calls that aren't.

import big { Nat }
import ./digits { is_digits }

pub type Count = Int where it >= 0
pub type Places = Int where 0 <= it <= 3

// 14.20s is 1420 units, at 2 places.
pub data Seconds { units: Nat, places: Places }

spec fn Seconds.milliseconds(self) -> Int {
  @units.value() * match @places {
    0 => 1000
    1 => 100
    2 => 10
    else => 1
  }
}

table units_per_second(places: Places) -> Size {
  0    => 1
  1    => 10
  2    => 100
  else => 1000
}

fn multiply_add(number: Nat, factor: Count, addend: Count = 0) -> Nat {
  claim result.value() == number.value() * factor + addend

  number.to_integer().mul_int(factor).add_int(addend).magnitude
}

// Reads a word such as `3s` or `14.2s`.
pub fn read(word: Str) -> Seconds? {
  (whole, fraction) = (try word.strip_suffix("s")).cut('.')
  if not is_digits(whole) or (fraction is some(digits) and not is_digits(digits)) { return none }
  decimals = fraction else ""
  places = try Places.of(decimals.size)

  var units = Nat.zero()
  for digit in whole.bytes { units = multiply_add(units, 10, try digit.to_digit(10)) }
  for digit in decimals.bytes { units = multiply_add(units, 10, try digit.to_digit(10)) }
  Seconds { units, places }
}

// Returns none unless this is a whole number of ticks.
pub fn Seconds.in_ticks(self, tick: Seconds) -> Nat? {
  claim if result is some(ticks) { ticks.value() * tick.milliseconds() == @milliseconds() }
  claim (result is none) == (tick.milliseconds() == 0 or @milliseconds() % tick.milliseconds() != 0)

  division = try @in_milliseconds().long_div_rem(tick.in_milliseconds())
  if division.remainder.is_zero() { division.quotient } else { none }
}

fn Seconds.in_milliseconds(self) -> Nat {
  claim result.value() == @milliseconds()

  multiply_add(@units, units_per_second(3 - @places))
}

// The digits of `units`, with a point before the last few if there are any places.
pub spec fn fixed_point(units: Int, places: Int) -> [u8] {
  require units >= 0

  match places {
    0 => decimal(units)
    1 => decimal(units / 10) + ['.'] + zero_padded(units % 10, 1)
    2 => decimal(units / 100) + ['.'] + zero_padded(units % 100, 2)
    else => decimal(units / 1000) + ['.'] + zero_padded(units % 1000, 3)
  }
}

fn divide(number: Nat, divisor: Size) -> (Nat, Size) {
  proved require divisor > 0
  claim result.0.value() == number.value() / divisor and result.1 == number.value() % divisor

  division = number.long_div_rem(Nat.from_u64(u64(divisor))) else panic("the divisor isn't 0")
  (division.quotient, Size(division.remainder.to_u64() else panic("it's less than the divisor")))
}

fn digits_of(number: Nat) -> Text {
  claim result == decimal(number.value())

  var high = number, low = ""
  loop {
    // Digits move from the end of `high` to the front of `low`, until the rest fit in 64 bits.
    invariant decimal(high.value()) + low == decimal(number.value())
    decreases high.value()

    if high.to_u64() is some(small) { return "{small}{low}" }
    (rest, digit) = divide(high, 10)
    high = rest
    low = "{digit}{low}"
  }
}

// How long these ticks take, with as many decimals as one tick has, and no `s`.
pub fn show(ticks: Count, tick: Seconds) -> Text {
  claim result == fixed_point(ticks * tick.units.value(), tick.places)

  (whole, fraction) = divide(multiply_add(tick.units, ticks), units_per_second(tick.places))
  if tick.places == 0 { return digits_of(whole) }
  "{digits_of(whole)}.{fraction.zero_pad(tick.places)}"
}
