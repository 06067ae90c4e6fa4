// Takes an exposure to the nearest tick.
//
// A fraction of a stop is a root of 2, which no float holds closely enough to round every exposure
// right. So both sides of each comparison are raised to the fraction's denominator, which leaves
// only whole numbers.

import big { Integer }
import ./steps { Ticks, max_ticks }

pub type Percent = Int where 1 <= it <= 10_000

pub data Stops { numerator: Int, denominator: Int }
  where 1 <= denominator <= 100, -10 * denominator <= numerator <= 10 * denominator

pub const no_stops = Stops { numerator: 0, denominator: 1 }

// Stands for ticks × 2^stops × percent / 100.
pub data Exact { ticks: Size, stops: Stops = no_stops, percent: Percent = 100 }

// Whether the exact value is at least this many hundredths of a tick.
spec fn is_at_least(exact: Exact, hundredths: Int) -> Bool {
  Stops { numerator, denominator } = exact.stops
  (exact.ticks * exact.percent).power(denominator) * big.power(2, max(numerator, 0))
    >= hundredths.power(denominator) * big.power(2, max(-numerator, 0))
}

// A half goes up, and anything above 0 comes to at least 1.
pub spec fn rounds_to(exact: Exact, ticks: Int) -> Bool {
  if exact.ticks == 0 { return ticks == 0 }
  ticks >= 1
    and (ticks == 1 or is_at_least(exact, 100 * ticks - 50))
    and not is_at_least(exact, 100 * ticks + 50)
}

pub spec fn is_too_long(exact: Exact) -> Bool {
  exact.ticks > 0 and is_at_least(exact, 100 * max_ticks + 50)
}

// The big library's own `pow` is recursive, so it would cost `parse` its claim never to panic.
fn times_power(number: Integer, base: Size, exponent: Size) -> Integer {
  claim result.value() == number.value() * base.power(exponent)

  var product = number
  for done in 0..exponent {
    invariant product.value() == number.value() * base.power(done)

    product = product.mul_int(base)
  }

  product
}

fn Exact.reaches(self, hundredths: Size) -> Bool {
  claim result == is_at_least(self, hundredths)

  Stops { numerator, denominator } = @stops
  up = Integer.from_int(1).shl(max(numerator, 0))
  down = Integer.from_int(1).shl(max(-numerator, 0))
  light = times_power(times_power(up, @ticks, denominator), @percent, denominator)
  proof power_of_product(@ticks, @percent, denominator)
  light.compare(times_power(down, hundredths, denominator)) >= 0
}

// Returns none if that's more than a step holds.
pub fn nearest_tick(exact: Exact) -> Ticks? {
  claim if result is some(ticks) { rounds_to(exact, ticks) }
  claim (result is none) == is_too_long(exact)

  // No light is lost or made from nothing.
  claim (result == 0) == (exact.ticks == 0)

  if exact.ticks == 0 { return 0 }
  if exact.stops == no_stops and exact.percent == 100 { return Ticks.of(exact.ticks) }
  if exact.reaches(100 * max_ticks + 50) { return none }
  var low: Ticks = 1, high: Ticks = max_ticks
  while low < high {
    invariant low == 1 or is_at_least(exact, 100 * low - 50)
    invariant not is_at_least(exact, 100 * high + 50)

    middle = (low + high) / 2
    if exact.reaches(100 * middle + 50) { low = middle + 1 } else { high = middle }
  }

  low
}

// With no stops, this is the rounding that's taught at school. So 100% changes nothing.
pub proof fn without_stops(exact: Exact, ticks: Ticks) {
  require exact.stops == no_stops and exact.ticks > 0 and rounds_to(exact, ticks)
  claim ticks == max((exact.ticks * exact.percent + 50) / 100, 1)
  claim if exact.percent == 100 { ticks == exact.ticks }
}
