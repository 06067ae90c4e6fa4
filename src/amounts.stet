// Works out the ticks that an amount stands for, whether it's written in ticks, seconds or stops.
//
// A mistake is blamed on the line that has it, which may be the tick's or the background's line and
// not the one that's being read.

import ./digits { is_digits }
import ./lines { Line }
import ./mistake { Mistake }
import ./rounding { Exact, Percent }
import ./seconds { Seconds }
import ./steps { Filter, Ticks }
import ./stops

// What amounts are worked out from. Its lines may come before or after those that need them.
pub data Context { tick: Line?, background: Line?, scale: Percent? }

fn Context.percent(self) -> Percent { @scale else 100 }

pub fn parse_tick(line: Line) -> Seconds {
  [word] = line.words else fail line.mistake(:bad_tick_line)
  if not word.ends_with("s") { fail line.mistake(:bad_tick_line) }
  tick = seconds.read(word) else fail line.mistake(:bad_seconds)
  if tick.units.is_zero() { fail line.mistake(:zero_tick) }
  tick
}

// Reads ticks or seconds. There may be more ticks than a step holds.
fn Context.count_ticks(self, line: Line, word: Str) -> Size {
  if not word.ends_with("s") {
    number = word.parse_digits(10) else fail line.mistake(:bad_ticks)
    return Size.of(number) else fail line.mistake(:bad_ticks)
  }

  length = seconds.read(word) else fail line.mistake(:bad_seconds)
  tick = parse_tick(@tick else fail line.mistake(:no_tick))
  count = length.in_ticks(tick) else fail line.mistake(:part_of_a_tick)
  Size.of(count.to_u64() else fail line.mistake(:too_long)) else fail line.mistake(:too_long)
}

// What's wrong with an amount that comes to more than a step holds.
fn Context.excess_in(self, line: Line, word: Str) -> Mistake {
  line.mistake(if is_digits(word) and @scale is none { :bad_ticks } else { :too_long })
}

pub fn Context.parse_setting(self, line: Line) -> Ticks {
  [word] = line.words else fail line.mistake(:bad_setting)
  Ticks.of(@count_ticks(line, word)) else fail @excess_in(line, word)
}

// What stops count from: the ticks on the background's line, before any scale or rounding.
fn Context.background_ticks(self, background: Line, filter: Filter) -> Size {
  (_name, written) = background.split_region()
  word = if filter == :soft { written.soft } else { written.hard }
  if stops.is_signed(word) { fail background.mistake(:own_stops) }
  ticks = @count_ticks(background, word)

  // Only rounding can tell whether the background is too long. If it is, that's the line to mend,
  // and not one whose stops count from it.
  is_too_long = rounding.nearest_tick(Exact { ticks, percent: @percent() }) is none
  if is_too_long { fail @excess_in(background, word) }
  ticks
}

fn Context.exact_exposure(self, line: Line, word: Str, filter: Filter) -> Exact {
  percent = @percent()
  if not stops.is_signed(word) { return Exact { ticks: @count_ticks(line, word), percent } }
  if not stops.has_form(word) { fail line.mistake(:bad_stops) }
  change = stops.read(word) else fail line.mistake(:extreme_stops)
  ticks = @background_ticks(@background else fail line.mistake(:no_background), filter)
  if ticks == 0 and change.numerator != 0 { fail line.mistake(:dark_background) }
  Exact { ticks, stops: change, percent }
}

pub fn Context.parse_exposure(self, line: Line, word: Str, filter: Filter) -> Ticks {
  rounding.nearest_tick(@exact_exposure(line, word, filter)) else fail @excess_in(line, word)
}
