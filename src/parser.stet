// Reads a recipe file.

import ./digits { is_digits }
import ./lines { Line, read_lines }
import ./mistake { Mistake }
import ./names
import ./recipe { Cards, Minimum, Recipe, Region }
import ./rounding { Exact, Percent }
import ./seconds { Seconds }
import ./steps { Filter, Ticks }
import ./stops

// What amounts are worked out from. Its lines may come before or after those that need them.
type Context { tick: Line?, background: Line?, scale: Percent? }

// What the lines so far have said.
type Partial {
  tick: Seconds? = none,
  minimum: Minimum? = none,
  pause: Ticks? = none,
  cards: Cards? = none,
  regions: List<Region> = [],
  background: Size? = none,
  name_keys: Set<Text> = Set(),
}

fn parse_tick(line: Line) -> Seconds {
  [word] = line.words else fail line.mistake(:bad_tick_line)
  if not word.ends_with("s") { fail line.mistake(:bad_tick_line) }
  tick = seconds.read(word) else fail line.mistake(:bad_seconds)
  if tick.units.is_zero() { fail line.mistake(:zero_tick) }
  tick
}

// Reads ticks or seconds. There may be more ticks than a step holds.
fn Context.count_ticks(self, line: Line, word: Str) -> Size {
  if not word.ends_with("s") {
    number = word.parse_digits(10) else fail line.mistake(:bad_ticks)
    return Size.of(number) else fail line.mistake(:bad_ticks)
  }

  length = seconds.read(word) else fail line.mistake(:bad_seconds)
  tick = parse_tick(@tick else fail line.mistake(:no_tick))
  count = length.in_ticks(tick) else fail line.mistake(:part_of_a_tick)
  Size.of(count.to_u64() else fail line.mistake(:too_long)) else fail line.mistake(:too_long)
}

// What's wrong with an amount that comes to more than a step holds.
fn Context.excess_in(self, line: Line, word: Str) -> Mistake {
  line.mistake(if is_digits(word) and @scale is none { :bad_ticks } else { :too_long })
}

fn Context.parse_setting(self, line: Line) -> Ticks {
  [word] = line.words else fail line.mistake(:bad_setting)
  Ticks.of(@count_ticks(line, word)) else fail @excess_in(line, word)
}

fn parse_cards(line: Line) -> Cards {
  match line.words {
    ["1"] => 1
    ["2"] => 2
    else => fail line.mistake(:bad_cards)
  }
}

fn Context.percent(self) -> Percent { @scale else 100 }

// What stops count from: the ticks on the background's line, before any scale or rounding.
fn Context.background_ticks(self, background: Line, filter: Filter) -> Size {
  (_name, written) = background.split_region()
  word = if filter == :soft { written.soft } else { written.hard }
  if stops.is_signed(word) { fail background.mistake(:own_stops) }
  ticks = @count_ticks(background, word)

  // Only rounding can tell whether the background is too long. If it is, that's the line to mend,
  // and not one whose stops count from it.
  is_too_long = rounding.nearest_tick(Exact { ticks, percent: @percent() }) is none
  if is_too_long { fail @excess_in(background, word) }
  ticks
}

fn Context.exact_exposure(self, line: Line, word: Str, filter: Filter) -> Exact {
  percent = @percent()
  if not stops.is_signed(word) { return Exact { ticks: @count_ticks(line, word), percent } }
  if not stops.has_form(word) { fail line.mistake(:bad_stops) }
  change = stops.read(word) else fail line.mistake(:extreme_stops)
  ticks = @background_ticks(@background else fail line.mistake(:no_background), filter)
  if ticks == 0 and change.numerator != 0 { fail line.mistake(:dark_background) }
  Exact { ticks, stops: change, percent }
}

fn Context.parse_exposure(self, line: Line, word: Str, filter: Filter) -> Ticks {
  rounding.nearest_tick(@exact_exposure(line, word, filter)) else fail @excess_in(line, word)
}

fn Partial.add_region(edit self, line: Line, context: Context) {
  (name, written) = line.split_region()
  if names.find_problem(name) is some(problem) { fail line.mistake(problem) }
  soft = context.parse_exposure(line, written.soft, :soft)
  hard = context.parse_exposure(line, written.hard, :hard)
  if not @name_keys.add(names.key(name)) { fail line.mistake(:repeated_name) }
  @regions.push(Region { name, soft, hard, written })
}

fn Partial.add_line(edit self, line: Line, context: Context) {
  match line.keyword {
    "tick" => {
      if @tick is not none { fail line.mistake(:repeated) }
      @tick = parse_tick(line)
    }
    "minimum" => {
      if @minimum is not none { fail line.mistake(:repeated) }
      @minimum = Minimum.of(context.parse_setting(line)) else fail line.mistake(:zero_minimum)
    }
    "pause" => {
      if @pause is not none { fail line.mistake(:repeated) }
      @pause = context.parse_setting(line)
    }
    "cards" => {
      if @cards is not none { fail line.mistake(:repeated) }
      @cards = parse_cards(line)
    }
    "region" => @add_region(line, context)
    "background" => {
      if @background is not none { fail line.mistake(:repeated) }
      @background = @regions.size
      @add_region(line, context)
    }
    else => fail line.mistake(:unknown_line)
  }
}

pub fn parse(text: Str, scale: Percent? = none) -> Recipe {
  claim never panics
  claim terminates

  lines = read_lines(text)
  context = Context {
    tick: lines.first_where(line => line.keyword == "tick"),
    background: lines.first_where(line => line.keyword == "background"),
    scale,
  }

  // A line may find a mistake in a later one that it needs, so the first that's found needn't be
  // the first in the recipe.
  var partial = Partial {}, mistakes = List<Mistake>()
  for line in lines {
    partial.add_line(line, context) catch mistake { mistakes.push(mistake) }
  }

  if mistakes.min_by(mistake => mistake.rank()) is some(first) { fail first }
  minimum = partial.minimum else fail Mistake { problem: :missing_minimum }
  pause = partial.pause else fail Mistake { problem: :missing_pause }
  if partial.regions.is_empty() { fail Mistake { problem: :missing_region } }
  Recipe {
    minimum,
    pause,
    regions: partial.regions,
    cards: partial.cards else 2,
    background: partial.background,
    tick: partial.tick,
    scale,
  }
}
