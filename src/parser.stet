// Reads a recipe file.

import ./amounts { Context, parse_tick }
import ./lines { Line, read_lines }
import ./mistake { Mistake }
import ./names
import ./recipe { Cards, Minimum, Recipe, Region }
import ./rounding { Percent }
import ./seconds { Seconds }
import ./steps { Ticks }

// What the lines so far have said.
type Partial {
  tick: Seconds? = none,
  minimum: Minimum? = none,
  pause: Ticks? = none,
  cards: Cards? = none,
  regions: List<Region> = [],
  background: Size? = none,
  name_keys: Set<Text> = Set(),
}

fn parse_cards(line: Line) -> Cards {
  match line.words {
    ["1"] => 1
    ["2"] => 2
    else => fail line.mistake(:bad_cards)
  }
}

fn Partial.add_region(edit self, line: Line, context: Context) {
  (name_words, written) = line.split_region()
  name = name_words.join(" ")
  if names.find_problem(name) is some(problem) { fail line.mistake(problem) }
  soft = context.parse_exposure(line, written.soft, :soft)
  hard = context.parse_exposure(line, written.hard, :hard)
  if not @name_keys.add(names.key(name)) { fail line.mistake(:repeated_name) }
  @regions.push(Region { name, soft, hard, written })
}

fn Partial.add_line(edit self, line: Line, context: Context) {
  match line.keyword {
    "tick" => {
      if @tick is not none { fail line.mistake(:repeated) }
      @tick = parse_tick(line)
    }
    "minimum" => {
      if @minimum is not none { fail line.mistake(:repeated) }
      @minimum = Minimum.of(context.parse_setting(line)) else fail line.mistake(:zero_minimum)
    }
    "pause" => {
      if @pause is not none { fail line.mistake(:repeated) }
      @pause = context.parse_setting(line)
    }
    "cards" => {
      if @cards is not none { fail line.mistake(:repeated) }
      @cards = parse_cards(line)
    }
    "region" => @add_region(line, context)
    "background" => {
      if @background is not none { fail line.mistake(:repeated) }
      @background = @regions.size
      @add_region(line, context)
    }
    else => fail line.mistake(:unknown_line)
  }
}

pub fn parse(text: Str, scale: Percent? = none) -> Recipe {
  claim never panics
  claim terminates

  lines = read_lines(text)
  context = Context {
    tick: lines.first_where(line => line.keyword == "tick"),
    background: lines.first_where(line => line.keyword == "background"),
    scale,
  }

  // A line may find a mistake in a later one that it needs, so the first that's found needn't be
  // the first in the recipe.
  var partial = Partial {}, earliest: Mistake? = none
  for line in lines {
    partial.add_line(line, context) catch found {
      if earliest is some(other) and other.rank() <= found.rank() { continue }
      earliest = found
    }
  }

  if earliest is some(mistake) { fail mistake }
  minimum = partial.minimum else fail Mistake { problem: :missing_minimum }
  pause = partial.pause else fail Mistake { problem: :missing_pause }
  if partial.regions.is_empty() { fail Mistake { problem: :missing_region } }
  Recipe {
    minimum,
    pause,
    regions: partial.regions,
    cards: partial.cards else 2,
    background: partial.background,
    tick: partial.tick,
    scale,
  }
}
