// Reads a recipe file.

import unicode
import ./digits { is_digits }
import ./recipe { Cards, Minimum, Recipe, Region, Written }
import ./rounding { Exact, Percent }
import ./seconds { Seconds }
import ./steps { Filter, Ticks }
import ./stops

pub table Problem | message: Str {
  unknown_line    | "a line has to begin with tick, minimum, pause, cards, region or background"
  bad_setting     | "expected one number of ticks, as in `minimum 10` or `pause 30`"
  bad_cards       | "expected `cards 1` or `cards 2`"
  bad_region      | "expected a name and two exposures, as in `region sky soft 180 hard 40`"
  extra_exposure  | "a line has room for one region, with one soft and one hard exposure"
  bad_ticks       | "ticks have to be a whole number from 0 to 4294967295"
  bad_tick_line   | "expected one length in seconds, as in `tick 0.1s`"
  zero_tick       | "a tick has to be longer than 0s"
  bad_seconds     | "seconds have to be digits with up to three decimals, and then s, as in `14.2s`"
  no_tick         | "seconds need a line such as `tick 0.1s`, for the length of one tick"
  part_of_a_tick  | "seconds have to be a whole number of ticks"
  bad_stops       | "stops have to be written as `+1`, `-0.25` or `+4/3`, with at most two decimals"
  extreme_stops   | "stops are at most 10 either way, and a denominator is from 1 to 100"
  no_background   | "stops need a line such as `background street soft 120 hard 40` to count from"
  own_stops       | "the background can't be in stops, since they're counted from it"
  dark_background | "the background has no light through this filter, so stops would give none"
  too_long        | "this comes to more than 4294967295 ticks, the most that a step holds"
  zero_minimum    | "the minimum has to be at least 1 tick"
  repeated        | "an earlier line has already set this"
  repeated_name   | "an earlier region has the same name"
  unsafe_name     | "a name can't have control characters"
  missing_minimum | "there's no line such as `minimum 10`, for the shortest step in ticks"
  missing_pause   | "there's no line such as `pause 30`, for the ticks that a change of tools takes"
  missing_region  | "there's no line such as `region sky soft 180 hard 40`"
}

// A mistake has no line if it's something that the recipe leaves out.
pub data Mistake { problem: Problem, line: Int? = none }

type LineMistake { problem: Problem, line: Int }

// A line that says something. `words` are those after its keyword.
type Line { number: Int, keyword: Str, words: List<Str> }

// What amounts are worked out from. Its lines may come before or after those that need them.
type Context { tick: Line?, background: Line?, scale: Percent? }

// What the lines so far have said.
type Partial {
  tick: Seconds? = none,
  minimum: Minimum? = none,
  pause: Ticks? = none,
  cards: Cards? = none,
  regions: List<Region> = [],
  background: Size? = none,
  name_keys: Set<Text> = Set(),
}

fn parse_tick(words: [Str]) -> Seconds {
  [word] = words else fail Problem.bad_tick_line
  if not word.ends_with("s") { fail Problem.bad_tick_line }
  tick = seconds.read(word) else fail Problem.bad_seconds
  if tick.units.is_zero() { fail Problem.zero_tick }
  tick
}

// A mistake in the tick line is blamed on that line, and not on the one that needs it.
fn Context.tick_length(self) -> Seconds {
  line = @tick else fail Problem.no_tick
  parse_tick(line.words) catch problem { fail LineMistake { problem, line: line.number } }
}

// Reads ticks or seconds. There may be more ticks than a step holds.
fn Context.count_ticks(self, word: Str) -> Size {
  if not word.ends_with("s") {
    number = word.parse_digits(10) else fail Problem.bad_ticks
    return Size.of(number) else fail Problem.bad_ticks
  }

  length = seconds.read(word) else fail Problem.bad_seconds
  count = length.in_ticks(@tick_length()) else fail Problem.part_of_a_tick
  Size.of(count.to_u64() else fail Problem.too_long) else fail Problem.too_long
}

// What's wrong with an amount that comes to more than a step holds.
fn Context.excess_in(self, word: Str) -> Problem {
  if is_digits(word) and @scale is none { :bad_ticks } else { :too_long }
}

fn Context.parse_setting(self, words: [Str]) -> Ticks {
  [word] = words else fail Problem.bad_setting
  Ticks.of(@count_ticks(word)) else fail @excess_in(word)
}

fn parse_cards(words: [Str]) -> Cards {
  match words {
    ["1"] => 1
    ["2"] => 2
    else => fail Problem.bad_cards
  }
}

// Splits what follows `region` or `background` into the name's words and the exposures.
fn split_region(words: [Str]) -> ([Str], Written) {
  if words.size < 5 { fail Problem.bad_region }
  ["soft", soft, "hard", hard] = words.last_items(4) else fail Problem.bad_region
  (words[..words.size - 4], Written { soft, hard })
}

fn Context.percent(self) -> Percent { @scale else 100 }

// What stops count from, before any scale. A mistake in it is blamed on the background's line.
fn Context.background_ticks(self, filter: Filter) -> Size {
  line = @background else fail Problem.no_background
  {
    (_name, written) = split_region(line.words)
    word = if filter == :soft { written.soft } else { written.hard }
    if stops.is_signed(word) { fail Problem.own_stops }
    ticks = @count_ticks(word)
    if rounding.nearest_tick(Exact { ticks, percent: @percent() }) is none { fail @excess_in(word) }
    ticks
  } catch Problem(problem) {
    fail LineMistake { problem, line: line.number }
  }
}

fn Context.exact_exposure(self, word: Str, filter: Filter) -> Exact {
  percent = @percent()
  if not stops.is_signed(word) { return Exact { ticks: @count_ticks(word), percent } }
  if not stops.has_form(word) { fail Problem.bad_stops }
  change = stops.read(word) else fail Problem.extreme_stops
  ticks = @background_ticks(filter)
  if ticks == 0 and change.numerator != 0 { fail Problem.dark_background }
  Exact { ticks, stops: change, percent }
}

fn Context.parse_exposure(self, word: Str, filter: Filter) -> Ticks {
  rounding.nearest_tick(@exact_exposure(word, filter)) else fail @excess_in(word)
}

// Unicode doesn't call the blank Braille cell or an object's placeholder ignorable, but both can
// look blank.
fn is_invisible(c: Char) -> Bool {
  unicode.is_default_ignorable(c) or c is '\u{2800}' | '\u{fffc}'
}

// The name as it would look on the card, without characters such as a zero-width space.
fn visible_part(name: Str) -> Text {
  visible = unicode.split_where(name, is_invisible).join("")
  unicode.words(visible).join(" ")
}

// Whether a name seems to hold an exposure, even a miswritten one such as `Soft 1,5s`.
fn has_exposure(name: Str) -> Bool {
  lower = visible_part(name).lower_ascii()
  words = unicode.words(lower)
  for at in 1..words.size {
    if words[at - 1] is "soft" | "hard" and words[at].bytes.any(c => c.is_digit()) { return true }
  }

  false
}

fn Context.parse_region(self, words: [Str]) -> Region {
  (name_words, written) = split_region(words)
  name = name_words.join(" ")

  // The name is all the rest, so it would hide an exposure that's left over, or a whole region.
  if has_exposure(name) { fail Problem.extra_exposure }
  if name.chars.any(c => c.is_unsafe_to_print()) { fail Problem.unsafe_name }
  if visible_part(name).is_empty() { fail Problem.bad_region }
  soft = @parse_exposure(written.soft, :soft)
  hard = @parse_exposure(written.hard, :hard)
  Region { name, soft, hard, written }
}

fn Partial.add_region(edit self, words: [Str], context: Context) {
  region = context.parse_region(words)
  key = unicode.name_key(visible_part(region.name))
  if not @name_keys.add(key) { fail Problem.repeated_name }
  @regions.push(region)
}

fn Partial.add_line(edit self, line: Line, context: Context) {
  match line.keyword {
    "tick" => {
      if @tick is not none { fail Problem.repeated }
      @tick = parse_tick(line.words)
    }
    "minimum" => {
      if @minimum is not none { fail Problem.repeated }
      @minimum = Minimum.of(context.parse_setting(line.words)) else fail Problem.zero_minimum
    }
    "pause" => {
      if @pause is not none { fail Problem.repeated }
      @pause = context.parse_setting(line.words)
    }
    "cards" => {
      if @cards is not none { fail Problem.repeated }
      @cards = parse_cards(line.words)
    }
    "region" => @add_region(line.words, context)
    "background" => {
      if @background is not none { fail Problem.repeated }
      @background = @regions.size
      @add_region(line.words, context)
    }
    else => fail Problem.unknown_line
  }
}

// An editor may start a new line at any of these, though `Str.lines` doesn't. If one were missed, a
// comment would run on into the next line.
fn is_line_break(c: Char) -> Bool {
  c is '\r' | '\u{b}' | '\u{c}' | '\u{85}' | '\u{2028}' | '\u{2029}'
}

fn read_lines(text: Str) -> List<Line> {
  // `lines` also drops the byte-order mark that some editors begin a file with.
  all_lines = text.lines().flat_map(line => unicode.split_where(line, is_line_break))
  var lines = List<Line>()
  for index, line in all_lines {
    (content, _comment) = line.cut('#')
    words = unicode.words(content).list()
    keyword = words.first() else continue
    lines.push(Line { number: index + 1, keyword, words: copy words[1..] })
  }

  lines
}

pub fn parse(text: Str, scale: Percent? = none) -> Recipe {
  claim never panics
  claim terminates

  lines = read_lines(text)
  context = Context {
    tick: lines.first_where(line => line.keyword == "tick"),
    background: lines.first_where(line => line.keyword == "background"),
    scale,
  }

  // A line may find a mistake in a later one that it needs, so the first that's found needn't be
  // the first in the recipe.
  var partial = Partial {}, mistakes = List<LineMistake>()
  for line in lines {
    partial.add_line(line, context) catch e {
      mistakes.push(match e {
        Problem(problem) => LineMistake { problem, line: line.number }
        LineMistake(elsewhere) => elsewhere
      })
    }
  }

  if mistakes.min_by(mistake => mistake.line) is some(first) {
    fail Mistake { problem: first.problem, line: first.line }
  }

  minimum = partial.minimum else fail Mistake { problem: :missing_minimum }
  pause = partial.pause else fail Mistake { problem: :missing_pause }
  if partial.regions.is_empty() { fail Mistake { problem: :missing_region } }
  Recipe {
    minimum,
    pause,
    regions: partial.regions,
    cards: partial.cards else 2,
    background: partial.background,
    tick: partial.tick,
    scale,
  }
}
