// What the printer wants, and how it's read from a recipe file.

import unicode
import ./steps { Filter, Ticks, max_ticks }

pub type Minimum = Int where 1 <= it <= max_ticks

pub data Region { name: Text, soft: Ticks, hard: Ticks }

pub data Recipe {
  minimum: Minimum,  // the shortest step that the printer can perform
  pause: Ticks,      // how long the printer needs to change tools
  regions: List<Region>,
  background: Size? = none,  // the position of a region to keep tools off, if that can be done
}

// A pause is a step too, so it's never shorter than the minimum.
pub fn Recipe.pause_ticks(self) -> Ticks { max(@pause, @minimum) }

pub fn Region.wanted(self, filter: Filter) -> Ticks {
  match filter {
    :soft => @soft
    :hard => @hard
  }
}

pub table Problem | message: Str {
  unknown_line    | "a line has to begin with minimum, pause, region or background"
  bad_setting     | "expected one number of ticks, as in `minimum 10` or `pause 30`"
  bad_region      | "expected a name and two exposures, as in `region sky soft 180 hard 40`"
  extra_exposure  | "a line has room for one region, with one soft and one hard exposure"
  bad_ticks       | "ticks have to be a whole number from 0 to 4294967295"
  zero_minimum    | "the minimum has to be at least 1 tick"
  repeated        | "an earlier line has already set this"
  repeated_name   | "an earlier region has the same name"
  unsafe_name     | "a name can't have control characters"
  missing_minimum | "there's no line such as `minimum 10`, for the shortest step in ticks"
  missing_pause   | "there's no line such as `pause 30`, for the ticks that a change of tools takes"
  missing_region  | "there's no line such as `region sky soft 180 hard 40`"
}

// A mistake has no line if it's something that the recipe leaves out.
pub data Mistake { problem: Problem, line: Int? = none }

// What the lines so far have said.
type Partial {
  minimum: Minimum? = none,
  pause: Ticks? = none,
  regions: List<Region> = [],
  background: Size? = none,
  name_keys: Set<Text> = Set(),
}

fn parse_ticks(word: Str) -> Ticks {
  number = word.parse_digits(10) else fail Problem.bad_ticks
  Ticks.of(number) else fail Problem.bad_ticks
}

fn parse_setting(words: [Str]) -> Ticks {
  [word] = words else fail Problem.bad_setting
  parse_ticks(word)
}

// The name as it would look on the card, without characters such as a zero-width space.
fn visible_part(name: Str) -> Text {
  visible = unicode.split_where(name, c => unicode.is_default_ignorable(c)).join("")
  unicode.words(visible).join(" ")
}

// Whether these words include ticks for a filter, such as `soft 180`.
fn has_exposure(words: [Str]) -> Bool {
  for at in 1..words.size {
    if words[at - 1] is "soft" | "hard" and words[at].bytes.all(c => c.is_digit()) { return true }
  }

  false
}

fn parse_region(words: [Str]) -> Region {
  if words.size < 5 { fail Problem.bad_region }
  ["soft", soft, "hard", hard] = words.last_items(4) else fail Problem.bad_region

  // The name is all the rest, so it would hide an exposure that's left over, or a whole region.
  name_words = words[..words.size - 4]
  if has_exposure(name_words) { fail Problem.extra_exposure }
  name = name_words.join(" ")
  if name.chars.any(c => c.is_unsafe_to_print()) { fail Problem.unsafe_name }
  if visible_part(name).is_empty() { fail Problem.bad_region }
  Region { name, soft: parse_ticks(soft), hard: parse_ticks(hard) }
}

fn Partial.add_region(edit self, take region: Region) {
  key = unicode.name_key(visible_part(region.name))
  if not @name_keys.add(key) { fail Problem.repeated_name }
  @regions.push(region)
}

fn Partial.add_line(edit self, line: Str) {
  (content, _comment) = line.cut('#')
  words = unicode.words(content).list()
  keyword = words.first() else return
  match keyword {
    "minimum" => {
      if @minimum is not none { fail Problem.repeated }
      @minimum = Minimum.of(parse_setting(words[1..])) else fail Problem.zero_minimum
    }
    "pause" => {
      if @pause is not none { fail Problem.repeated }
      @pause = parse_setting(words[1..])
    }
    "region" => @add_region(parse_region(words[1..]))
    "background" => {
      if @background is not none { fail Problem.repeated }
      @background = @regions.size
      @add_region(parse_region(words[1..]))
    }
    else => fail Problem.unknown_line
  }
}

// An editor may start a new line at any of these, though `Str.lines` doesn't. If one were missed, a
// comment would run on into the next line.
fn is_line_break(c: Char) -> Bool {
  c is '\r' | '\u{b}' | '\u{c}' | '\u{85}' | '\u{2028}' | '\u{2029}'
}

pub fn parse(text: Str) -> Recipe {
  claim never panics
  claim terminates

  // `lines` also drops the byte-order mark that some editors begin a file with.
  lines = text.lines().flat_map(line => unicode.split_where(line, is_line_break))
  var partial = Partial {}
  for index, line in lines {
    partial.add_line(line) catch problem { fail Mistake { problem, line: index + 1 } }
  }

  minimum = partial.minimum else fail Mistake { problem: :missing_minimum }
  pause = partial.pause else fail Mistake { problem: :missing_pause }
  if partial.regions.is_empty() { fail Mistake { problem: :missing_region } }
  Recipe { minimum, pause, regions: partial.regions, background: partial.background }
}
