import ./mistake { Problem }
import ./recipe { Written }
import ./samples { region_of }
import ./steps { max_ticks }

// Adds a line to a good recipe, and returns what's wrong with it.
pub fn problem_with(line: Str) -> Problem? {
  _ = parse("minimum 10\npause 30\nregion été soft 10 hard 10\n{line}") catch mistake {
    expect mistake.line == 4
    return mistake.problem
  }

  none
}

pub fn mistake_in(text: Str, scale: Percent? = none) -> Mistake? {
  _ = parse(text, scale) catch mistake { return mistake }
  none
}

test "a recipe may have comments, blank lines and names of several words" {
  text = """
    # Rue Mouffetard
    region  ciel d'été   soft 180 hard 0  # the top third

    pause 30
    region soft light soft 007 hard 4294967295
    minimum 10
    """
  expect parse(text) == Recipe {
    minimum: 10,
    pause: 30,
    regions: [
      region_of("ciel d'été", 180, 0),
      Region {
        ..region_of("soft light", 7, max_ticks),
        written: Written { soft: "007", hard: "4294967295" },
      },
    ],
  }
}

test "a byte-order mark, CR LF and no-break spaces change nothing" {
  expect parse("\u{feff}minimum\u{a0}10\r\npause\t30\r\nregion a soft 1 hard 2\r\n")
    == parse("minimum 10\npause 30\nregion a soft 1 hard 2")
}

test "a recipe that's written out reads back the same" (
  minimum: Minimum,
  pause: Ticks,
  first: (Ticks, Ticks),
  rest: List<(Ticks, Ticks)>,
) {
  var text = "minimum {minimum}\npause {pause}\n", regions = List<Region>()
  for index, (soft, hard) in [first] + rest {
    text.add("region part {index} soft {soft} hard {hard}\n")
    regions.push(region_of("part {index}", soft, hard))
  }

  expect parse(text) == Recipe { minimum, pause, regions }
}

// The line that's drawn to go before a region's own.
type Filler = nothing | blank | comment

test "the background is the region that says so, wherever it and the settings stand" (
  drawn: List<(Ticks, Ticks, Filler)>,
  background: u8,
  settings_at: u8,
) {
  if drawn.is_empty() { return }
  position = Size(background % drawn.size)
  var text = "", regions = List<Region>()
  for at, (soft, hard, filler) in drawn {
    if at == settings_at % drawn.size { text.add("pause 0\nminimum 7\n") }
    if filler == :blank { text.add(" \n") }
    if filler == :comment { text.add("# background old soft 1 hard 1  # too flat\n") }
    keyword = if at == position { "background" } else { "region" }
    text.add("{keyword} part {at} soft {soft} hard {hard}\n")
    regions.push(region_of("part {at}", soft, hard))
  }

  expect parse(text) == Recipe { minimum: 7, pause: 0, regions, background: position }
}

test "a mistake is reported with its line" {
  expect problem_with("region hiver soft 10 hard 10") is none
  expect problem_with("sky 10 10") == :unknown_line
  expect problem_with(each("minimum 10", "pause 5")) == :repeated
  expect problem_with("region ÉTÉ soft 1 hard 1") == :repeated_name
  expect problem_with("region a\u{1b}[2J soft 1 hard 1") == :unsafe_name
}

test "blank lines and comments count toward a mistake's line, and only the first is reported" {
  expect parse("\n# notes\n \r\nsky\nminimum 0") fails Mistake { problem: :unknown_line, line: 4 }
}

test "a pause of 0, or a background that comes first, can't be set again either" {
  expect parse("pause 0\npause 5") fails Mistake { problem: :repeated, line: 2 }
  expect parse("background a soft 1 hard 1\nbackground b soft 1 hard 1") fails Mistake {
    problem: :repeated,
    line: 2,
  }
}

test "a region needs a name and both exposures, in order" {
  line = each("region", "region soft 1 hard 1", "region a soft 1", "region a hard 1 soft 1")
  expect problem_with(line) == :bad_region
}

test "ticks are never rounded, wrapped or clamped" {
  ticks = each("1.5", "1,5", "ten", "4294967296", "99999999999999999999")
  expect problem_with("region a soft {ticks} hard 1") == :bad_ticks
  expect problem_with("region a soft 1 hard {ticks}") == :bad_ticks
}

test "a setting is one number, and the minimum isn't 0" {
  expect parse(each("minimum", "pause 1 000")) fails Mistake { problem: :bad_setting, line: 1 }
  expect parse("minimum 0") fails Mistake { problem: :zero_minimum, line: 1 }
}

test "nothing that's left out is guessed" {
  expect parse("") fails Mistake { problem: :missing_minimum, line: none }
  expect parse("minimum 1") fails Mistake { problem: :missing_pause, line: none }
  expect parse("minimum 1\npause 1") fails Mistake { problem: :missing_region, line: none }
}

test "one region may be the background" {
  text = "minimum 1\npause 1\nregion a soft 1 hard 2\nbackground b soft 3 hard 4"
  expect parse(text).background == 1
  expect parse(text).regions[1] == region_of("b", 3, 4)
  expect parse(text + "\nbackground c soft 1 hard 1") fails Mistake { problem: :repeated, line: 5 }
  expect problem_with("background été soft 1 hard 1") == :repeated_name
}

test "a comment that ends with a lone CR doesn't swallow the next region" {
  text = "minimum 10\npause 30\nregion face soft 100 hard 40 # lighter\rregion sky soft 180 hard 40"
  expect parse(text).regions.map(region => region.name) == ["face", "sky"]
}

// All that Unicode says must end a line.
table Ending          | chars: Str {
  lf                  | "\n"
  cr_lf               | "\r\n"
  cr                  | "\r"
  vertical_tab        | "\u{b}"
  form_feed           | "\u{c}"
  next_line           | "\u{85}"
  line_separator      | "\u{2028}"
  paragraph_separator | "\u{2029}"
}

test "every line is read and counted, however each one ends" (
  drawn: List<(Ticks, Ticks, Bool, Ending)>,
) {
  if drawn.is_empty() { return }
  var text = "minimum 10\npause 30\n", regions = List<Region>()
  for at, (soft, hard, has_comment, ending) in drawn {
    text.add("region part {at} soft {soft} hard {hard}")
    if has_comment { text.add(" # déjà vu…") }
    text.add(ending.chars)
    regions.push(region_of("part {at}", soft, hard))
  }

  expect parse(text) == Recipe { minimum: 10, pause: 30, regions }
  expect parse(text + "sky") fails Mistake { problem: :unknown_line, line: drawn.size + 3 }
}

fn ticks_of(recipe: Recipe) -> List<(Ticks, Ticks)> {
  recipe.regions.map(region => (region.soft, region.hard))
}

test "seconds and ticks may be mixed, wherever the tick line stands" {
  var lines: List<Str> = ["minimum 0.2s", "pause 3s", "region a soft 14.2s hard 63"]
  lines.insert(each(0..4), "tick 0.02s")
  recipe = parse(lines.join("\n"))
  expect recipe.minimum == 10 and recipe.pause == 150 and ticks_of(recipe) == [(710, 63)]
  expect recipe.tick == seconds.read("0.02s")
}

test "any whole number of ticks can be written in seconds, and nothing in between" (
  ticks: Ticks,
  spare: u16,
  between: u16,
) {
  tick = 2 + Int(spare)
  length = ticks * tick
  start = "tick {tick / 1000}.{(tick % 1000).zero_pad(3)}s\nminimum 1\nregion a soft 1 hard 1\n"
  expect parse("{start}pause {length / 1000}.{(length % 1000).zero_pad(3)}s").pause == ticks

  odd = length + 1 + between % (tick - 1)
  expect parse("{start}pause {odd / 1000}.{(odd % 1000).zero_pad(3)}s") fails Mistake {
    problem: :part_of_a_tick,
    line: 4,
  }
}

test "the tick line comes once, with one length in seconds above 0" {
  expect problem_with(each("tick", "tick 1", "tick 0.1", "tick 0.1 s", "tick 1s 2s"))
    == :bad_tick_line
  expect problem_with(each("tick .1s", "tick 0.0001s", "tick -1s")) == :bad_seconds
  expect problem_with(each("tick 0s", "tick 0.000s")) == :zero_tick
  expect problem_with("tick 1s\n") is none
  expect parse("tick 1s\ntick 1s") fails Mistake { problem: :repeated, line: 2 }
}

test "a mistake in seconds names the line that has them" {
  (amount, problem) = each(
    ("1.25s", Problem.part_of_a_tick),
    ("1.2000s", Problem.bad_seconds),
    ("429496729.6s", Problem.too_long),
    ("1000000000000000000s", Problem.too_long),
    ("99999999999999999999999999999999999999999s", Problem.too_long),
  )
  line = each("minimum X", "pause X", "region a soft X hard 1", "background a soft 1 hard X")
  expect mistake_in("\n{line.replace("X", amount)}\ntick 0.1s") == Mistake { problem, line: 2 }
  expect parse("\n{line.replace("X", "0s")}") fails Mistake { problem: :no_tick, line: 2 }
}

test "a minimum in seconds isn't 0 either" {
  expect parse("tick 1s\nminimum 0.0s") fails Mistake { problem: :zero_minimum, line: 2 }
}

test "a bad tick line is blamed for itself, in its turn" {
  expect parse("minimum 1s\ntick 0s\nsky") fails Mistake { problem: :zero_tick, line: 2 }
  expect parse("minimum 1s\nsky\ntick 0s") fails Mistake { problem: :unknown_line, line: 2 }
  expect parse("pause 1.5s\nsky\ntick 1s") fails Mistake { problem: :part_of_a_tick, line: 1 }
}

test "stops count from the background through the same filter, wherever its line is" {
  var lines: List<Str> = ["tick 0.1s", "minimum 1", "pause 1", "region a soft -1/3 hard +1"]
  at = each(0..5)
  lines.insert(at, "background b soft 14.2s hard 63")
  expect ticks_of(parse(lines.join("\n")))
    == if at < 4 { [(142, 63), (113, 126)] } else { [(113, 126), (142, 63)] }
}

test "stops need a background, and can't be for the background or a setting" {
  amount = each("-1", "+1", "+0")
  expect problem_with("region a soft {amount} hard 1") == :no_background
  expect problem_with("region a soft 1 hard {amount}") == :no_background
  expect problem_with("background a soft {amount} hard 1") == :own_stops
  expect problem_with("background a soft 1 hard {amount}") == :own_stops
  expect mistake_in("{each("minimum", "pause")} {amount}\nbackground a soft 1 hard 1")
    == Mistake { problem: :bad_ticks, line: 1 }
}

test "a mistake in stops names the line that has them" {
  (exposures, problem) = each(
    ("soft +1s hard 0", Problem.bad_stops),
    ("soft -11 hard 0", Problem.extreme_stops),
    ("soft +1/100 hard 0", Problem.too_long),
    ("soft +0 hard +1/2", Problem.dark_background),
    ("soft +0 hard -0.01", Problem.dark_background),
  )
  expect mistake_in("\nregion a {exposures}\nbackground b soft 4294967295 hard 0")
    == Mistake { problem, line: 2 }
}

test "zero stops from no light are no light, however they're written" {
  zero = each("+0", "-0", "+0.00", "-0/7")
  text = "minimum 1\npause 1\nbackground a soft 0 hard 5\nregion b soft {zero} hard {zero}"
  expect ticks_of(parse(text)) == [(0, 5), (0, 5)]
}

test "a bad background is blamed for itself, and not the stops before it" {
  (exposures, problem) = each(
    ("soft 1", Problem.bad_region),
    ("soft ten hard 1", Problem.bad_ticks),
    ("soft 1s hard 1", Problem.no_tick),
    ("soft +1 hard 1", Problem.own_stops),
  )
  start = "region a soft +1 hard +1\n"
  expect mistake_in("{start}background b {exposures}") == Mistake { problem, line: 2 }
  expect mistake_in("{start}sky\nbackground b {exposures}")
    == Mistake { problem: :unknown_line, line: 2 }
}

type WholeStops = Int where -10 <= it <= 10

// The background is drawn as a share of the longest that fits, so that about half are too long.
test "stops are too long only if their background isn't, whatever the scale" (
  share: u8,
  change: WholeStops,
  scale: Percent?,
  filter: Filter,
  is_in_seconds: Bool,
) {
  percent = scale else 100
  limit = 100 * max_ticks + 50  // the least that's too long, in hundredths of a tick
  ticks = (limit - 1) / percent * (Int(share) + 1) / 128 + each(0, 1)
  amount = if is_in_seconds { "{ticks}s" } else { "{ticks}" }
  signed = if change < 0 { "{change}" } else { "+{change}" }
  (region, background) = match filter {
    :soft => ("soft {signed} hard +0", "soft {amount} hard 40")
    :hard => ("soft +0 hard {signed}", "soft 40 hard {amount}")
  }

  start = "tick 1s\nminimum 1\npause 1\n"
  text = "{start}region face {region}\nbackground street {background}"
  if ticks * percent >= limit {
    expect mistake_in(text, scale)?.line == 5
    expect mistake_in(text, scale) == mistake_in("{start}\nbackground street {background}", scale)
  } else if ticks * percent * 2.pow(max(change, 0)) >= limit {
    expect mistake_in(text, scale) == Mistake { problem: :too_long, line: 4 }
  } else {
    expect mistake_in(text, scale) is none
  }
}

test "stops that no background could make right are still their own line's mistake" {
  (amount, problem) = each(("+1s", Problem.bad_stops), ("+11", Problem.extreme_stops))
  expect mistake_in("region a soft {amount} hard 1\nbackground b soft 5000000000 hard 1")
    == Mistake { problem, line: 1 }
}

test "exposures are kept just as they were typed" {
  start = "tick 1s\nminimum 1s\npause 1s\nbackground a soft 007 hard 7\nregion b "
  other = each("7", "07.0s", "+0.00", "-2/6")
  (soft, hard) = each((other, "1"), ("1", other))
  expect parse(start + "soft {soft} hard {hard}").regions.map(region => region.written)
    == [Written { soft: "007", hard: "7" }, Written { soft, hard }]
}

test "the scale multiplies every form of exposure, and neither setting" {
  text = "tick 1s\nminimum 10\npause 30s\nbackground a soft 45 hard 15s\nregion b soft +1 hard 0"
  recipe = parse(text, 70)
  expect recipe.minimum == 10 and recipe.pause == 30

  // Twice the background's rounded ticks would be 64.
  expect ticks_of(recipe) == [(32, 11), (63, 0)]
}

test "the limit on an exposure is on the ticks that it comes to" {
  start = "tick 1s\nminimum 1\npause 1\nbackground a "
  expect ticks_of(parse(start + "soft 8589934590 hard 8589934589s", 50)) == [(max_ticks, max_ticks)]
  expect parse(start + "soft 1 hard 8589934591", 50) fails Mistake { problem: :too_long, line: 4 }
  expect parse(start + "soft 2147483648 hard 1", 200) fails Mistake { problem: :too_long, line: 4 }
}

test "no scale makes part of a tick right" {
  expect parse("tick 0.1s\nregion a soft 1.25s hard 0", 200) fails Mistake {
    problem: :part_of_a_tick,
    line: 2,
  }
}

test "the cards line may stand anywhere, and two cards are the same as no line" {
  var lines: List<Str> = ["minimum 10", "pause 30", "background a soft 1 hard 2"]
  without = parse(lines.join("\n"))
  expect without.cards == 2

  (line, cards) = each(("cards 1", Cards(1)), ("cards 2", Cards(2)), (" cards\t1 # big", Cards(1)))
  lines.insert(each(0..4), line)
  expect parse(lines.join("\n")) == Recipe { ..without, cards }
}

test "the cards line comes once, with just 1 or 2" {
  value = each("", "0", "3", "12", "01", "+1", "-1", "1.0", "1s", "one", "1 1", "1 pause 30")
  expect problem_with("cards {value}") == :bad_cards
  expect mistake_in("cards {each(1, 2)}\n\ncards {each(1, 2)}")
    == Mistake { problem: :repeated, line: 3 }
}
