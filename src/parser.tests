import ./mistake { Problem }
import ./recipe { Written }
import ./samples { region_of }
import ./steps { max_ticks }

// Adds a line to a good recipe, and returns what's wrong with it.
pub fn problem_with(line: Str) -> Problem? {
  _ = parse("minimum 10\npause 30\nregion été soft 10 hard 10\n{line}") catch mistake {
    expect mistake.line == 4
    return mistake.problem
  }

  none
}

pub fn mistake_in(text: Str, scale: Percent? = none) -> Mistake? {
  _ = parse(text, scale) catch mistake { return mistake }
  none
}

// ---- Good recipes

test "a recipe may have comments, blank lines and names of several words" {
  text = """
    # Rue Mouffetard
    region  ciel d'été   soft 180 hard 0  # the top third

    pause 30
    region soft light soft 007 hard 4294967295
    minimum 10
    """
  expect parse(text) == Recipe {
    minimum: 10,
    pause: 30,
    regions: [
      region_of("ciel d'été", 180, 0),
      Region {
        ..region_of("soft light", 7, max_ticks),
        written: Written { soft: "007", hard: "4294967295" },
      },
    ],
  }
}

test "a recipe that's written out reads back the same" (
  minimum: Minimum,
  pause: Ticks,
  first: (Ticks, Ticks),
  rest: List<(Ticks, Ticks)>,
) {
  var text = "minimum {minimum}\npause {pause}\n", regions = List<Region>()
  for index, (soft, hard) in [first] + rest {
    text.add("region part {index} soft {soft} hard {hard}\n")
    regions.push(region_of("part {index}", soft, hard))
  }

  expect parse(text) == Recipe { minimum, pause, regions }
}

test "exposures are kept just as they were typed" {
  start = "tick 1s\nminimum 1s\npause 1s\nbackground a soft 007 hard 7\nregion b "
  other = each("7", "07.0s", "+0.00", "-2/6")
  (soft, hard) = each((other, "1"), ("1", other))
  expect parse(start + "soft {soft} hard {hard}").regions.map(region => region.written)
    == [Written { soft: "007", hard: "7" }, Written { soft, hard }]
}

test "one region may be the background" {
  text = "minimum 1\npause 1\nregion a soft 1 hard 2\nbackground b soft 3 hard 4"
  expect parse(text).background == 1
  expect parse(text).regions[1] == region_of("b", 3, 4)
  expect parse(text + "\nbackground c soft 1 hard 1") fails Mistake { problem: :repeated, line: 5 }
  expect problem_with("background été soft 1 hard 1") == :repeated_name
}

// The line that's drawn to go before a region's own.
type Filler = nothing | blank | comment

test "the background is the region that says so, wherever it and the settings stand" (
  drawn: List<(Ticks, Ticks, Filler)>,
  background: u8,
  settings_at: u8,
) {
  if drawn.is_empty() { return }
  position = Size(background % drawn.size)
  var text = "", regions = List<Region>()
  for at, (soft, hard, filler) in drawn {
    if at == settings_at % drawn.size { text.add("pause 0\nminimum 7\n") }
    if filler == :blank { text.add(" \n") }
    if filler == :comment { text.add("# background old soft 1 hard 1  # too flat\n") }
    keyword = if at == position { "background" } else { "region" }
    text.add("{keyword} part {at} soft {soft} hard {hard}\n")
    regions.push(region_of("part {at}", soft, hard))
  }

  expect parse(text) == Recipe { minimum: 7, pause: 0, regions, background: position }
}

test "the cards line may stand anywhere, and two cards are the same as no line" {
  var lines: List<Str> = ["minimum 10", "pause 30", "background a soft 1 hard 2"]
  without = parse(lines.join("\n"))
  expect without.cards == 2

  (line, cards) = each(("cards 1", Cards(1)), ("cards 2", Cards(2)), (" cards\t1 # big", Cards(1)))
  lines.insert(each(0..4), line)
  expect parse(lines.join("\n")) == Recipe { ..without, cards }
}

// ---- Mistakes

test "a mistake is reported with its line" {
  expect problem_with("region hiver soft 10 hard 10") is none
  expect problem_with("sky 10 10") == :unknown_line
  expect problem_with(each("minimum 10", "pause 5")) == :repeated
  expect problem_with("region ÉTÉ soft 1 hard 1") == :repeated_name
  expect problem_with("region a\u{1b}[2J soft 1 hard 1") == :unsafe_name
}

test "a pause of 0, or a background that comes first, can't be set again either" {
  expect parse("pause 0\npause 5") fails Mistake { problem: :repeated, line: 2 }
  expect parse("background a soft 1 hard 1\nbackground b soft 1 hard 1") fails Mistake {
    problem: :repeated,
    line: 2,
  }
}

test "a region needs a name and both exposures, in order" {
  line = each("region", "region soft 1 hard 1", "region a soft 1", "region a hard 1 soft 1")
  expect problem_with(line) == :bad_region
}

test "a setting is one number, and the minimum isn't 0" {
  expect parse(each("minimum", "pause 1 000")) fails Mistake { problem: :bad_setting, line: 1 }
  expect parse("minimum 0") fails Mistake { problem: :zero_minimum, line: 1 }
}

test "nothing that's left out is guessed" {
  expect parse("") fails Mistake { problem: :missing_minimum, line: none }
  expect parse("minimum 1") fails Mistake { problem: :missing_pause, line: none }
  expect parse("minimum 1\npause 1") fails Mistake { problem: :missing_region, line: none }
}

test "the cards line comes once, with just 1 or 2" {
  value = each("", "0", "3", "12", "01", "+1", "-1", "1.0", "1s", "one", "1 1", "1 pause 30")
  expect problem_with("cards {value}") == :bad_cards
  expect mistake_in("cards {each(1, 2)}\n\ncards {each(1, 2)}")
    == Mistake { problem: :repeated, line: 3 }
}
