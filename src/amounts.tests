import ./mistake { Problem }
import ./parser { mistake_in, parse, problem_with }
import ./recipe { Recipe }
import ./steps { max_ticks }

fn ticks_of(recipe: Recipe) -> List<(Ticks, Ticks)> {
  recipe.regions.map(region => (region.soft, region.hard))
}

// ---- Ticks and seconds

test "ticks are never rounded, wrapped or clamped" {
  ticks = each("1.5", "1,5", "ten", "4294967296", "99999999999999999999")
  expect problem_with("region a soft {ticks} hard 1") == :bad_ticks
  expect problem_with("region a soft 1 hard {ticks}") == :bad_ticks
}

test "seconds and ticks may be mixed, wherever the tick line stands" {
  var lines: List<Str> = ["minimum 0.2s", "pause 3s", "region a soft 14.2s hard 63"]
  lines.insert(each(0..4), "tick 0.02s")
  recipe = parse(lines.join("\n"))
  expect recipe.minimum == 10 and recipe.pause == 150 and ticks_of(recipe) == [(710, 63)]
  expect recipe.tick == seconds.read("0.02s")
}

test "any whole number of ticks can be written in seconds, and nothing in between" (
  ticks: Ticks,
  spare: u16,
  between: u16,
) {
  tick = 2 + Int(spare)
  length = ticks * tick
  start = "tick {tick / 1000}.{(tick % 1000).zero_pad(3)}s\nminimum 1\nregion a soft 1 hard 1\n"
  expect parse("{start}pause {length / 1000}.{(length % 1000).zero_pad(3)}s").pause == ticks

  odd = length + 1 + between % (tick - 1)
  expect parse("{start}pause {odd / 1000}.{(odd % 1000).zero_pad(3)}s") fails Mistake {
    problem: :part_of_a_tick,
    line: 4,
  }
}

test "the tick line comes once, with one length in seconds above 0" {
  expect problem_with(each("tick", "tick 1", "tick 0.1", "tick 0.1 s", "tick 1s 2s"))
    == :bad_tick_line
  expect problem_with(each("tick .1s", "tick 0.0001s", "tick -1s")) == :bad_seconds
  expect problem_with(each("tick 0s", "tick 0.000s")) == :zero_tick
  expect problem_with("tick 1s\n") is none
  expect parse("tick 1s\ntick 1s") fails Mistake { problem: :repeated, line: 2 }
}

test "a mistake in seconds names the line that has them" {
  (amount, problem) = each(
    ("1.25s", Problem.part_of_a_tick),
    ("1.2000s", Problem.bad_seconds),
    ("429496729.6s", Problem.too_long),
    ("1000000000000000000s", Problem.too_long),
    ("99999999999999999999999999999999999999999s", Problem.too_long),
  )
  line = each("minimum X", "pause X", "region a soft X hard 1", "background a soft 1 hard X")
  expect mistake_in("\n{line.replace("X", amount)}\ntick 0.1s") == Mistake { problem, line: 2 }
  expect parse("\n{line.replace("X", "0s")}") fails Mistake { problem: :no_tick, line: 2 }
}

test "a minimum in seconds isn't 0 either" {
  expect parse("tick 1s\nminimum 0.0s") fails Mistake { problem: :zero_minimum, line: 2 }
}

test "a bad tick line is blamed for itself, in its turn" {
  expect parse("minimum 1s\ntick 0s\nsky") fails Mistake { problem: :zero_tick, line: 2 }
  expect parse("minimum 1s\nsky\ntick 0s") fails Mistake { problem: :unknown_line, line: 2 }
  expect parse("pause 1.5s\nsky\ntick 1s") fails Mistake { problem: :part_of_a_tick, line: 1 }
}

// ---- Stops

test "stops count from the background through the same filter, wherever its line is" {
  var lines: List<Str> = ["tick 0.1s", "minimum 1", "pause 1", "region a soft -1/3 hard +1"]
  at = each(0..5)
  lines.insert(at, "background b soft 14.2s hard 63")
  expect ticks_of(parse(lines.join("\n")))
    == if at < 4 { [(142, 63), (113, 126)] } else { [(113, 126), (142, 63)] }
}

test "stops need a background, and can't be for the background or a setting" {
  amount = each("-1", "+1", "+0")
  expect problem_with("region a soft {amount} hard 1") == :no_background
  expect problem_with("region a soft 1 hard {amount}") == :no_background
  expect problem_with("background a soft {amount} hard 1") == :own_stops
  expect problem_with("background a soft 1 hard {amount}") == :own_stops
  expect mistake_in("{each("minimum", "pause")} {amount}\nbackground a soft 1 hard 1")
    == Mistake { problem: :bad_ticks, line: 1 }
}

test "a mistake in stops names the line that has them" {
  (exposures, problem) = each(
    ("soft +1s hard 0", Problem.bad_stops),
    ("soft -11 hard 0", Problem.extreme_stops),
    ("soft +1/100 hard 0", Problem.too_long),
    ("soft +0 hard +1/2", Problem.dark_background),
    ("soft +0 hard -0.01", Problem.dark_background),
  )
  expect mistake_in("\nregion a {exposures}\nbackground b soft 4294967295 hard 0")
    == Mistake { problem, line: 2 }
}

test "zero stops from no light are no light, however they're written" {
  zero = each("+0", "-0", "+0.00", "-0/7")
  text = "minimum 1\npause 1\nbackground a soft 0 hard 5\nregion b soft {zero} hard {zero}"
  expect ticks_of(parse(text)) == [(0, 5), (0, 5)]
}

test "a bad background is blamed for itself, and not the stops before it" {
  (exposures, problem) = each(
    ("soft 1", Problem.bad_region),
    ("soft ten hard 1", Problem.bad_ticks),
    ("soft 1s hard 1", Problem.no_tick),
    ("soft +1 hard 1", Problem.own_stops),
  )
  start = "region a soft +1 hard +1\n"
  expect mistake_in("{start}background b {exposures}") == Mistake { problem, line: 2 }
  expect mistake_in("{start}sky\nbackground b {exposures}")
    == Mistake { problem: :unknown_line, line: 2 }
}

type WholeStops = Int where -10 <= it <= 10

// The background is drawn as a share of the longest that fits, so that about half are too long.
test "stops are too long only if their background isn't, whatever the scale" (
  share: u8,
  change: WholeStops,
  scale: Percent?,
  filter: Filter,
  is_in_seconds: Bool,
) {
  percent = scale else 100
  limit = 100 * max_ticks + 50  // the least that's too long, in hundredths of a tick
  ticks = (limit - 1) / percent * (Int(share) + 1) / 128 + each(0, 1)
  amount = if is_in_seconds { "{ticks}s" } else { "{ticks}" }
  signed = if change < 0 { "{change}" } else { "+{change}" }
  (region, background) = match filter {
    :soft => ("soft {signed} hard +0", "soft {amount} hard 40")
    :hard => ("soft +0 hard {signed}", "soft 40 hard {amount}")
  }

  start = "tick 1s\nminimum 1\npause 1\n"
  text = "{start}region face {region}\nbackground street {background}"
  if ticks * percent >= limit {
    expect mistake_in(text, scale)?.line == 5
    expect mistake_in(text, scale) == mistake_in("{start}\nbackground street {background}", scale)
  } else if ticks * percent * 2.pow(max(change, 0)) >= limit {
    expect mistake_in(text, scale) == Mistake { problem: :too_long, line: 4 }
  } else {
    expect mistake_in(text, scale) is none
  }
}

test "stops that no background could make right are still their own line's mistake" {
  (amount, problem) = each(("+1s", Problem.bad_stops), ("+11", Problem.extreme_stops))
  expect mistake_in("region a soft {amount} hard 1\nbackground b soft 5000000000 hard 1")
    == Mistake { problem, line: 1 }
}

// ---- The scale

test "the scale multiplies every form of exposure, and neither setting" {
  text = "tick 1s\nminimum 10\npause 30s\nbackground a soft 45 hard 15s\nregion b soft +1 hard 0"
  recipe = parse(text, 70)
  expect recipe.minimum == 10 and recipe.pause == 30

  // Twice the background's rounded ticks would be 64.
  expect ticks_of(recipe) == [(32, 11), (63, 0)]
}

test "the limit on an exposure is on the ticks that it comes to" {
  start = "tick 1s\nminimum 1\npause 1\nbackground a "
  expect ticks_of(parse(start + "soft 8589934590 hard 8589934589s", 50)) == [(max_ticks, max_ticks)]
  expect parse(start + "soft 1 hard 8589934591", 50) fails Mistake { problem: :too_long, line: 4 }
  expect parse(start + "soft 2147483648 hard 1", 200) fails Mistake { problem: :too_long, line: 4 }
}

test "no scale makes part of a tick right" {
  expect parse("tick 0.1s\nregion a soft 1.25s hard 0", 200) fails Mistake {
    problem: :part_of_a_tick,
    line: 2,
  }
}
