import random
import ./every_shading { Shaded, every_shading }
import ./every_sparing { is_impossible_to_spare, least_shade }
import ./recipe { Cards, Recipe }
import ./samples { recipe_of }

fn soft_goal(
  wanted: [Ticks],
  minimum: Minimum,
  pause: Ticks,
  background: Size? = none,
  cards: Cards = 2,
) -> Goal {
  recipe = recipe_of(wanted.map(soft => (soft, Ticks(0))), minimum, pause)
  Goal(Recipe { ..recipe, cards, background }, :soft)
}

// Describes the steps for these soft exposures, with a minimum of 10 and pauses of 30.
fn outline(wanted: [Ticks], background: Size? = none, cards: Cards = 2) -> Text {
  arrange(soft_goal(wanted, 10, 30, background, cards))
    .map(exposure => {
      tools = [exposure.hands.left, exposure.hands.right].filter_map(hand => hand)
      "{exposure.action.name} {exposure.ticks} {tools.sorted()}"
    })
    .join(", ")
}

test "regions that want the same light share one plain exposure" {
  expect outline([120]) == "base 120 []"
  expect outline([120, 120, 120]) == "base 120 []"
}

test "a lighter region is shaded, and a darker one gets more afterward" {
  expect outline([120, 100, 180, 120]) == "base 20 [1], base 100 [], addition 60 [2]"
}

test "a region that wants no light is shaded throughout" {
  expect outline([120, 0, 120]) == "base 120 [1]"
}

test "a difference that's under the minimum is made by shading and adding back" {
  expect outline([120, 120, 120, 121]) == "base 10 [3], base 110 [], addition 11 [3]"
  expect outline([120, 120, 120, 119]) == "base 11 [3], base 109 [], addition 10 [3]"
}

test "the base is lower when there's too much to shade" {
  expect outline([20, 20, 20, 120, 120, 120, 120])
    == "base 20 [], addition 100 [3, 4], addition 100 [5, 6]"
}

test "there's no base when three regions want no light" {
  expect outline([0, 0, 0, 50]) == "addition 50 [3]"
}

test "the base may be a minimum step below a region's ticks, or above them" {
  expect outline([0, 0, 100, 105]) == "base 90 [0, 1], addition 15 [3], addition 10 [2]"
  expect outline([0, 25, 30, 35]) == "base 20 [0, 1], base 15 [0, 2], base 10 [0, 3]"
}

test "of two plans that take as long, the one with less time holding tools wins" {
  expect outline([100, 120, 120]) == "base 20 [0], base 100 []"
  expect outline([120, 100, 100]) == "base 100 [], addition 20 [0]"
  expect outline([0, 50, 50]) == "base 50 [0]"
}

test "the background sets the base, even if another would be less work" {
  expect outline([100, 120, 120]) == "base 20 [0], base 100 []"
  expect outline([100, 120, 120], background: 0) == "base 100 [], addition 20 [1, 2]"
}

test "the background gets a tool when the rest would take more than two hands to shade" {
  expect outline([120, 20, 20, 20], background: 0) == "base 20 [], addition 100 [0]"
}

test "a region is only shaded for longer than it needs if that spares the background" {
  expect outline([38, 14, 32]) == "base 14 [], addition 24 [0], addition 18 [2]"
  expect outline([38, 14, 32], background: 0) == "base 20 [1, 2], base 18 [1], addition 14 [1, 2]"
}

test "two regions are shaded for the whole base if nothing less will do" {
  expect outline([15, 12, 12], background: 0) == "base 15 [1, 2], addition 12 [1, 2]"
}

test "no pause splits a step of the sparing search in two" {
  steps = outline([113, 125, 53, 68, 114, 79, 38, 132], background: 0)
  expect steps.starts_with("base 20 [5, 6], ") and not steps.contains("[0")
}

test "one card may call for another base" {
  expect outline([100, 130, 130, 100]) == "base 100 [], addition 30 [1, 2]"
  expect outline([100, 130, 130, 100], cards: 1) == "base 30 [0, 3], base 100 []"
}

test "the background still comes first with one card, though it takes another step" {
  expect outline([100, 130, 130], background: 0, cards: 1)
    == "base 100 [], addition 30 [1], addition 30 [2]"
}

test "a card's time in both hands counts once" {
  // Two paddles for those 20 ticks would take as long, and their base is tried first.
  expect outline([120, 100, 100], cards: 1) == "base 100 [], addition 20 [0]"
}

test "the sparing search chooses among plans with one card too" {
  expect outline([38, 14, 32], background: 0, cards: 1)
    == "base 24 [1, 2], base 14 [], addition 18 [2]"
  expect outline([15, 12, 12], background: 0, cards: 1)
    == "base 15 [1, 2], addition 12 [1], addition 12 [2]"
}

// Every three exposures that are no light, or from a minimum of 3 up to `longest`.
fn small_prints(longest: Int) -> List<List<Ticks>> {
  var amounts: List<Ticks> = [0], prints = List<List<Ticks>>()
  for ticks in 3..=longest { amounts.push(Ticks(ticks)) }
  for a in amounts {
    for b in amounts {
      for c in amounts {
        if a <= b <= c { prints.push([a, b, c]) }
      }
    }
  }

  prints
}

// Whether any of these ways to divide the base leaves each region owed nothing, or a whole step.
fn can_finish(ways: [Shaded], wanted: [Ticks]) -> Bool {
  ways.any(way => [0, 1, 2].all(region => {
    owed = wanted[region] - (way.base - way.shade[region])
    owed == 0 or owed >= 3
  }))
}

// The limits in the next two tests are what the search achieves today. Lower them if it improves,
// and don't raise them.
test "the background is left alone in most of the small prints where any plan could do so" {
  shadings = every_shading(longest: 12, minimum: 3).keys()
  var possible = 0, missed = 0
  for background_ticks in 3..=12 {
    // With no tool on it, the background gets all of the base and nothing else.
    ways = shadings.filter(way => way.base == background_ticks)
    for others in small_prints(14) {
      is_possible = can_finish(ways, others)
      expect is_possible
        != is_impossible_to_spare(background_ticks, others.map(ticks => Int(ticks)), 3)
      if not is_possible { continue }
      possible += 1
      wanted = others + [Ticks(background_ticks)]
      exposures = arrange(soft_goal(wanted, 3, 5, background: 3))
      if exposures.any(exposure => exposure.hands.has(3)) { missed += 1 }
    }
  }

  expect possible == 4229
  expect missed <= 2
}

test "trying every base would seldom give a quicker plan" {
  (cards, division, most_slower, most_lost) = each(
    (Cards(2), Division.greedy, 24, 44),
    (Cards(1), Division.greedy, 38, 71),
    (Cards(2), Division.fewest, 83, 235),
    (Cards(1), Division.fewest, 98, 264),
  )
  var slower = 0, lost_ticks = 0
  prints = small_prints(20)
  for wanted in prints {
    goal = soft_goal(wanted, 3, 5, cards: cards)
    chosen = arrange(goal).sum(step => 5 + step.ticks)
    var quickest = chosen
    for base in 0..=26 {
      exposures = around_base(goal, Ticks(base), division) else continue
      quickest = min(quickest, exposures.sum(step => 5 + step.ticks))
    }

    if quickest < chosen { slower += 1 }
    lost_ticks += chosen - quickest
  }

  expect prints.size == 1330
  expect slower <= most_slower
  expect lost_ticks <= most_lost
}

// The best that the quick search's bases allow, for a minimum of 3 and pauses of 5. `fewest` has
// the steps that each shading of four regions takes.
fn least_effort(goal: Goal, fewest: Map<Shaded, Int>) -> Effort? {
  wanted = goal.wanted
  var efforts = List<Effort>()
  for base in wanted.flat_map(ticks => [ticks - 3, ticks, ticks + 3]) {
    shade = wanted.map(ticks => least_shade(ticks, base, 3))
    needed = shade.filter(ticks => ticks > 0)
    if base < 3 or needed.size > 4 { continue }
    shaded = Shaded { base, shade: needed + List.filled(4 - needed.size, 0) }
    step_count = fewest.get(shaded) else continue

    extra = List.filled_by(wanted.size, at => Ticks(wanted[at] - (base - shade[at])))
    added = effort(goal, additions.schedule(extra, :soft, 3, goal.cards))
    efforts.push(Effort {
      disturbs_background: added.disturbs_background
        or (goal.background is some(region) and shade[region] > 0),
      running_ticks: added.running_ticks + base + 5 * step_count,
      tool_ticks: added.tool_ticks + shade.sum(),
    })
  }

  efforts.min()
}

test "no base with up to four regions to shade could be done better in fewer steps" {
  set_time_limit(120s)
  fewest = every_shading(longest: 16, minimum: 3, region_count: 4)
  var rng = random.new(1)
  for _ in 0..2000 {
    drawn = List.filled_by(rng.between(2, 7), _ => rng.between(2, 13))
    wanted = drawn.map(ticks => Ticks(if ticks < 3 { 0 } else { ticks }))
    background: Size? = if rng.below(2) == 0 { 0 } else { none }
    goal = soft_goal(wanted, 3, 5, background, Cards(rng.between(1, 2)))
    least = least_effort(goal, fewest) else continue
    expect effort(goal, arrange(goal)) <= least
  }
}

// A hand that's drawn as 4 is empty.
type Hand = Int where 0 <= it <= 4
type KnownSteps = List<(Hand, Hand, u32)> where 1 <= it.size <= 7

test "a print takes no more steps than any shading of four regions that gives it, however long" (
  drawn: KnownSteps,
  spare: u32,
  has_short_steps: Bool,
) {
  minimum = 1 + Int(spare) / 16
  var light = List.filled(5, 0)
  for (left, right, distance) in drawn {
    ticks = minimum + if has_short_steps { Int(distance) % 3 } else { Int(distance) / 16 }
    for region in 0..5 {
      if region == 4 or (region != left and region != right) { light[region] += ticks }
    }
  }

  wanted = light.map(ticks => Ticks(ticks))
  goal = soft_goal(wanted, minimum, minimum, background: 4)
  chosen = effort(goal, arrange(goal))
  expect not chosen.disturbs_background
  expect chosen.running_ticks <= light[4] + minimum * drawn.size
}

// Draws 1,000 prints, and counts those with a tool on the background that may be needless. Each
// pair is a range: the background's ticks, how many other regions, and their ticks in percent.
fn misses(background: (Int, Int), others: (Int, Int), percent: (Int, Int)) -> Int {
  var rng = random.new(1), missed = 0
  for _ in 0..1000 {
    base = rng.between(background.0, background.1)
    count = rng.between(others.0, others.1)
    drawn = List.filled_by(count, _ => rng.between(base * percent.0 / 100, base * percent.1 / 100))
    wanted = (drawn + [base]).map(ticks => Ticks(ticks))
    exposures = arrange(soft_goal(wanted, 10, 30, background: count))
    has_tool = exposures.any(exposure => exposure.hands.has(count))
    if has_tool and not is_impossible_to_spare(base, drawn, 10) { missed += 1 }
  }

  missed
}

// The owner allows 10 misses in each of the next four. README.md gives these limits, which are what
// the search achieves today.
test "the background is seldom missed in easy prints" {
  expect misses(background: (80, 300), others: (2, 6), percent: (60, 160)) == 0
}

test "the background is seldom missed in prints with much shading" {
  expect misses(background: (80, 300), others: (3, 7), percent: (30, 130)) == 0
}

test "the background is seldom missed in prints with many regions" {
  expect misses(background: (100, 400), others: (8, 14), percent: (70, 130)) <= 2
}

test "the background is seldom missed in prints with short exposures" {
  expect misses(background: (30, 80), others: (2, 6), percent: (50, 160)) <= 1
}
