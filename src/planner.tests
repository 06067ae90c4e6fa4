import ./recipe { Cards }
import ./samples { recipe_of }
import ./steps { max_ticks }

// Acts out the steps on a sheet of paper, and expects the spec's rules. It calls none of the code.
fn expect_printed(recipe: Recipe, steps: [Step]) {
  var paper = List.filled(recipe.regions.size, (0, 0)), time_to_change = -1
  for step in steps {
    match step {
      :pause(ticks) => {
        expect ticks >= recipe.minimum
        time_to_change = ticks
      }
      :expose(Exposure { filter, action, hands, ticks }) => {
        expect ticks >= recipe.minimum and time_to_change >= recipe.pause
        time_to_change = -1
        if action == :addition and recipe.cards == 1 {
          expect hands.left is none or hands.right is none
        }

        var is_lit = List.filled(paper.size, action == :base)
        for tool in [hands.left, hands.right] {
          if tool is some(region) { is_lit[region] = not is_lit[region] }
        }

        for at in 0..paper.size {
          if is_lit[at] and filter == :soft { paper[at].0 += ticks }
          if is_lit[at] and filter == :hard { paper[at].1 += ticks }
        }
      }
    }
  }

  expect paper == recipe.regions.map(region => (Int(region.soft), Int(region.hard)))
}

test "every small recipe is printed exactly, or has an exposure under the minimum" {
  minimum = each(1, 2, 3, 4)
  cards: Cards = each(1, 2)
  for a in 0..=13 {
    for b in 0..=13 {
      for c in 0..=13 {
        recipe = Recipe { ..recipe_of([(a, c), (b, b), (c, 0)], minimum), cards }
        if [a, b, c].any(ticks => 0 < ticks < minimum) {
          expect plan(recipe) fails Unprintable { .. }
        } else {
          expect_printed(recipe, plan(recipe))
        }
      }
    }
  }
}

// Draws an exposure as its distance above the minimum, or as no light, so that none is too brief.
fn above(minimum: Int, distance: u8?) -> Ticks {
  if distance is some(ticks) { minimum + ticks } else { 0 }
}

test "a larger recipe is printed exactly" (
  drawn: List<(u8?, u8?)>,
  spare: u8,
  pause: u8,
  has_background: Bool,
  cards: Cards,
) {
  minimum = 1 + Int(spare)
  var recipe = recipe_of(
    drawn.map(((soft, hard)) => (above(minimum, soft), above(minimum, hard))),
    minimum,
    pause,
  )
  recipe.cards = cards
  if has_background and not drawn.is_empty() { recipe.background = 0 }
  expect_printed(recipe, plan(recipe))
}

test "the longest exposures are printed exactly" {
  var recipe = recipe_of(
    [(max_ticks, 0), (max_ticks - 1, max_ticks), (max_ticks - 7, max_ticks - 7)],
    minimum: each(1, 5, max_ticks / 2, max_ticks - 7),
    pause: max_ticks,
  )
  recipe.cards = each(1, 2)
  expect_printed(recipe, plan(recipe))
}

test "a refusal names every exposure that's too brief" {
  expect plan(recipe_of([(9, 1), (10, 0), (50, 3)])) fails Unprintable {
    causes: [
      TooBrief { region: "r0", filter: :soft, ticks: 9 },
      TooBrief { region: "r0", filter: :hard, ticks: 1 },
      TooBrief { region: "r2", filter: :hard, ticks: 3 },
    ],
  }
}

test "a print that needs no light has no steps" { expect plan(recipe_of([(0, 0)])).is_empty() }

test "a pause is lengthened to the minimum" {
  expect plan(recipe_of([(50, 0)], pause: 3))[0] == :pause(10)
}

test "the background is left alone through both filters" {
  var recipe = recipe_of([(100, 50), (120, 70), (120, 70)])
  expect plan(recipe).count(step => step is :expose(exposure) and exposure.hands.has(0)) == 2
  recipe.background = 0
  expect plan(recipe).count(step => step is :expose(exposure) and exposure.hands.has(0)) == 0
}

// Each region is drawn as its distance from the background's ticks, or as no light.
test "the background is left alone whenever at most two regions need shade" (
  spare: u8,
  background: u8,
  shaded: (i8?, i8?),
  darker: List<u8?>,
  cards: Cards,
) {
  minimum = 1 + Int(spare) % 40
  base = minimum + background
  var wanted = darker.map(extra => base + above(minimum, extra)) + [base]
  for distance in [shaded.0, shaded.1] {
    wanted.push(distance.map(ticks => max(base + ticks, minimum)) else 0)
  }

  var recipe = recipe_of(wanted.map(ticks => (Ticks(ticks), Ticks(ticks))), minimum)
  recipe.background = darker.size
  recipe.cards = cards
  steps = plan(recipe)
  expect_printed(recipe, steps)
  expect not steps.any(step => step is :expose(exposure) and exposure.hands.has(darker.size))
}

test "soft comes before hard, and each filter's additions follow its base" (
  drawn: List<(u8?, u8?)>,
  cards: Cards,
) {
  recipe = recipe_of(drawn.map(((soft, hard)) => (above(10, soft), above(10, hard))))
  steps = plan(Recipe { ..recipe, cards })
  var stages = List<(Bool, Bool)>()
  for step in steps {
    if step is :expose(exposure) {
      stages.push((exposure.filter == :hard, exposure.action == :addition))
    }
  }

  expect stages == stages.sorted()
}

// Expects that no tool has to cross from one hand to the other.
fn expect_steady_hands(steps: [Step]) {
  var last = Hands {}
  for step in steps {
    :expose(Exposure { hands, .. }) = step else continue
    expect hands.left is none or hands.left != last.right
    expect hands.right is none or hands.right != last.left
    last = hands
  }
}

test "a tool stays in the hand that holds it" (drawn: List<u8>) {
  expect_steady_hands(plan(recipe_of([(90, 0), (90, 0), (90, 0), (30, 0), (30, 0), (30, 0)])))
  expect_steady_hands(plan(recipe_of(drawn.map(soft => (above(10, soft), Ticks(0))))))
}

fn exposures_through(filter: Filter, steps: [Step]) -> List<Exposure> {
  steps.filter_map(step => if step is :expose(lit) and lit.filter == filter { lit } else { none })
}

// The first region is the background. The others have few amounts to choose from, so ties are
// common.
fn recipe_with_ties(drawn: [(u8, u8)]) -> Recipe {
  others = drawn.map(((soft, hard)) => (Ticks(10 + soft % 16 * 5), Ticks(hard % 8 * 10)))
  Recipe { ..recipe_of([(Ticks(45), Ticks(30))] + others), background: 0 }
}

test "one card gives each region all its extra light at once, the longest first" (
  drawn: List<(u8, u8)>,
  filter: Filter,
) {
  recipe = Recipe { ..recipe_with_ties(drawn), cards: 1 }
  var owed = recipe.regions.map(region => Int(region.wanted(filter)))
  var added = List<(Size?, Size?, Int)>()
  for Exposure { action, hands, ticks, .. } in exposures_through(filter, plan(recipe)) {
    if action == :addition {
      tools = [hands.left, hands.right].filter_map(hand => hand)
      added.push((tools.get(0), tools.get(1), ticks))
    } else {
      for at in 0..owed.size {
        if hands.left != at and hands.right != at { owed[at] -= ticks }
      }
    }
  }

  var expected = List<(Size?, Size?, Int)>()
  for at, ticks in owed {
    if ticks != 0 { expected.push((at, none, ticks)) }
  }

  expect added == expected.sorted_by(((_, _, ticks)) => -ticks)
}

test "one card spares the background just when two do" (drawn: List<(u8, u8)>, filter: Filter) {
  two = recipe_with_ties(drawn)
  has_tool = [two, Recipe { ..two, cards: 1 }].map(
    recipe => exposures_through(filter, plan(recipe)).any(exposure => exposure.hands.has(0))
  )
  expect has_tool[0] == has_tool[1]
}
