// What it means for steps to print a recipe. The spec functions say so in their own words, and call
// none of the code that they judge.

import ./recipe { Recipe }
import ./steps { Exposure, Filter, Hands, Step, Ticks }

pub spec fn light_from(exposure: Exposure, region: Int, filter: Filter) -> Int {
  has_tool = exposure.hands.left == region or exposure.hands.right == region
  is_lit = if exposure.action == :addition { has_tool } else { not has_tool }
  if is_lit and exposure.filter == filter { exposure.ticks } else { 0 }
}

pub spec fn light_from_all(exposures: [Exposure], region: Int, filter: Filter) -> Int {
  exposures.sum(exposure => light_from(exposure, region, filter))
}

spec fn light_in(step: Step, region: Int, filter: Filter) -> Int {
  if step is :expose(exposure) { light_from(exposure, region, filter) } else { 0 }
}

pub spec fn light(steps: [Step], region: Int, filter: Filter) -> Int {
  steps.sum(step => light_in(step, region, filter))
}

// Each region gets exactly its ticks through each filter.
pub spec fn is_exact(recipe: Recipe, steps: [Step]) -> Bool {
  every at, region in recipe.regions {
    light(steps, at, :soft) == region.soft and light(steps, at, :hard) == region.hard
  }
}

// No step is shorter than the minimum.
pub spec fn is_unhurried(recipe: Recipe, steps: [Step]) -> Bool {
  every step in steps {
    match step {
      :pause(ticks) => ticks >= recipe.minimum
      :expose(exposure) => exposure.ticks >= recipe.minimum
    }
  }
}

// The lamp only comes on after a pause that's long enough to change tools.
pub spec fn has_pauses(recipe: Recipe, steps: [Step]) -> Bool {
  every at, step in steps {
    if step is :expose(_) {
      at > 0 and steps[at - 1] is :pause(ticks) and ticks >= recipe.pause
    }
  }
}

// Nobody waits in the dark for longer than they asked to, unless that's under the minimum. So a
// pause can't be doubled, or left at the end.
pub spec fn has_no_long_pause(recipe: Recipe, steps: [Step]) -> Bool {
  every at, step in steps {
    if step is :pause(ticks) {
      (ticks <= recipe.pause or ticks <= recipe.minimum)
        and at + 1 < steps.size
        and steps[at + 1] is :expose(_)
    }
  }
}

// No tool has to pass from one hand to the other during a pause.
pub spec fn has_steady_hands(steps: [Step]) -> Bool {
  every at in 2..steps.size {
    if steps[at - 2] is :expose(last) and steps[at] is :expose(next) {
      (next.hands.left is none or next.hands.left != last.hands.right)
        and (next.hands.right is none or next.hands.right != last.hands.left)
    }
  }
}

// What legacy/timer.h asks of an exposure: each tool is for a region that exists, two tools are for
// different regions, and an addition has at least one.
pub spec fn has_proper_tools(exposure: Exposure, region_count: Int) -> Bool {
  Hands { left, right } = exposure.hands
  (if left is some(region) { region < region_count })
    and (if right is some(region) { region < region_count })
    and if left == right { left is none and exposure.action == :base }
}

pub spec fn is_performable(recipe: Recipe, steps: [Step]) -> Bool {
  every step in steps {
    if step is :expose(exposure) { has_proper_tools(exposure, recipe.regions.size) }
  }
}

// With one card, no addition lights more than one region. Paddles don't count.
spec fn has_enough_cards(exposure: Exposure, cards: Int) -> Bool {
  if cards == 1 and exposure.action == :addition {
    exposure.hands.left is none or exposure.hands.right is none
  }
}

pub spec fn keeps_to_cards(recipe: Recipe, steps: [Step]) -> Bool {
  every step in steps {
    if step is :expose(exposure) { has_enough_cards(exposure, recipe.cards) }
  }
}

// The region that an addition with one card lights.
spec fn lit_region(exposure: Exposure) -> Size? { exposure.hands.left else exposure.hands.right }

// Of two additions through one filter with one card, neither lights the other's region. The longer
// goes first, and a tie goes to the earlier region.
spec fn may_precede(first: Exposure, second: Exposure) -> Bool {
  if first.action == :addition and second.action == :addition and first.filter == second.filter {
    lit_region(first) is some(a)
      and lit_region(second) is some(b)
      and a != b
      and (first.ticks > second.ticks or (first.ticks == second.ticks and a < b))
  }
}

pub spec fn adds_in_turn(recipe: Recipe, steps: [Step]) -> Bool {
  if recipe.cards == 1 {
    every later in 0..steps.size, earlier in 0..later {
      if steps[earlier] is :expose(first) and steps[later] is :expose(second) {
        may_precede(first, second)
      }
    }
  }
}

// `keeps_to_cards` and `adds_in_turn`, for exposures that have no pauses between them yet.
pub spec fn suits_cards(exposures: [Exposure], cards: Int) -> Bool {
  (every exposure in exposures { has_enough_cards(exposure, cards) })
    and if cards == 1 {
      every later in 0..exposures.size, earlier in 0..later {
        may_precede(exposures[earlier], exposures[later])
      }
    }
}

pub spec fn prints(recipe: Recipe, steps: [Step]) -> Bool {
  is_exact(recipe, steps)
    and is_unhurried(recipe, steps)
    and has_pauses(recipe, steps)
    and is_performable(recipe, steps)
    and keeps_to_cards(recipe, steps)
}

// With no tool on it, the background gets all of the base and nothing else. A region that wants
// other ticks has to be shaded, unless it wants a whole step more.
pub spec fn needs_shade(ticks: Int, background_ticks: Int, minimum: Int) -> Bool {
  ticks != background_ticks and ticks < background_ticks + minimum
}

// Of the regions that want these ticks, at most two need shade.
pub spec fn few_need_shade(wanted: [Ticks], background: Int, minimum: Int) -> Bool {
  0 <= background < wanted.size
    and wanted.count(ticks => needs_shade(ticks, wanted[background], minimum)) <= 2
}

// No tool touches the background through a filter for which at most two regions need shade.
pub spec fn spares_background(recipe: Recipe, steps: [Step]) -> Bool {
  soft = recipe.regions.map(region => region.soft)
  hard = recipe.regions.map(region => region.hard)
  every step in steps {
    if step is :expose(Exposure { filter, hands, .. })
        and recipe.background is some(region)
        and few_need_shade(if filter == :soft { soft } else { hard }, region, recipe.minimum) {
      hands.left != region and hands.right != region
    }
  }
}

// The exposures are all through this filter, long enough and with proper tools, and give each
// region just these ticks.
pub spec fn delivers(exposures: [Exposure], ticks: [Ticks], filter: Filter, minimum: Int) -> Bool {
  (every at, amount in ticks { light_from_all(exposures, at, filter) == amount })
    and every exposure in exposures { exposure.filter == filter and exposure.ticks >= minimum }
    and every exposure in exposures { has_proper_tools(exposure, ticks.size) }
}

pub fn total_light(steps: [Step], region: Int, filter: Filter) -> Int {
  claim result == light(steps, region, filter)

  var total = 0
  for step in steps {
    if step is :expose(exposure) and exposure.filter == filter and exposure.lights(region) {
      total += exposure.ticks
    }
  }

  total
}

fn check_tools(exposure: Exposure, region_count: Size) -> Bool {
  claim result == has_proper_tools(exposure, region_count)

  match (exposure.hands.left, exposure.hands.right) {
    (none, none) => exposure.action == :base
    (some(region), none) | (none, some(region)) => region < region_count
    (some(left), some(right)) => left != right and max(left, right) < region_count
  }
}

pub fn check_delivery(exposures: [Exposure], ticks: [Ticks], filter: Filter, minimum: Int) -> Bool {
  claim result == delivers(exposures, ticks, filter, minimum)

  for exposure in exposures {
    if exposure.filter != filter or exposure.ticks < minimum { return false }
    if not check_tools(exposure, ticks.size) { return false }
  }

  for region, amount in ticks {
    given = exposures.sum(exposure => if exposure.lights(region) { Int(exposure.ticks) } else { 0 })
    if given != amount { return false }
  }

  true
}

// Applies the rules to steps that nothing is proved about, such as those that C returns.
pub fn check(recipe: Recipe, steps: [Step]) -> Bool {
  claim result == prints(recipe, steps)

  for at, region in recipe.regions {
    if total_light(steps, at, :soft) != region.soft { return false }
    if total_light(steps, at, :hard) != region.hard { return false }
  }

  for at, step in steps {
    if step.ticks() < recipe.minimum { return false }
    is_ready = at > 0 and steps[at - 1] is :pause(ticks) and ticks >= recipe.pause
    if step is :expose(_) and not is_ready { return false }
    if step is :expose(exposure) and not check_tools(exposure, recipe.regions.size) { return false }
    if step is :expose(Exposure { action: :addition, hands, .. })
        and hands.tool_count() > recipe.cards {
      return false
    }
  }

  true
}
