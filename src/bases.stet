// Chooses the base exposure that the regions share through one filter.

import ./additions
import ./preference { disturbs, holding_time, is_no_worse, running_time }
import ./recipe { Cards, Minimum, Recipe }
import ./rules { delivers, few_need_shade, suits_cards }
import ./shading
import ./sparing { Goal }
import ./steps { Exposure, Filter, Ticks }
import ./timing { is_workable, longest_cut }

// Each region takes as much of the base as it can, and the rest as an addition. One that's within
// a minimum step of the base takes less of it, so that its shading and its addition are both long
// enough.
fn around_base(
  base: Ticks,
  wanted: [Ticks],
  filter: Filter,
  minimum: Minimum,
  cards: Cards,
) -> List<Exposure>? {
  require wanted.all(ticks => is_workable(ticks, minimum))
  claim if result is some(exposures) { delivers(exposures, wanted, filter, minimum) }
  claim if result is some(exposures) { suits_cards(exposures, cards) }

  shares: List<Ticks> = wanted.map(ticks => longest_cut([ticks, base], minimum) else 0)
  extra: List<Ticks> = List.filled_by(wanted.size, at => Ticks(wanted[at] - shares[at]))
  shaded = try shading.schedule(base, shares, filter, minimum)
  shaded + additions.schedule(extra, filter, minimum, cards)
}

// A base is worth trying if it suits a region as it is, or with the shortest shading or addition.
spec fn is_worth_trying(base: Int, wanted: [Ticks], minimum: Int) -> Bool {
  any ticks in wanted {
    base == ticks or base == ticks - minimum or base == ticks + minimum
  }
}

fn candidates(wanted: [Ticks], minimum: Minimum) -> List<Ticks> {
  claim every base: Ticks {
    if is_worth_trying(base, wanted, minimum) { result.has(base) }
  }

  var bases = Set<Ticks>()
  for ticks in wanted {
    for nearby in [ticks, ticks - minimum, ticks + minimum] {
      if Ticks.of(nearby) is some(base) { bases.add(base) }
    }
  }

  bases.keys()
}

// Less is better, and an earlier field matters more.
data Effort { disturbs_background: Bool, running_ticks: Int, tool_ticks: Int }

Effort is Ordered

fn effort(recipe: Recipe, exposures: [Exposure]) -> Effort {
  claim result.disturbs_background == disturbs(recipe, exposures)
  claim result.running_ticks == running_time(recipe, exposures)
  claim result.tool_ticks == holding_time(exposures)

  Effort {
    disturbs_background: recipe.background is some(region)
      and exposures.any(exposure => exposure.hands.has(region)),
    running_ticks: exposures.sum(exposure => recipe.pause_ticks() + exposure.ticks),
    tool_ticks: exposures.sum(exposure => exposure.hands.tool_count() * exposure.ticks),
  }
}

// Tries each likely base once, with no more shading than each region needs.
fn quick_search(recipe: Recipe, wanted: [Ticks], filter: Filter) -> List<Exposure> {
  require wanted.all(ticks => is_workable(ticks, recipe.minimum))
  claim delivers(result, wanted, filter, recipe.minimum)
  claim suits_cards(result, recipe.cards)
  claim is_no_worse(
    recipe,
    result,
    additions.schedule(wanted, filter, recipe.minimum, recipe.cards),
  )
  claim every base: Ticks {
    if is_worth_trying(base, wanted, recipe.minimum)
        and around_base(base, wanted, filter, recipe.minimum, recipe.cards) returns some(other) {
      is_no_worse(recipe, result, other)
    }
  }

  // Additions with no base always work, so there's an answer even if no base does.
  var best = additions.schedule(wanted, filter, recipe.minimum, recipe.cards)
  bases = candidates(wanted, recipe.minimum)
  for at, base in bases {
    invariant every tried in bases[..at] {
      if around_base(tried, wanted, filter, recipe.minimum, recipe.cards) returns some(other) {
        is_no_worse(recipe, best, other)
      }
    }

    exposures = around_base(base, wanted, filter, recipe.minimum, recipe.cards) else continue
    if effort(recipe, exposures) < effort(recipe, best) { best = exposures }
  }

  best
}

// The fuller search is slower, so it only runs if the quick one puts a tool on the background.
pub fn arrange(recipe: Recipe, wanted: [Ticks], filter: Filter) -> List<Exposure> {
  require wanted.all(ticks => is_workable(ticks, recipe.minimum))
  claim delivers(result, wanted, filter, recipe.minimum)
  claim suits_cards(result, recipe.cards)
  claim if recipe.background is some(region) and few_need_shade(wanted, region, recipe.minimum) {
    not disturbs(recipe, result)
  }

  // The quick search's plan only gives way to one that spares the background where it doesn't.
  claim result == quick_search(recipe, wanted, filter)
    or (disturbs(recipe, quick_search(recipe, wanted, filter)) and not disturbs(recipe, result))
  claim if recipe.background is some(background)
      and disturbs(recipe, quick_search(recipe, wanted, filter)) {
    goal = Goal { wanted, background, filter, minimum: recipe.minimum, cards: recipe.cards }
    every other in goal.plans() { is_no_worse(recipe, result, other) }
  }

  var best = quick_search(recipe, wanted, filter)
  background = recipe.background else return best
  if not effort(recipe, best).disturbs_background { return best }
  goal = Goal { wanted, background, filter, minimum: recipe.minimum, cards: recipe.cards }
  for exposures in goal.plans() {
    if effort(recipe, exposures) < effort(recipe, best) { best = exposures }
  }

  best
}
