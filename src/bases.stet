// Chooses the base exposure that the regions share through one filter.

import ./additions
import ./fewest
import ./preference { disturbs, holding_time, is_no_worse, running_time }
import ./recipe { Minimum, Recipe }
import ./rules { delivers, few_need_shade, suits_cards }
import ./greedy
import ./sparing { Goal }
import ./steps { Exposure, Filter, Ticks }
import ./timing { is_workable, share_of_base }

// How a base is divided into steps.
type Division =
  | greedy  // This takes any number of regions to shade, but can waste steps or miss a tight fit.
  | fewest  // This does neither, but takes at most four.

// The plan that shades each region down to its share of this base, and then adds what it's owed.
fn around_base(
  recipe: Recipe,
  wanted: [Ticks],
  filter: Filter,
  base: Ticks,
  division: Division,
) -> List<Exposure>? {
  require wanted.all(ticks => is_workable(ticks, recipe.minimum))
  claim if result is some(exposures) { delivers(exposures, wanted, filter, recipe.minimum) }
  claim if result is some(exposures) { suits_cards(exposures, recipe.cards) }

  Recipe { minimum, cards, .. } = recipe
  shares: List<Ticks> = wanted.map(ticks => share_of_base(ticks, base, minimum))
  extra: List<Ticks> = List.filled_by(wanted.size, at => Ticks(wanted[at] - shares[at]))
  shaded = try match division {
    :greedy => greedy.schedule(base, shares, filter, minimum)
    :fewest => fewest.schedule(base, shares, filter, minimum)
  }

  shaded + additions.schedule(extra, filter, minimum, cards)
}

// A base is worth trying if it suits a region as it is, or with the shortest shading or addition.
spec fn is_worth_trying(base: Int, wanted: [Ticks], minimum: Int) -> Bool {
  any ticks in wanted {
    base == ticks or base == ticks - minimum or base == ticks + minimum
  }
}

fn candidates(wanted: [Ticks], minimum: Minimum) -> List<Ticks> {
  claim every base: Ticks {
    if is_worth_trying(base, wanted, minimum) { result.has(base) }
  }

  var bases = Set<Ticks>()
  for ticks in wanted {
    for nearby in [ticks, ticks - minimum, ticks + minimum] {
      if Ticks.of(nearby) is some(base) { bases.add(base) }
    }
  }

  bases.keys()
}

// Less is better, and an earlier field matters more.
data Effort { disturbs_background: Bool, running_ticks: Int, tool_ticks: Int }

Effort is Ordered

fn effort(recipe: Recipe, exposures: [Exposure]) -> Effort {
  claim result.disturbs_background == disturbs(recipe, exposures)
  claim result.running_ticks == running_time(recipe, exposures)
  claim result.tool_ticks == holding_time(exposures)

  Effort {
    disturbs_background: recipe.background is some(region)
      and exposures.any(exposure => exposure.hands.has(region)),
    running_ticks: exposures.sum(exposure => recipe.pause_ticks() + exposure.ticks),
    tool_ticks: exposures.sum(exposure => exposure.hands.tool_count() * exposure.ticks),
  }
}

// Tries each likely base once, with no more shading than each region needs. The plan that it starts
// with stays unless it's beaten.
fn try_bases(
  recipe: Recipe,
  wanted: [Ticks],
  filter: Filter,
  division: Division,
  take start: List<Exposure>,
) -> List<Exposure> {
  require wanted.all(ticks => is_workable(ticks, recipe.minimum))
  proved require delivers(start, wanted, filter, recipe.minimum)
    and suits_cards(start, recipe.cards)
  claim delivers(result, wanted, filter, recipe.minimum)
  claim suits_cards(result, recipe.cards)
  claim result == start or not is_no_worse(recipe, start, result)
  claim every base: Ticks {
    if is_worth_trying(base, wanted, recipe.minimum)
        and around_base(recipe, wanted, filter, base, division) returns some(other) {
      is_no_worse(recipe, result, other)
    }
  }

  var best = start
  bases = candidates(wanted, recipe.minimum)
  for at, base in bases {
    invariant every tried in bases[..at] {
      if around_base(recipe, wanted, filter, tried, division) returns some(other) {
        is_no_worse(recipe, best, other)
      }
    }

    exposures = around_base(recipe, wanted, filter, base, division) else continue
    if effort(recipe, exposures) < effort(recipe, best) { best = exposures }
  }

  best
}

fn quick_search(recipe: Recipe, wanted: [Ticks], filter: Filter) -> List<Exposure> {
  require wanted.all(ticks => is_workable(ticks, recipe.minimum))
  claim delivers(result, wanted, filter, recipe.minimum)
  claim suits_cards(result, recipe.cards)
  claim is_no_worse(
    recipe,
    result,
    additions.schedule(wanted, filter, recipe.minimum, recipe.cards),
  )
  claim every base: Ticks {
    if is_worth_trying(base, wanted, recipe.minimum)
        and around_base(recipe, wanted, filter, base, :greedy) returns some(other) {
      is_no_worse(recipe, result, other)
    }
  }

  // Additions with no base always work, so there's an answer even if no base does.
  no_base = additions.schedule(wanted, filter, recipe.minimum, recipe.cards)
  try_bases(recipe, wanted, filter, :greedy, no_base)
}

// The fuller search is slower, so it only runs if the quick one puts a tool on the background.
fn first_choice(recipe: Recipe, wanted: [Ticks], filter: Filter) -> List<Exposure> {
  require wanted.all(ticks => is_workable(ticks, recipe.minimum))
  claim delivers(result, wanted, filter, recipe.minimum)
  claim suits_cards(result, recipe.cards)
  claim if recipe.background is some(region) and few_need_shade(wanted, region, recipe.minimum) {
    not disturbs(recipe, result)
  }

  // The quick search's plan only gives way to one that spares the background where it doesn't.
  claim result == quick_search(recipe, wanted, filter)
    or (disturbs(recipe, quick_search(recipe, wanted, filter)) and not disturbs(recipe, result))
  claim if recipe.background is some(background)
      and disturbs(recipe, quick_search(recipe, wanted, filter)) {
    goal = Goal { wanted, background, filter, minimum: recipe.minimum, cards: recipe.cards }
    every other in goal.plans() { is_no_worse(recipe, result, other) }
  }

  var best = quick_search(recipe, wanted, filter)
  background = recipe.background else return best
  if not effort(recipe, best).disturbs_background { return best }
  goal = Goal { wanted, background, filter, minimum: recipe.minimum, cards: recipe.cards }
  for exposures in goal.plans() {
    if effort(recipe, exposures) < effort(recipe, best) { best = exposures }
  }

  best
}

// The fewest steps are tried last. Any sooner, they could win a tie, or keep the fuller search from
// running and finding a better plan.
pub fn arrange(recipe: Recipe, wanted: [Ticks], filter: Filter) -> List<Exposure> {
  require wanted.all(ticks => is_workable(ticks, recipe.minimum))
  claim delivers(result, wanted, filter, recipe.minimum)
  claim suits_cards(result, recipe.cards)
  claim if recipe.background is some(region) and few_need_shade(wanted, region, recipe.minimum) {
    not disturbs(recipe, result)
  }

  claim result == first_choice(recipe, wanted, filter)
    or not is_no_worse(recipe, first_choice(recipe, wanted, filter), result)
  claim every base: Ticks {
    if is_worth_trying(base, wanted, recipe.minimum)
        and around_base(recipe, wanted, filter, base, :fewest) returns some(other) {
      is_no_worse(recipe, result, other)
    }
  }

  try_bases(recipe, wanted, filter, :fewest, first_choice(recipe, wanted, filter))
}
