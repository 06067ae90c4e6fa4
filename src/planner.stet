// Turns a recipe into steps.

import ./search
import ./goal { Goal }
import ./recipe { Recipe }
import ./rules {
  adds_in_turn, has_no_long_pause, has_pauses, has_steady_hands, has_proper_tools, is_exact,
  is_performable, is_unhurried, keeps_to_cards, light, light_from_all, prints, spares_background,
  suits_cards,
}
import ./steps { Exposure, Filter, Hands, Step, Ticks }
import ./timing { is_workable }

// An exposure that's more than nothing, but less than the shortest step.
pub data TooBrief { region: Text, filter: Filter, ticks: Ticks }

pub data Unprintable { causes: List<TooBrief> }

pub spec fn is_too_brief(recipe: Recipe) -> Bool {
  any region in recipe.regions {
    0 < region.soft < recipe.minimum or 0 < region.hard < recipe.minimum
  }
}

// These are just the exposures that are in the way, as the recipe gives them.
spec fn are_the_causes(recipe: Recipe, causes: [TooBrief]) -> Bool {
  every cause: TooBrief {
    causes.has(cause)
      == (0 < cause.ticks < recipe.minimum and any region in recipe.regions {
        region.name == cause.region
          and cause.ticks == if cause.filter == :soft { region.soft } else { region.hard }
      })
  }
}

fn find_too_brief(recipe: Recipe) -> List<TooBrief> {
  claim result.is_empty() == not is_too_brief(recipe)
  claim are_the_causes(recipe, result)

  var causes = List<TooBrief>()
  for region in recipe.regions {
    for filter in Filter.all {
      ticks = region.wanted(filter)
      if not is_workable(ticks, recipe.minimum) {
        causes.push(TooBrief { region: region.name, filter, ticks })
      }
    }
  }

  causes
}

// Swaps the tools if that saves passing one from hand to hand in the dark.
fn following(hands: Hands, last: Hands) -> Hands {
  crosses = (hands.left is not none and hands.left == last.right)
    or (hands.right is not none and hands.right == last.left)
  if crosses { Hands { left: hands.right, right: hands.left } } else { hands }
}

// They're the same, or differ just in which hand has which tool.
spec fn is_same_work(a: Exposure, b: Exposure) -> Bool {
  a == b or a == Exposure { ..b, hands: Hands { left: b.hands.right, right: b.hands.left } }
}

// Even the first exposure has a pause, since both hands may be needed after starting the timer.
fn with_pauses(recipe: Recipe, exposures: [Exposure]) -> List<Step> {
  claim has_pauses(recipe, result) and has_no_long_pause(recipe, result)
  claim if exposures.all(exposure => exposure.ticks >= recipe.minimum) {
    is_unhurried(recipe, result)
  }

  claim if every exposure in exposures { has_proper_tools(exposure, recipe.regions.size) } {
    is_performable(recipe, result) and has_steady_hands(result)
  }

  claim if suits_cards(exposures, recipe.cards) {
    keeps_to_cards(recipe, result) and adds_in_turn(recipe, result)
  }

  claim every region: Int, filter: Filter {
    light(result, region, filter) == light_from_all(exposures, region, filter)
  }

  // Swapping hands puts no new tool on the background.
  claim if recipe.background is some(region) {
    every filter: Filter {
      if every exposure in exposures {
        exposure.filter != filter or not exposure.hands.has(region)
      } {
        every step in result {
          if step is :expose(exposure) {
            exposure.filter != filter or not exposure.hands.has(region)
          }
        }
      }
    }
  }

  var steps = List<Step>(), hands = Hands {}
  for at, exposure in exposures {
    invariant steps.size == 2 * at and every done in 0..at {
      steps[2 * done] is :pause(_)
        and steps[2 * done + 1] is :expose(made)
        and is_same_work(made, exposures[done])
    }

    invariant if at > 0 {
      steps[steps.size - 1] is :expose(last) and last.hands == hands
    }

    invariant every region: Int, filter: Filter {
      light(steps, region, filter) == light_from_all(exposures[..at], region, filter)
    }

    hands = following(exposure.hands, hands)
    steps.push(:pause(recipe.pause_ticks()))
    steps.push(:expose(Exposure { ..exposure, hands }))
  }

  steps
}

pub fn plan(recipe: Recipe) -> List<Step> {
  // A total can only overflow with hundreds of millions of regions.
  claim never panics except [prelude.Slice.sum]
  claim terminates
  claim fails == is_too_brief(recipe)
  claim if fails Unprintable { causes } { are_the_causes(recipe, causes) }
  claim before search.arrange(goal) {
    goal.minimum == recipe.minimum
      and goal.pause == max(recipe.pause, recipe.minimum)
      and goal.cards == recipe.cards
      and goal.background == recipe.background
  }

  claim if succeeds { prints(recipe, result) }
  claim if succeeds { spares_background(recipe, result) }
  claim if succeeds { adds_in_turn(recipe, result) }
  claim if succeeds {
    has_no_long_pause(recipe, result) and has_steady_hands(result)
  }

  causes = find_too_brief(recipe)
  if not causes.is_empty() { fail Unprintable { causes } }
  soft = search.arrange(Goal(recipe, :soft))
  hard = search.arrange(Goal(recipe, :hard))

  // Neither filter's exposures add to the other's totals.
  prove every at, region in recipe.regions {
    light_from_all(soft, at, :soft) == region.soft and light_from_all(hard, at, :soft) == 0
  }

  prove every at, region in recipe.regions {
    light_from_all(hard, at, :hard) == region.hard and light_from_all(soft, at, :hard) == 0
  }

  with_pauses(recipe, soft + hard)
}

// With `plan`'s first claim, this says that no recipe is turned down that any steps could print.
// It holds because a region that gets any light gets at least one whole step of it. It asks nothing
// of the pauses or the tools, so a stricter `prints` can't make it say less.
pub proof fn refuses_only_the_impossible(recipe: Recipe, steps: [Step]) {
  require is_exact(recipe, steps) and is_unhurried(recipe, steps)
  claim not is_too_brief(recipe)
}
