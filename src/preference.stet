// Which of two plans for one filter a printer would rather perform. Like the rules, this calls none
// of the code that it judges.

import ./recipe { Recipe }
import ./steps { Exposure }

pub spec fn disturbs(recipe: Recipe, exposures: [Exposure]) -> Bool {
  recipe.background is some(region) and any exposure in exposures {
    exposure.hands.left == region or exposure.hands.right == region
  }
}

pub spec fn running_time(recipe: Recipe, exposures: [Exposure]) -> Int {
  exposures.sum(exposure => max(recipe.pause, recipe.minimum) + exposure.ticks)
}

// A card that takes both hands counts once, since its step names it once.
pub spec fn holding_time(exposures: [Exposure]) -> Int {
  exposures.sum(
    exposure => (if exposure.hands.left is none { 0 } else { exposure.ticks })
      + if exposure.hands.right is none { 0 } else { exposure.ticks }
  )
}

// No tool on the background comes first, then a shorter program, then less holding.
pub spec fn is_no_worse(recipe: Recipe, plan: [Exposure], other: [Exposure]) -> Bool {
  if disturbs(recipe, plan) != disturbs(recipe, other) { return disturbs(recipe, other) }
  saving = running_time(recipe, other) - running_time(recipe, plan)
  saving > 0 or (saving == 0 and holding_time(plan) <= holding_time(other))
}
