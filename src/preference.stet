// Which of two plans for one filter a printer would rather perform. Like the rules, this calls none
// of the code that it judges.

import ./goal { Goal }
import ./steps { Exposure }

pub spec fn disturbs(goal: Goal, exposures: [Exposure]) -> Bool {
  goal.background is some(region) and any exposure in exposures {
    exposure.hands.left == region or exposure.hands.right == region
  }
}

pub spec fn running_time(goal: Goal, exposures: [Exposure]) -> Int {
  exposures.sum(exposure => goal.pause + exposure.ticks)
}

// A card that takes both hands counts once, since its step names it once.
pub spec fn holding_time(exposures: [Exposure]) -> Int {
  exposures.sum(
    exposure => (if exposure.hands.left is none { 0 } else { exposure.ticks })
      + if exposure.hands.right is none { 0 } else { exposure.ticks }
  )
}

// No tool on the background comes first, then a shorter program, then less holding.
pub spec fn is_no_worse(goal: Goal, plan: [Exposure], other: [Exposure]) -> Bool {
  if disturbs(goal, plan) != disturbs(goal, other) { return disturbs(goal, other) }
  saving = running_time(goal, other) - running_time(goal, plan)
  saving > 0 or (saving == 0 and holding_time(plan) <= holding_time(other))
}
