// Chooses the base exposure that the regions share through one filter.

import ./additions
import ./fewest
import ./goal { Goal }
import ./greedy
import ./preference { disturbs, holding_time, is_no_worse, running_time }
import ./recipe { Minimum }
import ./rules { few_need_shade }
import ./sparing
import ./steps { Exposure, Ticks }
import ./timing { share_of_base }

// How a base is divided into steps.
type Division =
  | greedy  // This takes any number of regions to shade, but can waste steps or miss a tight fit.
  | fewest  // This does neither, but takes at most four.

// The plan that shades each region down to its share of this base, and then adds what it's owed.
fn around_base(goal: Goal, base: Ticks, division: Division) -> List<Exposure>? {
  claim if result is some(plan) { goal.is_met_by(plan) }

  Goal { wanted, filter, minimum, cards, .. } = goal
  shares: List<Ticks> = wanted.map(ticks => share_of_base(ticks, base, minimum))
  extra: List<Ticks> = List.filled_by(wanted.size, at => Ticks(wanted[at] - shares[at]))
  shaded = try match division {
    :greedy => greedy.schedule(base, shares, filter, minimum)
    :fewest => fewest.schedule(base, shares, filter, minimum)
  }

  shaded + additions.schedule(extra, filter, minimum, cards)
}

// A base is worth trying if it suits a region as it is, or with the shortest shading or addition.
spec fn is_worth_trying(base: Int, wanted: [Ticks], minimum: Int) -> Bool {
  any ticks in wanted {
    base == ticks or base == ticks - minimum or base == ticks + minimum
  }
}

fn candidates(wanted: [Ticks], minimum: Minimum) -> List<Ticks> {
  claim every base: Ticks {
    if is_worth_trying(base, wanted, minimum) { result.has(base) }
  }

  var bases = Set<Ticks>()
  for ticks in wanted {
    for nearby in [ticks, ticks - minimum, ticks + minimum] {
      if Ticks.of(nearby) is some(base) { bases.add(base) }
    }
  }

  bases.keys()
}

// Less is better, and an earlier field matters more.
data Effort { disturbs_background: Bool, running_ticks: Int, tool_ticks: Int }

Effort is Ordered

fn effort(goal: Goal, exposures: [Exposure]) -> Effort {
  claim result.disturbs_background == disturbs(goal, exposures)
  claim result.running_ticks == running_time(goal, exposures)
  claim result.tool_ticks == holding_time(exposures)

  Effort {
    disturbs_background: goal.background is some(region)
      and exposures.any(exposure => exposure.hands.has(region)),
    running_ticks: exposures.sum(exposure => goal.pause + exposure.ticks),
    tool_ticks: exposures.sum(exposure => exposure.hands.tool_count() * exposure.ticks),
  }
}

// Tries each likely base once, with no more shading than each region needs. The plan that it starts
// with stays unless it's beaten.
fn try_bases(goal: Goal, division: Division, take start: List<Exposure>) -> List<Exposure> {
  proved require goal.is_met_by(start)
  claim goal.is_met_by(result)
  claim result == start or not is_no_worse(goal, start, result)
  claim every base: Ticks {
    if is_worth_trying(base, goal.wanted, goal.minimum)
        and around_base(goal, base, division) returns some(other) {
      is_no_worse(goal, result, other)
    }
  }

  var best = start
  bases = candidates(goal.wanted, goal.minimum)
  for at, base in bases {
    invariant every tried in bases[..at] {
      if around_base(goal, tried, division) returns some(other) { is_no_worse(goal, best, other) }
    }

    exposures = around_base(goal, base, division) else continue
    if effort(goal, exposures) < effort(goal, best) { best = exposures }
  }

  best
}

fn quick_search(goal: Goal) -> List<Exposure> {
  claim goal.is_met_by(result)
  claim is_no_worse(
    goal,
    result,
    additions.schedule(goal.wanted, goal.filter, goal.minimum, goal.cards),
  )
  claim every base: Ticks {
    if is_worth_trying(base, goal.wanted, goal.minimum)
        and around_base(goal, base, :greedy) returns some(other) {
      is_no_worse(goal, result, other)
    }
  }

  // Additions with no base always work, so there's an answer even if no base does.
  no_base = additions.schedule(goal.wanted, goal.filter, goal.minimum, goal.cards)
  try_bases(goal, :greedy, no_base)
}

// The fuller search is slower, so it only runs if the quick one puts a tool on the background.
fn first_choice(goal: Goal) -> List<Exposure> {
  claim goal.is_met_by(result)
  claim if goal.background is some(region) and few_need_shade(goal.wanted, region, goal.minimum) {
    not disturbs(goal, result)
  }

  // The quick search's plan only gives way to one that spares the background where it doesn't.
  claim result == quick_search(goal)
    or (disturbs(goal, quick_search(goal)) and not disturbs(goal, result))
  claim if disturbs(goal, quick_search(goal)) {
    every other in sparing.plans(goal) { is_no_worse(goal, result, other) }
  }

  var best = quick_search(goal)
  if not effort(goal, best).disturbs_background { return best }
  for exposures in sparing.plans(goal) {
    if effort(goal, exposures) < effort(goal, best) { best = exposures }
  }

  best
}

// The fewest steps are tried last. Any sooner, they could win a tie, or keep the fuller search from
// running and finding a better plan.
pub fn arrange(goal: Goal) -> List<Exposure> {
  claim goal.is_met_by(result)
  claim if goal.background is some(region) and few_need_shade(goal.wanted, region, goal.minimum) {
    not disturbs(goal, result)
  }

  claim result == first_choice(goal) or not is_no_worse(goal, first_choice(goal), result)
  claim every base: Ticks {
    if is_worth_trying(base, goal.wanted, goal.minimum)
        and around_base(goal, base, :fewest) returns some(other) {
      is_no_worse(goal, result, other)
    }
  }

  try_bases(goal, :fewest, first_choice(goal))
}
