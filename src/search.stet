// Chooses the plan for one filter. Three searches run in turn, and each keeps the best plan so far
// unless it finds one that's better, by the order in preference.stet.
//
// 1. The quick search always has an answer. It starts from additions with no base, and then tries
//    each likely base, with its shading divided into steps by greedy.stet.
// 2. The sparing search takes tools off the background, if the quick search left any on it. Its
//    plans come from sparing.stet, which may shade a region for longer than it needs.
// 3. The search for the fewest steps saves changes of tools. It tries the likely bases again, with
//    their shading divided by fewest.stet. It comes last because any sooner it could win a tie, or
//    keep the sparing search from running and finding a better plan.

import ./additions
import ./fewest
import ./goal { Goal }
import ./greedy
import ./preference { disturbs, holding_time, is_no_worse, running_time }
import ./recipe { Minimum }
import ./rules { few_need_shade }
import ./sparing
import ./steps { Exposure, Ticks }
import ./timing { share_of_base }

pub fn arrange(goal: Goal) -> List<Exposure> {
  claim goal.is_met_by(result)
  claim if goal.background is some(region) and few_need_shade(goal.wanted, region, goal.minimum) {
    not disturbs(goal, result)
  }

  // The plan of the first two searches stays unless it's beaten.
  claim result == sparing_search(goal, quick_search(goal))
    or not is_no_worse(goal, sparing_search(goal, quick_search(goal)), result)
  claim is_best_of_bases(goal, :fewest, result)

  quick = quick_search(goal)
  spared = sparing_search(goal, quick)
  fewest_steps_search(goal, spared)
}

fn quick_search(goal: Goal) -> List<Exposure> {
  claim goal.is_met_by(result)
  claim is_no_worse(
    goal,
    result,
    additions.schedule(goal.wanted, goal.filter, goal.minimum, goal.cards),
  )
  claim is_best_of_bases(goal, :greedy, result)

  no_base = additions.schedule(goal.wanted, goal.filter, goal.minimum, goal.cards)
  try_bases(goal, :greedy, no_base)
}

// This is slower than the quick search, so it only runs if the background has a tool on it.
fn sparing_search(goal: Goal, take start: List<Exposure>) -> List<Exposure> {
  proved require goal.is_met_by(start)
  claim goal.is_met_by(result)
  claim if goal.background is some(region) and few_need_shade(goal.wanted, region, goal.minimum) {
    not disturbs(goal, result)
  }

  // The plan that it starts with only gives way to one that spares the background where it doesn't.
  claim result == start or (disturbs(goal, start) and not disturbs(goal, result))
  claim if disturbs(goal, start) {
    every other in sparing.plans(goal) { is_no_worse(goal, result, other) }
  }

  if not effort(goal, start).disturbs_background { return start }
  var best = start
  for plan in sparing.plans(goal) {
    if effort(goal, plan) < effort(goal, best) { best = plan }
  }

  best
}

fn fewest_steps_search(goal: Goal, take start: List<Exposure>) -> List<Exposure> {
  proved require goal.is_met_by(start)

  try_bases(goal, :fewest, start)
}

// How a base is divided into steps.
type Division =
  | greedy  // This takes any number of regions to shade, but can waste steps or miss a tight fit.
  | fewest  // This does neither, but takes at most four.

// The plan that shades each region down to its share of this base, and then adds what it's owed.
fn around_base(goal: Goal, base: Ticks, division: Division) -> List<Exposure>? {
  claim if result is some(plan) { goal.is_met_by(plan) }

  Goal { wanted, filter, minimum, cards, .. } = goal
  shares: List<Ticks> = wanted.map(ticks => share_of_base(ticks, base, minimum))
  extra: List<Ticks> = List.filled_by(wanted.size, at => Ticks(wanted[at] - shares[at]))
  shaded = try match division {
    :greedy => greedy.schedule(base, shares, filter, minimum)
    :fewest => fewest.schedule(base, shares, filter, minimum)
  }

  shaded + additions.schedule(extra, filter, minimum, cards)
}

// A base is worth trying if it suits a region as it is, or with the shortest shading or addition.
spec fn is_worth_trying(base: Int, wanted: [Ticks], minimum: Int) -> Bool {
  any ticks in wanted {
    base == ticks or base == ticks - minimum or base == ticks + minimum
  }
}

fn candidates(wanted: [Ticks], minimum: Minimum) -> List<Ticks> {
  claim every base: Ticks {
    if is_worth_trying(base, wanted, minimum) { result.has(base) }
  }

  var bases = Set<Ticks>()
  for ticks in wanted {
    for nearby in [ticks, ticks - minimum, ticks + minimum] {
      if Ticks.of(nearby) is some(base) { bases.add(base) }
    }
  }

  bases.keys()
}

// No base that's worth trying gives a better plan, when it's divided in this way.
spec fn is_best_of_bases(goal: Goal, division: Division, plan: [Exposure]) -> Bool {
  every base: Ticks {
    if is_worth_trying(base, goal.wanted, goal.minimum)
        and around_base(goal, base, division) returns some(other) {
      is_no_worse(goal, plan, other)
    }
  }
}

// Tries each likely base once, with no more shading than each region needs. The plan that it starts
// with stays unless it's beaten.
fn try_bases(goal: Goal, division: Division, take start: List<Exposure>) -> List<Exposure> {
  proved require goal.is_met_by(start)
  claim goal.is_met_by(result)
  claim result == start or not is_no_worse(goal, start, result)
  claim is_best_of_bases(goal, division, result)

  var best = start
  bases = candidates(goal.wanted, goal.minimum)
  for at, base in bases {
    invariant every tried in bases[..at] {
      if around_base(goal, tried, division) returns some(other) { is_no_worse(goal, best, other) }
    }

    exposures = around_base(goal, base, division) else continue
    if effort(goal, exposures) < effort(goal, best) { best = exposures }
  }

  best
}

// Less is better, and an earlier field matters more.
data Effort { disturbs_background: Bool, running_ticks: Int, tool_ticks: Int }

Effort is Ordered

fn effort(goal: Goal, exposures: [Exposure]) -> Effort {
  claim result.disturbs_background == disturbs(goal, exposures)
  claim result.running_ticks == running_time(goal, exposures)
  claim result.tool_ticks == holding_time(exposures)

  Effort {
    disturbs_background: goal.background is some(region)
      and exposures.any(exposure => exposure.hands.has(region)),
    running_ticks: exposures.sum(exposure => goal.pause + exposure.ticks),
    tool_ticks: exposures.sum(exposure => exposure.hands.tool_count() * exposure.ticks),
  }
}
