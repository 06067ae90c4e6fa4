// Searches for plans that keep tools off the background, for when the quick search finds none.
//
// The base is then just the background's ticks, and what's left to choose is the shading. This
// builds many drafts of it side by side, a step at a time, and keeps the most promising. A region
// may be shaded for longer than it needs, since an addition gives back whatever it's still owed.

import ./additions
import ./recipe { Cards, Minimum }
import ./rules {
  delivers, few_need_shade, has_proper_tools, light_from, light_from_all, needs_shade, suits_cards,
}
import ./steps { Exposure, Filter, Hands, Ticks }
import ./timing { is_workable, most_owed, share_of_base }

// Drafts are kept up to this many regions in all, so that a large print doesn't take long.
const regions_in_drafts = 600

// How many regions are tried beside the one that needs the most shade.
const partner_count = 4

pub data Goal { wanted: [Ticks], background: Size, filter: Filter, minimum: Minimum, cards: Cards }
  where background < wanted.size

// The first steps of the base, and the light that each region is owed after them. What the
// background is owed is the rest of the base.
type Draft { exposures: List<Exposure>, owed: List<Ticks> }

pub spec fn Goal.is_met_by(self, plan: [Exposure]) -> Bool {
  delivers(plan, @wanted, @filter, @minimum)
    and suits_cards(plan, @cards)
    and every exposure in plan { not exposure.hands.has(@background) }
}

spec fn Goal.allows(self, hands: Hands) -> Bool {
  not hands.has(@background)
    and has_proper_tools(Exposure { filter: @filter, action: :base, hands, ticks: 0 }, @wanted.size)
}

spec fn Goal.is_begun_by(self, draft: Draft) -> Bool {
  draft.owed.size == @wanted.size
    and (every region, ticks in draft.owed {
      is_workable(ticks, @minimum)
        and light_from_all(draft.exposures, region, @filter) + ticks == @wanted[region]
    })
    and every exposure in draft.exposures {
      exposure.filter == @filter
        and exposure.action == :base
        and exposure.ticks >= @minimum
        and has_proper_tools(exposure, @wanted.size)
        and not exposure.hands.has(@background)
    }
}

// The least time that each region has to spend in the shade, during the rest of the base.
fn Goal.least_shade(self, owed: [Ticks]) -> List<Ticks> {
  proved require @background < owed.size and owed.all(ticks => is_workable(ticks, @minimum))
  claim result.size == owed.size
  claim every region, ticks in owed {
    (result[region] > 0) == needs_shade(ticks, owed[@background], @minimum)
  }

  base = owed[@background]
  owed.map(ticks => Ticks(base - share_of_base(ticks, base, @minimum)))
}

// Adds a step, unless it's too short, or would leave some region with too much light or owed a
// sliver.
fn Goal.extend(self, draft: Draft, hands: Hands, length: Int) -> Draft? {
  proved require @is_begun_by(draft) and @allows(hands)
  claim if result is some(longer) {
    @is_begun_by(longer) and longer.owed[@background] == draft.owed[@background] - length
  }

  claim (result is not none)
    == (@minimum <= length <= draft.owed[@background] and every region, amount in draft.owed {
      hands.has(region) or amount == length or amount >= length + @minimum
    })

  ticks = try Minimum.of(length)
  if ticks < @minimum { return none }
  var owed = List<Ticks>()
  for region, amount in draft.owed {
    rest = if hands.has(region) { amount } else { amount - ticks }
    if not is_workable(rest, @minimum) { return none }
    owed.push(Ticks(rest))
  }

  // It saves a pause to lengthen an earlier step that has the same tools.
  var exposures = draft.exposures
  if exposures.find_where(earlier => earlier.hands == hands) is some(at) {
    // The step can't outgrow its 32 bits, since it's part of the background's light.
    prove exposures[at].ticks <= light_from_all(exposures, @background, @filter)
    exposures[at].ticks += ticks
  } else {
    exposures.push(Exposure { filter: @filter, action: :base, hands, ticks })
  }

  Draft { exposures, owed }
}

fn Goal.finish(self, draft: Draft) -> List<Exposure> {
  proved require @is_begun_by(draft) and draft.owed[@background] == 0
  claim @is_met_by(result)

  draft.exposures + additions.schedule(draft.owed, @filter, @minimum, @cards)
}

// Steps can go in any order, so the next may as well shade the region that needs it most.
fn hands_to_try(shade: [Ticks]) -> List<Hands> {
  claim every hands in result {
    (if hands.left is some(region) { region < shade.size and shade[region] > 0 })
      and if hands.right is some(region) {
        region < shade.size and shade[region] > 0 and hands.left != region
      }
  }

  first = most_owed(shade, Hands {}) else return [Hands {}]
  var choices = List<Hands>(), others = copy shade
  others[first] = 0
  for _ in 0..partner_count {
    second = most_owed(others, Hands {}) else break
    others[second] = 0
    choices.push(Hands { left: min(first, second), right: max(first, second) })
  }

  choices + [Hands { left: first }]
}

// A step may end when a region in hand has had its shade, or enough more to be added back, or when
// another region can't wait any longer. It may also be as short as a step can be.
fn lengths_to_try(base: Ticks, shade: [Ticks], hands: Hands, minimum: Minimum) -> List<Int> {
  var lengths = List<Int>(), most_waiting: Ticks = 0
  for region, ticks in shade {
    if hands.has(region) {
      lengths += [ticks, ticks + minimum]
    } else {
      most_waiting = max(most_waiting, ticks)
    }
  }

  lengths + [base - most_waiting, minimum]
}

fn Goal.next_drafts(self, draft: Draft) -> List<Draft> {
  proved require @is_begun_by(draft)
  claim every longer in result { @is_begun_by(longer) }

  shade = @least_shade(draft.owed)
  var drafts = List<Draft>()
  for hands in hands_to_try(shade) {
    for length in lengths_to_try(draft.owed[@background], shade, hands, @minimum) {
      if @extend(draft, hands, length) is some(longer) { drafts.push(longer) }
    }
  }

  drafts
}

// Less is more promising, and an earlier field matters more.
data Outlook {
  job_count: Int,  // the regions that are still to be shaded, plus those to be added to
  strain: Int,     // the shading that's left, less the time that two hands have for it
}

Outlook is Ordered

fn Goal.outlook(self, owed: [Ticks]) -> Outlook {
  proved require @background < owed.size and owed.all(ticks => is_workable(ticks, @minimum))

  base = owed[@background]
  shade = @least_shade(owed)
  strain = shade.sum(ticks => Int(ticks)) - 2 * base
  var job_count = shade.count(ticks => ticks > 0)
  for region, ticks in owed {
    if ticks > base - shade[region] { job_count += 1 }
  }

  Outlook { job_count, strain }
}

// Of drafts that leave the same light owed, one is enough. Those with any strain can't be finished.
fn Goal.most_promising(self, drafts: [Draft]) -> List<Draft> {
  proved require every draft in drafts { @is_begun_by(draft) }
  claim every draft in result { @is_begun_by(draft) }

  var ranked = List<(Outlook, Size)>(), seen = Set<List<Ticks>>()
  for at, draft in drafts {
    if not seen.add(draft.owed) { continue }
    outlook = @outlook(draft.owed)
    if outlook.strain <= 0 { ranked.push((outlook, at)) }
  }

  ranked.sort()
  ranked.first_items(regions_in_drafts.ceil_div(@wanted.size)).map(((_, at)) => drafts[at])
}

proof fn three_are_not_few(goal: Goal, a: Int, b: Int, c: Int) {
  require 0 <= a < goal.wanted.size and 0 <= b < goal.wanted.size and 0 <= c < goal.wanted.size
  require a != b and b != c and a != c
  require every region in [a, b, c] {
    needs_shade(goal.wanted[region], goal.wanted[goal.background], goal.minimum)
  }

  claim not few_need_shade(goal.wanted, goal.background, goal.minimum)

  // Leave one of them out of the count, and two are still in it.
  Goal { wanted, background, minimum, .. } = goal
  base = wanted[background]
  count_with(wanted, a, base, ticks => needs_shade(ticks, base, minimum))
}

// Two regions can be shaded for the whole base, and get all their light as additions. That's slow,
// but it always works if no other region needs shade.
fn Goal.shade_throughout(self, start: Draft) -> List<Exposure>? {
  proved require @is_begun_by(start) and start.owed == @wanted
  claim if result is some(plan) { @is_met_by(plan) }
  claim if few_need_shade(@wanted, @background, @minimum) { result is not none }

  shade = @least_shade(start.owed)
  left = most_owed(shade, Hands {})
  hands = Hands { left, right: most_owed(shade, Hands { left }) }
  prove every region, ticks in shade {
    if ticks > 0 and not hands.has(region) { not few_need_shade(@wanted, @background, @minimum) }
  } by {
    if ticks > 0 and not hands.has(region) and hands is Hands { left: some(a), right: some(b) } {
      three_are_not_few(self, a, b, region)
    }
  }

  base = start.owed[@background]
  @finish(if base == 0 { start } else { try @extend(start, hands, base) })
}

// Returns all the plans that it finds, so that the caller can choose.
pub fn Goal.plans(self) -> List<List<Exposure>> {
  require @wanted.all(ticks => is_workable(ticks, @minimum))
  claim every plan in result { @is_met_by(plan) }
  claim if few_need_shade(@wanted, @background, @minimum) { not result.is_empty() }
  claim never panics except [prelude.Slice.sum]
  claim terminates

  start = Draft { exposures: [], owed: @wanted }
  var plans = List<List<Exposure>>(), drafts: List<Draft> = [start]
  if @shade_throughout(start) is some(plan) { plans.push(plan) }

  // Few plans need more than two steps for each region.
  for _ in 0..2 * @wanted.size {
    var unfinished = List<Draft>()
    for shorter in drafts {
      for draft in take @next_drafts(shorter) {
        if draft.owed[@background] == 0 {
          plans.push(@finish(draft))
        } else {
          unfinished.push(draft)
        }
      }
    }

    drafts = @most_promising(unfinished)
  }

  plans
}
