// Finds the sparing search's plans, which keep tools off the background.
//
// The base is then just the background's ticks, and what's left to choose is the shading. This
// builds many drafts of it side by side, a step at a time, and keeps the most promising. A region
// may be shaded for longer than it needs, since an addition gives back whatever it's still owed.

import ./additions
import ./goal { Goal }
import ./preference { disturbs }
import ./recipe { Minimum }
import ./rules { few_need_shade, has_proper_tools, light_from_all, needs_shade }
import ./steps { Exposure, Hands, Ticks }
import ./timing { is_workable, most_owed, share_of_base }

// Drafts are kept up to this many regions in all, so that a large print doesn't take long.
const regions_in_drafts = 600

// How many regions are tried beside the one that needs the most shade.
const partner_count = 4

// A goal that's known to have a background.
type Search { goal: read Goal, background: Size } where background < goal.wanted.size

// The first steps of the base, and the light that each region is owed after them. What the
// background is owed is the rest of the base.
type Draft { exposures: List<Exposure>, owed: List<Ticks> }

spec fn Search.is_answered_by(self, plan: [Exposure]) -> Bool {
  @goal.is_met_by(plan) and every exposure in plan { not exposure.hands.has(@background) }
}

spec fn Search.allows(self, hands: Hands) -> Bool {
  not hands.has(@background)
    and has_proper_tools(
      Exposure { filter: @goal.filter, action: :base, hands, ticks: 0 },
      @goal.wanted.size,
    )
}

spec fn Search.is_begun_by(self, draft: Draft) -> Bool {
  draft.owed.size == @goal.wanted.size
    and (every region, ticks in draft.owed {
      is_workable(ticks, @goal.minimum)
        and light_from_all(draft.exposures, region, @goal.filter) + ticks == @goal.wanted[region]
    })
    and every exposure in draft.exposures {
      exposure.filter == @goal.filter
        and exposure.action == :base
        and exposure.ticks >= @goal.minimum
        and has_proper_tools(exposure, @goal.wanted.size)
        and not exposure.hands.has(@background)
    }
}

// The least time that each region has to spend in the shade, during the rest of the base.
fn Search.least_shade(self, owed: [Ticks]) -> List<Ticks> {
  proved require @background < owed.size and owed.all(ticks => is_workable(ticks, @goal.minimum))
  claim result.size == owed.size
  claim every region, ticks in owed {
    (result[region] > 0) == needs_shade(ticks, owed[@background], @goal.minimum)
  }

  base = owed[@background]
  owed.map(ticks => Ticks(base - share_of_base(ticks, base, @goal.minimum)))
}

// Adds a step, unless it's too short, or would leave some region with too much light or owed a
// sliver.
fn Search.extend(self, draft: Draft, hands: Hands, length: Int) -> Draft? {
  proved require @is_begun_by(draft) and @allows(hands)
  claim if result is some(longer) {
    @is_begun_by(longer) and longer.owed[@background] == draft.owed[@background] - length
  }

  claim (result is not none)
    == (@goal.minimum <= length <= draft.owed[@background] and every region, amount in draft.owed {
      hands.has(region) or amount == length or amount >= length + @goal.minimum
    })

  ticks = try Minimum.of(length)
  if ticks < @goal.minimum { return none }
  var owed = List<Ticks>()
  for region, amount in draft.owed {
    rest = if hands.has(region) { amount } else { amount - ticks }
    if not is_workable(rest, @goal.minimum) { return none }
    owed.push(Ticks(rest))
  }

  // It saves a pause to lengthen an earlier step that has the same tools.
  var exposures = draft.exposures
  if exposures.find_where(earlier => earlier.hands == hands) is some(at) {
    // The step can't outgrow its 32 bits, since it's part of the background's light.
    prove exposures[at].ticks <= light_from_all(exposures, @background, @goal.filter)
    exposures[at].ticks += ticks
  } else {
    exposures.push(Exposure { filter: @goal.filter, action: :base, hands, ticks })
  }

  Draft { exposures, owed }
}

fn Search.finish(self, draft: Draft) -> List<Exposure> {
  proved require @is_begun_by(draft) and draft.owed[@background] == 0
  claim @is_answered_by(result)

  draft.exposures + additions.schedule(draft.owed, @goal.filter, @goal.minimum, @goal.cards)
}

// Steps can go in any order, so the next may as well shade the region that needs it most.
fn hands_to_try(shade: [Ticks]) -> List<Hands> {
  claim every hands in result {
    (if hands.left is some(region) { region < shade.size and shade[region] > 0 })
      and if hands.right is some(region) {
        region < shade.size and shade[region] > 0 and hands.left != region
      }
  }

  first = most_owed(shade, Hands {}) else return [Hands {}]
  var choices = List<Hands>(), others = copy shade
  others[first] = 0
  for _ in 0..partner_count {
    second = most_owed(others, Hands {}) else break
    others[second] = 0
    choices.push(Hands { left: min(first, second), right: max(first, second) })
  }

  choices + [Hands { left: first }]
}

// A step may end when a region in hand has had its shade, or enough more to be added back, or when
// another region can't wait any longer. It may also be as short as a step can be.
fn lengths_to_try(base: Ticks, shade: [Ticks], hands: Hands, minimum: Minimum) -> List<Int> {
  var lengths = List<Int>(), most_waiting: Ticks = 0
  for region, ticks in shade {
    if hands.has(region) {
      lengths += [ticks, ticks + minimum]
    } else {
      most_waiting = max(most_waiting, ticks)
    }
  }

  lengths + [base - most_waiting, minimum]
}

fn Search.next_drafts(self, draft: Draft) -> List<Draft> {
  proved require @is_begun_by(draft)
  claim every longer in result { @is_begun_by(longer) }

  shade = @least_shade(draft.owed)
  var drafts = List<Draft>()
  for hands in hands_to_try(shade) {
    for length in lengths_to_try(draft.owed[@background], shade, hands, @goal.minimum) {
      if @extend(draft, hands, length) is some(longer) { drafts.push(longer) }
    }
  }

  drafts
}

// Less is more promising, and an earlier field matters more.
data Outlook {
  job_count: Int,  // the regions that are still to be shaded, plus those to be added to
  strain: Int,     // the shading that's left, less the time that two hands have for it
}

Outlook is Ordered

fn Search.outlook(self, owed: [Ticks]) -> Outlook {
  proved require @background < owed.size and owed.all(ticks => is_workable(ticks, @goal.minimum))

  base = owed[@background]
  shade = @least_shade(owed)
  strain = shade.sum(ticks => Int(ticks)) - 2 * base
  var job_count = shade.count(ticks => ticks > 0)
  for region, ticks in owed {
    if ticks > base - shade[region] { job_count += 1 }
  }

  Outlook { job_count, strain }
}

// Of drafts that leave the same light owed, one is enough. Those with any strain can't be finished.
fn Search.most_promising(self, drafts: [Draft]) -> List<Draft> {
  proved require every draft in drafts { @is_begun_by(draft) }
  claim every draft in result { @is_begun_by(draft) }

  var ranked = List<(Outlook, Size)>(), seen = Set<List<Ticks>>()
  for at, draft in drafts {
    if not seen.add(draft.owed) { continue }
    outlook = @outlook(draft.owed)
    if outlook.strain <= 0 { ranked.push((outlook, at)) }
  }

  ranked.sort()
  ranked.first_items(regions_in_drafts.ceil_div(@goal.wanted.size)).map(((_, at)) => drafts[at])
}

proof fn three_are_not_few(goal: Goal, background: Size, a: Int, b: Int, c: Int) {
  require background < goal.wanted.size
  require 0 <= a < goal.wanted.size and 0 <= b < goal.wanted.size and 0 <= c < goal.wanted.size
  require a != b and b != c and a != c
  require every region in [a, b, c] {
    needs_shade(goal.wanted[region], goal.wanted[background], goal.minimum)
  }

  claim not few_need_shade(goal.wanted, background, goal.minimum)

  // Leave one of them out of the count, and two are still in it.
  Goal { wanted, minimum, .. } = goal
  base = wanted[background]
  count_with(wanted, a, base, ticks => needs_shade(ticks, base, minimum))
}

// Two regions can be shaded for the whole base, and get all their light as additions. That's slow,
// but it always works if no other region needs shade.
fn Search.shade_throughout(self, start: Draft) -> List<Exposure>? {
  proved require @is_begun_by(start) and start.owed == @goal.wanted
  claim if result is some(plan) { @is_answered_by(plan) }
  claim if few_need_shade(@goal.wanted, @background, @goal.minimum) { result is not none }

  shade = @least_shade(start.owed)
  left = most_owed(shade, Hands {})
  hands = Hands { left, right: most_owed(shade, Hands { left }) }
  prove every region, ticks in shade {
    if ticks > 0 and not hands.has(region) {
      not few_need_shade(@goal.wanted, @background, @goal.minimum)
    }
  } by {
    if ticks > 0 and not hands.has(region) and hands is Hands { left: some(a), right: some(b) } {
      three_are_not_few(@goal, @background, a, b, region)
    }
  }

  base = start.owed[@background]
  @finish(if base == 0 { start } else { try @extend(start, hands, base) })
}

// Returns all the plans that it finds, so that the caller can choose.
pub fn plans(goal: Goal) -> List<List<Exposure>> {
  require if goal.background is some(region) { region < goal.wanted.size }
  claim every plan in result { goal.is_met_by(plan) and not disturbs(goal, plan) }
  claim if goal.background is some(region) and few_need_shade(goal.wanted, region, goal.minimum) {
    not result.is_empty()
  }

  claim never panics except [prelude.Slice.sum]
  claim terminates

  background = goal.background else return []
  search = Search { goal, background }
  start = Draft { exposures: [], owed: goal.wanted }
  var found = List<List<Exposure>>(), drafts: List<Draft> = [start]
  if search.shade_throughout(start) is some(plan) { found.push(plan) }

  // Few plans need more than two steps for each region.
  for _ in 0..2 * goal.wanted.size {
    var unfinished = List<Draft>()
    for shorter in drafts {
      invariant every draft in unfinished { search.is_begun_by(draft) }

      for draft in take search.next_drafts(shorter) {
        if draft.owed[background] == 0 {
          found.push(search.finish(draft))
        } else {
          unfinished.push(draft)
        }
      }
    }

    drafts = search.most_promising(unfinished)
  }

  found
}
