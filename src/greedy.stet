// Divides a base exposure into steps, so that two hands can do all of its shading.
//
// This takes the step that looks best and never goes back, so it can miss a tight fit. The other
// searches in search.stet make up for that.

import ./recipe { Minimum }
import ./rules { delivers, light_from_all }
import ./steps { Exposure, Filter, Hands, Ticks }
import ./timing { longest_cut, most_owed }

// What remains of the base exposure, and of each region's time in the shade.
type Remaining { ticks: Ticks, shade: List<Ticks> }

// A turn is whole unless it had to stop early, so as not to leave a sliver.
type Turn { hands: Hands, ticks: Ticks, is_whole: Bool }

// How long the hands could stay like this before the region has had all its shade, or all its
// light.
fn Remaining.limit(self, region: Size, hands: Hands) -> Ticks {
  proved require region < @shade.size and @shade[region] <= @ticks

  if hands.has(region) { @shade[region] } else { @ticks - @shade[region] }
}

// The turn is long enough, and gives no region more shade or more light than it has remaining.
spec fn Remaining.has_room_for(self, turn: Turn, minimum: Int) -> Bool {
  minimum <= turn.ticks <= @ticks and every region, shade in @shade {
    turn.ticks <= if turn.hands.has(region) { shade } else { @ticks - shade }
  }
}

// The longest turn with these hands, if it leaves no more shading than two hands have time for.
fn Remaining.turn(self, hands: Hands, minimum: Minimum) -> Turn? {
  proved require @shade.all(shade => shade <= @ticks)
  claim if result is some(turn) { turn.hands == hands and @has_room_for(turn, minimum) }

  var limits: List<Ticks> = List.filled_by(@shade.size, region => @limit(region, hands))
  limits.push(@ticks)
  ticks = try longest_cut(limits, minimum)

  spare = 2 * @ticks - @shade.sum(shade => Int(shade))
  idle_hands = 2 - hands.tool_count()
  if idle_hands * ticks > spare { return none }
  Turn { hands, ticks, is_whole: limits.has(ticks) }
}

// The region that needs the most shade is always in hand. A whole turn is preferred, since one that
// stops early tends to cost an extra step.
fn Remaining.next_turn(self, minimum: Minimum) -> Turn? {
  proved require @shade.all(shade => shade <= @ticks)
  claim if result is some(turn) { @has_room_for(turn, minimum) }
  claim if result is some(Turn { hands, .. }) {
    (if hands.left is some(region) { region < @shade.size })
      and (if hands.right is some(region) { region < @shade.size and hands.left != region })
  }

  first = most_owed(@shade, Hands {})
  alone = Hands { left: first }
  with_second = Hands { left: first, right: most_owed(@shade, alone) }
  with_third = Hands { left: first, right: most_owed(@shade, with_second) }

  var fallback: Turn? = none
  for hands in [with_second, with_third, alone] {
    turn = @turn(hands, minimum) else continue
    if turn.is_whole { return turn }
    if fallback is none { fallback = turn }
  }

  fallback
}

// Returns steps that last `base` ticks in all, and give each region just its share of them.
pub fn schedule(base: Ticks, shares: [Ticks], filter: Filter, minimum: Minimum) -> List<Exposure>? {
  require shares.all(share => share <= base)
  claim if result is some(exposures) { delivers(exposures, shares, filter, minimum) }
  claim if result is some(exposures) {
    every exposure in exposures { exposure.action == :base }
  }

  claim never panics except [prelude.Slice.sum]
  claim terminates

  var exposures = List<Exposure>()
  var remaining = Remaining { ticks: base, shade: shares.map(share => Ticks(base - share)) }
  while remaining.ticks > 0 {
    invariant every region, shade in remaining.shade {
      shade <= remaining.ticks
        and light_from_all(exposures, region, filter) + remaining.ticks - shade == shares[region]
    }

    Turn { hands, ticks, .. } = try remaining.next_turn(minimum)
    if hands.left is some(region) { remaining.shade[region] -= ticks }
    if hands.right is some(region) { remaining.shade[region] -= ticks }
    remaining.ticks -= ticks
    exposures.push(Exposure { filter, action: :base, hands, ticks })
  }

  exposures
}
