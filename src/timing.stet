// The arithmetic that planning needs, to keep every step as long as the minimum.

import ./recipe { Minimum }
import ./steps { Hands, Ticks }

// Whether steps that are all long enough can add up to this.
pub fn is_workable(ticks: Int, minimum: Minimum) -> Bool { ticks == 0 or ticks >= minimum }

// Finds the region that's owed the most, leaving out those that the hands are busy with. A tie goes
// to the first.
pub fn most_owed(owed: [Ticks], busy: Hands) -> Size? {
  claim if result is some(region) {
    region < owed.size and owed[region] > 0 and not busy.has(region)
  }

  claim if result is none {
    every region, ticks in owed { ticks == 0 or busy.has(region) }
  }

  var found: Size? = none, most = 0
  for region, ticks in owed {
    invariant if found is none {
      most == 0 and every earlier in 0..region { owed[earlier] == 0 or busy.has(earlier) }
    }

    if ticks > most and not busy.has(region) {
      found = region
      most = ticks
    }
  }

  found
}
