// The arithmetic that planning needs, to keep every step as long as the minimum.

import ./recipe { Minimum }
import ./steps { Hands, Ticks }

// Whether steps that are all long enough can add up to this.
pub fn is_workable(ticks: Int, minimum: Minimum) -> Bool { ticks == 0 or ticks >= minimum }

// The longest step that can be taken out of all these amounts, and leave each of them workable.
pub fn longest_cut(amounts: [Ticks], minimum: Minimum) -> Ticks? {
  claim if result is some(cut) {
    cut >= minimum and every amount in amounts { is_workable(amount - cut, minimum) }
  }

  least = try amounts.min()
  leaves_sliver = amounts.any(amount => not is_workable(amount - least, minimum))
  cut = if leaves_sliver { least - minimum } else { least }
  if cut >= minimum { cut } else { none }
}

// How much of a base a region takes: as much as it can, with the rest of its ticks as an addition.
// One that's within a minimum step of the base takes less, so that its shading and its addition are
// both long enough.
pub fn share_of_base(ticks: Ticks, base: Ticks, minimum: Minimum) -> Ticks {
  longest_cut([ticks, base], minimum) else 0
}

// Finds the region that's owed the most, leaving out those that the hands are busy with. A tie goes
// to the first.
pub fn most_owed(owed: [Ticks], busy: Hands) -> Size? {
  claim if result is some(region) {
    region < owed.size and owed[region] > 0 and not busy.has(region)
  }

  claim if result is none {
    every region, ticks in owed { ticks == 0 or busy.has(region) }
  }

  claim if result is some(chosen) {
    every region, ticks in owed {
      busy.has(region) or ticks < owed[chosen] or (ticks == owed[chosen] and chosen <= region)
    }
  }

  var found: Size? = none, most = 0
  for region, ticks in owed {
    invariant if found is none {
      most == 0 and every earlier in 0..region { owed[earlier] == 0 or busy.has(earlier) }
    }

    invariant if found is some(chosen) {
      chosen < region and most == owed[chosen] and every earlier in 0..region {
        busy.has(earlier) or owed[earlier] < most or (owed[earlier] == most and chosen <= earlier)
      }
    }

    if ticks > most and not busy.has(region) {
      found = region
      most = ticks
    }
  }

  found
}
