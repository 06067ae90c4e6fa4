// Gives regions extra light, through a card in each hand, or one card in both.

import ./recipe { Cards, Minimum }
import ./rules { delivers, light_from_all, suits_cards }
import ./steps { Exposure, Filter, Hands, Ticks }
import ./timing { is_workable, most_owed }

// The region that's owed the most goes next. The runner-up shares the step if there's a second
// card, unless that would leave either of them owed less than the minimum.
fn next_addition(owed: [Ticks], filter: Filter, minimum: Minimum, cards: Cards) -> Exposure? {
  first = try most_owed(owed, Hands {})
  alone = Hands { left: first }
  if cards == 2
      and most_owed(owed, alone) is some(second)
      and is_workable(owed[first] - owed[second], minimum) {
    hands = Hands { left: first, right: second }
    return Exposure { filter, action: :addition, hands, ticks: owed[second] }
  }

  Exposure { filter, action: :addition, hands: alone, ticks: owed[first] }
}

pub fn schedule(extra: [Ticks], filter: Filter, minimum: Minimum, cards: Cards) -> List<Exposure> {
  require extra.all(ticks => is_workable(ticks, minimum))
  claim delivers(result, extra, filter, minimum)
  claim suits_cards(result, cards)
  claim every exposure in result {
    every region, ticks in extra {
      if ticks == 0 { not exposure.hands.has(region) }
    }
  }

  claim never panics
  claim terminates

  var exposures = List<Exposure>(), owed = copy extra
  loop {
    decreases owed.sum()
    invariant every region, ticks in owed {
      is_workable(ticks, minimum)
        and light_from_all(exposures, region, filter) + ticks == extra[region]
    }

    // With one card, a region that has had its turn is owed nothing, and the rest come after it.
    invariant suits_cards(exposures, cards)
    invariant if cards == 1 {
      every done in exposures {
        done.hands.left is some(lit)
          and lit < owed.size
          and owed[lit] == 0
          and every region, ticks in owed {
            ticks < done.ticks or (ticks == done.ticks and lit < region)
          }
      }
    }

    exposure = next_addition(owed, filter, minimum, cards) else return exposures
    if exposure.hands.left is some(region) { owed[region] -= exposure.ticks }
    if exposure.hands.right is some(region) { owed[region] -= exposure.ticks }
    exposures.push(exposure)
  }
}
