// The problem that the searches solve, once for each filter.

import ./recipe { Cards, Minimum, Recipe }
import ./rules { delivers, suits_cards }
import ./steps { Exposure, Filter, Ticks }
import ./timing { is_workable }

pub data Goal {
  wanted: List<Ticks>,  // each region's ticks through the filter
  filter: Filter,
  minimum: Minimum,
  pause: Ticks,  // how long the pause before each exposure will be
  cards: Cards,
  background: Size?,
} where wanted.all(ticks => is_workable(ticks, minimum))

pub fn Goal.new(recipe: Recipe, filter: Filter) -> Goal {
  require recipe.regions.all(region => is_workable(region.wanted(filter), recipe.minimum))

  Goal {
    wanted: recipe.regions.map(region => region.wanted(filter)),
    filter,
    minimum: recipe.minimum,
    pause: recipe.pause_ticks(),
    cards: recipe.cards,
    background: recipe.background,
  }
}

pub spec fn Goal.is_met_by(self, plan: [Exposure]) -> Bool {
  delivers(plan, @wanted, @filter, @minimum) and suits_cards(plan, @cards)
}
