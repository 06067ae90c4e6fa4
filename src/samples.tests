// Builds recipes for tests, and puts exposures in a form that's short to write out.
import ./recipe { Minimum, Recipe, Region, Written }
import ./steps { Exposure, Ticks }

// A region whose exposures were written as plain ticks.
pub fn region_of(name: Str, soft: Ticks, hard: Ticks) -> Region {
  Region { name, soft, hard, written: Written { soft: "{soft}", hard: "{hard}" } }
}

// Takes each region's soft and hard ticks. The regions are called r0, r1 and so on.
pub fn recipe_of(exposures: [(Ticks, Ticks)], minimum: Minimum = 10, pause: Ticks = 30) -> Recipe {
  var regions = List<Region>()
  for at, (soft, hard) in exposures { regions.push(region_of("r{at}", soft, hard)) }
  Recipe { minimum, pause, regions }
}

// Returns each exposure's left hand, right hand and ticks.
pub fn turns(exposures: [Exposure]) -> List<(Size?, Size?, Int)> {
  exposures.map(exposure => (exposure.hands.left, exposure.hands.right, exposure.ticks))
}
