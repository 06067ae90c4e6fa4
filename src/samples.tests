// Builds recipes for tests, and puts exposures in a form that's short to write out.
import ./recipe { Minimum, Recipe, Region }
import ./steps { Exposure, Ticks }

// Takes each region's soft and hard ticks. The regions are called r0, r1 and so on.
pub fn recipe_of(exposures: [(Ticks, Ticks)], minimum: Minimum = 10, pause: Ticks = 30) -> Recipe {
  var regions = List<Region>()
  for at, (soft, hard) in exposures { regions.push(Region { name: "r{at}", soft, hard }) }
  Recipe { minimum, pause, regions }
}

// Returns each exposure's left hand, right hand and ticks.
pub fn turns(exposures: [Exposure]) -> List<(Size?, Size?, Int)> {
  exposures.map(exposure => (exposure.hands.left, exposure.hands.right, exposure.ticks))
}
