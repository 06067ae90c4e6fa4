// Finds every way to shade three regions by trying all steps in all orders. It calls none of the
// code, so the tests can measure how much the greedy search misses.

// A base exposure's length, and how long each region is shaded during it.
pub data Shaded { base: Int, shade: List<Int> }

const hand_choices: List<List<Int>> = [[], [0], [1], [2], [0, 1], [0, 2], [1, 2]]

// All that two hands can do in up to `longest` ticks, each with the fewest steps that it takes.
pub fn every_shading(longest: Int, minimum: Int) -> Map<Shaded, Int> {
  var latest: List<Shaded> = [Shaded { base: 0, shade: [0, 0, 0] }], step_count = 0
  var fewest = Map.of(latest, start => (start, 0))
  while not latest.is_empty() {
    step_count += 1
    for from in replace(edit latest, []) {
      for ticks in minimum..=longest - from.base {
        for regions in hand_choices {
          var next = Shaded { ..from, base: from.base + ticks }
          for region in regions { next.shade[region] += ticks }
          if not fewest.has(next) {
            fewest[next] = step_count
            latest.push(next)
          }
        }
      }
    }
  }

  fewest
}
