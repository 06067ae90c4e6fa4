// Finds every way to shade a few regions by trying all steps in all orders. It calls none of the
// code, so the tests can measure how much greedy.stet misses, and check that fewest.stet and the
// searches together take the fewest steps.

// A base exposure's length, and how long each region is shaded during it.
pub data Shaded { base: Int, shade: List<Int> }

// The regions that one step may shade.
fn hand_choices(region_count: Int) -> List<List<Int>> {
  var choices: List<List<Int>> = [[]]
  for region in 0..region_count {
    choices.push([region])
    for earlier in 0..region { choices.push([earlier, region]) }
  }

  choices
}

// All that two hands can do in up to `longest` ticks, each with the fewest steps that it takes.
pub fn every_shading(longest: Int, minimum: Int, region_count: Size = 3) -> Map<Shaded, Int> {
  choices = hand_choices(region_count)
  var latest: List<Shaded> = [Shaded { base: 0, shade: List.filled(region_count, 0) }]
  var step_count = 0
  var fewest = Map.of(latest, start => (start, 0))
  while not latest.is_empty() {
    step_count += 1
    for from in replace(edit latest, []) {
      for ticks in minimum..=longest - from.base {
        for regions in choices {
          var next = Shaded { ..from, base: from.base + ticks }
          for region in regions { next.shade[region] += ticks }
          if not fewest.has(next) {
            fewest[next] = step_count
            latest.push(next)
          }
        }
      }
    }
  }

  fewest
}
