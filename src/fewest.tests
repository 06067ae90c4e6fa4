import ./every_shading { Shaded, every_shading }
import ./samples { turns }

test "the region that needs the most shade goes first, and the unshaded step last" {
  expect schedule(150, [130, 150, 130, 50], :soft, 10).map(turns)
    == [(3, none, 100), (0, 2, 20), (none, none, 30)]
}

test "what counts is the shade that a region still needs" {
  expect schedule(180, [70, 130, 110], :soft, 10).map(turns)
    == [(0, 1, 50), (2, none, 70), (0, none, 60)]
}

test "a fifth region to shade is left to the other searches" {
  expect schedule(90, [80, 80, 80, 80, 90], :soft, 10).map(turns)
    == [(0, 1, 10), (2, 3, 10), (none, none, 70)]
  expect schedule(90, [80, 80, 80, 80, 80], :soft, 10) is none
}

test "the longest base is divided too" {
  expect schedule(max_ticks, [max_ticks], :soft, 10).map(turns) == [(none, none, max_ticks)]
  expect schedule(max_ticks, [0, max_ticks - 10, 10], :soft, 10).map(turns)
    == [(0, 2, max_ticks - 10), (0, 1, 10)]
}

// Expects the region that has the most shade to come in each step's left hand, or the earliest
// such.
fn expect_neediest_first(exposures: [Exposure], shade: [Int]) {
  var owed = copy shade
  for Exposure { hands, ticks, .. } in exposures {
    most = owed.max() else 0
    expect hands.left == if most > 0 { owed.find(most) } else { none }
    for region in [hands.left, hands.right].filter_map(hand => hand) { owed[region] -= ticks }
  }
}

test "every small shading that can be done is done in the fewest steps, and in order" {
  set_time_limit(120s)
  (minimum, longest) = each((1, 7), (2, 11), (3, 14))
  fewest = every_shading(longest, minimum, region_count: 4)
  for base in 0..=longest {
    amounts = base + 1
    for code in 0..amounts.pow(4) {
      shade = List.filled_by(4, region => code / amounts.pow(region) % amounts)
      exposures = schedule(base, shade.map(ticks => Ticks(base - ticks)), :hard, minimum)
      expect exposures?.size == fewest.get(Shaded { base, shade })
      if exposures is some(steps) {
        expect steps.sum(step => Int(step.ticks)) == base
        expect_neediest_first(steps, shade)
      }
    }
  }
}
