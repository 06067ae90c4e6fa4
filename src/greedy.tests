import ./every_shading { Shaded, every_shading }
import ./samples { turns }

test "a base that needs no shading is one step" {
  expect schedule(120, [120, 120], :soft, 10).map(turns) == [(none, none, 120)]
}

test "two regions are shaded together" {
  expect schedule(120, [100, 90], :soft, 10).map(turns)
    == [(1, 0, 20), (1, none, 10), (none, none, 90)]
}

test "regions are shaded in turn if together they would leave a sliver" {
  expect schedule(120, [100, 95], :soft, 10).map(turns)
    == [(1, none, 25), (0, none, 20), (none, none, 75)]
}

test "three regions can keep both hands busy for the whole base" {
  expect schedule(90, [30, 30, 30], :soft, 10).map(turns) == [(0, 1, 30), (2, 0, 30), (1, 2, 30)]
}

test "a third hand is never called for" { expect schedule(90, [29, 30, 30], :soft, 10) is none }

test "with a minimum of one tick, all shading that two hands have time for is arranged" (
  length: u8,
  drawn: List<u8>,
) {
  base = Int(length)
  shade = drawn.map(ticks => Int(ticks) % (base + 1))
  exposures = schedule(base, shade.map(ticks => Ticks(base - ticks)), :hard, 1)
  expect (exposures is not none) == (shade.sum() <= 2 * base)
}

test "the third region is shaded out of turn, if the second would leave a sliver" {
  expect schedule(33, [22, 21, 12], :soft, 10).map(turns)
    == [(2, 0, 11), (1, none, 12), (2, none, 10)]
}

test "a turn stops early if no whole one fits" {
  expect schedule(41, [21, 21, 21], :soft, 10).map(turns)
    == [(0, 1, 10), (2, 0, 10), (1, 2, 10), (none, none, 11)]
}

// The limits here are what the search achieves today. Lower them if it improves, and don't raise
// them: each miss can put a tool on somebody's background.
test "little is missed, and few steps are wasted, of all the shading that two hands can do" {
  var possible = 0, missed = 0, wasted_steps = 0
  for Shaded { base, shade }, fewest in every_shading(longest: 15, minimum: 3) {
    possible += 1
    shares = shade.map(ticks => Ticks(base - ticks))
    if schedule(Ticks(base), shares, :soft, 3) is some(exposures) {
      wasted_steps += exposures.size - fewest
    } else {
      expect not shade.has(0)  // Nothing is missed if only two regions need shade.
      missed += 1
    }
  }

  expect possible == 3672
  expect missed <= 138
  expect wasted_steps <= 282
}
