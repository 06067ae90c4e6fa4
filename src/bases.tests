import ./recipe { Region }

// Describes the steps for these soft exposures, with a minimum of 10 and pauses of 30.
fn outline(wanted: [Ticks], background: Size? = none) -> Text {
  regions = wanted.map(soft => Region { name: "", soft, hard: 0 })
  exposures = arrange(Recipe { minimum: 10, pause: 30, regions, background }, wanted, :soft)
  exposures
    .map(exposure => {
      tools = [exposure.hands.left, exposure.hands.right].filter_map(hand => hand)
      "{exposure.action.name} {exposure.ticks} {tools.sorted()}"
    })
    .join(", ")
}

test "regions that want the same light share one plain exposure" {
  expect outline([120]) == "base 120 []"
  expect outline([120, 120, 120]) == "base 120 []"
}

test "a lighter region is shaded, and a darker one gets more afterward" {
  expect outline([120, 100, 180, 120]) == "base 20 [1], base 100 [], addition 60 [2]"
}

test "a region that wants no light is shaded throughout" {
  expect outline([120, 0, 120]) == "base 120 [1]"
}

test "a difference that's under the minimum is made by shading and adding back" {
  expect outline([120, 120, 120, 121]) == "base 10 [3], base 110 [], addition 11 [3]"
  expect outline([120, 120, 120, 119]) == "base 11 [3], base 109 [], addition 10 [3]"
}

test "the base is lower when there's too much to shade" {
  expect outline([20, 20, 20, 120, 120, 120, 120])
    == "base 20 [], addition 100 [3, 4], addition 100 [5, 6]"
}

test "there's no base when three regions want no light" {
  expect outline([0, 0, 0, 50]) == "addition 50 [3]"
}

test "the background sets the base, even if another would be less work" {
  expect outline([100, 120, 120]) == "base 20 [0], base 100 []"
  expect outline([100, 120, 120], background: 0) == "base 100 [], addition 20 [1, 2]"
}

test "the background gets a tool when the rest would take more than two hands to shade" {
  expect outline([120, 20, 20, 20], background: 0) == "base 20 [], addition 100 [0]"
}
