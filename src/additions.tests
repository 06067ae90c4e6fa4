// Returns each step's left hand, right hand and ticks, for a minimum of 10.
fn turns(extra: [Ticks], cards: Cards = 2) -> List<(Size?, Size?, Int)> {
  schedule(extra, :soft, 10, cards).map(step => (step.hands.left, step.hands.right, step.ticks))
}

test "nothing is added if nothing is owed" {
  expect turns([]).is_empty() and turns([0, 0]).is_empty()
}

test "two regions share a step" {
  expect turns([20, 0, 20]) == [(0, 2, 20)]
  expect turns([20, 30]) == [(1, 0, 20), (1, none, 10)]
}

test "a third region waits for a free hand" {
  expect turns([20, 20, 20]) == [(0, 1, 20), (2, none, 20)]
}

test "regions don't share a step if that would leave a sliver" {
  expect turns([20, 29]) == [(1, none, 29), (0, none, 20)]
}

test "with one card, each region has a step to itself, the longest first" {
  expect turns([20, 30], cards: 1) == [(1, none, 30), (0, none, 20)]
  expect turns([], cards: 1).is_empty() and turns([0, 0], cards: 1).is_empty()
}

test "with one card, a tie goes to the earlier region" {
  expect turns([20, 0, 30, 20, 30], cards: 1)
    == [(2, none, 30), (4, none, 30), (0, none, 20), (3, none, 20)]
}
