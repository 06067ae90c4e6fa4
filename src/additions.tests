// Returns each step's left hand, right hand and ticks, for a minimum of 10.
fn turns(extra: [Ticks]) -> List<(Size?, Size?, Int)> {
  schedule(extra, :soft, 10).map(step => (step.hands.left, step.hands.right, step.ticks))
}

test "nothing is added if nothing is owed" {
  expect turns([]).is_empty() and turns([0, 0]).is_empty()
}

test "two regions share a step" {
  expect turns([20, 0, 20]) == [(0, 2, 20)]
  expect turns([20, 30]) == [(1, 0, 20), (1, none, 10)]
}

test "a third region waits for a free hand" {
  expect turns([20, 20, 20]) == [(0, 1, 20), (2, none, 20)]
}

test "regions don't share a step if that would leave a sliver" {
  expect turns([20, 29]) == [(1, none, 29), (0, none, 20)]
}
