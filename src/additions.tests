import ./samples { turns }

test "nothing is added if nothing is owed" {
  expect schedule([], :soft, 10, cards: 2).is_empty()
  expect schedule([0, 0], :soft, 10, cards: 2).is_empty()
}

test "two regions share a step" {
  expect turns(schedule([20, 0, 20], :soft, 10, cards: 2)) == [(0, 2, 20)]
  expect turns(schedule([20, 30], :soft, 10, cards: 2)) == [(1, 0, 20), (1, none, 10)]
}

test "a third region waits for a free hand" {
  expect turns(schedule([20, 20, 20], :soft, 10, cards: 2)) == [(0, 1, 20), (2, none, 20)]
}

test "regions don't share a step if that would leave a sliver" {
  expect turns(schedule([20, 29], :soft, 10, cards: 2)) == [(1, none, 29), (0, none, 20)]
}

test "with one card, each region has a step to itself, the longest first" {
  expect turns(schedule([20, 30], :soft, 10, cards: 1)) == [(1, none, 30), (0, none, 20)]
  expect schedule([], :soft, 10, cards: 1).is_empty()
  expect schedule([0, 0], :soft, 10, cards: 1).is_empty()
}

test "with one card, a tie goes to the earlier region" {
  expect turns(schedule([20, 0, 30, 20, 30], :soft, 10, cards: 1))
    == [(2, none, 30), (4, none, 30), (0, none, 20), (3, none, 20)]
}
