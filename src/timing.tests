test "the longest cut is the one that trying every length finds" {
  minimum = each(1, 2, 3, 5)
  for a in 0..16 {
    for b in 0..16 {
      var longest: Ticks? = none
      for cut in minimum..16 {
        if [a - cut, b - cut].all(left => left == 0 or left >= minimum) { longest = cut }
      }

      expect longest_cut([a, b], minimum) == longest
    }
  }
}

test "a region takes all of a base that it can, unless that would leave a sliver" {
  shares = [0, 100, 119, 120, 121, 130].map(ticks => share_of_base(Ticks(ticks), 120, 10))
  expect shares == [0, 100, 109, 120, 110, 120]
  expect share_of_base(12, 15, 10) == 0
}
