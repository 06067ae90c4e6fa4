test "the longest cut is the one that trying every length finds" {
  minimum = each(1, 2, 3, 5)
  for a in 0..16 {
    for b in 0..16 {
      var longest: Ticks? = none
      for cut in minimum..16 {
        if [a - cut, b - cut].all(left => left == 0 or left >= minimum) { longest = cut }
      }

      expect longest_cut([a, b], minimum) == longest
    }
  }
}
