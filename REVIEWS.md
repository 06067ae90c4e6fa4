# Reviews

## 2027-01-09, after `cards 1` (6be8bdd)
**No bug found.**

### What I tried, on the built program
- The 24 given cases, and 10,000 random recipes with one card and two, seconds, stops and scales. A
  separate checker worked out the ticks, decoded the saved bytes and acted out each card. All agreed,
  and each refusal left the old program alone.
- 20,000 recipes made from a known program that spares the background. Each gave the same card twice,
  and one card spared the background just when two did. Two of them had a needless warning, and 951
  got a slower plan than the known one.
- Odd text: wrong and repeated `cards` lines, lines run together, decimal commas, names in other
  scripts or of 20,000 letters, a byte-order mark, UTF-16, and amounts at the limits.
- Files: links, pipes, a full disk, two saves at once, a recipe that's empty, doubled or cut short,
  and the program's own output as its recipe.
- Time: the slowest of 1,500 prints of a hundred regions took 0.07 s. Long, close exposures took 8 s
  for a thousand regions and 50 s for two thousand, within what README.md says.

### Known gaps, for the owner to decide
None breaks a rule in NOTES.md. Each recipe has `minimum 10` and `pause 30`, and the first two have
`hard 0` throughout.

1. **A simple print can get twice the steps that it needs,** with one card or two. Take a background
   of 120, face 100, hand 100 and door 20. Shading the door for 100, and then the face and the hand
   for 20, takes 4 steps and 180 ticks. The program gives 8 steps and 240 ticks. The light is exact.
   README.md's count of slower plans leaves these out, since it only tries other bases.
2. **The background can get a needless tool.** Take a background of 71, with a 38, b 38, c 60, d 46
   and e 31. Shading a and e for 13, b and e for 13, a and b for 20, c and d for 11, and d and e for
   14 spares it, in 221 ticks. The program takes 261, adds to the background in steps 8 and 10, and
   warns of that.
3. **Two lines that have run together lose a region, if both of the first one's exposures are also
   miswritten.** `region sky Soft 180 Hard 40 region face soft 10 hard 20` exits with 0, as one region
   called `sky Soft 180 Hard 40 region face`. So does `soft 1,5s hard 4,5s` in that place. Only the
   long name on the card shows it.
4. **With `cards 1`, one hand may hold the large card alone.** Give one region `soft 100 hard 100`,
   and three others no light. At the change of filter the left reads `keep`, and the right
   `put down, take back`. This is the open question in NOTES.md.
