# Reviews

## 2027-01-09, a second look (a4edd59)
**One small bug, in an error message.** I found no wrong light and no lost data.

### Bug: a background that's too long is blamed on an earlier line in stops
    minimum 10
    pause 30
    region face soft +0 hard +0
    background street soft 5000000000 hard 40

- **The right answer** names line 4. NOTES.md says that a line which needs the `background` line
  "isn't judged further while what it needs there has a mistake", and 5000000000 is that mistake.
- **The program** says `line 3: this comes to more than 4294967295 ticks, the most that a step
  holds`, though line 3 needs no change. With `-1` for the face's `+0`, it does name line 4.

It exits with 2 and leaves the old program alone, as it should. Only a very large typo meets it.

### What I tried, on the built program
- 6,000 random recipes in ticks, against builds of 89045f3 and f551eb3, from before the last two
  tickets. With `cards 2` or no such line, the program and the card were the same, byte for byte.
  Shuffling the regions changed no running time or warning, and one card was never quicker than two.
- About 60 command lines: options repeated, joined or out of order, odd scales and paths, closed
  streams, and starting through a link or with no environment. The last of two `--scale`s wins.
- Signals and a replaced recipe during planning, a minute's suspension, and slow readers of the card
  and of 40,000 refusals. No output was lost, and each run that was killed left the old program.
- About 90 odd names, amounts and line endings, and mistakes in lines that other lines need.
- A search for the slowest print of a hundred regions, over 20,000 runs, which reached 0.11 s.
  70,000 regions took 4 s, and 80,004 steps took 10 s.
- 10,000 recipes made from known programs, for the gaps below. Each got exactly its light.

### Known gaps, for the owner to decide
The four in the review below are still open. Each recipe here has `minimum 10` and `pause 30`.

1. **Busy prints get a needless tool on the background well before a hundred regions,** which is the
   size that README.md names. I made prints that keep both hands shading for all or nearly all of
   the base. Of 400 each, with 6, 10, 20, 50 and 100 regions, it missed 1, 24, 209, 335 and 330. The
   card warns of it. Take a background of 209, with a to i at 186, 187, 177, 160, 143, 151, 155, 140
   and 164, and `hard 0`. Shading ab, bc and so on round to ia, for 12, 10, 22, 27, 39, 19, 35, 34
   and 11, spares it in 479 ticks. The program takes 509, with a tool on it in step 20.
2. **A terminal as `--out` can get a spoiled program, with exit code 0.** That would matter for a
   timer on a serial port, though I tried only a pseudo-terminal, with its default settings. With
   street at `soft 120 hard 40` and face at `soft 110 hard 40`, the 100 bytes arrived as 102, since
   each byte 10 had a 13 put before it. The old reader refuses a program of that size.
3. **Some characters that can look blank count as visible.** A name of just U+2800, the blank Braille
   cell, gives the cue `get paddle for` and nothing to see. `sky` doesn't clash with `sky` followed
   by that or by U+FFFC, so the card can have you shade one sky and add to another.
4. **One card can make the slow plans of the last review slower.** With no background, take a to g
   at 20, 35, 50, 30, 35, 50 and 30, and `hard 0`. Shading ab for 15, dg for 20 and ae for 15 takes
   6 steps and 140 ticks, and needs no card. The program gives 8 steps and 195 ticks, or 14 and 310
   with `cards 1`. That was the worst of 8,000, of which 399 were slower than the known plan.

## 2027-01-09, after `cards 1` (6be8bdd)
**No bug found.**

### What I tried, on the built program
- The 24 given cases, and 10,000 random recipes with one card and two, seconds, stops and scales. A
  separate checker worked out the ticks, decoded the saved bytes and acted out each card. All agreed,
  and each refusal left the old program alone.
- 20,000 recipes made from a known program that spares the background. Each gave the same card twice,
  and one card spared the background just when two did. Two of them had a needless warning, and 951
  got a slower plan than the known one.
- Odd text: wrong and repeated `cards` lines, lines run together, decimal commas, names in other
  scripts or of 20,000 letters, a byte-order mark, UTF-16, and amounts at the limits.
- Files: links, pipes, a full disk, two saves at once, a recipe that's empty, doubled or cut short,
  and the program's own output as its recipe.
- Time: the slowest of 1,500 prints of a hundred regions took 0.07 s. Long, close exposures took 8 s
  for a thousand regions and 50 s for two thousand, within what README.md says.

### Known gaps, for the owner to decide
None breaks a rule in NOTES.md. Each recipe has `minimum 10` and `pause 30`, and the first two have
`hard 0` throughout.

1. **A simple print can get twice the steps that it needs,** with one card or two. Take a background
   of 120, face 100, hand 100 and door 20. Shading the door for 100, and then the face and the hand
   for 20, takes 4 steps and 180 ticks. The program gives 8 steps and 240 ticks. The light is exact.
   README.md's count of slower plans leaves these out, since it only tries other bases.
2. **The background can get a needless tool.** Take a background of 71, with a 38, b 38, c 60, d 46
   and e 31. Shading a and e for 13, b and e for 13, a and b for 20, c and d for 11, and d and e for
   14 spares it, in 221 ticks. The program takes 261, adds to the background in steps 8 and 10, and
   warns of that.
3. **Two lines that have run together lose a region, if both of the first one's exposures are also
   miswritten.** `region sky Soft 180 Hard 40 region face soft 10 hard 20` exits with 0, as one region
   called `sky Soft 180 Hard 40 region face`. So does `soft 1,5s hard 4,5s` in that place. Only the
   long name on the card shows it.
4. **With `cards 1`, one hand may hold the large card alone.** Give one region `soft 100 hard 100`,
   and three others no light. At the change of filter the left reads `keep`, and the right
   `put down, take back`. This is the open question in NOTES.md.
