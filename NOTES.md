# Notes

## Rules that must always hold
1. Each region gets exactly the ticks that I asked for, through each filter. An exposure is worked
   out exactly, with its stops and the scale together, and taken once to the nearest tick, however
   large it is. A half goes up, and anything above 0 comes to at least 1. The saved program is byte
   for byte the one that I'd get by writing out those ticks.
2. Nothing needs more than my two hands. With `cards 1`, no addition lights more than one region.
   I'm never told to keep both tools, or one card in both hands, while I change the filter.
3. No step is shorter than my minimum.
4. The lamp is off, for as long as I asked, whenever I have to change a tool or the filter.
5. My recipe is only turned down if no program could print it, and never because of `cards 1` or the
   background. Then I'm told why, no exposure is rounded to fit, and the program that I had is left
   alone.
6. The cue card describes the program that was saved, as the old reader reads it. That includes its
   totals, and its seconds, which are exactly the saved ticks times the tick's length. If the command
   exits with 0, `--out` got exactly that program, so no device but /dev/null is sent anything.
7. If at most two regions need shade through a filter, no tool touches the background through that
   filter. A region needs shade if its ticks differ from the background's, and are less than the
   background's plus the minimum. The card warns me just when the saved program has a tool on the
   background, and lists just those steps.
8. Wherever a base of the quick search has at most four regions to shade, the fewest steps that can
   do that shading are among the plans tried. They only replace a plan that they beat.

## Other rules
### Plans
- With `cards 1`, only plans with one card at a time are tried, and a card's time in both hands
  counts once toward the time holding tools.
- A region that's within a minimum step of the base is both shaded and added to. No other is shaded
  for longer than it needs, except in a plan of the sparing search.
- A filter may have additions and no base. One that no region wants has no steps.
- With more than two regions that need shade, at most 10 in 1,000 prints of each kind in README.md's
  table may have a needless tool on the background.
- A print of a hundred regions takes under a second. There's no limit on the number of regions.

### Cues
- The saved step for a card in both hands names its region once, under either hand. When I'm done
  with the card, a hand that takes up nothing else reads "put down".

### Recipes
- A recipe is UTF-8. A line ends at LF, CR LF or CR, or at any of Unicode's other line breaks.
- `minimum` and `pause` are both required, once each and in any order, with at least one region.
  Regions don't overlap.
- `cards` comes at most once. It's just `1` or `2`, so `01` is a mistake.
- The minimum, the pause and each exposure come to at most 4,294,967,295 ticks, the most that a step
  holds. An exposure may be written as more, if the scale brings it down to fit. The minimum is at
  least 1. There's no limit on a tick's length.
- Seconds have to be a whole number of ticks as they're written, before any scale.
- Seconds and stops need a digit on each side of a point, so `.5s`, `5.s` and `+.5` are mistakes.
- Stops count from the background's exposure as it's written, and not from its rounded ticks. Even
  `+0` is a mistake with no background, or for the background itself.
- `--scale 100%` changes no exposure, but the card still says so and shows what was written.

### Mistakes
- Only a recipe's first mistake is reported, and it's reported before a device at `--out` is.
- A line that needs the `tick` or `background` line isn't judged further while what it needs there
  has a mistake. That includes a background whose exposure through that filter is too long, after
  any scale. If that fits and the stops don't, the region's line is named. Stops that no background
  could make right, such as `+1s` or `+11`, still name their own line.
