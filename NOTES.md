# Notes

## Open questions
- **Does changing the filter take a hand?** Taken as no. A pause can say to put in the hard filter
  and to keep both tools. The alternative is for the card to free a hand, and fetch its tool again.
- **May a recipe forbid tools on a region?** Taken as no. `background` is a preference. If the
  planner finds no way to leave it alone, the cue card calls for a tool there, and the recipe isn't
  refused. The card doesn't point that out.
- **Is the search good enough at sparing the background?** Taken as yes, since the light is exact
  either way. The alternative is a slower search that goes back on its choices. Of 1,000 random
  prints of each kind, with one filter and a minimum of 10, at least this many had a needless tool
  on the background:

  | Background's ticks | Other regions | Their ticks, as a share of the background's | Misses |
  |-|-|-|-|
  | 80 to 300 | 2 to 6 | 60% to 160% | 1 |
  | 80 to 300 | 3 to 7 | 30% to 130% | 46 |
  | 100 to 400 | 8 to 14 | 70% to 130% | 98 |
  | 30 to 80 | 2 to 6 | 50% to 160% | 238 |

- **Should a region be shaded for longer than it needs, to spare the background?** Taken as no: each
  takes as much of the base as it can. So with a minimum of 10, a background of 38 and regions of 14
  and 32, the background gets a tool. Shading both regions for 24 ticks, and then adding 18 to the
  second, would have left it alone.

## Rules that must always hold
1. Each region gets exactly the ticks that I asked for, through each filter.
2. No step needs more than my two hands.
3. No step is shorter than my minimum.
4. The lamp is off, for as long as I asked, whenever I have to change a tool or the filter.
5. My recipe is only turned down if no program could print it. Then I'm told why, no exposure is
   rounded to fit, and the program that I had is left alone.
6. The cue card and its totals describe the program that was saved, as the old reader reads it.

## Other rules
- One hand works any one region: it shades it during the base exposure, or holds a card that lets
  light onto it afterward. Regions don't overlap.
- A pause is a step, so it's never shorter than the minimum either.
- Of the plans tried for a filter, one with no tool on the background wins, then the shortest
  with its pauses, then the one with the least time holding tools.
- A region that's within a minimum step of the base is both shaded and added to.
- A filter may have additions and no base. One that no region wants has no steps.
- A tool that's needed in two exposures running stays in the same hand.
- `minimum` and `pause` are both required, once each and in any order, with at least one region.
- Ticks are whole numbers up to 4,294,967,295, the most that a step holds. The minimum is at least 1.
- A recipe is UTF-8, and `#` begins a comment. Only its first mistake is reported.
- A line ends at LF, CR LF or CR, or at any of Unicode's other line breaks.
- A name may have several words, but no control characters, and some of it has to be visible. Names
  clash if they differ only in case, in invisible characters, or in how an accent was typed. Names
  that only look alike don't.
- A name can't have `soft` or `hard` just before a whole number, since that's likely a second
  exposure, or two lines that have run together.
- The program replaces any file at `--out`. That can't be the recipe, or the file or pipe that the
  card goes to. The card is printed after the save, and not at all if the save fails.
