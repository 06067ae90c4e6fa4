# darkroom

This command is for a darkroom printer who gives different regions of a photograph different amounts
of light. You write down how much light each region needs through the soft contrast filter and
through the hard one. It works out steps that one person with two hands can perform, saves them as a
program for your enlarger's timer, and prints a cue card that tells you what to do at each step.

It replaces the writer of the C module in legacy/, and still reads each program back through that
module's reader, which is called the old reader here. legacy/timer.h gives the program's format.

## Making a print
You describe a print in a text file called a recipe. This one is examples/street.txt:

    # Rue Mouffetard, 30 x 40. One tick is a tenth of a second on my timer.
    minimum 10
    pause 30
    background street  soft 120  hard 40
    region face        soft 100  hard 40
    region doorway     soft  85  hard 55
    region sky         soft 180  hard 40

The numbers are ticks, which are what your timer counts in. `minimum` is the shortest step that you
can perform, and `pause` is how long you need to change tools. Each of the other lines names a
region and gives its exposure through each filter, and the regions together are the whole print. One
of them may be the `background`, which the command tries to keep your tools off. A `#` begins a
comment.

Build the command, which needs Stet and a C compiler, and then run it on the recipe. If you move
tmp/main, keep tmp/main.foreign beside it.

    stet build
    tmp/main examples/street.txt --out tmp/street.timer

That saves the timer's program as tmp/street.timer, and prints this cue card:

    Cue card: 12 steps, 415 ticks in all

    Step  Ticks  Action    Filter       Left hand               Right hand
       1     30  pause     put in soft  get paddle for doorway  get paddle for face
       2     20  base      soft         shade doorway           shade face
       3     30  pause                  keep                    put down
       4     15  base      soft         shade doorway
       5     30  pause                  put down
       6     85  base      soft
       7     30  pause                  get card for sky
       8     60  addition  soft         add to sky
       9     30  pause     put in hard  put down
      10     40  base      hard
      11     30  pause                  get card for doorway
      12     15  addition  hard         add to doorway

    Region   Soft wanted  Soft given  Hard wanted  Hard given
    street           120         120           40          40
    face             100         100           40          40
    doorway           85          85           55          55
    sky              180         180           40          40

### Reading the card
The soft filter comes first, and then the hard one. There are three kinds of step:
- In a **base** step the whole print is lit, apart from any region that you shade with a paddle. A
  filter's base steps together are its base, which is the light that the regions share.
- In an **addition** you hold a card that lets light onto just one region, to give it more than it
  got from the base. A filter's additions come after its base.
- In a **pause** the lamp is off, so that you can change tools or the filter. There's one before
  each exposure, and it's never shorter than your minimum.

Paddles and cards are your tools. Each takes one hand, so you work on at most two regions at once,
and a tool that you need twice running stays in the same hand. Changing the filter takes a hand too.
If both would keep their tools then, the right hand's cue is `put down, take back`.

The last table compares the light that each region wanted with the light that the saved program
gives it. If the background does get a tool, a line straight under the title lists those steps. The
exit code is still 0, and nothing goes to standard error.

    Warning: tool on the background (street) in steps 4, 8

### Seconds, stops and scaling
You can also write a recipe in seconds and stops, as examples/stops.txt does:

    tick 0.1s
    minimum 1s
    pause 3s
    background street  soft 14.2s  hard 6.3s
    region face        soft -1/3   hard +0
    region sky         soft +1     hard 8s

- **Seconds** have up to three decimals, and have to be a whole number of ticks. They need the
  `tick` line, which gives one tick's length and may come anywhere.
- **Stops** begin with `+` or `-`, and mean the background's exposure through that filter, times 2
  to that power. Write them as `+1`, `-0.25` or `+4/3`, with up to two decimals or a denominator up
  to 100, and at most 10 either way. Where the background has no light, they have to be zero.
- **`--scale`** multiplies every exposure by a whole percentage from `1%` to `10000%`, and leaves the
  minimum and the pause alone.

Each exposure is worked out exactly, and then taken once to the nearest tick. A half goes up, and
anything above 0 comes to at least 1. One that comes to less than the minimum is refused. This
runs the recipe above with every exposure at 92%:

    tmp/main examples/stops.txt --out tmp/stops.timer --scale 92%

The card has seconds if there's a `tick` line. It shows the exposures as you wrote them if any is in
seconds or stops, or if there's a scale:

    Cue card: 10 steps, 485 ticks in all (48.5s), scaled to 92%

    Step  Ticks  Seconds  Action    Filter       Left hand            Right hand
       1     30      3.0  pause     put in soft  get paddle for face
       2     27      2.7  base      soft         shade face
       3     30      3.0  pause                  put down
       4    104     10.4  base      soft
       5     30      3.0  pause                  get card for sky
       6    130     13.0  addition  soft         add to sky
       7     30      3.0  pause     put in hard  put down
       8     58      5.8  base      hard
       9     30      3.0  pause                  get card for sky
      10     16      1.6  addition  hard         add to sky

    Region  Soft written  Soft wanted  Soft given  Hard written  Hard wanted  Hard given
    street         14.2s          131         131          6.3s           58          58
    face            -1/3          104         104            +0           58          58
    sky               +1          261         261            8s           74          74

### One card in both hands
If the card that you add light with takes both hands, put the line `cards 1` anywhere in the recipe.
`cards 2` is the same as leaving it out.

With one card, each addition gives one region all of its extra light through that filter. The
longest goes first, and a tie goes to the region that's earlier in the recipe. Two regions may still
be shaded at once, and the base may differ from the one for two cards. Both hand columns give the
card's cues, as in these steps from a print whose sky and left edge need more light:

    Step  Ticks  Action    Filter       Left hand               Right hand
       3     30  pause                  get card for sky        get card for sky
       4     60  addition  soft         add to sky              add to sky
       5     30  pause                  get card for left edge  get card for left edge
       6     30  addition  soft         add to left edge        add to left edge
       7     30  pause     put in hard  put down                put down

If you need the same card after a change of filter, the left hand reads `keep` and the right
`put down, take back`.

### When something is wrong
The command says what's wrong on standard error, and exits with one of these codes. It never alters
an exposure to make a recipe fit.

| Exit code | Meaning |
|-|-|
| 1 | The recipe can't be arranged. Each exposure that's above 0 and under the minimum is named. |
| 2 | The recipe or the command line has a mistake, the recipe can't be read, or `--out` is refused. |
| 3 | The program couldn't be saved, or its card couldn't be printed. |
| 4 | The old reader didn't find the recipe's light in the program, which is a bug. It isn't saved. |

## How the steps are chosen
The steps for a print are its plan, and many plans give the same light. Each filter is planned by
itself. A plan with no tool on the background is best, then the one that's shortest with its pauses,
and then the one with the least time holding tools. Three searches look for it, in turn:

1. **The quick search** tries some likely lengths for the base, with one way of shading for each. It
   always finds a plan.
2. **The sparing search** runs if that plan has a tool on the background, and looks for one that has
   none. It may shade a region for longer than it needs, and give the difference back as an
   addition. It always succeeds if at most two regions need shade. A region needs shade if its ticks
   differ from the background's, and are less than the background's plus the minimum.
3. **The search for the fewest steps** tries the quick search's bases again, to save you changes of
   tools. Wherever one has at most four regions to shade, the fewest steps that can do that shading
   are among the plans, however long the exposures.

The plan that you get is the best of those that were tried, and may not be the best there is.

## What is proved and what is only tested
A rule that's proved has been shown by Stet's prover to hold for every input. One that's only tested
has held for the inputs that were tried. `stet prove --thorough` checks the proofs, and
`stet test --thorough --scripts` runs the tests.

### Proved
**Of the arithmetic,** for numbers once they have been read:
- An exposure, with its stops and the scale, comes to the tick that's nearest its exact value. A
  half goes up, 0 stays 0, and anything more comes to at least 1. It's too long just when that tick
  is above 4,294,967,295.
- Seconds are turned into ticks exactly, or not at all if they aren't a whole number of ticks.
- Ticks are written in seconds exactly, with as many decimals as the tick's length has.

It's only tested that the arithmetic is given the right numbers, and that its answers reach the
plan and the card.

**Of the plan,** for any recipe once it has been read (src/rules.stet has the terms):
- Each region gets exactly its ticks through each filter.
- No step is shorter than the minimum. Each exposure follows one pause, which is as long as you
  asked for, or as the minimum if that's longer. There are no other pauses.
- Each tool is for a region that exists, two tools are for different regions, and an addition has
  at least one. No tool changes hands across a pause. No step can have more than two tools, since
  neither its type nor the format has a place for a third.
- With `cards 1`, no addition lights more than one region, and no region has two additions through
  one filter. A filter's additions go longest first, and a tie goes to the earlier region.
- If at most two regions need shade through a filter, no tool touches the background through that
  filter.
- A recipe is refused only if no steps at all could print it, which is when some exposure is above 0
  and under the minimum, whatever `cards` says. The planner lists just those exposures, unaltered,
  and the exit code is 1.

**Of the searches,** which choose the best plan that they find, by the order given above:
- The quick search tries additions with no base. Then it tries each region's ticks as the base, and
  a minimum step above and below them, with one way of shading for each.
- The sparing search only replaces that choice if it has a tool on the background, and only with a
  plan that has none.
- Last, the quick search's bases are tried again, with the search for the fewest steps. The plan so
  far stays just as it is, unless one of those is better.

It's only tested that those steps are the fewest, and are found whenever there are any. All three
searches can miss a better plan, even for a print of a few regions. It's only tested how often they
do, and that the planner uses their choice.

**Of the bytes:** they hold the plan's steps as legacy/timer.h lays them out. src/layout.stet is
that layout, written out by hand.

**Of the card's cues and warning:**
- A pause that tells you to put in a filter never says "keep" for both hands.
- There's a warning just when the background gets a tool. The list that's made for it has just
  those steps, in order.

It's only tested that these reach the printed card, and that each change of filter has its cue.

**Of the command:**
- The recipe that's planned, checked and named on the card is the one parsed from RECIPE, with the
  scale from the command line.
- Only the plan's bytes are saved, only to `--out`, and only once they've passed the check below and
  `--out` has been found not to be the recipe, or a device other than /dev/null. It's looked at
  before the planning, and not again. No other file is changed, so a refusal changes none.
- The card is made from the steps that the old reader found in those bytes. It's printed only after
  the save, and nothing else is printed to standard output, apart from `--help`. It's only tested
  that `--out` is refused if it's the file or pipe that the card goes to, and that /dev/null and
  ordinary files are accepted.
- Given a good command line, it exits with 0 only if the program was saved and the whole card was
  printed. A failure gets its code from the table of exit codes, unless the command crashes or can't
  start. Without main.foreign beside it, it says so and exits with 2.

**Of crashes:** parsing, planning and making the card always finish, and don't panic unless a 64-bit
total overflows, which takes hundreds of millions of regions. The proofs don't cover running out of
memory or time, or a crash anywhere else.

### Checked on every run
Nothing is proved about the C code. So the steps that the old reader returns are checked for exact
light, the minimum, a long enough pause before each exposure, tools that make sense, and one region
in each addition with `cards 1`. It's proved that this check passes just the steps that keep those
rules. The writer also checks, as it runs, that its counts fit in 32 bits. The search for the fewest
steps checks each of its answers for exact light, the minimum and the tools, and would drop one that
failed.

### Only tested
- **Parsing,** that is, that the recipe which is read is the one that you wrote, and that `cards 2`
  reads the same as no such line.
- **That a recipe in seconds and stops, or with a scale, saves the same bytes as one in ticks.**
  test/amounts.py works out the ticks of 300 drawn recipes by itself, and runs the built program on
  both forms. It also checks each card's seconds against the saved ticks.
- **The card's words, totals and layout.** A simulated printer who has only the card acts it out,
  for every change between two exposures of three regions, and for drawn recipes through the whole
  command. That has to give the saved steps and the recipe's light, with a hand free for each change
  of filter, a warning of just the steps that had a tool on the background, and with `cards 1`, each
  card in both hands.
- **The C module:** that it reads timer.h's layout, accepts just the tools that a plan may have, and
  packs the same bytes as the new writer. So it's only tested that a good recipe never exits with 4.
- **The fewest steps, and their order.** They're compared with trying every step, for every shading
  of four regions with a base of up to 14 ticks and a minimum of 3, and for shorter ones with 1 and
  2. Prints that are made from drawn steps, of any length, have to take no more steps than those.
- **How much the searches miss.** They're compared with trying every step, and the tests fail if
  they do worse than today. The figures are under "What the searches miss".
- That one card spares the background just when two do.
- That soft comes before hard and a base before its additions, what the messages say, the exit code
  for a bad command line, and that a failed save, or two at once, leaves one whole program.

## The fine print
### Where the program can be saved
The program replaces any file at `--out`, with these exceptions:
- The recipe is refused as `--out`, with exit code 2. So is the file or pipe that the card goes to.
- A device such as a terminal or a serial port is refused too, even through a link, since it could
  alter the bytes. Only /dev/null is allowed.
- A named pipe as `--out` exits with 3.
- `--out /dev/stderr 2>>file` adds the program after the file's old bytes, and exits with 0.

### Names
A name may have several words, but no control characters, and some of it has to be visible. Names
clash if they differ only in case, in invisible characters, or in how an accent was typed. The
invisible characters are those that Unicode calls default ignorable, such as a zero-width space, and
also U+2800 (the blank Braille cell) and U+FFFC (an object's placeholder). They stay in the name on
the card. The rule stops there. Any other character counts as visible, even if your font leaves it
blank, and names that only look alike don't clash, as with a Latin and a Cyrillic `a`. U+2800 isn't
a space either, so `left` and `edge` with it between them clash with `leftedge`, and not `left edge`.

A name can't have `soft` or `hard`, in any mix of capitals, just before a word that has a digit from
0 to 9 in it, since that's likely two lines that have run together. Invisible characters don't hide
it. So `Soft 180`, `soft 1,5s` and `hard 90° corner` are refused, while `soft shadow` and `window 2`
are good names. The rule stops there. If neither of the first line's exposures has that form, as in
`soft180 hard40`, `soft: 180 hard: 40` or `soft ten hard five`, the two lines are still read as one
region, and only its long name on the card shows it. Nor is a line noticed that has run into a
comment.

### The fewest steps
In a plan from the search for the fewest steps, the region that still needs the most shade goes
first, a tie gives the earlier region the left hand, and an unshaded step comes last. A tool that's
already held stays in its hand.

The rule stops at four regions to shade. A base with five or more can still get needless steps, and
so can the additions. This search tries no other bases than the quick search does, and shades no
region for longer than it needs in order to save a step.

### What the searches miss
In small prints, the quick search misses 138 of 3,672 possible shadings, and the background gets a
tool in 2 of 4,229 prints that needn't have one. Of 1,000 random prints of each kind, with one
filter and a minimum of 10, at most this many had a needless tool on it:

| Background's ticks | Other regions | Their ticks, as a share of the background's | Misses |
|-|-|-|-|
| 80 to 300 | 2 to 6 | 60% to 160% | 0 |
| 80 to 300 | 3 to 7 | 30% to 130% | 0 |
| 100 to 400 | 8 to 14 | 70% to 130% | 2 |
| 30 to 80 | 2 to 6 | 50% to 160% | 1 |

In one run of 20,000 of each, the misses were at most 0, 22, 25 and 13. They're more common in a
print of ten regions or more whose shading keeps both hands busy for nearly all of the base. In
prints that keep both hands busy, the background got a needless tool in 24 of 400 with ten regions,
and in 209 of 400 with twenty. That was measured before the search for the fewest steps was added.

Trying every base, in its fewest steps, would give a quicker plan for 83 of 1,330 small prints, or
for 98 with `cards 1`.

### Speed
A hundred regions take about a tenth of a second at most, with stops or without, and with one card
or two. A thousand took up to 13 seconds, and two thousand up to 94.
