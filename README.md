# darkroom

Turns the exposures that each region of a print needs into a program for an enlarger timer, which
one printer with two hands can perform, and prints its cue card. For the soft filter and then the
hard one, it finds a shared base exposure, the shading during it and the additions after it. The
lamp is off for a pause before each exposure, to change tools.

It replaces the writer of the C module in legacy/, and still reads each program back through that
module's reader. legacy/timer.h gives the format.

## Running it
Build it with `stet build`, which needs a C compiler. Keep tmp/main.foreign beside the program.

    tmp/main examples/street.txt --out tmp/street.timer

That saves the program, for this recipe:

    # Rue Mouffetard, 30 x 40. One tick is a tenth of a second on my timer.
    minimum 10
    pause 30
    background street  soft 120  hard 40
    region face        soft 100  hard 40
    region doorway     soft  85  hard 55
    region sky         soft 180  hard 40

`minimum` is the shortest step that you can perform, and `pause` is how long you need to change
tools. All numbers are timer ticks. The regions together are the whole print. One of them may be
the `background`, which the planner tries to keep tools off. The cue card goes to standard output:

    Cue card: 12 steps, 415 ticks in all

    Step  Ticks  Action    Filter       Left hand               Right hand
       1     30  pause     put in soft  get paddle for doorway  get paddle for face
       2     20  base      soft         shade doorway           shade face
       3     30  pause                  keep                    put down
       4     15  base      soft         shade doorway
       5     30  pause                  put down
       6     85  base      soft
       7     30  pause                  get card for sky
       8     60  addition  soft         add to sky
       9     30  pause     put in hard  put down
      10     40  base      hard
      11     30  pause                  get card for doorway
      12     15  addition  hard         add to doorway

    Region   Soft wanted  Soft given  Hard wanted  Hard given
    street           120         120           40          40
    face             100         100           40          40
    doorway           85          85           55          55
    sky              180         180           40          40

| Exit code | Meaning |
|-|-|
| 1 | The recipe can't be arranged. Each exposure that's in the way is named. |
| 2 | The recipe or the command line has a mistake, or the recipe can't be read. |
| 3 | The program couldn't be saved, or its card couldn't be printed. |
| 4 | The old reader didn't find the recipe's light in the program, which is a bug. It isn't saved. |

## How sure it is
**Proved,** of every plan that the planner returns:
- Each region gets exactly its ticks through each filter.
- No step is shorter than the minimum, and each exposure follows a pause as long as you asked for.
- The planner refuses a recipe only if no steps at all could print it. That's when some exposure is
  above 0 and under the minimum.

No step can have more than two tools, since neither its type nor the format has a place for a third.

**Checked on every run.** Nothing is proved about packing the bytes, or about the C code. So the old
reader reads the bytes back, and its steps are checked for the first two rules above. It's proved
that this check is right, that no other bytes are saved, and that the card is made from those steps.

**Only tested:** reading the recipe, the C module, that the new writer gives the old one's bytes,
the card's wording and layout, the order of the steps, the choice of base, that a failed save leaves
the last program whole, and that planning finishes without a crash.

A plan is the quickest of those that are tried, and may not be the quickest there is. A hundred
regions take under a tenth of a second. A thousand took up to 13 seconds, and two thousand up to 90.
