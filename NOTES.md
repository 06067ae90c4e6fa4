# Notes

## Open questions
- **What does the real timer read?** No older writer or format came with the spec, so the format is
  this project's own. Check it against the timer before printing with it.
- **Does "replaces the writer" include packing the bytes?** Taken as yes. The command packs them
  itself, and calls C only to read them back. The old packer stays as the tests' reference.
- **What can one hand do?** Taken as: shade any one region during the base exposure, or hold a card
  that lets light onto any one region afterward. Regions don't overlap, and together they are the
  whole print. A region that takes both hands, or that no card can single out, can't be described.
- **Is a pause a step?** Taken as yes, so a pause is never shorter than the minimum either.

## Rules that must always hold
1. Each region gets exactly the ticks that I asked for, through each filter.
2. No step needs more than my two hands.
3. No step is shorter than my minimum.
4. The lamp is off, for as long as I asked, whenever I have to change a tool or the filter.
5. My recipe is only turned down if no program could print it. Then I'm told why, no exposure is
   rounded to fit, and the program that I had is left alone.
6. The cue card and its totals describe the program that was saved, as the old reader reads it.
