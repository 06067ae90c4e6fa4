// Finds out whether any plan at all leaves the background alone, by trying every step. It calls
// none of the code, so the tests can measure how much the searches miss.

// Settling a very tight print can take hours, so the search stops after this many positions.
const patience = 3000

// The least shade that leaves a region owed nothing, or a whole step, when the base is over.
pub fn least_shade(owed: Int, base: Int, minimum: Int) -> Int {
  if owed == base or owed >= base + minimum { return 0 }
  if owed <= base - minimum { return base - owed }
  overshaded = max(base - owed + minimum, minimum)
  if base - overshaded < minimum { base } else { overshaded }
}

// Returns true only if it's certain, so a print that isn't settled counts against the planner.
pub fn is_impossible_to_spare(background_ticks: Int, others: [Int], minimum: Int) -> Bool {
  var pending: List<(Int, List<Int>)> = [(background_ticks, others)]
  var seen = Set<(Int, List<Int>)>()
  while pending.pop() is some((base, owed)) {
    if (owed + [base]).any(ticks => ticks != 0 and ticks < minimum) { continue }
    needy = owed.filter(ticks => least_shade(ticks, base, minimum) > 0).sorted()
    spare = 2 * base - needy.sum(ticks => least_shade(ticks, base, minimum))
    if spare < 0 { continue }

    // A hand can't be idle for less than a step, so only a region that's added back can use it up.
    if 0 < spare < minimum and needy.all(ticks => ticks <= base - minimum) { continue }
    if not seen.add((base, needy)) { continue }
    if needy.size <= 2 or seen.size > patience { return false }

    // Some step has to shade the last of them, and steps can go in any order. A longer step than
    // these is just several of them.
    last = needy.size - 1
    for partner in 0..=last {
      for ticks in minimum..2 * minimum {
        rest = List.filled_by(needy.size, at => if at == last or at == partner {
          needy[at]
        } else {
          needy[at] - ticks
        })

        pending.push((base - ticks, rest))
      }
    }
  }

  true
}
