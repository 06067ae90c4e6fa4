// Divides a base exposure into the fewest steps that can do its shading, for up to four regions.
//
// In each step both hands have a job, which is to shade a region or to rest. No pair of jobs needs
// two steps, since those could be joined. So this tries each set of the eleven pairs, and takes the
// smallest that can give every job just its time. It never counts through the ticks.

import ./recipe { Minimum }
import ./rules { check_delivery, delivers }
import ./steps { Exposure, Filter, Hands, Ticks, max_ticks }

const max_regions = 4

// The regions to shade are numbered in the recipe's order, and resting comes after them.
type Job = Int where 0 <= it <= max_regions

const resting: Job = max_regions
const job_count = max_regions + 1

type Pair = (Job, Job)

// Of two sets that are as small, the one whose last pair comes earlier here is taken.
const all_pairs: [Pair; 11] = [
  (0, 1),
  (2, 3),
  (0, 2),
  (1, 3),
  (0, 3),
  (1, 2),
  (0, resting),
  (1, resting),
  (2, resting),
  (3, resting),
  (resting, resting),
]

// The time that remains for each job. Resting counts twice while both hands do it.
type Time = Int where 0 <= it <= 2 * max_ticks
type Times = [Time; job_count]

// A set of jobs, with a bit for each.
fn has(group: u8, job: Job) -> Bool { ((group >> job) & 1) == 1 }

fn total(times: Times, group: u8) -> Int {
  claim 0 <= result <= job_count * 2 * max_ticks

  var sum = 0
  for job in 0..job_count {
    if has(group, job) { sum += times[job] }
  }

  sum
}

// Returns none if either job has less time than that.
fn spend(times: Times, pair: Pair, ticks: Ticks) -> Times? {
  var rest = times
  rest[pair.0] = try Time.of(rest[pair.0] - ticks)
  rest[pair.1] = try Time.of(rest[pair.1] - ticks)
  rest
}

// Whether one step for each pair, at least as long as the minimum, can use up just these times.
//
// Once each step has had the minimum, no group of jobs can need more time than its partners have.
// If it needs all of theirs, the jobs that are on both sides only have each other, so their total
// has to be even. Nothing else can be in the way: this is Tutte's condition for a perfect
// b-matching, in the form that it takes for five vertices.
fn can_finish(times: Times, pairs: [Pair], minimum: Minimum) -> Bool {
  var rest = times
  for pair in pairs { rest = spend(rest, pair, minimum) else return false }

  for group in u8(1)..1 << job_count {
    var partners: u8 = 0
    for (a, b) in pairs {
      if has(group, a) { partners |= 1 << b }
      if has(group, b) { partners |= 1 << a }
    }

    spare = total(rest, partners) - total(rest, group)
    if spare < 0 or (spare == 0 and total(rest, group & partners) % 2 == 1) { return false }
  }

  true
}

fn fewest_pairs(times: Times, minimum: Minimum) -> List<Pair>? {
  usable = all_pairs.filter(pair => spend(times, pair, minimum) is not none)
  var best: List<Pair>? = none
  for choice in 0..1 << usable.size {
    if best is some(pairs) and choice.count_ones() >= pairs.size { continue }
    var pairs = List<Pair>()
    for at, pair in usable {
      if ((choice >> at) & 1) == 1 { pairs.push(pair) }
    }

    if can_finish(times, pairs, minimum) { best = pairs }
  }

  best
}

// The longest step for one of these pairs that still lets them finish. It leaves nothing more for
// that pair to do, so the others can finish without it.
fn longest_step(times: Times, pair: Pair, pairs: [Pair], minimum: Minimum) -> Ticks {
  var low: Ticks = minimum, high: Ticks = max_ticks
  while low < high {
    middle = (low + high + 1) / 2
    if spend(times, pair, middle - minimum) is some(rest) and can_finish(rest, pairs, minimum) {
      low = middle
    } else {
      high = middle - 1
    }
  }

  low
}

// Less comes sooner: the region that needs the most shade, then the earlier one, and resting last.
fn rank(times: Times, job: Job) -> (Int, Job) {
  (if job == resting { 0 } else { -times[job] }, job)
}

// The job that comes sooner goes to the left hand.
fn in_hands(times: Times, pair: Pair) -> Pair {
  if rank(times, pair.0) <= rank(times, pair.1) { pair } else { (pair.1, pair.0) }
}

fn find_next(times: Times, pairs: [Pair]) -> Int? {
  pairs.find_min_by(pair => {
    (left, right) = in_hands(times, pair)
    (rank(times, left), rank(times, right))
  })
}

// Returns steps that last `base` ticks in all, and give each region just its share of them. Returns
// none if no steps can, or if there are too many regions to shade.
pub fn schedule(base: Ticks, shares: [Ticks], filter: Filter, minimum: Minimum) -> List<Exposure>? {
  require shares.all(share => share <= base)
  claim if result is some(exposures) { delivers(exposures, shares, filter, minimum) }
  claim if result is some(exposures) {
    every exposure in exposures { exposure.action == :base }
  }

  claim never panics except [prelude.Slice.sum]
  claim terminates

  var regions = List<Size>(), times: Times = [0; job_count]
  times[resting] = 2 * base
  for region, share in shares {
    if share == base { continue }
    if regions.size == max_regions { return none }
    times[regions.size] = base - share
    times[resting] = try Time.of(times[resting] - (base - share))
    regions.push(region)
  }

  var pairs = try fewest_pairs(times, minimum), exposures = List<Exposure>()
  while find_next(times, pairs) is some(at) {
    (left, right) = in_hands(times, pairs[at])
    ticks = longest_step(times, pairs[at], pairs, minimum)
    times = try spend(times, pairs.remove(at), ticks)
    hands = Hands { left: regions.get(left), right: regions.get(right) }
    exposures.push(Exposure { filter, action: :base, hands, ticks })
  }

  // Tutte's condition isn't proved here, so the steps are checked.
  if check_delivery(exposures, shares, filter, minimum) { exposures } else { none }
}
