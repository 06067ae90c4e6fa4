// What can be wrong with a recipe, and how the printer is told.

pub table Problem | message: Str {
  unknown_line    | "a line has to begin with tick, minimum, pause, cards, region or background"
  bad_setting     | "expected one number of ticks, as in `minimum 10` or `pause 30`"
  bad_cards       | "expected `cards 1` or `cards 2`"
  bad_region      | "expected a name and two exposures, as in `region sky soft 180 hard 40`"
  extra_exposure  | "a line has room for one region, with one soft and one hard exposure"
  bad_ticks       | "ticks have to be a whole number from 0 to 4294967295"
  bad_tick_line   | "expected one length in seconds, as in `tick 0.1s`"
  zero_tick       | "a tick has to be longer than 0s"
  bad_seconds     | "seconds have to be digits with up to three decimals, and then s, as in `14.2s`"
  no_tick         | "seconds need a line such as `tick 0.1s`, for the length of one tick"
  part_of_a_tick  | "seconds have to be a whole number of ticks"
  bad_stops       | "stops have to be written as `+1`, `-0.25` or `+4/3`, with at most two decimals"
  extreme_stops   | "stops are at most 10 either way, and a denominator is from 1 to 100"
  no_background   | "stops need a line such as `background street soft 120 hard 40` to count from"
  own_stops       | "the background can't be in stops, since they're counted from it"
  dark_background | "the background has no light through this filter, so stops would give none"
  too_long        | "this comes to more than 4294967295 ticks, the most that a step holds"
  zero_minimum    | "the minimum has to be at least 1 tick"
  repeated        | "an earlier line has already set this"
  repeated_name   | "an earlier region has the same name"
  unsafe_name     | "a name can't have control characters"
  missing_minimum | "there's no line such as `minimum 10`, for the shortest step in ticks"
  missing_pause   | "there's no line such as `pause 30`, for the ticks that a change of tools takes"
  missing_region  | "there's no line such as `region sky soft 180 hard 40`"
}

// A mistake has no line if it's something that the recipe leaves out.
pub data Mistake { problem: Problem, line: Int? = none }

// Only the first mistake is reported, and what's left out comes after every line.
pub fn Mistake.rank(self) -> Int { @line else Int.max_value() }
