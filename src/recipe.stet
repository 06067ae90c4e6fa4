// What the printer wants. parser.stet reads it from a recipe file.

import ./rounding { Percent }
import ./seconds { Seconds }
import ./steps { Filter, Ticks, max_ticks }

pub type Minimum = Int where 1 <= it <= max_ticks

// How many cards the printer can hold at once. It's 1 if a card takes both hands.
pub type Cards = Int where 1 <= it <= 2

// A region's exposures, just as they were typed.
pub data Written { soft: Text, hard: Text }

pub data Region { name: Text, soft: Ticks, hard: Ticks, written: Written }

pub data Recipe {
  minimum: Minimum,  // the shortest step that the printer can perform
  pause: Ticks,      // how long the printer needs to change tools
  regions: List<Region>,
  cards: Cards = 2,
  background: Size? = none,  // the position of a region to keep tools off, if that can be done
  tick: Seconds? = none,     // one tick's length
  scale: Percent? = none,    // what the regions' ticks have already been scaled to
}

// A pause is a step too, so it's never shorter than the minimum.
pub fn Recipe.pause_ticks(self) -> Ticks { max(@pause, @minimum) }

pub fn Region.wanted(self, filter: Filter) -> Ticks {
  match filter {
    :soft => @soft
    :hard => @hard
  }
}
