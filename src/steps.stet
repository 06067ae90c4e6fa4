// The steps of a timer program.

// The timer counts a step's ticks in 32 bits.
pub const max_ticks = 0xffff_ffff

pub type Ticks = Int where 0 <= it <= max_ticks
pub type Filter = soft | hard

// The region that each hand's tool is for, by its position in the recipe. There's no place for a
// third tool. A card that takes both hands is named once, under either.
pub data Hands { left: Size? = none, right: Size? = none }

pub type Action =
  | base      // The whole print is lit, apart from the regions that the tools shade.
  | addition  // Only the regions that the tools are for are lit.

pub data Exposure { filter: Filter, action: Action, hands: Hands, ticks: Ticks }

// The lamp is off during a pause.
pub type Step = pause(Ticks) | expose(Exposure)

pub data Program { region_count: Size, steps: List<Step> }

pub fn Hands.has(self, region: Int) -> Bool { @left == region or @right == region }

pub fn Hands.tool_count(self) -> Int { [@left, @right].count(hand => hand is not none) }

pub fn Exposure.lights(self, region: Int) -> Bool {
  match @action {
    :base => not @hands.has(region)
    :addition => @hands.has(region)
  }
}

pub fn Step.ticks(self) -> Ticks {
  match self {
    :pause(ticks) => ticks
    :expose(exposure) => exposure.ticks
  }
}
