import ./old_timer { OldTimer }
import ./steps { Exposure, Hands, max_ticks }

// The steps that the format allows, for a print with enough regions to fill two bytes.
const region_count = 1000

type Position = Int where 0 <= it < region_count
type Length = Int where 1 <= it <= max_ticks

data Lit { filter: Filter, action: Action, left: Position?, right: Position?, ticks: Length }
  where left != right or (left is none and action == :base)

type Drawn = dark(Length) | lit(Lit)

fn to_step(drawn: Drawn) -> Step {
  match drawn {
    :dark(ticks) => :pause(ticks)
    :lit(lit) => {
      hands = Hands { left: lit.left, right: lit.right }
      :expose(Exposure { filter: lit.filter, action: lit.action, hands, ticks: lit.ticks })
    }
  }
}

test "the new writer gives the same bytes as the old one" (drawn: List<Drawn>) {
  program = Program { region_count, steps: drawn.map(to_step) }
  expect pack(program) == OldTimer.pack(program)
}

test "the old reader reads back what the new writer packs" (drawn: List<Drawn>) {
  program = Program { region_count, steps: drawn.map(to_step) }
  expect OldTimer.read(pack(program)) == program
}
