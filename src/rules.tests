import glue
import ./old_timer { OldTimer }
import ./samples { region_of }
import ./steps { Action, Program }
import ./writer

const street = Recipe {
  minimum: 10,
  pause: 30,
  regions: [region_of("wall", 120, 0), region_of("face", 100, 0), region_of("sky", 120, 60)],
}

fn lit(filter: Filter, action: Action, hands: Hands, ticks: Ticks) -> Step {
  :expose(Exposure { filter, action, hands, ticks })
}

fn by_hand() -> List<Step> {
  [
    :pause(30),
    lit(:soft, :base, Hands { left: 1 }, 20),
    :pause(30),
    lit(:soft, :base, Hands {}, 100),
    :pause(30),
    lit(:hard, :addition, Hands { right: 2 }, 60),
  ]
}

test "shading keeps light off a region, and an addition lights only its own" {
  expect [0, 1, 2].map(region => total_light(by_hand(), region, :soft)) == [120, 100, 120]
  expect [0, 1, 2].map(region => total_light(by_hand(), region, :hard)) == [0, 0, 60]
  expect check(street, by_hand())
}

test "a tick too many or too few, the wrong filter or the wrong tool is caught" {
  var steps = by_hand()
  steps[5] = each(
    lit(:hard, :addition, Hands { right: 2 }, 61),
    lit(:hard, :addition, Hands { right: 2 }, 59),
    lit(:soft, :addition, Hands { right: 2 }, 60),
    lit(:hard, :addition, Hands { left: 0, right: 2 }, 60),
    lit(:hard, :base, Hands { right: 2 }, 60),
  )
  expect not check(street, steps)
}

test "a step may be as short as the minimum, and no shorter" {
  expect check(Recipe { ..street, minimum: 20 }, by_hand())
  expect not check(Recipe { ..street, minimum: 21 }, by_hand())
  expect not check(street, by_hand() + [:pause(9)])
}

test "a pause that's short or missing is caught" {
  expect not check(Recipe { ..street, pause: 31 }, by_hand())

  var steps = by_hand()
  _ = steps.remove(each(0, 2, 4))
  expect not check(street, steps)
}

test "tools that make no sense are caught, even where the light comes out right" {
  var steps = by_hand()
  steps[5] =
    lit(:hard, :addition, each(Hands { left: 3, right: 2 }, Hands { left: 2, right: 2 }), 60)
  expect not check(street, steps)
  expect not check(street, by_hand() + [:pause(30), lit(:soft, :addition, Hands {}, 10)])
}

test "two cards at once are caught if the recipe has one, and two paddles aren't" {
  recipe = Recipe { ..street, cards: 1 }
  expect check(recipe, by_hand())

  var steps = by_hand()
  steps[5] = lit(:hard, :base, Hands { left: 0, right: 1 }, 60)
  expect check(recipe, steps)

  steps[1] = lit(:soft, :addition, Hands { left: 0, right: 2 }, 20)
  expect check(street, steps) and not check(recipe, steps)
}

// This is what ties the proved rules to the C code, so that a plan is never refused there.
test "the old reader accepts just the tools that the rules call proper" {
  places: List<Size?> = [none, 0, 1, 2, 3]
  for region_count in 0..=4 {
    for left in places {
      for right in places {
        for action in Action.all {
          exposure = Exposure { filter: :soft, action, hands: Hands { left, right }, ticks: 1 }
          program = Program { region_count, steps: [:pause(1), :expose(exposure)] }
          if check_tools(exposure, region_count) {
            expect OldTimer.read(writer.pack(program)) == program
          } else {
            expect OldTimer.read(writer.pack(program)) fails glue.LibraryError { .. }
          }
        }
      }
    }
  }
}
