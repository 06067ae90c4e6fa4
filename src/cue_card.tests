import ./parser
import ./printer { Extras, act_out, as_noted }
import ./samples { region_of }
import ./steps { Filter, Hands, Ticks }

const street = Recipe {
  minimum: 10,
  pause: 30,
  regions: [region_of("wall", 120, 0), region_of("fenêtre", 90, 15), region_of("face", 100, 0)],
}

fn after_pause(filter: Filter, action: Action, hands: Hands, ticks: Ticks) -> List<Step> {
  [:pause(30), :expose(Exposure { filter, action, hands, ticks })]
}

test "each pause says what to change, and each exposure what to do" {
  steps = after_pause(:soft, :base, Hands { left: 1, right: 2 }, 20)
    + after_pause(:soft, :base, Hands { left: 1 }, 10)
    + after_pause(:hard, :addition, Hands { left: 1 }, 15)
    + after_pause(:soft, :base, Hands {}, 90)
  expect render(street, steps) == """
    Cue card: 8 steps, 255 ticks in all

    Step  Ticks  Action    Filter       Left hand               Right hand
       1     30  pause     put in soft  get paddle for fenêtre  get paddle for face
       2     20  base      soft         shade fenêtre           shade face
       3     30  pause                  keep                    put down
       4     10  base      soft         shade fenêtre
       5     30  pause     put in hard  get card for fenêtre
       6     15  addition  hard         add to fenêtre
       7     30  pause     put in soft  put down
       8     90  base      soft

    Region   Soft wanted  Soft given  Hard wanted  Hard given
    wall             120         120            0           0
    fenêtre           90          90           15          15
    face             100         100            0           0

    """
}

test "the light that's given is added up from the steps, and not copied from the recipe" {
  card = render(street, after_pause(:hard, :base, Hands { right: 0 }, 77))
  expect card.ends_with("""
    wall             120           0            0           0
    fenêtre           90           0           15          77
    face             100           0            0          77

    """)
}

test "what was written is shown just if an exposure is in seconds or stops, or there's a scale" {
  start = "tick 1s\nminimum 1s\npause 1s\nbackground a soft 007 hard 7\nregion b "
  expect not render(parser.parse(start + "soft 7 hard 7"), []).contains("written")
  expect render(parser.parse(start + "soft 7 hard 7", 100), []).contains("written")

  other = each("07.0s", "+0.00", "-2/6")
  exposures = each("soft {other} hard 1", "soft 1 hard {other}")
  expect render(parser.parse(start + exposures), []).contains("written")
}

// Every way to hold two tools for the street's regions, with either filter.
fn all_exposures() -> List<Exposure> {
  var exposures = List<Exposure>()
  places: List<Size?> = [none, 0, 1, 2]
  for filter in Filter.all {
    for action in Action.all {
      for left in places {
        for right in places {
          if left == right and (left is not none or action == :addition) { continue }
          exposures.push(Exposure { filter, action, hands: Hands { left, right }, ticks: 25 })
        }
      }
    }
  }

  exposures
}

test "the card takes the printer from any exposure to any other, and back" {
  names = street.regions.map(region => region.name)
  wanted = street.regions.map(region => (Int(region.soft), Int(region.hard)))
  recipe = Recipe { ..street, cards: each(1, 2), background: each(none, 0, 2) }
  extras = Extras { has_large_card: recipe.cards == 1 }
  exposures =
    all_exposures().filter(lit => lit.action == :base or lit.hands.tool_count() <= recipe.cards)
  for first in exposures {
    for second in exposures {
      var steps = List<Step>()
      for exposure in [first, second, first] { steps += [:pause(30), :expose(exposure)] }
      done = act_out(render(recipe, steps), names, wanted, recipe.background, extras)
      expect done.steps == as_noted(steps, extras.has_large_card)
    }
  }
}

test "one card is in both hands, and the right lets go of it to change the filter" {
  steps = after_pause(:soft, :addition, Hands { right: 2 }, 20)
    + after_pause(:hard, :addition, Hands { left: 2 }, 15)
    + after_pause(:hard, :base, Hands { right: 0 }, 10)
  expect render(Recipe { ..street, cards: 1 }, steps).contains("""
    Step  Ticks  Action    Filter       Left hand          Right hand
       1     30  pause     put in soft  get card for face  get card for face
       2     20  addition  soft         add to face        add to face
       3     30  pause     put in hard  keep               put down, take back
       4     15  addition  hard         add to face        add to face
       5     30  pause                  put down           get paddle for wall
       6     10  base      hard                            shade wall

    """)
}

test "only the pause just before an exposure changes anything" {
  steps = [Step.pause(11)] + after_pause(:hard, :addition, Hands { right: 2 }, 15) + [:pause(12)]
  expect render(street, steps).contains("""
    Step  Ticks  Action    Filter       Left hand  Right hand
       1     11  pause
       2     30  pause     put in hard             get card for face
       3     15  addition  hard                    add to face
       4     12  pause

    """)
}
