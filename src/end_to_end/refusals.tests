// Recipes and scales that are refused.
import server/scenarios { read_file, run_command, write_file }
import ../main { Distances, expect_mistake, expect_refused, names, refusal, street, with_tool }

// ---- Recipes that can't be arranged

test "a recipe that can't be arranged exits with 1, and changes nothing" with scenarios {
  expect_refused("minimum 10\npause 30\nregion eyes soft 1 hard 9", 1, [
    "can't be arranged: eyes wants 1 tick through the soft filter, but no step may be shorter than 10",
    "can't be arranged: eyes wants 9 ticks through the hard filter, but no step may be shorter than 10",
  ])
}

test "every exposure that's too brief is reported, and no other" (drawn: Distances) with scenarios {
  var text = "minimum 10\npause 30\nregion edge soft 9 hard 10\n", causes = List<Text>()
  causes.push("edge wants 9 ticks through the soft")
  for at, (soft, hard) in drawn {
    text.add("region {names[at]}")
    for (filter, ticks) in [("soft", (soft else 0) % 12), ("hard", (hard else 0) % 12)] {
      text.add(" {filter} {ticks}")
      if ticks is 1..=9 {
        causes.push("{names[at]} wants {Int(ticks).with_noun("tick")} through the {filter}")
      }
    }

    text.add("\n")
  }

  messages =
    causes.map(cause => "can't be arranged: {cause} filter, but no step may be shorter than 10")
  expect_refused(text, 1, messages)
}

test "stops that come to less than the minimum are refused, and not lengthened" with scenarios {
  expect_refused(
    "minimum 10\npause 30\nbackground street soft 120 hard 12\nregion lamp soft +0 hard -5\n",
    1,
    [
      "can't be arranged: lamp wants 1 tick through the hard filter, but no step may be shorter than 10",
    ],
  )
}

// ---- Mistakes

test "a recipe that can't be read exits with 2, and changes nothing" with scenarios {
  with_tool(() => {
    expect run_command("x -o out") == refusal(2, "\"x\": no such file or folder")
    expect read_file("out") == "the last program"
  })

  latin_1 = concat([street, "\nregion ", [0xe9], " soft 10 hard 10"])
  expect_mistake(latin_1, "\"x\": it isn't UTF-8 text")
}

test "a mistake is reported with its line, unless it's something that's left out" with scenarios {
  expect_mistake("pause 30\nminimum 0", "line 2: the minimum has to be at least 1 tick")
  expect_mistake("pause 30\nminimum 1", "there's no line such as `region sky soft 180 hard 40`")
}

test "a mistake in the cards line exits with 2, and changes nothing" with scenarios {
  expect_mistake(
    "minimum 10\npause 30\ncards 3\nbackground street soft 120 hard 40\n",
    "line 3: expected `cards 1` or `cards 2`",
  )
  expect_mistake(
    "cards 1\nminimum 10\npause 30\nbackground street soft 120 hard 40\ncards 1\n",
    "line 5: an earlier line has already set this",
  )
  expect_mistake(
    "card 1",
    "line 1: a line has to begin with tick, minimum, pause, cards, region or background",
  )
}

test "a mistake in seconds or stops exits with 2, and changes nothing" with scenarios {
  expect_mistake(
    "tick 0.1s\nminimum 1s\npause 3s\nbackground street soft 12s hard 1.25s\n",
    "line 4: seconds have to be a whole number of ticks",
  )
  expect_mistake(
    "minimum 10\npause 30\nregion sky soft +1 hard +1/2\nbackground street soft 120 hard 0\n",
    "line 3: the background has no light through this filter, so stops would give none",
  )
}

test "a background that's too long is blamed, and not the stops before it" with scenarios {
  expect_mistake(
    "minimum 10\npause 30\nregion face soft +0 hard +0\nbackground street soft 5000000000 hard 40\n",
    "line 4: ticks have to be a whole number from 0 to 4294967295",
  )
}

test "stops that no background could make right are blamed, even before one that's too long"
    with scenarios {
  expect_mistake(
    "minimum 10\npause 30\nregion face soft +11 hard +0\nbackground street soft 5000000000 hard 40\n",
    "line 3: stops are at most 10 either way, and a denominator is from 1 to 100",
  )
}

test "two lines that have run together are refused, even if the first is miswritten"
    with scenarios {
  (start, line) = each(
    ("minimum 10\npause 30\nregion sky Soft 180 Hard 40", 3),
    ("tick 0.1s\nminimum 10\npause 30\nregion sky soft 1,5s hard 4,5s", 4),
  )
  expect_mistake(
    "{start} region face soft 10 hard 20\n",
    "line {line}: a line has room for one region, with one soft and one hard exposure",
  )
}

test "a blank Braille cell or an object's placeholder makes no name, and no new one"
    with scenarios {
  start = "minimum 10\npause 30\nbackground street soft 120 hard 40\n"
  blank = each("\u{2800}", "\u{fffc}")
  expect_mistake(
    "{start}region {blank} soft 100 hard 40\n",
    "line 4: expected a name and two exposures, as in `region sky soft 180 hard 40`",
  )
  expect_mistake(
    "{start}region sky soft 100 hard 40\nregion sky{blank} soft 180 hard 40\n",
    "line 5: an earlier region has the same name",
  )
}

test "a scale is a whole percentage from 1% to 10000%" with scenarios {
  with_tool(() => {
    write_file("x", "minimum 1\npause 1\nregion a soft 100 hard 0")
    for scale in ["0%", "10001%", "92", "92.5%", "92.0%", "+92%", "-92%", "%", "92%%", "1e2%", ""] {
      expect run_command("x -o out --scale={scale}")
        == refusal(2, "--scale must be a whole percentage from 1% to 10000% (see --help)")
      expect read_file("out") == "the last program"
    }

    for percent in [1, 100, 10_000] {
      card = run_command("x -o out --scale {percent}%").stdout
      expect card.lines()[0].ends_with(" in all, scaled to {percent}%")
      expect card.lines().last()?.words().list().join(" ") == "a 100 {percent} {percent} 0 0 0"
    }
  })
}
