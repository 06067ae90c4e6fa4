// These tests run the real main on a simulated machine.
import glue
import server/scenarios {
  CommandResult, check_all_or_nothing, check_concurrent, read_file, read_file_bytes, run_command,
  write_file,
}
import ./printer { Extras, act_out, as_noted }

const street = """
  minimum 10
  pause 30
  region wall soft 120 hard 40
  region face soft 100 hard 40
  region sky soft 180 hard 40
  """

fn with_tool(scene: fn()) {
  scenarios.run(
    main,
    autostart: false,
    files: [("street", street), ("out", "the last program")],
    scene,
  )
}

fn refusal(exit_code: u8, message: Str) -> CommandResult {
  CommandResult { exit_code, stderr: "darkroom: {message}\n" }
}

fn saved_program(path: Str) -> Program {
  OldTimer.read(read_file_bytes(path) else panic("the program was saved"))
}

// Expects just this card for the recipe, and just the card's steps in the saved program.
fn expect_card(text: Str, card: Str, extras: Extras = Extras {}) {
  wanted = parser.parse(text, extras.scale.map(percent => Percent(percent)))
  option = extras.scale.map(percent => " --scale {percent}%") else ""
  region_names = wanted.regions.map(region => region.name)
  ticks = wanted.regions.map(region => (Int(region.soft), Int(region.hard)))
  with_tool(() => {
    write_file("print.txt", text)
    expect run_command("print.txt --out print.timer{option}") == CommandResult { stdout: card }
    saved = saved_program("print.timer")
    expect as_noted(saved.steps, extras.has_large_card)
      == act_out(card, region_names, ticks, wanted.background, extras).steps
  })
}

// Expects the recipe to be refused with just these messages, and the old program to be left alone.
fn expect_refused(text: [u8], exit_code: u8, messages: [Text]) {
  stderr = messages.map(message => "darkroom: {message}\n").join("")
  with_tool(() => {
    write_file("x", text)
    expect run_command("x --out out") == CommandResult { exit_code, stderr }
    expect read_file("out") == "the last program"
  })
}

fn expect_mistake(text: [u8], message: Str) { expect_refused(text, 2, [message]) }

test "the program is saved, and the card is of what the old reader finds in it" with scenarios {
  with_tool(() => {
    outcome = run_command("street --out out")
    saved = saved_program("out")
    expect saved.region_count == 3
    expect outcome == CommandResult { stdout: cue_card.render(parser.parse(street), saved.steps) }
    expect outcome.stdout.ends_with("""
      wall            120         120           40          40
      face            100         100           40          40
      sky             180         180           40          40

      """)
  })
}

// Some of these could be taken for cues, or for each other.
const names: List<Text> = ["sky", "keep", "put down", "ciel d'été", "sky 2", "add to sky", "soft"]

// Each exposure is drawn as its distance above the minimum, or as no light.
type Distances = List<(u8?, u8?)> where 1 <= it.size <= 7

test "acting out the printed card performs the saved program, and prints the recipe" (
  drawn: Distances,
  spare: u8,
  pause: u8,
  background: u8,
  has_large_card: Bool,
) with scenarios {
  minimum = 1 + Int(spare) % 40
  wanted = drawn.map(
    ((soft, hard)) => (
      soft.map(ticks => minimum + ticks) else 0,
      hard.map(ticks => minimum + ticks) else 0,
    )
  )

  var text = "minimum {minimum}\npause {pause}\n"
  if has_large_card { text.add("cards 1\n") }
  for at, (soft, hard) in wanted {
    keyword = if at == background % 8 { "background" } else { "region" }
    text.add("{keyword} {names[at]} soft {soft} hard {hard}\n")
  }

  with_tool(() => {
    write_file("x", text)
    outcome = run_command("x --out out")
    expect outcome.exit_code == 0 and outcome.stderr == ""

    saved = saved_program("out")
    extras = Extras { has_large_card }
    done = act_out(outcome.stdout, names[..wanted.size], wanted, Size(background % 8), extras)
    expect done.steps == as_noted(saved.steps, has_large_card)
    expect done.paper == wanted
    for at, step in done.steps {
      expect step.ticks() >= minimum
      if step is :expose(_) {
        expect done.steps[at - 1] is :pause(ticks) and ticks >= pause
      }
    }
  })
}

test "a recipe that can't be arranged exits with 1, and changes nothing" with scenarios {
  expect_refused("minimum 10\npause 30\nregion eyes soft 1 hard 9", 1, [
    "can't be arranged: eyes wants 1 tick through the soft filter, but no step may be shorter than 10",
    "can't be arranged: eyes wants 9 ticks through the hard filter, but no step may be shorter than 10",
  ])
}

test "every exposure that's too brief is reported, and no other" (drawn: Distances) with scenarios {
  var text = "minimum 10\npause 30\nregion edge soft 9 hard 10\n", causes = List<Text>()
  causes.push("edge wants 9 ticks through the soft")
  for at, (soft, hard) in drawn {
    text.add("region {names[at]}")
    for (filter, ticks) in [("soft", (soft else 0) % 12), ("hard", (hard else 0) % 12)] {
      text.add(" {filter} {ticks}")
      if ticks is 1..=9 {
        causes.push("{names[at]} wants {Int(ticks).with_noun("tick")} through the {filter}")
      }
    }

    text.add("\n")
  }

  messages =
    causes.map(cause => "can't be arranged: {cause} filter, but no step may be shorter than 10")
  expect_refused(text, 1, messages)
}

test "a recipe that can't be read exits with 2, and changes nothing" with scenarios {
  with_tool(() => {
    expect run_command("x -o out") == refusal(2, "\"x\": no such file or folder")
    expect read_file("out") == "the last program"
  })

  latin_1 = concat([street, "\nregion ", [0xe9], " soft 10 hard 10"])
  expect_mistake(latin_1, "\"x\": it isn't UTF-8 text")
}

test "a mistake is reported with its line, unless it's something that's left out" with scenarios {
  expect_mistake("pause 30\nminimum 0", "line 2: the minimum has to be at least 1 tick")
  expect_mistake("pause 30\nminimum 1", "there's no line such as `region sky soft 180 hard 40`")
}

test "the recipe is never overwritten" with scenarios {
  with_tool(() => {
    expect run_command("street -o ./street") == refusal(2, "the program would overwrite the recipe")
    expect read_file("street") == street
  })
}

test "no card is printed for a program that couldn't be saved" with scenarios {
  with_tool(() => {
    expect run_command("street -o nowhere/out")
      == refusal(3, "couldn't save the program: \"nowhere/out\": no such file or folder")
  })
}

test "whatever fails, the file holds the old program or the new one" with scenarios {
  with_tool(() => check_all_or_nothing("street -o out"))
}

test "two runs that save to one file leave one whole program" with scenarios {
  with_tool(() => {
    write_file("x", "minimum 5\npause 5\nregion wall soft 50 hard 0")
    check_concurrent("street -o out", "x -o out")
  })
}

test "a program that the old reader refuses, or reads as other light, is stopped" {
  wanted = parser.parse(street)
  other = parser.parse(each(street.replace("180", "181"), street + "\nregion edge soft 0 hard 0"))
  expect read_back(wanted, write_program(other)) fails Failure { trouble: :misread, .. }
  expect read_back(wanted, write_program(wanted)[1..]) fails Failure { trouble: :misread, .. }
}

// A reader that has gone wrong. It finds this program in any bytes, or else refuses them.
type BrokenReader { finds: Program? }

BrokenReader is OldTimer {
  fn pack(self, _program: Program) -> List<u8> { panic("the old packer isn't used") }

  fn read(self, _bytes: [u8]) -> Program {
    @finds else fail glue.LibraryError { message: "its checksum is wrong" }
  }
}

fn expect_misread(finds: Program?, why: Str) {
  with OldTimer = BrokenReader { finds } {
    expect_refused(street, 4, ["nothing was saved, since {why}"])
  }
}

test "a program that the reader refuses exits with 4, and isn't saved" with scenarios {
  expect_misread(none, "the old reader refused the program: its checksum is wrong")
}

test "a program that the reader gets wrong exits with 4, and isn't saved" with scenarios {
  unlit = Program { region_count: 3, steps: [] }
  expect_misread(unlit, "the old reader's steps don't fit the recipe")
}

test "a region is shaded for longer than it needs, to spare the background" with scenarios {
  expect_card(
    """
      minimum 10
      pause 30
      background street soft 45 hard 0
      region face soft 25 hard 0
      region doorway soft 38 hard 0
      """,
    """
      Cue card: 6 steps, 148 ticks in all

      Step  Ticks  Action    Filter       Left hand             Right hand
         1     30  pause     put in soft  get paddle for face   get paddle for doorway
         2     20  base      soft         shade face            shade doorway
         3     30  pause                  put down              put down
         4     25  base      soft
         5     30  pause                  get card for doorway
         6     13  addition  soft         add to doorway

      Region   Soft wanted  Soft given  Hard wanted  Hard given
      street            45          45            0           0
      face              25          25            0           0
      doorway           38          38            0           0

      """,
  )
}

test "the background is spared through the hard filter too" with scenarios {
  expect_card(
    """
      minimum 10
      pause 30
      background quay soft 155 hard 47
      region coat soft 155 hard 24
      region barge soft 130 hard 40
      region sky soft 220 hard 47
      """,
    """
      Cue card: 12 steps, 463 ticks in all

      Step  Ticks  Action    Filter       Left hand             Right hand
         1     30  pause     put in soft  get paddle for barge
         2     25  base      soft         shade barge
         3     30  pause                  put down
         4    130  base      soft
         5     30  pause                  get card for sky
         6     65  addition  soft         add to sky
         7     30  pause     put in hard  get paddle for coat   get paddle for barge
         8     23  base      hard         shade coat            shade barge
         9     30  pause                  put down              put down
        10     24  base      hard
        11     30  pause                  get card for barge
        12     16  addition  hard         add to barge

      Region  Soft wanted  Soft given  Hard wanted  Hard given
      quay            155         155           47          47
      coat            155         155           24          24
      barge           130         130           40          40
      sky             220         220           47          47

      """,
  )
}

test "the right hand puts down its paddle to change the filter" with scenarios {
  expect_card(
    """
      minimum 10
      pause 30
      background street soft 30 hard 60
      region face soft 0 hard 40
      region doorway soft 0 hard 40
      """,
    """
      Cue card: 6 steps, 180 ticks in all

      Step  Ticks  Action  Filter       Left hand            Right hand
         1     30  pause   put in soft  get paddle for face  get paddle for doorway
         2     30  base    soft         shade face           shade doorway
         3     30  pause   put in hard  keep                 put down, take back
         4     20  base    hard         shade face           shade doorway
         5     30  pause                put down             put down
         6     40  base    hard

      Region   Soft wanted  Soft given  Hard wanted  Hard given
      street            30          30           60          60
      face               0           0           40          40
      doorway            0           0           40          40

      """,
  )
}

test "the right hand puts down its card to change the filter" with scenarios {
  expect_card(
    """
      minimum 10
      pause 30
      background border soft 0 hard 0
      region lamp soft 50 hard 30
      region window soft 50 hard 30
      """,
    """
      Cue card: 4 steps, 140 ticks in all

      Step  Ticks  Action    Filter       Left hand          Right hand
         1     30  pause     put in soft  get card for lamp  get card for window
         2     50  addition  soft         add to lamp        add to window
         3     30  pause     put in hard  keep               put down, take back
         4     30  addition  hard         add to lamp        add to window

      Region  Soft wanted  Soft given  Hard wanted  Hard given
      border            0           0            0           0
      lamp             50          50           30          30
      window           50          50           30          30

      """,
  )
}

test "one tool is kept through a change of filter, if the other hand is free" with scenarios {
  expect_card(
    """
      minimum 10
      pause 30
      background street soft 30 hard 60
      region face soft 0 hard 35
      region doorway soft 30 hard 40
      """,
    """
      Cue card: 8 steps, 210 ticks in all

      Step  Ticks  Action  Filter       Left hand               Right hand
         1     30  pause   put in soft  get paddle for face
         2     30  base    soft         shade face
         3     30  pause   put in hard  keep
         4     25  base    hard         shade face
         5     30  pause                get paddle for doorway
         6     20  base    hard         shade doorway
         7     30  pause                put down
         8     15  base    hard

      Region   Soft wanted  Soft given  Hard wanted  Hard given
      street            30          30           60          60
      face               0           0           35          35
      doorway           30          30           40          40

      """,
  )
}

test "the card warns of the one step that has a tool on the background" with scenarios {
  expect_card(
    """
      minimum 10
      pause 30
      region face soft 20 hard 0
      region hands soft 20 hard 0
      background wet street soft 120 hard 0
      region doorway soft 20 hard 0
      """,
    """
      Cue card: 4 steps, 180 ticks in all
      Warning: tool on the background (wet street) in step 4

      Step  Ticks  Action    Filter       Left hand                Right hand
         1     30  pause     put in soft
         2     20  base      soft
         3     30  pause                  get card for wet street
         4    100  addition  soft         add to wet street

      Region      Soft wanted  Soft given  Hard wanted  Hard given
      face                 20          20            0           0
      hands                20          20            0           0
      wet street          120         120            0           0
      doorway              20          20            0           0

      """,
  )
}

test "the card warns of every step that has a tool on the background" with scenarios {
  expect_card(
    """
      minimum 10
      pause 30
      background street soft 120 hard 60
      region face soft 20 hard 10
      region hands soft 20 hard 10
      region doorway soft 20 hard 10
      """,
    """
      Cue card: 8 steps, 300 ticks in all
      Warning: tool on the background (street) in steps 4, 8

      Step  Ticks  Action    Filter       Left hand            Right hand
         1     30  pause     put in soft
         2     20  base      soft
         3     30  pause                  get card for street
         4    100  addition  soft         add to street
         5     30  pause     put in hard  put down
         6     10  base      hard
         7     30  pause                  get card for street
         8     50  addition  hard         add to street

      Region   Soft wanted  Soft given  Hard wanted  Hard given
      street           120         120           60          60
      face              20          20           10          10
      hands             20          20           10          10
      doorway           20          20           10          10

      """,
  )
}

test "there's no warning if the recipe has no background" with scenarios {
  expect_card(
    """
      minimum 10
      pause 30
      region street soft 120 hard 60
      region face soft 20 hard 10
      region hands soft 20 hard 10
      region doorway soft 20 hard 10
      """,
    """
      Cue card: 8 steps, 300 ticks in all

      Step  Ticks  Action    Filter       Left hand            Right hand
         1     30  pause     put in soft
         2     20  base      soft
         3     30  pause                  get card for street
         4    100  addition  soft         add to street
         5     30  pause     put in hard  put down
         6     10  base      hard
         7     30  pause                  get card for street
         8     50  addition  hard         add to street

      Region   Soft wanted  Soft given  Hard wanted  Hard given
      street           120         120           60          60
      face              20          20           10          10
      hands             20          20           10          10
      doorway           20          20           10          10

      """,
  )
}

test "with a tick line the card has seconds, and its warning is still under the title"
    with scenarios {
  expect_card(
    """
      minimum 0.2s
      pause 150
      region face soft 200 hard 0
      region hands soft 200 hard 0
      background wet street soft 1201 hard 0
      region doorway soft 200 hard 0
      tick 0.02s
      """,
    """
      Cue card: 4 steps, 1,501 ticks in all (30.02s)
      Warning: tool on the background (wet street) in step 4

      Step  Ticks  Seconds  Action    Filter       Left hand                Right hand
         1    150     3.00  pause     put in soft
         2    200     4.00  base      soft
         3    150     3.00  pause                  get card for wet street
         4   1001    20.02  addition  soft         add to wet street

      Region      Soft wanted  Soft given  Hard wanted  Hard given
      face                200         200            0           0
      hands               200         200            0           0
      wet street         1201        1201            0           0
      doorway             200         200            0           0

      """,
    Extras { tick: (2, 2) },
  )
}

test "stops that come to less than the minimum are refused, and not lengthened" with scenarios {
  expect_refused(
    "minimum 10\npause 30\nbackground street soft 120 hard 12\nregion lamp soft +0 hard -5\n",
    1,
    [
      "can't be arranged: lamp wants 1 tick through the hard filter, but no step may be shorter than 10",
    ],
  )
}

test "a mistake in seconds or stops exits with 2, and changes nothing" with scenarios {
  expect_mistake(
    "tick 0.1s\nminimum 1s\npause 3s\nbackground street soft 12s hard 1.25s\n",
    "line 4: seconds have to be a whole number of ticks",
  )
  expect_mistake(
    "minimum 10\npause 30\nregion sky soft +1 hard +1/2\nbackground street soft 120 hard 0\n",
    "line 3: the background has no light through this filter, so stops would give none",
  )
}

test "the totals show the seconds and stops that were written" with scenarios {
  expect_card(
    """
      tick 0.1s
      minimum 1s
      pause 3s
      background street  soft 14.2s  hard 6.3s
      region face        soft -1/3   hard +0
      region sky         soft +1     hard 8s
      """,
    """
      Cue card: 10 steps, 514 ticks in all (51.4s)

      Step  Ticks  Seconds  Action    Filter       Left hand            Right hand
         1     30      3.0  pause     put in soft  get paddle for face
         2     29      2.9  base      soft         shade face
         3     30      3.0  pause                  put down
         4    113     11.3  base      soft
         5     30      3.0  pause                  get card for sky
         6    142     14.2  addition  soft         add to sky
         7     30      3.0  pause     put in hard  put down
         8     63      6.3  base      hard
         9     30      3.0  pause                  get card for sky
        10     17      1.7  addition  hard         add to sky

      Region  Soft written  Soft wanted  Soft given  Hard written  Hard wanted  Hard given
      street         14.2s          142         142          6.3s           63          63
      face            -1/3          113         113            +0           63          63
      sky               +1          284         284            8s           80          80

      """,
    Extras { tick: (1, 1), written: [("14.2s", "6.3s"), ("-1/3", "+0"), ("+1", "8s")] },
  )
}

test "stops need no tick line, and may come before the background" with scenarios {
  expect_card(
    """
      minimum 10
      pause 30
      region coat soft -1 hard +0
      region left edge soft +0.75 hard 25
      background quay soft 45 hard 0
      """,
    """
      Cue card: 8 steps, 221 ticks in all

      Step  Ticks  Action    Filter       Left hand               Right hand
         1     30  pause     put in soft  get paddle for coat
         2     22  base      soft         shade coat
         3     30  pause                  put down
         4     23  base      soft
         5     30  pause                  get card for left edge
         6     31  addition  soft         add to left edge
         7     30  pause     put in hard  keep
         8     25  addition  hard         add to left edge

      Region     Soft written  Soft wanted  Soft given  Hard written  Hard wanted  Hard given
      coat                 -1           23          23            +0            0           0
      left edge         +0.75           76          76            25           25          25
      quay                 45           45          45             0            0           0

      """,
    Extras { written: [("-1", "+0"), ("+0.75", "25"), ("45", "0")] },
  )
}

test "a scaled card says so, after the whole time" with scenarios {
  expect_card(
    """
      tick 0.1s
      minimum 1s
      pause 3s
      background street  soft 14.2s  hard 6.3s
      region face        soft -1/3   hard +0
      region sky         soft +1     hard 8s
      """,
    """
      Cue card: 10 steps, 485 ticks in all (48.5s), scaled to 92%

      Step  Ticks  Seconds  Action    Filter       Left hand            Right hand
         1     30      3.0  pause     put in soft  get paddle for face
         2     27      2.7  base      soft         shade face
         3     30      3.0  pause                  put down
         4    104     10.4  base      soft
         5     30      3.0  pause                  get card for sky
         6    130     13.0  addition  soft         add to sky
         7     30      3.0  pause     put in hard  put down
         8     58      5.8  base      hard
         9     30      3.0  pause                  get card for sky
        10     16      1.6  addition  hard         add to sky

      Region  Soft written  Soft wanted  Soft given  Hard written  Hard wanted  Hard given
      street         14.2s          131         131          6.3s           58          58
      face            -1/3          104         104            +0           58          58
      sky               +1          261         261            8s           74          74

      """,
    Extras { tick: (1, 1), scale: 92, written: [("14.2s", "6.3s"), ("-1/3", "+0"), ("+1", "8s")] },
  )
}

test "a recipe in ticks may be scaled too, and a half goes up" with scenarios {
  expect_card(
    """
      minimum 10
      pause 30
      region street soft 45 hard 0
      region sky soft 85 hard 15
      """,
    """
      Cue card: 6 steps, 161 ticks in all, scaled to 70%

      Step  Ticks  Action    Filter       Left hand         Right hand
         1     30  pause     put in soft
         2     32  base      soft
         3     30  pause                  get card for sky
         4     28  addition  soft         add to sky
         5     30  pause     put in hard  keep
         6     11  addition  hard         add to sky

      Region  Soft written  Soft wanted  Soft given  Hard written  Hard wanted  Hard given
      street            45           32          32             0            0           0
      sky               85           60          60            15           11          11

      """,
    Extras { scale: 70, written: [("45", "0"), ("85", "15")] },
  )
}

test "a scale is a whole percentage from 1% to 10000%" with scenarios {
  with_tool(() => {
    write_file("x", "minimum 1\npause 1\nregion a soft 100 hard 0")
    for scale in ["0%", "10001%", "92", "92.5%", "92.0%", "+92%", "-92%", "%", "92%%", "1e2%", ""] {
      expect run_command("x -o out --scale={scale}")
        == refusal(2, "--scale must be a whole percentage from 1% to 10000% (see --help)")
      expect read_file("out") == "the last program"
    }

    for percent in [1, 100, 10_000] {
      card = run_command("x -o out --scale {percent}%").stdout
      expect card.lines()[0].ends_with(" in all, scaled to {percent}%")
      expect card.lines().last()?.words().list().join(" ") == "a 100 {percent} {percent} 0 0 0"
    }
  })
}

test "one card adds to one region at a time, in both hands" with scenarios {
  expect_card(
    """
      minimum 10
      pause 30
      cards 1
      background street soft 120 hard 40
      region left edge soft 150 hard 40
      region sky soft 180 hard 40
      """,
    """
      Cue card: 8 steps, 370 ticks in all

      Step  Ticks  Action    Filter       Left hand               Right hand
         1     30  pause     put in soft
         2    120  base      soft
         3     30  pause                  get card for sky        get card for sky
         4     60  addition  soft         add to sky              add to sky
         5     30  pause                  get card for left edge  get card for left edge
         6     30  addition  soft         add to left edge        add to left edge
         7     30  pause     put in hard  put down                put down
         8     40  base      hard

      Region     Soft wanted  Soft given  Hard wanted  Hard given
      street             120         120           40          40
      left edge          150         150           40          40
      sky                180         180           40          40

      """,
    Extras { has_large_card: true },
  )
}

test "`cards 2` still adds to two regions at once" with scenarios {
  expect_card(
    """
      minimum 10
      pause 30
      cards 2
      background street soft 120 hard 40
      region left edge soft 150 hard 40
      region sky soft 180 hard 40
      """,
    """
      Cue card: 8 steps, 340 ticks in all

      Step  Ticks  Action    Filter       Left hand         Right hand
         1     30  pause     put in soft
         2    120  base      soft
         3     30  pause                  get card for sky  get card for left edge
         4     30  addition  soft         add to sky        add to left edge
         5     30  pause                  keep              put down
         6     30  addition  soft         add to sky
         7     30  pause     put in hard  put down
         8     40  base      hard

      Region     Soft wanted  Soft given  Hard wanted  Hard given
      street             120         120           40          40
      left edge          150         150           40          40
      sky                180         180           40          40

      """,
  )
}

test "two paddles may come before one card, and one after it" with scenarios {
  expect_card(
    """
      cards 1
      tick 0.1s
      minimum 1s
      pause 3s
      background quay soft 12s hard 6s
      region face soft -1/2 hard -1/2
      region coat soft -1/2 hard +0
      region sky soft +1 hard +0
      region water soft +1/2 hard +0
      """,
    """
      Cue card: 12 steps, 502 ticks in all (50.2s), scaled to 92%

      Step  Ticks  Seconds  Action    Filter       Left hand            Right hand
         1     30      3.0  pause     put in soft  get paddle for face  get paddle for coat
         2     32      3.2  base      soft         shade face           shade coat
         3     30      3.0  pause                  put down             put down
         4     78      7.8  base      soft
         5     30      3.0  pause                  get card for sky     get card for sky
         6    111     11.1  addition  soft         add to sky           add to sky
         7     30      3.0  pause                  get card for water   get card for water
         8     46      4.6  addition  soft         add to water         add to water
         9     30      3.0  pause     put in hard  get paddle for face  put down
        10     16      1.6  base      hard         shade face
        11     30      3.0  pause                  put down
        12     39      3.9  base      hard

      Region  Soft written  Soft wanted  Soft given  Hard written  Hard wanted  Hard given
      quay             12s          110         110            6s           55          55
      face            -1/2           78          78          -1/2           39          39
      coat            -1/2           78          78            +0           55          55
      sky               +1          221         221            +0           55          55
      water           +1/2          156         156            +0           55          55

      """,
    Extras {
      has_large_card: true,
      tick: (1, 1),
      scale: 92,
      written: [("12s", "6s"), ("-1/2", "-1/2"), ("-1/2", "+0"), ("+1", "+0"), ("+1/2", "+0")],
    },
  )
}

test "one card takes a tie in the recipe's order, and its line may come last" with scenarios {
  expect_card(
    """
      minimum 10
      pause 30
      background street soft 100 hard 0
      region left edge soft 130 hard 0
      region right edge soft 130 hard 0
      region lamp soft 100 hard 25
      cards 1
      """,
    """
      Cue card: 8 steps, 305 ticks in all

      Step  Ticks  Action    Filter       Left hand                Right hand
         1     30  pause     put in soft
         2    100  base      soft
         3     30  pause                  get card for left edge   get card for left edge
         4     30  addition  soft         add to left edge         add to left edge
         5     30  pause                  get card for right edge  get card for right edge
         6     30  addition  soft         add to right edge        add to right edge
         7     30  pause     put in hard  get card for lamp        get card for lamp
         8     25  addition  hard         add to lamp              add to lamp

      Region      Soft wanted  Soft given  Hard wanted  Hard given
      street              100         100            0           0
      left edge           130         130            0           0
      right edge          130         130            0           0
      lamp                100         100           25          25

      """,
    Extras { has_large_card: true },
  )
}

test "with one card, two paddles may do the work of two cards" with scenarios {
  expect_card(
    """
      minimum 10
      pause 30
      cards 1
      region wall soft 0 hard 0
      region border soft 0 hard 0
      region lamp soft 50 hard 0
      region window soft 50 hard 0
      """,
    """
      Cue card: 2 steps, 80 ticks in all

      Step  Ticks  Action  Filter       Left hand            Right hand
         1     30  pause   put in soft  get paddle for wall  get paddle for border
         2     50  base    soft         shade wall           shade border

      Region  Soft wanted  Soft given  Hard wanted  Hard given
      wall              0           0            0           0
      border            0           0            0           0
      lamp             50          50            0           0
      window           50          50            0           0

      """,
    Extras { has_large_card: true },
  )
}

test "the warning counts a card in both hands once" with scenarios {
  expect_card(
    """
      minimum 10
      pause 30
      cards 1
      region face soft 20 hard 0
      region hands soft 20 hard 0
      background wet street soft 120 hard 0
      region doorway soft 20 hard 0
      """,
    """
      Cue card: 4 steps, 180 ticks in all
      Warning: tool on the background (wet street) in step 4

      Step  Ticks  Action    Filter       Left hand                Right hand
         1     30  pause     put in soft
         2     20  base      soft
         3     30  pause                  get card for wet street  get card for wet street
         4    100  addition  soft         add to wet street        add to wet street

      Region      Soft wanted  Soft given  Hard wanted  Hard given
      face                 20          20            0           0
      hands                20          20            0           0
      wet street          120         120            0           0
      doorway              20          20            0           0

      """,
    Extras { has_large_card: true },
  )
}

test "a mistake in the cards line exits with 2, and changes nothing" with scenarios {
  expect_mistake(
    "minimum 10\npause 30\ncards 3\nbackground street soft 120 hard 40\n",
    "line 3: expected `cards 1` or `cards 2`",
  )
  expect_mistake(
    "cards 1\nminimum 10\npause 30\nbackground street soft 120 hard 40\ncards 1\n",
    "line 5: an earlier line has already set this",
  )
  expect_mistake(
    "card 1",
    "line 1: a line has to begin with tick, minimum, pause, cards, region or background",
  )
}

test "two lines that have run together are refused, even if the first is miswritten"
    with scenarios {
  (start, line) = each(
    ("minimum 10\npause 30\nregion sky Soft 180 Hard 40", 3),
    ("tick 0.1s\nminimum 10\npause 30\nregion sky soft 1,5s hard 4,5s", 4),
  )
  expect_mistake(
    "{start} region face soft 10 hard 20\n",
    "line {line}: a line has room for one region, with one soft and one hard exposure",
  )
}

test "a device as --out is refused, and is sent nothing" with scenarios {
  with_tool(() => {
    write_file("/dev/tty", "")
    expect run_command("street --out /dev/tty")
      == refusal(2, "--out is a device, which could alter the program")
    expect read_file("/dev/tty") == ""
  })
}

test "a simple print has no needless change of tools" with scenarios {
  expect_card(
    """
      minimum 10
      pause 30
      background street soft 120 hard 0
      region face soft 100 hard 0
      region hand soft 100 hard 0
      region door soft 20 hard 0
      """,
    """
      Cue card: 4 steps, 180 ticks in all

      Step  Ticks  Action  Filter       Left hand            Right hand
         1     30  pause   put in soft  get paddle for door
         2    100  base    soft         shade door
         3     30  pause                get paddle for face  get paddle for hand
         4     20  base    soft         shade face           shade hand

      Region  Soft wanted  Soft given  Hard wanted  Hard given
      street          120         120            0           0
      face            100         100            0           0
      hand            100         100            0           0
      door             20          20            0           0

      """,
  )
}

test "four regions are shaded in the fewest steps, the neediest first" with scenarios {
  expect_card(
    """
      tick 0.1s
      minimum 1s
      pause 3s
      cards 1
      background quay soft 12s hard 6.5s
      region soft shadow soft +0 hard -1/2
      region window 1 soft +0 hard -1/4
      region window 2 soft +0 hard -1/4
      region Hard edge soft +0 hard -2/3
      region sky soft +1/2 hard +0
      """,
    """
      Cue card: 12 steps, 415 ticks in all (41.5s)

      Step  Ticks  Seconds  Action    Filter       Left hand                   Right hand
         1     30      3.0  pause     put in soft
         2    120     12.0  base      soft
         3     30      3.0  pause                  get card for sky            get card for sky
         4     50      5.0  addition  soft         add to sky                  add to sky
         5     30      3.0  pause     put in hard  get paddle for Hard edge    put down
         6     24      2.4  base      hard         shade Hard edge
         7     30      3.0  pause                  get paddle for soft shadow
         8     19      1.9  base      hard         shade soft shadow
         9     30      3.0  pause                  get paddle for window 1     get paddle for window 2
        10     10      1.0  base      hard         shade window 1              shade window 2
        11     30      3.0  pause                  put down                    put down
        12     12      1.2  base      hard

      Region       Soft written  Soft wanted  Soft given  Hard written  Hard wanted  Hard given
      quay                  12s          120         120          6.5s           65          65
      soft shadow            +0          120         120          -1/2           46          46
      window 1               +0          120         120          -1/4           55          55
      window 2               +0          120         120          -1/4           55          55
      Hard edge              +0          120         120          -2/3           41          41
      sky                  +1/2          170         170            +0           65          65

      """,
    Extras {
      has_large_card: true,
      tick: (1, 1),
      written: [
        ("12s", "6.5s"),
        ("+0", "-1/2"),
        ("+0", "-1/4"),
        ("+0", "-1/4"),
        ("+0", "-2/3"),
        ("+1/2", "+0"),
      ],
    },
  )
}

test "a blank Braille cell or an object's placeholder makes no name, and no new one"
    with scenarios {
  start = "minimum 10\npause 30\nbackground street soft 120 hard 40\n"
  blank = each("\u{2800}", "\u{fffc}")
  expect_mistake(
    "{start}region {blank} soft 100 hard 40\n",
    "line 4: expected a name and two exposures, as in `region sky soft 180 hard 40`",
  )
  expect_mistake(
    "{start}region sky soft 100 hard 40\nregion sky{blank} soft 180 hard 40\n",
    "line 5: an earlier region has the same name",
  )
}

test "a background that's too long is blamed, and not the stops before it" with scenarios {
  expect_mistake(
    "minimum 10\npause 30\nregion face soft +0 hard +0\nbackground street soft 5000000000 hard 40\n",
    "line 4: ticks have to be a whole number from 0 to 4294967295",
  )
}
