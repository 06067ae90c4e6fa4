// These tests run the real main on a simulated machine. Those in end_to_end/ do too, by topic, with
// the helpers here.
import glue
import server/scenarios { CommandResult, read_file, read_file_bytes, run_command, write_file }
import ./printer { Extras, act_out, as_noted }

pub const street = """
  minimum 10
  pause 30
  region wall soft 120 hard 40
  region face soft 100 hard 40
  region sky soft 180 hard 40
  """

// Some of these could be taken for cues, or for each other.
pub const names: List<Text> = [
  "sky", "keep", "put down", "ciel d'été", "sky 2", "add to sky", "soft",
]

// Each exposure is drawn as its distance above the minimum, or as no light.
pub type Distances = List<(u8?, u8?)> where 1 <= it.size <= 7

pub fn with_tool(scene: fn()) {
  scenarios.run(
    main,
    autostart: false,
    files: [("street", street), ("out", "the last program")],
    scene,
  )
}

pub fn refusal(exit_code: u8, message: Str) -> CommandResult {
  CommandResult { exit_code, stderr: "darkroom: {message}\n" }
}

fn saved_program(path: Str) -> Program {
  OldTimer.read(read_file_bytes(path) else panic("the program was saved"))
}

// Expects just this card for the recipe, and just the card's steps in the saved program.
pub fn expect_card(text: Str, card: Str, extras: Extras = Extras {}) {
  wanted = parser.parse(text, extras.scale.map(percent => Percent(percent)))
  option = extras.scale.map(percent => " --scale {percent}%") else ""
  region_names = wanted.regions.map(region => region.name)
  ticks = wanted.regions.map(region => (Int(region.soft), Int(region.hard)))
  with_tool(() => {
    write_file("print.txt", text)
    expect run_command("print.txt --out print.timer{option}") == CommandResult { stdout: card }
    saved = saved_program("print.timer")
    expect as_noted(saved.steps, extras.has_large_card)
      == act_out(card, region_names, ticks, wanted.background, extras).steps
  })
}

// Expects the recipe to be refused with just these messages, and the old program to be left alone.
pub fn expect_refused(text: [u8], exit_code: u8, messages: [Text]) {
  stderr = messages.map(message => "darkroom: {message}\n").join("")
  with_tool(() => {
    write_file("x", text)
    expect run_command("x --out out") == CommandResult { exit_code, stderr }
    expect read_file("out") == "the last program"
  })
}

pub fn expect_mistake(text: [u8], message: Str) { expect_refused(text, 2, [message]) }

// ---- The card and the program agree

test "the program is saved, and the card is of what the old reader finds in it" with scenarios {
  with_tool(() => {
    outcome = run_command("street --out out")
    saved = saved_program("out")
    expect saved.region_count == 3
    expect outcome == CommandResult { stdout: cue_card.render(parser.parse(street), saved.steps) }
    expect outcome.stdout.ends_with("""
      wall            120         120           40          40
      face            100         100           40          40
      sky             180         180           40          40

      """)
  })
}

test "acting out the printed card performs the saved program, and prints the recipe" (
  drawn: Distances,
  spare: u8,
  pause: u8,
  background: u8,
  has_large_card: Bool,
) with scenarios {
  minimum = 1 + Int(spare) % 40
  wanted = drawn.map(
    ((soft, hard)) => (
      soft.map(ticks => minimum + ticks) else 0,
      hard.map(ticks => minimum + ticks) else 0,
    )
  )

  var text = "minimum {minimum}\npause {pause}\n"
  if has_large_card { text.add("cards 1\n") }
  for at, (soft, hard) in wanted {
    keyword = if at == background % 8 { "background" } else { "region" }
    text.add("{keyword} {names[at]} soft {soft} hard {hard}\n")
  }

  with_tool(() => {
    write_file("x", text)
    outcome = run_command("x --out out")
    expect outcome.exit_code == 0 and outcome.stderr == ""

    saved = saved_program("out")
    extras = Extras { has_large_card }
    done = act_out(outcome.stdout, names[..wanted.size], wanted, Size(background % 8), extras)
    expect done.steps == as_noted(saved.steps, has_large_card)
    expect done.paper == wanted
    for at, step in done.steps {
      expect step.ticks() >= minimum
      if step is :expose(_) {
        expect done.steps[at - 1] is :pause(ticks) and ticks >= pause
      }
    }
  })
}

// ---- The old reader's check

test "a program that the old reader refuses, or reads as other light, is stopped" {
  wanted = parser.parse(street)
  other = parser.parse(each(street.replace("180", "181"), street + "\nregion edge soft 0 hard 0"))
  expect read_back(wanted, write_program(other)) fails Failure { trouble: :misread, .. }
  expect read_back(wanted, write_program(wanted)[1..]) fails Failure { trouble: :misread, .. }
}

// A reader that has gone wrong. It finds this program in any bytes, or else refuses them.
type BrokenReader { finds: Program? }

BrokenReader is OldTimer {
  fn pack(self, _program: Program) -> List<u8> { panic("the old packer isn't used") }

  fn read(self, _bytes: [u8]) -> Program {
    @finds else fail glue.LibraryError { message: "its checksum is wrong" }
  }
}

fn expect_misread(finds: Program?, why: Str) {
  with OldTimer = BrokenReader { finds } {
    expect_refused(street, 4, ["nothing was saved, since {why}"])
  }
}

test "a program that the reader refuses exits with 4, and isn't saved" with scenarios {
  expect_misread(none, "the old reader refused the program: its checksum is wrong")
}

test "a program that the reader gets wrong exits with 4, and isn't saved" with scenarios {
  unlit = Program { region_count: 3, steps: [] }
  expect_misread(unlit, "the old reader's steps don't fit the recipe")
}
