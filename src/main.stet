// darkroom RECIPE --out PROGRAM [--scale PERCENT]
//
// Plans a recipe, saves the timer program, and prints its cue card.
import cli
import io
import system
import ./cue_card
import ./layout { holds_program }
import ./mistake { Mistake }
import ./old_timer { OldTimer }
import ./parser
import ./planner { TooBrief, Unprintable }
import ./recipe { Recipe }
import ./rounding { Percent }
import ./rules
import ./steps { Program, Step }
import ./writer

// Turns a print's recipe into a timer program, and prints its cue card.
data Options {
  recipe: cli.File,
  out: cli.File,  // where to save the timer program
  scale: Scale?,  // multiply every exposure, as in 92%
}

Options is cli.Cli {
  recipe as "RECIPE", out as "-o --out PROGRAM", scale as "--scale PERCENT"
}

type Scale { percent: Percent }

Scale is Shown {
  fn text(self) -> Text { "{@percent}%" }
}

Scale is FromText {
  misfit = "must be a whole percentage from 1% to 10000%"

  fn read(text: Str) -> Scale? {
    digits = try text.strip_suffix("%")
    Scale { percent: try Percent.of(try digits.parse_digits(10)) }
  }
}

table Trouble | exit_code: u8 {
  unprintable | 1
  bad_input   | 2
  lost_output | 3
  misread     | 4
}

type Failure { trouble: Trouble, messages: List<Text> }

fn failure(trouble: Trouble, message: Str) -> Failure { Failure { trouble, messages: [message] } }

fn unsaved(cause: io.Error) -> Failure {
  failure(:lost_output, "couldn't save the program: {cause}")
}

fn read_recipe(path: Path, scale: Percent?) -> Recipe {
  claim before io.read_text(source, _) { source == path }
  claim before parser.parse(parsed, used) {
    used == scale and any io.read_text(_, _) returned text { text == parsed }
  }

  claim if succeeds { parser.parse returned result }

  text = io.read_text(path) catch e { fail failure(:bad_input, "{e}") }
  parser.parse(text, scale) catch Mistake { problem, line } {
    place = if line is some(number) { "line {number}: " } else { "" }
    fail failure(:bad_input, "{place}{problem.message}")
  }
}

fn explain(cause: TooBrief, minimum: Int) -> Text {
  wish = "{cause.ticks.with_noun("tick")} through the {cause.filter.name} filter"
  "can't be arranged: {cause.region} wants {wish}, but no step may be shorter than {minimum}"
}

fn write_program(wanted: Recipe) -> List<u8> {
  claim fails == planner.is_too_brief(wanted)
  claim before planner.plan(planned) { planned == wanted }
  claim before writer.pack(program) {
    any planner.plan(_) returned steps { steps == program.steps }
  }

  claim if succeeds {
    any writer.pack(program) returned bytes {
      bytes == result
        and holds_program(bytes, program)
        and program.region_count == wanted.regions.size
        and rules.prints(wanted, program.steps)
    }
  }

  steps = planner.plan(wanted) catch Unprintable { causes } {
    messages = causes.map(cause => explain(cause, wanted.minimum))
    fail Failure { trouble: :unprintable, messages }
  }

  writer.pack(Program { region_count: wanted.regions.size, steps })
}

// Nothing is proved about the C reader, so what it returns is checked.
fn read_back(wanted: Recipe, bytes: [u8]) -> List<Step> {
  claim if succeeds { rules.prints(wanted, result) }
  claim before OldTimer.read(given) { given == bytes }
  claim if succeeds {
    any OldTimer.read(_) returned program { program.steps == result }
  }

  // It stops a program just when the reader doesn't find the recipe in it.
  claim succeeds
    == any OldTimer.read(_) returned program {
      program.region_count == wanted.regions.size and rules.prints(wanted, program.steps)
    }

  program = OldTimer.read(bytes) catch e {
    fail failure(:misread, "nothing was saved, since the old reader refused the program: {e}")
  }

  if program.region_count != wanted.regions.size or not rules.check(wanted, program.steps) {
    fail failure(:misread, "nothing was saved, since the old reader's steps don't fit the recipe")
  }

  program.steps
}

fn null_device() -> Path { "/dev/null" }

// What --out leads to, through any links.
type Destination =
  | file         // This is anything but a device, and may not exist yet.
  | null_device  // This keeps nothing that could be spoiled, so the card may go there too.
  | other_device

fn destination_of(out: Path) -> Destination {
  is_device = io.stat(out)?.kind is some(:char_device | :block_device)
  if not is_device { return :file }
  if io.is_same_file(out, null_device()) { :null_device } else { :other_device }
}

// Refuses an --out where saving could spoil the program, the recipe or the card.
fn refuse_unsafe_destination(recipe_path: Path, out: Path) {
  destination = destination_of(out)
  if destination == :other_device {
    fail failure(:bad_input, "--out is a device, which could alter the program")
  }

  if io.is_same_file(recipe_path, out) {
    fail failure(:bad_input, "the program would overwrite the recipe")
  }

  if destination != :null_device and io.is_same_file(out, "/dev/stdout") {
    fail failure(:bad_input, "the program and its cue card would go to the same place")
  }
}

fn run(recipe_path: Path, out: Path, scale: Percent?) {
  // There's one recipe, and it's the one that is planned, checked and named on the card.
  claim read_recipe.calls.size <= 1
  claim before read_recipe(path, used) { path == recipe_path and used == scale }
  claim before write_program(planned) { read_recipe returned planned }
  claim before read_back(checked, _) { read_recipe returned checked }
  claim before cue_card.render(named, _) { read_recipe returned named }

  // Only bytes that have been planned, read back and checked are saved. They go to `out`, which
  // isn't the recipe, and no other file is changed.
  claim before io.save(_, saved, _) {
    write_program returned saved and read_back(_, saved) returned _
  }

  claim before io.save(path, _, _) {
    path == out and io.is_same_file(recipe_path, out) returned false
  }

  // A device may not pass on the bytes that it's given, so none is sent any, apart from /dev/null.
  claim before io.save(path, _, _) {
    io.is_same_file(path, null_device()) returned true or any io.stat(examined) returned found {
      examined == path and found?.kind != :char_device and found?.kind != :block_device
    }
  }

  claim never uses files except [files.read, io.save]

  // The card is made from the steps that were read back. It's all that's printed, and only once
  // the program is safely saved.
  claim read_back.calls.size <= 1
  claim before cue_card.render(_, shown) { read_back returned shown }
  claim before io.write_stdout(text) {
    any cue_card.render(_, _) returned card { card.bytes == text }
  }

  claim before io.write_stdout(_) { io.save(durable: true) returned _ }
  claim never uses Stdout except [io.write_stdout]

  // Success means that both were done.
  claim if succeeds {
    io.save returned _ and any cue_card.render(_, _) returned card { io.printed() == card.bytes }
  }

  wanted = read_recipe(recipe_path, scale)
  refuse_unsafe_destination(recipe_path, out) catch io.Error(e) { fail unsaved(e) }
  bytes = write_program(wanted)
  card = cue_card.render(wanted, read_back(wanted, bytes))
  io.save(out, bytes) catch e { fail unsaved(e) }
  io.write_stdout(card) catch e {
    fail failure(:lost_output, "the program was saved, but its cue card is incomplete: {e}")
  }
}

fn main() -> u8 {
  claim before run(recipe_path, out, scale) {
    any cli.read<Options>(_, _, _, _, _) returned options {
      recipe_path == options.recipe.path()
        and out == options.out.path()
        and scale == options.scale?.percent
    }
  }

  claim run.calls.size <= 1
  claim cli.read<Options> failed _ or run called
  claim never uses files except [run]
  claim never uses Stdout except [run, cli.read, cli.report]
  claim if run called { (result == 0) == (run returned _) }
  claim if run called { (result == 1) == (planner.plan failed _) }
  claim if run called { (result == 4) == (read_back failed _) }

  // The user is only blamed for a bad recipe, a device, or using one file for two things. What's
  // left is trouble with the output, which exits with 3.
  claim if run called {
    (result == 2)
      == (read_recipe failed _
        or destination_of returned :other_device
        or last io.is_same_file returned true)
  }

  claim if run called { result <= 4 }

  options = cli.read<Options>("darkroom") catch e { return cli.report(e) }
  run(
    options.recipe.path(),
    options.out.path(),
    options.scale?.percent,
  ) catch Failure { trouble, messages } {
    for message in messages { Log.line("darkroom: {system.unquoted_line(message)}") }
    return trouble.exit_code
  }

  0
}
