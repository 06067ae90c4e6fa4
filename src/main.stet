// darkroom RECIPE
//
// Reads a recipe, and reports any mistake in it.
import cli
import io
import system
import ./recipe { Mistake, Recipe }

// Checks a print's recipe.
data Options { recipe: cli.File }

Options is cli.Cli { recipe as "RECIPE" }

// The ways that a run can fail. Each one holds the message for the user.
type Failure = bad_input(Text)

fn read_recipe(path: Path) -> Recipe {
  text = io.read_text(path) catch e { fail Failure.bad_input("{e}") }
  recipe.parse(text) catch Mistake { problem, line } {
    place = if line is some(number) { "line {number}: " } else { "" }
    fail Failure.bad_input("{place}{problem.message}")
  }
}

fn run(options: Options) { _ = read_recipe(options.recipe.path()) }

fn report(exit_code: u8, message: Str) -> u8 {
  io.report(exit_code, "darkroom: {system.unquoted_line(message)}")
}

fn main() -> u8 {
  options = cli.read<Options>("darkroom") catch e { return cli.report(e) }
  run(options) catch failure {
    return match failure {
      :bad_input(message) => report(2, message)
    }
  }

  0
}
