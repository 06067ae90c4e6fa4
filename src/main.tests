// These tests run the real main on a simulated machine.
import server/scenarios { CommandResult, run_command, write_file }

const street = """
  minimum 10
  pause 30
  region wall soft 120 hard 40
  region face soft 100 hard 40
  region sky soft 180 hard 40
  """

fn with_tool(scene: fn()) {
  scenarios.run(main, autostart: false, files: [("street", street)], scene)
}

fn refusal(exit_code: u8, message: Str) -> CommandResult {
  CommandResult { exit_code, stderr: "darkroom: {message}\n" }
}

test "a good recipe is accepted" with scenarios {
  with_tool(() => { expect run_command("street") == CommandResult {} })
}

test "a recipe that can't be read or has a mistake exits with 2" with scenarios {
  with_tool(() => {
    expect run_command("x") == refusal(2, "\"x\": no such file or folder")

    write_file("x", "pause 30\nminimum 0")
    expect run_command("x") == refusal(2, "line 2: the minimum has to be at least 1 tick")

    write_file("x", "pause 30\nminimum 1")
    expect run_command("x") == refusal(2, "there's no line such as `region sky soft 180 hard 40`")
  })
}
