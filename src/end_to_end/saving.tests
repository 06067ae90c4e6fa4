// Where the program may be saved, and what's there if that fails.
import server/scenarios {
  CommandResult, check_all_or_nothing, check_concurrent, read_file, run_command, write_file,
}
import ../main { refusal, street, with_tool }

test "the recipe is never overwritten" with scenarios {
  with_tool(() => {
    expect run_command("street -o ./street") == refusal(2, "the program would overwrite the recipe")
    expect read_file("street") == street
  })
}

test "a device as --out is refused, and is sent nothing" with scenarios {
  with_tool(() => {
    write_file("/dev/tty", "")
    expect run_command("street --out /dev/tty")
      == refusal(2, "--out is a device, which could alter the program")
    expect read_file("/dev/tty") == ""
  })
}

test "the program may go to /dev/null, and the card is still printed" with scenarios {
  card = """
    Cue card: 4 steps, 220 ticks in all, scaled to 100%

    Step  Ticks  Action  Filter       Left hand  Right hand
       1     30  pause   put in soft
       2    120  base    soft
       3     30  pause   put in hard
       4     40  base    hard

    Region  Soft written  Soft wanted  Soft given  Hard written  Hard wanted  Hard given
    street           120          120         120            40           40          40

    """
  with_tool(() => {
    write_file("x", "minimum 10\npause 30\nbackground street soft 120 hard 40\n")
    expect run_command("x --out /dev/null --scale 100%") == CommandResult { stdout: card }
  })
}

test "no card is printed for a program that couldn't be saved" with scenarios {
  with_tool(() => {
    expect run_command("street -o nowhere/out")
      == refusal(3, "couldn't save the program: \"nowhere/out\": no such file or folder")
  })
}

test "whatever fails, the file holds the old program or the new one" with scenarios {
  with_tool(() => check_all_or_nothing("street -o out"))
}

test "two runs that save to one file leave one whole program" with scenarios {
  with_tool(() => {
    write_file("x", "minimum 5\npause 5\nregion wall soft 50 hard 0")
    check_concurrent("street -o out", "x -o out")
  })
}
