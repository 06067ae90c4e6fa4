// Where the program may be saved, and what's there if that fails.
import server/scenarios {
  check_all_or_nothing, check_concurrent, read_file, run_command, write_file,
}
import ../main { refusal, street, with_tool }

test "the recipe is never overwritten" with scenarios {
  with_tool(() => {
    expect run_command("street -o ./street") == refusal(2, "the program would overwrite the recipe")
    expect read_file("street") == street
  })
}

test "a device as --out is refused, and is sent nothing" with scenarios {
  with_tool(() => {
    write_file("/dev/tty", "")
    expect run_command("street --out /dev/tty")
      == refusal(2, "--out is a device, which could alter the program")
    expect read_file("/dev/tty") == ""
  })
}

test "no card is printed for a program that couldn't be saved" with scenarios {
  with_tool(() => {
    expect run_command("street -o nowhere/out")
      == refusal(3, "couldn't save the program: \"nowhere/out\": no such file or folder")
  })
}

test "whatever fails, the file holds the old program or the new one" with scenarios {
  with_tool(() => check_all_or_nothing("street -o out"))
}

test "two runs that save to one file leave one whole program" with scenarios {
  with_tool(() => {
    write_file("x", "minimum 5\npause 5\nregion wall soft 50 hard 0")
    check_concurrent("street -o out", "x -o out")
  })
}
