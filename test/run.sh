#!/bin/sh
# Tests the output and exit codes of the built program, $PROGRAM. It runs in an empty folder.
set -eu

# Runs a command, saves what it prints in the files out and err, and checks its exit code.
expect_exit() {
  expected_code=$1
  shift
  code=0
  "$@" > out 2> err || code=$?
  if [ "$code" != "$expected_code" ]; then
    echo "$*: expected exit code $expected_code, but got $code: $(cat err)"
    exit 1
  fi
}

expect_text() {
  grep -qF -- "$2" "$1" || { echo "expected '$2' in $1, but got: $(cat "$1")"; exit 1; }
}

printf 'minimum 10\npause 30\nregion sky soft 180 hard 40\n' > recipe
expect_exit 0 "$PROGRAM" recipe --out program
expect_text out 'sky             180         180           40          40'
test "$(head -c 4 program)" = DKT1

cp program before
printf 'minimum 50\npause 30\nregion sky soft 180 hard 40\n' > hurried
expect_exit 1 "$PROGRAM" hurried --out program
expect_text err 'sky wants 40 ticks through the hard filter'
cmp before program

# The program is still saved if its card can't be printed.
if [ -w /dev/full ]; then
  expect_exit 3 sh -c '"$PROGRAM" recipe --out uncarded > /dev/full'
  expect_text err 'the program was saved, but its cue card is incomplete'
  cmp program uncarded
fi

ln -s recipe link
expect_exit 2 "$PROGRAM" recipe --out link
expect_text err 'would overwrite the recipe'

expect_exit 2 sh -c '"$PROGRAM" recipe --out both > both'
expect_text err 'the program and its cue card would go to the same place'

# However the two outputs meet, the run is refused before it writes anything.
ln -s both soft_link
ln both hard_link
for name in both ./both soft_link hard_link /dev/stdout /dev/fd/1; do
  cp before both
  expect_exit 2 sh -c '"$PROGRAM" recipe --out "$1" >> both' sh "$name"
  cmp before both
done
test "$("$PROGRAM" recipe --out /dev/stdout 2> err | wc -c)" -eq 0
expect_text err 'the same place'

# Both may be thrown away, just to see whether a recipe can be arranged.
expect_exit 0 sh -c '"$PROGRAM" recipe --out /dev/null > /dev/null'

# A pipe can't be replaced as a file can.
mkfifo pipe
expect_exit 3 "$PROGRAM" recipe --out pipe
expect_text err "couldn't save the program"

# Standard error isn't replaced either, so the program comes after what its file had.
echo earlier > log
expect_exit 0 sh -c '"$PROGRAM" recipe --out /dev/stderr 2>> log'
{ echo earlier; cat before; } | cmp - log

# This --out can't even be looked at, like one in a folder that's closed to this user.
ln -s loop loop
expect_exit 3 "$PROGRAM" recipe --out loop
expect_text err "couldn't save the program"

expect_exit 2 "$PROGRAM" missing --out program
expect_text err 'no such file or folder'

expect_exit 0 "$PROGRAM" --help
expect_text out usage
