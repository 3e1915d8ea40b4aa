#!/bin/sh
# Plays the built program, $PROGRAM, through pipes. It runs in an empty folder.
set -eu

expect_text() {
  grep -qF -- "$1" out || { echo "expected '$1', but got: $(tail -n 25 out)"; exit 1; }
}

# Each answer arrives before the next line is typed.
mkfifo keys screen
"$PROGRAM" --ball 1 < keys > screen &
exec 3> keys 4< screen
echo '18 blue' >&3
timeout 20 grep -q 'Unit 18 is glued' <&4
exec 3>&-
wait $!

# Bytes that aren't text, and a line of 10 MB, are only mistakes.
{ printf '\377\033\000\n'; head -c 10000000 /dev/zero | tr '\0' 7; printf '\n2g\r\n'; } |
  "$PROGRAM" --ball 1 > out
expect_text "That isn't a command."
expect_text 'Pick a unit by its number'
expect_text 'Swapped blue and green along 2B.'

# Input that can't be read, here a folder, is reported on standard error, with exit code 1.
status=0
"$PROGRAM" --ball 1 < . > greeting 2> out || status=$?
[ "$status" = 1 ] || { echo "expected exit code 1, but got $status"; exit 1; }
expect_text 'folds: "standard input"'

# Output that can't be written ends the game at once, though there's more to read.
status=0
yes show | timeout 10 "$PROGRAM" --ball 1 > /dev/full 2> out || status=$?
[ "$status" = 1 ] || { echo "expected exit code 1, but got $status"; exit 1; }
expect_text 'folds: "standard output"'

# A reader that leaves, as head does, ends the game quietly.
yes show | { timeout 10 "$PROGRAM" --ball 1 || echo "exit code $?" >&2; } 2> out | head -n 1 > first
echo 'exit code 141' | diff - out

# After 100,000 tries at a swap, a hint still finds a short way home, and undo goes all the way back.
awk 'BEGIN {
  state = 1
  for (turn = 0; turn < 100000; turn++) {
    state = state * 16807 % 2147483647
    print state % 30 + 1, substr("rgbyp", int(state / 30) % 5 + 1, 1)
  }
  print "hint"
  for (turn = 0; turn < 100000; turn++) print "undo"
  print "show"
}' > long
"$PROGRAM" --level hard --ball 1 < long > out
grep -qE 'can be solved in [12]?[0-9] swaps' out
echo show | "$PROGRAM" --level hard --ball 1 | tail -n 20 > dealt
tail -n 20 out | diff dealt -
