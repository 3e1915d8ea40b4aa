#!/bin/sh
# Plays the built program, $PROGRAM, with real save files. It runs in an empty folder.
set -eu

fail() { echo "$1"; exit 1; }

# Expects a game on this file to be refused, with these words after the file's name.
expect_refusal() {
  status=0
  echo 2g | timeout 20 "$PROGRAM" --save "$1" > out 2> errors || status=$?
  [ "$status" = 1 ] && [ ! -s out ] || fail "$1 wasn't refused: exit code $status"
  grep -qF -- "$1\": $2" errors || fail "expected '$2', but got: $(cat errors)"
}

# A running game holds its file under any name, before and after a change, until it's killed.
mkdir games
ln -s games/game.sav link
mkfifo keys screen
"$PROGRAM" --save link --ball 1 < keys > screen &
exec 3> keys 4< screen
timeout 20 grep -q 'Swaps: 0' <&4
expect_refusal games/game.sav 'another game is using it'
echo 2g >&3
timeout 20 grep -q 'Swaps: 1' <&4
expect_refusal "$PWD/games/game.sav" 'another game is using it'
expect_refusal link 'another game is using it'
kill -9 $!
wait $! 2> errors || true
exec 3>&- 4<&-
"$PROGRAM" --save link < /dev/null | grep -q 'Swaps: 1' || fail "the killed game's swap was lost"
[ -L link ] && [ "$(ls -A games)" = game.sav ] || fail "unexpected files: $(ls -lA . games)"

# A pipe, a device, a folder and a huge file are refused without being read.
truncate -s 100G huge
for name in keys /dev/zero games huge; do expect_refusal "$name" "it isn't a whole saved game"; done
rm huge

# A swap that can't be saved isn't answered, and the file stays as it was.
cp games/game.sav before
echo 12y | (ulimit -f 0; "$PROGRAM" --save link 2>&1 || echo "exit code $?") | tail -n 3 > out
diff - out <<'END'
Ball 1, easy. Swaps: 1. Par: 3.
folds: "link": can't save it: it's too large
exit code 1
END
cmp before games/game.sav
[ "$(ls -A games)" = game.sav ] || fail "a failed save left files: $(ls -A games)"

# A save that's moved into place while the game saves without a pause is never lost.
printf '2g\n12y\n24b\n' | "$PROGRAM" --ball 1 --save won.sav > out
for run in $(seq 20); do
  rm -f busy.sav
  "$PROGRAM" --ball 1 --save busy.sav < /dev/null > out
  cp won.sav other.sav
  yes "$(printf '2g\nundo')" | timeout 20 "$PROGRAM" --save busy.sav > screen 2> errors &
  (
    grep -q 'Swaps: 1'
    { sleep 0.05; mv other.sav busy.sav; } &
    cat > /dev/null
  ) < screen
  status=0
  wait $! || status=$?
  [ "$status" = 1 ] || fail "run $run wasn't stopped: exit code $status"
  echo 'folds: "busy.sav": something else has changed it' | diff - errors
  cmp won.sav busy.sav
done

# After 1,000 tries at a swap, with hints among them, a resumed game answers as an unbroken one does.
awk 'BEGIN {
  state = 1
  for (turn = 1; turn <= 1000; turn++) {
    state = state * 16807 % 2147483647
    print state % 30 + 1, substr("rgbyp", int(state / 30) % 5 + 1, 1)
    if (turn % 250 == 0) print "hint"
  }
}' > first
{ echo hint; yes undo | head -n 1000; echo hint; } > second
"$PROGRAM" --save long.sav --level hard --ball 1 < first > out
"$PROGRAM" --save long.sav < second | sed '1,/^Ball 1, hard/d' >> out
cat first second | "$PROGRAM" --level hard --ball 1 | cmp - out
