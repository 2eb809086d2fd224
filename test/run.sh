#!/bin/sh
# Runs the built program on a file, a pipe and a full disk.
set -eu

expect_exit() {
  expected=$1
  shift
  code=0
  "$@" > out 2> err || code=$?
  [ "$code" = "$expected" ] || { echo "$*: exited with $code, not $expected: $(cat err)"; exit 1; }
}

cat > notes.txt <<'END'
years: 1912
scene: the sinking
p. 1: the sinking is on 15 April
END

expect_exit 0 "$PROGRAM" notes.txt
printf 'No clash in 1 clue.\n\nthe sinking: 1 possible day\n  Mon 15 Apr 1912\n' | diff - out

expect_exit 1 sh -c '{ cat notes.txt; echo "p. 9: the sinking is on a Sunday"; } | "$PROGRAM" -'
diff - out <<'END'
With every scene in 1912, these clues cannot all be true:
  p. 1: the sinking is on 15 April [line 3]
  p. 9: the sinking is on a Sunday [line 4]
END

expect_exit 2 "$PROGRAM" missing.txt
[ ! -c /dev/full ] || expect_exit 2 sh -c '"$PROGRAM" notes.txt > /dev/full'
