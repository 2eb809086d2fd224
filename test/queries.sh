#!/bin/sh
# Runs --queries on 300 scenes in ten years, with 20 slips. It takes a few seconds, and took minutes
# when the clues with no part in a long clash were dropped one by one.
set -eu

# Each slip is a day out, over most of the book. Only one clue in four has a part in that.
awk 'BEGIN {
  print "years: 1910 to 1919"
  for (n = 0; n < 300; n++) print "scene: scene " n
  for (n = 1; n < 300; n++) {
    last = "scene " n - 1
    print "p. " n ": scene " n " is 3 days after " last ", after " last ", after 1909, before 1920"
  }
  for (n = 0; n < 20; n++) {
    print "p. 300: scene " 299 - n " is " 3 * (299 - 2 * n) + 1 " days after scene " n
  }
}' > saga.txt

code=0
timeout 60 "$PROGRAM" --queries saga.txt > out || code=$?
[ "$code" = 1 ] || { echo "exited with $code"; exit 1; }
[ "$(head -n 1 out)" = "With every scene in 1910 to 1919, 20 queries in 1,216 clues." ]

# Each is against every step between its scenes, of which there are 299, 297 and so on.
[ "$(grep -c '^  against .* is 3 days after ' out)" = 5600 ]
[ "$(grep -c '^  against ' out)" = 5600 ]
awk 'BEGIN { for (n = 0; n < 20; n++) print "  could be: " 3 * (299 - 2 * n) " days after" }' > expected
grep '^  could be' out | diff expected -

# The years have 3,652 days, and the scenes span 897 of them.
[ "$(grep -c ': 2,755 possible days$' out)" = 300 ]
