#!/bin/sh
# Runs the built program on a long saga, and on the widest range of years.
set -eu

# A thousand scenes in a century, each three days after the last.
awk 'BEGIN {
  print "years: 1850 to 1949"
  for (n = 0; n < 1000; n++) print "scene: scene " n
  for (n = 1; n < 1000; n++) print "p. " n ": scene " n " is 3 days after scene " n - 1
}' > saga.txt

# The century has 36,524 days, and the scenes span 2,997 of them.
"$PROGRAM" saga.txt > out
[ "$(grep -c ': 33,527 possible days$' out)" = 1000 ]

# One more clue is a day out, and it takes every clue in the book to show that.
echo 'p. 1000: scene 999 is 2998 days after scene 0' >> saga.txt
code=0
"$PROGRAM" saga.txt > out || code=$?
[ "$code" = 1 ]
[ "$(grep -c '^  p\. ' out)" = 1000 ]

# 9,999 years have 2,424 leap days.
cat > wide.txt <<'END'
years: 0001 to 9999
scene: the party
person: Frederic
p. 1: Frederic was born on 29 February
p. 2: the party is the day after Frederic's birth
END
"$PROGRAM" --all wide.txt > out
[ "$(grep -c ' 29 Feb ' out)" = 2424 ]
[ "$(grep -c ' 1 Mar ' out)" = 2424 ]
