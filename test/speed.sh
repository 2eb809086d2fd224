#!/bin/sh
# Runs the built program on many linked events that can slide over many years. Each book takes a
# few seconds at most, and took minutes when every event's days meant moving all of the others.
set -eu

# A thousand scenes in a century, in order. Each can be on all but 999 of the days that suit it.
check_saga() {
  awk -v when="$1" 'BEGIN {
    print "years: 1850 to 1949"
    for (n = 0; n < 1000; n++) print "scene: scene " n "\np. 1: scene " n " is " when
    for (n = 1; n < 1000; n++) print "p. 2: scene " n " is after scene " n - 1
  }' > saga.txt
  timeout 60 "$PROGRAM" saga.txt > out || { echo "$1: exited with $?"; exit 1; }
  [ "$(grep -c ": $2 possible days\$" out)" = 1000 ]
}

check_saga "on a Monday" 4,218
check_saga "on a Saturday or Sunday" 9,436
check_saga "on the 1st" 201
check_saga "in June" 2,001

# A family tree that no clue ties to a scene can slide over the whole calendar.
awk 'BEGIN {
  print "years: 1912"
  for (n = 1; n <= 30; n++) print "person: Ada " n "\np. 1: Ada " n " was born on a Friday"
  for (n = 2; n <= 30; n++) print "p. 2: Ada " n " was born when Ada " int(n / 2) " is 20 to 40"
}' > family.txt
timeout 90 "$PROGRAM" family.txt > out
[ "$(grep -c '^  Fridays from ' out)" = 30 ]

# So can a clash among them, which mustn't then be tried in every year outside the calendar too.
echo "p. 3: Ada 1 was born after Ada 30's birth" >> family.txt
printf '%s\n' "years: 1912" "person: Ada" "p. 1: Ada was born on 31 June" > never.txt
awk 'BEGIN {
  print "years: 1912"
  for (n = 0; n < 30; n++) print "person: Ada " n
  for (n = 0; n < 30; n++) print "p. 1: Ada " n " was born after Ada " (n + 1) % 30 "\047s birth"
}' > ring.txt
for notes in family.txt never.txt ring.txt; do
  code=0
  timeout 30 "$PROGRAM" $notes > out || code=$?
  [ "$code" = 1 ] || { echo "$notes: exited with $code"; exit 1; }
done
