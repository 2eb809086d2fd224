#!/bin/sh
# Runs the built program on many linked events that can slide over many years. Each book takes a
# few seconds at most, and took minutes when every event's days meant moving all of the others.
set -eu

# A thousand scenes in a century, in order. Each can be on all but 999 of the days that suit it.
check_saga() {
  awk -v when="$1" 'BEGIN {
    print "years: 1850 to 1949"
    for (n = 0; n < 1000; n++) print "scene: scene " n "\np. 1: scene " n " is " when
    for (n = 1; n < 1000; n++) print "p. 2: scene " n " is after scene " n - 1
  }' > saga.txt
  timeout 60 "$PROGRAM" saga.txt > out || { echo "$1: exited with $?"; exit 1; }
  [ "$(grep -c ": $2 possible days\$" out)" = 1000 ]
}

check_saga "on a Monday" 4,218
