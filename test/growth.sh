#!/bin/sh
# A run's time has to grow in step with its scenario. Each of these takes $PROGRAM a few seconds,
# and would take minutes if any step looked through all the requests or faults.
set -eu

# Plays 150,000 requests, each printed by the awk statement $2, and expects $1 of them to commit.
play() {
  awk "BEGIN { print \"server a\ncounter c\"; for (i = 0; i < 150000; i++) { $2 } }" > day
  timeout 45 "$PROGRAM" run day > out || { echo "failed or too slow: $2"; exit 1; }
  test "$(grep -c '^  r.* committed$' out)" = "$1"
}

play 150000 'print "request r" i " from c at 0\nwrite a/" i " 1"'
