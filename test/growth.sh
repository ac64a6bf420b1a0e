#!/bin/sh
# A run's time has to grow in step with its scenario. Each of these takes $PROGRAM a few seconds,
# and would take minutes if any step looked through all the requests or faults.
set -eu

# Plays 150,000 requests, each printed by the awk statement $2, and expects $1 of them to commit.
play() {
  awk "BEGIN { print \"server a\ncounter c\"; for (i = 0; i < 150000; i++) { $2 } }" > day
  timeout 45 "$PROGRAM" run day > out || { echo "failed or too slow: $2"; exit 1; }
  test "$(grep -cE '^  r[0-9]* +committed( |$)' out)" = "$1"
}

play 150000 'print "request r" i " from c at 0\nwrite a/" i " 1"'

# They all share one cell, as readers or as rivals.
play 150000 'print "request r" i " from c at 0\nread a/saw\nwrite a/" i " 1"'
play 1 'print "attempts 1\nrequest r" i " from c at 0\nwrite a/saw " i'

# They each subtract from one count, which runs out.
play 100000 'if (i == 0) print "set a/count 100000";
  print "request r" i " from c at " 20 * i "\nsubtract a/count 1"'

# They're all refused while a third server is down, and a later one finds its board free.
play 1 'if (i == 0) print "server b d\nattempts 1\ncrash d at 0\nrestart d at 25";
  if (i == 0) print "request r from c at 20\nwrite a/0 1";
  print "request r" i " from c at 0\nwrite a/" i " 1\ncompare b/saw on\nwrite d/" i " 1"'

# Each has a counter of its own, or faults of its own on the one link.
play 150000 'print "counter c" i "\nrequest r" i " from c" i " at " i "\nwrite a/" i " 1"'
play 150000 't = 100 * i; print "request r" i " from c at " t "\nwrite a/saw " i;
  print "drop c to a from " t " until " t + 1 "\ndelay c to a by 3 from " t " until " t + 50'

# Each is followed by a correction of its locked cell, and one of a cell that's free.
play 150000 'print "request r" i " from c at 0\nwrite a/" i " 1";
  print "set a/" i " 2 at 10\nset a/free" i " 2 at 10"'
test "$(grep -c 'locked, and' out)" = 150000
test "$(grep -cE '^  a/free[0-9]+ +2$' out)" = 150000
test "$(grep -c 'at 10 ms: the cell was locked$' out)" = 150000
