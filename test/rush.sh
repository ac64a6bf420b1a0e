#!/bin/sh
# Checks the figures that README.md gives for requests that want one queue at once.
set -eu

# Plays $1 appends at one moment, after the lines $2, and expects the exit code $3.
rush() {
  printf 'server queue\ncounter c\n%b\n' "$2" > day
  seq "$1" | awk '{ print "request r" $1 " from c at 0\nappend queue/saw e" $1 }' >> day
  code=0
  "$PROGRAM" run day > out || code=$?
  test "$code" = "$3"
}

# Expects $1 requests to have the fate $2.
expect_fates() { test "$(grep -cE "^  r[0-9]+ +$2" out)" = "$1"; }

printf 'server queue\ncounter north\n' > day
printf 'request %s from north at %s\nappend queue/saw %s\n' a 0 a b 5 b c 15 c >> day
"$PROGRAM" run day > out
grep -qx '  queue/saw  a,c,b' out

rush 100 '' 0
expect_fates 25 aborted
rush 100 'attempts 1000' 0
expect_fates 100 committed

rush 5000 'attempts 1000' 1
expect_fates 467 undecided
rush 5000 'attempts 1000\nstop at 600000' 0
expect_fates 5000 committed
