#!/bin/sh
# Plays each example through the built program, $PROGRAM, and compares what it prints.
set -eu
here=$(dirname "$0")

for example in "$here"/../examples/*.txt; do
  "$PROGRAM" run "$example" > out
  diff "$here/golden/$(basename "$example" .txt).out" out
done

code=0
"$PROGRAM" run missing 2> err || code=$?
test "$code" = 2
grep -q 'no such file or folder' err
