#!/bin/sh
# Fills one queue with 10,000 entries, a request each, and then empties it. Either takes $PROGRAM
# about a second.
set -eu

seq 10000 | sed 's/^/order-/' > entries
printf 'server queue\ncounter c\n' > day
awk '{ print "request in-" NR " from c at " 20 * NR "\nappend queue/saw " $1 }' entries >> day
timeout 20 "$PROGRAM" run day > out
awk '$1 == "queue/saw" { print $2 }' out | tr , '\n' | cmp - entries
awk '/^  in-/ { print "order-" $NF }' out | cmp - entries

awk '{ print "request out-" NR " from c at " 200000 + 20 * NR "\ntake queue/saw" }' entries >> day
timeout 30 "$PROGRAM" run day > out
awk '/^  out-/ { print $NF }' out | cmp - entries
test "$(grep -c queue/saw out)" = 0
