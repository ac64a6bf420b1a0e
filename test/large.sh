#!/bin/sh
# Plays a day of 20,000 requests through $PROGRAM. Each committed request must have its own board,
# offcut and queue entry, and no other request may have left anything.
set -eu

"$PROGRAM" generate --seed 5 --requests 20000 > day
"$PROGRAM" run day > out

awk '/^  order-/ && $2 == "committed" { print $1 }' out | sort > committed
awk '/^  boards\// && $2 != "free" { print $2 }' out | sort > owners
awk '/^  boards\// && $2 != "free" { print substr($1, 8) }' out | sort > claimed
awk '/^  offcuts\// { print substr($1, 9) }' out | sort > cut
awk '/^  queue\/[0-9]/ { print $2 }' out | sort > queued

test "$(wc -l < committed)" -gt 5000
cmp committed owners
cmp claimed cut
cmp claimed queued
