# Reviews

## 2027-01-09, after the ticket for corrections

One small bug, in reading a scenario. None in the votes, recovery, changes or corrections.

### Bugs

**1. A form feed or a vertical tab in a comment hides the next line, so a sold board is claimed.**

    printf 'server b\ncounter n\nset b/oak sold\nrequest r from n at 0\n# check\fcompare b/oak free\nwrite b/oak r\n' |
      tmp/main run -

- Right: bad input at line 5, with exit code 2, as it is with `\r` in place of `\f`. NOTES.md says
  that any line break other than LF or CR LF "is refused, even in a comment". Unicode counts both of
  these as line breaks, and a terminal shows the comparison on a line of its own.
- Seen: the comparison is skipped without a word, `r` commits, `b/oak` goes from `sold` to `r`, and
  the exit code is 0. `\v` does the same. Outside a comment `\v` is refused, but `\f` is taken as a
  space, as in `take q/saw\fb`.
- Few files will have either character.

### For the owner to decide

Each of these follows README.md and NOTES.md, but could hurt.

1. **A refused correction is easy to miss.** (Whether it should wait is open in NOTES.md.) A request
   at 0 cuts 600mm from a 2400mm oak and joins the queue, whose server is down from 1 to 5000. The
   oak splits, and `set boards/oak - at 1000` is refused, as it would be for the whole outage. The
   run ends with 1800mm of oak in stock and exit code 0, and only one timeline line says why.
   Should the summary list the corrections that weren't made?
2. **A server that stays down costs more than the warning suggests.** NOTES.md gives 10 seconds for
   1,000 generated requests, but that day lasts only 100 simulated seconds. With 1,000 requests
   spread over a real eight hours, and the queue's server down from the fourth hour on, the run took
   3 minutes 23 seconds. With 200 it took 36 seconds. The fixed rate of asking is settled. Should
   the warning give this figure, or the simulation skip such stretches?
3. **The default stop can cut off a run with no faults, and then a correction moves the exit code.**
   With `attempts 1000` and 5,000 appends to one queue at 0, the run stops at 60000 ms with 467
   requests undecided, and exits with 1. Add `set boards/elm 1 at 1000000`, and the run lasts long
   enough to settle, and exits with 0. Should a run go on while requests are still being decided?

### What was tried

- 30,000 random scenarios, with every kind of line and fault, ties in time, early stops and nodes
  that stay down. A separate model replayed each `--trace`, and checked every reported vote, outcome
  and correction, the committed rows and the final cells. All agreed, and every run settled if its
  nodes came back and it had no `stop at`. The 24 given cases pass too.
- Odd text: line breaks, no-break spaces, other scripts, a byte order mark, `#` and `at` as values,
  signs and zeros in times, and a correction in the middle of a request. Also empty input, a folder,
  a full disk, and the program's output as its input.
- The limits of amounts, times, latency, loss and attempts.
- Size: a request of 300,000 lines, one with 1,000 servers, 100,000 requests with a restart of each
  node after each, and 3,000 failed takes on a long queue. Each took about a second or less.

## 2027-01-09, a second look at the same code

One small bug, in an error message, and no wrong outcome or lost data. The form feed bug above is
still there.

### Bugs

**1. A typo in a request's first line gets a false error, about another line.**

    printf 'server b\ncounter n\nrequest r from n at 0\ncomapre b/oak free\nwrite b/oak r\n' |
      tmp/main run -

- Right: `line 4: no line begins with 'comapre'`. That's the only mistake in the file, and with the
  last two lines swapped, the program does name it and its line.
- Seen: `line 3: the request has nothing to compare, read or write`. Line 3 is sound, and the request
  has a `write`.
- The file is still refused, with exit code 2, so it only misleads whoever looks for the mistake.

### For the owner to decide

None of these breaks a rule in README.md or NOTES.md, but each could hurt.

1. **An old request can overwrite a correction, so a split board is sold.** README.md names this gap,
   and an outage stretches it to any length. Here the oak ends as `table`, with exit code 0, since
   the hour-old `back` lands just after the correction. Should a correction stop requests that were
   sent before it?

       server boards
       counter north south
       set boards/oak sold
       crash boards at 0
       request back from north at 0
         write boards/oak free
       restart boards at 3600000
       set boards/oak split at 3600000
       request table from south at 3700000
         compare boards/oak free
         write boards/oak table

2. **One counter's requests overtake each other, with no faults.** It appends `a` at 0, `b` at 5 and
   `c` at 15, and the queue ends as `a,c,b`, because `b` met a lock. If the third request is the
   cancellation `take q/saw b`, that's aborted for good, and then `b` joins the queue. README.md says
   only that orders "take turns". Should it say that they keep no order?
3. **A rush on one queue drops good orders, with exit code 0.** With no faults and the default 10
   attempts, 26 of 100 appends at one moment were aborted for a lock. With `latency 2 to 10`, and an
   `add` on a second server in each, 18 of 50 were. Bursts of 30 all went through. Should README.md
   warn of that, or the default be higher?
4. **`set` in place of `write`, as a request's last line, is taken as opening stock.** With an
   indented `set offcuts/oak 600mm` there, the request aborts on a sold board, and the offcut is
   recorded all the same, with no warning. Should a `set` with no time be refused straight after a
   request's lines?
5. **A bad link is as slow to simulate as a node that's down, and the warnings name only nodes.** The
   counter goes on asking after recovery has decided its request. A link that's cut for good, by
   `drop n to q from 0 until 4294967295`, took 55 seconds for one request that recovery aborted at
   144 ms. With `delay north to queue by 600000 from 0 until 3600000`, 1,000 requests in that hour
   took 41 seconds and 2.2 GB. Should the warnings cover links?

### What was tried

- 5,000 random scenarios with faults, each run again in ways that mustn't change the answer: with
  `--trace`, with CR LF and comments, with corrections of an unused cell, and moved to the end of the
  range of times. All agreed, and all settled.
- That old scenarios "print the same, as fast". Those 5,000 matched a build from before corrections.
  1,002 generated days and their traces matched that and a build from before changes. 100,000
  generated requests took about 4 seconds and under 770 MB in all three.
- Each example cut short at every byte: no panic, and a refused file prints nothing but its error. A
  cut that leaves valid lines is played as it stands, since a scenario has no end mark.
- Input through a link, a loop of links, a slow named pipe and /dev/stdin. UTF-16, a file joined to
  itself, closed input and output, and bad or extreme options.
- Size: 40,000 appends to one queue (8 s), 10,000 that also read it (2 s, 1.7 GB), a request of 20,000
  lines whose server is down for ten minutes (15 s), a counter that dies with 100,000 requests open
  (3 s), 300,000 removals, 150,000 restarts after a burst, and a huge row among 50,000 short ones.
