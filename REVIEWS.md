# Reviews

## 2027-01-09, after the ticket for corrections

One small bug, in reading a scenario. None in the votes, recovery, changes or corrections.

### Bugs

**1. A form feed or a vertical tab in a comment hides the next line, so a sold board is claimed.**

    printf 'server b\ncounter n\nset b/oak sold\nrequest r from n at 0\n# check\fcompare b/oak free\nwrite b/oak r\n' |
      tmp/main run -

- Right: bad input at line 5, with exit code 2, as it is with `\r` in place of `\f`. NOTES.md says
  that any line break other than LF or CR LF "is refused, even in a comment". Unicode counts both of
  these as line breaks, and a terminal shows the comparison on a line of its own.
- Seen: the comparison is skipped without a word, `r` commits, `b/oak` goes from `sold` to `r`, and
  the exit code is 0. `\v` does the same. Outside a comment `\v` is refused, but `\f` is taken as a
  space, as in `take q/saw\fb`.
- Few files will have either character.

### For the owner to decide

Each of these follows README.md and NOTES.md, but could hurt.

1. **A refused correction is easy to miss.** (Whether it should wait is open in NOTES.md.) A request
   at 0 cuts 600mm from a 2400mm oak and joins the queue, whose server is down from 1 to 5000. The
   oak splits, and `set boards/oak - at 1000` is refused, as it would be for the whole outage. The
   run ends with 1800mm of oak in stock and exit code 0, and only one timeline line says why.
   Should the summary list the corrections that weren't made?
2. **A server that stays down costs more than the warning suggests.** NOTES.md gives 10 seconds for
   1,000 generated requests, but that day lasts only 100 simulated seconds. With 1,000 requests
   spread over a real eight hours, and the queue's server down from the fourth hour on, the run took
   3 minutes 23 seconds. With 200 it took 36 seconds. The fixed rate of asking is settled. Should
   the warning give this figure, or the simulation skip such stretches?
3. **The default stop can cut off a run with no faults, and then a correction moves the exit code.**
   With `attempts 1000` and 5,000 appends to one queue at 0, the run stops at 60000 ms with 467
   requests undecided, and exits with 1. Add `set boards/elm 1 at 1000000`, and the run lasts long
   enough to settle, and exits with 0. Should a run go on while requests are still being decided?

### What was tried

- 30,000 random scenarios, with every kind of line and fault, ties in time, early stops and nodes
  that stay down. A separate model replayed each `--trace`, and checked every reported vote, outcome
  and correction, the committed rows and the final cells. All agreed, and every run settled if its
  nodes came back and it had no `stop at`. The 24 given cases pass too.
- Odd text: line breaks, no-break spaces, other scripts, a byte order mark, `#` and `at` as values,
  signs and zeros in times, and a correction in the middle of a request. Also empty input, a folder,
  a full disk, and the program's output as its input.
- The limits of amounts, times, latency, loss and attempts.
- Size: a request of 300,000 lines, one with 1,000 servers, 100,000 requests with a restart of each
  node after each, and 3,000 failed takes on a long queue. Each took about a second or less.
