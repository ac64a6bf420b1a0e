# Notes

## Rules that must always hold
`add`, `subtract`, `append` and `take` are *changes*. All that's said here of a write is true of a
change, and all that's said of a failed comparison is true of a failed change or `at least` or
`at most`.

1. A request commits exactly when every involved server has durably voted yes. It never goes
   through on some servers and not on others, and nobody is told an outcome that isn't so.
2. A forced no never becomes a yes when the delayed request arrives, nor by another attempt at that
   request. No vote on disk ever changes.
3. An aborted request makes no writes, so one failed comparison leaves every board and queue entry
   unchanged.
4. A committed request is carried out exactly once, with each change just as its yes said, however
   often it's sent or tried, and whatever crashes or is lost.
5. No board is claimed twice: what a request compared, read or means to change stays as it was until
   it's decided. A server frees those cells without the writes only if some involved server has a no
   on disk for that attempt.
6. A dead counter leaves no board locked, once the servers and the recovery node can talk. An
   attempt with a no keeps nothing locked on a server once recovery can talk to that server and to
   one that voted no, whoever else is down.
7. Every failed comparison that's reported was true of a cell that no undecided attempt was about to
   write, and a vote on a part leaves out no such failure.
8. No length or count is ever overdrawn, however many counters subtract at once.
9. No queue entry is lost, reordered or given to two requests.
10. A correction that the timeline shows as made survives any crash, and changes no other cell. A
    request that then arrives sees the corrected value, until something else changes that cell.
11. Every refused correction is in the summary, unless a later one of that cell was made. No other
    is.
12. No line break, of any kind, lets a comment hide a line.
13. An error in a scenario names a line that's really wrong.

## Other rules
These are the ones that neither SPEC.md nor README.md gives.

### Reading a scenario
- A line ends with LF or CR LF. Any other line break is refused with its line number, even in a
  comment: a lone CR, a vertical tab, a form feed, U+001C to U+001E, U+0085, U+2028 and U+2029. One
  CR just before a CR LF, or at the end of the file, hides nothing and is let through.
- Each request needs at least one line, and may compare, read and write each cell only once.
  `at least` or `at most` is its one comparison of a cell.
- A line with a malformed amount, entries or entry is bad input. The entry of a `take` has no comma.
- A line with an unknown first word, or with a cell where none belongs, as in `drop queue/saw`,
  doesn't end a request. So the error names that line, and doesn't call the request empty.
- If a setting such as `loss` is given twice, the last one holds for the whole run.

### Amounts and queues
- An amount is a whole number from 0 to 999999999, with no sign or leading zero, and then an
  optional unit of letters a to z. A missing cell counts as zero in the line's unit. A line with an
  amount fails on any other cell that doesn't hold an amount with exactly that unit.
- `add` and `subtract` always leave an amount in the cell, even `0mm`, and even if it was missing.
- A queue's entries are joined by commas, front first, and may repeat. A missing cell is an empty
  queue, and taking the last entry removes the cell. `append` and `take` fail on a value with an
  empty entry or an entry `-`. Any other value is a queue, even `sold` or `600mm`.
- A `write` or a correction replaces the whole cell, even a queue.

### Votes, locks and retries
- A request's comparison of a cell sees it as it was before that request's change.
- Requests may share a cell that they only compare or read. A no locks nothing.
- A retry works everything out afresh. Before it, the counter waits a random time of up to one
  timeout for each attempt, counting the new one.
- Recovery may force a no on a counter that's alive. So a slow link, or a server that's briefly
  down, can abort a good request, which then has to be entered afresh.
- A counter works on any number of requests at once. One that's due while it's down is never sent.

### Time
- A vote takes 2 ms to reach the disk, and a crash in that time loses it, with its locks.
- A *timeout* is four times the highest latency, plus 10 ms. A counter or the recovery node asks a
  silent server again after each one. A server with no outcome asks the recovery node every four
  timeouts after its vote.
- Restarting a node that's up crashes it first. Scripted events, which include corrections, happen
  in the file's order if they have the same time, and before any message or timer of that time.
  Overlapping delays on a link add up.
- Without `stop at`, a run ends when there's nothing left to do, or else 2,000 timeouts after the
  last scripted event or link fault. A request that's due after the stop is "not done". A correction
  that's due after it never happens, and has no line or row.

### What's printed
- A yes gives its reads, and then its changes in the request's order. An append's place is that of
  its first entry, with the front as 1. A no gives its failed comparisons in the request's order,
  and then its failed changes, even for the same cell.
- An outcome may be printed more than once: by the counter, and by each life of the recovery node.
- A request's fate is read from the disks, whether or not anyone has announced it. With no failed
  comparison or forced no there, it's "undecided" if its last attempt lacks a vote, or met a lock
  and its counter is alive and would try again.
- A row of "Requests" goes by the request's order of servers. A committed one gives its changes, and
  leaves out servers with none. An aborted one gives each no and each missing vote.
- "Corrections not made" comes after any waiting servers, and is left out if it's empty. Its rows
  are in the timeline's order, with no padding. "Later" is by that order too, even within a
  millisecond. A commit that changes the cell takes no row away.
