# Notes

## Rules that must always hold
`add`, `subtract`, `append` and `take` are *changes*. All that's said here of a write is true of a
change, and all that's said of a failed comparison is true of a failed change or `at least` or
`at most`.

1. A request commits exactly when every involved server has durably voted yes. It never goes
   through on some servers and not on others, and nobody is told an outcome that isn't so.
2. A forced no never becomes a yes when the delayed request arrives, nor by another attempt at that
   request. No vote on disk ever changes.
3. One failed comparison leaves every board and queue entry unchanged.
4. No board is claimed twice: what a request compared, read or means to change stays as it was until
   it's decided.
5. No request is carried out twice, however often it's sent or tried.
6. A dead counter leaves no board locked, once the servers and the recovery node can talk.
7. A server frees a request's boards without its writes only if some involved server has a no on
   disk for that attempt.
8. A refused attempt keeps nothing locked on a server once recovery can talk to that server and to
   one that voted no, whoever else is down.
9. Every failed comparison that's reported was true of a cell that no undecided attempt was about to
   write, and a vote on a part leaves out no such failure.
10. A committed request makes each change exactly once, just as its yes said, whatever crashes or is
    lost or repeated. An aborted one makes none.
11. No length or count is ever overdrawn, however many counters subtract at once.
12. No queue entry is lost, reordered or given to two requests.
13. A correction that the timeline shows as made survives any crash, and changes no other cell.
14. Once a correction is made, a request that then arrives sees the corrected value, until something
    else changes that cell.
15. Every refused correction is in the summary, unless a later one of that cell was made. No other
    is.
16. No line break, of any kind, lets a comment hide a line.
17. An error in a scenario names a line that's really wrong.

## Other rules
- An amount is a whole number from 0 to 999999999, with no sign or leading zero, and then an
  optional unit of letters a to z. A missing cell counts as zero in the line's unit. A line with an
  amount fails on any other cell that doesn't hold an amount with exactly that unit.
- `add` and `subtract` always leave an amount in the cell, even `0mm`, and even if it was missing.
- A queue's entries are joined by commas, front first, and may repeat. A missing cell is an empty
  queue, and taking the last entry removes the cell. `append` and `take` fail on a value with an
  empty entry or an entry `-`. Any other value is a queue, even `sold` or `600mm`.
- A line with a malformed amount, entries or entry is bad input. The entry of a `take` has no comma.
- An entry in an `append` line may not begin with `#`. A cell that gets such an entry in another way
  is still a queue.
- A request's comparison and read of a cell see it as it was before that request's change.
- A retry works everything out afresh. Changes need no extra messages or time.
- A yes gives its reads, and then its changes in the request's order, which come true only on a
  commit. An append's place is that of its first entry, with the front as 1. A no gives its failed
  comparisons in the request's order, and then its failed changes, even for the same cell.
- A committed row of "Requests" gives its changes, by server in the request's order, and leaves out
  servers with none.
- A correction replaces the whole cell, even a queue, as a `write` does. It's on disk at once.
- A correction is refused if its server is down, or if it would change a cell that an undecided
  attempt has locked there. A lock lasts from the moment that the server casts its yes until it
  learns the outcome, which is later than the timeline's report. A no locks nothing. The correction
  doesn't wait for the lock, because a count that landed late would wipe out a cut.
- A request that arrives after a correction may overwrite it, even if it was sent before.
- A correction to the value that a cell already holds is made if the cell is only locked for
  comparing or reading. It's refused if the cell is locked for writing, since a request that has
  already committed could then overwrite it.
- A refused correction changes nothing, and is never tried again. The timeline says `boards is down,
  and can't set oak`, or `boards has oak locked, and can't set it`.
- A correction is a scripted event, so one that's due after the stop never happens, and has no line
  or row.
- "Corrections not made" comes after any waiting servers, and is left out if it's empty. Its rows
  are in the timeline's order, with no padding. "Later" is by that order too, even within a
  millisecond. A commit that changes the cell takes no row away.
- A vote takes 2 ms to reach the disk, and a crash in that time loses it, with its locks.
- A counter or the recovery node asks a silent server again after a timeout of four times the
  highest latency, plus 10 ms. The rate is fixed, for each request that waits. README.md says how
  slow that makes a run with a node down or a bad link.
- Recovery starts on a server's timeout: a server with no outcome asks for it every four timeouts
  after its vote. So it may force a no on a counter that's alive.
- As soon as a counter or the recovery node holds a no of any kind, it tells each server whose yes
  it holds that the attempt has aborted, and that server releases its locks. It does the same for
  each yes that arrives while a vote is still missing, even a repeated one. While every vote so far
  is a yes, the locks stay.
- Once recovery holds a server's yes and a no, it answers that server each time it asks, though
  votes are missing.
- The timeline's report waits for every vote, and lists them all. A server that voted no goes on
  waiting and asking until then, so the report still comes if the counter dies or recovery restarts.
- Without `stop at`, a run ends when there's nothing left to do, or else 2,000 timeouts after the
  last scripted event or link fault. A request that's due after the stop is "not done".
- "Not done" leaves nothing hanging, so it doesn't make the exit code 1. A waiting server does.
- Requests may share a cell that they only compare or read. A request that meets a lock gets a no
  and is tried again. It doesn't wait.
- A failed comparison comes before a lock. A server makes each of a part's comparisons, except on a
  cell that another undecided attempt has locked for writing. If any fail, its no names them all,
  and mentions no lock.
- A request is tried again only if every server has voted, and every no was for a lock. Before each
  retry, the counter waits a random time of up to one timeout for each attempt, counting the new
  one.
- A forced no ends its request, even for a live counter. So a slow link, or a server that's briefly
  down, can abort a good request, which then has to be entered afresh.
- A counter works on any number of requests at once. It forgets them in a crash, and a request
  that's due while it's down is never sent.
- Requests keep no order, even from one counter.
- A request's fate is read from the disks, whether or not anyone has announced it. With a failed
  comparison or a forced no on any disk it's "aborted", even if a vote is missing, and its row gives
  each no and each missing vote, in the request's order of servers. Otherwise it's "undecided" if
  its last attempt lacks a vote, or met a lock and its counter is alive and would try again.
- The timeline speaks of attempts, so "aborted" there may be followed by a retry. "Requests" gives
  the request's fate.
- An outcome may be printed more than once: by the counter, and by each life of the recovery node.
- Restarting a node that's up crashes it first. Scripted events at the same time happen in the
  file's order, and before any message or timer of that time. Overlapping delays on a link add up.
- Each request needs its own name and at least one line, and may compare, read and write each cell
  only once. `at least` or `at most` is its one comparison of a cell, and a change is its one write.
- A line with an unknown first word, or with a cell where none belongs, as in `drop queue/saw`,
  doesn't end a request. So the error names that line, and doesn't call the request empty.
- If a setting such as `loss` is given twice, the last one holds for the whole run.
- A line ends with LF or CR LF. Any other line break is refused with its line number, even in a
  comment: a lone CR, a vertical tab, a form feed, U+001C to U+001E, U+0085, U+2028 and U+2029. One
  CR just before a CR LF, or at the end of the file, hides nothing and is let through.
