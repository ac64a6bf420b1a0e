# Notes

## Open questions
- **Does a no end a request at once?** The spec says that the recovery node "collects the votes", and
  prints the failed comparisons. So both it and the counter wait for every involved server, and
  none is left out of the report. The price is that a request which can no longer commit keeps its
  locks while one of its servers is down.
- **What if two requests want the same board at the same moment?** The spec is silent. The server
  votes no to the later one, rather than make it wait, and its counter tries again.
- **How does the recovery node learn that a counter has died?** The spec doesn't say, and a dead
  counter looks just like a slow one. A server that has waited too long for an outcome asks the
  recovery node, so it may also force a no on a counter that's alive.
- **May a live counter send a request again after a forced no?** The spec says that a forced no can
  never become a yes, so it doesn't, and the request ends "aborted". The price is that a slow link,
  or a server that's briefly down, can abort a good request, which then has to be entered afresh.
- **Should a lock hide a failed comparison?** The spec has recovery print the failed comparisons. A
  server that finds any of a part's cells locked compares none of them, so it reports only the lock.
  It could instead report the failures on the cells that aren't locked, which would end the request.
- **Should an abort for a lock say that it may not be the end?** The timeline prints "shelf
  aborted", from the counter or from recovery, and may later print "shelf (attempt 2) committed". It
  could number the first attempt too, or the counter could never try again.
- **Is a request that was never sent a failure?** One that's due after `stop at`, or while its
  counter is down, ends "not done", and the run can still exit with 0. It could exit with 1.
- **Should a silent node be asked less and less often?** It's asked at a fixed rate, for each
  request that waits for it. So 1,000 generated requests with one server down all day take about 10
  seconds, and that grows with the square of the day. Backing off would be quicker, but would keep
  locks for longer after the node comes back.

## Rules that must always hold
1. A request commits exactly when every involved server has durably voted yes. It never goes
   through on some servers and not on others, and nobody is told an outcome that isn't so.
2. A forced no never becomes a yes when the delayed request arrives, nor by another attempt at that
   request. No vote on disk ever changes.
3. One failed comparison leaves every board and queue entry unchanged.
4. No board is claimed twice: what a request compared or read stays as it was until it's decided.
5. No request is carried out twice, however often it's sent or tried.
6. A dead counter leaves no board locked, once the servers and the recovery node can talk.

## Other rules
- A vote takes 2 ms to reach the disk, and a crash in that time loses it.
- A counter or the recovery node asks a silent server again after a timeout of four times the
  highest latency, plus 10 ms. A server asks for recovery every four timeouts after its vote.
- Without `stop at`, a run ends when there's nothing left to do, or else 2,000 timeouts after the
  last scripted event or link fault. A request that's due after the stop is "not done".
- Requests may share a cell that they only compare or read. Locks are checked before any comparison,
  so a part with a locked cell is reported as locked, whatever its cells hold.
- A request is tried again only if every no was for a lock. Before each retry, the counter waits
  a random time of up to one timeout for each attempt, counting the new one.
- A counter works on any number of requests at once. It forgets them in a crash, and a request
  that's due while it's down is never sent.
- A request's fate is read from the disks, whether or not anyone has announced it. It's "undecided"
  if its last attempt lacks a vote, or met a lock and its counter is alive and would try again.
- An outcome may be printed more than once: by the counter, and by each life of the recovery node.
- Restarting a node that's up crashes it first. Scripted events at the same time happen in the
  file's order, and before any message or timer of that time. Overlapping delays on a link add up.
- Each request needs its own name and at least one line, and may compare, read and write each cell
  only once. If a setting such as `loss` is given twice, the last one holds for the whole run.
- A line ends with LF or CR LF. Any other line break, such as a lone CR, is refused, even in a
  comment.
