# Notes

## Open questions
None.

## Rules that must always hold
1. A request commits exactly when every involved server has durably voted yes. It never goes
   through on some servers and not on others, and nobody is told an outcome that isn't so.
2. A forced no never becomes a yes when the delayed request arrives, nor by another attempt at that
   request. No vote on disk ever changes.
3. One failed comparison leaves every board and queue entry unchanged.
4. No board is claimed twice: what a request compared or read stays as it was until it's decided.
5. No request is carried out twice, however often it's sent or tried.
6. A dead counter leaves no board locked, once the servers and the recovery node can talk.
7. A server frees a request's boards without its writes only if some involved server has a no on
   disk for that attempt.
8. A refused attempt keeps nothing locked on a server once recovery can talk to that server and to
   one that voted no, whoever else is down.
9. Every failed comparison that's reported was true of a cell that no undecided attempt was about to
   write, and a vote on a part leaves out no such failure.

## Other rules
- A vote takes 2 ms to reach the disk, and a crash in that time loses it, with its locks.
- A counter or the recovery node asks a silent server again after a timeout of four times the
  highest latency, plus 10 ms. The rate is fixed, for each request that waits. So 1,000 generated
  requests with one server down all day take about 10 seconds to simulate, and that grows with the
  square of the day.
- Recovery starts on a server's timeout: a server with no outcome asks for it every four timeouts
  after its vote. So it may force a no on a counter that's alive.
- As soon as a counter or the recovery node holds a no of any kind, it tells each server whose yes
  it holds that the attempt has aborted, and that server releases its locks. It does the same for
  each yes that arrives while a vote is still missing, even a repeated one. While every vote so far
  is a yes, the locks stay.
- Once recovery holds a server's yes and a no, it answers that server each time it asks, though
  votes are missing.
- The timeline's report waits for every vote, and lists them all. A server that voted no goes on
  waiting and asking until then, so the report still comes if the counter dies or recovery restarts.
- Without `stop at`, a run ends when there's nothing left to do, or else 2,000 timeouts after the
  last scripted event or link fault. A request that's due after the stop is "not done".
- "Not done" leaves nothing hanging, so it doesn't make the exit code 1. A waiting server does.
- Requests may share a cell that they only compare or read. A request that meets a lock gets a no
  and is tried again. It doesn't wait.
- A failed comparison comes before a lock. A server makes each of a part's comparisons, except on a
  cell that another undecided attempt has locked for writing. If any fail, its no names them all,
  and mentions no lock.
- A request is tried again only if every server has voted, and every no was for a lock. Before each
  retry, the counter waits a random time of up to one timeout for each attempt, counting the new one.
- A forced no ends its request, even for a live counter. So a slow link, or a server that's briefly
  down, can abort a good request, which then has to be entered afresh.
- A counter works on any number of requests at once. It forgets them in a crash, and a request
  that's due while it's down is never sent.
- A request's fate is read from the disks, whether or not anyone has announced it. With a failed
  comparison or a forced no on any disk it's "aborted", even if a vote is missing, and its row gives
  each no and each missing vote, in the request's order of servers. Otherwise it's "undecided" if
  its last attempt lacks a vote, or met a lock and its counter is alive and would try again.
- The timeline speaks of attempts, so "aborted" there may be followed by a retry. "Requests" gives
  the request's fate.
- An outcome may be printed more than once: by the counter, and by each life of the recovery node.
- Restarting a node that's up crashes it first. Scripted events at the same time happen in the
  file's order, and before any message or timer of that time. Overlapping delays on a link add up.
- Each request needs its own name and at least one line, and may compare, read and write each cell
  only once. If a setting such as `loss` is given twice, the last one holds for the whole run.
- A line ends with LF or CR LF. Any other line break, such as a lone CR, is refused, even in a
  comment.
