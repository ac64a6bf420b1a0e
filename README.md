# Compare and Commit Together

This program simulates a lumberyard whose records are spread over several servers. One order may
claim a board, record an offcut and join the cutting queue, and those have to happen all together or
not at all, even if the counter that took the order dies halfway through. You write the orders and
the faults in a text file, called a *scenario*. The program plays it on a simulated network, and
prints what became of each order.

## A first run

This scenario is examples/first-order.txt. Each order is a *request*. It compares and changes
*cells*, which are named values on a server, so `boards/oak` is the cell `oak` on the server
`boards`.

    # Two orders want one board, and the first counter dies just after it sends its order.
    server boards queue
    counter north south
    set boards/oak free

    request table from north at 0
      compare boards/oak free
      write boards/oak sold
      append queue/saw table
    crash north at 1

    request shelf from south at 200
      compare boards/oak free
      write boards/oak sold
      append queue/saw shelf

Build the program, and play the scenario:

    stet build
    tmp/main run examples/first-order.txt

The run prints a timeline, then each request's fate, and then the final cells:

          0 ms  north sends table to boards, queue
          1 ms  north crashes
        142 ms  recovery: table committed
                  boards: yes
                  queue: yes, saw gains table at place 1
        200 ms  south sends shelf to boards, queue
        212 ms  south: shelf aborted
                  boards: no, oak is sold (expected free)
                  queue: yes, saw gains shelf at place 2

    Requests
      table  committed  queue: saw gains table at place 1
      shelf  aborted    boards: no, oak is sold (expected free)

    Cells
      boards/oak  sold
      queue/saw   table

Both servers voted yes on the table, so the recovery node committed it without its counter. The
shelf found the oak sold, so it changed nothing, even on the server that voted yes.

There are more scenarios in examples/. The option `--trace` shows every message, and `--seed`
decides the random delays and losses. The command `generate` makes up a scenario with many faults,
and `run -` reads one from standard input.

    tmp/main run examples/dead-counter.txt
    tmp/main run examples/one-board.txt --trace
    tmp/main generate --seed 7 --requests 50 | tmp/main run - --seed 3

## What's proved, in short

The compiler proves these rules for any number of nodes, whichever of them crash, and however their
messages are lost, repeated or delayed:

- An outcome that's announced or acted on is "committed" exactly when every involved server has a
  yes on disk.
- A vote on disk never changes, so a no that the recovery node has forced never becomes a yes.
- A request with a failed comparison on any disk changes no cell on any server.
- No request is carried out twice, and no subtraction takes more than its cell holds.

It's only tested that every request finishes once the faults end, and that the summary lists each
request with its own fate. Reading the scenario, running the clock and the network, and printing are
only tested too. The proofs assume that a disk keeps what it has written, and that no message is
corrupted. The last three sections of this page give the full account.

## Scenarios

A scenario is a text file that declares the nodes, and gives the opening stock, the requests and the
faults. Times are simulated milliseconds. A value is one word, and `-` stands for a cell that
doesn't exist. A word that begins with `#` starts a comment. Declare a node before you name it. The
node `recovery` is always there.

| Line | Meaning |
|-|-|
| `server NAME...`, `counter NAME...` | Declares nodes |
| `set SERVER/KEY VALUE` | Opening stock |
| `set SERVER/KEY VALUE at MS` | A correction: the server sets the cell then, or removes it with `-` |
| `request NAME from COUNTER at MS` | A request, made of the lines below that follow it |
| `compare SERVER/KEY VALUE` | Commit only if the cell holds this |
| `compare SERVER/KEY at least AMOUNT`, or `at most` | Commit only if it holds that much, in that unit. Equal passes |
| `read SERVER/KEY` | Report the cell as it was before the writes |
| `write SERVER/KEY VALUE` | Set the cell, or remove it with `-` |
| `add SERVER/KEY AMOUNT` | Add to the cell. Fails above 999999999 |
| `subtract SERVER/KEY AMOUNT` | Subtract from it. Fails below zero |
| `append SERVER/KEY ENTRIES` | Put an entry, or several joined by commas, at the end of a queue |
| `take SERVER/KEY`, `take SERVER/KEY ENTRY` | Remove the front entry, or the first equal one. Fails if there's none |
| `crash NODE at MS`, `restart NODE at MS` | The node loses its memory, and is down until it restarts |
| `drop NODE to NODE from MS until MS` | Loses what's sent that way in that time |
| `delay NODE to NODE by MS from MS until MS` | Holds it up instead |
| `latency MS to MS` | How long a message takes (5 to 5) |
| `loss PERCENT`, `duplicate PERCENT` | Random faults on every link (0) |
| `attempts COUNT` | How many times a counter tries if it meets a lock (10) |
| `stop at MS` | Ends the run then (see NOTES.md for the default) |

A `set` with no time is bad input if the line before it belongs to a request, even the `request`
line itself, since it's likely a slip for `write`. Lines that hold only a comment are passed over.
After a blank line it's opening stock, and a correction may follow a request directly.

An entry in an `append` line may not begin with `#`, so `append queue/saw a,#5` is bad input. A cell
that gets such an entry in another way is still a queue. In `take queue/saw #5`, the last word is a
comment, so that takes the front entry.

## How a request is decided

- A **counter** sends each server its part of a request (values to compare, read and write) in the
  first commit message. It announces the outcome when all have voted. It keeps nothing durable.
- A **server** checks its part, locks its cells, writes its vote to disk, and only then answers. It
  votes no if a comparison fails, or if another request's lock is in the way. A failed comparison
  comes before a lock, but a cell that's locked for writing isn't compared.
- The **recovery** node takes over when a server has waited too long. It collects the votes, has
  each missing one written as a *forced* no, and prints the outcome and the failed comparisons.

A no frees the boards at once. A counter or the recovery node that holds one tells each server that
voted yes, without waiting for the missing votes. The report and any retry still wait for them all.
A counter tries a request again only if every no was for a lock.

## Reading the output

The timeline speaks of *attempts*, each of which is one try at a request. So "shelf aborted" for a
lock may be followed by "shelf (attempt 2) committed". "Requests" gives the request's fate. There, a
failed comparison or a forced no on any disk makes it "aborted", even if a vote is missing:

    table  aborted    queue: no, saw is - (expected running); offcuts: no vote yet

The same scenario and seed always print the same. The exit code is 0 if everything was settled, 1
if a request is undecided or a server is still waiting, 2 for bad input, and 3 if output was lost.
A request that's "not done" leaves nothing hanging, so it counts as settled. A pipe that closes
early ends the run quietly, with 141.

## Lengths, counts and queues

A counter doesn't have to know a cell to cut from a board or join a queue. With `add`, `subtract`,
`append` and `take`, which are called *changes*, the server works the new value out. In
examples/cutting-queue.txt, the oak is 2400mm and the saw has no queue yet:

    request table from north at 0
      subtract boards/oak 1800mm
      add offcuts/count 1
      append queue/saw table
    request bench from south at 100
      subtract boards/oak 900mm
      append queue/saw bench
    request shelf from south at 200
      compare boards/oak at least 500mm
      subtract boards/oak 400mm
      append queue/saw shelf-left,shelf-right
    request next from north at 300
      take queue/saw

A yes says what its changes will do if the request commits. The bench is too long for what's left
of the board, so it doesn't join the queue, and the shelf gets that place:

        112 ms  south: bench aborted
                  boards: no, oak is 600mm (can't subtract 900mm)
                  queue: yes, saw gains bench at place 2

    Requests
      table  committed  boards: oak becomes 600mm; offcuts: count becomes 1; queue: saw gains table at place 1
      bench  aborted    boards: no, oak is 600mm (can't subtract 900mm)
      shelf  committed  boards: oak becomes 200mm; queue: saw gains shelf-left,shelf-right at place 2
      next   committed  queue: saw gives table

    Cells
      boards/oak     200mm
      offcuts/count  1
      queue/saw      shelf-left,shelf-right

A change is the request's one write of its cell, and locks it as a write does. All that this page
says of a failed comparison is true of a failed change too. NOTES.md says just what an amount and a
queue are.

## When many requests want one queue

A request that meets a lock doesn't wait in line. Its counter tries it again after a random time,
which has three results that you might not expect. The figures are for the default seed.

- **Requests keep no order, even from one counter.** Appends of `a` at 0, `b` at 5 and `c` at 15
  leave `a,c,b`, because `b` meets a lock and `c` gets in before it's tried again.
- **A rush on one queue can use up the default attempts, and the exit code is still 0.** Of 100
  appends at one moment, 25 are aborted. An `attempts` line raises the limit, and with
  `attempts 1000` they all commit.
- **The default stop can cut off a huge burst, even with no faults.** With `attempts 1000`, 467 of
  5,000 appends at one moment are left undecided. A `stop at` line can set a later stop, and with
  `stop at 600000` they all commit.

## Corrections

When a board turns out to be split, or a recount disagrees, `set SERVER/KEY VALUE at MS` keys the
true value in at the server itself. This *correction* replaces or creates the cell, or removes it
with `-`. It needs no counter or message, and is on disk at once. In examples/split-board.txt:

    request table from north at 0
      subtract boards/oak 600mm
    set boards/oak 1500mm at 10
    set boards/oak 1500mm at 100

The first correction is refused, because the table has been promised its cut from that board:

          0 ms  north sends table to boards
         10 ms  boards has oak locked, and can't set it
         12 ms  north: table committed
                  boards: yes, oak becomes 1800mm
        100 ms  boards sets oak to 1500mm (was 1800mm)

A cell stays locked until its server learns the outcome, which is a little after the report. Setting
it to the value that it holds already is allowed, unless it's locked for writing. A server that's
down makes no correction either: `boards is down, and can't set oak`.

A correction doesn't wait for a lock, because a count that landed late would wipe out a cut. A
refused one is never tried again, so key it in afresh. Until a later correction of that cell is
made, the summary lists it, just before "Cells". Without the second `set`, this run would end:

    Corrections not made
      boards/oak to 1500mm at 10 ms: the cell was locked

    Cells
      boards/oak  200mm

The other reason is `the server was down`. A correction has no row under "Requests", and doesn't
itself affect the exit code.

## How long a run takes

A day of 100,000 requests takes 5 to 10 seconds and 770 MB. test/growth.sh checks that bursts and
long lists of faults are as quick. Each append or take reads its whole queue, so filling one with
10,000 entries, a request each, takes about a second (test/queue.sh), and that grows with the square
of its length.

**A node that's down, or a link that's cut or delayed, can make a run take minutes.** A counter or
the recovery node asks a silent server again at a fixed rate (every 30 ms at the default latency),
and each message is simulated. So the time grows with the number of requests that wait, times the
simulated time that each one waits. If requests keep coming during a fault, that's the square of the
fault's length.

- With a node down, a request that needs it waits until it restarts, or the run ends.
- On a cut link, a counter goes on asking until the link is back, even after recovery has decided.
- On a delayed link, it asks for as long as the delay lasts. All those messages are on their way at
  once, so memory grows too.

These were measured with two servers in each request, and the fault on one of them:

| Requests | Fault | Time |
|-|-|-|
| 200 over an eight-hour day | None | 0.01 s |
| The same | The server is down for the last four hours | 35 s |
| The same | The counter's link to it is cut for those hours | 15 s |
| The same | That link is delayed by ten minutes in those hours | 6 s |
| 400 over that day | The server is down for the last four hours | 74 s |
| 1,000 in an hour | That link is delayed by ten minutes all hour | 55 s, and 2.2 GB |
| One | `drop n to q from 0 until 4294967295` | 70 s |

`stop at` bounds the time, since nothing after it is simulated. Without it, a run that's still
waiting goes on past the end of its last fault. With `stop at 28800000`, which is eight hours, the
last of these takes half a second.

## What's proved, in full

These rules hold for any number of nodes, and any order of deliveries, losses, repeats, timeouts,
crashes and corrections. They cover the nodes' disks, messages and announcements. Reading the
scenario, running the clock and the network, and printing are only tested.

A *part* is a request's lines for one server. A server *locks* a part's cells from its yes until it
learns the outcome, which can be long after the timeline reports it.

These rules are about all the nodes together (src/cluster.stet and src/cluster_terms/):

- An outcome that's announced, or that a server acts on, is "committed" exactly when every involved
  server has a yes on disk.
- Every vote that's sent or reported is on its server's disk, and a report leaves no vote out.
- A server with a yes on disk keeps its locks until it makes the writes, unless some involved server
  has a no on disk for that attempt. A server that voted no is told nothing until every vote is on
  disk.
- No vote on disk ever changes. Once a forced no is on any disk, no attempt at that request ever
  commits, and no server votes on a later one.
- Apart from corrections, a server's cells change only when it first learns that an attempt has
  committed, and then by exactly the request's writes for that server. No crash changes them.
- Once a failed comparison is on any disk, no attempt at that request ever commits. So it changes no
  cell on any server.
- At most one attempt at a request commits, so no request is carried out twice.
- A yes gives each value that its part reads, as the cell held it when the server voted.
- Unless it's forced, a vote names just the comparisons that fail, with the values that it found. It
  skips any cell that another attempt has locked for writing. A no for a lock is cast only if none
  fails, and names a cell whose lock is really in the way.
- While a part has its locks, what it compared, read or will change stays as it was, and no other
  attempt has one of those cells locked for writing.
- A yes says what each of its changes will do, and the commit does just that, once. An abort makes
  none of them.
- A correction that's made puts its value on disk, gives the value that was there, and changes
  nothing else on any node. New votes go by that value until a commit or another correction changes
  it. No yes that this server has already cast can overwrite it, but a request that's still on its
  way there can, even one that was sent before the correction.
- A server that's up refuses a correction exactly when the cell is locked for writing, or is locked
  for comparing or reading and the value differs. Then nothing changes.

These say what one line does to one cell, whatever text the cell holds (src/lines.stet):

- `at least`, `at most` and each change fail exactly when the table above and NOTES.md say so.
- Nothing is overdrawn: a subtraction is made only on a cell that holds at least that much of that
  unit, and leaves exactly the difference. An addition leaves exactly the sum.
- An append keeps every entry in its place, and puts its own behind them, from the place that it
  gave. A take removes just the entry that it gives, and keeps the rest in order.

These say what each node does when it's handed a request, a message or a timeout, and are in that
node's own file. That it is handed them, and so that a request ever finishes, is only tested.

- A counter sends each server its part, asks the silent ones again on a timeout, and announces the
  outcome to them all on the last vote. If every no was for a lock, it tries again, up to its limit.
  One request never disturbs its work on another, and a crash leaves it with nothing.
- A no doesn't wait for the missing votes. On the first no, a counter or the recovery node sends the
  abort to each server whose yes it holds. It does the same for each yes that arrives later, even a
  repeated one, while a vote is still missing.
- A server that's asked repeats the vote on its disk. If it has cast none, it starts to write one,
  and sends that when the write is done. If the recovery node asked, that's a forced no. If a
  counter did, it's a yes, unless a lock is in the way or a comparison fails.
- A server with a vote and no outcome asks the recovery node on each timeout, even after a crash. It
  releases its locks when it's told the outcome.
- The recovery node forces each missing vote, and again on each timeout. It announces the outcome
  to every involved server on the last vote, and repeats it to a server that asks later. While a
  vote is missing, it answers a server only to free it, when it holds that server's yes and a no.

These are about the fates under "Requests" (src/summary.stet):

- "Committed" means that an attempt has every yes on disk. "Aborted" means that an attempt has a no
  on disk, and if a vote is missing, that no is a failed comparison or a forced no. "Undecided" is
  never said of an attempt with one of those, or with every yes on disk.
- That each row is about its own request's last attempt is only tested, and so is "not done". So it
  isn't proved that a request which committed is listed as committed.

This says which corrections are chosen for "Corrections not made" (src/summary.stet):

- Given what became of each correction, they're exactly the refused ones with no later one of that
  cell that was made, in the same order. Keeping that record, and printing the rows, are only
  tested.

That no two requests have the same name is checked at run time, by the parser and again on each
submission.

## What's only tested

src/whole_runs.tests checks all but the last of these under random faults, against a model
(src/model.tests) that works out every vote. Its runs include ones that stop in the middle of a
commit, ones in which a server or the recovery node stays down, and ones with few attempts. The
tests of the command itself are in src/main.tests and src/runs/.

- That the steps add up: messages are carried, timers fire, and so every request is settled and
  every lock released once the faults end, and every attempt that got a vote is reported.
- That they also add up while a server stays down: a refused attempt keeps nothing locked on a
  server that recovery can talk to, if it can also talk to one that voted no.
- That a whole run equals its committed requests and the corrections that were made, taken one at a
  time. So, over a whole run with counters that race and no corrections, the cuts add up to what a
  board has lost, and each entry is given just once.
- The rest of what ends a run: which attempt a fate is about, "not done", whether an abort is still
  open to a retry, each row's words, the waiting servers, the corrections not made, the cells, and
  whether it's settled.
- That a fate which a stopped run prints for a request that it has sent is either "undecided" or
  the one that the whole run gives, apart from the votes that it gives as missing.
- The order in which a vote lists its changes and its failures, and the changes in a committed row.
- That each correction is keyed in once, at its time, and isn't made by a server that's down.
- Reading scenarios, the simulated clock and network, the timeline's words and the exit codes.

## What the simulation assumes

A disk never loses what it has finished writing, and an outcome and its writes reach it as one
change. Messages aren't corrupted. Nothing is saved between runs, and no vote is forgotten within
one.
