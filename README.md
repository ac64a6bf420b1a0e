# Compare and Commit Together

A lumberyard's counters claim boards, record offcuts and update a cutting queue on different
servers, all together or not at all. This program has the rules for each node, and a simulated
network to run them on.

- A **counter** sends each server its part of a request (values to compare, read and write) in the
  first commit message. It announces the outcome when all have voted. It keeps nothing durable.
- A **server** checks its part, locks its cells, writes its vote to disk, and only then answers. A
  failed comparison comes before a lock, but a cell that's locked for writing isn't compared.
- The **recovery** node takes over when a server has waited too long. It collects the votes, has
  each missing one written as a no, and prints the outcome and the failed comparisons.

A no frees the boards at once. A counter or the recovery node that holds one tells each server that
voted yes, without waiting for the missing votes. The report and any retry still wait for them all.

## Running it

    stet build
    tmp/main run examples/dead-counter.txt            # three counters die, and recovery settles up
    tmp/main run examples/one-board.txt --trace       # two want one board, with every message
    tmp/main generate --seed 7 --requests 50 | tmp/main run - --seed 3

A run prints a timeline, each request's fate and the final cells. Part of the first one:

       2000 ms  east sends bench to boards, offcuts, queue
       2001 ms  east crashes
       2142 ms  recovery: bench aborted
                  boards: no, elm-9 is sold (expected free)
                  offcuts: yes
                  queue: yes

The timeline speaks of *attempts*, each of which is one try at a request. So "shelf aborted" for a
lock may be followed by "shelf (attempt 2) committed". "Requests" gives the request's fate. There, a
failed comparison or a forced no on any disk makes it "aborted", even if a vote is missing:

    table  aborted    queue: no, saw is - (expected running); offcuts: no vote yet

The same scenario and seed always print the same. The exit code is 0 if everything was settled, 1
if a request is undecided or a server is still waiting, 2 for bad input, and 3 if output was lost.
A request that's "not done" leaves nothing hanging, so it counts as settled. A pipe that closes
early ends the run quietly, with 141.

## Scenarios

Times are simulated milliseconds. A value is one word, and `-` is a cell that doesn't exist. A word
that begins with `#` starts a comment. Declare a node before you name it. `recovery` is always there.

| Line | Meaning |
|-|-|
| `server NAME...`, `counter NAME...` | Declares nodes |
| `set SERVER/KEY VALUE` | Opening stock |
| `request NAME from COUNTER at MS` | A request, made of the lines below that follow it |
| `compare SERVER/KEY VALUE` | Commit only if the cell holds this |
| `read SERVER/KEY` | Report the cell as it was before the writes |
| `write SERVER/KEY VALUE` | Set the cell, or remove it with `-` |
| `crash NODE at MS`, `restart NODE at MS` | The node loses its memory, and is down until it restarts |
| `drop NODE to NODE from MS until MS` | Loses what's sent that way in that time |
| `delay NODE to NODE by MS from MS until MS` | Holds it up instead |
| `latency MS to MS` | How long a message takes (5 to 5) |
| `loss PERCENT`, `duplicate PERCENT` | Random faults on every link (0) |
| `attempts COUNT` | How many times a counter tries if it meets a lock (10) |
| `stop at MS` | Ends the run then (see NOTES.md for the default) |

## What's proved

These hold for any number of nodes, and any order of deliveries, losses, repeats, timeouts and
crashes. The claims about all the nodes together are in src/cluster.stet and its parts,
src/origins.stet and src/retries.stet.

- Every outcome that's announced, or that a server acts on, is "committed" exactly when every
  server that the request has a part for has a yes on disk. Every vote that's sent or reported is
  on its server's disk, and a report leaves no involved server's vote out.
- A server with a yes on disk keeps that part's locks until it makes the writes, unless some
  involved server has a no on disk for that attempt. A server that voted no is told nothing until
  every vote is on disk.
- No vote on disk ever changes. Once a no is forced on any server's disk, no attempt at that request
  ever commits, and no server votes on a later one.
- A server's cells change only when it first learns that an attempt has committed, and then by
  exactly the writes that the submitted request has for it.
- If one comparison has failed on any server's disk, no attempt at that request ever commits. So it
  changes no cell on any server.
- At most one attempt at a request commits, so no request is carried out twice.
- A yes has each value that the request reads on that server. A vote on a part names every
  comparison that fails there on a cell that no undecided attempt has locked for writing, and no
  others. The values are those that the cells held when it voted. A no for a lock is cast only if
  there's no such failure, and names a cell that an undecided attempt has locked against it.
- From a yes until that server learns the outcome, what it compared and read stays as it was, and
  no other undecided attempt there writes a cell that it uses.

Each node is also proved to take its next step, by the claims in its own file.

- A counter sends each server its part, asks the silent ones again on a timeout, and announces the
  outcome to them all on the last vote. It tries again after a lock, up to its limit. One request
  never disturbs its work on another, and a crash leaves it with nothing.
- While votes are missing, a counter or the recovery node tells each server whose yes it holds of
  the abort on the first no, and each later yes as it arrives.
- A server that's asked repeats the vote on its disk. If it has cast none, it starts to write one,
  and sends that when the write is done. For a force that's a no. For a part it's a yes, unless a
  cell is locked or a comparison fails.
- A server with a vote and no outcome asks the recovery node on each timeout, and sets that timer
  again after a crash. It releases its locks when it's told the outcome.
- The recovery node forces each missing vote, and again on each timeout. It announces the outcome
  to every involved server on the last vote, and repeats it to a server that asks later. Before
  that, it answers a server that asks just if it holds that server's yes and a no.

The proofs begin at the request that the cluster is given, and end at its disks, messages and
announcements. One more, in src/summary.stet, says that the outcome in a request's final fate is the
one that the disks give for an attempt. With a vote missing, it's "aborted" only for a failed
comparison or a forced no. An attempt with one of those, or with every yes on disk, is never called
undecided. Finding each request's last attempt is only tested. That no two requests have the same
name is checked at run time, by the parser and again on each submission.

## What's only tested

src/model.tests checks the first five under random faults, against a model that works out every
vote. Its runs include ones that stop in the middle of a commit, ones in which a server or the
recovery node stays down, and ones with few attempts.

- That the steps add up: messages are carried, timers fire, and so every request is settled and
  every lock released once the faults end, and every attempt that got a vote is reported.
- That they also add up while a server stays down: a refused attempt keeps nothing locked on a
  server that recovery can talk to, if it can also talk to one that voted no.
- That a whole run equals its committed requests taken one at a time.
- The rest of what ends a run: which attempt a fate is about, whether an abort is still open to a
  retry, the waiting servers, the cells, and whether it counts as settled.
- That a fate which a stopped run prints for a request that it has sent is either "undecided" or
  the one that the whole run gives, apart from the votes that it gives as missing.
- Reading scenarios, the simulated clock and network, the timeline's words and the exit codes.

## What the simulation assumes

A disk never loses what it has finished writing, and an outcome and its writes reach it as one
change. Messages aren't corrupted. Nothing is saved between runs, and no vote is forgotten within
one. A day of 100,000 requests takes 6 to 10 seconds and 750 MB. test/growth.sh checks that bursts
and long lists of faults are as quick. A node that stays down is slower to simulate (see NOTES.md).
