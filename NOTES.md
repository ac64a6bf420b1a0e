# Notes

## Open questions
- **Does a no end a request at once?** The spec says that the recovery node "collects the votes", and
  prints the failed comparisons. So both it and the counter wait for every involved server, and
  none is left out of the report. The price is that a request which can no longer commit keeps its
  locks while one of its servers is down.
- **What if two requests want the same board at the same moment?** The spec is silent. The server
  votes no to the later one, rather than make it wait, and its counter tries again.
- **How does the recovery node learn that a counter has died?** The spec doesn't say, and a dead
  counter looks just like a slow one. A server that has waited too long for an outcome asks the
  recovery node, so it may also force a no on a counter that's alive. That counter tries again.

## Rules that must always hold
1. A request commits exactly when every involved server has durably voted yes. It never goes
   through on some servers and not on others, and nobody is told an outcome that isn't so.
2. A forced no never becomes a yes when the delayed request arrives. No vote on disk ever changes.
3. One failed comparison leaves every board and queue entry unchanged.
4. No board is claimed twice: what a request compared or read stays as it was until it's decided.
5. No request is carried out twice, however often it's sent or tried.
6. A dead counter leaves no board locked, once the servers and the recovery node can talk.
