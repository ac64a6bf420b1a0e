// Terms for the cluster's claims that trace each attempt back to a request as it was submitted.
part of cluster

// Each request that has been submitted, by its name.
pub type Requests = SpecMap<Text, Request>

// What the attempt's request has for this server to do.
pub spec fn part_for(requests: Requests, attempt: Attempt, name: Text) -> Part? {
  if requests.get(attempt.request) is some(request) { request.parts.get(name) } else { none }
}

// The attempt is at a submitted request, and involves exactly the servers that it has parts for.
pub spec fn is_genuine(requests: Requests, attempt: Attempt) -> Bool {
  requests.get(attempt.request) is some(request) and attempt.servers == request.parts.keys()
}

// Only an involved server is asked for a vote, and only ever on its own part.
spec fn is_genuine_message(requests: Requests, to: Node, message: Message) -> Bool {
  is_genuine(requests, protocol.subject(message)) and match message {
    :prepare(attempt, part) => to is :server(name)
      and part_for(requests, attempt, name) is some(own)
      and identical(part, own)
    :force(attempt) => to is :server(name) and part_for(requests, attempt, name) is not none
    :vote(_, _) | :decide(_, _) | :stalled(_) => true
  }
}

spec fn is_genuine_effect(requests: Requests, effect: Effect) -> Bool {
  match effect {
    :send(to, message) => is_genuine_message(requests, to, message)
    :report(report) => is_genuine(requests, report.attempt)
    :start(_) => true
  }
}

// The server votes only on attempts that involve it, and each yes locks its own part.
spec fn has_genuine_votes(requests: Requests, name: Text, server: Server) -> Bool {
  drafts = every attempt, draft in server.drafts {
    is_genuine(requests, attempt)
      and part_for(requests, attempt, name) is some(own)
      and if draft.vote is :yes(_) { identical(draft.locked, own) }
  }

  drafts and every attempt, vote in server.disk.votes {
    is_genuine(requests, attempt)
      and part_for(requests, attempt, name) is some(own)
      and if vote is :yes(_) and server.disk.undecided.get(attempt) is some(locked) {
        identical(locked, own)
      }
  }
}

spec fn has_genuine_attempts(requests: Requests, counter: Counter) -> Bool {
  every attempt, open in counter.open {
    is_genuine(requests, attempt)
      and requests.get(attempt.request) is some(request)
      and identical(open.parts, request.parts)
  }
}

// When an attempt commits, all that its request compares or reads is as the votes said, on every
// server that has yet to make its writes. For the first one to make them, that's all the servers.
pub proof fn a_commit_finds_what_was_compared(cluster: Cluster, attempt: Attempt, name: Text) {
  require is_genuine(cluster.requests, attempt), is_outcome(cluster.servers, attempt, :committed)
  claim if part_for(cluster.requests, attempt, name) is some(own) {
    disk = cluster.servers[name].disk
    disk.outcomes.has(attempt)
      or (disk.votes[attempt] is :yes(_) and is_true_vote(disk.cells, own, disk.votes[attempt]))
  }
}

// By `deliver`, a commit takes a server's cells to some such `after`. Each change is then just as
// the server's yes said.
pub proof fn a_commit_does_what_its_yes_said(
  cluster: Cluster,
  attempt: Attempt,
  name: Text,
  after: Map<Text, Text>,
) {
  require vote_on_disk(cluster.servers, name, attempt) is some(:yes(_))

  spec disk = cluster.servers[name].disk

  require not disk.outcomes.has(attempt)
  require part_for(cluster.requests, attempt, name) is some(own)
    and is_applied(own, disk.cells, after)

  claim disk.votes[attempt] is :yes(findings) and every it in findings.receipts {
    comes_true(it.receipt, disk.cells.get(it.key), after.get(it.key))
  }
}
