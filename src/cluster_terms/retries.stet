// Why no request is carried out twice, and none after a failed comparison or a forced no: an
// attempt is made only once every earlier one has aborted for nothing but locks.
part of cluster

pub spec fn has_final_no(servers: Map<Text, Server>, attempt: Attempt) -> Bool {
  any name in attempt.servers {
    vote_on_disk(servers, name, attempt) is some(:mismatched(_) | :forced)
  }
}

spec fn may_be_retried(servers: Map<Text, Server>, attempt: Attempt) -> Bool {
  opaque
  is_outcome(servers, attempt, :aborted) and not has_final_no(servers, attempt)
}

spec fn is_same_request(a: Attempt, b: Attempt) -> Bool {
  a.request == b.request and a.servers == b.servers
}

spec fn is_in_order(servers: Map<Text, Server>, attempt: Attempt) -> Bool {
  opaque
  attempt.number >= 1 and every earlier: Attempt {
    if is_same_request(earlier, attempt) and 1 <= earlier.number < attempt.number {
      may_be_retried(servers, earlier)
    }
  }
}

// These are the messages that can lead to a new vote.
spec fn asks_in_order(servers: Map<Text, Server>, message: Message) -> Bool {
  match message {
    :prepare(attempt, _) | :force(attempt) | :stalled(attempt) => is_in_order(servers, attempt)
    :vote(_, _) | :decide(_, _) => true
  }
}

spec fn votes_in_order(servers: Map<Text, Server>, server: Server) -> Bool {
  drafts = every attempt, _ in server.drafts { is_in_order(servers, attempt) }
  drafts and every attempt, _ in server.disk.votes { is_in_order(servers, attempt) }
}

proof fn order_lasts(before: Map<Text, Server>, after: Map<Text, Server>) {
  require keeps_votes(before, after)
  claim every attempt: Attempt {
    if is_in_order(before, attempt) { is_in_order(after, attempt) }
  }

  prove every attempt: Attempt {
    if may_be_retried(before, attempt) { may_be_retried(after, attempt) }
  }
}

proof fn retries_are_in_order(servers: Map<Text, Server>) {
  claim every last: Attempt {
    every next: Attempt {
      is_next = is_same_request(last, next) and next.number == last.number + 1
      if is_next and is_in_order(servers, last) and may_be_retried(servers, last) {
        is_in_order(servers, next)
      }
    }
  }
}

// The server has made this attempt's writes.
spec fn has_carried_out(cluster: Cluster, name: Text, attempt: Attempt) -> Bool {
  cluster.servers.get(name) is some(server) and server.disk.outcomes.get(attempt) == :committed
}

// Some server has made the attempt's writes, or someone has been told that it committed.
spec fn has_committed(cluster: Cluster, attempt: Attempt) -> Bool {
  (any name, _ in cluster.servers { has_carried_out(cluster, name, attempt) })
    or any said in cluster.traffic.announcements {
      said.report.attempt == attempt and said.report.outcome == :committed
    }
}

proof fn a_commit_is_in_order(cluster: Cluster, attempt: Attempt) {
  require has_committed(cluster, attempt)
  claim is_genuine(cluster.requests, attempt) and is_outcome(cluster.servers, attempt, :committed)
  claim is_in_order(cluster.servers, attempt)

  prove is_genuine(cluster.requests, attempt) and is_outcome(cluster.servers, attempt, :committed)
  prove vote_on_disk(cluster.servers, attempt.servers[0], attempt) is some(:yes(_))
}

// Only one attempt at a request ever commits. By `deliver`, a server makes its writes only once.
pub proof fn no_request_is_carried_out_twice(cluster: Cluster, a: Attempt, b: Attempt) {
  require has_committed(cluster, a), has_committed(cluster, b), a.request == b.request
  claim a == b

  a_commit_is_in_order(cluster, a)
  a_commit_is_in_order(cluster, b)

  // Neither aborted, so neither can be the earlier one.
  prove not may_be_retried(cluster.servers, a) and not may_be_retried(cluster.servers, b)
}

// If one comparison has failed on any disk, then no attempt at that request has committed, earlier
// or later. So by `deliver`, the request has changed no cell on any server.
pub proof fn a_failed_comparison_changes_nothing(
  cluster: Cluster,
  name: Text,
  failed: Attempt,
  other: Attempt,
) {
  require vote_on_disk(cluster.servers, name, failed) is some(:mismatched(_))
  require other.request == failed.request
  claim not has_committed(cluster, other)

  if has_committed(cluster, other) {
    a_commit_is_in_order(cluster, other)
    prove is_genuine(cluster.requests, failed) and failed.servers.has(name)
    prove is_in_order(cluster.servers, failed)
    prove not may_be_retried(cluster.servers, failed) and not may_be_retried(cluster.servers, other)
  }
}

// If a no has been forced on any disk, then no attempt at that request has committed, earlier or
// later, and no server has a vote on a later one.
pub proof fn a_forced_no_ends_the_request(
  cluster: Cluster,
  name: Text,
  forced: Attempt,
  other: Attempt,
) {
  require vote_on_disk(cluster.servers, name, forced) == :forced
  require other.request == forced.request
  claim not has_committed(cluster, other)
  claim if other.number > forced.number {
    every voter: Text { vote_on_disk(cluster.servers, voter, other) is none }
  }

  prove is_genuine(cluster.requests, forced) and forced.servers.has(name)
  prove is_in_order(cluster.servers, forced) and not may_be_retried(cluster.servers, forced)

  if has_committed(cluster, other) {
    a_commit_is_in_order(cluster, other)
    prove not may_be_retried(cluster.servers, other)
  }
}
