// Terms for the cluster's claims that every outcome and vote that's told is the one on the disks.
part of cluster

pub spec fn vote_on_disk(servers: Map<Text, Server>, name: Text, attempt: Attempt) -> Vote? {
  if servers.get(name) is some(server) { server.disk.votes.get(attempt) } else { none }
}

// An attempt commits exactly when every involved server has durably voted yes.
pub spec fn is_outcome(servers: Map<Text, Server>, attempt: Attempt, outcome: Outcome) -> Bool {
  all_voted = every name in attempt.servers { vote_on_disk(servers, name, attempt) is not none }
  all_yes = every name in attempt.servers { vote_on_disk(servers, name, attempt) is some(:yes(_)) }
  all_voted and (outcome == :committed) == all_yes
}

// Some involved server has durably voted no, so the attempt can never commit.
spec fn has_no(servers: Map<Text, Server>, attempt: Attempt) -> Bool {
  any name in attempt.servers {
    vote_on_disk(servers, name, attempt) is some(vote) and vote is not :yes(_)
  }
}

spec fn may_be_told(
  servers: Map<Text, Server>,
  name: Text,
  attempt: Attempt,
  outcome: Outcome,
) -> Bool {
  is_outcome(servers, attempt, outcome)
    or (outcome == :aborted
      and has_no(servers, attempt)
      and vote_on_disk(servers, name, attempt) is some(:yes(_)))
}

spec fn keeps_votes(before: Map<Text, Server>, after: Map<Text, Server>) -> Bool {
  every name, server in before {
    every attempt, vote in server.disk.votes { vote_on_disk(after, name, attempt) == vote }
  }
}

spec fn only_moves_on(before: Server, after: Server) -> Bool {
  keeps_outcomes = every attempt, outcome in before.disk.outcomes {
    after.disk.outcomes.get(attempt) == outcome
  }

  keeps_drafts = every attempt, draft in before.drafts {
    if after.drafts.get(attempt) is some(later) { identical(later, draft) }
  }

  writes_only_drafts = every attempt, vote in after.disk.votes {
    before.disk.votes.has(attempt) or before.drafts.get(attempt)?.vote == vote
  }

  keeps_outcomes and keeps_drafts and writes_only_drafts
}

pub spec fn are_on_disk(
  servers: Map<Text, Server>,
  attempt: Attempt,
  votes: Map<Text, Vote>,
) -> Bool {
  every name, vote in votes { vote_on_disk(servers, name, attempt) == vote }
}

pub spec fn is_true_report(servers: Map<Text, Server>, report: Report) -> Bool {
  is_outcome(servers, report.attempt, report.outcome)
    and are_on_disk(servers, report.attempt, report.votes)
    and every name in report.attempt.servers { report.votes.has(name) }
}

spec fn is_true_message(
  servers: Map<Text, Server>,
  from: Node,
  to: Node,
  message: Message,
) -> Bool {
  match message {
    :vote(attempt, vote) => from is :server(name) and vote_on_disk(servers, name, attempt) == vote
    :decide(attempt, outcome) =>
      to is :server(name) and may_be_told(servers, name, attempt, outcome)
    :prepare(_, _) | :force(_) | :stalled(_) => true
  }
}

// All that the cluster's claims say of a message in the network.
spec fn may_arrive(cluster: Cluster, from: Node, to: Node, message: Message) -> Bool {
  is_true_message(cluster.servers, from, to, message)
    and is_genuine_message(cluster.requests, to, message)
    and asks_in_order(cluster.servers, message)
}

// Votes never change, so what was true of the disks before a step still is after it.
proof fn truths_last(before: Map<Text, Server>, after: Map<Text, Server>, traffic: Traffic) {
  require keeps_votes(before, after)
  require every _, sent in traffic.packets {
    is_true_message(before, sent.from, sent.to, sent.message)
  }

  claim every attempt: Attempt {
    every outcome: Outcome {
      if is_outcome(before, attempt, outcome) { is_outcome(after, attempt, outcome) }
    }
  }

  claim every attempt: Attempt {
    every votes: Map<Text, Vote> {
      if are_on_disk(before, attempt, votes) { are_on_disk(after, attempt, votes) }
    }
  }

  claim every name: Text, attempt: Attempt, outcome: Outcome {
    if may_be_told(before, name, attempt, outcome) { may_be_told(after, name, attempt, outcome) }
  }

  claim every _, sent in traffic.packets {
    is_true_message(after, sent.from, sent.to, sent.message)
  }

  claim every attempt: Attempt {
    if is_in_order(before, attempt) { is_in_order(after, attempt) }
  }

  order_lasts(before, after)
}

proof fn a_held_no_is_on_disk(servers: Map<Text, Server>) {
  claim every attempt: Attempt {
    every votes: Map<Text, Vote> {
      if are_on_disk(servers, attempt, votes) and tally.holds_no(attempt, votes) {
        has_no(servers, attempt)
      }
    }
  }
}

// A server that has a yes on disk keeps that part's locks until it makes the writes, unless some
// involved server has a no on disk.
pub proof fn only_a_no_frees_the_boards(cluster: Cluster, name: Text, attempt: Attempt) {
  require vote_on_disk(cluster.servers, name, attempt) is some(:yes(_))
  claim has_carried_out(cluster, name, attempt)
    or has_no(cluster.servers, attempt)
    or (cluster.servers[name].disk.undecided.get(attempt) is some(locked)
      and part_for(cluster.requests, attempt, name) is some(own)
      and identical(locked, own))
}
