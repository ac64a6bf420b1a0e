// The recovery node's rules. No counter keeps a log, so it works an outcome out again from the
// servers' votes. It keeps nothing durable either, since the servers ask until they're answered.
import ./protocol { Attempt, Effect, Message, Node, Report, Timer, Vote }
import ./tally

// A finished tally is kept, so that a server which asks late doesn't cause a second report.
pub type Recovery { pub readonly tallies: Map<Attempt, Map<Text, Vote>> = Map() }

// Every server whose vote is missing is forced, and will be again after a timeout.
spec fn forces_missing(effects: [Effect], attempt: Attempt, votes: Map<Text, Vote>) -> Bool {
  every server in attempt.servers {
    if not votes.has(server) {
      effects.has(:send(:server(server), :force(attempt)))
        and effects.has(:start(Timer { wait: :votes, attempt }))
    }
  }
}

// It speaks only of attempts that it has taken over, and forces only the servers that they involve.
spec fn is_about(tallies: Map<Attempt, Map<Text, Vote>>, effect: Effect) -> Bool {
  match effect {
    :send(:server(server), :force(attempt)) => tallies.has(attempt) and attempt.servers.has(server)
    :send(_, :decide(attempt, _)) => tallies.has(attempt)
    :send(_, _) => false
    :report(report) => tallies.has(report.attempt)
    :start(_) => true
  }
}

pub fn Recovery.new() -> Recovery { Recovery {} }

pub fn Recovery.receive(edit self, from: Node, message: Message) -> List<Effect> {
  claim every effect in result { is_about(@tallies, effect) }

  // It takes over an attempt as soon as a server has stalled, and tells a late one the outcome. A
  // server whose yes it holds needn't wait for the missing votes if there's a no.
  claim if from is :server(server) and message is :stalled(attempt) {
    if (old @tallies).get(attempt) is some(votes) {
      if tally.outcome(attempt, votes) is some(outcome) {
        result.has(:send(from, :decide(attempt, outcome)))
      } else if votes.get(server) is some(:yes(_)) and tally.holds_no(attempt, votes) {
        result.has(:send(from, :decide(attempt, :aborted)))
      } else {
        result.is_empty()
      }
    } else {
      @tallies.has(attempt) and forces_missing(result, attempt, Map())
    }
  }

  // It counts each vote that it was missing, and the last one brings the announcement.
  claim if from is :server(server) and message is :vote(attempt, vote) {
    if (old @tallies).get(attempt) is some(before) and not before.has(server) {
      votes = @tallies[attempt]
      votes.get(server) == vote
        and if tally.outcome(attempt, votes) is some(outcome) {
          tally.tells_everyone(result, Report { attempt, outcome, votes })
        }
    }
  }

  // A no doesn't wait for that to free the locks.
  claim if from is :server(server) and message is :vote(attempt, _) {
    if (old @tallies).get(attempt) is some(before)
        and tally.outcome(attempt, @tallies[attempt]) is none {
      tally.tells_the_yeses(
        result,
        attempt,
        @tallies[attempt],
        server,
        tally.holds_no(attempt, before),
      )
    }
  }

  // Only a crash makes it forget a tally or a vote.
  claim every attempt, votes in old @tallies {
    @tallies.has(attempt) and every server, vote in votes { @tallies[attempt].get(server) == vote }
  }

  :server(server) = from else return []
  match message {
    :stalled(attempt) => @take_over(server, attempt)
    :vote(attempt, vote) => @count(server, attempt, vote)
    :prepare(_, _) | :force(_) | :decide(_, _) => []
  }
}

pub fn Recovery.wake(self, timer: Timer) -> List<Effect> {
  claim if @tallies.get(timer.attempt) is some(votes) {
    forces_missing(result, timer.attempt, votes)
  }

  @ask_for_votes(timer.attempt)
}

pub fn Recovery.restart(edit self) {
  claim @tallies.is_empty()

  @tallies.clear()
}

fn Recovery.take_over(edit self, server: Text, attempt: Attempt) -> List<Effect> {
  if @tallies.get(attempt) is some(votes) {
    outcome = tally.outcome(attempt, votes) else return tally.release_one(attempt, votes, server)
    return [:send(:server(server), :decide(attempt, outcome))]
  }

  @tallies[attempt] = Map()
  @ask_for_votes(attempt)
}

fn Recovery.count(edit self, server: Text, attempt: Attempt, vote: Vote) -> List<Effect> {
  edit votes = @tallies.get(attempt) else return []
  if votes.has(server) {
    is_reported = tally.outcome(attempt, votes) is not none
    return if is_reported { [] } else { tally.release_one(attempt, votes, server) }
  }

  had_no = tally.holds_no(attempt, votes)
  votes[server] = vote
  outcome = tally.outcome(attempt, votes) else return tally.release(attempt, votes, server, had_no)
  tally.announce(Report { attempt, outcome, votes })
}

// Silence never counts as a no, since the server may have a yes on disk. The server itself has to
// write the forced no.
fn Recovery.ask_for_votes(self, attempt: Attempt) -> List<Effect> {
  claim every effect in result { tally.is_question(effect) }
  claim every effect in result { is_about(@tallies, effect) }
  claim if @tallies.get(attempt) is some(votes) { forces_missing(result, attempt, votes) }

  votes = @tallies.get(attempt) else return []
  var effects = List<Effect>()
  for server in attempt.servers {
    if not votes.has(server) { effects.push(:send(:server(server), :force(attempt))) }
  }

  if not effects.is_empty() { effects.push(:start(Timer { wait: :votes, attempt })) }
  effects
}
