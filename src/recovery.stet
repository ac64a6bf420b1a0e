// The recovery node's rules. No counter keeps a log, so it works an outcome out again from the
// servers' votes. It keeps nothing durable either, since the servers ask until they're answered.
import ./protocol { Attempt, Effect, Message, Node, Report, Timer, Vote }
import ./tally

// A finished tally is kept, so that a server which asks late doesn't cause a second report.
pub type Recovery { pub readonly tallies: Map<Attempt, Map<Text, Vote>> = Map() }

pub fn Recovery.new() -> Recovery { Recovery {} }

pub fn Recovery.receive(edit self, from: Node, message: Message) -> List<Effect> {
  :server(server) = from else return []
  match message {
    :stalled(attempt) => @take_over(server, attempt)
    :vote(attempt, vote) => @count(server, attempt, vote)
    :prepare(_, _) | :force(_) | :decide(_, _) => []
  }
}

pub fn Recovery.wake(self, timer: Timer) -> List<Effect> { @ask_for_votes(timer.attempt) }

pub fn Recovery.restart(edit self) {
  claim @tallies.is_empty()

  @tallies.clear()
}

fn Recovery.take_over(edit self, server: Text, attempt: Attempt) -> List<Effect> {
  if @tallies.get(attempt) is some(votes) {
    outcome = tally.outcome(attempt, votes) else return []
    return [:send(:server(server), :decide(attempt, outcome))]
  }

  @tallies[attempt] = Map()
  @ask_for_votes(attempt)
}

fn Recovery.count(edit self, server: Text, attempt: Attempt, vote: Vote) -> List<Effect> {
  edit votes = @tallies.get(attempt) else return []
  if votes.has(server) { return [] }
  votes[server] = vote
  outcome = tally.outcome(attempt, votes) else return []
  tally.announce(Report { attempt, outcome, votes })
}

// Silence never counts as a no, since the server may have a yes on disk. The server itself has to
// write the forced no.
fn Recovery.ask_for_votes(self, attempt: Attempt) -> List<Effect> {
  claim every effect in result { tally.is_question(effect) }

  votes = @tallies.get(attempt) else return []
  var effects = List<Effect>()
  for server in attempt.servers {
    if not votes.has(server) { effects.push(:send(:server(server), :force(attempt))) }
  }

  if not effects.is_empty() { effects.push(:start(Timer { wait: :votes, attempt })) }
  effects
}
