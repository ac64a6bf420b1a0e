// The rule that turns votes into an outcome. Counters and the recovery node both follow it, which
// is why they can't disagree.
import ./protocol { Attempt, Effect, Outcome, Report, Vote }

// Returns none until every involved server has voted.
pub fn outcome(attempt: Attempt, votes: Map<Text, Vote>) -> Outcome? {
  claim (result is not none) == every server in attempt.servers { votes.has(server) }
  claim (result == :committed)
    == every server in attempt.servers { votes.get(server) is some(:yes(_)) }

  if not attempt.servers.all(server => votes.has(server)) { return none }
  if attempt.servers.all(server => votes[server] is :yes(_)) { :committed } else { :aborted }
}

// Reports an outcome, and sends it to every involved server.
pub fn announce(report: Report) -> List<Effect> {
  var effects: List<Effect> = [:report(report)]
  for server in report.attempt.servers {
    effects.push(:send(:server(server), :decide(report.attempt, report.outcome)))
  }

  effects
}
