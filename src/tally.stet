// The rule that turns votes into an outcome. Counters and the recovery node both follow it, which
// is why they can't disagree.
import ./protocol { Attempt, Effect, Message, Node, Outcome, Report, Vote }

// Returns none until every involved server has voted.
pub fn outcome(attempt: Attempt, votes: Map<Text, Vote>) -> Outcome? {
  claim (result is not none) == every server in attempt.servers { votes.has(server) }
  claim (result == :committed)
    == every server in attempt.servers { votes.get(server) is some(:yes(_)) }

  if not attempt.servers.all(server => votes.has(server)) { return none }
  if attempt.servers.all(server => votes[server] is :yes(_)) { :committed } else { :aborted }
}

// The effect reports this outcome, or sends it.
pub spec fn is_announcement(effect: Effect, report: Report) -> Bool {
  match effect {
    :report(given) => identical(given, report)
    :send(_, :decide(attempt, decided)) => attempt == report.attempt and decided == report.outcome
    else => false
  }
}

// The effect only asks for votes, or waits.
pub spec fn is_question(effect: Effect) -> Bool {
  effect is :send(_, :prepare(_, _)) | :send(_, :force(_)) | :start(_)
}

// The outcome is reported, and every involved server is sent it.
pub spec fn tells_everyone(effects: [Effect], report: Report) -> Bool {
  is_reported = effects.first() is some(:report(given)) and identical(given, report)
  is_reported and every server in report.attempt.servers {
    effects.has(:send(:server(server), :decide(report.attempt, report.outcome)))
  }
}

// Reports an outcome, and sends it to every involved server.
pub fn announce(report: Report) -> List<Effect> {
  claim every effect in result { is_announcement(effect, report) }
  claim tells_everyone(result, report)

  var effects: List<Effect> = [:report(report)]
  for server in report.attempt.servers {
    effects.push(:send(:server(server), :decide(report.attempt, report.outcome)))
  }

  effects
}
