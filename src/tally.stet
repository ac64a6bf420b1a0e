// The rule that turns votes into an outcome. Counters and the recovery node both follow it, which
// is why they can't disagree.
import ./protocol { Attempt, Effect, Message, Node, Outcome, Report, Vote }

// Returns none until every involved server has voted.
pub fn outcome(attempt: Attempt, votes: Map<Text, Vote>) -> Outcome? {
  claim (result is not none) == every server in attempt.servers { votes.has(server) }
  claim (result == :committed)
    == every server in attempt.servers { votes.get(server) is some(:yes(_)) }

  if not attempt.servers.all(server => votes.has(server)) { return none }
  if attempt.servers.all(server => votes[server] is :yes(_)) { :committed } else { :aborted }
}

// Some involved server has voted no, so the attempt can't commit, whatever the others say.
pub fn holds_no(attempt: Attempt, votes: Map<Text, Vote>) -> Bool {
  claim result
    == any server in attempt.servers { votes.get(server) is some(vote) and vote is not :yes(_) }

  attempt.servers.any(server => votes.get(server) is some(:mismatched(_) | :busy(_) | :forced))
}

// The effect tells a server that voted yes of an abort, on the strength of a no among these votes.
pub spec fn is_release(effect: Effect, attempt: Attempt, votes: Map<Text, Vote>) -> Bool {
  effect is :send(:server(server), :decide(told, :aborted))
    and told == attempt
    and votes.get(server) is some(:yes(_))
    and holds_no(attempt, votes)
}

// Once there's a no, each server that voted yes is told: all of them on the first no, and after
// that, the one that has just been heard from.
pub spec fn tells_the_yeses(
  effects: [Effect],
  attempt: Attempt,
  votes: Map<Text, Vote>,
  sender: Text,
  had_no: Bool,
) -> Bool {
  not holds_no(attempt, votes) or every server in attempt.servers {
    if votes.get(server) is some(:yes(_)) and (server == sender or not had_no) {
      effects.has(:send(:server(server), :decide(attempt, :aborted)))
    }
  }
}

// Frees a refused attempt's locks while votes are missing, on a vote from `sender`. `had_no`
// says whether there was a no before that.
pub fn release(
  attempt: Attempt,
  votes: Map<Text, Vote>,
  sender: Text,
  had_no: Bool,
) -> List<Effect> {
  claim every effect in result { is_release(effect, attempt, votes) }
  claim tells_the_yeses(result, attempt, votes, sender, had_no)

  if had_no { return release_one(attempt, votes, sender) }
  var effects = List<Effect>()
  if not holds_no(attempt, votes) { return effects }
  for server in attempt.servers {
    if votes.get(server) is some(:yes(_)) {
      effects.push(:send(:server(server), :decide(attempt, :aborted)))
    }
  }

  effects
}

// Frees one server's locks, if the attempt is refused. A server that voted no isn't told, since it
// locks nothing, and its asking is what brings the report if a counter or recovery crashes.
pub fn release_one(attempt: Attempt, votes: Map<Text, Vote>, server: Text) -> List<Effect> {
  if votes.get(server) is not some(:yes(_)) or not holds_no(attempt, votes) { return [] }
  [:send(:server(server), :decide(attempt, :aborted))]
}

// The effect reports this outcome, or sends it to a server.
pub spec fn is_announcement(effect: Effect, report: Report) -> Bool {
  match effect {
    :report(given) => identical(given, report)
    :send(:server(_), :decide(attempt, decided)) =>
      attempt == report.attempt and decided == report.outcome
    else => false
  }
}

// The effect only asks for votes, or waits.
pub spec fn is_question(effect: Effect) -> Bool {
  effect is :send(_, :prepare(_, _)) | :send(_, :force(_)) | :start(_)
}

// The outcome is reported, and every involved server is sent it.
pub spec fn tells_everyone(effects: [Effect], report: Report) -> Bool {
  is_reported = effects.first() is some(:report(given)) and identical(given, report)
  is_reported and every server in report.attempt.servers {
    effects.has(:send(:server(server), :decide(report.attempt, report.outcome)))
  }
}

// Reports an outcome, and sends it to every involved server.
pub fn announce(report: Report) -> List<Effect> {
  claim every effect in result { is_announcement(effect, report) }
  claim tells_everyone(result, report)

  var effects: List<Effect> = [:report(report)]
  for server in report.attempt.servers {
    effects.push(:send(:server(server), :decide(report.attempt, report.outcome)))
  }

  effects
}
