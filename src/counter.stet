// A cutting counter's rules. It coordinates its own requests, and keeps nothing durable.
import ./protocol { Attempt, Effect, Message, Node, Part, Report, Timer, Vote, Request }
import ./tally

pub type AttemptLimit = Int where it >= 1

pub data Open { parts: Map<Text, Part>, votes: Map<Text, Vote> = Map() }

pub type Counter { attempt_limit: AttemptLimit, pub readonly open: Map<Attempt, Open> = Map() }
  // An attempt involves exactly the servers that its request has a part for.
  claim every attempt, open in @open { attempt.servers == open.parts.keys() }

pub fn Counter.new(attempt_limit: AttemptLimit) -> Counter { Counter { attempt_limit } }

pub fn Counter.submit(edit self, request: Request) -> List<Effect> {
  // The request is kept as it was given, and every server is sent its part.
  spec first = Attempt { request: request.name, number: 1, servers: request.parts.keys() }
  claim @open.get(first) is some(open)
    and identical(open.parts, request.parts)
    and open.votes.is_empty()
    and asks_the_silent(result, first, open)
  claim keeps_others(old @open, @open, request.name)

  attempt = Attempt { request: request.name, number: 1, servers: request.parts.keys() }
  @open[attempt] = Open { parts: request.parts }
  @ask_for_votes(attempt)
}

pub fn Counter.receive(edit self, from: Node, message: Message) -> List<Effect> {
  // Only an abort for nothing but locks leads to another attempt, and only up to the limit.
  claim every next, open in @open {
    (old @open).has(next)
      or (result.first() is some(:report(report))
        and report.outcome == :aborted
        and (every _, vote in report.votes { vote is not :mismatched(_) | :forced })
        and report.attempt.number < @attempt_limit
        and not @open.has(report.attempt)
        and next.request == report.attempt.request
        and next.servers == report.attempt.servers
        and next.number == report.attempt.number + 1
        and identical(open.parts, (old @open)[report.attempt].parts))
  }

  // Every such abort does.
  claim if result.first() is some(:report(report)) and report.outcome == :aborted {
    if report.attempt.number < @attempt_limit
        and every _, vote in report.votes { vote is not :mismatched(_) | :forced } {
      result.last() is some(:start(timer))
        and timer.attempt.request == report.attempt.request
        and timer.attempt.number == report.attempt.number + 1
        and @open.has(timer.attempt)
    }
  }

  claim keeps_others(old @open, @open, protocol.subject(message).request)

  // It only announces an attempt of its own, or frees the locks of one that's refused.
  claim every effect in result {
    effect is :start(_)
      or (message is :vote(attempt, _)
        and (old @open).has(attempt)
        and @open.get(attempt) is some(open)
        and tally.is_release(effect, attempt, open.votes))
      or (result.first() is some(:report(report))
        and (old @open).has(report.attempt)
        and tally.is_announcement(effect, report))
  }

  // It counts each vote, and the last one brings the announcement. A no doesn't wait for that to
  // free the locks.
  claim if from is :server(server) and message is :vote(attempt, vote) {
    if (old @open).get(attempt) is some(open) {
      if every name in attempt.servers { name == server or open.votes.has(name) } {
        result.first() is some(:report(report))
          and report.attempt == attempt
          and tally.tells_everyone(result, report)
      } else {
        @open.has(attempt)
          and @open[attempt].votes.get(server) == vote
          and tally.tells_the_yeses(
            result,
            attempt,
            @open[attempt].votes,
            server,
            tally.holds_no(attempt, open.votes),
          )
          and every name, _ in open.votes { @open[attempt].votes.has(name) }
      }
    }
  }

  :server(server) = from else return []
  :vote(attempt, vote) = message else return []
  edit open = @open.get(attempt) else return []
  had_no = tally.holds_no(attempt, open.votes)
  open.votes[server] = vote
  outcome = tally.outcome(attempt, open.votes)
    else return tally.release(attempt, open.votes, server, had_no)

  Open { parts, votes } = @open.swap_remove(attempt) else panic("the attempt was just found")
  report = Report { attempt, outcome, votes }
  var effects = tally.announce(report)
  if @would_retry(report) {
    // The old attempt's no is final, so the request needs a new one.
    next = Attempt { ..attempt, number: attempt.number + 1 }
    @open[next] = Open { parts }
    effects.push(:start(Timer { wait: :backoff, attempt: next }))
  }

  effects
}

pub fn Counter.wake(self, timer: Timer) -> List<Effect> {
  claim if @open.get(timer.attempt) is some(open) { asks_the_silent(result, timer.attempt, open) }

  @ask_for_votes(timer.attempt)
}

pub fn Counter.restart(edit self) {
  claim @open.is_empty()

  @open.clear()
}

// Says whether this counter, on reaching this outcome, tries the request again. A lock passes, but
// a failed comparison or a forced no is the request's answer.
pub fn Counter.would_retry(self, report: Report) -> Bool {
  report.outcome == :aborted
    and report.votes.all((_, vote) => vote is :yes(_) | :busy(_))
    and report.attempt.number < @attempt_limit
}

// The first commit message carries the whole part, so that one exchange checks it and votes.
fn Counter.ask_for_votes(self, attempt: Attempt) -> List<Effect> {
  claim every effect in result { tally.is_question(effect) }
  claim every effect in result { carries_own_part(@open, effect) }
  claim if @open.get(attempt) is some(open) { asks_the_silent(result, attempt, open) }

  open = @open.get(attempt) else return []
  var effects = List<Effect>()
  for server, part in open.parts {
    if not open.votes.has(server) {
      effects.push(:send(:server(server), :prepare(attempt, part)))
    }
  }

  effects.push(:start(Timer { wait: :votes, attempt }))
  effects
}

// Its work on every other request is as it was.
spec fn keeps_others(before: Map<Attempt, Open>, after: Map<Attempt, Open>, request: Text) -> Bool {
  every attempt, open in before {
    attempt.request == request or (after.get(attempt) is some(kept) and identical(kept, open))
  }
}

// Every server that hasn't voted is sent its part, and will be again after a timeout.
spec fn asks_the_silent(effects: [Effect], attempt: Attempt, open: Open) -> Bool {
  effects.has(:start(Timer { wait: :votes, attempt })) and every server, part in open.parts {
    open.votes.has(server) or effects.has(:send(:server(server), :prepare(attempt, part)))
  }
}

// A server is asked about its own part of the request, and no other.
spec fn carries_own_part(attempts: Map<Attempt, Open>, effect: Effect) -> Bool {
  :send(to, message) = effect else return true
  message is :prepare(attempt, part)
    and to is :server(server)
    and attempts.get(attempt) is some(open)
    and open.parts.has(server)
    and identical(part, open.parts[server])
}
