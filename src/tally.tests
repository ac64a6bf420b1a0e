import ./protocol { Findings }

fn outcome_of(boards: Vote?, queue: Vote?) -> Outcome? {
  var votes = Map<Text, Vote>()
  votes["stranger"] = :forced
  if boards is some(vote) { votes["boards"] = vote }
  if queue is some(vote) { votes["queue"] = vote }
  outcome(Attempt { request: "a", number: 1, servers: ["boards", "queue"] }, votes)
}

expect outcome_of(:yes(Findings {}), :yes(Findings {})) == :committed

expect outcome_of(:yes(Findings {}), each(Vote.forced, Vote.busy("oak"), Vote.mismatched([])))
  == :aborted

expect outcome_of(each(Vote.yes(Findings {}), Vote.forced), none) is none
