import ./protocol { Outcome }

const boards = Node.server("boards")
const queue = Node.server("queue")
const order = Attempt { request: "order", number: 1, servers: ["boards", "queue"] }
const resend = Timer { wait: :votes, attempt: order }

test "it keeps asking a silent server, and doesn't decide without it" {
  var recovery = Recovery.new()
  expect recovery.receive(boards, :stalled(order))
    == [:send(boards, :force(order)), :send(queue, :force(order)), :start(resend)]
  expect recovery.receive(boards, :vote(order, :yes([]))).is_empty()
  expect recovery.receive(boards, :stalled(order)).is_empty()
  expect recovery.wake(resend) == [:send(queue, :force(order)), :start(resend)]
}

test "it reports once, and repeats the outcome to a server that missed it" {
  (vote, outcome) = each((Vote.yes([]), Outcome.committed), (Vote.forced, Outcome.aborted))
  var recovery = Recovery.new()
  _ = recovery.receive(boards, :stalled(order))
  _ = recovery.receive(boards, :vote(order, :yes([])))
  votes = Map.of_pairs<Text, Vote>([("boards", :yes([])), ("queue", vote)])
  decision = Message.decide(order, outcome)
  expect recovery.receive(queue, :vote(order, vote)) == [
    :report(Report { attempt: order, outcome, votes }),
    :send(boards, decision),
    :send(queue, decision),
  ]

  expect recovery.receive(queue, :vote(order, vote)).is_empty()
  expect recovery.wake(resend).is_empty()
  expect recovery.receive(queue, :stalled(order)) == [:send(queue, decision)]
}

test "after a crash it starts over" {
  var recovery = Recovery.new()
  first = recovery.receive(boards, :stalled(order))
  _ = recovery.receive(boards, :vote(order, :yes([])))
  recovery.restart()
  expect recovery.receive(queue, :vote(order, :yes([]))).is_empty()
  expect recovery.receive(queue, :stalled(order)) == first
}
