import ./protocol { Findings, Outcome }

const boards = Node.server("boards")
const queue = Node.server("queue")
const order = Attempt { request: "order", number: 1, servers: ["boards", "queue"] }
const resend = Timer { wait: :votes, attempt: order }

test "it keeps asking a silent server, and doesn't decide without it" {
  var recovery = Recovery.new()
  expect recovery.receive(boards, :stalled(order))
    == [:send(boards, :force(order)), :send(queue, :force(order)), :start(resend)]
  expect recovery.receive(boards, :vote(order, :yes(Findings {}))).is_empty()
  expect recovery.receive(boards, :stalled(order)).is_empty()
  expect recovery.wake(resend) == [:send(queue, :force(order)), :start(resend)]
}

test "it reports once, and repeats the outcome to a server that missed it" {
  (vote, outcome) = each((Vote.yes(Findings {}), Outcome.committed), (Vote.forced, Outcome.aborted))
  var recovery = Recovery.new()
  _ = recovery.receive(boards, :stalled(order))
  _ = recovery.receive(boards, :vote(order, :yes(Findings {})))
  votes = Map.of_pairs<Text, Vote>([("boards", :yes(Findings {})), ("queue", vote)])
  decision = Message.decide(order, outcome)
  expect recovery.receive(queue, :vote(order, vote)) == [
    :report(Report { attempt: order, outcome, votes }),
    :send(boards, decision),
    :send(queue, decision),
  ]

  expect recovery.receive(queue, :vote(order, vote)).is_empty()
  expect recovery.wake(resend).is_empty()
  expect recovery.receive(queue, :stalled(order)) == [:send(queue, decision)]
}

test "after a crash it starts over" {
  var recovery = Recovery.new()
  first = recovery.receive(boards, :stalled(order))
  _ = recovery.receive(boards, :vote(order, :yes(Findings {})))
  recovery.restart()
  expect recovery.receive(queue, :vote(order, :yes(Findings {}))).is_empty()
  expect recovery.receive(queue, :stalled(order)) == first
}

test "with a no in hand, it answers a yes each time, and keeps the no waiting for the report" {
  no = each(Vote.busy("oak"), Vote.mismatched([]), Vote.forced)
  saws = Node.server("saws")
  offcuts = Node.server("offcuts")
  wide = Attempt { ..order, servers: ["boards", "queue", "saws", "offcuts"] }
  abort = Message.decide(wide, :aborted)
  var recovery = Recovery.new()
  _ = recovery.receive(boards, :stalled(wide))
  expect recovery.receive(boards, :vote(wide, :yes(Findings {}))).is_empty()
  expect recovery.receive(queue, :vote(wide, no)) == [:send(boards, abort)]
  expect recovery.receive(saws, :stalled(wide)).is_empty()  // Its vote could be a no.
  for _ in 0..2 {
    expect recovery.receive(saws, :vote(wide, :yes(Findings {}))) == [:send(saws, abort)]
    expect recovery.receive(boards, :stalled(wide)) == [:send(boards, abort)]
    expect recovery.receive(queue, :vote(wide, no)).is_empty()
    expect recovery.receive(queue, :stalled(wide)).is_empty()
  }

  effects = recovery.receive(offcuts, :vote(wide, :yes(Findings {})))
  expect effects[0] is :report(report) and report.votes.size == 4
  expect effects.has(:send(queue, abort))
}
