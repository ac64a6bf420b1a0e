import ./protocol { Findings }

const boards = Node.server("boards")
const queue = Node.server("queue")

fn numbered(number: Int) -> Attempt {
  Attempt { request: "order", number, servers: ["boards", "queue"] }
}

fn reading(key: Str) -> Part {
  var part = Part {}
  part.reads.add(key)
  part
}

fn order() -> Request {
  parts = Map.of_pairs<Text, Part>([("boards", reading("oak")), ("queue", reading("next"))])
  Request { name: "order", parts }
}

// Gives the counter a yes from boards and this vote from queue.
fn Counter.hear(edit self, number: Int, vote: Vote) -> List<Effect> {
  _ = @receive(boards, :vote(numbered(number), :yes(Findings {})))
  @receive(queue, :vote(numbered(number), vote))
}

test "each server gets its own part, and only the silent ones get it again" {
  var counter = Counter.new(3)
  attempt = numbered(1)
  timer = Timer { wait: :votes, attempt }
  to_boards = Effect.send(boards, :prepare(attempt, reading("oak")))
  to_queue = Effect.send(queue, :prepare(attempt, reading("next")))
  expect counter.submit(order()) == [to_boards, to_queue, :start(timer)]
  for _ in 0..2 {
    expect counter.receive(boards, :vote(attempt, :yes(Findings {}))).is_empty()
  }

  expect counter.wake(timer) == [to_queue, :start(timer)]
}

test "the last yes commits" {
  var counter = Counter.new(3)
  _ = counter.submit(order())
  effects = counter.hear(1, :yes(Findings {}))
  decision = Message.decide(numbered(1), :committed)
  expect effects[0] is :report(Report { outcome: :committed, .. })
  expect effects[1..] == [Effect.send(boards, decision), Effect.send(queue, decision)]
  expect counter.open.is_empty()
}

test "a failed comparison or a forced no isn't tried again" {
  var counter = Counter.new(3)
  _ = counter.submit(order())
  effects = counter.hear(1, each(Vote.mismatched([]), Vote.forced))
  expect effects[0] is :report(Report { outcome: :aborted, .. })
  expect counter.open.is_empty()
}

test "a lock is tried again, up to the limit, and old votes don't count" {
  var counter = Counter.new(2)
  _ = counter.submit(order())
  effects = counter.hear(1, :busy("next"))
  expect effects.last() == Effect.start(Timer { wait: :backoff, attempt: numbered(2) })
  expect counter.hear(1, :yes(Findings {})).is_empty()
  expect counter.hear(2, :busy("next"))[0] is :report(Report { outcome: :aborted, .. })
  expect counter.open.is_empty()
}

test "a restarted counter remembers nothing" {
  var counter = Counter.new(3)
  _ = counter.submit(order())
  counter.restart()
  expect counter.hear(1, :yes(Findings {})).is_empty()
}

test "a no frees each yes at once, but the report and the retry wait for every vote" {
  no = each(Vote.busy("oak"), Vote.mismatched([]), Vote.forced)
  servers: List<Text> = ["a", "b", "c", "d", "e", "f"]
  attempt = Attempt { request: "order", number: 1, servers }
  abort = Message.decide(attempt, :aborted)
  yes = Message.vote(attempt, :yes(Findings {}))
  var counter = Counter.new(3)
  _ = counter.submit(Request {
    name: "order",
    parts: Map.of(servers, name => (name, reading("oak"))),
  })

  expect counter.receive(:server("a"), yes).is_empty()
  expect counter.receive(:server("b"), yes).is_empty()
  expect counter.receive(:server("c"), :vote(attempt, no))
    == [:send(:server("a"), abort), :send(:server("b"), abort)]
  expect counter.receive(:server("d"), :vote(attempt, no)).is_empty()
  expect counter.receive(:server("e"), yes) == [:send(:server("e"), abort)]
  expect counter.open.keys() == [attempt]

  effects = counter.receive(:server("f"), yes)
  expect effects[0] is :report(report) and report.votes.size == 6
  expect effects.has(:send(:server("c"), abort))
  expect counter.open.is_empty() == (no is not :busy(_))
}
