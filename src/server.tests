const north = Node.counter("north")

fn attempt_at(request: Str) -> Attempt { Attempt { request, number: 1, servers: ["boards"] } }
fn stocked() -> Server { Server.new(Map.of_pairs([("oak", "free"), ("ash", "sold")])) }

fn claiming(key: Str, owner: Str) -> Part {
  var part = Part {}
  part.compares[key] = :equal("free")
  part.writes[key] = :put(owner)
  part
}

fn reading(key: Str) -> Part {
  var part = Part {}
  part.reads.add(key)
  part
}

// Delivers a message, lets the disk finish, and returns the vote that's sent.
fn Server.vote_on(edit self, message: Message) -> Vote? {
  var effects = @receive(north, message)
  if effects.first() is some(:start(timer)) { effects = @wake(copy timer) }
  if effects.first() is some(:send(_, :vote(_, vote))) { vote } else { none }
}

test "a yes changes nothing until it commits, and then only once" {
  var server = stocked()
  first = attempt_at("first")
  expect server.vote_on(:prepare(first, claiming("oak", "ann"))) == :yes(Findings {})
  expect server.disk.cells["oak"] == "free"
  _ = server.receive(north, :decide(first, :committed))
  expect server.disk.cells["oak"] == "ann"

  var removal = Part {}
  removal.writes["oak"] = :put(none)
  _ = server.vote_on(:prepare(attempt_at("second"), removal))
  _ = server.receive(north, :decide(attempt_at("second"), :committed))
  expect server.vote_on(:prepare(first, claiming("oak", "ann"))) == :yes(Findings {})
  _ = server.receive(north, :decide(first, :committed))
  expect not server.disk.cells.has("oak")
}

test "every failed comparison is named" {
  var server = stocked(), part = claiming("ash", "ann")
  part.compares["oak"] = :equal(none)
  part.compares["elm"] = :equal(none)
  expect server.vote_on(:prepare(attempt_at("a"), part)) == :mismatched([
    Mismatch { key: "ash", check: :compare(:equal("free")), found: "sold" },
    Mismatch { key: "oak", check: :compare(:equal(none)), found: "free" },
  ])
}

test "a forced no outlasts a crash and the delayed request" {
  var server = stocked()
  expect server.vote_on(:force(attempt_at("a"))) == :forced
  _ = server.restart()
  expect server.vote_on(:prepare(attempt_at("a"), claiming("oak", "ann"))) == :forced
  expect server.vote_on(:prepare(attempt_at("b"), claiming("oak", "bob"))) == :yes(Findings {})
}

test "a vote isn't told before it's on disk, and a crash loses it" {
  var server = stocked()
  attempt = attempt_at("a")
  write = Timer { wait: :disk, attempt }
  expect server.receive(north, :prepare(attempt, claiming("oak", "ann"))) == [:start(write)]
  expect server.receive(:recovery, :force(attempt)).is_empty()
  expect server.restart().is_empty()
  expect server.wake(write).is_empty()
  expect server.vote_on(:force(attempt)) == :forced
}

test "a yes keeps its lock through a crash, and asks for the outcome until it comes" {
  var server = stocked()
  attempt = attempt_at("a")
  wait = Timer { wait: :outcome, attempt }
  _ = server.vote_on(:prepare(attempt, claiming("oak", "ann")))
  expect server.restart() == [:start(wait)]
  expect server.vote_on(:force(attempt)) == :yes(Findings {})
  expect server.vote_on(:prepare(attempt_at("b"), reading("oak"))) == :busy("oak")
  expect server.wake(wait) == [:send(:recovery, :stalled(attempt)), :start(wait)]

  _ = server.receive(:recovery, :decide(attempt, :aborted))
  expect server.wake(wait).is_empty()
  expect server.vote_on(:prepare(attempt_at("c"), claiming("oak", "cy"))) == :yes(Findings {})
}

test "readers share a cell, and keep a writer out even before their votes are on disk" {
  var server = stocked()
  _ = server.receive(north, :prepare(attempt_at("a"), reading("oak")))
  expect server.vote_on(:prepare(attempt_at("b"), claiming("oak", "bob"))) == :busy("oak")
  expect server.vote_on(:prepare(attempt_at("c"), reading("oak")))
    == :yes(Findings { readings: [Reading { key: "oak", value: "free" }] })
}

test "a failed comparison comes before a lock, unless its cell is about to be written" {
  var server = stocked(), part = Part {}
  _ = server.receive(north, :prepare(attempt_at("a"), claiming("oak", "ann")))
  if each(false, true) {
    _ = server.wake(Timer { wait: :disk, attempt: attempt_at("a") })
  }

  part.compares["oak"] = :equal(each("free", "ann"))
  expect server.vote_on(:prepare(attempt_at("b"), part)) == :busy("oak")

  part.compares["ash"] = :equal("free")
  expect server.vote_on(:prepare(attempt_at("c"), part))
    == :mismatched([Mismatch { key: "ash", check: :compare(:equal("free")), found: "sold" }])
}

test "a cell that others only read is compared, even by a part that would write it" {
  var server = stocked()
  _ = server.vote_on(:prepare(attempt_at("a"), reading("ash")))
  expect server.vote_on(:prepare(attempt_at("b"), claiming("ash", "bob")))
    == :mismatched([Mismatch { key: "ash", check: :compare(:equal("free")), found: "sold" }])
}

test "a correction replaces, creates or removes one cell, and outlasts a crash" {
  var server = stocked()
  expect server.correct("oak", "split") == :made("free")
  expect server.correct("elm", "free") == :made(none)
  expect server.correct("elm", none) == :made("free")
  expect server.correct("elm", none) == :made(none)
  _ = server.restart()
  expect server.disk.cells == Map.of_pairs([("oak", "split"), ("ash", "sold")])
  expect server.vote_on(:prepare(attempt_at("a"), reading("oak")))
    == :yes(Findings { readings: [Reading { key: "oak", value: "split" }] })
}

test "a locked cell can't be corrected from the yes until the outcome, even after a crash" {
  var server = stocked(), comparing = Part {}, writing = Part {}
  comparing.compares["oak"] = :equal("free")
  writing.writes["oak"] = :put("free")
  attempt = attempt_at("a")
  value = each<Value>("split", none)
  _ = server.receive(north, :prepare(attempt, each(comparing, reading("oak"), writing)))
  expect server.correct("oak", value) == :locked
  _ = server.wake(Timer { wait: :disk, attempt })
  expect server.correct("oak", value) == :locked
  _ = server.restart()
  expect server.correct("oak", value) == :locked
  expect server.disk.cells == stocked().disk.cells
  expect server.correct("ash", value) == :made("sold")

  _ = server.receive(north, :decide(attempt, each(Outcome.all)))
  expect server.correct("oak", value) == :made("free")
}

test "a correction to the same value gets past a reader, but not a writer" {
  var server = stocked()
  _ = server.vote_on(:prepare(attempt_at("a"), reading("ash")))
  _ = server.vote_on(:prepare(attempt_at("b"), claiming("oak", "bob")))
  expect server.correct("ash", "sold") == :made("sold")
  expect server.correct("oak", "free") == :locked
}

test "neither a no nor a yes that was lost in a crash holds up a correction" {
  var server = stocked()
  expect server.vote_on(:prepare(attempt_at("a"), claiming("ash", "ann"))) is some(:mismatched(_))
  _ = server.receive(north, :prepare(attempt_at("b"), claiming("oak", "bob")))
  expect server.correct("ash", "free") == :made("sold")
  _ = server.restart()
  expect server.correct("oak", "split") == :made("free")
}
