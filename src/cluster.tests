import ./protocol { Part }

const order = Attempt { request: "order", number: 1, servers: ["boards", "queue"] }

// Submits an order that claims a board and queues it. Packet 0 is for boards, and 1 for queue.
fn yard_with_order(expected_board: Str) -> Cluster {
  var stock = Map<Text, Map<Text, Text>>()
  stock["boards"] = Map.of_pairs([("oak", "free")])
  stock["queue"] = Map()
  var cluster = Cluster.new(stock, Set.of<Text>(["north"]), 1)
  var board = Part {}, slot = Part {}
  board.compares["oak"] = :equal(expected_board)
  board.writes["oak"] = :put("claimed")
  slot.writes["1"] = :put("oak")
  parts = Map.of_pairs<Text, Part>([("boards", board), ("queue", slot)])
  _ = cluster.submit("north", Request { name: "order", parts })
  cluster
}

// Does these jobs and all that they lead to, apart from timeouts.
fn Cluster.finish(edit self, jobs: List<Job>) {
  for job in jobs {
    more = match job {
      :carry(packet) => @deliver(packet)
      :start(node, timer) if timer.wait == :disk => @wake(node, timer)
      else => List<Job>()
    }

    @finish(more)
  }
}

fn Cluster.recover(edit self) {
  jobs = @wake(:server("boards"), Timer { wait: :outcome, attempt: order })
  @finish(jobs)
}

fn Cluster.cells(self) -> (Text?, Text?) {
  (@servers["boards"].disk.cells.get("oak"), @servers["queue"].disk.cells.get("1"))
}

fn Cluster.outcomes(self) -> List<(Node, Outcome)> {
  @traffic.announcements.map(said => (said.from, said.report.outcome))
}

test "a commit takes a request, a vote and a decision for each server" {
  var cluster = yard_with_order("free")
  cluster.finish([:carry(0), :carry(1)])
  expect cluster.cells() == ("claimed", "oak")
  expect cluster.traffic.sent_count == 6
}

test "one failed comparison changes nothing on any server" {
  var cluster = yard_with_order("warped")
  cluster.finish([:carry(0), :carry(1)])
  expect cluster.cells() == ("free", none)
  expect cluster.outcomes() == [(:counter("north"), :aborted)]
}

test "recovery commits for a dead counter if every server voted yes" {
  var cluster = yard_with_order("free")
  _ = cluster.restart(:counter("north"))
  cluster.finish([:carry(0), :carry(1)])
  expect cluster.cells() == ("free", none)
  cluster.recover()
  expect cluster.cells() == ("claimed", "oak")
  expect cluster.outcomes() == [(:recovery, :committed)]
}

test "a counter that was only slow learns of the forced no from its delayed request" {
  var cluster = yard_with_order("free")
  cluster.finish([:carry(0)])
  cluster.recover()
  _ = cluster.restart(:server("queue"))
  cluster.finish([:carry(1)])
  expect cluster.cells() == ("free", none)
  expect cluster.outcomes() == [(:recovery, :aborted), (:counter("north"), :aborted)]
}
