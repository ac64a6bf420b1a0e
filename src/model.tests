// Checks whole runs against the spec's words. The model is one plain table of cells, which takes
// the committed requests one at a time, and it calls none of the nodes' rules. Beside it, a model
// of each server says what every vote has to be, down to the values in it.
import random
import ./cluster { Cluster, Packet }
import ./generate
import ./protocol { Attempt, Report, Request, Vote }
import ./scenario { Scenario }
import ./server_model { ServerModel }
import ./simulation { Happening }
import ./summary

type Model {
  cells: Map<(Text, Text), Text> = Map(),
  servers: Map<Text, ServerModel> = Map(),
  requests: Map<Text, Request> = Map(),
  reports: Map<Attempt, Report> = Map(),
  committed: Set<Text> = Set(),
  told_votes: Map<(Text, Attempt), Vote> = Map(),
}

fn Model.new(plan: Scenario) -> Model {
  var model = Model {}
  for server, cells in plan.stock {
    model.servers[server] = ServerModel { cells }
    for key, value in cells { model.cells[(server, key)] = value }
  }

  model
}

fn Model.observe(edit self, now: Int, happening: Happening) {
  match happening {
    :submitted(_, request) => @requests[request.name] = request
    :announced(said) => @hear(now, said.report)
    :crashed(:server(name)) => @servers[name].crash(now)
    :delivered(packet) => {
      @check_packet(now, packet)
      if packet.to is :server(name) { @servers[name].receive(now, packet.message) }
    }
    :lost(packet) | :unheard(packet) => @check_packet(now, packet)
    :crashed(_) | :restarted(_) | :turned_away(_, _) => {}
  }
}

fn Model.check_packet(edit self, now: Int, packet: Packet) {
  if packet.to is :server(name) and packet.message is :prepare(attempt, part) {
    expect part == @requests[attempt.request].parts[name]
  }

  if packet.from is :server(name) and packet.message is :vote(attempt, vote) {
    @servers[name].check_vote(now, attempt, vote)
    expect @told_votes.get_or_insert((name, attempt), vote) == vote
  }
}

fn Model.write(edit self, server: Text, key: Text, value: Text?) {
  if value is some(text) { @cells[(server, key)] = text } else { @cells.swap_remove((server, key)) }
}

// No lock is released before the first report, so the reports give an order for the commits.
fn Model.hear(edit self, now: Int, report: Report) {
  if @reports.put(report.attempt, report) is some(earlier) {
    expect report == earlier
    return
  }

  request = copy @requests[report.attempt.request]
  expect Set.of(report.votes.keys()) == Set.of(request.parts.keys())
  expect (report.outcome == :committed) == report.votes.all((_, vote) => vote is :yes(_))
  if report.outcome == :committed { @commit(request, report) }
  for server, vote in report.votes { @servers[server].check_vote(now, report.attempt, vote) }
}

fn Model.commit(edit self, request: Request, report: Report) {
  expect @committed.add(request.name)
  for server, part in request.parts {
    for key, expected in part.compares { expect @cells.get((server, key)) == expected }
    :yes(readings) = report.votes[server] else panic("a commit has only yes votes")
    expect readings.map(reading => reading.key) == part.reads.keys()
    for reading in readings { expect reading.value == @cells.get((server, reading.key)) }
    for key, value in part.writes { @write(server, key, value) }
  }
}

fn Model.compare_with_disks(self, cluster: Cluster) {
  var cells = Map<(Text, Text), Text>()
  for name, server in cluster.servers {
    for key, value in server.disk.cells { cells[(name, key)] = value }
    expect server.disk.undecided.is_empty()
    @servers[name].check_disk(Int.max_value(), server.disk)
    for attempt, vote in server.disk.votes {
      expect @reports[attempt].votes[name] == vote
      expect @reports[attempt].outcome == server.disk.outcomes[attempt]
    }
  }

  expect cells == @cells
  for (name, attempt), vote in @told_votes {
    expect cluster.servers[name].disk.votes[attempt] == vote
  }
}

// Plays a scenario whose faults all pass, and checks every rule.
fn audit(text: Str, seed: u64) -> Model {
  plan = scenario.parse(text)
  var model = Model.new(plan)
  ending = simulation.run(plan, seed, (now, happening) => model.observe(now, happening))
  expect ending.stopped_at is none
  model.compare_with_disks(ending.cluster)
  for name, fate in summary.fates(plan, ending.cluster) {
    expect fate is not :undecided(_)
    expect model.committed.has(name) == (fate is :decided(Report { outcome: :committed, .. }))
  }

  model
}

const nodes: List<Text> = ["a", "b", "c", "north", "south", "recovery"]

// Several counters fight over six cells at once, while any node may crash and any link may stall.
fn scramble(seed: u64) -> Text {
  var rng = random.new(seed), text = "server a b c\ncounter north south\nset a/x 1\n"
  text.add("latency 0 to {rng.below(12)}\nloss {rng.below(40)}\nduplicate {rng.below(40)}\n")
  span = 1 + rng.below(2000)
  for number in 0..rng.between(1, 12) {
    counter = nodes[rng.between(3, 4)]
    at = rng.below(span)
    if rng.chance(0.2) {
      text.add("delay {counter} to {nodes[rng.below(3)]} by 600 from {at} until {at + 300}\n")
    }

    text.add("request r{number} from {counter} at {at}\n")
    items = ["compare", "read", "write", "write"]
    for cell in rng.sample(["a/x", "a/y", "b/x", "b/y", "c/x", "c/y"], rng.between(1, 3)) {
      for verb in Set.of(rng.sample(items, 2)) {
        value = if verb == "read" { "" } else { ["-", "-", "1", "2"][rng.below(4)] }
        text.add("{verb} {cell} {value}\n")
      }
    }
  }

  for _ in 0..rng.below(12) {
    node = nodes[rng.below(6)]
    at = rng.below(span + 100)
    if rng.chance(0.5) {
      text.add("crash {node} at {at}\nrestart {node} at {at + rng.below(200)}\n")
    } else {
      text.add("delay {node} to {nodes[rng.below(6)]} by 900 from {at} until {at + 400}\n")
    }
  }

  if rng.chance(0.3) { text.add("crash north at {span + 300}\n") }
  text
}

test "a scramble acts as if its commits ran one at a time" (seed: u64) {
  _ = audit(scramble(seed), seed)
}

test "so does a generated day" (seed: u64) {
  var text = ""
  generate.day(seed, 12, piece => text.add(piece))
  _ = audit(text, seed)
}

test "the scrambles reach commits and every kind of no" {
  var commits = 0, mismatched = 0, busy = 0, forced = 0
  for seed in 0..60 {
    model = audit(scramble(u64(seed)), u64(seed))
    commits += model.committed.size
    for _, vote in model.told_votes {
      match vote {
        :yes(_) => {}
        :mismatched(_) => mismatched += 1
        :busy(_) => busy += 1
        :forced => forced += 1
      }
    }
  }

  expect commits >= 60 and mismatched >= 20 and busy >= 20 and forced >= 20
}

test "of three counters that race for one board, exactly one gets it" (seed: u64) {
  var text = "server boards queue\ncounter a b c\nset boards/oak free\nlatency 1 to 20\n"
  for name in ["a", "b", "c"] {
    text.add("request {name} from {name} at 0\ncompare boards/oak free\n")
    text.add("write boards/oak {name}\nwrite queue/last {name}\n")
  }

  expect audit(text, seed).committed.size == 1
}

test "a counter and a server may each crash at any moment of a commit" {
  for counter_at in [1, 11, 12, 13] {
    for server_at in 0..150 {
      text = """
        server boards queue
        counter north
        request a from north at 0
        write boards/oak a
        write queue/1 oak
        crash north at {counter_at}
        restart queue at {server_at}
        """

      // The queue's request comes at 5 ms, and its vote is on disk at 7 ms.
      loses_vote = server_at == 6 or server_at == 7
      expect audit(text, 1).committed.has("a") == not loses_vote
    }
  }
}
