// All the nodes, and the messages between them. Nothing here knows the time. The caller chooses
// which message arrives next, which is lost or repeated, which timer fires and who crashes.
import ./counter { AttemptLimit, Counter }
import ./protocol { Attempt, Effect, Message, Node, Outcome, Report, Request, Timer, Vote }
import ./recovery { Recovery }
import ./server { Server }

pub data Packet { from: Node, to: Node, message: Message }
pub data Announcement { from: Node, report: Report }

// What a step leaves for the caller to do. The numbers are keys of `packets` and `announcements`.
pub type Job = carry(packet: Int) | start(Node, Timer) | show(announcement: Int)

// All that the nodes have said.
pub data Traffic {
  packets: Map<Int, Packet> = Map(),
  sent_count: Int = 0,
  announcements: List<Announcement> = [],
}

pub type Cluster {
  pub readonly servers: Map<Text, Server>,
  pub readonly counters: Map<Text, Counter>,
  pub readonly recovery: Recovery,
  pub readonly traffic: Traffic = Traffic {},
}
  // No vote on any disk ever changes.
  claim every method { keeps_votes(old @servers, @servers) }

  // Only a message can change a cell. `deliver` says which.
  claim every method except [deliver] {
    every name, server in @servers {
      identical(server.disk.cells, (old @servers)[name].disk.cells)
    }
  }

  // Every outcome that a server has acted on, or that anyone has been told, is the one that the
  // disks give.
  claim every _, server in @servers {
    every attempt, outcome in server.disk.outcomes { is_outcome(@servers, attempt, outcome) }
  }
  claim every said in @traffic.announcements { is_true_report(@servers, said.report) }

  // The reason is that all that's in the network, or in a node's memory, came from those disks.
  claim every _, packet in @traffic.packets {
    is_true_message(@servers, packet.from, packet.message)
  }
  claim every _, counter in @counters {
    every attempt, open in counter.open { are_on_disk(@servers, attempt, open.votes) }
  }
  claim every attempt, votes in @recovery.tallies { are_on_disk(@servers, attempt, votes) }

pub spec fn vote_on_disk(servers: Map<Text, Server>, name: Text, attempt: Attempt) -> Vote? {
  if servers.get(name) is some(server) { server.disk.votes.get(attempt) } else { none }
}

// An attempt commits exactly when every involved server has durably voted yes.
pub spec fn is_outcome(servers: Map<Text, Server>, attempt: Attempt, outcome: Outcome) -> Bool {
  all_voted = every name in attempt.servers { vote_on_disk(servers, name, attempt) is not none }
  all_yes = every name in attempt.servers { vote_on_disk(servers, name, attempt) is some(:yes(_)) }
  all_voted and (outcome == :committed) == all_yes
}

spec fn keeps_votes(before: Map<Text, Server>, after: Map<Text, Server>) -> Bool {
  every name, server in before {
    every attempt, vote in server.disk.votes { vote_on_disk(after, name, attempt) == vote }
  }
}

spec fn are_on_disk(servers: Map<Text, Server>, attempt: Attempt, votes: Map<Text, Vote>) -> Bool {
  every name, vote in votes { vote_on_disk(servers, name, attempt) == vote }
}

spec fn is_true_report(servers: Map<Text, Server>, report: Report) -> Bool {
  is_outcome(servers, report.attempt, report.outcome)
    and are_on_disk(servers, report.attempt, report.votes)
}

spec fn is_true_message(servers: Map<Text, Server>, from: Node, message: Message) -> Bool {
  match message {
    :vote(attempt, vote) => from is :server(name) and vote_on_disk(servers, name, attempt) == vote
    :decide(attempt, outcome) => is_outcome(servers, attempt, outcome)
    :prepare(_, _) | :force(_) | :stalled(_) => true
  }
}

// `stock` has each server's opening cells.
pub fn Cluster.new(
  stock: Map<Text, Map<Text, Text>>,
  counter_names: Set<Text>,
  attempt_limit: AttemptLimit,
) -> Cluster {
  var servers = Map<Text, Server>(), counters = Map<Text, Counter>()
  for name, cells in stock {
    invariant every _, server in servers { server.disk.outcomes.is_empty() }

    servers[name] = Server.new(cells)
  }

  for name in counter_names { counters[name] = Counter.new(attempt_limit) }
  Cluster { servers, counters, recovery: Recovery.new() }
}

pub fn Cluster.submit(edit self, counter: Text, request: Request) -> List<Job> {
  effects = @counters[counter].submit(request)
  @traffic.post(:counter(counter), effects)
}

// The packet stays in the network until it's discarded, so it can arrive again.
pub fn Cluster.deliver(edit self, packet: Int) -> List<Job> {
  // A cell changes only as an attempt commits, with a durable yes from all of its servers.
  claim every name, server in @servers {
    identical(server.disk.cells, (old @servers)[name].disk.cells)
      or ((old @traffic).packets[packet].message is :decide(attempt, _)
        and is_outcome(@servers, attempt, :committed))
  }

  Packet { from, to, message } = @traffic.packets[packet]
  effects = match to {
    :server(name) => @servers[name].receive(from, message)
    :counter(name) => @counters[name].receive(from, message)
    :recovery => @recovery.receive(from, message)
  }

  // Votes never change, so what was true before this step still is.
  prove keeps_votes(old @servers, @servers)
  prove every _, sent in @traffic.packets { is_true_message(@servers, sent.from, sent.message) }
  prove every effect in effects {
    if effect is :send(_, reply) { is_true_message(@servers, to, reply) }
  }

  @traffic.post(to, effects)
}

pub fn Cluster.discard(edit self, packet: Int) { @traffic.packets.swap_remove(packet) }

pub fn Cluster.wake(edit self, node: Node, timer: Timer) -> List<Job> {
  effects = match node {
    :server(name) => @servers[name].wake(timer)
    :counter(name) => @counters[name].wake(timer)
    :recovery => @recovery.wake(timer)
  }

  // As in `deliver`, what was true still is, and so is all that's new.
  prove keeps_votes(old @servers, @servers)
  prove every _, sent in @traffic.packets { is_true_message(@servers, sent.from, sent.message) }
  prove every effect in effects {
    if effect is :send(_, message) { is_true_message(@servers, node, message) }
  }

  @traffic.post(node, effects)
}

// The node loses all that isn't on a disk.
pub fn Cluster.restart(edit self, node: Node) -> List<Job> {
  var effects = List<Effect>()
  match node {
    :server(name) => effects = @servers[name].restart()
    :counter(name) => @counters[name].restart()
    :recovery => @recovery.restart()
  }

  @traffic.post(node, effects)
}

// Whatever is new in the traffic is one of this node's effects.
spec fn adds_only(before: Traffic, after: Traffic, from: Node, effects: [Effect]) -> Bool {
  packets_are_known = every id, packet in after.packets {
    (before.packets.has(id) and identical(before.packets[id], packet))
      or (packet.from == from
        and any effect in effects { identical(effect, Effect.send(packet.to, packet.message)) })
  }

  packets_are_known and every said in after.announcements {
    (any earlier in before.announcements { identical(earlier, said) })
      or any effect in effects { identical(effect, Effect.report(said.report)) }
  }
}

fn Traffic.post(edit self, from: Node, effects: [Effect]) -> List<Job> {
  claim adds_only(old self, self, from, effects)

  var jobs = List<Job>()
  for effect in effects {
    match effect {
      :send(to, message) => {
        jobs.push(:carry(@sent_count))
        @packets[@sent_count] = Packet { from, to, message }
        @sent_count += 1
      }
      :start(timer) => jobs.push(:start(from, timer))
      :report(report) => {
        jobs.push(:show(@announcements.size))
        @announcements.push(Announcement { from, report })
      }
    }
  }

  jobs
}
