// All the nodes, and the messages between them. Nothing here knows the time. The caller chooses
// which message arrives next, which is lost or repeated, which timer fires and who crashes.
// The terms that its claims use, and their lemmas, are in the parts.
part cluster_terms/outcomes, cluster_terms/origins, cluster_terms/retries

import ./counter { AttemptLimit, Counter }
import ./lines { comes_true }
import ./protocol {
  Attempt, Effect, Message, Node, Outcome, Part, Report, Request, Timer, Value, Vote,
}
import ./recovery { Recovery }
import ./server { Server, Verdict, is_applied, is_corrected, is_true_vote, names_the_failures }
import ./tally

pub data Packet { from: Node, to: Node, message: Message }
pub data Announcement { from: Node, report: Report }

// What a step leaves for the caller to do. The numbers are keys of `packets` and `announcements`.
pub type Job = carry(packet: Int) | start(Node, Timer) | show(announcement: Int)

// All that the nodes have said.
pub data Traffic {
  packets: Map<Int, Packet> = Map(),
  sent_count: Int = 0,
  announcements: List<Announcement> = [],
}

pub type Cluster {
  pub readonly servers: Map<Text, Server>,
  pub readonly counters: Map<Text, Counter>,
  pub readonly recovery: Recovery,
  pub readonly traffic: Traffic = Traffic {},
  request_names: Set<Text> = Set(),
  requests: ProofOnly<Requests> = proof_only(SpecMap<Text, Request>()),
}
  // No vote on any disk ever changes.
  claim every method { keeps_votes(old @servers, @servers) }

  // Nor does a recorded outcome. A vote reaches the disk just as it was cast.
  claim every method {
    every name, server in old @servers { only_moves_on(server, @servers[name]) }
  }

  // Only a message or a correction can change a cell, so no crash does. `deliver` and `correct` say
  // how.
  claim every method except [deliver, deliver_to_server, correct] {
    every name, server in @servers {
      identical(server.disk.cells, (old @servers)[name].disk.cells)
    }
  }

  // Only a message can cast a vote.
  claim every method except [deliver, deliver_to_server] {
    every name, server in @servers {
      every attempt, _ in server.drafts { (old @servers)[name].drafts.has(attempt) }
    }
  }

  // Every outcome that a server has acted on, or that anyone has been told, is the one that the
  // disks give. Only a server that voted yes is told before every vote is in, and only after a no.
  claim every name, server in @servers {
    every attempt, outcome in server.disk.outcomes { may_be_told(@servers, name, attempt, outcome) }
  }
  claim every said in @traffic.announcements { is_true_report(@servers, said.report) }

  // The reason is that all that's in the network, or in a node's memory, came from those disks.
  claim every _, packet in @traffic.packets {
    is_true_message(@servers, packet.from, packet.to, packet.message)
  }
  claim every _, counter in @counters {
    every attempt, open in counter.open { are_on_disk(@servers, attempt, open.votes) }
  }
  claim every attempt, votes in @recovery.tallies { are_on_disk(@servers, attempt, votes) }

  // `requests` has what was submitted, and nothing else.
  claim every name: Text { @requests.has(name) == @request_names.has(name) }
  claim every method except [submit] { identical(@requests, old @requests) }

  // Every attempt, wherever it is, comes from one of those requests, and carries its parts.
  claim every said in @traffic.announcements { is_genuine(@requests, said.report.attempt) }
  claim every name, server in @servers { has_genuine_votes(@requests, name, server) }
  claim every _, packet in @traffic.packets {
    is_genuine_message(@requests, packet.to, packet.message)
  }
  claim every _, counter in @counters { has_genuine_attempts(@requests, counter) }
  claim every attempt, _ in @recovery.tallies { is_genuine(@requests, attempt) }

  // An attempt is made only after each earlier one has aborted for nothing but locks.
  claim every _, counter in @counters {
    every attempt, _ in counter.open { is_in_order(@servers, attempt) }
  }
  claim every _, packet in @traffic.packets { asks_in_order(@servers, packet.message) }
  claim every attempt, _ in @recovery.tallies { is_in_order(@servers, attempt) }
  claim every _, server in @servers { votes_in_order(@servers, server) }

// `stock` has each server's opening cells.
pub fn Cluster.new(
  stock: Map<Text, Map<Text, Text>>,
  counter_names: Set<Text>,
  attempt_limit: AttemptLimit,
) -> Cluster {
  claim every name, cells in stock { identical(result.servers[name].disk.cells, cells) }

  var servers = Map<Text, Server>(), counters = Map<Text, Counter>()
  for name, cells in stock { servers[name] = Server.new(cells) }

  for name in counter_names { counters[name] = Counter.new(attempt_limit) }
  Cluster { servers, counters, recovery: Recovery.new() }
}

pub fn Cluster.submit(edit self, counter: Text, request: Request) -> List<Job> {
  require not @request_names.has(request.name)  // Servers tell requests apart by name.
  claim identical(@requests, (old @requests).with_entry(request.name, request))

  @request_names.add(request.name)
  @requests = proof_only(@requests.with_entry(request.name, request))
  effects = @counters[counter].submit(request)
  prove every effect in effects { is_genuine_effect(@requests, effect) }
  @traffic.post(:counter(counter), effects)
}

// The packet stays in the network until it's discarded, so it can arrive again.
pub fn Cluster.deliver(edit self, packet: Int) -> List<Job> {
  // Cells change only as a server first learns that an attempt has committed, and then by exactly
  // the writes that the request has for that server.
  spec arrival = (old @traffic).packets[packet]
  claim every name, server in @servers {
    before = (old @servers)[name].disk
    if arrival.to == :server(name)
        and arrival.message is :decide(attempt, :committed)
        and part_for(@requests, attempt, name) is some(own)
        and not before.outcomes.has(attempt) {
      server.disk.outcomes.get(attempt) == :committed
        and is_applied(own, before.cells, server.disk.cells)
    } else {
      identical(server.disk.cells, before.cells)
    }
  }

  // A vote that isn't forced is cast on the request's own part, and on the cells and locks as they
  // are.
  claim every name, server in @servers {
    every attempt, draft in server.drafts {
      if not (old @servers)[name].drafts.has(attempt) and draft.vote != :forced {
        part_for(@requests, attempt, name) is some(own)
          and is_true_vote(server.disk.cells, own, draft.vote)
          and names_the_failures((old @servers)[name], own, draft.vote)
      }
    }
  }

  Packet { from, to, message } = @traffic.packets[packet]
  match to {
    :server(name) => @deliver_to_server(name, from, message)
    :counter(name) => @deliver_to_counter(name, from, message)
    :recovery => @deliver_to_recovery(from, message)
  }
}

fn Cluster.deliver_to_server(edit self, name: Text, from: Node, message: Message) -> List<Job> {
  proved require may_arrive(self, from, :server(name), message)

  effects = @servers[name].receive(from, message)

  proof truths_last(old @servers, @servers, @traffic)
  prove every effect in effects {
    if effect is :send(to, reply) { may_arrive(self, :server(name), to, reply) }
  }

  @traffic.post(:server(name), effects)
}

fn Cluster.deliver_to_counter(edit self, name: Text, from: Node, message: Message) -> List<Job> {
  proved require may_arrive(self, from, :counter(name), message)
  claim identical(@servers, old @servers)

  effects = @counters[name].receive(from, message)
  prove if effects.first() is some(:report(report)) { is_true_report(@servers, report) }
  prove every effect in effects { is_genuine_effect(@requests, effect) }

  prove every attempt, open in @counters[name].open { are_on_disk(@servers, attempt, open.votes) }
  prove every effect in effects {
    if effect is :send(to, reply) { is_true_message(@servers, :counter(name), to, reply) }
  } by {
    a_held_no_is_on_disk(@servers)
  }

  // A new attempt follows the abort that it has just reported.
  prove if effects.first() is some(:report(report)) and @counters[name].would_retry(report) {
    may_be_retried(@servers, report.attempt)
  }

  prove every attempt, _ in @counters[name].open { is_in_order(@servers, attempt) } by {
    retries_are_in_order(@servers)
  }

  @traffic.post(:counter(name), effects)
}

fn Cluster.deliver_to_recovery(edit self, from: Node, message: Message) -> List<Job> {
  proved require may_arrive(self, from, :recovery, message)
  claim identical(@servers, old @servers)

  effects = @recovery.receive(from, message)
  prove every attempt, votes in @recovery.tallies { are_on_disk(@servers, attempt, votes) }
  prove every attempt, _ in @recovery.tallies { is_in_order(@servers, attempt) }
  prove every effect in effects { is_genuine_effect(@requests, effect) }
  prove every effect in effects {
    if effect is :send(to, reply) { is_true_message(@servers, :recovery, to, reply) }
  } by {
    a_held_no_is_on_disk(@servers)
  }

  @traffic.post(:recovery, effects)
}

pub fn Cluster.discard(edit self, packet: Int) { @traffic.packets.swap_remove(packet) }

pub fn Cluster.wake(edit self, node: Node, timer: Timer) -> List<Job> {
  effects = match node {
    :server(name) => @servers[name].wake(timer)
    :counter(name) => @counters[name].wake(timer)
    :recovery => @recovery.wake(timer)
  }

  proof truths_last(old @servers, @servers, @traffic)

  prove every effect in effects {
    if effect is :send(to, message) { is_true_message(@servers, node, to, message) }
  }

  prove every effect in effects { is_genuine_effect(@requests, effect) }
  prove every effect in effects {
    if effect is :send(_, message) { asks_in_order(@servers, message) }
  }

  @traffic.post(node, effects)
}

// A correction is keyed in at the server itself, so it needs no counter and no message.
pub fn Cluster.correct(edit self, name: Text, key: Text, value: Value) -> Verdict {
  claim is_corrected((old @servers)[name], @servers[name], key, value, result)
  claim every other, server in @servers {
    if other != name { identical(server, (old @servers)[other]) }
  }

  claim identical(self, Cluster { ..old self, servers: @servers })

  verdict = @servers[name].correct(key, value)

  proof truths_last(old @servers, @servers, @traffic)

  verdict
}

// The node loses all that isn't on a disk.
pub fn Cluster.restart(edit self, node: Node) -> List<Job> {
  claim match node {
    :server(name) => @servers[name].drafts.is_empty()
    :counter(name) => @counters[name].open.is_empty()
    :recovery => @recovery.tallies.is_empty()
  }

  var effects = List<Effect>()
  match node {
    :server(name) => effects = @servers[name].restart()
    :counter(name) => @counters[name].restart()
    :recovery => @recovery.restart()
  }

  proof truths_last(old @servers, @servers, @traffic)

  prove every effect in effects { effect is :start(_) }
  @traffic.post(node, effects)
}

// Whatever is new in the traffic is one of this node's effects.
spec fn adds_only(before: Traffic, after: Traffic, from: Node, effects: [Effect]) -> Bool {
  packets_are_known = every id, packet in after.packets {
    (before.packets.has(id) and identical(before.packets[id], packet))
      or (packet.from == from
        and any effect in effects { identical(effect, Effect.send(packet.to, packet.message)) })
  }

  packets_are_known and every said in after.announcements {
    (any earlier in before.announcements { identical(earlier, said) })
      or any effect in effects { identical(effect, Effect.report(said.report)) }
  }
}

spec fn is_job_for(traffic: Traffic, from: Node, effect: Effect, job: Job) -> Bool {
  match effect {
    :send(to, message) => job is :carry(id)
      and id < traffic.sent_count
      and traffic.packets.get(id) is some(packet)
      and identical(packet, Packet { from, to, message })
    :start(timer) => job == :start(from, timer)
    :report(report) => job is :show(index)
      and traffic.announcements.get(index) is some(said)
      and identical(said, Announcement { from, report })
  }
}

fn Traffic.post(edit self, from: Node, effects: [Effect]) -> List<Job> {
  claim adds_only(old self, self, from, effects)

  // No effect is left out.
  claim result.size == effects.size
    and every at, job in result { is_job_for(self, from, effects[at], job) }

  var jobs = List<Job>()
  for done, effect in effects {
    invariant jobs.size == done

    match effect {
      :send(to, message) => {
        jobs.push(:carry(@sent_count))
        @packets[@sent_count] = Packet { from, to, message }
        @sent_count += 1
      }
      :start(timer) => jobs.push(:start(from, timer))
      :report(report) => {
        jobs.push(:show(@announcements.size))
        @announcements.push(Announcement { from, report })
      }
    }
  }

  jobs
}
