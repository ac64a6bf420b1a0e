// All the nodes, and the messages between them. Nothing here knows the time. The caller chooses
// which message arrives next, which is lost or repeated, which timer fires and who crashes.
import ./counter { AttemptLimit, Counter }
import ./protocol { Attempt, Effect, Message, Node, Outcome, Report, Request, Timer, Vote }
import ./recovery { Recovery }
import ./server { Server }

pub data Packet { from: Node, to: Node, message: Message }
pub data Announcement { from: Node, report: Report }

// What a step leaves for the caller to do. The numbers are keys of `packets` and `announcements`.
pub type Job = carry(packet: Int) | start(Node, Timer) | show(announcement: Int)

// All that the nodes have said.
pub data Traffic {
  packets: Map<Int, Packet> = Map(),
  sent_count: Int = 0,
  announcements: List<Announcement> = [],
}

pub type Cluster {
  pub readonly servers: Map<Text, Server>,
  pub readonly counters: Map<Text, Counter>,
  pub readonly recovery: Recovery,
  pub readonly traffic: Traffic = Traffic {},
}

// `stock` has each server's opening cells.
pub fn Cluster.new(
  stock: Map<Text, Map<Text, Text>>,
  counter_names: Set<Text>,
  attempt_limit: AttemptLimit,
) -> Cluster {
  var servers = Map<Text, Server>(), counters = Map<Text, Counter>()
  for name, cells in stock { servers[name] = Server.new(cells) }
  for name in counter_names { counters[name] = Counter.new(attempt_limit) }
  Cluster { servers, counters, recovery: Recovery.new() }
}

pub fn Cluster.submit(edit self, counter: Text, request: Request) -> List<Job> {
  effects = @counters[counter].submit(request)
  @traffic.post(:counter(counter), effects)
}

// The packet stays in the network until it's discarded, so it can arrive again.
pub fn Cluster.deliver(edit self, packet: Int) -> List<Job> {
  Packet { from, to, message } = @traffic.packets[packet]
  effects = match to {
    :server(name) => @servers[name].receive(from, message)
    :counter(name) => @counters[name].receive(from, message)
    :recovery => @recovery.receive(from, message)
  }

  @traffic.post(to, effects)
}

pub fn Cluster.discard(edit self, packet: Int) { @traffic.packets.swap_remove(packet) }

pub fn Cluster.wake(edit self, node: Node, timer: Timer) -> List<Job> {
  effects = match node {
    :server(name) => @servers[name].wake(timer)
    :counter(name) => @counters[name].wake(timer)
    :recovery => @recovery.wake(timer)
  }

  @traffic.post(node, effects)
}

// The node loses all that isn't on a disk.
pub fn Cluster.restart(edit self, node: Node) -> List<Job> {
  var effects = List<Effect>()
  match node {
    :server(name) => effects = @servers[name].restart()
    :counter(name) => @counters[name].restart()
    :recovery => @recovery.restart()
  }

  @traffic.post(node, effects)
}

fn Traffic.post(edit self, from: Node, effects: [Effect]) -> List<Job> {
  var jobs = List<Job>()
  for effect in effects {
    match effect {
      :send(to, message) => {
        jobs.push(:carry(@sent_count))
        @packets[@sent_count] = Packet { from, to, message }
        @sent_count += 1
      }
      :start(timer) => jobs.push(:start(from, timer))
      :report(report) => {
        jobs.push(:show(@announcements.size))
        @announcements.push(Announcement { from, report })
      }
    }
  }

  jobs
}
