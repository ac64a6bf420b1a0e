// Plays a scenario on a simulated clock and network. One scenario and one seed give one history.
import random
import ./cluster { Announcement, Cluster, Job, Packet }
import ./link { Link }
import ./protocol { Node, Request, Timer, Value }
import ./scenario { Action, Correction, Network, Scenario }

const disk_ms = 2

// Both are counted in resend timeouts.
const outcome_patience = 4
const run_patience = 2000

pub type Happening =
  | submitted(counter: Text, Request)
  | turned_away(counter: Text, Request)  // The counter is down.
  | keyed_in(CorrectionRecord)
  | crashed(Node)
  | restarted(Node)
  | announced(Announcement)
  | delivered(Packet)
  | lost(Packet)
  | undelivered(Packet)  // The receiver is down.

// What became of a correction when it was due.
pub data CorrectionRecord { at: Int, correction: Correction, result: CorrectionResult }
pub type CorrectionResult = made(was: Value) | cell_locked | server_down

pub data Ending {
  cluster: Cluster,
  corrections: List<CorrectionRecord>,  // In the timeline's order.
  // The time limit, if it came while there was still something to do.
  stopped_at: Int?,
}

// Tells `observe` of each happening and its time, in order.
pub fn run<E>(scenario: Scenario, seed: u64, observe: fn(Int, Happening) fails E) -> Ending {
  var world = World {
    cluster: Cluster.new(scenario.stock, scenario.counters, scenario.attempt_limit),
    network: scenario.network,
    faulty_links: Map.of_pairs(scenario.network.faults.map((ends, faults) => (ends, Link(faults)))),
    rng: random.new(seed),
  }

  for event in scenario.events { world.schedule(event.at, :scripted(event.action)) }

  limit = scenario.stop_at else default_limit(scenario)
  while world.agenda.pop(is_earlier) is some(entry) {
    if entry.at > limit { return world.end(limit) }
    world.now = entry.at
    world.perform(entry.step)
    for happening in world.happenings { observe(entry.at, happening) }
    world.happenings.clear()
  }

  world.end(none)
}

// This is longer than any exchange that meets no fault.
fn resend_ms(network: Network) -> Int { 4 * network.latency.most + 5 * disk_ms }

// A node that never comes back is asked forever, so a run ends long after its last scripted fault.
fn default_limit(scenario: Scenario) -> Int {
  var quiet_from = scenario.events.map(event => Int(event.at)).max() else 0
  for _, faults in scenario.network.faults {
    delays = faults.sum(fault => if fault.harm is :delay(extra) { Int(extra) } else { 0 })
    for fault in faults { quiet_from = max(quiet_from, fault.until + delays) }
  }

  quiet_from + run_patience * resend_ms(scenario.network)
}

type Step =
  | scripted(Action)
  | arrive(packet: Int, is_last_copy: Bool)
  | fire(Node, life: Int, Timer)

data Entry { at: Int, order: Int, step: Step }

fn is_earlier(a: Entry, b: Entry) -> Bool { (a.at, a.order) < (b.at, b.order) }

type World {
  cluster: Cluster,
  network: Network,
  faulty_links: Map<(Node, Node), Link>,
  rng: random.Rng,
  now: Int = 0,
  agenda: Heap<Entry> = Heap(),
  scheduled_count: Int = 0,
  down: Set<Node> = Set(),
  crash_counts: Map<Node, Int> = Map(),  // A timer dies with the life that it was set in.
  happenings: List<Happening> = [],
  corrections: List<CorrectionRecord> = [],
}

fn World.end(take self, stopped_at: Int?) -> Ending {
  Ending { cluster: @cluster, corrections: @corrections, stopped_at }
}

fn World.schedule(edit self, at: Int, take step: Step) {
  @agenda.push(Entry { at, order: @scheduled_count, step }, is_earlier)
  @scheduled_count += 1
}

fn World.life(self, node: Node) -> Int { @crash_counts.get(node) else 0 }

fn World.perform(edit self, step: Step) {
  match step {
    :scripted(:submit(counter, request)) => @submit(counter, request)
    :scripted(:correct(correction)) => @key_in(correction)
    :scripted(:crash(node)) => @crash(node)
    :scripted(:restart(node)) => @restart(node)
    :arrive(packet, is_last_copy) => @arrive(packet, is_last_copy)
    :fire(node, life, timer) => if life == @life(node) { @begin(@cluster.wake(node, timer)) }
  }
}

fn World.submit(edit self, counter: Text, request: Request) {
  if @down.has(:counter(counter)) {
    @happenings.push(:turned_away(counter, request))
  } else {
    @happenings.push(:submitted(counter, request))
    @begin(@cluster.submit(counter, request))
  }
}

fn World.key_in(edit self, correction: Correction) {
  record = CorrectionRecord { at: @now, correction, result: @correct(correction) }
  @happenings.push(:keyed_in(record))
  @corrections.push(record)
}

fn World.correct(edit self, correction: Correction) -> CorrectionResult {
  if @down.has(:server(correction.server)) { return :server_down }
  match take @cluster.correct(correction.server, correction.key, correction.value) {
    :made(was) => :made(was)
    :locked => :cell_locked
  }
}

fn World.crash(edit self, node: Node) {
  if not @down.add(node) { return }
  @crash_counts.increment(node)
  _ = @cluster.restart(node)  // Its memory goes now, but its timers wait for the real restart.
  @happenings.push(:crashed(node))
}

fn World.restart(edit self, node: Node) {
  @crash(node)
  @down.swap_remove(node)
  @happenings.push(:restarted(node))
  @begin(@cluster.restart(node))
}

fn World.arrive(edit self, id: Int, is_last_copy: Bool) {
  packet = copy @cluster.traffic.packets[id]
  if @down.has(packet.to) {
    @happenings.push(:undelivered(packet))
  } else {
    @happenings.push(:delivered(packet))
    @begin(@cluster.deliver(id))
  }

  if is_last_copy { @cluster.discard(id) }
}

fn World.begin(edit self, jobs: List<Job>) {
  for job in jobs {
    match job {
      :carry(packet) => @carry(packet)
      :start(node, timer) => @schedule(@now + @duration(timer), :fire(node, @life(node), timer))
      :show(index) => @happenings.push(:announced(@cluster.traffic.announcements[index]))
    }
  }
}

fn World.duration(edit self, timer: Timer) -> Int {
  resend = resend_ms(@network)
  match timer.wait {
    :disk => disk_ms
    :votes => resend
    :outcome => outcome_patience * resend
    // It's random and it grows, so that two counters don't keep colliding.
    :backoff => @rng.between(1, timer.attempt.number * resend)
  }
}

fn World.carry(edit self, id: Int) {
  packet = @cluster.traffic.packets[id]
  if @link_delay(packet) is some(delay) and @rng.below(100) >= @network.loss {
    var arrival = @now + delay + @latency()
    if @rng.below(100) < @network.duplication {
      @schedule(arrival, :arrive(id, false))
      arrival += @latency()
    }

    @schedule(arrival, :arrive(id, true))
  } else {
    @happenings.push(:lost(packet))
    @cluster.discard(id)
  }
}

fn World.latency(edit self) -> Int { @rng.between(@network.latency.least, @network.latency.most) }

// Returns none if the packet's link drops it.
fn World.link_delay(self, packet: Packet) -> Int? {
  faulty = @faulty_links.get((packet.from, packet.to)) else return 0
  faulty.delay_at(@now)
}
