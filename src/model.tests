// Checks whole runs against the spec's words. The model is one plain table of cells, which takes
// the committed requests and the corrections one at a time, and it calls none of the nodes' rules.
// Beside it, a model of each server says what every vote has to be, down to the values in it.
import random
import ./cluster { Cluster, Packet }
import ./generate
import ./line_model
import ./lines { Receipt }
import ./protocol { Attempt, Check, Findings, KeyedReceipt, Node, Report, Request, Vote }
import ./scenario { Correction, Event, Scenario }
import ./scenario_makers { Mix, rush, scramble, scramble_servers }
import ./server_model { ServerModel }
import ./simulation { CorrectionRecord, Ending, Happening }
import ./summary
import ./timeline { attempt_name, receipt_text, vote_text }

// A request that a live counter is working on.
data Task { counter: Text, attempt: Attempt }

type Model {
  attempt_limit: Int,
  tasks: Map<Text, Task> = Map(),
  cells: Map<(Text, Text), Text> = Map(),
  servers: Map<Text, ServerModel> = Map(),
  down_servers: Set<Text> = Set(),
  requests: Map<Text, Request> = Map(),
  corrections: List<CorrectionRecord> = [],
  reports: Map<Attempt, Report> = Map(),
  committed: Set<Text> = Set(),
  told_votes: Map<(Text, Attempt), Vote> = Map(),
  heard_votes: Map<(Node, Attempt), Map<Text, Vote>> = Map(),  // By a counter or recovery, ever.
  busy_times: List<Int> = [],                                  // When something happened.
}

fn Model.new(plan: Scenario) -> Model {
  var model = Model { attempt_limit: plan.attempt_limit }
  for server, cells in plan.stock {
    model.servers[server] = ServerModel { cells }
    for key, value in cells { model.cells[(server, key)] = value }
  }

  model
}

fn Model.observe(edit self, now: Int, happening: Happening) {
  @busy_times.push(now)
  match happening {
    :submitted(counter, request) => {
      @requests[request.name] = request
      attempt = Attempt { request: request.name, number: 1, servers: request.parts.keys() }
      @tasks[request.name] = Task { counter, attempt }
    }
    :announced(said) => {
      @hear(now, said.report)
      if said.from is :counter(counter) { @end_attempt(counter, said.report) }
    }
    :crashed(:counter(name)) => @tasks.retain((_, task) => task.counter != name)
    :crashed(:server(name)) => {
      @servers[name].crash(now)
      @down_servers.add(name)
    }
    :restarted(:server(name)) => { @down_servers.swap_remove(name) }
    :keyed_in(record) => @correct(now, record)
    :delivered(packet) => {
      @check_packet(now, packet)
      if packet.to is :server(name) { @servers[name].receive(now, packet.message) }
      if packet.from is :server(name) and packet.message is :vote(attempt, vote) {
        @heard_votes.get_or_insert((packet.to, attempt), Map())[name] = vote
      }
    }
    :lost(packet) | :undelivered(packet) => @check_packet(now, packet)
    :crashed(:recovery) | :restarted(_) | :turned_away(_, _) => {}
  }
}

fn Model.end_attempt(edit self, counter: Text, report: Report) {
  name = report.attempt.request
  expect @tasks[name] == Task { counter, attempt: report.attempt }
  if @is_final(report.attempt, report.votes.values()) {
    @tasks.swap_remove(name)
  } else {
    @tasks[name].attempt.number += 1
  }
}

fn Model.is_final(self, attempt: Attempt, votes: [Vote]) -> Bool {
  votes.all(vote => vote is :yes(_))
    or attempt.number == @attempt_limit
    or votes.any(vote => vote is :mismatched(_) | :forced)
}

fn Model.check_packet(edit self, now: Int, packet: Packet) {
  if packet.to is :server(name) and packet.message is :prepare(attempt, part) {
    expect part == @requests[attempt.request].parts[name]
    expect 1 <= attempt.number <= @attempt_limit
  }

  if packet.from is :server(name) and packet.message is :vote(attempt, vote) {
    @servers[name].check_vote(now, attempt, vote)
    expect @told_votes.get_or_insert((name, attempt), vote) == vote
  }

  // Ahead of the report, only a yes is told anything, and only by a node that has heard a no.
  if packet.to is :server(name) and packet.message is :decide(attempt, outcome) {
    if not @reports.has(attempt) {
      heard = @heard_votes[(packet.from, attempt)]
      expect outcome == :aborted and heard[name] is :yes(_)
      expect heard.any((_, vote) => vote is not :yes(_))
    }
  }
}

fn Model.write(edit self, server: Text, key: Text, value: Text?) {
  if value is some(text) { @cells[(server, key)] = text } else { @cells.swap_remove((server, key)) }
}

// A correction that's made comes after every commit that has been reported, and before the rest.
fn Model.correct(edit self, now: Int, record: CorrectionRecord) {
  Correction { server, key, value } = record.correction
  @corrections.push(record)
  expect record.at == now
  expect (record.result == :server_down) == @down_servers.has(server)
  if record.result == :cell_locked { expect @servers[server].correct(key, value) == :locked }
  if record.result is :made(was) {
    expect @servers[server].correct(key, value) == :made(was)
    expect was == @cells.get((server, key))
    @write(server, key, value)
  }
}

// Each correction that was due was keyed in once, on time and in the file's order.
fn Model.compare_with_corrections(self, plan: Scenario, end: Int) {
  due = plan.events.filter(event => event.action is :correct(_) and event.at <= end)
  expect due.sorted_by(event => event.at)
    == @corrections.map(it => Event { at: it.at, action: :correct(it.correction) })
}

// No commit releases a lock before its first report, so the reports give an order for the commits.
fn Model.hear(edit self, now: Int, report: Report) {
  if @reports.put(report.attempt, report) is some(earlier) {
    expect report == earlier
    return
  }

  request = copy @requests[report.attempt.request]
  expect Set.of(report.votes.keys()) == Set.of(request.parts.keys())
  expect (report.outcome == :committed) == report.votes.all((_, vote) => vote is :yes(_))
  if report.outcome == :committed { @commit(request, report) }
  for server, vote in report.votes { @servers[server].check_vote(now, report.attempt, vote) }
}

fn Model.commit(edit self, request: Request, report: Report) {
  expect @committed.add(request.name)
  for server, part in request.parts {
    for key, expected in part.compares {
      expect line_model.passes(expected, @cells.get((server, key)))
    }

    :yes(Findings { readings, receipts }) =
      report.votes[server] else panic("a commit has only yes votes")
    expect readings.map(reading => reading.key) == part.reads.keys()
    for reading in readings { expect reading.value == @cells.get((server, reading.key)) }

    var expected_receipts = List<KeyedReceipt>()
    for key, write in part.writes {
      cell: Text? = @cells.get((server, key))
      @write(server, key, line_model.written(write, cell))
      if write is :change(change) and line_model.changed(change, cell) is some(changed) {
        expected_receipts.push(KeyedReceipt { key, receipt: changed.receipt })
      }
    }

    expect receipts == expected_receipts
  }
}

// A server may be behind the reports, but only by the commits that it still holds locks for.
fn Model.compare_with_disks(self, now: Int, cluster: Cluster) {
  var cells = Map<(Text, Text), Text>()
  for name, server in cluster.servers {
    @servers[name].check_disk(now, server.disk)
    for key, value in server.disk.cells { cells[(name, key)] = value }
    for attempt, vote in server.disk.votes {
      if server.disk.outcomes.get(attempt) is some(outcome) {
        if @reports.get(attempt) is some(report) {
          expect report.outcome == outcome
        } else {
          expect outcome == :aborted and vote is :yes(_)
          expect refusers_of(cluster, attempt).size > 0
        }
      }

      report = @reports.get(attempt) else continue
      expect report.votes[name] == vote
      if report.outcome == :aborted or server.disk.outcomes.has(attempt) { continue }
      for key, write in @requests[attempt.request].parts[name].writes {
        value = line_model.written(write, cells.get((name, key)))
        if value is some(text) { cells[(name, key)] = text } else { cells.swap_remove((name, key)) }
      }
    }
  }

  expect cells == @cells
  for (name, attempt), vote in @told_votes {
    expect cluster.servers[name].disk.votes[attempt] == vote
  }
}

type FateKind = committed | aborted | undecided | not_done
data DiskVote { server: Text, vote: Vote? }

// The votes are on the request's last attempt, in its order of servers. An abort has no yeses here.
data Fate { kind: FateKind, votes: List<DiskVote> = [] }

fn Model.fate(self, request: Text, cluster: Cluster) -> Fate {
  var traces = List<Attempt>()
  for _, task in @tasks { traces.push(task.attempt) }
  for _, server in @servers { traces.extend(server.ballots.keys()) }
  for _, packet in cluster.traffic.packets {
    if packet.message is :prepare(attempt, _) { traces.push(attempt) }
  }

  attempts = traces.filter(attempt => attempt.request == request)
  latest = attempts.max_by(it => it.number) else return Fate { kind: :not_done }
  votes = latest.servers.map(server => {
    DiskVote { server, vote: cluster.servers[server].disk.votes.get(latest) }
  })

  cast = votes.filter_map(it => it.vote)
  is_ended = cast.any(vote => vote is :mismatched(_) | :forced)
  is_open = cast.size < votes.size or (@tasks.has(request) and not @is_final(latest, cast))
  if is_open and not is_ended { return Fate { kind: :undecided, votes } }
  refusals = votes.filter(it => it.vote is not some(:yes(_)))
  if refusals.is_empty() { return Fate { kind: :committed, votes } }
  Fate { kind: :aborted, votes: refusals }
}

// The words after a request's name in the summary.
fn Fate.words(self) -> Text {
  var votes = List<Text>(), changes = List<Text>()
  for DiskVote { server, vote } in @votes {
    votes.push("{server}: {vote.map(it => vote_text(it)) else "no vote yet"}")
    if vote is some(:yes(findings)) and findings.receipts.size > 0 {
      changes.push("{server}: {findings.receipts.map(receipt_text).join(", ")}")
    }
  }

  match @kind {
    :committed => if changes.is_empty() { "committed" } else { "committed {changes.join("; ")}" }
    :aborted => "aborted {votes.join("; ")}"
    :undecided => "undecided {votes.join("; ")}"
    :not_done => "not done it reached no server's disk"
  }
}

// A row for each refused correction, unless a later one of that cell was made.
fn Model.corrections_not_made(self) -> List<Text> {
  var rows = List<Text>()
  for record in @corrections {
    Correction { server, key, value } = record.correction
    if record.result is :made(_) {
      rows.retain(row => not row.starts_with("{server}/{key} to "))
    } else {
      was_down = record.result == :server_down
      reason = if was_down { "the server was down" } else { "the cell was locked" }
      rows.push("{server}/{key} to {value else "-"} at {record.at} ms: {reason}")
    }
  }

  rows
}

// Each request's fate, in the scenario's order.
fn Model.fates(self, plan: Scenario, cluster: Cluster) -> Map<Text, Fate> {
  var by_request = Map<Text, Fate>()
  for event in plan.events {
    :submit(_, request) = event.action else continue
    by_request[request.name] = @fate(request.name, cluster)
  }

  by_request
}

// Every word of the summary, without its padding or its blank lines.
fn Model.summary_lines(self, by_request: Map<Text, Fate>, ending: Ending) -> List<Text> {
  var waiting = List<Text>(), cells = List<Text>()
  for name, server in @servers {
    for attempt, _ in ending.cluster.servers[name].disk.undecided {
      waiting.push("{name} {attempt_name(attempt)}")
    }

    for key in server.cells.keys().sorted() { cells.push("{name}/{key} {server.cells[key]}") }
  }

  var expected = List<Text>()
  if ending.stopped_at is some(limit) { expected.push("Stopped at {limit} ms.") }
  expected.extend(titled("Requests", by_request.map((name, fate) => "{name} {fate.words()}")))
  expected.extend(titled("Servers still waiting for an outcome", waiting))
  expected.extend(titled("Corrections not made", @corrections_not_made()))
  expected.extend(titled("Cells", cells))
  expected
}

// The spec's rule for a commit, which doesn't depend on anyone having said so.
fn Model.has_every_yes(self, request: Text, cluster: Cluster) -> Bool {
  servers = @requests.get(request)?.parts.keys() else return false
  for number in 1..=@attempt_limit {
    attempt = Attempt { request, number, servers }
    are_yes = servers.map(name => cluster.servers[name].disk.votes.get(attempt) is some(:yes(_)))
    if not are_yes.has(false) { return true }
  }

  false
}

// The involved servers that have a no on disk.
fn refusers_of(cluster: Cluster, attempt: Attempt) -> List<Text> {
  attempt.servers.filter(name => {
    cluster.servers[name].disk.votes.get(attempt) is some(vote) and vote is not :yes(_)
  })
}

fn titled(title: Text, rows: List<Text>) -> List<Text> {
  if rows.is_empty() { rows } else { [title] + rows }
}

// A run that has ended, and has passed its checks.
data Run {
  model: Model,
  fates: Map<Text, Fate>,
  refusers: Map<Attempt, List<Text>>,  // Who has a no on disk, for each attempt with a vote there.
  is_settled: Bool,
  was_stopped: Bool,
}

// Plays any scenario, and checks the rules that hold however it ends.
fn audit_run(text: Str, seed: u64) -> Run {
  plan = scenario.parse(text)
  var model = Model.new(plan)
  ending = simulation.run(plan, seed, (now, happening) => model.observe(now, happening))
  cluster = ending.cluster
  end = ending.stopped_at else Int.max_value()
  model.compare_with_disks(end, cluster)
  model.compare_with_corrections(plan, end)

  fates = model.fates(plan, cluster)
  for name, fate in fates {
    expect (fate.kind == :committed) == model.has_every_yes(name, cluster)
    expect fate.kind == :committed or not model.committed.has(name)
  }

  is_settled = cluster.servers.all((_, server) => server.disk.undecided.is_empty())
    and fates.all((_, fate) => fate.kind != :undecided)
  printed = summary.summarize(plan, ending)
  rows = printed.text.lines().map(line => line.words().list().join(" "))
  expect rows.filter(row => not row.is_empty()) == model.summary_lines(fates, ending)
  expect printed.is_settled == is_settled

  attempts = cluster.servers.values().flat_map(server => server.disk.votes.keys())
  refusers = Map.of(attempts, attempt => (attempt, refusers_of(cluster, attempt)))
  Run { model, fates, refusers, is_settled, was_stopped: ending.stopped_at is not none }
}

// Plays a scenario whose faults all pass, so that it has to settle too, and report every attempt
// that got a vote.
fn audit_settled_run(text: Str, seed: u64) -> Run {
  run = audit_run(text, seed)
  expect run.is_settled and not run.was_stopped
  for _, server in run.model.servers {
    for attempt, _ in server.ballots { expect run.model.reports.has(attempt) }
  }

  run
}

// The fates are the same, except that a vote which an abort was missing may have come in since.
fn is_borne_out(early: Fate, late: Fate) -> Bool {
  was_missing = early.votes.filter(it => it.vote is none).map(it => it.server)
  if was_missing.is_empty() { return early == late }
  before = early.votes.filter(it => not was_missing.has(it.server))
  after = late.votes.filter(it => not was_missing.has(it.server))
  early.kind == :aborted and late.kind == :aborted and before == after
}

// Stops a run early. A fate that it prints as final has to be the one that the whole run gives.
fn audit_stopped_run(text: Str, seed: u64, whole: Run, stop_at: Int) -> Run {
  stopped = audit_run("{text}\nstop at {stop_at}", seed)
  for name, _ in stopped.model.requests {
    fate = stopped.fates[name]
    expect fate.kind == :undecided or is_borne_out(fate, whole.fates[name])
  }

  has_had_everything = stopped.model.requests.size == whole.model.requests.size
    and stopped.model.corrections.size == whole.model.corrections.size
  if stopped.is_settled and has_had_everything {
    for name, server in stopped.model.servers {
      expect server.cells == whole.model.servers[name].cells
    }
  }

  stopped
}

test "a scramble acts as if its commits ran one at a time" (seed: u64) {
  _ = audit_settled_run(scramble(seed, each(Mix.all)), seed)
}

test "a generated day acts as if its commits ran one at a time" (seed: u64) {
  var text = ""
  generate.day(seed, 12, piece => text.add(piece))
  _ = audit_settled_run(text, seed)
}

test "the scrambles reach commits and every kind of no" {
  var commits = 0, mismatched = 0, busy = 0, forced = 0
  for seed in 0..60 {
    run = audit_settled_run(scramble(u64(seed)), u64(seed))
    commits += run.model.committed.size
    for _, vote in run.model.told_votes {
      match vote {
        :yes(_) => {}
        :mismatched(_) => mismatched += 1
        :busy(_) => busy += 1
        :forced => forced += 1
      }
    }
  }

  expect commits >= 60 and mismatched >= 20 and busy >= 20 and forced >= 20
}

test "the scrambles with changes reach each one's commit and its failure" {
  var receipts = List<Receipt>(), failures = List<Check>()
  for seed in 0..100 {
    run = audit_settled_run(scramble(u64(seed), :with_changes), u64(seed))
    for shown in run.fates.values().flat_map(fate => fate.votes) {
      match shown.vote {
        some(:yes(findings)) => receipts.extend(findings.receipts.map(it => it.receipt))
        some(:mismatched(failed)) => failures.extend(failed.map(it => it.check))
        else => {}
      }
    }
  }

  expect receipts.count(it => it is :becomes(_)) >= 10
  expect receipts.count(it => it is :gains(_, _)) >= 10
  expect receipts.count(it => it is :gives(_)) >= 10
  expect failures.count(it => it is :change(:subtract(_))) >= 10
  expect failures.count(it => it is :change(:remove(_))) >= 10
  expect failures.count(it => it is :compare(:at_least(_))) >= 10
  expect failures.count(it => it is :compare(:at_most(_))) >= 10
  expect failures.any(it => it is :change(:add(_)))
}

test "the scrambles with corrections reach each thing that can become of one" {
  var made = 0, locked = 0, missed = 0, listed = 0
  for seed in 0..100 {
    run = audit_settled_run(scramble(u64(seed), :with_corrections), u64(seed))
    listed += run.model.corrections_not_made().size
    for record in run.model.corrections {
      match record.result {
        :made(_) => made += 1
        :cell_locked => locked += 1
        :server_down => missed += 1
      }
    }
  }

  expect made >= 100 and locked >= 100 and missed >= 10

  // Many of the refused ones are in the summary, and a later correction makes many others good.
  expect 50 <= listed <= locked + missed - 50
}

test "of three counters that race for one board, exactly one gets it" (seed: u64) {
  var text = "server boards queue\ncounter a b c\nset boards/oak free\nlatency 1 to 20\n"
  for name in ["a", "b", "c"] {
    text.add("request {name} from {name} at 0\ncompare boards/oak free\n")
    text.add("write boards/oak {name}\nwrite queue/last {name}\n")
  }

  expect audit_settled_run(text, seed).model.committed.size == 1
}

test "a counter and a server may each crash at any moment of a commit" {
  for counter_at in [1, 11, 12, 13] {
    for server_at in 0..150 {
      text = """
        server boards queue
        counter north
        request a from north at 0
        write boards/oak a
        write queue/1 oak
        crash north at {counter_at}
        restart queue at {server_at}
        """

      // The queue's request comes at 5 ms, and its vote is on disk at 7 ms.
      loses_vote = server_at == 6 or server_at == 7
      expect audit_settled_run(text, 1).model.committed.has("a") == not loses_vote
    }
  }
}

type FewAttempts = Int where 1 <= it <= 3

test "a scramble with few attempts may stop at any moment" (seed: u64, attempts: FewAttempts) {
  text = scramble(seed, each(Mix.all)) + "attempts {attempts}"
  whole = audit_settled_run(text, seed)
  var rng = random.new(seed)
  for at in rng.sample(whole.model.busy_times, min(3, whole.model.busy_times.size)) {
    _ = audit_stopped_run(text, seed, whole, at + rng.below(3))
  }
}

// The node dies for good at one of the scramble's busy moments.
fn audit_run_with_death(node: Str, seed: u64, mix: Mix = :fixed) -> Run {
  var rng = random.new(seed), text = "attempts {rng.between(1, 3)}\n"
  for line in scramble(seed, mix).lines() {
    if not line.starts_with("restart {node} ") { text.add("{line}\n") }
  }

  at = rng.choice(audit_settled_run(scramble(seed, mix), seed).model.busy_times)
    else panic("a request is always due")
  audit_run("{text}crash {node} at {at}\nstop at 10000", seed)
}

test "a server that stays down holds up only the requests that involve it" (seed: u64) {
  run = audit_run_with_death("b", seed, each(Mix.all))
  for name, fate in run.fates {
    if fate.kind == :undecided { expect run.model.requests[name].parts.has("b") }
  }

  for _, server in run.model.servers {
    for attempt, ballot in server.ballots {
      expect ballot.outcome is not none or attempt.servers.has("b")
    }
  }
}

// Checks that a no from a live server has freed each yes on the other live ones. Returns how many
// of those had to be freed without the dead server's vote.
fn expect_yeses_freed(run: Run, dead: Str) -> Int {
  var freed = 0
  for attempt, refusing in run.refusers {
    if refusing.all(name => name == dead) { continue }
    for name in attempt.servers {
      ballot = run.model.servers[name].ballots.get(attempt) else continue
      if name == dead or refusing.has(name) { continue }
      expect ballot.outcome == :aborted
      if not run.model.reports.has(attempt) { freed += 1 }
    }
  }

  freed
}

test "a refused attempt keeps nothing locked, whichever other server stays down" (seed: u64) {
  dead = scramble_servers[Int(seed % u64(scramble_servers.size))]
  _ = expect_yeses_freed(audit_run_with_death(dead, seed, each(Mix.all)), dead)
}

test "the deaths reach attempts that are freed and never reported" {
  var freed = 0
  for seed in 0..40 {
    freed += expect_yeses_freed(audit_run_with_death("b", u64(seed)), "b")
  }

  expect freed >= 5
}

test "without the recovery node, a live counter still decides its requests" (seed: u64) {
  expect audit_run_with_death("recovery", seed, each(Mix.all)).model.tasks.is_empty()
}

test "the deaths reach every fate, and a server that's only waiting" {
  var seen = Set<FateKind>(), has_seen_waiting = false
  for seed in 0..20 {
    for node in ["b", "recovery"] {
      run = audit_run_with_death(node, u64(seed))
      kinds = run.fates.values().map(fate => fate.kind)
      seen.extend(kinds)
      if not run.is_settled and not kinds.has(:undecided) { has_seen_waiting = true }
    }
  }

  expect seen == Set.of(FateKind.all) and has_seen_waiting
}

test "one request may stop at every moment, whatever befalls it" {
  board = each("free", "sold")
  attempts = each(1, 2)
  fault = each(
    "",
    "crash north at 1",
    "crash north at 1\nrestart queue at 6",
    "crash north at 1\ncrash recovery at 135",
    "crash queue at 8",
    "delay north to queue by 200 from 0 until 140",
    "delay north to queue by 200 from 0 until 140\ncrash north at 161",
  )

  text = """
    server boards queue
    counter north
    set boards/oak {board}
    request a from north at 0
    compare boards/oak free
    write boards/oak a
    write queue/1 oak
    attempts {attempts}
    {fault}
    """
  whole = audit_run("{text}\nstop at 400", 1)
  for at in Set.of(whole.model.busy_times) {
    for later in 0..=2 { _ = audit_stopped_run(text, 1, whole, min(at + later, 400)) }
  }
}

test "however many counters cut from one board at once, it isn't overdrawn" (seed: u64) {
  lengths = List.filled_by(10, number => 100 * (number + 1))
  cuts = lengths.map(length => Text("subtract a/oak {length}mm\nadd b/cut {length}mm"))
  run = audit_settled_run(rush(seed, "set a/oak 2400mm\nset b/cut 0mm", cuts), seed)
  var cut = 0
  for number, length in lengths {
    if run.model.committed.has("r{number}") { cut += length }
  }

  expect cut <= 2400
  expect run.model.servers["a"].cells["oak"] == "{2400 - cut}mm"
  expect run.model.servers["b"].cells["cut"] == "{cut}mm"
}

test "no queue entry is lost, reordered or given twice" (seed: u64) {
  requests = List.filled_by(12, number => {
    Text(if number % 2 == 0 { "append a/saw e{number},f{number}" } else { "take a/saw" })
      + "\nadd b/count 1"
  })

  run = audit_settled_run(rush(seed, "set a/saw first,second", requests), seed)
  var joined: List<Text> = ["first", "second"], given = List<Text>()
  for attempt, report in run.model.reports {
    if report.outcome == :aborted { continue }
    :yes(findings) = report.votes["a"] else panic("a commit has only yes votes")
    number = attempt.request[1..]
    if findings.receipts[0].receipt is :gives(entry) {
      given.push(entry)
    } else {
      place = joined.size - given.size + 1
      expect findings.receipts[0].receipt == :gains("e{number},f{number}", place)
      joined.append(["e{number}", "f{number}"])
    }
  }

  if run.model.servers["a"].cells.get("saw") is some(left) { given.push(left) }
  expect given.join(",") == joined.join(",")
  expect (run.model.servers["b"].cells.get("count") else "0") == "{run.model.committed.size}"
}

test "a board may be corrected at any moment of a cut, and the cut is never made on too little" {
  fault = each("", "crash north at 1", "crash north at 1\nrestart boards at 50")
  for at in 0..220 {
    text = """
      server boards queue
      counter north south
      set boards/oak 2400mm
      request table from north at 0
      subtract boards/oak 600mm
      append queue/saw table
      {fault}
      set boards/oak 500mm at {at}
      restart boards at 300
      request look from south at 400
      read boards/oak
      """
    run = audit_settled_run(text, 1)
    look = run.model.reports[Attempt { request: "look", number: 1, servers: ["boards"] }]
    is_made = run.model.corrections[0].result is :made(_)
    expect vote_text(look.votes["boards"]) == "yes, oak is {if is_made { 500 } else { 1800 }}mm"

    // The request reaches the server at 5 ms, just after any correction of that time.
    expect run.model.committed.has("table") == (at > 5)
  }
}

test "one sold board doesn't hold up the other orders for the queue" {
  var text = "server boards queue\ncounter north\n"
  for number in 1..=30 {
    text.add("\nset boards/{number} {if number == 5 { "sold" } else { "free" }}\n")
    text.add("request r{number} from north at {20 * number}\ncompare boards/{number} free\n")
    text.add("append queue/saw r{number}\n")
  }

  run = audit_settled_run(text, 1)
  expect run.model.committed.size == 29
  expect run.fates["r30"].words() == "committed queue: saw gains r30 at place 29"
}
