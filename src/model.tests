// Follows a run as it goes, and checks it against the spec's words. The model is one plain table of
// cells, which takes the committed requests and the corrections one at a time, and it calls none of
// the nodes' rules. Beside it, a model of each server says what every vote has to be, down to the
// values in it.
import ./cluster { Cluster, Packet }
import ./line_model
import ./protocol { Attempt, Findings, KeyedReceipt, Node, Report, Request, Vote }
import ./scenario { Correction, Event, Scenario }
import ./server_model { ServerModel }
import ./simulation { CorrectionRecord, Ending, Happening }
import ./timeline { attempt_name, receipt_text, vote_text }

// A request that a live counter is working on.
pub data Task { counter: Text, attempt: Attempt }

pub data Model {
  attempt_limit: Int,
  tasks: Map<Text, Task> = Map(),
  cells: Map<(Text, Text), Text> = Map(),
  servers: Map<Text, ServerModel> = Map(),
  down_servers: Set<Text> = Set(),
  requests: Map<Text, Request> = Map(),
  corrections: List<CorrectionRecord> = [],
  reports: Map<Attempt, Report> = Map(),
  committed: Set<Text> = Set(),
  told_votes: Map<(Text, Attempt), Vote> = Map(),
  heard_votes: Map<(Node, Attempt), Map<Text, Vote>> = Map(),  // By a counter or recovery, ever.
  busy_times: List<Int> = [],                                  // When something happened.
}

pub fn Model.new(plan: Scenario) -> Model {
  var model = Model { attempt_limit: plan.attempt_limit }
  for server, cells in plan.stock {
    model.servers[server] = ServerModel { cells }
    for key, value in cells { model.cells[(server, key)] = value }
  }

  model
}

pub fn Model.observe(edit self, now: Int, happening: Happening) {
  @busy_times.push(now)
  match happening {
    :submitted(counter, request) => {
      @requests[request.name] = request
      attempt = Attempt { request: request.name, number: 1, servers: request.parts.keys() }
      @tasks[request.name] = Task { counter, attempt }
    }
    :announced(said) => {
      @hear(now, said.report)
      if said.from is :counter(counter) { @end_attempt(counter, said.report) }
    }
    :crashed(:counter(name)) => @tasks.retain((_, task) => task.counter != name)
    :crashed(:server(name)) => {
      @servers[name].crash(now)
      @down_servers.add(name)
    }
    :restarted(:server(name)) => { @down_servers.swap_remove(name) }
    :keyed_in(record) => @correct(now, record)
    :delivered(packet) => {
      @check_packet(now, packet)
      if packet.to is :server(name) { @servers[name].receive(now, packet.message) }
      if packet.from is :server(name) and packet.message is :vote(attempt, vote) {
        @heard_votes.get_or_insert((packet.to, attempt), Map())[name] = vote
      }
    }
    :lost(packet) | :undelivered(packet) => @check_packet(now, packet)
    :crashed(:recovery) | :restarted(_) | :turned_away(_, _) => {}
  }
}

fn Model.end_attempt(edit self, counter: Text, report: Report) {
  name = report.attempt.request
  expect @tasks[name] == Task { counter, attempt: report.attempt }
  if @is_final(report.attempt, report.votes.values()) {
    @tasks.swap_remove(name)
  } else {
    @tasks[name].attempt.number += 1
  }
}

fn Model.is_final(self, attempt: Attempt, votes: [Vote]) -> Bool {
  votes.all(vote => vote is :yes(_))
    or attempt.number == @attempt_limit
    or votes.any(vote => vote is :mismatched(_) | :forced)
}

fn Model.check_packet(edit self, now: Int, packet: Packet) {
  if packet.to is :server(name) and packet.message is :prepare(attempt, part) {
    expect part == @requests[attempt.request].parts[name]
    expect 1 <= attempt.number <= @attempt_limit
  }

  if packet.from is :server(name) and packet.message is :vote(attempt, vote) {
    @servers[name].check_vote(now, attempt, vote)
    expect @told_votes.get_or_insert((name, attempt), vote) == vote
  }

  // Ahead of the report, only a yes is told anything, and only by a node that has heard a no.
  if packet.to is :server(name) and packet.message is :decide(attempt, outcome) {
    if not @reports.has(attempt) {
      heard = @heard_votes[(packet.from, attempt)]
      expect outcome == :aborted and heard[name] is :yes(_)
      expect heard.any((_, vote) => vote is not :yes(_))
    }
  }
}

fn Model.write(edit self, server: Text, key: Text, value: Text?) {
  if value is some(text) { @cells[(server, key)] = text } else { @cells.swap_remove((server, key)) }
}

// A correction that's made comes after every commit that has been reported, and before the rest.
fn Model.correct(edit self, now: Int, record: CorrectionRecord) {
  Correction { server, key, value } = record.correction
  @corrections.push(record)
  expect record.at == now
  expect (record.result == :server_down) == @down_servers.has(server)
  if record.result == :cell_locked { expect @servers[server].correct(key, value) == :locked }
  if record.result is :made(was) {
    expect @servers[server].correct(key, value) == :made(was)
    expect was == @cells.get((server, key))
    @write(server, key, value)
  }
}

// Each correction that was due was keyed in once, on time and in the file's order.
pub fn Model.compare_with_corrections(self, plan: Scenario, end: Int) {
  due = plan.events.filter(event => event.action is :correct(_) and event.at <= end)
  expect due.sorted_by(event => event.at)
    == @corrections.map(it => Event { at: it.at, action: :correct(it.correction) })
}

// No commit releases a lock before its first report, so the reports give an order for the commits.
fn Model.hear(edit self, now: Int, report: Report) {
  if @reports.put(report.attempt, report) is some(earlier) {
    expect report == earlier
    return
  }

  request = copy @requests[report.attempt.request]
  expect Set.of(report.votes.keys()) == Set.of(request.parts.keys())
  expect (report.outcome == :committed) == report.votes.all((_, vote) => vote is :yes(_))
  if report.outcome == :committed { @commit(request, report) }
  for server, vote in report.votes { @servers[server].check_vote(now, report.attempt, vote) }
}

fn Model.commit(edit self, request: Request, report: Report) {
  expect @committed.add(request.name)
  for server, part in request.parts {
    for key, expected in part.compares {
      expect line_model.passes(expected, @cells.get((server, key)))
    }

    :yes(Findings { readings, receipts }) =
      report.votes[server] else panic("a commit has only yes votes")
    expect readings.map(reading => reading.key) == part.reads.keys()
    for reading in readings { expect reading.value == @cells.get((server, reading.key)) }

    var expected_receipts = List<KeyedReceipt>()
    for key, write in part.writes {
      cell: Text? = @cells.get((server, key))
      @write(server, key, line_model.written(write, cell))
      if write is :change(change) and line_model.changed(change, cell) is some(changed) {
        expected_receipts.push(KeyedReceipt { key, receipt: changed.receipt })
      }
    }

    expect receipts == expected_receipts
  }
}

// A server may be behind the reports, but only by the commits that it still holds locks for.
pub fn Model.compare_with_disks(self, now: Int, cluster: Cluster) {
  var cells = Map<(Text, Text), Text>()
  for name, server in cluster.servers {
    @servers[name].check_disk(now, server.disk)
    for key, value in server.disk.cells { cells[(name, key)] = value }
    for attempt, vote in server.disk.votes {
      if server.disk.outcomes.get(attempt) is some(outcome) {
        if @reports.get(attempt) is some(report) {
          expect report.outcome == outcome
        } else {
          expect outcome == :aborted and vote is :yes(_)
          expect refusers_of(cluster, attempt).size > 0
        }
      }

      report = @reports.get(attempt) else continue
      expect report.votes[name] == vote
      if report.outcome == :aborted or server.disk.outcomes.has(attempt) { continue }
      for key, write in @requests[attempt.request].parts[name].writes {
        value = line_model.written(write, cells.get((name, key)))
        if value is some(text) { cells[(name, key)] = text } else { cells.swap_remove((name, key)) }
      }
    }
  }

  expect cells == @cells
  for (name, attempt), vote in @told_votes {
    expect cluster.servers[name].disk.votes[attempt] == vote
  }
}

pub type FateKind = committed | aborted | undecided | not_done
pub data DiskVote { server: Text, vote: Vote? }

// The votes are on the request's last attempt, in its order of servers. An abort has no yeses here.
pub data Fate { kind: FateKind, votes: List<DiskVote> = [] }

fn Model.fate(self, request: Text, cluster: Cluster) -> Fate {
  var traces = List<Attempt>()
  for _, task in @tasks { traces.push(task.attempt) }
  for _, server in @servers { traces.extend(server.ballots.keys()) }
  for _, packet in cluster.traffic.packets {
    if packet.message is :prepare(attempt, _) { traces.push(attempt) }
  }

  attempts = traces.filter(attempt => attempt.request == request)
  latest = attempts.max_by(it => it.number) else return Fate { kind: :not_done }
  votes = latest.servers.map(server => {
    DiskVote { server, vote: cluster.servers[server].disk.votes.get(latest) }
  })

  cast = votes.filter_map(it => it.vote)
  is_ended = cast.any(vote => vote is :mismatched(_) | :forced)
  is_open = cast.size < votes.size or (@tasks.has(request) and not @is_final(latest, cast))
  if is_open and not is_ended { return Fate { kind: :undecided, votes } }
  refusals = votes.filter(it => it.vote is not some(:yes(_)))
  if refusals.is_empty() { return Fate { kind: :committed, votes } }
  Fate { kind: :aborted, votes: refusals }
}

// The words after a request's name in the summary.
pub fn Fate.words(self) -> Text {
  var votes = List<Text>(), changes = List<Text>()
  for DiskVote { server, vote } in @votes {
    votes.push("{server}: {vote.map(it => vote_text(it)) else "no vote yet"}")
    if vote is some(:yes(findings)) and findings.receipts.size > 0 {
      changes.push("{server}: {findings.receipts.map(receipt_text).join(", ")}")
    }
  }

  match @kind {
    :committed => if changes.is_empty() { "committed" } else { "committed {changes.join("; ")}" }
    :aborted => "aborted {votes.join("; ")}"
    :undecided => "undecided {votes.join("; ")}"
    :not_done => "not done it reached no server's disk"
  }
}

// A row for each refused correction, unless a later one of that cell was made.
pub fn Model.corrections_not_made(self) -> List<Text> {
  var rows = List<Text>()
  for record in @corrections {
    Correction { server, key, value } = record.correction
    if record.result is :made(_) {
      rows.retain(row => not row.starts_with("{server}/{key} to "))
    } else {
      was_down = record.result == :server_down
      reason = if was_down { "the server was down" } else { "the cell was locked" }
      rows.push("{server}/{key} to {value else "-"} at {record.at} ms: {reason}")
    }
  }

  rows
}

// Each request's fate, in the scenario's order.
pub fn Model.fates(self, plan: Scenario, cluster: Cluster) -> Map<Text, Fate> {
  var by_request = Map<Text, Fate>()
  for event in plan.events {
    :submit(_, request) = event.action else continue
    by_request[request.name] = @fate(request.name, cluster)
  }

  by_request
}

// Every word of the summary, without its padding or its blank lines.
pub fn Model.summary_lines(self, by_request: Map<Text, Fate>, ending: Ending) -> List<Text> {
  var waiting = List<Text>(), cells = List<Text>()
  for name, server in @servers {
    for attempt, _ in ending.cluster.servers[name].disk.undecided {
      waiting.push("{name} {attempt_name(attempt)}")
    }

    for key in server.cells.keys().sorted() { cells.push("{name}/{key} {server.cells[key]}") }
  }

  var expected = List<Text>()
  if ending.stopped_at is some(limit) { expected.push("Stopped at {limit} ms.") }
  expected.extend(titled("Requests", by_request.map((name, fate) => "{name} {fate.words()}")))
  expected.extend(titled("Servers still waiting for an outcome", waiting))
  expected.extend(titled("Corrections not made", @corrections_not_made()))
  expected.extend(titled("Cells", cells))
  expected
}

// The spec's rule for a commit, which doesn't depend on anyone having said so.
pub fn Model.has_every_yes(self, request: Text, cluster: Cluster) -> Bool {
  servers = @requests.get(request)?.parts.keys() else return false
  for number in 1..=@attempt_limit {
    attempt = Attempt { request, number, servers }
    are_yes = servers.map(name => cluster.servers[name].disk.votes.get(attempt) is some(:yes(_)))
    if not are_yes.has(false) { return true }
  }

  false
}

// The involved servers that have a no on disk.
pub fn refusers_of(cluster: Cluster, attempt: Attempt) -> List<Text> {
  attempt.servers.filter(name => {
    cluster.servers[name].disk.votes.get(attempt) is some(vote) and vote is not :yes(_)
  })
}

fn titled(title: Text, rows: List<Text>) -> List<Text> {
  if rows.is_empty() { rows } else { [title] + rows }
}
