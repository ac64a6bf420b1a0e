// How a run left each request, correction and cell.
import unicode
import ./cluster { Cluster, are_on_disk, has_final_no, is_outcome, is_true_report, vote_on_disk }
import ./protocol { Attempt, Report, Vote }
import ./scenario { Correction, Scenario }
import ./simulation { Ending, CorrectionRecord }
import ./tally
import ./timeline { attempt_name, receipt_text, value_text, vote_text }

pub type Fate =
  | decided(Report)
  // A vote is missing, but a failed comparison or a forced no has ended it.
  | aborted_early(Attempt)
  | undecided(Attempt)
  | not_done  // No server has a vote on it, and no counter is sending it.

// Returns each request's fate, in the scenario's order. The disks decide it, whether or not anyone
// has announced it.
pub fn fates(scenario: Scenario, cluster: Cluster) -> Map<Text, Fate> {
  claim every _, fate in result { is_true_fate(cluster, fate) }

  var by_request = Map<Text, Fate>()
  for event in scenario.events {
    if event.action is :submit(_, request) { by_request[request.name] = :not_done }
  }

  for name, attempt in latest_attempts(cluster) {
    invariant every _, known in by_request { is_true_fate(cluster, known) }

    by_request[name] = fate_on_disk(cluster, attempt)
  }

  // An abort isn't the end of a request whose counter has yet to hear of it, and try again.
  for _, counter in cluster.counters {
    for attempt, _ in counter.open {
      invariant every _, known in by_request { is_true_fate(cluster, known) }

      edit fate = by_request[attempt.request]
      if fate is :decided(report) and counter.would_retry(report) {
        fate = :undecided(report.attempt)
      }
    }
  }

  by_request
}

// An outcome is the one that the disks give, and no attempt goes without one if it has every yes on
// disk, or a failed comparison or a forced no on any.
spec fn is_true_fate(cluster: Cluster, fate: Fate) -> Bool {
  match fate {
    :decided(report) => is_true_report(cluster.servers, report)
    :aborted_early(attempt) => has_final_no(cluster.servers, attempt)
    :undecided(attempt) => not is_outcome(cluster.servers, attempt, :committed)
      and not has_final_no(cluster.servers, attempt)
    :not_done => true
  }
}

fn fate_on_disk(cluster: Cluster, attempt: Attempt) -> Fate {
  claim is_true_fate(cluster, result)

  var votes = Map<Text, Vote>()
  for done, name in attempt.servers {
    invariant are_on_disk(cluster.servers, attempt, votes)
    invariant every seen in attempt.servers[..done] {
      votes.get(seen) == vote_on_disk(cluster.servers, seen, attempt)
    }

    if cluster.servers[name].disk.votes.get(attempt) is some(vote) { votes[name] = vote }
  }

  if tally.outcome(attempt, votes) is some(outcome) {
    return :decided(Report { attempt, outcome, votes })
  }

  is_ended = attempt.servers.any(name => votes.get(name) is some(:mismatched(_) | :forced))
  if is_ended { :aborted_early(attempt) } else { :undecided(attempt) }
}

// Each request's last attempt that a counter, a server or the network holds.
fn latest_attempts(cluster: Cluster) -> Map<Text, Attempt> {
  var latest = Map<Text, Attempt>()
  for _, counter in cluster.counters {
    for attempt, _ in counter.open { keep_later(edit latest, attempt) }
  }

  for _, server in cluster.servers {
    for attempt, _ in server.drafts { keep_later(edit latest, attempt) }
    for attempt, _ in server.disk.votes { keep_later(edit latest, attempt) }
  }

  for _, packet in cluster.traffic.packets {
    if packet.message is :prepare(attempt, _) { keep_later(edit latest, attempt) }
  }

  latest
}

fn keep_later(edit latest: Map<Text, Attempt>, attempt: Attempt) {
  if latest.get(attempt.request) is some(kept) and kept.number >= attempt.number { return }
  latest[attempt.request] = attempt
}

// The refused corrections that no later one of the same cell has made good.
fn not_made(records: [CorrectionRecord]) -> List<CorrectionRecord> {
  claim result == owed_from(records, 0)

  var corrected = Set<(Text, Text)>(), listed = List<CorrectionRecord>()
  for at, record in reverse records {
    invariant every server: Text, key: Text {
      corrected.has((server, key)) == is_made_from(records, at, server, key)
    }

    invariant listed.reversed() == owed_from(records, at)

    cell = (record.correction.server, record.correction.key)
    if record.result is :made(_) {
      corrected.add(cell)
    } else if not corrected.has(cell) {
      listed.push(record)
    }
  }

  listed.reversed()
}

// In order, each refused correction from `start` on, unless a later one of that cell was made.
spec fn owed_from(records: [CorrectionRecord], start: Int) -> [CorrectionRecord] {
  decreases records.size - start

  record = records.get(start) else return []
  is_owed = record.result is :cell_locked | :server_down
    and not is_made_from(records, start + 1, record.correction.server, record.correction.key)
  if is_owed { [record] + owed_from(records, start + 1) } else { owed_from(records, start + 1) }
}

spec fn is_made_from(records: [CorrectionRecord], start: Int, server: Text, key: Text) -> Bool {
  any at, record in records {
    at >= start
      and record.result is :made(_)
      and record.correction.server == server
      and record.correction.key == key
  }
}

pub data Summary { text: Text, is_settled: Bool }

pub fn summarize(scenario: Scenario, ending: Ending) -> Summary {
  cluster = ending.cluster
  requests = fates(scenario, cluster)
  waiting = waiting_rows(cluster)
  var text = ""
  if ending.stopped_at is some(limit) { text.add("\nStopped at {limit} ms.\n") }
  text.add(section("Requests", requests.map((name, fate) => request_row(cluster, name, fate))))
  text.add(section("Servers still waiting for an outcome", waiting))
  text.add(section("Corrections not made", not_made(ending.corrections).map(correction_row)))
  text.add(section("Cells", cell_rows(cluster)))
  is_settled = waiting.is_empty() and not requests.any((_, fate) => fate is :undecided(_))
  Summary { text, is_settled }
}

fn request_row(cluster: Cluster, name: Text, fate: Fate) -> List<Text> {
  match fate {
    :decided(report) if report.outcome == :committed => [name, "committed", changes(report)]
    :decided(Report { attempt, .. }) | :aborted_early(attempt) => [
      name,
      "aborted",
      refusals(cluster, attempt),
    ]
    :undecided(attempt) => [name, "undecided", votes_on_disk(cluster, attempt, attempt.servers)]
    :not_done => [name, "not done", "it reached no server's disk"]
  }
}

// What a commit does on each server that it has changes for.
fn changes(report: Report) -> Text {
  var by_server = List<Text>()
  for server in report.attempt.servers {
    if report.votes[server] is :yes(findings) and not findings.receipts.is_empty() {
      by_server.push("{server}: {findings.receipts.map(receipt_text).join(", ")}")
    }
  }

  by_server.join("; ")
}

// Each no, and each missing vote.
fn refusals(cluster: Cluster, attempt: Attempt) -> Text {
  servers = attempt.servers.filter(
    server => cluster.servers[server].disk.votes.get(attempt) is not some(:yes(_))
  )
  votes_on_disk(cluster, attempt, servers)
}

fn votes_on_disk(cluster: Cluster, attempt: Attempt, servers: [Text]) -> Text {
  votes = servers.map(server => {
    vote = cluster.servers[server].disk.votes.get(attempt) else return "{server}: no vote yet"
    "{server}: {vote_text(vote)}"
  })

  votes.join("; ")
}

fn waiting_rows(cluster: Cluster) -> List<List<Text>> {
  var rows = List<List<Text>>()
  for name, server in cluster.servers {
    for attempt, _ in server.disk.undecided { rows.push([name, attempt_name(attempt)]) }
  }

  rows
}

// It's all one column, so that nothing is padded.
fn correction_row(record: CorrectionRecord) -> List<Text> {
  Correction { server, key, value } = record.correction
  reason = match record.result {
    :cell_locked => "the cell was locked"
    :server_down => "the server was down"
    :made(_) => panic("only a refused correction has a row")
  }

  ["{server}/{key} to {value_text(value)} at {record.at} ms: {reason}"]
}

fn cell_rows(cluster: Cluster) -> List<List<Text>> {
  var rows = List<List<Text>>()
  for name, server in cluster.servers {
    for key in server.disk.cells.keys().sorted() {
      rows.push(["{name}/{key}", server.disk.cells[key]])
    }
  }

  rows
}

fn section(title: Str, rows: List<List<Text>>) -> Text {
  if rows.is_empty() { return "" }
  var text = "\n{title}\n"
  for line in unicode.format_table(rows, []).lines() { text.add("  {line.trim_end()}\n") }
  text
}
