// How a run left each request and each cell.
import unicode
import ./cluster { Cluster }
import ./protocol { Attempt, Report }
import ./scenario { Scenario }
import ./simulation { Ending }
import ./timeline { attempt_name, vote_text }

pub type Fate =
  | decided(Report)
  | undecided(Attempt)
  | unheard  // No server has a vote on it, and no counter is sending it.

// Returns each request's fate, in the scenario's order.
pub fn fates(scenario: Scenario, cluster: Cluster) -> Map<Text, Fate> {
  var by_request = Map<Text, Fate>()
  for event in scenario.events {
    if event.action is :submit(_, request) { by_request[request.name] = :unheard }
  }

  var reported = Set<Attempt>()
  for said in cluster.traffic.announcements {
    attempt = said.report.attempt
    reported.add(attempt)

    // Recovery may report an old attempt after the counter has reported a newer one.
    edit fate = by_request[attempt.request]
    if fate is :decided(other) and other.attempt.number > attempt.number { continue }
    fate = :decided(said.report)
  }

  for attempt in live_attempts(cluster) {
    if not reported.has(attempt) { by_request[attempt.request] = :undecided(attempt) }
  }

  // Recovery's abort isn't the end of a request whose counter has yet to hear of it, and try again.
  for _, counter in cluster.counters {
    for attempt, _ in counter.open {
      edit fate = by_request[attempt.request]
      if fate is :decided(report) and counter.would_retry(report) { fate = :undecided(attempt) }
    }
  }

  by_request
}

// The attempts that a counter, a server or the network still holds.
fn live_attempts(cluster: Cluster) -> Set<Attempt> {
  var attempts = Set<Attempt>()
  for _, counter in cluster.counters { attempts.extend(counter.open.keys()) }
  for _, server in cluster.servers {
    attempts.extend(server.drafts.keys())
    attempts.extend(server.disk.undecided.keys())
  }

  for _, packet in cluster.traffic.packets {
    if packet.message is :prepare(attempt, _) { attempts.add(attempt) }
  }

  attempts
}

pub data Summary { text: Text, is_settled: Bool }

pub fn summarize(scenario: Scenario, ending: Ending) -> Summary {
  cluster = ending.cluster
  requests = fates(scenario, cluster)
  waiting = waiting_rows(cluster)
  var text = ""
  if ending.stopped_at is some(limit) { text.add("\nStopped at {limit} ms.\n") }
  text.add(section("Requests", requests.map((name, fate) => request_row(cluster, name, fate))))
  text.add(section("Servers still waiting for an outcome", waiting))
  text.add(section("Cells", cell_rows(cluster)))
  is_settled = waiting.is_empty() and not requests.any((_, fate) => fate is :undecided(_))
  Summary { text, is_settled }
}

fn request_row(cluster: Cluster, name: Text, fate: Fate) -> List<Text> {
  match fate {
    :decided(report) => [name, report.outcome.name, refusals(report)]
    :undecided(attempt) => [name, "undecided", votes_on_disk(cluster, attempt)]
    :unheard => [name, "not done", "it reached no server's disk"]
  }
}

fn refusals(report: Report) -> Text {
  servers = report.attempt.servers.filter(server => report.votes[server] is not :yes(_))
  servers.map(server => "{server}: {vote_text(report.votes[server])}").join("; ")
}

fn votes_on_disk(cluster: Cluster, attempt: Attempt) -> Text {
  votes = attempt.servers.map(server => {
    vote = cluster.servers[server].disk.votes.get(attempt) else return "{server}: no vote yet"
    "{server}: {vote_text(vote)}"
  })

  votes.join("; ")
}

fn waiting_rows(cluster: Cluster) -> List<List<Text>> {
  var rows = List<List<Text>>()
  for name, server in cluster.servers {
    for attempt, _ in server.disk.undecided { rows.push([name, attempt_name(attempt)]) }
  }

  rows
}

fn cell_rows(cluster: Cluster) -> List<List<Text>> {
  var rows = List<List<Text>>()
  for name, server in cluster.servers {
    for key in server.disk.cells.keys().sorted() {
      rows.push(["{name}/{key}", server.disk.cells[key]])
    }
  }

  rows
}

fn section(title: Str, rows: List<List<Text>>) -> Text {
  if rows.is_empty() { return "" }
  var text = "\n{title}\n"
  for line in unicode.format_table(rows, []).lines() { text.add("  {line.trim_end()}\n") }
  text
}
