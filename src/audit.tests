// Plays a scenario, and checks the whole run against the models. Every audit does all that
// `audit_run` does.
import random
import ./model { Fate, Model, refusers_of }
import ./protocol { Attempt }
import ./scenario
import ./scenario_makers { Mix, scramble }
import ./simulation
import ./summary

// A run that has ended, and has passed its checks.
pub data Run {
  model: Model,
  fates: Map<Text, Fate>,
  refusers: Map<Attempt, List<Text>>,  // Who has a no on disk, for each attempt with a vote there.
  is_settled: Bool,
  was_stopped: Bool,
}

// Plays any scenario, and checks the rules that hold however it ends.
pub fn audit_run(text: Str, seed: u64) -> Run {
  plan = scenario.parse(text)
  var model = Model.new(plan)
  ending = simulation.run(plan, seed, (now, happening) => model.observe(now, happening))
  cluster = ending.cluster
  end = ending.stopped_at else Int.max_value()
  model.compare_with_disks(end, cluster)
  model.compare_with_corrections(plan, end)

  fates = model.fates(plan, cluster)
  for name, fate in fates {
    expect (fate.kind == :committed) == model.has_every_yes(name, cluster)
    expect fate.kind == :committed or not model.committed.has(name)
  }

  is_settled = cluster.servers.all((_, server) => server.disk.undecided.is_empty())
    and fates.all((_, fate) => fate.kind != :undecided)
  printed = summary.summarize(plan, ending)
  rows = printed.text.lines().map(line => line.words().list().join(" "))
  expect rows.filter(row => not row.is_empty()) == model.summary_lines(fates, ending)
  expect printed.is_settled == is_settled

  attempts = cluster.servers.values().flat_map(server => server.disk.votes.keys())
  refusers = Map.of(attempts, attempt => (attempt, refusers_of(cluster, attempt)))
  Run { model, fates, refusers, is_settled, was_stopped: ending.stopped_at is not none }
}

// Plays a scenario whose faults all pass, so that it has to settle too, and report every attempt
// that got a vote.
pub fn audit_settled_run(text: Str, seed: u64) -> Run {
  run = audit_run(text, seed)
  expect run.is_settled and not run.was_stopped
  for _, server in run.model.servers {
    for attempt, _ in server.ballots { expect run.model.reports.has(attempt) }
  }

  run
}

// The fates are the same, except that a vote which an abort was missing may have come in since.
fn is_borne_out(early: Fate, late: Fate) -> Bool {
  was_missing = early.votes.filter(it => it.vote is none).map(it => it.server)
  if was_missing.is_empty() { return early == late }
  before = early.votes.filter(it => not was_missing.has(it.server))
  after = late.votes.filter(it => not was_missing.has(it.server))
  early.kind == :aborted and late.kind == :aborted and before == after
}

// Stops a run early. A fate that it prints as final has to be the one that the whole run gives.
pub fn audit_stopped_run(text: Str, seed: u64, whole: Run, stop_at: Int) -> Run {
  stopped = audit_run("{text}\nstop at {stop_at}", seed)
  for name, _ in stopped.model.requests {
    fate = stopped.fates[name]
    expect fate.kind == :undecided or is_borne_out(fate, whole.fates[name])
  }

  has_had_everything = stopped.model.requests.size == whole.model.requests.size
    and stopped.model.corrections.size == whole.model.corrections.size
  if stopped.is_settled and has_had_everything {
    for name, server in stopped.model.servers {
      expect server.cells == whole.model.servers[name].cells
    }
  }

  stopped
}

// The node dies for good at one of the scramble's busy moments.
pub fn audit_run_with_death(node: Str, seed: u64, mix: Mix = :fixed) -> Run {
  var rng = random.new(seed), text = "attempts {rng.between(1, 3)}\n"
  for line in scramble(seed, mix).lines() {
    if not line.starts_with("restart {node} ") { text.add("{line}\n") }
  }

  at = rng.choice(audit_settled_run(scramble(seed, mix), seed).model.busy_times)
    else panic("a request is always due")
  audit_run("{text}crash {node} at {at}\nstop at 10000", seed)
}
