// Tests of whole runs under faults, each of which is audited against the models.
import random
import ./audit { Run, audit_run, audit_run_with_death, audit_settled_run, audit_stopped_run }
import ./generate
import ./lines { Receipt }
import ./model { FateKind }
import ./protocol { Attempt, Check }
import ./scenario_makers { Mix, rush, scramble, scramble_servers }
import ./timeline { vote_text }

test "a scramble acts as if its commits ran one at a time" (seed: u64) {
  _ = audit_settled_run(scramble(seed, each(Mix.all)), seed)
}

test "a generated day acts as if its commits ran one at a time" (seed: u64) {
  var text = ""
  generate.day(seed, 12, piece => text.add(piece))
  _ = audit_settled_run(text, seed)
}

test "the scrambles reach commits and every kind of no" {
  var commits = 0, mismatched = 0, busy = 0, forced = 0
  for seed in 0..60 {
    run = audit_settled_run(scramble(u64(seed)), u64(seed))
    commits += run.model.committed.size
    for _, vote in run.model.told_votes {
      match vote {
        :yes(_) => {}
        :mismatched(_) => mismatched += 1
        :busy(_) => busy += 1
        :forced => forced += 1
      }
    }
  }

  expect commits >= 60 and mismatched >= 20 and busy >= 20 and forced >= 20
}

test "the scrambles with changes reach each one's commit and its failure" {
  var receipts = List<Receipt>(), failures = List<Check>()
  for seed in 0..100 {
    run = audit_settled_run(scramble(u64(seed), :with_changes), u64(seed))
    for shown in run.fates.values().flat_map(fate => fate.votes) {
      match shown.vote {
        some(:yes(findings)) => receipts.extend(findings.receipts.map(it => it.receipt))
        some(:mismatched(failed)) => failures.extend(failed.map(it => it.check))
        else => {}
      }
    }
  }

  expect receipts.count(it => it is :becomes(_)) >= 10
  expect receipts.count(it => it is :gains(_, _)) >= 10
  expect receipts.count(it => it is :gives(_)) >= 10
  expect failures.count(it => it is :change(:subtract(_))) >= 10
  expect failures.count(it => it is :change(:remove(_))) >= 10
  expect failures.count(it => it is :compare(:at_least(_))) >= 10
  expect failures.count(it => it is :compare(:at_most(_))) >= 10
  expect failures.any(it => it is :change(:add(_)))
}

test "the scrambles with corrections reach each thing that can become of one" {
  var made = 0, locked = 0, missed = 0, listed = 0
  for seed in 0..100 {
    run = audit_settled_run(scramble(u64(seed), :with_corrections), u64(seed))
    listed += run.model.corrections_not_made().size
    for record in run.model.corrections {
      match record.result {
        :made(_) => made += 1
        :cell_locked => locked += 1
        :server_down => missed += 1
      }
    }
  }

  expect made >= 100 and locked >= 100 and missed >= 10

  // Many of the refused ones are in the summary, and a later correction makes many others good.
  expect 50 <= listed <= locked + missed - 50
}

test "of three counters that race for one board, exactly one gets it" (seed: u64) {
  var text = "server boards queue\ncounter a b c\nset boards/oak free\nlatency 1 to 20\n"
  for name in ["a", "b", "c"] {
    text.add("request {name} from {name} at 0\ncompare boards/oak free\n")
    text.add("write boards/oak {name}\nwrite queue/last {name}\n")
  }

  expect audit_settled_run(text, seed).model.committed.size == 1
}

test "a counter and a server may each crash at any moment of a commit" {
  for counter_at in [1, 11, 12, 13] {
    for server_at in 0..150 {
      text = """
        server boards queue
        counter north
        request a from north at 0
        write boards/oak a
        write queue/1 oak
        crash north at {counter_at}
        restart queue at {server_at}
        """

      // The queue's request comes at 5 ms, and its vote is on disk at 7 ms.
      loses_vote = server_at == 6 or server_at == 7
      expect audit_settled_run(text, 1).model.committed.has("a") == not loses_vote
    }
  }
}

type FewAttempts = Int where 1 <= it <= 3

test "a scramble with few attempts may stop at any moment" (seed: u64, attempts: FewAttempts) {
  text = scramble(seed, each(Mix.all)) + "attempts {attempts}"
  whole = audit_settled_run(text, seed)
  var rng = random.new(seed)
  for at in rng.sample(whole.model.busy_times, min(3, whole.model.busy_times.size)) {
    _ = audit_stopped_run(text, seed, whole, at + rng.below(3))
  }
}

test "a server that stays down holds up only the requests that involve it" (seed: u64) {
  run = audit_run_with_death("b", seed, each(Mix.all))
  for name, fate in run.fates {
    if fate.kind == :undecided { expect run.model.requests[name].parts.has("b") }
  }

  for _, server in run.model.servers {
    for attempt, ballot in server.ballots {
      expect ballot.outcome is not none or attempt.servers.has("b")
    }
  }
}

// Checks that a no from a live server has freed each yes on the other live ones. Returns how many
// of those had to be freed without the dead server's vote.
fn expect_yeses_freed(run: Run, dead: Str) -> Int {
  var freed = 0
  for attempt, refusing in run.refusers {
    if refusing.all(name => name == dead) { continue }
    for name in attempt.servers {
      ballot = run.model.servers[name].ballots.get(attempt) else continue
      if name == dead or refusing.has(name) { continue }
      expect ballot.outcome == :aborted
      if not run.model.reports.has(attempt) { freed += 1 }
    }
  }

  freed
}

test "a refused attempt keeps nothing locked, whichever other server stays down" (seed: u64) {
  dead = scramble_servers[Int(seed % u64(scramble_servers.size))]
  _ = expect_yeses_freed(audit_run_with_death(dead, seed, each(Mix.all)), dead)
}

test "the deaths reach attempts that are freed and never reported" {
  var freed = 0
  for seed in 0..40 {
    freed += expect_yeses_freed(audit_run_with_death("b", u64(seed)), "b")
  }

  expect freed >= 5
}

test "without the recovery node, a live counter still decides its requests" (seed: u64) {
  expect audit_run_with_death("recovery", seed, each(Mix.all)).model.tasks.is_empty()
}

test "the deaths reach every fate, and a server that's only waiting" {
  var seen = Set<FateKind>(), has_seen_waiting = false
  for seed in 0..20 {
    for node in ["b", "recovery"] {
      run = audit_run_with_death(node, u64(seed))
      kinds = run.fates.values().map(fate => fate.kind)
      seen.extend(kinds)
      if not run.is_settled and not kinds.has(:undecided) { has_seen_waiting = true }
    }
  }

  expect seen == Set.of(FateKind.all) and has_seen_waiting
}

test "one request may stop at every moment, whatever befalls it" {
  board = each("free", "sold")
  attempts = each(1, 2)
  fault = each(
    "",
    "crash north at 1",
    "crash north at 1\nrestart queue at 6",
    "crash north at 1\ncrash recovery at 135",
    "crash queue at 8",
    "delay north to queue by 200 from 0 until 140",
    "delay north to queue by 200 from 0 until 140\ncrash north at 161",
  )

  text = """
    server boards queue
    counter north
    set boards/oak {board}
    request a from north at 0
    compare boards/oak free
    write boards/oak a
    write queue/1 oak
    attempts {attempts}
    {fault}
    """
  whole = audit_run("{text}\nstop at 400", 1)
  for at in Set.of(whole.model.busy_times) {
    for later in 0..=2 { _ = audit_stopped_run(text, 1, whole, min(at + later, 400)) }
  }
}

test "however many counters cut from one board at once, it isn't overdrawn" (seed: u64) {
  lengths = List.filled_by(10, number => 100 * (number + 1))
  cuts = lengths.map(length => Text("subtract a/oak {length}mm\nadd b/cut {length}mm"))
  run = audit_settled_run(rush(seed, "set a/oak 2400mm\nset b/cut 0mm", cuts), seed)
  var cut = 0
  for number, length in lengths {
    if run.model.committed.has("r{number}") { cut += length }
  }

  expect cut <= 2400
  expect run.model.servers["a"].cells["oak"] == "{2400 - cut}mm"
  expect run.model.servers["b"].cells["cut"] == "{cut}mm"
}

test "no queue entry is lost, reordered or given twice" (seed: u64) {
  requests = List.filled_by(12, number => {
    Text(if number % 2 == 0 { "append a/saw e{number},f{number}" } else { "take a/saw" })
      + "\nadd b/count 1"
  })

  run = audit_settled_run(rush(seed, "set a/saw first,second", requests), seed)
  var joined: List<Text> = ["first", "second"], given = List<Text>()
  for attempt, report in run.model.reports {
    if report.outcome == :aborted { continue }
    :yes(findings) = report.votes["a"] else panic("a commit has only yes votes")
    number = attempt.request[1..]
    if findings.receipts[0].receipt is :gives(entry) {
      given.push(entry)
    } else {
      place = joined.size - given.size + 1
      expect findings.receipts[0].receipt == :gains("e{number},f{number}", place)
      joined.append(["e{number}", "f{number}"])
    }
  }

  if run.model.servers["a"].cells.get("saw") is some(left) { given.push(left) }
  expect given.join(",") == joined.join(",")
  expect (run.model.servers["b"].cells.get("count") else "0") == "{run.model.committed.size}"
}

test "a board may be corrected at any moment of a cut, and the cut is never made on too little" {
  fault = each("", "crash north at 1", "crash north at 1\nrestart boards at 50")
  for at in 0..220 {
    text = """
      server boards queue
      counter north south
      set boards/oak 2400mm
      request table from north at 0
      subtract boards/oak 600mm
      append queue/saw table
      {fault}
      set boards/oak 500mm at {at}
      restart boards at 300
      request look from south at 400
      read boards/oak
      """
    run = audit_settled_run(text, 1)
    look = run.model.reports[Attempt { request: "look", number: 1, servers: ["boards"] }]
    is_made = run.model.corrections[0].result is :made(_)
    expect vote_text(look.votes["boards"]) == "yes, oak is {if is_made { 500 } else { 1800 }}mm"

    // The request reaches the server at 5 ms, just after any correction of that time.
    expect run.model.committed.has("table") == (at > 5)
  }
}

test "one sold board doesn't hold up the other orders for the queue" {
  var text = "server boards queue\ncounter north\n"
  for number in 1..=30 {
    text.add("\nset boards/{number} {if number == 5 { "sold" } else { "free" }}\n")
    text.add("request r{number} from north at {20 * number}\ncompare boards/{number} free\n")
    text.add("append queue/saw r{number}\n")
  }

  run = audit_settled_run(text, 1)
  expect run.model.committed.size == 29
  expect run.fates["r30"].words() == "committed queue: saw gains r30 at place 29"
}
