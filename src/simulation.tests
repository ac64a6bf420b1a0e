import ./scenario

const order = """
  server boards queue
  counter north
  set boards/oak free
  request a from north at 0
    compare boards/oak free
    write boards/oak ann
    write queue/1 oak
  """

// When each outcome was announced, and by whom.
fn outcomes(faults: Str) -> List<Text> {
  var lines = List<Text>()
  _ = run(scenario.parse("{order}\n{faults}"), 1, (at, happening) => {
    if happening is :announced(said) {
      by = if said.from == :recovery { "recovery" } else { "counter" }
      lines.push("{at} {by} {said.report.attempt.number} {said.report.outcome.name}")
    }
  })

  lines
}

fn ending(faults: Str) -> Ending {
  run(scenario.parse("{order}\n{faults}"), 1, (_, _) => {})
}

// 5 ms there, 2 ms on the disk and 5 ms back.
expect outcomes("") == ["12 counter 1 committed"]
expect outcomes("duplicate 100") == ["12 counter 1 committed"]
expect outcomes("latency 100 to 100") == ["202 counter 1 committed"]

// The request is sent again after 30 ms.
expect outcomes("drop north to queue from 0 until 30") == ["42 counter 1 committed"]
expect outcomes("restart queue at 6") == ["42 counter 1 committed"]

// A server waits 120 ms from its vote, and then recovery takes three messages.
expect outcomes("crash north at 1") == ["142 recovery 1 committed"]
expect outcomes("restart north at 1") == ["142 recovery 1 committed"]
expect outcomes("crash north at 1\nrestart queue at 6") == ["144 recovery 1 aborted"]

expect outcomes("drop north to queue from 12 until 13")
  == ["12 counter 1 committed", "142 recovery 1 committed"]

test "a server that's down for an hour keeps its yes" {
  expect outcomes("crash north at 1\ncrash queue at 8\nrestart queue at 3600000")
    == ["3600022 recovery 1 committed"]
}

test "a timer dies in a crash" {
  // Servers that are down don't ask for recovery, so there's nothing left to do.
  expect ending("crash north at 1\ncrash boards at 8\ncrash queue at 8").stopped_at is none

  // Servers that restart wait their 120 ms afresh.
  expect outcomes("crash north at 1\nrestart boards at 50\nrestart queue at 50")
    == ["185 recovery 1 committed"]
}

test "a live counter that's forced to abort doesn't try again" {
  expect outcomes("delay north to queue by 400 from 0 until 140")
    == ["144 recovery 1 aborted", "160 counter 1 aborted"]
}

test "a request that was forced to no doesn't commit when its delayed part arrives" {
  faults = "delay north to queue by 400 from 0 until 1\ndrop north to queue from 1 until 400"
  expect outcomes(faults) == ["144 recovery 1 aborted", "410 counter 1 aborted"]
  expect ending(faults).cluster.servers["boards"].disk.cells["oak"] == "free"
}

test "a run ends when there's nothing left to do, with an empty network" {
  end = ending("loss 30\nduplicate 30\nlatency 1 to 20")
  expect end.stopped_at is none and end.cluster.traffic.packets.is_empty()
}

expect ending("loss 100").stopped_at == 60_000
expect ending("crash queue at 1").stopped_at == 60_001
expect ending("stop at 6").stopped_at == 6
expect ending("crash north at 1\ndelay north to queue by 9000000 from 0 until 1").stopped_at is none
