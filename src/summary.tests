import ./scenario
import ./simulation

const order = """
  server boards queue
  counter north
  set boards/oak free
  request a from north at 10
    compare boards/oak free
    write boards/oak ann
    write queue/1 oak
  """

fn summary_after(faults: Str) -> Summary {
  plan = scenario.parse("{order}\n{faults}")
  summarize(plan, simulation.run(plan, 1, (_, _) => {}))
}

fn fate_after(faults: Str) -> Text {
  lines = summary_after(faults).text.lines().map(line => Text(line.trim()))
  lines.first_where(line => line.starts_with("a  ")) else "missing"
}

expect fate_after("") == "a  committed"
expect fate_after("crash north at 0") == "a  not done  it reached no server's disk"
expect fate_after("loss 100\ncrash north at 11") == "a  not done  it reached no server's disk"
expect fate_after("loss 100") == "a  undecided  boards: no vote yet; queue: no vote yet"
expect fate_after("crash north at 11\nstop at 12").starts_with("a  undecided")
expect fate_after("crash north at 11\nstop at 16").starts_with("a  undecided")

test "a request has committed once every yes is on disk, though nobody is left to say so" {
  faults = "crash north at 11\ncrash recovery at 0"
  expect fate_after(faults) == "a  committed"
  expect not summary_after(faults).is_settled
}

expect fate_after("crash north at 11\nrestart queue at 16") == "a  aborted  queue: no, forced"

// The request is forced to abort, which recovery reports at 154 ms and the counter at 170 ms.
const held_up = "delay north to queue by 400 from 0 until 150\n"

expect fate_after(held_up + each("", "attempts 1", "stop at 160", "stop at 170"))
  == "a  aborted  queue: no, forced"

// The first attempt meets a lock, and the counter doesn't hear of it until 170 ms.
const locked_out = """
  request b from north at 9
    write boards/oak free
  drop boards to north from 17 until 150

  """

expect fate_after(locked_out) == "a  committed"
expect fate_after(locked_out + "attempts 1") == "a  aborted    boards: no, oak is locked"
expect fate_after(locked_out + "stop at 170").starts_with("a  undecided")

// Recovery reports that abort at 152 ms.
test "an abort isn't the end while the counter may still try again" {
  stopped = locked_out + "stop at 160\n"
  expect fate_after(stopped) == "a  undecided  boards: no, oak is locked; queue: yes"
  expect not summary_after(stopped).is_settled

  no_retry = stopped + each("attempts 1", "crash north at 155")
  expect fate_after(no_retry) == "a  aborted    boards: no, oak is locked"
  expect summary_after(no_retry).is_settled
}

// Offcuts comes first in the request, and is down.
const without_offcuts = """
  server offcuts
  crash offcuts at 0
  stop at 300
  request b from north at 11
    write offcuts/ash 600mm

  """

fn row_without_offcuts(lines: Str) -> Text {
  summary = summary_after(without_offcuts + lines)
  expect not summary.is_settled
  row = summary.text.lines().first_where(line => line.starts_with("  b  ")) else "missing"
  row.words().list().join(" ")
}

test "a failed comparison or a forced no is an abort though a vote is missing, but a lock isn't" {
  expect row_without_offcuts("read boards/oak\ncompare queue/saw running")
    == "b aborted offcuts: no vote yet; boards: no, oak is locked; queue: no, saw is - (expected running)"
  expect row_without_offcuts("read boards/ash\nread queue/2\ndrop north to queue from 11 until 300")
    == "b aborted offcuts: no vote yet; queue: no, forced"
  expect row_without_offcuts("read boards/oak\nwrite queue/2 ash\nattempts {each(1, 2)}")
    == "b undecided offcuts: no vote yet; boards: no, oak is locked; queue: yes"
}

expect summary_after("loss 100").text.starts_with("\nStopped at 60010 ms.\n")

test "a server that's down when its request commits is shown as waiting" {
  summary = summary_after("crash queue at 18")
  expect not summary.is_settled
  expect summary.text == """

    Requests
      a  committed

    Servers still waiting for an outcome
      queue  a

    Cells
      boards/oak  ann

    """
  expect summary_after("crash queue at 18\nrestart queue at 900").is_settled
}
