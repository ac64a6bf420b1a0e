// These tests run the real main on a simulated machine, and cover its options and exit codes. The
// tests in runs/ use the same helpers, with a file for each subject.
import server/scenarios { CommandResult, run_command, start_command }

const dead_counter: Str = embed "../examples/dead-counter.txt"
const dead_counter_output: Str = embed "../test/golden/dead-counter.out"
const latin_1: [u8] = ['\n', 0xe9]

fn with_tool(scene: fn()) {
  files = [("dead-counter.txt", dead_counter.bytes), ("latin.txt", latin_1)]
  scenarios.run(main, autostart: false, files: files, scene)
}

// The two lines that most scenarios in these tests begin with.
pub const yard = "server boards offcuts queue\ncounter north south east"

// Plays a scenario, and checks all that it prints.
pub fn expect_output(input: Str, stdout: Str, exit_code: u8 = 0) {
  with_tool(() => {
    expect run_command("run -", input: input) == CommandResult { exit_code, stdout }
  })
}

// Checks that a scenario is refused as bad input, and that nothing but the error is printed.
pub fn expect_bad_input(input: [u8], error: Str, command: Str = "run -") {
  with_tool(() => {
    expect run_command(command, input: input)
      == CommandResult { exit_code: 2, stderr: "lumberyard: {error}\n" }
  })
}

test "recovery prints the outcomes and the failed comparisons" with scenarios {
  with_tool(() => {
    expect run_command("run dead-counter.txt") == CommandResult { stdout: dead_counter_output }
    expect run_command("run -", input: dead_counter).stdout == dead_counter_output
  })
}

test "recovery waits longer for a dead counter on a slow network" with scenarios {
  input = """
    server boards
    counter north
    latency 100 to 100
    request table from north at 0
      write boards/oak table
    crash north at 1
    """
  stdout = """
          0 ms  north sends table to boards
          1 ms  north crashes
       2042 ms  recovery: table committed
                  boards: yes

    Requests
      table  committed

    Cells
      boards/oak  table

    """
  expect_output(input, stdout)
}

test "the trace shows a lost part being sent again" with scenarios {
  day = """
    server boards queue
    counter north
    set boards/oak 2400mm
    request table from north at 0
      subtract boards/oak 600mm
      append queue/saw table
    drop north to queue from 0 until 1

    """
  stdout = """
          0 ms  north sends table to boards, queue
          0 ms    north -> queue: prepare table [lost]
          5 ms    north -> boards: prepare table
         12 ms    boards -> north: vote on table: yes, oak becomes 1800mm
         35 ms    north -> queue: prepare table
         42 ms    queue -> north: vote on table: yes, saw gains table at place 1
         42 ms  north: table committed
                  boards: yes, oak becomes 1800mm
                  queue: yes, saw gains table at place 1
         47 ms    north -> boards: table committed
         47 ms    north -> queue: table committed

    Requests
      table  committed  boards: oak becomes 1800mm; queue: saw gains table at place 1

    Cells
      boards/oak  1800mm
      queue/saw   table

    """
  with_tool(() => {
    scenarios.write_file("day.txt", day)
    expect run_command("run day.txt --trace") == CommandResult { stdout }
  })
}

test "the trace shows the delayed request getting the forced no" with scenarios {
  with_tool(() => {
    lines = run_command("run dead-counter.txt --trace").stdout
    expect lines.ends_with("\n")
      and lines.contains(
        "   1405 ms    south -> queue: prepare shelf\n"
          + "   1410 ms    queue -> south: vote on shelf: no, forced [south is down]\n"
      )
  })
}

test "a request that's never sent is not done, and the run exits with 0" with scenarios {
  input = """
    server boards
    counter north south
    set boards/oak free
    crash north at 0
    request table from north at 10
      write boards/oak table
    request shelf from south at 101
      write boards/oak shelf
    stop at 100
    """
  stdout = """
          0 ms  north crashes
         10 ms  north is down, and can't send table

    Stopped at 100 ms.

    Requests
      table  not done  it reached no server's disk
      shelf  not done  it reached no server's disk

    Cells
      boards/oak  free

    """
  expect_output(input, stdout)
}

test "a request that's undecided at the default stop makes the run exit with 1" with scenarios {
  input = """
    server boards
    counter north
    set boards/oak free
    loss 100
    request table from north at 50
      write boards/oak table
    """
  stdout = """
         50 ms  north sends table to boards

    Stopped at 60050 ms.

    Requests
      table  undecided  boards: no vote yet

    Cells
      boards/oak  free

    """
  expect_output(input, stdout, exit_code: 1)
}

test "a run that leaves a server waiting exits with 1" with scenarios {
  with_tool(() => {
    result = run_command("run -", input: "{dead_counter}crash recovery at 0")
    expect result.exit_code == 1 and result.stdout.contains("table  committed")
    expect result.stdout.contains("Servers still waiting for an outcome\n  boards   table\n")
  })
}

test "a run that's cut short exits with 1 until every server has the outcome" with scenarios {
  order = "server a b\ncounter c\nrequest r from c at 0\nwrite a/x 1\nwrite b/x 1\n"
  (ending, exit_code, row) = each(
    ("stop at 6", 1, "r  undecided  a: no vote yet; b: no vote yet"),
    ("stop at 11", 1, "r  committed"),
    ("stop at 16", 1, "r  committed"),
    ("stop at 17", 0, "r  committed"),
    ("crash b at 6", 1, "r  undecided  a: yes; b: no vote yet"),
    ("crash b at 8", 1, "r  committed"),
    ("attempts 1\ndelay c to b by 400 from 0 until 140", 0, "r  aborted  b: no, forced"),
  )

  with_tool(() => {
    result = run_command("run -", input: order + ending)
    expect result.exit_code == exit_code and result.stdout.contains("\n  {row}\n")
  })
}

test "a generated day settles, and its seed repeats it" with scenarios {
  with_tool(() => {
    day = run_command("generate --seed 7 --requests 8").stdout
    result = run_command("run - --seed 3", input: day)
    expect result.exit_code == 0 and result.stdout.contains("order-8")
    expect run_command("run - --seed 3", input: day) == result
    expect run_command("run - --seed 4", input: day) != result
    expect run_command("generate --requests 0").exit_code == 2
  })
}

test "a negative seed exits with 2" with scenarios {
  with_tool(() => { expect run_command("run - --seed -1").exit_code == 2 })
}

test "a reader that goes away ends the tool with 141" with scenarios {
  with_tool(() => {
    process = start_command("run dead-counter.txt")
    process.close_output()
    expect process.wait_for_exit(1m) == 141
  })
}
