// These tests run the real main on a simulated machine.
import server/scenarios { CommandResult, run_command, start_command }

const dead_counter: Str = embed "../examples/dead-counter.txt"
const dead_counter_output: Str = embed "../test/golden/dead-counter.out"
const latin_1: [u8] = ['\n', 0xe9]

fn with_tool(scene: fn()) {
  files = [("dead-counter.txt", dead_counter.bytes), ("latin.txt", latin_1)]
  scenarios.run(main, autostart: false, files: files, scene)
}

// The two lines that most scenarios in these tests begin with.
pub const yard = "server boards offcuts queue\ncounter north south east"

// Plays a scenario, and checks all that it prints.
pub fn expect_output(input: Str, stdout: Str, exit_code: u8 = 0) {
  with_tool(() => {
    expect run_command("run -", input: input) == CommandResult { exit_code, stdout }
  })
}

// Checks that a scenario is refused as bad input, and that nothing but the error is printed.
pub fn expect_bad_input(input: Str, error: Str, command: Str = "run -") {
  with_tool(() => {
    expect run_command(command, input: input)
      == CommandResult { exit_code: 2, stderr: "lumberyard: {error}\n" }
  })
}

test "recovery prints the outcomes and the failed comparisons" with scenarios {
  with_tool(() => {
    expect run_command("run dead-counter.txt") == CommandResult { stdout: dead_counter_output }
    expect run_command("run -", input: dead_counter).stdout == dead_counter_output
  })
}

test "the trace shows the delayed request getting the forced no" with scenarios {
  with_tool(() => {
    lines = run_command("run dead-counter.txt --trace").stdout
    expect lines.ends_with("\n")
      and lines.contains(
        "   1405 ms    south -> queue: prepare shelf\n"
          + "   1410 ms    queue -> south: vote on shelf: no, forced [south is down]\n"
      )
  })
}

test "a run that leaves a server waiting exits with 1" with scenarios {
  with_tool(() => {
    result = run_command("run -", input: "{dead_counter}crash recovery at 0")
    expect result.exit_code == 1 and result.stdout.contains("table  committed")
    expect result.stdout.contains("Servers still waiting for an outcome\n  boards   table\n")
  })
}

test "a run that's cut short exits with 1 until every server has the outcome" with scenarios {
  order = "server a b\ncounter c\nrequest r from c at 0\nwrite a/x 1\nwrite b/x 1\n"
  (ending, exit_code, row) = each(
    ("stop at 6", 1, "r  undecided  a: no vote yet; b: no vote yet"),
    ("stop at 11", 1, "r  committed"),
    ("stop at 16", 1, "r  committed"),
    ("stop at 17", 0, "r  committed"),
    ("crash b at 6", 1, "r  undecided  a: yes; b: no vote yet"),
    ("crash b at 8", 1, "r  committed"),
    ("attempts 1\ndelay c to b by 400 from 0 until 140", 0, "r  aborted  b: no, forced"),
  )

  with_tool(() => {
    result = run_command("run -", input: order + ending)
    expect result.exit_code == exit_code and result.stdout.contains("\n  {row}\n")
  })
}

test "a generated day settles, and its seed repeats it" with scenarios {
  with_tool(() => {
    day = run_command("generate --seed 7 --requests 8").stdout
    result = run_command("run - --seed 3", input: day)
    expect result.exit_code == 0 and result.stdout.contains("order-8")
    expect run_command("run - --seed 3", input: day) == result
    expect run_command("run - --seed 4", input: day) != result
    expect run_command("generate --requests 0").exit_code == 2
  })
}

test "a negative seed exits with 2" with scenarios {
  with_tool(() => { expect run_command("run - --seed -1").exit_code == 2 })
}

test "a reader that goes away ends the tool with 141" with scenarios {
  with_tool(() => {
    process = start_command("run dead-counter.txt")
    process.close_output()
    expect process.wait_for_exit(1m) == 141
  })
}

test "requests after a correction see the corrected value" with scenarios {
  input = """
    {yard}
    set boards/oak 2400mm
    request table from north at 0
      subtract boards/oak 600mm
    set boards/oak 1500mm at 100
    request bench from south at 200
      subtract boards/oak 1600mm
    request shelf from south at 300
      subtract boards/oak 500mm
    """
  stdout = """
          0 ms  north sends table to boards
         12 ms  north: table committed
                  boards: yes, oak becomes 1800mm
        100 ms  boards sets oak to 1500mm (was 1800mm)
        200 ms  south sends bench to boards
        212 ms  south: bench aborted
                  boards: no, oak is 1500mm (can't subtract 1600mm)
        300 ms  south sends shelf to boards
        312 ms  south: shelf committed
                  boards: yes, oak becomes 1000mm

    Requests
      table  committed  boards: oak becomes 1800mm
      bench  aborted    boards: no, oak is 1500mm (can't subtract 1600mm)
      shelf  committed  boards: oak becomes 1000mm

    Cells
      boards/oak  1000mm

    """
  expect_output(input, stdout)
}

test "a correction needs no counter, and may create or remove a cell" with scenarios {
  input = """
    {yard}
    set boards/oak free
    set boards/ash free
    crash north at 0
    crash south at 0
    set boards/elm 900mm at 50
    set boards/elm 800mm at 50
    set boards/oak - at 20  # split
    set boards/ash free at 60
    set queue/saw - at 70
    """
  stdout = """
          0 ms  north crashes
          0 ms  south crashes
         20 ms  boards sets oak to - (was free)
         50 ms  boards sets elm to 900mm (was -)
         50 ms  boards sets elm to 800mm (was 900mm)
         60 ms  boards sets ash to free (was free)
         70 ms  queue sets saw to - (was -)

    Cells
      boards/ash  free
      boards/elm  800mm

    """
  expect_output(input, stdout)
}

test "a correction survives a crash, and a server that's down makes none" with scenarios {
  input = """
    {yard}
    set boards/oak 2400mm
    set boards/oak 2000mm at 100
    crash boards at 100
    set boards/oak 1000mm at 100
    set boards/oak 500mm at 200
    restart boards at 200
    set boards/elm 900mm at 200
    request look from north at 300
      read boards/oak
      read boards/elm
    """
  stdout = """
        100 ms  boards sets oak to 2000mm (was 2400mm)
        100 ms  boards crashes
        100 ms  boards is down, and can't set oak
        200 ms  boards is down, and can't set oak
        200 ms  boards restarts
        200 ms  boards sets elm to 900mm (was -)
        300 ms  north sends look to boards
        312 ms  north: look committed
                  boards: yes, oak is 2000mm, elm is 900mm

    Requests
      look  committed

    Corrections not made
      boards/oak to 1000mm at 100 ms: the server was down
      boards/oak to 500mm at 200 ms: the server was down

    Cells
      boards/elm  900mm
      boards/oak  2000mm

    """
  expect_output(input, stdout)
}

test "a correction is in time for a request that's on its way" with scenarios {
  input = """
    {yard}
    set boards/oak 500mm
    request table from north at 0
      subtract boards/oak 600mm
      append queue/saw table
    set boards/oak 2400mm at 5
    set boards/elm 900mm at 10
    """
  stdout = """
          0 ms  north sends table to boards, queue
          5 ms  boards sets oak to 2400mm (was 500mm)
         10 ms  boards sets elm to 900mm (was -)
         12 ms  north: table committed
                  boards: yes, oak becomes 1800mm
                  queue: yes, saw gains table at place 1

    Requests
      table  committed  boards: oak becomes 1800mm; queue: saw gains table at place 1

    Cells
      boards/elm  900mm
      boards/oak  1800mm
      queue/saw   table

    """
  expect_output(input, stdout)
}

test "a correction after the stop never happens" with scenarios {
  input = """
    {yard}
    set boards/oak 2000mm at 100
    set boards/oak 1000mm at 101
    stop at 100
    """
  stdout = """
        100 ms  boards sets oak to 2000mm (was -)

    Stopped at 100 ms.

    Cells
      boards/oak  2000mm

    """
  expect_output(input, stdout)
}

test "a queue may get an entry that begins with a hash by a correction" with scenarios {
  input = """
    {yard}
    set queue/saw table,shelf
    set queue/saw shelf,#5,table at 10
    request next from north at 100
      take queue/saw #5
    request order from south at 200
      append queue/saw no#6
    """
  stdout = """
         10 ms  queue sets saw to shelf,#5,table (was table,shelf)
        100 ms  north sends next to queue
        112 ms  north: next committed
                  queue: yes, saw gives shelf
        200 ms  south sends order to queue
        212 ms  south: order committed
                  queue: yes, saw gains no#6 at place 3

    Requests
      next   committed  queue: saw gives shelf
      order  committed  queue: saw gains no#6 at place 3

    Cells
      queue/saw  #5,table,no#6

    """
  expect_output(input, stdout)
}

test "a correction is refused from a yes until its server learns the outcome" with scenarios {
  input = """
    {yard}
    set boards/oak 2400mm
    request table from north at 0
      subtract boards/oak 600mm
    set boards/oak 100mm at 6
    set boards/oak - at 10
    set boards/oak 200mm at 17
    set boards/oak 1500mm at 18
    """
  stdout = """
          0 ms  north sends table to boards
          6 ms  boards has oak locked, and can't set it
         10 ms  boards has oak locked, and can't set it
         12 ms  north: table committed
                  boards: yes, oak becomes 1800mm
         17 ms  boards has oak locked, and can't set it
         18 ms  boards sets oak to 1500mm (was 1800mm)

    Requests
      table  committed  boards: oak becomes 1800mm

    Cells
      boards/oak  1500mm

    """
  expect_output(input, stdout)
}

test "the summary lists a correction that met a lock" with scenarios {
  input = """
    server boards queue
    counter north
    set boards/oak 2400mm
    request table from north at 0
      subtract boards/oak 600mm
      append queue/saw table
    set boards/oak - at 1000
    crash queue at 1
    restart queue at 5000
    """
  stdout = """
          0 ms  north sends table to boards, queue
          1 ms  queue crashes
       1000 ms  boards has oak locked, and can't set it
       5000 ms  queue restarts
       5022 ms  north: table committed
                  boards: yes, oak becomes 1800mm
                  queue: yes, saw gains table at place 1
       5032 ms  recovery: table committed
                  boards: yes, oak becomes 1800mm
                  queue: yes, saw gains table at place 1

    Requests
      table  committed  boards: oak becomes 1800mm; queue: saw gains table at place 1

    Corrections not made
      boards/oak to - at 1000 ms: the cell was locked

    Cells
      boards/oak  1800mm
      queue/saw   table

    """
  expect_output(input, stdout)
}

test "the summary lists the refused corrections that no later one made good" with scenarios {
  input = """
    server boards offcuts
    counter north
    set boards/oak 2400mm
    set boards/oak 1500mm at 50
    crash offcuts at 0
    set offcuts/oak 300mm at 1
    set boards/oak 2000mm at 2
    crash boards at 3
    set boards/elm 900mm at 4
    restart boards at 5
    set boards/elm 800mm at 6
    request table from north at 10
      subtract boards/oak 600mm
      add offcuts/count 1
    set boards/oak 1400mm at 200
    stop at 100
    """
  stdout = """
          0 ms  offcuts crashes
          1 ms  offcuts is down, and can't set oak
          2 ms  boards sets oak to 2000mm (was 2400mm)
          3 ms  boards crashes
          4 ms  boards is down, and can't set elm
          5 ms  boards restarts
          6 ms  boards sets elm to 800mm (was -)
         10 ms  north sends table to boards, offcuts
         50 ms  boards has oak locked, and can't set it

    Stopped at 100 ms.

    Requests
      table  undecided  boards: yes, oak becomes 1400mm; offcuts: no vote yet

    Servers still waiting for an outcome
      boards  table

    Corrections not made
      offcuts/oak to 300mm at 1 ms: the server was down
      boards/oak to 1500mm at 50 ms: the cell was locked

    Cells
      boards/elm  800mm
      boards/oak  2000mm

    """
  expect_output(input, stdout, exit_code: 1)
}
