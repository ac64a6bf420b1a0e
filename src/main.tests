// These tests run the real main on a simulated machine.
import server/scenarios { CommandResult, run_command, start_command }

const dead_counter: Str = embed "../examples/dead-counter.txt"
const dead_counter_output: Str = embed "../test/golden/dead-counter.out"
const latin_1: [u8] = ['\n', 0xe9]

fn with_tool(scene: fn()) {
  files = [("dead-counter.txt", dead_counter.bytes), ("latin.txt", latin_1)]
  scenarios.run(main, autostart: false, files: files, scene)
}

// The two lines that most scenarios in these tests begin with.
pub const yard = "server boards offcuts queue\ncounter north south east"

// Plays a scenario, and checks all that it prints.
pub fn expect_output(input: Str, stdout: Str, exit_code: u8 = 0) {
  with_tool(() => {
    expect run_command("run -", input: input) == CommandResult { exit_code, stdout }
  })
}

// Checks that a scenario is refused as bad input, and that nothing but the error is printed.
pub fn expect_bad_input(input: Str, error: Str, command: Str = "run -") {
  with_tool(() => {
    expect run_command(command, input: input)
      == CommandResult { exit_code: 2, stderr: "lumberyard: {error}\n" }
  })
}

test "recovery prints the outcomes and the failed comparisons" with scenarios {
  with_tool(() => {
    expect run_command("run dead-counter.txt") == CommandResult { stdout: dead_counter_output }
    expect run_command("run -", input: dead_counter).stdout == dead_counter_output
  })
}

test "the trace shows the delayed request getting the forced no" with scenarios {
  with_tool(() => {
    lines = run_command("run dead-counter.txt --trace").stdout
    expect lines.ends_with("\n")
      and lines.contains(
        "   1405 ms    south -> queue: prepare shelf\n"
          + "   1410 ms    queue -> south: vote on shelf: no, forced [south is down]\n"
      )
  })
}

test "a run that leaves a server waiting exits with 1" with scenarios {
  with_tool(() => {
    result = run_command("run -", input: "{dead_counter}crash recovery at 0")
    expect result.exit_code == 1 and result.stdout.contains("table  committed")
    expect result.stdout.contains("Servers still waiting for an outcome\n  boards   table\n")
  })
}

test "a run that's cut short exits with 1 until every server has the outcome" with scenarios {
  order = "server a b\ncounter c\nrequest r from c at 0\nwrite a/x 1\nwrite b/x 1\n"
  (ending, exit_code, row) = each(
    ("stop at 6", 1, "r  undecided  a: no vote yet; b: no vote yet"),
    ("stop at 11", 1, "r  committed"),
    ("stop at 16", 1, "r  committed"),
    ("stop at 17", 0, "r  committed"),
    ("crash b at 6", 1, "r  undecided  a: yes; b: no vote yet"),
    ("crash b at 8", 1, "r  committed"),
    ("attempts 1\ndelay c to b by 400 from 0 until 140", 0, "r  aborted  b: no, forced"),
  )

  with_tool(() => {
    result = run_command("run -", input: order + ending)
    expect result.exit_code == exit_code and result.stdout.contains("\n  {row}\n")
  })
}

test "a generated day settles, and its seed repeats it" with scenarios {
  with_tool(() => {
    day = run_command("generate --seed 7 --requests 8").stdout
    result = run_command("run - --seed 3", input: day)
    expect result.exit_code == 0 and result.stdout.contains("order-8")
    expect run_command("run - --seed 3", input: day) == result
    expect run_command("run - --seed 4", input: day) != result
    expect run_command("generate --requests 0").exit_code == 2
  })
}

test "a negative seed exits with 2" with scenarios {
  with_tool(() => { expect run_command("run - --seed -1").exit_code == 2 })
}

test "a reader that goes away ends the tool with 141" with scenarios {
  with_tool(() => {
    process = start_command("run dead-counter.txt")
    process.close_output()
    expect process.wait_for_exit(1m) == 141
  })
}
