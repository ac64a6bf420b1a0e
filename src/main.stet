import cli
import io
import system
import ./generate
import ./scenario { Invalid }
import ./simulation
import ./summary
import ./timeline

// Simulates a lumberyard whose counters update several servers together.
data Options { command: Command }

type Command =
  | run(file: cli.FileOrDash, Run)  // play a scenario, from standard input if FILE is -
  | generate(Generate)              // print a made-up scenario with many faults

data Run {
  seed: u64 = 1,  // decides the network's delays and losses
  trace: Bool,    // show every message
}

data Generate {
  seed: u64 = 1,                         // decides the requests and the faults
  requests: generate.RequestCount = 20,  // how many requests to make up
}

Options is cli.Cli { command as "COMMAND" }
Run is cli.Cli
Generate is cli.Cli

const unsettled: u8 = 1
const bad_input: u8 = 2
const output_lost: u8 = 3

fn main() -> u8 {
  options = cli.read<Options>("lumberyard") catch e { return cli.report(e) }
  match options.command {
    :run(file, run) => run_file(file, run)
    :generate(day) => print_day(day)
  }
}

fn run_file(file: cli.FileOrDash, options: Run) -> u8 {
  plan = scenario.parse(read_text(file)) catch e {
    return match e {
      Invalid(invalid) => report_error(bad_input, "line {invalid.line_number}: {invalid.problem}")
      io.Error(reason) => report_error(bad_input, "{reason}")
    }
  }

  var is_settled = false
  io.with_stdout(add => {
    ending = simulation.run(plan, options.seed, (at, happening) => {
      add(timeline.describe(at, happening, options.trace))
    })

    totals = summary.summarize(plan, ending)
    add(totals.text)
    is_settled = totals.is_settled
  }) catch e {
    return report_lost_output(e)
  }

  if is_settled { 0 } else { unsettled }
}

fn print_day(options: Generate) -> u8 {
  io.with_stdout(add => generate.day(options.seed, options.requests, text => add(text))) catch e {
    return report_lost_output(e)
  }

  0
}

// This reads by lines so that it can name one that isn't UTF-8. It joins them again, and doesn't
// parse as it goes, so that a file in the wrong encoding is refused for that before anything else.
//
// Both this and `parse` drop a CR from each line's end. That's what lets one stray CR through
// before a CR LF, or at the end of the file.
fn read_text(file: cli.FileOrDash) -> Text {
  var text = "", line_number = 0
  io.reader_or_stdin(file.path()).each_line(line => {
    line_number += 1
    text.add(line.utf8() else fail Invalid { line_number, problem: "this isn't UTF-8" })
    text.push('\n')
  })

  text
}

fn report_lost_output(e: io.Error) -> u8 {
  report_error(output_lost, "the output is incomplete: {e}")
}

fn report_error(exit_code: u8, message: Str) -> u8 {
  io.report(exit_code, "lumberyard: {system.unquoted_line(message)}")
}
