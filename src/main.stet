// curtail [--json] [FILE]
//
// Reads a scenario as JSON, and prints its plan. Exits with 1 if the scenario is refused, with 2
// for a wrong command line or input that can't be read, and with 3 if the plan couldn't be written.

must terminate

import cli
import io
import json
import system
import ./curtailment/curtailment
import ./report

// Decides which wind farms must reduce their output when shared cables are limited.
data Options {
  file: cli.FileOrDash?,  // the scenario, as JSON; standard input if it's left out
  json: Bool,             // print the plan as JSON, and not as tables
}

Options is cli.Cli { file as "FILE" }

fn main() -> u8 {
  options = cli.read<Options>("curtail") catch e { return cli.report(e) }
  input = io.reader_or_stdin(options.file?.path()).read_all() catch e { return complain(2, "{e}") }
  scenario = curtailment.read_scenario(input) catch e { return complain(1, "{e}") }
  plan = curtailment.plan(scenario) catch e { return complain(1, "{e}") }
  output = if options.json { json.pretty(json.encode(plan)) + "\n" } else { report.tables(plan) }
  io.with_stdout(add => add(output)) catch e { return complain(3, "output was lost: {e}") }
  0
}

fn complain(exit_code: u8, message: Str) -> u8 {
  io.report(exit_code, "curtail: {system.unquoted_line(message)}")
}
