// curtail [--json] [--outage] [FILE]
//
// Reads a scenario or an outage as JSON, and prints its plan. Exits with 1 if it's refused, with 2
// for a wrong command line or input that can't be read, and with 3 if the plan couldn't be written.

must terminate

import cli
import io
import json
import system
import ./curtailment/curtailment
import ./report

// Decides which wind farms must reduce their output when shared cables are limited.
data Options {
  file: cli.FileOrDash?,  // the scenario or outage, as JSON; standard input if it's left out
  json: Bool,             // print the plan as JSON, and not as tables
  outage: Bool,           // read a whole outage, and not one scenario
}

Options is cli.Cli { file as "FILE" }

fn main() -> u8 {
  options = cli.read<Options>("curtail") catch e { return cli.report(e) }
  input = io.reader_or_stdin(options.file?.path()).read_all() catch e { return complain(2, "{e}") }
  output = output_for(input, options) catch e { return complain(1, "{e}") }
  io.with_stdout(add => add(output)) catch e { return complain(3, "output was lost: {e}") }
  0
}

fn output_for(input: [u8], options: Options) -> Text {
  if options.outage {
    plan = curtailment.plan_outage(curtailment.read_outage(input))
    if options.json { json.pretty(json.encode(plan)) + "\n" } else { report.outage_tables(plan) }
  } else {
    plan = curtailment.plan(curtailment.read_scenario(input))
    if options.json { json.pretty(json.encode(plan)) + "\n" } else { report.tables(plan) }
  }
}

fn complain(exit_code: u8, message: Str) -> u8 {
  io.report(exit_code, "curtail: {system.unquoted_line(message)}")
}
