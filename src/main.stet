// curtail [--json] [--outage] [FILE]
//
// Reads a scenario or an outage as JSON, and prints its plan. Exits with 1 if it's refused, with 2
// for a wrong command line or input that can't be read, and with 3 if the plan couldn't be written.

must terminate

import cli
import io
import json
import system
import ./curtailment/curtailment { OutagePlan }
import ./report

// Decides which wind farms must reduce their output when shared cables are limited.
data Options {
  file: cli.FileOrDash?,  // the scenario or outage, as JSON; standard input if it's left out
  json: Bool,             // print the plan as JSON, and not as tables
  outage: Bool,           // read a whole outage, and not one scenario
}

Options is cli.Cli { file as "FILE" }

fn main() -> u8 {
  options = cli.read<Options>("curtail") catch e { return cli.report(e) }
  input = io.reader_or_stdin(options.file?.path()).read_all() catch e { return complain(2, "{e}") }
  if options.outage {
    outage = curtailment.read_outage(input) catch e { return complain(1, "{e}") }
    plan = curtailment.plan_outage(outage) catch e { return complain(1, "{e}") }
    if options.json { return print(add => add_as_json(plan, add)) }
    return print(add => add(report.outage_tables(plan)))
  }

  scenario = curtailment.read_scenario(input) catch e { return complain(1, "{e}") }
  plan = curtailment.plan(scenario) catch e { return complain(1, "{e}") }
  output = if options.json { json.pretty(json.encode(plan)) + "\n" } else { report.tables(plan) }
  print(add => add(output))
}

// Writes one period at a time, since the whole text would take three times the plan's own memory.
fn add_as_json(plan: OutagePlan, add: fn([u8]) fails io.Error) {
  add("\{\n  \"periods\": [")
  for at, period in plan.periods {
    if at > 0 { add(",") }
    add("\n{json.pretty(json.encode(period))}".replace("\n", "\n    "))
  }

  add("\n  ],")
  add("\n\"farms\": {json.pretty(json.encode(plan.farms))},".replace("\n", "\n  "))
  add("\n\"cables\": {json.pretty(json.encode(plan.cables))}".replace("\n", "\n  "))
  add("\n}\n")
}

// Returns the exit code.
fn print(fill: fn(fn([u8]) fails io.Error) fails io.Error) -> u8 {
  io.with_stdout(fill) catch e { return complain(3, "output was lost: {e}") }
  0
}

fn complain(exit_code: u8, message: Str) -> u8 {
  io.report(exit_code, "curtail: {system.unquoted_line(message)}")
}
