// Writes the command's input, and gives it to both the command and the library.
import json
import server/scenarios { CommandResult, run_command }
import ./curtailment/curtailment

// The JSON of `samples.skua(1000)`, unless a part is given. Each part is text, so that a test can
// write what no Scenario could hold. `s3` has the fields that follow S3's available output.
pub fn scenario_json(
  limits: Str = `"North": 1000`,
  fractions: Str = `"North": 1`,
  s3: Str = `"minimum_kw": 400`,
) -> Text {
  lines: List<Text> = [
    `{"cable_limits_kw": {` + limits + `}, "farms": [`,
    `{"name": "Skua", "connected": "2021-01-01", "fractions": {` + fractions + `}, "turbines": [`,
    `{"name": "S1", "available_kw": 1000, "minimum_kw": 400},`,
    `{"name": "S2", "available_kw": 1000, "minimum_kw": 400},`,
    `{"name": "S3", "available_kw": 1000, ` + s3 + `}]}]}`,
  ]

  lines.join("\n")
}

// The periods are on a line of their own, after the scenario's last.
pub fn outage_json(scenario: Str, periods: Str = `{"minutes": 60}`) -> Text {
  `{"scenario": ` + scenario + `, "start": "2027-03-01T06:00:00Z", "periods": [` + "\n{periods}]}"
}

// Returns the library's plan, and expects the command to print the same one.
pub fn plan_of(source: Str) -> curtailment.Plan {
  plan = curtailment.plan(curtailment.read_scenario(source))
  expect run_command("--json", input: source)
    == CommandResult { stdout: json.pretty(json.encode(plan)) + "\n" }
  plan
}

// Returns the library's refusal, and expects the command to give the same one, and no plan.
pub fn refusal_of(source: Str) -> Text? {
  _ = curtailment.plan(curtailment.read_scenario(source)) catch e {
    expect run_command("", input: source)
      == CommandResult { exit_code: 1, stderr: "curtail: {e}\n" }
    return "{e}"
  }

  none
}

// Returns the library's refusal, and expects the command to give the same one, and no output.
pub fn outage_refusal_of(source: Str) -> Text? {
  _ = curtailment.plan_outage(curtailment.read_outage(source)) catch e {
    expect run_command("--outage", input: source)
      == CommandResult { exit_code: 1, stderr: "curtail: {e}\n" }
    return "{e}"
  }

  none
}
