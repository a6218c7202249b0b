// What the command prints, and its exit codes. The tests of its input are in command_*.tests.
import server/scenarios { CommandResult, run_command, write_file }
import ./command_helpers { outage_json, plan_of, scenario_json }
import ./curtailment/samples

// Lets the scene run the real main, on a simulated machine.
pub fn with_tool(scene: fn()) { scenarios.run(main, autostart: false, scene) }

const scenario_example: [u8] = embed "../examples/scenario.json"
const outage_example: [u8] = embed "../examples/outage.json"

// Gannet leaves 17,000 kW on the north cable, which is half of what Puffin and Skua would put on
// it.
test "prints the example's plan as tables" with scenarios {
  expected = """
    Farm    Full kW  Allowance kW  Bottleneck
    Gannet   16,000        16,000
    Puffin   24,000        12,000  North export
    Skua     20,000        10,000  North export
    Tern     15,000        15,000

    Farm    Turbine  Target kW  Status    Bottleneck
    Gannet  G1           8,000  full
    Gannet  G2           8,000  full
    Gannet  G3               0  low wind
    Puffin  P1           6,000  reduced   North export
    Puffin  P2           6,000  reduced   North export
    Skua    S1          10,000  full
    Skua    S2               0  stopped   North export
    Tern    T1          15,000  full

    Cable         Limit kW  Load kW
    North export    33,000   33,000
    South export    40,000   20,000
    """
  with_tool(() => {
    expect run_command("", input: scenario_example) == CommandResult { stdout: expected + "\n" }
  })
}

test "prints the plan as JSON, for a file or for standard input" with scenarios {
  plan = [
    `{"farms":[{"name":"Skua","full_kw":3000,"allowance_kw":600,"bottleneck":"North","turbines":[`,
    `{"name":"S1","target_kw":600,"status":"reduced","bottleneck":"North"},`,
    `{"name":"S2","target_kw":0,"status":"stopped","bottleneck":"North"},`,
    `{"name":"S3","target_kw":0,"status":"stopped","bottleneck":"North"}]}],`,
    `"cables":[{"name":"North","limit_kw":300,"load_kw":300}]}`,
  ].join("")
  expected = CommandResult { stdout: json.pretty(plan) + "\n" }
  source = scenario_json(limits: `"North": 300`, fractions: `"North": 0.5`)
  with_tool(() => {
    write_file("in.json", source)
    expect run_command("--json in.json") == expected
    expect run_command("--json", input: source) == expected
    expect run_command("--json -", input: source) == expected
  })
}

test "the JSON spells each status as README.md does" with scenarios {
  with_tool(() => {
    printed = json.parse(run_command("--json", input: scenario_example).stdout)
    var statuses = List<Text>()
    for farm in printed.at("farms").items() {
      for turbine in farm.at("turbines").items() { statuses.push(turbine.at("status").text()) }
    }

    expect statuses == ["full", "full", "low_wind", "reduced", "reduced", "full", "stopped", "full"]
  })
}

test "the library plans a scenario as the command does, whether it's read or built" with scenarios {
  with_tool(() => {
    expect plan_of(scenario_json()) == curtailment.plan(samples.skua(1000))
    expect plan_of(scenario_json(fractions: `"North": 0.5`)).farms[0].allowance_kw == 2000
  })
}

test "prints an outage's periods and its account as tables" with scenarios {
  expected = """
    Start                 Farm    Full kW  Allowance kW  Bottleneck
    2027-03-01T06:00:00Z  Skua      4,000         1,000  North
    2027-03-01T06:00:00Z  Gannet    3,000         3,000
    2027-03-01T07:30:00Z  Skua      4,000         1,900  North
    2027-03-01T07:30:00Z  Gannet    2,100         2,100
    2027-03-01T08:00:00Z  Skua      4,000         3,000  South
    2027-03-01T08:00:00Z  Gannet    2,100         2,100

    Farm    Delivered kWh  Lost kWh
    Skua            5,450     6,550
    Gannet          7,650         0

    Farm  Bottleneck  Lost kWh
    Skua  North          5,550
    Skua  South          1,000

    Farm    Turbine  Stops  Stopped minutes
    Skua    S1           0                0
    Skua    S2           1              120
    Gannet  G1           0                0

    Cable  Lost kWh  Bottleneck minutes
    North     5,550                 120
    South     1,000                  60
    """
  with_tool(() => {
    expect run_command("--outage", input: outage_example)
      == CommandResult { stdout: expected + "\n" }
  })
}

test "prints an outage's periods and its account as JSON" with scenarios {
  expected = [
    `{"periods":[{"start":"2027-03-01T05:00:00Z","minutes":30,"plan":`,
    json.encode(curtailment.plan(samples.skua(1000))),
    `}],"farms":[{"name":"Skua","delivered_kwh":500,"lost_kwh":1000,`,
    `"lost_kwh_by_cable":{"North":1000},"turbines":[{"name":"S1","stops":0,"stopped_minutes":0},`,
    `{"name":"S2","stops":0,"stopped_minutes":0},{"name":"S3","stops":1,"stopped_minutes":30}]}],`,
    `"cables":[{"name":"North","lost_kwh":1000,"bottleneck_minutes":30}]}`,
  ].join("")
  source = outage_json(scenario_json(), `{"minutes": 30, "cable_limits_kw": {"North": 1000}}`)
    .replace("Z", "+01:00")
  with_tool(() => {
    expect run_command("--outage --json", input: source)
      == CommandResult { stdout: json.pretty(expected) + "\n" }
  })
}

test "the library plans an outage as the command does, whether it's read or built" with scenarios {
  limits = [1000, 3000, 1000, 3000, 1000]
  built =
    curtailment.plan_outage(samples.outage_of(samples.skua(), limits.map(kw => samples.north(kw))))
  period = `{"minutes": 60, "cable_limits_kw": {"North": LIMIT}}`
  source =
    outage_json(scenario_json(), limits.map(kw => period.replace("LIMIT", "{kw}")).join(", "))
  expect curtailment.plan_outage(curtailment.read_outage(source)) == built
  with_tool(() => {
    expect run_command("--json --outage", input: source)
      == CommandResult { stdout: json.pretty(json.encode(built)) + "\n" }
  })
}

test "a missing file or a wrong option exits with 2" with scenarios {
  with_tool(() => {
    expect run_command("x")
      == CommandResult { exit_code: 2, stderr: "curtail: \"x\": no such file or folder\n" }
    write_file("in.json", scenario_json())
    expect run_command("--fast in.json").exit_code == 2
  })
}
