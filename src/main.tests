// These tests run the real main on a simulated machine.
import server/scenarios { CommandResult, run_command, write_file }
import ./curtailment/samples

// The JSON of `samples.skua(1000)`, unless a part is given. Each part is text, so that a test can
// write what no Scenario could hold. `s3` has the fields that follow S3's available output.
fn scenario_json(
  limits: Str = `"North": 1000`,
  fractions: Str = `"North": 1`,
  s3: Str = `"minimum_kw": 400`,
) -> Text {
  lines: List<Text> = [
    `{"cable_limits_kw": {` + limits + `}, "farms": [`,
    `{"name": "Skua", "connected": "2021-01-01", "fractions": {` + fractions + `}, "turbines": [`,
    `{"name": "S1", "available_kw": 1000, "minimum_kw": 400},`,
    `{"name": "S2", "available_kw": 1000, "minimum_kw": 400},`,
    `{"name": "S3", "available_kw": 1000, ` + s3 + `}]}]}`,
  ]

  lines.join("\n")
}

// The periods are on a line of their own, after the scenario's last.
fn outage_json(scenario: Str, periods: Str = `{"minutes": 60}`) -> Text {
  `{"scenario": ` + scenario + `, "start": "2027-03-01T06:00:00Z", "periods": [` + "\n{periods}]}"
}

fn with_tool(scene: fn()) { scenarios.run(main, autostart: false, scene) }

test "prints the plan as JSON, for a file or for standard input" with scenarios {
  plan = [
    `{"farms":[{"name":"Skua","full_kw":3000,"allowance_kw":600,"bottleneck":"North","turbines":[`,
    `{"name":"S1","target_kw":600,"status":"reduced","bottleneck":"North"},`,
    `{"name":"S2","target_kw":0,"status":"stopped","bottleneck":"North"},`,
    `{"name":"S3","target_kw":0,"status":"stopped","bottleneck":"North"}]}],`,
    `"cables":[{"name":"North","limit_kw":300,"load_kw":300}]}`,
  ].join("")
  expected = CommandResult { stdout: json.pretty(plan) + "\n" }
  source = scenario_json(limits: `"North": 300`, fractions: `"North": 0.5`)
  with_tool(() => {
    write_file("in.json", source)
    expect run_command("--json in.json") == expected
    expect run_command("--json", input: source) == expected
    expect run_command("--json -", input: source) == expected
  })
}

test "the JSON spells each status as README.md does" with scenarios {
  with_tool(() => {
    printed = json.parse(run_command("--json", input: scenario_example).stdout)
    var statuses = List<Text>()
    for farm in printed.at("farms").items() {
      for turbine in farm.at("turbines").items() { statuses.push(turbine.at("status").text()) }
    }

    expect statuses == ["full", "full", "low_wind", "reduced", "reduced", "full", "stopped", "full"]
  })
}

test "a scenario that's cut short, or has a value of the wrong kind, is refused" with scenarios {
  with_tool(() => {
    expect refusal_of(scenario_json().replace("]}]}", "")) == "must be JSON, but ends too soon"
    expect refusal_of(scenario_json(s3: `"minimum_kw": 400.5`))
      == `"farms[0].turbines[2].minimum_kw": must be a whole number`
    expect refusal_of(scenario_json().replace("01-01", "02-30"))
      == `"farms[0].connected": must be a date, such as 2026-01-02`
  })
}

test "a cable that a farm crosses needs a limit" with scenarios {
  with_tool(() => {
    expect refusal_of(scenario_json(fractions: `"East": 0.5`))
      == `farm "Skua" crosses "East", which has no limit`
  })
}

test "a scenario's field can't be left out" with scenarios {
  with_tool(() => {
    for (left_out, path) in [
      (`"cable_limits_kw": {"North": 1000},`, "cable_limits_kw"),
      (`"connected": "2021-01-01",`, "farms[0].connected"),
      (`"fractions": {"North": 1},`, "farms[0].fractions"),
      (`"available_kw": 1000,`, "farms[0].turbines[0].available_kw"),
      (`, "minimum_kw": 400`, "farms[0].turbines[0].minimum_kw"),
    ] {
      expect refusal_of(scenario_json().replace(left_out, "")) == "\"{path}\": is needed"
    }
  })
}

// In each case the culprit isn't the first of its list.
test "a refusal names the farm and the turbine that are at fault" with scenarios {
  tern = `, {"name": "Tern", "connected": "2021-05-01", "fractions": {}, "turbines": []}`
  huge = `{"name": "T1", "available_kw": 1000000000, "minimum_kw": 0}, `
    + `{"name": "T2", "available_kw": 1, "minimum_kw": 0}`
  with_tool(() => {
    expect refusal_of(scenario_json().replace("]}]}", "]}" + tern + tern + "]}"))
      == `two farms are named "Tern"`
    expect refusal_of(scenario_json().replace("S3", "S2"))
      == `farm "Skua" has two turbines named "S2"`
    expect refusal_of(scenario_json().replace("]}]}", "]}" + tern.replace("[]", "[{huge}]") + "]}"))
      == `farm "Tern" can give more than 1,000,000,000 kW`
  })
}

test "a missing file or a wrong option exits with 2" with scenarios {
  with_tool(() => {
    expect run_command("x")
      == CommandResult { exit_code: 2, stderr: "curtail: \"x\": no such file or folder\n" }
    write_file("in.json", scenario_json())
    expect run_command("--fast in.json").exit_code == 2
  })
}

const scenario_example: [u8] = embed "../examples/scenario.json"

// Gannet leaves 17,000 kW on the north cable, which is half of what Puffin and Skua would put on
// it.
test "prints the example's plan as tables" with scenarios {
  expected = """
    Farm    Full kW  Allowance kW  Bottleneck
    Gannet   16,000        16,000
    Puffin   24,000        12,000  North export
    Skua     20,000        10,000  North export
    Tern     15,000        15,000

    Farm    Turbine  Target kW  Status    Bottleneck
    Gannet  G1           8,000  full
    Gannet  G2           8,000  full
    Gannet  G3               0  low wind
    Puffin  P1           6,000  reduced   North export
    Puffin  P2           6,000  reduced   North export
    Skua    S1          10,000  full
    Skua    S2               0  stopped   North export
    Tern    T1          15,000  full

    Cable         Limit kW  Load kW
    North export    33,000   33,000
    South export    40,000   20,000
    """
  with_tool(() => {
    expect run_command("", input: scenario_example) == CommandResult { stdout: expected + "\n" }
  })
}

test "a name can't put a control character on the screen" with scenarios {
  with_tool(() => {
    printed = run_command("", input: scenario_json().replace("Skua", `Sk\u001bua`))
    expect printed.exit_code == 0 and not printed.stdout.has(27)
  })
}

// Gives North this fraction and this limit. South is listed first, so that an answer can't be right
// just by naming the first cable. S3 has no minimum, so that every kilowatt of room shows.
fn with_north(fraction: Str = "0.5", limit: Str = "1000") -> Text {
  scenario_json(
    limits: `"South": 90000, "North": ` + limit,
    fractions: `"South": 0.5, "North": ` + fraction,
    s3: `"minimum_kw": 0`,
  )
}

// Returns the library's plan, and expects the command to print the same one.
fn plan_of(source: Str) -> curtailment.Plan {
  plan = curtailment.plan(curtailment.read_scenario(source))
  expect run_command("--json", input: source)
    == CommandResult { stdout: json.pretty(json.encode(plan)) + "\n" }
  plan
}

// Returns the library's refusal, and expects the command to give the same one, and no plan.
fn refusal_of(source: Str) -> Text? {
  _ = curtailment.plan(curtailment.read_scenario(source)) catch e {
    expect run_command("", input: source)
      == CommandResult { exit_code: 1, stderr: "curtail: {e}\n" }
    return "{e}"
  }

  none
}

test "the library plans a scenario as the command does, whether it's read or built" with scenarios {
  with_tool(() => {
    expect plan_of(scenario_json()) == curtailment.plan(samples.skua(1000))
    expect plan_of(scenario_json(fractions: `"North": 0.5`)).farms[0].allowance_kw == 2000
  })
}

fn allowance_of(source: Str) -> Int { plan_of(source).farms[0].allowance_kw }

test "a long fraction is rounded up, and the plan and its loads go by that" with scenarios {
  with_tool(() => {
    plan = plan_of(with_north("0.3333333333333333"))
    expect plan.farms[0].allowance_kw == 2999 and plan.farms[0].bottleneck == "North"
    expect plan.cables.map(cable => cable.load_kw) == [1500, 1000]
  })
}

test "any digit but 0 rounds a fraction up, however far out it is" with scenarios {
  with_tool(() => {
    expect allowance_of(with_north("0.1000000000000000", "250")) == 2500
    expect allowance_of(with_north("0.1000000001", "250")) == 2499
    expect allowance_of(with_north("0.1" + "0".repeat(40) + "1", "250")) == 2499
  })
}

test "a fraction may have an exponent, or round up to 1" with scenarios {
  larger = with_north("SHARE", "1").replace(`"available_kw": 1000`, `"available_kw": 20000`)
  with_tool(() => {
    expect allowance_of(larger.replace("SHARE", "3.3333333333333335e-05")) == 29_999
    expect allowance_of(larger.replace("SHARE", "0.9999999999")) == 1
  })
}

test "zero stays zero, and the least fraction above it still counts" with scenarios {
  with_tool(() => {
    for zero in [
      "0.0000000000000000", "-0.0", "0e99999999999999999999", "-0E-99999999999999999999",
    ] {
      uncut = plan_of(with_north(zero, "0")).farms[0]
      expect uncut.allowance_kw == 3000 and uncut.bottleneck is none
    }

    stopped = plan_of(with_north("0.000000001", "0")).farms[0]
    expect stopped.allowance_kw == 0 and stopped.bottleneck == "North"
  })
}

test "a fraction's refusal names its farm and its cable" with scenarios {
  too_small = "is too small: write 0, or at least 0.000000001"
  (fraction, reason) = each(
    ("1.5", "must be 0 to 1"),
    ("1.2", "must be 0 to 1"),
    ("1.0000000000000002", "must be 0 to 1"),
    ("1e99999999999999999999", "must be 0 to 1"),
    ("-0.5", "must be 0 to 1"),
    ("-0.1", "must be 0 to 1"),
    ("-1e-17", "must be 0 to 1"),
    ("1e-17", too_small),
    ("0.0000000009", too_small),
    ("1e-99999999999999999999", too_small),
    ("null", "is null"),
    (`{"a": 1, "a": 2}`, "must be a number"),
    (`0.5, "North": 0.5`, "appears twice"),
  )
  with_tool(() => {
    expect refusal_of(with_north(fraction))
      == `the fraction of farm "Skua" on cable "North" ` + reason
  })
}

test "a limit's refusal names its cable" with scenarios {
  (limit, reason) = each(
    ("-5", "must be 0 to 1000000000"),
    ("-1", "must be 0 to 1000000000"),
    ("1000.5", "must be a whole number"),
    ("1000000001", "must be 0 to 1000000000"),
    (`1000, "North": 1000`, "appears twice"),
  )
  with_tool(() => {
    expect refusal_of(with_north(limit: limit)) == `the limit of cable "North" ` + reason
  })
}

test "a fraction's refusal gives the position of a farm with no usable name" with scenarios {
  name =
    each("", `"name": "",`, `"name": "\t",`, `"name": "\u200e",`, `"name": 5,`, `"name": null,`)
  source =
    with_north("1.2").replace(`"name": "Skua",`, "").replace(`"turbines"`, name + `"turbines"`)
  with_tool(() => {
    expect refusal_of(source) == `the fraction of farms[0] on cable "North" must be 0 to 1`
  })
}

test "of two faults in the JSON, the first is reported" with scenarios {
  with_tool(() => {
    expect refusal_of(with_north("2").replace(`"turbines"`, `"fractions": {}, "turbines"`))
      == `the fraction of farm "Skua" on cable "North" must be 0 to 1`
    expect refusal_of(with_north("2").replace("01-01", "09-31"))
      == `"farms[0].connected": must be a date, such as 2026-01-02`
  })
}

test "a blank name is refused, as a cable's, a farm's or a turbine's" with scenarios {
  blank = json.quote(each("", "   ", "\t"))
  with_tool(() => {
    expect refusal_of(scenario_json().replace(`"North"`, blank)) == "a cable has a blank name"
    expect refusal_of(scenario_json(limits: "\"North\": 1000, {blank}: 5"))
      == "a cable has a blank name"
    expect refusal_of(scenario_json(fractions: "\"North\": 1, {blank}: 0"))
      == `farm "Skua" crosses a cable with a blank name`
    expect refusal_of(scenario_json().replace(`"Skua"`, blank))
      == "the farm at farms[0] has a blank name"
    expect refusal_of(scenario_json().replace(`"S1"`, blank))
      == `farm "Skua" has a turbine with a blank name`
  })
}

test "any other name keeps its white space" with scenarios {
  with_tool(() => {
    farm = plan_of(scenario_json().replace("North", " North")).farms[0]
    expect farm.allowance_kw == 1000 and farm.bottleneck == " North"
    expect refusal_of(scenario_json(fractions: `"North": 1, "North ": 0`))
      == `farm "Skua" crosses "North ", which has no limit`
  })
}

const outage_example: [u8] = embed "../examples/outage.json"

test "prints an outage's periods and its account as tables" with scenarios {
  expected = """
    Start                 Farm    Full kW  Allowance kW  Bottleneck
    2027-03-01T06:00:00Z  Skua      4,000         1,000  North
    2027-03-01T06:00:00Z  Gannet    3,000         3,000
    2027-03-01T07:30:00Z  Skua      4,000         1,900  North
    2027-03-01T07:30:00Z  Gannet    2,100         2,100
    2027-03-01T08:00:00Z  Skua      4,000         3,000  South
    2027-03-01T08:00:00Z  Gannet    2,100         2,100

    Farm    Delivered kWh  Lost kWh
    Skua            5,450     6,550
    Gannet          7,650         0

    Farm  Bottleneck  Lost kWh
    Skua  North          5,550
    Skua  South          1,000

    Farm    Turbine  Stops  Stopped minutes
    Skua    S1           0                0
    Skua    S2           1              120
    Gannet  G1           0                0

    Cable  Lost kWh  Bottleneck minutes
    North     5,550                 120
    South     1,000                  60
    """
  with_tool(() => {
    expect run_command("--outage", input: outage_example)
      == CommandResult { stdout: expected + "\n" }
  })
}

test "prints an outage's periods and its account as JSON" with scenarios {
  expected = [
    `{"periods":[{"start":"2027-03-01T05:00:00Z","minutes":30,"plan":`,
    json.encode(curtailment.plan(samples.skua(1000))),
    `}],"farms":[{"name":"Skua","delivered_kwh":500,"lost_kwh":1000,`,
    `"lost_kwh_by_cable":{"North":1000},"turbines":[{"name":"S1","stops":0,"stopped_minutes":0},`,
    `{"name":"S2","stops":0,"stopped_minutes":0},{"name":"S3","stops":1,"stopped_minutes":30}]}],`,
    `"cables":[{"name":"North","lost_kwh":1000,"bottleneck_minutes":30}]}`,
  ].join("")
  source = outage_json(scenario_json(), `{"minutes": 30, "cable_limits_kw": {"North": 1000}}`)
    .replace("Z", "+01:00")
  with_tool(() => {
    expect run_command("--outage --json", input: source)
      == CommandResult { stdout: json.pretty(expected) + "\n" }
  })
}

test "the library plans an outage as the command does, whether it's read or built" with scenarios {
  limits = [1000, 3000, 1000, 3000, 1000]
  built =
    curtailment.plan_outage(samples.outage_of(samples.skua(), limits.map(kw => samples.north(kw))))
  period = `{"minutes": 60, "cable_limits_kw": {"North": LIMIT}}`
  source =
    outage_json(scenario_json(), limits.map(kw => period.replace("LIMIT", "{kw}")).join(", "))
  expect curtailment.plan_outage(curtailment.read_outage(source)) == built
  with_tool(() => {
    expect run_command("--json --outage", input: source)
      == CommandResult { stdout: json.pretty(json.encode(built)) + "\n" }
  })
}

// Returns the library's refusal, and expects the command to give the same one, and no output.
fn outage_refusal_of(source: Str) -> Text? {
  _ = curtailment.plan_outage(curtailment.read_outage(source)) catch e {
    expect run_command("--outage", input: source)
      == CommandResult { exit_code: 1, stderr: "curtail: {e}\n" }
    return "{e}"
  }

  none
}

test "a refused change is named, with its period" with scenarios {
  s1 = `the available output of turbine "S1" of farm "Skua"`
  with_tool(() => {
    for (change, message) in [
      (`"cable_limits_kw": {"East": 5}`, `the scenario has no cable "East"`),
      (`"cable_limits_kw": {"North": -5}`, `the limit of cable "North" must be 0 to 1000000000`),
      (
        `"fractions": {"Skua": {"North": 1.2}}`,
        `the fraction of farm "Skua" on cable "North" must be 0 to 1`,
      ),
      (`"fractions": {"Tern": {"North": 1}}`, `the scenario has no farm "Tern"`),
      (`"available_kw": {"Skua": {"S9": 1}}`, `farm "Skua" has no turbine "S9"`),
      (`"available_kw": {"Skua": {"S1": -1}}`, "{s1} must be 0 to 1000000000"),
      (`"available_kw": {"Skua": {"S1": 1, "S1": 1}}`, "{s1} appears twice"),
      (
        `"available_kw": {"Skua": {"S1": 1000000000}}`,
        `farm "Skua" can give more than 1,000,000,000 kW`,
      ),
    ] {
      expect outage_refusal_of(
        outage_json(scenario_json(), `{"minutes": 60}, {"minutes": 60, ` + change + "}")
      ) == "periods[1]: {message}"
    }
  })
}

test "a period needs its minutes, and can't have a null or repeated field" with scenarios {
  with_tool(() => {
    for (period, message) in [
      (`{"minutes": 0}`, `"periods[1].minutes": must be 1 to 527040`),
      (`{"minutes": 1.5}`, `"periods[1].minutes": must be a whole number`),
      (`{"minutes": 527040}`, "periods[1]: the outage lasts over 366 days"),
      (`{}`, `"periods[1].minutes": is needed`),
      (`{"minutes": 1, "minutes": 1}`, `"periods[1].minutes": appears twice`),
      (`{"minutes": 1, "fractions": null}`, `"periods[1].fractions": is null`),
    ] {
      expect outage_refusal_of(outage_json(scenario_json(), `{"minutes": 1}, ` + period)) == message
    }
  })
}

test "an outage needs a period, and a start with Z or an offset" with scenarios {
  source = outage_json(scenario_json(), `{"minutes": 60}`)
  with_tool(() => {
    expect outage_refusal_of(outage_json(scenario_json(), "")) == "the outage has no period"
    expect outage_refusal_of(source.replace(`"start": "2027-03-01T06:00:00Z",`, ""))
      == `"start": is needed`
    expect outage_refusal_of(source.replace("Z", ""))
      == `"start": must be a date and time, such as 2026-01-02T03:04:05Z`
  })
}

test "a name of only invisible characters is refused as an empty one is" with scenarios {
  with_tool(() => {
    for name in [
      "\u{200e}",
      "\u{200f}",
      "\u{61c}",
      "\u{ad}",
      "\u{3164}",
      "\u{fe0f}",
      " \u{200e} ",
    ] {
      for renamed in ["North", "Skua", "S1"] {
        source = scenario_json()
        message = refusal_of(source.replace(renamed, "")) else panic("an empty name is refused")
        expect refusal_of(source.replace(renamed, name)) == message
        expect outage_refusal_of(outage_json(source.replace(renamed, name))) == message
      }
    }
  })
}

test "any other name keeps its invisible characters" with scenarios {
  source = scenario_json().replace("North", "North\u{200e}")
  with_tool(() => {
    farm = plan_of(source).farms[0]
    expect farm.allowance_kw == 1000 and farm.bottleneck == "North\u{200e}"
  })
}

const mark_is_true = `"minimum_kw": 400, "keep_running": true`
const mark_is_false = `"minimum_kw": 400, "keep_running": false`

test "a mark is read, and is written only where it's set" {
  expect curtailment.read_scenario(scenario_json(s3: mark_is_true))
    == samples.skua(1000, marked: ["S3"])
  expect curtailment.read_scenario(scenario_json(s3: mark_is_false)) == samples.skua(1000)
  expect json.encode(samples.skua(1000, marked: ["S3"]).farms[0].turbines[1..])
    == `[{"name":"S2","available_kw":1000,"minimum_kw":400},`
      + `{"name":"S3","available_kw":1000,"minimum_kw":400,"keep_running":true}]`
}

test "a marked turbine keeps running, whether its scenario is read or built" with scenarios {
  with_tool(() => {
    marked = plan_of(scenario_json(s3: mark_is_true))
    expect marked == curtailment.plan(samples.skua(1000, marked: ["S3"]))
    expect marked.farms[0].turbines.map(turbine => turbine.target_kw) == [500, 0, 500]
    expect plan_of(scenario_json(s3: mark_is_false)).farms[0].turbines
        .map(turbine => turbine.target_kw)
      == [500, 500, 0]
  })
}

test "a mark is true or false" with scenarios {
  (mark, reason) = each(
    (`"yes"`, "must be true or false"),
    (`"true"`, "must be true or false"),
    ("1", "must be true or false"),
    ("null", "is null"),
    (`true, "keep_running": true`, "appears twice"),
  )
  source = scenario_json(s3: `"minimum_kw": 400, "keep_running": ` + mark)
  path = "farms[0].turbines[2].keep_running"
  with_tool(() => {
    expect refusal_of(source) == "\"{path}\": {reason}"
    expect outage_refusal_of(outage_json(source)) == "\"scenario.{path}\": {reason}"
  })
}

test "a marked turbine with no minimum is refused by name, alone or in an outage" with scenarios {
  marked = scenario_json(s3: `"minimum_kw": 0, "keep_running": true`)
  unmarked = scenario_json(s3: `"minimum_kw": 0, "keep_running": false`)
  message = `turbine "S3" of farm "Skua" has keep_running, so its minimum must be above 0`
  with_tool(() => {
    expect refusal_of(marked) == message
    expect outage_refusal_of(outage_json(marked)) == message
    expect refusal_of(unmarked) is none
    expect outage_refusal_of(outage_json(unmarked)) is none
  })
}

test "a period can't change a mark" with scenarios {
  period = `{"minutes": 60, "keep_running": {"Skua": {"S3": false}}}`
  with_tool(() => {
    expect outage_refusal_of(outage_json(scenario_json(s3: mark_is_true), period)) is some(message)
      and message.starts_with(`"periods[0]": `)
      and message.ends_with("isn't allowed here")
  })
}

test "a refusal names the first field of an outage that's given as a scenario, or the reverse"
    with scenarios {
  with_tool(() => {
    expect refusal_of(
      `{"start": "2027-03-01T06:00:00Z", "periods": [{"minutes": 60}], "scenario": `
        + scenario_json()
        + "}"
    ) == `line 1: the field "start" at column 2 isn't allowed here`
    expect outage_refusal_of(scenario_json())
      == `line 1: the field "cable_limits_kw" at column 2 isn't allowed here`
  })
}

test "a refusal names an unknown field, and says where it is" with scenarios {
  with_tool(() => {
    expect refusal_of(scenario_json().replace(`"farms"`, `"notes": "", "farms"`))
      == `line 1: the field "notes" at column 38 isn't allowed here`
    expect refusal_of(scenario_json(s3: `"minimum_kw": 400, "notes": ""`))
      == `"farms[0].turbines[2]": line 5: the field "notes" at column 57 isn't allowed here`
    expect refusal_of(scenario_json().replace(`"minimum_kw"`, "\n  \"min_kw\""))
      == `"farms[0].turbines[0]": line 4: the field "min_kw" at column 3 isn't allowed here`
    for name in ["note", "notes"] {
      periods = `{"minutes": 60}, {"minutes": 60, ` + json.quote(name) + `: ""}`
      expect outage_refusal_of(outage_json(scenario_json(), periods))
        == "\"periods[1]\": line 6: the field \"{name}\" at column 34 isn't allowed here"
    }
  })
}

test "a near miss is named, with the field that was meant" with scenarios {
  (written, named) = each(
    ("keep_runing", "keep_runing"),
    (`keep_r\u00fcnning`, `the field "keep_rünning" at column 57`),
  )
  with_tool(() => {
    expect refusal_of(scenario_json(s3: "\"minimum_kw\": 400, \"{written}\": true"))
      == "\"farms[0].turbines[2]\": line 5: {named} isn't allowed here. Did you mean keep_running?"
  })
}

test "a refusal says where half of a surrogate pair is" with scenarios {
  source = scenario_json().replace("S1", `\ud800`)
  message = `farms[0].turbines[0].name": has half of a surrogate pair`
  with_tool(() => {
    expect refusal_of(source) == "\"{message}"
    expect outage_refusal_of(outage_json(source)) == "\"scenario.{message}"
  })
}
