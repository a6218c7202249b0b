// These tests run the real main on a simulated machine.
import server/scenarios { CommandResult, run_command }

const one_farm = `{"cable_limits_kw": {"A": 300}, "farms": [{"name": "West", "connected": "2020-05-01", "fractions": {"A": 0.5}, "turbines": [{"name": "W1", "available_kw": 1000, "minimum_kw": 400}]}]}`

fn with_tool(scene: fn()) {
  scenarios.run(main, autostart: false, files: [("in.json", one_farm)], scene)
}

test "prints the plan as JSON, for a file or for standard input" with scenarios {
  turbine = `{"name":"W1","target_kw":600,"status":"reduced","bottleneck":"A"}`
  farm = `{"name":"West","full_kw":1000,"allowance_kw":600,"bottleneck":"A","turbines":[` + turbine
  plan = `{"farms":[` + farm + `]}],"cables":[{"name":"A","limit_kw":300,"load_kw":300}]}`
  expected = CommandResult { stdout: json.pretty(plan) + "\n" }
  with_tool(() => {
    expect run_command("--json in.json") == expected
    expect run_command("--json", input: one_farm) == expected
    expect run_command("--json -", input: one_farm) == expected
  })
}

test "the JSON spells each status as README.md does" with scenarios {
  with_tool(() => {
    printed = json.parse(run_command("--json", input: outage).stdout)
    var statuses = List<Text>()
    for farm in printed.at("farms").items() {
      for turbine in farm.at("turbines").items() { statuses.push(turbine.at("status").text()) }
    }

    expect statuses == ["full", "full", "low_wind", "reduced", "reduced", "full", "stopped", "full"]
  })
}

// Expects the command to refuse `one_farm` once `from` is replaced.
fn expect_refusal(from: Str, to: Str, message: Str) {
  expect run_command("", input: one_farm.replace(from, to))
    == CommandResult { exit_code: 1, stderr: "curtail: {message}\n" }
}

test "a bad scenario is refused with its reason, and no plan" with scenarios {
  with_tool(() => {
    expect_refusal("0.5", "1.5", `the fraction of farm "West" on cable "A" must be 0 to 1`)
    expect_refusal("0.5", "-0.5", `the fraction of farm "West" on cable "A" must be 0 to 1`)
    expect_refusal(
      "0.5",
      "0.0000000009",
      `the fraction of farm "West" on cable "A" is too small: write 0, or at least 0.000000001`,
    )
    expect_refusal("300", `300, "A": 9`, `the limit of cable "A" appears twice`)
    expect_refusal("300", "-1", `the limit of cable "A" must be 0 to 1000000000`)
    expect_refusal("400", "400.5", `"farms[0].turbines[0].minimum_kw": must be a whole number`)
    expect_refusal("05-01", "02-30", `"farms[0].connected": must be a date, such as 2026-01-02`)
    expect_refusal(`"fractions": {"A": 0.5},`, "", `"farms[0].fractions": is needed`)
    expect_refusal(`"A": 0.5`, `"B": 0.5`, `farm "West" crosses "B", which has no limit`)
    expect_refusal("]}]}", "", "must be JSON, but ends too soon")
  })
}

test "a field can't be unknown, or left out" with scenarios {
  with_tool(() => {
    expect_refusal(
      "400",
      `400, "notes": ""`,
      `"farms[0].turbines[0]": line 1: the name at column 181 isn't allowed here`,
    )
    expect_refusal(`"cable_limits_kw": {"A": 300},`, "", `"cable_limits_kw": is needed`)
    expect_refusal(`"connected": "2020-05-01",`, "", `"farms[0].connected": is needed`)
    expect_refusal(`"available_kw": 1000,`, "", `"farms[0].turbines[0].available_kw": is needed`)
    expect_refusal(`, "minimum_kw": 400`, "", `"farms[0].turbines[0].minimum_kw": is needed`)
  })
}

// In each case the culprit isn't the first of its list.
test "a refusal names the farm and the turbine that are at fault" with scenarios {
  east = `, {"name": "East", "connected": "2021-05-01", "fractions": {}, "turbines": []}`
  idle = `, {"name": "W2", "available_kw": 0, "minimum_kw": 0}`
  huge = `{"name": "E1", "available_kw": 1000000000, "minimum_kw": 0}, {"name": "E2", "available_kw": 1, "minimum_kw": 0}`
  with_tool(() => {
    expect_refusal("]}]}", "]}" + east + east + "]}", `two farms are named "East"`)
    expect_refusal("400}", "400}" + idle + idle, `farm "West" has two turbines named "W2"`)
    expect_refusal(
      "]}]}",
      "]}" + east.replace("[]", "[{huge}]") + "]}",
      `farm "East" can give more than 1,000,000,000 kW`,
    )
  })
}

test "a missing file or a wrong option exits with 2" with scenarios {
  with_tool(() => {
    expect run_command("x")
      == CommandResult { exit_code: 2, stderr: "curtail: \"x\": no such file or folder\n" }
    expect run_command("--fast in.json").exit_code == 2
  })
}

const outage: [u8] = embed "../examples/outage.json"

// Gannet leaves 17,000 kW on the north cable, which is half of what Puffin and Skua would put on
// it.
test "prints the example's plan as tables" with scenarios {
  expected = """
    Farm    Full kW  Allowance kW  Bottleneck
    Gannet   16,000        16,000
    Puffin   24,000        12,000  North export
    Skua     20,000        10,000  North export
    Tern     15,000        15,000

    Farm    Turbine  Target kW  Status    Bottleneck
    Gannet  G1           8,000  full
    Gannet  G2           8,000  full
    Gannet  G3               0  low wind
    Puffin  P1           6,000  reduced   North export
    Puffin  P2           6,000  reduced   North export
    Skua    S1          10,000  full
    Skua    S2               0  stopped   North export
    Tern    T1          15,000  full

    Cable         Limit kW  Load kW
    North export    33,000   33,000
    South export    40,000   20,000
    """
  with_tool(() => {
    expect run_command("", input: outage) == CommandResult { stdout: expected + "\n" }
  })
}

test "a name can't put a control character on the screen" with scenarios {
  with_tool(() => {
    printed = run_command("", input: one_farm.replace("West", `We\u001bst`))
    expect printed.exit_code == 0 and not printed.stdout.has(27)
  })
}

// One farm behind two cables. The parameters are North's, as they're written in the JSON.
fn skua(fraction: Str = "0.5", limit: Str = "1000") -> Text {
  `{"cable_limits_kw": {"South": 9000, "North": LIMIT}, "farms": [{"name": "Skua", "connected": "2021-09-15", "fractions": {"South": 0.5, "North": FRACTION}, "turbines": [{"name": "S1", "available_kw": 6000, "minimum_kw": 0}]}]}`
    .replace("LIMIT", limit)
    .replace("FRACTION", fraction)
}

// Returns the library's plan, and expects the command to print the same one.
fn plan_of(source: Str) -> curtailment.Plan {
  plan = curtailment.plan(curtailment.read_scenario(source))
  expect run_command("--json", input: source)
    == CommandResult { stdout: json.pretty(json.encode(plan)) + "\n" }
  plan
}

// Returns the library's refusal, and expects the command to give the same one, and no plan.
fn refusal_of(source: Str) -> Text? {
  _ = curtailment.plan(curtailment.read_scenario(source)) catch e {
    expect run_command("", input: source)
      == CommandResult { exit_code: 1, stderr: "curtail: {e}\n" }
    return "{e}"
  }

  none
}

test "the library reads a scenario as the command does" with scenarios {
  with_tool(() => {
    expect plan_of(skua()).farms[0].allowance_kw == 2000
    expect refusal_of(skua().replace(`"farms"`, `"notes": "", "farms"`))
      == "line 1: the name at column 53 isn't allowed here"
  })
}

fn allowance_of(source: Str) -> Int { plan_of(source).farms[0].allowance_kw }

test "a long fraction is rounded up, and the plan and its loads go by that" with scenarios {
  with_tool(() => {
    plan = plan_of(skua("0.3333333333333333"))
    expect plan.farms[0].allowance_kw == 2999 and plan.farms[0].bottleneck == "North"
    expect plan.cables.map(cable => cable.load_kw) == [1500, 1000]
  })
}

test "any digit but 0 rounds a fraction up, however far out it is" with scenarios {
  with_tool(() => {
    expect allowance_of(skua("0.1000000000000000", "500")) == 5000
    expect allowance_of(skua("0.1000000001", "500")) == 4999
    expect allowance_of(skua("0.1" + "0".repeat(40) + "1", "500")) == 4999
  })
}

test "a fraction may have an exponent, or round up to 1" with scenarios {
  larger = skua("SHARE", "1").replace("9000", "90000").replace("6000", "60000")
  with_tool(() => {
    expect allowance_of(larger.replace("SHARE", "3.3333333333333335e-05")) == 29_999
    expect allowance_of(larger.replace("SHARE", "0.9999999999")) == 1
  })
}

test "zero stays zero, and the least fraction above it still counts" with scenarios {
  with_tool(() => {
    for zero in [
      "0.0000000000000000", "-0.0", "0e99999999999999999999", "-0E-99999999999999999999",
    ] {
      uncut = plan_of(skua(zero, "0")).farms[0]
      expect uncut.allowance_kw == 6000 and uncut.bottleneck is none
    }

    stopped = plan_of(skua("0.000000001", "0")).farms[0]
    expect stopped.allowance_kw == 0 and stopped.bottleneck == "North"
  })
}

test "a fraction's refusal names its farm and its cable" with scenarios {
  too_small = "is too small: write 0, or at least 0.000000001"
  (fraction, reason) = each(
    ("1.2", "must be 0 to 1"),
    ("1.0000000000000002", "must be 0 to 1"),
    ("1e99999999999999999999", "must be 0 to 1"),
    ("-0.1", "must be 0 to 1"),
    ("-1e-17", "must be 0 to 1"),
    ("1e-17", too_small),
    ("0.0000000009", too_small),
    ("1e-99999999999999999999", too_small),
    ("null", "is null"),
    (`{"a": 1, "a": 2}`, "must be a number"),
    (`0.5, "North": 0.5`, "appears twice"),
  )
  with_tool(() => {
    expect refusal_of(skua(fraction)) == `the fraction of farm "Skua" on cable "North" ` + reason
  })
}

test "a limit's refusal names its cable" with scenarios {
  (limit, reason) = each(
    ("-5", "must be 0 to 1000000000"),
    ("1000.5", "must be a whole number"),
    ("1000000001", "must be 0 to 1000000000"),
    (`1000, "North": 1000`, "appears twice"),
  )
  with_tool(() => {
    expect refusal_of(skua(limit: limit)) == `the limit of cable "North" ` + reason
  })
}

test "a fraction's refusal gives the position of a farm with no usable name" with scenarios {
  name = each("", `"name": "",`, `"name": "\t",`, `"name": 5,`, `"name": null,`)
  source = skua("1.2").replace(`"name": "Skua",`, "").replace(`"turbines"`, name + `"turbines"`)
  with_tool(() => {
    expect refusal_of(source) == `the fraction of farms[0] on cable "North" must be 0 to 1`
  })
}

test "of two faults in the JSON, the first is reported" with scenarios {
  with_tool(() => {
    expect refusal_of(skua("2").replace(`"turbines"`, `"fractions": {}, "turbines"`))
      == `the fraction of farm "Skua" on cable "North" must be 0 to 1`
    expect refusal_of(skua("2").replace("09-15", "09-31"))
      == `"farms[0].connected": must be a date, such as 2026-01-02`
  })
}

test "a blank name is refused, as a cable's, a farm's or a turbine's" with scenarios {
  blank = json.quote(each("", "   ", "\t"))
  with_tool(() => {
    expect refusal_of(skua().replace(`"North"`, blank)) == "a cable has a blank name"
    expect refusal_of(skua(limit: "1000, {blank}: 5")) == "a cable has a blank name"
    expect refusal_of(skua("0.5, {blank}: 0")) == `farm "Skua" crosses a cable with a blank name`
    expect refusal_of(skua().replace(`"Skua"`, blank)) == "the farm at farms[0] has a blank name"
    expect refusal_of(skua().replace(`"S1"`, blank))
      == `farm "Skua" has a turbine with a blank name`
  })
}

test "any other name keeps its white space" with scenarios {
  with_tool(() => {
    farm = plan_of(skua().replace("North", " North")).farms[0]
    expect farm.allowance_kw == 2000 and farm.bottleneck == " North"
    expect refusal_of(skua(`0.5, "North ": 0`))
      == `farm "Skua" crosses "North ", which has no limit`
  })
}
