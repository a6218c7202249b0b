// How fractions, limits and a period's changes are read, and how a bad one is named.
import server/scenarios
import ./main { with_tool }
import ./command_helpers { outage_json, outage_refusal_of, plan_of, refusal_of, scenario_json }

// Gives North this fraction and this limit. South is listed first, so that an answer can't be right
// just by naming the first cable. S3 has no minimum, so that every kilowatt of room shows.
fn with_north(fraction: Str = "0.5", limit: Str = "1000") -> Text {
  scenario_json(
    limits: `"South": 90000, "North": ` + limit,
    fractions: `"South": 0.5, "North": ` + fraction,
    s3: `"minimum_kw": 0`,
  )
}

fn allowance_of(source: Str) -> Int { plan_of(source).farms[0].allowance_kw }

test "a long fraction is rounded up, and the plan and its loads go by that" with scenarios {
  with_tool(() => {
    plan = plan_of(with_north("0.3333333333333333"))
    expect plan.farms[0].allowance_kw == 2999 and plan.farms[0].bottleneck == "North"
    expect plan.cables.map(cable => cable.load_kw) == [1500, 1000]
  })
}

test "any digit but 0 rounds a fraction up, however far out it is" with scenarios {
  with_tool(() => {
    expect allowance_of(with_north("0.1000000000000000", "250")) == 2500
    expect allowance_of(with_north("0.1000000001", "250")) == 2499
    expect allowance_of(with_north("0.1" + "0".repeat(40) + "1", "250")) == 2499
  })
}

test "a fraction may have an exponent, or round up to 1" with scenarios {
  larger = with_north("SHARE", "1").replace(`"available_kw": 1000`, `"available_kw": 20000`)
  with_tool(() => {
    expect allowance_of(larger.replace("SHARE", "3.3333333333333335e-05")) == 29_999
    expect allowance_of(larger.replace("SHARE", "0.9999999999")) == 1
  })
}

test "zero stays zero, and the least fraction above it still counts" with scenarios {
  with_tool(() => {
    for zero in [
      "0.0000000000000000", "-0.0", "0e99999999999999999999", "-0E-99999999999999999999",
    ] {
      uncut = plan_of(with_north(zero, "0")).farms[0]
      expect uncut.allowance_kw == 3000 and uncut.bottleneck is none
    }

    stopped = plan_of(with_north("0.000000001", "0")).farms[0]
    expect stopped.allowance_kw == 0 and stopped.bottleneck == "North"
  })
}

test "a fraction's refusal names its farm and its cable" with scenarios {
  too_small = "is too small: write 0, or at least 0.000000001"
  (fraction, reason) = each(
    ("1.5", "must be 0 to 1"),
    ("1.2", "must be 0 to 1"),
    ("1.0000000000000002", "must be 0 to 1"),
    ("1e99999999999999999999", "must be 0 to 1"),
    ("-0.5", "must be 0 to 1"),
    ("-0.1", "must be 0 to 1"),
    ("-1e-17", "must be 0 to 1"),
    ("1e-17", too_small),
    ("0.0000000009", too_small),
    ("1e-99999999999999999999", too_small),
    ("null", "is null"),
    (`{"a": 1, "a": 2}`, "must be a number"),
    (`0.5, "North": 0.5`, "appears twice"),
  )
  with_tool(() => {
    expect refusal_of(with_north(fraction))
      == `the fraction of farm "Skua" on cable "North" ` + reason
  })
}

test "a fraction's refusal gives the position of a farm with no usable name" with scenarios {
  name =
    each("", `"name": "",`, `"name": "\t",`, `"name": "\u200e",`, `"name": 5,`, `"name": null,`)
  source =
    with_north("1.2").replace(`"name": "Skua",`, "").replace(`"turbines"`, name + `"turbines"`)
  with_tool(() => {
    expect refusal_of(source) == `the fraction of farms[0] on cable "North" must be 0 to 1`
  })
}

test "a limit's refusal names its cable" with scenarios {
  (limit, reason) = each(
    ("-5", "must be 0 to 1000000000"),
    ("-1", "must be 0 to 1000000000"),
    ("1000.5", "must be a whole number"),
    ("1000000001", "must be 0 to 1000000000"),
    (`1000, "North": 1000`, "appears twice"),
  )
  with_tool(() => {
    expect refusal_of(with_north(limit: limit)) == `the limit of cable "North" ` + reason
  })
}

test "a refused change is named, with its period" with scenarios {
  s1 = `the available output of turbine "S1" of farm "Skua"`
  with_tool(() => {
    for (change, message) in [
      (`"cable_limits_kw": {"East": 5}`, `the scenario has no cable "East"`),
      (`"cable_limits_kw": {"North": -5}`, `the limit of cable "North" must be 0 to 1000000000`),
      (
        `"fractions": {"Skua": {"North": 1.2}}`,
        `the fraction of farm "Skua" on cable "North" must be 0 to 1`,
      ),
      (`"fractions": {"Tern": {"North": 1}}`, `the scenario has no farm "Tern"`),
      (`"available_kw": {"Skua": {"S9": 1}}`, `farm "Skua" has no turbine "S9"`),
      (`"available_kw": {"Skua": {"S1": -1}}`, "{s1} must be 0 to 1000000000"),
      (`"available_kw": {"Skua": {"S1": 1, "S1": 1}}`, "{s1} appears twice"),
      (
        `"available_kw": {"Skua": {"S1": 1000000000}}`,
        `farm "Skua" can give more than 1,000,000,000 kW`,
      ),
    ] {
      expect outage_refusal_of(
        outage_json(scenario_json(), `{"minutes": 60}, {"minutes": 60, ` + change + "}")
      ) == "periods[1]: {message}"
    }
  })
}
