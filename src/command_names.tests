// Names of cables, farms and turbines that are blank, odd, repeated or unknown.
import json
import server/scenarios { run_command }
import ./main { with_tool }
import ./command_helpers { outage_json, outage_refusal_of, plan_of, refusal_of, scenario_json }

test "a blank name is refused, as a cable's, a farm's or a turbine's" with scenarios {
  blank = json.quote(each("", "   ", "\t"))
  with_tool(() => {
    expect refusal_of(scenario_json().replace(`"North"`, blank)) == "a cable has a blank name"
    expect refusal_of(scenario_json(limits: "\"North\": 1000, {blank}: 5"))
      == "a cable has a blank name"
    expect refusal_of(scenario_json(fractions: "\"North\": 1, {blank}: 0"))
      == `farm "Skua" crosses a cable with a blank name`
    expect refusal_of(scenario_json().replace(`"Skua"`, blank))
      == "the farm at farms[0] has a blank name"
    expect refusal_of(scenario_json().replace(`"S1"`, blank))
      == `farm "Skua" has a turbine with a blank name`
  })
}

test "a name of only invisible characters is refused as an empty one is" with scenarios {
  source = scenario_json()
  with_tool(() => {
    for name in [
      "\u{200e}",
      "\u{200f}",
      "\u{61c}",
      "\u{ad}",
      "\u{3164}",
      "\u{fe0f}",
      " \u{200e} ",
    ] {
      for renamed in ["North", "Skua", "S1"] {
        message = refusal_of(source.replace(renamed, "")) else panic("an empty name is refused")
        expect refusal_of(source.replace(renamed, name)) == message
        expect outage_refusal_of(outage_json(source.replace(renamed, name))) == message
      }
    }
  })
}

test "any other name keeps its white space" with scenarios {
  with_tool(() => {
    farm = plan_of(scenario_json().replace("North", " North")).farms[0]
    expect farm.allowance_kw == 1000 and farm.bottleneck == " North"
    expect refusal_of(scenario_json(fractions: `"North": 1, "North ": 0`))
      == `farm "Skua" crosses "North ", which has no limit`
  })
}

test "any other name keeps its invisible characters" with scenarios {
  source = scenario_json().replace("North", "North\u{200e}")
  with_tool(() => {
    farm = plan_of(source).farms[0]
    expect farm.allowance_kw == 1000 and farm.bottleneck == "North\u{200e}"
  })
}

test "a name can't put a control character on the screen" with scenarios {
  with_tool(() => {
    printed = run_command("", input: scenario_json().replace("Skua", `Sk\u001bua`))
    expect printed.exit_code == 0 and not printed.stdout.has(27)
  })
}

test "a cable that a farm crosses needs a limit" with scenarios {
  with_tool(() => {
    expect refusal_of(scenario_json(fractions: `"East": 0.5`))
      == `farm "Skua" crosses "East", which has no limit`
  })
}

// In each case the culprit isn't the first of its list.
test "a refusal names the farm and the turbine that are at fault" with scenarios {
  tern = `, {"name": "Tern", "connected": "2021-05-01", "fractions": {}, "turbines": []}`
  huge = `{"name": "T1", "available_kw": 1000000000, "minimum_kw": 0}, `
    + `{"name": "T2", "available_kw": 1, "minimum_kw": 0}`
  with_tool(() => {
    expect refusal_of(scenario_json().replace("]}]}", "]}" + tern + tern + "]}"))
      == `two farms are named "Tern"`
    expect refusal_of(scenario_json().replace("S3", "S2"))
      == `farm "Skua" has two turbines named "S2"`
    expect refusal_of(scenario_json().replace("]}]}", "]}" + tern.replace("[]", "[{huge}]") + "]}"))
      == `farm "Tern" can give more than 1,000,000,000 kW`
  })
}
