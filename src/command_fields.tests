// Damaged JSON, and fields that are missing, wrong or unknown.
import json
import server/scenarios { run_command }
import ./main { with_tool }
import ./command_helpers { outage_json, outage_refusal_of, refusal_of, scenario_json }

test "a scenario that's cut short, or has a value of the wrong kind, is refused" with scenarios {
  with_tool(() => {
    expect refusal_of(scenario_json().replace("]}]}", "")) == "must be JSON, but ends too soon"
    expect refusal_of(scenario_json(s3: `"minimum_kw": 400.5`))
      == `"farms[0].turbines[2].minimum_kw": must be a whole number`
    expect refusal_of(scenario_json().replace("01-01", "02-30"))
      == `"farms[0].connected": must be a date, such as 2026-01-02`
  })
}

test "a refusal says where half of a surrogate pair is" with scenarios {
  source = scenario_json().replace("S1", `\ud800`)
  message = `farms[0].turbines[0].name": has half of a surrogate pair`
  with_tool(() => {
    expect refusal_of(source) == "\"{message}"
    expect outage_refusal_of(outage_json(source)) == "\"scenario.{message}"
  })
}

const byte_order_mark = "\u{feff}"

test "a byte-order mark changes no output" with scenarios {
  (options, source) = each(("", scenario_json()), ("--outage", outage_json(scenario_json())))
  with_tool(() => {
    without = run_command(options, input: source)
    expect without.exit_code == 0
    expect run_command(options, input: byte_order_mark + source) == without
  })
}

test "a refusal keeps its names after a byte-order mark" with scenarios {
  period = `{"minutes": 60, "cable_limits_kw": {"North": -5}}`
  message = `the limit of cable "North" must be 0 to 1000000000`
  with_tool(() => {
    expect refusal_of(byte_order_mark + scenario_json(limits: `"North": -5`)) == message
    expect outage_refusal_of(byte_order_mark + outage_json(scenario_json(), period))
      == "periods[0]: {message}"
  })
}

test "of two faults in the JSON, the first is reported" with scenarios {
  source = scenario_json(fractions: `"North": 2`)
  with_tool(() => {
    expect refusal_of(source.replace(`"turbines"`, `"fractions": {}, "turbines"`))
      == `the fraction of farm "Skua" on cable "North" must be 0 to 1`
    expect refusal_of(source.replace("01-01", "09-31"))
      == `"farms[0].connected": must be a date, such as 2026-01-02`
  })
}

test "a scenario's field can't be left out" with scenarios {
  with_tool(() => {
    for (left_out, path) in [
      (`"cable_limits_kw": {"North": 1000},`, "cable_limits_kw"),
      (`"connected": "2021-01-01",`, "farms[0].connected"),
      (`"fractions": {"North": 1},`, "farms[0].fractions"),
      (`"available_kw": 1000,`, "farms[0].turbines[0].available_kw"),
      (`, "minimum_kw": 400`, "farms[0].turbines[0].minimum_kw"),
    ] {
      expect refusal_of(scenario_json().replace(left_out, "")) == "\"{path}\": is needed"
    }
  })
}

test "an outage needs a period, and a start with Z or an offset" with scenarios {
  source = outage_json(scenario_json())
  with_tool(() => {
    expect outage_refusal_of(outage_json(scenario_json(), "")) == "the outage has no period"
    expect outage_refusal_of(source.replace(`"start": "2027-03-01T06:00:00Z",`, ""))
      == `"start": is needed`
    expect outage_refusal_of(source.replace("Z", ""))
      == `"start": must be a date and time, such as 2026-01-02T03:04:05Z`
  })
}

test "a period needs its minutes, and can't have a null or repeated field" with scenarios {
  with_tool(() => {
    for (period, message) in [
      (`{"minutes": 0}`, `"periods[1].minutes": must be 1 to 527040`),
      (`{"minutes": 1.5}`, `"periods[1].minutes": must be a whole number`),
      (`{"minutes": 527040}`, "periods[1]: the outage lasts over 366 days"),
      (`{}`, `"periods[1].minutes": is needed`),
      (`{"minutes": 1, "minutes": 1}`, `"periods[1].minutes": appears twice`),
      (`{"minutes": 1, "fractions": null}`, `"periods[1].fractions": is null`),
    ] {
      expect outage_refusal_of(outage_json(scenario_json(), `{"minutes": 1}, ` + period)) == message
    }
  })
}

test "a period's minutes have no point or exponent" with scenarios {
  (minutes, reason) =
    each(("60.0", "must be a whole number, without a point"), ("6e1", "can't have an exponent"))
  source = outage_json(scenario_json(), `{"minutes": ` + minutes + "}")
  with_tool(() => {
    expect outage_refusal_of(source) == `"periods[0].minutes": ` + reason
  })
}

test "a refusal names an unknown field, and says where it is" with scenarios {
  with_tool(() => {
    expect refusal_of(scenario_json().replace(`"farms"`, `"notes": "", "farms"`))
      == `line 1: the field "notes" at column 38 isn't allowed here`
    expect refusal_of(scenario_json(s3: `"minimum_kw": 400, "notes": ""`))
      == `"farms[0].turbines[2]": line 5: the field "notes" at column 57 isn't allowed here`
    expect refusal_of(scenario_json().replace(`"minimum_kw"`, "\n  \"min_kw\""))
      == `"farms[0].turbines[0]": line 4: the field "min_kw" at column 3 isn't allowed here`
    for name in ["note", "notes"] {
      periods = `{"minutes": 60}, {"minutes": 60, ` + json.quote(name) + `: ""}`
      expect outage_refusal_of(outage_json(scenario_json(), periods))
        == "\"periods[1]\": line 6: the field \"{name}\" at column 34 isn't allowed here"
    }
  })
}

test "a near miss is named, with the field that was meant" with scenarios {
  (written, named) = each(
    ("keep_runing", "keep_runing"),
    (`keep_r\u00fcnning`, `the field "keep_rünning" at column 57`),
  )
  with_tool(() => {
    expect refusal_of(scenario_json(s3: "\"minimum_kw\": 400, \"{written}\": true"))
      == "\"farms[0].turbines[2]\": line 5: {named} isn't allowed here. Did you mean keep_running?"
  })
}

test "a refusal names the first field of an outage that's given as a scenario, or the reverse"
    with scenarios {
  with_tool(() => {
    expect refusal_of(
      `{"start": "2027-03-01T06:00:00Z", "periods": [{"minutes": 60}], "scenario": `
        + scenario_json()
        + "}"
    ) == `line 1: the field "start" at column 2 isn't allowed here`
    expect outage_refusal_of(scenario_json())
      == `line 1: the field "cable_limits_kw" at column 2 isn't allowed here`
  })
}

test "a period can't change a mark" with scenarios {
  marked = scenario_json(s3: `"minimum_kw": 400, "keep_running": true`)
  period = `{"minutes": 60, "keep_running": {"Skua": {"S3": false}}}`
  with_tool(() => {
    expect outage_refusal_of(outage_json(marked, period)) is some(message)
      and message.starts_with(`"periods[0]": `)
      and message.ends_with("isn't allowed here")
  })
}
