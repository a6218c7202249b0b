// How `keep_running` is read, written and refused.
import json
import server/scenarios
import ./curtailment/curtailment
import ./curtailment/samples
import ./main { with_tool }
import ./command_helpers { outage_json, outage_refusal_of, plan_of, refusal_of, scenario_json }

const mark_is_true = `"minimum_kw": 400, "keep_running": true`
const mark_is_false = `"minimum_kw": 400, "keep_running": false`

test "a mark is read, and is written only where it's set" {
  expect curtailment.read_scenario(scenario_json(s3: mark_is_true))
    == samples.skua(1000, marked: ["S3"])
  expect curtailment.read_scenario(scenario_json(s3: mark_is_false)) == samples.skua(1000)
  expect json.encode(samples.skua(1000, marked: ["S3"]).farms[0].turbines[1..])
    == `[{"name":"S2","available_kw":1000,"minimum_kw":400},`
      + `{"name":"S3","available_kw":1000,"minimum_kw":400,"keep_running":true}]`
}

test "a marked turbine keeps running, whether its scenario is read or built" with scenarios {
  with_tool(() => {
    marked = plan_of(scenario_json(s3: mark_is_true))
    expect marked == curtailment.plan(samples.skua(1000, marked: ["S3"]))
    expect marked.farms[0].turbines.map(turbine => turbine.target_kw) == [500, 0, 500]
    expect plan_of(scenario_json(s3: mark_is_false)).farms[0].turbines
        .map(turbine => turbine.target_kw)
      == [500, 500, 0]
  })
}

test "a mark is true or false" with scenarios {
  (mark, reason) = each(
    (`"yes"`, "must be true or false"),
    (`"true"`, "must be true or false"),
    ("1", "must be true or false"),
    ("null", "is null"),
    (`true, "keep_running": true`, "appears twice"),
  )
  source = scenario_json(s3: `"minimum_kw": 400, "keep_running": ` + mark)
  path = "farms[0].turbines[2].keep_running"
  with_tool(() => {
    expect refusal_of(source) == "\"{path}\": {reason}"
    expect outage_refusal_of(outage_json(source)) == "\"scenario.{path}\": {reason}"
  })
}

test "a marked turbine with no minimum is refused by name, alone or in an outage" with scenarios {
  marked = scenario_json(s3: `"minimum_kw": 0, "keep_running": true`)
  unmarked = scenario_json(s3: `"minimum_kw": 0, "keep_running": false`)
  message = `turbine "S3" of farm "Skua" has keep_running, so its minimum must be above 0`
  with_tool(() => {
    expect refusal_of(marked) == message
    expect outage_refusal_of(outage_json(marked)) == message
    expect refusal_of(unmarked) is none
    expect outage_refusal_of(outage_json(unmarked)) is none
  })
}
