import ./samples { change, north, outage_of, skua }

test "a period changes just what it names, and a fraction that's gained goes last" {
  var before = skua()
  before.cable_limits_kw["South"] = 100
  before.farms.push(Farm { ..before.farms[0], name: "Tern" })
  var period = Period { ..north(1000), available_kw: change("Tern", "S2", 800) }
  period.fractions["Skua"] = Map.of_pairs([("South", 0.25), ("North", 0.5)])

  var expected = copy before
  expected.cable_limits_kw["North"] = 1000
  expected.farms[0].fractions = Map.of_pairs([("North", 0.5), ("South", 0.25)])
  expected.farms[1].turbines[1].available_kw = 800
  expect json.encode(period.applied_to(before)) == json.encode(expected)
}

fn refusal_of(outage: Outage) -> Text? {
  outage.check() catch e { return "{e}" }
  none
}

fn refusal_of_second(period: Period) -> Text? { refusal_of(outage_of(skua(), [north(0), period])) }

test "a change can't name what the scenario lacks" {
  expect refusal_of_second(Period { minutes: 1, cable_limits_kw: Map.of_pairs([("East", 5)]) })
    == `periods[1]: the scenario has no cable "East"`
  expect refusal_of_second(Period { minutes: 1, fractions: change("Skua", "East", 0) })
    == `periods[1]: farm "Skua" crosses "East", which has no limit`
  expect refusal_of_second(Period { minutes: 1, fractions: change("Tern", "North", 1) })
    == `periods[1]: the scenario has no farm "Tern"`
  expect refusal_of_second(Period { minutes: 1, available_kw: Map.of_pairs([("Tern", Map())]) })
    == `periods[1]: the scenario has no farm "Tern"`
  expect refusal_of_second(Period { minutes: 1, available_kw: change("Skua", "S9", 1) })
    == `periods[1]: farm "Skua" has no turbine "S9"`
}

test "the scenario has to be valid as it's given, and after each period's changes together" {
  too_large = `farm "Skua" can give more than 1,000,000,000 kW`
  var given = skua()
  given.farms[0].turbines[2].available_kw = 1_000_000_000
  shrinks = Period { minutes: 1, available_kw: change("Skua", "S3", 0) }
  expect refusal_of(outage_of(given, [shrinks])) == too_large

  given.farms[0].turbines[2].available_kw = 900_000_000
  var grows = Period { minutes: 1, available_kw: change("Skua", "S1", 900_000_000) }
  expect refusal_of(outage_of(given, [grows, shrinks])) == "periods[0]: {too_large}"
  grows.available_kw["Skua"]["S3"] = 0
  expect refusal_of(outage_of(given, [grows])) is none
}

test "an outage has a period, and lasts at most 366 days" {
  expect refusal_of(outage_of(skua(), [])) == "the outage has no period"
  expect refusal_of(outage_of(skua(), [north(0, 527_039), north(0, 1)])) is none
  expect refusal_of(outage_of(skua(), [north(0, 527_040), north(0, 1)]))
    == "periods[1]: the outage lasts over 366 days"
}

test "a time keeps its fraction of a second, and can't pass the year 9999" {
  late = outage_of(skua(), [north(0), north(0), north(0)], "9999-12-31T22:59:59.999999999Z")
  expect late.time_after(60)?.text() == "9999-12-31T23:59:59.999999999Z"
  expect refusal_of(late) == "periods[2]: it starts after the year 9999"
}
