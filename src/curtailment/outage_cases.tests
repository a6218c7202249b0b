// Whole outages, built and planned as a user of the library would.
import ./curtailment { Outage, OutagePlan, Period, Turbine, TurbinePlan, plan_outage }
import ./samples { change, north, outage_of, skua }

// The first farm's targets in each period.
fn targets_of(planned: OutagePlan) -> List<Text> {
  planned.periods.map(
    period => period.plan.farms[0].turbines.map(turbine => "{turbine.target_kw}").join("/")
  )
}

test "a stopped turbine stays stopped until it's needed" {
  planned = plan_outage(outage_of(skua(), [north(1000), north(1500), north(2400)]))
  expect targets_of(planned) == ["500/500/0", "750/750/0", "800/800/800"]
  expect planned.periods[1].plan.farms[0].turbines[2]
    == TurbinePlan { name: "S3", target_kw: 0, status: :stopped, bottleneck: "North" }
}

test "turbines take turns to stop" {
  planned = plan_outage(outage_of(skua(), [1000, 3000, 1000, 3000, 1000].map(kw => north(kw))))
  full = "1000/1000/1000"
  expect targets_of(planned) == ["500/500/0", full, "500/0/500", full, "0/500/500"]
}

test "periods follow one another in UTC, and the odd kilowatt goes by listed order" {
  periods = [north(1000, 90), north(500, 30), north(1501, 30)]
  planned = plan_outage(outage_of(skua(), periods, "2027-03-01T00:30:00+01:00"))
  expect planned.periods.map(period => "{period.start}")
    == ["2027-02-28T23:30:00Z", "2027-03-01T01:00:00Z", "2027-03-01T01:30:00Z"]
  expect targets_of(planned) == ["500/500/0", "500/0/0", "750/0/751"]
}

test "low wind leaves a turbine idle, but isn't a stop" {
  planned = plan_outage(outage_of(skua(), [
    Period { ..north(3000), available_kw: change("Skua", "S1", 300) },
    Period { ..north(1500), available_kw: change("Skua", "S1", 1000) },
    north(0),
    north(900),
  ]))
  expect targets_of(planned) == ["0/1000/1000", "0/750/750", "0/0/0", "900/0/0"]
  expect planned.periods.map(period => period.plan.farms[0].turbines[0].status)
    == [:low_wind, :stopped, :stopped, :reduced]
}

test "a running turbine makes way if only an idle one can meet the allowance" {
  var scenario = skua()
  scenario.farms[0].turbines = [
    Turbine { name: "S1", available_kw: 1000, minimum_kw: 1000 },
    Turbine { name: "S2", available_kw: 600, minimum_kw: 400 },
  ]

  planned = plan_outage(outage_of(scenario, [north(500), north(1000), north(1600)]))
  expect targets_of(planned) == ["0/500", "1000/0", "1000/600"]
}

test "an invalid outage has no plan" { expect plan_outage(outage_of(skua(), [])) fails :no_periods }
