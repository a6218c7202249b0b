// Whole outages, built and planned as a user of the library would.
import json
import ./curtailment { CableAccount, OutagePlan, Period, Turbine, TurbinePlan, plan_outage }
import ./samples { SmallScenario, change, farm, grid, north, outage_of, skua }

// The first farm's targets in each period.
fn targets_of(planned: OutagePlan) -> List<Text> {
  planned.periods.map(
    period => period.plan.farms[0].turbines.map(turbine => "{turbine.target_kw}").join("/")
  )
}

// What each farm delivered, and what it lost.
fn energy_of(planned: OutagePlan) -> List<(Int, Int)> {
  planned.farms.map(account => (account.delivered_kwh, account.lost_kwh))
}

// The stops and the stopped minutes of each of the first farm's turbines.
fn stops_of(planned: OutagePlan) -> List<(Int, Int)> {
  planned.farms[0].turbines.map(turbine => (turbine.stops, turbine.stopped_minutes))
}

test "a stopped turbine stays stopped until it's needed" {
  planned = plan_outage(outage_of(skua(), [north(1000), north(1500), north(2400)]))
  expect targets_of(planned) == ["500/500/0", "750/750/0", "800/800/800"]
  expect planned.periods[1].plan.farms[0].turbines[2]
    == TurbinePlan { name: "S3", target_kw: 0, status: :stopped, bottleneck: "North" }
  expect energy_of(planned) == [(4900, 4100)]
  expect json.encode(planned.farms[0].lost_kwh_by_cable) == `{"North":4100}`
  expect planned.cables == [CableAccount { name: "North", lost_kwh: 4100, bottleneck_minutes: 180 }]
  expect stops_of(planned) == [(0, 0), (0, 0), (1, 120)]
}

test "turbines take turns to stop" {
  planned = plan_outage(outage_of(skua(), [1000, 3000, 1000, 3000, 1000].map(kw => north(kw))))
  full = "1000/1000/1000"
  expect targets_of(planned) == ["500/500/0", full, "500/0/500", full, "0/500/500"]
  expect stops_of(planned) == [(1, 60), (1, 60), (1, 60)]
  expect energy_of(planned) == [(9000, 6000)] and planned.cables[0].bottleneck_minutes == 180
}

test "periods follow one another in UTC, and the odd kilowatt goes by listed order" {
  periods = [north(1000, 90), north(500, 30), north(1501, 30)]
  planned = plan_outage(outage_of(skua(), periods, "2027-03-01T00:30:00+01:00"))
  expect planned.periods.map(period => "{period.start}")
    == ["2027-02-28T23:30:00Z", "2027-03-01T01:00:00Z", "2027-03-01T01:30:00Z"]
  expect targets_of(planned) == ["500/500/0", "500/0/0", "750/0/751"]
  expect energy_of(planned) == [(2501, 5000)]
}

test "low wind leaves a turbine idle, but isn't a stop" {
  planned = plan_outage(outage_of(skua(), [
    Period { ..north(3000), available_kw: change("Skua", "S1", 300) },
    Period { ..north(1500), available_kw: change("Skua", "S1", 1000) },
    north(0),
    north(900),
  ]))
  expect targets_of(planned) == ["0/1000/1000", "0/750/750", "0/0/0", "900/0/0"]
  expect planned.periods.map(period => period.plan.farms[0].turbines[0].status)
    == [:low_wind, :stopped, :stopped, :reduced]
  expect stops_of(planned) == [(0, 120), (1, 120), (1, 120)]
  expect energy_of(planned) == [(4400, 6600)]
}

test "a running turbine makes way if only an idle one can meet the allowance" {
  var scenario = skua()
  scenario.farms[0].turbines = [
    Turbine { name: "S1", available_kw: 1000, minimum_kw: 1000 },
    Turbine { name: "S2", available_kw: 600, minimum_kw: 400 },
  ]

  planned = plan_outage(outage_of(scenario, [north(500), north(1000), north(1600)]))
  expect targets_of(planned) == ["0/500", "1000/0", "1000/600"]
  expect stops_of(planned) == [(1, 60), (1, 60)]
}

test "a turbine with no minimum counts as stopped when its share comes to 0" {
  var scenario = skua()
  for edit turbine in scenario.farms[0].turbines { turbine.minimum_kw = 0 }
  planned = plan_outage(outage_of(scenario, [north(2), north(3000), north(1)]))
  expect targets_of(planned) == ["0/1/1", "1000/1000/1000", "0/0/1"]
  expect stops_of(planned) == [(2, 120), (1, 60), (0, 0)]
  expect energy_of(planned) == [(3003, 5997)]
}

test "peers may swap in every period, even if one has a marked turbine" {
  farms = [
    farm("Skua", 2021, 1000, [("North", 1)], 900),
    farm("Puffin", 2021, 999, [("North", 1)], 900),
  ]
  var scenario = grid([("North", 1500)], farms)
  scenario.farms[0].turbines[0].keep_running = each(false, true)
  periods = [999, 1001, 999, 1001].map(kw => Period {
    minutes: 60,
    available_kw: change("Puffin", "T", kw),
  })

  planned = plan_outage(outage_of(scenario, periods))
  expect planned.periods.map(period => period.plan.farms.map(peer => peer.allowance_kw))
    == [[1000, 0], [0, 1001], [1000, 0], [0, 1001]]
  expect planned.farms.map(peer => (peer.turbines[0].stops, peer.turbines[0].stopped_minutes))
    == [(2, 120), (2, 120)]
  expect energy_of(planned) == [(2000, 2000), (2002, 1998)]
}

test "the other turbines take turns to stop in a marked one's place" {
  periods = [1000, 3000, 1000, 3000, 1000].map(kw => north(kw))
  planned = plan_outage(outage_of(skua(marked: ["S3"]), periods))
  full = "1000/1000/1000"
  expect targets_of(planned) == ["500/0/500", full, "0/500/500", full, "500/0/500"]
  expect stops_of(planned) == [(1, 60), (2, 120), (0, 0)]
  expect energy_of(planned) == [(9000, 6000)]
}

test "a marked turbine that's idle waits just while the running ones can meet the allowance" {
  (limit_kw, expected) =
    each((799, "0/0/799"), (800, "400/400/0"), (2000, "1000/1000/0"), (2001, "667/667/667"))
  planned = plan_outage(outage_of(skua(marked: ["S3"]), [
    Period { ..north(3000), available_kw: change("Skua", "S3", 300) },
    Period { ..north(limit_kw), available_kw: change("Skua", "S3", 1000) },
  ]))
  expect targets_of(planned) == ["1000/1000/0", expected]
}

test "after a whole farm has stopped, its marked turbine is the first to start" {
  planned = plan_outage(outage_of(skua(marked: ["S3"]), [north(1000), north(399), north(900)]))
  expect targets_of(planned) == ["500/0/500", "0/0/0", "0/0/900"]
}

test "marked turbines don't take turns if they can't all run" {
  periods = [500, 3000, 500, 0, 500].map(kw => north(kw))
  planned = plan_outage(outage_of(skua(marked: ["S2", "S3"]), periods))
  expect targets_of(planned) == ["0/500/0", "1000/1000/1000", "0/500/0", "0/0/0", "0/500/0"]
}

test "of two marked turbines, the one that's been stopped before stops again" {
  planned =
    plan_outage(outage_of(skua(marked: ["S1", "S2"]), [500, 3000, 500].map(kw => north(kw))))
  expect targets_of(planned) == ["500/0/0", "1000/1000/1000", "500/0/0"]
  expect stops_of(planned) == [(0, 0), (2, 120), (2, 120)]
  expect energy_of(planned) == [(4000, 5000)]
}

test "of two idle marked turbines, the one with fewer stopped minutes starts" {
  planned = plan_outage(outage_of(skua(marked: ["S1", "S2"]), [500, 0, 500].map(kw => north(kw))))
  expect targets_of(planned) == ["500/0/0", "0/0/0", "500/0/0"]
}

test "among marked turbines, fewer stopped minutes count for more than the listed order" {
  var scenario = skua(marked: ["S1", "S2"])
  scenario.farms[0].turbines[0].minimum_kw = 600
  planned = plan_outage(outage_of(scenario, [500, 3000, 700].map(kw => north(kw))))
  expect targets_of(planned) == ["0/500/0", "1000/1000/1000", "0/700/0"]
  expect stops_of(planned)[1] == (0, 0)
}

test "a marked turbine that's running comes before an idle one with fewer stopped minutes" {
  planned = plan_outage(outage_of(skua(marked: ["S1", "S2"]), [
    north(500),
    Period { ..north(3000), available_kw: change("Skua", "S1", 300) },
    Period { ..north(500), available_kw: change("Skua", "S1", 1000) },
  ]))
  expect targets_of(planned) == ["500/0/0", "0/1000/1000", "0/500/0"]
}

test "a marked turbine that's running isn't stopped for one that's idle" {
  // In the last period a turbine has to stop, so S3 would be free to start.
  planned = plan_outage(outage_of(skua(marked: ["S2", "S3"]), [
    north(500),
    Period { ..north(2000), available_kw: change("Skua", "S3", 0) },
    Period { ..north(500), available_kw: change("Skua", "S3", 1000) },
  ]))
  expect targets_of(planned) == ["0/500/0", "1000/1000/0", "0/500/0"]
}

// How many of Skua's turbines the cable has room for.
type Room = Int where 0 <= it <= 3

test "as many marked turbines run throughout as the tightest period has room for" (
  rooms: [Room; 5],
) {
  marked: List<Text> = each(["S1", "S2"], ["S2", "S3"], ["S1", "S2", "S3"])
  planned = plan_outage(outage_of(skua(marked: marked), rooms.map(room => north(room * 500))))
  never_stopped =
    planned.farms[0].turbines.filter(turbine => turbine.stops == 0 and turbine.stopped_minutes == 0)
  expect never_stopped.count(turbine => marked.has(turbine.name))
    == min(marked.size, rooms.sorted()[0])
}

test "a loss goes to its own period's bottleneck" {
  farms = [farm("Skua", 2021, 1000, [("North", 1)]), farm("Gannet", 2016, 1000, [("North", 1)])]
  planned = plan_outage(outage_of(grid([("North", 3000), ("South", 100)], farms), [
    north(1400, 30),
    Period { minutes: 30, available_kw: change("Gannet", "T", 600) },
    Period { minutes: 60, fractions: change("Skua", "South", 0.333333334) },
    Period { minutes: 60, cable_limits_kw: Map.of_pairs([("South", 9000)]) },
  ]))
  expect planned.periods.map(period => period.plan.farms[0].allowance_kw) == [400, 800, 299, 800]
  expect planned.periods.filter_map(period => period.plan.farms[0].bottleneck)
    == ["North", "North", "South", "North"]
  expect energy_of(planned) == [(1699, 1301), (2000, 0)]
  expect planned.farms.map(account => json.encode(account.lost_kwh_by_cable))
    == [`{"North":600,"South":701}`, `{}`]
  expect planned.cables.map(cable => cable.bottleneck_minutes) == [120, 60]
}

test "a gained fraction goes last in a tie, and losses are in the scenario's order of cables" {
  planned = plan_outage(outage_of(grid([("South", 1000), ("North", 1000)], skua().farms), [
    Period {
      minutes: 60,
      fractions: Map.of_pairs([("Skua", Map.of_pairs([("South", 1), ("North", 1)]))]),
    },
    Period { minutes: 60, cable_limits_kw: Map.of_pairs([("South", 999)]) },
  ]))
  expect targets_of(planned) == ["500/500/0", "499/500/0"]
  expect planned.periods.filter_map(period => period.plan.farms[0].bottleneck) == ["North", "South"]
  expect planned.farms[0].delivered_kwh == 1999
  expect json.encode(planned.farms[0].lost_kwh_by_cable) == `{"South":2001,"North":2000}`
}

test "energy is rounded once, halves up, and a loss that rounds to 0 is still listed" {
  unchanged = Period { minutes: 10 }
  expect energy_of(plan_outage(outage_of(skua(), [north(2999, 10), unchanged, unchanged])))
    == [(1500, 1)]
  shorter = plan_outage(outage_of(skua(), [north(2999, 29)]))
  expect json.encode(shorter.farms[0].lost_kwh_by_cable) == `{"North":0}`
}

test "the longest outage adds up, even for the largest farms" {
  expect energy_of(plan_outage(outage_of(skua(), [Period { minutes: 527_040 }])))
    == [(26_352_000, 0)]

  farms = [2016, 2021].map(year => farm("F{year}", year, 1_000_000_000, [("North", 1)]))
  planned = plan_outage(outage_of(grid([("North", 0)], farms), [north(1_000_000_000, 527_040)]))
  expect energy_of(planned) == [(8_784_000_000_000, 0), (0, 8_784_000_000_000)]
}

test "a cable's loss is a JSON number, however large it is" {
  kwh = each("0", "4100", "36893488147419103232")
  cable = CableAccount { name: `"N"`, lost_kwh: i128.parse(kwh), bottleneck_minutes: 5 }
  written = `{"name":"\"N\"","lost_kwh":` + kwh + `,"bottleneck_minutes":5}`
  expect json.encode(List.filled(2, cable)) == "[{written},{written}]"
  expect json.decode_strict<CableAccount>(written) == cable
}

fn kwh_of(kw_minutes: Int) -> Int {
  kw_minutes / 60 + if kw_minutes % 60 >= 30 { 1 } else { 0 }
}

test "a farm's account is what its periods add up to" (sample: SmallScenario, seed: u64) {
  planned = plan_outage(sample.outage(seed))
  for at, account in planned.farms {
    // The farm's plan in each minute of the outage.
    minutes = planned.periods.flat_map(period => List.filled(period.minutes, period.plan.farms[at]))
    expect account.name == minutes[0].name
    expect account.delivered_kwh == kwh_of(minutes.sum(now => now.allowance_kw))

    var losses = Map<Text, Int>()
    for cable in planned.cables {
      held = minutes.filter(now => now.bottleneck == cable.name)
      if held.size > 0 {
        losses[cable.name] = kwh_of(held.sum(now => now.full_kw - now.allowance_kw))
      }
    }

    expect account.lost_kwh_by_cable.entry_list() == losses.entry_list()
    expect account.lost_kwh == losses.values().sum()
    expect account.turbines.map(turbine => turbine.name)
      == minutes[0].turbines.map(turbine => turbine.name)
    for number, turbine in account.turbines {
      own = minutes.map(now => now.turbines[number])
      stopped = List.filled_by(own.size, now => now).filter(now => own[now].status is :stopped)
      expect turbine.stopped_minutes == stopped.size
      expect turbine.stops == stopped.count(now => now == 0 or own[now - 1].target_kw > 0)
    }
  }
}

test "a cable's account is what the farms lost to it" (sample: SmallScenario, seed: u64) {
  planned = plan_outage(sample.outage(seed))
  expect planned.cables.map(cable => cable.name) == sample.build().cable_limits_kw.keys()
  expect planned.cables.sum(cable => cable.lost_kwh)
    == planned.farms.sum(account => account.lost_kwh)
  for cable in planned.cables {
    expect cable.lost_kwh
      == planned.farms.sum(account => account.lost_kwh_by_cable.get(cable.name) else 0)
    held =
      planned.periods.filter(period => period.plan.farms.any(cut => cut.bottleneck == cable.name))
    expect cable.bottleneck_minutes == held.sum(period => Int(period.minutes))
  }
}

test "an invalid outage has no plan" { expect plan_outage(outage_of(skua(), [])) fails :no_periods }
