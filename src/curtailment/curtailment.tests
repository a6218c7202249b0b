import ./samples { SmallScenario, farm, grid, skua }

test "a plan has each turbine's target and status, and the cable behind each cut" {
  west = Farm {
    ..farm("West", 2020, 0, [("A", 0.5)]),
    turbines: [
      Turbine { name: "W1", available_kw: 300, minimum_kw: 300 },
      Turbine { name: "W2", available_kw: 1000, minimum_kw: 400 },
      Turbine { name: "W3", available_kw: 1000, minimum_kw: 400 },
      Turbine { name: "W4", available_kw: 399, minimum_kw: 400 },
    ],
  }

  expect plan(grid([("A", 500), ("B", 70)], [west])) == Plan {
    farms: [
      FarmPlan {
        name: "West",
        full_kw: 2300,
        allowance_kw: 1000,
        bottleneck: "A",
        turbines: [
          TurbinePlan { name: "W1", target_kw: 300, status: :full, bottleneck: none },
          TurbinePlan { name: "W2", target_kw: 700, status: :reduced, bottleneck: "A" },
          TurbinePlan { name: "W3", target_kw: 0, status: :stopped, bottleneck: "A" },
          TurbinePlan { name: "W4", target_kw: 0, status: :low_wind, bottleneck: none },
        ],
      },
    ],
    cables: [
      CableLoad { name: "A", limit_kw: 500, load_kw: 500 },
      CableLoad { name: "B", limit_kw: 70, load_kw: 0 },
    ],
  }
}

test "a farm with no wind or no turbines isn't cut, even behind a dead cable" {
  calm = farm("Calm", 2010, 0, [("A", 1)])
  planned = plan(grid([("A", 0)], [calm, Farm { ..calm, name: "Bare", turbines: [] }]))
  expect planned.farms.all(
    each_farm => each_farm.allowance_kw == 0 and each_farm.bottleneck is none
  )
  expect planned.farms[0].turbines[0].status == :low_wind
}

fn status_behind(limit_kw: Kilowatts, minimum_kw: Kilowatts, available_kw: Kilowatts) -> Status {
  west = farm("West", 2020, available_kw, [("A", 1)], minimum_kw)
  plan(grid([("A", limit_kw)], [west])).farms[0].turbines[0].status
}

test status_behind {
  1000, 400, 1000 => :full
  400, 400, 400   => :full
  999, 400, 1000  => :reduced
  400, 400, 1000  => :reduced
  1, 0, 1000      => :reduced
  399, 400, 1000  => :stopped
  0, 0, 1000      => :stopped
  1000, 400, 399  => :low_wind
  1000, 0, 0      => :low_wind
}

test "an empty scenario has an empty plan, and an invalid one has none" {
  expect plan(grid([], [])) == Plan { farms: [], cables: [] }
  expect plan(grid([], [farm("Old", 2010, 9, [("A", 1)])])) fails :unknown_cable("Old", "A")
}

test "a cable's reported load is what the targets put on it, rounded up" (sample: SmallScenario) {
  scenario = sample.build()
  planned = plan(scenario)
  expect planned.cables.map(cable => cable.name) == scenario.cable_limits_kw.keys()
  for cable in planned.cables {
    var exact: input.NinePlaces = 0
    for at, each_farm in scenario.farms {
      fraction = each_farm.fractions.get(cable.name) else continue
      for turbine in planned.farms[at].turbines { exact += fraction * turbine.target_kw }
    }

    expect cable.load_kw == exact.to_int(:up)
    expect cable.load_kw <= cable.limit_kw == scenario.cable_limits_kw[cable.name]
  }
}

fn first_targets(scenario: Scenario) -> List<Int> {
  plan(scenario).farms[0].turbines.map(turbine => turbine.target_kw)
}

test "of cables that tie, the bottleneck is the first among the farm's fractions" {
  (first, second) = each(("South", "North"), ("North", "South"))
  var scenario = skua(1000)
  scenario.cable_limits_kw["South"] = 1000
  scenario.farms[0].fractions = Map.of_pairs([(first, 1), (second, 1)])
  expect first_targets(scenario) == [500, 500, 0]
  expect plan(scenario).farms[0].bottleneck == first
}

test "a tiny fraction on a full cable stops a newer farm" {
  var scenario = skua(3000)
  scenario.farms.push(farm("Tern", 2025, 500_000, [("North", 0.000001)]))
  farms = plan(scenario).farms
  expect farms.map(planned => planned.allowance_kw) == [3000, 0] and farms[1].bottleneck == "North"
}

test "a tiny fraction stops no farm if the cable has a kilowatt to spare, and nor does 0" {
  (limit_kw, fraction): (Kilowatts, Fraction) = each((3001, 0.000001), (3000, 0))
  var scenario = skua(limit_kw)
  scenario.farms.push(farm("Tern", 2025, 500_000, [("North", fraction)]))
  planned = plan(scenario)
  expect planned.farms.map(uncut => uncut.allowance_kw) == [3000, 500_000]
  expect planned.farms.all(uncut => uncut.bottleneck is none)
  expect planned.cables[0].load_kw == limit_kw
}

test "other turbines stop in a marked one's place, and those that run share in listed order" {
  expect plan(skua(1000, marked: ["S3"])).farms[0].turbines == [
    TurbinePlan { name: "S1", target_kw: 500, status: :reduced, bottleneck: "North" },
    TurbinePlan { name: "S2", target_kw: 0, status: :stopped, bottleneck: "North" },
    TurbinePlan { name: "S3", target_kw: 500, status: :reduced, bottleneck: "North" },
  ]

  expect first_targets(skua(500, marked: ["S3"])) == [0, 0, 500]
  expect first_targets(skua(1001, marked: ["S2", "S3"])) == [0, 500, 501]
  expect first_targets(skua(1501, marked: ["S3"])) == [500, 500, 501]

  var larger = skua(1000, marked: ["S3"])
  larger.farms[0].turbines[2].available_kw = 2000
  larger.farms[0].turbines[2].minimum_kw = 700
  expect first_targets(larger) == [0, 0, 1000]
}

test "low wind stops a marked turbine" {
  var calm = skua(1000, marked: ["S3"])
  calm.farms[0].turbines[2].available_kw = 300
  expect first_targets(calm) == [500, 500, 0]
  expect plan(calm).farms[0].turbines[2]
    == TurbinePlan { name: "S3", target_kw: 0, status: :low_wind, bottleneck: none }
}

test "a mark can't overload a cable, and the listed order decides among marked turbines" {
  expect first_targets(skua(399, marked: ["S3"])) == [0, 0, 0]
  expect first_targets(skua(799, marked: ["S2", "S3"])) == [0, 799, 0]
}

test "a farm isn't cut further to keep a marked turbine running" {
  (limit_kw, expected) = each((700, [0, 700]), (900, [900, 0]), (1000, [400, 600]))
  var scenario = skua(limit_kw)
  scenario.farms[0].turbines = [
    Turbine { name: "U", available_kw: 1000, minimum_kw: 400 },
    Turbine { name: "M", available_kw: 700, minimum_kw: 600, keep_running: true },
  ]

  expect first_targets(scenario) == expected
}

test "a mark gives a farm no priority over an older one, or a peer" {
  (year, limit_kw, allowances) = each((2010, 3300, [0, 3000]), (2021, 600, [0, 600]))
  var scenario = skua(limit_kw, marked: ["S3"])
  scenario.farms.push(farm("Tern", year, 3000, [("North", 1)]))
  expect plan(scenario).farms.map(planned => planned.allowance_kw) == allowances
}
