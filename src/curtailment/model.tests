// A slow and obvious version of the allocation, which shares no logic with the library.
import ./ranks
import ./samples {
  Bulk, SmallKw, SmallLimit, SmallScenario, SmallYear, farm, grid, large_scenario, new_year,
}
import ./scenario { NinePlaces, Scenario }
import ./turbines { Turbine }

data Outcome { allowances: List<Int>, bottlenecks: List<Text?> }

// One farm's smallest possible rise, to `kw` out of `full_kw`.
data Step { at: Int, kw: Int, full_kw: Int }

// The least and the most that a farm can give, for one choice of which turbines run.
data Choice { low: Int, high: Int }

// The last choice runs every turbine that can run.
fn every_choice(turbines: [Turbine]) -> List<Choice> {
  var choices: List<Choice> = [Choice { low: 0, high: 0 }]
  for turbine in turbines {
    if turbine.minimum_kw > turbine.available_kw { continue }
    choices += choices.map(choice => Choice {
      low: choice.low + turbine.minimum_kw,
      high: choice.high + turbine.available_kw,
    })
  }

  choices
}

// Takes one step at a time, until every farm is full or has a step that doesn't fit.
fn model(scenario: Scenario) -> Outcome {
  var outcome = Outcome {
    allowances: List.filled(scenario.farms.size, 0),
    bottlenecks: scenario.farms.map(_ => none),
  }

  choices = scenario.farms.map(each_farm => every_choice(each_farm.turbines))
  while next_step(scenario, choices, outcome) is some(step) {
    var trial = copy outcome.allowances
    trial[step.at] = step.kw
    if overloaded_cable(scenario, trial, step.at) is none {
      outcome.allowances = trial
    } else {
      outcome.bottlenecks[step.at] = first_to_overload(scenario, outcome.allowances, step)
    }
  }

  outcome
}

// Finds the step's first kilowatt that doesn't fit, and returns the cable that it overloads.
fn first_to_overload(scenario: Scenario, allowances: [Int], step: Step) -> Text? {
  var trial = copy allowances, fits = allowances[step.at], overloads = step.kw
  while overloads - fits > 1 {
    middle = (fits + overloads) / 2
    trial[step.at] = middle
    if overloaded_cable(scenario, trial, step.at) is none {
      fits = middle
    } else {
      overloads = middle
    }
  }

  trial[step.at] = overloads
  overloaded_cable(scenario, trial, step.at)
}

// The oldest farm goes first, then the one that would have the smallest share of its full output,
// and then the one that's listed first.
fn next_step(scenario: Scenario, choices: [List<Choice>], outcome: Outcome) -> Step? {
  var best: Step? = none
  for at, possible in choices {
    if outcome.bottlenecks[at] is not none { continue }
    more = outcome.allowances[at] + 1
    enough = possible.filter(choice => choice.high >= more)
    kw = enough.map(choice => max(choice.low, more)).min() else continue
    step = Step { at, kw, full_kw: possible[possible.size - 1].high }
    if best is some(other) {
      mine = (scenario.farms[at].connected, step.kw * other.full_kw)
      theirs = (scenario.farms[other.at].connected, other.kw * step.full_kw)
      if theirs <= mine { continue }
    }

    best = step
  }

  best
}

// The first of the farm's cables that's overloaded.
fn overloaded_cable(scenario: Scenario, allowances: [Int], at: Int) -> Text? {
  for cable, _ in scenario.farms[at].fractions {
    if is_overloaded(scenario, allowances, cable) { return cable }
  }

  none
}

fn is_overloaded(scenario: Scenario, allowances: [Int], cable: Str) -> Bool {
  var load: NinePlaces = 0
  for at, each_farm in scenario.farms {
    if each_farm.fractions.get(cable) is some(fraction) { load += fraction * allowances[at] }
  }

  one_kw: NinePlaces = 1
  load > one_kw * scenario.cable_limits_kw[cable]
}

fn expect_as_model(scenario: Scenario) {
  ledger = ranks.allocate(scenario)
  expect Outcome { allowances: ledger.allowances, bottlenecks: ledger.bottlenecks }
    == model(scenario)
}

test "allowances and bottlenecks agree with the model" (sample: SmallScenario) {
  expect_as_model(sample.build())
}

test "large farms agree with the model" (seed: u64, bulk: Bulk) {
  expect_as_model(large_scenario(seed, bulk))
}

test "large farms of nearly one size agree with the model, on two cables and with minimums" {
  size = each(Bulk.all).kw
  farms = [
    farm("X", 2015, size, [("A", 1)]),
    farm("Y", 2015, size + 2, [("A", 0.5), ("B", 1)], 10),
    farm("Z", 2015, size + 1, [("B", 0.75), ("A", 1)], 10),
  ]

  for limit in 0..=60 {
    for other_limit in [9, 10, 17, 18, 30] {
      expect_as_model(grid([("A", limit), ("B", other_limit)], farms))
    }
  }
}

test "newer farms make no difference to older ones" (sample: SmallScenario, year: SmallYear) {
  everyone = sample.build()
  older = Scenario {
    ..everyone,
    farms: everyone.farms.filter(each_farm => each_farm.connected <= new_year(year)),
  }

  together = ranks.allocate(everyone)
  alone = ranks.allocate(older)
  for at, older_farm in older.farms {
    position = everyone.farms.find(older_farm) else panic("it came from that list")
    expect together.allowances[position] == alone.allowances[at]
    expect together.bottlenecks[position] == alone.bottlenecks[at]
  }
}

test "on one cable, it's the same as cutting from the newest farm back" (
  outputs: [SmallKw; 6],
  limit: SmallLimit,
) {
  farms = List.filled_by(outputs.size, at => farm("F{at}", 2000 + at, outputs[at], [("A", 1)]))
  var expected = outputs.map(kw => Int(kw))
  var excess = max(expected.sum() - limit, 0)
  for at in reverse 0..expected.size {
    cut = min(excess, expected[at])
    expected[at] -= cut
    excess -= cut
  }

  expect ranks.allocate(grid([("A", limit)], farms)).allowances == expected
}

test "on one cable, each farm of a rank gets its exact share, rounded down, or more" (
  sizes: [u16; 4],
  limit: u16,
) {
  farms = List.filled_by(sizes.size, at => farm("F{at}", 2000, sizes[at], [("A", 1)]))
  whole = sizes.sum(kw => Int(kw))
  given = ranks.allocate(grid([("A", limit)], farms)).allowances
  expect given.sum() == min(whole, Int(limit))
  for at, size in sizes {
    expect whole == 0 or given[at] >= Int(size) * given.sum() / whole
  }
}
