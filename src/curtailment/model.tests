// A slow and obvious version of the allocation, which shares no logic with the library.
import ./ranks
import ./samples {
  SmallKw, SmallLimit, SmallScenario, SmallYear, every_total, farm, grid, new_year,
}
import ./scenario { NinePlaces, Scenario }

data Outcome { allowances: List<Int>, bottlenecks: List<Text?> }

// One farm's smallest possible rise, to `kw` out of `full_kw`.
data Step { at: Int, kw: Int, full_kw: Int }

// Takes one step at a time, until every farm is full or has a step that doesn't fit.
fn model(scenario: Scenario) -> Outcome {
  var outcome = Outcome {
    allowances: List.filled(scenario.farms.size, 0),
    bottlenecks: scenario.farms.map(_ => none),
  }

  totals = scenario.farms.map(each_farm => every_total(each_farm.turbines))
  while next_step(scenario, totals, outcome) is some(step) {
    // Tries each kilowatt on the way, to find the cable that's the first to be overloaded.
    var trial = copy outcome.allowances
    while trial[step.at] < step.kw and outcome.bottlenecks[step.at] is none {
      trial[step.at] += 1
      cables = scenario.farms[step.at].fractions.keys()
      if cables.first_where(cable => is_overloaded(scenario, trial, cable)) is some(cable) {
        outcome.bottlenecks[step.at] = cable
      }
    }

    if outcome.bottlenecks[step.at] is none { outcome.allowances = trial }
  }

  outcome
}

// The oldest farm goes first, then the one that would have the smallest share of its full output,
// and then the one that's listed first.
fn next_step(scenario: Scenario, totals: [List<Int>], outcome: Outcome) -> Step? {
  var best: Step? = none
  for at, possible in totals {
    if outcome.bottlenecks[at] is not none { continue }
    kw = possible.first_where(total => total > outcome.allowances[at]) else continue
    step = Step { at, kw, full_kw: possible[possible.size - 1] }
    if best is some(other) {
      mine = (scenario.farms[at].connected, step.kw * other.full_kw)
      theirs = (scenario.farms[other.at].connected, other.kw * step.full_kw)
      if theirs <= mine { continue }
    }

    best = step
  }

  best
}

fn is_overloaded(scenario: Scenario, allowances: [Int], cable: Str) -> Bool {
  var load: NinePlaces = 0
  for at, each_farm in scenario.farms {
    if each_farm.fractions.get(cable) is some(fraction) { load += fraction * allowances[at] }
  }

  one_kw: NinePlaces = 1
  load > one_kw * scenario.cable_limits_kw[cable]
}

test "allowances and bottlenecks agree with the model" (sample: SmallScenario) {
  scenario = sample.build()
  ledger = ranks.allocate(scenario)
  expect Outcome { allowances: ledger.allowances, bottlenecks: ledger.bottlenecks }
    == model(scenario)
}

test "newer farms make no difference to older ones" (sample: SmallScenario, year: SmallYear) {
  everyone = sample.build()
  older = Scenario {
    ..everyone,
    farms: everyone.farms.filter(each_farm => each_farm.connected <= new_year(year)),
  }

  together = ranks.allocate(everyone)
  alone = ranks.allocate(older)
  for at, older_farm in older.farms {
    position = everyone.farms.find(older_farm) else panic("it came from that list")
    expect together.allowances[position] == alone.allowances[at]
    expect together.bottlenecks[position] == alone.bottlenecks[at]
  }
}

test "on one cable, it's the same as cutting from the newest farm back" (
  outputs: [SmallKw; 6],
  limit: SmallLimit,
) {
  farms = List.filled_by(outputs.size, at => farm("F{at}", 2000 + at, outputs[at], [("A", 1)]))
  var expected = outputs.map(kw => Int(kw))
  var excess = max(expected.sum() - limit, 0)
  for at in reverse 0..expected.size {
    cut = min(excess, expected[at])
    expected[at] -= cut
    excess -= cut
  }

  expect ranks.allocate(grid([("A", limit)], farms)).allowances == expected
}

test "on one cable, each farm of a rank gets its exact share, rounded down, or more" (
  sizes: [u16; 4],
  limit: u16,
) {
  farms = List.filled_by(sizes.size, at => farm("F{at}", 2000, sizes[at], [("A", 1)]))
  whole = sizes.sum(kw => Int(kw))
  given = ranks.allocate(grid([("A", limit)], farms)).allowances
  expect given.sum() == min(whole, Int(limit))
  for at, size in sizes {
    expect whole == 0 or given[at] >= Int(size) * given.sum() / whole
  }
}
