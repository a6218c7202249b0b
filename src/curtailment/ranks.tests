import ./samples { SmallScenario, farm, grid }
import ./turbines { Kilowatts }

// Such as "Old 1000, New 200 by A".
fn outcome(scenario: Scenario) -> Text {
  ledger = allocate(scenario)
  parts = List.filled_by(scenario.farms.size, at => {
    blame = if ledger.bottlenecks[at] is some(cable) { " by {cable}" } else { "" }
    "{scenario.farms[at].name} {ledger.allowances[at]}{blame}"
  })

  parts.join(", ")
}

test "the newest farm is cut first, however the farms are listed" {
  farms = [
    farm("Mid", 2015, 1000, [("A", 1)]),
    farm("New", 2020, 1000, [("A", 1)]),
    farm("Old", 2010, 1000, [("A", 1)]),
  ]

  expect outcome(grid([("A", 3000)], farms)) == "Mid 1000, New 1000, Old 1000"
  expect outcome(grid([("A", 2999)], farms)) == "Mid 1000, New 999 by A, Old 1000"
  expect outcome(grid([("A", 1200)], farms)) == "Mid 200 by A, New 0 by A, Old 1000"
  expect outcome(grid([("A", 0)], farms)) == "Mid 0 by A, New 0 by A, Old 0 by A"
}

test "seniority goes by the whole date" {
  dates = ["9999-12-31", "2020-02-01", "2020-01-31", "2019-12-31"]
  farms = dates.map(date => Farm {
    ..farm(date, 2000, 10, [("A", 1)]),
    connected: time.Date.read(date) else panic("that's a date"),
  })

  expect allocate(grid([("A", 25)], farms)).allowances == [0, 5, 10, 10]
}

test "a newer farm that doesn't load the cable isn't cut" {
  farms = [farm("Old", 2010, 1000, [("A", 1)]), farm("New", 2020, 1000, [("A", 0), ("B", 1)])]
  expect outcome(grid([("A", 400), ("B", 1000)], farms)) == "Old 400 by A, New 1000"
}

test "a newer farm gets the room that another cable keeps an older one from using" {
  farms = [farm("Old", 2010, 1000, [("A", 1), ("B", 1)]), farm("New", 2020, 1000, [("A", 1)])]
  expect outcome(grid([("A", 1200), ("B", 300)], farms)) == "Old 300 by B, New 900 by A"
}

test "a newer farm gets the room that's below an older one's minimum" {
  farms = [farm("Old", 2010, 1000, [("A", 1)], 400), farm("New", 2020, 1000, [("A", 1)])]
  expect outcome(grid([("A", 399)], farms)) == "Old 0 by A, New 399 by A"
  expect outcome(grid([("A", 400)], farms)) == "Old 400 by A, New 0 by A"
}

test "a rank is cut by one percentage, whatever its sizes and fractions" {
  farms = [farm("Big", 2015, 3000, [("A", 0.5)]), farm("Small", 2015, 1000, [("A", 1)])]
  expect outcome(grid([("A", 1500)], farms)) == "Big 1800 by A, Small 600 by A"
}

test "an odd kilowatt goes to the farm that's listed first" {
  farms = ["X", "Y", "Z"].map(name => farm(name, 2015, 1000, [("A", 1)]))
  expect outcome(grid([("A", 1000)], farms)) == "X 334 by A, Y 333 by A, Z 333 by A"
}

test "in a near tie, the smaller percentage gets the odd kilowatt, however the farms are listed" {
  size = each(300_000, max_kw - 1)
  farms = [farm("X", 2015, size, [("A", 1)]), farm("Y", 2015, size + 1, [("A", 1)])]
  expect outcome(grid([("A", 101)], farms)) == "X 50 by A, Y 51 by A"
  expect outcome(grid([("A", 101)], farms.reversed())) == "Y 51 by A, X 50 by A"
}

test "room that only one farm can run in goes to the smaller percentage, and else to the first" {
  first = farm("X", 2015, 300_000, [("A", 1)], 299_999)
  smaller = farm("Y", 2015, 299_999, [("A", 1)], 299_998)
  expect outcome(grid([("A", 400_000)], [first, smaller])) == "X 0 by A, Y 299999"
  twin = Farm { ..first, name: "Y" }
  expect outcome(grid([("A", 400_000)], [first, twin])) == "X 300000, Y 0 by A"
}

test "a rank shares what one of its farms can't use" {
  others = [farm("Y", 2015, 2000, [("A", 1)]), farm("Z", 2015, 1000, [("A", 1)])]
  limits: List<(Text, Kilowatts)> = [("A", 1600), ("B", 100)]
  held = grid(limits, others + [farm("X", 2015, 1000, [("A", 1), ("B", 1)])])
  expect outcome(held) == "Y 1000 by A, Z 500 by A, X 100 by B"
  stopped = grid([("A", 1500)], others + [farm("X", 2015, 1000, [("A", 1)], 900)])
  expect outcome(stopped) == "Y 1000 by A, Z 500 by A, X 0 by A"
}

test "a farm isn't lifted to its minimum at a peer's cost, even if a newer farm then runs" {
  farms = [
    farm("X", 2015, 1000, [("A", 1)], 900),
    farm("Y", 2015, 1000, [("A", 1)]),
    farm("Z", 2020, 1000, [("A", 1)]),
  ]

  expect outcome(grid([("A", 1798)], farms)) == "X 0 by A, Y 1000, Z 798 by A"
  expect outcome(grid([("A", 1799)], farms)) == "X 900 by A, Y 899 by A, Z 0 by A"
}

test "a farm whose share is below its minimum runs if its peers leave it room" {
  farms = [farm("X", 2015, 1000, [("A", 1)], 700), farm("Y", 2015, 1000, [("A", 1)], 600)]
  expect outcome(grid([("A", 1000)], farms)) == "X 0 by A, Y 1000"
}

test "the largest farms and the finest fractions are exact" {
  farms = ["X", "Y", "Z"].map(name => farm(name, 2015, max_kw, [("A", 1), ("B", 0.000000001)]))
  expect allocate(grid([("A", max_kw), ("B", 1)], farms)).allowances
    == [333_333_334, 333_333_333, 333_333_333]
  fine = [farm("X", 2015, max_kw, [("A", 0.000000003)])]
  expect outcome(grid([("A", 1)], fine)) == "X 333333333 by A"
}

// A farm's totals are the one thing that can be far larger than the scenario.
test "totals are kept for one rank at most, and only if it's cut" (sample: SmallScenario) {
  scenario = sample.build()
  ledger = allocate(scenario)
  var largest_cut_rank = 0
  for at, cut in scenario.farms {
    if ledger.bottlenecks[at] is none { continue }
    rank_size = scenario.farms.count(peer => peer.connected == cut.connected)
    largest_cut_rank = max(largest_cut_rank, rank_size)
  }

  expect ledger.totals.size <= largest_cut_rank
}
