import ./samples { SmallTurbines, every_total, turbine, turbines_of }

test "a ceiling in a gap falls to the total below it" {
  totals = Totals.of([turbine(800, 1000), turbine(800, 1000)])
  ceilings = [799, 800, 950, 1599, 1600, 5000]
  expect ceilings.map(kw => totals.at_most(kw)) == [0, 800, 950, 1000, 1600, 2000]
}

test "two small turbines may fill a ceiling that the largest can't" {
  totals = Totals.of([turbine(600, 600), turbine(500, 500), turbine(500, 500)])
  expect totals.at_most(1050) == 1000
}

test "a turbine with too little wind for its minimum adds nothing" {
  expect Totals.of([turbine(500, 499), turbine(100, 300)]).at_most(1000) == 300
}

test "agrees with trying every target" (samples: SmallTurbines) {
  turbines = turbines_of(samples)
  totals = Totals.of(turbines)
  expected = every_total(turbines)
  for ceiling in 0..=80 {
    expect totals.at_most(ceiling) == expected.filter(total => total <= ceiling).max()
  }
}
