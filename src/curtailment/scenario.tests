import ./samples { farm, grid, skua, turbine }

test "an empty scenario is valid, and so are farms whose turbines have the same names" {
  grid([], []).check()
  grid([("A", 5)], [farm("Old", 2010, 9, [("A", 1)]), farm("New", 2020, 9, [])]).check()
}

test "two farms can't have one name" {
  twins = grid([], [farm("Old", 2010, 9, []), farm("Old", 2020, 9, [])])
  expect twins.check() fails :repeated_farm("Old")
}

test "two turbines of a farm can't have one name" {
  twins = Farm { ..farm("Old", 2010, 9, []), turbines: [turbine(0, 1), turbine(0, 2)] }
  expect grid([], [twins]).check() fails :repeated_turbine("Old", "T")
}

test "a cable that a farm crosses needs a limit" {
  misspelled = grid([("A", 5)], [farm("Old", 2010, 9, [("a", 1)])])
  expect misspelled.check() fails :unknown_cable("Old", "a")
}

test "a farm may give a terawatt and no more" {
  var huge = farm("Huge", 2010, max_kw, [])
  grid([], [huge]).check()
  huge.turbines.append([Turbine { ..turbine(0, 1), name: "U" }])
  expect grid([], [huge]).check() fails :farm_too_large("Huge")
}

test "a name that's empty or shows nothing is refused in a scenario that's built in code" {
  blank: Text = each(
    "",
    "   ",
    "\t",
    "\r\n",
    "\u{a0}",
    "\u{3000} ",
    "\u{200b}",
    "\u{200e}",
    "\u{200f}",
    "\u{61c}",
    "\u{ad}",
    "\u{3164}",
    "\u{fe0f}",
    " \u{200e} ",
  )
  gannet = farm("Gannet", 2010, 9, [("A", 1)])
  skua = farm("Skua", 2020, 9, [(blank, 1)])
  expect grid([("A", 5), (blank, 5)], [gannet, skua]).check() fails :blank_cable
  expect grid([("A", 5), (blank, 5)], [gannet]).check() fails :blank_cable
  expect grid([("A", 5)], [gannet, skua]).check() fails :crosses_blank_cable("Skua")
  expect grid([("A", 5)], [gannet, farm(blank, 2020, 9, [])]).check() fails :blank_farm(1)

  var tern = farm("Tern", 2020, 9, [])
  tern.turbines.push(Turbine { ..turbine(0, 1), name: blank })
  expect grid([("A", 5)], [gannet, tern]).check() fails :blank_turbine("Tern")
}

test "a marked turbine needs a minimum above 0, with or without wind" {
  var scenario = skua(1000, marked: ["S3"])
  scenario.farms[0].turbines[2].available_kw = each(0, 1000)
  scenario.farms[0].turbines[2].minimum_kw = 1
  scenario.check()
  scenario.farms[0].turbines[2].minimum_kw = 0
  expect scenario.check() fails :marked_without_minimum("Skua", "S3")
}
