// The terms in which the library's claims about cables are stated. Loads are exact, in billionths
// of a kilowatt.
import time
import ./scenario { Farm, Fraction, Scenario }
import ./totals { can_give, gives_the_sum }
import ./turbines { can_follow }

const all_of_it: Fraction = 1
pub const units_per_kw = all_of_it.units

// The load that each of the farm's kilowatts puts on the cable.
pub spec fn load_per_kw(farm: Farm, cable: Text) -> Int {
  claim result >= 0

  if farm.fractions.get(cable) is some(fraction) { fraction.units } else { 0 }
}

pub spec fn load(farms: [Farm], allowances: [Int], cable: Text) -> Int {
  range_list(0, farms.size).sum(at => (allowances.get(at) else 0) * load_per_kw(farms[at], cable))
}

// The load from the farms that were connected on or before `date`.
pub spec fn load_up_to(date: time.Date, farms: [Farm], allowances: [Int], cable: Text) -> Int {
  range_list(0, farms.size).sum(at => if farms[at].connected <= date {
    (allowances.get(at) else 0) * load_per_kw(farms[at], cable)
  } else {
    0
  })
}

// The farm loads the cable, and any targets that gave it more than its allowance would overload
// that cable, even if every newer farm were stopped.
pub spec fn is_held_back(scenario: Scenario, allowances: [Int], at: Int, cable: Text) -> Bool {
  farm = scenario.farms.get(at) else return false
  allowance = allowances.get(at) else return false
  limit_kw = scenario.cable_limits_kw.get(cable) else return false
  room = limit_kw * units_per_kw - load_up_to(farm.connected, scenario.farms, allowances, cable)
  load_per_kw(farm, cable) > 0 and every targets: List<Int> {
    if can_follow(farm.turbines, targets) and targets.sum() > allowance {
      (targets.sum() - allowance) * load_per_kw(farm, cable) > room
    }
  }
}

// What a rise in one farm's allowance does to the loads, and to the farms that were held back.
pub proof fn after_raising(scenario: Scenario, before: [Int], after: [Int], raised: Int) {
  require 0 <= raised < before.size, before.size == scenario.farms.size
  require after == before.with_item_at(raised, after[raised]), after[raised] >= before[raised]
  claim every cable: Text {
    load(scenario.farms, after, cable)
      == load(scenario.farms, before, cable)
        + (after[raised] - before[raised]) * load_per_kw(scenario.farms[raised], cable)
  } by {
    sum_differs_at(
      range_list(0, before.size),
      raised,
      at => (after.get(at) else 0) * load_per_kw(scenario.farms[at], cable),
      at => (before.get(at) else 0) * load_per_kw(scenario.farms[at], cable),
    )
  }

  claim every at: Int, cable: Text {
    if at != raised and is_held_back(scenario, before, at, cable) {
      is_held_back(scenario, after, at, cable)
    }
  } by {
    prove load_up_to(scenario.farms[at].connected, scenario.farms, before, cable)
      <= load_up_to(scenario.farms[at].connected, scenario.farms, after, cable)
  }
}

// A farm is held back if it can give no more up to `ceiling`, the cable has no room for more than
// that, and no newer farm is running.
pub proof fn becomes_held_back(
  scenario: Scenario,
  allowances: [Int],
  at: Int,
  cable: Text,
  ceiling: Int,
) {
  require 0 <= at < allowances.size, allowances.size == scenario.farms.size
  require scenario.cable_limits_kw.has(cable), load_per_kw(scenario.farms[at], cable) > 0
  require allowances[at] == ceiling
    or not can_give(scenario.farms[at].turbines, allowances[at] + 1, ceiling)
  require load(scenario.farms, allowances, cable)
      + (ceiling + 1 - allowances[at]) * load_per_kw(scenario.farms[at], cable)
    > scenario.cable_limits_kw[cable] * units_per_kw
  require every other, farm in scenario.farms {
    farm.connected <= scenario.farms[at].connected or allowances[other] == 0
  }

  claim is_held_back(scenario, allowances, at, cable)

  farm = scenario.farms[at]

  // No newer farm is running, so to stop them all would free nothing.
  prove load_up_to(farm.connected, scenario.farms, allowances, cable)
    == load(scenario.farms, allowances, cable)
  prove every targets: List<Int> {
    if can_follow(farm.turbines, targets) and targets.sum() > allowances[at] {
      targets.sum() > ceiling
    }
  } by {
    if targets.sum() <= ceiling {
      gives_the_sum(farm.turbines, targets, allowances[at] + 1, ceiling)
    }
  }
}
