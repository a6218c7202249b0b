// What it means for farms of one rank to share a cut in proportion. Minimums and other cables keep
// their percentages from being equal, so the rule says which farm may be cut for which.

part proofs/fairness

import ./rules { after_raising, load, load_per_kw, units_per_kw }
import ./scenario { Farm, Scenario }
import ./totals { can_give, gives_up_to_full }
import ./turbines { full_output }

// Any larger total that the farm's turbines can give would overload the cable, even if every other
// farm gave up all of its allowance that doesn't come before that total.
pub spec fn has_fair_share(scenario: Scenario, allowances: [Int], at: Int, cable: Text) -> Bool {
  farm = scenario.farms.get(at) else return false
  allowance = allowances.get(at) else return false
  limit_kw = scenario.cable_limits_kw.get(cable) else return false
  every wanted_kw in allowance + 1..=full_output(farm.turbines) {
    if can_give(farm.turbines, wanted_kw, wanted_kw) {
      load_making_way(scenario.farms, allowances, at, wanted_kw, cable) > limit_kw * units_per_kw
    }
  }
}

// One farm's output comes before another's if the farm is older. Within a rank, the smaller
// percentage of full output comes first, and if those are equal, the farm that's listed first.
pub spec fn comes_before(farms: [Farm], at: Int, kw: Int, other: Int, other_kw: Int) -> Bool {
  farm = farms.get(at) else return false
  other_farm = farms.get(other) else return false
  if farm.connected != other_farm.connected { return farm.connected < other_farm.connected }
  mine = kw * full_output(other_farm.turbines)
  theirs = other_kw * full_output(farm.turbines)
  mine < theirs or (mine == theirs and at < other)
}

// The load if farm `at` gave `wanted_kw`, and the others kept only what comes before that.
spec fn load_making_way(
  farms: [Farm],
  allowances: [Int],
  at: Int,
  wanted_kw: Int,
  cable: Text,
) -> Int {
  range_list(0, farms.size).sum(other => {
    kw = if other == at {
      wanted_kw
    } else {
      kept_kw(farms, other, allowances.get(other) else 0, at, wanted_kw)
    }

    kw * load_per_kw(farms[other], cable)
  })
}

// The most, up to `kw`, that farm `other` can give and that comes before `wanted_kw` for farm `at`.
spec fn kept_kw(farms: [Farm], other: Int, kw: Int, at: Int, wanted_kw: Int) -> Int {
  claim 0 <= result <= max(kw, 0)

  farm = farms.get(other) else return 0
  if kw <= 0 { return 0 }
  if can_give(farm.turbines, kw, kw) and comes_before(farms, other, kw, at, wanted_kw) { return kw }
  kept_kw(farms, other, kw - 1, at, wanted_kw)
}

// The harm that the rule is there to prevent, in none of its terms. If the farm could give one more
// kilowatt, that would make its percentage at least that of any peer which loads the cable as much.
pub spec fn keeps_up(farms: [Farm], allowances: [Int], at: Int, cable: Text) -> Bool {
  farm = farms.get(at) else return false
  more_kw = (allowances.get(at) else 0) + 1
  not can_give(farm.turbines, more_kw, more_kw) or every other, peer in farms {
    if peer.connected == farm.connected and load_per_kw(peer, cable) >= load_per_kw(farm, cable) {
      (allowances.get(other) else 0) * full_output(farm.turbines)
        <= more_kw * full_output(peer.turbines)
    }
  }
}

// All that the other farms have been given comes before `kw` for this one.
pub spec fn is_next(farms: [Farm], allowances: [Int], at: Int, kw: Int) -> Bool {
  every other, allowance in allowances {
    other == at or allowance == 0 or comes_before(farms, other, allowance, at, kw)
  }
}
