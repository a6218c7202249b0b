// The lemmas that show how a farm gets its fair share and keeps it, and what follows from that.
part of fairness

// A farm has its fair share if its next total is next in line, and the cable has no room for it.
pub proof fn gets_fair_share(
  scenario: Scenario,
  allowances: [Int],
  at: Int,
  cable: Text,
  next_kw: Int,
) {
  require 0 <= at < allowances.size, allowances.size == scenario.farms.size
  require every other, kw in allowances {
    kw >= 0 and can_give(scenario.farms[other].turbines, kw, kw)
  }

  require every kw in allowances[at] + 1..next_kw {
    not can_give(scenario.farms[at].turbines, kw, kw)
  }

  require is_next(scenario.farms, allowances, at, next_kw), scenario.cable_limits_kw.has(cable)
  require load(scenario.farms, allowances, cable)
      + (next_kw - allowances[at]) * load_per_kw(scenario.farms[at], cable)
    > scenario.cable_limits_kw[cable] * units_per_kw
  claim has_fair_share(scenario, allowances, at, cable)

  farms = scenario.farms
  prove every wanted_kw in next_kw..=full_output(farms[at].turbines) {
    load_making_way(farms, allowances, at, wanted_kw, cable)
      > scenario.cable_limits_kw[cable] * units_per_kw
  } by {
    nobody_makes_way(farms, allowances, at, cable, next_kw, wanted_kw)
  }
}

// If a farm is next in line, the others keep all that they have, however much more it wants.
proof fn nobody_makes_way(
  farms: [Farm],
  allowances: [Int],
  at: Int,
  cable: Text,
  next_kw: Int,
  wanted_kw: Int,
) {
  require 0 <= at < allowances.size, allowances.size == farms.size
  require every other, kw in allowances { kw >= 0 and can_give(farms[other].turbines, kw, kw) }
  require is_next(farms, allowances, at, next_kw), next_kw <= wanted_kw
  claim load_making_way(farms, allowances, at, wanted_kw, cable)
    == load(farms, allowances, cable) + (wanted_kw - allowances[at]) * load_per_kw(farms[at], cable)

  sum_differs_at(
    range_list(0, farms.size),
    at,
    other => {
      kw = if other == at {
        wanted_kw
      } else {
        kept_kw(farms, other, allowances.get(other) else 0, at, wanted_kw)
      }

      kw * load_per_kw(farms[other], cable)
    },
    other => (allowances.get(other) else 0) * load_per_kw(farms[other], cable),
  )
}

// A farm that has its fair share still has it after any allowances rise.
pub proof fn stays_fair(scenario: Scenario, before: [Int], after: [Int], at: Int, cable: Text) {
  require before.size == after.size == scenario.farms.size
  require every other, kw in before { kw <= after[other] }
  require has_fair_share(scenario, before, at, cable)
  claim has_fair_share(scenario, after, at, cable)

  farms = scenario.farms
  prove every wanted_kw in after[at] + 1..=full_output(farms[at].turbines) {
    load_making_way(farms, before, at, wanted_kw, cable)
      <= load_making_way(farms, after, at, wanted_kw, cable)
  } by {
    prove every other in 0..farms.size {
      kept_kw(farms, other, before[other], at, wanted_kw)
        <= kept_kw(farms, other, after[other], at, wanted_kw)
    } by {
      keeps_no_less(farms, other, before[other], after[other], at, wanted_kw)
    }
  }
}

pub proof fn fair_share_keeps_up(scenario: Scenario, allowances: [Int], at: Int, cable: Text) {
  require allowances.size == scenario.farms.size, every kw in allowances { kw >= 0 }
  require has_fair_share(scenario, allowances, at, cable)
  require load(scenario.farms, allowances, cable) <= scenario.cable_limits_kw[cable] * units_per_kw
  claim keeps_up(scenario.farms, allowances, at, cable)

  farms = scenario.farms
  more_kw = allowances[at] + 1
  gives_up_to_full(farms[at].turbines, more_kw, more_kw)
  prove every peer, kw in allowances {
    if peer != at and kept_kw(farms, peer, kw, at, more_kw) < kw {
      load_making_way(farms, allowances, at, more_kw, cable)
        <= load(farms, allowances, cable)
          + load_per_kw(farms[at], cable)
          - load_per_kw(farms[peer], cable)
    }
  } by {
    // The peer hands one kilowatt to the farm.
    lowered = allowances.with_item_at(peer, kw - 1)
    traded = lowered.with_item_at(at, more_kw)
    after_raising(scenario, lowered, allowances, peer)
    after_raising(scenario, lowered, traded, at)
    prove load_making_way(farms, allowances, at, more_kw, cable) <= load(farms, traded, cable)
  }
}

proof fn keeps_no_less(farms: [Farm], other: Int, kw: Int, more_kw: Int, at: Int, wanted_kw: Int) {
  decreases more_kw - kw
  require kw <= more_kw
  claim kept_kw(farms, other, kw, at, wanted_kw) <= kept_kw(farms, other, more_kw, at, wanted_kw)

  if kw < more_kw { keeps_no_less(farms, other, kw, more_kw - 1, at, wanted_kw) }
}
