// Keeps each farm's allowance, and the room that's left on each cable. Allowances start at 0 and
// only rise, and `offer` is the only way to raise one.
import time
import ./fairness { gets_fair_share, has_fair_share, is_next, stays_fair }
import ./rules { after_raising, becomes_held_back, is_held_back, load, load_per_kw, units_per_kw }
import ./scenario { Farm, Scenario }
import ./totals { Totals, best_total, can_give, gives_up_to_full }
import ./turbines { Kilowatts, full_output }

pub type Ledger {
  pub readonly scenario: Scenario,

  // These have an item for each farm.
  pub readonly allowances: List<Int>,
  pub readonly bottlenecks: List<Text?>,

  // This has an entry for each cable, in billionths of a kilowatt.
  pub readonly room: Map<Text, Int>,

  // The totals of the rank that's being cut, by position. They can be far larger than the
  // scenario, and a farm that's given its full output needs none.
  pub readonly totals: Map<Int, Totals>,
}
  claim @scenario.is_valid()
  claim @allowances.size == @bottlenecks.size == @scenario.farms.size
  claim every at, farm in @scenario.farms {
    if @totals.has(at) { @totals[at].are_of(farm.turbines) }
  }

  claim every at, farm in @scenario.farms {
    @allowances[at] >= 0 and can_give(farm.turbines, @allowances[at], @allowances[at])
  }

  // The room is what the allowances leave, and no cable is overloaded.
  claim every cable: Text { @room.has(cable) == @scenario.cable_limits_kw.has(cable) }
  claim every cable, room in @room {
    room >= 0
      and room
        == @scenario.cable_limits_kw[cable] * units_per_kw
          - load(@scenario.farms, @allowances, cable)
  }

  // A farm with a bottleneck is cut, and that cable is why.
  claim every at, bottleneck in @bottlenecks {
    if bottleneck is some(cable) {
      @allowances[at] < full_output(@scenario.farms[at].turbines)
        and is_held_back(@scenario, @allowances, at, cable)
    }
  }

// How many more kilowatts a farm could give before it overloaded the cable.
data Headroom { cable: Text, kw: Int }

pub fn Ledger.new(take scenario: Scenario) -> Ledger {
  proved require scenario.is_valid()
  claim identical(result.scenario, old scenario)
  claim every allowance in result.allowances { allowance == 0 }
  claim every bottleneck in result.bottlenecks { bottleneck is none }

  var room = Map<Text, Int>()
  for cable, limit_kw in scenario.cable_limits_kw { room[cable] = limit_kw * units_per_kw }
  Ledger {
    allowances: List.filled(scenario.farms.size, 0),
    bottlenecks: scenario.farms.map(_ => none),
    room,
    totals: Map(),
    scenario,
  }
}

// Works out the totals of the farms at these positions, and forgets all others.
pub fn Ledger.prepare_to_cut(edit self, positions: [Int]) {
  proved require every at in positions { 0 <= at < @scenario.farms.size }
  claim every at: Int { @totals.has(at) == positions.has(at) }

  @totals.clear()
  for at in positions { @totals[at] = Totals.of(@scenario.farms[at].turbines) }
}

// Without a farm's totals, all that's known is that it can give its full output.
pub spec fn Ledger.knows_at_most(self, at: Int, ceiling: Int) -> Bool {
  0 <= at < @scenario.farms.size
    and (@totals.has(at) or ceiling == full_output(@scenario.farms[at].turbines))
}

// The most that the farm's turbines can give without going over `ceiling`.
pub fn Ledger.at_most(self, at: Int, ceiling: Kilowatts) -> Kilowatts {
  proved require @knows_at_most(at, ceiling)
  claim result == best_total(@scenario.farms[at].turbines, ceiling)

  proof gives_up_to_full(@scenario.farms[at].turbines, ceiling, ceiling)
  totals = @totals.get(at) else return ceiling
  totals.at_most(ceiling)
}

// No farm that's newer than `date` has been given anything yet.
pub spec fn Ledger.is_turn_of(self, date: time.Date) -> Bool {
  every at, farm in @scenario.farms { farm.connected <= date or @allowances[at] == 0 }
}

// The farm is at its full output, or has a bottleneck.
pub spec fn Ledger.is_settled(self, at: Int) -> Bool {
  0 <= at < @allowances.size
    and (@bottlenecks[at] is not none
      or @allowances[at] == full_output(@scenario.farms[at].turbines))
}

// What the farm would gain from an offer of `share_kw`, if its cables had room.
pub spec fn Ledger.gain_kw(self, at: Int, share_kw: Int) -> Int {
  claim result >= 0

  farm = @scenario.farms.get(at) else return 0
  if @bottlenecks[at] is not none { return 0 }
  max(best_total(farm.turbines, share_kw) - @allowances[at], 0)
}

// The farm has no more than `share_kw`, and would gain nothing from being offered it.
pub spec fn Ledger.has_taken(self, at: Int, share_kw: Int) -> Bool {
  0 <= at < @allowances.size and @allowances[at] <= share_kw and @gain_kw(at, share_kw) == 0
}

// The load that the farm's gain would add to a cable.
pub spec fn Ledger.added_load(self, at: Int, share_kw: Int, cable: Text) -> Int {
  claim result >= 0

  farm = @scenario.farms.get(at) else return 0
  @gain_kw(at, share_kw) * load_per_kw(farm, cable)
}

pub spec fn Ledger.has_room_for(self, at: Int, share_kw: Int) -> Bool {
  every cable, room in @room { @added_load(at, share_kw, cable) <= room }
}

// An offer of `share_kw` would be the farm's next step, and no other farm has gone ahead of it.
pub spec fn Ledger.is_next_step(self, at: Int, share_kw: Int) -> Bool {
  @gain_kw(at, share_kw - 1) == 0 and is_next(@scenario.farms, @allowances, at, share_kw)
}

// Each farm that has a bottleneck has its fair share of that cable.
pub spec fn Ledger.is_fair(self) -> Bool {
  every at, bottleneck in @bottlenecks {
    if bottleneck is some(cable) { has_fair_share(@scenario, @allowances, at, cable) }
  }
}

// Raises a farm's allowance as near to `share_kw` as its turbines and cables permit. If a cable
// keeps it lower, that cable becomes its bottleneck, and it rises no further.
pub fn Ledger.offer(edit self, at: Int, share_kw: Kilowatts) {
  proved require 0 <= at < @scenario.farms.size and @is_turn_of(@scenario.farms[at].connected)
  proved require @totals.has(at) or (@knows_at_most(at, share_kw) and @has_room_for(at, share_kw))
  claim identical(@scenario, old @scenario)
  claim every other in 0..@allowances.size {
    other == at
      or (@allowances[other] == (old @allowances)[other]
        and @bottlenecks[other] == (old @bottlenecks)[other])
  }

  claim if share_kw == full_output(@scenario.farms[at].turbines) { @is_settled(at) }
  claim (old @allowances)[at] <= @allowances[at] <= max((old @allowances)[at], share_kw)
  claim @gain_kw(at, share_kw) == 0
  claim if (old self).is_fair()
      and ((old self).has_room_for(at, share_kw) or (old self).is_next_step(at, share_kw)) {
    @is_fair()
  }

  claim if (old self).has_room_for(at, share_kw) { @bottlenecks == old @bottlenecks }
  claim every cable, room in @room {
    room >= (old @room)[cable] - (old self).added_load(at, share_kw, cable)
  }

  farm = @scenario.farms[at]
  allowance = @allowances[at]
  proof gives_up_to_full(farm.turbines, allowance, allowance)
  if @bottlenecks[at] is not none or share_kw <= allowance { return }

  var raised = @at_most(at, share_kw)
  proof gives_up_to_full(farm.turbines, raised, raised)
  proof gives_up_to_full(farm.turbines, raised + 1, share_kw)
  least = least_headroom(farm, @room)
  if least is some(headroom) and raised - allowance > headroom.kw {
    prove not (old self).has_room_for(at, share_kw) by {
      prove (old self).added_load(at, share_kw, headroom.cable) > @room[headroom.cable]
    }

    prove if (old self).is_next_step(at, share_kw) {
      has_fair_share(@scenario, @allowances, at, headroom.cable)
    } by {
      gets_fair_share(@scenario, @allowances, at, headroom.cable, share_kw)
    }

    raised = @at_most(at, allowance + headroom.kw)
    @bottlenecks[at] = headroom.cable
  }

  @allowances[at] = raised
  use_room(edit @room, farm, raised - allowance)

  proof after_raising(@scenario, old @allowances, @allowances, at)
  prove every other: Int, cable: Text {
    if has_fair_share(@scenario, old @allowances, other, cable) {
      has_fair_share(@scenario, @allowances, other, cable)
    }
  } by {
    stays_fair(@scenario, old @allowances, @allowances, other, cable)
  }

  prove if @bottlenecks[at] is some(cable) { is_held_back(@scenario, @allowances, at, cable) } by {
    if least is some(headroom) {
      becomes_held_back(@scenario, @allowances, at, headroom.cable, allowance + headroom.kw)
    }
  }
}

// Returns none if the farm loads no cable. Of cables that tie, it returns the farm's first.
fn least_headroom(farm: Farm, room: Map<Text, Int>) -> Headroom? {
  proved require every _, left in room { left >= 0 }
  proved require every cable, _ in farm.fractions { room.has(cable) }
  claim if result is some(least) {
    least.kw >= 0
      and room.has(least.cable)
      and (least.kw + 1) * load_per_kw(farm, least.cable) > room[least.cable]
  }

  claim every cable, left in room {
    if result is some(least) {
      least.kw * load_per_kw(farm, cable) <= left
    } else {
      load_per_kw(farm, cable) == 0
    }
  }

  var least: Headroom? = none
  for cable, fraction in farm.fractions {
    invariant every done, left in room {
      _rest.has(done)
        or if least is some(so_far) {
          so_far.kw * load_per_kw(farm, done) <= left
        } else {
          load_per_kw(farm, done) == 0
        }
    }

    if fraction == 0 { continue }
    kw = room[cable] / fraction.units
    if least is some(so_far) and so_far.kw <= kw { continue }
    least = Headroom { cable, kw }
  }

  least
}

fn use_room(edit room: Map<Text, Int>, farm: Farm, extra_kw: Kilowatts) {
  proved require every _, left in room { left >= 0 }
  proved require every cable, _ in farm.fractions { room.has(cable) }
  claim every cable: Text { room.has(cable) == (old room).has(cable) }
  claim every cable, left in room {
    left == (old room)[cable] - extra_kw * load_per_kw(farm, cable)
  }

  for cable, fraction in farm.fractions {
    invariant every name: Text { room.has(name) == (old room).has(name) }
    invariant every name, left in room {
      left
        == (old room)[name] - if _rest.has(name) { 0 } else { extra_kw * load_per_kw(farm, name) }
    }

    room[cable] -= extra_kw * fraction.units
  }
}
