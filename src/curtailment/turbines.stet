// A turbine, and the targets that it can follow.
import json { Json }

// A terawatt is the most whose load, counted in billionths of a kilowatt, has room in 64 bits.
pub const max_kw = 1_000_000_000

pub type Kilowatts = Int where 0 <= it <= max_kw

// A running turbine gives anything from `minimum_kw` to `available_kw`.
pub data Turbine {
  name: Text,
  available_kw: Kilowatts,
  minimum_kw: Kilowatts,
  keep_running: Bool = false,  // marks it, so that its farm's other turbines stop in its place
}

pub Turbine is Json { omits_defaults = true }

pub fn Turbine.can_run(self) -> Bool { @minimum_kw <= @available_kw }

// What the turbine gives if nothing holds it back.
pub fn Turbine.full_kw(self) -> Kilowatts {
  if @can_run() { @available_kw } else { 0 }
}

// Each turbine has a target, at which it's either stopped or within its operating range.
pub spec fn can_follow(turbines: [Turbine], targets: [Int]) -> Bool {
  targets.size == turbines.size and every at, turbine in turbines {
    targets[at] == 0 or turbine.minimum_kw <= targets[at] <= turbine.available_kw
  }
}

// All that's available from the turbines that have enough wind to run.
pub spec fn full_output(turbines: [Turbine]) -> Int {
  turbines.sum(turbine => if turbine.available_kw < turbine.minimum_kw {
    0
  } else {
    Int(turbine.available_kw)
  })
}

// If any turbine gives less than it could, so does the group.
pub proof fn any_cut_shows(turbines: [Turbine], targets: [Int]) {
  require can_follow(turbines, targets)
  claim targets.sum() <= full_output(turbines)
  claim every at, turbine in turbines {
    if targets[at] < turbine.full_kw() { targets.sum() < full_output(turbines) }
  }

  if turbines.size > 0 { any_cut_shows(turbines[1..], targets[1..]) }
}
