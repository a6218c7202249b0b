// Decides which wind farms must reduce their output when shared cables are limited. Describe the
// grid in a Scenario, or read one with `read_scenario`, and pass it to `plan`. For a whole
// Outage, there are `read_outage` and `plan_outage`.

pub module

part account, outage_plan, outage_rules, periods, proofs/periods

must not panic
must terminate

import format
import json { Json }
import time
import ./dispatch { Past, keep_outage_stop_rules }
import ./fairness { fair_share_keeps_up, has_fair_share, keeps_up }
import ./history {
  History, are_for_turbines_of, are_histories_of, new_histories, pasts_of, record_last_period,
}
import ./ledger { Ledger }
import ./names { shows_nothing }
import ./outage as outages { length_of, max_minutes }
import ./ranks
import ./read_errors
import ./reading
import ./rules { is_held_back, load, load_per_kw, units_per_kw }
import ./scenario as input
import ./turbines { any_cut_shows, can_follow, full_output, max_kw }

// These two refuse a text of 1 GiB, and a refusal needs its names at any size of file.
claim never uses json.parse except [json.decode_strict]
claim never uses json.parse_with except [json.decode_strict]

pub type NinePlaces = input.NinePlaces

pub type Scenario = input.Scenario
pub type Farm = input.Farm
pub type Fraction = input.Fraction
pub type Problem = input.Problem
pub type ReadError = read_errors.ReadError
pub type Turbine = turbines.Turbine
pub type Kilowatts = turbines.Kilowatts

pub type Outage = outages.Outage
pub type Period = outages.Period
pub type Minutes = outages.Minutes
pub type OutageProblem = outages.OutageProblem
pub type PeriodProblem = outages.PeriodProblem
pub type OutageReadError = read_errors.OutageReadError
pub type BadChange = read_errors.BadChange

// Farms, turbines and cables are in the scenario's order.
pub data Plan is Json { farms: List<FarmPlan>, cables: List<CableLoad> }

pub data FarmPlan {
  name: Text,
  full_kw: Int,  // what it would give if no cable held it back
  allowance_kw: Int,
  bottleneck: Text?,  // the cable that it's cut for, if it's cut
  turbines: List<TurbinePlan>,
}

pub data TurbinePlan { name: Text, target_kw: Int, status: Status, bottleneck: Text? }

// A turbine that's `reduced` or `stopped` has a bottleneck. One in `low_wind` couldn't run anyway.
pub type Status = full | reduced | stopped | low_wind

// The load is rounded up to a whole kilowatt.
pub data CableLoad { name: Text, limit_kw: Int, load_kw: Int }

pub spec fn Plan.allowances(self) -> [Int] { @farms.map(farm => farm.allowance_kw) }
pub spec fn FarmPlan.targets(self) -> [Int] { @turbines.map(turbine => turbine.target_kw) }

pub spec fn Plan.has_no_blank_name(self) -> Bool {
  (every cable in @cables { not shows_nothing(cable.name) }) and every farm in @farms {
    are_named(farm.name, farm.bottleneck)
      and every turbine in farm.turbines { are_named(turbine.name, turbine.bottleneck) }
  }
}

spec fn are_named(name: Text, bottleneck: Text?) -> Bool {
  not shows_nothing(name) and if bottleneck is some(cable) { not shows_nothing(cable) }
}

// Reads a scenario from JSON, as the command does. It's `plan` that checks the names and the farms'
// sizes, since a scenario that's built in code needs that too.
pub fn read_scenario(source: [u8]) -> Scenario fails ReadError { reading.read_scenario(source) }

pub fn plan(scenario: Scenario) -> Plan fails Problem {
  claim terminates
  claim succeeds == scenario.is_valid()
  claim if succeeds { result.farms.size == scenario.farms.size }

  // No name in the plan is blank, so a farm that's cut can't pass for one that isn't.
  claim if succeeds { result.has_no_blank_name() }

  // No cable is overloaded.
  claim if succeeds {
    every cable, limit_kw in scenario.cable_limits_kw {
      load(scenario.farms, result.allowances(), cable) <= limit_kw * units_per_kw
    }
  }

  // Each cable is reported, in order, with its limit and its true load.
  claim if succeeds { are_loads_of(result.cables, scenario, result.allowances()) }

  // Each turbine is stopped or in its range, and has the right status. None stops needlessly, no
  // marked one stops where unmarked ones could, the rest share in proportion, their targets add up,
  // and every cut names a cable.
  claim if succeeds {
    every at, farm in scenario.farms { result.farms[at].is_plan_for(farm) }
  }

  // The farm loads that cable, which has no room for more, even with every newer farm stopped.
  claim if succeeds {
    every at, farm in result.farms {
      if farm.bottleneck is some(cable) {
        load_per_kw(scenario.farms[at], cable) > 0
          and is_held_back(scenario, result.allowances(), at, cable)
      }
    }
  }

  // Nor would it have room if the farms of its rank gave up all that they have beyond the
  // percentage that it would reach. Only those that are listed before it may equal that percentage.
  claim if succeeds {
    every at, farm in result.farms {
      if farm.bottleneck is some(cable) { has_fair_share(scenario, result.allowances(), at, cable) }
    }
  }

  // A farm that could give one more kilowatt is at most that far behind any peer that loads its
  // bottleneck as much.
  claim if succeeds {
    every at, farm in result.farms {
      if farm.bottleneck is some(cable) { keeps_up(scenario.farms, result.allowances(), at, cable) }
    }
  }

  claim if succeeds { result.reports(ranks.allocate(scenario)) }

  scenario.check()
  ledger = ranks.allocate(scenario)
  proof every_farm_keeps_up(ledger)
  var farms = List<FarmPlan>()
  for at, farm in scenario.farms {
    invariant farms.size == at
    invariant every done, planned in farms {
      planned.is_plan_for(scenario.farms[done])
        and planned.allowance_kw == ledger.allowances[done]
        and planned.bottleneck == ledger.bottlenecks[done]
    }

    targets = dispatch.targets(farm.turbines, ledger.allowances[at])
    farms.push(plan_farm(farm, ledger.allowances[at], ledger.bottlenecks[at], targets))
  }

  prove farms.map(farm => farm.allowance_kw) == ledger.allowances
  Plan { farms, cables: cable_loads(ledger) }
}

proof fn every_farm_keeps_up(ledger: Ledger) {
  require ledger.is_fair()
  claim every at, bottleneck in ledger.bottlenecks {
    if bottleneck is some(cable) {
      keeps_up(ledger.scenario.farms, ledger.allowances, at, cable)
    }
  } by {
    if bottleneck is some(cable) {
      fair_share_keeps_up(ledger.scenario, ledger.allowances, at, cable)
    }
  }
}

spec fn Plan.reports(self, ledger: Ledger) -> Bool {
  @allowances() == ledger.allowances
    and every at, farm in @farms { farm.bottleneck == ledger.bottlenecks[at] }
}

pub spec fn FarmPlan.is_plan_for(self, farm: Farm) -> Bool {
  @keeps_rules_for(farm) and dispatch.favor_the_first_listed(farm.turbines, @targets())
}

// What holds however it was decided which turbines run.
pub spec fn FarmPlan.keeps_rules_for(self, farm: Farm) -> Bool {
  @name == farm.name
    and can_follow(farm.turbines, @targets())
    and @targets().sum() == @allowance_kw
    and dispatch.share_by_range(farm.turbines, @targets())
    and @full_kw == full_output(farm.turbines)
    and (@bottleneck is not none) == (@allowance_kw < @full_kw)
    and every at, turbine in farm.turbines { @turbines[at].is_plan_for(turbine, @bottleneck) }
}

// A turbine that could give more than its target names its farm's bottleneck, and no other does.
pub spec fn TurbinePlan.is_plan_for(self, turbine: Turbine, bottleneck: Text?) -> Bool {
  is_cut = turbine.minimum_kw <= turbine.available_kw and @target_kw < turbine.available_kw
  @name == turbine.name
    and @status.describes(turbine, @target_kw)
    and if is_cut {
      bottleneck is not none and @bottleneck == bottleneck
    } else {
      @bottleneck is none
    }
}

// Exactly one status describes each target that a turbine can follow.
pub spec fn Status.describes(self, turbine: Turbine, target_kw: Int) -> Bool {
  has_wind = turbine.available_kw > 0 and turbine.available_kw >= turbine.minimum_kw
  match self {
    :full => has_wind and target_kw == turbine.available_kw
    :reduced => has_wind and 0 < target_kw < turbine.available_kw
    :stopped => has_wind and target_kw == 0
    :low_wind => not has_wind and target_kw == 0
  }
}

fn plan_farm(farm: Farm, allowance_kw: Kilowatts, bottleneck: Text?, targets: [Int]) -> FarmPlan {
  proved require full_output(farm.turbines) <= max_kw
  proved require can_follow(farm.turbines, targets), targets.sum() == allowance_kw
  proved require dispatch.share_by_range(farm.turbines, targets)
  proved require (bottleneck is not none) == (allowance_kw < full_output(farm.turbines))
  claim result.keeps_rules_for(farm) and result.targets() == targets
  claim result.allowance_kw == allowance_kw and result.bottleneck == bottleneck

  // If a turbine is cut then so is its farm, which therefore has a bottleneck for it to name.
  proof any_cut_shows(farm.turbines, targets)
  planned =
    List.filled_by(targets.size, at => plan_turbine(farm.turbines[at], targets[at], bottleneck))
  FarmPlan {
    name: farm.name,
    full_kw: Int(farm.full_kw()),
    allowance_kw,
    bottleneck,
    turbines: planned,
  }
}

fn plan_turbine(turbine: Turbine, target_kw: Int, bottleneck: Text?) -> TurbinePlan {
  status: Status = if turbine.full_kw() == 0 {
    :low_wind
  } else if target_kw == turbine.available_kw {
    :full
  } else if target_kw == 0 {
    :stopped
  } else {
    :reduced
  }

  TurbinePlan {
    name: turbine.name,
    target_kw,
    status,
    bottleneck: if status is :reduced | :stopped { bottleneck } else { none },
  }
}

pub spec fn are_loads_of(cables: [CableLoad], scenario: Scenario, allowances: [Int]) -> Bool {
  limits = scenario.cable_limits_kw.entry_list()
  cables.size == limits.size and every at, cable in cables {
    cable.name == limits[at].key
      and cable.limit_kw == limits[at].value
      and (cable.load_kw - 1) * units_per_kw
        < load(scenario.farms, allowances, cable.name)
        <= cable.load_kw * units_per_kw
  }
}

fn cable_loads(ledger: Ledger) -> List<CableLoad> {
  claim are_loads_of(result, ledger.scenario, ledger.allowances)

  ledger.scenario.cable_limits_kw.map((name, limit_kw) => CableLoad {
    name,
    limit_kw,
    load_kw: limit_kw - ledger.room[name] / units_per_kw,
  })
}
