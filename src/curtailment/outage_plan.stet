// The library's entry for a whole outage, and what it claims of the plan.

part of curtailment

// Farms, turbines and cables are in the scenario's order.
pub data OutagePlan is Json {
  periods: List<PeriodPlan>,
  farms: List<FarmAccount>,
  cables: List<CableAccount>,
}

pub data PeriodPlan is Json { start: time.Timestamp, minutes: Minutes, plan: Plan }

// Reads an outage from JSON, as the command does. It's `plan_outage` that checks the names, the
// farms' sizes and the whole length, since an outage that's built in code needs that too.
pub fn read_outage(source: [u8]) -> Outage fails OutageReadError { reading.read_outage(source) }

pub fn plan_outage(outage: Outage) -> OutagePlan fails OutageProblem {
  claim terminates
  claim succeeds == outage.is_valid()
  claim if succeeds { result.periods.size == outage.periods.size }

  // Every period keeps the rules of its scenario, and an outage's rules for which turbines stop.
  claim if succeeds {
    every at in 0..outage.periods.size { is_period_of(outage, result.periods, at) }
  }

  // Its allowances, bottlenecks and loads are those of its scenario planned alone.
  claim if succeeds {
    every at, period in result.periods {
      period.plan.is_allocated_as(outage.scenario_after(at + 1))
    }
  }

  // Each farm's energy is added up exactly, and rounded once.
  claim if succeeds {
    result.farms.size == outage.scenario.farms.size and every at, farm in result.farms {
      farm.name == outage.scenario.farms[at].name and farm.adds_up(at, result.periods)
    }
  }

  // A cable's loss is what the farms lost to it, and no loss is left out or counted twice.
  claim if succeeds {
    (every cable in result.cables { cable.lost_kwh == lost_to(cable.name, result.farms) })
      and result.cables.sum(cable => cable.lost_kwh) == result.farms.sum(farm => farm.lost_kwh)
  }

  // A fault in the last period is found without the wait for the others' plans.
  outage.check()

  (periods, histories) = plan_periods(outage)
  farms = farm_accounts(outage.scenario, periods, histories)
  cables = cable_accounts(outage.scenario, periods, farms)
  OutagePlan { periods, farms, cables }
}
