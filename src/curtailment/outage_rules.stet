// The terms in which the claims about an outage's periods are stated.

part of curtailment

pub spec fn is_period_of(outage: Outage, periods: [PeriodPlan], at: Int) -> Bool {
  period = periods.get(at) else return false
  scenario = outage.scenario_after(at + 1)
  period.minutes == outage.periods.get(at)?.minutes
    and period.plan.keeps_rules_for(scenario)
    and period.plan.keeps_stop_rules_after(periods[..at], scenario)
}

// All that `plan` claims, apart from the order in which turbines stop.
pub spec fn Plan.keeps_rules_for(self, scenario: Scenario) -> Bool {
  @farms.size == scenario.farms.size
    and @has_no_blank_name()
    and (every cable, limit_kw in scenario.cable_limits_kw {
      load(scenario.farms, @allowances(), cable) <= limit_kw * units_per_kw
    })
    and are_loads_of(@cables, scenario, @allowances())
    and (every at, farm in scenario.farms { @farms[at].keeps_rules_for(farm) })
    and every at, farm in @farms {
      if farm.bottleneck is some(cable) {
        is_held_back(scenario, @allowances(), at, cable)
          and has_fair_share(scenario, @allowances(), at, cable)
          and keeps_up(scenario.farms, @allowances(), at, cable)
      }
    }
}

pub spec fn Plan.keeps_stop_rules_after(self, earlier: [PeriodPlan], scenario: Scenario) -> Bool {
  @farms.size == scenario.farms.size and every at, farm in scenario.farms {
    pasts = range_list(0, farm.turbines.size).map(turbine => past_in(earlier, at, turbine))
    keep_outage_stop_rules(farm.turbines, pasts, @farms[at].targets())
  }
}

// This reads the periods' plans, so that no rule rests on the histories that the code keeps.
internal spec fn past_in(periods: [PeriodPlan], farm: Int, turbine: Int) -> Past {
  Past {
    was_running: if periods.last() is some(last) {
      last.turbine_at(farm, turbine)?.target_kw != 0
    } else {
      true
    },
    stopped_minutes: periods.sum(period => period.stopped_minutes_of(farm, turbine)),
  }
}

spec fn PeriodPlan.stopped_minutes_of(self, farm: Int, turbine: Int) -> Int {
  if @turbine_at(farm, turbine)?.status == :stopped { Int(@minutes) } else { 0 }
}

spec fn PeriodPlan.turbine_at(self, farm: Int, turbine: Int) -> TurbinePlan? {
  @plan.farms.get(farm)?.turbines.get(turbine)
}

pub spec fn Plan.is_allocated_as(self, scenario: Scenario) -> Bool {
  if plan(scenario) returns alone {
    @allowances() == alone.allowances()
      and @cables == alone.cables
      and every at, farm in @farms { farm.bottleneck == alone.farms[at].bottleneck }
  }
}
