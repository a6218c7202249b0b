// Plans an outage, one period after another.

part of curtailment

// Also returns the turbines' histories at the end.
fn plan_periods(outage: Outage) -> (List<PeriodPlan>, List<List<History>>) {
  proved require outage.is_valid()
  claim result.0.size == outage.periods.size and can_add_up(result.0, outage.scenario)
  claim every at in 0..outage.periods.size { is_period_of(outage, result.0, at) }
  claim every at, period in result.0 { period.plan.is_allocated_as(outage.scenario_after(at + 1)) }
  claim are_for_turbines_of(result.1, outage.scenario)

  var scenario = outage.scenario, histories = new_histories(outage.scenario)
  var periods = List<PeriodPlan>(), elapsed = 0
  for at, period in outage.periods {
    invariant periods.size == at and elapsed == minutes_of(periods)
    invariant is_planned_so_far(outage, periods, scenario, histories)

    prove outage.admits_period(at)
    start = outage.time_after(elapsed) else never
    scenario = period.applied_to(scenario)
    planned = plan_after(histories, scenario)
    proof can_be_the_next_period(planned, outage, periods, scenario, histories)
    periods.push(PeriodPlan { start, minutes: period.minutes, plan: planned })
    record_last_period(edit histories, periods)
    elapsed += period.minutes
  }

  (periods, histories)
}

// Plans one period. It differs from `plan` in that the histories decide which turbines run.
fn plan_after(histories: [List<History>], scenario: Scenario) -> Plan {
  proved require scenario.is_valid(), are_for_turbines_of(histories, scenario)
  claim result.keeps_rules_for(scenario)
  claim result.is_allocated_as(scenario)
  claim every at, farm in scenario.farms {
    keep_outage_stop_rules(farm.turbines, pasts_of(histories[at]), result.farms[at].targets())
  }

  ledger = ranks.allocate(scenario)
  proof every_farm_keeps_up(ledger)
  var farms = List<FarmPlan>()
  for at, farm in scenario.farms {
    invariant farms.size == at
    invariant every done, planned in farms {
      planned.keeps_rules_for(scenario.farms[done])
        and planned.allowance_kw == ledger.allowances[done]
        and planned.bottleneck == ledger.bottlenecks[done]
    }

    invariant every done, planned in farms {
      keep_outage_stop_rules(
        scenario.farms[done].turbines,
        pasts_of(histories[done]),
        planned.targets(),
      )
    }

    targets = dispatch.targets_after(histories[at], farm.turbines, ledger.allowances[at])
    farms.push(plan_farm(farm, ledger.allowances[at], ledger.bottlenecks[at], targets))
  }

  prove farms.map(farm => farm.allowance_kw) == ledger.allowances
  Plan { farms, cables: cable_loads(ledger) }
}
