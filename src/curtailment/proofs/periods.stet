// Why each pass of `plan_periods` adds a period that keeps the rules.

part of curtailment

// These are the outage's first periods, and they leave this scenario and these histories.
spec fn is_planned_so_far(
  outage: Outage,
  periods: [PeriodPlan],
  scenario: Scenario,
  histories: [List<History>],
) -> Bool {
  periods.size <= outage.periods.size
    and minutes_of(periods) == length_of(outage.periods[..periods.size])
    and identical(scenario, outage.scenario_after(periods.size))
    and (every cable, _ in scenario.cable_limits_kw { outage.scenario.cable_limits_kw.has(cable) })
    and are_histories_of(histories, periods)
    and every at in 0..periods.size { is_period_of(outage, periods, at) }
}

proof fn can_be_the_next_period(
  planned: Plan,
  outage: Outage,
  earlier: [PeriodPlan],
  scenario: Scenario,
  histories: [List<History>],
) {
  require scenario.is_valid(), scenario.farms.size == outage.scenario.farms.size
  require every cable, _ in scenario.cable_limits_kw { outage.scenario.cable_limits_kw.has(cable) }
  require are_histories_of(histories, earlier), are_for_turbines_of(histories, scenario)
  require planned.keeps_rules_for(scenario)
  require every at, farm in scenario.farms {
    keep_outage_stop_rules(farm.turbines, pasts_of(histories[at]), planned.farms[at].targets())
  }

  claim planned.keeps_stop_rules_after(earlier, scenario)
  claim planned.is_within_max_kw() and planned.has_farms_and_cables_of(outage.scenario)

  prove every at, farm in scenario.farms {
    pasts_of(histories[at])
      == range_list(0, farm.turbines.size).map(turbine => past_in(earlier, at, turbine))
  }
}
