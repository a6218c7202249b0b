// Plans an outage, one period after another.

part of curtailment

// Farms, turbines and cables are in the scenario's order.
pub data OutagePlan is Json {
  periods: List<PeriodPlan>,
  farms: List<FarmAccount>,
  cables: List<CableAccount>,
}

pub data PeriodPlan is Json { start: time.Timestamp, minutes: Minutes, plan: Plan }

// Reads an outage from JSON, as the command does. It's `plan_outage` that checks the names, the
// farms' sizes and the whole length, since an outage that's built in code needs that too.
pub fn read_outage(source: [u8]) -> Outage fails OutageReadError { reading.read_outage(source) }

pub fn plan_outage(outage: Outage) -> OutagePlan fails OutageProblem {
  claim terminates
  claim succeeds == outage.is_valid()
  claim if succeeds { result.periods.size == outage.periods.size }

  // Every period keeps the rules of its scenario, and an outage's rules for which turbines stop.
  claim if succeeds {
    every at in 0..outage.periods.size { is_period_of(outage, result.periods, at) }
  }

  // Its allowances, bottlenecks and loads are those of its scenario planned alone.
  claim if succeeds {
    every at, period in result.periods {
      period.plan.is_allocated_as(outage.scenario_after(at + 1))
    }
  }

  // Each farm's energy is added up exactly, and rounded once.
  claim if succeeds {
    result.farms.size == outage.scenario.farms.size and every at, farm in result.farms {
      farm.name == outage.scenario.farms[at].name and farm.adds_up(at, result.periods)
    }
  }

  // A cable's loss is what the farms lost to it, and no loss is left out or counted twice.
  claim if succeeds {
    (every cable in result.cables { cable.lost_kwh == lost_to(cable.name, result.farms) })
      and result.cables.sum(cable => cable.lost_kwh) == result.farms.sum(farm => farm.lost_kwh)
  }

  // A fault in the last period is found without the wait for the others' plans.
  outage.check()

  (periods, histories) = plan_periods(outage)
  farms = farm_accounts(outage.scenario, periods, histories)
  cables = cable_accounts(outage.scenario, periods, farms)
  OutagePlan { periods, farms, cables }
}

pub spec fn is_period_of(outage: Outage, periods: [PeriodPlan], at: Int) -> Bool {
  period = periods.get(at) else return false
  scenario = outage.scenario_after(at + 1)
  period.minutes == outage.periods.get(at)?.minutes
    and period.plan.keeps_rules_for(scenario)
    and period.plan.keeps_stop_rules_after(periods[..at], scenario)
}

// All that `plan` claims, apart from the order in which turbines stop.
pub spec fn Plan.keeps_rules_for(self, scenario: Scenario) -> Bool {
  @farms.size == scenario.farms.size
    and @has_no_blank_name()
    and (every cable, limit_kw in scenario.cable_limits_kw {
      load(scenario.farms, @allowances(), cable) <= limit_kw * units_per_kw
    })
    and are_loads_of(@cables, scenario, @allowances())
    and (every at, farm in scenario.farms { @farms[at].keeps_rules_for(farm) })
    and every at, farm in @farms {
      if farm.bottleneck is some(cable) {
        is_held_back(scenario, @allowances(), at, cable)
          and has_fair_share(scenario, @allowances(), at, cable)
          and keeps_up(scenario.farms, @allowances(), at, cable)
      }
    }
}

pub spec fn Plan.keeps_stop_rules_after(self, earlier: [PeriodPlan], scenario: Scenario) -> Bool {
  @farms.size == scenario.farms.size and every at, farm in scenario.farms {
    pasts = range_list(0, farm.turbines.size).map(turbine => past_in(earlier, at, turbine))
    keep_outage_stop_rules(farm.turbines, pasts, @farms[at].targets())
  }
}

// This reads the periods' plans, so that no rule rests on the histories that the code keeps.
internal spec fn past_in(periods: [PeriodPlan], farm: Int, turbine: Int) -> Past {
  Past {
    was_running: if periods.last() is some(last) {
      last.turbine_at(farm, turbine)?.target_kw != 0
    } else {
      true
    },
    stopped_minutes: periods.sum(period => period.stopped_minutes_of(farm, turbine)),
  }
}

spec fn PeriodPlan.stopped_minutes_of(self, farm: Int, turbine: Int) -> Int {
  if @turbine_at(farm, turbine)?.status == :stopped { Int(@minutes) } else { 0 }
}

spec fn PeriodPlan.turbine_at(self, farm: Int, turbine: Int) -> TurbinePlan? {
  @plan.farms.get(farm)?.turbines.get(turbine)
}

pub spec fn Plan.is_allocated_as(self, scenario: Scenario) -> Bool {
  if plan(scenario) returns alone {
    @allowances() == alone.allowances()
      and @cables == alone.cables
      and every at, farm in @farms { farm.bottleneck == alone.farms[at].bottleneck }
  }
}

// Also returns the turbines' histories at the end.
fn plan_periods(outage: Outage) -> (List<PeriodPlan>, List<List<History>>) {
  proved require outage.is_valid()
  claim result.0.size == outage.periods.size and can_add_up(result.0, outage.scenario)
  claim every at in 0..outage.periods.size { is_period_of(outage, result.0, at) }
  claim every at, period in result.0 { period.plan.is_allocated_as(outage.scenario_after(at + 1)) }
  claim are_for_turbines_of(result.1, outage.scenario)

  var scenario = outage.scenario, periods = List<PeriodPlan>(), elapsed = 0
  var histories = scenario.farms.map(farm => List.filled(farm.turbines.size, History {}))
  for at, period in outage.periods {
    invariant periods.size == at and identical(scenario, outage.scenario_after(at))
    invariant elapsed == length_of(outage.periods[..at]) == minutes_of(periods)
    invariant every cable, _ in scenario.cable_limits_kw {
      outage.scenario.cable_limits_kw.has(cable)
    }

    // The histories are what the periods so far show.
    invariant every own in histories { are_within(own, elapsed) }
    invariant are_histories_of(histories, periods)

    // The claims grow by a period in each pass.
    invariant every done in 0..at { is_period_of(outage, periods, done) }

    prove outage.admits_period(at)
    start = outage.time_after(elapsed) else never
    scenario = period.applied_to(scenario)
    prove identical(scenario, outage.scenario_after(at + 1))
    planned = plan_after(histories, scenario)
    proof is_in_bounds(planned, scenario, outage.scenario)
    proof histories_give_the_pasts(histories, periods, scenario)
    record(edit histories, planned, period.minutes, proof_only(elapsed))
    periods.push(PeriodPlan { start, minutes: period.minutes, plan: planned })
    elapsed += period.minutes
  }

  (periods, histories)
}

proof fn is_in_bounds(planned: Plan, scenario: Scenario, given: Scenario) {
  require scenario.is_valid(),
    planned.keeps_rules_for(scenario),
    given.farms.size == scenario.farms.size
  require every cable, _ in scenario.cable_limits_kw { given.cable_limits_kw.has(cable) }
  claim planned.is_within(given)
}

proof fn histories_give_the_pasts(
  histories: [List<History>],
  earlier: [PeriodPlan],
  scenario: Scenario,
) {
  require are_histories_of(histories, earlier), are_for_turbines_of(histories, scenario)
  claim every at, farm in scenario.farms {
    pasts_of(histories[at])
      == range_list(0, farm.turbines.size).map(turbine => past_in(earlier, at, turbine))
  }
}

// There's a history for each turbine of each farm.
spec fn are_for_turbines_of(histories: [List<History>], scenario: Scenario) -> Bool {
  histories.size == scenario.farms.size
    and every at, own in histories { own.size == scenario.farms[at].turbines.size }
}

fn plan_after(histories: [List<History>], scenario: Scenario) -> Plan {
  proved require scenario.is_valid(), are_for_turbines_of(histories, scenario)
  claim result.keeps_rules_for(scenario)
  claim result.is_allocated_as(scenario)
  claim every at, farm in scenario.farms {
    keep_outage_stop_rules(farm.turbines, pasts_of(histories[at]), result.farms[at].targets())
  }

  ledger = ranks.allocate(scenario)
  proof every_farm_keeps_up(ledger)
  var farms = List<FarmPlan>()
  for at, farm in scenario.farms {
    invariant farms.size == at
    invariant every done, planned in farms {
      planned.keeps_rules_for(scenario.farms[done])
        and planned.allowance_kw == ledger.allowances[done]
        and planned.bottleneck == ledger.bottlenecks[done]
    }

    invariant every done, planned in farms {
      keep_outage_stop_rules(
        scenario.farms[done].turbines,
        pasts_of(histories[done]),
        planned.targets(),
      )
    }

    targets = dispatch.targets_after(histories[at], farm.turbines, ledger.allowances[at])
    farms.push(plan_farm(farm, ledger.allowances[at], ledger.bottlenecks[at], targets))
  }

  prove farms.map(farm => farm.allowance_kw) == ledger.allowances
  Plan { farms, cables: cable_loads(ledger) }
}

spec fn are_within(histories: [History], minutes: Int) -> Bool {
  every history in histories { history.stops <= history.stopped_minutes <= minutes }
}

spec fn are_histories_of(histories: [List<History>], periods: [PeriodPlan]) -> Bool {
  every farm, own in histories {
    every turbine, history in own { history.past() == past_in(periods, farm, turbine) }
  }
}

// Just the turbines that the farm's plan stops have gained these minutes.
spec fn gain_minutes(before: [History], after: [History], farm: FarmPlan, minutes: Int) -> Bool {
  before.size == after.size == farm.turbines.size and every at, turbine in farm.turbines {
    gained = if turbine.status is :stopped { minutes } else { 0 }
    after[at].stopped_minutes == before[at].stopped_minutes + gained
      and after[at].was_off == (turbine.target_kw == 0)
  }
}

// Adds a period to each turbine's history.
fn record(
  edit histories: List<List<History>>,
  planned: Plan,
  minutes: Minutes,
  elapsed: ProofOnly<Int>,
) {
  proved require histories.size == planned.farms.size, elapsed <= max_minutes
  proved require every at, own in histories {
    own.size == planned.farms[at].turbines.size and are_within(own, elapsed)
  }

  claim histories.size == planned.farms.size
  claim every at, own in histories {
    gain_minutes((old histories)[at], own, planned.farms[at], minutes)
      and are_within(own, elapsed + minutes)
  }

  for at, farm in planned.farms {
    histories[at] = histories_after(histories[at], farm, minutes)
  }
}

fn histories_after(before: [History], farm: FarmPlan, minutes: Minutes) -> List<History> {
  proved require before.size == farm.turbines.size, are_within(before, max_minutes)
  claim gain_minutes(before, result, farm, minutes)
  claim every at, after in result {
    after.stops <= after.stopped_minutes <= before[at].stopped_minutes + minutes
  }

  List.filled_by(before.size, at => history_after(before[at], farm.turbines[at], minutes))
}

fn history_after(before: History, turbine: TurbinePlan, minutes: Minutes) -> History {
  proved require before.stops <= before.stopped_minutes <= max_minutes

  var after = History { ..before, was_off: turbine.target_kw == 0 }
  if turbine.status is :stopped {
    after.stopped_minutes += minutes
    if not before.was_off { after.stops += 1 }
  }

  after
}
