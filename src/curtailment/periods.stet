// Plans an outage, one period after another.

part of curtailment

// Farms, turbines and cables are in the scenario's order.
pub data OutagePlan is Json {
  periods: List<PeriodPlan>,
  farms: List<FarmAccount>,
  cables: List<CableAccount>,
}

pub data PeriodPlan is Json { start: time.Timestamp, minutes: Minutes, plan: Plan }

// Reads an outage from JSON, as the command does. It's `plan_outage` that checks the names, the
// farms' sizes and the whole length, since an outage that's built in code needs that too.
pub fn read_outage(source: [u8]) -> Outage fails OutageReadError { reading.read_outage(source) }

pub fn plan_outage(outage: Outage) -> OutagePlan fails OutageProblem {
  // A fault in the last period is found without the wait for the others' plans.
  outage.check()

  var scenario = outage.scenario, periods = List<PeriodPlan>(), elapsed = 0
  var histories = scenario.farms.map(farm => List.filled(farm.turbines.size, History {}))
  for period in outage.periods {
    start = outage.time_after(elapsed) else never
    scenario = period.applied_to(scenario)
    planned = plan_after(histories, scenario)
    histories = List.filled_by(
      histories.size,
      at => histories_after(histories[at], planned.farms[at], period.minutes),
    )
    periods.push(PeriodPlan { start, minutes: period.minutes, plan: planned })
    elapsed += period.minutes
  }

  farms = farm_accounts(outage.scenario, periods, histories)
  cables = cable_accounts(outage.scenario, periods, farms)
  OutagePlan { periods, farms, cables }
}

// There's a history for each turbine of each farm.
fn plan_after(histories: [List<History>], scenario: Scenario) -> Plan {
  proved require scenario.is_valid()

  ledger = ranks.allocate(scenario)
  var farms = List<FarmPlan>()
  for at, farm in scenario.farms {
    targets = dispatch.targets_after(histories[at], farm.turbines, ledger.allowances[at])
    farms.push(plan_farm(farm, ledger.allowances[at], ledger.bottlenecks[at], targets))
  }

  Plan { farms, cables: cable_loads(ledger) }
}

fn histories_after(before: [History], farm: FarmPlan, minutes: Minutes) -> List<History> {
  List.filled_by(before.size, at => history_after(before[at], farm.turbines[at], minutes))
}

fn history_after(before: History, turbine: TurbinePlan, minutes: Minutes) -> History {
  var after = History { ..before, was_off: turbine.target_kw == 0 }
  if turbine.status is :stopped {
    after.stopped_minutes += minutes
    if not before.was_off { after.stops += 1 }
  }

  after
}
