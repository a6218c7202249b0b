// Adds up what each farm delivered over an outage, and what it lost to each cable. Energy is exact,
// in kilowatt-minutes, until it's reported.

part of curtailment

pub data FarmAccount is Json {
  name: Text,
  delivered_kwh: Int,
  lost_kwh: Int,
  lost_kwh_by_cable: Map<Text, Int>,  // just the cables that were ever its bottleneck
  turbines: List<TurbineAccount>,
}

pub data TurbineAccount { name: Text, stops: Int, stopped_minutes: Int }

// There's no limit on the number of farms, so their losses together may not fit an Int.
pub data CableAccount { name: Text, lost_kwh: i128, bottleneck_minutes: Int }

// Left to itself, an i128 would be written in quotes.
pub CableAccount is Json {
  fn put_to(self, edit out: json.Out, _: format.Levels) {
    out.put_json(text => {
      text.add("\{\"name\":{json.quote(@name)},\"lost_kwh\":{@lost_kwh},")
      text.add("\"bottleneck_minutes\":{@bottleneck_minutes}}")
    })
  }

  fn get_from<I: format.Reader of json.In>(edit input: I, levels: format.Levels) -> CableAccount? {
    CableFields { name, lost_kwh, bottleneck_minutes } =
      try CableFields.get_from(edit input, levels)
    CableAccount { name, lost_kwh, bottleneck_minutes }
  }
}

data CableFields is Json { name: Text, lost_kwh: i128, bottleneck_minutes: Int }

spec fn minutes_of(periods: [PeriodPlan]) -> Int { periods.sum(period => period.minutes) }

// What keeps the account's sums from overflowing, and its lookups from failing.
spec fn can_add_up(periods: [PeriodPlan], scenario: Scenario) -> Bool {
  minutes_of(periods) <= max_minutes and every period in periods { period.plan.is_within(scenario) }
}

spec fn Plan.is_within(self, scenario: Scenario) -> Bool {
  @farms.size == scenario.farms.size and every farm in @farms {
    0 <= farm.allowance_kw <= farm.full_kw <= max_kw
      and if farm.bottleneck is some(cable) { scenario.cable_limits_kw.has(cable) }
  }
}

// Halves go up.
fn nearest_kwh(kw_minutes: Int) -> Int { (kw_minutes + 30) / 60 }

// The histories are those at the outage's end.
fn farm_accounts(
  scenario: Scenario,
  periods: [PeriodPlan],
  histories: [List<History>],
) -> List<FarmAccount> {
  var positions = Map<Text, Int>()
  for at, cable in scenario.cable_limits_kw.keys() { positions[cable] = at }

  var accounts = List<FarmAccount>()
  for at, farm in scenario.farms {
    lost_kwh_by_cable = rounded_in_order(losses_of(at, periods), positions)
    accounts.push(FarmAccount {
      name: farm.name,
      delivered_kwh: nearest_kwh(delivered_by(at, periods)),
      lost_kwh: lost_kwh_by_cable.values().sum(),
      lost_kwh_by_cable,
      turbines: turbine_accounts(farm.turbines, histories[at]),
    })
  }

  accounts
}

fn delivered_by(at: Int, periods: [PeriodPlan]) -> Int {
  periods.sum(period => period.plan.farms[at].allowance_kw * period.minutes)
}

fn losses_of(at: Int, periods: [PeriodPlan]) -> Map<Text, Int> {
  var losses = Map<Text, Int>()
  for period in periods {
    farm = period.plan.farms[at]
    cable = farm.bottleneck else continue
    losses.get_or_insert(cable, 0) += (farm.full_kw - farm.allowance_kw) * period.minutes
  }

  losses
}

fn rounded_in_order(losses: Map<Text, Int>, positions: Map<Text, Int>) -> Map<Text, Int> {
  var cables = losses.keys()
  cables.sort_by_int(cable => positions[cable])
  Map.of(cables, cable => (cable, nearest_kwh(losses[cable])))
}

fn turbine_accounts(listed: [Turbine], histories: [History]) -> List<TurbineAccount> {
  List.filled_by(listed.size, at => TurbineAccount {
    name: listed[at].name,
    stops: histories[at].stops,
    stopped_minutes: histories[at].stopped_minutes,
  })
}

fn cable_accounts(
  scenario: Scenario,
  periods: [PeriodPlan],
  farms: [FarmAccount],
) -> List<CableAccount> {
  var losses = Map.of(scenario.cable_limits_kw.keys(), cable => (cable, i128(0)))
  for farm in farms {
    for cable, kwh in farm.lost_kwh_by_cable { losses[cable] += kwh }
  }

  minutes = minutes_as_bottleneck(periods)
  losses.map((name, lost_kwh) => CableAccount {
    name,
    lost_kwh,
    bottleneck_minutes: minutes.get(name) else 0,
  })
}

// A period counts once for a cable, however many farms it holds back.
fn minutes_as_bottleneck(periods: [PeriodPlan]) -> Map<Text, Int> {
  var minutes = Map<Text, Int>()
  for period in periods {
    for cable in Set.of(period.plan.farms.filter_map(farm => farm.bottleneck)) {
      minutes.get_or_insert(cable, 0) += period.minutes
    }
  }

  minutes
}
