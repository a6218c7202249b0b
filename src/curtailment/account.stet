// Adds up what each farm delivered over an outage, and what it lost to each cable. Energy is exact,
// in kilowatt-minutes, until it's reported.

part of curtailment

pub data FarmAccount is Json {
  name: Text,
  delivered_kwh: Int,
  lost_kwh: Int,
  lost_kwh_by_cable: Map<Text, Int>,  // just the cables that were ever its bottleneck
  turbines: List<TurbineAccount>,
}

pub data TurbineAccount { name: Text, stops: Int, stopped_minutes: Int }

// There's no limit on the number of farms, so their losses together may not fit an Int.
pub data CableAccount { name: Text, lost_kwh: i128, bottleneck_minutes: Int }

// Left to itself, an i128 would be written in quotes.
pub CableAccount is Json {
  fn put_to(self, edit out: json.Out, _: format.Levels) {
    out.put_json(text => {
      text.add("\{\"name\":{json.quote(@name)},\"lost_kwh\":{@lost_kwh},")
      text.add("\"bottleneck_minutes\":{@bottleneck_minutes}}")
    })
  }

  fn get_from<I: format.Reader of json.In>(edit input: I, levels: format.Levels) -> CableAccount? {
    CableFields { name, lost_kwh, bottleneck_minutes } =
      try CableFields.get_from(edit input, levels)
    CableAccount { name, lost_kwh, bottleneck_minutes }
  }
}

data CableFields is Json { name: Text, lost_kwh: i128, bottleneck_minutes: Int }

internal spec fn minutes_of(periods: [PeriodPlan]) -> Int { periods.sum(period => period.minutes) }

// What keeps the account's sums from overflowing, and its lookups from failing.
spec fn can_add_up(periods: [PeriodPlan], scenario: Scenario) -> Bool {
  minutes_of(periods) <= max_minutes and every period in periods {
    period.plan.is_within_max_kw() and period.plan.has_farms_and_cables_of(scenario)
  }
}

spec fn Plan.is_within_max_kw(self) -> Bool {
  every farm in @farms { 0 <= farm.allowance_kw <= farm.full_kw <= max_kw }
}

spec fn Plan.has_farms_and_cables_of(self, scenario: Scenario) -> Bool {
  @farms.size == scenario.farms.size and every farm in @farms {
    if farm.bottleneck is some(cable) { scenario.cable_limits_kw.has(cable) }
  }
}

// The energy that the farm at this position delivered.
spec fn exact_delivery(at: Int, periods: [PeriodPlan]) -> Int {
  periods.sum(period => (period.plan.farms.get(at)?.allowance_kw else 0) * period.minutes)
}

spec fn exact_loss(at: Int, cable: Text, periods: [PeriodPlan]) -> Int {
  periods.sum(period => period.loss(at, cable))
}

spec fn PeriodPlan.loss(self, at: Int, cable: Text) -> Int {
  farm = @plan.farms.get(at) else return 0
  if farm.bottleneck == cable { (farm.full_kw - farm.allowance_kw) * @minutes } else { 0 }
}

spec fn was_ever_bottleneck(at: Int, cable: Text, periods: [PeriodPlan]) -> Bool {
  any period in periods {
    period.plan.farms.get(at) is some(farm) and farm.bottleneck == cable
  }
}

// Halves go up.
spec fn is_nearest(kwh: Int, kw_minutes: Int) -> Bool {
  kwh * 60 - 30 <= kw_minutes < kwh * 60 + 30
}

pub spec fn FarmAccount.adds_up(self, at: Int, periods: [PeriodPlan]) -> Bool {
  is_nearest(@delivered_kwh, exact_delivery(at, periods))
    and (every cable: Text {
      @lost_kwh_by_cable.has(cable) == was_ever_bottleneck(at, cable, periods)
    })
    and (every cable, kwh in @lost_kwh_by_cable { is_nearest(kwh, exact_loss(at, cable, periods)) })
    and @lost_kwh == @lost_kwh_by_cable.values().sum()
}

// The sum of the farms' rounded losses to the cable.
pub spec fn lost_to(cable: Text, farms: [FarmAccount]) -> Int {
  farms.sum(farm => farm.lost_kwh_by_cable.get(cable) else 0)
}

// The whole of its loss is split among the scenario's cables.
spec fn FarmAccount.loses_only_to_cables_of(self, scenario: Scenario) -> Bool {
  @lost_kwh == @lost_kwh_by_cable.values().sum()
    and every cable, kwh in @lost_kwh_by_cable { kwh >= 0 and scenario.cable_limits_kw.has(cable) }
}

const max_energy = max_kw * max_minutes

fn nearest_kwh(kw_minutes: Int) -> Int {
  proved require 0 <= kw_minutes <= max_energy

  (kw_minutes + 30) / 60
}

// The histories are those at the outage's end.
fn farm_accounts(
  scenario: Scenario,
  periods: [PeriodPlan],
  histories: [List<History>],
) -> List<FarmAccount> {
  proved require can_add_up(periods, scenario), are_for_turbines_of(histories, scenario)
  claim result.size == scenario.farms.size
  claim every at, account in result {
    account.name == scenario.farms[at].name and account.adds_up(at, periods)
  }

  claim every account in result { account.loses_only_to_cables_of(scenario) }

  var positions = Map<Text, Int>()
  for cable, _ in scenario.cable_limits_kw { positions[cable] = positions.size }

  var accounts = List<FarmAccount>()
  for at, farm in scenario.farms {
    invariant accounts.size == at
    invariant every done, account in accounts {
      account.name == scenario.farms[done].name
        and account.adds_up(done, periods)
        and account.loses_only_to_cables_of(scenario)
    }

    lost_kwh_by_cable = rounded_in_order(losses_of(at, periods), positions)
    accounts.push(FarmAccount {
      name: farm.name,
      delivered_kwh: nearest_kwh(delivered_by(at, periods)),
      lost_kwh: lost_kwh_by_cable.values().sum(),
      lost_kwh_by_cable,
      turbines: turbine_accounts(farm.turbines, histories[at]),
    })
  }

  accounts
}

spec fn can_add_up_farm(at: Int, periods: [PeriodPlan]) -> Bool {
  minutes_of(periods) <= max_minutes and every period in periods {
    period.plan.farms.get(at) is some(farm) and 0 <= farm.allowance_kw <= farm.full_kw <= max_kw
  }
}

fn delivered_by(at: Int, periods: [PeriodPlan]) -> Int {
  proved require can_add_up_farm(at, periods)
  claim result == exact_delivery(at, periods) and 0 <= result <= max_energy

  var delivered = 0
  for done, period in periods {
    invariant 0 <= delivered <= max_kw * minutes_of(periods[..done])

    delivered += period.plan.farms[at].allowance_kw * period.minutes
  }

  delivered
}

fn losses_of(at: Int, periods: [PeriodPlan]) -> Map<Text, Int> {
  proved require can_add_up_farm(at, periods)
  claim every cable: Text { result.has(cable) == was_ever_bottleneck(at, cable, periods) }
  claim every cable, loss in result { loss == exact_loss(at, cable, periods) and loss >= 0 }
  claim result.values().sum() <= max_energy

  var losses = Map<Text, Int>()
  for done, period in periods {
    invariant every cable: Text {
      losses.has(cable) == was_ever_bottleneck(at, cable, periods[..done])
    }

    invariant every cable: Text {
      (losses.get(cable) else 0) == exact_loss(at, cable, periods[..done])
    }

    invariant every _, loss in losses { 0 <= loss <= max_kw * minutes_of(periods[..done]) }
    invariant losses.values().sum() <= max_kw * minutes_of(periods[..done])

    farm = period.plan.farms[at]
    cable = farm.bottleneck else continue
    losses.get_or_insert(cable, 0) += (farm.full_kw - farm.allowance_kw) * period.minutes
  }

  losses
}

// The position is the cable's, in the scenario.
data Loss { position: Int, cable: Text, kw_minutes: Int }

fn rounded_in_order(losses: Map<Text, Int>, positions: Map<Text, Int>) -> Map<Text, Int> {
  proved require every cable, loss in losses { loss >= 0 and positions.has(cable) }
  proved require losses.values().sum() <= max_energy
  claim every cable: Text { result.has(cable) == losses.has(cable) }
  claim every cable, kwh in result { is_nearest(kwh, losses[cable]) }
  claim result.values().sum() <= max_energy

  var in_order =
    losses.map((cable, kw_minutes) => Loss { position: positions[cable], cable, kw_minutes })
  in_order.sort_by_int(loss => loss.position)
  prove in_order.sum(loss => loss.kw_minutes) == losses.values().sum()
  prove every loss in in_order { losses.get(loss.cable) == loss.kw_minutes }

  var rounded = Map<Text, Int>()
  for done, loss in in_order {
    invariant every earlier in in_order[..done] { rounded.has(earlier.cable) }
    invariant every cable, kwh in rounded { losses.has(cable) and is_nearest(kwh, losses[cable]) }
    invariant rounded.values().sum() <= in_order[..done].sum(earlier => earlier.kw_minutes)

    rounded[loss.cable] = nearest_kwh(loss.kw_minutes)
  }

  rounded
}

fn turbine_accounts(listed: [Turbine], histories: [History]) -> List<TurbineAccount> {
  proved require histories.size == listed.size

  List.filled_by(listed.size, at => TurbineAccount {
    name: listed[at].name,
    stops: histories[at].stops,
    stopped_minutes: histories[at].stopped_minutes,
  })
}

fn cable_accounts(
  scenario: Scenario,
  periods: [PeriodPlan],
  farms: [FarmAccount],
) -> List<CableAccount> {
  proved require minutes_of(periods) <= max_minutes,
    every farm in farms { farm.loses_only_to_cables_of(scenario) }
  claim every cable in result { cable.lost_kwh == lost_to(cable.name, farms) }
  claim result.sum(cable => cable.lost_kwh) == farms.sum(farm => farm.lost_kwh)

  minutes = minutes_as_bottleneck(periods)
  losses_by_cable(scenario, farms).map((name, lost_kwh) => CableAccount {
    name,
    lost_kwh,
    bottleneck_minutes: minutes.get(name) else 0,
  })
}

// Has every cable, in the scenario's order.
fn losses_by_cable(scenario: Scenario, farms: [FarmAccount]) -> Map<Text, i128> {
  proved require every farm in farms { farm.loses_only_to_cables_of(scenario) }
  claim every cable, kwh in result { kwh == lost_to(cable, farms) }
  claim result.values().sum() == farms.sum(farm => farm.lost_kwh)

  var losses = Map<Text, i128>()
  for cable, _ in scenario.cable_limits_kw { losses[cable] = 0 }
  for done, farm in farms {
    invariant every cable, _ in scenario.cable_limits_kw { losses.has(cable) }
    invariant every cable, kwh in losses {
      kwh == lost_to(cable, farms[..done]) and 0 <= kwh <= done * Int.max_value()
    }

    add_losses(edit losses, farm.lost_kwh_by_cable)
  }

  losses
}

fn add_losses(edit losses: Map<Text, i128>, added: Map<Text, Int>) {
  proved require every cable, kwh in added {
    losses.has(cable) and 0 <= losses[cable] + kwh <= i128.max_value()
  }

  claim every cable: Text { losses.has(cable) == (old losses).has(cable) }
  claim every cable, kwh in losses { kwh == (old losses)[cable] + (added.get(cable) else 0) }
  claim losses.values().sum() == (old losses).values().sum() + added.values().sum()

  for cable, kwh in added {
    invariant every name: Text { losses.has(name) == (old losses).has(name) }
    invariant every name, total in losses {
      total == (old losses)[name] + if _rest.has(name) { 0 } else { added.get(name) else 0 }
    }

    losses[cable] += kwh
  }
}

// A period counts once for a cable, however many farms it holds back.
fn minutes_as_bottleneck(periods: [PeriodPlan]) -> Map<Text, Int> {
  proved require minutes_of(periods) <= max_minutes

  var minutes = Map<Text, Int>()
  for done, period in periods {
    invariant every _, so_far in minutes { so_far <= minutes_of(periods[..done]) }

    bottlenecks = Set.of(period.plan.farms.filter_map(farm => farm.bottleneck))
    for cable in bottlenecks {
      invariant every name, so_far in minutes {
        so_far <= minutes_of(periods[..done]) + if _rest.has(name) { 0 } else { period.minutes }
      }

      minutes.get_or_insert(cable, 0) += period.minutes
    }
  }

  minutes
}
