// An outage as the planner supplies it, and the check that it makes sense.
import json { Json }
import time
import ./scenario { Farm, Fraction, Problem, Scenario }
import ./turbines { Kilowatts, Turbine }

const max_days = 366
pub const max_minutes = max_days * 24 * 60

pub type Minutes = Int where 1 <= it <= max_minutes

pub data Outage is Json { scenario: Scenario, start: time.Timestamp, periods: List<Period> }

// A period changes just the values that it names, until they're changed again.
pub data Period {
  minutes: Minutes,
  cable_limits_kw: Map<Text, Kilowatts> = Map(),
  fractions: Map<Text, Map<Text, Fraction>> = Map(),      // by farm, and then by cable
  available_kw: Map<Text, Map<Text, Kilowatts>> = Map(),  // by farm, and then by turbine
}

// The scenario once the first `count` periods have made their changes.
pub spec fn Outage.scenario_after(self, count: Int) -> Scenario {
  if not 0 < count <= @periods.size { return @scenario }
  @periods[count - 1].applied_to(@scenario_after(count - 1))
}

pub fn Period.applied_to(self, take scenario: Scenario) -> Scenario {
  claim every cable: Text {
    result.cable_limits_kw.get(cable)
      == (@cable_limits_kw.get(cable) else (old scenario).cable_limits_kw.get(cable))
  }

  claim result.farms.size == (old scenario).farms.size
  claim every at, farm in result.farms { @turns_into((old scenario).farms[at], farm) }

  for cable, limit_kw in @cable_limits_kw { scenario.cable_limits_kw[cable] = limit_kw }
  for edit farm in scenario.farms { @change_farm(edit farm) }
  scenario
}

pub spec fn Period.turns_into(self, before: Farm, after: Farm) -> Bool {
  after.name == before.name
    and after.connected == before.connected
    and (every cable: Text {
      after.fractions.get(cable)
        == (@fractions.get(before.name)?.get(cable) else before.fractions.get(cable))
    })
    and after.turbines.size == before.turbines.size
    and every at, turbine in before.turbines {
      after.turbines[at] == Turbine {
        ..turbine,
        available_kw: @available_kw.get(before.name)?.get(turbine.name) else turbine.available_kw,
      }
    }
}

fn Period.change_farm(self, edit farm: Farm) {
  claim @turns_into(old farm, farm)

  if @fractions.get(farm.name) is some(changes) {
    for cable, fraction in changes { farm.fractions[cable] = fraction }
  }

  if @available_kw.get(farm.name) is some(changes) {
    for edit turbine in farm.turbines {
      if changes.get(turbine.name) is some(kw) { turbine.available_kw = kw }
    }
  }
}

// Returns none if that's after the year 9999.
pub fn Outage.time_after(self, minutes: Int) -> time.Timestamp? {
  proved require 0 <= minutes <= max_minutes

  // A Moment would drop the nanoseconds, and be clamped on its way back.
  (seconds, nanoseconds) = @start.to_parts()
  time.Timestamp.from_stand_in((seconds + minutes * 60, nanoseconds))
}

pub type OutageProblem =
  | bad_scenario(Problem)
  | no_periods
  | bad_period(position: Int, problem: PeriodProblem)  // The first period's position is 0.

pub type PeriodProblem =
  | no_such_cable(cable: Text)
  | no_such_farm(farm: Text)
  | no_such_turbine(farm: Text, turbine: Text)
  | bad_scenario(Problem)
  | ends_too_late
  | starts_too_late

pub OutageProblem is Shown {
  fn text(self) -> Text {
    match self {
      :bad_scenario(problem) => "{problem}"
      :no_periods => "the outage has no period"
      :bad_period(position, problem) => "periods[{position}]: {problem}"
    }
  }
}

pub PeriodProblem is Shown {
  fn text(self) -> Text {
    match self {
      :no_such_cable(cable) => "the scenario has no cable \"{cable}\""
      :no_such_farm(farm) => "the scenario has no farm \"{farm}\""
      :no_such_turbine(farm, turbine) => "farm \"{farm}\" has no turbine \"{turbine}\""
      :bad_scenario(problem) => "{problem}"
      :ends_too_late => "the outage lasts over {max_days} days"
      :starts_too_late => "it starts after the year 9999"
    }
  }
}

pub spec fn length_of(periods: [Period]) -> Int {
  claim result >= 0

  periods.sum(period => period.minutes)
}

pub spec fn Outage.is_valid(self) -> Bool {
  @scenario.is_valid() and @periods.size > 0 and every at in 0..@periods.size { @admits_period(at) }
}

pub spec fn Outage.admits_period(self, at: Int) -> Bool {
  period = @periods.get(at) else return false
  elapsed = length_of(@periods[..at])
  elapsed + period.minutes <= max_minutes
    and @time_after(elapsed) is not none
    and period.names_only_parts_of(@scenario)
    and @scenario_after(at + 1).is_valid()
}

pub spec fn Period.names_only_parts_of(self, scenario: Scenario) -> Bool {
  (every cable, _ in @cable_limits_kw { scenario.cable_limits_kw.has(cable) })
    and (every farm, _ in @fractions { has_farm(scenario.farms, farm) })
    and every farm, changes in @available_kw {
      has_farm(scenario.farms, farm)
        and every turbine, _ in changes { has_turbine(scenario.farms, farm, turbine) }
    }
}

spec fn has_farm(farms: [Farm], name: Text) -> Bool {
  any farm in farms { farm.name == name }
}

spec fn has_turbine(farms: [Farm], farm_name: Text, name: Text) -> Bool {
  any farm in farms {
    farm.name == farm_name and any turbine in farm.turbines { turbine.name == name }
  }
}

pub fn Outage.check(self) fails OutageProblem {
  claim succeeds == @is_valid()

  @scenario.check() catch problem { fail :bad_scenario(problem) }
  if @periods.is_empty() { fail :no_periods }

  names = turbines_by_farm(@scenario.farms)
  var scenario = @scenario, elapsed = 0
  for at, period in @periods {
    invariant elapsed == length_of(@periods[..at]) and elapsed <= max_minutes
    invariant identical(scenario, @scenario_after(at))
    invariant every done in 0..at { @admits_period(done) }

    if elapsed + period.minutes > max_minutes { fail :bad_period(at, :ends_too_late) }
    if @time_after(elapsed) is none { fail :bad_period(at, :starts_too_late) }
    period.check_names(@scenario, names) catch problem { fail :bad_period(at, problem) }

    scenario = period.applied_to(scenario)
    scenario.check() catch problem { fail :bad_period(at, :bad_scenario(problem)) }
    elapsed += period.minutes
  }
}

spec fn are_names_of(names: Map<Text, Set<Text>>, farms: [Farm]) -> Bool {
  (every farm: Text { names.has(farm) == has_farm(farms, farm) })
    and every farm: Text, turbine: Text {
      (names.has(farm) and names[farm].has(turbine)) == has_turbine(farms, farm, turbine)
    }
}

fn turbines_by_farm(farms: [Farm]) -> Map<Text, Set<Text>> {
  claim are_names_of(result, farms)

  var names = Map<Text, Set<Text>>()
  for at, farm in farms {
    invariant are_names_of(names, farms[..at])

    names.get_or_insert(farm.name, Set()).extend(farm.turbines.map(turbine => turbine.name))
  }

  names
}

// A fraction's cable is left to the scenario's own check.
fn Period.check_names(self, scenario: Scenario, farms: Map<Text, Set<Text>>) fails PeriodProblem {
  proved require are_names_of(farms, scenario.farms)
  claim succeeds == @names_only_parts_of(scenario)

  for cable, _ in @cable_limits_kw {
    invariant every done, _ in @cable_limits_kw {
      _rest.has(done) or scenario.cable_limits_kw.has(done)
    }

    if not scenario.cable_limits_kw.has(cable) { fail :no_such_cable(cable) }
  }

  prove every cable, _ in @cable_limits_kw { scenario.cable_limits_kw.has(cable) }
  for farm, _ in @fractions {
    invariant every done, _ in @fractions { _rest.has(done) or farms.has(done) }

    if not farms.has(farm) { fail :no_such_farm(farm) }
  }

  prove every farm, _ in @fractions { farms.has(farm) }
  for farm, changes in @available_kw {
    invariant every done, given in @available_kw {
      _rest.has(done)
        or (farms.has(done) and every turbine, _ in given { farms[done].has(turbine) })
    }

    turbines = farms.get(farm) else fail :no_such_farm(farm)
    for turbine, _ in changes {
      invariant every done, _ in changes { _rest.has(done) or turbines.has(done) }

      if not turbines.has(turbine) { fail :no_such_turbine(farm, turbine) }
    }
  }
}
