// An outage as the planner supplies it, and the check that it makes sense.
import json { Json }
import time
import ./scenario { Farm, Fraction, Problem, Scenario }
import ./turbines { Kilowatts }

const max_days = 366
pub const max_minutes = max_days * 24 * 60

pub type Minutes = Int where 1 <= it <= max_minutes

pub data Outage is Json { scenario: Scenario, start: time.Timestamp, periods: List<Period> }

// A period changes just the values that it names, until they're changed again.
pub data Period {
  minutes: Minutes,
  cable_limits_kw: Map<Text, Kilowatts> = Map(),
  fractions: Map<Text, Map<Text, Fraction>> = Map(),      // by farm, and then by cable
  available_kw: Map<Text, Map<Text, Kilowatts>> = Map(),  // by farm, and then by turbine
}

pub fn Period.applied_to(self, take scenario: Scenario) -> Scenario {
  for cable, limit_kw in @cable_limits_kw { scenario.cable_limits_kw[cable] = limit_kw }
  for edit farm in scenario.farms { @change_farm(edit farm) }
  scenario
}

fn Period.change_farm(self, edit farm: Farm) {
  if @fractions.get(farm.name) is some(changes) {
    for cable, fraction in changes { farm.fractions[cable] = fraction }
  }

  if @available_kw.get(farm.name) is some(changes) {
    for edit turbine in farm.turbines {
      if changes.get(turbine.name) is some(kw) { turbine.available_kw = kw }
    }
  }
}

// Returns none if that's after the year 9999.
pub fn Outage.time_after(self, minutes: Int) -> time.Timestamp? {
  proved require 0 <= minutes <= max_minutes

  // A Moment would drop the nanoseconds, and be clamped on its way back.
  (seconds, nanoseconds) = @start.to_parts()
  time.Timestamp.from_stand_in((seconds + minutes * 60, nanoseconds))
}

pub type OutageProblem =
  | bad_scenario(Problem)
  | no_periods
  | bad_period(position: Int, problem: PeriodProblem)  // The first period's position is 0.

pub type PeriodProblem =
  | no_such_cable(cable: Text)
  | no_such_farm(farm: Text)
  | no_such_turbine(farm: Text, turbine: Text)
  | bad_scenario(Problem)
  | ends_too_late
  | starts_too_late

pub OutageProblem is Shown {
  fn text(self) -> Text {
    match self {
      :bad_scenario(problem) => "{problem}"
      :no_periods => "the outage has no period"
      :bad_period(position, problem) => "periods[{position}]: {problem}"
    }
  }
}

pub PeriodProblem is Shown {
  fn text(self) -> Text {
    match self {
      :no_such_cable(cable) => "the scenario has no cable \"{cable}\""
      :no_such_farm(farm) => "the scenario has no farm \"{farm}\""
      :no_such_turbine(farm, turbine) => "farm \"{farm}\" has no turbine \"{turbine}\""
      :bad_scenario(problem) => "{problem}"
      :ends_too_late => "the outage lasts over {max_days} days"
      :starts_too_late => "it starts after the year 9999"
    }
  }
}

pub fn Outage.check(self) fails OutageProblem {
  @scenario.check() catch problem { fail :bad_scenario(problem) }
  if @periods.is_empty() { fail :no_periods }

  names = turbines_by_farm(@scenario.farms)
  var scenario = @scenario, elapsed = 0
  for at, period in @periods {
    if elapsed + period.minutes > max_minutes { fail :bad_period(at, :ends_too_late) }
    if @time_after(elapsed) is none { fail :bad_period(at, :starts_too_late) }
    period.check_names(@scenario.cable_limits_kw, names) catch problem {
      fail :bad_period(at, problem)
    }

    scenario = period.applied_to(scenario)
    scenario.check() catch problem { fail :bad_period(at, :bad_scenario(problem)) }
    elapsed += period.minutes
  }
}

fn turbines_by_farm(farms: [Farm]) -> Map<Text, Set<Text>> {
  Map.of(farms, farm => (farm.name, Set.of(farm.turbines.map(turbine => turbine.name))))
}

// A fraction's cable is left to the scenario's own check.
fn Period.check_names(self, cables: Map<Text, Kilowatts>, farms: Map<Text, Set<Text>>)
    fails PeriodProblem {
  for cable, _ in @cable_limits_kw {
    if not cables.has(cable) { fail :no_such_cable(cable) }
  }

  for farm, _ in @fractions {
    if not farms.has(farm) { fail :no_such_farm(farm) }
  }

  for farm, changes in @available_kw {
    turbines = farms.get(farm) else fail :no_such_farm(farm)
    for turbine, _ in changes {
      if not turbines.has(turbine) { fail :no_such_turbine(farm, turbine) }
    }
  }
}
