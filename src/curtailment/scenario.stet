// What the planner supplies, and the check that it makes sense.
import json { Json }
import time
import ./names { is_blank_name, shows_nothing }
import ./turbines { Kilowatts, Turbine, full_output, max_kw }

pub type NinePlaces = Decimal(9)
pub type Fraction = NinePlaces where 0 <= it <= 1

pub data Scenario is Json { cable_limits_kw: Map<Text, Kilowatts>, farms: List<Farm> }

pub data Farm is Json {
  name: Text,
  connected: time.Date,

  // How much of the farm's power crosses each cable. None crosses a cable that's left out.
  fractions: Map<Text, Fraction>,
  turbines: List<Turbine>,
}

// What the farm gives if no cable holds it back. Until the farm is checked, that may not fit an
// Int.
pub fn Farm.full_kw(self) -> i128 {
  claim result == full_output(@turbines)

  @turbines.sum(turbine => i128(turbine.full_kw()))
}

pub type Problem =
  | repeated_farm(farm: Text)
  | repeated_turbine(farm: Text, turbine: Text)
  | unknown_cable(farm: Text, cable: Text)
  | farm_too_large(farm: Text)
  | blank_cable
  | crosses_blank_cable(farm: Text)
  | blank_farm(position: Int)  // The first farm's position is 0.
  | blank_turbine(farm: Text)
  | marked_without_minimum(farm: Text, turbine: Text)

pub Problem is Shown {
  fn text(self) -> Text {
    match self {
      :repeated_farm(farm) => "two farms are named \"{farm}\""
      :repeated_turbine(farm, turbine) => "farm \"{farm}\" has two turbines named \"{turbine}\""
      :unknown_cable(farm, cable) => "farm \"{farm}\" crosses \"{cable}\", which has no limit"
      :farm_too_large(farm) => "farm \"{farm}\" can give more than {max_kw.with_commas()} kW"
      :blank_cable => "a cable has a blank name"
      :crosses_blank_cable(farm) => "farm \"{farm}\" crosses a cable with a blank name"
      :blank_farm(position) => "the farm at farms[{position}] has a blank name"
      :blank_turbine(farm) => "farm \"{farm}\" has a turbine with a blank name"
      :marked_without_minimum(farm, turbine) =>
        "turbine \"{turbine}\" of farm \"{farm}\" has keep_running, so its minimum must be above 0"
    }
  }
}

pub spec fn Scenario.is_valid(self) -> Bool {
  (every cable, _ in @cable_limits_kw { not shows_nothing(cable) })
    and are_distinct(@farms.map(farm => farm.name))
    and every farm in @farms { not shows_nothing(farm.name) and @admits(farm) }
}

pub spec fn Scenario.admits(self, farm: Farm) -> Bool {
  are_distinct(farm.turbines.map(turbine => turbine.name))
    and (every turbine in farm.turbines { not shows_nothing(turbine.name) })
    and (every turbine in farm.turbines { not turbine.keep_running or turbine.minimum_kw > 0 })
    and full_output(farm.turbines) <= max_kw
    and every cable, _ in farm.fractions {
      not shows_nothing(cable) and @cable_limits_kw.has(cable)
    }
}

spec fn are_distinct(names: [Text]) -> Bool {
  every j in 0..names.size {
    every i in 0..j { names[i] != names[j] }
  }
}

pub fn Scenario.check(self) fails Problem {
  claim succeeds == @is_valid()

  if @cable_limits_kw.any((cable, _) => is_blank_name(cable)) { fail :blank_cable }
  if @farms.find_where(farm => is_blank_name(farm.name)) is some(at) { fail :blank_farm(at) }
  if first_repeat(@farms.map(farm => farm.name)) is some(name) { fail :repeated_farm(name) }
  for farm in @farms { @check_farm(farm) }
}

fn Scenario.check_farm(self, farm: Farm) fails Problem {
  claim succeeds == @admits(farm)

  if farm.turbines.any(turbine => is_blank_name(turbine.name)) { fail :blank_turbine(farm.name) }
  if first_repeat(farm.turbines.map(turbine => turbine.name)) is some(name) {
    fail :repeated_turbine(farm.name, name)
  }

  for turbine in farm.turbines {
    // It could "run" at 0 kW.
    if turbine.keep_running and turbine.minimum_kw == 0 {
      fail :marked_without_minimum(farm.name, turbine.name)
    }
  }

  if farm.full_kw() > max_kw { fail :farm_too_large(farm.name) }
  for cable, _ in farm.fractions {
    if is_blank_name(cable) { fail :crosses_blank_cable(farm.name) }

    // To skip a misspelled cable would leave the real one unprotected.
    if not @cable_limits_kw.has(cable) { fail :unknown_cable(farm.name, cable) }
  }
}

fn first_repeat(names: [Text]) -> Text? {
  claim (result is none) == are_distinct(names)

  var seen = Set<Text>()
  for name in names {
    if not seen.add(name) { return name }
  }

  none
}
