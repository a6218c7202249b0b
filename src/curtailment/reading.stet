// Reads a scenario from JSON.
import format
import json { Json }
import time
import ./fractions { read_fraction }
import ./scenario { Farm, Fraction, Scenario }
import ./turbines { Kilowatts, Turbine }

// These differ from Scenario and Farm only in how a fraction is read.
data ScenarioInput is Json { cable_limits_kw: Map<Text, Kilowatts>, farms: List<FarmInput> }

data FarmInput {
  name: Text,
  connected: time.Date,
  fractions: Map<Text, FractionInput>,
  turbines: List<Turbine>,
}

data FractionInput { rounded: Fraction }

FractionInput is Json {
  fn put_to(self, edit out: json.Out, _: format.Levels) { out.put_text("{@rounded}") }

  fn get_from<I: format.Reader of json.In>(edit input: I, _: format.Levels) -> FractionInput? {
    value = try input.json(text => json.RawJson.read_json(text))
    rounded = read_fraction(value) catch e { return input.read_or_unfit(none, e.reason) }
    FractionInput { rounded }
  }
}

pub fn read_scenario(source: [u8]) -> Scenario fails json.Error {
  // A strict read keeps a misspelled field or a repeated cable from going unnoticed.
  ScenarioInput { cable_limits_kw, farms } = json.decode_strict<ScenarioInput>(source)
  var scenario = Scenario { cable_limits_kw, farms: [] }
  for farm in take farms { scenario.farms.push(farm.into_farm()) }
  scenario
}

fn FarmInput.into_farm(take self) -> Farm {
  FarmInput { name, connected, fractions: given, turbines } = take self
  fractions = Map.of_pairs(given.map((cable, fraction) => (cable, fraction.rounded)))
  Farm { name, connected, fractions, turbines }
}
