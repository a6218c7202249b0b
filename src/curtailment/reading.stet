// Reads a scenario from JSON.

part reading_outage, diagnosis

import format
import json { Json }
import time
import ./fractions { read_fraction }
import ./json_text { items_of, members_of, name_before, text_of, top_value }
import ./names { is_blank_name }
import ./outage { Minutes, Outage, Period }
import ./read_errors { BadChange, OutageReadError, ReadError, is_about_unknown_field }
import ./scenario { Farm, Fraction, Scenario }
import ./turbines { Kilowatts, Turbine }

pub fn read_scenario(source: [u8]) -> Scenario fails ReadError {
  // A strict read keeps a misspelled field or a repeated cable from going unnoticed.
  given = json.decode_strict<ScenarioInput>(source) catch e {
    fail diagnose_scenario(source, e) else :malformed(e)
  }

  given.into_scenario()
}

// These differ from Scenario and Farm only in how a fraction is read.
data ScenarioInput is Json { cable_limits_kw: Map<Text, Kilowatts>, farms: List<FarmInput> }

data FarmInput {
  name: Text,
  connected: time.Date,
  fractions: Map<Text, FractionInput>,
  turbines: List<Turbine>,
}

data FractionInput { rounded: Fraction }

FractionInput is Json {
  fn put_to(self, edit out: json.Out, _: format.Levels) { out.put_text("{@rounded}") }

  fn get_from<I: format.Reader of json.In>(edit input: I, _: format.Levels) -> FractionInput? {
    value = try input.json(text => json.RawJson.read_json(text))
    rounded = read_fraction(value) catch e { return input.read_or_unfit(none, e.reason) }
    FractionInput { rounded }
  }
}

fn ScenarioInput.into_scenario(take self) -> Scenario {
  ScenarioInput { cable_limits_kw, farms } = take self
  var scenario = Scenario { cable_limits_kw, farms: [] }
  for farm in take farms { scenario.farms.push(farm.into_farm()) }
  scenario
}

fn FarmInput.into_farm(take self) -> Farm {
  FarmInput { name, connected, fractions, turbines } = take self
  Farm { name, connected, fractions: as_rounded(fractions), turbines }
}

fn as_rounded(given: Map<Text, FractionInput>) -> Map<Text, Fraction> {
  Map.of_pairs(given.map((cable, fraction) => (cable, fraction.rounded)))
}
