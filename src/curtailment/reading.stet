// Reads a scenario from JSON.
import json
import ./scenario { Scenario }

pub fn read_scenario(source: [u8]) -> Scenario fails json.Error {
  // A strict read keeps a misspelled field or a repeated cable from going unnoticed.
  json.decode_strict<Scenario>(source)
}
