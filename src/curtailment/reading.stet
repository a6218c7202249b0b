// Reads a scenario from JSON.

part reading_outage

import format
import json { Json }
import time
import ./fractions { read_fraction }
import ./json_text { items_of, members_of, name_before, text_of, top_value }
import ./names { is_blank_name }
import ./outage { Minutes, Outage, Period }
import ./scenario { Farm, Fraction, Scenario }
import ./turbines { Kilowatts, Turbine }

// These differ from Scenario and Farm only in how a fraction is read.
data ScenarioInput is Json { cable_limits_kw: Map<Text, Kilowatts>, farms: List<FarmInput> }

data FarmInput {
  name: Text,
  connected: time.Date,
  fractions: Map<Text, FractionInput>,
  turbines: List<Turbine>,
}

data FractionInput { rounded: Fraction }

FractionInput is Json {
  fn put_to(self, edit out: json.Out, _: format.Levels) { out.put_text("{@rounded}") }

  fn get_from<I: format.Reader of json.In>(edit input: I, _: format.Levels) -> FractionInput? {
    value = try input.json(text => json.RawJson.read_json(text))
    rounded = read_fraction(value) catch e { return input.read_or_unfit(none, e.reason) }
    FractionInput { rounded }
  }
}

// A farm's `position` counts from 0, and it has no `name` here if that's missing or blank.
pub type ReadError =
  | bad_limit(cable: Text, reason: Text)
  | bad_fraction(position: Int, name: Text?, cable: Text, reason: Text)
  | unknown_field(name: Text, error: json.Error)
  | malformed(json.Error)

pub ReadError is Shown {
  fn text(self) -> Text {
    match self {
      :bad_limit(cable, reason) => "the limit of cable \"{cable}\" {reason}"
      :bad_fraction(position, name, cable, reason) => {
        farm = if name is some(given) { "farm \"{given}\"" } else { "farms[{position}]" }
        "the fraction of {farm} on cable \"{cable}\" {reason}"
      }
      :unknown_field(name, error) => with_field_name(error, name)
      :malformed(error) => malformed_message(error)
    }
  }
}

fn malformed_message(error: json.Error) -> Text {
  // std reads valid JSON of any size. It's only its search for a syntax error that has a limit.
  if error.cause is :too_large { return "must be JSON in UTF-8, but is damaged or cut short" }
  error.public_message()
}

const not_allowed = " isn't allowed here"

// std's message has the field's place and any "Did you mean". But its subject is "the name at
// column 9", or for a near miss the name, less anything up to a quote in it.
fn with_field_name(error: json.Error, name: Str) -> Text {
  (message, reason) = ("{error}", "{error.reason}")
  (before, _) = reason.cut_text(not_allowed)
  (line, some(subject)) = before.cut_text(": ") else return message
  if subject == name { return message }
  column = subject.strip_prefix("the name") else ""
  message.replace(before, "{line}: the field \"{name}\"{column}")
}

pub fn read_scenario(source: [u8]) -> Scenario fails ReadError {
  // A strict read keeps a misspelled field or a repeated cable from going unnoticed.
  given = json.decode_strict<ScenarioInput>(source) catch e {
    if unknown_field(source, e) is some(name) { fail :unknown_field(name, e) }
    fail cable_at_fault(source, e.path) else :malformed(e)
  }

  given.into_scenario()
}

fn ScenarioInput.into_scenario(take self) -> Scenario {
  ScenarioInput { cable_limits_kw, farms } = take self
  var scenario = Scenario { cable_limits_kw, farms: [] }
  for farm in take farms { scenario.farms.push(farm.into_farm()) }
  scenario
}

fn FarmInput.into_farm(take self) -> Farm {
  FarmInput { name, connected, fractions, turbines } = take self
  Farm { name, connected, fractions: as_rounded(fractions), turbines }
}

fn as_rounded(given: Map<Text, FractionInput>) -> Map<Text, Fraction> {
  Map.of_pairs(given.map((cable, fraction) => (cable, fraction.rounded)))
}

// Returns the name, if the error is about an unknown field. Only its wording tells that apart.
fn unknown_field(source: [u8], error: json.Error) -> Text? {
  if not "{error.reason}".contains(not_allowed) { return none }
  name_before(source, try error.offset)
}

// Returns none unless `path` is that of a limit or a fraction. The path can't supply the names: it
// lacks the farm's, and has the cable's with its escapes, cut to 100 bytes. If the scenario is one
// `field` of the source, the path starts inside that.
fn cable_at_fault(source: [u8], path: Str, field: Str? = none) -> ReadError? {
  if path.starts_with("cable_limits_kw.") {
    limits = try first_member(try scenario_in(source, field), "cable_limits_kw")
    (cable, reason) = try first_refused<Kilowatts>(limits)
    return :bad_limit(cable, reason)
  }

  (farm_path, rest) = path.cut_text("].fractions.")
  if rest is none { return none }
  position = try (try farm_path.strip_prefix("farms[")).to_int()
  farms = try items_of(try first_member(try scenario_in(source, field), "farms"))
  farm = try farms.get(position)
  (cable, reason) = try first_refused<FractionInput>(try first_member(farm, "fractions"))
  :bad_fraction(position, usable_name(farm), cable, reason)
}

fn scenario_in(source: [u8], field: Str?) -> [u8]? {
  if field is some(name) { first_member(top_value(source), name) } else { top_value(source) }
}

// If a name is repeated, the strict read saw the first.
fn first_member(object: [u8], name: Str) -> [u8]? {
  for member in try members_of(object) {
    if member.name == name { return member.value }
  }

  none
}

// Finds the first name that's repeated or whose value isn't a T, and returns it with the reason.
fn first_refused<T: Json + Owned>(object: [u8]) -> (Text, Text)? {
  var seen = Set<Text>()
  for member in try members_of(object) {
    if not seen.add(member.name) { return (member.name, "appears twice") }
    _ = json.decode_strict<T>(member.value) catch e { return (member.name, "{e.reason}") }
  }

  none
}

fn usable_name(farm: [u8]) -> Text? {
  named = (try members_of(farm)).filter(member => member.name == "name")
  name = try text_of((try named.last()).value)
  if is_blank_name(name) { none } else { name }
}
