// Turns a json.Error into a refusal that names what's at fault. The error's path says where to
// look, but can't supply the names: it lacks a farm's, and has the others with their escapes, cut
// to 100 bytes. So they're found in the source.

part of reading

// This and `diagnose_outage` return none if they have nothing to add to the error.
fn diagnose_scenario(source: [u8], error: json.Error) -> ReadError? {
  match try culprit_of(source, error, scenario_prefix: "") {
    :unknown_field(name) => :unknown_field(name, error)
    :in_scenario(place) => bad_value_in_scenario(top_value(source), place)
    :in_period(_) => none
  }
}

fn diagnose_outage(source: [u8], error: json.Error) -> OutageReadError? {
  match try culprit_of(source, error, scenario_prefix: "scenario.") {
    :unknown_field(name) => :unknown_field(name, error)
    :in_scenario(place) => {
      scenario = try first_member(top_value(source), "scenario")
      :bad_scenario(try bad_value_in_scenario(scenario, place))
    }
    :in_period(place) => {
      periods = try items_of(try first_member(top_value(source), "periods"))
      period = try periods.get(place.position)
      :bad_period(place.position, try bad_value_in_period(period, place.field))
    }
  }
}

type Culprit = unknown_field(name: Text) | in_scenario(ScenarioPlace) | in_period(PeriodPlace)

// These are the objects whose keys are the planner's own names.
type ScenarioPlace = limits | fractions(farm_position: Int)
data PeriodPlace { position: Int, field: Text }

// Every path into the source's scenario starts with `scenario_prefix`.
fn culprit_of(source: [u8], error: json.Error, scenario_prefix: Str) -> Culprit? {
  // This comes first, since an unknown name is part of the path, and may look like any other path.
  if unknown_field_name(source, error) is some(name) { return :unknown_field(name) }
  if period_place(error.path) is some(place) { return :in_period(place) }
  :in_scenario(try scenario_place(try error.path.strip_prefix(scenario_prefix)))
}

fn unknown_field_name(source: [u8], error: json.Error) -> Text? {
  if is_about_unknown_field(error) { name_before(source, try error.offset) } else { none }
}

fn scenario_place(path: Str) -> ScenarioPlace? {
  if path.starts_with("cable_limits_kw.") { return :limits }
  (number, some(_)) = (try path.strip_prefix("farms[")).cut_text("].fractions.") else return none
  :fractions(try number.to_int())
}

fn period_place(path: Str) -> PeriodPlace? {
  (number, some(inside)) = (try path.strip_prefix("periods[")).cut_text("].") else return none
  (field, some(_)) = inside.cut('.') else return none
  PeriodPlace { position: try number.to_int(), field }
}

fn bad_value_in_scenario(scenario: [u8], place: ScenarioPlace) -> ReadError? {
  match place {
    :limits => {
      (cable, reason) = try first_refused<Kilowatts>(try first_member(scenario, "cable_limits_kw"))
      :bad_limit(cable, reason)
    }
    :fractions(position) => {
      farms = try items_of(try first_member(scenario, "farms"))
      farm = try farms.get(position)
      (cable, reason) = try first_refused<FractionInput>(try first_member(farm, "fractions"))
      :bad_fraction(position, usable_name(farm), cable, reason)
    }
  }
}

fn bad_value_in_period(period: [u8], field: Str) -> BadChange? {
  changes = try first_member(period, field)
  if field == "cable_limits_kw" {
    (cable, reason) = try first_refused<Kilowatts>(changes)
    return :limit(cable, reason)
  }

  var seen = Set<Text>()
  for farm in try members_of(changes) {
    if not seen.add(farm.name) { return :whole_farm(field, farm.name, "appears twice") }
    if members_of(farm.value) is none { return :whole_farm(field, farm.name, "must be an object") }
    if field == "fractions" {
      (cable, reason) = first_refused<FractionInput>(farm.value) else continue
      return :fraction(farm.name, cable, reason)
    }

    (turbine, reason) = first_refused<Kilowatts>(farm.value) else continue
    return :available(farm.name, turbine, reason)
  }

  none
}

// A bad value is in the first of a repeated field, since the strict read would have refused the
// second without reading it.
fn first_member(object: [u8], name: Str) -> [u8]? {
  for member in try members_of(object) {
    if member.name == name { return member.value }
  }

  none
}

// Finds the first name that's repeated or whose value isn't a T, and returns it with the reason.
fn first_refused<T: Json + Owned>(object: [u8]) -> (Text, Text)? {
  var seen = Set<Text>()
  for member in try members_of(object) {
    if not seen.add(member.name) { return (member.name, "appears twice") }
    _ = json.decode_strict<T>(member.value) catch e { return (member.name, "{e.reason}") }
  }

  none
}

// The strict read stopped at the bad fraction, so it never saw a second name. Either would do to
// point out the farm, and this gives the last, which is the one that most JSON readers keep.
fn usable_name(farm: [u8]) -> Text? {
  named = (try members_of(farm)).filter(member => member.name == "name")
  name = try text_of((try named.last()).value)
  if is_blank_name(name) { none } else { name }
}
