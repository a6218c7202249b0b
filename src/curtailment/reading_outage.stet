// Reads an outage from JSON.

part of reading

// These differ from Outage and Period only in how a fraction is read.
data OutageInput is Json {
  scenario: ScenarioInput,
  start: time.Timestamp,
  periods: List<PeriodInput>,
}

data PeriodInput {
  minutes: Minutes,
  cable_limits_kw: Map<Text, Kilowatts> = Map(),
  fractions: Map<Text, Map<Text, FractionInput>> = Map(),
  available_kw: Map<Text, Map<Text, Kilowatts>> = Map(),
}

pub type OutageReadError =
  | bad_scenario(ReadError)
  | bad_period(position: Int, change: BadChange)  // The first period's position is 0.
  | unknown_field(name: Text, error: json.Error)
  | malformed(json.Error)

pub type BadChange =
  | limit(cable: Text, reason: Text)
  | fraction(farm: Text, cable: Text, reason: Text)
  | available(farm: Text, turbine: Text, reason: Text)
  | whole_farm(field: Text, farm: Text, reason: Text)

pub OutageReadError is Shown {
  fn text(self) -> Text {
    match self {
      :bad_scenario(error) => "{error}"
      :bad_period(position, change) => "periods[{position}]: {change}"
      :unknown_field(name, error) => with_field_name(error, name)
      :malformed(error) => malformed_message(error)
    }
  }
}

pub BadChange is Shown {
  fn text(self) -> Text {
    match self {
      :limit(cable, reason) => "the limit of cable \"{cable}\" {reason}"
      :fraction(farm, cable, reason) =>
        "the fraction of farm \"{farm}\" on cable \"{cable}\" {reason}"
      :available(farm, turbine, reason) =>
        "the available output of turbine \"{turbine}\" of farm \"{farm}\" {reason}"
      :whole_farm(field, farm, reason) => "in {field}, farm \"{farm}\" {reason}"
    }
  }
}

pub fn read_outage(source: [u8]) -> Outage fails OutageReadError {
  OutageInput { scenario, start, periods } = json.decode_strict<OutageInput>(source) catch e {
    if unknown_field(source, e) is some(name) { fail :unknown_field(name, e) }
    fail named_fault(source, e.path) else :malformed(e)
  }

  var outage = Outage { scenario: scenario.into_scenario(), start, periods: [] }
  for period in take periods { outage.periods.push(period.into_period()) }
  outage
}

fn PeriodInput.into_period(take self) -> Period {
  PeriodInput { minutes, cable_limits_kw, fractions: given, available_kw } = take self
  fractions = Map.of_pairs(given.map((farm, changes) => (farm, as_rounded(changes))))
  Period { minutes, cable_limits_kw, fractions, available_kw }
}

// Returns none unless `path` goes through a name, which a json.Error may not give whole.
fn named_fault(source: [u8], path: Str) -> OutageReadError? {
  if path.strip_prefix("scenario.") is some(inside) {
    return :bad_scenario(try cable_at_fault(source, inside, "scenario"))
  }

  (number, some(inside)) = (try path.strip_prefix("periods[")).cut_text("].") else return none
  (field, some(_)) = inside.cut('.') else return none
  position = try number.to_int()
  periods = try items_of(try first_member(top_value(source), "periods"))
  period = try periods.get(position)
  :bad_period(position, try change_at_fault(field, try first_member(period, field)))
}

fn change_at_fault(field: Str, changes: [u8]) -> BadChange? {
  if field == "cable_limits_kw" {
    (cable, reason) = try first_refused<Kilowatts>(changes)
    return :limit(cable, reason)
  }

  var seen = Set<Text>()
  for farm in try members_of(changes) {
    if not seen.add(farm.name) { return :whole_farm(field, farm.name, "appears twice") }
    if members_of(farm.value) is none { return :whole_farm(field, farm.name, "must be an object") }
    if field == "fractions" {
      (cable, reason) = first_refused<FractionInput>(farm.value) else continue
      return :fraction(farm.name, cable, reason)
    }

    (turbine, reason) = first_refused<Kilowatts>(farm.value) else continue
    return :available(farm.name, turbine, reason)
  }

  none
}
