// Reads an outage from JSON.

part of reading

pub fn read_outage(source: [u8]) -> Outage fails OutageReadError {
  OutageInput { scenario, start, periods } = json.decode_strict<OutageInput>(source) catch e {
    fail diagnose_outage(source, e) else :malformed(e)
  }

  var outage = Outage { scenario: scenario.into_scenario(), start, periods: [] }
  for period in take periods { outage.periods.push(period.into_period()) }
  outage
}

// These differ from Outage and Period only in how a fraction is read.
data OutageInput is Json {
  scenario: ScenarioInput,
  start: time.Timestamp,
  periods: List<PeriodInput>,
}

data PeriodInput {
  minutes: Minutes,
  cable_limits_kw: Map<Text, Kilowatts> = Map(),
  fractions: Map<Text, Map<Text, FractionInput>> = Map(),
  available_kw: Map<Text, Map<Text, Kilowatts>> = Map(),
}

fn PeriodInput.into_period(take self) -> Period {
  PeriodInput { minutes, cable_limits_kw, fractions: given, available_kw } = take self
  fractions = Map.of_pairs(given.map((farm, changes) => (farm, as_rounded(changes))))
  Period { minutes, cable_limits_kw, fractions, available_kw }
}
