import ./samples { SmallScenario, north, outage_of, skua }
import ./scenario { Fraction, NinePlaces }

fn fraction_from(written: Str) -> Fraction? {
  source = `{"cable_limits_kw": {}, "farms": [{"name": "F", "connected": "2020-01-01", "fractions": {"A": FRACTION}, "turbines": []}]}`
  scenario = read_scenario(source.replace("FRACTION", written)) catch _ { return none }
  scenario.farms[0].fractions["A"]
}

const billion = 1_000_000_000

type Billionths = Int where 0 <= it <= 2 * billion
type ZeroCount = Int where 0 <= it <= 60

// A number whose digits after the ninth place are `zeros` zeros and then those of `tail`.
data LongNumber { is_negative: Bool, billionths: Billionths, zeros: ZeroCount, tail: u64 }

type Exponent = Int where -100 <= it <= 100

fn LongNumber.written(self, exponent: Exponent) -> Text {
  padding = "0".repeat(100)
  digits = "{padding}{@billionths.zero_pad(10)}{"0".repeat(@zeros)}{@tail}{padding}"
  point = padding.size + 1 - exponent
  whole = digits[min(digits.skip(0, "0"), point - 1)..point]
  var text = "{whole}.{digits[point..]}".without_trailing_zeros()
  if @is_negative { text = "-{text}" }
  if exponent != 0 { text += "e{exponent}" }
  text
}

fn LongNumber.expected(self) -> Fraction? {
  if @billionths == 0 and @tail == 0 { return 0 }
  if @is_negative or @billionths == 0 { return none }
  Fraction.of(NinePlaces.units(@billionths + if @tail > 0 { 1 } else { 0 }))
}

test "a fraction is rounded up or refused by its value, however it's written" (
  drawn: LongNumber,
  exponent: Exponent,
) {
  for billionths in [drawn.billionths, 0, 1, billion - 1, billion, billion + 1] {
    for tail in [drawn.tail, 0] {
      number = LongNumber { ..drawn, billionths, tail }
      expect fraction_from(number.written(exponent)) == number.expected()
    }
  }
}

test "a fraction may be in quotes" (number: LongNumber, exponent: Exponent) {
  expect fraction_from(json.quote(number.written(exponent))) == number.expected()
}

test "what's in the quotes has to be a JSON number" {
  expect fraction_from(`"\u0030.5"`) == 0.5
  expect fraction_from(json.quote(each("", ".5", "+0.5", "00.5", "1.", " 0.5", "NaN"))) is none
}

test "a scenario that's written as JSON reads back, in the same order" (sample: SmallScenario) {
  source = json.encode(sample.build())
  expect json.encode(read_scenario(source)) == source
}

fn refusal_of(source: Str) -> Text? {
  _ = read_scenario(source) catch e { return "{e}" }
  none
}

type Fault = negative | too_large | null | list | repeated
type Position = Int where 0 <= it <= 11

// An object of limits or fractions, in which only `cable` is at fault.
fn with_fault(fault: Fault, cable: Str, at: Position) -> Text {
  name = json.quote(cable)
  var members = List.filled_by(11, number => "\"other {number}\": 1")
  members.insert(at, match fault {
    :negative => "{name}: -1"
    :too_large => "{name}: 1000000001"
    :null => "{name}: null"
    :list => "{name}: [1]"
    :repeated => "{name}: 1, \"between\": 1, {name}: 1"
  })

  "\{" + members.join(", ") + "}"
}

// The name comes last, so it hasn't been read when a fraction is refused.
fn farm_json(name: Str, fractions_json: Str) -> Text {
  `{"connected": "2020-01-01", "turbines": [], "fractions": `
    + fractions_json
    + `, "name": `
    + json.quote(name)
    + "}"
}

test "a refusal has the whole names of the cable and the farm, whatever and wherever they are" (
  fault: Fault,
  name: Text,
  cable_at: Position,
  farm_at: Position,
) {
  for ending in [name, name + `."]\`.repeat(50)] {
    (cable, farm) = ("C{ending}", "F{ending}")
    faulty = with_fault(fault, cable, cable_at)
    expect refusal_of(`{"farms": [], "cable_limits_kw": ` + faulty + "}") is some(message)
      and message.starts_with("the limit of cable \"{cable}\" ")

    var farms = List.filled_by(11, number => farm_json("other {number}", `{"A": 1}`))
    farms.insert(farm_at, farm_json(farm, faulty))
    expect refusal_of(`{"cable_limits_kw": {}, "farms": [` + farms.join(", ") + "]}")
        is some(message)
      and message.starts_with("the fraction of farm \"{farm}\" on cable \"{cable}\" ")
  }
}

test "a farm that's named again after its bad fraction goes by its last name" {
  farm = `{"name": "First", "fractions": {"A": 2}, "fractions": {"B": 2}, "name": "Last"}`
  expect refusal_of(`{"farms": [` + farm + "]}")
    == `the fraction of farm "Last" on cable "A" must be 0 to 1`
}

test "an outage that's written as JSON reads back, in the same order" (
  sample: SmallScenario,
  seed: u64,
) {
  source = json.encode(sample.outage(seed))
  expect json.encode(read_outage(source)) == source
}

// An outage whose period at `position` has these changes. Its neighbors have none.
fn outage_json(changes: Str, position: Position = 1) -> Text {
  var periods: List<Text> = List.filled(11, `{"minutes": 1}`)
  periods.insert(position, `{"minutes": 1, ` + changes + "}")
  `{"scenario": {"cable_limits_kw": {}, "farms": []}, "start": "2027-03-01T06:00:00Z", "periods": [`
    + periods.join(", ")
    + "]}"
}

fn outage_refusal_of(source: Str) -> Text? {
  _ = read_outage(source) catch e { return "{e}" }
  none
}

test "a period's fraction is rounded up, as a scenario's is" {
  outage = read_outage(outage_json(`"fractions": {"Skua": {"South": 0.3333333333333333}}`))
  expect outage.periods[1].fractions["Skua"]["South"] == 0.333333334
}

test "a refused change has its period and its whole names, whatever and wherever they are" (
  fault: Fault,
  drawn: Text,
  name_at: Position,
  period_at: Position,
) {
  for farm in ["", drawn, drawn + `."]\`.repeat(50)] {
    name = farm + farm
    faulty = with_fault(fault, name, name_at)
    by_farm = `{"another farm": {"A": 1}, ` + "{json.quote(farm)}: {faulty}}"
    for (changes, what) in [
      (`"cable_limits_kw": ` + faulty, "limit of cable \"{name}\""),
      (`"fractions": ` + by_farm, "fraction of farm \"{farm}\" on cable \"{name}\""),
      (`"available_kw": ` + by_farm, "available output of turbine \"{name}\" of farm \"{farm}\""),
    ] {
      expect outage_refusal_of(outage_json(changes, period_at)) is some(message)
        and message.starts_with("periods[{period_at}]: the {what} ")
    }
  }
}

test "a farm's changes are one object, given once" {
  field = each("fractions", "available_kw")
  (value, reason) = each(
    (`{"A": 1}, "Skua": {"B": 1}`, "appears twice"),
    ("1", "must be an object"),
    ("null", "must be an object"),
    ("[]", "must be an object"),
  )
  expect outage_refusal_of(outage_json("\"{field}\": \{\"Skua\": {value}}"))
    == "periods[1]: in {field}, farm \"Skua\" {reason}"
}

test "an outage's scenario is refused in the same words as one alone" (fault: Fault) {
  faulty = with_fault(fault, "North", 3)
  for given in [
    `{"farms": [], "cable_limits_kw": ` + faulty + "}",
    `{"cable_limits_kw": {}, "farms": [` + farm_json("Skua", faulty) + "]}",
  ] {
    expect outage_refusal_of(`{"scenario": ` + given + "}") == refusal_of(given)
  }
}

test "an unknown field is named whole, whatever its name and wherever it is" (drawn: Text) {
  scenario = json.encode(skua())
  outage = json.encode(outage_of(skua(), [north(500)]))
  for name in ["", "unknown {drawn}", drawn + `é."]: \`.repeat(50)] {
    field = "{json.quote(name)}\n : {json.quote(drawn)}, "
    for (beside, place) in [
      (`"farms"`, "line 1"),
      (`"connected"`, `"farms[0]"`),
      (`"name":"S2"`, `"farms[0].turbines[1]"`),
    ] {
      expect_field(refusal_of(scenario.replace(beside, field + beside)), place, name)
    }

    for (beside, place) in [
      (`"scenario"`, "line 1"),
      (`"farms"`, `"scenario"`),
      (`"connected"`, `"scenario.farms[0]"`),
      (`"name":"S2"`, `"scenario.farms[0].turbines[1]"`),
      (`"minutes"`, `"periods[0]"`),
    ] {
      expect_field(outage_refusal_of(outage.replace(beside, field + beside)), place, name)
    }
  }
}

test "an unknown field whose name looks like a path isn't taken for a bad limit" {
  scenario = `{"cable_limits_kw.North export": 1, "cable_limits_kw": {"North export": -5}}`
  expect_field(refusal_of(scenario), "line 1", "cable_limits_kw.North export")
  expect_field(
    outage_refusal_of(`{"scenario": ` + scenario + "}"),
    `"scenario"`,
    "cable_limits_kw.North export",
  )
}

fn expect_field(refusal: Text?, place: Str, name: Str) {
  expect refusal is some(message)
    and message.starts_with("{place}: ")
    and (message.contains(" the field \"{name}\" at column ")
      or message.contains(" the field \"{name}\" isn't allowed here. Did you mean "))
}

test "a near miss is named whole, even with a quote or a colon in it" {
  (name, named) = each(
    (`unknown "name`, `the field "unknown "name"`),
    ("na me", `the field "na me"`),
    ("name:", "name:"),
  )
  expect refusal_of(json.encode(skua()).replace(`"connected"`, json.quote(name)))
    == "\"farms[0]\": line 1: {named} isn't allowed here. Did you mean name?"
}
