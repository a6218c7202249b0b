// Builders and small generated values that the library's tests share.
import random
import time
import ./outage { Minutes, Outage, Period }
import ./scenario { Farm, Fraction, Scenario }
import ./turbines { Kilowatts, Turbine }

pub fn turbine(minimum_kw: Kilowatts, available_kw: Kilowatts) -> Turbine {
  Turbine { name: "T", available_kw, minimum_kw }
}

pub fn new_year(year: Int) -> time.Date { time.Date.of(year, 1, 1) else panic("that's a date") }

// A farm of one turbine.
pub fn farm(
  name: Str,
  year: Int,
  available_kw: Kilowatts,
  fractions: [(Text, Fraction)],
  minimum_kw: Kilowatts = 0,
) -> Farm {
  Farm {
    name,
    connected: new_year(year),
    fractions: Map.of_pairs(fractions),
    turbines: [turbine(minimum_kw, available_kw)],
  }
}

pub fn grid(limits: [(Text, Kilowatts)], take farms: List<Farm>) -> Scenario {
  Scenario { cable_limits_kw: Map.of_pairs(limits), farms }
}

// With outputs this small, ties and gaps are common, and a model can try every total.
pub type SmallKw = Int where 0 <= it <= 12
pub data SmallTurbine { minimum_kw: SmallKw, available_kw: SmallKw }
pub type SmallTurbines = List<SmallTurbine> where it.size <= 6

pub fn turbines_of(samples: [SmallTurbine]) -> List<Turbine> {
  List.filled_by(samples.size, at => Turbine {
    name: "T{at}",
    available_kw: samples[at].available_kw,
    minimum_kw: samples[at].minimum_kw,
  })
}

// Sets these marks, except on a turbine with no minimum, which would be refused.
pub fn with_marks(turbines: [Turbine], marks: [Bool]) -> List<Turbine> {
  List.filled_by(turbines.size, at => Turbine {
    ..turbines[at],
    keep_running: marks[at] and turbines[at].minimum_kw > 0,
  })
}

// Finds the totals that the turbines can give by trying every target of each.
pub fn every_total(turbines: [Turbine]) -> List<Int> {
  var totals = Set.of([0])
  for each_turbine in turbines {
    for total in totals.keys() {
      for target in each_turbine.minimum_kw..=each_turbine.available_kw {
        _ = totals.add(total + target)
      }
    }
  }

  totals.keys().sorted()
}

pub table SmallFraction | value: Fraction {
  zero                  | 0
  sliver                | 0.01
  third                 | 0.333333333
  half                  | 0.5
  most                  | 0.75
  whole                 | 1
}

pub type SmallYear = Int where 2010 <= it <= 2012
pub type SmallLimit = Int where 0 <= it <= 60
pub data SmallFarm { year: SmallYear, fractions: [SmallFraction?; 3], turbines: SmallTurbines }
pub type SmallFarms = List<SmallFarm> where it.size <= 6
pub data SmallScenario { limits: [SmallLimit; 3], farms: SmallFarms }

const cable_names: List<Text> = ["A", "B", "C"]

pub fn SmallScenario.build(self) -> Scenario {
  var built = grid([], [])
  for at, limit in @limits { built.cable_limits_kw[cable_names[at]] = limit }
  for number, sample in @farms {
    var next = Farm {
      ..farm("F{number}", sample.year, 0, []),
      turbines: turbines_of(sample.turbines),
    }

    for at, fraction in sample.fractions {
      if fraction is some(given) { next.fractions[cable_names[at]] = given.value }
    }

    built.farms.push(next)
  }

  built
}

// From a real turbine's size to a third of the most that a farm may give.
pub table Bulk | kw: Kilowatts {
  turbine      | 15_000
  farm         | 300_000
  largest      | 333_333_000
}

// Five farms whose turbines are all within a few kilowatts of `bulk`. They have few totals, so a
// model can still try each, and their percentages often nearly tie.
pub fn large_scenario(seed: u64, bulk: Bulk) -> Scenario {
  var rng = random.new(seed), built = grid([], [])
  for cable in cable_names {
    built.cable_limits_kw[cable] = (1 + rng.below(3)) * bulk.kw + rng.below(30)
  }

  for number in 0..5 {
    var next = Farm { ..farm("F{number}", 2010 + rng.below(2), 0, []), turbines: [] }
    for at in 0..1 + rng.below(3) {
      minimum_kw = bulk.kw + rng.below(6)
      next.turbines.push(Turbine {
        name: "T{at}",
        minimum_kw,
        available_kw: minimum_kw + rng.below(6),
      })
    }

    for cable in cable_names {
      next.fractions[cable] = SmallFraction.all[rng.below(SmallFraction.all.size)].value
    }

    built.farms.push(next)
  }

  built
}

// Skua has 1 on North, and three turbines that each run from 400 to 1,000 kW. `marked` has the
// names of those that are to keep running, from S1, S2 and S3.
pub fn skua(limit_kw: Kilowatts = 3000, marked: [Text] = []) -> Scenario {
  names: List<Text> = ["S1", "S2", "S3"]
  turbines =
    names.map(name => Turbine { ..turbine(400, 1000), name, keep_running: marked.has(name) })
  grid([("North", limit_kw)], [Farm { ..farm("Skua", 2021, 0, [("North", 1)]), turbines }])
}

pub fn outage_of(
  take scenario: Scenario,
  take periods: List<Period>,
  start: Str = "2027-03-01T06:00:00Z",
) -> Outage {
  Outage {
    scenario,
    start: time.Timestamp.parse(start) catch _ { panic("that's a time") },
    periods,
  }
}

pub fn north(limit_kw: Kilowatts, minutes: Minutes = 60) -> Period {
  Period { minutes, cable_limits_kw: Map.of_pairs([("North", limit_kw)]) }
}

// A change to one value of one farm.
pub fn change<T: Owned + Copy>(
  farm_name: Str,
  name: Str,
  take value: T,
) -> Map<Text, Map<Text, T>> {
  var changes = Map<Text, Map<Text, T>>()
  changes.get_or_insert(farm_name, Map())[name] = value
  changes
}

// Up to eight periods, each of which changes some of the limits, fractions and available outputs.
pub fn SmallScenario.outage(self, seed: u64) -> Outage {
  var rng = random.new(seed), built = outage_of(@build(), [])
  for _ in 0..=rng.below(8) {
    var period = Period { minutes: [1, 10, 30, 30, 60][rng.below(5)] }
    for cable in cable_names {
      if rng.below(2) == 0 { period.cable_limits_kw[cable] = rng.below(30) }
      for each_farm in built.scenario.farms {
        if rng.below(8) > 0 { continue }
        fraction = SmallFraction.all[rng.below(SmallFraction.all.size)].value
        period.fractions.get_or_insert(each_farm.name, Map())[cable] = fraction
      }
    }

    for each_farm in built.scenario.farms {
      for each_turbine in each_farm.turbines {
        if rng.below(4) > 0 { continue }
        period.available_kw.get_or_insert(each_farm.name, Map())[each_turbine.name] = rng.below(16)
      }
    }

    built.periods.push(period)
  }

  built
}
