# Wind farms behind bottlenecks

A library, with a small command, that decides which offshore wind farms must reduce their output
when shared cables are limited. It cuts the newest connections first, shares a cut among farms that
were connected on the same day, and stops turbines that would fall below their minimum. It gives
each turbine a target, and names the cable behind every reduction. NOTES.md has the finer rules.

## The command

    stet release -o out/curtail
    out/curtail examples/outage.json

```text
Farm    Full kW  Allowance kW  Bottleneck
Gannet   16,000        16,000
Puffin   24,000        12,000  North export
Skua     20,000        10,000  North export
Tern     15,000        15,000

Farm    Turbine  Target kW  Status    Bottleneck
Gannet  G1           8,000  full
Gannet  G2           8,000  full
Gannet  G3               0  low wind
Puffin  P1           6,000  reduced   North export
Puffin  P2           6,000  reduced   North export
Skua    S1          10,000  full
Skua    S2               0  stopped   North export
Tern    T1          15,000  full

Cable         Limit kW  Load kW
North export    33,000   33,000
South export    40,000   20,000
```

With `--json` it prints the plan as JSON, and with no file it reads standard input. It exits with 1
if the scenario is refused, 2 for a wrong option or an unreadable file, and 3 if the plan couldn't
be written. If its reader closes the pipe, it ends quietly by SIGPIPE, which a shell shows as 141.

A scenario looks like this:

```json
{
  "cable_limits_kw": { "North": 3000 },
  "farms": [
    {
      "name": "Skua",
      "connected": "2021-09-15",
      "fractions": { "North": 0.5 },
      "turbines": [{ "name": "S1", "available_kw": 10000, "minimum_kw": 2000 }]
    }
  ]
}
```

`fractions` says how much of the farm's power crosses each cable **during the outage**. They needn't
add up to 1, since cables may be in series. Each is 0, or from 0.000000001 to 1, with any number of
places and with or without an exponent. It's rounded up to nine places, from its digits as written,
and the plan and its loads go by that. One between 0 and 0.000000001 is refused, since it may be
only noise, and to round it up could stop a whole farm.

Power is in whole kilowatts, up to 1,000,000,000 for a cable or a farm, which keeps the arithmetic
exact.

A cable, a farm or a turbine can't have a blank name: one that's empty or only white space. Other
names are kept and compared exactly, so `" North"` isn't `"North"`.

A refused limit or fraction is named, as in `the fraction of farm "Skua" on cable "North" must be 0
to 1`. A farm with no usable name is given by its position, where `farms[0]` is the first.

## The library

Add src/curtailment to your program with `stet add PATH/src/curtailment wind/curtailment`. Its entry
is `plan`, which does no input or output. The command calls `read_scenario` and then `plan`, so a
program that does the same gets the same plans, refusals and messages:

```stet
import io
import json
import wind/curtailment

fn main() -> u8 {
  source = io.read("outage.json")
  plan = curtailment.plan(curtailment.read_scenario(source)) catch e {
    Console.print("refused: {e}")
    return 1
  }

  Console.print(json.encode(plan))
  0
}
```

That program's package.stet needs `may read outage.json`.

`json.encode` writes a scenario too, but don't read one with `json.decode` or `json.decode_strict`,
which refuse a long fraction. Or build a scenario in code, with fractions of up to nine places:

```stet
import time
import wind/curtailment { Farm, Scenario, Turbine }

fn main() {
  skua = Farm {
    name: "Skua",
    connected: time.Date.of(2021, 9, 15) else panic("that's a date"),
    fractions: Map.of_pairs([("North", 0.5)]),
    turbines: [Turbine { name: "S1", available_kw: 10_000, minimum_kw: 2000 }],
  }

  scenario = Scenario { cable_limits_kw: Map.of_pairs([("North", 3000)]), farms: [skua] }
  for farm in curtailment.plan(scenario).farms {
    if farm.bottleneck is some(cable) {
      Console.print("{cable} holds {farm.name} to {farm.allowance_kw} kW")  // 6000 kW
    }
  }
}
```

## What's proved

`plan` ends, and doesn't panic, on every scenario. It refuses one only for a blank or repeated name,
a cable with no limit or a farm over a terawatt, and it always refuses those. For every plan that it
returns:

- No farm, turbine, cable or bottleneck has a blank name.
- No cable carries more than its limit, and its reported load is its true load, rounded up.
- Each turbine is stopped, or between its minimum and its available output.
- A farm's turbine targets add up to its allowance.
- Every farm and turbine that's cut names a bottleneck, and no other does. The farm loads that cable.
- A farm is never cut for a newer one, or by more than is needed: any turbine targets that gave it
  more would overload its bottleneck, even with every newer farm stopped.
- Farms that were connected on the same day share a cut in proportion: those targets would still
  overload it if the farm's peers were also kept below the percentage of full output that it would
  reach. A peer that's listed earlier may equal that percentage, which is how ties are settled.
  Percentages can still end far apart: a farm whose minimum doesn't fit may be stopped while its
  peer isn't cut at all, and a newer farm runs on what's left.
- So if a cut farm's turbines could give one more kilowatt, its percentage is at most that kilowatt
  behind any peer that has as large a fraction on its bottleneck.
- A turbine whose minimum is above 0 is stopped only for low wind, or if its farm's allowance can't
  be met with it, given which of the turbines before it run.
- The other turbines give their minimums, and share the rest of the allowance in proportion to their
  ranges. Each is less than a kilowatt from its exact share.
- Each turbine's status (`full`, `reduced`, `stopped` or `low_wind`) agrees with its target and wind.

Those proofs start from a `Scenario` and stop at a `Plan`. They set no limit on time or memory, so a
large enough scenario can still run out of either (see Speed).

The rounding has a proof of its own, which starts from a positive fraction's digits and exponent.
The fraction is accepted if, and only if, it's from 0.000000001 to 1, and it becomes the least
nine-place number that isn't below it.

## What's only tested

- Which cable is named when several hold a farm back. This is compared with a slow model that raises
  the farms a step at a time, on farms from a few kilowatts to nearly a terawatt.
- Which of a farm's turbines get the odd kilowatts when their shares are rounded.
- Finding a fraction's sign, digits and exponent in the JSON. So the rule that no cable is
  overloaded is proved for the rounded fractions, and tested for the fractions as they were written.
- Which problem a refusal names, and its wording.
- Reading JSON, printing the plan, and the command's exit codes. The command isn't proved to be free
  of panics, so its overflow and indexes are checked at run time.

## Speed

300 farms of 150 turbines take 0.05 s, and 10,000 farms of 100 take about 1 s and 500 MB. Two things
are slower, both only in a rank (the farms of one connection day) that has to be cut.

- A rank's time grows with the square of its size, to about 6 s for 5,000 farms that each have their
  own bottleneck.
- If a farm's turbines can only be on or off, finding its best total is a subset-sum problem, whose
  time and memory can grow with the farm's kilowatts. 200 turbines of 10 to 15 MW take up to 1 s and
  200 MB. Time adds up over such farms, and memory over those of one rank. A contrived farm of 28
  turbines, each twice the last, takes 8 GB, so limit the memory if you don't trust the scenario.
