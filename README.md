# Wind farms behind bottlenecks

A library, with a small command, that decides which offshore wind farms must reduce their output
when shared cables are limited. It cuts the newest connections first, shares a cut among farms that
were connected on the same day, and stops turbines that would fall below their minimum. It gives
each turbine a target, and names the cable behind every reduction. It can plan one instant, or a
whole outage with an account of the lost energy. NOTES.md has the finer rules.

## The command

    stet release -o out/curtail
    out/curtail examples/scenario.json

```text
Farm    Full kW  Allowance kW  Bottleneck
Gannet   16,000        16,000
Puffin   24,000        12,000  North export
Skua     20,000        10,000  North export
Tern     15,000        15,000

Farm    Turbine  Target kW  Status    Bottleneck
Gannet  G1           8,000  full
Gannet  G2           8,000  full
Gannet  G3               0  low wind
Puffin  P1           6,000  reduced   North export
Puffin  P2           6,000  reduced   North export
Skua    S1          10,000  full
Skua    S2               0  stopped   North export
Tern    T1          15,000  full

Cable         Limit kW  Load kW
North export    33,000   33,000
South export    40,000   20,000
```

With `--json` it prints the plan as JSON, and with no file it reads standard input. It exits with 1
if the scenario is refused, 2 for a wrong option or an unreadable file, and 3 if the plan couldn't
be written. If its reader closes the pipe, it ends quietly by SIGPIPE, which a shell shows as 141.

A scenario looks like this:

```json
{
  "cable_limits_kw": { "North": 3000 },
  "farms": [
    {
      "name": "Skua",
      "connected": "2021-09-15",
      "fractions": { "North": 0.5 },
      "turbines": [{ "name": "S1", "available_kw": 10000, "minimum_kw": 2000 }]
    }
  ]
}
```

`fractions` says how much of the farm's power crosses each cable **during the outage**. They needn't
add up to 1, since cables may be in series. Each is 0, or from 0.000000001 to 1, with any number of
places and with or without an exponent. It's rounded up to nine places, from its digits as written,
and the plan and its loads go by that. One between 0 and 0.000000001 is refused, since it may be
only noise, and to round it up could stop a whole farm.

**A tiny fraction on a full cable can stop a whole farm,** because seniority holds however small the
fraction is. If older farms fill North, a newer one with 0.000001 on it gets 0 kW. Writing 0 avoids
that, but leaves the farm out of North's load, so what it really puts on the cable isn't counted.

Power is in whole kilowatts, up to 1,000,000,000 for a cable or a farm, which keeps the arithmetic
exact.

A cable, a farm or a turbine can't have a blank name: one that's empty, or in which each character
is white space or one that Unicode calls default ignorable, such as a direction mark or a soft
hyphen. Other names are kept and compared exactly, so `" North"` isn't `"North"`.

A refused limit or fraction is named, at any size of file, as in `the fraction of farm "Skua" on
cable "North" must be 0 to 1`. A farm with no usable name is given by its position, where `farms[0]`
is the first. An unknown field is named with its place, as in `"farms[0].turbines[0]": line 9: the
field "min_kw" at column 3 isn't allowed here`, and a near miss gets a "Did you mean".

## Keeping a turbine running

Mark a turbine with `"keep_running": true`, and its farm's other turbines stop in its place. It
shares as any running turbine does, so it may be `reduced`. A mark changes no farm's allowance, so a
marked turbine still stops:

- for low wind;
- if the allowance can't be met with it, given which of the marked turbines before it run;
- in an outage, while it's idle and the running turbines can meet the allowance (see below).

A scenario is refused if `keep_running` isn't `true` or `false`, or if a marked turbine's minimum is
0. In code, write `Turbine { …, keep_running: true }`. Left out, it's `false`.

## A whole outage

With `--outage`, the command reads a scenario, a start and some periods:

```text
{"scenario": {…}, "start": "2027-03-01T06:00:00Z", "periods": [
  {"minutes": 30, "cable_limits_kw": {"North": 1000},
   "fractions": {"Skua": {"North": 0.5}},
   "available_kw": {"Skua": {"S1": 800}}}]}
```

Periods follow one another from `start`, which has Z or an offset. Only `minutes` is needed in a
period. The other fields change just the values that they name, until they're changed again, and a
farm may gain a fraction on any of the scenario's cables. A period can't change a mark.

    out/curtail --outage examples/outage.json

```text
Start                 Farm    Full kW  Allowance kW  Bottleneck
2027-03-01T06:00:00Z  Skua      4,000         1,000  North
2027-03-01T06:00:00Z  Gannet    3,000         3,000
2027-03-01T07:30:00Z  Skua      4,000         1,900  North
2027-03-01T07:30:00Z  Gannet    2,100         2,100
2027-03-01T08:00:00Z  Skua      4,000         3,000  South
2027-03-01T08:00:00Z  Gannet    2,100         2,100

Farm    Delivered kWh  Lost kWh
Skua            5,450     6,550
Gannet          7,650         0

Farm  Bottleneck  Lost kWh
Skua  North          5,550
Skua  South          1,000

Farm    Turbine  Stops  Stopped minutes
Skua    S1           0                0
Skua    S2           1              120
Gannet  G1           0                0

Cable  Lost kWh  Bottleneck minutes
North     5,550                 120
South     1,000                  60
```

**Which turbines run.** Each period is planned as its scenario would be alone, except for this. A
turbine is idle if its minimum is above 0 and its target in the period before was 0, for whatever
reason. A farm's turbines are queued by their minutes so far as `stopped`, and then as listed. Among
unmarked turbines the most minutes come first, so they take turns to stop. Among marked ones the
fewest come first, so the same ones keep running.

1. In the queue's order, each marked turbine that isn't idle runs if the allowance can still be met
   with it.
2. So does each marked one that's idle, unless the turbines that were running, and still have wind,
   can together meet the allowance. Then it stays at 0.
3. So does each unmarked turbine that isn't idle.
4. Then, from the queue's back, each other idle turbine stays at 0 if the allowance can still be met
   without it.

"Still" means given the choices so far, with the undecided turbines free to do either.

**The account.** A farm delivers its allowance, and loses the rest of its full output to that
period's bottleneck. Its delivered energy and its loss to each cable are added up exactly, and
rounded once to the nearest kWh, halves up. A total loss is the sum of those rounded losses. A stop
is a `stopped` period that's the first period, or follows a target above 0.

With `--json`, the output has three lists, in which farms, turbines and cables keep their order:

- `periods`: `start` in UTC, `minutes`, and a `plan` like that of one scenario.
- `farms`: `name`, `delivered_kwh`, `lost_kwh`, `lost_kwh_by_cable` (an object, of just the cables
  that were ever its bottleneck), and `turbines`, each with `name`, `stops` and `stopped_minutes`.
- `cables`: `name`, `lost_kwh`, and `bottleneck_minutes`, its time as any farm's bottleneck.

**An outage is refused whole,** with exit 1 and no output, if:

- its scenario, as given or in any period, would be refused alone;
- a field is missing, unknown or repeated, or `start` isn't a time;
- a change gives a name twice, or names a cable, farm or turbine that the scenario lacks;
- it has no period, lasts over 366 days, or has `minutes` that aren't a whole number above 0;
- a period would start after the year 9999.

A fault in a period has its position, from 0, as in `periods[1]: farm "Skua" has no turbine "S9"`.

## The library

Add src/curtailment to your program with `stet add PATH/src/curtailment wind/curtailment`. Its entry
is `plan`, which does no input or output. The command calls `read_scenario` and then `plan`, so a
program that does the same gets the same plans, refusals and messages:

```stet
import io
import json
import wind/curtailment

fn main() -> u8 {
  source = io.read("scenario.json")
  plan = curtailment.plan(curtailment.read_scenario(source)) catch e {
    Console.print("refused: {e}")
    return 1
  }

  Console.print(json.encode(plan))
  0
}
```

That program's package.stet needs `may read scenario.json`.

`json.encode` writes a scenario too, but don't read one with `json.decode` or `json.decode_strict`,
which refuse a long fraction. Or build a scenario in code, with fractions of up to nine places:

```stet
import time
import wind/curtailment { Farm, Scenario, Turbine }

fn main() {
  skua = Farm {
    name: "Skua",
    connected: time.Date.of(2021, 9, 15) else panic("that's a date"),
    fractions: Map.of_pairs([("North", 0.5)]),
    turbines: [Turbine { name: "S1", available_kw: 10_000, minimum_kw: 2000 }],
  }

  scenario = Scenario { cable_limits_kw: Map.of_pairs([("North", 3000)]), farms: [skua] }
  for farm in curtailment.plan(scenario).farms {
    if farm.bottleneck is some(cable) {
      Console.print("{cable} holds {farm.name} to {farm.allowance_kw} kW")  // 6000 kW
    }
  }
}
```

For an outage, call `plan_outage(read_outage(source))`, as the command does, or build one:

```stet
import io
import time
import wind/curtailment { Outage, Period }

fn main() {
  outage = Outage {
    scenario: curtailment.read_scenario(io.read("scenario.json")),
    start: time.Timestamp.parse("2027-03-01T06:00:00Z"),
    periods: [
      Period { minutes: 90 },
      Period { minutes: 30, cable_limits_kw: Map.of_pairs([("North export", 20_000)]) },
    ],
  }

  for farm in curtailment.plan_outage(outage).farms {
    Console.print("{farm.name} loses {farm.lost_kwh} kWh")
  }
}
```

A cable's `lost_kwh` is an i128, since there's no limit on the number of farms. In JSON it's a plain
number.

## What's proved

`plan` ends, and doesn't panic, on every scenario. It refuses one only for a blank or repeated name,
a cable with no limit, a farm over a terawatt or a marked turbine whose minimum is 0, and it always
refuses those. For every plan that it returns:

- No farm, turbine, cable or bottleneck has a blank name, going by Stet's list of Unicode's default
  ignorable characters.
- No cable carries more than its limit, and its reported load is its true load, rounded up.
- Each turbine is stopped, or between its minimum and its available output.
- A farm's turbine targets add up to its allowance.
- Every farm and turbine that's cut names a bottleneck, and no other does. The farm loads that cable.
- A farm is never cut for a newer one, or by more than is needed: any turbine targets that gave it
  more would overload its bottleneck, even with every newer farm stopped.
- Farms that were connected on the same day share a cut in proportion: those targets would still
  overload it if the farm's peers were also kept below the percentage of full output that it would
  reach. A peer that's listed earlier may equal that percentage, which is how ties are settled.
  Percentages can still end far apart: a farm whose minimum doesn't fit may be stopped while its
  peer isn't cut at all, and a newer farm runs on what's left.
- So if a cut farm's turbines could give one more kilowatt, its percentage is at most that kilowatt
  behind any peer that has as large a fraction on its bottleneck.
- A turbine whose minimum is above 0 is stopped only for low wind, or if its farm's allowance can't
  be met with it, given which of the turbines before it run. Marked turbines count as listed first.
- A marked turbine isn't stopped if unmarked ones could stop in its place and the farm would still
  give exactly its allowance. It is stopped if keeping it running would cost even one kilowatt.
- The running turbines give their minimums, and share the rest of the allowance in proportion to their
  ranges. Each is less than a kilowatt from its exact share.
- Each turbine's status (`full`, `reduced`, `stopped` or `low_wind`) agrees with its target and wind.

Those proofs start from a `Scenario` and stop at a `Plan`. They set no limit on time or memory, so a
large enough scenario can still run out of either (see Speed).

`plan_outage` also ends without a panic. Of the outages that can be read or built, it refuses
exactly those that are listed above. For every plan that it returns:

- A period's changes set just the values that they name, and carry over to the next period.
- Each period keeps all of the rules above, except the two about which turbines are stopped. Its
  allowances, bottlenecks and loads are those that `plan` gives for its scenario.
- If the turbines that were running, and still have wind, can together meet their farm's allowance,
  no turbine with a minimum is started, or stopped except for low wind.
- The rule above for marked turbines holds too, with one exception. Once a marked turbine is at 0,
  even for low wind, it stays there for as long as the running turbines can meet the allowance.
- A marked turbine that was running isn't stopped if unmarked ones, or marked ones that were idle or
  have more stopped minutes, could stop in its place and the farm would still give exactly its
  allowance. The minutes are those that the earlier periods show as `stopped`, and ties go as listed.
- A farm's delivered energy, and its loss to each cable that was ever its bottleneck, are the exact
  sums rounded once, halves up. Its total loss, and each cable's, is the sum of those rounded losses.
- The farms' losses and the cables' add up to the same.

The four steps under "Which turbines run" are proved for whatever queue they're given: a turbine with
a minimum is stopped in steps 1 to 3, or started in step 4, only if the allowance can't be met
otherwise. The queue's order is proved only for marked turbines that were running. A turbine with no
minimum is outside every rule about needless stops, and is `stopped` whenever its share rounds to 0 kW.

Some of these rules are stated by calling the library's own functions, such as `plan`. `stet prove`
lists it as an assumption that those calls return.

A fraction's rounding has a proof of its own, which starts from a positive one's digits and exponent.
The fraction is accepted if, and only if, it's from 0.000000001 to 1, and it becomes the least
nine-place number that isn't below it.

## What's only tested

- Which cable is named when several hold a farm back. This is compared with a slow model that raises
  the farms a step at a time, on farms from a few kilowatts to nearly a terawatt.
- Which of a farm's turbines get the odd kilowatts when their shares are rounded.
- The queue's order among unmarked or idle turbines, and the account's stops and stopped minutes. A
  slow model tries every choice of turbines in each period, and the account is compared with a count
  minute by minute.
- That marks change no allowance or bottleneck.
- That a rank that isn't cut takes little time and memory. All that's proved of it is that splitting
  an uncut farm's allowance among its turbines starts no subset-sum search (see Speed).
- Each period's start and so the limit of the year 9999, each cable's bottleneck minutes, and the
  order of the account's cables and turbines.
- Finding a fraction's sign, digits and exponent in the JSON. So the rule that no cable is
  overloaded is proved for the rounded fractions, and tested for the fractions as they were written.
- Which problem a refusal names, and its wording.
- Reading JSON, printing the plan, and the command's exit codes. The command isn't proved to be free
  of panics, so its overflow and indexes are checked at run time.

## Speed

300 farms of 150 turbines take 0.05 s, and 10,000 farms of 100 take about 1 s and 500 MB. Two things
are slower, both only in a rank (the farms of one connection day) that has to be cut.

- A rank's time grows with the square of its size, to about 6 s for 5,000 farms that each have their
  own bottleneck.
- If a farm's turbines can only be on or off, finding its best total is a subset-sum problem, whose
  time and memory can grow with the farm's kilowatts. 200 turbines of 10 to 15 MW take up to 1 s and
  200 MB. Time adds up over such farms, and memory over those of one rank. A contrived farm of 28
  turbines, each twice the last, takes 8 GB, so limit the memory if you don't trust the scenario.

An outage takes about that time for each period, so a rank that isn't cut is quick, whichever of its
turbines are idle or marked. Every period's plan is kept in memory, at about 90 bytes for each
turbine, and about as much again if the period sets every turbine's wind. 527,040 periods of 3
turbines take 2 s and 500 MB. A week of half hours for 300 farms of 150 turbines takes 4 s and
1.3 GB, and its JSON is 2.3 GB.
