# Wind farms behind bottlenecks

When an export cable is out of service, several offshore wind farms have to share the cables that
remain. This library, with its small command, decides how much each farm may give. It cuts the newest
connections first, sets a target for every turbine, and names the cable behind every cut. It can plan
one instant, called a *scenario*, or a whole *outage* with an account of the lost energy.

## Planning a scenario

Build the command, and run it on the example:

    stet release -o out/curtail
    out/curtail examples/scenario.json

```text
Farm    Full kW  Allowance kW  Bottleneck
Gannet   16,000        16,000
Puffin   24,000        12,000  North export
Skua     20,000        10,000  North export
Tern     15,000        15,000

Farm    Turbine  Target kW  Status    Bottleneck
Gannet  G1           8,000  full
Gannet  G2           8,000  full
Gannet  G3               0  low wind
Puffin  P1           6,000  reduced   North export
Puffin  P2           6,000  reduced   North export
Skua    S1          10,000  full
Skua    S2               0  stopped   North export
Tern    T1          15,000  full

Cable         Limit kW  Load kW
North export    33,000   33,000
South export    40,000   20,000
```

A farm's *full output* is what it could give in the present wind, and its *allowance* is what the plan
lets it give. If the allowance is less, the farm is *cut*, and its *bottleneck* is the cable that has
no room for more. A cable's *load* is the power that the plan puts on it.

In the example, North export can carry 33,000 kW. Gannet was connected first, so it keeps its full
16,000 kW, which leaves 17,000. Puffin sends all of its power over that cable and Skua sends half, so
together they would add 34,000. They were connected on the same day, which makes them *peers*, and
peers are cut by the same percentage. So each gets half of its full output. Tern is the newest farm,
but it isn't cut, because it only uses South export, which has room.

A farm's allowance is then split among its turbines:

- A turbine runs between its minimum and its available output, or not at all. If it has nothing
  available, or less than its minimum, it's in *low wind*, as G3 is. That isn't a cut, names no cable,
  and doesn't count toward the farm's full output.
- Each of the others, in listed order, runs if the allowance can still be met with it, and is
  otherwise *stopped*. Skua's turbines each need 6,000 kW, so 10,000 is only enough for S1.
- Those that run give their minimums, and share the rest in proportion to the widths of their ranges.

With `--json` the command prints the plan as JSON, and with no file it reads standard input. It exits
with 1 if the input is refused, 2 for a wrong option or an unreadable file, and 3 if the plan couldn't
be written. If its reader closes the pipe, it ends quietly by SIGPIPE, which a shell shows as 141.
NOTES.md has the finer rules, such as how ties are settled.

## Writing a scenario

```json
{
  "cable_limits_kw": { "North": 3000 },
  "farms": [
    {
      "name": "Skua",
      "connected": "2021-09-15",
      "fractions": { "North": 0.5 },
      "turbines": [{ "name": "S1", "available_kw": 10000, "minimum_kw": 2000 }]
    }
  ]
}
```

Power is in whole kilowatts, from 0 to 1,000,000,000 (a terawatt), which keeps the arithmetic exact.

`fractions` says how much of the farm's power crosses each cable **during the outage**. Here half of
Skua's crosses North, so Skua may give 6,000 kW. A farm's fractions needn't add up to 1, since cables
may be in series.

**A tiny fraction on a full cable can stop a whole farm,** because seniority holds however small the
fraction is. If older farms fill North, a newer one with 0.000001 on it gets 0 kW. Writing 0 avoids
that, but leaves the farm out of North's load, so what it really puts on the cable isn't counted.

A fraction is 0, or from 0.000000001 to 1, with any number of places and with or without an exponent.
It's rounded up to nine places, from its digits as written, and the plan and its loads go by that. One
between 0 and 0.000000001 is refused, since it may be only noise.

**A scenario is refused whole** if:

- a field is missing, unknown or repeated, or a value is of the wrong kind or out of range;
- two cables, two farms or two of a farm's turbines have one name;
- a farm has a fraction on a cable that has no limit, or a full output of over a terawatt;
- a marked turbine (see below) has a minimum of 0, even if it has no wind;
- a cable, a farm or a turbine has a blank name. That's one that's empty, or has only white space and
  characters that Unicode calls default ignorable, such as a direction mark or a soft hyphen.

Other names are kept and compared exactly, so `"North"`, `" North"` and `"north"` all differ.

A refused limit or fraction is named, at any size of file, as in `the fraction of farm "Skua" on
cable "North" must be 0 to 1`. A farm with no usable name is given by its position, where `farms[0]`
is the first. An unknown field is named with its place, as in `"farms[0].turbines[0]": line 9: the
field "min_kw" at column 3 isn't allowed here`, and a near miss gets a "Did you mean".

## Keeping a turbine running

*Mark* a turbine with `"keep_running": true`, and its farm's other turbines stop in its place. The
field is `false` if it's left out. A marked turbine shares a cut as any running one does, so it may be
`reduced`. A mark changes no farm's allowance or bottleneck, so a marked turbine still stops in three
cases:

- It's in low wind.
- The allowance can't be met with it. Say M is marked and runs from 600 to 700 kW, and U from 400 to
  1,000. For 900 kW, U runs and M stops. If several marked turbines can't all run, their listed order
  decides in a scenario, and the queue below decides in an outage.
- In an outage, it was at 0 in the period before, and the running turbines can meet the allowance. Say
  S1 and S2 are running, the marked S3 has just got its wind back, and each runs from 400 to 1,000 kW.
  For 1,500 kW, S3 stays stopped. For 700 kW or 2,100, it starts.

## Planning a whole outage

An outage has a `scenario`, a `start` with Z or an offset, and `periods` that follow one another from
that start. These are the periods of examples/outage.json:

```json
[
  { "minutes": 90, "cable_limits_kw": { "North": 4000 } },
  { "minutes": 30, "available_kw": { "Gannet": { "G1": 2100 } } },
  { "minutes": 60, "cable_limits_kw": { "North": 9000 }, "fractions": { "Skua": { "South": 0.3 } } }
]
```

Only `minutes` is needed in a period. The other fields change just the values that they name, until
they're changed again, and a farm may gain a fraction on any of the scenario's cables. A period can't
change a mark.

    out/curtail --outage examples/outage.json

```text
Start                 Farm    Full kW  Allowance kW  Bottleneck
2027-03-01T06:00:00Z  Skua      4,000         1,000  North
2027-03-01T06:00:00Z  Gannet    3,000         3,000
2027-03-01T07:30:00Z  Skua      4,000         1,900  North
2027-03-01T07:30:00Z  Gannet    2,100         2,100
2027-03-01T08:00:00Z  Skua      4,000         3,000  South
2027-03-01T08:00:00Z  Gannet    2,100         2,100

Farm    Delivered kWh  Lost kWh
Skua            5,450     6,550
Gannet          7,650         0

Farm  Bottleneck  Lost kWh
Skua  North          5,550
Skua  South          1,000

Farm    Turbine  Stops  Stopped minutes
Skua    S1           0                0
Skua    S2           1              120
Gannet  G1           0                0

Cable  Lost kWh  Bottleneck minutes
North     5,550                 120
South     1,000                  60
```

Skua is the newer farm, so at first it gets what Gannet leaves on North, and S2 has to stop. When
Gannet's wind drops, S1 can give Skua's 1,900 kW alone, so S2 isn't restarted. In the last period North
has room, but 0.3 of Skua's power now crosses South, whose limit is 900 kW.

**Which turbines run.** Each period is planned as its scenario would be alone, except for this. A
turbine is idle if its minimum is above 0 and its target in the period before was 0, for whatever
reason. A farm's turbines are queued by their minutes so far as `stopped`, and then as listed. Among
unmarked turbines the most minutes come first, so they take turns to stop. Among marked ones the
fewest come first, so the same ones keep running.

1. In the queue's order, each marked turbine that isn't idle runs if the allowance can still be met
   with it.
2. So does each marked one that's idle, unless the turbines that were running, and still have wind,
   can together meet the allowance. Then it stays at 0.
3. So does each unmarked turbine that isn't idle.
4. Then, from the queue's back, each other idle turbine stays at 0 if the allowance can still be met
   without it.

"Still" means given the choices so far, with the undecided turbines free to do either.

**The account.** A farm delivers its allowance, and loses the rest of its full output to that
period's bottleneck. Its delivered energy and its loss to each cable are added up exactly, and
rounded once to the nearest kWh, halves up. A total loss is the sum of those rounded losses. A stop
is a `stopped` period that's the first period, or follows a target above 0.

With `--json`, the output has three lists, in which farms, turbines and cables keep their order:

- `periods`: `start` in UTC, `minutes`, and a `plan` like that of one scenario.
- `farms`: `name`, `delivered_kwh`, `lost_kwh`, `lost_kwh_by_cable` (an object, of just the cables
  that were ever its bottleneck), and `turbines`, each with `name`, `stops` and `stopped_minutes`.
- `cables`: `name`, `lost_kwh`, and `bottleneck_minutes`, its time as any farm's bottleneck.

**An outage is refused whole,** with exit 1 and no output, if:

- its scenario, as given or in any period, would be refused alone;
- a field is missing, unknown or repeated, or `start` isn't a time;
- a change gives a name twice, or names a cable, farm or turbine that the scenario lacks;
- it has no period, lasts over 366 days, or has `minutes` that aren't a whole number above 0;
- a period would start after the year 9999.

A fault in a period has its position, from 0, as in `periods[1]: farm "Skua" has no turbine "S9"`.

## The library

Add src/curtailment to your program with `stet add PATH/src/curtailment wind/curtailment`. Its entry
is `plan`, which does no input or output. The command calls `read_scenario` and then `plan`, so a
program that does the same gets the same plans, refusals and messages:

```stet
import io
import json
import wind/curtailment

fn main() -> u8 {
  source = io.read("scenario.json")
  plan = curtailment.plan(curtailment.read_scenario(source)) catch e {
    Console.print("refused: {e}")
    return 1
  }

  Console.print(json.encode(plan))
  0
}
```

That program's package.stet needs `may read scenario.json`.

`json.encode` writes a scenario too, but don't read one with `json.decode` or `json.decode_strict`,
which refuse a long fraction. Or build a scenario in code, with fractions of up to nine places:

```stet
import time
import wind/curtailment { Farm, Scenario, Turbine }

fn main() {
  skua = Farm {
    name: "Skua",
    connected: time.Date.of(2021, 9, 15) else panic("that's a date"),
    fractions: Map.of_pairs([("North", 0.5)]),
    turbines: [Turbine { name: "S1", available_kw: 10_000, minimum_kw: 2000 }],
  }

  scenario = Scenario { cable_limits_kw: Map.of_pairs([("North", 3000)]), farms: [skua] }
  for farm in curtailment.plan(scenario).farms {
    if farm.bottleneck is some(cable) {
      Console.print("{cable} holds {farm.name} to {farm.allowance_kw} kW")  // 6000 kW
    }
  }
}
```

To mark a turbine, add `keep_running: true` to its fields.

For an outage, call `plan_outage(read_outage(source))`, as the command does, or build one:

```stet
import io
import time
import wind/curtailment { Outage, Period }

fn main() {
  outage = Outage {
    scenario: curtailment.read_scenario(io.read("scenario.json")),
    start: time.Timestamp.parse("2027-03-01T06:00:00Z"),
    periods: [
      Period { minutes: 90 },
      Period { minutes: 30, cable_limits_kw: Map.of_pairs([("North export", 20_000)]) },
    ],
  }

  for farm in curtailment.plan_outage(outage).farms {
    Console.print("{farm.name} loses {farm.lost_kwh} kWh")
  }
}
```

A cable's `lost_kwh` is an i128, since there's no limit on the number of farms. In JSON it's a plain
number.

## What's proved

`stet prove` checks what follows for every input. The proofs start from a `Scenario` or an `Outage`,
and end at its plan. They set no limit on time or memory, so a large enough input can still run out of
either (see Speed).

`plan` and `plan_outage` always end, and never panic. Of the scenarios and outages that can be read
or built, they refuse exactly those that are listed above.

**In every plan,** whether it's for a scenario alone or for a period of an outage:

- No cable carries more than its limit, and its reported load is its true load, rounded up.
- Each turbine is stopped, or between its minimum and its available output.
- A farm's turbine targets add up to its allowance.
- Every farm and turbine that's cut names a bottleneck, and no other does. The farm loads that cable.
- A farm is never cut for a newer one, or by more than is needed: any turbine targets that gave it
  more would overload its bottleneck, even with every newer farm stopped.
- Peers share a cut in proportion: those targets would still overload it if the farm's peers were also
  kept below the percentage of full output that it would reach. A peer that's listed earlier may equal
  that percentage, which is how ties are settled. Percentages can still end far apart: a farm whose
  minimum doesn't fit may be stopped while its peer isn't cut at all, and a newer farm runs on what's
  left.
- So if a cut farm's turbines could give one more kilowatt, its percentage is at most that kilowatt
  behind any peer that has as large a fraction on its bottleneck.
- The running turbines give their minimums, and share the rest of the allowance in proportion to their
  ranges. Each is less than a kilowatt from its exact share.
- Each turbine's status (`full`, `reduced`, `stopped` or `low_wind`) agrees with its target and wind.
- No name is blank, going by Stet's list of Unicode's default ignorable characters.

In the rules below, some turbines "could stop in its place" if the farm would then still give exactly
its allowance. The rules about stops cover only turbines whose minimum is above 0. Any other that has
wind is `stopped` whenever its share rounds to 0 kW.

**In a scenario alone:**

- A turbine with wind is stopped only if the allowance can't be met with it, given which of the
  turbines before it run. Marked turbines count as listed first.
- So a marked turbine isn't stopped if unmarked ones could stop in its place.

**In an outage:**

- A period's changes set just the values that they name, and carry over to the next period.
- Each period's allowances, bottlenecks and loads are those that `plan` gives for its scenario.
- If the turbines that were running, and still have wind, can together meet their farm's allowance,
  none is started, or stopped except for low wind. Before the first period, all count as running.
- A marked turbine isn't stopped if unmarked ones could stop in its place, unless it was already at 0,
  even for low wind, and the running turbines can meet the allowance.
- A marked turbine that was running isn't stopped if unmarked ones, or marked ones that were idle or
  have more stopped minutes, could stop in its place. The minutes are those that the earlier periods
  show as `stopped`, and ties go as listed.
- Whatever the queue's order, a turbine is stopped in steps 1 to 3 of "Which turbines run", or started
  in step 4, only if the allowance can't be met otherwise.
- A farm's delivered energy, and its loss to each cable that was ever its bottleneck, are the exact
  sums rounded once, halves up. Its total loss, and each cable's, is the sum of those rounded losses.
- The farms' losses and the cables' add up to the same.

A fraction's rounding has a proof of its own, which starts from a positive one's digits and exponent.
The fraction is accepted if, and only if, it's from 0.000000001 to 1, and it becomes the least
nine-place number that isn't below it.

Some of these rules are stated by calling the library's own functions, such as `plan`. `stet prove`
lists it as an assumption that those calls return.

## What's only tested

`stet test --scripts` runs the tests. They alone check the following.

- Which cable is named when several hold a farm back is compared with a slow model. It raises the
  farms a step at a time, and is run on farms from a few kilowatts to nearly a terawatt.
- Another slow model tries every choice of turbines in each period. It checks the queue's order among
  unmarked or idle turbines, and which turbines get the odd kilowatts when shares are rounded.
- The account's stops and stopped minutes are compared with a count minute by minute. Tests also cover
  each period's start and so the limit of the year 9999, each cable's bottleneck minutes, and the order
  of the account's cables and turbines.
- Outages are planned with and without their marks, to see that no allowance or bottleneck changes.
- Large inputs show that peers take little time and memory if none is cut. All that's proved of
  this is that splitting an uncut farm's allowance starts no subset-sum search (see Speed).
- Finding a fraction's sign, digits and exponent in the JSON is only tested. So the rule that no cable
  is overloaded is proved for the rounded fractions, and tested for the fractions as they were written.
- So are reading JSON, which problem a refusal names and in what words, printing the plan, and the
  exit codes. The command isn't proved to be free of panics, so its overflow and indexes are checked
  at run time.

## Speed

300 farms of 150 turbines take 0.05 s, and 10,000 farms of 100 take about 1 s and 500 MB. Two things
are slower, both only where a farm or one of its peers has to be cut.

- The time for a group of peers grows with the square of their number, to about 6 s for 5,000 farms
  that each have their own bottleneck.
- If a farm's turbines can only be on or off, finding its best total is a subset-sum problem, whose
  time and memory can grow with the farm's kilowatts. 200 turbines of 10 to 15 MW take up to 1 s and
  200 MB. Time adds up over such farms, and memory over those that are peers. A contrived farm of 28
  turbines, each twice the last, takes 8 GB, so limit the memory if you don't trust the scenario.

An outage takes about that time for each period, so peers are quick if none is cut, whichever of
their turbines are idle or marked. Every period's plan is kept in memory, at about 90 bytes for each
turbine, and about as much again if the period sets every turbine's wind. 527,040 periods of 3
turbines take 2 s and 500 MB. A week of half hours for 300 farms of 150 turbines takes 4 s and 1.3
GB, and its JSON is 2.3 GB.
