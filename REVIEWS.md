# Reviews

## 2027-01-08, at 0a2f99f

One bug, which is about time and memory. No wrong plan, account or refusal was found.

### What was tried
- 10,000 random small scenarios, each alone and in an outage of up to 8 periods, against a separate
  model written from README.md and NOTES.md. They had marks, tied dates, several cables and changing
  wind. Every allowance, bottleneck, target, load, start and farm's account agreed.
- About 150 odd inputs: fractions with huge exponents or a million digits, dates and starts at their
  limits, repeated and escaped fields, control characters in names, and files cut short, doubled or
  not in UTF-8. Also a full disk, a folder for a file, and the program piped into itself.
- A separate program that adds the library, builds a marked scenario and an outage, plans them, and
  reads its own JSON back.
- Large inputs: 10,000 farms of 100, a rank of 3,000, a farm of 60,000, and 527,040 periods.

### Bug: an outage in which no farm is cut can take minutes, or gigabytes
The input is a week of half hours for 50 farms of 150 turbines that are only on or off. In each
period about one turbine in twenty has no wind. The cable has room for everything. Save what this
prints as week.json, and run `tmp/main --outage week.json`:

```python
import json, random
rng = random.Random(1)
sizes = {f"T{n}": rng.randint(10_000, 15_000) for n in range(150)}
turbines = [{"name": t, "available_kw": kw, "minimum_kw": kw} for t, kw in sizes.items()]
farms = [{"name": f"F{n}", "connected": "2021-09-15", "fractions": {"North": 1},
          "turbines": turbines} for n in range(50)]
def wind(): return {t: kw if rng.random() > 0.05 else 0 for t, kw in sizes.items()}
periods = [{"minutes": 30, "available_kw": {f["name"]: wind() for f in farms}} for _ in range(336)]
print(json.dumps({"scenario": {"cable_limits_kw": {"North": 10**9}, "farms": farms},
                  "start": "2027-03-01T06:00:00Z", "periods": periods}))
```

**The right answer** is that every turbine with wind is `full`, in a few seconds. README.md (Speed)
says that on-or-off turbines are slow "only in a rank that has to be cut", and that an outage takes
about a scenario's time for each period. These 336 scenarios take 1.1 s in all when the command plans
them one by one.

**The program** took 122 s, and reported that North was never a bottleneck. With steady wind, an
outage of that size takes 0.2 s. With 80 turbines to a farm and changing wind, it took 67 s.

A small file shows the memory. Take one farm behind 1,000,000,000 kW, with 28 on-or-off turbines of
2, 4, 8 … 2^28 kW. Give them all 0 kW in the first period, and their wind back in the second. Nothing
is cut, and it takes 3.6 GB and 2.5 s. That scenario alone takes under 0.01 s and 13 MB.

### For the owner to decide
NOTES.md gives each of these, so they aren't counted as bugs. Each was run, and could hurt a user.

1. **A short lull can keep a marked turbine stopped for the rest of a cut.** S1, S2 and the marked S3
   run from 400 to 1,000 kW, behind 1,500. S3 has 300 kW for 10 minutes, and then 1,000 for a week.
   It's `stopped` for all 10,080 minutes, at 750/750/0, although 500/500/500 would stop nothing. The
   ticket says that a marked turbine isn't stopped for a bottleneck, and rule 9 says not to start it.
2. **A marked turbine is stopped to gain as little as 1 kW.** The marked M runs from 600 to 700 kW,
   and U from 400 to 1,000. Behind 700 kW, M runs and U stops. Behind 701 to 999, M stops and U runs.
   So more room on the cable can spoil a warranty test. The ticket says that the others stop in its
   place, and rule 5 says not to cut the farm further.
3. **A farm can be stopped while a newer one runs, even if its turbine is marked.** X and Y are peers,
   Z is newer, each can give 1,000 kW, and X's one turbine is marked, with a minimum of 900. Behind
   1,798 kW, X gets 0, Y 1,000 and Z 798. This follows from a rule that was settled before marks.

## 2027-01-08, at 19af1e7

Two small bugs, both in how things are named. No wrong target, allowance or account was found. The
code hasn't changed since the review above, so its bug and its three questions are still open.

### What was tried
- The program from `stet release`, and README.md's examples, with the three that use the library.
- 1,000 random outages with up to 19 turbines to a farm, megawatt to gigawatt sizes, long fractions
  and awkward names. Splitting each period in two changed no plan or account, taking the marks off
  changed no allowance or bottleneck, and the tables agreed with the JSON cell by cell.
- 4,000 of those with one bad or repeated limit, fraction or wind, among names such as `*`,
  `x].fractions.y` and 300 letters. Every refusal named the right period, farm, cable and turbine.
- Invisible names, unknown fields that look like paths, a leap second, odd offsets, a byte-order mark,
  UTF-16, a link, a pipe for a file, closed standard streams and a slow, non-blocking reader.
- Other large shapes: a rank of 1,000 farms that all cross 1,000 cables, 200,000 ranks, 200,000
  cables, and a week with every turbine near its minimum. Each took under 3 s. A year of ten-minute
  wind for 16 farms of 100 (1.1 GB of JSON) took 48 s and 15 GB, twice README.md's 90 bytes a turbine.

### Bug 1: in the tables, a cut can still name no cable
The cable's name is only a direction mark, as can be left in an emptied cell of pasted text:

```json
{"cable_limits_kw": {"\u200e": 500}, "farms": [{"name": "Skua", "connected": "2021-09-15",
  "fractions": {"\u200e": 1}, "turbines": [{"name": "S1", "available_kw": 1000, "minimum_kw": 400}]}]}
```

**The right answer** is a refusal, as for U+200B, or a table that shows something for the name. Rule 2
says that every cut names its cable, and the owner had blank names refused because "a cut farm's
Bottleneck is empty, just like an uncut farm's" (the ticket in d9d0a45).

**The program** exits with 0, and prints no character at all for the name:

```text
Farm  Full kW  Allowance kW  Bottleneck
Skua    1,000           500
```

The same happens with U+200F or U+061C, with a farm's or a turbine's name, and in an outage's tables.
`--json` keeps the name. A soft hyphen or U+3164 is accepted as a name too, and is printed.

### Bug 2: in an outage of 1 GiB or more, a refusal hides the farm and the turbine
The year of wind above is accepted and planned. Add a last period to it, with -1 kW for one turbine.
This shows the same with a padded file:

```python
import json
farm = {"name": "Skua", "connected": "2021-09-15", "fractions": {"North": 1},
        "turbines": [{"name": "S1", "available_kw": 1000, "minimum_kw": 400}]}
print(json.dumps({"scenario": {"cable_limits_kw": {"North": 500}, "farms": [farm]},
                  "start": "2027-03-01T06:00:00Z",
                  "periods": [{"minutes": 10, "available_kw": {"Skua": {"S1": -1}}}]}).ljust(2**30), end="")
```

**The right answer** is what it prints for a file that's one byte shorter: `periods[0]: the available
output of turbine "S1" of farm "Skua" must be 0 to 1000000000`. The ticket in 08861f5 asks for those
names, and README.md gives no limit on a file's size.

**The program** refuses it with `"periods[0].available_kw.*.*": must be 0 to 1000000000`.

### For the owner to decide
These follow from rules in README.md and NOTES.md, so they aren't counted as bugs. Each was run.

1. **Two marked turbines take turns to stop, so both warranty tests are spoiled.** S1 and S2 are both
   marked, and run from 400 to 1,000 kW. With limits of 500, 2,000 and 500, the targets are 500/0,
   1,000/1,000 and 0/500. S1 could have run throughout, at no cost.
2. **A 2 kW change in one farm's wind can stop a peer, marked or not.** X and Y are peers behind 1,500
   kW, each with one turbine whose minimum is 900. X's is marked, and has 1,000 kW. While Y's wind goes
   999, 1,001, 999, 1,001, the farms swap in every period, and each stops twice. Rule 9 spares turbines
   only within a farm. If the two are alike, the one that's listed second bears the whole outage's loss.
3. **A farm that barely touches a cable is stopped whole for it.** An older farm with 1 on North fills
   its 1,000 kW. A newer one of 500,000 kW, with 0.000001 on North, gets 0. One kilowatt from the older
   farm would let it run in full. A load-flow study can give such fractions, and only those below
   0.000000001 are refused as noise.
