# Reviews

## 2027-01-08, at 0a2f99f

One bug, which is about time and memory. No wrong plan, account or refusal was found.

### What was tried
- 10,000 random small scenarios, each alone and in an outage of up to 8 periods, against a separate
  model written from README.md and NOTES.md. They had marks, tied dates, several cables and changing
  wind. Every allowance, bottleneck, target, load, start and farm's account agreed.
- About 150 odd inputs: fractions with huge exponents or a million digits, dates and starts at their
  limits, repeated and escaped fields, control characters in names, and files cut short, doubled or
  not in UTF-8. Also a full disk, a folder for a file, and the program piped into itself.
- A separate program that adds the library, builds a marked scenario and an outage, plans them, and
  reads its own JSON back.
- Large inputs: 10,000 farms of 100, a rank of 3,000, a farm of 60,000, and 527,040 periods.

### Bug: an outage in which no farm is cut can take minutes, or gigabytes
The input is a week of half hours for 50 farms of 150 turbines that are only on or off. In each
period about one turbine in twenty has no wind. The cable has room for everything. Save what this
prints as week.json, and run `tmp/main --outage week.json`:

```python
import json, random
rng = random.Random(1)
sizes = {f"T{n}": rng.randint(10_000, 15_000) for n in range(150)}
turbines = [{"name": t, "available_kw": kw, "minimum_kw": kw} for t, kw in sizes.items()]
farms = [{"name": f"F{n}", "connected": "2021-09-15", "fractions": {"North": 1},
          "turbines": turbines} for n in range(50)]
def wind(): return {t: kw if rng.random() > 0.05 else 0 for t, kw in sizes.items()}
periods = [{"minutes": 30, "available_kw": {f["name"]: wind() for f in farms}} for _ in range(336)]
print(json.dumps({"scenario": {"cable_limits_kw": {"North": 10**9}, "farms": farms},
                  "start": "2027-03-01T06:00:00Z", "periods": periods}))
```

**The right answer** is that every turbine with wind is `full`, in a few seconds. README.md (Speed)
says that on-or-off turbines are slow "only in a rank that has to be cut", and that an outage takes
about a scenario's time for each period. These 336 scenarios take 1.1 s in all when the command plans
them one by one.

**The program** took 122 s, and reported that North was never a bottleneck. With steady wind, an
outage of that size takes 0.2 s. With 80 turbines to a farm and changing wind, it took 67 s.

A small file shows the memory. Take one farm behind 1,000,000,000 kW, with 28 on-or-off turbines of
2, 4, 8 … 2^28 kW. Give them all 0 kW in the first period, and their wind back in the second. Nothing
is cut, and it takes 3.6 GB and 2.5 s. That scenario alone takes under 0.01 s and 13 MB.

### For the owner to decide
NOTES.md gives each of these, so they aren't counted as bugs. Each was run, and could hurt a user.

1. **A short lull can keep a marked turbine stopped for the rest of a cut.** S1, S2 and the marked S3
   run from 400 to 1,000 kW, behind 1,500. S3 has 300 kW for 10 minutes, and then 1,000 for a week.
   It's `stopped` for all 10,080 minutes, at 750/750/0, although 500/500/500 would stop nothing. The
   ticket says that a marked turbine isn't stopped for a bottleneck, and rule 9 says not to start it.
2. **A marked turbine is stopped to gain as little as 1 kW.** The marked M runs from 600 to 700 kW,
   and U from 400 to 1,000. Behind 700 kW, M runs and U stops. Behind 701 to 999, M stops and U runs.
   So more room on the cable can spoil a warranty test. The ticket says that the others stop in its
   place, and rule 5 says not to cut the farm further.
3. **A farm can be stopped while a newer one runs, even if its turbine is marked.** X and Y are peers,
   Z is newer, each can give 1,000 kW, and X's one turbine is marked, with a minimum of 900. Behind
   1,798 kW, X gets 0, Y 1,000 and Z 798. This follows from a rule that was settled before marks.
