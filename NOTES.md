# Notes

## Open questions about the spec
None.

## Rules that must always hold
1. No cable carries more than its limit, by the fractions as I wrote them or by the rounded ones.
2. My farm is never cut for a cable that it doesn't load, and every cut names its cable.
3. Each of my turbines is either stopped, or between its minimum and its available output.
4. My turbines' targets add up to my farm's allowance, in whole kilowatts.
5. My farm is never cut to make room for a newer one, nor by more than its bottleneck needs.
6. Farms that were connected on the same day share a cut, in proportion to what they could give, as
   far as their turbines' minimums and their other cables allow.
7. No plan has a blank name in it.
8. Every period of an outage keeps rules 1 to 7, with the allowances, bottlenecks and loads of its
   scenario planned alone.
9. If the turbines that were running, and still have wind, can meet my farm's allowance, no turbine
   with a minimum is started, or stopped except for low wind.
10. The farms' losses and the cables' add up to the same.
11. My marked turbine isn't stopped where an unmarked one could stop in its place. That's within
    rules 5 and 9: the farm's allowance still has to be met, and an idle turbine may have to wait.
12. With no turbine marked, every plan and account is what it was before there were marks.
13. My marked turbine that's running isn't stopped where a marked one with more stopped minutes could
    stop in its place.

## Other rules
- Settled by the owner: in rule 9, the running turbines have to meet the allowance all together. Once
  one has to stop, the queue decides, and it may start an idle turbine although some of the running
  ones would have done. Say A (600 kW), B and C (500 each) are running, D (400) is idle, and each is
  only on or off. For 1,000 kW, with A first in the queue, B and C stop and D starts.
- Settled by the owner: an outage is refused if a period would start after the year 9999.
- Settled by the owner: a farm gives up no power for a mark (`keep_running`), and a mark doesn't lift
  a farm to its minimum at a peer's cost. So marks change no allowance or bottleneck. Say M is marked
  and runs from 600 to 700 kW, and U from 400 to 1,000. Behind 900 kW, U gives 900 and M stops.
- Settled by the owner: an idle marked turbine waits while the running ones can meet the allowance.
  Say S1 and S2 run from 400 to 1,000 kW, and the marked S3 has just got its wind back. Behind 1,500
  kW they give 750 each, and S3 is `stopped`. Behind 700 kW or 2,100, S3 starts.
- Settled by the owner: peers may swap from one period to the next, since each period's allowances
  are those of its scenario alone.
- Settled by the owner: seniority holds however small a farm's fraction is.
- If a farm's marked turbines can't all run, the listed order decides among them. In an outage, those
  that were running come before the idle ones, and then those with the fewest stopped minutes.
- A marked turbine whose minimum is 0 is refused even if it has no wind.
- Fractions describe the grid during the outage, and none is negative. So a cable with a limit of 0
  stops every farm that still has a fraction above 0 on it.
- Equal ranks are cut by equal percentages of what they could give.
- A newer farm may run on room that an older one can't use, because another cable holds it back, its
  turbines' minimums don't fit, or what's left is too little for one more of its kilowatts.
- A farm is never lifted to its minimum at a peer's cost, since no farm should pay for another's
  turbines. Say X and Y are peers, Z is newer, each can give 1,000 kW, and X's minimum is 900. Behind
  1,798 kW, X gets 0, Y 1,000 and Z 798.
- A turbine that an even share would put below its minimum keeps running, if its farm's other
  turbines can take the rest of the cut.
- The plan is always exact, even if a contrived farm takes gigabytes (README.md, Speed).
- In a scenario that's planned alone, each turbine, in listed order, keeps running if its farm's
  allowance can still be met with it. So among like turbines the last ones stop first. In an outage,
  the queue decides (README.md). Either way, the marked turbines are decided before the others.
- Running turbines give their minimums, and share the rest of the allowance in proportion to the
  widths of their ranges. What's rounded off one turbine's share is carried to the next in the list.
- Within a rank, the farms rise together as a percentage of their full output. One whose next step
  doesn't fit stays where it is, and the others share what it leaves. So a farm whose share is below
  its turbines' minimums is stopped, unless its peers leave it enough room to run in.
- A last kilowatt, or room that only one farm of a rank can run in, goes to the farm whose next step
  takes it to the smallest percentage of its full output. Farms tie only if those percentages are
  exactly equal, and then the one that's listed first gets it.
- A farm has one bottleneck: the cable that had the least headroom for it when its next step didn't
  fit. Of cables that tie, it's the first among the farm's fractions.
- A turbine with no available output, or less than its minimum, is stopped for low wind. That isn't a
  cut, names no cable, and doesn't count toward its farm's full output.
- A scenario is refused whole if a field is missing, unknown or repeated, if two farms or two of a
  farm's turbines have one name, or if a farm crosses a cable that has no limit. Names are compared
  exactly, so `A` and `a` are different cables.
- A file of 1 GiB or more that isn't valid JSON is refused without the place of its syntax error.
- A fraction may be in quotes, as in `"0.5"`, and is then read just as it is without them.
- White space in a name is any of Unicode's, such as a no-break space. The default ignorable
  characters are Unicode 17's, with the code points that it reserves for more.
- A fraction that a period changes keeps its place among the farm's, and one that the farm gains goes
  last. That order settles a tie between bottlenecks.
- A period's changes are made together, so only their result has to keep a farm within a terawatt.
- A change that names an unknown farm is refused even if it has no values, as in `"Tern": {}`.
- `minutes` are written as kilowatts are, so `60.0` and `6e1` are refused. No field may be null.
- `start` is an RFC 3339 time, so it needs its seconds. A fraction of a second is kept, to nine
  places, and shows in every period's start.
- A turbine with no minimum is `stopped` if its share comes to 0 kW, which counts in the account and
  the queue as any stop does.
- `lost_kwh_by_cable` is in the scenario's order of cables, and keeps a loss that rounds to 0.
