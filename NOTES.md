# Notes

## Open questions about the spec
None.

## Rules that must always hold
1. No cable carries more than its limit, by the fractions as I wrote them or by the rounded ones.
2. My farm is never cut for a cable that it doesn't load, and every cut names its cable.
3. Each of my turbines is either stopped, or between its minimum and its available output.
4. My turbines' targets add up to my farm's allowance, in whole kilowatts.
5. My farm is never cut to make room for a newer one, nor by more than its bottleneck needs.
6. Peers (farms that were connected on the same day) share a cut, in proportion to what they could
   give, as far as their turbines' minimums and their other cables allow.
7. No plan has a blank name in it.
8. Every period of an outage keeps rules 1 to 7, with the allowances, bottlenecks and loads of its
   scenario planned alone, even if peers then swap from one period to the next.
9. If the turbines that were running, and still have wind, can all together meet my farm's allowance,
   no turbine with a minimum is started, or stopped except for low wind.
10. The farms' losses and the cables' add up to the same.
11. My marked turbine isn't stopped where an unmarked one could stop in its place, nor, while it's
    running, where a marked one with more stopped minutes could. That's within rules 5 and 9: the
    farm's allowance still has to be met, and an idle turbine may have to wait.

## Other rules

### Farms
- A newer farm may run on room that an older one can't use, because another cable holds it back, its
  turbines' minimums don't fit, or what's left is too little for one more of its kilowatts.
- Peers rise together as a percentage of their full output, each by steps to the next total that its
  turbines can give. One whose next step doesn't fit stays where it is, and the others share what it
  leaves. So a farm whose share is below its turbines' minimums is stopped unless its peers leave it
  room. Marked or not, it's never lifted at their cost, since no farm should pay for another's
  turbines. Say X and Y are peers, Z is newer, each can give 1,000 kW, and X's minimum is 900. Behind
  1,798 kW, X gets 0, Y 1,000 and Z 798.
- A last kilowatt, or room that only one of the peers can run in, goes to the farm whose next step
  takes it to the smallest percentage of its full output. Farms tie only if those percentages are
  exactly equal, and then the one that's listed first gets it.
- A farm has one bottleneck: the cable that had the least headroom for it when its next step didn't
  fit. Of cables that tie, it's the first among the farm's fractions. A fraction that a period changes
  keeps its place among them, and one that the farm gains goes last.

### Turbines
- A turbine that an even share would put below its minimum keeps running, if its farm's other
  turbines can take the rest of the cut.
- What's rounded off one running turbine's share is carried to the next in the list.
- Once a running turbine has to stop in an outage, the queue may start an idle one although some of
  the running ones would have done. Say A (600 kW), B and C (500 each) are running, D (400) is idle,
  and each is only on or off. For 1,000 kW, with A first in the queue, B and C stop and D starts.
- A turbine with no minimum whose share comes to 0 kW counts in the account and the queue as any
  stopped one does.

### Input
- A cable with a limit of 0 stops every farm that still has a fraction above 0 on it.
- A fraction may be in quotes, as in `"0.5"`, and is then read just as it is without them.
- Kilowatts and `minutes` have no point or exponent, so `60.0` and `6e1` are refused. No field may be
  null.
- White space in a name is any of Unicode's, such as a no-break space. The default ignorable
  characters are Unicode 17's, with the code points that it reserves for more.
- A byte-order mark at the start of the input is ignored.
- A file of 1 GiB or more that isn't valid JSON is refused without the place of its syntax error.

### Outages
- A period's changes are made together, so only their result has to keep a farm within a terawatt.
- A change that names an unknown farm is refused even if it has no values, as in `"Tern": {}`.
- `start` is an RFC 3339 time, so it needs its seconds. A fraction of a second is kept, to nine
  places, and shows in every period's start.
- `lost_kwh_by_cable` is in the scenario's order of cables, and keeps a loss that rounds to 0.
