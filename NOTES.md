# Notes

## Open questions about the spec
None.

## Rules that must always hold
1. No cable carries more than its limit, by the fractions as I wrote them or by the rounded ones.
2. My farm is never cut for a cable that it doesn't load, and every cut names its cable.
3. Each of my turbines is either stopped, or between its minimum and its available output.
4. My turbines' targets add up to my farm's allowance, in whole kilowatts.
5. My farm is never cut to make room for a newer one, nor by more than its bottleneck needs.
6. Farms that were connected on the same day share a cut, in proportion to what they could give, as
   far as their turbines' minimums and their other cables allow.
7. No plan has a blank name in it.

## Other rules
- Fractions describe the grid during the outage, and none is negative. So a cable with a limit of 0
  stops every farm that still has a fraction above 0 on it.
- Equal ranks are cut by equal percentages of what they could give.
- A newer farm may run on room that an older one can't use, because another cable holds it back, its
  turbines' minimums don't fit, or what's left is too little for one more of its kilowatts.
- A farm is never lifted to its minimum at a peer's cost, since no farm should pay for another's
  turbines. Say X and Y are peers, Z is newer, each can give 1,000 kW, and X's minimum is 900. Behind
  1,798 kW, X gets 0, Y 1,000 and Z 798.
- A turbine that an even share would put below its minimum keeps running, if its farm's other
  turbines can take the rest of the cut.
- The plan is always exact, even if a contrived farm takes gigabytes (README.md, Speed).
- Each turbine, in listed order, keeps running if its farm's allowance can still be met with it. So
  among like turbines the last ones stop first, and the planner can rotate stops by reordering them.
- Running turbines give their minimums, and share the rest of the allowance in proportion to the
  widths of their ranges. What's rounded off one turbine's share is carried to the next in the list.
- Within a rank, the farms rise together as a percentage of their full output. One whose next step
  doesn't fit stays where it is, and the others share what it leaves. So a farm whose share is below
  its turbines' minimums is stopped, unless its peers leave it enough room to run in.
- A last kilowatt, or room that only one farm of a rank can run in, goes to the farm whose next step
  takes it to the smallest percentage of its full output. Farms tie only if those percentages are
  exactly equal, and then the one that's listed first gets it.
- A farm has one bottleneck: the cable that had the least headroom for it when its next step didn't
  fit. Of cables that tie, it's the first among the farm's fractions.
- A turbine with no available output, or less than its minimum, is stopped for low wind. That isn't a
  cut, names no cable, and doesn't count toward its farm's full output.
- A scenario is refused whole if a field is missing, unknown or repeated, if two farms or two of a
  farm's turbines have one name, or if a farm crosses a cable that has no limit. Names are compared
  exactly, so `A` and `a` are different cables.
- A fraction may be in quotes, as in `"0.5"`, and is then read just as it is without them.
- White space in a name is any of Unicode's, such as a no-break space. The zero-width U+200B to
  U+200D, U+2060 and U+FEFF count too, since a name of only those looks just as blank.
