# Notes

## Open questions about the spec
- **Do the fractions describe the grid before the outage or during it?** We take them to describe
  it during the outage, since the planner gives no topology from which to reroute power. So a cable
  with a limit of 0 stops every farm that still has a fraction on it.
- **How do equal ranks share a cut?** We cut each farm by the same percentage of what it could give.
  Equal kilowatts, or larger cuts for the farms that load the cable most, would also fit the spec.
- **May a newer farm run while an older one on its cable is cut?** We allow it only on room that the
  older farm can't use, because another cable holds it back, its turbines' minimums don't fit, or
  what's left is too little for one more of its kilowatts.
- **Is a turbine stopped as soon as an even share would put it below its minimum?** We keep it at
  or above its minimum if the farm's other turbines can take the rest of the cut, and else stop it.
- **Can a fraction be negative, for power that relieves a cable?** We refuse one.

## Rules that must always hold
1. No cable carries more than its limit.
2. My farm is never cut for a cable that it doesn't load, and every cut names its cable.
3. Each of my turbines is either stopped, or between its minimum and its available output.
4. My turbines' targets add up to my farm's allowance, in whole kilowatts.
5. My farm is never cut to make room for a newer one, nor by more than its bottleneck needs.
6. Farms that were connected on the same day share a cut, in proportion to what they could give.

## Other rules
- Each turbine, in listed order, keeps running if its farm's allowance can still be met with it. So
  among like turbines the last ones stop first, and the planner can rotate stops by reordering them.
- Running turbines give their minimums, and share the rest of the allowance in proportion to the
  widths of their ranges. What's rounded off one turbine's share is carried to the next in the list.
- Within a rank, the farms rise together as a percentage of their full output. One whose next step
  doesn't fit stays where it is, and the others share what it leaves. So a farm whose share is below
  its turbines' minimums is stopped, and never lifted above its share at its peers' cost.
- A last kilowatt, or room that only one farm of a rank can run in, goes to the farm whose next step
  takes it to the smallest percentage of its full output. Farms tie only if those percentages are
  exactly equal, and then the one that's listed first gets it.
- A farm has one bottleneck: the cable that had the least headroom for it when its next step didn't
  fit. Of cables that tie, it's the first among the farm's fractions.
- A turbine with no available output, or less than its minimum, is stopped for low wind. That isn't a
  cut, names no cable, and doesn't count toward its farm's full output.
- A scenario is refused whole if a field is missing, unknown or repeated, if two farms or two of a
  farm's turbines have one name, or if a farm crosses a cable that has no limit. Names are compared
  exactly, so `A` and `a` are different cables.
