# Notes

## Open questions about the spec
- **Do the fractions describe the grid before the outage or during it?** We take them to describe
  it during the outage, since the planner gives no topology from which to reroute power. So a cable
  with a limit of 0 stops every farm that still has a fraction on it.
- **How do equal ranks share a cut?** We cut each farm by the same percentage of what it could give.
  Equal kilowatts, or larger cuts for the farms that load the cable most, would also fit the spec.
- **May a newer farm run while an older one on its cable is cut?** We allow it only on room that the
  older farm can't use, because another cable holds it back, its turbines' minimums don't fit, or
  what's left is too little for one more of its kilowatts.
- **Should a farm be lifted to its minimum at a peer's cost, before a newer farm gets anything?** We
  don't lift it. Say X and Y are peers, Z is newer, each can give 1,000 kW, and X's minimum is 900.
  Behind 1,798 kW we give X 0, Y 1,000 and Z 798. X 900, Y 898 and Z 0 would share the cut more
  evenly and take it from the newest first, but would hold Y below its share for X's sake.
- **Is a turbine stopped as soon as an even share would put it below its minimum?** We keep it at
  or above its minimum if the farm's other turbines can take the rest of the cut, and else stop it.
- **Can a fraction be negative, for power that relieves a cable?** We refuse one.
- **Should a fraction with over nine places be rounded up?** We refuse it, and so refuse the
  0.3333333333333333 that many programs write for a third. Rounding up would overload no cable.
- **Should a blank name be refused?** We accept it, so a cut for a cable named `""` shows an empty
  Bottleneck in the tables.
- **May a scenario be refused, or cut a little more, if its exact plan would take gigabytes?** We
  always find the exact plan, so a contrived farm can use up the memory (README.md, Speed).

## Rules that must always hold
1. No cable carries more than its limit.
2. My farm is never cut for a cable that it doesn't load, and every cut names its cable.
3. Each of my turbines is either stopped, or between its minimum and its available output.
4. My turbines' targets add up to my farm's allowance, in whole kilowatts.
5. My farm is never cut to make room for a newer one, nor by more than its bottleneck needs.
6. Farms that were connected on the same day share a cut, in proportion to what they could give, as
   far as their turbines' minimums and their other cables allow.

## Other rules
- Each turbine, in listed order, keeps running if its farm's allowance can still be met with it. So
  among like turbines the last ones stop first, and the planner can rotate stops by reordering them.
- Running turbines give their minimums, and share the rest of the allowance in proportion to the
  widths of their ranges. What's rounded off one turbine's share is carried to the next in the list.
- Within a rank, the farms rise together as a percentage of their full output. One whose next step
  doesn't fit stays where it is, and the others share what it leaves. So a farm whose share is below
  its turbines' minimums is stopped, unless its peers leave it enough room to run in.
- A last kilowatt, or room that only one farm of a rank can run in, goes to the farm whose next step
  takes it to the smallest percentage of its full output. Farms tie only if those percentages are
  exactly equal, and then the one that's listed first gets it.
- A farm has one bottleneck: the cable that had the least headroom for it when its next step didn't
  fit. Of cables that tie, it's the first among the farm's fractions.
- A turbine with no available output, or less than its minimum, is stopped for low wind. That isn't a
  cut, names no cable, and doesn't count toward its farm's full output.
- A scenario is refused whole if a field is missing, unknown or repeated, if two farms or two of a
  farm's turbines have one name, or if a farm crosses a cable that has no limit. Names are compared
  exactly, so `A` and `a` are different cables. A program that uses the library reads the JSON
  itself, and only refuses an unknown field if it reads with `json.decode_strict`.
