// Why turbines may be decided in another order than they're listed in, and why that spares them.

part of dispatch

proof fn reordered<T: Exact>(turns: [Turn], items: [T]) {
  require are_one_each(turns, items.size)
  claim is_permutation(turns.map(turn => items[turn.at]), items)

  if items.size > 0 {
    positions = turns.map(turn => turn.at)
    permutation_map(positions, range_list(0, items.size), at => items.get(at) else items[0])
    prove identical(range_list(0, items.size).map(at => items.get(at) else items[0]), items)
    prove identical(
      positions.map(at => items.get(at) else items[0]),
      turns.map(turn => items[turn.at]),
    )
  }
}

proof fn add_up_in_any_order(turns: [Turn], ranges: [Range]) {
  require are_one_each(turns, ranges.size)
  claim least(turns.map(turn => ranges[turn.at])) == least(ranges)
  claim most(turns.map(turn => ranges[turn.at])) == most(ranges)

  reordered(turns, ranges)
}

proof fn reserves_come_last(turns: [Turn]) {
  require turns.sorted((a, b) => a.comes_before(b))
  claim every at, turn in turns {
    (turn.stage is :reserve) == (at >= turns.count(other => other.stage is not :reserve))
  }

  if turns.size > 0 { reserves_come_last(turns[..turns.size - 1]) }
}

proof fn deciding_in_turn_spares(
  histories: [History],
  turbines: [Turbine],
  turns: [Turn],
  targets: [Int],
) {
  require are_turns_of(turns, histories, turbines, targets.sum()), can_follow(turbines, targets)
  require are_decided_in(turns, turbines, targets)
  claim spare_the_turbines(turbines, were_running(histories), targets)

  ran_before = were_running(histories)
  kept = range_list(0, turbines.size).map(at => range_if(ran_before.get(at) == true, turbines[at]))

  // This also has the turbines with no minimum that were at 0, which can only widen the range.
  preferred = range_list(0, turbines.size)
    .map(at => range_if(not is_idle(turbines[at], histories[at]), turbines[at]))
  prove least(preferred) <= least(kept) and most(kept) <= most(preferred)
  if least(kept) <= targets.sum() <= most(kept) {
    reserves_come_last(turns)
    add_up_in_any_order(turns, preferred)
    gets_preferred(
      turns.map(turn => turbines[turn.at]),
      turns.map(turn => ranges_of(turbines, targets)[turn.at]),
      turns.map(turn => preferred[turn.at]),
      turns.count(turn => turn.stage is not :reserve),
      targets.sum(),
      turns.size,
    )
    prove every turn in turns { ranges_of(turbines, targets)[turn.at] == preferred[turn.at] }
  }
}
