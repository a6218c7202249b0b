// Why turbines may be decided in another order than they're listed in.

part of dispatch

proof fn reordered<T: Exact>(turns: [Turn], items: [T]) {
  require are_one_each(turns, items.size)
  claim is_permutation(turns.map(turn => items[turn.at]), items)

  if items.size > 0 {
    positions = turns.map(turn => turn.at)
    permutation_map(positions, range_list(0, items.size), at => items.get(at) else items[0])
    prove identical(range_list(0, items.size).map(at => items.get(at) else items[0]), items)
    prove identical(
      positions.map(at => items.get(at) else items[0]),
      turns.map(turn => items[turn.at]),
    )
  }
}

proof fn add_up_in_any_order(turns: [Turn], ranges: [Range]) {
  require are_one_each(turns, ranges.size)
  claim least(turns.map(turn => ranges[turn.at])) == least(ranges)
  claim most(turns.map(turn => ranges[turn.at])) == most(ranges)

  reordered(turns, ranges)
}

proof fn reserves_come_last(turns: [Turn]) {
  require turns.sorted((a, b) => a.comes_before(b))
  claim every at, turn in turns {
    (turn.stage is :reserve) == (at >= turns.count(other => other.stage is not :reserve))
  }

  if turns.size > 0 { reserves_come_last(turns[..turns.size - 1]) }
}
