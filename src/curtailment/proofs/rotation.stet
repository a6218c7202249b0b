// Why turbines may be decided in another order than they're listed in, and why that spares them.

part of dispatch

proof fn reordered<T: Exact>(turns: [Turn], items: [T]) {
  require are_one_each(turns, items.size)
  claim is_permutation(turns.map(turn => items[turn.at]), items)

  if items.size > 0 {
    positions = turns.map(turn => turn.at)
    permutation_map(positions, range_list(0, items.size), at => items.get(at) else items[0])
    prove identical(range_list(0, items.size).map(at => items.get(at) else items[0]), items)
    prove identical(
      positions.map(at => items.get(at) else items[0]),
      turns.map(turn => items[turn.at]),
    )
  }
}

proof fn add_up_in_any_order(turns: [Turn], ranges: [Range]) {
  require are_one_each(turns, ranges.size)
  claim least(turns.map(turn => ranges[turn.at])) == least(ranges)
  claim most(turns.map(turn => ranges[turn.at])) == most(ranges)

  reordered(turns, ranges)
}

proof fn idle_come_last(turns: [Turn]) {
  require turns.sorted((a, b) => a.comes_before(b))
  claim every at, turn in turns {
    (turn.stage is :idle) == (at >= turns.count(other => other.stage is not :idle))
  }

  if turns.size > 0 { idle_come_last(turns[..turns.size - 1]) }
}

proof fn needed_in_both_halves(
  turbines: [Turbine],
  front: [Range],
  back: [Range],
  first_idle: Int,
  low: Int,
  high: Int,
) {
  require are_stops_needed(turbines, front, first_idle, low, high)
  require are_starts_needed(turbines, front, first_idle, low, high)
  require are_stops_needed(
    turbines[front.size..],
    back,
    max(first_idle - front.size, 0),
    low - most(front),
    high - least(front),
  )
  require are_starts_needed(
    turbines[front.size..],
    back,
    max(first_idle - front.size, 0),
    low - most(front),
    high - least(front),
  )
  claim are_stops_needed(turbines, front + back, first_idle, low, high)
  claim are_starts_needed(turbines, front + back, first_idle, low, high)
}

proof fn full_output_needs_all(turbines: [Turbine], ranges: [Range], first_idle: Int) {
  require ranges.size == turbines.size, every at, range in ranges { range == running(turbines[at]) }
  claim are_starts_needed(
    turbines,
    ranges,
    first_idle,
    full_output(turbines),
    full_output(turbines),
  )

  prove every at, range in ranges {
    rest = full_output(turbines) - most(ranges[..at])
    if range.high > 0 {
      not can_give(turbines[at + 1..], rest, full_output(turbines) - least(ranges[..at]))
    }
  } by {
    gives_up_to_full(
      turbines[at + 1..],
      full_output(turbines) - most(ranges[..at]),
      full_output(turbines) - least(ranges[..at]),
    )
  }
}

// Turbines that are each stopped or running can give any total that their ranges add up to.
proof fn gives_within(turbines: [Turbine], ranges: [Range], low: Int, high: Int) {
  require ranges.size == turbines.size, least(ranges) <= high, low <= most(ranges)
  require every at, range in ranges { range == stopped or range == running(turbines[at]) }
  claim can_give(turbines, low, high)

  if ranges.size > 0 {
    gives_within(turbines[1..], ranges[1..], low - ranges[0].high, high - ranges[0].low)
  }
}

// If `preferred` meets the allowance, and suits each of the first `count` turbines at least as well
// as what was chosen, then it's what was chosen for them.
proof fn gets_preferred(
  turbines: [Turbine],
  chosen: [Range],
  preferred: [Range],
  first_idle: Int,
  allowance: Int,
  count: Int,
) {
  require 0 <= count <= chosen.size, chosen.size == preferred.size == turbines.size
  require every at, range in preferred { range == stopped or range == running(turbines[at]) }
  require every at in 0..count {
    preferred[at] == chosen[at] or preferred[at] == range_if(at < first_idle, turbines[at])
  }

  require least(preferred) <= allowance <= most(preferred)
  require every at, range in chosen {
    range == running(turbines[at]) or (range == stopped and turbines[at].minimum_kw > 0)
  }

  require are_stops_needed(turbines, chosen, first_idle, allowance, allowance)
  require are_starts_needed(turbines, chosen, first_idle, allowance, allowance)
  claim chosen[..count] == preferred[..count]

  if count > 0 {
    at = count - 1
    gets_preferred(turbines, chosen, preferred, first_idle, allowance, at)
    gives_within(
      turbines[count..],
      preferred[count..],
      allowance - most(chosen[..at]) - preferred[at].high,
      allowance - least(chosen[..at]) - preferred[at].low,
    )
  }
}

proof fn deciding_in_turn_spares(
  histories: [History],
  turbines: [Turbine],
  turns: [Turn],
  targets: [Int],
) {
  require are_turns_of(turns, histories, turbines, targets.sum()), can_follow(turbines, targets)
  require are_decided_in(turns, turbines, targets)
  claim spare_the_turbines(turbines, were_running(histories), targets)

  ran_before = were_running(histories)
  kept = range_list(0, turbines.size).map(at => range_if(ran_before.get(at) == true, turbines[at]))

  // This also has the turbines with no minimum that were at 0, which can only widen the range.
  preferred = range_list(0, turbines.size)
    .map(at => range_if(not is_idle(turbines[at], histories[at]), turbines[at]))
  prove least(preferred) <= least(kept) and most(kept) <= most(preferred)
  if least(kept) <= targets.sum() <= most(kept) {
    idle_come_last(turns)
    add_up_in_any_order(turns, preferred)
    gets_preferred(
      turns.map(turn => turbines[turn.at]),
      turns.map(turn => ranges_of(turbines, targets)[turn.at]),
      turns.map(turn => preferred[turn.at]),
      turns.count(turn => turn.stage is not :idle),
      targets.sum(),
      turns.size,
    )
    prove every turn in turns { ranges_of(turbines, targets)[turn.at] == preferred[turn.at] }
  }
}
