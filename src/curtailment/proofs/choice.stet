// Why the choice stops and starts turbines only as needed, and what follows from that.

part of dispatch

proof fn needed_in_both_halves(
  turbines: [Turbine],
  front: [Range],
  back: [Range],
  first_reserve: Int,
  low: Int,
  high: Int,
) {
  require are_stops_needed(turbines, front, first_reserve, low, high)
  require are_starts_needed(turbines, front, first_reserve, low, high)
  require are_stops_needed(
    turbines[front.size..],
    back,
    max(first_reserve - front.size, 0),
    low - most(front),
    high - least(front),
  )
  require are_starts_needed(
    turbines[front.size..],
    back,
    max(first_reserve - front.size, 0),
    low - most(front),
    high - least(front),
  )
  claim are_stops_needed(turbines, front + back, first_reserve, low, high)
  claim are_starts_needed(turbines, front + back, first_reserve, low, high)
}

proof fn full_output_needs_all(turbines: [Turbine], ranges: [Range], first_reserve: Int) {
  require ranges.size == turbines.size, every at, range in ranges { range == running(turbines[at]) }
  claim are_starts_needed(
    turbines,
    ranges,
    first_reserve,
    full_output(turbines),
    full_output(turbines),
  )

  prove every at, range in ranges {
    rest = full_output(turbines) - most(ranges[..at])
    if range.high > 0 {
      not can_give(turbines[at + 1..], rest, full_output(turbines) - least(ranges[..at]))
    }
  } by {
    gives_up_to_full(
      turbines[at + 1..],
      full_output(turbines) - most(ranges[..at]),
      full_output(turbines) - least(ranges[..at]),
    )
  }
}

// Turbines that are each stopped or running can give any total that their ranges add up to.
proof fn gives_within(turbines: [Turbine], ranges: [Range], low: Int, high: Int) {
  require ranges.size == turbines.size, least(ranges) <= high, low <= most(ranges)
  require every at, range in ranges { range == stopped or range == running(turbines[at]) }
  claim can_give(turbines, low, high)

  if ranges.size > 0 {
    gives_within(turbines[1..], ranges[1..], low - ranges[0].high, high - ranges[0].low)
  }
}

// If `preferred` meets the allowance, and suits each of the first `count` turbines at least as well
// as what was chosen, then it's what was chosen for them.
proof fn gets_preferred(
  turbines: [Turbine],
  chosen: [Range],
  preferred: [Range],
  first_reserve: Int,
  allowance: Int,
  count: Int,
) {
  require 0 <= count <= chosen.size, chosen.size == preferred.size == turbines.size
  require every at, range in preferred { range == stopped or range == running(turbines[at]) }
  require every at in 0..count {
    preferred[at] == chosen[at] or preferred[at] == range_if(at < first_reserve, turbines[at])
  }

  require least(preferred) <= allowance <= most(preferred)
  require every at, range in chosen {
    range == running(turbines[at]) or (range == stopped and turbines[at].minimum_kw > 0)
  }

  require are_stops_needed(turbines, chosen, first_reserve, allowance, allowance)
  require are_starts_needed(turbines, chosen, first_reserve, allowance, allowance)
  claim chosen[..count] == preferred[..count]

  if count > 0 {
    at = count - 1
    gets_preferred(turbines, chosen, preferred, first_reserve, allowance, at)
    gives_within(
      turbines[count..],
      preferred[count..],
      allowance - most(chosen[..at]) - preferred[at].high,
      allowance - least(chosen[..at]) - preferred[at].low,
    )
  }
}
