// Chooses which of a farm's turbines run, one at a time, in the order given. Each gets its
// preferred choice if the allowance can still be met that way, and otherwise the opposite. Those
// before `first_reserve` prefer to run. The rest are reserves, which prefer to stay stopped.

part of dispatch

// The targets that a turbine may be given. A stopped turbine's range holds only 0.
data Range { low: Int, high: Int } where 0 <= low <= high

const stopped = Range { low: 0, high: 0 }

fn running(turbine: Turbine) -> Range {
  if turbine.can_run() {
    Range { low: turbine.minimum_kw, high: turbine.available_kw }
  } else {
    stopped
  }
}

fn range_if(runs: Bool, turbine: Turbine) -> Range {
  if runs { running(turbine) } else { stopped }
}

fn preferred_ranges(turbines: [Turbine], first_reserve: Size) -> List<Range> {
  claim result.size == turbines.size and most(result) <= full_output(turbines)
  claim every at, range in result { range == range_if(at < first_reserve, turbines[at]) }

  ranges = List.filled_by(turbines.size, at => range_if(at < first_reserve, turbines[at]))
  ranges
}

spec fn least(ranges: [Range]) -> Int { ranges.sum(range => range.low) }
spec fn most(ranges: [Range]) -> Int { ranges.sum(range => range.high) }

// What turbines in these ranges can give together.
fn combined(ranges: [Range]) -> Range {
  proved require most(ranges) <= max_kw
  claim result.low == least(ranges) and result.high == most(ranges)

  prove least(ranges) <= most(ranges)
  Range { low: ranges.sum(range => range.low), high: ranges.sum(range => range.high) }
}

// Decides which turbines run, and returns a range for each.
fn ranges_for(turbines: [Turbine], first_reserve: Size, allowance: Kilowatts) -> List<Range> {
  proved require full_output(turbines) <= max_kw, can_give(turbines, allowance, allowance)
  claim result.size == turbines.size
  claim least(result) <= allowance <= most(result) <= full_output(turbines)
  claim every at, range in result {
    range == running(turbines[at])
      or (range == stopped and (at >= first_reserve or turbines[at].minimum_kw > 0))
  }

  claim are_stops_needed(turbines, result, first_reserve, allowance, allowance)
  claim are_starts_needed(turbines, result, first_reserve, allowance, allowance)
  claim if allowance == full_output(turbines) { Totals.including_first never called }

  // A farm that isn't cut needs every turbine that has wind, so there's nothing to search for.
  all_running = preferred_ranges(turbines, turbines.size)
  prove most(all_running) == full_output(turbines)
  if combined(all_running).high == allowance {
    proof full_output_needs_all(turbines, all_running, first_reserve)
    return all_running
  }

  choose_ranges(turbines, turbines.size, first_reserve, Totals.of([]), allowance, allowance)
}

// Decides which of the first `count` turbines run, so that all the turbines can give a total from
// `low` to `high`. `later` has the totals of the rest.
//
// It works by halves because a plain loop would have to keep the totals of every tail of the list,
// which can take gigabytes for turbines that are only ever on or off.
fn choose_ranges(
  turbines: [Turbine],
  count: Size,
  first_reserve: Size,
  later: Totals,
  low: Int,
  high: Int,
) -> List<Range> {
  decreases max(count - 1, 0).bit_width()  // So the stack stays shallow.
  proved require full_output(turbines) <= max_kw
  proved require full_output(turbines) - max_kw <= low and high <= max_kw
  proved require count <= turbines.size and later.are_of(turbines[count..])
  proved require low <= high and can_give(turbines, low, high)
  claim result.size == count and most(result) <= full_output(turbines[..count])
  claim every at, range in result {
    range == running(turbines[at])
      or (range == stopped and (at >= first_reserve or turbines[at].minimum_kw > 0))
  }

  claim can_give(turbines[count..], low - most(result), high - least(result))
  claim are_stops_needed(turbines, result, first_reserve, low, high)
  claim are_starts_needed(turbines, result, first_reserve, low, high)

  preferred = preferred_ranges(turbines[..count], first_reserve)
  by_all = combined(preferred)
  if later.has_between(low - by_all.high, high - by_all.low) { return preferred }

  // The total can be met, but not with this turbine's preferred choice, so it takes the other one.
  if count <= 1 {
    is_reserve = first_reserve == 0
    return [if is_reserve { running(turbines[0]) } else { stopped }]
  }

  half = count / 2
  after_half = later.including_first(turbines[half..], count - half)
  front = choose_ranges(turbines, half, first_reserve, after_half, low, high)
  by_front = combined(front)
  back = choose_ranges(
    turbines[half..],
    count - half,
    max(first_reserve - half, 0),
    later,
    low - by_front.high,
    high - by_front.low,
  )
  proof needed_in_both_halves(turbines, front, back, first_reserve, low, high)
  front + back
}

// `ranges` has the choices for the first few turbines. Unless it's a reserve, each is stopped only
// if no total from `low` to `high` can be met with it, given the choices before it.
spec fn are_stops_needed(
  turbines: [Turbine],
  ranges: [Range],
  first_reserve: Int,
  low: Int,
  high: Int,
) -> Bool {
  ranges.size <= turbines.size and every at, range in ranges {
    if at < first_reserve and range.high < turbines[at].minimum_kw <= turbines[at].available_kw {
      not can_give(
        turbines[at + 1..],
        low - most(ranges[..at]) - turbines[at].available_kw,
        high - least(ranges[..at]) - turbines[at].minimum_kw,
      )
    }
  }
}

// A reserve runs only if no such total can be met without it.
spec fn are_starts_needed(
  turbines: [Turbine],
  ranges: [Range],
  first_reserve: Int,
  low: Int,
  high: Int,
) -> Bool {
  ranges.size <= turbines.size and every at, range in ranges {
    if at >= first_reserve and range.high > 0 {
      not can_give(turbines[at + 1..], low - most(ranges[..at]), high - least(ranges[..at]))
    }
  }
}
