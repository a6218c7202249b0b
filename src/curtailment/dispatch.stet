// Splits a farm's allowance among its turbines.

part rotation, proofs/marks, proofs/rotation

import ./totals { Totals, can_give, gives_in_any_order, gives_up_to_full }
import ./turbines { Kilowatts, Turbine, can_follow, full_output, max_kw }

// A turbine that could run is stopped only if the allowance can't be met with it, given which of
// the earlier ones run, and whatever the later ones do. The marked ones count as listed first.
pub spec fn stop_only_as_needed(turbines: [Turbine], targets: [Int]) -> Bool {
  if turbines.any(turbine => turbine.keep_running) { return stop_marked_last(turbines, targets) }
  are_stops_needed(
    turbines,
    ranges_of(turbines, targets),
    turbines.size,
    targets.sum(),
    targets.sum(),
  )
}

// The same, for the first few turbines' ranges and any total from `low` to `high`. It leaves out
// the turbines from `first_idle` on.
spec fn are_stops_needed(
  turbines: [Turbine],
  ranges: [Range],
  first_idle: Int,
  low: Int,
  high: Int,
) -> Bool {
  ranges.size <= turbines.size and every at, range in ranges {
    if at < first_idle and range.high < turbines[at].minimum_kw <= turbines[at].available_kw {
      not can_give(
        turbines[at + 1..],
        low - most(ranges[..at]) - turbines[at].available_kw,
        high - least(ranges[..at]) - turbines[at].minimum_kw,
      )
    }
  }
}

// Each of those runs only if no such total can be met without it.
spec fn are_starts_needed(
  turbines: [Turbine],
  ranges: [Range],
  first_idle: Int,
  low: Int,
  high: Int,
) -> Bool {
  ranges.size <= turbines.size and every at, range in ranges {
    if at >= first_idle and range.high > 0 {
      not can_give(turbines[at + 1..], low - most(ranges[..at]), high - least(ranges[..at]))
    }
  }
}

// Any other way to meet the allowance that runs a stopped turbine stops one that's ahead of it.
spec fn stop_marked_last(turbines: [Turbine], targets: [Int]) -> Bool {
  every others: List<Int>, at: Int {
    if meet_alike(turbines, targets, others) and runs_only_in(others, targets, turbines, at) {
      any ahead, turbine in turbines {
        runs_only_in(targets, others, turbines, ahead)
          and if turbine.keep_running == turbines[at].keep_running {
            ahead < at
          } else {
            turbine.keep_running
          }
      }
    }
  }
}

// No unmarked turbines could stop in this one's place: any other way to meet the allowance that
// starts it stops a marked turbine.
pub spec fn stops_only_for_marked(turbines: [Turbine], targets: [Int], at: Int) -> Bool {
  every others: List<Int> {
    if meet_alike(turbines, targets, others) and runs_only_in(others, targets, turbines, at) {
      any other, turbine in turbines {
        turbine.keep_running and runs_only_in(targets, others, turbines, other)
      }
    }
  }
}

spec fn meet_alike(turbines: [Turbine], targets: [Int], others: [Int]) -> Bool {
  can_follow(turbines, others) and others.sum() == targets.sum()
}

// The turbine has a minimum, and it runs with `targets` but is stopped with `others`.
spec fn runs_only_in(targets: [Int], others: [Int], turbines: [Turbine], at: Int) -> Bool {
  turbine = turbines.get(at) else return false
  turbine.minimum_kw > 0 and (targets.get(at) else 0) > 0 and others.get(at) == 0
}

pub spec fn keep_the_marked_running(turbines: [Turbine], targets: [Int]) -> Bool {
  every at, turbine in turbines {
    if turbine.keep_running { stops_only_for_marked(turbines, targets, at) }
  }
}

// Each running turbine gives its minimum, and a part of the rest of the allowance. That part is
// less than a kilowatt from its exact share by the width of its range.
pub spec fn share_by_range(turbines: [Turbine], targets: [Int]) -> Bool {
  are_shares_of(ranges_of(turbines, targets), targets)
}

spec fn are_shares_of(ranges: [Range], targets: [Int]) -> Bool {
  rest = targets.sum() - least(ranges)
  whole = most(ranges) - least(ranges)
  whole == 0 or every at, range in ranges {
    is_share((targets.get(at) else 0) - range.low, rest, range.high - range.low, whole)
  }
}

// `share` is less than 1 from `amount * width / whole`.
spec fn is_share(share: Int, amount: Int, width: Int, whole: Int) -> Bool {
  -whole < share * whole - amount * width < whole
}

// Reads from the targets which turbines run. One with no minimum counts as running even at 0, so it
// can't be left out of the sharing.
spec fn ranges_of(turbines: [Turbine], targets: [Int]) -> [Range] {
  range_list(0, turbines.size).map(at => range_at(turbines[at], targets.get(at) else 0))
}

spec fn range_at(turbine: Turbine, target: Int) -> Range {
  if turbine.minimum_kw <= target <= turbine.available_kw {
    Range { low: turbine.minimum_kw, high: turbine.available_kw }
  } else {
    Range { low: 0, high: 0 }
  }
}

// Returns a target for each turbine. Each in listed order runs if it can, the marked ones first.
pub fn targets(turbines: [Turbine], allowance: Kilowatts) -> List<Int> {
  proved require full_output(turbines) <= max_kw, can_give(turbines, allowance, allowance)
  claim can_follow(turbines, result)
  claim result.sum() == allowance
  claim stop_only_as_needed(turbines, result)
  claim keep_the_marked_running(turbines, result)
  claim share_by_range(turbines, result)

  // With no history, the queue is the list. An unmarked farm is spared the cost of sorting it.
  if turbines.any(turbine => turbine.keep_running) {
    return targets_after(List.filled(turbines.size, History {}), turbines, allowance)
  }

  ranges = ranges_for(turbines, turbines.size, allowance)
  given = share_out(allowance, ranges)
  prove ranges_of(turbines, given) == ranges
  given
}

// The turbines that run give their minimums, and share the rest in proportion to the widths of
// their ranges.
fn share_out(allowance: Kilowatts, ranges: [Range]) -> List<Int> {
  proved require least(ranges) <= allowance <= most(ranges) <= max_kw
  claim result.size == ranges.size and result.sum() == allowance
  claim every at, range in ranges { range.low <= result[at] <= range.high }
  claim are_shares_of(ranges, result)

  extras = split(allowance - combined(ranges).low, ranges.map(range => range.high - range.low))
  List.filled_by(ranges.size, at => ranges[at].low + extras[at])
}

// The targets that a turbine may be given. A stopped turbine's range holds only 0.
data Range { low: Int, high: Int } where 0 <= low <= high

const stopped = Range { low: 0, high: 0 }

fn running(turbine: Turbine) -> Range {
  if turbine.can_run() {
    Range { low: turbine.minimum_kw, high: turbine.available_kw }
  } else {
    stopped
  }
}

fn range_if(runs: Bool, turbine: Turbine) -> Range {
  if runs { running(turbine) } else { stopped }
}

// The turbines before `first_idle` run, and the rest stay stopped.
fn preferred_ranges(turbines: [Turbine], first_idle: Size) -> List<Range> {
  claim result.size == turbines.size and most(result) <= full_output(turbines)
  claim every at, range in result { range == range_if(at < first_idle, turbines[at]) }

  ranges = List.filled_by(turbines.size, at => range_if(at < first_idle, turbines[at]))
  ranges
}

spec fn least(ranges: [Range]) -> Int { ranges.sum(range => range.low) }
spec fn most(ranges: [Range]) -> Int { ranges.sum(range => range.high) }

// What turbines in these ranges can give together.
fn combined(ranges: [Range]) -> Range {
  proved require most(ranges) <= max_kw
  claim result.low == least(ranges) and result.high == most(ranges)

  prove least(ranges) <= most(ranges)
  Range { low: ranges.sum(range => range.low), high: ranges.sum(range => range.high) }
}

// Decides which turbines run, in the order given. Those from `first_idle` on run only if needed.
fn ranges_for(turbines: [Turbine], first_idle: Size, allowance: Kilowatts) -> List<Range> {
  proved require full_output(turbines) <= max_kw, can_give(turbines, allowance, allowance)
  claim result.size == turbines.size
  claim least(result) <= allowance <= most(result) <= full_output(turbines)
  claim every at, range in result {
    range == running(turbines[at])
      or (range == stopped and (at >= first_idle or turbines[at].minimum_kw > 0))
  }

  claim are_stops_needed(turbines, result, first_idle, allowance, allowance)
  claim are_starts_needed(turbines, result, first_idle, allowance, allowance)
  claim if allowance == full_output(turbines) { Totals.including_first never called }

  // A farm that isn't cut needs every turbine that has wind, so there's nothing to search for.
  all_running = preferred_ranges(turbines, turbines.size)
  prove most(all_running) == full_output(turbines)
  if combined(all_running).high == allowance {
    proof full_output_needs_all(turbines, all_running, first_idle)
    return all_running
  }

  choose_ranges(turbines, turbines.size, first_idle, Totals.of([]), allowance, allowance)
}

// Decides which of the first `count` turbines run, so that all the turbines can give a total from
// `low` to `high`. `later` has the totals of the rest. Each turbine in turn runs if those after it
// can still make up the difference. From `first_idle` on, each stays stopped if they can.
//
// It works by halves because a plain loop would have to keep the totals of every tail of the list,
// which can take gigabytes for turbines that are only ever on or off.
fn choose_ranges(
  turbines: [Turbine],
  count: Size,
  first_idle: Size,
  later: Totals,
  low: Int,
  high: Int,
) -> List<Range> {
  decreases max(count - 1, 0).bit_width()  // So the stack stays shallow.
  proved require full_output(turbines) <= max_kw
  proved require full_output(turbines) - max_kw <= low and high <= max_kw
  proved require count <= turbines.size and later.are_of(turbines[count..])
  proved require low <= high and can_give(turbines, low, high)
  claim result.size == count and most(result) <= full_output(turbines[..count])
  claim every at, range in result {
    range == running(turbines[at])
      or (range == stopped and (at >= first_idle or turbines[at].minimum_kw > 0))
  }

  claim can_give(turbines[count..], low - most(result), high - least(result))
  claim are_stops_needed(turbines, result, first_idle, low, high)
  claim are_starts_needed(turbines, result, first_idle, low, high)

  preferred = preferred_ranges(turbines[..count], first_idle)
  by_all = combined(preferred)
  if later.has_between(low - by_all.high, high - by_all.low) { return preferred }
  if count <= 1 { return [range_if(first_idle == 0, turbines[0])] }

  half = count / 2
  after_half = later.including_first(turbines[half..], count - half)
  front = choose_ranges(turbines, half, first_idle, after_half, low, high)
  by_front = combined(front)
  back = choose_ranges(
    turbines[half..],
    count - half,
    max(first_idle - half, 0),
    later,
    low - by_front.high,
    high - by_front.low,
  )
  proof needed_in_both_halves(turbines, front, back, first_idle, low, high)
  front + back
}

// Splits `amount` in proportion to `widths`. What's rounded off one share is carried to the next.
fn split(amount: Int, widths: [Int]) -> List<Int> {
  proved require 0 <= amount <= widths.sum() <= max_kw, every width in widths { width >= 0 }
  claim result.size == widths.size and result.sum() == amount
  claim every at, share in result { 0 <= share <= widths[at] }
  claim widths.sum() == 0
    or every at, share in result { is_share(share, amount, widths[at], widths.sum()) }

  if amount == 0 { return List.filled(widths.size, 0) }
  whole = widths.sum()
  var shares = List<Int>(), carry = 0
  for at, width in widths {
    invariant 0 <= carry < whole and shares.sum() * whole + carry == amount * widths[..at].sum()

    due = amount * width + carry
    shares.push(due / whole)
    carry = due % whole
  }

  shares
}
