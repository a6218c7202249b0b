// Splits a farm's allowance among its turbines.

part choice, queue, stop_rules, proofs/choice, proofs/queue, proofs/stop_rules

import ./history { History, are_all_new, pasts_of }
import ./totals { Totals, can_give, gives_in_any_order, gives_up_to_full }
import ./turbines { Kilowatts, Turbine, can_follow, full_output, max_kw }

// Each running turbine gives its minimum, and a part of the rest of the allowance. That part is
// less than a kilowatt from its exact share by the width of its range.
pub spec fn share_by_range(turbines: [Turbine], targets: [Int]) -> Bool {
  are_shares_of(ranges_of(turbines, targets), targets)
}

spec fn are_shares_of(ranges: [Range], targets: [Int]) -> Bool {
  rest = targets.sum() - least(ranges)
  whole = most(ranges) - least(ranges)
  whole == 0 or every at, range in ranges {
    is_share((targets.get(at) else 0) - range.low, rest, range.high - range.low, whole)
  }
}

// `share` is less than 1 from `amount * width / whole`.
spec fn is_share(share: Int, amount: Int, width: Int, whole: Int) -> Bool {
  -whole < share * whole - amount * width < whole
}

// Reads from the targets which turbines run. One with no minimum counts as running even at 0, so it
// can't be left out of the sharing.
spec fn ranges_of(turbines: [Turbine], targets: [Int]) -> [Range] {
  range_list(0, turbines.size).map(at => range_at(turbines[at], targets.get(at) else 0))
}

spec fn range_at(turbine: Turbine, target: Int) -> Range {
  if turbine.minimum_kw <= target <= turbine.available_kw {
    Range { low: turbine.minimum_kw, high: turbine.available_kw }
  } else {
    Range { low: 0, high: 0 }
  }
}

// Returns a target for each turbine. Each in listed order runs if it can, the marked ones first.
pub fn targets(turbines: [Turbine], allowance: Kilowatts) -> List<Int> {
  proved require full_output(turbines) <= max_kw, can_give(turbines, allowance, allowance)
  claim can_follow(turbines, result)
  claim result.sum() == allowance
  claim favor_the_first_listed(turbines, result)
  claim share_by_range(turbines, result)

  // With no history, the queue is the list. An unmarked farm is spared the cost of sorting it.
  if turbines.any(turbine => turbine.keep_running) {
    return targets_after(List.filled(turbines.size, History {}), turbines, allowance)
  }

  ranges = ranges_for(turbines, turbines.size, allowance)
  given = share_out(allowance, ranges)
  proof the_list_favors_the_first_listed(turbines, given)
  given
}

// The turbines that run give their minimums, and share the rest in proportion to the widths of
// their ranges.
fn share_out(allowance: Kilowatts, ranges: [Range]) -> List<Int> {
  proved require least(ranges) <= allowance <= most(ranges) <= max_kw
  claim result.size == ranges.size and result.sum() == allowance
  claim every at, range in ranges { range.low <= result[at] <= range.high }
  claim are_shares_of(ranges, result)

  extras = split(allowance - combined(ranges).low, ranges.map(range => range.high - range.low))
  List.filled_by(ranges.size, at => ranges[at].low + extras[at])
}

// Splits `amount` in proportion to `widths`. What's rounded off one share is carried to the next.
fn split(amount: Int, widths: [Int]) -> List<Int> {
  proved require 0 <= amount <= widths.sum() <= max_kw, every width in widths { width >= 0 }
  claim result.size == widths.size and result.sum() == amount
  claim every at, share in result { 0 <= share <= widths[at] }
  claim widths.sum() == 0
    or every at, share in result { is_share(share, amount, widths[at], widths.sum()) }

  if amount == 0 { return List.filled(widths.size, 0) }
  whole = widths.sum()
  var shares = List<Int>(), carry = 0
  for at, width in widths {
    invariant 0 <= carry < whole and shares.sum() * whole + carry == amount * widths[..at].sum()

    due = amount * width + carry
    shares.push(due / whole)
    carry = due % whole
  }

  shares
}
