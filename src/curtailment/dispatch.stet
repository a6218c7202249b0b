// Splits a farm's allowance among its turbines.
import ./totals { Totals, can_give }
import ./turbines { Turbine, can_follow }

// Returns a target for each turbine. Those that run give their minimums, and share the rest in
// proportion to the widths of their ranges.
pub fn targets(turbines: [Turbine], allowance: Int) -> List<Int> {
  proved require can_give(turbines, allowance, allowance)
  claim can_follow(turbines, result)
  claim result.sum() == allowance

  ranges = choose_ranges(turbines, allowance)
  least = ranges.sum(range => range.low)
  extras = split(allowance - least, ranges.map(range => range.high - range.low))
  List.filled_by(ranges.size, at => ranges[at].low + extras[at])
}

// The targets that a turbine may be given. A stopped turbine's range holds only 0.
data Range { low: Int, high: Int } where 0 <= low <= high

// Decides which turbines run. Each in turn runs if those after it can still make up the allowance.
fn choose_ranges(turbines: [Turbine], allowance: Int) -> List<Range> {
  proved require can_give(turbines, allowance, allowance)
  claim result.size == turbines.size
  claim every at, range in result {
    range.high == 0
      or (range.low == turbines[at].minimum_kw and range.high == turbines[at].available_kw)
  }

  claim result.sum(range => range.low) <= allowance <= result.sum(range => range.high)

  of_last = totals_of_last(turbines)
  var ranges = List<Range>()

  // The turbines that are still undecided have to give a total from `low` to `high`.
  var low = allowance, high = allowance
  for at, turbine in turbines {
    invariant ranges.size == at
    invariant low <= high and can_give(turbines[at..], low, high)
    invariant low == allowance - ranges.sum(range => range.high)
    invariant high == allowance - ranges.sum(range => range.low)

    later = of_last[turbines.size - at - 1]
    if turbine.can_run()
        and later.has_between(low - turbine.available_kw, high - turbine.minimum_kw) {
      ranges.push(Range { low: turbine.minimum_kw, high: turbine.available_kw })
      low -= turbine.available_kw
      high -= turbine.minimum_kw
    } else {
      ranges.push(Range { low: 0, high: 0 })
    }
  }

  ranges
}

// Item n of the result has the totals of the last n turbines.
fn totals_of_last(turbines: [Turbine]) -> List<Totals> {
  claim result.size == turbines.size + 1
  claim every count, totals in result { totals.are_of(turbines[turbines.size - count..]) }

  var of_last: List<Totals> = [Totals.of([])]
  for count in 0..turbines.size {
    invariant of_last.size == count + 1
    invariant every n, totals in of_last { totals.are_of(turbines[turbines.size - n..]) }

    of_last.push(of_last[count].including(turbines[turbines.size - count - 1]))
  }

  of_last
}

// Splits `amount` in proportion to `widths`. What's rounded off one share is carried to the next.
fn split(amount: Int, widths: [Int]) -> List<Int> {
  proved require 0 <= amount <= widths.sum(), every width in widths { width >= 0 }
  claim result.size == widths.size and result.sum() == amount
  claim every at, share in result { 0 <= share <= widths[at] }

  if amount == 0 { return List.filled(widths.size, 0) }
  whole = widths.sum()
  var shares = List<Int>(), carry = 0
  for at, width in widths {
    invariant 0 <= carry < whole and shares.sum() * whole + carry == amount * widths[..at].sum()

    due = amount * width + carry
    shares.push(due / whole)
    carry = due % whole
  }

  shares
}
