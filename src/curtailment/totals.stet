// The totals that a group of turbines can give. Minimums leave gaps among them: two turbines that
// each run from 800 to 1,000 kW can give 0, 800 to 1,000, or 1,600 to 2,000.
import ./turbines { Kilowatts, Turbine, can_follow, full_output, max_kw }

// The totals from `low` to `high`, inclusive.
data Span { low: Kilowatts, high: Kilowatts } where low <= high

pub type Totals { spans: List<Span> }
  claim @spans.size > 0 and @spans[0].low == 0
  claim are_apart(@spans)

// The spans are in order, with a gap between any two.
spec fn are_apart(spans: [Span]) -> Bool {
  every j in 0..spans.size {
    every i in 0..j { spans[i].high + 1 < spans[j].low }
  }
}

spec fn overlap(spans: [Span], low: Int, high: Int) -> Bool {
  any span in spans { span.low <= high and low <= span.high }
}

// Some choice of which turbines run gives a total from `low` to `high`.
pub spec fn can_give(turbines: [Turbine], low: Int, high: Int) -> Bool {
  claim if low <= 0 <= high { result }  // They can all be stopped.

  if turbines.size == 0 { return low <= 0 <= high }
  first = turbines[0]
  can_give(turbines[1..], low, high)
    or (first.minimum_kw <= first.available_kw
      and can_give(turbines[1..], low - first.available_kw, high - first.minimum_kw))
}

// `can_give` misses no total: whatever targets the turbines can follow, it includes their sum.
pub proof fn gives_the_sum(turbines: [Turbine], targets: [Int], low: Int, high: Int) {
  require can_follow(turbines, targets), low <= targets.sum() <= high
  claim can_give(turbines, low, high)

  if turbines.size > 0 {
    first = turbines[0]
    if targets[0] == 0 {
      gives_the_sum(turbines[1..], targets[1..], low, high)
    } else {
      gives_the_sum(turbines[1..], targets[1..], low - first.available_kw, high - first.minimum_kw)
    }
  }
}

// The full output is the largest total.
pub proof fn gives_up_to_full(turbines: [Turbine], low: Int, high: Int) {
  claim if can_give(turbines, low, high) { low <= full_output(turbines) }
  claim if low <= full_output(turbines) <= high { can_give(turbines, low, high) }

  if turbines.size > 0 {
    first = turbines[0]
    gives_up_to_full(turbines[1..], low, high)
    gives_up_to_full(turbines[1..], low - first.available_kw, high - first.minimum_kw)
  }
}

pub proof fn gives_in_any_order(turbines: [Turbine], reordered: [Turbine], low: Int, high: Int) {
  require is_permutation(reordered, turbines)
  claim can_give(reordered, low, high) == can_give(turbines, low, high)
  claim full_output(reordered) == full_output(turbines)

  if turbines.size > 0 {
    first = turbines[0]
    at = reordered.find(first) else 0
    rest = reordered.without(at)
    any_can_go_first(reordered, at, low, high)
    gives_in_any_order(turbines[1..], rest, low, high)
    gives_in_any_order(turbines[1..], rest, low - first.available_kw, high - first.minimum_kw)
  }
}

proof fn any_can_go_first(turbines: [Turbine], at: Int, low: Int, high: Int) {
  require 0 <= at < turbines.size
  claim can_give(turbines, low, high)
    == (can_give(turbines.without(at), low, high)
      or (turbines[at].can_run()
        and can_give(
          turbines.without(at),
          low - turbines[at].available_kw,
          high - turbines[at].minimum_kw,
        )))

  if at > 0 {
    first = turbines[0]
    any_can_go_first(turbines[1..], at - 1, low, high)
    any_can_go_first(turbines[1..], at - 1, low - first.available_kw, high - first.minimum_kw)
  }
}

// The most that the turbines can give without going over `ceiling`.
pub spec fn best_total(turbines: [Turbine], ceiling: Int) -> Int {
  claim result == 0 or (0 < result <= ceiling and can_give(turbines, result, result))
  claim every kw in result + 1..ceiling + 1 { not can_give(turbines, kw, kw) }

  if ceiling <= 0 { return 0 }
  if can_give(turbines, ceiling, ceiling) { ceiling } else { best_total(turbines, ceiling - 1) }
}

// One of the totals is from `low` to `high`.
pub spec fn Totals.meet(self, low: Int, high: Int) -> Bool { overlap(@spans, low, high) }

// These are exactly the totals that `turbines` can give.
pub spec fn Totals.are_of(self, turbines: [Turbine]) -> Bool {
  every range: Range {
    if range.low <= range.high {
      @meet(range.low, range.high) == can_give(turbines, range.low, range.high)
    }
  }
}

// Two bounds of any size, for claims about every range.
pub spec data Range { low: Int, high: Int }

pub fn Totals.of(turbines: [Turbine]) -> Totals {
  proved require full_output(turbines) <= max_kw
  claim result.are_of(turbines)

  Totals { spans: [Span { low: 0, high: 0 }] }.including_first(turbines, turbines.size)
}

// Given the totals of the turbines after the first `count`, returns the totals of them all.
pub fn Totals.including_first(self, turbines: [Turbine], count: Size) -> Totals {
  proved require count <= turbines.size and @are_of(turbines[count..])
  proved require full_output(turbines) <= max_kw
  claim result.are_of(turbines)

  var totals = self
  for at in reverse 0..count {
    proof stay_within_full(totals, turbines[at + 1..])
    totals = totals.including(turbines[at])
  }

  totals
}

proof fn stay_within_full(totals: Totals, turbines: [Turbine]) {
  require totals.are_of(turbines)
  claim every span in totals.spans { span.high <= full_output(turbines) } by {
    gives_up_to_full(turbines, span.high, span.high)
  }
}

// The totals with one more turbine, which may run or be stopped.
fn Totals.including(take self, turbine: Turbine) -> Totals {
  proved require every span in @spans { span.high + turbine.full_kw() <= max_kw }
  claim every range: Range {
    if range.low <= range.high {
      result.meet(range.low, range.high)
        == ((old self).meet(range.low, range.high)
          or (turbine.can_run()
            and (old self).meet(range.low - turbine.available_kw, range.high - turbine.minimum_kw)))
    }
  }

  if not turbine.can_run() { return self }

  // This merges the spans in which the turbine is stopped with those in which it runs.
  var merged = List<Span>(), next = 0
  merged.reserve(@spans.size)
  for at, span in @spans {
    // `next` spans have been merged with the turbine stopped, and `at` with it running.
    invariant is_merge(merged, @spans[..next], @spans[..at], turbine)
    invariant if at > 0 {
      merged[0].low == 0 and merged[merged.size - 1].low <= @spans[at - 1].low + turbine.minimum_kw
    }

    running = Span { low: span.low + turbine.minimum_kw, high: span.high + turbine.available_kw }
    while next < @spans.size and @spans[next].low <= running.low {
      invariant is_merge(merged, @spans[..next], @spans[..at], turbine)

      add_span(edit merged, @spans[next])
      next += 1
    }

    add_span(edit merged, running)
  }

  Totals { spans: merged }
}

// `merged` has the totals of `stopped`, and those of `running` with the turbine's output added.
spec fn is_merge(merged: [Span], stopped: [Span], running: [Span], turbine: Turbine) -> Bool {
  every range: Range {
    if range.low <= range.high {
      overlap(merged, range.low, range.high)
        == (overlap(stopped, range.low, range.high)
          or overlap(running, range.low - turbine.available_kw, range.high - turbine.minimum_kw))
    }
  }
}

// Adds a span that starts no lower than the last one, and joins the two if they touch.
fn add_span(edit spans: List<Span>, span: Span) {
  proved require are_apart(spans), spans.size == 0 or spans[spans.size - 1].low <= span.low
  claim are_apart(spans) and spans.size > 0 and spans[spans.size - 1].low <= span.low
  claim spans[0].low == if old spans.size > 0 { (old spans)[0].low } else { span.low }
  claim every range: Range {
    if range.low <= range.high {
      overlap(spans, range.low, range.high)
        == (overlap(old spans, range.low, range.high)
          or (span.low <= range.high and range.low <= span.high))
    }
  }

  if edit spans.last() is some(last) and span.low <= last.high + 1 {
    last.high = max(last.high, span.high)
  } else {
    spans.push(span)
  }
}

// The largest total that's no more than `ceiling`.
pub fn Totals.at_most(self, ceiling: Int) -> Kilowatts {
  require ceiling >= 0
  claim 0 <= result <= ceiling and @meet(result, result)
  claim result == ceiling or not @meet(result + 1, ceiling)

  after = @spans.partition_point(span => span.low <= ceiling)
  min(@spans[after - 1].high, ceiling)
}

pub fn Totals.has_between(self, low: Int, high: Int) -> Bool {
  claim if low <= high { result == @meet(low, high) }

  high >= 0 and @at_most(high) >= low
}
