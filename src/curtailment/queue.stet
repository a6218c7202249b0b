// Queues a farm's turbines by their marks and their histories, and has them decided in that order.
// In an outage every farm is queued, and in a scenario alone, only one that has a marked turbine.

part of dispatch

// What a turbine has been through in the outage so far.
pub data History {
  was_off: Bool = false,  // its target in the period before was 0, for whatever reason
  stops: Int = 0,
  stopped_minutes: Int = 0,
}

pub spec fn were_running(histories: [History]) -> [Bool] {
  histories.map(history => not history.was_off)
}

pub spec fn minutes_stopped(histories: [History]) -> [Int] {
  histories.map(history => history.stopped_minutes)
}

spec fn are_all_new(histories: [History]) -> Bool {
  every history in histories { history == History {} }
}

fn is_idle(turbine: Turbine, history: History) -> Bool {
  turbine.minimum_kw > 0 and history.was_off
}

// The turbines that were running, and still have wind, can meet the allowance together.
spec fn can_carry_on(turbines: [Turbine], ran_before: [Bool], allowance: Int) -> Bool {
  kept = range_list(0, turbines.size).map(at => range_if(ran_before.get(at) == true, turbines[at]))
  least(kept) <= allowance <= most(kept)
}

fn needs_no_change(histories: [History], turbines: [Turbine], allowance: Kilowatts) -> Bool {
  proved require histories.size == turbines.size, full_output(turbines) <= max_kw
  claim result == can_carry_on(turbines, were_running(histories), allowance)

  kept = List.filled_by(turbines.size, at => range_if(not histories[at].was_off, turbines[at]))
  together = combined(kept)
  together.low <= allowance <= together.high
}

// If the running turbines can carry on, they're the only ones with a minimum that run.
pub spec fn spare_the_turbines(turbines: [Turbine], ran_before: [Bool], targets: [Int]) -> Bool {
  not can_carry_on(turbines, ran_before, targets.sum()) or every at, turbine in turbines {
    if turbine.minimum_kw > 0 {
      ((targets.get(at) else 0) > 0)
        == (ran_before.get(at) == true and turbine.minimum_kw <= turbine.available_kw)
    }
  }
}

// A marked turbine stops for no unmarked one, unless it was at 0 and the running ones can carry on.
pub spec fn spare_the_marked(turbines: [Turbine], ran_before: [Bool], targets: [Int]) -> Bool {
  every at, turbine in turbines {
    waits = ran_before.get(at) == false and can_carry_on(turbines, ran_before, targets.sum())
    if turbine.keep_running and not waits { stops_only_for_marked(turbines, targets, at) }
  }
}

// A marked turbine that was running stops for none that's been stopped for more `minutes`. Any
// other way to meet the allowance that runs it stops a marked turbine that was running too, and
// that has fewer minutes, or has as many and is listed earlier.
pub spec fn spare_the_least_stopped(
  turbines: [Turbine],
  ran_before: [Bool],
  minutes: [Int],
  targets: [Int],
) -> Bool {
  ran_before.size == minutes.size == turbines.size and every others: List<Int>, at: Int {
    if meet_alike(turbines, targets, others)
        and runs_only_in(others, targets, turbines, at)
        and turbines[at].keep_running
        and ran_before[at] {
      any ahead, turbine in turbines {
        runs_only_in(targets, others, turbines, ahead)
          and turbine.keep_running
          and ran_before[ahead]
          and (minutes[ahead] < minutes[at] or (minutes[ahead] == minutes[at] and ahead < at))
      }
    }
  }
}

// Each turbine in its turn stops only if it has to, or if it's idle, starts only if it has to.
spec fn are_decided_in(turns: [Turn], turbines: [Turbine], targets: [Int]) -> Bool {
  if not every turn in turns { 0 <= turn.at < turbines.size } { return false }
  in_turn = turns.map(turn => turbines[turn.at])
  chosen = turns.map(turn => ranges_of(turbines, targets)[turn.at])
  first_reserve = turns.count(turn => turn.stage is not :reserve)
  are_stops_needed(in_turn, chosen, first_reserve, targets.sum(), targets.sum())
    and are_starts_needed(in_turn, chosen, first_reserve, targets.sum(), targets.sum())
}

// Returns a target for each turbine, given a history for each.
pub fn targets_after(histories: [History], turbines: [Turbine], allowance: Kilowatts) -> List<Int> {
  proved require histories.size == turbines.size
  proved require full_output(turbines) <= max_kw, can_give(turbines, allowance, allowance)
  claim can_follow(turbines, result)
  claim result.sum() == allowance
  claim share_by_range(turbines, result)
  claim are_decided_in(turns_of(histories, turbines, allowance), turbines, result)
  claim spare_the_turbines(turbines, were_running(histories), result)
  claim spare_the_marked(turbines, were_running(histories), result)
  claim spare_the_least_stopped(
    turbines,
    were_running(histories),
    minutes_stopped(histories),
    result,
  )
  claim if are_all_new(histories) { stop_marked_last(turbines, result) }

  // Totals can take minutes and gigabytes, and none are worked out for a farm that isn't cut.
  claim if allowance == full_output(turbines) { Totals.including_first never called }

  turns = turns_of(histories, turbines, allowance)
  in_turn = turns.map(turn => turbines[turn.at])
  first_reserve = turns.count(turn => turn.stage is not :reserve)
  proof reserves_come_last(turns)
  proof reordered(turns, turbines)
  proof gives_in_any_order(turbines, in_turn, allowance, allowance)
  chosen = ranges_for(in_turn, first_reserve, allowance)

  // The odd kilowatts go by the listed order, and not by the queue's.
  var ranges = List.filled(turbines.size, stopped)
  for done, turn in turns {
    invariant every earlier in 0..done { ranges[turns[earlier].at] == chosen[earlier] }

    ranges[turn.at] = chosen[done]
  }

  prove turns.map(turn => ranges[turn.at]) == chosen
  proof add_up_in_any_order(turns, ranges)
  prove every at, range in ranges {
    range == running(turbines[at]) or (range == stopped and turbines[at].minimum_kw > 0)
  }

  given = share_out(allowance, ranges)
  prove ranges_of(turbines, given) == ranges
  proof deciding_in_turn_spares(histories, turbines, turns, given)
  proof marked_go_first(histories, turbines, turns, given)
  proof least_stopped_go_first(histories, turbines, turns, given)
  proof if are_all_new(histories) { queue_is_the_list(histories, turbines, turns, given) }
  given
}

// The stages are decided in this order. A reserve stays at 0 if it can, and any other turbine runs
// if it can.
table Stage         | order: Int {
  marked_not_idle   | 0
  marked_idle       | 1
  unmarked_not_idle | 2
  reserve           | 3
}

// A mark isn't reason enough to start a turbine while the running ones can carry on.
table stage_of(is_marked: Bool, was_idle: Bool, carries_on: Bool) -> Stage {
  true | false | _     => :marked_not_idle
  true | true  | false => :marked_idle
  _    | false | _     => :unmarked_not_idle
  _    | true  | _     => :reserve
}

// A turbine's position in its farm's list, and what sets its turn to be decided.
data Turn { at: Int, stage: Stage, stopped_minutes: Int }

// Unmarked turbines take turns to stop. Marked ones don't, since that would stop them all.
fn Turn.is_queued_before(self, other: Turn) -> Bool {
  if @stopped_minutes == other.stopped_minutes { return @at < other.at }
  if @stage is :marked_not_idle | :marked_idle { return @stopped_minutes < other.stopped_minutes }
  @stopped_minutes > other.stopped_minutes
}

// Each stage is decided in the queue's order, except the last, which goes from the queue's back.
fn Turn.comes_before(self, other: Turn) -> Bool {
  if @stage != other.stage { return @stage.order < other.stage.order }
  if @stage is :reserve { other.is_queued_before(self) } else { @is_queued_before(other) }
}

// Each position below `count` has one turn.
spec fn are_one_each(turns: [Turn], count: Int) -> Bool {
  turns.size == count
    and is_permutation(turns.map(turn => turn.at), range_list(0, count))
    and (every turn in turns { 0 <= turn.at < count })
    and (every at in 0..count {
      any turn in turns { turn.at == at }
    })
    and turns.all_distinct(turn => turn.at)
}

spec fn are_turns_of(
  turns: [Turn],
  histories: [History],
  turbines: [Turbine],
  allowance: Int,
) -> Bool {
  carries_on = can_carry_on(turbines, were_running(histories), allowance)
  histories.size == turbines.size
    and are_one_each(turns, turbines.size)
    and turns.sorted((a, b) => a.comes_before(b))
    and every turn in turns {
      turbine = turbines[turn.at]
      turn.stage == stage_of(turbine.keep_running, is_idle(turbine, histories[turn.at]), carries_on)
        and turn.stopped_minutes == histories[turn.at].stopped_minutes
    }
}

fn turns_of(histories: [History], turbines: [Turbine], allowance: Kilowatts) -> List<Turn> {
  proved require histories.size == turbines.size, full_output(turbines) <= max_kw
  claim are_turns_of(result, histories, turbines, allowance)

  carries_on = needs_no_change(histories, turbines, allowance)
  var turns = List.filled_by(turbines.size, at => Turn {
    at,
    stage: stage_of(turbines[at].keep_running, is_idle(turbines[at], histories[at]), carries_on),
    stopped_minutes: histories[at].stopped_minutes,
  })

  spec listed = turns
  turns.sort_with((a, b) => a.comes_before(b))
  proof permutation_map(turns, listed, turn => turn.at)
  prove listed.map(turn => turn.at) == range_list(0, turbines.size)
  turns
}
