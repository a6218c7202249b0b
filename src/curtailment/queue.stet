// Queues a farm's turbines by their marks and their histories, and has them decided in that order.
// In an outage every farm is queued, and in a scenario alone, only one that has a marked turbine.

part of dispatch

fn is_idle(turbine: Turbine, history: History) -> Bool {
  turbine.minimum_kw > 0 and history.was_off
}

fn needs_no_change(histories: [History], turbines: [Turbine], allowance: Kilowatts) -> Bool {
  proved require histories.size == turbines.size, full_output(turbines) <= max_kw
  claim result == can_carry_on(turbines, pasts_of(histories), allowance)

  kept = List.filled_by(turbines.size, at => range_if(not histories[at].was_off, turbines[at]))
  together = combined(kept)
  together.low <= allowance <= together.high
}

// Each turbine in its turn stops only if it has to, or if it's a reserve, starts only if it has to.
spec fn are_decided_in(turns: [Turn], turbines: [Turbine], targets: [Int]) -> Bool {
  if not every turn in turns { 0 <= turn.at < turbines.size } { return false }
  in_turn = turns.map(turn => turbines[turn.at])
  chosen = turns.map(turn => ranges_of(turbines, targets)[turn.at])
  first_reserve = turns.count(turn => turn.stage is not :reserve)
  are_stops_needed(in_turn, chosen, first_reserve, targets.sum(), targets.sum())
    and are_starts_needed(in_turn, chosen, first_reserve, targets.sum(), targets.sum())
}

// Returns a target for each turbine, given a history for each.
pub fn targets_after(histories: [History], turbines: [Turbine], allowance: Kilowatts) -> List<Int> {
  proved require histories.size == turbines.size
  proved require full_output(turbines) <= max_kw, can_give(turbines, allowance, allowance)
  claim can_follow(turbines, result)
  claim result.sum() == allowance
  claim share_by_range(turbines, result)
  claim are_decided_in(turns_of(histories, turbines, allowance), turbines, result)
  claim keep_outage_stop_rules(turbines, pasts_of(histories), result)
  claim if are_all_new(histories) { favor_the_first_listed(turbines, result) }

  // Totals can take minutes and gigabytes, and none are worked out for a farm that isn't cut.
  claim if allowance == full_output(turbines) { Totals.including_first never called }

  turns = turns_of(histories, turbines, allowance)
  in_turn = turns.map(turn => turbines[turn.at])
  first_reserve = turns.count(turn => turn.stage is not :reserve)
  proof reserves_come_last(turns)
  proof reordered(turns, turbines)
  proof gives_in_any_order(turbines, in_turn, allowance, allowance)
  chosen = ranges_for(in_turn, first_reserve, allowance)

  // The odd kilowatts go by the listed order, and not by the queue's.
  var ranges = List.filled(turbines.size, stopped)
  for done, turn in turns {
    invariant every earlier in 0..done { ranges[turns[earlier].at] == chosen[earlier] }

    ranges[turn.at] = chosen[done]
  }

  prove turns.map(turn => ranges[turn.at]) == chosen
  proof add_up_in_any_order(turns, ranges)
  prove every at, range in ranges {
    range == running(turbines[at]) or (range == stopped and turbines[at].minimum_kw > 0)
  }

  given = share_out(allowance, ranges)
  prove ranges_of(turbines, given) == ranges
  proof the_queue_keeps_the_stop_rules(histories, turbines, turns, given)
  given
}

// The stages are decided in this order. A reserve stays at 0 if it can, and any other turbine runs
// if it can.
table Stage         | order: Int {
  marked_not_idle   | 0
  marked_idle       | 1
  unmarked_not_idle | 2
  reserve           | 3
}

// A mark isn't reason enough to start a turbine while the running ones can carry on.
table stage_of(is_marked: Bool, was_idle: Bool, carries_on: Bool) -> Stage {
  true | false | _     => :marked_not_idle
  true | true  | false => :marked_idle
  _    | false | _     => :unmarked_not_idle
  _    | true  | _     => :reserve
}

// A turbine's position in its farm's list, and what sets its turn to be decided.
data Turn { at: Int, stage: Stage, stopped_minutes: Int }

// Unmarked turbines take turns to stop. Marked ones don't, since that would stop them all.
fn Turn.is_queued_before(self, other: Turn) -> Bool {
  if @stopped_minutes == other.stopped_minutes { return @at < other.at }
  if @stage is :marked_not_idle | :marked_idle { return @stopped_minutes < other.stopped_minutes }
  @stopped_minutes > other.stopped_minutes
}

// Each stage is decided in the queue's order, except the last, which goes from the queue's back.
fn Turn.comes_before(self, other: Turn) -> Bool {
  if @stage != other.stage { return @stage.order < other.stage.order }
  if @stage is :reserve { other.is_queued_before(self) } else { @is_queued_before(other) }
}

// Each position below `count` has one turn.
spec fn are_one_each(turns: [Turn], count: Int) -> Bool {
  turns.size == count
    and is_permutation(turns.map(turn => turn.at), range_list(0, count))
    and (every turn in turns { 0 <= turn.at < count })
    and (every at in 0..count {
      any turn in turns { turn.at == at }
    })
    and turns.all_distinct(turn => turn.at)
}

spec fn are_turns_of(
  turns: [Turn],
  histories: [History],
  turbines: [Turbine],
  allowance: Int,
) -> Bool {
  carries_on = can_carry_on(turbines, pasts_of(histories), allowance)
  histories.size == turbines.size
    and are_one_each(turns, turbines.size)
    and turns.sorted((a, b) => a.comes_before(b))
    and every turn in turns {
      turbine = turbines[turn.at]
      turn.stage == stage_of(turbine.keep_running, is_idle(turbine, histories[turn.at]), carries_on)
        and turn.stopped_minutes == histories[turn.at].stopped_minutes
    }
}

fn turns_of(histories: [History], turbines: [Turbine], allowance: Kilowatts) -> List<Turn> {
  proved require histories.size == turbines.size, full_output(turbines) <= max_kw
  claim are_turns_of(result, histories, turbines, allowance)

  carries_on = needs_no_change(histories, turbines, allowance)
  var turns = List.filled_by(turbines.size, at => Turn {
    at,
    stage: stage_of(turbines[at].keep_running, is_idle(turbines[at], histories[at]), carries_on),
    stopped_minutes: histories[at].stopped_minutes,
  })

  spec listed = turns
  turns.sort_with((a, b) => a.comes_before(b))
  proof permutation_map(turns, listed, turn => turn.at)
  prove listed.map(turn => turn.at) == range_list(0, turbines.size)
  turns
}
