// Why deciding the turbines in the queue's order, or the list's, keeps the rules for which stop.

part of dispatch

proof fn the_queue_keeps_the_stop_rules(
  histories: [History],
  turbines: [Turbine],
  turns: [Turn],
  targets: [Int],
) {
  require are_turns_of(turns, histories, turbines, targets.sum()), can_follow(turbines, targets)
  require are_decided_in(turns, turbines, targets)
  claim keep_outage_stop_rules(turbines, pasts_of(histories), targets)
  claim if are_all_new(histories) { favor_the_first_listed(turbines, targets) }

  the_queue_carries_on(histories, turbines, turns, targets)

  // Each of the other rules favors turbines whose turns come earlier.
  the_queue_favors_earlier_turns(turbines, turns, targets)
}

proof fn the_queue_favors_earlier_turns(turbines: [Turbine], turns: [Turn], targets: [Int]) {
  require are_one_each(turns, turbines.size), turns.sorted((a, b) => a.comes_before(b))
  require can_follow(turbines, targets), are_decided_in(turns, turbines, targets)
  claim every others: List<Int>, at: Int {
    if could_run_instead(turbines, targets, others, at) {
      any turn in turns {
        turn.at == at
          and (turn.stage is :reserve or any earlier in turns {
            earlier.comes_before(turn) and runs_only_in(targets, others, turbines, earlier.at)
          })
      }
    }
  } by {
    if could_run_instead(turbines, targets, others, at) {
      place = turns.find_where(turn => turn.at == at) else 0
      if turns[place].stage is not :reserve {
        displaces_an_earlier(turbines, turns, targets, others, place)
      }
    }
  }
}

proof fn the_list_favors_the_first_listed(turbines: [Turbine], targets: [Int]) {
  require every turbine in turbines { not turbine.keep_running }
  require can_follow(turbines, targets)
  require are_stops_needed(
    turbines,
    ranges_of(turbines, targets),
    turbines.size,
    targets.sum(),
    targets.sum(),
  )
  claim favor_the_first_listed(turbines, targets)

  prove every others: List<Int>, at: Int {
    if could_run_instead(turbines, targets, others, at) {
      any earlier in 0..at { runs_only_in(targets, others, turbines, earlier) }
    }
  } by {
    if every earlier in 0..at { not runs_only_in(targets, others, turbines, earlier) } {
      within_ranges(turbines, others)
      gets_preferred(
        turbines,
        ranges_of(turbines, targets),
        ranges_of(turbines, others),
        turbines.size,
        targets.sum(),
        at + 1,
      )
    }
  }
}

proof fn within_ranges(turbines: [Turbine], targets: [Int]) {
  require can_follow(turbines, targets)
  claim least(ranges_of(turbines, targets)) <= targets.sum() <= most(ranges_of(turbines, targets))
}

// Any other way to run a turbine that stopped in its turn stops one whose turn was earlier.
proof fn displaces_an_earlier(
  turbines: [Turbine],
  turns: [Turn],
  targets: [Int],
  others: [Int],
  at: Int,
) {
  require are_one_each(turns, turbines.size), turns.sorted((a, b) => a.comes_before(b))
  require can_follow(turbines, targets), are_decided_in(turns, turbines, targets)
  require 0 <= at < turns.size, turns[at].stage is not :reserve
  require could_run_instead(turbines, targets, others, turns[at].at)
  claim any earlier in 0..at { runs_only_in(targets, others, turbines, turns[earlier].at) }

  if every earlier in 0..at {
    not runs_only_in(targets, others, turbines, turns[earlier].at)
  } {
    reserves_come_last(turns)
    within_ranges(turbines, others)
    add_up_in_any_order(turns, ranges_of(turbines, others))
    gets_preferred(
      turns.map(turn => turbines[turn.at]),
      turns.map(turn => ranges_of(turbines, targets)[turn.at]),
      turns.map(turn => ranges_of(turbines, others)[turn.at]),
      turns.count(turn => turn.stage is not :reserve),
      targets.sum(),
      at + 1,
    )
    prove ranges_of(turbines, targets)[turns[at].at] == ranges_of(turbines, others)[turns[at].at]
  }
}

proof fn the_queue_carries_on(
  histories: [History],
  turbines: [Turbine],
  turns: [Turn],
  targets: [Int],
) {
  require are_turns_of(turns, histories, turbines, targets.sum()), can_follow(turbines, targets)
  require are_decided_in(turns, turbines, targets)
  claim carry_on_if_they_can(turbines, pasts_of(histories), targets)

  pasts = pasts_of(histories)
  kept = range_list(0, turbines.size)
    .map(at => range_if(pasts.get(at)?.was_running == true, turbines[at]))

  // This also has the turbines with no minimum that were at 0, which can only widen the range.
  preferred = range_list(0, turbines.size)
    .map(at => range_if(not is_idle(turbines[at], histories[at]), turbines[at]))
  prove least(preferred) <= least(kept) and most(kept) <= most(preferred)
  if least(kept) <= targets.sum() <= most(kept) {
    reserves_come_last(turns)
    add_up_in_any_order(turns, preferred)
    gets_preferred(
      turns.map(turn => turbines[turn.at]),
      turns.map(turn => ranges_of(turbines, targets)[turn.at]),
      turns.map(turn => preferred[turn.at]),
      turns.count(turn => turn.stage is not :reserve),
      targets.sum(),
      turns.size,
    )
    prove every turn in turns { ranges_of(turbines, targets)[turn.at] == preferred[turn.at] }
  }
}
