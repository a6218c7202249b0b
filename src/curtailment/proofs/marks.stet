// Why deciding the marked turbines first keeps them running.

part of dispatch

proof fn within_ranges(turbines: [Turbine], targets: [Int]) {
  require can_follow(turbines, targets)
  claim least(ranges_of(turbines, targets)) <= targets.sum() <= most(ranges_of(turbines, targets))
}

// Any other way to run a turbine that stopped in its turn stops one whose turn was earlier.
proof fn displaces_an_earlier(
  turbines: [Turbine],
  turns: [Turn],
  targets: [Int],
  others: [Int],
  at: Int,
) {
  require are_one_each(turns, turbines.size), turns.sorted((a, b) => a.comes_before(b))
  require can_follow(turbines, targets), are_decided_in(turns, turbines, targets)
  require meet_alike(turbines, targets, others)
  require 0 <= at < turns.size, turns[at].stage is not :reserve
  require runs_only_in(others, targets, turbines, turns[at].at)
  claim any earlier in 0..at { runs_only_in(targets, others, turbines, turns[earlier].at) }

  if every earlier in 0..at {
    not runs_only_in(targets, others, turbines, turns[earlier].at)
  } {
    reserves_come_last(turns)
    within_ranges(turbines, others)
    add_up_in_any_order(turns, ranges_of(turbines, others))
    gets_preferred(
      turns.map(turn => turbines[turn.at]),
      turns.map(turn => ranges_of(turbines, targets)[turn.at]),
      turns.map(turn => ranges_of(turbines, others)[turn.at]),
      turns.count(turn => turn.stage is not :reserve),
      targets.sum(),
      at + 1,
    )
    prove ranges_of(turbines, targets)[turns[at].at] == ranges_of(turbines, others)[turns[at].at]
  }
}

proof fn marked_go_first(histories: [History], turbines: [Turbine], turns: [Turn], targets: [Int]) {
  require are_turns_of(turns, histories, turbines, targets.sum()), can_follow(turbines, targets)
  require are_decided_in(turns, turbines, targets)
  claim spare_the_marked(turbines, were_running(histories), targets)

  prove every at, turn in turns {
    if turn.stage is :marked_not_idle | :marked_idle {
      stops_only_for_marked(turbines, targets, turn.at)
    }
  } by {
    if turn.stage is :marked_not_idle | :marked_idle {
      prove every others: List<Int> {
        if meet_alike(turbines, targets, others)
            and runs_only_in(others, targets, turbines, turn.at) {
          any other, turbine in turbines {
            turbine.keep_running and runs_only_in(targets, others, turbines, other)
          }
        }
      } by {
        displaces_an_earlier(turbines, turns, targets, others, at)
      }
    }
  }
}

proof fn least_stopped_go_first(
  histories: [History],
  turbines: [Turbine],
  turns: [Turn],
  targets: [Int],
) {
  require are_turns_of(turns, histories, turbines, targets.sum()), can_follow(turbines, targets)
  require are_decided_in(turns, turbines, targets)
  claim spare_the_least_stopped(
    turbines,
    were_running(histories),
    minutes_stopped(histories),
    targets,
  )

  ran_before = were_running(histories)
  minutes = minutes_stopped(histories)
  prove every others: List<Int>, at: Int {
    if meet_alike(turbines, targets, others)
        and runs_only_in(others, targets, turbines, at)
        and turbines[at].keep_running
        and ran_before[at] {
      any ahead, turbine in turbines {
        runs_only_in(targets, others, turbines, ahead)
          and turbine.keep_running
          and ran_before[ahead]
          and (minutes[ahead] < minutes[at] or (minutes[ahead] == minutes[at] and ahead < at))
      }
    }
  } by {
    displaces_an_earlier(
      turbines,
      turns,
      targets,
      others,
      turns.find_where(turn => turn.at == at) else 0,
    )
  }
}

proof fn queue_is_the_list(
  histories: [History],
  turbines: [Turbine],
  turns: [Turn],
  targets: [Int],
) {
  require are_all_new(histories)
  require are_turns_of(turns, histories, turbines, targets.sum()), can_follow(turbines, targets)
  require are_decided_in(turns, turbines, targets)
  claim stop_marked_last(turbines, targets)

  prove every others: List<Int>, at: Int {
    if meet_alike(turbines, targets, others) and runs_only_in(others, targets, turbines, at) {
      any ahead, turbine in turbines {
        runs_only_in(targets, others, turbines, ahead)
          and if turbine.keep_running == turbines[at].keep_running {
            ahead < at
          } else {
            turbine.keep_running
          }
      }
    }
  } by {
    displaces_an_earlier(
      turbines,
      turns,
      targets,
      others,
      turns.find_where(turn => turn.at == at) else 0,
    )
  }
}
