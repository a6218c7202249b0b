// The rules for which of a farm's turbines stop, as the claims state them. A scenario that's
// planned alone has one, and a period of an outage has three. They leave out turbines with no
// minimum.

part of dispatch

// In a scenario alone, a turbine stops only for one that's ahead of it: any other way to meet the
// allowance that runs it stops one that's listed earlier. The marked ones count as listed first.
pub spec fn favor_the_first_listed(turbines: [Turbine], targets: [Int]) -> Bool {
  every others: List<Int>, at: Int {
    if could_run_instead(turbines, targets, others, at) {
      any ahead, turbine in turbines {
        runs_only_in(targets, others, turbines, ahead)
          and if turbine.keep_running == turbines[at].keep_running {
            ahead < at
          } else {
            turbine.keep_running
          }
      }
    }
  }
}

// What an outage's earlier periods show of a turbine. Before the first, each counts as running.
pub spec data Past { was_running: Bool, stopped_minutes: Int }

pub spec fn keep_outage_stop_rules(turbines: [Turbine], pasts: [Past], targets: [Int]) -> Bool {
  carry_on_if_they_can(turbines, pasts, targets)
    and favor_marked_over_unmarked(turbines, pasts, targets)
    and favor_the_least_stopped_mark(turbines, pasts, targets)
}

// If the running turbines can carry on, they're the only ones with a minimum that run.
spec fn carry_on_if_they_can(turbines: [Turbine], pasts: [Past], targets: [Int]) -> Bool {
  not can_carry_on(turbines, pasts, targets.sum()) or every at, turbine in turbines {
    if turbine.minimum_kw > 0 {
      ((targets.get(at) else 0) > 0)
        == (pasts.get(at)?.was_running == true and turbine.minimum_kw <= turbine.available_kw)
    }
  }
}

// A marked turbine stops for no unmarked one: any other way to meet the allowance that runs it
// stops a marked turbine. But one that was at 0 waits while the running ones can carry on.
spec fn favor_marked_over_unmarked(turbines: [Turbine], pasts: [Past], targets: [Int]) -> Bool {
  every others: List<Int>, at: Int {
    waits = pasts.get(at)?.was_running == false and can_carry_on(turbines, pasts, targets.sum())
    if could_run_instead(turbines, targets, others, at)
        and turbines[at].keep_running
        and not waits {
      any ahead, turbine in turbines {
        runs_only_in(targets, others, turbines, ahead) and turbine.keep_running
      }
    }
  }
}

// A marked turbine that was running stops for none that's been stopped for longer. Any other way to
// meet the allowance that runs it stops a marked turbine that was running too, and that has fewer
// stopped minutes, or has as many and is listed earlier.
spec fn favor_the_least_stopped_mark(turbines: [Turbine], pasts: [Past], targets: [Int]) -> Bool {
  pasts.size == turbines.size and every others: List<Int>, at: Int {
    if could_run_instead(turbines, targets, others, at)
        and turbines[at].keep_running
        and pasts[at].was_running {
      any ahead, past in pasts {
        runs_only_in(targets, others, turbines, ahead)
          and turbines[ahead].keep_running
          and past.was_running
          and (past.stopped_minutes < pasts[at].stopped_minutes
            or (past.stopped_minutes == pasts[at].stopped_minutes and ahead < at))
      }
    }
  }
}

// A scenario alone needs no claim of its own about marks, since its one rule implies it.
pub proof fn the_listed_order_favors_marks(turbines: [Turbine], pasts: [Past], targets: [Int]) {
  require favor_the_first_listed(turbines, targets)
  claim favor_marked_over_unmarked(turbines, pasts, targets)
}

// The turbines that were running, and still have wind, can meet the allowance together.
spec fn can_carry_on(turbines: [Turbine], pasts: [Past], allowance: Int) -> Bool {
  kept = range_list(0, turbines.size)
    .map(at => range_if(pasts.get(at)?.was_running == true, turbines[at]))
  least(kept) <= allowance <= most(kept)
}

// `others` are another way to meet the allowance, and they run a turbine that `targets` stop.
spec fn could_run_instead(turbines: [Turbine], targets: [Int], others: [Int], at: Int) -> Bool {
  can_follow(turbines, others)
    and others.sum() == targets.sum()
    and runs_only_in(others, targets, turbines, at)
}

// The turbine has a minimum, and it runs with `targets` but is stopped with `others`.
spec fn runs_only_in(targets: [Int], others: [Int], turbines: [Turbine], at: Int) -> Bool {
  turbine = turbines.get(at) else return false
  turbine.minimum_kw > 0 and (targets.get(at) else 0) > 0 and others.get(at) == 0
}
