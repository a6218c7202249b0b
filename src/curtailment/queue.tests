// A slow and obvious choice of which turbines run, in the owner's words. It shares no logic with
// the library.
import ./curtailment { Outage, PeriodPlan, plan, plan_outage }
import ./dispatch { History, targets, targets_after }
import ./samples { SmallScenario, SmallTurbines, every_total, turbines_of, with_marks }
import ./turbines { Turbine }

type Choice = undecided | runs | stops

// Tries both choices for each turbine that's undecided.
fn can_still_meet(allowance: Int, turbines: [Turbine], choices: [Choice]) -> Bool {
  var sums: List<(Int, Int)> = [(0, 0)]
  for at, turbine in turbines {
    with_it = sums.map(((low, high)) => (low + turbine.minimum_kw, high + turbine.available_kw))
    match choices[at] {
      :undecided => sums += with_it
      :runs => sums = with_it
      :stops => {}
    }
  }

  sums.any(((low, high)) => low <= allowance <= high)
}

fn choose(histories: [History], turbines: [Turbine], allowance: Int) -> List<Choice> {
  var choices = turbines.map(turbine => if turbine.available_kw < max(turbine.minimum_kw, 1) {
    Choice.stops
  } else {
    Choice.undecided
  })

  idle = List.filled_by(turbines.size, at => turbines[at].minimum_kw > 0 and histories[at].was_off)
  queue = List
    .filled_by(turbines.size, at => at)
    .filter(at => choices[at] is :undecided)
    .sorted_by(at => (-histories[at].stopped_minutes, at))

  // By rule 9, no turbine starts if those that were running can meet the allowance.
  as_before = List.filled_by(
    turbines.size,
    at => if histories[at].was_off or choices[at] is :stops { Choice.stops } else { Choice.runs },
  )

  marked = queue
    .filter(at => turbines[at].keep_running)
    .sorted_by(at => (histories[at].stopped_minutes, at))
  var wanted = marked.filter(at => not idle[at])
  if not can_still_meet(allowance, turbines, as_before) { wanted += marked.filter(at => idle[at]) }
  wanted += queue.filter(at => not idle[at] and not marked.has(at))
  for at in wanted {
    choices[at] = :runs
    if not can_still_meet(allowance, turbines, choices) { choices[at] = :stops }
  }

  for at in queue.filter(at => not wanted.has(at)).reversed() {
    choices[at] = :stops
    if not can_still_meet(allowance, turbines, choices) { choices[at] = :runs }
  }

  choices
}

fn model_targets(histories: [History], turbines: [Turbine], allowance: Int) -> List<Int> {
  var given = List.filled(turbines.size, 0), widths = List.filled(turbines.size, 0)
  for at, choice in choose(histories, turbines, allowance) {
    if choice is :stops { continue }
    given[at] = turbines[at].minimum_kw
    widths[at] = turbines[at].available_kw - turbines[at].minimum_kw
  }

  (rest, whole) = (allowance - given.sum(), widths.sum())
  if whole == 0 { return given }
  for at in 0..given.size {
    given[at] += rest * widths[..at + 1].sum() / whole - rest * widths[..at].sum() / whole
  }

  given
}

type FewMinutes = Int where 0 <= it <= 2

test "targets agree with the model, whatever the turbines have been through" (
  samples: SmallTurbines,
  were_off: [Bool; 6],
  minutes: [FewMinutes; 6],
  marks: [Bool; 6],
) {
  unmarked = turbines_of(samples)
  histories = List.filled_by(unmarked.size, at => History {
    was_off: were_off[at],
    stopped_minutes: minutes[at],
  })

  for turbines in [unmarked, with_marks(unmarked, marks)] {
    for allowance in every_total(turbines) {
      expect targets_after(histories, turbines, allowance)
        == model_targets(histories, turbines, allowance)
    }
  }
}

test "with no history, the targets are those of a scenario alone" (samples: SmallTurbines) {
  turbines = turbines_of(samples)
  for allowance in every_total(turbines) {
    expect targets_after(turbines.map(_ => History {}), turbines, allowance)
      == targets(turbines, allowance)
  }
}

test "a scenario alone agrees with the model, whichever turbines are marked" (
  samples: SmallTurbines,
  marks: [Bool; 6],
) {
  turbines = with_marks(turbines_of(samples), marks)
  for allowance in every_total(turbines) {
    expect targets(turbines, allowance)
      == model_targets(turbines.map(_ => History {}), turbines, allowance)
  }
}

fn history_from(earlier: [PeriodPlan], farm: Int, turbine: Int) -> History {
  History {
    was_off: earlier.last() is some(last)
      and last.plan.farms[farm].turbines[turbine].target_kw == 0,
    stopped_minutes: earlier
      .filter(period => period.plan.farms[farm].turbines[turbine].status is :stopped)
      .sum(period => Int(period.minutes)),
  }
}

fn expect_periods_as_model(outage: Outage) {
  periods = plan_outage(outage).periods
  expect periods.size == outage.periods.size
  var scenario = outage.scenario
  for done, period in periods {
    scenario = outage.periods[done].applied_to(scenario)
    alone = plan(scenario)
    expect period.plan.cables == alone.cables
    for at, farm in scenario.farms {
      planned = period.plan.farms[at]
      expect planned.allowance_kw == alone.farms[at].allowance_kw
      expect planned.bottleneck == alone.farms[at].bottleneck

      histories =
        List.filled_by(farm.turbines.size, turbine => history_from(periods[..done], at, turbine))
      expect planned.turbines.map(turbine => turbine.target_kw)
        == model_targets(histories, farm.turbines, planned.allowance_kw)
    }
  }
}

test "each period is its scenario's own plan, with the model's targets" (
  sample: SmallScenario,
  seed: u64,
) {
  expect_periods_as_model(sample.outage(seed))
}

test "marks last through an outage, and change only which turbines run" (
  sample: SmallScenario,
  seed: u64,
  marks: [[Bool; 6]; 6],
) {
  var outage = sample.outage(seed)
  unmarked = plan_outage(outage)
  for at, edit farm in outage.scenario.farms {
    farm.turbines = with_marks(farm.turbines, marks[at])
  }

  expect_periods_as_model(outage)

  marked = plan_outage(outage)
  expect marked.cables == unmarked.cables
  for at, period in marked.periods {
    expect period.plan.farms.map(farm => (farm.allowance_kw, farm.bottleneck))
      == unmarked.periods[at].plan.farms.map(farm => (farm.allowance_kw, farm.bottleneck))
  }
}
