// What each turbine has been through in an outage so far. The queue goes by it, and the account
// reports it. An outage's histories are listed by farm, and then by turbine.
import ./curtailment { PeriodPlan, TurbinePlan, minutes_of, past_in }
import ./dispatch { Past }
import ./outage { Minutes, max_minutes }
import ./scenario { Scenario }

pub data History {
  was_off: Bool = false,  // its target in the period before was 0, for whatever reason
  stops: Int = 0,
  stopped_minutes: Int = 0,
}

pub fn new_histories(scenario: Scenario) -> List<List<History>> {
  claim are_for_turbines_of(result, scenario) and are_histories_of(result, [])

  scenario.farms.map(farm => List.filled(farm.turbines.size, History {}))
}

// Brings the histories up to date with the period that has just been added.
pub fn record_last_period(edit histories: List<List<History>>, periods: [PeriodPlan]) {
  proved require periods.size > 0, minutes_of(periods) <= max_minutes
  proved require are_histories_of(histories, periods[..periods.size - 1])
  proved require every at, own in histories {
    periods[periods.size - 1].plan.farms.get(at)?.turbines.size == own.size
  }

  claim are_histories_of(histories, periods)
  claim histories.size == old histories.size
    and every at, own in histories { own.size == (old histories)[at].size }

  last = periods[periods.size - 1]
  for at, edit own in histories {
    record_farm(edit own, last.plan.farms[at].turbines, last.minutes)
  }
}

fn record_farm(edit histories: List<History>, turbines: [TurbinePlan], minutes: Minutes) {
  proved require histories.size == turbines.size
  proved require every history in histories {
    history.stops <= history.stopped_minutes <= max_minutes
  }

  claim histories.size == turbines.size
  claim every at, history in histories {
    history == (old histories)[at].after(turbines[at], minutes)
  }

  for at, turbine in turbines { histories[at] = histories[at].after(turbine, minutes) }
}

fn History.after(self, turbine: TurbinePlan, minutes: Minutes) -> History {
  proved require @stops <= @stopped_minutes <= max_minutes

  var after = History { ..self, was_off: turbine.target_kw == 0 }
  if turbine.status is :stopped {
    after.stopped_minutes += minutes
    if not @was_off { after.stops += 1 }
  }

  after
}

// The histories agree with what the periods' plans show. The bounds keep the counts from
// overflowing.
pub spec fn are_histories_of(histories: [List<History>], periods: [PeriodPlan]) -> Bool {
  every farm, own in histories {
    every turbine, history in own {
      history.past() == past_in(periods, farm, turbine)
        and history.stops <= history.stopped_minutes <= minutes_of(periods)
    }
  }
}

// There's a history for each turbine of each farm.
pub spec fn are_for_turbines_of(histories: [List<History>], scenario: Scenario) -> Bool {
  histories.size == scenario.farms.size
    and every at, own in histories { own.size == scenario.farms[at].turbines.size }
}

pub spec fn History.past(self) -> Past {
  Past { was_running: not @was_off, stopped_minutes: @stopped_minutes }
}

pub spec fn pasts_of(histories: [History]) -> [Past] { histories.map(history => history.past()) }

pub spec fn are_all_new(histories: [History]) -> Bool {
  every history in histories { history == History {} }
}
