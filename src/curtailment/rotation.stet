// Chooses which turbines run in a period of an outage, so that they take turns to stop, and none
// stops or starts needlessly.

part of dispatch

// What a turbine has been through in the outage so far.
pub data History {
  was_off: Bool = false,  // its target in the period before was 0, for whatever reason
  stops: Int = 0,
  stopped_minutes: Int = 0,
}

fn is_idle(turbine: Turbine, history: History) -> Bool {
  turbine.minimum_kw > 0 and history.was_off
}

// Returns a target for each turbine, given a history for each.
pub fn targets_after(histories: [History], turbines: [Turbine], allowance: Kilowatts) -> List<Int> {
  proved require histories.size == turbines.size
  proved require full_output(turbines) <= max_kw, can_give(turbines, allowance, allowance)

  turns = turns_of(histories, turbines)
  in_turn = turns.map(turn => turbines[turn.at])
  first_idle = turns.partition_point(turn => not turn.is_idle)
  chosen = choose_ranges(in_turn, in_turn.size, first_idle, Totals.of([]), allowance, allowance)

  // The odd kilowatts go by the listed order, and not by the queue's.
  var ranges = List.filled(turbines.size, stopped)
  for done, turn in turns { ranges[turn.at] = chosen[done] }
  share_out(allowance, ranges)
}

// A turbine's position in its farm's list, and what sets its turn to be decided.
data Turn { at: Int, is_idle: Bool, stopped_minutes: Int }

fn Turn.is_queued_before(self, other: Turn) -> Bool {
  if @stopped_minutes == other.stopped_minutes { return @at < other.at }
  @stopped_minutes > other.stopped_minutes
}

// Those that aren't idle are decided in the queue's order, and then the idle ones from its back.
fn Turn.comes_before(self, other: Turn) -> Bool {
  if @is_idle != other.is_idle { return other.is_idle }
  if @is_idle { other.is_queued_before(self) } else { @is_queued_before(other) }
}

fn turns_of(histories: [History], turbines: [Turbine]) -> List<Turn> {
  proved require histories.size == turbines.size

  var turns = List.filled_by(turbines.size, at => Turn {
    at,
    is_idle: is_idle(turbines[at], histories[at]),
    stopped_minutes: histories[at].stopped_minutes,
  })

  turns.sort_with((a, b) => a.comes_before(b))
  turns
}
