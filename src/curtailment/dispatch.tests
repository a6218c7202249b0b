import ./samples { SmallTurbines, every_total, turbine, turbines_of, with_marks }

test "equal turbines share a cut to the kilowatt" {
  three = [turbine(400, 1000), turbine(400, 1000), turbine(400, 1000)]
  expect targets(three, 3000) == [1000, 1000, 1000]
  expect targets(three, 2000) == [666, 667, 667]
  expect targets(three, 1200) == [400, 400, 400]
}

test "the last turbines stop when the allowance doesn't cover every minimum" {
  three = [turbine(400, 1000), turbine(400, 1000), turbine(400, 1000)]
  expect targets(three, 1199) == [599, 600, 0]
  expect targets(three, 799) == [799, 0, 0]
  expect targets(three, 0) == [0, 0, 0]
}

test "a turbine stays above its minimum while another can take the cut" {
  expect targets([turbine(800, 1000), turbine(200, 1000)], 1100) == [820, 280]
}

test "the first turbine stops if the allowance can't be met with it" {
  expect targets([turbine(600, 600), turbine(500, 500), turbine(500, 500)], 1000) == [0, 500, 500]
}

test "a turbine with too little wind stays stopped" {
  expect targets([turbine(500, 499), turbine(100, 300)], 300) == [0, 300]
}

test "every total is met, and no turbine stops whose minimum would fit" (samples: SmallTurbines) {
  turbines = turbines_of(samples)
  for allowance in every_total(turbines) {
    given = targets(turbines, allowance)
    expect given.sum() == allowance
    var minimums = 0
    for at, target in given {
      if target == 0 { continue }
      expect turbines[at].minimum_kw <= target <= turbines[at].available_kw
      minimums += turbines[at].minimum_kw
    }

    for at, target in given {
      if target == 0 and 0 < turbines[at].minimum_kw <= turbines[at].available_kw {
        expect minimums + turbines[at].minimum_kw > allowance
      }
    }
  }
}

test "the turbines that run are the first choice that works, in listed order" (
  samples: SmallTurbines,
) {
  // With a minimum above 0, a turbine runs exactly when it has a target.
  turbines = turbines_of(samples).map(sample => turbine(sample.minimum_kw + 1, sample.available_kw))
  for allowance in every_total(turbines) {
    var expected = List<Bool>()

    // Later choices prefer earlier turbines, so the last one that works is the one to expect.
    for choice in 0..1 << turbines.size {
      runs = List.filled_by(turbines.size, at => (choice >> (turbines.size - 1 - at)) % 2 == 1)
      var low = 0, high = 0, is_possible = true
      for at, candidate in turbines {
        if not runs[at] { continue }
        low += candidate.minimum_kw
        high += candidate.available_kw
        if candidate.minimum_kw > candidate.available_kw { is_possible = false }
      }

      if is_possible and low <= allowance <= high { expected = runs }
    }

    expect targets(turbines, allowance).map(target => target > 0) == expected
  }
}

test "a marked turbine stops only if no choice would run it beside the marked ones that do run" (
  samples: SmallTurbines,
  marks: [Bool; 6],
) {
  turbines = with_marks(turbines_of(samples), marks)
  for allowance in every_total(turbines) {
    given = targets(turbines, allowance)
    var kept = List<Turbine>(), spare = List<Turbine>()
    for at, each_turbine in turbines {
      if not each_turbine.keep_running {
        spare.push(each_turbine)
      } else if given[at] > 0 {
        kept.push(each_turbine)
      }
    }

    for at, missed in turbines {
      if not missed.keep_running or given[at] > 0 or not missed.can_run() { continue }
      low = kept.sum(other => Int(other.minimum_kw)) + missed.minimum_kw
      high = kept.sum(other => Int(other.available_kw)) + missed.available_kw
      expect not every_total(spare).any(total => low <= allowance - total <= high)
    }
  }
}

// Five of these are at most a terawatt.
type LargeKw = Int where 0 <= it <= 100_000_000

test "running turbines share in proportion to their ranges, at any size" (
  minimums: [LargeKw; 5],
  widths: [LargeKw; 5],
  part: u16,
) {
  turbines = List.filled_by(5, at => turbine(minimums[at], minimums[at] + widths[at]))
  whole = widths.sum(kw => Int(kw))
  rest = whole * Int(part) / 65_535
  given = targets(turbines, minimums.sum(kw => Int(kw)) + rest)
  for at, width in widths {
    extra = given[at] - minimums[at]
    expect if whole == 0 {
      extra == 0
    } else {
      rest * width / whole <= extra <= (rest * width).ceil_div(whole)
    }
  }
}

fn on(stopped_minutes: Int = 0) -> History { History { stopped_minutes } }
fn off(stopped_minutes: Int = 0) -> History { History { was_off: true, stopped_minutes } }

test "the turbine that's been stopped longest is the last to stop, and the first to start" {
  three = List.filled(3, turbine(400, 1000))
  expect targets_after([on(), on(), on(60)], three, 1000) == [500, 0, 500]
  expect targets_after([off(30), off(60), off(60)], three, 900) == [0, 900, 0]
}

test "an idle turbine starts only if it's needed, and one with no minimum is never idle" {
  turbines = [turbine(400, 1000), turbine(400, 1000), turbine(0, 600)]
  expect targets_after([off(60), on(), off()], turbines, 1000) == [0, 700, 300]
  expect targets_after([off(60), on(), off()], turbines, 1700) == [700, 700, 300]
}

test "once a turbine has to stop, the queue may start another to keep its first one running" {
  turbines = [turbine(600, 600), turbine(500, 500), turbine(500, 500), turbine(400, 400)]
  expect targets_after([on(), on(), on(), off()], turbines, 1000) == [600, 0, 0, 400]
}
