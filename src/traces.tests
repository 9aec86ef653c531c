import ./samples { Step, degrees_at, trace_of, trace_of_steps }

test "time molten adds up every spell, and leaves out the dip between them" {
  spells =
    molten_spells(trace_of([(0, 207), (10, 227), (20, 237), (30, 197), (40, 237), (50, 187)]), 217)
  expect spells == [Spell { start: 5, end: 25 }, Spell { start: 35, end: 44 }]
  expect total_time(spells) == 29
}

test "resting on the melting point isn't being above it" {
  expect molten_spells(trace_of([(0, 200), (10, 217), (20, 217), (30, 200)]), 217).is_empty()
}

test "the soak leaves out cooling, and a dip after the solder has melted" {
  trace =
    trace_of([(0, 100), (100, 200), (110, 220), (111, 220), (120, 180), (130, 240), (200, 100)])
  expect soak_spells(trace, 150, 200, 217) == [Spell { start: 50, end: 100 }]
}

test "the soak runs to the peak if no two readings in a row are molten" {
  trace = trace_of([(0, 100), (100, 200), (110, 220), (120, 180), (130, 240), (200, 100)])
  expect soak_spells(trace, 150, 200, 217)
    == [Spell { start: 50, end: 100 }, Spell { start: 115, end: 123.333 }]
}

test "the soak of a probe that never melts ends at its peak" {
  trace = trace_of([(0, 100), (80, 180), (160, 100)])
  expect soak_spells(trace, 150, 200, 217) == [Spell { start: 50, end: 80 }]
}

type Second = Int where 0 <= it <= 340
type Degrees = Int where 0 <= it <= 400

test "one noisy sample, anywhere, only changes the soak by the two steps beside it" (
  second: Second,
  degrees: Degrees,
) {
  var readings = samples.good_run()
  readings[second].temperature = Amount(degrees)
  expect 98 <= total_time(soak_spells(readings, 150, 200, 217)) <= 102
}

test "one step can cross the whole soak" {
  expect soak_spells(trace_of([(0, 100), (15, 250)]), 150, 200, 217)
    == [Spell { start: 5, end: 10 }]
}

expect find_peak(trace_of([(0, 20), (1, 240), (2, 240), (3, 20)])) == 1

test "the spells agree with looking at every millisecond" (steps: List<Step>) {
  trace = trace_of_steps(steps.first_items(12))
  var soak_end = trace[find_peak(trace)].time, molten = 0, soak = 0
  for i in reverse 1..trace.size {
    if trace[i - 1].temperature > 210 and trace[i].temperature > 210 {
      soak_end = trace[i - 1].time
    }
  }

  for ms in 0..trace[trace.size - 1].time.units {
    seconds = (F64(ms) + 0.5) / 1000.0
    degrees = degrees_at(trace, seconds)
    if degrees > 210.0 { molten += 1 }
    if seconds < F64(soak_end) and 150.0 <= degrees <= 200.0 { soak += 1 }
  }

  // A crossing that's halfway through a millisecond may be counted on either side.
  expect (total_time(molten_spells(trace, 210)).units - molten).abs() < trace.size
  expect (total_time(soak_spells(trace, 150, 200, 210)).units - soak).abs() < trace.size
}
