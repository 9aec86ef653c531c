import ./samples { Step, degrees_at, trace_of, trace_of_steps }
import ./traces { Reading }

// Warms by 2.5 degrees a second, with a reading each second.
fn steady_ramp() -> List<Reading> {
  List.filled_by(20, i => Reading {
    time: Amount(i),
    temperature: Amount.units(100_000 + 2500 * i),
  })
}

test "one noisy sample of any size, anywhere, doesn't change a ramp's rate" {
  var ramp = steady_ramp()
  ramp[each(0..20)].temperature += Amount(each(-80, -3, -1, 0, 1, 3, 80))
  expect fastest_warming(ramp, Amount.units(each(1000, 2000, 2400, 5000)))?.rate == 2.5
}

test "nor do several that are apart" {
  var ramp = steady_ramp()
  for index in [4, 9, 15] { ramp[index].temperature += 4 }
  expect fastest_warming(ramp, 2)?.rate == 2.5
}

// One degree a second, but five from 10 s to 14 s.
fn short_burst() -> List<Reading> {
  List.filled_by(30, i => Reading {
    time: Amount(i),
    temperature: Amount(i + 4 * (i - 10).clamp(0, 4)),
  })
}

test "a short burst shows in full over a short span, and is averaged over a long one" {
  burst = short_burst()
  expect fastest_warming(burst, 2) == Warming { spell: Spell { start: 11, end: 13 }, rate: 5 }
  expect fastest_warming(burst, 8)?.rate == 3
}

test "one noisy or missing sample, anywhere, neither lowers nor raises a short burst's rate" {
  for index in 0..30 {
    for halves in -60..=60 {
      var noisy = short_burst()
      noisy[index].temperature += Amount.units(500 * halves)
      expect fastest_warming(noisy, 2)?.rate == 5
    }

    var gapped = short_burst()
    _ = gapped.remove(index)
    expect fastest_warming(gapped, 2)?.rate == 5
  }
}

// What a part gains in each second, in degrees.
type Rises = List<Rise> where 3 <= it.size <= 12
type Rise = Int where -3 <= it <= 8

test "warming that two spans in a row both show is never missed, wherever it is" (rises: Rises) {
  trace = List.filled_by(rises.size + 1, second => Reading {
    time: Amount(second),
    temperature: Amount(25 + rises[..second].sum()),
  })

  warming = fastest_warming(trace, 1) else panic("it holds a span")

  // The last rise ends on the last reading, so it isn't a span.
  for i in 1..rises.size - 1 { expect warming.rate >= Amount(min(rises[i - 1], rises[i])) }
}

test "the span is a time, however unevenly the readings come" {
  trace = trace_of([(0, 20), (0.1, 20.2), (0.3, 20.6), (1.9, 23.8), (2, 24), (3.7, 27.4), (4, 28)])
  expect fastest_warming(trace, 2)?.rate == 2
}

expect fastest_warming(trace_of([(0, 20), (1, 21), (2, 22), (3, 23)]), 2) is none

test "the rate agrees with leaving out every reading in turn" (steps: List<Step>, step: Step) {
  trace = trace_of_steps(steps.first_items(12))
  span = Amount.units(150 * step.tenths_of_a_second)
  var best: F64? = none
  has_room = trace.size >= 4 and trace[1].time + span <= trace[trace.size - 2].time
  starts = trace
    .flat_map(reading => [Amount(reading.time), reading.time - span])
    .filter(start => has_room and trace[0].time <= start <= trace[trace.size - 2].time - span)
  for last in 2..trace.size {
    group = starts.filter(start => trace[last - 2].time <= start <= trace[last].time)
    if group.is_empty() { continue }
    var rate = F64.infinity()
    for left_out in 0..trace.size {
      var rest: List<Reading> = copy trace
      _ = rest.remove(left_out)
      var steepest = -F64.infinity()
      for start in group.filter(each => each >= rest[0].time) {
        rise = degrees_at(rest, F64(start + span)) - degrees_at(rest, F64(start))
        steepest = max(steepest, rise / F64(span))
      }

      rate = min(rate, steepest)
    }

    best = max(best else rate, rate)
  }

  warming = fastest_warming(trace, span)
  expect (warming is none) == (best is none)

  // Each end, and then the rate, is rounded to a thousandth.
  if warming is some(found) and best is some(expected) {
    expect (F64(found.rate) - expected).abs() <= 0.001 / F64(span) + 0.0005
  }
}
