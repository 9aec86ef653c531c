// The warming rate: the steepest rise over a span that no one noisy reading accounts for.
//
// Spans are weighed in overlapping groups. A group has those that start from one reading to the
// second after it, so there's one for each three readings in a row. Each group leaves out the one
// reading that lowers its steepest span the most, and the rate comes from the group that's then
// the steepest.
//
// If the whole trace could leave out only one reading, a second noisy one would set the rate. If
// each span chose its own, noise could hide a short burst. It could spoil the one span that's
// wholly inside the burst, while the others were let off a good reading at its corners.
part lemmas/rates

import ./rises { Ends, holds_span, level_without, no_reading, rise_without, span_starts, spans_of }
import ./traces { Spell, Trace }
import ./units { Amount, Span, nearest }

// The steepest part of a trace, and its rate in degrees a second.
pub data Warming { spell: Spell, rate: Amount }

// The thousandths of a degree that the trace gains over a span, without the reading at `left_out`.
spec fn gain(trace: Trace, ends: Ends, left_out: Int) -> Int {
  opaque
  level_without(trace, ends.to, left_out) - level_without(trace, ends.from, left_out)
}

spec fn gains_at_most(trace: Trace, ends: Ends, left_out: Int, rise: Int) -> Bool {
  if ends.remains_without(left_out) { gain(trace, ends, left_out) <= rise }
}

spec fn gains_at_least(trace: Trace, ends: Ends, left_out: Int, rise: Int) -> Bool {
  ends.remains_without(left_out) and gain(trace, ends, left_out) >= rise
}

// Whichever reading is left out, one of the spans still gains `rise`.
spec fn survives_noise(trace: Trace, spans: [Ends], rise: Int) -> Bool {
  every noisy in 0..trace.size {
    any ends in spans { gains_at_least(trace, ends, noisy, rise) }
  }
}

// With one reading left out, no span in the group that ends at `last` gains more than `rise`.
spec fn is_capped_without(
  trace: Trace,
  spans: [Ends],
  last: Int,
  left_out: Int,
  rise: Int,
) -> Bool {
  2 <= last < trace.size and every ends in spans {
    if trace[last - 2].time <= ends.from.time <= trace[last].time {
      gains_at_most(trace, ends, left_out, rise)
    }
  }
}

// All that's steeper than `rise` in that group can be put down to a single reading.
spec fn is_capped(trace: Trace, spans: [Ends], last: Int, rise: Int) -> Bool {
  any left_out: Int { is_capped_without(trace, spans, last, left_out, rise) }
}

// Whether `rate` is `rise` over `span`, to the nearest thousandth.
spec fn is_rate_of(rate: Amount, rise: Amount, span: Span) -> Bool {
  (2 * rate.units * span.units - 2000 * rise.units).abs() <= span.units
}

// The rise over one span, without the reading at `left_out`.
data Climb { ends: Ends, left_out: Int, rise: Amount }

fn climb_without(trace: Trace, ends: Ends, left_out: Int) -> Climb {
  claim result.ends == ends and result.left_out == left_out
  claim result.rise.units == gain(trace, ends, left_out)

  Climb { ends, left_out, rise: rise_without(trace, ends.from, ends.to, left_out) }
}

// Returns the steepest of `spans` with one reading left out, or the last of them if there's a tie.
fn steepest_without(trace: Trace, spans: [Ends], left_out: Int) -> Climb {
  proved require spans.size > 0 and spans[spans.size - 1].remains_without(left_out)
  claim spans.has(result.ends) and result.left_out == left_out
  claim result.ends.remains_without(left_out)
  claim result.rise.units == gain(trace, result.ends, left_out)
  claim every ends in spans { gains_at_most(trace, ends, left_out, result.rise.units) }

  var steepest = climb_without(trace, spans[spans.size - 1], left_out)
  for at in reverse 0..spans.size - 1 {
    if left_out == 0 and spans[at].from.index == 0 { continue }  // It goes with the first reading.
    climb = climb_without(trace, spans[at], left_out)
    if climb.rise > steepest.rise { steepest = climb }
  }

  steepest
}

// Returns the steepest of a group's `spans`, without the one reading that adds the most to that.
fn group_climb(trace: Trace, spans: [Ends]) -> Climb {
  proved require spans.size > 0 and spans[spans.size - 1].from.index > 0
  claim spans.has(result.ends) and result.ends.remains_without(result.left_out)
  claim result.rise.units == gain(trace, result.ends, result.left_out)
  claim every ends in spans {
    gains_at_most(trace, ends, result.left_out, result.rise.units)
  }

  claim survives_noise(trace, spans, result.rise.units)

  whole = steepest_without(trace, spans, left_out: no_reading)
  Ends { from, to } = whole.ends
  suspects: [Int; 4] = [from.index, from.index + 1, to.index, to.index + 1]
  var least = whole
  for at, left_out in suspects {
    invariant spans.has(least.ends) and least.rise <= whole.rise
    invariant every i in 0..at {
      any ends in spans { gains_at_least(trace, ends, suspects[i], least.rise.units) }
    }

    other = steepest_without(trace, spans, left_out)
    if other.rise < least.rise { least = other }
  }

  // Without any other reading, the steepest span is as steep as it was.
  proof others_make_no_difference(trace, whole.ends)
  least
}

// Returns the steepest climb of any group. The group that ends at the reading `last` is
// `spans[low..high]`.
fn steepest_climb(trace: Trace, spans: [Ends]) -> Climb? {
  proved require every j in 0..spans.size {
    every i in 0..j { spans[i].from.time < spans[j].from.time }
  }

  // The first group has a span that remains without the first reading, as all of the others do.
  proved require spans.size == 0
    or (trace.size > 1 and any ends in spans { ends.from.time == trace[1].time })
  proved require every ends in spans {
    ends.from.index > 0 or (trace.size > 1 and ends.from.time < trace[1].time)
  }

  claim if result is some(climb) {
    spans.has(climb.ends)
      and climb.ends.remains_without(climb.left_out)
      and climb.rise.units == gain(trace, climb.ends, climb.left_out)
      and survives_noise(trace, spans, climb.rise.units)
      and every last in 2..trace.size { is_capped(trace, spans, last, climb.rise.units) }
  }

  claim if result is none and trace.size > 2 {
    every ends in spans {
      not (trace[0].time <= ends.from.time <= trace[trace.size - 1].time)
    }
  }

  var steepest: Climb? = none, low = 0, high = 0
  for last in 2..trace.size {
    invariant every i in 0..low { last > 2 and spans[i].from.time < trace[last - 3].time }

    invariant if steepest is some(climb) {
      every done in 2..last { is_capped(trace, spans, done, climb.rise.units) }
    }

    invariant if steepest is none and last > 2 {
      every ends in spans {
        not (trace[0].time <= ends.from.time <= trace[last - 1].time)
      }
    }

    while low < spans.size and spans[low].from.time < trace[last - 2].time { low += 1 }
    while high < spans.size and spans[high].from.time <= trace[last].time { high += 1 }
    if low >= high { continue }

    climb = group_climb(trace, spans[low..high])
    if steepest is some(other) and climb.rise <= other.rise { continue }

    // The earlier groups were capped by a lower rise, or had no spans.
    prove every done in 2..last { is_capped(trace, spans, done, climb.rise.units) } by {
      if steepest is some(other) {
        stays_capped(trace, spans, done, other.rise.units, climb.rise.units)
      } else {
        traces.in_order(trace, 0, done - 2)
      }
    }

    steepest = climb
  }

  steepest
}

// Returns none if the trace is too short to hold the span.
pub fn fastest_warming(trace: Trace, span: Span) -> Warming? {
  claim (result is not none) == holds_span(trace, span)
  claim if result is some(warming) { warming.spell.end - warming.spell.start == span }

  // No one reading sets the rate: without it, some span is still as steep. Nor is the rate too low:
  // all that's steeper in a group of spans can be put down to a single reading.
  claim if result is some(warming) {
    spans = spans_of(trace, span)
    any climb: Climb {
      is_rate_of(warming.rate, climb.rise, span)
        and spans.has(climb.ends)
        and climb.ends.remains_without(climb.left_out)
        and climb.ends.from.time == warming.spell.start
        and climb.rise.units == gain(trace, climb.ends, climb.left_out)
        and survives_noise(trace, spans, climb.rise.units)
        and every last in 2..trace.size { is_capped(trace, spans, last, climb.rise.units) }
    }
  }

  // No warming goes unweighed, however early: each reading starts a span, if there's room for one.
  claim if result is not none {
    every reading in trace {
      if reading.time.units + span.units <= trace[trace.size - 2].time.units {
        any ends in spans_of(trace, span) { ends.from.time == reading.time }
      }
    }
  }

  spans = spans_of(trace, span)
  prove every reading in trace {
    if holds_span(trace, span)
        and reading.time.units + span.units <= trace[trace.size - 2].time.units {
      span_starts(trace, span).has(reading.time)
    }
  }

  climb = try steepest_climb(trace, spans)
  rate = Amount.units(nearest(climb.rise.units * 1000, span.units))
  Warming { spell: Spell { start: climb.ends.from.time, end: climb.ends.to.time }, rate }
}
