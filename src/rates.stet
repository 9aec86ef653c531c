// How fast a trace warms or cools over a span of time.
//
// A span alone doesn't stop noise, since its ends are single readings. So each rise is worked out
// again with each reading at its ends left out.
import ./traces { Reading, Spell, Trace }
import ./units { Amount, Seconds, Span, nearest }

// The temperature went up by from `least` to `most` during a spell, depending on which reading is
// left out. A fall is negative.
pub data Change { spell: Spell, least: Amount, most: Amount }

// A moment, and the position of the last reading that isn't after it.
data Place { time: Seconds, index: Size }

fn place_of(trace: Trace, time: Seconds) -> Place {
  claim result.time == time and result.index < trace.size and trace[result.index].time <= time
  claim result.index == trace.size - 1 or time < trace[result.index + 1].time

  Place { time, index: trace.partition_point(reading => reading.time <= time) - 1 }
}

// A `left_out` is the position of a reading, or this to leave none out. An optional in its place
// made `--suggest` slower.
const no_reading = -1

// The thousandths of a degree at `place` on the line through all the readings but one. It's 0 if
// that line doesn't reach there.
spec fn level_without(trace: Trace, place: Place, left_out: Int) -> Int {
  a = trace.get(if left_out == place.index { left_out - 1 } else { place.index }) else return 0
  if a.time == place.time { return a.temperature.units }
  b = trace.get(if left_out == place.index + 1 { left_out + 1 } else { place.index + 1 })
    else return 0
  gap = b.time.units - a.time.units
  a.temperature.units
    + rounded_share(b.temperature.units - a.temperature.units, place.time.units - a.time.units, gap)
}

spec fn rounded_share(amount: Int, part: Int, whole: Int) -> Int {
  opaque
  if whole <= 0 { return 0 }
  (amount * part).floor_div(whole)
    + if 2 * (amount * part).floor_mod(whole) >= whole { 1 } else { 0 }
}

// Returns the temperature at `place` as it would be with no reading at position `left_out`.
fn temperature_without(trace: Trace, place: Place, left_out: Int) -> Amount {
  claim result.units == level_without(trace, place, left_out)

  // It's on the line between the nearest readings that are left, to the nearest thousandth.
  claim {
    from = trace[if left_out == place.index { left_out - 1 } else { place.index }]
    if from.time == place.time {
      result == from.temperature
    } else {
      to = trace[if left_out == place.index + 1 { left_out + 1 } else { place.index + 1 }]
      miss = (result.units - from.temperature.units) * (to.time.units - from.time.units)
        - (to.temperature.units - from.temperature.units) * (place.time.units - from.time.units)
      2 * miss.abs() <= to.time.units - from.time.units
    }
  }

  a = trace[if place.index == left_out { place.index - 1 } else { place.index }]
  if a.time == place.time { return a.temperature }
  b = trace[if place.index + 1 == left_out { place.index + 2 } else { place.index + 1 }]
  rise = (b.temperature - a.temperature).units
  a.temperature + Amount.units(nearest(rise * (place.time - a.time).units, (b.time - a.time).units))
}

// However wrong the reading that's left out is, it makes no difference.
pub proof fn noise_is_ignored(clean: Trace, noisy: Trace, place: Place, at: Int) {
  require clean.size == noisy.size, every i in 0..clean.size { i == at or clean[i] == noisy[i] }
  claim temperature_without(noisy, place, at) == temperature_without(clean, place, at)
}

fn rise_without(trace: Trace, from: Place, to: Place, left_out: Int) -> Amount {
  temperature_without(trace, to, left_out) - temperature_without(trace, from, left_out)
}

fn change_between(trace: Trace, from: Place, to: Place) -> Change {
  claim result.spell.start == from.time and result.spell.end == to.time

  // Whichever reading is the noisy one, the trace still rises this much without it.
  claim every noisy in 0..trace.size {
    result.least <= rise_without(trace, from, to, noisy) <= result.most
  }

  // Both bounds are reached, so they hide no change that every reading agrees on.
  claim {
    choices: [Int; 5] = [no_reading, from.index, from.index + 1, to.index, to.index + 1]
    (any left_out in choices { result.least == rise_without(trace, from, to, left_out) })
      and any left_out in choices { result.most == rise_without(trace, from, to, left_out) }
  }

  rise = rise_without(trace, from, to, left_out: no_reading)
  var least = rise, most = rise
  for left_out in [from.index, from.index + 1, to.index, to.index + 1] {
    other = rise_without(trace, from, to, left_out)
    least = min(least, other)
    most = max(most, other)
  }

  Change { spell: Spell { start: from.time, end: to.time }, least, most }
}

// Whether the span from `start` is measured. It has to start or end at a reading, and keep clear of
// the last.
spec fn is_span_start(trace: Trace, span: Span, start: Int) -> Bool {
  holds_span(trace, span)
    and trace[0].time.units <= start
    and start + span.units <= trace[trace.size - 2].time.units
    and any reading in trace {
      reading.time.units == start or reading.time.units == start + span.units
    }
}

// Whether the trace has room for a span between its second and its second last readings.
pub spec fn holds_span(trace: [Reading], span: Span) -> Bool {
  trace.size >= 4 and trace[1].time.units + span.units <= trace[trace.size - 2].time.units
}

// Returns when each span that's measured starts, in order.
fn span_starts(trace: Trace, span: Span) -> List<Amount> {
  claim every start: Amount { result.has(start) == is_span_start(trace, span, start.units) }

  claim every j in 0..result.size {
    every i in 0..j { result[i] < result[j] }
  }

  claim result.is_empty() == not holds_span(trace, span)

  if trace.size < 4 { return [] }
  latest = trace[trace.size - 2].time - span
  if latest < trace[1].time { return [] }
  var starts: List<Amount> = trace.map(reading => Amount(reading.time))
  starts.extend(trace.map(reading => reading.time - span))
  starts.retain(start => trace[0].time <= start <= latest)
  starts.sort()
  starts.dedup()
  starts
}

// Returns the change over each span, in order. It's worked out without each reading at its ends,
// and the first has no neighbor to stand in for it, so the spans start at the second.
pub fn changes(trace: Trace, span: Span) -> List<Change> {
  claim every start: Amount {
    result.any(change => change.spell.start == start)
      == (is_span_start(trace, span, start.units) and start >= trace[1].time)
  }

  claim every j in 0..result.size {
    every i in 0..j { result[i].spell.start < result[j].spell.start }
  }

  claim every change in result { change.spell.start >= trace[1].time }
  claim every change in result { change.spell.end - change.spell.start == span }
  claim every change in result {
    change == change_between(
      trace,
      place_of(trace, change.spell.start),
      place_of(trace, change.spell.end),
    )
  }

  spans_of(trace, span)
    .filter(ends => ends.from.index > 0)
    .map(ends => change_between(trace, ends.from, ends.to))
}

// The two ends of a span.
data Ends { from: Place, to: Place }

fn ends_of(trace: Trace, span: Span, start: Amount) -> Ends {
  Ends { from: place_of(trace, start), to: place_of(trace, start + span) }
}

// Whether a span is still there with one reading left out. Nothing can stand in for the first, so
// the spans that start before the second go with it.
spec fn Ends.remains_without(self, left_out: Int) -> Bool { left_out != 0 or @from.index > 0 }

// The thousandths of a degree that the trace gains over a span, without the reading at `left_out`.
spec fn gain(trace: Trace, ends: Ends, left_out: Int) -> Int {
  opaque
  level_without(trace, ends.to, left_out) - level_without(trace, ends.from, left_out)
}

spec fn gains_at_most(trace: Trace, ends: Ends, left_out: Int, rise: Int) -> Bool {
  if ends.remains_without(left_out) { gain(trace, ends, left_out) <= rise }
}

spec fn gains_at_least(trace: Trace, ends: Ends, left_out: Int, rise: Int) -> Bool {
  ends.remains_without(left_out) and gain(trace, ends, left_out) >= rise
}

// Only the readings on each side of a span's ends make any difference to it.
proof fn others_make_no_difference(trace: Trace, ends: Ends) {
  claim every other in 0..trace.size {
    ends.from.index <= other <= ends.from.index + 1
      or ends.to.index <= other <= ends.to.index + 1
      or gain(trace, ends, other) == gain(trace, ends, no_reading)
  }
}

data Climb { ends: Ends, left_out: Int, rise: Amount }

fn climb_without(trace: Trace, ends: Ends, left_out: Int) -> Climb {
  claim result.ends == ends and result.left_out == left_out
  claim result.rise.units == gain(trace, ends, left_out)

  Climb { ends, left_out, rise: rise_without(trace, ends.from, ends.to, left_out) }
}

// Returns the steepest of `spans` with one reading left out, or the last of them if there's a tie.
fn steepest_without(trace: Trace, spans: [Ends], left_out: Int) -> Climb {
  proved require spans.size > 0 and spans[spans.size - 1].remains_without(left_out)
  claim spans.has(result.ends) and result.left_out == left_out
  claim result.ends.remains_without(left_out)
  claim result.rise.units == gain(trace, result.ends, left_out)
  claim every ends in spans { gains_at_most(trace, ends, left_out, result.rise.units) }

  var steepest = climb_without(trace, spans[spans.size - 1], left_out)
  for at in reverse 0..spans.size - 1 {
    if left_out == 0 and spans[at].from.index == 0 { continue }  // It goes with the first reading.
    climb = climb_without(trace, spans[at], left_out)
    if climb.rise > steepest.rise { steepest = climb }
  }

  steepest
}

// Returns the steepest of `spans`, without the one reading that adds the most to that. They all do
// without the same one. If each had its own choice, a noisy reading could spoil the one span that's
// wholly inside a short burst, while the others were let off a good reading at its corners.
fn believed_climb(trace: Trace, spans: [Ends]) -> Climb {
  proved require spans.size > 0 and spans[spans.size - 1].from.index > 0
  claim spans.has(result.ends) and result.ends.remains_without(result.left_out)
  claim result.rise.units == gain(trace, result.ends, result.left_out)
  claim every ends in spans {
    gains_at_most(trace, ends, result.left_out, result.rise.units)
  }

  claim survives_noise(trace, spans, result.rise.units)

  whole = steepest_without(trace, spans, left_out: no_reading)
  Ends { from, to } = whole.ends
  suspects: [Int; 4] = [from.index, from.index + 1, to.index, to.index + 1]
  var believed = whole
  for at, left_out in suspects {
    invariant spans.has(believed.ends) and believed.rise <= whole.rise
    invariant every i in 0..at {
      any ends in spans {
        gains_at_least(trace, ends, suspects[i], believed.rise.units)
      }
    }

    other = steepest_without(trace, spans, left_out)
    if other.rise < believed.rise { believed = other }
  }

  // Without any other reading, the steepest span is as steep as it was.
  proof others_make_no_difference(trace, whole.ends)
  believed
}

// Whichever reading is left out, one of the spans still gains `rise`.
spec fn survives_noise(trace: Trace, spans: [Ends], rise: Int) -> Bool {
  every noisy in 0..trace.size {
    any ends in spans { gains_at_least(trace, ends, noisy, rise) }
  }
}

// With one reading left out, no span in the group that ends at `last` gains more than `rise`.
spec fn is_capped_without(
  trace: Trace,
  spans: [Ends],
  last: Int,
  left_out: Int,
  rise: Int,
) -> Bool {
  2 <= last < trace.size and every ends in spans {
    if trace[last - 2].time <= ends.from.time <= trace[last].time {
      gains_at_most(trace, ends, left_out, rise)
    }
  }
}

// All that's steeper than `rise` in that group can be put down to a single reading.
spec fn is_capped(trace: Trace, spans: [Ends], last: Int, rise: Int) -> Bool {
  any left_out: Int { is_capped_without(trace, spans, last, left_out, rise) }
}

// Whether a span's rise is worked out from the reading at position `reading`.
spec fn rests_on(trace: Trace, ends: Ends, reading: Int) -> Bool {
  reading == ends.from.index
    or reading == ends.to.index
    or (reading == ends.from.index + 1 and trace.get(ends.from.index)?.time != ends.from.time)
    or (reading == ends.to.index + 1 and trace.get(ends.to.index)?.time != ends.to.time)
}

// Noise can't hide a rise that two spans of a group show from separate readings, whatever the rest
// of the trace says.
pub proof fn two_spans_are_believed(
  trace: Trace,
  spans: [Ends],
  last: Int,
  rise: Int,
  a: Ends,
  b: Ends,
) {
  require 2 <= last < trace.size, is_capped(trace, spans, last, rise)
  require spans.has(a), trace[last - 2].time <= a.from.time <= trace[last].time
  require spans.has(b), trace[last - 2].time <= b.from.time <= trace[last].time
  require every reading: Int {
    not (rests_on(trace, a, reading) and rests_on(trace, b, reading))
  }

  claim rise >= min(gain(trace, a, no_reading), gain(trace, b, no_reading))
}

proof fn stays_capped(trace: Trace, spans: [Ends], last: Int, rise: Int, higher: Int) {
  require is_capped(trace, spans, last, rise), rise <= higher
  claim is_capped(trace, spans, last, higher)
}

// Spans are weighed in overlapping groups: those that start from one reading to the second after
// it. Each group may leave out one reading, so noisy readings that are apart are all ignored.
fn steepest_climb(trace: Trace, spans: [Ends]) -> Climb? {
  proved require every j in 0..spans.size {
    every i in 0..j { spans[i].from.time < spans[j].from.time }
  }

  // The first group has a span that remains without the first reading, as all of the others do.
  proved require spans.size == 0
    or (trace.size > 1 and any ends in spans { ends.from.time == trace[1].time })
  proved require every ends in spans {
    ends.from.index > 0 or (trace.size > 1 and ends.from.time < trace[1].time)
  }

  claim if result is some(climb) {
    spans.has(climb.ends)
      and climb.ends.remains_without(climb.left_out)
      and climb.rise.units == gain(trace, climb.ends, climb.left_out)
      and survives_noise(trace, spans, climb.rise.units)
      and every last in 2..trace.size { is_capped(trace, spans, last, climb.rise.units) }
  }

  claim if result is none and trace.size > 2 {
    every ends in spans {
      not (trace[0].time <= ends.from.time <= trace[trace.size - 1].time)
    }
  }

  var steepest: Climb? = none, low = 0, high = 0
  for last in 2..trace.size {
    invariant every i in 0..low { last > 2 and spans[i].from.time < trace[last - 3].time }

    invariant if steepest is some(climb) {
      every done in 2..last { is_capped(trace, spans, done, climb.rise.units) }
    }

    invariant if steepest is none and last > 2 {
      every ends in spans {
        not (trace[0].time <= ends.from.time <= trace[last - 1].time)
      }
    }

    while low < spans.size and spans[low].from.time < trace[last - 2].time { low += 1 }
    while high < spans.size and spans[high].from.time <= trace[last].time { high += 1 }
    if low >= high { continue }

    climb = believed_climb(trace, spans[low..high])
    if steepest is some(other) and climb.rise <= other.rise { continue }

    // The earlier groups were capped by a lower rise, or had no spans.
    prove every done in 2..last { is_capped(trace, spans, done, climb.rise.units) } by {
      if steepest is some(other) {
        stays_capped(trace, spans, done, other.rise.units, climb.rise.units)
      } else {
        traces.in_order(trace, 0, done - 2)
      }
    }

    steepest = climb
  }

  steepest
}

// Returns every span that's measured, in order.
fn spans_of(trace: Trace, span: Span) -> List<Ends> {
  claim every j in 0..result.size {
    every i in 0..j { result[i].from.time < result[j].from.time }
  }

  claim result.size == span_starts(trace, span).size
  claim every i, start in span_starts(trace, span) { result[i].from.time == start }
  claim every ends in result {
    ends.to.time - ends.from.time == span
      and is_span_start(trace, span, ends.from.time.units)
      and ends.from == place_of(trace, ends.from.time)
      and ends.to == place_of(trace, ends.to.time)
  }

  span_starts(trace, span).map(start => ends_of(trace, span, start))
}

// The steepest part of a trace, and its rate in degrees a second.
pub data Warming { spell: Spell, rate: Amount }

// Whether `rate` is `rise` over `span`, to the nearest thousandth.
spec fn is_rate_of(rate: Amount, rise: Amount, span: Span) -> Bool {
  (2 * rate.units * span.units - 2000 * rise.units).abs() <= span.units
}

// Returns none if the trace is too short to hold the span.
pub fn fastest_warming(trace: Trace, span: Span) -> Warming? {
  claim (result is not none) == holds_span(trace, span)
  claim if result is some(warming) { warming.spell.end - warming.spell.start == span }

  // No one reading sets the rate: without it, some span is still as steep. Nor is the rate too low:
  // all that's steeper in a group of spans can be put down to a single reading.
  claim if result is some(warming) {
    spans = spans_of(trace, span)
    any climb: Climb {
      is_rate_of(warming.rate, climb.rise, span)
        and spans.has(climb.ends)
        and climb.ends.remains_without(climb.left_out)
        and climb.ends.from.time == warming.spell.start
        and climb.rise.units == gain(trace, climb.ends, climb.left_out)
        and survives_noise(trace, spans, climb.rise.units)
        and every last in 2..trace.size { is_capped(trace, spans, last, climb.rise.units) }
    }
  }

  // No warming goes unweighed, however early: each reading starts a span, if there's room for one.
  claim if result is not none {
    every reading in trace {
      if reading.time.units + span.units <= trace[trace.size - 2].time.units {
        any ends in spans_of(trace, span) { ends.from.time == reading.time }
      }
    }
  }

  spans = spans_of(trace, span)
  prove every reading in trace {
    if holds_span(trace, span)
        and reading.time.units + span.units <= trace[trace.size - 2].time.units {
      span_starts(trace, span).has(reading.time)
    }
  }

  climb = try steepest_climb(trace, spans)
  rate = Amount.units(nearest(climb.rise.units * 1000, span.units))
  Warming { spell: Spell { start: climb.ends.from.time, end: climb.ends.to.time }, rate }
}
