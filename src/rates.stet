// How fast a trace warms or cools over a span of time.
//
// A span alone doesn't stop noise, since its ends are single readings. So each change is worked out
// again with each reading at its ends left out, and only what all of those agree on is believed.
import ./traces { Reading, Spell, Trace }
import ./units { Amount, Seconds, nearest }

pub type Span = Seconds where it > 0

// The temperature went up by from `least` to `most` during a spell, depending on which reading is
// left out. A fall is negative.
pub data Change { spell: Spell, least: Amount, most: Amount }

// A moment, and the position of the last reading that isn't after it.
data Place { time: Seconds, index: Size }

fn place_of(trace: Trace, time: Seconds) -> Place {
  claim result.time == time and result.index < trace.size and trace[result.index].time <= time
  claim result.index == trace.size - 1 or time < trace[result.index + 1].time

  Place { time, index: trace.partition_point(reading => reading.time <= time) - 1 }
}

// Returns the temperature at `place` as it would be with no reading at position `left_out`.
fn temperature_without(trace: Trace, place: Place, left_out: Int) -> Amount {
  // It's on the line between the nearest readings that are left, to the nearest thousandth.
  claim {
    from = trace[if left_out == place.index { left_out - 1 } else { place.index }]
    if from.time == place.time {
      result == from.temperature
    } else {
      to = trace[if left_out == place.index + 1 { left_out + 1 } else { place.index + 1 }]
      miss = (result.units - from.temperature.units) * (to.time.units - from.time.units)
        - (to.temperature.units - from.temperature.units) * (place.time.units - from.time.units)
      2 * miss.abs() <= to.time.units - from.time.units
    }
  }

  a = trace[if place.index == left_out { place.index - 1 } else { place.index }]
  if a.time == place.time { return a.temperature }
  b = trace[if place.index + 1 == left_out { place.index + 2 } else { place.index + 1 }]
  rise = (b.temperature - a.temperature).units
  a.temperature + Amount.units(nearest(rise * (place.time - a.time).units, (b.time - a.time).units))
}

// However wrong the reading that's left out is, it makes no difference.
pub proof fn noise_is_ignored(clean: Trace, noisy: Trace, place: Place, at: Int) {
  require clean.size == noisy.size, every i in 0..clean.size { i == at or clean[i] == noisy[i] }
  claim temperature_without(noisy, place, at) == temperature_without(clean, place, at)
}

fn rise_without(trace: Trace, from: Place, to: Place, left_out: Int) -> Amount {
  temperature_without(trace, to, left_out) - temperature_without(trace, from, left_out)
}

fn change_between(trace: Trace, from: Place, to: Place) -> Change {
  // Whichever reading is the noisy one, the trace still rises this much without it.
  claim every noisy in 0..trace.size {
    result.least <= rise_without(trace, from, to, noisy) <= result.most
  }

  rise = rise_without(trace, from, to, trace.size)  // This leaves nothing out.
  var least = rise, most = rise
  for left_out in [from.index, from.index + 1, to.index, to.index + 1] {
    other = rise_without(trace, from, to, left_out)
    least = min(least, other)
    most = max(most, other)
  }

  Change { spell: Spell { start: from.time, end: to.time }, least, most }
}

// Whether a rate is taken over the span from `start`, which has to start or end at a reading. It
// keeps clear of the first and last readings, which have no neighbor to stand in for them.
spec fn is_span_start(trace: Trace, span: Span, start: Int) -> Bool {
  trace.size >= 4
    and trace[1].time.units <= start
    and start + span.units <= trace[trace.size - 2].time.units
    and any reading in trace {
      reading.time.units == start or reading.time.units == start + span.units
    }
}

// Whether the trace has room for a span between its second and its second last readings.
pub spec fn holds_span(trace: [Reading], span: Span) -> Bool {
  trace.size >= 4 and trace[1].time.units + span.units <= trace[trace.size - 2].time.units
}

// Returns when each span that's measured starts, in order.
fn span_starts(trace: Trace, span: Span) -> List<Amount> {
  claim every start: Amount { result.has(start) == is_span_start(trace, span, start.units) }
  claim every j in 0..result.size {
    every i in 0..j { result[i] < result[j] }
  }

  claim result.is_empty() == not holds_span(trace, span)

  if trace.size < 4 { return [] }
  earliest = trace[1].time
  latest = trace[trace.size - 2].time - span
  var starts: List<Amount> = trace.map(reading => Amount(reading.time))
  starts.extend(trace.map(reading => reading.time - span))
  starts.retain(start => earliest <= start <= latest)
  starts.sort()
  starts.dedup()
  starts
}

// Returns the change over each span, in order.
pub fn changes(trace: Trace, span: Span) -> List<Change> {
  claim every change in result { change.spell.end - change.spell.start == span }
  claim every change in result {
    change == change_between(
      trace,
      place_of(trace, change.spell.start),
      place_of(trace, change.spell.end),
    )
  }

  span_starts(trace, span)
    .map(start => change_between(trace, place_of(trace, start), place_of(trace, start + span)))
}

// The steepest part of a trace, and its rate in degrees a second.
pub data Warming { spell: Spell, rate: Amount }

// Returns none if the trace is too short to hold the span.
pub fn fastest_warming(trace: Trace, span: Span) -> Warming? {
  claim if result is some(warming) { warming.spell.end - warming.spell.start == span }

  // No one reading sets the rate: without it, the same spell is as steep, to the nearest
  // thousandth.
  claim if result is some(warming) {
    every noisy in 0..trace.size {
      rise = rise_without(
        trace,
        place_of(trace, warming.spell.start),
        place_of(trace, warming.spell.end),
        noisy,
      )
      2 * warming.rate.units * span.units <= 2000 * rise.units + span.units
    }
  }

  steepest = try changes(trace, span).max_by(change => change.least)
  Warming {
    spell: steepest.spell,
    rate: Amount.units(nearest(steepest.least.units * 1000, span.units)),
  }
}
