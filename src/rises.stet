// The spans of a trace, and how far it rises over each.
//
// A span alone doesn't stop noise, since its ends are single readings. So a rise can be worked out
// with any one reading left out. leaps.stet and rates.stet each choose which.
part lemmas/rises

import ./traces { Reading, Trace }
import ./units { Amount, Seconds, Span, nearest }

// A moment, and the position of the last reading that isn't after it.
pub data Place { time: Seconds, index: Size }

pub fn place_of(trace: Trace, time: Seconds) -> Place {
  claim result.time == time and result.index < trace.size and trace[result.index].time <= time
  claim result.index == trace.size - 1 or time < trace[result.index + 1].time

  Place { time, index: trace.partition_point(reading => reading.time <= time) - 1 }
}

// The two ends of a span.
pub data Ends { from: Place, to: Place }

fn ends_of(trace: Trace, span: Span, start: Amount) -> Ends {
  Ends { from: place_of(trace, start), to: place_of(trace, start + span) }
}

// Whether the trace has room for a span between its second and its second last readings.
pub spec fn holds_span(trace: [Reading], span: Span) -> Bool {
  trace.size >= 4 and trace[1].time.units + span.units <= trace[trace.size - 2].time.units
}

// Whether the span from `start` is measured. It has to start or end at a reading, and keep clear of
// the last.
pub spec fn is_span_start(trace: Trace, span: Span, start: Int) -> Bool {
  holds_span(trace, span)
    and trace[0].time.units <= start
    and start + span.units <= trace[trace.size - 2].time.units
    and any reading in trace {
      reading.time.units == start or reading.time.units == start + span.units
    }
}

// Returns when each span that's measured starts, in order.
pub fn span_starts(trace: Trace, span: Span) -> List<Amount> {
  claim every start: Amount { result.has(start) == is_span_start(trace, span, start.units) }

  claim every j in 0..result.size {
    every i in 0..j { result[i] < result[j] }
  }

  claim result.is_empty() == not holds_span(trace, span)

  if trace.size < 4 { return [] }
  latest = trace[trace.size - 2].time - span
  if latest < trace[1].time { return [] }
  var starts: List<Amount> = trace.map(reading => Amount(reading.time))
  starts.extend(trace.map(reading => reading.time - span))
  starts.retain(start => trace[0].time <= start <= latest)
  starts.sort()
  starts.dedup()
  starts
}

// Returns every span that's measured, in order.
pub fn spans_of(trace: Trace, span: Span) -> List<Ends> {
  claim every j in 0..result.size {
    every i in 0..j { result[i].from.time < result[j].from.time }
  }

  claim result.size == span_starts(trace, span).size
  claim every i, start in span_starts(trace, span) { result[i].from.time == start }
  claim every ends in result {
    ends.to.time - ends.from.time == span
      and is_span_start(trace, span, ends.from.time.units)
      and ends.from == place_of(trace, ends.from.time)
      and ends.to == place_of(trace, ends.to.time)
  }

  span_starts(trace, span).map(start => ends_of(trace, span, start))
}

// A `left_out` is the position of a reading, or this to leave none out. An optional in its place
// made `--suggest` slower.
pub const no_reading = -1

// Whether a span is still there with one reading left out. Nothing can stand in for the first, so
// the spans that start before the second go with it.
pub spec fn Ends.remains_without(self, left_out: Int) -> Bool { left_out != 0 or @from.index > 0 }

// The thousandths of a degree at `place` on the line through all the readings but one. It's 0 if
// that line doesn't reach there.
pub spec fn level_without(trace: Trace, place: Place, left_out: Int) -> Int {
  a = trace.get(if left_out == place.index { left_out - 1 } else { place.index }) else return 0
  if a.time == place.time { return a.temperature.units }
  b = trace.get(if left_out == place.index + 1 { left_out + 1 } else { place.index + 1 })
    else return 0
  pause = b.time.units - a.time.units
  a.temperature.units + rounded_share(
    b.temperature.units - a.temperature.units,
    place.time.units - a.time.units,
    pause,
  )
}

spec fn rounded_share(amount: Int, part: Int, whole: Int) -> Int {
  opaque
  if whole <= 0 { return 0 }
  (amount * part).floor_div(whole)
    + if 2 * (amount * part).floor_mod(whole) >= whole { 1 } else { 0 }
}

// Returns the temperature at `place` as it would be with no reading at position `left_out`.
fn temperature_without(trace: Trace, place: Place, left_out: Int) -> Amount {
  claim result.units == level_without(trace, place, left_out)

  // It's on the line between the nearest of the other readings, to the nearest thousandth.
  claim {
    from = trace[if left_out == place.index { left_out - 1 } else { place.index }]
    if from.time == place.time {
      result == from.temperature
    } else {
      to = trace[if left_out == place.index + 1 { left_out + 1 } else { place.index + 1 }]
      miss = (result.units - from.temperature.units) * (to.time.units - from.time.units)
        - (to.temperature.units - from.temperature.units) * (place.time.units - from.time.units)
      2 * miss.abs() <= to.time.units - from.time.units
    }
  }

  a = trace[if place.index == left_out { place.index - 1 } else { place.index }]
  if a.time == place.time { return a.temperature }
  b = trace[if place.index + 1 == left_out { place.index + 2 } else { place.index + 1 }]
  rise = (b.temperature - a.temperature).units
  a.temperature + Amount.units(nearest(rise * (place.time - a.time).units, (b.time - a.time).units))
}

pub fn rise_without(trace: Trace, from: Place, to: Place, left_out: Int) -> Amount {
  temperature_without(trace, to, left_out) - temperature_without(trace, from, left_out)
}
