// Tells a probe that came loose from one that's on a part. A loose probe isn't judged, so each sign
// here has to be something that no part could do, however badly the oven is set.
import ./rates { Span }
import ./solders { Rate }
import ./traces { Reading, Trace }
import ./units { Amount, Seconds }

// In degrees a second. Boards warm and cool at up to about 6, and a bare probe is much quicker.
pub const default_leap_rate: Rate = 10

const leap_span: Span = 1
const rattle_spikes = 3
const rattle_time: Seconds = 10
const min_silence: Seconds = 5
const min_swing: Amount = 10

pub table Sign     | meaning: Str {
  leap             | "its temperature leapt faster than a part's can"
  rattle           | "its readings jumped back and forth"
  silence          | "it stopped giving readings"
  never_warmed     | "it never warmed up"
  too_few_readings | "it has too few readings to measure a rate"
}

// `time` is when the probe's readings stop being believed.
pub data Fault { sign: Sign, time: Seconds }

// Whether `to` is above `from` by more than the leap rate allows in a second, or in the time
// between them if that's longer.
spec fn is_far_above(to: Reading, from: Reading, leap_rate: Rate) -> Bool {
  rise = to.temperature.units - from.temperature.units
  rise > leap_rate.units and 1000 * rise > leap_rate.units * (to.time.units - from.time.units).abs()
}

// Whether a reading is far above both of its neighbors, or far below both. The first and the last
// are compared with the two that are nearest.
pub spec fn stands_out(readings: [Reading], index: Int, leap_rate: Rate) -> Bool {
  opaque
  if readings.size < 3 or not (0 <= index < readings.size) { return false }
  (a, b) = if index == 0 {
    (readings[1], readings[2])
  } else if index == readings.size - 1 {
    (readings[index - 2], readings[index - 1])
  } else {
    (readings[index - 1], readings[index + 1])
  }

  reading = readings[index]
  (is_far_above(reading, a, leap_rate) and is_far_above(reading, b, leap_rate))
    or (is_far_above(a, reading, leap_rate) and is_far_above(b, reading, leap_rate))
}

fn is_leap(a: Reading, b: Reading, leap_rate: Rate) -> Bool {
  claim result == (is_far_above(a, b, leap_rate) or is_far_above(b, a, leap_rate))

  rise = a.temperature - b.temperature
  time = a.time - b.time
  i128(rise.units.abs()) * 1000 > i128(leap_rate.units) * i128(max(time.abs(), leap_span).units)
}

// A spike is one reading that leaps away, in the same direction, from the two that are next to it.
fn is_spike(readings: [Reading], index: Size, leap_rate: Rate) -> Bool {
  claim if index < readings.size { result == stands_out(readings, index, leap_rate) }

  if readings.size < 3 { return false }
  reading = readings[index]
  a = readings[if index == 0 { 2 } else { index - 1 }]
  b = readings[if index == readings.size - 1 { index - 2 } else { index + 1 }]
  (reading.temperature > a.temperature) == (reading.temperature > b.temperature)
    and is_leap(reading, a, leap_rate)
    and is_leap(reading, b, leap_rate)
}

// However hot two readings in a row are, neither is dropped if they agree with each other.
pub proof fn agreeing_readings_are_kept(readings: [Reading], index: Int, leap_rate: Rate) {
  require 1 <= index < readings.size
  require (readings[index].temperature.units - readings[index - 1].temperature.units).abs()
    <= leap_rate.units
  claim not stands_out(readings, index - 1, leap_rate)
    and not stands_out(readings, index, leap_rate)
}

pub data Sifted { believed: List<Reading>, spikes: List<Reading> }

// Those of the first `count` readings that stand out, or else those that don't, in order.
spec fn picked(readings: [Reading], count: Int, leap_rate: Rate, are_spikes: Bool) -> [Reading] {
  if count < 1 or count > readings.size { return [] }
  earlier = picked(readings, count - 1, leap_rate, are_spikes)
  if stands_out(readings, count - 1, leap_rate) == are_spikes {
    earlier + [readings[count - 1]]
  } else {
    earlier
  }
}

// Sets spikes aside, so that electrical noise can't be taken for the peak.
pub fn sift(readings: [Reading], leap_rate: Rate) -> Sifted {
  claim result.believed == picked(readings, readings.size, leap_rate, are_spikes: false)
  claim result.spikes == picked(readings, readings.size, leap_rate, are_spikes: true)
  claim every index, reading in readings {
    stands_out(readings, index, leap_rate) or result.believed.has(reading)
  }

  var sifted = Sifted { believed: [], spikes: [] }
  for index, reading in readings {
    invariant sifted.believed == picked(readings, index, leap_rate, are_spikes: false)
    invariant sifted.spikes == picked(readings, index, leap_rate, are_spikes: true)
    invariant every i in 0..index {
      stands_out(readings, i, leap_rate) or sifted.believed.has(readings[i])
    }

    if is_spike(readings, index, leap_rate) {
      sifted.spikes.push(reading)
    } else {
      sifted.believed.push(reading)
    }
  }

  sifted
}

fn find_leap(trace: Trace, leap_rate: Rate) -> Fault? {
  limit = Amount(leap_rate)  // The span is one second.
  changes = rates.changes(trace, leap_span)
  change = try changes.first_where(each => each.least > limit or each.most < -limit)
  Fault { sign: :leap, time: change.spell.start }
}

fn find_rattle(spikes: [Reading]) -> Fault? {
  for last in rattle_spikes - 1..spikes.size {
    time = spikes[last + 1 - rattle_spikes].time
    if spikes[last].time - time <= rattle_time { return Fault { sign: :rattle, time } }
  }

  none
}

// Rows are at most a span apart, so one missing reading is never a silence.
fn find_silence(readings: [Reading], log_end: Seconds, span: Span) -> Fault? {
  longest = max(span * 2, min_silence)
  var heard: Seconds = 0
  for reading in readings {
    if reading.time - heard > longest { return Fault { sign: :silence, time: heard } }
    heard = reading.time
  }

  if log_end - heard > longest { Fault { sign: :silence, time: heard } } else { none }
}

fn find_flat(trace: Trace) -> Fault? {
  peak = trace[traces.find_peak(trace)].temperature
  if trace.any(reading => peak - reading.temperature >= min_swing) { return none }
  Fault { sign: :never_warmed, time: 0 }
}

// Returns the earliest sign that a probe came loose.
pub fn find_fault(readings: [Reading], log_end: Seconds, span: Span, leap_rate: Rate) -> Fault? {
  sifted = sift(readings, leap_rate)
  var found: List<Fault?> = [find_silence(readings, log_end, span), find_rattle(sifted.spikes)]
  if not sifted.believed.is_empty() {
    found.extend([find_leap(sifted.believed, leap_rate), find_flat(sifted.believed)])
  }

  found.filter_map(fault => fault).min_by(fault => fault.time)
}
