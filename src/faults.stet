// Tells a probe that came loose from one that's on a part. A loose probe isn't judged, so each sign
// here has to be something that no part could do, however badly the oven is set.
import ./rates { Span }
import ./solders { Rate }
import ./traces { Reading, Trace }
import ./units { Amount, Seconds }

// In degrees a second. Boards warm and cool at up to about 6, and a bare probe is much quicker.
pub const default_leap_rate: Rate = 10

const leap_span: Span = 1
const rattle_spikes = 3
const rattle_time: Seconds = 10
const min_silence: Seconds = 5
const min_swing: Amount = 10

pub table Sign     | meaning: Str {
  leap             | "its temperature leapt faster than a part's can"
  rattle           | "its readings jumped back and forth"
  silence          | "it stopped giving readings"
  never_warmed     | "it never warmed up"
  too_few_readings | "it has too few readings to measure a rate"
}

// `time` is when the probe's readings stop being believed.
pub data Fault { sign: Sign, time: Seconds }

fn is_leap(rise: Amount, time: Amount, leap_rate: Rate) -> Bool {
  i128(rise.units.abs()) * 1000 > i128(leap_rate.units) * i128(max(time.abs(), leap_span).units)
}

// A spike is one reading that leaps away, in the same direction, from the two that are next to it.
fn is_spike(readings: [Reading], index: Size, leap_rate: Rate) -> Bool {
  if readings.size < 3 { return false }
  reading = readings[index]
  a = readings[if index == 0 { 2 } else { index - 1 }]
  b = readings[if index == readings.size - 1 { index - 2 } else { index + 1 }]
  (reading.temperature > a.temperature) == (reading.temperature > b.temperature)
    and [a, b].all(
      other => is_leap(
        reading.temperature - other.temperature,
        reading.time - other.time,
        leap_rate,
      )
    )
}

pub data Sifted { believed: List<Reading>, spikes: List<Reading> }

// Sets spikes aside, so that electrical noise can't be taken for the peak.
pub fn sift(readings: [Reading], leap_rate: Rate) -> Sifted {
  var sifted = Sifted { believed: [], spikes: [] }
  for index, reading in readings {
    if is_spike(readings, index, leap_rate) {
      sifted.spikes.push(reading)
    } else {
      sifted.believed.push(reading)
    }
  }

  sifted
}

fn find_leap(trace: Trace, leap_rate: Rate) -> Fault? {
  limit = Amount(leap_rate)  // The span is one second.
  changes = rates.changes(trace, leap_span)
  change = try changes.first_where(each => each.least > limit or each.most < -limit)
  Fault { sign: :leap, time: change.spell.start }
}

fn find_rattle(spikes: [Reading]) -> Fault? {
  for last in rattle_spikes - 1..spikes.size {
    time = spikes[last + 1 - rattle_spikes].time
    if spikes[last].time - time <= rattle_time { return Fault { sign: :rattle, time } }
  }

  none
}

// Rows are at most a span apart, so one missing reading is never a silence.
fn find_silence(readings: [Reading], log_end: Seconds, span: Span) -> Fault? {
  longest = max(span * 2, min_silence)
  var heard: Seconds = 0
  for reading in readings {
    if reading.time - heard > longest { return Fault { sign: :silence, time: heard } }
    heard = reading.time
  }

  if log_end - heard > longest { Fault { sign: :silence, time: heard } } else { none }
}

fn find_flat(trace: Trace) -> Fault? {
  peak = trace[traces.find_peak(trace)].temperature
  if trace.any(reading => peak - reading.temperature >= min_swing) { return none }
  Fault { sign: :never_warmed, time: 0 }
}

// Returns the earliest sign that a probe came loose.
pub fn find_fault(readings: [Reading], log_end: Seconds, span: Span, leap_rate: Rate) -> Fault? {
  sifted = sift(readings, leap_rate)
  var found: List<Fault?> = [find_silence(readings, log_end, span), find_rattle(sifted.spikes)]
  if not sifted.believed.is_empty() {
    found.extend([find_leap(sifted.believed, leap_rate), find_flat(sifted.believed)])
  }

  found.filter_map(fault => fault).min_by(fault => fault.time)
}
