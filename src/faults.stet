// Tells a probe that came loose from one that's on a part. A loose probe isn't judged, so each sign
// here has to be something that no part could do, however badly the oven is set.
import ./leaps { Change }
import ./sifting { Sifted, leap_span }
import ./solders { Rate }
import ./traces { Reading, is_in_order }
import ./units { Amount, Seconds, Span }

// In degrees a second. Boards warm and cool at up to about 6, and a bare probe is much quicker.
pub const default_leap_rate: Rate = 10

const rattle_spikes = 3
const rattle_time: Seconds = 10
const min_silence: Seconds = 5
const min_swing: Amount = 10

pub table Sign     | meaning: Str {
  leap             | "its temperature leapt faster than a part's can"
  rattle           | "its readings jumped back and forth"
  silence          | "it stopped giving readings"
  never_warmed     | "it never warmed up"
  too_few_readings | "it has too few readings to measure a rate"
}

// `time` is when the probe's readings stop counting.
pub data Fault { sign: Sign, time: Seconds }

spec fn is_found_by(fault: Fault?, time: Seconds) -> Bool {
  fault is some(found) and found.time <= time
}

fn changes_each_second(kept: List<Reading>) -> List<Change> {
  claim if not kept.is_empty() { result == leaps.changes(kept, 1) }

  if kept.is_empty() { [] } else { leaps.changes(kept, leap_span) }
}

// In the second from `time`, it moved by more than the leap rate, whichever reading is left out.
spec fn leaps_at(changes: [Change], leap_rate: Rate, time: Seconds) -> Bool {
  any change in changes {
    change.spell.start == time
      and (change.least.units > leap_rate.units or change.most.units < -leap_rate.units)
  }
}

fn find_leap(changes: [Change], leap_rate: Rate) -> Fault? {
  proved require every j in 0..changes.size {
    every i in 0..j { changes[i].spell.start < changes[j].spell.start }
  }

  claim if result is some(fault) {
    fault.sign == :leap and leaps_at(changes, leap_rate, fault.time)
  }

  claim every time: Seconds {
    if leaps_at(changes, leap_rate, time) { is_found_by(result, time) }
  }

  limit = Amount(leap_rate)  // The span is one second.
  change = try changes.first_where(each => each.least > limit or each.most < -limit)
  Fault { sign: :leap, time: change.spell.start }
}

// Three spikes came in the 10 s from `time`.
spec fn rattles_at(spikes: [Reading], time: Seconds) -> Bool {
  any i in 2..spikes.size {
    spikes[i - 2].time == time and spikes[i].time.units <= time.units + 10_000
  }
}

fn find_rattle(spikes: [Reading]) -> Fault? {
  claim if result is some(fault) { fault.sign == :rattle and rattles_at(spikes, fault.time) }
  claim every time: Seconds {
    if is_in_order(spikes) and rattles_at(spikes, time) { is_found_by(result, time) }
  }

  for last in rattle_spikes - 1..spikes.size {
    time = spikes[last + 1 - rattle_spikes].time
    if spikes[last].time - time <= rattle_time { return Fault { sign: :rattle, time } }
  }

  none
}

// Over 5 s and over two spans went by from `time`, when the probe was last heard, until the reading
// at position `next`, or until the log's end. The wait for the first reading counts from `since`.
spec fn is_silence(
  readings: [Reading],
  since: Seconds,
  log_end: Seconds,
  span: Span,
  time: Seconds,
  next: Int,
) -> Bool {
  wait = (readings.get(next)?.time else log_end).units - time.units
  time == (readings.get(next - 1)?.time else since) and wait > 5000 and wait > 2 * span.units
}

spec fn goes_silent_at(
  readings: [Reading],
  since: Seconds,
  log_end: Seconds,
  span: Span,
  time: Seconds,
) -> Bool {
  any next in 0..=readings.size { is_silence(readings, since, log_end, span, time, next) }
}

// Rows are at most a span apart, so one missing reading is never a silence.
fn find_silence(readings: [Reading], since: Seconds, log_end: Seconds, span: Span) -> Fault? {
  claim if result is some(fault) {
    fault.sign == :silence and goes_silent_at(readings, since, log_end, span, fault.time)
  }

  claim every time: Seconds {
    if is_in_order(readings) and goes_silent_at(readings, since, log_end, span, time) {
      is_found_by(result, time)
    }
  }

  longest = max(span * 2, min_silence)
  var heard = since
  for reading in readings {
    if reading.time - heard > longest { return Fault { sign: :silence, time: heard } }
    heard = reading.time
  }

  if log_end - heard > longest { Fault { sign: :silence, time: heard } } else { none }
}

// There are readings, and no two are as much as 10 °C apart.
spec fn is_flat(kept: [Reading]) -> Bool {
  kept.size > 0 and every a in kept {
    every b in kept { a.temperature.units - b.temperature.units < 10_000 }
  }
}

fn find_flat(kept: List<Reading>) -> Fault? {
  claim (result is not none) == is_flat(kept)
  claim if result is some(fault) { fault.sign == :never_warmed and fault.time == 0 }

  if kept.is_empty() { return none }
  peak = kept[traces.find_peak(kept)].temperature
  if kept.any(reading => peak - reading.temperature >= min_swing) { return none }
  Fault { sign: :never_warmed, time: 0 }
}

// Returns `a` if there's a tie.
fn earlier(a: Fault?, b: Fault?) -> Fault? {
  first = a else return b
  if b is some(second) and second.time < first.time { b } else { a }
}

// Returns the earliest sign that a probe came loose, given its readings from `since` on, and
// what sifting them gave.
pub fn find_fault(
  readings: [Reading],
  sifted: Sifted,
  since: Seconds,
  log_end: Seconds,
  span: Span,
  leap_rate: Rate,
) -> Fault? {
  proved require every reading in sifted.kept { readings.has(reading) }
  proved require every reading in sifted.spikes { readings.has(reading) }
  proved require if is_in_order(readings) { is_in_order(sifted.spikes) }

  // A probe is only excused for a sign that its readings show, at the time that's given.
  claim if result is some(fault) {
    match fault.sign {
      :leap => leaps_at(changes_each_second(sifted.kept), leap_rate, fault.time)
      :rattle => rattles_at(sifted.spikes, fault.time)
      :silence => goes_silent_at(readings, since, log_end, span, fault.time)
      :never_warmed => is_flat(sifted.kept) and fault.time == 0
      :too_few_readings => false
    }
  }

  claim if result is some(fault) and readings.all(reading => reading.time >= since) {
    fault.sign == :never_warmed or fault.time >= since
  }

  // No sign is missed, or passed over for a later one.
  claim every time: Seconds {
    has_sign = leaps_at(changes_each_second(sifted.kept), leap_rate, time)
      or rattles_at(sifted.spikes, time)
      or goes_silent_at(readings, since, log_end, span, time)
      or is_flat(sifted.kept)
    if is_in_order(readings) and has_sign { is_found_by(result, time) }
  }

  silence = find_silence(readings, since, log_end, span)
  leap = find_leap(changes_each_second(sifted.kept), leap_rate)
  earlier(earlier(silence, find_rattle(sifted.spikes)), earlier(leap, find_flat(sifted.kept)))
}
