// Measures a trace against the solder's limits. probes.stet decides which readings are in it.
import ./limits { Kind, Measurement }
import ./logs { RowTimes }
import ./ovens
import ./rates { Warming }
import ./rises
import ./setups { Setup }
import ./solders { PeakLimits, Solder, WarmingLimits }
import ./traces { Reading, Spell, Trace, milliseconds_above, total_time }
import ./units { Amount }

// A probe that's first read above this has missed some of its warming.
const warmest_start: Amount = 50

// The readings that a probe is judged by, and the phases in them. There's a measurement of each
// Kind, in order.
pub data Profile {
  trace: Trace,
  gaps: List<Spell>,  // These are longer than the span, so they could hide a faster rise.
  warming: Warming,
  soak: List<Spell>,
  peak: Reading,
  lone_high: Reading?,  // This is above the peak, but no other reading reached the minimum.
  molten: List<Spell>,
  measurements: [Measurement; 4],
}

pub fn Profile.measurement_of(self, kind: Kind) -> Measurement { @measurements[Int(kind)] }

// Whether the solder may have been molten at some time after `last`.
fn may_melt_after(last: Reading, setup: Setup) -> Bool {
  last.temperature > setup.solder.melting_c
    or setup.passage.any(
      visit => visit.spell.end > last.time and visit.zone.set_c > setup.solder.melting_c
    )
}

// Whether two or more rows lie between two readings, and the probe rose from one to the other by
// more than a span allows.
fn hides_rise(from: Reading, to: Reading, rows: RowTimes, allowed: WarmingLimits) -> Bool {
  claim result
    == (1000 * (to.temperature.units - from.temperature.units)
        > allowed.max_c_per_s.units * allowed.span_s.units
      and any j in 0..rows.size {
        any i in 0..j { from.time < rows[i] and rows[j] < to.time }
      })

  first_hidden = rows.partition_point(time => time <= from.time)
  rise = to.temperature - from.temperature
  rows.get(first_hidden + 1) is some(second_hidden)
    and second_hidden < to.time
    and rise.units * 1000 > allowed.max_c_per_s.units * allowed.span_s.units
}

// Whether the part warmed before its first reading, or may have warmed too fast in one of `gaps`.
fn has_unseen_warming(trace: Trace, gaps: [Spell], rows: RowTimes, allowed: WarmingLimits) -> Bool {
  proved require every gap in gaps { trace.any(reading => reading.time == gap.end) }
  claim result
    == (trace[0].temperature > 50 or any i in 1..trace.size {
      gaps.any(gap => gap.end == trace[i].time)
        and hides_rise(trace[i - 1], trace[i], rows, allowed)
    })

  trace[0].temperature > warmest_start or gaps.any(gap => {
    // A gap ends on a reading, but may start at the board's entry.
    next = trace.partition_point(reading => reading.time < gap.end)
    next > 0 and hides_rise(trace[next - 1], trace[next], rows, allowed)
  })
}

// Returns the reading that's the peak, and a higher one if that had to be passed over. One reading
// could be noise, so it can't meet the minimum alone, though it can break the maximum.
fn choose_peak(trace: Trace, allowed: PeakLimits) -> (Reading, Reading?) {
  require trace.size > 1
  claim {
    (peak, lone_high) = result
    highest = trace[traces.find_peak(trace)]
    if trace.count(reading => reading.temperature >= allowed.min_c) == 1
        and highest.temperature <= allowed.max_c {
      lone_high == highest
        and trace.has(peak)
        and peak.temperature < allowed.min_c
        and trace.all(reading => reading == highest or reading.temperature <= peak.temperature)
    } else {
      peak == highest and lone_high is none
    }
  }

  highest = trace[traces.find_peak(trace)]
  is_alone = trace.count(reading => reading.temperature >= allowed.min_c) == 1
  if not is_alone or highest.temperature > allowed.max_c { return (highest, none) }
  others = trace.filter(reading => reading.temperature < allowed.min_c)
  (others[traces.find_peak(others)], highest)
}

// Returns none if the trace is too short to have a rate.
pub fn measure(trace: Trace, rows: RowTimes, setup: Setup) -> Profile? {
  claim (result is not none) == rises.holds_span(trace, setup.solder.warming.span_s)

  // What's drawn is the whole trace, and the phases that were measured.
  claim if result is some(profile) {
    Solder { soak, melting_c, .. } = setup.solder
    profile.trace == trace
      and profile.soak == traces.soak_spells(trace, soak.from_c, soak.to_c, melting_c)
      and (profile.peak, profile.lone_high) == choose_peak(trace, setup.solder.peak)
      and profile.molten == traces.molten_spells(trace, melting_c)
  }

  claim if result is some(profile) {
    profile.gaps
      == traces.find_gaps(trace, ovens.entry_time(setup.passage), setup.solder.warming.span_s)
  }

  claim if result is some(profile) {
    every kind: Kind { profile.measurement_of(kind).kind == kind }
  }

  // The rate is partial just when the probe started warm, or a gap since the entry hides a rise.
  claim if result is some(profile) {
    allowed = setup.solder.warming
    profile.measurement_of(:warming).is_partial
      == (trace[0].temperature > 50 or any i in 1..trace.size {
        trace[i].time - max(trace[i - 1].time, ovens.entry_time(setup.passage)) > allowed.span_s
          and hides_rise(trace[i - 1], trace[i], rows, allowed)
      })
  }

  // Another measurement is partial just when the log began after the soak, or ended too soon.
  claim if result is some(profile) {
    [_, soak, peak, molten] = profile.measurements
    last = trace[trace.size - 1]
    not peak.is_partial
      and soak.is_partial == (trace[0].temperature > setup.solder.soak.from_c)
      and molten.is_partial
        != (last.temperature <= setup.solder.melting_c and every visit in setup.passage {
          visit.zone.set_c <= setup.solder.melting_c or visit.spell.end <= last.time
        })
  }

  claim if result is some(profile) {
    solder = setup.solder
    [warming, soak, peak, molten] = profile.measurements
    [warming.kind, soak.kind, peak.kind, molten.kind] == [:warming, :soak, :peak, :molten]
      and rates.fastest_warming(trace, solder.warming.span_s) == profile.warming
      and warming.value == profile.warming.rate
      and soak.value.units == traces.milliseconds_in(profile.soak)
      and peak.value == profile.peak.temperature
      and trace.any(reading => reading.temperature == peak.value)
      and trace.all(reading => reading.temperature <= peak.value or profile.lone_high == reading)
      and molten.value.units == milliseconds_above(trace, trace.size, solder.melting_c)
      and profile.measurements.all(each => each.allowed == solder.allowed(each.kind))
  }

  // A part that got too hot, or was still molten at the end, misses a limit.
  claim if result is some(profile) and profile.measurements.all(each => each.is_met()) {
    trace.all(reading => reading.temperature <= setup.solder.peak.max_c)
      and trace[trace.size - 1].temperature <= setup.solder.melting_c
  }

  // No one reading passes a cold joint: whichever is left out, another reaches the minimum.
  claim if result is some(profile) and profile.measurements.all(each => each.is_met()) {
    every left_out in 0..trace.size {
      any i in 0..trace.size {
        i != left_out and trace[i].temperature >= setup.solder.peak.min_c
      }
    }
  }

  // A part that was already warm when it was first read can't pass.
  claim if result is some(profile) and profile.measurements.all(each => each.is_met()) {
    trace[0].temperature <= 50
  }

  solder = setup.solder
  warming = try rates.fastest_warming(trace, solder.warming.span_s)
  soak = traces.soak_spells(trace, solder.soak.from_c, solder.soak.to_c, solder.melting_c)
  (peak, lone_high) = choose_peak(trace, solder.peak)
  molten = traces.molten_spells(trace, solder.melting_c)
  gaps = traces.find_gaps(trace, ovens.entry_time(setup.passage), solder.warming.span_s)
  measurements = [
    measurement(
      solder,
      :warming,
      warming.rate,
      is_partial: has_unseen_warming(trace, gaps, rows, solder.warming),
    ),
    measurement(
      solder,
      :soak,
      total_time(soak),
      is_partial: trace[0].temperature > solder.soak.from_c,
    ),
    measurement(solder, :peak, peak.temperature),
    measurement(
      solder,
      :molten,
      total_time(molten),
      is_partial: may_melt_after(trace[trace.size - 1], setup),
    ),
  ]

  Profile { trace, gaps, warming, soak, peak, lone_high, molten, measurements }
}

// Measures readings that have no log. With no blank row among them, no gap can hide a rise.
pub fn measure_without_gaps(trace: Trace, setup: Setup) -> Profile? {
  claim if result is some(profile) {
    profile.measurement_of(:warming).is_partial == (trace[0].temperature > 50)
  }

  // If no gap hid a rise, the log's rows make no difference.
  claim every rows: RowTimes {
    if measure(trace, rows, setup) is some(profile)
        and not profile.measurement_of(:warming).is_partial {
      result == profile
    }
  }

  measure(trace, [trace[0].time], setup)
}

fn measurement(solder: Solder, kind: Kind, value: Amount, is_partial: Bool = false) -> Measurement {
  Measurement { kind, value, allowed: solder.allowed(kind), is_partial }
}

// Returns the peak and the time molten of a loose probe's readings, if they're over their maximums.
// Both are partial, since the part may have gone further. A probe that read as molten from the
// start wasn't following a part.
pub fn find_overruns(before: List<Reading>, solder: Solder) -> List<Measurement> {
  // Nothing else counts, and neither of these can be met.
  claim every each in result {
    each.is_partial and each.allowed == solder.allowed(each.kind) and match each.kind {
      :peak => each.value > solder.peak.max_c
        and before.any(reading => reading.temperature == each.value)
        and before.all(reading => reading.temperature <= each.value)
      :molten => each.value > solder.molten.max_s
        and each.value.units == milliseconds_above(before, before.size, solder.melting_c)
      :warming | :soak => false
    }
  }

  claim if before.first() is some(first) and first.temperature <= solder.melting_c {
    result.any(each => each.kind == :peak)
        == before.any(reading => reading.temperature > solder.peak.max_c)
      and result.any(each => each.kind == :molten)
        == (milliseconds_above(before, before.size, solder.melting_c) > solder.molten.max_s.units)
  } else {
    result.is_empty()
  }

  if before.is_empty() or before[0].temperature > solder.melting_c { return [] }
  peak = before[traces.find_peak(before)].temperature
  molten = total_time(traces.molten_spells(before, solder.melting_c))
  [
    measurement(solder, :peak, peak, is_partial: true),
    measurement(solder, :molten, molten, is_partial: true),
  ].filter(each => each.value > each.allowed.max)
}
