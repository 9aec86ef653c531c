// Decides which of a probe's readings count, and whether it's usable. profiles.stet measures them.
import ./faults { Fault }
import ./limits { Kind, Measurement }
import ./logs { Column, RowTimes, end_time }
import ./ovens
import ./profiles { Profile, find_overruns, measure }
import ./rises
import ./setups { Setup }
import ./sifting
import ./traces { Reading }
import ./units { Seconds }

// A usable probe has a profile. It has a fault too if it came loose when its work was done.
// An `early_fault` came before the oven, and then only the readings from the board's entry count.
// If it isn't usable, `overruns` has what was already over a maximum when it came loose.
pub data Probe {
  name: Text,
  readings: List<Reading>,
  spikes: List<Reading>,
  early_fault: Fault? = none,
  fault: Fault?,
  profile: Profile?,
  overruns: List<Measurement>,
} where fault is not none or profile is not none

// A usable probe is held to every limit, and a board needs at least one to pass. That's a probe
// that never came loose, or only did after the oven.
pub fn Probe.is_usable(self) -> Bool {
  // Other claims use this word, so it's pinned down here.
  claim result == (@profile is not none)

  @profile is not none
}

// Returns all that counts toward the verdict.
pub fn Probe.measurements(self) -> List<Measurement> {
  claim if @profile is some(profile) {
    result == profile.measurements[..]
  } else {
    result == @overruns
  }

  if @profile is some(profile) { copy profile.measurements[..] } else { @overruns }
}

pub fn Probe.measurement_of(self, kind: Kind) -> Measurement? {
  @measurements().first_where(each => each.kind == kind)
}

// Whether it has a say in the verdict, which one that isn't usable only has for its overruns.
pub fn Probe.is_judged(self) -> Bool { @is_usable() or not @overruns.is_empty() }

// A probe's readings up to and including `time`, without spikes. If it had trouble before the oven,
// they start at the board's entry.
pub spec fn read_until(probe: Probe, time: Seconds, setup: Setup) -> [Reading] {
  readings = if probe.early_fault is none {
    probe.readings
  } else {
    probe.readings.filter(reading => reading.time >= ovens.entry_time(setup.passage))
  }

  sifting.sift(readings, setup.leap_rate).kept.filter(reading => reading.time <= time)
}

// Whether a probe had seen its part through by the time it came loose, given its readings until
// then. One that was pulled off after the run is still judged, or that would hide its failures.
fn was_done(before: [Reading], fault: Fault, setup: Setup) -> Bool {
  fault.time >= ovens.exit_time(setup.passage)
    and before.last() is some(last)
    and last.temperature <= setup.solder.melting_c
}

// `column` has the readings from `since` on.
fn examine_from(column: Column, since: Seconds, rows: RowTimes, setup: Setup) -> Probe {
  spec span = setup.solder.warming.span_s
  spec after_sifting = sifting.sift(column.readings, setup.leap_rate)
  spec first_sign =
    faults.find_fault(column.readings, after_sifting, since, end_time(rows), span, setup.leap_rate)

  claim result.name == column.name

  // A probe that came loose in the oven is never usable.
  claim if result.fault is some(fault) and fault.time < ovens.exit_time(setup.passage) {
    not result.is_usable()
  }

  claim result.readings == column.readings and result.early_fault is none
  claim result.spikes == after_sifting.spikes

  // A probe with no sign of coming loose is measured on all of its own readings but the spikes,
  // unless they're too few for a rate.
  claim if first_sign is none {
    if rises.holds_span(after_sifting.kept, span) {
      result.fault is none
        and result.is_usable()
        and result.profile == measure(after_sifting.kept, rows, setup)
    } else {
      result.fault?.sign == :too_few_readings and not result.is_usable()
    }
  }

  // One that came loose after the oven, with its solder solid, is measured on all that came before.
  claim if first_sign is some(fault) {
    before = after_sifting.kept.filter(reading => reading.time <= fault.time)
    is_solid = before.last() is some(last) and last.temperature <= setup.solder.melting_c
    result.fault == fault
      and if is_solid and fault.time >= ovens.exit_time(setup.passage) {
        result.profile == measure(before, rows, setup)
      } else {
        not result.is_usable()
      }
  }

  // One that isn't usable only counts for what it had read by the time it came loose.
  claim if not result.is_usable() and result.fault is some(fault) {
    before = after_sifting.kept.filter(reading => reading.time <= fault.time)
    result.overruns == find_overruns(before, setup.solder)
  } else {
    result.overruns.is_empty()
  }

  // A probe that stayed on can't pass with a reading over the peak's maximum, unless it's a spike.
  claim if result.fault is none
      and result.profile is some(profile)
      and profile.measurements.all(each => each.is_met()) {
    every reading in column.readings {
      reading.temperature <= setup.solder.peak.max_c or result.spikes.has(reading)
    }
  }

  Column { name, readings } = column
  sifted = sifting.sift(readings, setup.leap_rate)
  found = faults.find_fault(
    readings,
    sifted,
    since,
    end_time(rows),
    setup.solder.warming.span_s,
    setup.leap_rate,
  )
  if found is none
      and not sifted.kept.is_empty()
      and measure(sifted.kept, rows, setup) is some(profile) {
    return Probe { name, readings, spikes: sifted.spikes, fault: none, profile, overruns: [] }
  }

  // It's loose, so only its readings up to the fault count.
  fault = found else Fault { sign: :too_few_readings, time: 0 }
  before = sifted.kept.filter(reading => reading.time <= fault.time)
  profile = if was_done(before, fault, setup) { measure(before, rows, setup) } else { none }
  overruns = if profile is none { find_overruns(before, setup.solder) } else { List<Measurement>() }
  Probe { name, readings, spikes: sifted.spikes, fault, profile, overruns }
}

// Probes are plugged in and handled while the board waits. That's no reason to excuse one that then
// follows its part through the oven, so it gets a fresh start when the board goes in.
pub fn examine(column: Column, rows: RowTimes, setup: Setup) -> Probe {
  claim result.name == column.name and result.readings == column.readings

  // No probe is excused for a leap, a rattle or a silence from before the board went in.
  claim if result.fault is some(fault) and fault.sign is :leap | :rattle | :silence {
    fault.time >= ovens.entry_time(setup.passage)
  }

  // No reading is set aside unless there was such a sign, and then none from the entry on.
  claim {
    entry = ovens.entry_time(setup.passage)
    whole = examine_from(column, 0, rows, setup)
    if result.early_fault is some(early) {
      readings = column.readings.filter(reading => reading.time >= entry)
      rest = examine_from(Column { ..column, readings }, entry, rows, setup)
      whole.fault == early
        and early.time < entry
        and result.spikes == rest.spikes
        and result.fault == rest.fault
        and result.profile == rest.profile
        and result.overruns == rest.overruns
    } else {
      result == whole
    }
  }

  // All that a loose probe had read by then is either measured or searched for overruns.
  claim if result.fault is some(fault) {
    before = read_until(result, fault.time, setup)
    if result.profile is some(profile) {
      profile.trace == before
    } else {
      result.overruns == find_overruns(before, setup.solder)
    }
  }

  entry = ovens.entry_time(setup.passage)
  whole = examine_from(column, 0, rows, setup)
  early = whole.fault else return whole
  if early.time >= entry or early.sign is :never_warmed | :too_few_readings { return whole }
  readings = column.readings.filter(reading => reading.time >= entry)
  rest = examine_from(Column { ..column, readings }, entry, rows, setup)
  Probe { ..rest, readings: column.readings, early_fault: early }
}

// A usable probe's profile is what its own trace measures.
pub proof fn profile_is_measured(column: Column, rows: RowTimes, setup: Setup, profile: Profile) {
  require examine(column, rows, setup).profile == profile
  claim measure(profile.trace, rows, setup) == profile
}
