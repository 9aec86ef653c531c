// The verdict on a whole board, and its tightest measurement.
import ./limits { Measurement }
import ./logs { TemperatureLog }
import ./probes { Probe }
import ./setups { Setup }
import ./traces
import ./units { Seconds }

pub data Board { setup: Setup, log_end: Seconds, probes: List<Probe> }

pub fn examine(log: TemperatureLog, setup: Setup) -> Board {
  // No probe is left out.
  claim result.probes.size == log.columns.size
  claim every index, column in log.columns { result.probes[index].name == column.name }

  // Each probe comes from its own column, and is judged by the setup that was given.
  claim every index, column in log.columns {
    result.probes[index] == probes.examine(column, log.rows, setup)
  }

  claim result.setup == setup and result.log_end == logs.end_time(log.rows)

  // Losing its probe never excuses a part that had already been too hot, or molten for too long.
  claim every probe in result.probes {
    if result.passes() and probe.fault is some(fault) {
      before = probes.read_until(probe, fault.time, setup)
      if before.first() is some(first) and first.temperature <= setup.solder.melting_c {
        before.all(reading => reading.temperature <= setup.solder.peak.max_c)
          and traces.milliseconds_above(before, before.size, setup.solder.melting_c)
            <= setup.solder.molten.max_s.units
      }
    }
  } by {
    cases probe.is_usable()
  }

  Board {
    setup,
    log_end: logs.end_time(log.rows),
    probes: log.columns.map(column => probes.examine(column, log.rows, setup)),
  }
}

// A measurement, and the position of the probe that it's from.
pub data Finding { probe: Size, measurement: Measurement }

// Returns every measurement that counts toward the verdict.
pub fn Board.findings(self) -> List<Finding> {
  claim every index, probe in @probes {
    every measurement in probe.measurements() { result.has(Finding { probe: index, measurement }) }
  }

  claim every finding in result {
    finding.probe < @probes.size and @probes[finding.probe].measurements().has(finding.measurement)
  }

  var findings = List<Finding>()
  for index, probe in @probes {
    for measurement in probe.measurements() { findings.push(Finding { probe: index, measurement }) }
  }

  findings
}

pub fn Board.passes(self) -> Bool {
  claim result
    == ((any probe in @probes { probe.is_usable() }) and every probe in @probes {
      if probe.profile is some(profile) {
        every each in profile.measurements {
          not each.is_partial
            and each.value <= each.allowed.max
            and each.value >= (each.allowed.min else each.value)
        }
      } else {
        probe.overruns.is_empty()
      }
    })

  @probes.any(probe => probe.is_usable())
    and @probes.all(probe => if probe.profile is some(profile) {
      profile.measurements.all(each => each.is_met())
    } else {
      probe.overruns.is_empty()
    })
}

// Returns the measurement with the least margin, or the first of them if there's a tie.
pub fn tightest_of(findings: [Finding]) -> Finding? {
  claim (result is none) == findings.is_empty()
  claim if result is some(tightest) {
    findings.has(tightest) and every other in findings {
      not other.measurement.margin().is_tighter_than(tightest.measurement.margin())
    }
  }

  // The chart never points to a good measurement while another is out of range.
  claim if result is some(tightest)
      and tightest.measurement.allowed.has(tightest.measurement.value) {
    every other in findings { other.measurement.allowed.has(other.measurement.value) }
  }

  var tightest = try findings.first()
  for finding in findings {
    if finding.measurement.margin().is_tighter_than(tightest.measurement.margin()) {
      tightest = finding
    }
  }

  tightest
}

pub fn Board.tightest(self) -> Finding? {
  claim (result is none)
    == every probe in @probes { not probe.is_usable() and probe.overruns.is_empty() }

  // It's one of the measurements of the probe that it names.
  claim if result is some(tightest) {
    tightest.probe < @probes.size
      and @probes[tightest.probe].measurements().has(tightest.measurement)
  }

  // No probe has a tighter one, and if any is out of range, this one is.
  claim if result is some(tightest) {
    every probe in @probes {
      every other in probe.measurements() {
        not other.margin().is_tighter_than(tightest.measurement.margin())
          and (other.allowed.has(other.value)
            or not tightest.measurement.allowed.has(tightest.measurement.value))
      }
    }
  }

  tightest_of(@findings())
}
