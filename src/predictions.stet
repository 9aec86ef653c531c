// Predicts what a logged board would measure in another oven.
import ./boards { Board }
import ./lags { Exposure, Fit }
import ./logs { RowTimes, TemperatureLog }
import ./ovens { Oven }
import ./probes { Probe }
import ./profiles
import ./setups { Setup }
import ./traces { Reading, Trace }
import ./units { Amount, Celsius, Seconds, nearest }

// Why there's no prediction. The Text is a probe's name.
pub type Obstacle = no_usable_probe | partly_measured(Text) | off_the_zones(Text) | unmeasurable

// A predicted board has the same probes as the logged one, with new profiles for the usable ones.
pub type Forecast = predicted(Board) | withheld(Obstacle)

// Returns a fit for each probe that's usable and follows the zones.
pub fn fit_probes(board: Board) -> List<Fit?> {
  claim result.size == board.probes.size and every index, probe in board.probes {
    if probe.profile is some(profile) {
      result[index] == lags.fit(profile.trace, board.setup.passage)
    } else {
      result[index] is none
    }
  }

  board.probes.map(probe => lags.fit((try probe.profile).trace, board.setup.passage))
}

// Returns the first reason that the logged run can't be used for any prediction.
pub fn find_obstacle(board: Board, fits: [Fit?]) -> Obstacle? {
  claim (result is none)
    == ((any probe in board.probes { probe.is_usable() }) and every index, probe in board.probes {
      probe.measurements().all(each => not each.is_partial)
        and (not probe.is_usable() or fits.get(index) is some(some(_)))
    })

  if not board.probes.any(probe => probe.is_usable()) { return :no_usable_probe }
  for probe in board.probes {
    if probe.measurements().any(each => each.is_partial) { return :partly_measured(probe.name) }
  }

  for index, probe in board.probes {
    if probe.is_usable() and fits[index] is none { return :off_the_zones(probe.name) }
  }

  none
}

// Returns when a board in the `to` oven is at the place that one in `from` is at `time`.
pub fn time_at_same_place(time: Seconds, from: Setup, to: Setup) -> Amount {
  claim if to == from { result == time }

  (entry, exit) = (ovens.entry_time(from.passage), ovens.exit_time(from.passage))
  if time < entry { return time }
  if time >= exit { return ovens.exit_time(to.passage) + (time - exit) }
  distance = (time - entry).units * from.oven.belt_cm_per_min.units
  entry + Amount.units(nearest(distance, to.oven.belt_cm_per_min.units))
}

// Returns none if a time or a temperature would be beyond what a log can hold.
fn predict_trace(trace: Trace, fit: Fit, logged: Setup, tried: Setup) -> Trace? {
  claim if tried == logged and lags.fit(trace, logged.passage) == fit { result == trace }

  spec is_same = tried == logged and lags.fit(trace, logged.passage) == fit
  var exposures = List<Exposure>()
  for index, reading in trace {
    invariant if is_same {
      exposures == lags.exposures_of(trace, logged.passage)[..index]
    }

    time = try Seconds.of(time_at_same_place(reading.time, logged, tried))
    exposures.push(Exposure { time, air: lags.air(trace, tried.passage, fit.zones[index]) })
  }

  modeled = lags.model(trace[0].temperature, exposures, fit.lag)

  // In the logged oven the two models cancel out.
  prove if is_same { modeled == fit.modeled }
  var readings = List<Reading>()
  for index, reading in trace {
    invariant if is_same { readings == trace[..index] }

    time = exposures[index].time
    if readings.last()?.time == time { continue }
    temperature = try Celsius.of(reading.temperature + (modeled[index] - fit.modeled[index]))
    readings.push(Reading { time, temperature })
  }

  readings
}

// Returns none if the predicted readings can't be measured.
fn predict_probe(probe: Probe, fit: Fit, logged: Setup, tried: Setup) -> Probe? {
  claim if result is some(predicted) {
    predicted.is_usable() and predicted == Probe { ..probe, profile: predicted.profile }
  }

  claim every rows: RowTimes {
    if tried == logged
        and probe.profile is some(profile)
        and not profile.measurement_of(:warming).is_partial
        and lags.fit(profile.trace, logged.passage) == fit
        and profiles.measure(profile.trace, rows, logged) == profile {
      result == probe
    }
  }

  trace = try predict_trace((try probe.profile).trace, fit, logged, tried)
  Probe { ..probe, profile: try profiles.measure_without_gaps(trace, tried) }
}

// Runs a board that has no obstacle through `oven`. Returns none if that run can't be measured.
pub fn rerun(board: Board, fits: [Fit?], oven: Oven) -> Board? {
  claim if result is some(predicted) {
    predicted.log_end == board.log_end
      and predicted.setup.oven == oven
      and predicted.setup.solder == board.setup.solder
      and predicted.setup.leap_rate == board.setup.leap_rate
      and predicted.setup.passage == oven.passage(ovens.entry_time(board.setup.passage))
      and predicted.probes.size == board.probes.size
      and every index, probe in board.probes {
        index < fits.size
          and predicted.probes[index]
            == if fits[index] is some(fit) {
              predict_probe(probe, fit, board.setup, predicted.setup)
            } else {
              some(probe)
            }
      }
  }

  passage = try oven.passage(ovens.entry_time(board.setup.passage))
  setup = Setup { ..board.setup, oven, passage }
  var predicted = List<Probe>()
  for index, probe in board.probes {
    predicted.push(
      if fits[index] is some(fit) {
        try predict_probe(probe, fit, board.setup, setup)
      } else {
        probe
      }
    )
  }

  Board { ..board, setup, probes: predicted }
}

pub fn predict(board: Board, oven: Oven) -> Forecast {
  require board.setup.oven.is_comparable_to(oven)

  // No probe is dropped, and a loose one stays just as it was.
  claim if result is :predicted(predicted) {
    predicted.probes.size == board.probes.size and every index, probe in board.probes {
      if probe.is_usable() {
        predicted.probes[index].name == probe.name and predicted.probes[index].is_usable()
      } else {
        predicted.probes[index] == probe
      }
    }
  }

  // Nothing is promised for a part that wasn't seen in full, or that the model doesn't describe.
  claim if result is :predicted(_) {
    every probe in board.probes {
      probe.measurements().all(each => not each.is_partial)
        and if probe.profile is some(profile) {
          lags.fit(profile.trace, board.setup.passage) is not none
        }
    }
  }

  fits = fit_probes(board)
  if find_obstacle(board, fits) is some(obstacle) { return :withheld(obstacle) }
  if rerun(board, fits, oven) is some(predicted) {
    :predicted(predicted)
  } else {
    :withheld(:unmeasurable)
  }
}

// Trying the logged oven predicts exactly what was measured, or gives no prediction.
pub proof fn same_oven_predicts_the_same(
  log: TemperatureLog,
  setup: Setup,
  board: Board,
  predicted: Board,
) {
  require setup.oven.passage(ovens.entry_time(setup.passage)) == setup.passage
  require board == boards.examine(log, setup)
  require predict(board, setup.oven) == :predicted(predicted)
  claim predicted == board

  prove rerun(board, fit_probes(board), setup.oven) == predicted
  prove predicted.setup == setup
  prove every index, probe in board.probes { predicted.probes[index] == probe } by {
    if probe.profile is some(profile) {
      probes.profile_is_measured(log.columns[index], log.rows, setup, profile)
      prove lags.fit(profile.trace, setup.passage) is not none
      if fit_probes(board)[index] is some(fit) {
        prove predict_probe(probe, fit, setup, setup) == predicted.probes[index]
      }
    }
  }
}
