// Predicts what a logged board would measure in another oven.
import ./boards { Board }
import ./lags { Exposure, Fit }
import ./ovens { Oven }
import ./probes { Probe, Setup }
import ./traces { Reading, Trace }
import ./units { Amount, Celsius, Seconds, nearest }

// Why there's no prediction. The Text is a probe's name.
pub type Obstacle = no_usable_probe | partly_measured(Text) | off_the_zones(Text) | unmeasurable

// A predicted board has the same probes as the logged one, with new profiles for the usable ones.
pub type Forecast = predicted(Board) | withheld(Obstacle)

// Returns a fit for each probe that's usable and follows the zones.
pub fn fit_probes(board: Board) -> List<Fit?> {
  board.probes.map(probe => lags.fit((try probe.profile).trace, board.setup.passage))
}

// Returns the first reason that the logged run can't be used for any prediction.
pub fn find_obstacle(board: Board, fits: [Fit?]) -> Obstacle? {
  if board.probes.all(probe => probe.profile is none) { return :no_usable_probe }
  for probe in board.probes {
    if probe.measurements().any(each => each.is_partial) { return :partly_measured(probe.name) }
  }

  for index, probe in board.probes {
    if probe.profile is not none and fits[index] is none { return :off_the_zones(probe.name) }
  }

  none
}

// Returns when a board in the `to` oven is at the place that one in `from` is at `time`.
pub fn time_at_same_place(time: Seconds, from: Setup, to: Setup) -> Amount {
  (entry, exit) = (ovens.entry_time(from.passage), ovens.exit_time(from.passage))
  if time < entry { return time }
  if time >= exit { return ovens.exit_time(to.passage) + (time - exit) }
  distance = (time - entry).units * from.oven.belt_cm_per_min.units
  entry + Amount.units(nearest(distance, to.oven.belt_cm_per_min.units))
}

// Returns none if a time or a temperature would be beyond what a log can hold.
fn predict_trace(trace: Trace, fit: Fit, logged: Setup, tried: Setup) -> Trace? {
  var exposures = List<Exposure>()
  for index, reading in trace {
    time = try Seconds.of(time_at_same_place(reading.time, logged, tried))
    exposures.push(Exposure { time, air: lags.air(trace, tried.passage, fit.zones[index]) })
  }

  modeled = lags.model(trace[0].temperature, exposures, fit.lag)
  var readings = List<Reading>()
  for index, reading in trace {
    time = exposures[index].time
    if readings.last()?.time == time { continue }
    temperature = try Celsius.of(reading.temperature + (modeled[index] - fit.modeled[index]))
    readings.push(Reading { time, temperature })
  }

  readings
}

// Returns none if the predicted readings can't be measured.
fn predict_probe(probe: Probe, fit: Fit, logged: Setup, tried: Setup) -> Probe? {
  trace = try predict_trace((try probe.profile).trace, fit, logged, tried)

  // With a reading in every row, no wait between them counts as a gap that hides a rise.
  rows = trace.map(reading => reading.time)
  Probe { ..probe, profile: try probes.measure(trace, rows, tried) }
}

// Runs a board that has no obstacle through `oven`. Returns none if that run can't be measured.
pub fn rerun(board: Board, fits: [Fit?], oven: Oven) -> Board? {
  passage = try oven.passage(ovens.entry_time(board.setup.passage))
  setup = Setup { ..board.setup, oven, passage }
  var predicted = List<Probe>()
  for index, probe in board.probes {
    predicted.push(
      if fits[index] is some(fit) {
        try predict_probe(probe, fit, board.setup, setup)
      } else {
        probe
      }
    )
  }

  Board { ..board, setup, probes: predicted }
}

// `oven` has to be comparable to the logged one.
pub fn predict(board: Board, oven: Oven) -> Forecast {
  fits = fit_probes(board)
  if find_obstacle(board, fits) is some(obstacle) { return :withheld(obstacle) }
  if rerun(board, fits, oven) is some(predicted) {
    :predicted(predicted)
  } else {
    :withheld(:unmeasurable)
  }
}
