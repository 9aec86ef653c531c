import ./logs { Column, TemperatureLog }
import ./ovens { Zone }
import ./samples { board_of, example_oven_with, lagging_run, loose_run, trace_of }

fn predicted_board(board: Board, oven: Oven) -> Board {
  :predicted(predicted) = predict(board, oven) else panic("there's a prediction")
  predicted
}

fn first_trace(board: Board) -> Trace { board.probes[0].profile?.trace else panic("it's usable") }

// A board with one probe, which has a reading in every row.
fn board_with(readings: List<Reading>, setup: Setup) -> Board {
  rows = readings.map(reading => reading.time)
  boards.examine(TemperatureLog { rows, columns: [Column { name: "U1", readings }] }, setup)
}

fn obstacle_to(board: Board, oven: Oven = example_oven_with(60)) -> Obstacle? {
  if predict(board, oven) is :withheld(obstacle) { obstacle } else { none }
}

// From 10 s on, the board goes through two zones of 10 cm.
fn two_zones(belt: Amount, first: Celsius, second: Celsius) -> Setup {
  zones: List<Zone> = [Zone { length_cm: 10, set_c: first }, Zone { length_cm: 10, set_c: second }]
  oven = Oven { belt_cm_per_min: belt, zones }
  Setup { ..samples.example_setup(), oven, passage: oven.passage(10) else panic("it's short") }
}

// Fits nothing, and takes the lag as given.
fn predict_with_lag(trace: Trace, lag: lags.Lag, logged: Setup, tried: Setup) -> Trace? {
  zones = trace.map(reading => ovens.zone_at(logged.passage, reading.time))
  modeled = lags.model(trace[0].temperature, lags.exposures_of(trace, logged.passage), lag)
  predict_trace(trace, Fit { zones, lag, modeled }, logged, tried)
}

test "only the time in the oven is stretched, and a half goes up" {
  times: List<Seconds> = [9.999, 10, 10.001, 20, 29.999, 30, 37]
  expect times.map(time => time_at_same_place(time, two_zones(60, 0, 0), two_zones(120, 0, 0)))
    == [9.999, 10, 10.001, 15, 20, 20, 27]
}

test "a reading changes by the new model minus the old" {
  // The old model gives 20, 20, 60, 130 and 75, and the new one 20, 20, 80, 240 and 130.
  trace = trace_of([(0, 20), (10, 21), (20, 62), (30, 127), (40, 75)])
  expect predict_with_lag(trace, 10, two_zones(60, 100, 200), two_zones(30, 110, 320))
    == trace_of([(0, 20), (10, 21), (30, 82), (50, 237), (60, 130)])
}

test "of readings that land on one time the first is kept, and the last one's air comes next" {
  // The old model gives 20, 59.998, 60.002 and 130.001, and the new 20, 46.667, 46.667 and 97.778.
  trace = trace_of([(10, 20), (19.999, 60), (20, 70), (30, 130)])
  expect predict_with_lag(trace, 10, two_zones(60, 100, 200), two_zones(120, 100, 200))
    == trace_of([(10, 20), (15, 46.669), (20, 97.777)])
}

type Belt = Int where 35 <= it <= 140
type Warmer = Int where 0 <= it <= 40
type Lag = Int where 10 <= it <= 40

test "a warmer oven never predicts a cooler reading" (lag: Lag, belt: Belt, warmer: Warmer) {
  board = board_of([("U1", lagging_run(lag))])
  cool = first_trace(predicted_board(board, example_oven_with(Amount(belt))))
  warm = first_trace(predicted_board(board, example_oven_with(Amount(belt), Amount(warmer))))
  expect cool.size == warm.size
  for index, reading in cool {
    expect reading.temperature <= warm[index].temperature <= reading.temperature + Amount(warmer)
  }
}

test "a slower belt doesn't turn the wait between readings into a gap that fails" {
  // Rows 2 s apart become 4 s apart, and the part rises by more than a span allows between them.
  readings = lagging_run(30).filter(reading => reading.time.units % 2000 == 0)
  board = board_with(readings, samples.example_setup())
  warming = predicted_board(board, example_oven_with(35)).probes[0].measurement_of(:warming)
  expect warming?.is_partial == false
}

test "a part that would still be molten when its readings end would fail" {
  board = board_of([("U1", lagging_run(30))])
  predicted = predicted_board(board, example_oven_with(70, 500))
  expect predicted.probes[0].measurement_of(:molten)?.is_partial == true
}

test "a loose probe stays as it was" {
  board = board_of([("J2", loose_run()), ("U1", lagging_run(20))])
  expect predicted_board(board, example_oven_with(60)).probes[0] == board.probes[0]
}

test "the first obstacle that applies is given, with the first such probe" {
  (follows, strays) = (lagging_run(20), samples.logged([(0, 30), (170, 60), (340, 220)])[..335])
  overheated = samples.dropped_run(262)
  expect obstacle_to(board_of([("Q5", overheated)])) == :no_usable_probe
  expect obstacle_to(board_of([("U1", strays), ("Q5", overheated), ("Q6", overheated)]))
    == :partly_measured("Q5")
  expect obstacle_to(board_of([("U1", follows), ("U2", strays), ("U3", strays)]))
    == :off_the_zones("U2")
}

test "a run that would be too short for a rate has no prediction" {
  readings = trace_of([(10, 20), (11, 22), (12, 26), (13, 28), (14, 31)])
  board = board_with(readings, two_zones(60, 100, 200))
  expect obstacle_to(board, two_zones(60, 110, 200).oven) is none
  expect obstacle_to(board, two_zones(61, 100, 200).oven) == :unmeasurable
}

test "a temperature that no log could hold isn't predicted" {
  trace = trace_of([(10, 20), (20, 10), (30, 10)])
  expect predict_with_lag(trace, 1, two_zones(60, 100, 100), two_zones(60, -273, -273)) is none
}
