import ./ovens { Zone }
import ./samples { board_of, example_oven_with, lagging_run, loose_run, rows_of, trace_of }

fn predicted_board(board: Board, oven: Oven) -> Board {
  :predicted(predicted) = predict(board, oven) else panic("there's a prediction")
  predicted
}

fn first_trace(board: Board) -> Trace { board.probes[0].profile?.trace else panic("it's usable") }

fn obstacle_to(board: Board, oven: Oven = example_oven_with(60)) -> Obstacle? {
  if predict(board, oven) is :withheld(obstacle) { obstacle } else { none }
}

// From 10 s on, the board goes through two zones of 10 cm.
fn two_zones(belt: Amount, first: Celsius, second: Celsius) -> Setup {
  zones: List<Zone> = [Zone { length_cm: 10, set_c: first }, Zone { length_cm: 10, set_c: second }]
  oven = Oven { belt_cm_per_min: belt, zones }
  Setup { ..samples.example_setup(), oven, passage: oven.passage(10) else panic("it's short") }
}

// Fits nothing, and takes the lag as given.
fn predict_with_lag(trace: Trace, lag: lags.Lag, logged: Setup, tried: Setup) -> Trace? {
  zones = trace.map(reading => ovens.zone_at(logged.passage, reading.time))
  modeled = lags.model(trace[0].temperature, lags.exposures_of(trace, logged.passage), lag)
  predict_trace(trace, Fit { zones, lag, modeled }, logged, tried)
}

test "only the time in the oven is stretched, and a half goes up" {
  times: List<Seconds> = [9.999, 10, 10.001, 20, 29.999, 30, 37]
  expect times.map(time => time_at_same_place(time, two_zones(60, 0, 0), two_zones(120, 0, 0)))
    == [9.999, 10, 10.001, 15, 20, 20, 27]
}

test "a reading changes by the new model minus the old" {
  // The old model gives 20, 20, 60, 130 and 75, and the new one 20, 20, 80, 240 and 130.
  trace = trace_of([(0, 20), (10, 21), (20, 62), (30, 127), (40, 75)])
  expect predict_with_lag(trace, 10, two_zones(60, 100, 200), two_zones(30, 110, 320))
    == trace_of([(0, 20), (10, 21), (30, 82), (50, 237), (60, 130)])
}

test "of readings that land on one time the first is kept, and the last one's air comes next" {
  // The old model gives 20, 59.998, 60.002 and 130.001, and the new 20, 46.667, 46.667 and 97.778.
  trace = trace_of([(10, 20), (19.999, 60), (20, 70), (30, 130)])
  expect predict_with_lag(trace, 10, two_zones(60, 100, 200), two_zones(120, 100, 200))
    == trace_of([(10, 20), (15, 46.669), (20, 97.777)])
}

test "a reading keeps its zone, even if its new time is rounded onto the next one's start" {
  // The old model gives 20, 59.998 and 73.334, and the new 20, 46.667 and 57.334.
  trace = trace_of([(10, 20), (19.999, 60), (25, 70)])
  expect predict_with_lag(trace, 10, two_zones(60, 100, 200), two_zones(120, 100, 200))
    == trace_of([(10, 20), (15, 46.669), (17.5, 54)])
}

type Belt = Int where 35 <= it <= 140
type Warmer = Int where 0 <= it <= 40
type Lag = Int where 10 <= it <= 40

test "a warmer oven never predicts a cooler reading" (lag: Lag, belt: Belt, warmer: Warmer) {
  board = board_of([("U1", lagging_run(lag))])
  cool = first_trace(predicted_board(board, example_oven_with(Amount(belt))))
  warm = first_trace(predicted_board(board, example_oven_with(Amount(belt), Amount(warmer))))
  expect cool.size == warm.size
  for index, reading in cool {
    expect reading.temperature <= warm[index].temperature <= reading.temperature + Amount(warmer)
  }
}

test "a slower belt doesn't turn the wait between readings into a gap that fails" {
  // Rows 2 s apart become 4 s apart, and the part rises by more than a span allows between them.
  readings = lagging_run(30).filter(reading => reading.time.units % 2000 == 0)
  board = board_of([("U1", readings)], rows_of(readings))
  warming = predicted_board(board, example_oven_with(35)).probes[0].measurement_of(:warming)
  expect warming?.is_partial == false
}

test "a prediction weighs the first span, and its soak outlasts one noisy sample" {
  var setup = samples.example_setup()
  setup.solder.warming.span_s = 5
  var readings = lagging_run(10).filter(reading => reading.time.units % 5000 == 0)
  readings[26].temperature = 218  // This is at 130 s, in the soak.
  board = board_of([("U1", readings)], rows_of(readings), setup)
  predicted = predicted_board(board, example_oven_with(70, 5))
  profile = predicted.probes[0].profile else panic("it's usable")
  expect profile.trace[26].temperature > 217
  expect profile.soak.any(spell => spell.start > 130)

  // The first span is the steepest, so the second sets the rate.
  second_rise = profile.trace[2].temperature - profile.trace[1].temperature
  expect profile.warming.rate.units >= second_rise.units / 5
}

test "a part that would still be molten when its readings end would fail" {
  board = board_of([("U1", lagging_run(30))])
  predicted = predicted_board(board, example_oven_with(70, 500))
  expect predicted.probes[0].measurement_of(:molten)?.is_partial == true
}

test "a loose probe stays as it was" {
  board = board_of([("J2", loose_run()), ("U1", lagging_run(20))])
  expect predicted_board(board, example_oven_with(60)).probes[0] == board.probes[0]
}

test "the first obstacle that applies is given, with the first such probe" {
  (follows, strays) = (lagging_run(20), samples.logged([(0, 30), (170, 60), (340, 220)])[..335])
  overheated = samples.dropped_run(262)
  expect obstacle_to(board_of([("Q5", overheated)])) == :no_usable_probe
  expect obstacle_to(board_of([("U1", strays), ("Q5", overheated), ("Q6", overheated)]))
    == :partly_measured("Q5")
  expect obstacle_to(board_of([("U1", follows), ("U2", strays), ("U3", strays)]))
    == :off_the_zones("U2")
}

test "a run that would be too short for a rate has no prediction" {
  readings = trace_of([(10, 20), (11, 22), (12, 26), (13, 28), (14, 31)])
  board = board_of([("U1", readings)], rows_of(readings), two_zones(60, 100, 200))
  expect obstacle_to(board, two_zones(60, 110, 200).oven) is none
  expect obstacle_to(board, two_zones(61, 100, 200).oven) == :unmeasurable
}

test "a temperature that no log could hold isn't predicted" {
  trace = trace_of([(10, 20), (20, 10), (30, 10)])
  expect predict_with_lag(trace, 1, two_zones(60, 100, 100), two_zones(60, -273, -273)) is none
}

// The rest is a slow model of a prediction, from the rules in NOTES.md. Its times and temperatures
// are whole thousandths.
fn half_up(a: Int, b: Int) -> Int { (2 * a + b).floor_div(2 * b) }

// Returns when the board enters each zone, and then when it leaves the last.
fn slow_edges(oven: Oven, entry: Int) -> List<Int> {
  List.filled_by(oven.zones.size + 1, count => {
    length = oven.zones[..count].sum(zone => zone.length_cm.units)
    entry + half_up(60_000 * length, oven.belt_cm_per_min.units)
  })
}

fn slow_model(start: Int, times: [Int], airs: [Int], lag: Int) -> List<Int> {
  var levels: List<Int> = [start]
  for i in 1..times.size {
    d = times[i] - times[i - 1]
    levels.push(half_up(levels[i - 1] * 1000 * lag + airs[i - 1] * d, d + 1000 * lag))
  }

  levels
}

fn slow_prediction(trace: Trace, logged: Oven, tried: Oven, entry: Int) -> List<(Int, Int)>? {
  (times, levels) = (trace.map(each => each.time.units), trace.map(each => each.temperature.units))
  (edges, count) = (slow_edges(logged, entry), logged.zones.size)
  zones = times.map(time => edges.count(edge => edge <= time) - 1)
  old_airs = zones.map(zone => logged.zones.get(zone)?.set_c.units else levels[0])
  new_airs = zones.map(zone => tried.zones.get(zone)?.set_c.units else levels[0])
  inside = List.filled_by(times.size, i => i).filter(i => 0 <= zones[i] < count)

  var lag = 0, least = Int.max_value()
  for other in reverse 1..201 {
    modeled = slow_model(levels[0], times, old_airs, other)
    total = inside.sum(i => (levels[i] - modeled[i]).abs())
    if total <= least { (lag, least) = (other, total) }
  }

  if inside.is_empty() or least > 12_000 * inside.size { return none }
  new_times = times.map(time => if time < entry {
    time
  } else if time >= edges[count] {
    time - edges[count] + slow_edges(tried, entry)[count]
  } else {
    entry + half_up((time - entry) * logged.belt_cm_per_min.units, tried.belt_cm_per_min.units)
  })

  before = slow_model(levels[0], times, old_airs, lag)
  after = slow_model(levels[0], new_times, new_airs, lag)
  List
    .filled_by(times.size, i => i)
    .filter(i => new_times.find(new_times[i]) == i)
    .map(i => (new_times[i], levels[i] + after[i] - before[i]))
}

// These pauses put readings on the zones' edges, and close enough together to land on one time.
table Pause | length: Seconds {
  instant   | 0.001
  uneven    | 1.237
  short     | 2.5
  long      | 5
}

type Rise = Int where -4 <= it <= 12
type Steps = List<(Pause, Rise)> where 4 <= it.size <= 24
type Setting = Int where 20 <= it <= 120
type TriedBelt = Amount where 30 <= it <= 120

test "a predicted trace agrees with the slow model" (
  steps: Steps,
  settings: [Setting; 4],
  belt: TriedBelt,
) {
  var readings: List<Reading> = [Reading { time: 5, temperature: 20 }]
  for index, (pause, rise) in steps {
    Reading { time, temperature } = readings[index]
    readings.push(Reading { time: time + pause.length, temperature: temperature + Amount(rise) })
  }

  logged = two_zones(60, Amount(settings[0]), Amount(settings[1]))
  tried = two_zones(each(belt, 120), Amount(settings[2]), Amount(settings[3]))
  expected = slow_prediction(readings, logged.oven, tried.oven, 10_000)
  fit = lags.fit(readings, logged.passage)
  expect (fit is none) == (expected is none)
  if fit is some(found) {
    predicted = predict_trace(readings, found, logged, tried) else panic("it's a mild oven")
    expect predicted.map(reading => (reading.time.units, reading.temperature.units)) == expected
  }
}
