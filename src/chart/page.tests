import /src/predictions
import /src/samples { board_of, good_run, loose_run, run_with_peak }

test "the chart has the verdict, the zones and a curve for each probe" {
  chart = svg(board_of([("U1", good_run()), ("C4", run_with_peak(253)), ("J2", loose_run())]))
  expect chart.contains(">FAIL</text>")
  expect chart.count("class='tab'") == 9
  expect chart.count("class='curve'") == 2
  expect chart.count("<polyline") == 3
  expect chart.contains(">J2 came loose</text>")
}

test "a peak is drawn at its time and temperature" {
  // 340 s take 1,000 pixels from 176, and 270 °C take 390 pixels up from 432.
  expect svg(board_of([("U1", good_run())])).contains("<circle cx='764.2' cy='85.3' r='4.5'")
}

test "a lone reading in the peak's range isn't drawn as the peak" {
  var readings = run_with_peak(229)
  readings[210].temperature = 237
  chart = svg(board_of([("U1", readings)]))

  // These are at 200 s, on the curve at 229 °C and in the lane.
  expect chart.contains("<circle cx='764.2' cy='101.2' r='4.5'")
  expect chart.count("<circle cx='764.2'") == 2 and chart.count("r='4.5'") == 2
}

test "a lane shows each molten spell at its time" {
  twice = samples.logged([
    (0, 30),
    (170, 217),
    (187, 234),
    (204, 217),
    (221, 200),
    (238, 217),
    (255, 234),
    (272, 217),
    (340, 60),
  ])
  chart = svg(board_of([("U1", twice)]))
  expect chart.contains("<rect x='676' y='5' width='100' height='14' class='molten'/>")
  expect chart.contains("<rect x='876' y='5' width='100' height='14' class='molten'/>")
}

test "a name can't add markup" {
  chart = svg(board_of([("<script>&", good_run())]))
  expect chart.contains("&lt;script&gt;&amp;") and not chart.contains("<script")
}

test "a board with no readings at all is still drawn" {
  expect svg(board_of([("U1", [])])).contains(">No probe is usable.</text>")
}

test "a long sentence is wrapped, and loses no words" {
  sentence = List.filled(60, "probe").join(" ")
  expect wrapped(sentence).size == 3
  expect wrapped(sentence).join(" ") == sentence
}

test "the chart names the loose probes, and no others" (runs: samples.Runs) {
  chart = svg(samples.board_of_runs(runs))
  for index, run in runs {
    expect chart.contains(">P{index} came loose at 100 s") == (run is :loose)
    expect chart.contains(">P{index} came loose at 280 s") == (run is :dropped(_))
  }
}

test "the chart doesn't say that a loose probe which counts isn't judged" {
  chart = svg(board_of([("U1", good_run()), ("Q5", samples.dropped_run(262))]))
  expect chart.contains(">Q5 came loose</text>") and chart.contains(">≥ 262.0</text>")
  expect chart.count(">loose</text>") == 3
  expect not chart.contains("not judged")
}

test "the chart gives the predicted settings, verdict and tightest, under the measured verdict" {
  board = board_of([("U1", samples.lagging_run(20))])
  :predicted(predicted) =
    predictions.predict(board, samples.example_oven_with(60, 5)) else panic("it follows the zones")
  tightest = wording.tightest_sentence(predicted) else panic("it has measurements")
  expect tightest.starts_with("Tightest: U1, ") and tightest != wording.tightest_sentence(board)
  chart = svg(board, :predicted(predicted))
  expect chart.contains(heading(board).body.text())
  expect chart.contains(
    ">Predicted for 60 cm/min, with the zones at 115, 165, 180, 190, 210, 255, 255, 145, 65 °C:<"
  )
  expect chart.contains(">WOULD FAIL: {wording.reason(predicted)} {tightest}<")
}

test "the chart says why there's no prediction, and otherwise draws what it did" {
  board = board_of([("U1", good_run())])
  chart = svg(board, :withheld(:partly_measured("U1")))
  expect chart.contains(">No prediction: U1 was only partly measured.<")
  for panel in [curves.panel(board), phases.panel(board), gauges.panel(board)] {
    expect chart.contains(panel.body.text())
  }
}

// Reads back the points of the first curve that has `class`.
fn curve_points(chart: Str, class: Str) -> List<(F64, F64)> {
  element = chart.lines()
      .first_where(each => each.starts_with("<polyline") and each.ends_with("class='{class}'/>"))
    else panic("there's such a curve")
  element.trim_prefix("<polyline points='").cut('\'').0.words().map(pair => {
    [x, y] = pair.split(',').filter_map(number => number.to_float()) else panic("it's a point")
    (x, y)
  })
}

test "a predicted curve is drawn at the same places in the zones, and is never cut off" {
  board = board_of([("J2", loose_run()), ("U1", samples.lagging_run(20))])
  oven = samples.example_oven_with(each(35, 61, 140), 100)
  chart = svg(board, predictions.predict(board, oven))
  expect chart.count("<polyline") == 3
  expect chart.contains("<g class='probe-0'><title>U1, predicted</title>")
  (measured, predicted) = (curve_points(chart, "curve"), curve_points(chart, "curve predicted"))
  expect predicted.map(point => point.0) == measured.map(point => point.0)

  // The oven is 100 °C hotter, and the plot's top is at 42.
  expect predicted[0] == measured[0] and predicted[200].1 < measured[200].1 - 50.0
  expect predicted.all(point => point.1 > 42.0)
}

test "the key explains the predicted curves and marks, if there are any" {
  board = board_of([("U1", samples.lagging_run(20))])
  chart = svg(board, predictions.predict(board, samples.example_oven_with(60)))
  expect chart.contains(">predicted curve<") and chart.contains(">predicted measurement<")
  expect chart.count("class='hollow'") == 1 + 4
  expect not svg(board).contains(">predicted")
}
