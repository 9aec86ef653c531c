import ./ovens { Oven, Zone }
import ./samples { trace_of }
import ./traces { Reading }

// The board is in one zone at 200 °C from `entry` until 100 s later.
fn one_zone(entry: Seconds) -> Passage {
  oven = Oven { belt_cm_per_min: 60, zones: [Zone { length_cm: 100, set_c: 200 }] }
  oven.passage(entry) else panic("it's a short oven")
}

test approach {
  20, 200, 5, 15   => 65
  200, 20, 5, 15   => 155
  20, 200, 0, 15   => 20
  20, 20.001, 1, 1 => 20.001
  20.001, 20, 1, 1 => 20.001
}

test "the model moves toward the earlier reading's air" {
  exposures = [
    Exposure { time: 0, air: 20 },
    Exposure { time: 10, air: 100 },
    Exposure { time: 20, air: 0 },
    Exposure { time: 50, air: 900 },
  ]
  expect model(20, exposures, 10) == [20, 20, 60, 15]
}

test "a part that follows the air exactly gets its own lag" (lag: Lag) {
  var readings = List<Reading>(), degrees = 20.0
  for second in 0..150 {
    temperature = Amount.from_float(degrees, :half_up) else panic("it's a small number")
    readings.push(Reading { time: Amount(second), temperature })
    around = if 10 <= second < 110 { 200.0 } else { 20.0 }
    degrees += (around - degrees) / F64(1 + lag)
  }

  expect fit(readings, one_zone(10))?.lag == lag
}

test "the smaller lag wins a tie" {
  // A lag of 1 s gives 110 °C, and one of 2 s gives 80 °C.
  expect fit(trace_of([(0, 20), (1, 95)]), one_zone(0))?.lag == 1
  expect fit(trace_of([(0, 20), (1, 94.999)]), one_zone(0))?.lag == 2
}

test "a probe follows the zones up to a mean difference of 12 °C, in the oven alone" {
  // Every lag's model is still at 20 °C at the entry, and only that reading is in the oven.
  expect fit(trace_of([(0, 20), (10, 32), (110, 900)]), one_zone(10)) is not none
  expect fit(trace_of([(0, 20), (10, 32.001), (110, 200)]), one_zone(10)) is none
}

test "a probe with no reading in the oven doesn't follow the zones" {
  expect fit(trace_of([(0, 20), (9, 20), (110, 20)]), one_zone(10)) is none
}
