import /src/samples { board_of, good_run, loose_run, run_with_peak }
import /src/units { Amount }

fn peak_of(value: Amount) -> Measurement {
  Measurement { kind: :peak, value, allowed: Range { min: 235, max: 250 } }
}

// The peak's range is drawn from 731 to 871.
expect [235, 238, 250, 253].map(value => position(peak_of(Amount(value))).round())
  == [731.0, 759.0, 871.0, 899.0]

test "a mark is inside the band just when its value is in range, and is always on its track" (
  tenths: i16,
) {
  measurement = peak_of(240 + Amount.units(100 * Int(tenths)))
  x = position(measurement)
  expect (731.0 <= x <= 871.0) == measurement.is_met()
  expect 731.0 - overhang <= x <= 871.0 + overhang
}

test "every measurement of every usable probe is drawn, and only the tightest has a ring" {
  board = board_of([("U1", good_run()), ("J2", loose_run()), ("C4", run_with_peak(253))])
  drawn = panel(board).body.into_text()
  expect drawn.count("class='mark'") == 7
  expect drawn.contains("<rect x='894' y='133' width='10' height='10' class='failed'/>")
  expect drawn.count("class='ring'") == 1
  expect drawn.contains("<circle cx='899' cy='138' r='9' class='ring'/>")
  expect drawn.contains(">Tightest: 3.0 °C over the maximum of 250 °C</text>")
}

test "a value that's off its track becomes an arrowhead" {
  expect gauge(peak_of(300), 0.0).text().contains("<polygon points='912,0 ")
  expect gauge(peak_of(100), 0.0).text().contains("<polygon points='690,0 ")
}
