// Whatever input is accepted, however odd, gets a report and a chart without a panic.
import ./boards { Board }
import ./chart/page
import ./logs
import ./ovens { Oven }
import ./predictions
import ./report { cut_by_hand }
import ./samples
import ./setups { Setup }
import ./solders { Rate }
import ./traces
import ./units { Seconds }

fn expect_a_whole_chart(board: Board) {
  chart = page.svg(board)
  expect chart.ends_with("</svg>\n")
  expect not chart.contains("'NaN")
    and not chart.contains("'inf")
    and not chart.contains("width='-")
  expect report.text(board).starts_with(if board.passes() { "PASS" } else { "FAIL" })
}

test "a damaged log is refused or charted" (position: u16, new_byte: u8?) {
  var source =
    copy "s,\"U1\",C4\n0,25,25\n1,29,OPEN\n2,33,33\n3,37,90\n4,41,41\n5,45,45\n6,49,49\n".bytes
  index = Int(position) % source.size
  if new_byte is some(byte) { source[index] = byte } else { source.truncate(index) }
  log = logs.parse(source, 2) catch logs.BadLog { .. } { return }
  expect_a_whole_chart(boards.examine(log, samples.example_setup()))
}

test "any solder, oven and temperatures that are accepted can be charted" (
  solder: solders.Solder,
  oven: ovens.Oven,
  entry: Seconds,
  leap_rate: Rate,
  temperatures: List<units.Celsius>,
) {
  passage = oven.passage(entry) else return
  var readings = List<traces.Reading>()
  for index, temperature in temperatures {
    time = Seconds.of(solder.warming.span_s * index) else break
    readings.push(traces.Reading { time, temperature })
  }

  rows = if readings.is_empty() { samples.rows_until(0) } else { samples.rows_of(readings) }
  setup = Setup { solder, oven, passage, leap_rate }
  expect_a_whole_chart(samples.board_of([("U1", readings)], rows, setup))
}

test "any oven that can be compared gets a prediction or a reason, however extreme" (
  belt: ovens.Positive,
  settings: [units.Celsius; 2],
  speed: u8,
) {
  // The logged board follows a zone at 200 °C, and its second zone may take months.
  zones: List<ovens.Zone> = [
    ovens.Zone { length_cm: belt, set_c: 200 },
    ovens.Zone { length_cm: each(0.001, 100, 100_000), set_c: 60 },
  ]
  oven = Oven { belt_cm_per_min: belt, zones }
  setup = Setup { ..samples.example_setup(), oven, passage: oven.passage(0) else return }
  readings = samples.logged([(0, 25), (20, 94), (40, 135), (60, 160), (70, 140)])
  board = samples.board_of([("U1", readings)], samples.rows_until(70), setup)

  new_belt = units.Amount.units(belt.units * (85 + Int(speed)) / 170)
  var tried = Oven { ..oven, belt_cm_per_min: ovens.Positive.of(new_belt) else return }
  for index, setting in settings { tried.zones[index].set_c = setting }
  if not oven.is_comparable_to(tried) { return }

  forecast = predictions.predict(board, tried)
  text = report.forecast_text(forecast)
  expect text.starts_with("\nNo prediction: ") or text.lines()[2].starts_with("WOULD ")
  expect "\n{report.brief_forecast_text(forecast)}" == cut_by_hand(text)
  chart = page.svg(board, forecast)
  expect chart.ends_with("</svg>\n") and not chart.contains("NaN")
}
