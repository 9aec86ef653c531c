// These tests run the real main on a simulated machine.
import server/scenarios { CommandResult, read_file, run_command, write_file }
import ./samples { oven_json, solder_json }
import ./traces

const good_csv: Str = embed "../examples/good.csv"
const bad_csv: Str = embed "../examples/bad.csv"

fn with_tool(scene: fn()) {
  files = [("good", good_csv), ("bad", bad_csv), ("oven", oven_json), ("solder", solder_json)]
  scenarios.run(main, autostart: false, files: files.map(x => (x.0, x.1.bytes)), scene)
}

fn reflow(arguments: Str) -> CommandResult {
  run_command("--oven oven --solder solder {arguments}")
}

fn refusal(message: Str) -> CommandResult {
  CommandResult { exit_code: 2, stderr: "reflow: {message}\n" }
}

test "a good board passes with 0, and its loose probe is named" with scenarios {
  with_tool(() => {
    outcome = reflow("good")
    expect outcome.exit_code == 0
    expect outcome.stdout.lines()[0]
      == "PASS: All 4 usable probes meet every limit. Loose, and not judged: Q5 DPAK."
  })
}

test "a board that melts twice in a faulty oven fails with 1" with scenarios {
  with_tool(() => {
    expect reflow("bad") == CommandResult {
      exit_code: 1,
      stdout: """
        FAIL: 3 of 12 measurements miss their limits.

        probe        warming rate    soak time           peak  time molten
        allowed      up to 3 °C/s  60 to 120 s  235 to 250 °C   45 to 90 s
        U1 BGA          1.93 °C/s       64.4 s     ! 230.2 °C     ! 39.2 s
        L2 inductor     2.45 °C/s       72.3 s       237.1 °C       55.1 s
        C14 0402      ! 3.43 °C/s       81.9 s       246.1 °C       62.1 s

        Tightest: U1 BGA, peak 230.2 °C, 4.8 °C under the minimum of 235 °C.
        U1 BGA had a spike of 180.7 °C at 95 s, left out as noise.

        """,
    }
  })
}

test "the options reach the verdict" with scenarios {
  with_tool(() => {
    // The log then ends before the last hot zone does.
    expect reflow("good --entry 120").stdout.starts_with("FAIL: 4 of 16")

    // Q5 DPAK is then judged, and fails on its leap and on the air's peak of 250.1 °C.
    expect reflow("good --leap-rate 50").stdout.starts_with("FAIL: 2 of 20")
    expect reflow("good --leap-rate 3")
      == refusal("--leap-rate has to be above the solder's max_c_per_s")
  })
}

test "input that can't be used gets no verdict" with scenarios {
  with_tool(() => {
    expect reflow("missing") == refusal(`"missing": no such file or folder`)
    write_file("log", "t,U1\n0,25\n1,hot\n")
    expect reflow("log") == refusal(`log: line 3: "hot" isn't a temperature`)
    write_file("solder", solder_json.replace(`"span_s": 2`, `"span_s": 0`))
    expect reflow("good") == refusal("solder: warming.span_s: must be more than 0")
  })
}

test "the chart is saved whether the board passes or fails" with scenarios {
  with_tool(() => {
    expect reflow("good --out chart.svg").exit_code == 0
    expect (read_file("chart.svg") else "").contains(">PASS</text>")
    expect reflow("bad --out chart.svg").exit_code == 1
    expect (read_file("chart.svg") else "").contains(">FAIL</text>")
  })
}

test "the chart never replaces an input" with scenarios {
  with_tool(() => {
    expect reflow("good --out ./good") == refusal("--out would overwrite good")
    expect read_file("good") == good_csv
  })
}

fn expect_a_whole_chart(board: Board) {
  chart = page.svg(board)
  expect chart.ends_with("</svg>\n")
  expect not chart.contains("'NaN")
    and not chart.contains("'inf")
    and not chart.contains("width='-")
  expect report.text(board).starts_with(if board.passes() { "PASS" } else { "FAIL" })
}

test "a damaged log is refused or charted" (position: u16, new_byte: u8?) {
  var source =
    copy "s,\"U1\",C4\n0,25,25\n1,29,OPEN\n2,33,33\n3,37,90\n4,41,41\n5,45,45\n6,49,49\n".bytes
  index = Int(position) % source.size
  if new_byte is some(byte) { source[index] = byte } else { source.truncate(index) }
  log = logs.parse(source, 2) catch logs.BadLog { .. } { return }
  expect_a_whole_chart(boards.examine(log, samples.example_setup()))
}

test "any solder, oven and temperatures that are accepted can be charted" (
  solder: solders.Solder,
  oven: ovens.Oven,
  entry: Seconds,
  leap_rate: Rate,
  temperatures: List<units.Celsius>,
) {
  passage = oven.passage(entry) else return
  var readings = List<traces.Reading>(), end: Seconds = 0
  for index, temperature in temperatures {
    end = Seconds.of(solder.warming.span_s * index) else break
    readings.push(traces.Reading { time: end, temperature })
  }

  log = logs.TemperatureLog { end, columns: [logs.Column { name: "U1", readings }] }
  expect_a_whole_chart(boards.examine(log, Setup { solder, oven, passage, leap_rate }))
}

test "one noisy sample doesn't get a probe that warms too fast past the verdict" (
  position: u16,
  noise: i8,
) {
  var too_fast = samples.logged([
    (0, 30),
    (10, 70),
    (60, 150),
    (160, 200),
    (200, 240),
    (223, 240),
    (246, 217),
    (340, 60),
  ])
  too_fast[Int(position) % 20].temperature += units.Amount(Int(noise))
  expect not samples.board_of([("U1", samples.good_run()), ("C4", too_fast)]).passes()
}

test "one noisy sample doesn't get a short burst past the verdict" {
  burst = samples.logged([
    (0, 30),
    (30, 60),
    (34, 76),
    (114, 150),
    (190, 200),
    (220, 242),
    (260, 217),
    (359, 60),
  ])
  good = samples.logged([(0, 30), (60, 150), (160, 200), (200, 240), (246, 217), (359, 60)])

  // 8 °C more at 31 s once made this pass, at 2.5 °C/s.
  var noisy = copy burst
  noisy[each(28..37)].temperature += units.Amount(each(-40, -8, -2, 0, 2, 8, 40))
  columns = [
    logs.Column { name: "U1", readings: good },
    logs.Column { name: "C4", readings: noisy },
  ]
  board = boards.examine(logs.TemperatureLog { end: 359, columns }, samples.example_setup())
  expect not board.passes()
  expect board.probes[1].profile?.warming.rate == 4
}

test "a probe that's plugged in late, but before the oven, still fails an overheated board"
    with scenarios {
  with_tool(() => {
    // Loggers show a probe that isn't plugged in as an open circuit, or as a number.
    unplugged = each("OPEN", "0")
    var log = "s,U1,C4\n"
    for second in 0..30 {
      log.add("{second},30,{if second < 8 { unplugged } else { "30" }}\n")
    }

    hot = samples.run_with_peak(262)
    for index, good in samples.good_run() {
      log.add("{30 + index},{good.temperature},{hot[index].temperature}\n")
    }

    write_file("log", log)
    outcome = reflow("log --entry 30")
    expect outcome.exit_code == 1
    expect outcome.stdout.contains("Tightest: C4, peak 262.0 °C")
    expect outcome.stdout.contains("C4 had trouble") and not outcome.stdout.contains("loose")
  })
}

test "a gap in a probe's readings that could hide a fast rise is pointed out" with scenarios {
  with_tool(() => {
    // It warms at 3.5 °C/s from 30 s to 34 s, just when it gives no readings.
    burst =
      samples.logged([(0, 30), (30, 60), (34, 74), (75, 156), (76, 158)]) + samples.good_run()[77..]
    var log = "s,U1\n"
    for reading in burst {
      cell = if 30 <= reading.time < 34 { "" } else { "{reading.temperature}" }
      log.add("{reading.time},{cell}\n")
    }

    write_file("log", log)
    warning = "U1 had a gap in its readings from 29 to 34 s"
    expect reflow("log --out chart.svg").stdout.contains(warning)
    expect (read_file("chart.svg") else "").contains(warning)
  })
}
