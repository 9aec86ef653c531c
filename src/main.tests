// Runs the real main on a simulated machine. The tests here are about the command itself: its exit
// codes, options and files. Those in scenes/ run it by the same helpers, with a file for each
// subject.
import server/scenarios { CommandResult, read_file, run_command, write_file }
import ./samples { oven_json, solder_json }
import ./scenes/inputs { column, json_of, log_of, short_oven, short_run }

const good_csv: Str = embed "../examples/good.csv"
const bad_csv: Str = embed "../examples/bad.csv"

// The machine starts with the example logs, oven and solder.
pub fn with_tool(scene: fn()) {
  files = [("good", good_csv), ("bad", bad_csv), ("oven", oven_json), ("solder", solder_json)]
  scenarios.run(main, autostart: false, files: files.map(x => (x.0, x.1.bytes)), scene)
}

pub fn reflow(arguments: Str) -> CommandResult {
  run_command("--oven oven --solder solder {arguments}")
}

// Writes the files "log", "oven" and "solder". Rates are measured over `span` seconds.
pub fn write_run(log: Str, oven: Oven, span: Int = 10) {
  write_file("log", log)
  write_file("oven", json_of(oven))
  write_file("solder", solder_json.replace(`"span_s": 2`, `"span_s": ` + "{span}"))
}

pub fn expect_output(arguments: Str, exit_code: u8, stdout: Str) {
  expect reflow(arguments) == CommandResult { exit_code, stdout: "{stdout}\n" }
}

pub fn refusal(message: Str) -> CommandResult {
  CommandResult { exit_code: 2, stderr: "reflow: {message}\n" }
}

test "a good board passes with 0, and its loose probe is named" with scenarios {
  with_tool(() => {
    // README.md shows this report.
    expect_output("good", 0, """
      PASS: All 4 usable probes meet every limit. Loose, and not judged: Q5 DPAK.

      probe         warming rate    soak time           peak  time molten
      allowed       up to 3 °C/s  60 to 120 s  235 to 250 °C   45 to 90 s
      U1 BGA           2.10 °C/s       92.3 s       244.9 °C       64.6 s
      L2 inductor      2.23 °C/s       94.7 s       246.5 °C       65.9 s
      J3 connector     2.43 °C/s       96.5 s       247.5 °C       66.8 s
      C14 0402         2.65 °C/s       98.3 s       248.4 °C       67.6 s
      Q5 DPAK              loose        loose          loose        loose

      Tightest: C14 0402, peak 248.4 °C, 1.6 °C under the maximum of 250 °C.
      Q5 DPAK came loose at 187 s: its temperature leapt faster than a part's can. It isn't judged.
      """)
  })
}

test "a board that melts twice in a faulty oven fails with 1" with scenarios {
  with_tool(() => {
    expect reflow("bad") == CommandResult {
      exit_code: 1,
      stdout: """
        FAIL: 3 of 12 measurements miss their limits.

        probe        warming rate    soak time           peak  time molten
        allowed      up to 3 °C/s  60 to 120 s  235 to 250 °C   45 to 90 s
        U1 BGA          1.93 °C/s       64.4 s     ! 230.2 °C     ! 39.2 s
        L2 inductor     2.45 °C/s       72.3 s       237.1 °C       55.1 s
        C14 0402      ! 3.43 °C/s       81.9 s       246.1 °C       62.1 s

        Tightest: U1 BGA, peak 230.2 °C, 4.8 °C under the minimum of 235 °C.
        U1 BGA had a spike of 180.7 °C at 95 s, left out as noise.

        """,
    }
  })
}

test "the options reach the verdict" with scenarios {
  with_tool(() => {
    // The log then ends before the last hot zone does.
    expect reflow("good --entry 120").stdout.starts_with("FAIL: 4 of 16")

    // Q5 DPAK is then judged, and fails on its leap and on the air's peak of 250.1 °C.
    expect reflow("good --leap-rate 50").stdout.starts_with("FAIL: 2 of 20")
    expect reflow("good --leap-rate 3")
      == refusal("--leap-rate has to be above the solder's max_c_per_s")
  })
}

test "input that can't be used gets no verdict" with scenarios {
  with_tool(() => {
    expect reflow("missing") == refusal(`"missing": no such file or folder`)
    write_file("log", "t,U1\n0,25\n1,hot\n")
    expect reflow("log") == refusal(`log: line 3: "hot" isn't a temperature`)
    write_file("solder", solder_json.replace(`"span_s": 2`, `"span_s": 0`))
    expect reflow("good") == refusal("solder: warming.span_s: must be more than 0")
  })
}

test "a log may have semicolons, decimal commas, its own clock and marks for missing readings"
    with scenarios {
  with_tool(() => {
    cells = "NaN -9999 160 162.5 165 167.5 170 172.5 N/A 9.9E+37 OPEN"
    log = log_of([column("U1", short_run(), from: 70, odd: cells)], clock: 1000)
    write_run(log.replace(",", ";").replace(".", ","), short_oven())
    expect_output("log", 0, """
      PASS: The one usable probe meets every limit.

      probe    warming rate    soak time           peak  time molten
      allowed  up to 3 °C/s  60 to 120 s  235 to 250 °C   45 to 90 s
      U1          2.00 °C/s      100.0 s       240.0 °C       63.0 s

      Tightest: U1, warming rate 2.00 °C/s, 1.00 °C/s under the maximum of 3 °C/s.
      U1 had 2 gaps in its readings, the longest from 105 to 125 s. That's longer than the span, so it could hide a faster rise.
      """)
  })
}

test "rows that are further apart than the span are refused" with scenarios {
  with_tool(() => {
    write_run("s,U1\n0,25\n10,45\n20.001,65\n30,85\n", short_oven())
    expect reflow("log") == refusal(
      "log: line 4: this row comes 10.001 s after the one before, which is too long to measure a rate over 10 s"
    )
  })
}

test "the chart is saved whether the board passes or fails" with scenarios {
  with_tool(() => {
    expect reflow("good --out chart.svg").exit_code == 0
    expect (read_file("chart.svg") else "").contains(">PASS</text>")
    expect reflow("bad --out chart.svg").exit_code == 1
    expect (read_file("chart.svg") else "").contains(">FAIL</text>")
  })
}

test "the chart never replaces an input" with scenarios {
  with_tool(() => {
    expect reflow("good --out ./good") == refusal("--out would overwrite good")
    expect read_file("good") == good_csv
  })
}
