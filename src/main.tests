// These tests run the real main on a simulated machine.
import server/scenarios { CommandResult, read_file, run_command, write_file }
import ./report { cut_by_hand }
import ./samples { logged, oven_json, solder_json }
import ./traces { Reading }
import ./scenes/inputs {
  after_soak, after_wait, column, four_zones, json_of, log_of, long_oven, long_run, oven_of,
  oversoaked_run, short_oven, short_run,
}

const good_csv: Str = embed "../examples/good.csv"
const bad_csv: Str = embed "../examples/bad.csv"

fn with_tool(scene: fn()) {
  files = [("good", good_csv), ("bad", bad_csv), ("oven", oven_json), ("solder", solder_json)]
  scenarios.run(main, autostart: false, files: files.map(x => (x.0, x.1.bytes)), scene)
}

fn reflow(arguments: Str) -> CommandResult {
  run_command("--oven oven --solder solder {arguments}")
}

// Writes the files "log", "oven" and "solder". Rates are measured over `span` seconds.
fn write_run(log: Str, oven: Oven, span: Int = 10) {
  write_file("log", log)
  write_file("oven", json_of(oven))
  write_file("solder", solder_json.replace(`"span_s": 2`, `"span_s": ` + "{span}"))
}

fn expect_output(arguments: Str, exit_code: u8, stdout: Str) {
  expect reflow(arguments) == CommandResult { exit_code, stdout: "{stdout}\n" }
}

fn refusal(message: Str) -> CommandResult {
  CommandResult { exit_code: 2, stderr: "reflow: {message}\n" }
}

test "a good board passes with 0, and its loose probe is named" with scenarios {
  with_tool(() => {
    outcome = reflow("good")
    expect outcome.exit_code == 0
    expect outcome.stdout.lines()[0]
      == "PASS: All 4 usable probes meet every limit. Loose, and not judged: Q5 DPAK."
  })
}

test "a board that melts twice in a faulty oven fails with 1" with scenarios {
  with_tool(() => {
    expect reflow("bad") == CommandResult {
      exit_code: 1,
      stdout: """
        FAIL: 3 of 12 measurements miss their limits.

        probe        warming rate    soak time           peak  time molten
        allowed      up to 3 °C/s  60 to 120 s  235 to 250 °C   45 to 90 s
        U1 BGA          1.93 °C/s       64.4 s     ! 230.2 °C     ! 39.2 s
        L2 inductor     2.45 °C/s       72.3 s       237.1 °C       55.1 s
        C14 0402      ! 3.43 °C/s       81.9 s       246.1 °C       62.1 s

        Tightest: U1 BGA, peak 230.2 °C, 4.8 °C under the minimum of 235 °C.
        U1 BGA had a spike of 180.7 °C at 95 s, left out as noise.

        """,
    }
  })
}

test "the options reach the verdict" with scenarios {
  with_tool(() => {
    // The log then ends before the last hot zone does.
    expect reflow("good --entry 120").stdout.starts_with("FAIL: 4 of 16")

    // Q5 DPAK is then judged, and fails on its leap and on the air's peak of 250.1 °C.
    expect reflow("good --leap-rate 50").stdout.starts_with("FAIL: 2 of 20")
    expect reflow("good --leap-rate 3")
      == refusal("--leap-rate has to be above the solder's max_c_per_s")
  })
}

test "input that can't be used gets no verdict" with scenarios {
  with_tool(() => {
    expect reflow("missing") == refusal(`"missing": no such file or folder`)
    write_file("log", "t,U1\n0,25\n1,hot\n")
    expect reflow("log") == refusal(`log: line 3: "hot" isn't a temperature`)
    write_file("solder", solder_json.replace(`"span_s": 2`, `"span_s": 0`))
    expect reflow("good") == refusal("solder: warming.span_s: must be more than 0")
  })
}

test "the chart is saved whether the board passes or fails" with scenarios {
  with_tool(() => {
    expect reflow("good --out chart.svg").exit_code == 0
    expect (read_file("chart.svg") else "").contains(">PASS</text>")
    expect reflow("bad --out chart.svg").exit_code == 1
    expect (read_file("chart.svg") else "").contains(">FAIL</text>")
  })
}

test "the chart never replaces an input" with scenarios {
  with_tool(() => {
    expect reflow("good --out ./good") == refusal("--out would overwrite good")
    expect read_file("good") == good_csv
  })
}

test "a probe that's plugged in late, but before the oven, still fails an overheated board"
    with scenarios {
  with_tool(() => {
    // Loggers show a probe that isn't plugged in as an open circuit, or as a number.
    unplugged = each("OPEN ", "0 ").repeat(8)
    columns = [
      column("U1", after_wait(30, samples.good_run())),
      column("C4", after_wait(30, samples.run_with_peak(262)), odd: unplugged),
    ]
    write_file("log", log_of(columns, pause: 1))
    outcome = reflow("log --entry 30")
    expect outcome.exit_code == 1
    expect outcome.stdout.contains("Tightest: C4, peak 262.0 °C")
    expect outcome.stdout.contains("C4 had trouble") and not outcome.stdout.contains("loose")
  })
}

test "a gap in a probe's readings that could hide a fast rise is pointed out" with scenarios {
  with_tool(() => {
    // It warms at 3.5 °C/s from 30 s to 34 s, just when it gives no readings.
    burst = logged([(0, 30), (30, 60), (34, 74), (75, 156), (76, 158)]) + samples.good_run()[77..]
    write_file("log", log_of([column("U1", burst, from: 30, odd: "_ _ _ _")], pause: 1))
    warning = "U1 had a gap in its readings from 29 to 34 s"
    expect reflow("log --out chart.svg").stdout.contains(warning)
    expect (read_file("chart.svg") else "").contains(warning)
  })
}

// The log ends at `end` seconds, and a probe that runs out of cells is blank from then on.
fn pasted_log(columns: [(Str, Text)], end: Int, pause: Int = 5) -> Text {
  var log = "s,{columns.map(column => column.0).join(",")}\n"
  for row in 0..=end / pause {
    log.add("{pause * row}")
    for (_, cells) in columns {
      log.add(",{(cells.words().get(row) else "").replace("_", "")}")
    }

    log.add("\n")
  }

  log
}

test "a part that overheated fails the board, though its probe then drops out" with scenarios {
  with_tool(() => {
    hot = after_soak([(200, 262), (240, 217), (275, 147)])
    write_run(log_of([column("U1", short_run()), column("Q5", hot)]), short_oven())
    expect_output("log", 1, """
      FAIL: 1 of 5 measurements misses its limit.

      probe    warming rate    soak time           peak  time molten
      allowed  up to 3 °C/s  60 to 120 s  235 to 250 °C   45 to 90 s
      U1          2.00 °C/s      100.0 s       240.0 °C       63.0 s
      Q5              loose        loose   ! ≥ 262.0 °C        loose

      Tightest: Q5, peak ≥ 262.0 °C, 12.0 °C over the maximum of 250 °C.
      Q5 came loose at 275 s: it stopped giving readings. It had already read over a maximum, so that counts.
      """)
  })
}

test "a loose probe's time molten counts, but not a peak on the maximum or a molten start"
    with scenarios {
  with_tool(() => {
    columns = [
      column("U1", short_run()),
      column("Q5", after_soak([(200, 240), (270, 226)])),
      column("J3", after_soak([(200, 250), (240, 217)])[..=215]),
      column("C14", logged([(0, 1372), (300, 1372)])),
    ]
    write_run(log_of(columns), short_oven())
    expect_output("log", 1, """
      FAIL: 1 of 5 measurements misses its limit. Loose, and not judged: J3, C14.

      probe    warming rate    soak time           peak  time molten
      allowed  up to 3 °C/s  60 to 120 s  235 to 250 °C   45 to 90 s
      U1          2.00 °C/s      100.0 s       240.0 °C       63.0 s
      Q5              loose        loose          loose   ! ≥ 93.0 s
      J3              loose        loose          loose        loose
      C14             loose        loose          loose        loose

      Tightest: Q5, time molten ≥ 93.0 s, 3.0 s over the maximum of 90 s.
      Q5 came loose at 270 s: it stopped giving readings. It had already read over a maximum, so that counts.
      J3 came loose at 215 s: it stopped giving readings. It isn't judged.
      C14 came loose: it never warmed up. It isn't judged.
      """)
  })
}

test "a loose probe that counts against the board still isn't usable" with scenarios {
  with_tool(() => {
    hot = after_soak([(200, 268), (270, 233)])
    write_run(log_of([column("Q5", hot)], end: 300), short_oven())
    expect_output("log", 1, """
      FAIL: No probe is usable.

      probe    warming rate    soak time           peak  time molten
      allowed  up to 3 °C/s  60 to 120 s  235 to 250 °C   45 to 90 s
      Q5              loose        loose   ! ≥ 268.0 °C  ! ≥ 100.0 s

      Tightest: Q5, peak ≥ 268.0 °C, 18.0 °C over the maximum of 250 °C.
      Q5 came loose at 270 s: it stopped giving readings. It had already read over a maximum, so that counts.
      """)
  })
}

// A joint that levels off at 229 °C.
fn cold_joint() -> List<Reading> { after_soak([(185, 229), (225, 229), (240, 217), (300, 97)]) }

test "one noisy sample doesn't pass a cold joint" with scenarios {
  with_tool(() => {
    write_run(log_of([column("U1", cold_joint(), from: 205, odd: "237")]), short_oven())
    expect_output("log", 1, """
      FAIL: 1 of 4 measurements misses its limit.

      probe    warming rate    soak time           peak  time molten
      allowed  up to 3 °C/s  60 to 120 s  235 to 250 °C   45 to 90 s
      U1          2.00 °C/s      100.0 s     ! 229.0 °C       65.3 s

      Tightest: U1, peak 229.0 °C, 6.0 °C under the minimum of 235 °C.
      U1 read 237 °C at 205 s, but one reading alone can't meet the peak's minimum.
      """)
  })
}

test "two readings can meet the peak's minimum, and one can break its maximum" with scenarios {
  with_tool(() => {
    columns = [
      column("U1", cold_joint(), from: 205, odd: "237 235"),
      column("Q5", cold_joint(), from: 205, odd: "251"),
    ]
    write_run(log_of(columns), short_oven())
    expect_output("log", 1, """
      FAIL: 1 of 8 measurements misses its limit.

      probe    warming rate    soak time           peak  time molten
      allowed  up to 3 °C/s  60 to 120 s  235 to 250 °C   45 to 90 s
      U1          2.00 °C/s      100.0 s       237.0 °C       65.3 s
      Q5          2.00 °C/s      100.0 s     ! 251.0 °C       65.3 s

      Tightest: Q5, peak 251.0 °C, 1.0 °C over the maximum of 250 °C.
      """)
  })
}

test "blank cells can't hide a fast rise from the verdict" with scenarios {
  with_tool(() => {
    burst =
      logged([(0, 30), (20, 50), (35, 90), (95, 150), (165, 200), (200, 240)]) + short_run()[201..]
    write_run(log_of([column("U1", burst, from: 25, odd: "_ _")]), short_oven())
    expect_output("log", 1, """
      FAIL: 1 of 4 measurements misses its limit.

      probe     warming rate    soak time           peak  time molten
      allowed   up to 3 °C/s  60 to 120 s  235 to 250 °C   45 to 90 s
      U1       ! ≥ 2.25 °C/s       70.0 s       240.0 °C       60.1 s

      Tightest: U1, soak time 70.0 s, 10.0 s over the minimum of 60 s.
      U1 had a gap in its readings from 20 to 35 s. That's longer than the span, so it could hide a faster rise.
      The log doesn't cover all of the warming rate of U1, so that can't pass.
      """)
  })
}

test "a gap with a rise on the limit, a gap of one row and a start at 50 °C all pass"
    with scenarios {
  with_tool(() => {
    warm_start = logged([(0, 50), (50, 150), (160, 200)]) + short_run()[161..]
    log = log_of([
      column("U1", short_run(), from: 15, odd: "_ _"),
      column("Q5", short_run(), from: 40, odd: "_"),
      column("J3", warm_start),
    ])
    rows = log.lines().filter(row => not row.starts_with("35,") and not row.starts_with("45,"))
    write_run(rows.join("\n"), short_oven())
    expect_output("log", 0, """
      PASS: All 3 usable probes meet every limit.

      probe    warming rate    soak time           peak  time molten
      allowed  up to 3 °C/s  60 to 120 s  235 to 250 °C   45 to 90 s
      U1          2.00 °C/s      100.0 s       240.0 °C       63.0 s
      Q5          2.00 °C/s      100.0 s       240.0 °C       63.0 s
      J3          2.00 °C/s      110.0 s       240.0 °C       63.0 s

      Tightest: J3, soak time 110.0 s, 10.0 s under the maximum of 120 s.
      U1 had a gap in its readings from 10 to 25 s. That's longer than the span, so it could hide a faster rise.
      Q5 had a gap in its readings from 30 to 50 s. That's longer than the span, so it could hide a faster rise.
      """)
  })
}

test "a log that starts partway up the ramp can't pass" with scenarios {
  with_tool(() => {
    late = logged([(0, 131), (20, 150), (125, 200), (160, 205), (200, 240)]) + short_run()[201..]
    write_run(log_of([column("U1", late)]), short_oven())
    expect_output("log", 1, """
      FAIL: 1 of 4 measurements misses its limit.

      probe     warming rate    soak time           peak  time molten
      allowed   up to 3 °C/s  60 to 120 s  235 to 250 °C   45 to 90 s
      U1       ! ≥ 0.95 °C/s      105.0 s       240.0 °C       66.3 s

      Tightest: U1, soak time 105.0 s, 15.0 s under the maximum of 120 s.
      The log doesn't cover all of the warming rate of U1, so that can't pass.
      """)
  })
}

// This was logged at 66 cm/min, with the third zone at 240 °C.
fn cold_log() -> Text {
  pasted_log(
    [
      (
        "U1",
        """
          25 30.1 40.2 51.4 61.9 71.4 79.8 87 93.2 98.5 103.1 107 113.4 121.7 130 137.6 144.3 150.1
          155.1 159.4 163.1 166.3 169 171.3 173.3 175 176.4 177.7 178.7 179.7 182.8 188.6 195 201.1
          206.5 211.3 215.4 218.9 222 224.6 226.8 228.7 229.9 220.6 204.7 187.8 171.8 157.5 145.1 134.3
          125 117.1 110.2 104.4 99.4 94.6 87.5 79.7 72.3 65.7 59.9 54.9 50.6 46.9 43.7 41 38.7
          """,
      ),
      (
        "C14",
        """
          25 31.5 43.9 57.2 69.4 80 88.9 96.3 102.3 107.4 111.5 114.9 121.5 130.4 139.2 147 153.7 159.3
          163.9 167.7 170.9 173.4 175.5 177.3 178.7 179.8 180.8 181.5 182.2 182.7 186 192.8 200 206.7
          212.5 217.4 221.5 224.8 227.6 229.8 231.7 233.2 233.8 221.3 201.3 180.7 162 145.9 132.3 121.1
          111.9 104.3 98.1 93 88.8 84.7 77.5 69.6 62.2 55.7 50.3 45.7 42 38.9 36.4 34.3 32.6
          """,
      ),
    ],
    end: 330,
  )
}

// This was logged at 60 cm/min, with the third zone at 252 °C.
fn passing_log() -> Text {
  pasted_log(
    [
      (
        "U1",
        """
          25 30.1 40.2 51.4 61.9 71.4 79.8 87 93.2 98.5 103.1 107 110.3 115.9 123.7 131.6 138.9 145.4
          151.1 156 160.1 163.7 166.8 169.5 171.7 173.6 175.3 176.7 177.9 178.9 179.8 180.6 181.2 185
          191.9 199.4 206.5 212.9 218.5 223.3 227.4 231 234 236.6 238.8 240.8 242.4 234.9 218.6 200.3
          182.8 167.1 153.3 141.3 131.1 122.2 114.7 108.2 102.7 97.9 93.9 88.2 80.9 73.6 66.9 61 55.9
          """,
      ),
    ],
    end: 330,
  )
}

test "a board that would pass in another oven still exits with 1" with scenarios {
  with_tool(() => {
    write_run(cold_log(), four_zones(66, 240))
    write_file("new", json_of(four_zones(60, 252)))
    expect_output("log --try new", 1, """
      FAIL: 4 of 8 measurements miss their limits.

      probe    warming rate    soak time           peak  time molten
      allowed  up to 3 °C/s  60 to 120 s  235 to 250 °C   45 to 90 s
      U1          2.13 °C/s       79.2 s     ! 229.9 °C     ! 33.8 s
      C14         2.55 °C/s       82.8 s     ! 233.8 °C     ! 41.5 s

      Tightest: U1, peak 229.9 °C, 5.1 °C under the minimum of 235 °C.

      Predicted for 60 cm/min, with the zones at 130, 185, 252, 70 °C:
      WOULD PASS: All 2 usable probes meet every limit.

      probe    warming rate    soak time           peak  time molten
      allowed  up to 3 °C/s  60 to 120 s  235 to 250 °C   45 to 90 s
      U1          2.06 °C/s       86.0 s       241.8 °C       50.6 s
      C14         2.41 °C/s       90.5 s       245.9 °C       55.5 s

      Tightest: U1, time molten 50.6 s, 5.6 s over the minimum of 45 s.
      """)
  })
}

test "a prediction names the loose probes, has no notes and doesn't fail the run" with scenarios {
  with_tool(() => {
    log = pasted_log(
      [
        (
          "U1",
          """
            25 25 25 30.1 40.2 51.4 61.9 71.4 79.8 87 93.2 98.5 103.1 107 110.3 115.8 123.6 131.5 138.8
            145.3 221 155.9 160.1 163.7 166.8 169.4 171.7 173.6 175.3 176.7 177.9 178.9 179.8 180.5
            181.2 185 191.9 199.4 206.5 212.9 218.5 223.3 227.4 231 234 236.6 238.8 240.8 242.4 234.9
            218.6 200.3 182.8 167.1 153.3 141.3 131.1 122.2 114.7 108.2 102.7 97.9 93.9 88.2 80.8 73.6
            66.9
            """,
        ),
        (
          "C14",
          """
            25 25 25 31.5 43.9 57.2 69.4 80 88.9 96.3 102.3 107.4 111.5 114.8 117.6 123.2 131.6 140.1
            147.7 154.2 159.7 164.3 168 171.1 173.6 175.7 177.4 178.8 179.9 180.8 181.6 182.2 182.7
            183.1 183.5 187.9 196 204.7 212.6 219.5 225.3 230.1 234 237.3 240 242.1 243.9 245.4 246.6
            236.4 215.6 193.2 172.6 154.7 139.7 127.2 116.8 108.4 101.4 95.7 91 87.2 84.1 78.7 71.2 63.8
            57.2
            """,
        ),
        (
          "Q5",
          """
            25 25 25 32.3 46.1 60.5 73.6 84.6 93.6 100.9 106.8 111.5 115.3 118.3 120.7 126.4 135.1 143.9
            151.7 158.2 163.6 167.9 171.3 174.1 176.3 178.1 179.5 180.6 181.5 182.2
            """,
        ),
      ],
      end: 330,
    )

    write_run(log, four_zones(60, 252))
    write_file("new", json_of(four_zones(75, 252)))
    expect_output("log --entry 10 --try new", 0, """
      PASS: All 2 usable probes meet every limit. Loose, and not judged: Q5.

      probe    warming rate    soak time           peak  time molten
      allowed  up to 3 °C/s  60 to 120 s  235 to 250 °C   45 to 90 s
      U1          2.13 °C/s       86.0 s       242.4 °C       51.8 s
      C14         2.55 °C/s       90.5 s       246.6 °C       56.5 s
      Q5              loose        loose          loose        loose

      Tightest: C14, warming rate 2.55 °C/s, 0.45 °C/s under the maximum of 3 °C/s.
      U1 had a spike of 221 °C at 100 s, left out as noise.
      Q5 came loose at 145 s: it stopped giving readings. It isn't judged.

      Predicted for 75 cm/min, with the zones at 130, 185, 252, 70 °C:
      WOULD FAIL: 3 of 8 measurements miss their limits. Loose, and not judged: Q5.

      probe    warming rate    soak time           peak  time molten
      allowed  up to 3 °C/s  60 to 120 s  235 to 250 °C   45 to 90 s
      U1          2.31 °C/s       65.5 s     ! 234.8 °C     ! 35.8 s
      C14         2.79 °C/s       69.7 s       242.4 °C     ! 42.0 s
      Q5              loose        loose          loose        loose

      Tightest: U1, time molten 35.8 s, 9.2 s under the minimum of 45 s.
      """)
  })
}

test "trying the logged oven predicts what was measured, with a gap and a lone peak"
    with scenarios {
  with_tool(() => {
    log = pasted_log(
      [
        (
          "U1",
          """
            25 30.1 40.2 51.4 61.9 71.4 79.8 87 93.2 98.5 103.1 107 110.3 115.9 123.7 131.6 138.9 145.4
            151.1 156 160.1 163.7 166.8 169.5 _ _ 175.3 176.7 177.9 178.9 179.8 180.6 181.2 184.4 190.2
            196.4 202.3 207.6 212.2 216.2 219.6 222.6 225.1 227.3 229.1 230.7 237 224.9 209.5 192.3
            175.9 161.2 148.2 137 127.3 119 111.9 105.9 100.7 96.2 92.4 87 79.9 72.7 66.2 60.4 55.3
            """,
        ),
      ],
      end: 330,
    )

    write_run(log, four_zones(60, 240))
    write_file("new", json_of(four_zones(60, 240)))
    expect_output("log --try new", 1, """
      FAIL: 2 of 4 measurements miss their limits.

      probe    warming rate    soak time           peak  time molten
      allowed  up to 3 °C/s  60 to 120 s  235 to 250 °C   45 to 90 s
      U1          2.13 °C/s       89.0 s     ! 230.7 °C     ! 41.4 s

      Tightest: U1, peak 230.7 °C, 4.3 °C under the minimum of 235 °C.
      U1 had a gap in its readings from 115 to 130 s. That's longer than the span, so it could hide a faster rise.
      U1 read 237 °C at 230 s, but one reading alone can't meet the peak's minimum.

      Predicted for 60 cm/min, with the zones at 130, 185, 240, 70 °C:
      WOULD FAIL: 2 of 4 measurements miss their limits.

      probe    warming rate    soak time           peak  time molten
      allowed  up to 3 °C/s  60 to 120 s  235 to 250 °C   45 to 90 s
      U1          2.13 °C/s       89.0 s     ! 230.7 °C     ! 41.4 s

      Tightest: U1, peak 230.7 °C, 4.3 °C under the minimum of 235 °C.
      """)
  })
}

test "a log that doesn't follow its oven file gets no prediction" with scenarios {
  with_tool(() => {
    write_run(passing_log(), four_zones(90, 252))
    write_file("new", json_of(four_zones(60, 252)))
    expect_output("log --try new", 0, """
      PASS: The one usable probe meets every limit.

      probe    warming rate    soak time           peak  time molten
      allowed  up to 3 °C/s  60 to 120 s  235 to 250 °C   45 to 90 s
      U1          2.13 °C/s       86.4 s       242.4 °C       51.8 s

      Tightest: U1, time molten 51.8 s, 6.8 s over the minimum of 45 s.

      No prediction: U1 doesn't follow the oven's zones.
      """)
  })
}

test "a tried oven that can't be used gets no report and no chart" with scenarios {
  with_tool(() => {
    write_run(passing_log(), four_zones(60, 252))
    write_file("new", json_of(oven_of(60, [(60, 130), (100, 185), (80, 252), (70, 70)])))
    expect reflow("log --try new --out chart.svg") == refusal(
      "new: the ovens can't be compared, since that needs the same zone lengths in the same order, and a belt from half to twice as fast"
    )
    expect read_file("chart.svg") is none
    expect reflow("log --try missing") == refusal(`"missing": no such file or folder`)
    write_file("new", json_of(four_zones(60, 252)).replace(`min": 60`, `min": 0`))
    expect reflow("log --try new")
      == refusal("new: belt_cm_per_min: must be more than 0 and at most 100000")
  })
}

test "the chart never replaces the tried oven" with scenarios {
  with_tool(() => {
    write_file("new", oven_json)
    expect reflow("good --try new --out ./new") == refusal("--out would overwrite new")
    expect read_file("new") == oven_json
  })
}

test "the best of the ovens that would pass is suggested" with scenarios {
  with_tool(() => {
    write_run(cold_log(), four_zones(66, 240))
    expect_output("log --suggest", 1, """
      FAIL: 4 of 8 measurements miss their limits.

      probe    warming rate    soak time           peak  time molten
      allowed  up to 3 °C/s  60 to 120 s  235 to 250 °C   45 to 90 s
      U1          2.13 °C/s       79.2 s     ! 229.9 °C     ! 33.8 s
      C14         2.55 °C/s       82.8 s     ! 233.8 °C     ! 41.5 s

      Tightest: U1, peak 229.9 °C, 5.1 °C under the minimum of 235 °C.

      Predicted for 52.8 cm/min, with the zones at 125, 180, 250, 70 °C:
      WOULD PASS: All 2 usable probes meet every limit.

      probe    warming rate    soak time           peak  time molten
      allowed  up to 3 °C/s  60 to 120 s  235 to 250 °C   45 to 90 s
      U1          1.84 °C/s       98.7 s       242.0 °C       56.6 s
      C14         2.15 °C/s      103.5 s       245.5 °C       61.6 s

      Tightest: U1, time molten 56.6 s, 11.6 s over the minimum of 45 s.
      """)
  })
}

test "the best oven is suggested even if it would fail" with scenarios {
  with_tool(() => {
    log = pasted_log(
      [
        (
          "L2",
          """
            25 27.7 33.3 39.8 46.3 52.6 58.6 64.1 69.2 73.9 78.2 82.2 85.9 90.8 96.9 103.2 109.3 115.1
            120.5 125.5 130.1 134.3 138.3 141.9 145.2 148.3 151.2 153.8 156.2 158.4 160.5 162.4 164.1
            167.5 172.6 178.1 183.5 188.7 193.6 198.1 202.2 206.1 209.7 212.9 216 218.8 221.3 219 211.5
            202.3 192.8 183.6 174.9 166.9 159.4 152.5 146.1 140.2 134.7 129.7 125.1 119.7 113.3 106.9
            100.7 94.9 89.6
            """,
        ),
        (
          "C14",
          """
            25 32.9 47.8 63.2 76.8 88 97.1 104.3 110 114.4 117.8 120.5 122.6 128.6 137.7 146.7 154.5 161
            166.2 170.3 173.6 176.1 178.1 179.6 180.8 181.7 182.5 183 183.5 183.8 184.1 184.3 184.4
            189.6 199.2 209.1 217.8 225.1 230.9 235.5 239.1 242 244.2 245.9 247.3 248.3 249.1 236 210.7
            184.5 161.2 141.9 126.4 114 104.4 96.8 90.9 86.2 82.6 79.8 77.7 72.6 64.9 57.2 50.6 45.2
            40.8
            """,
        ),
      ],
      end: 330,
    )

    write_run(log, four_zones(60, 252))
    expect_output("log --suggest", 1, """
      FAIL: 2 of 8 measurements miss their limits.

      probe    warming rate    soak time           peak  time molten
      allowed  up to 3 °C/s  60 to 120 s  235 to 250 °C   45 to 90 s
      L2          1.28 °C/s       69.4 s     ! 221.3 °C     ! 14.5 s
      C14         2.90 °C/s       93.3 s       249.1 °C       59.2 s

      Tightest: L2, peak 221.3 °C, 13.7 °C under the minimum of 235 °C.

      Predicted for 48 cm/min, with the zones at 145, 200, 252, 70 °C:
      WOULD FAIL: 2 of 8 measurements miss their limits.

      probe    warming rate    soak time           peak  time molten
      allowed  up to 3 °C/s  60 to 120 s  235 to 250 °C   45 to 90 s
      L2          1.36 °C/s      100.3 s     ! 234.6 °C       55.3 s
      C14         2.89 °C/s       94.9 s     ! 251.6 °C       81.3 s

      Tightest: C14, peak 251.6 °C, 1.6 °C over the maximum of 250 °C.
      """)
  })
}

test "a loose probe that was over a maximum stops a suggestion" with scenarios {
  with_tool(() => {
    log = pasted_log(
      [
        (
          "U1",
          """
            25 29.1 37.5 46.8 55.9 64.4 72 78.7 84.7 90.1 94.8 98.9 102.6 108 115.3 122.7 129.7 136
            141.7 146.8 151.3 155.2 158.7 161.8 164.5 167 169.1 171 172.6 174.1 175.3 176.5 177.5 181.4
            188.3 195.8 203.1 209.9 215.9 221.3 226.1 230.3 234 237.3 240.2 242.8 245 239.5 226 210.4
            195.1 180.9 168.1 156.7 146.5 137.5 129.6 122.6 116.4 110.9 106.1 100.1 92.8 85.5 78.6 72.4
            66.9
            """,
        ),
        (
          "Q5",
          """
            25 32.3 46.1 60.5 73.6 84.6 93.6 100.9 106.8 111.5 115.3 118.3 120.7 126.5 135.3 144 151.8
            158.3 163.6 167.9 171.4 174.2 176.4 178.1 179.5 180.6 181.5 182.2 182.8 183.2 183.6 183.9
            184.1 189.6 199.9 210.6 220.3 228.4 235.1 240.5 244.9 248.3 251.1 253.3 255.1 256.5 257.6
            245.2 220.7 194.8 171.4 151.7
            """,
        ),
      ],
      end: 330,
    )

    write_run(log, four_zones(60, 262))
    expect_output("log --suggest", 1, """
      FAIL: 1 of 5 measurements misses its limit.

      probe    warming rate    soak time           peak  time molten
      allowed  up to 3 °C/s  60 to 120 s  235 to 250 °C   45 to 90 s
      U1          1.80 °C/s       79.3 s       245.0 °C       51.9 s
      Q5              loose        loose   ! ≥ 257.6 °C        loose

      Tightest: Q5, peak ≥ 257.6 °C, 7.6 °C over the maximum of 250 °C.
      Q5 came loose at 255 s: it stopped giving readings. It had already read over a maximum, so that counts.

      No prediction: Q5 was only partly measured.
      """)
  })
}

test "trying the suggested oven prints the same" with scenarios {
  with_tool(() => {
    write_run(cold_log(), four_zones(66, 240))
    chosen = oven_of(52.8, [(60, 125), (100, 180), (70, 250), (70, 70)])
    write_file("new", json_of(chosen))
    expect reflow("log --try new") == reflow("log --suggest")
  })
}

test "--try and --suggest can't both be given" with scenarios {
  with_tool(() => {
    outcome = reflow("good --try oven --suggest")
    expect outcome.exit_code == 2 and outcome.stdout.is_empty()
    expect outcome.stderr.contains("--try and --suggest can't be used together")
  })
}

test "the chart has the prediction that's printed" with scenarios {
  with_tool(() => {
    write_run(cold_log(), four_zones(66, 240))
    expect reflow("log --suggest --out chart.svg").exit_code == 1
    chart = read_file("chart.svg") else ""
    expect chart.contains(">FAIL</text>")
    expect chart.contains(">Predicted for 52.8 cm/min, with the zones at 125, 180, 250, 70 °C:<")
    expect chart.contains(
      ">WOULD PASS: All 2 usable probes meet every limit. Tightest: U1, time molten 56.6 s, 11.6 s over the minimum of 45 s.<"
    )
  })
}

// These were logged at 60 cm/min, with the third zone at 252 °C. The last stops at 95 s.
const slow_cells: Str = """
  25 30.3 40.7 52.1 62.9 72.5 80.9 88.2 94.4 99.7 104.2 108.1 111.3 117 124.8 132.8 140.1 146.7
  152.3 157.1 161.3 164.8 167.8 170.4 172.6 174.4 176 177.3 178.5 179.5 180.3 181 181.6 185.5
  192.5 200.2 207.4 213.8 219.4 224.2 228.3 231.9 234.9 237.4 239.6 241.4 243 235.2 218.3 199.6
  181.7 165.6 151.6 139.6 129.3 120.4 112.9 106.5 101.1 96.4 92.5 86.9 79.6 72.3 65.6 59.7 54.6
  """
const middling_cells: Str = """
  25 30.4 41.1 52.8 63.8 73.6 82.1 89.4 95.6 100.9 105.4 109.2 112.4 118 125.9 134 141.4 147.9
  153.5 158.3 162.4 165.9 168.8 171.3 173.4 175.2 176.7 178 179.1 180 180.7 181.4 182 185.9 193.1
  200.9 208.2 214.7 220.3 225.2 229.3 232.8 235.7 238.2 240.3 242.1 243.6 235.5 218.1 198.8 180.4
  164.1 149.9 137.7 127.4 118.6 111.1 104.8 99.5 94.9 91.1 85.5 78.2 70.9 64.2 58.3 53.3
  """
const quick_cells: Str = """
  25 31.7 44.6 58.2 70.7 81.4 90.4 97.8 103.8 108.7 112.7 116 118.6 124.4 132.9 141.5 149.1 155.7
  161.1 165.5 169.2 172.2 174.6 176.5 178.1 179.4 180.5 181.3 182 182.6 183 183.4 183.7 188.2
  196.6 205.5 213.6 220.6 226.4 231.1 235 238.2 240.8 242.9 244.6 246 247.1 236.4 214.9 191.8
  170.7 152.5 137.3 124.8 114.5 106.1 99.3 93.8 89.3 85.7 82.7 77.5 70 62.6 55.9 50.3 45.6
  """
const silenced_cells: Str = """
  25 31 42.7 55.3 67 77.2 86 93.4 99.5 104.7 109 112.5 115.5 121.2 129.4 137.7 145.2 151.7 157.3
  161.9
  """

test "--brief prints the verdict and the tightest on one line" with scenarios {
  with_tool(() => {
    write_run(pasted_log([("U1", slow_cells), ("C14", quick_cells)], end: 330), four_zones(60, 252))
    expect_output(
      "log --brief",
      0,
      "PASS: All 2 usable probes meet every limit. Tightest: C14, warming rate 2.61 °C/s, 0.39 °C/s under the maximum of 3 °C/s.",
    )
  })
}

test "--brief leaves out the notes on a spike and a gap" with scenarios {
  with_tool(() => {
    spiked = """
      25 30.3 40.7 52.1 62.9 72.5 80.9 88.2 94.4 99.7 104.2 108.1 111.3 117 124.8 132.8 140.1 146.7
      222.3 157.1 161.3 164.8 167.8 170.4 172.6 174.4 176 177.3 178.5 179.5 180.3 181 181.6 185 191
      197.6 203.8 209.3 214.1 218.2 221.7 224.7 227.3 229.5 231.4 233 234.3 226.8 210.8 192.9 176
      160.7 147.5 136 126.2 117.9 110.7 104.7 99.5 95.1 91.3 85.9 78.7 71.5 65 59.2 54.1
      """
    gapped = """
      25 32.3 46.1 60.5 73.6 84.6 93.6 100.9 106.8 111.5 115.3 118.3 120.7 126.5 135.3 144 151.8 158.3
      163.6 167.9 171.4 174.2 176.4 178.1 _ _ 181.5 182.2 182.8 183.2 183.6 183.9 184.1 188.2 195.9
      203.8 211 217.1 222 226 229.3 231.9 233.9 235.6 236.9 237.9 238.7 227.5 205.4 182.1 161.1 143.4
      128.8 117 107.5 99.9 93.8 88.9 85.1 82 79.6 74.5 67 59.6 53 47.5 43
      """
    write_run(pasted_log([("U1", spiked), ("C14", gapped)], end: 330), four_zones(60, 242))
    expect_output(
      "log --brief",
      1,
      "FAIL: 2 of 8 measurements miss their limits. Tightest: U1, peak 234.3 °C, 0.7 °C under the minimum of 235 °C.",
    )
  })
}

test "--brief names a loose probe that isn't judged" with scenarios {
  with_tool(() => {
    write_run(
      pasted_log([("U1", middling_cells), ("Q5", silenced_cells)], end: 330),
      four_zones(60, 252),
    )
    expect_output(
      "log --brief",
      0,
      "PASS: The one usable probe meets every limit. Loose, and not judged: Q5. Tightest: U1, time molten 53.2 s, 8.2 s over the minimum of 45 s.",
    )
  })
}

test "--brief has no tightest if nothing was measured" with scenarios {
  with_tool(() => {
    write_run(
      pasted_log([("U1", "25 ".repeat(67)), ("Q5", silenced_cells)], end: 330),
      four_zones(60, 252),
    )
    expect_output("log --brief", 1, "FAIL: No probe is usable. Loose, and not judged: U1, Q5.")
  })
}

test "--brief says what the log doesn't cover, and then why there's no prediction" with scenarios {
  with_tool(() => {
    write_run(
      pasted_log([("U1", middling_cells), ("C14", quick_cells)], end: 230),
      four_zones(60, 252),
    )
    expect_output("log --brief --suggest", 1, """
      FAIL: 2 of 8 measurements miss their limits. Tightest: U1, time molten ≥ 42.9 s, 2.1 s under the minimum of 45 s. The log doesn't cover all of the time molten of U1, so that can't pass. The log doesn't cover all of the time molten of C14, so that can't pass.
      No prediction: U1 was only partly measured.
      """)
  })
}

test "--brief gives a suggestion the second line" with scenarios {
  with_tool(() => {
    cold = """
      25 30.3 40.7 52.1 62.9 72.5 80.9 88.2 94.4 99.7 104.2 108.1 111.3 117 124.8 132.8 140.1 146.7
      152.3 157.1 161.3 164.8 167.8 170.4 172.6 174.4 176 177.3 178.5 179.5 180.3 181 181.6 185 191
      197.6 203.8 209.3 214.1 218.2 221.7 224.7 227.3 229.5 231.4 233 234.3 226.8 210.8 192.9 176
      160.7 147.5 136 126.2 117.9 110.7 104.7 99.5 95.1 91.3 85.9 78.7 71.5 65 59.2 54.1
      """
    warmer = """
      25 32 45.3 59.4 72.1 83 92 99.3 105.3 110.1 114 117.1 119.7 125.4 134.1 142.8 150.5 157 162.4
      166.7 170.3 173.2 175.5 177.3 178.8 180 181 181.8 182.4 182.9 183.3 183.7 183.9 187.9 195.3
      203.1 210.1 216.1 221.1 225.1 228.4 231.1 233.2 234.9 236.3 237.4 238.3 227.6 206.4 183.8 163.3
      145.8 131.3 119.4 109.8 102.1 95.8 90.8 86.7 83.4 80.8 75.7 68.3 60.9 54.3 48.8 44.2
      """
    write_run(pasted_log([("U1", cold), ("C14", warmer)], end: 330), four_zones(60, 242))
    expect_output("log --brief --suggest", 1, """
      FAIL: 2 of 8 measurements miss their limits. Tightest: U1, peak 234.3 °C, 0.7 °C under the minimum of 235 °C.
      Predicted for 48 cm/min, with the zones at 110, 165, 247, 70 °C: WOULD PASS: All 2 usable probes meet every limit. Tightest: C14, soak time 105.1 s, 14.9 s under the maximum of 120 s.
      """)
  })
}

test "--brief names a loose probe on both lines, and exits with the measured verdict"
    with scenarios {
  with_tool(() => {
    write_run(
      pasted_log([("U1", slow_cells), ("Q5", silenced_cells)], end: 330),
      four_zones(60, 252),
    )
    write_file("new", json_of(four_zones(72, 252)))
    expect_output("log --brief --try new", 0, """
      PASS: The one usable probe meets every limit. Loose, and not judged: Q5. Tightest: U1, time molten 52.5 s, 7.5 s over the minimum of 45 s.
      Predicted for 72 cm/min, with the zones at 130, 185, 252, 70 °C: WOULD FAIL: 1 of 4 measurements misses its limit. Loose, and not judged: Q5. Tightest: U1, time molten 39.5 s, 5.5 s under the minimum of 45 s.
      """)
  })
}

test "--brief says that a predicted run can't be measured" with scenarios {
  with_tool(() => {
    write_run(pasted_log([("U1", "25 38.6 50.2 60.2 68.7 76")], end: 25), oven_of(60, [(30, 120)]))
    write_file("new", json_of(oven_of(120, [(30, 120)])))
    expect_output("log --brief --try new", 1, """
      FAIL: 3 of 4 measurements miss their limits. Tightest: U1, peak 76.0 °C, 159.0 °C under the minimum of 235 °C.
      No prediction: the run would be too short or too extreme to measure.
      """)
  })
}

test "--brief only cuts the output, and leaves the exit code and the chart alone" with scenarios {
  with_tool(() => {
    // This log passes, fails, ends too early, has a loose probe that counts or that came loose
    // after the oven, or has odd names.
    hot = slow_cells.replace("241.4 243 235.2", "246 253 _ _ _ _")
    log = each(
      passing_log(),
      cold_log(),
      pasted_log([("U1", slow_cells), ("Q5", silenced_cells)], end: 230),
      pasted_log([("U1", slow_cells), ("Q5", hot)], end: 330),
      pasted_log([("U1", slow_cells), ("Q5", silenced_cells)], end: 360),
      pasted_log([("\"U1\nBGA\"", slow_cells), ("\"Q5.  top\r\nside\"", silenced_cells)], end: 330),
    )
    write_run(log, four_zones(60, 252))
    write_file("new", json_of(four_zones(72, 240)))
    prediction = each("", " --try new", " --suggest")

    full = reflow("log --out full.svg{prediction}")
    brief = reflow("log --out brief.svg --brief{prediction}")
    expect brief == CommandResult { exit_code: full.exit_code, stdout: cut_by_hand(full.stdout) }
    expect brief.stdout.count("\n") == if prediction.is_empty() { 1 } else { 2 }
    expect read_file("brief.svg") is some(chart) and read_file("full.svg") == chart
  })
}

test "--brief leaves refusals as they are" with scenarios {
  with_tool(() => {
    write_file("new", json_of(four_zones(60, 252)))
    arguments = each(
      "missing",
      "oven",
      "good --leap-rate 3",
      "good --out good",
      "good --try new",
      "good --try oven --suggest",
    )
    outcome = reflow("{arguments} --brief")
    expect outcome.exit_code == 2 and outcome == reflow(arguments)
  })
}

test "the help gives --brief" with scenarios {
  with_tool(() => {
    expect run_command("--help").stdout.lines().any(line => line.trim().starts_with("--brief "))
  })
}

// Warms at 4.6 °C/s for 5 s, and at 3.4 for the next 5.
fn fast_start() -> List<Reading> {
  logged([(0, 24), (5, 47.1), (10, 64), (15, 76.3), (60, 150), (160, 200), (190, 242)])
    + long_run()[191..]
}

test "fast warming from the first reading fails, but a noisy first or second reading doesn't"
    with scenarios {
  with_tool(() => {
    columns = [
      column("U1", fast_start()),
      column("U2", long_run(), odd: "10"),
      column("U3", long_run(), odd: "25 47"),
    ]
    write_run(log_of(columns), long_oven(), span: 5)
    expect_output("log", 1, """
      FAIL: 1 of 12 measurements misses its limit.

      probe    warming rate    soak time           peak  time molten
      allowed  up to 3 °C/s  60 to 120 s  235 to 250 °C   45 to 90 s
      U1        ! 3.38 °C/s      100.0 s       242.0 °C       64.5 s
      U2          2.50 °C/s      100.0 s       242.0 °C       74.5 s
      U3          2.50 °C/s      100.0 s       242.0 °C       74.5 s

      Tightest: U1, warming rate 3.38 °C/s, 0.38 °C/s over the maximum of 3 °C/s.
      """)
  })
}

test "fast warming from the entry fails, though the probe had trouble before it" with scenarios {
  with_tool(() => {
    plugged_in_late = column("U1", after_wait(30, fast_start()), odd: "_ _ _")
    write_run(log_of([plugged_in_late]), long_oven(), span: 5)
    expect_output("log --entry 30", 1, """
      FAIL: 1 of 4 measurements misses its limit.

      probe    warming rate    soak time           peak  time molten
      allowed  up to 3 °C/s  60 to 120 s  235 to 250 °C   45 to 90 s
      U1        ! 3.38 °C/s      100.0 s       242.0 °C       64.5 s

      Tightest: U1, warming rate 3.38 °C/s, 0.38 °C/s over the maximum of 3 °C/s.
      U1 had trouble: it stopped giving readings. That was before the oven, so its readings count from when the board went in.
      """)
  })
}

test "a spike next to blank cells doesn't cut a long soak short" with scenarios {
  with_tool(() => {
    columns = [column("U1", oversoaked_run(), from: 160, odd: "220 _ _")]
    write_run(log_of(columns, pause: 1), long_oven(), span: 2)
    expect_output("log", 1, """
      FAIL: 1 of 4 measurements misses its limit.

      probe    warming rate    soak time           peak  time molten
      allowed  up to 3 °C/s  60 to 120 s  235 to 250 °C   45 to 90 s
      U1          2.50 °C/s    ! 130.0 s       242.0 °C       60.4 s

      Tightest: U1, soak time 130.0 s, 10.0 s over the maximum of 120 s.
      U1 had a spike of 220 °C at 160 s, left out as noise.
      U1 had a gap in its readings from 159 to 163 s. That's longer than the span, so it could hide a faster rise.
      """)
  })
}

test "a spike next to blank cells doesn't fail a good board, even on a loose probe" with scenarios {
  with_tool(() => {
    columns = [
      column("U1", long_run(), from: 200, odd: "266.8 _ _ _ _"),
      column("U2", long_run(), from: 197, odd: "_ _ _ 266.8"),
      column("U3", long_run(), from: 290, odd: "400" + " _".repeat(44)),
    ]
    write_run(log_of(columns, pause: 1), long_oven(), span: 2)
    expect_output("log", 0, """
      PASS: All 2 usable probes meet every limit. Loose, and not judged: U3.

      probe    warming rate    soak time           peak  time molten
      allowed  up to 3 °C/s  60 to 120 s  235 to 250 °C   45 to 90 s
      U1          2.50 °C/s      100.0 s       242.0 °C       74.5 s
      U2          2.50 °C/s      100.0 s       242.0 °C       74.5 s
      U3              loose        loose          loose        loose

      Tightest: U1, warming rate 2.50 °C/s, 0.50 °C/s under the maximum of 3 °C/s.
      U1 had a spike of 266.8 °C at 200 s, left out as noise.
      U1 had a gap in its readings from 199 to 205 s. That's longer than the span, so it could hide a faster rise.
      U2 had a spike of 266.8 °C at 200 s, left out as noise.
      U2 had a gap in its readings from 196 to 201 s. That's longer than the span, so it could hide a faster rise.
      U3 came loose at 290 s: it stopped giving readings. It isn't judged.
      """)
  })
}

test "wild readings in a row are all spikes, and three make a probe loose" with scenarios {
  with_tool(() => {
    columns = [
      column("U1", oversoaked_run(), from: 160, odd: "300 220"),
      column("U2", long_run(), from: 100, odd: "300 260 220"),
    ]
    write_run(log_of(columns, pause: 1), long_oven(), span: 2)
    expect_output("log", 1, """
      FAIL: 1 of 4 measurements misses its limit. Loose, and not judged: U2.

      probe    warming rate    soak time           peak  time molten
      allowed  up to 3 °C/s  60 to 120 s  235 to 250 °C   45 to 90 s
      U1          2.50 °C/s    ! 130.0 s       242.0 °C       60.4 s
      U2              loose        loose          loose        loose

      Tightest: U1, soak time 130.0 s, 10.0 s over the maximum of 120 s.
      U1 had 2 spikes, starting with one of 300 °C at 160 s, left out as noise.
      U1 had a gap in its readings from 159 to 162 s. That's longer than the span, so it could hide a faster rise.
      U2 came loose at 100 s: its readings jumped back and forth. It isn't judged.
      """)
  })
}

test "two wild readings don't fail a good board, and two that agree are kept" with scenarios {
  with_tool(() => {
    columns = [
      column("U1", long_run(), from: 200, odd: "260 320"),
      column("U2", long_run(), from: 325, odd: "400 1372" + " OPEN".repeat(14)),
      column("U3", long_run(), from: 200, odd: "275 275"),
    ]
    write_run(log_of(columns, pause: 1), long_oven(), span: 2)
    expect_output("log", 0, """
      PASS: All 2 usable probes meet every limit. Loose, and not judged: U3.

      probe    warming rate    soak time           peak  time molten
      allowed  up to 3 °C/s  60 to 120 s  235 to 250 °C   45 to 90 s
      U1          2.50 °C/s      100.0 s       242.0 °C       74.5 s
      U2          2.50 °C/s      100.0 s       242.0 °C       74.5 s
      U3              loose        loose          loose        loose

      Tightest: U1, warming rate 2.50 °C/s, 0.50 °C/s under the maximum of 3 °C/s.
      U1 had 2 spikes, starting with one of 260 °C at 200 s, left out as noise.
      U1 had a gap in its readings from 199 to 202 s. That's longer than the span, so it could hide a faster rise.
      U2 came loose at 326 s: it stopped giving readings. That was after the oven, so it's still judged.
      U2 had 2 spikes, starting with one of 400 °C at 325 s, left out as noise.
      U3 came loose at 199 s: its temperature leapt faster than a part's can. It isn't judged.
      """)
  })
}

test "one noisy sample doesn't end the soak, but two molten readings in a row do" with scenarios {
  with_tool(() => {
    melts_twice = logged([
      (0, 25),
      (50, 150),
      (140, 200),
      (150, 220),
      (155, 220),
      (165, 195),
      (185, 195),
      (210, 242),
      (240, 242),
      (340, 42),
    ])
    columns = [column("U1", oversoaked_run(), from: 160, odd: "220"), column("U2", melts_twice)]
    write_run(log_of(columns), long_oven(), span: 5)
    expect_output("log", 1, """
      FAIL: 1 of 8 measurements misses its limit.

      probe    warming rate    soak time           peak  time molten
      allowed  up to 3 °C/s  60 to 120 s  235 to 250 °C   45 to 90 s
      U1          2.50 °C/s    ! 122.7 s       242.0 °C       61.4 s
      U2          2.50 °C/s       90.0 s       242.0 °C       63.5 s

      Tightest: U1, soak time 122.7 s, 2.7 s over the maximum of 120 s.
      """)
  })
}

test "--brief names a probe that came loose after the oven" with scenarios {
  with_tool(() => {
    columns = [
      column("U1", long_run()[..=320]),
      column("U2", long_run()[..=95]),
      column("U3", long_run()),
    ]
    write_run(log_of(columns), long_oven(), span: 5)
    expect_output(
      "log --brief",
      0,
      "PASS: All 2 usable probes meet every limit. Loose, and not judged: U2. Tightest: U1, warming rate 2.50 °C/s, 0.50 °C/s under the maximum of 3 °C/s. U1 came loose at 320 s: it stopped giving readings. That was after the oven, so it's still judged.",
    )
  })
}
