// These tests run the real main on a simulated machine.
import server/scenarios { CommandResult, read_file, run_command, write_file }
import ./report { cut_by_hand }
import ./samples { logged, oven_json, solder_json }
import ./traces { Reading }
import ./scenes/inputs {
  after_soak, after_wait, cold_log, column, four_zones, json_of, log_of, long_oven, long_run,
  oven_of, oversoaked_run, passing_log, passing_run, short_oven, short_run, simulated_run,
}

const good_csv: Str = embed "../examples/good.csv"
const bad_csv: Str = embed "../examples/bad.csv"

fn with_tool(scene: fn()) {
  files = [("good", good_csv), ("bad", bad_csv), ("oven", oven_json), ("solder", solder_json)]
  scenarios.run(main, autostart: false, files: files.map(x => (x.0, x.1.bytes)), scene)
}

fn reflow(arguments: Str) -> CommandResult {
  run_command("--oven oven --solder solder {arguments}")
}

// Writes the files "log", "oven" and "solder". Rates are measured over `span` seconds.
fn write_run(log: Str, oven: Oven, span: Int = 10) {
  write_file("log", log)
  write_file("oven", json_of(oven))
  write_file("solder", solder_json.replace(`"span_s": 2`, `"span_s": ` + "{span}"))
}

fn expect_output(arguments: Str, exit_code: u8, stdout: Str) {
  expect reflow(arguments) == CommandResult { exit_code, stdout: "{stdout}\n" }
}

fn refusal(message: Str) -> CommandResult {
  CommandResult { exit_code: 2, stderr: "reflow: {message}\n" }
}

test "a good board passes with 0, and its loose probe is named" with scenarios {
  with_tool(() => {
    outcome = reflow("good")
    expect outcome.exit_code == 0
    expect outcome.stdout.lines()[0]
      == "PASS: All 4 usable probes meet every limit. Loose, and not judged: Q5 DPAK."
  })
}

test "a board that melts twice in a faulty oven fails with 1" with scenarios {
  with_tool(() => {
    expect reflow("bad") == CommandResult {
      exit_code: 1,
      stdout: """
        FAIL: 3 of 12 measurements miss their limits.

        probe        warming rate    soak time           peak  time molten
        allowed      up to 3 °C/s  60 to 120 s  235 to 250 °C   45 to 90 s
        U1 BGA          1.93 °C/s       64.4 s     ! 230.2 °C     ! 39.2 s
        L2 inductor     2.45 °C/s       72.3 s       237.1 °C       55.1 s
        C14 0402      ! 3.43 °C/s       81.9 s       246.1 °C       62.1 s

        Tightest: U1 BGA, peak 230.2 °C, 4.8 °C under the minimum of 235 °C.
        U1 BGA had a spike of 180.7 °C at 95 s, left out as noise.

        """,
    }
  })
}

test "the options reach the verdict" with scenarios {
  with_tool(() => {
    // The log then ends before the last hot zone does.
    expect reflow("good --entry 120").stdout.starts_with("FAIL: 4 of 16")

    // Q5 DPAK is then judged, and fails on its leap and on the air's peak of 250.1 °C.
    expect reflow("good --leap-rate 50").stdout.starts_with("FAIL: 2 of 20")
    expect reflow("good --leap-rate 3")
      == refusal("--leap-rate has to be above the solder's max_c_per_s")
  })
}

test "input that can't be used gets no verdict" with scenarios {
  with_tool(() => {
    expect reflow("missing") == refusal(`"missing": no such file or folder`)
    write_file("log", "t,U1\n0,25\n1,hot\n")
    expect reflow("log") == refusal(`log: line 3: "hot" isn't a temperature`)
    write_file("solder", solder_json.replace(`"span_s": 2`, `"span_s": 0`))
    expect reflow("good") == refusal("solder: warming.span_s: must be more than 0")
  })
}

test "the chart is saved whether the board passes or fails" with scenarios {
  with_tool(() => {
    expect reflow("good --out chart.svg").exit_code == 0
    expect (read_file("chart.svg") else "").contains(">PASS</text>")
    expect reflow("bad --out chart.svg").exit_code == 1
    expect (read_file("chart.svg") else "").contains(">FAIL</text>")
  })
}

test "the chart never replaces an input" with scenarios {
  with_tool(() => {
    expect reflow("good --out ./good") == refusal("--out would overwrite good")
    expect read_file("good") == good_csv
  })
}

test "a probe that's plugged in late, but before the oven, still fails an overheated board"
    with scenarios {
  with_tool(() => {
    // Loggers show a probe that isn't plugged in as an open circuit, or as a number.
    unplugged = each("OPEN ", "0 ").repeat(8)
    columns = [
      column("U1", after_wait(30, samples.good_run())),
      column("C4", after_wait(30, samples.run_with_peak(262)), odd: unplugged),
    ]
    write_file("log", log_of(columns, pause: 1))
    outcome = reflow("log --entry 30")
    expect outcome.exit_code == 1
    expect outcome.stdout.contains("Tightest: C4, peak 262.0 °C")
    expect outcome.stdout.contains("C4 had trouble") and not outcome.stdout.contains("loose")
  })
}

test "a gap in a probe's readings that could hide a fast rise is pointed out" with scenarios {
  with_tool(() => {
    // It warms at 3.5 °C/s from 30 s to 34 s, just when it gives no readings.
    burst = logged([(0, 30), (30, 60), (34, 74), (75, 156), (76, 158)]) + samples.good_run()[77..]
    write_file("log", log_of([column("U1", burst, from: 30, odd: "_ _ _ _")], pause: 1))
    warning = "U1 had a gap in its readings from 29 to 34 s"
    expect reflow("log --out chart.svg").stdout.contains(warning)
    expect (read_file("chart.svg") else "").contains(warning)
  })
}

test "a part that overheated fails the board, though its probe then drops out" with scenarios {
  with_tool(() => {
    hot = after_soak([(200, 262), (240, 217), (275, 147)])
    write_run(log_of([column("U1", short_run()), column("Q5", hot)]), short_oven())
    expect_output("log", 1, """
      FAIL: 1 of 5 measurements misses its limit.

      probe    warming rate    soak time           peak  time molten
      allowed  up to 3 °C/s  60 to 120 s  235 to 250 °C   45 to 90 s
      U1          2.00 °C/s      100.0 s       240.0 °C       63.0 s
      Q5              loose        loose   ! ≥ 262.0 °C        loose

      Tightest: Q5, peak ≥ 262.0 °C, 12.0 °C over the maximum of 250 °C.
      Q5 came loose at 275 s: it stopped giving readings. It had already read over a maximum, so that counts.
      """)
  })
}

test "a loose probe's time molten counts, but not a peak on the maximum or a molten start"
    with scenarios {
  with_tool(() => {
    columns = [
      column("U1", short_run()),
      column("Q5", after_soak([(200, 240), (270, 226)])),
      column("J3", after_soak([(200, 250), (240, 217)])[..=215]),
      column("C14", logged([(0, 1372), (300, 1372)])),
    ]
    write_run(log_of(columns), short_oven())
    expect_output("log", 1, """
      FAIL: 1 of 5 measurements misses its limit. Loose, and not judged: J3, C14.

      probe    warming rate    soak time           peak  time molten
      allowed  up to 3 °C/s  60 to 120 s  235 to 250 °C   45 to 90 s
      U1          2.00 °C/s      100.0 s       240.0 °C       63.0 s
      Q5              loose        loose          loose   ! ≥ 93.0 s
      J3              loose        loose          loose        loose
      C14             loose        loose          loose        loose

      Tightest: Q5, time molten ≥ 93.0 s, 3.0 s over the maximum of 90 s.
      Q5 came loose at 270 s: it stopped giving readings. It had already read over a maximum, so that counts.
      J3 came loose at 215 s: it stopped giving readings. It isn't judged.
      C14 came loose: it never warmed up. It isn't judged.
      """)
  })
}

test "a loose probe that counts against the board still isn't usable" with scenarios {
  with_tool(() => {
    hot = after_soak([(200, 268), (270, 233)])
    write_run(log_of([column("Q5", hot)], end: 300), short_oven())
    expect_output("log", 1, """
      FAIL: No probe is usable.

      probe    warming rate    soak time           peak  time molten
      allowed  up to 3 °C/s  60 to 120 s  235 to 250 °C   45 to 90 s
      Q5              loose        loose   ! ≥ 268.0 °C  ! ≥ 100.0 s

      Tightest: Q5, peak ≥ 268.0 °C, 18.0 °C over the maximum of 250 °C.
      Q5 came loose at 270 s: it stopped giving readings. It had already read over a maximum, so that counts.
      """)
  })
}

// A joint that levels off at 229 °C.
fn cold_joint() -> List<Reading> { after_soak([(185, 229), (225, 229), (240, 217), (300, 97)]) }

test "one noisy sample doesn't pass a cold joint" with scenarios {
  with_tool(() => {
    write_run(log_of([column("U1", cold_joint(), from: 205, odd: "237")]), short_oven())
    expect_output("log", 1, """
      FAIL: 1 of 4 measurements misses its limit.

      probe    warming rate    soak time           peak  time molten
      allowed  up to 3 °C/s  60 to 120 s  235 to 250 °C   45 to 90 s
      U1          2.00 °C/s      100.0 s     ! 229.0 °C       65.3 s

      Tightest: U1, peak 229.0 °C, 6.0 °C under the minimum of 235 °C.
      U1 read 237 °C at 205 s, but one reading alone can't meet the peak's minimum.
      """)
  })
}

test "two readings can meet the peak's minimum, and one can break its maximum" with scenarios {
  with_tool(() => {
    columns = [
      column("U1", cold_joint(), from: 205, odd: "237 235"),
      column("Q5", cold_joint(), from: 205, odd: "251"),
    ]
    write_run(log_of(columns), short_oven())
    expect_output("log", 1, """
      FAIL: 1 of 8 measurements misses its limit.

      probe    warming rate    soak time           peak  time molten
      allowed  up to 3 °C/s  60 to 120 s  235 to 250 °C   45 to 90 s
      U1          2.00 °C/s      100.0 s       237.0 °C       65.3 s
      Q5          2.00 °C/s      100.0 s     ! 251.0 °C       65.3 s

      Tightest: Q5, peak 251.0 °C, 1.0 °C over the maximum of 250 °C.
      """)
  })
}

test "blank cells can't hide a fast rise from the verdict" with scenarios {
  with_tool(() => {
    burst =
      logged([(0, 30), (20, 50), (35, 90), (95, 150), (165, 200), (200, 240)]) + short_run()[201..]
    write_run(log_of([column("U1", burst, from: 25, odd: "_ _")]), short_oven())
    expect_output("log", 1, """
      FAIL: 1 of 4 measurements misses its limit.

      probe     warming rate    soak time           peak  time molten
      allowed   up to 3 °C/s  60 to 120 s  235 to 250 °C   45 to 90 s
      U1       ! ≥ 2.25 °C/s       70.0 s       240.0 °C       60.1 s

      Tightest: U1, soak time 70.0 s, 10.0 s over the minimum of 60 s.
      U1 had a gap in its readings from 20 to 35 s. That's longer than the span, so it could hide a faster rise.
      The log doesn't cover all of the warming rate of U1, so that can't pass.
      """)
  })
}

test "a gap with a rise on the limit, a gap of one row and a start at 50 °C all pass"
    with scenarios {
  with_tool(() => {
    warm_start = logged([(0, 50), (50, 150), (160, 200)]) + short_run()[161..]
    log = log_of([
      column("U1", short_run(), from: 15, odd: "_ _"),
      column("Q5", short_run(), from: 40, odd: "_"),
      column("J3", warm_start),
    ])
    rows = log.lines().filter(row => not row.starts_with("35,") and not row.starts_with("45,"))
    write_run(rows.join("\n"), short_oven())
    expect_output("log", 0, """
      PASS: All 3 usable probes meet every limit.

      probe    warming rate    soak time           peak  time molten
      allowed  up to 3 °C/s  60 to 120 s  235 to 250 °C   45 to 90 s
      U1          2.00 °C/s      100.0 s       240.0 °C       63.0 s
      Q5          2.00 °C/s      100.0 s       240.0 °C       63.0 s
      J3          2.00 °C/s      110.0 s       240.0 °C       63.0 s

      Tightest: J3, soak time 110.0 s, 10.0 s under the maximum of 120 s.
      U1 had a gap in its readings from 10 to 25 s. That's longer than the span, so it could hide a faster rise.
      Q5 had a gap in its readings from 30 to 50 s. That's longer than the span, so it could hide a faster rise.
      """)
  })
}

test "a log that starts partway up the ramp can't pass" with scenarios {
  with_tool(() => {
    late = logged([(0, 131), (20, 150), (125, 200), (160, 205), (200, 240)]) + short_run()[201..]
    write_run(log_of([column("U1", late)]), short_oven())
    expect_output("log", 1, """
      FAIL: 1 of 4 measurements misses its limit.

      probe     warming rate    soak time           peak  time molten
      allowed   up to 3 °C/s  60 to 120 s  235 to 250 °C   45 to 90 s
      U1       ! ≥ 0.95 °C/s      105.0 s       240.0 °C       66.3 s

      Tightest: U1, soak time 105.0 s, 15.0 s under the maximum of 120 s.
      The log doesn't cover all of the warming rate of U1, so that can't pass.
      """)
  })
}

test "a board that would pass in another oven still exits with 1" with scenarios {
  with_tool(() => {
    write_run(cold_log(), four_zones(66, 240))
    write_file("new", json_of(four_zones(60, 252)))
    expect_output("log --try new", 1, """
      FAIL: 4 of 8 measurements miss their limits.

      probe    warming rate    soak time           peak  time molten
      allowed  up to 3 °C/s  60 to 120 s  235 to 250 °C   45 to 90 s
      U1          2.13 °C/s       79.2 s     ! 229.9 °C     ! 33.8 s
      C14         2.55 °C/s       82.8 s     ! 233.8 °C     ! 41.5 s

      Tightest: U1, peak 229.9 °C, 5.1 °C under the minimum of 235 °C.

      Predicted for 60 cm/min, with the zones at 130, 185, 252, 70 °C:
      WOULD PASS: All 2 usable probes meet every limit.

      probe    warming rate    soak time           peak  time molten
      allowed  up to 3 °C/s  60 to 120 s  235 to 250 °C   45 to 90 s
      U1          2.06 °C/s       86.0 s       241.8 °C       50.6 s
      C14         2.41 °C/s       90.5 s       245.9 °C       55.5 s

      Tightest: U1, time molten 50.6 s, 5.6 s over the minimum of 45 s.
      """)
  })
}

test "a prediction names the loose probes, has no notes and doesn't fail the run" with scenarios {
  with_tool(() => {
    oven = four_zones(60, 252)
    columns = [
      column("U1", simulated_run(oven, lag: 32, entry: 10), from: 100, odd: "221"),
      column("C14", simulated_run(oven, lag: 25, entry: 10)),
      column("Q5", simulated_run(oven, lag: 22, entry: 10)[..=145]),
    ]
    write_run(log_of(columns), oven)
    write_file("new", json_of(four_zones(75, 252)))
    expect_output("log --entry 10 --try new", 0, """
      PASS: All 2 usable probes meet every limit. Loose, and not judged: Q5.

      probe    warming rate    soak time           peak  time molten
      allowed  up to 3 °C/s  60 to 120 s  235 to 250 °C   45 to 90 s
      U1          2.13 °C/s       86.0 s       242.4 °C       51.8 s
      C14         2.55 °C/s       90.5 s       246.6 °C       56.5 s
      Q5              loose        loose          loose        loose

      Tightest: C14, warming rate 2.55 °C/s, 0.45 °C/s under the maximum of 3 °C/s.
      U1 had a spike of 221 °C at 100 s, left out as noise.
      Q5 came loose at 145 s: it stopped giving readings. It isn't judged.

      Predicted for 75 cm/min, with the zones at 130, 185, 252, 70 °C:
      WOULD FAIL: 3 of 8 measurements miss their limits. Loose, and not judged: Q5.

      probe    warming rate    soak time           peak  time molten
      allowed  up to 3 °C/s  60 to 120 s  235 to 250 °C   45 to 90 s
      U1          2.31 °C/s       65.5 s     ! 234.8 °C     ! 35.8 s
      C14         2.79 °C/s       69.7 s       242.4 °C     ! 42.0 s
      Q5              loose        loose          loose        loose

      Tightest: U1, time molten 35.8 s, 9.2 s under the minimum of 45 s.
      """)
  })
}

test "trying the logged oven predicts what was measured, with a gap and a lone peak"
    with scenarios {
  with_tool(() => {
    oven = four_zones(60, 240)
    var run = simulated_run(oven, lag: 32)
    run[230].temperature = 237
    write_run(log_of([column("U1", run, from: 120, odd: "_ _")]), oven)
    write_file("new", json_of(oven))
    expect_output("log --try new", 1, """
      FAIL: 2 of 4 measurements miss their limits.

      probe    warming rate    soak time           peak  time molten
      allowed  up to 3 °C/s  60 to 120 s  235 to 250 °C   45 to 90 s
      U1          2.13 °C/s       89.0 s     ! 230.7 °C     ! 41.4 s

      Tightest: U1, peak 230.7 °C, 4.3 °C under the minimum of 235 °C.
      U1 had a gap in its readings from 115 to 130 s. That's longer than the span, so it could hide a faster rise.
      U1 read 237 °C at 230 s, but one reading alone can't meet the peak's minimum.

      Predicted for 60 cm/min, with the zones at 130, 185, 240, 70 °C:
      WOULD FAIL: 2 of 4 measurements miss their limits.

      probe    warming rate    soak time           peak  time molten
      allowed  up to 3 °C/s  60 to 120 s  235 to 250 °C   45 to 90 s
      U1          2.13 °C/s       89.0 s     ! 230.7 °C     ! 41.4 s

      Tightest: U1, peak 230.7 °C, 4.3 °C under the minimum of 235 °C.
      """)
  })
}

test "a log that doesn't follow its oven file gets no prediction" with scenarios {
  with_tool(() => {
    write_run(passing_log(), four_zones(90, 252))
    write_file("new", json_of(four_zones(60, 252)))
    expect_output("log --try new", 0, """
      PASS: The one usable probe meets every limit.

      probe    warming rate    soak time           peak  time molten
      allowed  up to 3 °C/s  60 to 120 s  235 to 250 °C   45 to 90 s
      U1          2.13 °C/s       86.4 s       242.4 °C       51.8 s

      Tightest: U1, time molten 51.8 s, 6.8 s over the minimum of 45 s.

      No prediction: U1 doesn't follow the oven's zones.
      """)
  })
}

test "a tried oven that can't be used gets no report and no chart" with scenarios {
  with_tool(() => {
    write_run(passing_log(), four_zones(60, 252))
    write_file("new", json_of(oven_of(60, [(60, 130), (100, 185), (80, 252), (70, 70)])))
    expect reflow("log --try new --out chart.svg") == refusal(
      "new: the ovens can't be compared, since that needs the same zone lengths in the same order, and a belt from half to twice as fast"
    )
    expect read_file("chart.svg") is none
    expect reflow("log --try missing") == refusal(`"missing": no such file or folder`)
    write_file("new", json_of(four_zones(60, 252)).replace(`min": 60`, `min": 0`))
    expect reflow("log --try new")
      == refusal("new: belt_cm_per_min: must be more than 0 and at most 100000")
  })
}

test "the chart never replaces the tried oven" with scenarios {
  with_tool(() => {
    write_file("new", oven_json)
    expect reflow("good --try new --out ./new") == refusal("--out would overwrite new")
    expect read_file("new") == oven_json
  })
}

test "the best of the ovens that would pass is suggested" with scenarios {
  with_tool(() => {
    write_run(cold_log(), four_zones(66, 240))
    expect_output("log --suggest", 1, """
      FAIL: 4 of 8 measurements miss their limits.

      probe    warming rate    soak time           peak  time molten
      allowed  up to 3 °C/s  60 to 120 s  235 to 250 °C   45 to 90 s
      U1          2.13 °C/s       79.2 s     ! 229.9 °C     ! 33.8 s
      C14         2.55 °C/s       82.8 s     ! 233.8 °C     ! 41.5 s

      Tightest: U1, peak 229.9 °C, 5.1 °C under the minimum of 235 °C.

      Predicted for 52.8 cm/min, with the zones at 125, 180, 250, 70 °C:
      WOULD PASS: All 2 usable probes meet every limit.

      probe    warming rate    soak time           peak  time molten
      allowed  up to 3 °C/s  60 to 120 s  235 to 250 °C   45 to 90 s
      U1          1.84 °C/s       98.7 s       242.0 °C       56.6 s
      C14         2.15 °C/s      103.5 s       245.5 °C       61.6 s

      Tightest: U1, time molten 56.6 s, 11.6 s over the minimum of 45 s.
      """)
  })
}

test "the best oven is suggested even if it would fail" with scenarios {
  with_tool(() => {
    oven = four_zones(60, 252)
    columns = [
      column("L2", simulated_run(oven, lag: 62)),
      column("C14", simulated_run(oven, lag: 20)),
    ]
    write_run(log_of(columns), oven)
    expect_output("log --suggest", 1, """
      FAIL: 2 of 8 measurements miss their limits.

      probe    warming rate    soak time           peak  time molten
      allowed  up to 3 °C/s  60 to 120 s  235 to 250 °C   45 to 90 s
      L2          1.28 °C/s       69.4 s     ! 221.3 °C     ! 14.5 s
      C14         2.90 °C/s       93.3 s       249.1 °C       59.2 s

      Tightest: L2, peak 221.3 °C, 13.7 °C under the minimum of 235 °C.

      Predicted for 48 cm/min, with the zones at 145, 200, 252, 70 °C:
      WOULD FAIL: 2 of 8 measurements miss their limits.

      probe    warming rate    soak time           peak  time molten
      allowed  up to 3 °C/s  60 to 120 s  235 to 250 °C   45 to 90 s
      L2          1.36 °C/s      100.3 s     ! 234.6 °C       55.3 s
      C14         2.89 °C/s       94.9 s     ! 251.6 °C       81.3 s

      Tightest: C14, peak 251.6 °C, 1.6 °C over the maximum of 250 °C.
      """)
  })
}

test "a loose probe that was over a maximum stops a suggestion" with scenarios {
  with_tool(() => {
    oven = four_zones(60, 262)
    columns = [
      column("U1", simulated_run(oven, lag: 40)),
      column("Q5", simulated_run(oven, lag: 22)[..=255]),
    ]
    write_run(log_of(columns), oven)
    expect_output("log --suggest", 1, """
      FAIL: 1 of 5 measurements misses its limit.

      probe    warming rate    soak time           peak  time molten
      allowed  up to 3 °C/s  60 to 120 s  235 to 250 °C   45 to 90 s
      U1          1.80 °C/s       79.3 s       245.0 °C       51.9 s
      Q5              loose        loose   ! ≥ 257.6 °C        loose

      Tightest: Q5, peak ≥ 257.6 °C, 7.6 °C over the maximum of 250 °C.
      Q5 came loose at 255 s: it stopped giving readings. It had already read over a maximum, so that counts.

      No prediction: Q5 was only partly measured.
      """)
  })
}

test "trying the suggested oven prints the same" with scenarios {
  with_tool(() => {
    write_run(cold_log(), four_zones(66, 240))
    chosen = oven_of(52.8, [(60, 125), (100, 180), (70, 250), (70, 70)])
    write_file("new", json_of(chosen))
    expect reflow("log --try new") == reflow("log --suggest")
  })
}

test "--try and --suggest can't both be given" with scenarios {
  with_tool(() => {
    outcome = reflow("good --try oven --suggest")
    expect outcome.exit_code == 2 and outcome.stdout.is_empty()
    expect outcome.stderr.contains("--try and --suggest can't be used together")
  })
}

test "the chart has the prediction that's printed" with scenarios {
  with_tool(() => {
    write_run(cold_log(), four_zones(66, 240))
    expect reflow("log --suggest --out chart.svg").exit_code == 1
    chart = read_file("chart.svg") else ""
    expect chart.contains(">FAIL</text>")
    expect chart.contains(">Predicted for 52.8 cm/min, with the zones at 125, 180, 250, 70 °C:<")
    expect chart.contains(
      ">WOULD PASS: All 2 usable probes meet every limit. Tightest: U1, time molten 56.6 s, 11.6 s over the minimum of 45 s.<"
    )
  })
}

// Its probe stops at 95 s.
fn silenced_run() -> List<Reading> { copy passing_run(lag: 27)[..=95] }

test "--brief prints the verdict and the tightest on one line" with scenarios {
  with_tool(() => {
    columns = [column("U1", passing_run(lag: 31)), column("C14", passing_run(lag: 24))]
    write_run(log_of(columns), four_zones(60, 252))
    expect_output(
      "log --brief",
      0,
      "PASS: All 2 usable probes meet every limit. Tightest: C14, warming rate 2.61 °C/s, 0.39 °C/s under the maximum of 3 °C/s.",
    )
  })
}

test "--brief leaves out the notes on a spike and a gap" with scenarios {
  with_tool(() => {
    oven = four_zones(60, 242)
    columns = [
      column("U1", simulated_run(oven, lag: 31), from: 90, odd: "222.3"),
      column("C14", simulated_run(oven, lag: 22), from: 120, odd: "_ _"),
    ]
    write_run(log_of(columns), oven)
    expect_output(
      "log --brief",
      1,
      "FAIL: 2 of 8 measurements miss their limits. Tightest: U1, peak 234.3 °C, 0.7 °C under the minimum of 235 °C.",
    )
  })
}

test "--brief names a loose probe that isn't judged" with scenarios {
  with_tool(() => {
    columns = [column("U1", passing_run(lag: 30)), column("Q5", silenced_run())]
    write_run(log_of(columns), four_zones(60, 252))
    expect_output(
      "log --brief",
      0,
      "PASS: The one usable probe meets every limit. Loose, and not judged: Q5. Tightest: U1, time molten 53.2 s, 8.2 s over the minimum of 45 s.",
    )
  })
}

test "--brief has no tightest if nothing was measured" with scenarios {
  with_tool(() => {
    columns = [column("U1", logged([(0, 25), (330, 25)])), column("Q5", silenced_run())]
    write_run(log_of(columns), four_zones(60, 252))
    expect_output("log --brief", 1, "FAIL: No probe is usable. Loose, and not judged: U1, Q5.")
  })
}

test "--brief says what the log doesn't cover, and then why there's no prediction" with scenarios {
  with_tool(() => {
    columns = [column("U1", passing_run(lag: 30)), column("C14", passing_run(lag: 24))]
    write_run(log_of(columns, end: 230), four_zones(60, 252))
    expect_output("log --brief --suggest", 1, """
      FAIL: 2 of 8 measurements miss their limits. Tightest: U1, time molten ≥ 42.9 s, 2.1 s under the minimum of 45 s. The log doesn't cover all of the time molten of U1, so that can't pass. The log doesn't cover all of the time molten of C14, so that can't pass.
      No prediction: U1 was only partly measured.
      """)
  })
}

test "--brief gives a suggestion the second line" with scenarios {
  with_tool(() => {
    oven = four_zones(60, 242)
    columns = [
      column("U1", simulated_run(oven, lag: 31)),
      column("C14", simulated_run(oven, lag: 23)),
    ]
    write_run(log_of(columns), oven)
    expect_output("log --brief --suggest", 1, """
      FAIL: 2 of 8 measurements miss their limits. Tightest: U1, peak 234.3 °C, 0.7 °C under the minimum of 235 °C.
      Predicted for 48 cm/min, with the zones at 110, 165, 247, 70 °C: WOULD PASS: All 2 usable probes meet every limit. Tightest: C14, soak time 105.1 s, 14.9 s under the maximum of 120 s.
      """)
  })
}

test "--brief names a loose probe on both lines, and exits with the measured verdict"
    with scenarios {
  with_tool(() => {
    columns = [column("U1", passing_run(lag: 31)), column("Q5", silenced_run())]
    write_run(log_of(columns), four_zones(60, 252))
    write_file("new", json_of(four_zones(72, 252)))
    expect_output("log --brief --try new", 0, """
      PASS: The one usable probe meets every limit. Loose, and not judged: Q5. Tightest: U1, time molten 52.5 s, 7.5 s over the minimum of 45 s.
      Predicted for 72 cm/min, with the zones at 130, 185, 252, 70 °C: WOULD FAIL: 1 of 4 measurements misses its limit. Loose, and not judged: Q5. Tightest: U1, time molten 39.5 s, 5.5 s under the minimum of 45 s.
      """)
  })
}

test "--brief says that a predicted run can't be measured" with scenarios {
  with_tool(() => {
    run = logged([(0, 25), (5, 38.6), (10, 50.2), (15, 60.2), (20, 68.7), (25, 76)])
    write_run(log_of([column("U1", run)]), oven_of(60, [(30, 120)]))
    write_file("new", json_of(oven_of(120, [(30, 120)])))
    expect_output("log --brief --try new", 1, """
      FAIL: 3 of 4 measurements miss their limits. Tightest: U1, peak 76.0 °C, 159.0 °C under the minimum of 235 °C.
      No prediction: the run would be too short or too extreme to measure.
      """)
  })
}

test "--brief only cuts the output, and leaves the exit code and the chart alone" with scenarios {
  with_tool(() => {
    // This log passes, fails, ends too early, has a loose probe that counts or that came loose
    // after the oven, or has odd names.
    (run, silenced) = (passing_run(lag: 31), silenced_run())
    log = each(
      passing_log(),
      cold_log(),
      log_of([column("U1", run), column("Q5", silenced)], end: 230),
      log_of([column("U1", run), column("Q5", run, from: 225, odd: "246 253 _ _ _ _")]),
      log_of([column("U1", run), column("Q5", silenced)], end: 360),
      log_of([column("\"U1\nBGA\"", run), column("\"Q5.  top\r\nside\"", silenced)]),
    )
    write_run(log, four_zones(60, 252))
    write_file("new", json_of(four_zones(72, 240)))
    prediction = each("", " --try new", " --suggest")

    full = reflow("log --out full.svg{prediction}")
    brief = reflow("log --out brief.svg --brief{prediction}")
    expect brief == CommandResult { exit_code: full.exit_code, stdout: cut_by_hand(full.stdout) }
    expect brief.stdout.count("\n") == if prediction.is_empty() { 1 } else { 2 }
    expect read_file("brief.svg") is some(chart) and read_file("full.svg") == chart
  })
}

test "--brief leaves refusals as they are" with scenarios {
  with_tool(() => {
    write_file("new", json_of(four_zones(60, 252)))
    arguments = each(
      "missing",
      "oven",
      "good --leap-rate 3",
      "good --out good",
      "good --try new",
      "good --try oven --suggest",
    )
    outcome = reflow("{arguments} --brief")
    expect outcome.exit_code == 2 and outcome == reflow(arguments)
  })
}

test "the help gives --brief" with scenarios {
  with_tool(() => {
    expect run_command("--help").stdout.lines().any(line => line.trim().starts_with("--brief "))
  })
}

// Warms at 4.6 °C/s for 5 s, and at 3.4 for the next 5.
fn fast_start() -> List<Reading> {
  logged([(0, 24), (5, 47.1), (10, 64), (15, 76.3), (60, 150), (160, 200), (190, 242)])
    + long_run()[191..]
}

test "fast warming from the first reading fails, but a noisy first or second reading doesn't"
    with scenarios {
  with_tool(() => {
    columns = [
      column("U1", fast_start()),
      column("U2", long_run(), odd: "10"),
      column("U3", long_run(), odd: "25 47"),
    ]
    write_run(log_of(columns), long_oven(), span: 5)
    expect_output("log", 1, """
      FAIL: 1 of 12 measurements misses its limit.

      probe    warming rate    soak time           peak  time molten
      allowed  up to 3 °C/s  60 to 120 s  235 to 250 °C   45 to 90 s
      U1        ! 3.38 °C/s      100.0 s       242.0 °C       64.5 s
      U2          2.50 °C/s      100.0 s       242.0 °C       74.5 s
      U3          2.50 °C/s      100.0 s       242.0 °C       74.5 s

      Tightest: U1, warming rate 3.38 °C/s, 0.38 °C/s over the maximum of 3 °C/s.
      """)
  })
}

test "fast warming from the entry fails, though the probe had trouble before it" with scenarios {
  with_tool(() => {
    plugged_in_late = column("U1", after_wait(30, fast_start()), odd: "_ _ _")
    write_run(log_of([plugged_in_late]), long_oven(), span: 5)
    expect_output("log --entry 30", 1, """
      FAIL: 1 of 4 measurements misses its limit.

      probe    warming rate    soak time           peak  time molten
      allowed  up to 3 °C/s  60 to 120 s  235 to 250 °C   45 to 90 s
      U1        ! 3.38 °C/s      100.0 s       242.0 °C       64.5 s

      Tightest: U1, warming rate 3.38 °C/s, 0.38 °C/s over the maximum of 3 °C/s.
      U1 had trouble: it stopped giving readings. That was before the oven, so its readings count from when the board went in.
      """)
  })
}

test "a spike next to blank cells doesn't cut a long soak short" with scenarios {
  with_tool(() => {
    columns = [column("U1", oversoaked_run(), from: 160, odd: "220 _ _")]
    write_run(log_of(columns, pause: 1), long_oven(), span: 2)
    expect_output("log", 1, """
      FAIL: 1 of 4 measurements misses its limit.

      probe    warming rate    soak time           peak  time molten
      allowed  up to 3 °C/s  60 to 120 s  235 to 250 °C   45 to 90 s
      U1          2.50 °C/s    ! 130.0 s       242.0 °C       60.4 s

      Tightest: U1, soak time 130.0 s, 10.0 s over the maximum of 120 s.
      U1 had a spike of 220 °C at 160 s, left out as noise.
      U1 had a gap in its readings from 159 to 163 s. That's longer than the span, so it could hide a faster rise.
      """)
  })
}

test "a spike next to blank cells doesn't fail a good board, even on a loose probe" with scenarios {
  with_tool(() => {
    columns = [
      column("U1", long_run(), from: 200, odd: "266.8 _ _ _ _"),
      column("U2", long_run(), from: 197, odd: "_ _ _ 266.8"),
      column("U3", long_run(), from: 290, odd: "400" + " _".repeat(44)),
    ]
    write_run(log_of(columns, pause: 1), long_oven(), span: 2)
    expect_output("log", 0, """
      PASS: All 2 usable probes meet every limit. Loose, and not judged: U3.

      probe    warming rate    soak time           peak  time molten
      allowed  up to 3 °C/s  60 to 120 s  235 to 250 °C   45 to 90 s
      U1          2.50 °C/s      100.0 s       242.0 °C       74.5 s
      U2          2.50 °C/s      100.0 s       242.0 °C       74.5 s
      U3              loose        loose          loose        loose

      Tightest: U1, warming rate 2.50 °C/s, 0.50 °C/s under the maximum of 3 °C/s.
      U1 had a spike of 266.8 °C at 200 s, left out as noise.
      U1 had a gap in its readings from 199 to 205 s. That's longer than the span, so it could hide a faster rise.
      U2 had a spike of 266.8 °C at 200 s, left out as noise.
      U2 had a gap in its readings from 196 to 201 s. That's longer than the span, so it could hide a faster rise.
      U3 came loose at 290 s: it stopped giving readings. It isn't judged.
      """)
  })
}

test "wild readings in a row are all spikes, and three make a probe loose" with scenarios {
  with_tool(() => {
    columns = [
      column("U1", oversoaked_run(), from: 160, odd: "300 220"),
      column("U2", long_run(), from: 100, odd: "300 260 220"),
    ]
    write_run(log_of(columns, pause: 1), long_oven(), span: 2)
    expect_output("log", 1, """
      FAIL: 1 of 4 measurements misses its limit. Loose, and not judged: U2.

      probe    warming rate    soak time           peak  time molten
      allowed  up to 3 °C/s  60 to 120 s  235 to 250 °C   45 to 90 s
      U1          2.50 °C/s    ! 130.0 s       242.0 °C       60.4 s
      U2              loose        loose          loose        loose

      Tightest: U1, soak time 130.0 s, 10.0 s over the maximum of 120 s.
      U1 had 2 spikes, starting with one of 300 °C at 160 s, left out as noise.
      U1 had a gap in its readings from 159 to 162 s. That's longer than the span, so it could hide a faster rise.
      U2 came loose at 100 s: its readings jumped back and forth. It isn't judged.
      """)
  })
}

test "two wild readings don't fail a good board, and two that agree are kept" with scenarios {
  with_tool(() => {
    columns = [
      column("U1", long_run(), from: 200, odd: "260 320"),
      column("U2", long_run(), from: 325, odd: "400 1372" + " OPEN".repeat(14)),
      column("U3", long_run(), from: 200, odd: "275 275"),
    ]
    write_run(log_of(columns, pause: 1), long_oven(), span: 2)
    expect_output("log", 0, """
      PASS: All 2 usable probes meet every limit. Loose, and not judged: U3.

      probe    warming rate    soak time           peak  time molten
      allowed  up to 3 °C/s  60 to 120 s  235 to 250 °C   45 to 90 s
      U1          2.50 °C/s      100.0 s       242.0 °C       74.5 s
      U2          2.50 °C/s      100.0 s       242.0 °C       74.5 s
      U3              loose        loose          loose        loose

      Tightest: U1, warming rate 2.50 °C/s, 0.50 °C/s under the maximum of 3 °C/s.
      U1 had 2 spikes, starting with one of 260 °C at 200 s, left out as noise.
      U1 had a gap in its readings from 199 to 202 s. That's longer than the span, so it could hide a faster rise.
      U2 came loose at 326 s: it stopped giving readings. That was after the oven, so it's still judged.
      U2 had 2 spikes, starting with one of 400 °C at 325 s, left out as noise.
      U3 came loose at 199 s: its temperature leapt faster than a part's can. It isn't judged.
      """)
  })
}

test "one noisy sample doesn't end the soak, but two molten readings in a row do" with scenarios {
  with_tool(() => {
    melts_twice = logged([
      (0, 25),
      (50, 150),
      (140, 200),
      (150, 220),
      (155, 220),
      (165, 195),
      (185, 195),
      (210, 242),
      (240, 242),
      (340, 42),
    ])
    columns = [column("U1", oversoaked_run(), from: 160, odd: "220"), column("U2", melts_twice)]
    write_run(log_of(columns), long_oven(), span: 5)
    expect_output("log", 1, """
      FAIL: 1 of 8 measurements misses its limit.

      probe    warming rate    soak time           peak  time molten
      allowed  up to 3 °C/s  60 to 120 s  235 to 250 °C   45 to 90 s
      U1          2.50 °C/s    ! 122.7 s       242.0 °C       61.4 s
      U2          2.50 °C/s       90.0 s       242.0 °C       63.5 s

      Tightest: U1, soak time 122.7 s, 2.7 s over the maximum of 120 s.
      """)
  })
}

test "--brief names a probe that came loose after the oven" with scenarios {
  with_tool(() => {
    columns = [
      column("U1", long_run()[..=320]),
      column("U2", long_run()[..=95]),
      column("U3", long_run()),
    ]
    write_run(log_of(columns), long_oven(), span: 5)
    expect_output(
      "log --brief",
      0,
      "PASS: All 2 usable probes meet every limit. Loose, and not judged: U2. Tightest: U1, warming rate 2.50 °C/s, 0.50 °C/s under the maximum of 3 °C/s. U1 came loose at 320 s: it stopped giving readings. That was after the oven, so it's still judged.",
    )
  })
}
