// These tests run the real main on a simulated machine.
import server/scenarios { CommandResult, read_file, run_command, write_file }
import ./samples { logged, oven_json, solder_json }
import ./traces { Reading }
import ./scenes/inputs {
  after_soak, after_wait, column, json_of, log_of, long_oven, long_run, oversoaked_run, short_oven,
  short_run,
}

const good_csv: Str = embed "../examples/good.csv"
const bad_csv: Str = embed "../examples/bad.csv"

pub fn with_tool(scene: fn()) {
  files = [("good", good_csv), ("bad", bad_csv), ("oven", oven_json), ("solder", solder_json)]
  scenarios.run(main, autostart: false, files: files.map(x => (x.0, x.1.bytes)), scene)
}

pub fn reflow(arguments: Str) -> CommandResult {
  run_command("--oven oven --solder solder {arguments}")
}

// Writes the files "log", "oven" and "solder". Rates are measured over `span` seconds.
pub fn write_run(log: Str, oven: Oven, span: Int = 10) {
  write_file("log", log)
  write_file("oven", json_of(oven))
  write_file("solder", solder_json.replace(`"span_s": 2`, `"span_s": ` + "{span}"))
}

pub fn expect_output(arguments: Str, exit_code: u8, stdout: Str) {
  expect reflow(arguments) == CommandResult { exit_code, stdout: "{stdout}\n" }
}

pub fn refusal(message: Str) -> CommandResult {
  CommandResult { exit_code: 2, stderr: "reflow: {message}\n" }
}

test "a good board passes with 0, and its loose probe is named" with scenarios {
  with_tool(() => {
    outcome = reflow("good")
    expect outcome.exit_code == 0
    expect outcome.stdout.lines()[0]
      == "PASS: All 4 usable probes meet every limit. Loose, and not judged: Q5 DPAK."
  })
}

test "a board that melts twice in a faulty oven fails with 1" with scenarios {
  with_tool(() => {
    expect reflow("bad") == CommandResult {
      exit_code: 1,
      stdout: """
        FAIL: 3 of 12 measurements miss their limits.

        probe        warming rate    soak time           peak  time molten
        allowed      up to 3 °C/s  60 to 120 s  235 to 250 °C   45 to 90 s
        U1 BGA          1.93 °C/s       64.4 s     ! 230.2 °C     ! 39.2 s
        L2 inductor     2.45 °C/s       72.3 s       237.1 °C       55.1 s
        C14 0402      ! 3.43 °C/s       81.9 s       246.1 °C       62.1 s

        Tightest: U1 BGA, peak 230.2 °C, 4.8 °C under the minimum of 235 °C.
        U1 BGA had a spike of 180.7 °C at 95 s, left out as noise.

        """,
    }
  })
}

test "the options reach the verdict" with scenarios {
  with_tool(() => {
    // The log then ends before the last hot zone does.
    expect reflow("good --entry 120").stdout.starts_with("FAIL: 4 of 16")

    // Q5 DPAK is then judged, and fails on its leap and on the air's peak of 250.1 °C.
    expect reflow("good --leap-rate 50").stdout.starts_with("FAIL: 2 of 20")
    expect reflow("good --leap-rate 3")
      == refusal("--leap-rate has to be above the solder's max_c_per_s")
  })
}

test "input that can't be used gets no verdict" with scenarios {
  with_tool(() => {
    expect reflow("missing") == refusal(`"missing": no such file or folder`)
    write_file("log", "t,U1\n0,25\n1,hot\n")
    expect reflow("log") == refusal(`log: line 3: "hot" isn't a temperature`)
    write_file("solder", solder_json.replace(`"span_s": 2`, `"span_s": 0`))
    expect reflow("good") == refusal("solder: warming.span_s: must be more than 0")
  })
}

test "the chart is saved whether the board passes or fails" with scenarios {
  with_tool(() => {
    expect reflow("good --out chart.svg").exit_code == 0
    expect (read_file("chart.svg") else "").contains(">PASS</text>")
    expect reflow("bad --out chart.svg").exit_code == 1
    expect (read_file("chart.svg") else "").contains(">FAIL</text>")
  })
}

test "the chart never replaces an input" with scenarios {
  with_tool(() => {
    expect reflow("good --out ./good") == refusal("--out would overwrite good")
    expect read_file("good") == good_csv
  })
}

test "a probe that's plugged in late, but before the oven, still fails an overheated board"
    with scenarios {
  with_tool(() => {
    // Loggers show a probe that isn't plugged in as an open circuit, or as a number.
    unplugged = each("OPEN ", "0 ").repeat(8)
    columns = [
      column("U1", after_wait(30, samples.good_run())),
      column("C4", after_wait(30, samples.run_with_peak(262)), odd: unplugged),
    ]
    write_file("log", log_of(columns, pause: 1))
    outcome = reflow("log --entry 30")
    expect outcome.exit_code == 1
    expect outcome.stdout.contains("Tightest: C4, peak 262.0 °C")
    expect outcome.stdout.contains("C4 had trouble") and not outcome.stdout.contains("loose")
  })
}

test "a gap in a probe's readings that could hide a fast rise is pointed out" with scenarios {
  with_tool(() => {
    // It warms at 3.5 °C/s from 30 s to 34 s, just when it gives no readings.
    burst = logged([(0, 30), (30, 60), (34, 74), (75, 156), (76, 158)]) + samples.good_run()[77..]
    write_file("log", log_of([column("U1", burst, from: 30, odd: "_ _ _ _")], pause: 1))
    warning = "U1 had a gap in its readings from 29 to 34 s"
    expect reflow("log --out chart.svg").stdout.contains(warning)
    expect (read_file("chart.svg") else "").contains(warning)
  })
}

test "a part that overheated fails the board, though its probe then drops out" with scenarios {
  with_tool(() => {
    hot = after_soak([(200, 262), (240, 217), (275, 147)])
    write_run(log_of([column("U1", short_run()), column("Q5", hot)]), short_oven())
    expect_output("log", 1, """
      FAIL: 1 of 5 measurements misses its limit.

      probe    warming rate    soak time           peak  time molten
      allowed  up to 3 °C/s  60 to 120 s  235 to 250 °C   45 to 90 s
      U1          2.00 °C/s      100.0 s       240.0 °C       63.0 s
      Q5              loose        loose   ! ≥ 262.0 °C        loose

      Tightest: Q5, peak ≥ 262.0 °C, 12.0 °C over the maximum of 250 °C.
      Q5 came loose at 275 s: it stopped giving readings. It had already read over a maximum, so that counts.
      """)
  })
}

test "a loose probe's time molten counts, but not a peak on the maximum or a molten start"
    with scenarios {
  with_tool(() => {
    columns = [
      column("U1", short_run()),
      column("Q5", after_soak([(200, 240), (270, 226)])),
      column("J3", after_soak([(200, 250), (240, 217)])[..=215]),
      column("C14", logged([(0, 1372), (300, 1372)])),
    ]
    write_run(log_of(columns), short_oven())
    expect_output("log", 1, """
      FAIL: 1 of 5 measurements misses its limit. Loose, and not judged: J3, C14.

      probe    warming rate    soak time           peak  time molten
      allowed  up to 3 °C/s  60 to 120 s  235 to 250 °C   45 to 90 s
      U1          2.00 °C/s      100.0 s       240.0 °C       63.0 s
      Q5              loose        loose          loose   ! ≥ 93.0 s
      J3              loose        loose          loose        loose
      C14             loose        loose          loose        loose

      Tightest: Q5, time molten ≥ 93.0 s, 3.0 s over the maximum of 90 s.
      Q5 came loose at 270 s: it stopped giving readings. It had already read over a maximum, so that counts.
      J3 came loose at 215 s: it stopped giving readings. It isn't judged.
      C14 came loose: it never warmed up. It isn't judged.
      """)
  })
}

test "a loose probe that counts against the board still isn't usable" with scenarios {
  with_tool(() => {
    hot = after_soak([(200, 268), (270, 233)])
    write_run(log_of([column("Q5", hot)], end: 300), short_oven())
    expect_output("log", 1, """
      FAIL: No probe is usable.

      probe    warming rate    soak time           peak  time molten
      allowed  up to 3 °C/s  60 to 120 s  235 to 250 °C   45 to 90 s
      Q5              loose        loose   ! ≥ 268.0 °C  ! ≥ 100.0 s

      Tightest: Q5, peak ≥ 268.0 °C, 18.0 °C over the maximum of 250 °C.
      Q5 came loose at 270 s: it stopped giving readings. It had already read over a maximum, so that counts.
      """)
  })
}

// A joint that levels off at 229 °C.
fn cold_joint() -> List<Reading> { after_soak([(185, 229), (225, 229), (240, 217), (300, 97)]) }

test "one noisy sample doesn't pass a cold joint" with scenarios {
  with_tool(() => {
    write_run(log_of([column("U1", cold_joint(), from: 205, odd: "237")]), short_oven())
    expect_output("log", 1, """
      FAIL: 1 of 4 measurements misses its limit.

      probe    warming rate    soak time           peak  time molten
      allowed  up to 3 °C/s  60 to 120 s  235 to 250 °C   45 to 90 s
      U1          2.00 °C/s      100.0 s     ! 229.0 °C       65.3 s

      Tightest: U1, peak 229.0 °C, 6.0 °C under the minimum of 235 °C.
      U1 read 237 °C at 205 s, but one reading alone can't meet the peak's minimum.
      """)
  })
}

test "two readings can meet the peak's minimum, and one can break its maximum" with scenarios {
  with_tool(() => {
    columns = [
      column("U1", cold_joint(), from: 205, odd: "237 235"),
      column("Q5", cold_joint(), from: 205, odd: "251"),
    ]
    write_run(log_of(columns), short_oven())
    expect_output("log", 1, """
      FAIL: 1 of 8 measurements misses its limit.

      probe    warming rate    soak time           peak  time molten
      allowed  up to 3 °C/s  60 to 120 s  235 to 250 °C   45 to 90 s
      U1          2.00 °C/s      100.0 s       237.0 °C       65.3 s
      Q5          2.00 °C/s      100.0 s     ! 251.0 °C       65.3 s

      Tightest: Q5, peak 251.0 °C, 1.0 °C over the maximum of 250 °C.
      """)
  })
}

test "blank cells can't hide a fast rise from the verdict" with scenarios {
  with_tool(() => {
    burst =
      logged([(0, 30), (20, 50), (35, 90), (95, 150), (165, 200), (200, 240)]) + short_run()[201..]
    write_run(log_of([column("U1", burst, from: 25, odd: "_ _")]), short_oven())
    expect_output("log", 1, """
      FAIL: 1 of 4 measurements misses its limit.

      probe     warming rate    soak time           peak  time molten
      allowed   up to 3 °C/s  60 to 120 s  235 to 250 °C   45 to 90 s
      U1       ! ≥ 2.25 °C/s       70.0 s       240.0 °C       60.1 s

      Tightest: U1, soak time 70.0 s, 10.0 s over the minimum of 60 s.
      U1 had a gap in its readings from 20 to 35 s. That's longer than the span, so it could hide a faster rise.
      The log doesn't cover all of the warming rate of U1, so that can't pass.
      """)
  })
}

test "a gap with a rise on the limit, a gap of one row and a start at 50 °C all pass"
    with scenarios {
  with_tool(() => {
    warm_start = logged([(0, 50), (50, 150), (160, 200)]) + short_run()[161..]
    log = log_of([
      column("U1", short_run(), from: 15, odd: "_ _"),
      column("Q5", short_run(), from: 40, odd: "_"),
      column("J3", warm_start),
    ])
    rows = log.lines().filter(row => not row.starts_with("35,") and not row.starts_with("45,"))
    write_run(rows.join("\n"), short_oven())
    expect_output("log", 0, """
      PASS: All 3 usable probes meet every limit.

      probe    warming rate    soak time           peak  time molten
      allowed  up to 3 °C/s  60 to 120 s  235 to 250 °C   45 to 90 s
      U1          2.00 °C/s      100.0 s       240.0 °C       63.0 s
      Q5          2.00 °C/s      100.0 s       240.0 °C       63.0 s
      J3          2.00 °C/s      110.0 s       240.0 °C       63.0 s

      Tightest: J3, soak time 110.0 s, 10.0 s under the maximum of 120 s.
      U1 had a gap in its readings from 10 to 25 s. That's longer than the span, so it could hide a faster rise.
      Q5 had a gap in its readings from 30 to 50 s. That's longer than the span, so it could hide a faster rise.
      """)
  })
}

test "a log that starts partway up the ramp can't pass" with scenarios {
  with_tool(() => {
    late = logged([(0, 131), (20, 150), (125, 200), (160, 205), (200, 240)]) + short_run()[201..]
    write_run(log_of([column("U1", late)]), short_oven())
    expect_output("log", 1, """
      FAIL: 1 of 4 measurements misses its limit.

      probe     warming rate    soak time           peak  time molten
      allowed   up to 3 °C/s  60 to 120 s  235 to 250 °C   45 to 90 s
      U1       ! ≥ 0.95 °C/s      105.0 s       240.0 °C       66.3 s

      Tightest: U1, soak time 105.0 s, 15.0 s under the maximum of 120 s.
      The log doesn't cover all of the warming rate of U1, so that can't pass.
      """)
  })
}

// Warms at 4.6 °C/s for 5 s, and at 3.4 for the next 5.
fn fast_start() -> List<Reading> {
  logged([(0, 24), (5, 47.1), (10, 64), (15, 76.3), (60, 150), (160, 200), (190, 242)])
    + long_run()[191..]
}

test "fast warming from the first reading fails, but a noisy first or second reading doesn't"
    with scenarios {
  with_tool(() => {
    columns = [
      column("U1", fast_start()),
      column("U2", long_run(), odd: "10"),
      column("U3", long_run(), odd: "25 47"),
    ]
    write_run(log_of(columns), long_oven(), span: 5)
    expect_output("log", 1, """
      FAIL: 1 of 12 measurements misses its limit.

      probe    warming rate    soak time           peak  time molten
      allowed  up to 3 °C/s  60 to 120 s  235 to 250 °C   45 to 90 s
      U1        ! 3.38 °C/s      100.0 s       242.0 °C       64.5 s
      U2          2.50 °C/s      100.0 s       242.0 °C       74.5 s
      U3          2.50 °C/s      100.0 s       242.0 °C       74.5 s

      Tightest: U1, warming rate 3.38 °C/s, 0.38 °C/s over the maximum of 3 °C/s.
      """)
  })
}

test "fast warming from the entry fails, though the probe had trouble before it" with scenarios {
  with_tool(() => {
    plugged_in_late = column("U1", after_wait(30, fast_start()), odd: "_ _ _")
    write_run(log_of([plugged_in_late]), long_oven(), span: 5)
    expect_output("log --entry 30", 1, """
      FAIL: 1 of 4 measurements misses its limit.

      probe    warming rate    soak time           peak  time molten
      allowed  up to 3 °C/s  60 to 120 s  235 to 250 °C   45 to 90 s
      U1        ! 3.38 °C/s      100.0 s       242.0 °C       64.5 s

      Tightest: U1, warming rate 3.38 °C/s, 0.38 °C/s over the maximum of 3 °C/s.
      U1 had trouble: it stopped giving readings. That was before the oven, so its readings count from when the board went in.
      """)
  })
}

test "a spike next to blank cells doesn't cut a long soak short" with scenarios {
  with_tool(() => {
    columns = [column("U1", oversoaked_run(), from: 160, odd: "220 _ _")]
    write_run(log_of(columns, pause: 1), long_oven(), span: 2)
    expect_output("log", 1, """
      FAIL: 1 of 4 measurements misses its limit.

      probe    warming rate    soak time           peak  time molten
      allowed  up to 3 °C/s  60 to 120 s  235 to 250 °C   45 to 90 s
      U1          2.50 °C/s    ! 130.0 s       242.0 °C       60.4 s

      Tightest: U1, soak time 130.0 s, 10.0 s over the maximum of 120 s.
      U1 had a spike of 220 °C at 160 s, left out as noise.
      U1 had a gap in its readings from 159 to 163 s. That's longer than the span, so it could hide a faster rise.
      """)
  })
}

test "a spike next to blank cells doesn't fail a good board, even on a loose probe" with scenarios {
  with_tool(() => {
    columns = [
      column("U1", long_run(), from: 200, odd: "266.8 _ _ _ _"),
      column("U2", long_run(), from: 197, odd: "_ _ _ 266.8"),
      column("U3", long_run(), from: 290, odd: "400" + " _".repeat(44)),
    ]
    write_run(log_of(columns, pause: 1), long_oven(), span: 2)
    expect_output("log", 0, """
      PASS: All 2 usable probes meet every limit. Loose, and not judged: U3.

      probe    warming rate    soak time           peak  time molten
      allowed  up to 3 °C/s  60 to 120 s  235 to 250 °C   45 to 90 s
      U1          2.50 °C/s      100.0 s       242.0 °C       74.5 s
      U2          2.50 °C/s      100.0 s       242.0 °C       74.5 s
      U3              loose        loose          loose        loose

      Tightest: U1, warming rate 2.50 °C/s, 0.50 °C/s under the maximum of 3 °C/s.
      U1 had a spike of 266.8 °C at 200 s, left out as noise.
      U1 had a gap in its readings from 199 to 205 s. That's longer than the span, so it could hide a faster rise.
      U2 had a spike of 266.8 °C at 200 s, left out as noise.
      U2 had a gap in its readings from 196 to 201 s. That's longer than the span, so it could hide a faster rise.
      U3 came loose at 290 s: it stopped giving readings. It isn't judged.
      """)
  })
}

test "wild readings in a row are all spikes, and three make a probe loose" with scenarios {
  with_tool(() => {
    columns = [
      column("U1", oversoaked_run(), from: 160, odd: "300 220"),
      column("U2", long_run(), from: 100, odd: "300 260 220"),
    ]
    write_run(log_of(columns, pause: 1), long_oven(), span: 2)
    expect_output("log", 1, """
      FAIL: 1 of 4 measurements misses its limit. Loose, and not judged: U2.

      probe    warming rate    soak time           peak  time molten
      allowed  up to 3 °C/s  60 to 120 s  235 to 250 °C   45 to 90 s
      U1          2.50 °C/s    ! 130.0 s       242.0 °C       60.4 s
      U2              loose        loose          loose        loose

      Tightest: U1, soak time 130.0 s, 10.0 s over the maximum of 120 s.
      U1 had 2 spikes, starting with one of 300 °C at 160 s, left out as noise.
      U1 had a gap in its readings from 159 to 162 s. That's longer than the span, so it could hide a faster rise.
      U2 came loose at 100 s: its readings jumped back and forth. It isn't judged.
      """)
  })
}

test "two wild readings don't fail a good board, and two that agree are kept" with scenarios {
  with_tool(() => {
    columns = [
      column("U1", long_run(), from: 200, odd: "260 320"),
      column("U2", long_run(), from: 325, odd: "400 1372" + " OPEN".repeat(14)),
      column("U3", long_run(), from: 200, odd: "275 275"),
    ]
    write_run(log_of(columns, pause: 1), long_oven(), span: 2)
    expect_output("log", 0, """
      PASS: All 2 usable probes meet every limit. Loose, and not judged: U3.

      probe    warming rate    soak time           peak  time molten
      allowed  up to 3 °C/s  60 to 120 s  235 to 250 °C   45 to 90 s
      U1          2.50 °C/s      100.0 s       242.0 °C       74.5 s
      U2          2.50 °C/s      100.0 s       242.0 °C       74.5 s
      U3              loose        loose          loose        loose

      Tightest: U1, warming rate 2.50 °C/s, 0.50 °C/s under the maximum of 3 °C/s.
      U1 had 2 spikes, starting with one of 260 °C at 200 s, left out as noise.
      U1 had a gap in its readings from 199 to 202 s. That's longer than the span, so it could hide a faster rise.
      U2 came loose at 326 s: it stopped giving readings. That was after the oven, so it's still judged.
      U2 had 2 spikes, starting with one of 400 °C at 325 s, left out as noise.
      U3 came loose at 199 s: its temperature leapt faster than a part's can. It isn't judged.
      """)
  })
}

test "one noisy sample doesn't end the soak, but two molten readings in a row do" with scenarios {
  with_tool(() => {
    melts_twice = logged([
      (0, 25),
      (50, 150),
      (140, 200),
      (150, 220),
      (155, 220),
      (165, 195),
      (185, 195),
      (210, 242),
      (240, 242),
      (340, 42),
    ])
    columns = [column("U1", oversoaked_run(), from: 160, odd: "220"), column("U2", melts_twice)]
    write_run(log_of(columns), long_oven(), span: 5)
    expect_output("log", 1, """
      FAIL: 1 of 8 measurements misses its limit.

      probe    warming rate    soak time           peak  time molten
      allowed  up to 3 °C/s  60 to 120 s  235 to 250 °C   45 to 90 s
      U1          2.50 °C/s    ! 122.7 s       242.0 °C       61.4 s
      U2          2.50 °C/s       90.0 s       242.0 °C       63.5 s

      Tightest: U1, soak time 122.7 s, 2.7 s over the maximum of 120 s.
      """)
  })
}
