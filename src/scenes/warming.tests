// The warming rate, and the starts and gaps that could hide a faster one.
import server/scenarios { read_file, write_file }
import /src/main { expect_output, reflow, with_tool, write_run }
import /src/samples { logged, solder_json }
import /src/traces { Reading }
import ./inputs {
  after_soak, after_wait, column, log_of, long_oven, long_run, short_oven, short_run,
}

// Warms at 4.6 °C/s for 5 s, and at 3.4 for the next 5.
fn fast_start() -> List<Reading> {
  logged([(0, 24), (5, 47.1), (10, 64), (15, 76.3), (60, 150), (160, 200), (190, 242)])
    + long_run()[191..]
}

test "fast warming from the first reading fails, but a noisy first or second reading doesn't"
    with scenarios {
  with_tool(() => {
    columns = [
      column("U1", fast_start()),
      column("U2", long_run(), odd: "10"),
      column("U3", long_run(), odd: "25 47"),
    ]
    write_run(log_of(columns), long_oven(), span: 5)
    expect_output("log", 1, """
      FAIL: 1 of 12 measurements misses its limit.

      probe    warming rate    soak time           peak  time molten
      allowed  up to 3 °C/s  60 to 120 s  235 to 250 °C   45 to 90 s
      U1        ! 3.38 °C/s      100.0 s       242.0 °C       64.5 s
      U2          2.50 °C/s      100.0 s       242.0 °C       74.5 s
      U3          2.50 °C/s      100.0 s       242.0 °C       74.5 s

      Tightest: U1, warming rate 3.38 °C/s, 0.38 °C/s over the maximum of 3 °C/s.
      """)
  })
}

test "fast warming from the entry fails, though the probe had trouble before it" with scenarios {
  with_tool(() => {
    plugged_in_late = column("U1", after_wait(30, fast_start()), odd: "_ _ _")
    write_run(log_of([plugged_in_late]), long_oven(), span: 5)
    expect_output("log --entry 30", 1, """
      FAIL: 1 of 4 measurements misses its limit.

      probe    warming rate    soak time           peak  time molten
      allowed  up to 3 °C/s  60 to 120 s  235 to 250 °C   45 to 90 s
      U1        ! 3.38 °C/s      100.0 s       242.0 °C       64.5 s

      Tightest: U1, warming rate 3.38 °C/s, 0.38 °C/s over the maximum of 3 °C/s.
      U1 had trouble: it stopped giving readings. That was before the oven, so its readings count from when the board went in.
      """)
  })
}

test "a log that starts partway up the ramp can't pass" with scenarios {
  with_tool(() => {
    late = logged([(0, 131), (20, 150), (125, 200), (160, 205), (200, 240)]) + short_run()[201..]
    write_run(log_of([column("U1", late)]), short_oven())
    expect_output("log", 1, """
      FAIL: 1 of 4 measurements misses its limit.

      probe     warming rate    soak time           peak  time molten
      allowed   up to 3 °C/s  60 to 120 s  235 to 250 °C   45 to 90 s
      U1       ! ≥ 0.95 °C/s      105.0 s       240.0 °C       66.3 s

      Tightest: U1, soak time 105.0 s, 15.0 s under the maximum of 120 s.
      The log doesn't cover all of the warming rate of U1, so that can't pass.
      """)
  })
}

test "a gap in a probe's readings that could hide a fast rise is pointed out" with scenarios {
  with_tool(() => {
    // It warms at 3.5 °C/s from 30 s to 34 s, just when it gives no readings.
    burst = logged([(0, 30), (30, 60), (34, 74), (75, 156), (76, 158)]) + samples.good_run()[77..]
    write_file("log", log_of([column("U1", burst, from: 30, odd: "_ _ _ _")], pause: 1))
    warning = "U1 had a gap in its readings from 29 to 34 s"
    expect reflow("log --out chart.svg").stdout.contains(warning)
    expect (read_file("chart.svg") else "").contains(warning)
  })
}

test "blank cells can't hide a fast rise from the verdict" with scenarios {
  with_tool(() => {
    burst =
      logged([(0, 30), (20, 50), (35, 90), (95, 150), (165, 200), (200, 240)]) + short_run()[201..]
    write_run(log_of([column("U1", burst, from: 25, odd: "_ _")]), short_oven())
    expect_output("log", 1, """
      FAIL: 1 of 4 measurements misses its limit.

      probe     warming rate    soak time           peak  time molten
      allowed   up to 3 °C/s  60 to 120 s  235 to 250 °C   45 to 90 s
      U1       ! ≥ 2.25 °C/s       70.0 s       240.0 °C       60.1 s

      Tightest: U1, soak time 70.0 s, 10.0 s over the minimum of 60 s.
      U1 had a gap in its readings from 20 to 35 s. That's longer than the span, so it could hide a faster rise.
      The log doesn't cover all of the warming rate of U1, so that can't pass.
      """)
  })
}

test "a gap with a rise on the limit, a gap of one row and a start at 50 °C all pass"
    with scenarios {
  with_tool(() => {
    warm_start = logged([(0, 50), (50, 150), (160, 200)]) + short_run()[161..]
    log = log_of([
      column("U1", short_run(), from: 15, odd: "_ _"),
      column("Q5", short_run(), from: 40, odd: "_"),
      column("J3", warm_start),
    ])
    rows = log.lines().filter(row => not row.starts_with("35,") and not row.starts_with("45,"))
    write_run(rows.join("\n"), short_oven())
    expect_output("log", 0, """
      PASS: All 3 usable probes meet every limit.

      probe    warming rate    soak time           peak  time molten
      allowed  up to 3 °C/s  60 to 120 s  235 to 250 °C   45 to 90 s
      U1          2.00 °C/s      100.0 s       240.0 °C       63.0 s
      Q5          2.00 °C/s      100.0 s       240.0 °C       63.0 s
      J3          2.00 °C/s      110.0 s       240.0 °C       63.0 s

      Tightest: J3, soak time 110.0 s, 10.0 s under the maximum of 120 s.
      U1 had a gap in its readings from 10 to 25 s. That's longer than the span, so it could hide a faster rise.
      Q5 had a gap in its readings from 30 to 50 s. That's longer than the span, so it could hide a faster rise.
      """)
  })
}

test "a rate on its minimum and a peak on its maximum pass, and the rate wins the tie"
    with scenarios {
  with_tool(() => {
    hot = after_soak([(200, 250), (210, 250), (240, 217), (300, 97)])
    write_run(log_of([column("U1", hot), column("Q5", short_run())]), short_oven())
    write_file("solder", solder_json.replace(`"span_s": 2`, `"span_s": 10, "min_c_per_s": 2`))
    expect_output("log", 0, """
      PASS: All 2 usable probes meet every limit.

      probe    warming rate    soak time           peak  time molten
      allowed   2 to 3 °C/s  60 to 120 s  235 to 250 °C   45 to 90 s
      U1          2.00 °C/s      100.0 s       250.0 °C       66.4 s
      Q5          2.00 °C/s      100.0 s       240.0 °C       63.0 s

      Tightest: U1, warming rate 2.00 °C/s, right on the minimum of 2 °C/s.
      """)
  })
}
