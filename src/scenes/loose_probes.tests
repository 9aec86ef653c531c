// When a loose probe is excused, and when what it read counts against the board.
import server/scenarios { write_file }
import /src/main { expect_output, reflow, with_tool, write_run }
import /src/samples { logged }
import ./inputs { after_soak, after_wait, column, log_of, short_oven, short_run }

test "a part that overheated fails the board, though its probe then drops out" with scenarios {
  with_tool(() => {
    hot = after_soak([(200, 262), (240, 217), (275, 147)])
    write_run(log_of([column("U1", short_run()), column("Q5", hot)]), short_oven())
    expect_output("log", 1, """
      FAIL: 1 of 5 measurements misses its limit.

      probe    warming rate    soak time           peak  time molten
      allowed  up to 3 °C/s  60 to 120 s  235 to 250 °C   45 to 90 s
      U1          2.00 °C/s      100.0 s       240.0 °C       63.0 s
      Q5              loose        loose   ! ≥ 262.0 °C        loose

      Tightest: Q5, peak ≥ 262.0 °C, 12.0 °C over the maximum of 250 °C.
      Q5 came loose at 275 s: it stopped giving readings. It had already read over a maximum, so that counts.
      """)
  })
}

test "a loose probe's time molten counts, but not a peak on the maximum or a molten start"
    with scenarios {
  with_tool(() => {
    columns = [
      column("U1", short_run()),
      column("Q5", after_soak([(200, 240), (270, 226)])),
      column("J3", after_soak([(200, 250), (240, 217)])[..=215]),
      column("C14", logged([(0, 1372), (300, 1372)])),
    ]
    write_run(log_of(columns), short_oven())
    expect_output("log", 1, """
      FAIL: 1 of 5 measurements misses its limit. Loose, and not judged: J3, C14.

      probe    warming rate    soak time           peak  time molten
      allowed  up to 3 °C/s  60 to 120 s  235 to 250 °C   45 to 90 s
      U1          2.00 °C/s      100.0 s       240.0 °C       63.0 s
      Q5              loose        loose          loose   ! ≥ 93.0 s
      J3              loose        loose          loose        loose
      C14             loose        loose          loose        loose

      Tightest: Q5, time molten ≥ 93.0 s, 3.0 s over the maximum of 90 s.
      Q5 came loose at 270 s: it stopped giving readings. It had already read over a maximum, so that counts.
      J3 came loose at 215 s: it stopped giving readings. It isn't judged.
      C14 came loose: it never warmed up. It isn't judged.
      """)
  })
}

test "a loose probe that counts against the board still isn't usable" with scenarios {
  with_tool(() => {
    hot = after_soak([(200, 268), (270, 233)])
    write_run(log_of([column("Q5", hot)], end: 300), short_oven())
    expect_output("log", 1, """
      FAIL: No probe is usable.

      probe    warming rate    soak time           peak  time molten
      allowed  up to 3 °C/s  60 to 120 s  235 to 250 °C   45 to 90 s
      Q5              loose        loose   ! ≥ 268.0 °C  ! ≥ 100.0 s

      Tightest: Q5, peak ≥ 268.0 °C, 18.0 °C over the maximum of 250 °C.
      Q5 came loose at 270 s: it stopped giving readings. It had already read over a maximum, so that counts.
      """)
  })
}

test "a probe that's plugged in late, but before the oven, still fails an overheated board"
    with scenarios {
  with_tool(() => {
    // Loggers show a probe that isn't plugged in as an open circuit, or as a number.
    unplugged = each("OPEN ", "0 ").repeat(8)
    columns = [
      column("U1", after_wait(30, samples.good_run())),
      column("C4", after_wait(30, samples.run_with_peak(262)), odd: unplugged),
    ]
    write_file("log", log_of(columns, pause: 1))
    outcome = reflow("log --entry 30")
    expect outcome.exit_code == 1
    expect outcome.stdout.contains("Tightest: C4, peak 262.0 °C")
    expect outcome.stdout.contains("C4 had trouble") and not outcome.stdout.contains("loose")
  })
}

test "a lower --leap-rate finds a leap between rows that are far apart" with scenarios {
  with_tool(() => {
    lifted = logged([(0, 30), (60, 150), (100, 170), (105, 210), (160, 215), (200, 240)])
      + short_run()[201..]
    write_run(log_of([column("U1", short_run()), column("Q5", lifted)]), short_oven())
    expect_output("log --leap-rate 3.5", 0, """
      PASS: The one usable probe meets every limit. Loose, and not judged: Q5.

      probe    warming rate    soak time           peak  time molten
      allowed  up to 3 °C/s  60 to 120 s  235 to 250 °C   45 to 90 s
      U1          2.00 °C/s      100.0 s       240.0 °C       63.0 s
      Q5              loose        loose          loose        loose

      Tightest: U1, warming rate 2.00 °C/s, 1.00 °C/s under the maximum of 3 °C/s.
      Q5 came loose at 100 s: its temperature leapt faster than a part's can. It isn't judged.
      """)
  })
}

test "a probe with too few readings for a rate is loose, and gets no suggestion" with scenarios {
  with_tool(() => {
    write_run(log_of([column("U1", logged([(0, 25), (15, 55)]))]), short_oven())
    expect_output("log --suggest", 1, """
      FAIL: No probe is usable. Loose, and not judged: U1.

      probe    warming rate    soak time           peak  time molten
      allowed  up to 3 °C/s  60 to 120 s  235 to 250 °C   45 to 90 s
      U1              loose        loose          loose        loose

      U1 came loose: it has too few readings to measure a rate. It isn't judged.

      No prediction: no probe is usable.
      """)
  })
}
