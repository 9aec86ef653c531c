// When a loose probe is excused, and when what it read counts against the board.
import server/scenarios { write_file }
import /src/main { expect_output, reflow, with_tool, write_run }
import /src/samples { logged }
import ./inputs { after_soak, after_wait, column, log_of, short_oven, short_run }

test "a part that overheated fails the board, though its probe then drops out" with scenarios {
  with_tool(() => {
    hot = after_soak([(200, 262), (240, 217), (275, 147)])
    write_run(log_of([column("U1", short_run()), column("Q5", hot)]), short_oven())
    expect_output("log", 1, """
      FAIL: 1 of 5 measurements misses its limit.

      probe    warming rate    soak time           peak  time molten
      allowed  up to 3 °C/s  60 to 120 s  235 to 250 °C   45 to 90 s
      U1          2.00 °C/s      100.0 s       240.0 °C       63.0 s
      Q5              loose        loose   ! ≥ 262.0 °C        loose

      Tightest: Q5, peak ≥ 262.0 °C, 12.0 °C over the maximum of 250 °C.
      Q5 came loose at 275 s: it stopped giving readings. It had already read over a maximum, so that counts.
      """)
  })
}

test "a loose probe's time molten counts, but not a peak on the maximum or a molten start"
    with scenarios {
  with_tool(() => {
    columns = [
      column("U1", short_run()),
      column("Q5", after_soak([(200, 240), (270, 226)])),
      column("J3", after_soak([(200, 250), (240, 217)])[..=215]),
      column("C14", logged([(0, 1372), (300, 1372)])),
    ]
    write_run(log_of(columns), short_oven())
    expect_output("log", 1, """
      FAIL: 1 of 5 measurements misses its limit. Loose, and not judged: J3, C14.

      probe    warming rate    soak time           peak  time molten
      allowed  up to 3 °C/s  60 to 120 s  235 to 250 °C   45 to 90 s
      U1          2.00 °C/s      100.0 s       240.0 °C       63.0 s
      Q5              loose        loose          loose   ! ≥ 93.0 s
      J3              loose        loose          loose        loose
      C14             loose        loose          loose        loose

      Tightest: Q5, time molten ≥ 93.0 s, 3.0 s over the maximum of 90 s.
      Q5 came loose at 270 s: it stopped giving readings. It had already read over a maximum, so that counts.
      J3 came loose at 215 s: it stopped giving readings. It isn't judged.
      C14 came loose: it never warmed up. It isn't judged.
      """)
  })
}

test "a loose probe that counts against the board still isn't usable" with scenarios {
  with_tool(() => {
    hot = after_soak([(200, 268), (270, 233)])
    write_run(log_of([column("Q5", hot)], end: 300), short_oven())
    expect_output("log", 1, """
      FAIL: No probe is usable.

      probe    warming rate    soak time           peak  time molten
      allowed  up to 3 °C/s  60 to 120 s  235 to 250 °C   45 to 90 s
      Q5              loose        loose   ! ≥ 268.0 °C  ! ≥ 100.0 s

      Tightest: Q5, peak ≥ 268.0 °C, 18.0 °C over the maximum of 250 °C.
      Q5 came loose at 270 s: it stopped giving readings. It had already read over a maximum, so that counts.
      """)
  })
}

test "a probe that's plugged in late, but before the oven, still fails an overheated board"
    with scenarios {
  with_tool(() => {
    // Loggers show a probe that isn't plugged in as an open circuit, or as a number.
    unplugged = each("OPEN ", "0 ").repeat(8)
    columns = [
      column("U1", after_wait(30, samples.good_run())),
      column("C4", after_wait(30, samples.run_with_peak(262)), odd: unplugged),
    ]
    write_file("log", log_of(columns, pause: 1))
    outcome = reflow("log --entry 30")
    expect outcome.exit_code == 1
    expect outcome.stdout.contains("Tightest: C4, peak 262.0 °C")
    expect outcome.stdout.contains("C4 had trouble") and not outcome.stdout.contains("loose")
  })
}
