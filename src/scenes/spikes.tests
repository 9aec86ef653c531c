// Wild readings are left out, and neither pass a bad board nor fail a good one.
import server/scenarios
import /src/main { expect_output, with_tool, write_run }
import /src/samples { logged }
import ./inputs { after_soak, column, log_of, long_oven, long_run, oversoaked_run, short_oven }

test "a spike next to blank cells doesn't cut a long soak short" with scenarios {
  with_tool(() => {
    columns = [column("U1", oversoaked_run(), from: 160, odd: "220 _ _")]
    write_run(log_of(columns, pause: 1), long_oven(), span: 2)
    expect_output("log", 1, """
      FAIL: 1 of 4 measurements misses its limit.

      probe    warming rate    soak time           peak  time molten
      allowed  up to 3 °C/s  60 to 120 s  235 to 250 °C   45 to 90 s
      U1          2.50 °C/s    ! 130.0 s       242.0 °C       60.4 s

      Tightest: U1, soak time 130.0 s, 10.0 s over the maximum of 120 s.
      U1 had a spike of 220 °C at 160 s, left out as noise.
      U1 had a gap in its readings from 159 to 163 s. That's longer than the span, so it could hide a faster rise.
      """)
  })
}

test "a spike next to blank cells doesn't fail a good board, even on a loose probe" with scenarios {
  with_tool(() => {
    columns = [
      column("U1", long_run(), from: 200, odd: "266.8 _ _ _ _"),
      column("U2", long_run(), from: 197, odd: "_ _ _ 266.8"),
      column("U3", long_run(), from: 290, odd: "400" + " _".repeat(44)),
    ]
    write_run(log_of(columns, pause: 1), long_oven(), span: 2)
    expect_output("log", 0, """
      PASS: All 2 usable probes meet every limit. Loose, and not judged: U3.

      probe    warming rate    soak time           peak  time molten
      allowed  up to 3 °C/s  60 to 120 s  235 to 250 °C   45 to 90 s
      U1          2.50 °C/s      100.0 s       242.0 °C       74.5 s
      U2          2.50 °C/s      100.0 s       242.0 °C       74.5 s
      U3              loose        loose          loose        loose

      Tightest: U1, warming rate 2.50 °C/s, 0.50 °C/s under the maximum of 3 °C/s.
      U1 had a spike of 266.8 °C at 200 s, left out as noise.
      U1 had a gap in its readings from 199 to 205 s. That's longer than the span, so it could hide a faster rise.
      U2 had a spike of 266.8 °C at 200 s, left out as noise.
      U2 had a gap in its readings from 196 to 201 s. That's longer than the span, so it could hide a faster rise.
      U3 came loose at 290 s: it stopped giving readings. It isn't judged.
      """)
  })
}

test "wild readings in a row are all spikes, and three make a probe loose" with scenarios {
  with_tool(() => {
    columns = [
      column("U1", oversoaked_run(), from: 160, odd: "300 220"),
      column("U2", long_run(), from: 100, odd: "300 260 220"),
    ]
    write_run(log_of(columns, pause: 1), long_oven(), span: 2)
    expect_output("log", 1, """
      FAIL: 1 of 4 measurements misses its limit. Loose, and not judged: U2.

      probe    warming rate    soak time           peak  time molten
      allowed  up to 3 °C/s  60 to 120 s  235 to 250 °C   45 to 90 s
      U1          2.50 °C/s    ! 130.0 s       242.0 °C       60.4 s
      U2              loose        loose          loose        loose

      Tightest: U1, soak time 130.0 s, 10.0 s over the maximum of 120 s.
      U1 had 2 spikes, starting with one of 300 °C at 160 s, left out as noise.
      U1 had a gap in its readings from 159 to 162 s. That's longer than the span, so it could hide a faster rise.
      U2 came loose at 100 s: its readings jumped back and forth. It isn't judged.
      """)
  })
}

test "two wild readings don't fail a good board, and two that agree are kept" with scenarios {
  with_tool(() => {
    columns = [
      column("U1", long_run(), from: 200, odd: "260 320"),
      column("U2", long_run(), from: 325, odd: "400 1372" + " OPEN".repeat(14)),
      column("U3", long_run(), from: 200, odd: "275 275"),
    ]
    write_run(log_of(columns, pause: 1), long_oven(), span: 2)
    expect_output("log", 0, """
      PASS: All 2 usable probes meet every limit. Loose, and not judged: U3.

      probe    warming rate    soak time           peak  time molten
      allowed  up to 3 °C/s  60 to 120 s  235 to 250 °C   45 to 90 s
      U1          2.50 °C/s      100.0 s       242.0 °C       74.5 s
      U2          2.50 °C/s      100.0 s       242.0 °C       74.5 s
      U3              loose        loose          loose        loose

      Tightest: U1, warming rate 2.50 °C/s, 0.50 °C/s under the maximum of 3 °C/s.
      U1 had 2 spikes, starting with one of 260 °C at 200 s, left out as noise.
      U1 had a gap in its readings from 199 to 202 s. That's longer than the span, so it could hide a faster rise.
      U2 came loose at 326 s: it stopped giving readings. That was after the oven, so it's still judged.
      U2 had 2 spikes, starting with one of 400 °C at 325 s, left out as noise.
      U3 came loose at 199 s: its temperature leapt faster than a part's can. It isn't judged.
      """)
  })
}

test "readings that are cut off aren't searched again, and a lone molten one can end the soak"
    with scenarios {
  with_tool(() => {
    // U1's two wild readings agree across its silence. Q5 never melts, but for one noisy sample.
    good = after_soak([(200, 240), (210, 240), (240, 217), (300, 97), (400, 30)])
    cold = logged([(0, 30), (60, 150), (200, 190), (220, 190), (300, 97), (400, 30)])
    columns = [
      column("U1", good, from: 310, odd: "400" + " _".repeat(16) + " 400 400"),
      column("Q5", cold, from: 130, odd: "218"),
    ]
    write_run(log_of(columns), short_oven())
    expect_output("log", 1, """
      FAIL: 3 of 5 measurements miss their limits.

      probe    warming rate    soak time           peak  time molten
      allowed  up to 3 °C/s  60 to 120 s  235 to 250 °C   45 to 90 s
      U1              loose        loose   ! ≥ 400.0 °C        loose
      Q5          2.00 °C/s       68.2 s     ! 218.0 °C      ! 0.2 s

      Tightest: U1, peak ≥ 400.0 °C, 150.0 °C over the maximum of 250 °C.
      U1 came loose at 310 s: it stopped giving readings. It had already read over a maximum, so that counts.
      """)
  })
}
