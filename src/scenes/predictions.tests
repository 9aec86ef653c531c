// What the program prints and draws for --try and --suggest.
import server/scenarios { read_file, write_file }
import /src/main { expect_output, reflow, refusal, with_tool, write_run }
import /src/samples { oven_json }
import ./inputs {
  cold_log, column, four_zones, json_of, log_of, oven_of, passing_log, simulated_run,
}

test "a board that would pass in another oven still exits with 1" with scenarios {
  with_tool(() => {
    write_run(cold_log(), four_zones(66, 240))
    write_file("new", json_of(four_zones(60, 252)))
    expect_output("log --try new", 1, """
      FAIL: 4 of 8 measurements miss their limits.

      probe    warming rate    soak time           peak  time molten
      allowed  up to 3 °C/s  60 to 120 s  235 to 250 °C   45 to 90 s
      U1          2.13 °C/s       79.2 s     ! 229.9 °C     ! 33.8 s
      C14         2.55 °C/s       82.8 s     ! 233.8 °C     ! 41.5 s

      Tightest: U1, peak 229.9 °C, 5.1 °C under the minimum of 235 °C.

      Predicted for 60 cm/min, with the zones at 130, 185, 252, 70 °C:
      WOULD PASS: All 2 usable probes meet every limit.

      probe    warming rate    soak time           peak  time molten
      allowed  up to 3 °C/s  60 to 120 s  235 to 250 °C   45 to 90 s
      U1          2.06 °C/s       86.0 s       241.8 °C       50.6 s
      C14         2.41 °C/s       90.5 s       245.9 °C       55.5 s

      Tightest: U1, time molten 50.6 s, 5.6 s over the minimum of 45 s.
      """)
  })
}

test "a prediction names the loose probes, has no notes and doesn't fail the run" with scenarios {
  with_tool(() => {
    oven = four_zones(60, 252)
    columns = [
      column("U1", simulated_run(oven, lag: 32, entry: 10), from: 100, odd: "221"),
      column("C14", simulated_run(oven, lag: 25, entry: 10)),
      column("Q5", simulated_run(oven, lag: 22, entry: 10)[..=145]),
    ]
    write_run(log_of(columns), oven)
    write_file("new", json_of(four_zones(75, 252)))
    expect_output("log --entry 10 --try new", 0, """
      PASS: All 2 usable probes meet every limit. Loose, and not judged: Q5.

      probe    warming rate    soak time           peak  time molten
      allowed  up to 3 °C/s  60 to 120 s  235 to 250 °C   45 to 90 s
      U1          2.13 °C/s       86.0 s       242.4 °C       51.8 s
      C14         2.55 °C/s       90.5 s       246.6 °C       56.5 s
      Q5              loose        loose          loose        loose

      Tightest: C14, warming rate 2.55 °C/s, 0.45 °C/s under the maximum of 3 °C/s.
      U1 had a spike of 221 °C at 100 s, left out as noise.
      Q5 came loose at 145 s: it stopped giving readings. It isn't judged.

      Predicted for 75 cm/min, with the zones at 130, 185, 252, 70 °C:
      WOULD FAIL: 3 of 8 measurements miss their limits. Loose, and not judged: Q5.

      probe    warming rate    soak time           peak  time molten
      allowed  up to 3 °C/s  60 to 120 s  235 to 250 °C   45 to 90 s
      U1          2.31 °C/s       65.5 s     ! 234.8 °C     ! 35.8 s
      C14         2.79 °C/s       69.7 s       242.4 °C     ! 42.0 s
      Q5              loose        loose          loose        loose

      Tightest: U1, time molten 35.8 s, 9.2 s under the minimum of 45 s.
      """)
  })
}

test "trying the logged oven predicts what was measured, with a gap and a lone peak"
    with scenarios {
  with_tool(() => {
    oven = four_zones(60, 240)
    var run = simulated_run(oven, lag: 32)
    run[230].temperature = 237
    write_run(log_of([column("U1", run, from: 120, odd: "_ _")]), oven)
    write_file("new", json_of(oven))
    expect_output("log --try new", 1, """
      FAIL: 2 of 4 measurements miss their limits.

      probe    warming rate    soak time           peak  time molten
      allowed  up to 3 °C/s  60 to 120 s  235 to 250 °C   45 to 90 s
      U1          2.13 °C/s       89.0 s     ! 230.7 °C     ! 41.4 s

      Tightest: U1, peak 230.7 °C, 4.3 °C under the minimum of 235 °C.
      U1 had a gap in its readings from 115 to 130 s. That's longer than the span, so it could hide a faster rise.
      U1 read 237 °C at 230 s, but one reading alone can't meet the peak's minimum.

      Predicted for 60 cm/min, with the zones at 130, 185, 240, 70 °C:
      WOULD FAIL: 2 of 4 measurements miss their limits.

      probe    warming rate    soak time           peak  time molten
      allowed  up to 3 °C/s  60 to 120 s  235 to 250 °C   45 to 90 s
      U1          2.13 °C/s       89.0 s     ! 230.7 °C     ! 41.4 s

      Tightest: U1, peak 230.7 °C, 4.3 °C under the minimum of 235 °C.
      """)
  })
}

test "a log that doesn't follow its oven file gets no prediction" with scenarios {
  with_tool(() => {
    write_run(passing_log(), four_zones(90, 252))
    write_file("new", json_of(four_zones(60, 252)))
    expect_output("log --try new", 0, """
      PASS: The one usable probe meets every limit.

      probe    warming rate    soak time           peak  time molten
      allowed  up to 3 °C/s  60 to 120 s  235 to 250 °C   45 to 90 s
      U1          2.13 °C/s       86.4 s       242.4 °C       51.8 s

      Tightest: U1, time molten 51.8 s, 6.8 s over the minimum of 45 s.

      No prediction: U1 doesn't follow the oven's zones.
      """)
  })
}

test "a tried oven that can't be used gets no report and no chart" with scenarios {
  with_tool(() => {
    write_run(passing_log(), four_zones(60, 252))
    write_file("new", json_of(oven_of(60, [(60, 130), (100, 185), (80, 252), (70, 70)])))
    expect reflow("log --try new --out chart.svg") == refusal(
      "new: the ovens can't be compared, since that needs the same zone lengths in the same order, and a belt from half to twice as fast"
    )
    expect read_file("chart.svg") is none
    expect reflow("log --try missing") == refusal(`"missing": no such file or folder`)
    write_file("new", json_of(four_zones(60, 252)).replace(`min": 60`, `min": 0`))
    expect reflow("log --try new")
      == refusal("new: belt_cm_per_min: must be more than 0 and at most 100000")
  })
}

test "the chart never replaces the tried oven" with scenarios {
  with_tool(() => {
    write_file("new", oven_json)
    expect reflow("good --try new --out ./new") == refusal("--out would overwrite new")
    expect read_file("new") == oven_json
  })
}

test "the best of the ovens that would pass is suggested" with scenarios {
  with_tool(() => {
    write_run(cold_log(), four_zones(66, 240))
    expect_output("log --suggest", 1, """
      FAIL: 4 of 8 measurements miss their limits.

      probe    warming rate    soak time           peak  time molten
      allowed  up to 3 °C/s  60 to 120 s  235 to 250 °C   45 to 90 s
      U1          2.13 °C/s       79.2 s     ! 229.9 °C     ! 33.8 s
      C14         2.55 °C/s       82.8 s     ! 233.8 °C     ! 41.5 s

      Tightest: U1, peak 229.9 °C, 5.1 °C under the minimum of 235 °C.

      Predicted for 52.8 cm/min, with the zones at 125, 180, 250, 70 °C:
      WOULD PASS: All 2 usable probes meet every limit.

      probe    warming rate    soak time           peak  time molten
      allowed  up to 3 °C/s  60 to 120 s  235 to 250 °C   45 to 90 s
      U1          1.84 °C/s       98.7 s       242.0 °C       56.6 s
      C14         2.15 °C/s      103.5 s       245.5 °C       61.6 s

      Tightest: U1, time molten 56.6 s, 11.6 s over the minimum of 45 s.
      """)
  })
}

test "the best oven is suggested even if it would fail" with scenarios {
  with_tool(() => {
    oven = four_zones(60, 252)
    columns = [
      column("L2", simulated_run(oven, lag: 62)),
      column("C14", simulated_run(oven, lag: 20)),
    ]
    write_run(log_of(columns), oven)
    expect_output("log --suggest", 1, """
      FAIL: 2 of 8 measurements miss their limits.

      probe    warming rate    soak time           peak  time molten
      allowed  up to 3 °C/s  60 to 120 s  235 to 250 °C   45 to 90 s
      L2          1.28 °C/s       69.4 s     ! 221.3 °C     ! 14.5 s
      C14         2.90 °C/s       93.3 s       249.1 °C       59.2 s

      Tightest: L2, peak 221.3 °C, 13.7 °C under the minimum of 235 °C.

      Predicted for 48 cm/min, with the zones at 145, 200, 252, 70 °C:
      WOULD FAIL: 2 of 8 measurements miss their limits.

      probe    warming rate    soak time           peak  time molten
      allowed  up to 3 °C/s  60 to 120 s  235 to 250 °C   45 to 90 s
      L2          1.36 °C/s      100.3 s     ! 234.6 °C       55.3 s
      C14         2.89 °C/s       94.9 s     ! 251.6 °C       81.3 s

      Tightest: C14, peak 251.6 °C, 1.6 °C over the maximum of 250 °C.
      """)
  })
}

test "a loose probe that was over a maximum stops a suggestion" with scenarios {
  with_tool(() => {
    oven = four_zones(60, 262)
    columns = [
      column("U1", simulated_run(oven, lag: 40)),
      column("Q5", simulated_run(oven, lag: 22)[..=255]),
    ]
    write_run(log_of(columns), oven)
    expect_output("log --suggest", 1, """
      FAIL: 1 of 5 measurements misses its limit.

      probe    warming rate    soak time           peak  time molten
      allowed  up to 3 °C/s  60 to 120 s  235 to 250 °C   45 to 90 s
      U1          1.80 °C/s       79.3 s       245.0 °C       51.9 s
      Q5              loose        loose   ! ≥ 257.6 °C        loose

      Tightest: Q5, peak ≥ 257.6 °C, 7.6 °C over the maximum of 250 °C.
      Q5 came loose at 255 s: it stopped giving readings. It had already read over a maximum, so that counts.

      No prediction: Q5 was only partly measured.
      """)
  })
}

test "trying the suggested oven prints the same" with scenarios {
  with_tool(() => {
    write_run(cold_log(), four_zones(66, 240))
    chosen = oven_of(52.8, [(60, 125), (100, 180), (70, 250), (70, 70)])
    write_file("new", json_of(chosen))
    expect reflow("log --try new") == reflow("log --suggest")
  })
}

test "--try and --suggest can't both be given" with scenarios {
  with_tool(() => {
    outcome = reflow("good --try oven --suggest")
    expect outcome.exit_code == 2 and outcome.stdout.is_empty()
    expect outcome.stderr.contains("--try and --suggest can't be used together")
  })
}

test "the chart has the prediction that's printed" with scenarios {
  with_tool(() => {
    write_run(cold_log(), four_zones(66, 240))
    expect reflow("log --suggest --out chart.svg").exit_code == 1
    chart = read_file("chart.svg") else ""
    expect chart.contains(">FAIL</text>")
    expect chart.contains(">Predicted for 52.8 cm/min, with the zones at 125, 180, 250, 70 °C:<")
    expect chart.contains(
      ">WOULD PASS: All 2 usable probes meet every limit. Tightest: U1, time molten 56.6 s, 11.6 s over the minimum of 45 s.<"
    )
  })
}
