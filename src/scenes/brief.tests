// What the program prints with --brief.
import server/scenarios { CommandResult, read_file, run_command, write_file }
import /src/main { expect_output, reflow, with_tool, write_run }
import /src/report { cut_by_hand }
import /src/samples { logged }
import /src/traces { Reading }
import ./inputs {
  cold_log, column, four_zones, json_of, log_of, long_oven, long_run, oven_of, passing_log,
  passing_run, simulated_run,
}

// Its probe stops at 95 s.
fn silenced_run() -> List<Reading> { copy passing_run(lag: 27)[..=95] }

test "--brief prints the verdict and the tightest on one line" with scenarios {
  with_tool(() => {
    columns = [column("U1", passing_run(lag: 31)), column("C14", passing_run(lag: 24))]
    write_run(log_of(columns), four_zones(60, 252))
    expect_output(
      "log --brief",
      0,
      "PASS: All 2 usable probes meet every limit. Tightest: C14, warming rate 2.61 °C/s, 0.39 °C/s under the maximum of 3 °C/s.",
    )
  })
}

test "--brief leaves out the notes on a spike and a gap" with scenarios {
  with_tool(() => {
    oven = four_zones(60, 242)
    columns = [
      column("U1", simulated_run(oven, lag: 31), from: 90, odd: "222.3"),
      column("C14", simulated_run(oven, lag: 22), from: 120, odd: "_ _"),
    ]
    write_run(log_of(columns), oven)
    expect_output(
      "log --brief",
      1,
      "FAIL: 2 of 8 measurements miss their limits. Tightest: U1, peak 234.3 °C, 0.7 °C under the minimum of 235 °C.",
    )
  })
}

test "--brief names a loose probe that isn't judged" with scenarios {
  with_tool(() => {
    columns = [column("U1", passing_run(lag: 30)), column("Q5", silenced_run())]
    write_run(log_of(columns), four_zones(60, 252))
    expect_output(
      "log --brief",
      0,
      "PASS: The one usable probe meets every limit. Loose, and not judged: Q5. Tightest: U1, time molten 53.2 s, 8.2 s over the minimum of 45 s.",
    )
  })
}

test "--brief names a probe that came loose after the oven" with scenarios {
  with_tool(() => {
    columns = [
      column("U1", long_run()[..=320]),
      column("U2", long_run()[..=95]),
      column("U3", long_run()),
    ]
    write_run(log_of(columns), long_oven(), span: 5)
    expect_output(
      "log --brief",
      0,
      "PASS: All 2 usable probes meet every limit. Loose, and not judged: U2. Tightest: U1, warming rate 2.50 °C/s, 0.50 °C/s under the maximum of 3 °C/s. U1 came loose at 320 s: it stopped giving readings. That was after the oven, so it's still judged.",
    )
  })
}

test "--brief has no tightest if nothing was measured" with scenarios {
  with_tool(() => {
    columns = [column("U1", logged([(0, 25), (330, 25)])), column("Q5", silenced_run())]
    write_run(log_of(columns), four_zones(60, 252))
    expect_output("log --brief", 1, "FAIL: No probe is usable. Loose, and not judged: U1, Q5.")
  })
}

test "--brief says what the log doesn't cover, and then why there's no prediction" with scenarios {
  with_tool(() => {
    columns = [column("U1", passing_run(lag: 30)), column("C14", passing_run(lag: 24))]
    write_run(log_of(columns, end: 230), four_zones(60, 252))
    expect_output("log --brief --suggest", 1, """
      FAIL: 2 of 8 measurements miss their limits. Tightest: U1, time molten ≥ 42.9 s, 2.1 s under the minimum of 45 s. The log doesn't cover all of the time molten of U1, so that can't pass. The log doesn't cover all of the time molten of C14, so that can't pass.
      No prediction: U1 was only partly measured.
      """)
  })
}

test "--brief gives a suggestion the second line" with scenarios {
  with_tool(() => {
    oven = four_zones(60, 242)
    columns = [
      column("U1", simulated_run(oven, lag: 31)),
      column("C14", simulated_run(oven, lag: 23)),
    ]
    write_run(log_of(columns), oven)
    expect_output("log --brief --suggest", 1, """
      FAIL: 2 of 8 measurements miss their limits. Tightest: U1, peak 234.3 °C, 0.7 °C under the minimum of 235 °C.
      Predicted for 48 cm/min, with the zones at 110, 165, 247, 70 °C: WOULD PASS: All 2 usable probes meet every limit. Tightest: C14, soak time 105.1 s, 14.9 s under the maximum of 120 s.
      """)
  })
}

test "--brief names a loose probe on both lines, and exits with the measured verdict"
    with scenarios {
  with_tool(() => {
    columns = [column("U1", passing_run(lag: 31)), column("Q5", silenced_run())]
    write_run(log_of(columns), four_zones(60, 252))
    write_file("new", json_of(four_zones(72, 252)))
    expect_output("log --brief --try new", 0, """
      PASS: The one usable probe meets every limit. Loose, and not judged: Q5. Tightest: U1, time molten 52.5 s, 7.5 s over the minimum of 45 s.
      Predicted for 72 cm/min, with the zones at 130, 185, 252, 70 °C: WOULD FAIL: 1 of 4 measurements misses its limit. Loose, and not judged: Q5. Tightest: U1, time molten 39.5 s, 5.5 s under the minimum of 45 s.
      """)
  })
}

test "--brief says that a predicted run can't be measured" with scenarios {
  with_tool(() => {
    run = logged([(0, 25), (5, 38.6), (10, 50.2), (15, 60.2), (20, 68.7), (25, 76)])
    write_run(log_of([column("U1", run)]), oven_of(60, [(30, 120)]))
    write_file("new", json_of(oven_of(120, [(30, 120)])))
    expect_output("log --brief --try new", 1, """
      FAIL: 3 of 4 measurements miss their limits. Tightest: U1, peak 76.0 °C, 159.0 °C under the minimum of 235 °C.
      No prediction: the run would be too short or too extreme to measure.
      """)
  })
}

test "--brief only cuts the output, and leaves the exit code and the chart alone" with scenarios {
  with_tool(() => {
    // This log passes, fails, ends too early, has a loose probe that counts or that came loose
    // after the oven, or has odd names.
    (run, silenced) = (passing_run(lag: 31), silenced_run())
    log = each(
      passing_log(),
      cold_log(),
      log_of([column("U1", run), column("Q5", silenced)], end: 230),
      log_of([column("U1", run), column("Q5", run, from: 225, odd: "246 253 _ _ _ _")]),
      log_of([column("U1", run), column("Q5", silenced)], end: 360),
      log_of([column("\"U1\nBGA\"", run), column("\"Q5.  top\r\nside\"", silenced)]),
    )
    write_run(log, four_zones(60, 252))
    write_file("new", json_of(four_zones(72, 240)))
    prediction = each("", " --try new", " --suggest")

    full = reflow("log --out full.svg{prediction}")
    brief = reflow("log --out brief.svg --brief{prediction}")
    expect brief == CommandResult { exit_code: full.exit_code, stdout: cut_by_hand(full.stdout) }
    expect brief.stdout.count("\n") == if prediction.is_empty() { 1 } else { 2 }
    expect read_file("brief.svg") is some(chart) and read_file("full.svg") == chart
  })
}

test "--brief leaves refusals as they are" with scenarios {
  with_tool(() => {
    write_file("new", json_of(four_zones(60, 252)))
    arguments = each(
      "missing",
      "oven",
      "good --leap-rate 3",
      "good --out good",
      "good --try new",
      "good --try oven --suggest",
    )
    outcome = reflow("{arguments} --brief")
    expect outcome.exit_code == 2 and outcome == reflow(arguments)
  })
}

test "the help gives --brief" with scenarios {
  with_tool(() => {
    expect run_command("--help").stdout.lines().any(line => line.trim().starts_with("--brief "))
  })
}
