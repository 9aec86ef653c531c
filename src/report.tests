import ./samples { board_of, good_run, loose_run, run_with_peak }

test "the report marks what failed, and names the tightest and the loose" {
  board = board_of([("U1", good_run()), ("C4", run_with_peak(253)), ("J2", loose_run())])
  expect text(board) == """
    FAIL: 1 of 8 measurements misses its limit. Loose, and not judged: J2.

    probe    warming rate    soak time           peak  time molten
    allowed  up to 3 °C/s  60 to 120 s  235 to 250 °C   45 to 90 s
    U1          2.00 °C/s      100.0 s       240.0 °C       69.0 s
    C4          2.00 °C/s      100.0 s     ! 253.0 °C       69.0 s
    J2              loose        loose          loose        loose

    Tightest: C4, peak 253.0 °C, 3.0 °C over the maximum of 250 °C.
    J2 came loose at 100 s: its temperature leapt faster than a part's can. It isn't judged.

    """
}

test "each probe's row has its own peak, and every loose one is named" (runs: samples.Runs) {
  lines = text(samples.board_of_runs(runs)).lines().map(line => line.words().list().join(" "))
  var loose = List<Text>(), passes = runs.any(run => run is :peaking(_))
  for index, run in runs {
    if run is :peaking(peak) {
      is_met = 235 <= peak <= 250
      passes = passes and is_met
      mark = if is_met { "" } else { "! " }
      expect lines[4 + index] == "P{index} 2.00 °C/s 100.0 s {mark}{peak}.0 °C 69.0 s"
    } else if run is :dropped(peak) and peak > 250 {
      passes = false
      expect lines[4 + index] == "P{index} loose loose ! ≥ {peak}.0 °C loose"
    } else {
      loose.push("P{index}")
      expect lines[4 + index] == "P{index} loose loose loose loose"
    }
  }

  expect lines[0].starts_with(if passes { "PASS: " } else { "FAIL: " })
  named = lines[0].cut_text(" Loose, and not judged: ").1 else "."
  expect named == "{loose.join(", ")}."
  for index, run in runs {
    expect lines.any(line => line.starts_with("P{index} came loose")) == (run is not :peaking(_))
  }
}

test "a line says why there's no prediction" {
  expect forecast_text(:withheld(:no_usable_probe)) == "\nNo prediction: no probe is usable.\n"
  expect forecast_text(:withheld(:unmeasurable))
    == "\nNo prediction: the run would be too short or too extreme to measure.\n"
}

test "the brief report says what the log doesn't cover, which may be all that failed" {
  // C4 starts above 50 °C, and the log ends while both are molten.
  warm_start = samples.logged([(0, 60), (60, 150)]) + good_run()[61..]
  board = board_of(
    [("U1", copy good_run()[..244]), ("C4", copy warm_start[..244])],
    samples.rows_until(243),
  )
  expect brief_text(board)
    == [
      "FAIL: 3 of 8 measurements miss their limits.",
      "Tightest: U1, warming rate 2.00 °C/s, 1.00 °C/s under the maximum of 3 °C/s.",
      "The log doesn't cover all of the time molten of U1, so that can't pass.",
      "The log doesn't cover all of the warming rate of C4, so that can't pass.",
      "The log doesn't cover all of the time molten of C4, so that can't pass.\n",
    ].join(" ")
}

test "the brief report names a loose probe that counts, whether or not it's the tightest" {
  board = board_of([
    ("Q5", samples.dropped_run(253)),
    ("J2", samples.dropped_run(256)),
    ("U1", good_run()),
  ])
  expect brief_text(board)
    == [
      "FAIL: 2 of 6 measurements miss their limits.",
      "Tightest: J2, peak ≥ 256.0 °C, 6.0 °C over the maximum of 250 °C.",
      "Q5 came loose at 280 s: it stopped giving readings. It had already read over a maximum, so that counts.",
      "J2 came loose at 280 s: it stopped giving readings. It had already read over a maximum, so that counts.\n",
    ].join(" ")
}

test "the brief report keeps the note on a usable probe that came loose after the oven" {
  board = board_of([("U1", copy good_run()[..325])])
  expect text(board).contains("U1 came loose at 324 s")
  expect brief_text(board)
    == "PASS: The one usable probe meets every limit. Tightest: U1, warming rate 2.00 °C/s, 1.00 °C/s under the maximum of 3 °C/s. U1 came loose at 324 s: it stopped giving readings. That was after the oven, so it's still judged.\n"
}

test "the brief report calls each loose probe loose once, and no other" (runs: samples.Runs) {
  line = brief_text(samples.board_of_runs(runs))
  listed = (line.cut_text(" Loose, and not judged: ").1 else "").cut('.').0
  for index, run in runs {
    mentions = listed.count("P{index}") + line.count("P{index} came loose")
    expect mentions == if run is :peaking(_) { 0 } else { 1 }
  }
}

// A probe's last reading may be in the oven, after it, or at the log's end.
type LastSecond = Int where 290 <= it <= 340
type Peak = Int where 245 <= it <= 255
type Endings = List<(Peak, LastSecond)> where 1 <= it.size <= 4

test "both reports name just the probes that came loose, whenever that was" (endings: Endings) {
  board = samples.numbered_board(
    endings.map(((peak, last_second)) => copy run_with_peak(peak)[..last_second + 1])
  )
  for output in [text(board), brief_text(board)] {
    listed = (output.cut_text(" Loose, and not judged: ").1 else "").cut('.').0
    for index, (_, last_second) in endings {
      expect (listed.contains("P{index}") or output.contains("P{index} came loose"))
        == (340 - last_second > 5)
    }
  }
}

// Cuts the brief output from the full one, as the assembler did by hand.
pub fn cut_by_hand(full: Str) -> Text {
  var out = ""
  for line in full.lines() {
    if ["PASS: ", "FAIL: "].any(start => line.starts_with(start)) {
      out.add(line)
    } else if ["Predicted for ", "No prediction: "].any(start => line.starts_with(start)) {
      out.add("\n{line}")
    } else if ["WOULD ", "Tightest: ", "The log doesn't cover"].any(
      start => line.starts_with(start)
    )
        or line.ends_with("so that counts.")
        or line.ends_with("so it's still judged.") {
      out.add(" {line}")
    }
  }

  out + "\n"
}

test "any board's brief report is cut from its full one" (runs: samples.Runs) {
  board = samples.board_of_runs(runs)
  expect brief_text(board) == cut_by_hand(text(board))
}
