import ./samples { board_of, good_run, loose_run }

fn timed(seconds: Amount) -> Measurement {
  Measurement { kind: :molten, value: seconds, allowed: Range { min: 45, max: 90 } }
}

test "a value gets the places that it needs to stay clear of a limit" {
  expect [value(timed(60)), value(timed(61.25)), value(timed(90))] == ["60.0", "61.3", "90.0"]
  expect [value(timed(90.04)), value(timed(89.96)), value(timed(44.999))]
    == ["90.04", "89.96", "44.999"]
  expect value(Measurement { ..timed(60), is_partial: true }) == "≥ 60.0"
}

test "the digits that are shown are in range just when the value is" (thousandths: i8) {
  measurement = timed(Amount(each(45, 90)) + Amount.units(Int(thousandths)))
  shown = Amount.read(value(measurement)) else panic("it's a number")
  expect (45 <= shown <= 90) == measurement.is_met()
  expect (shown - measurement.value).abs() <= 0.05
}

test "a margin names the nearest limit" {
  expect margin(timed(88.5)) == "1.5 s under the maximum of 90 s"
  expect margin(timed(90.04)) == "0.04 s over the maximum of 90 s"
  expect margin(timed(40)) == "5.0 s under the minimum of 45 s"
  expect margin(timed(45)) == "right on the minimum of 45 s"
}

test "a loose probe is named" {
  board = board_of([("U1", good_run()), ("J2", loose_run())])
  expect reason(board) == "The one usable probe meets every limit."
  expect loose_names(board) == "Loose, and not judged: J2."
  expect notes(board.probes[0]).is_empty()
  expect notes(board.probes[1])
    == ["J2 came loose at 100 s: its temperature leapt faster than a part's can. It isn't judged."]
}

test "spikes and a log that ends early are noted" {
  var readings = copy good_run()[..244]
  readings[30].temperature = 400
  probe = samples.probe_of(readings, samples.rows_until(243))
  expect notes(probe) == [
    "U1 had a spike of 400 °C at 30 s, left out as noise.",
    "The log doesn't cover all of the time molten of U1, so that can't pass.",
  ]
}

test "a lone reading in the peak's range gets the last note" {
  var readings = copy samples.run_with_peak(229)[..244]
  readings[210].temperature = 235.25
  probe = samples.probe_of(readings, samples.rows_until(243))
  expect notes(probe) == [
    "The log doesn't cover all of the time molten of U1, so that can't pass.",
    "U1 read 235.25 °C at 210 s, but one reading alone can't meet the peak's minimum.",
  ]
}

// Seconds in which a probe gives no reading. They're too few to be a silence.
type Dropout = Int where 0 <= it <= 4

test "a probe is only free of notes if it was read in every span" (dropouts: List<Dropout>) {
  var readings = good_run(), gaps = 0, longest = (0, 0), is_unseen = false
  for index, dropout in dropouts.first_items(30) {
    (first, end) = (10 * index, 10 * index + dropout)
    readings.retain(reading => not (Amount(first) <= reading.time < Amount(end)))
    heard = max(first - 1, 0)
    if end - heard > 2 {
      gaps += 1
      if first > 0 and good_run()[end].temperature - good_run()[heard].temperature > 6 {
        is_unseen = true
      }

      if end - heard > longest.1 - longest.0 { longest = (heard, end) }
    }
  }

  sentences = notes(samples.probe_of(readings))
  expect sentences.size == min(gaps, 1) + if is_unseen { 1 } else { 0 }
  if is_unseen {
    expect sentences[1].contains("doesn't cover all of the warming rate")
  }

  if sentences.first() is some(note) {
    expect note.starts_with(if gaps == 1 { "U1 had a gap" } else { "U1 had {gaps} gaps" })
    expect note.contains("from {longest.0} to {longest.1} s")
  }
}
