// The verdict and the measurements as plain text.
import unicode
import ./boards { Board }
import ./limits { Kind, Measurement }
import ./predictions { Forecast }
import ./wording

// A measurement that misses its limit is marked with a "!".
fn cell(measurement: Measurement) -> Text {
  "{if measurement.is_met() { "" } else { "! " }}{wording.value(measurement)} {measurement.kind.unit}"
}

fn measurement_table(board: Board) -> Text {
  var rows: List<List<Text>> = [["probe"], ["allowed"]]
  for kind in Kind.all {
    rows[0].push(kind.title)
    rows[1].push(wording.range(board.setup.solder.allowed(kind), kind))
  }

  for probe in board.probes {
    var row: List<Text> = [probe.name]
    for kind in Kind.all {
      row.push(
        if probe.measurement_of(kind) is some(measurement) { cell(measurement) } else { "loose" }
      )
    }

    rows.push(row)
  }

  unicode.format_table(rows, [:left, :right, :right, :right, :right])
}

fn verdict_line(board: Board, verdict: Str) -> Text {
  claim if has_plain_names(board) and not verdict.has('\n') { not result.has('\n') }
  claim if wording.loose_names(board) is some(names) { result.ends_with(names) }

  var line = wording.verdict_sentence(board, verdict)
  if wording.loose_names(board) is some(names) { line.add(" {names}") }
  line
}

// The verdict's line, and then the tightest measurement's if there is one.
fn headlines(board: Board, verdict: Str) -> List<Text> {
  claim result.size > 0 and result[0].starts_with("{verdict}: ")
  claim if wording.loose_names(board) is some(names) { result[0].ends_with(names) }
  claim if has_plain_names(board) and not verdict.has('\n') {
    every line in result { not line.has('\n') }
  }

  var lines: List<Text> = [verdict_line(board, verdict)]
  if wording.tightest_sentence(board) is some(line) { lines.push(line) }
  lines
}

// The headlines, with the table after the first.
fn summary(board: Board, verdict: Str) -> Text {
  claim every line in headlines(board, verdict) { result.contains(line) }

  lines = headlines(board, verdict)
  with_lines("{lines[0]}\n\n{measurement_table(board)}\n", lines[1..])
}

fn with_lines(start: Str, lines: [Text]) -> Text {
  claim result.starts_with(start)
  claim every line in lines { result.contains(line) }

  var out = Text(start)
  for line in lines { out.add("{line}\n") }
  out
}

pub fn text(board: Board) -> Text {
  claim result.starts_with(if board.passes() { "PASS: " } else { "FAIL: " })
  claim every line in headlines(board, wording.verdict(board)) { result.contains(line) }
  claim every note in board.probes.flat_map(wording.notes) { result.contains(note) }

  with_lines(summary(board, wording.verdict(board)), board.probes.flat_map(wording.notes))
}

// Whether `lines` call a probe loose, in the verdict's list or in a note of its own.
spec fn calls_loose(lines: [Text], board: Board, name: Str) -> Bool {
  lines.any(line => line.starts_with("{name} came loose"))
    or (wording.loose_names(board) is some(list)
      and list.contains(name)
      and lines.any(line => line.ends_with(list)))
}

// The lines of the report that a brief one keeps.
fn brief_lines(board: Board) -> List<Text> {
  // Each is in the full report, word for word.
  claim if text(board) returns full {
    every line in result { full.contains(line) }
  }

  claim every probe in board.probes {
    every note in wording.essential_notes(probe) { result.has(note) }
  }

  // Every probe that came loose is named, whenever that was and whatever it had read.
  claim every probe in board.probes {
    if probe.fault is not none { calls_loose(result, board, probe.name) }
  }

  claim result.size > 0 and result[0].starts_with(if board.passes() { "PASS: " } else { "FAIL: " })
  claim if has_plain_names(board) {
    every line in result { not line.has('\n') }
  }

  notes = board.probes.flat_map(wording.essential_notes)
  prove every note in notes { board.probes.flat_map(wording.notes).has(note) }
  headlines(board, wording.verdict(board)) + notes
}

// Returns the report as one line.
pub fn brief_text(board: Board) -> Text {
  claim result.starts_with(if board.passes() { "PASS: " } else { "FAIL: " })
  claim if has_plain_names(board) { is_one_line(result) }

  one_line(brief_lines(board))
}

fn one_line(parts: [Text]) -> Text {
  require parts.size > 0
  claim result.starts_with(parts[0])
  claim if (every part in parts { not part.has('\n') }) { is_one_line(result) }

  proof join_adds_no_break(parts.map(part => part.bytes))
  "{parts.join(" ")}\n"
}

// Returns what follows the report, starting with a blank line.
pub fn forecast_text(forecast: Forecast) -> Text {
  match forecast {
    :predicted(board) => {
      settings = wording.predicted_settings(board.setup.oven)
      "\n{settings}\n{summary(board, wording.predicted_verdict(board))}"
    }
    :withheld(obstacle) => "\n{wording.no_prediction(obstacle)}\n"
  }
}

// Returns the one line that follows a brief report.
pub fn brief_forecast_text(forecast: Forecast) -> Text {
  // It can't be taken for a measured board's line.
  claim result.starts_with("Predicted for ") or result.starts_with("No prediction: ")
  claim match forecast {
    :predicted(board) => if has_plain_names(board) { is_one_line(result) }
    :withheld(:partly_measured(name)) | :withheld(:off_the_zones(name)) => if not name.has('\n') {
      is_one_line(result)
    }
    :withheld(_) => is_one_line(result)
  }

  match forecast {
    :predicted(board) => {
      settings = wording.predicted_settings(board.setup.oven)
      one_line([settings] + headlines(board, wording.predicted_verdict(board)))
    }
    :withheld(obstacle) => "{wording.no_prediction(obstacle)}\n"
  }
}

// Reading a log replaces any line break in a name.
spec fn has_plain_names(board: Board) -> Bool {
  every probe in board.probes { not probe.name.has('\n') }
}

spec fn is_one_line(text: Str) -> Bool {
  text.size > 0 and every at, byte in text.bytes { (byte == '\n') == (at == text.size - 1) }
}

proof fn join_adds_no_break(parts: [[u8]]) {
  require parts.size > 0
  claim parts.join(" ").starts_with(parts[0])
  claim if (every part in parts { not part.has('\n') }) { not parts.join(" ").has('\n') }

  if parts.size > 1 { join_adds_no_break(parts[..parts.size - 1]) }
}
