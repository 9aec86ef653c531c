// The verdict and the measurements as plain text.
import unicode
import ./boards { Board }
import ./limits { Kind, Measurement }
import ./predictions { Forecast }
import ./wording

// A measurement that misses its limit is marked with a "!".
fn cell(measurement: Measurement) -> Text {
  "{if measurement.is_met() { "" } else { "! " }}{wording.value(measurement)} {measurement.kind.unit}"
}

fn measurement_table(board: Board) -> Text {
  var rows: List<List<Text>> = [["probe"], ["allowed"]]
  for kind in Kind.all {
    rows[0].push(kind.title)
    rows[1].push(wording.range(board.setup.solder.allowed(kind), kind))
  }

  for probe in board.probes {
    var row: List<Text> = [probe.name]
    for kind in Kind.all {
      row.push(
        if probe.measurement_of(kind) is some(measurement) { cell(measurement) } else { "loose" }
      )
    }

    rows.push(row)
  }

  unicode.format_table(rows, [:left, :right, :right, :right, :right])
}

fn verdict_line(board: Board, verdict: Str) -> Text {
  var line = "{verdict}: {wording.reason(board)}"
  if wording.loose_names(board) is some(names) { line.add(" {names}") }
  line
}

fn tightest_line(board: Board) -> Text? {
  "Tightest: {wording.finding(board, try board.tightest())}."
}

// The verdict, the table and the tightest measurement.
fn summary(board: Board, verdict: Str) -> Text {
  var out = "{verdict_line(board, verdict)}\n\n{measurement_table(board)}\n"
  if tightest_line(board) is some(line) { out.add("{line}\n") }
  out
}

// The verdict and the tightest measurement, on a line that isn't ended yet.
fn brief_summary(board: Board, verdict: Str) -> Text {
  var out = verdict_line(board, verdict)
  if tightest_line(board) is some(line) { out.add(" {line}") }
  out
}

pub fn text(board: Board) -> Text {
  var out = summary(board, wording.verdict(board))
  for probe in board.probes {
    for note in wording.notes(probe) { out.add("{note}\n") }
  }

  out
}

// Returns the report as one line.
pub fn brief_text(board: Board) -> Text {
  var out = brief_summary(board, wording.verdict(board))
  for probe in board.probes {
    for note in wording.essential_notes(probe) { out.add(" {note}") }
  }

  out + "\n"
}

// Returns what follows the report, starting with a blank line.
pub fn forecast_text(forecast: Forecast) -> Text {
  match forecast {
    :predicted(board) => {
      settings = wording.predicted_settings(board.setup.oven)
      "\n{settings}\n{summary(board, wording.predicted_verdict(board))}"
    }
    :withheld(obstacle) => "\n{wording.no_prediction(obstacle)}\n"
  }
}

// Returns the one line that follows a brief report.
pub fn brief_forecast_text(forecast: Forecast) -> Text {
  match forecast {
    :predicted(board) => {
      settings = wording.predicted_settings(board.setup.oven)
      "{settings} {brief_summary(board, wording.predicted_verdict(board))}\n"
    }
    :withheld(obstacle) => "{wording.no_prediction(obstacle)}\n"
  }
}
