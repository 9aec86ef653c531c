// reflow LOG --oven FILE --solder FILE [--out FILE] [--try FILE | --suggest] [--brief]
//
// Exits with 0 if the board passes, 1 if it fails, and 2 if there's no verdict.
import cli
import io
import json
import system
import ./boards { Board }
import ./chart/page
import ./faults
import ./logs
import ./ovens { Oven }
import ./predictions { Forecast }
import ./report
import ./setups { Setup }
import ./solders { Rate }
import ./suggestions
import ./units { Seconds }

// Checks a board's trip through a soldering oven against the solder's limits.
data Options {
  log: cli.File,  // CSV with a column of seconds, and a column of °C for each probe
  oven: cli.File,  // JSON with the oven's zones and belt speed
  solder: cli.File,  // JSON with the solder's limits
  out: cli.File?,  // where to save the chart, as SVG
  entry: Seconds = 0,  // seconds from the log's first row until the board entered the oven
  leap_rate: Rate = faults.default_leap_rate,  // a probe that moves faster, in °C/s, is loose
  tried: cli.File?,  // JSON with other oven settings, to predict a run with
  suggest: Bool,  // predict a run with the best settings near the logged ones
  brief: Bool,  // print the report as one line, and any prediction as one more
} where tried is none or not suggest, "--try and --suggest can't be used together"

Options is cli.Cli {
  log as "LOG", entry as "--entry SECONDS", leap_rate as "--leap-rate RATE", tried as "--try PATH"
}

data Refusal { message: Text }

fn bad_json(file: cli.File, e: json.Error) -> Refusal {
  Refusal {
    message: if e.path.is_empty() { "{file}: {e}" } else { "{file}: {e.path}: {e.reason}" },
  }
}

fn read_setup(options: Options) -> Setup {
  claim if succeeds {
    result.leap_rate == options.leap_rate and result.leap_rate > result.solder.warming.max_c_per_s
  }

  oven_json = io.read(options.oven.path())
  solder_json = io.read(options.solder.path())
  oven = ovens.parse(oven_json) catch e { fail bad_json(options.oven, e) }
  solder = solders.parse(solder_json) catch e { fail bad_json(options.solder, e) }
  passage = oven.passage(options.entry)
    else fail Refusal { message: "{options.oven}: the board would take months to get through" }

  // Otherwise a probe that broke the limit would be excused as loose.
  if options.leap_rate <= solder.warming.max_c_per_s {
    fail Refusal { message: "--leap-rate has to be above the solder's max_c_per_s" }
  }

  Setup { solder, oven, passage, leap_rate: options.leap_rate }
}

fn read_board(options: Options) -> Board {
  // All that's read is examined.
  claim if succeeds {
    last read_setup returned setup
      and last logs.parse returned log
      and result == boards.examine(log, setup)
  }

  setup = read_setup(options)
  source = io.read(options.log.path())
  log = logs.parse(source, setup.solder.warming.span_s) catch e {
    fail Refusal { message: "{options.log}: line {e.line}: {e.reason}" }
  }

  boards.examine(log, setup)
}

fn read_tried_oven(file: cli.File, logged: Oven) -> Oven {
  source = io.read(file.path())
  oven = ovens.parse(source) catch e { fail bad_json(file, e) }
  if not logged.is_comparable_to(oven) {
    fail Refusal {
      message: "{file}: the ovens can't be compared, since that needs the same zone lengths in the same order, and a belt from half to twice as fast",
    }
  }

  oven
}

// Returns none if no prediction was asked for.
fn make_forecast(board: Board, options: Options) -> Forecast? {
  if options.suggest { return suggestions.suggest(board) }
  predictions.predict(board, read_tried_oven(try options.tried, board.setup.oven))
}

fn save_chart(board: Board, forecast: Forecast?, out: cli.File, options: Options) {
  var inputs: List<cli.File> = [options.log, options.oven, options.solder]
  if options.tried is some(tried) { inputs.push(tried) }
  for input in inputs {
    if io.is_same_file(input.path(), out.path()) {
      fail Refusal { message: "--out would overwrite {input}" }
    }
  }

  io.save_or_print(out.path(), add => add(page.svg(board, forecast)))
}

// Returns whether the board passes.
fn run(options: Options) -> Bool {
  claim if succeeds { last read_board returned board and result == board.passes() }

  // A prediction only ever comes after the whole measured report, in the form that was asked for.
  claim before io.write_stdout(text) {
    last read_board returned measured
      and text.starts_with(
        if options.brief { report.brief_text(measured) } else { report.text(measured) }
      )
  }

  board = read_board(options)
  forecast = make_forecast(board, options)
  if options.out is some(out) { save_chart(board, forecast, out, options) }
  output = if options.brief {
    report.brief_text(board) + (forecast.map(report.brief_forecast_text) else "")
  } else {
    report.text(board) + (forecast.map(report.forecast_text) else "")
  }

  io.write_stdout(output)
  board.passes()
}

fn main() -> u8 {
  claim if run returned true { result == 0 }
  claim if run returned false { result == 1 }
  claim if run failed _ { result == 2 }

  options = cli.read<Options>("reflow") catch e { return cli.report(e) }
  passes = run(options) catch failure {
    return match failure {
      Refusal(refusal) => io.report(2, "reflow: {system.unquoted_line(refusal.message)}")
      io.Error(e) => io.report(2, "reflow: {e}")
    }
  }

  if passes { 0 } else { 1 }
}
