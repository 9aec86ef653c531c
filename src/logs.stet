// Reads a logger's CSV file: a column of seconds, and then a column of degrees for each probe.
import csv
import printf
import ./traces { Reading }
import ./units { Amount, Celsius, Seconds, Span, number_text }

// A probe's readings, without the rows in which it had none.
pub data Column { name: Text, readings: List<Reading> }

// The time of each row, even one whose cells are all blank.
pub type RowTimes = List<Seconds> where it.size > 0 and it.is_sorted()

pub fn end_time(rows: RowTimes) -> Seconds { rows[rows.size - 1] }

// Times count from the first row.
pub data TemperatureLog { rows: RowTimes, columns: List<Column> }

pub data BadLog { line: Int, reason: Text }

const separators: List<csv.Separator> = [',', ';', '\t', '|']

// What loggers write when a thermocouple's circuit is open.
const no_reading: List<Text> = ["", "open", "nan", "n/a"]

// A comma is a decimal point unless it's what separates the cells.
fn parse_number(cell: Str, separator: csv.Separator) -> F64? {
  text = if separator == ',' { Text(cell.trim()) } else { cell.trim().replace(",", ".") }
  number = try text.to_float()
  if number.is_finite() { number } else { none }
}

// Rounds to a thousandth, since loggers often print floats in full. Returns none if it's too large.
fn to_amount(number: F64) -> Amount? { Amount.from_float(number, :half_up) }

fn parse_temperature(cell: Str, separator: csv.Separator, line: Int) -> Celsius? {
  if no_reading.has(cell.trim().lower_ascii()) { return none }
  number = parse_number(cell, separator)
    else fail BadLog { line, reason: "\"{cell}\" isn't a temperature" }

  // Other loggers mark an open circuit with a number that can't be a temperature, such as -9999
  // or 9.9E+37.
  Celsius.of(try to_amount(number))
}

fn parse_header(cells: [Text], separator: csv.Separator) -> List<Column> {
  if cells.size < 2 or parse_number(cells[0], separator) is not none {
    fail BadLog { line: 1, reason: "expected a header that names the time and then each probe" }
  }

  var columns = List<Column>()
  for cell in cells[1..] {
    name = printf.replace_control_chars(cell.trim())
    if name.is_empty() or columns.any(column => column.name == name) {
      fail BadLog { line: 1, reason: "each probe needs a name of its own" }
    }

    columns.push(Column { name, readings: [] })
  }

  columns
}

// Returns what's wrong with a row that comes `pause` after the one before it.
fn pause_problem(pause: Amount, span: Span) -> Text? {
  if pause <= 0 { return "the time has to be later than the row before" }

  // A straight line across a longer pause could hide a rate that's over the limit.
  if pause > span {
    return "this row comes {number_text(pause)} s after the one before, which is too long to measure a rate over {number_text(span)} s"
  }

  none
}

fn parse_rows(text: Str, separator: csv.Separator, span: Span) -> TemperatureLog {
  var rows = csv.named_reader(text, separator)
  var columns = parse_header(rows.names, separator), first: Amount? = none, end: Seconds = 0
  var times = List<Seconds>()
  while rows.next() {
    line = rows.line
    seconds = parse_number(rows.row[0], separator)
      else fail BadLog { line, reason: "\"{rows.row[0]}\" isn't a number of seconds" }
    clock = to_amount(seconds) else fail BadLog { line, reason: "the time is out of range" }
    elapsed = clock.checked_sub(first else clock)
      else fail BadLog { line, reason: "the time is out of range" }
    if first is none {
      first = clock
    } else {
      pause = elapsed.checked_sub(end) else fail BadLog { line, reason: "the time is out of range" }
      if pause_problem(pause, span) is some(reason) { fail BadLog { line, reason } }
    }

    end = Seconds.of(elapsed) else fail BadLog { line, reason: "the time is out of range" }
    times.push(end)
    for index, edit column in columns {
      if parse_temperature(rows.row[index + 1], separator, line) is some(temperature) {
        column.readings.push(Reading { time: end, temperature })
      }
    }
  }

  if first is none { fail BadLog { line: 2, reason: "there are no readings" } }
  TemperatureLog { rows: times, columns }
}

fn parse_text(text: Str, separator: csv.Separator, span: Span) -> TemperatureLog {
  parse_rows(text, separator, span) catch csv.ParseError(e) {
    fail BadLog { line: e.line, reason: "{e.kind.message()}" }
  }
}

// `span` is the time that rates will be measured over.
pub fn parse(source: [u8], span: Span) -> TemperatureLog {
  // A degree sign in a header is often in Latin-1.
  text = if source.utf8() is some(valid) { Text(valid) } else { Text.from_latin1(source) }

  // Commas in both the names and the numbers can mislead the guess, so the others are tried too.
  guess = csv.guess_separator(text)
  var problem: BadLog? = none
  for separator in [guess] + separators.filter(other => other != guess) {
    return parse_text(text, separator, span) catch e {
      // A wrong separator doesn't get past the first row, so a later mistake is the real one.
      if problem is not some(earlier) or e.line > max(earlier.line, 2) { problem = e }
      continue
    }
  }

  fail problem else panic("a separator was tried")
}
