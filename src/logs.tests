import ./samples { trace_of }

test "each column is a probe, and times count from the first row" {
  expect parse("t, U1 ,C4\r\n1800000000,25,26.5\r\n1800000000.5, 25.25 ,27.00000000002\r\n", 2)
    == TemperatureLog {
      rows: [0, 0.5],
      columns: [
        Column { name: "U1", readings: trace_of([(0, 25), (0.5, 25.25)]) },
        Column { name: "C4", readings: trace_of([(0, 26.5), (0.5, 27)]) },
      ],
    }
}

test "semicolons, decimal commas and Latin-1 are understood" {
  log = parse(concat(["s;U1 ", [0xb0], "C\n0;25,5\n0,5;26\n"]), 2)
  expect log.columns == [Column { name: "U1 °C", readings: trace_of([(0, 25.5), (0.5, 26)]) }]
}

test "an open circuit isn't a reading" {
  log = parse("t,U1\n0,25\n1,{each("", "OPEN", "NaN", "-9999")}\n2,27\n", 2)
  expect log.columns[0].readings == trace_of([(0, 25), (2, 27)])
}

test "a mistake is refused with its line" {
  (text, line) = each(
    ("", 1),
    ("t\n0\n", 1),
    ("0,25\n1,26\n", 1),
    ("t,U1, U1\n0,25,25\n", 1),
    ("t,U1,\n0,25,25\n", 1),
    ("t,U1\n", 2),
    ("t,U1\n0,2x5\n", 2),
    ("t,U1\n0,inf\n", 2),
    ("t,U1\n0,1e999\n", 2),
    ("t,U1\nnoon,25\n", 2),
    ("t,U1\n0,25\n1\n", 3),
    ("t,U1\n0,25\n0,26\n", 3),
    ("t,U1\n5,25\n4,26\n", 3),
    ("t,U1\n0,25\n2.001,26\n", 3),
    ("t,U1\n9e15,25\n-9e15,26\n", 3),
  )

  _ = parse(text, 2) catch e {
    expect e.line == line
    return
  }

  panic("it was accepted")
}

type Pause = Amount where 0 < it <= 2
data Row { pause: Pause, cells: [Celsius?; 3] }

test "every cell reaches its own probe at its own time, whichever others are missing" (
  rows: List<Row>,
) {
  separator = each(",", ";", "\t", "|")
  var columns = ["U1", "C4", "J2"].map(name => Column { name, readings: [] }), end: Amount = 0
  var times: List<Seconds> = [0]
  var text = "s,U1,C4,J2\n500,,,\n".replace(",", separator)
  for row in rows {
    end += row.pause
    times.push(end)
    text.add(number_text(500 + end))
    for index, cell in row.cells {
      text.add(separator)
      temperature = cell else continue
      text.add(number_text(temperature))
      columns[index].readings.push(Reading { time: end, temperature })
    }

    text.add("\n")
  }

  expect parse(text, 2) == TemperatureLog { rows: times, columns }
}

// A decimal comma among commas would otherwise give C4 a piece of U1's number.
expect parse("t,U1,C4\n0,25,5,26\n", 2) fails BadLog { line: 2, .. }

test "commas in the names aren't taken for the separator" {
  log = parse("Time, s;U1, °C;C4, °C\n0,0;25,5;26,5\n0,5;26,0;27,0\n", 2)
  expect log.columns == [
    Column { name: "U1, °C", readings: trace_of([(0, 25.5), (0.5, 26)]) },
    Column { name: "C4, °C", readings: trace_of([(0, 26.5), (0.5, 27)]) },
  ]
}

table Mark  | text: Str {
  comma     | ","
  semicolon | ";"
  tab       | "\t"
  bar       | "|"
}

// A column's name has these marks in it.
type Marks = List<Mark> where it.size <= 3
data Heading { marks: Marks }

test "a log is read by its own separator, whichever others are in its names and numbers" (
  separator: Mark,
  has_decimal_commas: Bool,
  headings: [Heading; 3],
  tenths: [u8; 2],
) {
  var header = List<Text>(), names = List<Text>()
  for index, heading in headings {
    name = "P{index}{heading.marks.map(mark => "{mark.text} x").join("")}"
    header.push(if name.contains(separator.text) { "\"{name}\"" } else { name })
    names.push(printf.replace_control_chars(name))
  }

  [a, b] = tenths.map(count => Amount.units(100 * Int(count))) else panic("there are two")
  var rows =
    [[0, a, b], [0.5, b, a]].map(row => row.map(number_text).join(separator.text)).join("\n")
  if has_decimal_commas and separator != :comma { rows = rows.replace(".", ",") }
  expect parse("{header.join(separator.text)}\n{rows}\n", 2).columns == [
    Column { name: names[1], readings: trace_of([(0, a), (0.5, b)]) },
    Column { name: names[2], readings: trace_of([(0, b), (0.5, a)]) },
  ]
}

test "a mistake is reported as it's seen with the log's own separator" {
  expect parse("Time, s;U1, °C\n0,0;25,5\n0,5;26,0\n1,0;hot\n", 2) fails BadLog { line: 4, .. }
  expect parse("s;U1, top; U1, top\n0;25;25\n", 2) fails BadLog { line: 1, .. }
}

test "a bench meter's overload is a missing reading" {
  log = parse("t,U1\n0,25\n1,{each("+9.90000000E+37", "-9.9E37")}\n2,27\n", 2)
  expect log.columns[0].readings == trace_of([(0, 25), (2, 27)])
}

type Exponent = Int where -40 <= it <= 300

test "a number of any size is a reading if it could be a temperature, and is otherwise missing" (
  digits: i8,
  exponent: Exponent,
) {
  number = F64(digits) * 10.0.powi(exponent)
  readings = parse("t,U1\n0,{digits}e{exponent}\n", 2).columns[0].readings
  expect readings.size == if -273.15 <= number <= 100_000.0 { 1 } else { 0 }
  expect readings.all(reading => (F64(reading.temperature) - number).abs() < 0.001)
}
