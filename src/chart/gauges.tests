import /src/samples { board_of, good_run, loose_run, run_with_peak }
import /src/units { Amount }

fn peak_of(value: Amount) -> Measurement {
  Measurement { kind: :peak, value, allowed: Range { min: 235, max: 250 } }
}

// The peak's range is drawn from 731 to 871.
expect [235, 238, 250, 253].map(value => position(peak_of(Amount(value))).round())
  == [731.0, 759.0, 871.0, 899.0]

test "a mark is inside the band just when its value is in range, and is always on its track" (
  tenths: i16,
) {
  measurement = peak_of(240 + Amount.units(100 * Int(tenths)))
  x = position(measurement)
  expect (731.0 <= x <= 871.0) == measurement.is_met()
  expect 731.0 - overhang <= x <= 871.0 + overhang
}

test "every measurement of every usable probe is drawn, and only the tightest has a ring" {
  board = board_of([("U1", good_run()), ("J2", loose_run()), ("C4", run_with_peak(253))])
  drawn = panel(board).body.into_text()
  expect drawn.count("class='mark'") == 7
  expect drawn.contains("<rect x='894' y='133' width='10' height='10' class='failed'/>")
  expect drawn.count("class='ring'") == 1
  expect drawn.contains("<circle cx='899' cy='138' r='9' class='ring'/>")
  expect drawn.contains(">Tightest: 3.0 °C over the maximum of 250 °C</text>")
}

test "a value that's off its track becomes an arrowhead" {
  expect gauge(peak_of(300), 0.0).text().contains("<polygon points='912,0 ")
  expect gauge(peak_of(100), 0.0).text().contains("<polygon points='690,0 ")
}

fn attribute(element: Str, name: Str) -> F64 {
  rest = element.cut_text(" {name}='").1 else panic("the element has that attribute")
  rest.cut('\'').0.to_float() else panic("it's a number")
}

// Reads a dot, a square or an arrowhead back from the SVG.
fn marked_point(element: Str) -> Point {
  if element.starts_with("<circle") {
    return Point { x: attribute(element, "cx"), y: attribute(element, "cy") }
  }

  if element.starts_with("<rect") {
    return Point { x: attribute(element, "x") + 5.0, y: attribute(element, "y") + 5.0 }
  }

  tip = element.trim_prefix("<polygon points='").cut(' ').0
  [x, y] = tip.split(',').filter_map(number => number.to_float()) else panic("it's an arrowhead")
  Point { x: if x > 871.0 { x - 7.0 } else { x + 7.0 }, y }
}

test "every mark is where its value lies, and the ring is on the one with the least room" (
  runs: samples.Runs,
) {
  drawn = panel(samples.board_of_runs(runs)).body.into_text()
  var tightest: Point? = none, least_room = F64.infinity()
  for index, run in runs {
    rest = drawn.cut_text("<title>P{index}</title>").1 else ""
    marks = rest.cut_text("</g>").0
      .lines()
      .filter(element => element.contains("class='mark'") or element.contains("class='failed'"))

    // Each measurement's column, and how far along its range it is.
    shares: List<(Int, F64)> = match run {
      :peaking(peak) => [
        (0, 2.0 / 3.0),
        (1, 40.0 / 60.0),
        (2, F64(peak - 235) / 15.0),
        (3, 24.0 / 45.0),
      ]
      :dropped(peak) if peak > 250 => [(2, F64(peak - 235) / 15.0)]
      else => []
    }

    // The ranges are 140 wide and 250 apart, from 231.
    expect marks.size == shares.size
    for place, mark in marks {
      (kind, share) = shares[place]
      point = marked_point(mark)
      along = (140.0 * share).clamp(-34.0, 174.0)  // A track ends 34 past its range.
      expect (point.x - (231.0 + 250.0 * F64(kind) + along)).abs() <= 0.05
      expect mark.starts_with("<polygon") == (along != 140.0 * share)
      expect mark.contains("class='mark'") == (0.0 <= share <= 1.0)
      room = (min(share, 1.0 - share) * 15.0).round()  // They're all whole fifteenths.
      if room < least_room { (tightest, least_room) = (point, room) }
    }
  }

  rings = drawn.lines()
    .filter(element => element.contains("class='ring'"))
    .map(ring => marked_point(ring))
  expect rings.size <= 1 and rings.first() == tightest
}

test "each predicted measurement has a hollow mark where it lies, and the rest is as it was" {
  board = board_of([("J2", loose_run()), ("U1", good_run()), ("C4", run_with_peak(244))])
  predicted =
    board_of([("J2", loose_run()), ("U1", run_with_peak(253)), ("C4", run_with_peak(238))])
  lines = panel(board, predicted).body.into_text().lines().map(element => Text(element))
  var rest = List<Text>(), marks = List<Text>(), at = 0
  while at < lines.size {
    if lines[at].contains("<title>Predicted: ") {
      expect lines[at + 1].ends_with("class='hollow'/>")
      marks.push(
        "{lines[at].split('\'').get(1) else ""} {lines[at + 1].split_in(ascii_set("' ")).get(2) else ""}"
      )
      at += 3
    } else {
      rest.push(lines[at])
      at += 1
    }
  }

  // These are the diamonds' top corners. The pointer comes between the rows, for U1's warming rate.
  expect marks.join("; ")
    == [
      "probe-0 324.3,94; probe-0 574.3,94; red 899,94; probe-0 1055.7,94",
      "probe-1 324.3,168; probe-1 574.3,168; probe-1 759,168; probe-1 1055.7,168",
    ].join("; ")
  expect rest.join("\n") == panel(board).body.into_text().trim_end()
}

test "a predicted value that's off its track becomes a hollow arrowhead" {
  expect predicted_mark(peak_of(300), "", 0.0)
    .text()
    .contains("'924,0 913,-6.6 913,6.6' class='hollow'")
  expect predicted_mark(peak_of(100), "", 0.0)
    .text()
    .contains("'678,0 689,6.6 689,-6.6' class='hollow'")
}
