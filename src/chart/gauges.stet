// Every measurement within its allowed range: a row for each probe, and a column for each kind.
// All the ranges are drawn equally wide, so the tightest measurement also looks the tightest.
import markup
import /src/boards { Board }
import /src/limits { Kind, Measurement, Range }
import /src/probes { Probe }
import /src/units { number_text }
import /src/wording
import ./drawing {
  Panel, Point, Scale, box, dot, group, label, line, margin, plot_left, plot_right, polygon,
}

const column_width = (plot_right - plot_left) / 4.0
const range_width = 140.0
const overhang = 34.0  // How far a track goes on past each end of its range.
const top = 74.0
const row_height = 36.0
const pointer_height = 38.0

fn scale_for(kind: Kind, allowed: Range) -> Scale {
  from = plot_left + column_width * F64(Int(kind)) + (column_width - range_width) / 2.0
  Scale { low: allowed.low(), high: allowed.max, from, to: from + range_width }
}

// The allowed range as a band behind all the rows, with a line at each limit.
fn column(kind: Kind, allowed: Range, bottom: F64) -> Html {
  Scale { from, to, .. } = scale_for(kind, allowed)
  var parts: List<Html> = [
    label((from + to) / 2.0, top - 24.0, "middle bold", "{kind.title}, {kind.unit}"),
    box(from, top, to, bottom, "peak band"),
    label(
      from,
      top - 6.0,
      "middle quiet",
      if allowed.min is some(least) { "min {number_text(least)}" } else { "0" },
    ),
    label(to, top - 6.0, "middle quiet", "max {number_text(allowed.max)}"),
    line(to, top, to, bottom, "limit"),
  ]

  if allowed.min is not none { parts.push(line(from, top, from, bottom, "limit")) }
  Html.join(parts)
}

// Returns where a measurement is drawn. One that's far out of range stops at the end of its track.
fn position(measurement: Measurement) -> F64 {
  scale = scale_for(measurement.kind, measurement.allowed)
  scale.at(measurement.value).clamp(scale.from - overhang, scale.to + overhang)
}

fn gauge(measurement: Measurement, y: F64) -> Html {
  scale = scale_for(measurement.kind, measurement.allowed)
  x = position(measurement)
  marker = if measurement.is_met() {
    dot(x, y, 5.5, "mark")
  } else if x == scale.at(measurement.value) {
    box(x - 5.0, y - 5.0, x + 5.0, y + 5.0, "failed")
  } else {
    off_track(x, y, scale, "failed")
  }

  class = if measurement.is_met() { "middle halo" } else { "middle halo bold failed" }
  Html.join([
    line(scale.from - overhang, y, scale.to + overhang, y, "track"),
    marker,
    label(x, y - 13.0, class, wording.value(measurement)),
  ])
}

// An arrowhead says that the value is further out than the track goes.
fn off_track(x: F64, y: F64, scale: Scale, class: Str) -> Html {
  outward = if x > scale.to { 1.0 } else { -1.0 }
  arrowhead(Point { x: x + 7.0 * outward, y }, Point { x: -11.0 * outward, y: 0.0 }, class)
}

fn predicted_mark(measurement: Measurement, color: Str, y: F64) -> Html {
  scale = scale_for(measurement.kind, measurement.allowed)
  x = position(measurement)
  marker = if x == scale.at(measurement.value) {
    drawing.diamond(x, y)
  } else {
    // This goes past the track's end, where a measured arrowhead can't hide it.
    off_track(if x > scale.to { x + 12.0 } else { x - 12.0 }, y, scale, "hollow")
  }

  tooltip = "Predicted: {wording.value(measurement)} {measurement.kind.unit}"
  group(if measurement.is_met() { color } else { "red" }, tooltip, [marker])
}

// A triangle from `tip` to the middle of its base, which is `back` away.
fn arrowhead(tip: Point, back: Point, class: Str) -> Html {
  (x, y) = (tip.x + back.x, tip.y + back.y)
  polygon(
    [
      tip,
      Point { x: x + 0.6 * back.y, y: y + 0.6 * back.x },
      Point { x: x - 0.6 * back.y, y: y - 0.6 * back.x },
    ],
    class,
  )
}

// Rings the tightest measurement, and points to it from a caption below.
fn pointer(measurement: Measurement, y: F64) -> Html {
  x = position(measurement)
  class = if measurement.is_met() { "ink" } else { "failed" }
  words = wording.tightest_caption(measurement)
  half = drawing.text_width(words) / 2.0 + 10.0
  scale = scale_for(measurement.kind, measurement.allowed)
  middle = min((scale.from + scale.to) / 2.0, plot_right - half)
  Html.join([
    dot(x, y, 9.0, "ring"),
    arrowhead(Point { x, y: y + 11.0 }, Point { x: 0.0, y: 10.0 }, class),
    box(middle - half, y + 20.0, middle + half, y + 43.0, class),
    label(middle, y + 36.0, "middle bold paper", words),
  ])
}

fn cell(probe: Probe, kind: Kind, y: F64) -> Html {
  if probe.measurement_of(kind) is some(measurement) { return gauge(measurement, y) }
  label(plot_left + column_width * (F64(Int(kind)) + 0.5), y + 4.0, "middle quiet", "loose")
}

// Only the probes that are judged get a row, so this is empty if there are none.
pub fn panel(board: Board, predicted: Board? = none) -> Panel {
  tightest = board.tightest() else return Panel { body: "", height: 0.0 }
  var rows = List<Html>(), bottom = top
  for index, probe in board.probes {
    if not probe.is_judged() { continue }
    y = bottom + 28.0
    shapes = [drawing.name_tag(probe, y)] + Kind.all.map(kind => cell(probe, kind, y))
    color = drawing.probe_color(board.probes, index)
    rows.push(group(color, probe.name, shapes))
    if predicted is some(run) {
      for each in run.probes[index].measurements() { rows.push(predicted_mark(each, color, y)) }
    }

    bottom += row_height
    if index == tightest.probe {
      rows.push(pointer(tightest.measurement, y))
      bottom += pointer_height
    }
  }

  bottom += 6.0
  var parts: List<Html> = [
    line(margin, 0.0, plot_right, 0.0, "track"),
    label(margin, 25.0, "heading", "Each measurement in its allowed range"),
  ]

  for kind in Kind.all {
    parts.push(column(kind, board.setup.solder.allowed(kind), bottom))
  }

  Panel { body: Html.join(parts + rows), height: bottom + 10.0 }
}
