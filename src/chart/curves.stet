// The temperatures against time, over the oven's zones and the solder's levels.
import markup
import /src/boards { Board }
import /src/ovens
import /src/predictions
import /src/probes { Probe }
import /src/solders { Solder }
import /src/traces { Reading }
import /src/units { Amount, number_text }
import ./drawing {
  Panel, Point, Scale, box, dot, group, label, line, margin, plot_left, plot_right, polyline,
}

const top = 42.0
const bottom = 432.0

data Axes { time: Scale, heat: Scale }

fn Axes.point(self, reading: Reading) -> Point {
  Point { x: @time.at(reading.time), y: @heat.pinned(reading.temperature) }
}

pub fn time_scale(board: Board) -> Scale {
  end: Amount = max(board.log_end, ovens.exit_time(board.setup.passage))
  Scale { low: 0, high: max(end, 1), from: plot_left, to: plot_right }
}

// Spikes and loose probes don't stretch the scale, since they can read anything.
fn heat_scale(board: Board, predicted: Board?) -> Scale {
  solder = board.setup.solder
  var low: Amount = min(0, min(solder.soak.from_c, solder.peak.min_c))
  var high: Amount = max(solder.melting_c, solder.peak.max_c)
  for visit in board.setup.passage {
    low = min(low, visit.zone.set_c)
    high = max(high, visit.zone.set_c)
  }

  stretch(edit low, edit high, board)
  if predicted is some(run) { stretch(edit low, edit high, run) }
  Scale { low, high: high + 20, from: bottom, to: top }
}

// Widens a range of temperatures to hold the usable probes' curves.
fn stretch(edit low: Amount, edit high: Amount, board: Board) {
  for probe in board.probes {
    profile = probe.profile else continue
    high = max(high, profile.peak.temperature)
    for reading in profile.trace { low = min(low, reading.temperature) }
  }
}

// Shades every other zone, from `from` down to `to`.
pub fn zone_stripes(board: Board, from: F64, to: F64) -> Html {
  time = time_scale(board)
  var parts = List<Html>()
  for index, visit in board.setup.passage {
    class = if index % 2 == 0 { "zone" } else { "zone even" }
    parts.push(box(time.at(visit.spell.start), from, time.at(visit.spell.end), to, class))
  }

  Html.join(parts)
}

// A heading for each zone, tinted by its setting, and a line at that temperature.
fn zone_settings(board: Board, axes: Axes) -> Html {
  var parts = List<Html>()
  for index, visit in board.setup.passage {
    (left, right) = (axes.time.at(visit.spell.start), axes.time.at(visit.spell.end))
    (middle, y) = ((left + right) / 2.0, axes.heat.at(visit.zone.set_c))
    name = if visit.zone.name.is_empty() { "Zone {index + 1}" } else { visit.zone.name }
    setting = "{number_text(visit.zone.set_c)} °C"
    is_cooling = index > 0
      and board.setup.passage[index..].all(
        later => later.zone.set_c < board.setup.passage[index - 1].zone.set_c
      )
    tint = if visit.zone.set_c > board.setup.solder.melting_c {
      "hot"
    } else if is_cooling {
      "cool"
    } else {
      "warm"
    }

    var shapes: List<Html> = [
      box(left, 0.0, right, top - 4.0, "tab"),
      line(left, y, right, y, "setting"),
    ]
    if drawing.text_width(setting) <= right - left {
      shapes.push(label(middle, 16.0, "middle bold", drawing.shorten(name, right - left - 4.0)))
      shapes.push(label(middle, 31.0, "middle", setting))
    }

    parts.push(group(tint, "{name}, {setting}", shapes))
  }

  Html.join(parts)
}

fn grid(axes: Axes) -> Html {
  var parts = List<Html>()
  for degrees in axes.heat.ticks(10) {
    y = axes.heat.at(degrees)
    parts.push(line(plot_left, y, plot_right, y, "grid"))
    parts.push(label(plot_left - 6.0, y + 4.0, "end quiet", number_text(degrees)))
  }

  for seconds in axes.time.ticks(18) {
    x = axes.time.at(seconds)
    parts.push(line(x, bottom, x, bottom + 5.0, "axis"))
    parts.push(label(x, bottom + 19.0, "middle quiet", number_text(seconds)))
  }

  parts.push(line(plot_left, bottom, plot_right, bottom, "axis"))
  parts.push(label(plot_left - 6.0, top - 10.0, "end quiet", "°C"))
  parts.push(label(plot_left - 16.0, bottom + 19.0, "end quiet", "seconds"))
  Html.join(parts)
}

fn solder_levels(board: Board, heat: Scale) -> Html {
  Solder { soak, peak, melting_c, .. } = board.setup.solder
  melting_y = heat.at(melting_c)

  // The labels are kept a line apart.
  peak_y = min((heat.at(peak.min_c) + heat.at(peak.max_c)) / 2.0, melting_y - 16.0)
  soak_y = max((heat.at(soak.from_c) + heat.at(soak.to_c)) / 2.0, melting_y + 16.0)
  Html.join([
    box(plot_left, heat.at(peak.max_c), plot_right, heat.at(peak.min_c), "peak band"),
    box(plot_left, heat.at(soak.to_c), plot_right, heat.at(soak.from_c), "soak band"),
    line(plot_left, melting_y, plot_right, melting_y, "melting"),
    label(
      margin,
      peak_y + 4.0,
      "peak-words",
      "Peak {number_text(peak.min_c)}–{number_text(peak.max_c)} °C",
    ),
    label(margin, melting_y + 4.0, "molten-words", "Melts at {number_text(melting_c)} °C"),
    label(
      margin,
      soak_y + 4.0,
      "soak-words",
      "Soak {number_text(soak.from_c)}–{number_text(soak.to_c)} °C",
    ),
  ])
}

// Keeps the highest and the lowest point in each column of pixels, so that a long log makes a small
// file with the same outline.
fn thinned(points: [Point]) -> List<Point> {
  var kept = List<Point>()
  for column in points.chunks_by(point => point.x.to_int_clamped(0, 10_000)) {
    highest = column.find_min_by(point => point.y) else panic("a chunk isn't empty")
    lowest = column.find_max_by(point => point.y) else panic("a chunk isn't empty")
    kept.push(column[min(highest, lowest)])
    if highest != lowest { kept.push(column[max(highest, lowest)]) }
  }

  kept
}

fn curve(readings: [Reading], axes: Axes, class: Str) -> Html {
  polyline(thinned(readings.map(reading => axes.point(reading))), class)
}

data Spot { left: F64, right: F64, baseline: F64 }

// Finds room in the plot for a caption, as near as it can to where it's wanted.
fn free_spot(x: F64, y: F64, width: F64, taken: [Spot]) -> Spot? {
  left = min(x, plot_right - width)
  for lines in [0.0, 1.0, 2.0, 3.0, -2.0, -3.0, -4.0] {
    spot = Spot { left, right: left + width, baseline: y + 15.0 * lines }
    is_clear = taken.all(
      other => other.right < spot.left
        or other.left > spot.right
        or (other.baseline - spot.baseline).abs() >= 14.0
    )
    if is_clear and top + 12.0 <= spot.baseline <= bottom - 4.0 { return spot }
  }

  none
}

// Draws what wasn't measured in gray, with a cross where the probe came loose.
fn loose_part(probe: Probe, axes: Axes, edit captions: List<Spot>) -> Html {
  fault = probe.fault else return ""
  shown = probe.readings.filter(reading => not probe.is_usable() or reading.time >= fault.time)
  var parts: List<Html> = [curve(shown, axes, "curve loose")]
  if shown.last_where(reading => reading.time <= fault.time) is some(last) {
    Point { x, y } = axes.point(last)
    words = "{drawing.shorten(probe.name, 130.0)} came loose"
    parts.push(line(x - 5.0, y - 5.0, x + 5.0, y + 5.0, "cross"))
    parts.push(line(x - 5.0, y + 5.0, x + 5.0, y - 5.0, "cross"))
    if free_spot(x + 9.0, y + 19.0, drawing.text_width(words), captions) is some(spot) {
      parts.push(label(spot.left, spot.baseline, "halo", words))
      captions.push(spot)
    }
  }

  group("gray", probe.name, parts)
}

fn usable_part(probe: Probe, color: Str, axes: Axes) -> Html {
  profile = probe.profile else return ""
  peak = axes.point(profile.peak)
  var parts: List<Html> = [curve(profile.trace, axes, "curve"), dot(peak.x, peak.y, 4.5, "mark")]
  for spike in thinned(probe.spikes.map(reading => axes.point(reading))) {
    parts.push(dot(spike.x, spike.y, 3.0, "spike"))
  }

  group(color, probe.name, parts)
}

// The zones are drawn as they were logged, so each reading goes back to when the logged board was
// at the same place.
fn predicted_part(board: Board, predicted: Board, index: Size, axes: Axes) -> Html {
  probe = predicted.probes[index]
  profile = probe.profile else return ""
  points = profile.trace.map(reading => Point {
    x: axes.time.at(predictions.time_at_same_place(reading.time, predicted.setup, board.setup)),
    y: axes.heat.pinned(reading.temperature),
  })

  color = drawing.probe_color(board.probes, index)
  group(color, "{probe.name}, predicted", [polyline(thinned(points), "curve predicted")])
}

pub fn panel(board: Board, predicted: Board? = none) -> Panel {
  axes = Axes { time: time_scale(board), heat: heat_scale(board, predicted) }
  var parts: List<Html> = [
    zone_stripes(board, top, bottom),
    solder_levels(board, axes.heat),
    grid(axes),
    zone_settings(board, axes),
  ]

  if predicted is some(run) {
    for index in 0..run.probes.size { parts.push(predicted_part(board, run, index, axes)) }
  }

  for index, probe in board.probes {
    parts.push(usable_part(probe, drawing.probe_color(board.probes, index), axes))
  }

  var captions = List<Spot>()
  for probe in board.probes { parts.push(loose_part(probe, axes, edit captions)) }
  Panel { body: Html.join(parts), height: bottom + 30.0 }
}

test "thinning keeps each column's extremes, in order" {
  points =
    [(1.0, 5.0), (1.2, 9.0), (1.4, 6.0), (1.6, 2.0), (2.0, 4.0)].map(((x, y)) => Point { x, y })
  expect thinned(points) == [points[1], points[3], points[4]]
}

test "a caption moves down to clear another" {
  taken = [Spot { left: 300.0, right: 400.0, baseline: 200.0 }]
  expect free_spot(350.0, 200.0, 100.0, taken)?.baseline == 215.0
  expect free_spot(450.0, 200.0, 100.0, taken)?.baseline == 200.0
}
