// A lane for each probe, on the same clock as the curves, that shows the phases that were found.
import markup
import /src/boards { Board }
import /src/probes { Probe }
import /src/profiles { Profile }
import /src/traces { Spell }
import ./curves
import ./drawing { Panel, Scale, box, dot, group, label, line, plot_left }

const lane_height = 24.0
const min_bar_width = 2.0

data Bar { left: F64, right: F64 }

// Spells that would overlap on the page share a bar.
fn bars(spells: [Spell], time: Scale) -> List<Bar> {
  var drawn = List<Bar>()
  for spell in spells {
    left = time.at(spell.start)
    right = max(time.at(spell.end), left + min_bar_width)
    if drawn.last() is some(last) and left <= last.right {
      drawn[drawn.size - 1].right = right
    } else {
      drawn.push(Bar { left, right })
    }
  }

  drawn
}

fn phase(spells: [Spell], time: Scale, y: F64, class: Str) -> Html {
  Html.join(bars(spells, time).map(bar => box(bar.left, y - 7.0, bar.right, y + 7.0, class)))
}

fn profile_marks(profile: Profile, time: Scale, y: F64) -> List<Html> {
  [
    line(
      time.at(profile.trace[0].time),
      y,
      time.at(profile.trace[profile.trace.size - 1].time),
      y,
      "lane",
    ),
    phase(profile.soak, time, y, "soaking"),
    phase(profile.molten, time, y, "molten"),
    phase([profile.warming.spell], time, y, "steepest"),
    dot(time.at(profile.peak.time), y, 4.5, "mark"),
  ]
}

fn lane(probe: Probe, color: Str, time: Scale, y: F64) -> Html {
  var parts: List<Html> = [drawing.name_tag(probe, y)]
  if probe.profile is some(profile) {
    parts.extend(profile_marks(profile, time, y))
  } else {
    words = if probe.is_judged() { "loose, already over a maximum" } else { "loose, not judged" }
    parts.push(label(plot_left + 6.0, y + 4.0, "quiet", words))
  }

  group(color, probe.name, parts)
}

// Explains the marks here, on the curves and on the gauges.
fn key(board: Board, has_prediction: Bool, y: F64) -> Html {
  var parts = List<Html>(), x = plot_left
  var entries: List<(Text, Text)> = [
    ("steepest", "fastest warming"),
    ("soaking", "soak"),
    ("molten", "molten"),
    ("mark", "peak"),
    ("setting", "zone setting"),
  ]

  if board.probes.any(probe => probe.is_usable() and not probe.spikes.is_empty()) {
    entries.push(("spike", "spike, left out"))
  }

  if has_prediction {
    entries.push(("curve predicted", "predicted curve"))
    entries.push(("hollow", "predicted measurement"))
  }

  for (class, words) in entries {
    parts.push(match class {
      "mark" | "spike" => dot(x + 13.0, y, 4.0, class)
      "setting" | "curve predicted" => line(x, y, x + 18.0, y, class)
      "hollow" => drawing.diamond(x + 11.0, y)
      else => box(x + 6.0, y - 6.0, x + 18.0, y + 6.0, class)
    })

    parts.push(label(x + 24.0, y + 4.0, "quiet", words))
    x += 44.0 + drawing.text_width(words)
  }

  group("gray", "Key", parts)
}

pub fn panel(board: Board, has_prediction: Bool = false) -> Panel {
  time = curves.time_scale(board)
  bottom = lane_height * F64(board.probes.size)
  var parts: List<Html> = [
    curves.zone_stripes(board, 0.0, bottom),
    key(board, has_prediction, bottom + 18.0),
  ]
  for index, probe in board.probes {
    color = drawing.probe_color(board.probes, index)
    parts.push(lane(probe, color, time, lane_height * (F64(index) + 0.5)))
  }

  Panel { body: Html.join(parts), height: bottom + 40.0 }
}

test "each spell has its own bar, unless they'd overlap" {
  spells = [
    Spell { start: 10, end: 20 },
    Spell { start: 30, end: 30.1 },
    Spell { start: 31, end: 40 },
  ]
  expect bars(spells, Scale { low: 0, high: 100, from: 0.0, to: 100.0 })
    == [Bar { left: 10.0, right: 20.0 }, Bar { left: 30.0, right: 40.0 }]
}
