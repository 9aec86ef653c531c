// The page's measurements and colors, and the shapes that all its panels use.
import markup
import unicode
import /src/probes { Probe }
import /src/units { Amount }

pub const page_width = 1200.0
pub const margin = 24.0
pub const plot_left = 176.0
pub const plot_right = 1176.0

// A strip of the page, drawn as if its top were at 0.
pub data Panel { body: Html, height: F64 }

// The style sheet has this many colors for probes.
const probe_colors = 10

// Loose probes are all gray, and don't use up a color.
pub fn probe_color(probes: [Probe], index: Size) -> Text {
  if not probes[index].is_usable() { return "gray" }
  "probe-{probes[..index].count(probe => probe.is_usable()) % probe_colors}"
}

pub fn px(coordinate: F64) -> Text { coordinate.to_fixed(1).without_trailing_zeros() }

// Maps the amounts from `low` to `high` onto the pixels from `from` to `to`.
pub data Scale { low: Amount, high: Amount, from: F64, to: F64 } where low < high

pub fn Scale.at(self, value: Amount) -> F64 {
  @from + (@to - @from) * F64(value - @low) / F64(@high - @low)
}

// Like `at`, but a value that's off the scale is drawn at its end.
pub fn Scale.pinned(self, value: Amount) -> F64 { @at(value.clamp(@low, @high)) }

// Returns round numbers along the scale, with at most `steps` between its ends.
pub fn Scale.ticks(self, steps: Int) -> List<Amount> {
  var decade = 1
  loop {
    for step in [decade, 2 * decade, 5 * decade] {
      if step * steps >= (@high - @low).units {
        first = @low.units.ceil_div(step)
        return List.filled_by(
          @high.units.floor_div(step) - first + 1,
          i => Amount.units((first + i) * step),
        )
      }
    }

    decade *= 10
  }
}

// The viewer chooses the font, so this is a slightly generous estimate.
fn letter_width(letter: Char) -> F64 {
  match letter {
    ' ' | '.' | ',' | 'f' | 'i' | 'j' | 'l' | 'r' | 't' => 4.4
    'M' | 'W' | 'm' | 'w' | '…' => 11.5
    'A'..='Z' => 8.6
    else => 7.0 * F64(unicode.char_width(letter))
  }
}

pub fn text_width(words: Str) -> F64 {
  var width = 0.0
  for letter in words.chars { width += letter_width(letter) }
  width
}

// Cuts from the middle, since names often differ only by a number at the end.
pub fn shorten(words: Str, width: F64) -> Text {
  if text_width(words) <= width { return words }
  for columns in reverse 1..(width / 4.0).to_int_clamped(1, 1000) {
    ending = unicode.truncate_start(words, columns / 3, "")
    short = "{unicode.truncate(words, columns - columns / 3, "")}…{ending}"
    if text_width(short) <= width { return short }
  }

  ""
}

// `class` names styles from the page's style sheet.
pub fn label(x: F64, y: F64, class: Str, words: Str) -> Html {
  "<text x='{px(x)}' y='{px(y)}' class='{class}'>{words}</text>\n"
}

pub fn line(x1: F64, y1: F64, x2: F64, y2: F64, class: Str) -> Html {
  "<line x1='{px(x1)}' y1='{px(y1)}' x2='{px(x2)}' y2='{px(y2)}' class='{class}'/>\n"
}

pub fn box(left: F64, top: F64, right: F64, bottom: F64, class: Str) -> Html {
  "<rect x='{px(left)}' y='{px(top)}' width='{px(right - left)}' height='{px(bottom - top)}' class='{class}'/>\n"
}

pub fn dot(x: F64, y: F64, radius: F64, class: Str) -> Html {
  "<circle cx='{px(x)}' cy='{px(y)}' r='{px(radius)}' class='{class}'/>\n"
}

pub data Point { x: F64, y: F64 }

fn point_list(points: [Point]) -> Text {
  points.map(point => "{px(point.x)},{px(point.y)}").join(" ")
}

pub fn polyline(points: [Point], class: Str) -> Html {
  "<polyline points='{point_list(points)}' class='{class}'/>\n"
}

pub fn polygon(points: [Point], class: Str) -> Html {
  "<polygon points='{point_list(points)}' class='{class}'/>\n"
}

// A predicted measurement's mark. It's large enough to show around a measured one at the same
// place.
pub fn diamond(x: F64, y: F64) -> Html {
  corners = [(0.0, -8.0), (8.0, 0.0), (0.0, 8.0), (-8.0, 0.0)]
  polygon(corners.map(((right, down)) => Point { x: x + right, y: y + down }), "hollow")
}

// `color` is a class that sets the color for the styles that use `currentColor`.
pub fn group(color: Str, tooltip: Str, parts: [Html]) -> Html {
  "<g class='{color}'><title>{tooltip}</title>\n{Html.join(parts)}</g>\n"
}

// A probe's name in the left column, after a sample of its curve.
pub fn name_tag(probe: Probe, y: F64) -> Html {
  Html.join([
    line(margin, y, margin + 16.0, y, if probe.is_usable() { "swatch" } else { "curve loose" }),
    label(margin + 22.0, y + 4.0, "", shorten(probe.name, plot_left - margin - 28.0)),
  ])
}

expect Scale { low: 0, high: 340, from: 0.0, to: 1.0 }.ticks(4) == [0, 100, 200, 300]
expect Scale { low: -25, high: 20, from: 0.0, to: 1.0 }.ticks(3) == [-20, 0, 20]
expect shorten("U1 BGA", 124.0) == "U1 BGA"
expect shorten("Thermocouple channel 12", 124.0) == "Thermocoupl…el 12"
