// The numbers and sentences that the report and the chart share.
import ./boards { Board, Finding }
import ./faults { Fault }
import ./limits { Kind, Measurement, Range }
import ./ovens { Oven }
import ./predictions { Obstacle }
import ./probes { Probe }
import ./units { Amount, number_text }

// Whether `a` and `b` are both below `limit`, both on it or both above it.
fn is_same_side(a: Amount, b: Amount, limit: Amount) -> Bool {
  (a < limit) == (b < limit) and (a > limit) == (b > limit)
}

// Returns the value as it's shown, and its decimal places. It gets more than usual if rounding
// would move it onto a limit or across one.
fn rounded(measurement: Measurement) -> (Amount, Int) {
  claim measurement.allowed.has(result.0) == measurement.allowed.has(measurement.value)

  Measurement { value, allowed, .. } = measurement
  for places in measurement.kind.places..Amount.places {
    near = value.round(places, :half_up) else panic("a measurement is far from overflowing")
    if is_same_side(near, value, allowed.low()) and is_same_side(near, value, allowed.max) {
      return (near, places)
    }
  }

  (value, Amount.places)
}

fn with_places(amount: Amount, places: Int) -> Text {
  text = amount.text()
  text[..text.size - (Amount.places - places)]
}

pub fn value(measurement: Measurement) -> Text {
  (amount, places) = rounded(measurement)
  "{if measurement.is_partial { "≥ " } else { "" }}{with_places(amount, places)}"
}

pub fn range(allowed: Range, kind: Kind) -> Text {
  some(least) = allowed.min else return "up to {number_text(allowed.max)} {kind.unit}"
  "{number_text(least)} to {number_text(allowed.max)} {kind.unit}"
}

// Says how far a measurement is from its nearest limit, as in "1.5 s under the maximum of 90 s".
fn margin(measurement: Measurement) -> Text {
  nearest = measurement.margin()
  (amount, places) = rounded(measurement)
  unit = measurement.kind.unit
  limit = "the {nearest.side.name} of {number_text(nearest.limit)} {unit}"
  if amount == nearest.limit { return "right on {limit}" }
  distance = (amount - nearest.limit).abs()
  digits = if distance.round(places, :down) == distance {
    with_places(distance, places)
  } else {
    number_text(distance)
  }

  "{digits} {unit} {if amount > nearest.limit { "over" } else { "under" }} {limit}"
}

const tightest_label: Str = "Tightest:"

// Names the tightest measurement, if anything was measured.
pub fn tightest_sentence(board: Board) -> Text? {
  claim if result is some(sentence) and board.probes.all(each => not each.name.has('\n')) {
    not sentence.has('\n')
  }

  Finding { probe, measurement } = try board.tightest()
  "{tightest_label} {board.probes[probe].name}, {measurement.kind.title} {value(measurement)} {measurement.kind.unit}, {margin(measurement)}."
}

// This goes by the measurement's own gauge, so it needn't name it.
pub fn tightest_caption(measurement: Measurement) -> Text {
  "{tightest_label} {margin(measurement)}"
}

pub fn verdict(board: Board) -> Str {
  if board.passes() { "PASS" } else { "FAIL" }
}

// Gives the reason for the verdict.
pub fn reason(board: Board) -> Text {
  usable = board.probes.count(probe => probe.is_usable())
  missed = board.findings().count(found => not found.measurement.is_met())
  if usable == 0 { return "No probe is usable." }
  if missed > 0 {
    return "{missed} of {board.findings().size} measurements {if missed == 1 { "misses its limit" } else { "miss their limits" }}."
  }

  if usable == 1 {
    "The one usable probe meets every limit."
  } else {
    "All {usable} usable probes meet every limit."
  }
}

// `word` is the verdict, measured or predicted.
pub fn verdict_sentence(board: Board, word: Str) -> Text { "{word}: {reason(board)}" }

// Names the probes that weren't judged, if there are any.
pub fn loose_names(board: Board) -> Text? {
  claim every probe in board.probes {
    probe.is_judged() or (result is some(list) and list.contains(probe.name))
  }

  names = board.probes.filter(probe => not probe.is_judged()).map(probe => probe.name)
  proof join_keeps_parts(names.map(name => name.bytes))
  if names.is_empty() { none } else { "Loose, and not judged: {names.join(", ")}." }
}

proof fn join_keeps_parts(parts: [[u8]]) {
  claim every part in parts { parts.join(", ").contains(part) }

  if parts.size > 1 { join_keeps_parts(parts[..parts.size - 1]) }
}

fn when_and_why(fault: Fault) -> Text {
  "{if fault.time > 0 { " at {number_text(fault.time)} s" } else { "" }}: {fault.sign.meaning}"
}

fn loose_note(probe: Probe) -> Text? {
  fault = try probe.fault
  outcome = if probe.is_usable() {
    "That was after the oven, so it's still judged."
  } else if probe.is_judged() {
    "It had already read over a maximum, so that counts."
  } else {
    "It isn't judged."
  }

  "{probe.name} came loose{when_and_why(fault)}. {outcome}"
}

const not_covered: Str = "The log doesn't cover"

// Returns a sentence for each thing about a probe that its numbers don't show.
pub fn notes(probe: Probe) -> List<Text> {
  claim if not probe.name.has('\n') {
    every note in result { not note.has('\n') }
  }

  var sentences = List<Text>()
  if probe.early_fault is some(fault) {
    sentences.push(
      "{probe.name} had trouble{when_and_why(fault)}. That was before the oven, so its readings count from when the board went in."
    )
  }

  if loose_note(probe) is some(note) { sentences.push(note) }
  profile = probe.profile else return sentences
  if probe.spikes.first() is some(spike) {
    which = if probe.spikes.size == 1 {
      "a spike"
    } else {
      "{probe.spikes.size} spikes, starting with one"
    }

    sentences.push(
      "{probe.name} had {which} of {number_text(spike.temperature)} °C at {number_text(spike.time)} s, left out as noise."
    )
  }

  if profile.gaps.max_by(gap => gap.end - gap.start) is some(gap) {
    which = if profile.gaps.size == 1 {
      "a gap in its readings"
    } else {
      "{profile.gaps.size} gaps in its readings, the longest"
    }

    sentences.push(
      "{probe.name} had {which} from {number_text(gap.start)} to {number_text(gap.end)} s. That's longer than the span, so it could hide a faster rise."
    )
  }

  for measurement in profile.measurements {
    if measurement.is_partial {
      sentences.push(
        "{not_covered} all of the {measurement.kind.title} of {probe.name}, so that can't pass."
      )
    }
  }

  if profile.lone_high is some(high) {
    sentences.push(
      "{probe.name} read {number_text(high.temperature)} °C at {number_text(high.time)} s, but one reading alone can't meet the peak's minimum."
    )
  }

  sentences
}

// Returns the notes that a one-line report can't do without. A partial measurement may be the only
// reason for a fail, and `loose_names` doesn't have a loose probe that's judged.
pub fn essential_notes(probe: Probe) -> List<Text> {
  claim every note in result { notes(probe).has(note) }
  claim every note in notes(probe) {
    if note.starts_with("The log doesn't cover") { result.has(note) }
  }

  // A loose probe that has a say in the verdict is never passed over in silence.
  claim if probe.fault is not none and probe.is_judged() {
    any note in result { note.starts_with("{probe.name} came loose") }
  }

  notes(probe).filter(
    note => note.starts_with(not_covered) or (probe.is_judged() and loose_note(probe) == note)
  )
}

pub fn predicted_settings(oven: Oven) -> Text {
  settings = oven.zones.map(zone => number_text(zone.set_c)).join(", ")
  "Predicted for {number_text(oven.belt_cm_per_min)} cm/min, with the zones at {settings} °C:"
}

pub fn predicted_verdict(predicted: Board) -> Text { "WOULD {verdict(predicted)}" }

pub fn no_prediction(obstacle: Obstacle) -> Text {
  why = match obstacle {
    :no_usable_probe => "no probe is usable"
    :partly_measured(name) => "{name} was only partly measured"
    :off_the_zones(name) => "{name} doesn't follow the oven's zones"
    :unmeasurable => "the run would be too short or too extreme to measure"
  }

  "No prediction: {why}."
}
