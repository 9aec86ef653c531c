// The ovens and the logs that the scenes give to the program.
import /src/ovens { Oven, Positive, Zone }
import /src/samples { logged }
import /src/traces { Reading }
import /src/units { Amount, number_text }

// `zones` has each one's length in cm and its setting in °C.
pub fn oven_of(belt: Positive, zones: [(Int, Int)]) -> Oven {
  Oven {
    belt_cm_per_min: belt,
    zones: zones.map(((cm, degrees)) => Zone { length_cm: Amount(cm), set_c: Amount(degrees) }),
  }
}

// The hot zone ends at 220 s, and the board leaves at 300 s.
pub fn short_oven() -> Oven { oven_of(60, [(160, 190), (60, 260), (80, 60)]) }

// The hot zone ends at 240 s, and the board leaves at 310 s.
pub fn long_oven() -> Oven { oven_of(60, [(180, 190), (60, 260), (70, 60)]) }

// An oven of 300 cm, whose third zone is set to `reflow_c`.
pub fn four_zones(belt: Positive, reflow_c: Int) -> Oven {
  oven_of(belt, [(60, 130), (100, 185), (70, reflow_c), (70, 70)])
}

pub fn json_of(oven: Oven) -> Text {
  zones = oven.zones.map(
    zone => "\{\"length_cm\": {number_text(zone.length_cm)}, \"set_c\": {number_text(zone.set_c)}}"
  )
  "\{\"belt_cm_per_min\": {number_text(oven.belt_cm_per_min)}, \"zones\": [{zones.join(", ")}]}"
}

// A run has a reading for each second from 0. This one suits `short_oven`, and ends at 300 s.
pub fn short_run() -> List<Reading> { after_soak([(200, 240), (210, 240), (240, 217), (300, 97)]) }

// Warms at 2 °C/s, soaks until it's 200 °C at 160 s, and then goes through `corners`.
pub fn after_soak(corners: [(Int, Amount)]) -> List<Reading> {
  soak: List<(Int, Amount)> = [(0, 30), (60, 150), (160, 200)]
  logged(soak + corners)
}

// This suits `long_oven`, and ends at 340 s.
pub fn long_run() -> List<Reading> {
  logged([(0, 25), (50, 150), (150, 200), (180, 242), (220, 242), (340, 62)])
}

// Like `long_run`, but it soaks for 130 s, which is too long.
pub fn oversoaked_run() -> List<Reading> {
  logged([(0, 25), (50, 150), (180, 200), (210, 242), (240, 242), (340, 42)])
}

// Simulates a part for 330 s, from 25 °C. The air around it follows the zones with a lag of 6 s,
// and the part follows that air with its own `lag`, so the predictions' model only nearly fits it.
// The scenes' expected numbers depend on each step, down to how the floats round.
pub fn simulated_run(oven: Oven, lag: Int, entry: Int = 0) -> List<Reading> {
  var readings = List<Reading>(), time = 0.0, air = 25.0, part = 25.0
  for second in 0..=330 {
    tenths = (part * 10.0).round().to_int() else panic("it's a mild oven")
    readings.push(Reading { time: Amount(second), temperature: Amount.units(100 * tenths) })
    for _ in 0..10 {
      time = min(time + 0.1, F64(second + 1))
      traveled = (time - F64(entry)) * F64(oven.belt_cm_per_min) / 60.0
      air += (setting_at(oven, traveled) - air) * 0.1 / 6.0
      part += (air - part) * 0.1 / F64(lag)
    }
  }

  readings
}

// The setting at `cm` from the oven's mouth, or 25 °C outside it.
fn setting_at(oven: Oven, cm: F64) -> F64 {
  var end = 0.0
  for zone in oven.zones {
    end += F64(zone.length_cm)
    if 0.0 < cm < end { return F64(zone.set_c) }
  }

  25.0
}

// Two parts that come out too cold from `four_zones(66, 240)`.
pub fn cold_log() -> Text {
  oven = four_zones(66, 240)
  log_of([column("U1", simulated_run(oven, lag: 32)), column("C14", simulated_run(oven, lag: 25))])
}

// A part that's been through `four_zones(60, 252)`. With a lag from 24 to 32 s, it passes.
pub fn passing_run(lag: Int) -> List<Reading> { simulated_run(four_zones(60, 252), lag) }

pub fn passing_log() -> Text { log_of([column("U1", passing_run(lag: 32))]) }

// Puts a wait of `seconds` in front of a run, at its first temperature.
pub fn after_wait(seconds: Int, run: [Reading]) -> List<Reading> {
  List.filled_by(seconds + run.size, second => Reading {
    time: Amount(second),
    temperature: run[max(second - seconds, 0)].temperature,
  })
}

pub data Column { name: Text, run: List<Reading>, from: Int, odd: List<Text> }

// A probe's column in a log. In the rows from the second `from` on, the words of `odd` take the
// place of its readings, with _ for a blank.
pub fn column(name: Str, run: [Reading], from: Int = 0, odd: Str = "") -> Column {
  Column { name, run: copy run, from, odd: odd.words().map(word => word.replace("_", "")) }
}

// A reading is written to a tenth of a degree, and the cells after a run's end are blank.
fn Column.cell(self, second: Int, pause: Int) -> Text {
  if @odd.get((second - @from).floor_div(pause)) is some(word) { return word }
  reading = @run.get(second) else return ""
  number_text(reading.temperature.round(1, :half_even) else panic("it's far from overflowing"))
}

// Has a row every `pause` seconds, until `end` or else until the longest run ends. The first row's
// time is `clock`.
pub fn log_of(columns: [Column], end: Int? = none, pause: Int = 5, clock: Int = 0) -> Text {
  last = end else (columns.map(each => each.run.size - 1).max() else 0)
  var log = "s,{columns.map(each => each.name).join(",")}\n"
  for second in 0..=last by pause {
    log.add("{clock + second},{columns.map(each => each.cell(second, pause)).join(",")}\n")
  }

  log
}
