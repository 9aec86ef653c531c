// The ovens and the logs that the scenes give to the program.
import /src/ovens { Oven, Positive, Zone }
import /src/samples { logged }
import /src/traces { Reading }
import /src/units { Amount, brief }

// `zones` has each one's length in cm and its setting in °C.
pub fn oven_of(belt: Positive, zones: [(Int, Int)]) -> Oven {
  Oven {
    belt_cm_per_min: belt,
    zones: zones.map(((cm, degrees)) => Zone { length_cm: Amount(cm), set_c: Amount(degrees) }),
  }
}

// The hot zone ends at 220 s, and the board leaves at 300 s.
pub fn short_oven() -> Oven { oven_of(60, [(160, 190), (60, 260), (80, 60)]) }

// The hot zone ends at 240 s, and the board leaves at 310 s.
pub fn long_oven() -> Oven { oven_of(60, [(180, 190), (60, 260), (70, 60)]) }

// An oven of 300 cm, whose third zone is set to `reflow_c`.
pub fn four_zones(belt: Positive, reflow_c: Int) -> Oven {
  oven_of(belt, [(60, 130), (100, 185), (70, reflow_c), (70, 70)])
}

pub fn json_of(oven: Oven) -> Text {
  zones = oven.zones.map(
    zone => "\{\"length_cm\": {brief(zone.length_cm)}, \"set_c\": {brief(zone.set_c)}}"
  )
  "\{\"belt_cm_per_min\": {brief(oven.belt_cm_per_min)}, \"zones\": [{zones.join(", ")}]}"
}

// A run has a reading for each second from 0. This one suits `short_oven`, and ends at 300 s.
pub fn short_run() -> List<Reading> { after_soak([(200, 240), (210, 240), (240, 217), (300, 97)]) }

// Warms at 2 °C/s, soaks until it's 200 °C at 160 s, and then goes through `corners`.
pub fn after_soak(corners: [(Int, Amount)]) -> List<Reading> {
  soak: List<(Int, Amount)> = [(0, 30), (60, 150), (160, 200)]
  logged(soak + corners)
}

// This suits `long_oven`, and ends at 340 s.
pub fn long_run() -> List<Reading> {
  logged([(0, 25), (50, 150), (150, 200), (180, 242), (220, 242), (340, 62)])
}

// Like `long_run`, but it soaks for 130 s, which is too long.
pub fn oversoaked_run() -> List<Reading> {
  logged([(0, 25), (50, 150), (180, 200), (210, 242), (240, 242), (340, 42)])
}

// Puts a wait of `seconds` in front of a run, at its first temperature.
pub fn after_wait(seconds: Int, run: [Reading]) -> List<Reading> {
  List.filled_by(seconds + run.size, second => Reading {
    time: Amount(second),
    temperature: run[max(second - seconds, 0)].temperature,
  })
}

pub data Column { name: Text, run: List<Reading>, from: Int, odd: List<Text> }

// A probe's column in a log. In the rows from the second `from` on, the words of `odd` take the
// place of its readings, with _ for a blank.
pub fn column(name: Str, run: [Reading], from: Int = 0, odd: Str = "") -> Column {
  Column { name, run: copy run, from, odd: odd.words().map(word => word.replace("_", "")) }
}

// A reading is written to a tenth of a degree, and the cells after a run's end are blank.
fn Column.cell(self, second: Int, pause: Int) -> Text {
  if @odd.get((second - @from).floor_div(pause)) is some(word) { return word }
  reading = @run.get(second) else return ""
  brief(reading.temperature.round(1, :half_even) else panic("it's far from overflowing"))
}

// Has a row every `pause` seconds, until `end` or else until the longest run ends.
pub fn log_of(columns: [Column], end: Int? = none, pause: Int = 5) -> Text {
  last = end else (columns.map(each => each.run.size - 1).max() else 0)
  var log = "s,{columns.map(each => each.name).join(",")}\n"
  for second in 0..=last by pause {
    log.add("{second},{columns.map(each => each.cell(second, pause)).join(",")}\n")
  }

  log
}
