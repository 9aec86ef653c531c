// The ovens and the logs that the scenes give to the program.
import /src/ovens { Oven, Positive, Zone }
import /src/units { Amount, brief }

// `zones` has each one's length in cm and its setting in °C.
pub fn oven_of(belt: Positive, zones: [(Int, Int)]) -> Oven {
  Oven {
    belt_cm_per_min: belt,
    zones: zones.map(((cm, degrees)) => Zone { length_cm: Amount(cm), set_c: Amount(degrees) }),
  }
}

// The hot zone ends at 220 s, and the board leaves at 300 s.
pub fn short_oven() -> Oven { oven_of(60, [(160, 190), (60, 260), (80, 60)]) }

// The hot zone ends at 240 s, and the board leaves at 310 s.
pub fn long_oven() -> Oven { oven_of(60, [(180, 190), (60, 260), (70, 60)]) }

// An oven of 300 cm, whose third zone is set to `reflow_c`.
pub fn four_zones(belt: Positive, reflow_c: Int) -> Oven {
  oven_of(belt, [(60, 130), (100, 185), (70, reflow_c), (70, 70)])
}

pub fn json_of(oven: Oven) -> Text {
  zones = oven.zones.map(
    zone => "\{\"length_cm\": {brief(zone.length_cm)}, \"set_c\": {brief(zone.set_c)}}"
  )
  "\{\"belt_cm_per_min\": {brief(oven.belt_cm_per_min)}, \"zones\": [{zones.join(", ")}]}"
}
