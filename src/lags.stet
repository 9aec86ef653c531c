// A model of a part that follows the air around it with a lag, and the lag that suits a probe.
import ./ovens { Passage }
import ./traces { Trace }
import ./units { Amount, Celsius, Seconds, nearest }

// In whole seconds.
pub type Lag = Int where 1 <= it <= 200

// A probe that's further than this from its model, on average, doesn't follow the zones.
const max_mean_difference: Amount = 12

// The air that a part is in from `time` until its next reading.
pub data Exposure { time: Seconds, air: Celsius }

// Returns the model's temperature at each exposure's time.
pub fn model(start: Celsius, exposures: [Exposure], lag: Lag) -> List<Celsius> {
  var temperatures = List<Celsius>(), temperature = start
  for index, exposure in exposures {
    if index > 0 {
      earlier = exposures[index - 1]
      temperature = approach(temperature, earlier.air, exposure.time - earlier.time, lag)
    }

    temperatures.push(temperature)
  }

  temperatures
}

// Returns a part's temperature after `pause` in `air`.
fn approach(temperature: Celsius, air: Celsius, pause: Seconds, lag: Lag) -> Celsius {
  // It closes pause / (pause + lag) of the distance, to the nearest thousandth with a half going
  // up.
  claim {
    whole = pause.units + 1000 * lag
    miss =
      (result.units - temperature.units) * whole - (air.units - temperature.units) * pause.units
    -whole < 2 * miss <= whole
  }

  // However long the pause, it never overshoots the air or moves away from it.
  claim min(temperature, air) <= result <= max(temperature, air)

  distance = (air - temperature).units
  temperature + Amount.units(nearest(distance * pause.units, pause.units + 1000 * lag))
}

// How a probe followed the logged oven. The lists have an item for each of its readings.
pub data Fit {
  zones: List<Size?>,  // This is none outside the oven.
  lag: Lag,
  modeled: List<Celsius>,
}

// Returns the air in a zone, or outside the oven if that's none.
pub fn air(trace: Trace, passage: Passage, zone: Size?) -> Celsius {
  if zone is some(index) { passage[index].zone.set_c } else { trace[0].temperature }
}

// Adds up the thousandths of a degree between the readings in the oven and a model of them.
fn total_difference(trace: Trace, zones: [Size?], modeled: [Celsius]) -> Int {
  var total = 0
  for index, reading in trace {
    if zones[index] is not none { total += (reading.temperature - modeled[index]).units.abs() }
  }

  total
}

// Returns none if the probe doesn't follow the oven's zones.
pub fn fit(trace: Trace, passage: Passage) -> Fit? {
  zones = trace.map(reading => ovens.zone_at(passage, reading.time))
  in_oven = zones.count(zone => zone is not none)
  if in_oven == 0 { return none }

  start = trace[0].temperature
  exposures = List.filled_by(trace.size, i => Exposure {
    time: trace[i].time,
    air: air(trace, passage, zones[i]),
  })

  // Every lag is compared over the same readings, so the least total is the least mean.
  var lag: Lag = 1, least = total_difference(trace, zones, model(start, exposures, lag))
  for other in 2..=200 {
    total = total_difference(trace, zones, model(start, exposures, other))
    if total < least { (lag, least) = (other, total) }
  }

  if least > max_mean_difference.units * in_oven { return none }
  Fit { zones, lag, modeled: model(start, exposures, lag) }
}
