// A model of a part that follows the air around it with a lag, and the lag that suits a probe.
import ./ovens { Passage }
import ./traces { Trace }
import ./units { Amount, Celsius, Seconds, nearest }

// In whole seconds.
pub type Lag = Int where 1 <= it <= 200

// A probe that's further than this from its model, on average, doesn't follow the zones.
const max_mean_difference: Amount = 12

// The air that a part is in from `time` until its next reading.
pub data Exposure { time: Seconds, air: Celsius }

// Returns the model's temperature at each exposure's time.
pub fn model(start: Celsius, exposures: [Exposure], lag: Lag) -> List<Celsius> {
  claim result.size == exposures.size and (result.is_empty() or result[0] == start)
  claim every i in 1..exposures.size {
    earlier = exposures[i - 1]
    earlier.time <= exposures[i].time
      and result[i] == approach(result[i - 1], earlier.air, exposures[i].time - earlier.time, lag)
  }

  var temperatures = List<Celsius>(), temperature = start
  for index, exposure in exposures {
    if index > 0 {
      earlier = exposures[index - 1]
      temperature = approach(temperature, earlier.air, exposure.time - earlier.time, lag)
    }

    temperatures.push(temperature)
  }

  temperatures
}

// Returns a part's temperature after `pause` in `air`.
fn approach(temperature: Celsius, air: Celsius, pause: Seconds, lag: Lag) -> Celsius {
  // It closes pause / (pause + lag) of the distance, to the nearest thousandth with a half going
  // up.
  claim {
    whole = pause.units + 1000 * lag
    miss =
      (result.units - temperature.units) * whole - (air.units - temperature.units) * pause.units
    -whole < 2 * miss <= whole
  }

  // However long the pause, it never overshoots the air or moves away from it.
  claim min(temperature, air) <= result <= max(temperature, air)

  distance = (air - temperature).units
  temperature + Amount.units(nearest(distance * pause.units, pause.units + 1000 * lag))
}

// How a probe followed the logged oven. The lists have an item for each of its readings.
pub data Fit {
  zones: List<Size?>,  // This is none outside the oven.
  lag: Lag,
  modeled: List<Celsius>,
}

// Returns the air in a zone, or outside the oven if that's none.
pub fn air(trace: Trace, passage: Passage, zone: Size?) -> Celsius {
  if zone is some(index) { passage[index].zone.set_c } else { trace[0].temperature }
}

// Returns each reading's time, and the air that it was taken in.
pub fn exposures_of(trace: Trace, passage: Passage) -> List<Exposure> {
  trace.map(reading => Exposure {
    time: reading.time,
    air: air(trace, passage, ovens.zone_at(passage, reading.time)),
  })
}

// Adds up the thousandths of a degree between the readings in the oven and their model.
fn total_difference(trace: Trace, zones: [Size?], exposures: [Exposure], lag: Lag) -> Int {
  modeled = model(trace[0].temperature, exposures, lag)
  var total = 0
  for index, reading in trace {
    if zones[index] is not none { total += (reading.temperature - modeled[index]).units.abs() }
  }

  total
}

// Every lag is compared over the same readings, so the least total difference is the least mean.
fn best_lag(trace: Trace, zones: [Size?], exposures: [Exposure]) -> Lag {
  // No lag comes closer, and no smaller one comes as close.
  claim every other: Lag {
    least = total_difference(trace, zones, exposures, result)
    total = total_difference(trace, zones, exposures, other)
    if other < result { least < total } else { least <= total }
  }

  totals = List.filled_by(200, i => total_difference(trace, zones, exposures, 1 + i))
  1 + (totals.find_min_by(total => total) else panic("there are lags to try"))
}

// Returns none if the probe doesn't follow the oven's zones.
pub fn fit(trace: Trace, passage: Passage) -> Fit? {
  claim {
    zones = trace.map(reading => ovens.zone_at(passage, reading.time))
    exposures = exposures_of(trace, passage)
    lag = best_lag(trace, zones, exposures)
    in_oven = zones.count(zone => zone is not none)
    (result is none)
        == (in_oven == 0 or total_difference(trace, zones, exposures, lag) > 12_000 * in_oven)
      and if result is some(found) {
        found.zones == zones
          and found.lag == lag
          and found.modeled == model(trace[0].temperature, exposures, lag)
      }
  }

  zones = trace.map(reading => ovens.zone_at(passage, reading.time))
  exposures = exposures_of(trace, passage)
  lag = best_lag(trace, zones, exposures)
  in_oven = zones.count(zone => zone is not none)
  total = total_difference(trace, zones, exposures, lag)
  if in_oven == 0 or total > max_mean_difference.units * in_oven { return none }
  Fit { zones, lag, modeled: model(trace[0].temperature, exposures, lag) }
}
