// Tells spikes, which are electrical noise, from the readings that can be believed.
import ./rates { Span }
import ./solders { Rate }
import ./traces { Reading, is_in_order }

// Nothing is taken for a leap or a spike unless it moves further than the leap rate allows in this.
pub const leap_span: Span = 1

// Whether `reading` is above both `a` and `b`, or below both, by more than the leap rate allows in
// the time to the nearer one, or in a second if that's longer.
spec fn is_far_from(reading: Reading, a: Reading, b: Reading, leap_rate: Rate) -> Bool {
  opaque
  nearer = min((reading.time.units - a.time.units).abs(), (reading.time.units - b.time.units).abs())
  above = reading.temperature.units - max(a.temperature.units, b.temperature.units)
  below = min(a.temperature.units, b.temperature.units) - reading.temperature.units
  beyond = max(above, below)
  beyond > leap_rate.units and 1000 * beyond > leap_rate.units * nearer
}

// Whether a reading is far from its neighbors. The first and the last are compared with the two
// that are nearest.
pub spec fn stands_out(readings: [Reading], index: Int, leap_rate: Rate) -> Bool {
  opaque
  if readings.size < 3 or not (0 <= index < readings.size) { return false }
  (a, b) = if index == 0 {
    (readings[1], readings[2])
  } else if index == readings.size - 1 {
    (readings[index - 2], readings[index - 1])
  } else {
    (readings[index - 1], readings[index + 1])
  }

  is_far_from(readings[index], a, b, leap_rate)
}

// The nearer neighbor sets the time for both, so that blank cells can't excuse a wild reading.
fn leaps_away(reading: Reading, a: Reading, b: Reading, leap_rate: Rate) -> Bool {
  claim result == is_far_from(reading, a, b, leap_rate)

  (from_a, from_b) = (reading.temperature - a.temperature, reading.temperature - b.temperature)
  if (from_a > 0) != (from_b > 0) { return false }
  distance = min(from_a.abs(), from_b.abs())
  time = min((reading.time - a.time).abs(), (reading.time - b.time).abs())
  i128(distance.units) * 1000 > i128(leap_rate.units) * i128(max(time, leap_span).units)
}

// A spike is one reading that leaps away, in the same direction, from the two that are next to it.
fn is_spike(readings: [Reading], index: Size, leap_rate: Rate) -> Bool {
  claim if index < readings.size { result == stands_out(readings, index, leap_rate) }

  if readings.size < 3 { return false }
  a = readings[if index == 0 { 2 } else { index - 1 }]
  b = readings[if index == readings.size - 1 { index - 2 } else { index + 1 }]
  leaps_away(readings[index], a, b, leap_rate)
}

// However hot two readings in a row are, neither is dropped if they agree with each other.
pub proof fn agreeing_readings_are_kept(readings: [Reading], index: Int, leap_rate: Rate) {
  require 1 <= index < readings.size
  require (readings[index].temperature.units - readings[index - 1].temperature.units).abs()
    <= leap_rate.units
  claim not stands_out(readings, index - 1, leap_rate)
    and not stands_out(readings, index, leap_rate)
}

pub data Sifted { believed: List<Reading>, spikes: List<Reading> }

// Those of the first `count` readings that stand out, or else those that don't, in order.
spec fn picked(readings: [Reading], count: Int, leap_rate: Rate, are_spikes: Bool) -> [Reading] {
  if count < 1 or count > readings.size { return [] }
  earlier = picked(readings, count - 1, leap_rate, are_spikes)
  if stands_out(readings, count - 1, leap_rate) == are_spikes {
    earlier + [readings[count - 1]]
  } else {
    earlier
  }
}

// Whether a reading is within a second of a neighbor, and beyond both by more than a second allows.
// No part could do that, however long ago the other neighbor was.
spec fn is_sudden(before: Reading, reading: Reading, after: Reading, leap_rate: Rate) -> Bool {
  (a, b, level) = (before.temperature.units, after.temperature.units, reading.temperature.units)
  ((reading.time.units - before.time.units).abs() <= 1000
      or (after.time.units - reading.time.units).abs() <= 1000)
    and (level > max(a, b) + leap_rate.units or level < min(a, b) - leap_rate.units)
}

// Sets spikes aside, so that electrical noise can't be taken for the peak.
pub fn sift(readings: [Reading], leap_rate: Rate) -> Sifted {
  claim result.believed == picked(readings, readings.size, leap_rate, are_spikes: false)
  claim result.spikes == picked(readings, readings.size, leap_rate, are_spikes: true)
  claim every index, reading in readings {
    stands_out(readings, index, leap_rate) or result.believed.has(reading)
  }

  claim every reading in result.believed { readings.has(reading) }
  claim every reading in result.spikes { readings.has(reading) }
  claim if is_in_order(readings) { is_in_order(result.spikes) }

  // No reading that's kept is a spike among the others that are kept.
  claim every i in 0..result.believed.size { not stands_out(result.believed, i, leap_rate) }

  // Blank cells on one side of a wild reading don't get it believed.
  claim every i in 1..readings.size - 1 {
    if is_sudden(readings[i - 1], readings[i], readings[i + 1], leap_rate) {
      result.spikes.has(readings[i])
    }
  }

  var sifted = Sifted { believed: [], spikes: [] }
  for index, reading in readings {
    invariant if is_in_order(readings) {
      is_in_order(sifted.spikes)
        and every spike in sifted.spikes { index > 0 and spike.time <= readings[index - 1].time }
    }

    if is_spike(readings, index, leap_rate) {
      sifted.spikes.push(reading)
    } else {
      sifted.believed.push(reading)
    }
  }

  sifted
}
