// Tells spikes, which are electrical noise, from the readings that are kept.
part lemmas/sifting

import ./chains { Chain, rank }
import ./solders { Rate }
import ./traces { Reading, is_in_order }
import ./units { Span }

// Nothing is taken for a leap or a spike unless it moves further than the leap rate allows in this.
pub const leap_span: Span = 1

// Whether `reading` is above both `a` and `b`, or below both, by more than the leap rate allows in
// the time to the nearer one, or in a second if that's longer.
spec fn is_far_from(reading: Reading, a: Reading, b: Reading, leap_rate: Rate) -> Bool {
  opaque
  nearer = min((reading.time.units - a.time.units).abs(), (reading.time.units - b.time.units).abs())
  above = reading.temperature.units - max(a.temperature.units, b.temperature.units)
  below = min(a.temperature.units, b.temperature.units) - reading.temperature.units
  beyond = max(above, below)
  beyond > leap_rate.units and 1000 * beyond > leap_rate.units * nearer
}

// Whether a reading is far from its neighbors. The first and the last are compared with the two
// that are nearest.
spec fn stands_out(readings: [Reading], index: Int, leap_rate: Rate) -> Bool {
  opaque
  if readings.size < 3 or not (0 <= index < readings.size) { return false }
  (a, b) = if index == 0 {
    (readings[1], readings[2])
  } else if index == readings.size - 1 {
    (readings[index - 2], readings[index - 1])
  } else {
    (readings[index - 1], readings[index + 1])
  }

  is_far_from(readings[index], a, b, leap_rate)
}

// Those of the first `count` readings that don't stand out, in order.
spec fn searched(readings: [Reading], count: Int, leap_rate: Rate) -> [Reading] {
  claim result.size <= max(count, 0)
  claim every i in 0..count {
    if stands_out(readings, i, leap_rate) { result.size < count }
  }

  if count < 1 or count > readings.size { return [] }
  earlier = searched(readings, count - 1, leap_rate)
  if stands_out(readings, count - 1, leap_rate) { earlier } else { earlier + [readings[count - 1]] }
}

spec fn has_spike(readings: [Reading], leap_rate: Rate) -> Bool {
  any i in 0..readings.size { stands_out(readings, i, leap_rate) }
}

// What's kept when all that stand out are left out together, again and again until none does.
spec fn without_spikes(readings: [Reading], leap_rate: Rate) -> [Reading] {
  decreases readings.size
  claim not has_spike(result, leap_rate)

  if not has_spike(readings, leap_rate) { return readings }
  without_spikes(searched(readings, readings.size, leap_rate), leap_rate)
}

// Whether a reading is within a second of a neighbor, and beyond both by more than a second allows.
// No part could do that, however long ago the other neighbor was.
spec fn is_sudden(before: Reading, reading: Reading, after: Reading, leap_rate: Rate) -> Bool {
  (a, b, level) = (before.temperature.units, after.temperature.units, reading.temperature.units)
  ((reading.time.units - before.time.units).abs() <= 1000
      or (after.time.units - reading.time.units).abs() <= 1000)
    and (level > max(a, b) + leap_rate.units or level < min(a, b) - leap_rate.units)
}

// Whether two readings are no further apart than the leap rate allows in a second.
spec fn agree(a: Reading, b: Reading, leap_rate: Rate) -> Bool {
  (a.temperature.units - b.temperature.units).abs() <= leap_rate.units
}

// However hot two readings in a row are, neither is dropped if they agree with each other.
pub proof fn agreeing_readings_are_kept(readings: [Reading], index: Int, leap_rate: Rate) {
  require 1 <= index < readings.size
  require agree(readings[index - 1], readings[index], leap_rate)
  claim not stands_out(readings, index - 1, leap_rate)
    and not stands_out(readings, index, leap_rate)
}

// The nearer neighbor sets the time for both, so that blank cells can't excuse a wild reading.
fn is_spike(reading: Reading, a: Reading, b: Reading, leap_rate: Rate) -> Bool {
  claim result == is_far_from(reading, a, b, leap_rate)

  (from_a, from_b) = (reading.temperature - a.temperature, reading.temperature - b.temperature)
  if (from_a > 0) != (from_b > 0) { return false }
  distance = min(from_a.abs(), from_b.abs())
  time = min((reading.time - a.time).abs(), (reading.time - b.time).abs())
  i128(distance.units) * 1000 > i128(leap_rate.units) * i128(max(time, leap_span).units)
}

// Those of the first `count` readings that are kept, in order.
spec fn those_kept(readings: [Reading], is_kept: [Bool], count: Int) -> [Reading] {
  claim if 0 <= count <= readings.size and is_kept.size == readings.size {
    result.size == rank(is_kept, count) and every at in 0..count {
      if is_kept[at] {
        rank(is_kept, at) < result.size and result[rank(is_kept, at)] == readings[at]
      }
    }
  }

  if count < 1 or count > readings.size or count > is_kept.size { return [] }
  earlier = those_kept(readings, is_kept, count - 1)
  if is_kept[count - 1] { earlier + [readings[count - 1]] } else { earlier }
}

// Whether the reading at `at` is kept, and stands out among those that are.
spec fn stands_out_among(readings: [Reading], is_kept: [Bool], at: Int, leap_rate: Rate) -> Bool {
  0 <= at < is_kept.size
    and is_kept[at]
    and stands_out(those_kept(readings, is_kept, readings.size), rank(is_kept, at), leap_rate)
}

// Returns those of `suspects` that are spikes among the readings that are kept.
fn find_spikes(readings: [Reading], chain: Chain, suspects: [Int], leap_rate: Rate) -> List<Int> {
  proved require chain.is_kept.size == readings.size
  claim every at: Int {
    result.has(at)
      == (suspects.has(at) and stands_out_among(readings, chain.is_kept, at, leap_rate))
  }

  var spikes = List<Int>()
  for suspect in suspects {
    (a, b) = chain.neighbors(suspect) else continue
    if is_spike(readings[suspect], readings[a], readings[b], leap_rate) { spikes.push(suspect) }
  }

  spikes
}

spec fn keeps_agreeing(readings: [Reading], is_kept: [Bool], leap_rate: Rate) -> Bool {
  is_kept.size == readings.size and every i in 1..readings.size {
    if agree(readings[i - 1], readings[i], leap_rate) { is_kept[i - 1] and is_kept[i] }
  }
}

// Leaves out all the spikes at once, and searches what's kept until there are none. A reading only
// becomes a spike when its neighbors change, so however many searches that takes, all of them
// together cost no more than a few passes.
fn drop_spikes(readings: [Reading], leap_rate: Rate) -> Chain {
  claim result.is_kept.size == readings.size
  claim those_kept(readings, result.is_kept, readings.size) == without_spikes(readings, leap_rate)
  claim keeps_agreeing(readings, result.is_kept, leap_rate)
  claim every at in 0..readings.size {
    if stands_out(readings, at, leap_rate) { not result.is_kept[at] }
  }

  var chain = Chain(readings.size), suspects = List.filled_by(readings.size, at => at)
  proof all_are_kept(readings, chain.is_kept, readings.size)
  loop {
    // Each time around is one search of all that's kept, since every spike is a suspect.
    invariant without_spikes(those_kept(readings, chain.is_kept, readings.size), leap_rate)
      == without_spikes(readings, leap_rate)
    invariant every at in 0..readings.size {
      if stands_out_among(readings, chain.is_kept, at, leap_rate) { suspects.has(at) }
    }

    // No search drops readings that agree, and the first drops all that stand out in the log.
    invariant keeps_agreeing(readings, chain.is_kept, leap_rate)
    invariant every at in 0..readings.size {
      if stands_out(readings, at, leap_rate) and chain.is_kept[at] {
        stands_out_among(readings, chain.is_kept, at, leap_rate)
      }
    }

    spikes = find_spikes(readings, chain, suspects, leap_rate)

    // Looking only at the suspects found every spike.
    prove every at in 0..readings.size {
      spikes.has(at) == stands_out_among(readings, chain.is_kept, at, leap_rate)
    }

    if spikes.is_empty() {
      proof no_spike_is_kept(readings, chain.is_kept, readings.size, leap_rate)
      return chain
    }

    prove has_spike(those_kept(readings, chain.is_kept, readings.size), leap_rate) by {
      prove stands_out_among(readings, chain.is_kept, spikes[0], leap_rate)
    }

    proof agreeing_readings_stay(readings, chain.is_kept, leap_rate)
    spec before = chain
    suspects = chain.drop_all(spikes)
    proof drops_make_a_search(readings, before.is_kept, chain.is_kept, readings.size, leap_rate)
    prove every at in 0..readings.size {
      if stands_out_among(readings, chain.is_kept, at, leap_rate) { suspects.has(at) }
    } by {
      same_neighbors_same_spike(readings, before, chain, at, leap_rate)
    }
  }
}

pub data Sifted { kept: List<Reading>, spikes: List<Reading> }

// Sets spikes aside, so that electrical noise can't be taken for the peak.
pub fn sift(readings: [Reading], leap_rate: Rate) -> Sifted {
  claim result.kept == without_spikes(readings, leap_rate)

  // All the others are spikes, and they're in time order, whichever search found them.
  claim is_permutation(result.kept + result.spikes, readings)
  claim every reading in readings { result.kept.has(reading) or result.spikes.has(reading) }
  claim every reading in result.kept { readings.has(reading) }
  claim every reading in result.spikes { readings.has(reading) }
  claim if is_in_order(readings) { is_in_order(result.spikes) }

  // No reading that's kept is a spike among the others that are kept.
  claim every i in 0..result.kept.size { not stands_out(result.kept, i, leap_rate) }

  // Blank cells on one side of a wild reading don't get it kept.
  claim every i in 1..readings.size - 1 {
    if is_sudden(readings[i - 1], readings[i], readings[i + 1], leap_rate) {
      result.spikes.has(readings[i])
    }
  }

  // However hot two readings in a row are, no search drops either if they agree with each other.
  claim every i in 1..readings.size {
    if agree(readings[i - 1], readings[i], leap_rate) {
      result.kept.has(readings[i - 1]) and result.kept.has(readings[i])
    }
  }

  prove every i in 1..readings.size - 1 {
    if is_sudden(readings[i - 1], readings[i], readings[i + 1], leap_rate) {
      stands_out(readings, i, leap_rate)
    }
  }

  chain = drop_spikes(readings, leap_rate)
  var sifted = Sifted { kept: [], spikes: [] }
  for index, reading in readings {
    invariant is_permutation(sifted.kept + sifted.spikes, readings[..index])
    invariant every at in 0..index {
      if chain.is_kept[at] {
        sifted.kept.has(readings[at])
      } else {
        sifted.spikes.has(readings[at])
      }
    }

    if chain.has(index) { sifted.kept.push(reading) } else { sifted.spikes.push(reading) }
  }

  sifted
}
