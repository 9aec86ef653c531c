// Why looking only beside the last spikes finds what searching the whole list again would.
part of sifting

proof fn same_neighbors_same_spike(
  readings: [Reading],
  a: Chain,
  b: Chain,
  at: Int,
  leap_rate: Rate,
) {
  require a.is_left.size == readings.size, b.is_left.size == readings.size
  claim if a.neighbors(at) == b.neighbors(at) {
    stands_out_among(readings, a.is_left, at, leap_rate)
      == stands_out_among(readings, b.is_left, at, leap_rate)
  }
}

proof fn all_are_left(readings: [Reading], is_left: [Bool], count: Int) {
  require 0 <= count <= readings.size, is_left.size == readings.size
  require every at in 0..is_left.size { is_left[at] }
  claim those_left(readings, is_left, count) == readings[..count]
  claim every at in 0..=count { rank(is_left, at) == at }

  if count > 0 { all_are_left(readings, is_left, count - 1) }
}

// Dropping just the positions that stand out is one search of the readings that were left.
proof fn drops_make_a_search(
  readings: [Reading],
  before: [Bool],
  after: [Bool],
  count: Int,
  leap_rate: Rate,
) {
  require 0 <= count <= readings.size, before.size == readings.size, after.size == readings.size
  require every at in 0..readings.size {
    after[at] == (before[at] and not stands_out_among(readings, before, at, leap_rate))
  }

  claim those_left(readings, after, count)
    == searched(those_left(readings, before, readings.size), rank(before, count), leap_rate)

  if count > 0 {
    drops_make_a_search(readings, before, after, count - 1, leap_rate)
  }
}

// If no position stands out, none of the readings that are left does.
proof fn no_spike_is_left(readings: [Reading], is_left: [Bool], count: Int, leap_rate: Rate) {
  require 0 <= count <= readings.size, is_left.size == readings.size
  require every at in 0..readings.size { not stands_out_among(readings, is_left, at, leap_rate) }
  claim every i in 0..rank(is_left, count) {
    not stands_out(those_left(readings, is_left, readings.size), i, leap_rate)
  }

  if count > 0 { no_spike_is_left(readings, is_left, count - 1, leap_rate) }
}

// Two readings that agree stay next to each other, so neither ever comes to stand out.
proof fn agreeing_readings_stay(readings: [Reading], is_left: [Bool], leap_rate: Rate) {
  require keeps_agreeing(readings, is_left, leap_rate)
  claim every i in 1..readings.size {
    if agree(readings[i - 1], readings[i], leap_rate) {
      not stands_out_among(readings, is_left, i - 1, leap_rate)
        and not stands_out_among(readings, is_left, i, leap_rate)
    }
  } by {
    if agree(readings[i - 1], readings[i], leap_rate) {
      agreeing_readings_are_kept(
        those_left(readings, is_left, readings.size),
        rank(is_left, i),
        leap_rate,
      )
    }
  }
}
