// Why looking only beside the last spikes finds what searching the whole list again would.
part of sifting

proof fn same_neighbors_same_spike(
  readings: [Reading],
  a: Chain,
  b: Chain,
  at: Int,
  leap_rate: Rate,
) {
  require a.is_kept.size == readings.size, b.is_kept.size == readings.size
  claim if a.neighbors(at) == b.neighbors(at) {
    stands_out_among(readings, a.is_kept, at, leap_rate)
      == stands_out_among(readings, b.is_kept, at, leap_rate)
  }
}

proof fn all_are_kept(readings: [Reading], is_kept: [Bool], count: Int) {
  require 0 <= count <= readings.size, is_kept.size == readings.size
  require every at in 0..is_kept.size { is_kept[at] }
  claim those_kept(readings, is_kept, count) == readings[..count]
  claim every at in 0..=count { rank(is_kept, at) == at }

  if count > 0 { all_are_kept(readings, is_kept, count - 1) }
}

// Dropping just the positions that stand out is one search of the readings that were kept.
proof fn drops_make_a_search(
  readings: [Reading],
  before: [Bool],
  after: [Bool],
  count: Int,
  leap_rate: Rate,
) {
  require 0 <= count <= readings.size, before.size == readings.size, after.size == readings.size
  require every at in 0..readings.size {
    after[at] == (before[at] and not stands_out_among(readings, before, at, leap_rate))
  }

  claim those_kept(readings, after, count)
    == searched(those_kept(readings, before, readings.size), rank(before, count), leap_rate)

  if count > 0 {
    drops_make_a_search(readings, before, after, count - 1, leap_rate)
  }
}

// If no position stands out, none of the readings that are kept does.
proof fn no_spike_is_kept(readings: [Reading], is_kept: [Bool], count: Int, leap_rate: Rate) {
  require 0 <= count <= readings.size, is_kept.size == readings.size
  require every at in 0..readings.size { not stands_out_among(readings, is_kept, at, leap_rate) }
  claim every i in 0..rank(is_kept, count) {
    not stands_out(those_kept(readings, is_kept, readings.size), i, leap_rate)
  }

  if count > 0 { no_spike_is_kept(readings, is_kept, count - 1, leap_rate) }
}

// Two readings that agree stay next to each other, so neither ever comes to stand out.
proof fn agreeing_readings_stay(readings: [Reading], is_kept: [Bool], leap_rate: Rate) {
  require keeps_agreeing(readings, is_kept, leap_rate)
  claim every i in 1..readings.size {
    if agree(readings[i - 1], readings[i], leap_rate) {
      not stands_out_among(readings, is_kept, i - 1, leap_rate)
        and not stands_out_among(readings, is_kept, i, leap_rate)
    }
  } by {
    if agree(readings[i - 1], readings[i], leap_rate) {
      // They're neighbors among the kept readings too.
      agreeing_readings_are_kept(
        those_kept(readings, is_kept, readings.size),
        rank(is_kept, i),
        leap_rate,
      )
    }
  }
}
