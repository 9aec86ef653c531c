// One probe's readings, and the phases in them. Between two readings, the temperature is taken to
// follow a straight line.
import ./units { Amount, Celsius, Seconds, nearest }

pub data Reading { time: Seconds, temperature: Celsius }

pub type Trace = List<Reading>
  where it.size > 0 and every i in 1..it.size { it[i - 1].time < it[i].time }

pub spec fn is_in_order(readings: [Reading]) -> Bool {
  every j in 0..readings.size {
    every i in 0..j { readings[i].time < readings[j].time }
  }
}

pub proof fn in_order(trace: Trace, earlier: Int, later: Int) {
  require 0 <= earlier <= later < trace.size
  claim trace[earlier].time <= trace[later].time

  if earlier < later { in_order(trace, earlier, later - 1) }
}

// A stretch of time.
pub data Spell { start: Seconds, end: Seconds } where start <= end

pub fn total_time(spells: [Spell]) -> Amount {
  claim result.units == milliseconds_in(spells)

  Amount.units(spells.sum(spell => spell.end.units - spell.start.units))
}

// From `since` to `until`, each stretch that's over `longest` has a reading inside it or is in a
// gap.
spec fn has_every_gap(
  gaps: [Spell],
  trace: Trace,
  since: Seconds,
  until: Seconds,
  longest: Seconds,
) -> Bool {
  every stretch: Spell {
    if since <= stretch.start and stretch.end <= until and stretch.end - stretch.start > longest {
      trace.any(reading => stretch.start < reading.time < stretch.end)
        or gaps.any(gap => gap.start <= stretch.start and stretch.end <= gap.end)
    }
  }
}

// Returns each wait for a reading that's longer than `longest`. Time before `since` doesn't count.
pub fn find_gaps(trace: Trace, since: Seconds, longest: Seconds) -> List<Spell> {
  claim has_every_gap(result, trace, since, trace[trace.size - 1].time, longest)
  claim every gap in result { gap.end - gap.start > longest }

  // Each gap ends on a reading, and a reading ends one just if it was waited for too long.
  claim every gap in result { trace.any(reading => reading.time == gap.end) }
  claim every i in 1..trace.size {
    result.any(gap => gap.end == trace[i].time)
      == (trace[i].time - max(trace[i - 1].time, since) > longest)
  }

  var gaps = List<Spell>(), heard = since
  for at, reading in trace {
    invariant heard == if at == 0 { since } else { max(trace[at - 1].time, since) }
    invariant every gap in gaps { at > 0 and gap.end <= trace[at - 1].time }

    prove every i in 0..at { trace[i].time < reading.time }
    if reading.time - heard > longest { gaps.push(Spell { start: heard, end: reading.time }) }
    heard = max(heard, reading.time)
  }

  gaps
}

// Returns the position of the highest reading, or of the first one if there's a tie.
pub fn find_peak(trace: Trace) -> Size {
  claim result < trace.size
  claim every reading in trace { reading.temperature <= trace[result].temperature }
  claim every i in 0..result { trace[i].temperature < trace[result].temperature }

  trace.find_max_by(reading => reading.temperature) else panic("a trace isn't empty")
}

// Returns the millisecond at which the line from `a` to `b` is nearest to `level`.
fn crossing(a: Reading, b: Reading, level: Celsius) -> Seconds {
  require a.time < b.time, a.temperature != b.temperature
  require min(a.temperature, b.temperature) <= level <= max(a.temperature, b.temperature)
  claim a.time <= result <= b.time
  claim {
    rise = b.temperature.units - a.temperature.units
    miss = (result.units - a.time.units) * rise
      - (b.time.units - a.time.units) * (level.units - a.temperature.units)
    2 * miss.abs() <= rise.abs()
  }

  part = (level - a.temperature).units.abs()
  whole = (b.temperature - a.temperature).units.abs()
  a.time + Amount.units(nearest((b.time - a.time).units * part, whole))
}

// Returns when the line from `a` to `b` is above `level`.
fn part_above(a: Reading, b: Reading, level: Celsius) -> Spell? {
  require a.time < b.time

  match (a.temperature > level, b.temperature > level) {
    (true, true) => Spell { start: a.time, end: b.time }
    (true, false) => Spell { start: a.time, end: crossing(a, b, level) }
    (false, true) => Spell { start: crossing(a, b, level), end: b.time }
    (false, false) => none
  }
}

// Returns when the line from `a` to `b` is from `low` to `high`.
fn part_between(a: Reading, b: Reading, low: Celsius, high: Celsius) -> Spell? {
  require a.time < b.time, low <= high
  claim step_between(a, b, low, high)
    == if result is some(part) { part.end.units - part.start.units } else { 0 }
  claim if result is some(part) { a.time <= part.start and part.end <= b.time }

  if max(a.temperature, b.temperature) < low or min(a.temperature, b.temperature) > high {
    return none
  }

  if a.temperature == b.temperature { return Spell { start: a.time, end: b.time } }
  Spell {
    start: crossing(a, b, a.temperature.clamp(low, high)),
    end: crossing(a, b, b.temperature.clamp(low, high)),
  }
}

// Adds `next` to the last spell if it carries straight on from it, and otherwise starts a new one.
fn add_spell(edit spells: List<Spell>, next: Spell) {
  if spells.last() is some(last) and last.end == next.start {
    spells[spells.size - 1] = Spell { start: last.start, end: next.end }
  } else if next.start < next.end {
    spells.push(next)
  }
}

pub spec fn milliseconds_in(spells: [Spell]) -> Int {
  spells.sum(spell => spell.end.units - spell.start.units)
}

// The milliseconds for which the line from `a` to `b` is above `level`.
spec fn step_above(a: Reading, b: Reading, level: Celsius) -> Int {
  if a.time >= b.time or max(a.temperature, b.temperature) <= level { return 0 }
  if min(a.temperature, b.temperature) > level { return b.time.units - a.time.units }
  crossed = crossing(a, b, level).units
  if a.temperature > level { crossed - a.time.units } else { b.time.units - crossed }
}

// The milliseconds for which the line through the first `count` readings is above `level`.
pub spec fn milliseconds_above(trace: [Reading], count: Int, level: Celsius) -> Int {
  if count < 2 or count > trace.size { return 0 }
  milliseconds_above(trace, count - 1, level)
    + step_above(trace[count - 2], trace[count - 1], level)
}

// Returns every spell above the melting point, in order.
pub fn molten_spells(trace: Trace, melting_point: Celsius) -> List<Spell> {
  // No time above the melting point is left out, and none is counted twice.
  claim milliseconds_in(result) == milliseconds_above(trace, trace.size, melting_point)

  // Solder that never melted gets no credit.
  claim if trace.all(reading => reading.temperature <= melting_point) { result.is_empty() }

  var spells = List<Spell>()
  for i in 1..trace.size {
    invariant milliseconds_in(spells) == milliseconds_above(trace, i, melting_point)

    if part_above(trace[i - 1], trace[i], melting_point) is some(part) {
      add_spell(edit spells, part)
    }
  }

  spells
}

// The milliseconds for which the line from `a` to `b` is below `level`.
spec fn step_below(a: Reading, b: Reading, level: Celsius) -> Int {
  if a.time >= b.time or min(a.temperature, b.temperature) >= level { return 0 }
  if max(a.temperature, b.temperature) < level { return b.time.units - a.time.units }
  crossed = crossing(a, b, level).units
  if a.temperature < level { crossed - a.time.units } else { b.time.units - crossed }
}

spec fn step_between(a: Reading, b: Reading, low: Celsius, high: Celsius) -> Int {
  b.time.units - a.time.units - step_below(a, b, low) - step_above(a, b, high)
}

// The milliseconds up to the reading at `end` that are neither below `low` nor above `high`.
pub spec fn milliseconds_between(trace: [Reading], end: Int, low: Celsius, high: Celsius) -> Int {
  if end < 1 or end >= trace.size { return 0 }
  milliseconds_between(trace, end - 1, low, high)
    + step_between(trace[end - 1], trace[end], low, high)
}

// Whether the reading at `at` and the next are both molten.
spec fn melts_at(trace: [Reading], at: Int, melting_point: Celsius) -> Bool {
  0 <= at < trace.size - 1
    and trace[at].temperature > melting_point
    and trace[at + 1].temperature > melting_point
}

// Whether the soak ends at `end`: at the first of two molten readings in a row, or if no two are,
// at the first peak.
spec fn is_soak_end(trace: [Reading], end: Int, melting_point: Celsius) -> Bool {
  0 <= end < trace.size
    and if (any i in 0..trace.size { melts_at(trace, i, melting_point) }) {
      melts_at(trace, end, melting_point)
        and every i in 0..end { not melts_at(trace, i, melting_point) }
    } else {
      (every i in 0..end { trace[i].temperature < trace[end].temperature })
        and every reading in trace { reading.temperature <= trace[end].temperature }
    }
}

// Returns the position of the reading that ends the way up, and with it the soak.
pub fn find_soak_end(trace: Trace, melting_point: Celsius) -> Size {
  claim is_soak_end(trace, result, melting_point)

  // No one reading ends the soak of a part that goes on to melt: the next one bears it out.
  claim every i in 1..trace.size {
    if min(trace[i - 1].temperature, trace[i].temperature) > melting_point {
      result < i and trace[result + 1].temperature > melting_point
    }
  }

  for at in 0..trace.size - 1 {
    if min(trace[at].temperature, trace[at + 1].temperature) > melting_point { return at }
  }

  find_peak(trace)
}

// Returns every spell from `low` to `high` on the way up, which ends when the solder first melts
// for two readings in a row, or at the peak if it never does. Cooling through the same temperatures
// isn't a soak.
pub fn soak_spells(
  trace: Trace,
  low: Celsius,
  high: Celsius,
  melting_point: Celsius,
) -> List<Spell> {
  require low <= high

  // No time in the soak's range on the way up is left out, and none is counted twice.
  claim milliseconds_in(result)
    == milliseconds_between(trace, find_soak_end(trace, melting_point), low, high)

  // A soak that's too short can't be made up for after the solder has melted, or while it cools.
  claim every spell in result { spell.end <= trace[find_soak_end(trace, melting_point)].time }

  // A part that never got warm enough gets no credit.
  claim if trace.all(reading => reading.temperature < low) { result.is_empty() }

  end = find_soak_end(trace, melting_point)
  var spells = List<Spell>()
  for i in 0..end {
    // The spells so far add up to the time in range so far.
    invariant milliseconds_in(spells) == milliseconds_between(trace, i, low, high)

    if part_between(trace[i], trace[i + 1], low, high) is some(part) {
      add_spell(edit spells, part)
    }
  }

  spells
}
