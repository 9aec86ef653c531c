// What leaving one reading out of a group of spans can change, and what it can't.
part of rates

// Only the readings on each side of a span's ends make any difference to it.
proof fn others_make_no_difference(trace: Trace, ends: Ends) {
  claim every other in 0..trace.size {
    ends.from.index <= other <= ends.from.index + 1
      or ends.to.index <= other <= ends.to.index + 1
      or gain(trace, ends, other) == gain(trace, ends, no_reading)
  }
}

proof fn stays_capped(trace: Trace, spans: [Ends], last: Int, rise: Int, higher: Int) {
  require is_capped(trace, spans, last, rise), rise <= higher
  claim is_capped(trace, spans, last, higher)
}

// Whether a span's rise is worked out from the reading at position `reading`.
spec fn rests_on(trace: Trace, ends: Ends, reading: Int) -> Bool {
  reading == ends.from.index
    or reading == ends.to.index
    or (reading == ends.from.index + 1 and trace.get(ends.from.index)?.time != ends.from.time)
    or (reading == ends.to.index + 1 and trace.get(ends.to.index)?.time != ends.to.time)
}

// Noise can't hide a rise that two spans of a group show from separate readings, whatever the rest
// of the trace says.
pub proof fn two_spans_are_never_missed(
  trace: Trace,
  spans: [Ends],
  last: Int,
  rise: Int,
  a: Ends,
  b: Ends,
) {
  require 2 <= last < trace.size, is_capped(trace, spans, last, rise)
  require spans.has(a), trace[last - 2].time <= a.from.time <= trace[last].time
  require spans.has(b), trace[last - 2].time <= b.from.time <= trace[last].time
  require every reading: Int {
    not (rests_on(trace, a, reading) and rests_on(trace, b, reading))
  }

  claim rise >= min(gain(trace, a, no_reading), gain(trace, b, no_reading))
}
