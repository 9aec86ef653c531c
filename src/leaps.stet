// The changes that could show a leap. Each is bounded by leaving out every reading at its ends in
// turn, so that one noisy reading can't get a probe called loose.
import ./rises { Place, is_span_start, no_reading, place_of, rise_without, spans_of }
import ./traces { Spell, Trace }
import ./units { Amount, Span }

// The temperature went up by from `least` to `most` during a spell, depending on which reading is
// left out. A fall is negative.
pub data Change { spell: Spell, least: Amount, most: Amount }

fn change_between(trace: Trace, from: Place, to: Place) -> Change {
  claim result.spell.start == from.time and result.spell.end == to.time

  // Whichever reading is the noisy one, the trace still rises this much without it.
  claim every noisy in 0..trace.size {
    result.least <= rise_without(trace, from, to, noisy) <= result.most
  }

  // Both bounds are reached, so they hide no change that every reading agrees on.
  claim {
    choices: [Int; 5] = [no_reading, from.index, from.index + 1, to.index, to.index + 1]
    (any left_out in choices { result.least == rise_without(trace, from, to, left_out) })
      and any left_out in choices { result.most == rise_without(trace, from, to, left_out) }
  }

  rise = rise_without(trace, from, to, left_out: no_reading)
  var least = rise, most = rise
  for left_out in [from.index, from.index + 1, to.index, to.index + 1] {
    other = rise_without(trace, from, to, left_out)
    least = min(least, other)
    most = max(most, other)
  }

  Change { spell: Spell { start: from.time, end: to.time }, least, most }
}

// Returns the change over each span, in order. It's worked out without each reading at its ends,
// and the first has no neighbor to stand in for it, so the spans start at the second.
pub fn changes(trace: Trace, span: Span) -> List<Change> {
  claim every change in result { is_span_start(trace, span, change.spell.start.units) }
  claim every ends in spans_of(trace, span) {
    if ends.from.time >= trace[1].time {
      any change in result { change.spell.start == ends.from.time }
    }
  }

  claim every j in 0..result.size {
    every i in 0..j { result[i].spell.start < result[j].spell.start }
  }

  claim every change in result { change.spell.start >= trace[1].time }
  claim every change in result { change.spell.end - change.spell.start == span }
  claim every change in result {
    change == change_between(
      trace,
      place_of(trace, change.spell.start),
      place_of(trace, change.spell.end),
    )
  }

  spans_of(trace, span)
    .filter(ends => ends.from.index > 0)
    .map(ends => change_between(trace, ends.from, ends.to))
}
