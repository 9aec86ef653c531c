import ./faults { default_leap_rate }
import ./samples { good_run }
import ./units { Amount }

test "a spike is set aside, and its neighbors aren't" {
  var readings = good_run()
  index = each(0, 1, 210, 339, 340)
  readings[index].temperature += 30
  expect sift(readings, default_leap_rate).spikes == [readings[index]]
}

test "a spike has to be further from both neighbors than the leap rate allows" {
  // Rows that are under a second apart are still allowed a whole second's change.
  (pause, allowed) = each((Amount.units(100), 10), (Amount(1), 10), (Amount(2), 20))
  direction = each(1, -1)
  var readings = List.filled_by(5, i => Reading { time: pause * i, temperature: 100 })
  readings[2].temperature += Amount(allowed * direction)
  expect sift(readings, default_leap_rate).kept == readings
  readings[2].temperature += Amount.units(direction)
  expect sift(readings, default_leap_rate).spikes == [readings[2]]
}

test "the nearer neighbor sets how far a spike has to be, from either" {
  (before, after) = each((2, 7), (7, 2))
  (first, last) = each((100, 95), (95, 100))
  var readings = samples.trace_of([
    (0, Amount(first)),
    (Amount(10 - before), Amount(first)),
    (10, 120),
    (Amount(10 + after), Amount(last)),
    (20, Amount(last)),
  ])
  expect sift(readings, default_leap_rate).kept == readings
  readings[2].temperature += 0.001
  expect sift(readings, default_leap_rate).spikes == [readings[2]]
}

test "a search leaves out all its spikes at once, before the next one looks" {
  // With either of 70 and 130 left out first, the other would be kept.
  readings = samples.trace_of([(0, 135), (1, 135), (2, 70), (3, 130), (4, 65), (5, 65)])
  expect sift(readings, default_leap_rate).spikes == readings[2..4]
}

// A slow model, from the rules in NOTES.md. It searches the whole list each time.
fn slow_kept(readings: [Reading]) -> List<Reading> {
  if readings.size < 3 { return copy readings }
  var kept = List<Reading>()
  for index, reading in readings {
    middle = index.clamp(1, readings.size - 2)
    others = readings[middle - 1..middle + 2].filter(other => other != reading)
    nearer =
      others.map(other => (other.time - reading.time).abs()).min() else panic("there are two")
    allowed = max(nearer, 1) * 10
    if not others.all(other => reading.temperature - other.temperature > allowed)
        and not others.all(other => other.temperature - reading.temperature > allowed) {
      kept.push(reading)
    }
  }

  if kept.size == readings.size { kept } else { slow_kept(kept) }
}

// There are few of each, so that a reading is often right on the edge of being a spike.
type HalfSeconds = Int where 1 <= it <= 5
type Fives = Int where 0 <= it <= 30

test "the spikes agree with the slow model" (steps: List<(HalfSeconds, Fives)>) {
  var readings = List<Reading>(), time: Amount = 0
  for (pause, level) in steps {
    time += Amount.units(500 * pause)
    readings.push(Reading { time, temperature: Amount(5 * level) })
  }

  kept = slow_kept(readings)
  spikes = readings.filter(reading => not kept.has(reading))
  expect sift(readings, default_leap_rate) == Sifted { kept, spikes }
}
