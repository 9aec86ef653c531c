import ./faults { default_leap_rate }
import ./samples { good_run }
import ./units { Amount }

test "a spike is set aside, and its neighbors aren't" {
  var readings = good_run()
  index = each(0, 1, 210, 339, 340)
  readings[index].temperature += 30
  expect sift(readings, default_leap_rate).spikes == [readings[index]]
}

test "a spike has to be further from both neighbors than the leap rate allows" {
  // Rows that are under a second apart are still allowed a whole second's change.
  (pause, allowed) = each((Amount.units(100), 10), (Amount(1), 10), (Amount(2), 20))
  direction = each(1, -1)
  var readings = List.filled_by(5, i => Reading { time: pause * i, temperature: 100 })
  readings[2].temperature += Amount(allowed * direction)
  expect sift(readings, default_leap_rate).believed == readings
  readings[2].temperature += Amount.units(direction)
  expect sift(readings, default_leap_rate).spikes == [readings[2]]
}

test "the nearer neighbor sets how far a spike has to be, from either" {
  (before, after) = each((2, 7), (7, 2))
  (first, last) = each((100, 95), (95, 100))
  var readings = samples.trace_of([
    (0, Amount(first)),
    (Amount(10 - before), Amount(first)),
    (10, 120),
    (Amount(10 + after), Amount(last)),
    (20, Amount(last)),
  ])
  expect sift(readings, default_leap_rate).believed == readings
  readings[2].temperature += 0.001
  expect sift(readings, default_leap_rate).spikes == [readings[2]]
}
