import ./samples { good_run, logged }
import ./sifting { sift }

fn fault_of(readings: [Reading]) -> Fault? {
  find_fault(readings, sift(readings, default_leap_rate), 0, 340, 2, default_leap_rate)
}

expect fault_of(good_run()) is none

test "a probe that leaps to the air's temperature, up or down, is loose" {
  var readings = good_run()
  leap = Amount(each(40, -40))
  for edit reading in readings[171..] { reading.temperature += leap }
  expect fault_of(readings) == Fault { sign: :leap, time: 170 }
}

test "a part that warms or cools far too fast isn't excused as loose" {
  expect fault_of(logged([(0, 30), (25, 255), (300, 255), (320, 75), (340, 60)])) is none
}

test "one noisy sample of any size, anywhere, doesn't excuse a probe that's warming too fast" {
  var readings = logged([(0, 30), (40, 230), (340, 60)])
  readings[each(0, 1, 2, 20, 39, 40, 41, 338, 339, 340)].temperature += Amount(
    each(-90, -14, -9, 6, 9, 14, 21, 900)
  )
  expect fault_of(readings) is none
}

test "three spikes in ten seconds are a rattle" {
  var readings = good_run()
  for index in [100, 104, 111] { readings[index].temperature += 30 }
  expect fault_of(readings) is none
  readings[108].temperature -= 30
  expect fault_of(readings) == Fault { sign: :rattle, time: 100 }
}

test "a few missing readings are bridged, but a silence isn't" {
  expect fault_of(good_run().filter(reading => not (100 < reading.time < 105))) is none
  expect fault_of(good_run().filter(reading => not (100 < reading.time < 106)))
    == Fault { sign: :silence, time: 100 }
  expect fault_of(good_run()[..201]) == Fault { sign: :silence, time: 200 }
  expect fault_of(good_run()[20..]) == Fault { sign: :silence, time: 0 }
  expect fault_of([]) == Fault { sign: :silence, time: 0 }
}

test "a probe that stayed outside the oven never warmed" {
  expect fault_of(logged([(0, 24), (340, 27)])) == Fault { sign: :never_warmed, time: 0 }
}

test "a leap has to be faster than the leap rate" {
  expect fault_of(logged([(0, 30), (100, 100), (105, 150), (340, 60)])) is none
  expect fault_of(logged([(0, 30), (100, 100), (105, 151), (340, 60)]))
    == Fault { sign: :leap, time: 101 }
}

test "a probe with two signs came loose at the earlier" {
  leaping = logged([(0, 30), (100, 100), (101, 150), (340, 60)])
  expect fault_of(leaping[..331]) == Fault { sign: :leap, time: 100 }
  expect fault_of(leaping[..51] + leaping[60..]) == Fault { sign: :silence, time: 50 }
}
