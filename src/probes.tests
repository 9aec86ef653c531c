import ./samples { example_setup, good_run, logged, probe_of, rows_until }
import ./units { Amount }

// The log ends with the last of `readings`, and has no blank rows.
fn examined(readings: [Reading]) -> Probe { probe_of(readings, samples.rows_of(readings)) }

fn values(probe: Probe) -> List<Amount> {
  profile = probe.profile else return []
  profile.measurements.map(each => each.value)
}

fn missed(probe: Probe) -> List<Kind> {
  profile = probe.profile else panic("the probe is usable")
  profile.measurements.filter(each => not each.is_met()).map(each => each.kind)
}

test "a good run's measurements" {
  expect values(examined(good_run())) == [2, 100, 240, 69]
  expect missed(examined(good_run())).is_empty()
}

test "two spells that are each short enough are too long together" {
  probe = examined(logged([
    (0, 30),
    (60, 150),
    (160, 200),
    (180, 240),
    (226, 217),
    (230, 213),
    (234, 217),
    (257, 240),
    (280, 217),
    (340, 60),
  ]))
  expect values(probe)[3] == 103.5
  expect missed(probe) == [:molten]
}

test "a spike doesn't lift a cold peak into range" {
  var readings =
    logged([(0, 30), (60, 150), (160, 200), (190, 230), (233, 230), (246, 217), (340, 60)])
  readings[210].temperature = 245
  expect values(examined(readings))[2] == 230
  expect examined(readings).spikes == [readings[210]]
}

type ColdPeak = Int where 225 <= it <= 234
type NoiseTime = Int where 195 <= it <= 228
type Noise = Int where -12 <= it <= 30

test "no one noisy sample gets a cold joint's peak into range" (
  peak: ColdPeak,
  second: NoiseTime,
  noise: Noise,
) {
  var readings = samples.run_with_peak(peak)
  readings[second].temperature += Amount(noise)
  expect missed(examined(readings)).has(:peak)
}

test "a log that misses part of a phase can't meet that limit" {
  expect missed(examined(good_run()[..244])) == [:molten]

  // It's solid at the end, but still in a zone that could melt it again.
  expect missed(examined(logged([(0, 30), (60, 150), (130, 200), (150, 240), (210, 210)])))
    == [:molten]

  // It's already soaking at the start.
  expect missed(examined(logged([(0, 160), (80, 200), (120, 240), (166, 217), (340, 60)])))
    == [:warming, :soak]
}

test "a spike hides a row as a blank does" {
  var readings = logged([(0, 30), (10, 50), (13, 57), (60, 150)]) + good_run()[61..]
  _ = readings.remove(11)
  expect not missed(probe_of(readings)).has(:warming)
  readings[11].temperature = 400
  expect missed(probe_of(readings)) == [:warming]
}

type WildTime = Int where 10 <= it <= 330
type Wildness = Int where 11 <= it <= 200  // degrees beyond both neighbors
type Blanks = Int where 0 <= it <= 3

test "a wild reading with blanks on one side is measured as one more blank" (
  second: WildTime,
  wildness: Wildness,
  blanks: Blanks,
) {
  (first, last) = each((second - blanks, second), (second, second + blanks))
  (before, after) = (good_run()[..first], good_run()[last + 1..])
  (a, b) = (before[first - 1].temperature, after[0].temperature)
  temperature = each(max(a, b) + Amount(wildness), min(a, b) - Amount(wildness))
  wild = Reading { time: Amount(second), temperature }
  clean = probe_of(before + after)
  noisy = probe_of(before + [wild] + after)
  expect noisy.spikes == [wild]
  expect noisy.is_usable() and noisy.profile == clean.profile
}

test "two wild readings in a row hide their rows as two blanks do" {
  var readings = logged([(0, 30), (10, 50), (13, 57), (60, 150)]) + good_run()[61..]
  (first, second) = each((400, 200), (200, 400))
  readings[11].temperature = Amount(first)
  readings[12].temperature = Amount(second)
  expect examined(readings).spikes == readings[11..13]
  expect missed(examined(readings)) == [:warming]
}

test "a probe that comes loose in the oven isn't usable" {
  var readings = good_run()
  for edit reading in readings[281..] { reading.temperature = 60 }
  expect examined(readings).fault == Fault { sign: :leap, time: 280 }
  expect not examined(readings).is_usable()
}

test "a probe that's pulled off after the oven is still judged" {
  var readings = good_run()
  for edit reading in readings[326..] { reading.temperature = 25 }
  expect examined(readings).fault == Fault { sign: :leap, time: 325 }
  expect values(examined(readings)) == [2, 100, 240, 69]
}

test "a spike isn't an overrun, and nor is anything after a molten start" {
  var readings = samples.dropped_run(240)
  readings[210].temperature = 300
  expect probe_of(readings).overruns.is_empty()

  (start, overruns) = each((217, 2), (218, 0))
  readings = logged([(0, Amount(start)), (100, 262)])
  expect probe_of(readings).overruns.size == overruns
}

test "a probe that's still molten when it comes loose after the oven has overruns" {
  var readings = logged([(0, 30), (60, 150), (160, 200), (177, 217), (200, 240), (340, 220)])
  for edit reading in readings[326..] { reading.temperature = 25 }
  expect examined(readings).overruns.map(each => (each.kind, each.value)) == [(:molten, 148)]
}

expect examined(logged([(0, 30), (3, 45)])).fault == Fault { sign: :too_few_readings, time: 0 }

// The board waits for 30 s, in which the probe gives `waiting`, and then goes through the oven.
fn examined_after(waiting: [Amount?], run: [Reading]) -> Probe {
  var setup = example_setup(), readings = List<Reading>()
  setup.passage = setup.oven.passage(30) else panic("it's a short oven")
  for second, cell in waiting {
    if cell is some(temperature) { readings.push(Reading { time: Amount(second), temperature }) }
  }

  readings.extend(run.map(reading => Reading { ..reading, time: reading.time + 30 }))
  probe_of(readings, rows_until(370), setup)
}

// A reading, or none, that's repeated for some seconds.
data Stretch { degrees: u8?, seconds: StretchTime }
type StretchTime = Int where 1 <= it <= 8

test "whatever a probe reads before the oven, it's judged on its run" (stretches: List<Stretch>) {
  var waiting = List<Amount?>()
  for stretch in stretches {
    waiting.grow_by(stretch.seconds, stretch.degrees.map(degrees => Amount(Int(degrees))))
  }

  waiting.grow_to(30, 30)
  probe = examined_after(waiting[..30], samples.run_with_peak(262))
  expect probe.fault is none
  expect probe.profile?.peak == Reading { time: 230, temperature: 262 }
}

test "a probe that had trouble before the oven can still pass, or come loose in it" {
  waiting: List<Amount?> = List.filled(8, none) + List.filled(22, some(Amount(30)))
  good = examined_after(waiting, good_run())
  expect good.early_fault == Fault { sign: :silence, time: 0 }
  expect values(good) == [2, 100, 240, 69] and missed(good).is_empty()

  expect examined_after(waiting, samples.loose_run()).fault == Fault { sign: :leap, time: 130 }
}

test "a gap hides warming only if it's longer than the span from the entry on" {
  // The part warms by 10 °C after 28 s, unseen until the first reading of its run.
  waiting = List.filled(29, some(Amount(20)))
  expect missed(examined_after(waiting, good_run()[2..])).is_empty()
  expect missed(examined_after(waiting, good_run()[3..])) == [:warming]

  // With no reading before the gap, only the first one's temperature matters.
  expect missed(examined_after([], good_run()[5..])).is_empty()
}

test "a loose probe's overruns count from the entry if it had trouble before the oven" {
  waiting = List.filled(8, some(Amount(1372))) + List.filled(22, some(Amount(30)))
  expect examined_after(waiting, samples.dropped_run(240)).overruns.is_empty()
  expect examined_after(waiting, samples.dropped_run(262)).overruns.map(each => each.value) == [262]
}

test "a silence that runs on into the oven counts from the entry" {
  expect examined_after([30, 30], good_run()[5..]).fault is none
  expect examined_after([30, 30], good_run()[6..]).fault == Fault { sign: :silence, time: 30 }
}
