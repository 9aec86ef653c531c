// Inputs that several modules' tests share.
import ./boards { Board }
import ./faults
import ./logs { Column, RowTimes, TemperatureLog }
import ./ovens { Oven }
import ./probes { Probe }
import ./setups { Setup }
import ./solders
import ./traces { Reading, Trace }
import ./units { Amount }

pub const oven_json: Str = embed "../examples/oven.json"
pub const solder_json: Str = embed "../examples/sac305.json"

// Makes a trace from pairs of seconds and degrees.
pub fn trace_of(points: [(Amount, Amount)]) -> Trace {
  points.map(((time, temperature)) => Reading { time, temperature })
}

// A generated step to the next reading. There are few temperatures, so that readings often tie
// with each other and with a level.
pub data Step { tenths_of_a_second: Pause, tens_of_degrees: Level }
type Pause = Int where 1 <= it <= 5
type Level = Int where 14 <= it <= 23

pub fn trace_of_steps(steps: [Step]) -> Trace {
  var readings: List<Reading> = [Reading { time: 0, temperature: 140 }], time: Amount = 0
  for step in steps {
    time += Amount.units(100 * step.tenths_of_a_second)
    readings.push(Reading { time, temperature: Amount(10 * step.tens_of_degrees) })
  }

  readings
}

// A plain model of the temperature at a moment, in floats.
pub fn degrees_at(trace: Trace, seconds: F64) -> F64 {
  for i in 1..trace.size {
    (a, b) = (trace[i - 1], trace[i])
    if seconds <= F64(b.time) {
      share = (seconds - F64(a.time)) / F64(b.time - a.time)
      return F64(a.temperature) + share * F64(b.temperature - a.temperature)
    }
  }

  F64(trace[trace.size - 1].temperature)
}

// Follows straight lines between pairs of seconds and degrees, with a reading each second.
pub fn logged(corners: [(Int, Amount)]) -> List<Reading> {
  var readings: List<Reading> = [Reading { time: Amount(corners[0].0), temperature: corners[0].1 }]
  for i in 1..corners.size {
    ((start, from), (end, to)) = (corners[i - 1], corners[i])
    for second in start + 1..=end {
      thousandths = from.units + (to - from).units * (second - start) / (end - start)
      readings.push(Reading { time: Amount(second), temperature: Amount.units(thousandths) })
    }
  }

  readings
}

// A log's rows, one each second from 0 to `end`.
pub fn rows_until(end: Int) -> RowTimes { List.filled_by(end + 1, second => Amount(second)) }

// The rows of a log that has no blank among `readings`.
pub fn rows_of(readings: [Reading]) -> RowTimes { readings.map(reading => reading.time) }

// Warms at 2 °C/s, soaks for 100 s, peaks at 240 °C, is molten for 69 s, and ends at 340 s.
pub fn good_run() -> List<Reading> {
  logged([(0, 30), (60, 150), (160, 200), (200, 240), (223, 240), (246, 217), (340, 60)])
}

// The example oven and solder. The last hot zone ends at 240 s, and the board leaves at 317 s.
pub fn example_setup() -> Setup {
  oven = ovens.parse(oven_json)
  Setup {
    solder: solders.parse(solder_json),
    oven,
    passage: oven.passage(0) else panic("it's a short oven"),
    leap_rate: faults.default_leap_rate,
  }
}

// Examines a log with a column for each run. A run is blank in any row that it has no reading for.
pub fn board_of(
  runs: [(Str, List<Reading>)],
  rows: RowTimes = rows_until(340),
  setup: Setup = example_setup(),
) -> Board {
  columns = runs.map(((name, readings)) => Column { name, readings })
  boards.examine(TemperatureLog { rows, columns }, setup)
}

// Examines one probe, which is named U1.
pub fn probe_of(
  readings: [Reading],
  rows: RowTimes = rows_until(340),
  setup: Setup = example_setup(),
) -> Probe {
  probes.examine(Column { name: "U1", readings: copy readings }, rows, setup)
}

// Like `good_run`, but with another peak.
pub fn run_with_peak(peak: Int) -> List<Reading> {
  logged([
    (0, 30),
    (60, 150),
    (160, 200),
    (177, 217),
    (200, Amount(peak)),
    (223, Amount(peak)),
    (246, 217),
    (340, 60),
  ])
}

// Overheats, but only after it has come loose at 100 s.
pub fn loose_run() -> List<Reading> {
  logged([(0, 30), (60, 150), (100, 170), (101, 215), (200, 270), (340, 60)])
}

// Like `run_with_peak`, but its probe drops out at 280 s, in the last cooling zone.
pub fn dropped_run(peak: Int) -> List<Reading> { copy run_with_peak(peak)[..281] }

// A generated probe. Its peak may be in range, outside it, or off the end of its gauge.
pub type Run = loose | peaking(Peak) | dropped(Peak)
type Peak = Int where 228 <= it <= 257
pub type Runs = List<Run> where 1 <= it.size <= 5

// The probes are named P0, P1 and so on.
pub fn board_of_runs(runs: Runs) -> Board {
  numbered_board(runs.map(run => match run {
    :loose => loose_run()
    :peaking(peak) => run_with_peak(peak)
    :dropped(peak) => dropped_run(peak)
  }))
}

pub fn numbered_board(runs: [List<Reading>]) -> Board {
  names = List.filled_by(runs.size, i => "P{i}")
  board_of(List.filled_by(runs.size, i => (names[i][..], runs[i])))
}

// A part that follows the example oven with a lag of `lag` seconds, from 25 °C until 340 s.
pub fn lagging_run(lag: Int) -> List<Reading> {
  passage = example_setup().passage
  var readings = List<Reading>(), thousandths = 25_000
  for second in 0..=340 {
    readings.push(Reading { time: Amount(second), temperature: Amount.units(thousandths) })
    air = passage.first_where(visit => Amount(second) < visit.spell.end)?.zone.set_c else 25
    thousandths += (air.units - thousandths) / (1 + lag)
  }

  readings
}

// The example oven with another belt speed, and with every zone warmer by `degrees`.
pub fn example_oven_with(belt: Amount, degrees: Amount = 0) -> Oven {
  var oven = Oven { ..ovens.parse(oven_json), belt_cm_per_min: belt }
  for index in 0..oven.zones.size { oven.zones[index].set_c += degrees }
  oven
}
