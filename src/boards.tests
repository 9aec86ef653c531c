import ./logs
import ./samples { board_of, good_run, loose_run, run_with_peak }
import ./units { Amount }

fn tightest_place(board: Board) -> Text {
  tightest = board.tightest() else return "none"
  "{board.probes[tightest.probe].name} {tightest.measurement.kind.name}"
}

test "one probe that misses one limit fails the board" {
  expect board_of([("U1", good_run()), ("C4", run_with_peak(250))]).passes()
  expect not board_of([("U1", good_run()), ("C4", run_with_peak(each(234, 251)))]).passes()
}

test "a loose probe that hadn't read over a maximum counts neither for nor against the board" {
  board = board_of([("J2", loose_run()), ("U1", run_with_peak(236))])
  expect board.passes()
  expect board.findings().map(finding => finding.probe) == [1, 1, 1, 1]
  expect tightest_place(board) == "U1 peak"
}

test "a board with no usable probe fails" {
  expect not board_of([("J2", loose_run())]).passes()
  expect tightest_place(board_of([("J2", loose_run())])) == "none"
}

test "the tightest is the one that's furthest out, and the first in a tie" {
  expect tightest_place(board_of([("U1", run_with_peak(234)), ("C4", run_with_peak(253))]))
    == "C4 peak"
  expect tightest_place(board_of([("U1", run_with_peak(236)), ("C4", run_with_peak(249))]))
    == "U1 peak"
}

test "one noisy sample doesn't get a probe that warms too fast past the verdict" (
  position: u16,
  noise: i8,
) {
  var too_fast = samples.logged([
    (0, 30),
    (10, 70),
    (60, 150),
    (160, 200),
    (200, 240),
    (223, 240),
    (246, 217),
    (340, 60),
  ])
  too_fast[Int(position) % 20].temperature += Amount(Int(noise))
  expect not board_of([("U1", good_run()), ("C4", too_fast)]).passes()
}

test "one noisy sample doesn't get a short burst past the verdict" {
  burst = samples.logged([
    (0, 30),
    (30, 60),
    (34, 76),
    (114, 150),
    (190, 200),
    (220, 242),
    (260, 217),
    (359, 60),
  ])
  good = samples.logged([(0, 30), (60, 150), (160, 200), (200, 240), (246, 217), (359, 60)])

  // 8 °C more at 31 s once made this pass, at 2.5 °C/s.
  var noisy = copy burst
  noisy[each(28..37)].temperature += Amount(each(-40, -8, -2, 0, 2, 8, 40))
  board = board_of([("U1", good), ("C4", noisy)], samples.rows_until(359))
  expect not board.passes()
  expect board.probes[1].profile?.warming.rate == 4
}

type Loss = silence | leap | rattle
type LossTime = Int where 170 <= it <= 300
type Peak = Int where 245 <= it <= 260
type TimeMolten = Int where 80 <= it <= 100

test "however a probe comes loose, the board fails just if it had read over a maximum by then" (
  loss: Loss,
  second: LossTime,
  peak: Peak,
  molten: TimeMolten,
) {
  var readings = samples.logged([
    (0, 30),
    (60, 150),
    (160, 200),
    (177, 217),
    (200, Amount(peak)),
    (177 + molten, 217),
    (340, 60),
  ])

  // What it reads afterward is far too hot, and mustn't count.
  match loss {
    :silence => readings.truncate(second + 1)
    :leap => for edit reading in readings[second + 1..] { reading.temperature += 200 }
    :rattle => for later in [0, 3, 6] { readings[second + later].temperature += 200 }
  }

  before = readings[..if loss == :rattle { second } else { second + 1 }]
  is_over =
    before.any(reading => reading.temperature > 250) or min(before.size - 1 - 177, molten) > 90
  board = board_of([("U1", good_run()), ("Q5", readings)])
  expect board.probes[1].fault?.time == Amount(second)
  expect board.passes() != is_over
}

// What becomes of the row for one second.
type Row = kept | blank | absent
type Start = Int where 48 <= it <= 52
type Step = Int where -1 <= it <= 4

test "warming is partial just when the log starts warm, or a part rose too far out of sight" (
  start: Start,
  hidden: [Row; 4],
  step: Step,
) {
  // The part gains 1 °C each second, and `step` more in the one up to 13 s. Rows from 11 to 14 s
  // may be hidden, so long as they stay within the span of each other.
  var text = "s,U1\n", last_row = 0, heard = (0, start), blanks = 0, is_unseen = start > 50
  for second in 0..=340 {
    degrees = min(start + second + if second >= 13 { step } else { 0 }, 200)
    row = hidden.get(second - 11) else :kept
    if row == :absent and second - last_row < 2 { continue }
    last_row = second
    if row == :kept {
      text.add("{second},{degrees}\n")
      if blanks >= 2 and second - heard.0 > 2 and degrees - heard.1 > 6 { is_unseen = true }
      (heard, blanks) = ((second, degrees), 0)
    } else {
      text.add("{second},\n")
      blanks += 1
    }
  }

  board = examine(logs.parse(text, 2), samples.example_setup())
  expect board.probes[0].measurement_of(:warming)?.is_partial == is_unseen
}
