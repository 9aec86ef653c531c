import ./samples { board_of, good_run, loose_run, run_with_peak }

fn tightest_place(board: Board) -> Text {
  tightest = board.tightest() else return "none"
  "{board.probes[tightest.probe].name} {tightest.measurement.kind.name}"
}

test "one probe that misses one limit fails the board" {
  expect board_of([("U1", good_run()), ("C4", run_with_peak(250))]).passes()
  expect not board_of([("U1", good_run()), ("C4", run_with_peak(each(234, 251)))]).passes()
}

test "a loose probe counts neither for nor against the board" {
  board = board_of([("J2", loose_run()), ("U1", run_with_peak(236))])
  expect board.passes()
  expect board.findings().map(finding => finding.probe) == [1, 1, 1, 1]
  expect tightest_place(board) == "U1 peak"
}

test "a board with no usable probe fails" {
  expect not board_of([("J2", loose_run())]).passes()
  expect tightest_place(board_of([("J2", loose_run())])) == "none"
}

test "the tightest is the one that's furthest out, and the first in a tie" {
  expect tightest_place(board_of([("U1", run_with_peak(234)), ("C4", run_with_peak(253))]))
    == "C4 peak"
  expect tightest_place(board_of([("U1", run_with_peak(236)), ("C4", run_with_peak(249))]))
    == "U1 peak"
}
