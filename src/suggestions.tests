import ./limits { Measurement, Range }
import ./samples
import ./setups { Setup }
import ./solders

fn change_of(belt_percent: Step, preheat_c: Step, reflow_c: Step) -> Change {
  Change { belt_percent, preheat_c, reflow_c }
}

fn oven_of(belt: Positive, settings: [Celsius]) -> Oven {
  Oven { belt_cm_per_min: belt, zones: settings.map(set_c => Zone { length_cm: 40, set_c }) }
}

expect all_changes().size == 729

test "a zone that isn't above the melting point only changes if it's before the first that is" {
  expect adjusted(oven_of(70, [150, 217, 218, 200, 250, 60]), change_of(-10, 5, -20), 217)
    == oven_of(63, [155, 222, 198, 200, 230, 60])
  expect adjusted(oven_of(70, [150, 217, 60]), change_of(0, 5, -20), 217)
    == oven_of(70, [155, 222, 65])
}

test "the belt's speed is one that an oven file can hold" {
  expect adjusted(oven_of(70.01, [150]), change_of(5, 0, 0), 217) == oven_of(73.511, [150])
  expect adjusted(oven_of(100_000, [150]), change_of(5, 0, 0), 217) is none
}

// A trial whose tightest measurement is `room` under the top of a range that's `width` wide.
fn trial(change: Change, passes: Bool, room: Amount, width: Amount) -> Trial {
  tightest = Measurement {
    kind: :warming,
    value: width - room,
    allowed: Range { min: none, max: width },
  }

  Trial { change, passes, tightest: tightest.margin() }
}

test "passing comes first, then the share of room, then the smallest changes, then the lowest" {
  // One with room to spare can fail on a partial measurement.
  best_first = [
    trial(change_of(20, 20, 20), true, 1, 3),
    trial(change_of(0, 0, 5), true, 10, 60),
    trial(change_of(-5, 5, 0), true, 0.5, 3),
    trial(change_of(0, -10, 0), true, 10, 60),
    trial(change_of(0, 5, -5), true, 0.5, 3),
    trial(change_of(0, 5, 5), true, 10, 60),
    trial(change_of(0, 0, 0), false, 30, 60),
    trial(change_of(0, 0, -5), false, -1, 60),
  ]

  (i, j) = (each(0..8), each(0..8))
  expect best_of([best_first[i], none, best_first[j]]) == best_first[min(i, j)]
}

test "a change that makes no difference isn't suggested" {
  // No zone is above the melting point, so the third change has nothing to act on.
  board = samples.board_of([("U1", samples.lagging_run(20))])
  solder = solders.Solder { ..board.setup.solder, melting_c: 250 }
  cold = Board { ..board, setup: Setup { ..board.setup, solder } }
  fits = predictions.fit_probes(cold)
  trials = [-5, 0, 5].map(reflow_c => trial_of(cold, fits, change_of(0, 5, reflow_c)))
  expect best_of(trials)?.change == change_of(0, 5, 0)
}
