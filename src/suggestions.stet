// Searches the ovens near the logged one for the best predicted run.
import parallel
import ./boards { Board }
import ./lags { Fit }
import ./limits { Margin }
import ./ovens { Oven, Positive, Zone }
import ./predictions { Forecast }
import ./units { Amount, Celsius, nearest }

type Step = Int where -20 <= it <= 20 and it % 5 == 0

// The reflow zones are those set above the melting point, and preheat is all before the first one.
data Change { belt_percent: Step, preheat_c: Step, reflow_c: Step }

fn all_changes() -> List<Change> {
  claim every change: Change { result.has(change) }

  var changes = List<Change>()
  for belt in -4..5 {
    for preheat in -4..5 {
      for reflow in -4..5 {
        changes.push(Change {
          belt_percent: 5 * belt,
          preheat_c: 5 * preheat,
          reflow_c: 5 * reflow,
        })
      }
    }
  }

  changes
}

// Returns none if an oven file couldn't hold the new settings.
fn adjusted(oven: Oven, change: Change, melting_point: Celsius) -> Oven? {
  claim if result is some(changed) { oven.is_comparable_to(changed) }

  belt = Amount.units(nearest(oven.belt_cm_per_min.units * (100 + change.belt_percent), 100))
  first_hot = oven.zones.find_where(zone => zone.set_c > melting_point) else oven.zones.size
  var zones = List<Zone>()
  for index, zone in oven.zones {
    degrees = if index < first_hot {
      change.preheat_c
    } else if zone.set_c > melting_point {
      change.reflow_c
    } else {
      0
    }

    zones.push(Zone { ..zone, set_c: try Celsius.of(zone.set_c + Amount(degrees)) })
  }

  Oven { ..oven, belt_cm_per_min: try Positive.of(belt), zones }
}

fn run_with(board: Board, fits: [Fit?], change: Change) -> Board? {
  oven = try adjusted(board.setup.oven, change, board.setup.solder.melting_c)
  predictions.rerun(board, fits, oven)
}

// All that decides between ovens. A predicted board is too large to keep for each one.
data Trial { change: Change, passes: Bool, tightest: Margin }

fn trial_of(board: Board, fits: [Fit?], change: Change) -> Trial? {
  claim if run_with(board, fits, change) is some(run) and run.tightest() is some(found) {
    result is some(trial)
      and trial.change == change
      and trial.passes == run.passes()
      and trial.tightest == found.measurement.margin()
  } else {
    result is none
  }

  predicted = try run_with(board, fits, change)
  tightest = try predicted.tightest()
  Trial { change, passes: predicted.passes(), tightest: tightest.measurement.margin() }
}

// The lowest wins.
fn Change.tie_breaker(self) -> (Int, Int, Int, Int) {
  size = @belt_percent.abs() + @preheat_c.abs() + @reflow_c.abs()
  (size, @belt_percent, @preheat_c, @reflow_c)
}

fn Trial.is_better_than(self, other: Trial) -> Bool {
  claim {
    (mine, theirs) = (@tightest, other.tightest)
    lead = mine.room.units * theirs.width.units - theirs.room.units * mine.width.units
    result
      == if @passes != other.passes {
        @passes
      } else {
        lead > 0 or (lead == 0 and @change.tie_breaker() < other.change.tie_breaker())
      }
  }

  if @passes != other.passes { return @passes }
  if other.tightest.is_tighter_than(@tightest) { return true }
  if @tightest.is_tighter_than(other.tightest) { return false }
  @change.tie_breaker() < other.change.tie_breaker()
}

fn best_of(trials: [Trial?]) -> Trial? {
  claim trials.has(result) or result is none
  claim every tried in trials {
    if tried is some(trial) { result is some(best) and not trial.is_better_than(best) }
  }

  var best: Trial? = none
  for tried in trials {
    trial = tried else continue
    if best is not some(other) or trial.is_better_than(other) { best = trial }
  }

  best
}

fn best_trial(board: Board, fits: [Fit?]) -> Trial? {
  claim if result is some(best) { trial_of(board, fits, best.change) == best }

  // No oven that's tried is better than the one that's chosen.
  claim every change: Change {
    if trial_of(board, fits, change) is some(trial) {
      result is some(best) and not trial.is_better_than(best)
    }
  }

  // If any of them would pass, so would the one that's chosen.
  claim every change: Change {
    if trial_of(board, fits, change) is some(trial) and trial.passes {
      result is some(best) and best.passes
    }
  }

  best_of(parallel.map(all_changes(), change => trial_of(board, fits, change)))
}

// Returns none if no oven's run can be measured.
fn best_run(board: Board, fits: [Fit?]) -> Board? {
  claim if result is some(run) {
    board.setup.oven.is_comparable_to(run.setup.oven)
      and predictions.rerun(board, fits, run.setup.oven) == run
  }

  claim if best_trial(board, fits) is some(chosen) {
    result is not none and result == run_with(board, fits, chosen.change)
  } else {
    result is none
  }

  best = try best_trial(board, fits)
  run_with(board, fits, best.change)
}

pub fn suggest(board: Board) -> Forecast {
  // The chosen oven is one that --try accepts, and it then predicts the same.
  claim if result is :predicted(run) {
    board.setup.oven.is_comparable_to(run.setup.oven)
      and predictions.predict(board, run.setup.oven) == result
  }

  claim {
    fits = predictions.fit_probes(board)
    if predictions.find_obstacle(board, fits) is none and best_run(board, fits) is some(run) {
      result == :predicted(run)
    } else {
      result is :withheld(_)
    }
  }

  fits = predictions.fit_probes(board)
  if predictions.find_obstacle(board, fits) is some(obstacle) { return :withheld(obstacle) }
  if best_run(board, fits) is some(predicted) {
    :predicted(predicted)
  } else {
    :withheld(:unmeasurable)
  }
}
