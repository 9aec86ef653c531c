// Searches the ovens near the logged one for the best predicted run.
import parallel
import ./boards { Board }
import ./lags { Fit }
import ./limits { Margin }
import ./ovens { Oven, Positive, Zone }
import ./predictions { Forecast }
import ./units { Amount, Celsius, nearest }

type Step = Int where -20 <= it <= 20 and it % 5 == 0

// The reflow zones are those set above the melting point, and preheat is all before the first one.
data Change { belt_percent: Step, preheat_c: Step, reflow_c: Step }

fn all_changes() -> List<Change> {
  var changes = List<Change>()
  for belt in -4..5 {
    for preheat in -4..5 {
      for reflow in -4..5 {
        changes.push(Change {
          belt_percent: 5 * belt,
          preheat_c: 5 * preheat,
          reflow_c: 5 * reflow,
        })
      }
    }
  }

  changes
}

// Returns none if an oven file couldn't hold the new settings.
fn adjusted(oven: Oven, change: Change, melting_point: Celsius) -> Oven? {
  belt = Amount.units(nearest(oven.belt_cm_per_min.units * (100 + change.belt_percent), 100))
  first_hot = oven.zones.find_where(zone => zone.set_c > melting_point) else oven.zones.size
  var zones = List<Zone>()
  for index, zone in oven.zones {
    degrees = if index < first_hot {
      change.preheat_c
    } else if zone.set_c > melting_point {
      change.reflow_c
    } else {
      0
    }

    zones.push(Zone { ..zone, set_c: try Celsius.of(zone.set_c + Amount(degrees)) })
  }

  Oven { ..oven, belt_cm_per_min: try Positive.of(belt), zones }
}

fn run_with(board: Board, fits: [Fit?], change: Change) -> Board? {
  oven = try adjusted(board.setup.oven, change, board.setup.solder.melting_c)
  predictions.rerun(board, fits, oven)
}

// All that decides between ovens. A predicted board is too large to keep for each one.
data Trial { change: Change, passes: Bool, tightest: Margin }

fn trial_of(board: Board, fits: [Fit?], change: Change) -> Trial? {
  predicted = try run_with(board, fits, change)
  tightest = try predicted.tightest()
  Trial { change, passes: predicted.passes(), tightest: tightest.measurement.margin() }
}

// The lowest wins.
fn Change.tie_breaker(self) -> (Int, Int, Int, Int) {
  size = @belt_percent.abs() + @preheat_c.abs() + @reflow_c.abs()
  (size, @belt_percent, @preheat_c, @reflow_c)
}

fn Trial.is_better_than(self, other: Trial) -> Bool {
  if @passes != other.passes { return @passes }
  if other.tightest.is_tighter_than(@tightest) { return true }
  if @tightest.is_tighter_than(other.tightest) { return false }
  @change.tie_breaker() < other.change.tie_breaker()
}

fn best_of(trials: [Trial?]) -> Trial? {
  var best: Trial? = none
  for tried in trials {
    trial = tried else continue
    if best is not some(other) or trial.is_better_than(other) { best = trial }
  }

  best
}

// Returns none if no oven's run can be measured.
fn best_run(board: Board, fits: [Fit?]) -> Board? {
  best = try best_of(parallel.map(all_changes(), change => trial_of(board, fits, change)))
  run_with(board, fits, best.change)
}

pub fn suggest(board: Board) -> Forecast {
  fits = predictions.fit_probes(board)
  if predictions.find_obstacle(board, fits) is some(obstacle) { return :withheld(obstacle) }
  if best_run(board, fits) is some(predicted) {
    :predicted(predicted)
  } else {
    :withheld(:unmeasurable)
  }
}
