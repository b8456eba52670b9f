// Trials that share a day of flowering with a neighbor. That matters after the harvest too, since
// their seed may be crossed.
import ./board { Board, ShownTrial }
import ./planting { Planting, clashes }

// Whether a trial is harvested, and may have been cross-pollinated.
pub fn is_possibly_crossed(board: Board, trial: ShownTrial) -> Bool {
  claim result
    == (trial.planting.stage is :harvested(_)
      and any other in board.trials { board.is_risk(trial.id, trial.planting, :pollen, other) })

  trial.planting.stage is :harvested(_) and board.trials.any(other => crosses(board, trial, other))
}

fn crosses(board: Board, trial: ShownTrial, other: ShownTrial) -> Bool {
  other.id != trial.id and is_reached(board, trial.planting, other.counted())
}

fn is_reached(board: Board, ours: Planting, theirs: Planting) -> Bool {
  ours.flowering().overlaps(theirs.flowering())
    and clashes(:pollen, board.field, board.crop_of(ours), ours, theirs)
}

// The trials to which another's change has given a new shared day. Only those that changed are
// compared with the rest, so this stays quick however many years the farm has.
pub fn newly_crossed(before: Board, after: Board) -> List<ShownTrial> {
  claim every trial in after.trials {
    if gains_a_shared_day(before, after, trial) { result.has(trial) }
  }

  earlier = Map.of(before.trials, it => (it.id, it.counted()))
  changed = after.trials.filter(it => earlier.get(it.id) != it.counted())
  after.trials.filter(trial => changed.any(other => {
    crosses(after, trial, other)
      and not had_these_days(after, trial.planting, earlier.get(other.id), other.counted())
  }))
}

// Whether a neighbor, as it `was`, already reached ours on each of the days that it does `now`.
fn had_these_days(board: Board, ours: Planting, was: read Planting?, now: Planting) -> Bool {
  was is some(theirs)
    and is_reached(board, ours, theirs)
    and theirs.flowering().covers(ours.flowering_with(now))
}

// Whether a change to another trial has made it a neighbor in flower on one of this trial's days.
// It makes no difference whether either is harvested. Both boards are judged by the figures that
// hold `after`, so a manager's new figure gives no day.
pub spec fn gains_a_shared_day(before: Board, after: Board, trial: ShownTrial) -> Bool {
  any other in after.trials {
    any day: Int {
      shares_day(after, trial, other, day) and every was in before.trials {
        was.id != other.id or not shares_day(after, trial, was, day)
      }
    }
  }
}

spec fn shares_day(board: Board, trial: ShownTrial, other: ShownTrial, day: Int) -> Bool {
  board.is_risk(trial.id, trial.planting, :pollen, other)
    and trial.planting.flowering().has(day)
    and other.counted().flowering().has(day)
}
