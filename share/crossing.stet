// Trials that share a day of flowering with a neighbor. That matters after the harvest too, since
// their seed may be crossed.
import ./board { Board, ShownTrial }

// Whether a change to another trial has made it a neighbor in flower on one of this trial's days.
// It makes no difference whether either is harvested. Both boards are judged by the figures that
// hold `after`, so a manager's new figure gives no day.
pub spec fn gains_a_shared_day(before: Board, after: Board, trial: ShownTrial) -> Bool {
  any other in after.trials {
    any day: Int {
      shares_day(after, trial, other, day)
        and every was in before.trials { was.id != other.id or not shares_day(after, trial, was, day) }
    }
  }
}

spec fn shares_day(board: Board, trial: ShownTrial, other: ShownTrial, day: Int) -> Bool {
  board.is_risk(trial.id, trial.planting, :pollen, other)
    and trial.planting.flowering().has(day)
    and other.counted().flowering().has(day)
}
