// Which flag a trial has, and where it's shown.
//
// - The table of trials, the download, the reasons on a trial's page and its mail go by `flag_of`.
// - The Field and Calendar screens, and the badge under a trial's name, flag only what can still be
//   acted on, and go by `flag_until_harvest`.
// - A single reason, or a plot on a trial's own map, is colored by `flag_for` or `worst_flag`.
//
// Whether a change is mailed at all is decided in src/alerts.stet.
import ./board { Board, Risk, ShownTrial }
import ./crossing { is_possibly_crossed, possibly_crossed }
import ./planting { Clash }

pub table Flag     | label: Str         | tone: Literal {
  at_risk          | "At risk"          | "danger"
  close_call       | "Close call"       | "close-call"
  possibly_crossed | "Possibly crossed" | "danger"
}

pub fn flag_of(board: Board, trial: ShownTrial) -> Flag? {
  claim (result == :possibly_crossed) == is_possibly_crossed(board, trial)
  claim (result is not none) == (board.is_at_risk(trial) or is_possibly_crossed(board, trial))
  claim trial.planting.stage is :harvested(_) or result == flag_until_harvest(board, trial)

  flag_given(board, trial, is_crossed: is_possibly_crossed(board, trial))
}

// Each trial's `flag_of`, in the board's order. On a large farm this is much quicker than asking
// for each.
pub fn all_flags(board: Board) -> List<Flag?> {
  claim result.size == board.trials.size
  claim every i in 0..result.size {
    (result[i] == :possibly_crossed) == possibly_crossed(board).has(board.trials[i].id)
      and (result[i] == :possibly_crossed
        or result[i] == flag_until_harvest(board, board.trials[i]))
  }

  crossed = possibly_crossed(board)
  board.trials.map(trial => flag_given(board, trial, is_crossed: crossed.has(trial.id)))
}

fn flag_given(board: Board, trial: ShownTrial, is_crossed: Bool) -> Flag? {
  if is_crossed { :possibly_crossed } else { flag_until_harvest(board, trial) }
}

// This is none once the trial is harvested.
pub fn flag_until_harvest(board: Board, trial: ShownTrial) -> Flag? {
  claim (result is not none) == board.is_at_risk(trial) and result != :possibly_crossed
  claim (result == :at_risk)
    == (trial.planting.stage is :booked | :sown and any other in board.trials {
      any clash: Clash {
        clash is not :close_call and board.is_risk(trial.id, trial.planting, clash, other)
      }
    })

  if trial.planting.stage is :harvested(_) { none } else { worst_flag(board.risks(trial)) }
}

// A flag shows a close call only if there's nothing worse.
pub fn worst_flag(risks: [Risk]) -> Flag? {
  if risks.is_empty() { return none }
  if risks.any(risk => flag_for(risk.clash) is :at_risk) { :at_risk } else { :close_call }
}

pub table flag_for(clash: Clash) -> Flag {
  :close_call                       => :close_call
  :occupied or :unrested or :pollen => :at_risk
}
