import ./board { board_with }
import ./model { DrawnBoard, DrawnPlanting }
import ./planting { planted }

fn ids_newly_at_risk(before: Board, id: Str, planting: Planting) -> Text {
  newly_at_risk(before, before.with_planting(id, planting)).map(trial => trial.id).join(" ")
}

const spring = "03-01 05-01 05-14 08-01"

test "a trial is newly at risk when a second neighbor joins the first" {
  before =
    board_with([planted("maize", "A1"), planted("maize", "C1"), planted("maize", "E1", spring)])
  expect ids_newly_at_risk(before, "E1/2", planted("maize", "E1", stage: :sown)) == "C1/1 E1/2"
}

test "or when the same neighbor threatens it in another way, but not in the same way" {
  before = board_with([planted("maize", "A1", spring), planted("maize", "A1")])
  expect ids_newly_at_risk(before, "A1/0", planted("maize", "A1", stage: :sown)) == "A1/0 A1/1"
  expect ids_newly_at_risk(before, "A1/0", planted("maize", "A1", spring, :sown)) == ""
}

test "or on a day of flowering that they didn't share, even if they share no more days than before" {
  neighbor = planted("maize", "B1", "04-01 06-15 06-30 09-01")
  before = board_with([planted("maize", "A1", "04-01 06-20 06-22 09-01", :sown), neighbor])
  for (flowering, flagged_anew) in [
    ("06-20 06-22", ""),
    ("06-21 06-21", ""),
    ("06-19 06-22", "A1/0 B1/1"),
    ("06-20 06-23", "A1/0 B1/1"),
    ("06-25 06-25", "A1/0 B1/1"),
  ] {
    changed = planted("maize", "A1", "04-01 {flowering} 09-01", :sown)
    expect ids_newly_at_risk(before, "A1/0", changed) == flagged_anew
  }
}

test "the trials that a change puts at risk match the model" (
  drawn: DrawnBoard,
  changed: DrawnPlanting,
) {
  before = drawn.board()
  after = before.with_planting("0", changed.planting())
  expect newly_at_risk(before, after)
    == after.trials.filter(trial => model.is_newly_at_risk(before, after, trial))
}

test "the trials that gain a shared day by another's change match the model" (
  drawn: DrawnBoard,
  changed: DrawnPlanting,
) {
  before = drawn.board()
  after = before.with_planting("0", changed.planting())
  expect newly_crossed(before, after)
    == after.trials.filter(trial => trial.id != "0" and model.gains_day(before, after, trial))
}

test "a manager's new figures give none" (drawn: DrawnBoard, other: DrawnBoard) {
  before = drawn.board()
  expect newly_crossed(before, Board { ..before, crops: other.board().crops }) == []
}
