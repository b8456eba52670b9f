import ./model { DrawnBoard, DrawnPlanting }

test "the trials that gain a shared day by another's change match the model" (
  drawn: DrawnBoard,
  changed: DrawnPlanting,
) {
  before = drawn.board()
  after = before.with_planting("0", changed.planting())
  expect newly_crossed(before, after)
    == after.trials.filter(trial => trial.id != "0" and model.gains_day(before, after, trial))
}

test "a manager's new figures give none" (drawn: DrawnBoard, other: DrawnBoard) {
  before = drawn.board()
  expect newly_crossed(before, Board { ..before, crops: other.board().crops }) == []
}
