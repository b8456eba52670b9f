import ./model { DrawnBoard }

test "each trial has the model's flag, by itself or with all the others" (drawn: DrawnBoard) {
  board = drawn.board()
  expected = board.trials.map(trial => {
    found = model.risks(board, trial).map(((_, clash)) => clash)
    if trial.planting.stage is :harvested(_) {
      return if found.has(:pollen) { some(Flag.possibly_crossed) } else { none }
    }

    if found.is_empty() { return none }
    if found.all(clash => clash is :close_call) { Flag.close_call } else { Flag.at_risk }
  })

  expect board.trials.map(trial => flag_of(board, trial)) == expected
  expect all_flags(board) == expected
}
