import ./board { board_with }
import ./field { Field }
import ./model { DrawnBoard }
import ./planting { Stage, planted, summer }
import ./schedule { day }

test "the trials that are possibly crossed match the model" (drawn: DrawnBoard) {
  board = drawn.board()
  crossed = possibly_crossed(board)
  for trial in board.trials {
    has_overlap = model.risks(board, trial).any(((_, clash)) => clash is :pollen)
    expect crossed.has(trial.id) == (trial.planting.stage is :harvested(_) and has_overlap)
  }
}

test "a neighbor is found in another batch, and in another year" {
  field = Field { columns: 26, rows: 40 }
  cut = Stage.harvested(day("2029-03-01"))
  apart = field.plots().filter(plot => plot.row % 3 == 1 and plot.column % 3 == 1)
  board = board_with(
    apart.map(plot => planted("maize", plot.name(), summer, cut)) + [
      planted("maize", "B33", "01-01 06-24 2028-06-24 2028-09-01", cut),
      planted("maize", "D35", "2028-04-01 2028-06-24 2028-06-30 2028-09-01", cut),
      planted("maize", "B35", "2028-04-01 2028-07-01 2028-07-10 2028-09-01", cut),
    ]
  )

  expect apart.size > batch_size
  expect possibly_crossed(Board { ..board, field }).keys().map(id => Text(id.cut('/').0)).sorted()
    == ["A31", "A34", "B33", "D31", "D34", "D35"]
}
