// These compare the shading and the suggested dates with the slow model. The planting is a new
// trial's, or else it would replace the first one on the board.
import ./board { board_with }
import ./model { DrawnBoard, DrawnPlanting }
import ./field { plots }
import ./planting { maize, planted }
import ./schedule { day }

test "the shading matches the model" (drawn: DrawnBoard, ours: DrawnPlanting, is_new: Bool) {
  (board, planting, id) = (drawn.board(), ours.planting(), if is_new { "" } else { "0" })
  among = rivals(board, id, planting)
  for plot in board.field.plots() {
    expect (obstacle(board, planting, among, plot) is none)
      == model.fits(board, id, Planting { ..planting, plots: [plot] })
  }
}

test "the suggested sowing is the first that fits" (
  drawn: DrawnBoard,
  ours: DrawnPlanting,
  is_new: Bool,
) {
  (board, planting, id) = (drawn.board(), ours.planting(), if is_new { "" } else { "0" })
  days = List.filled_by(50, i => Day(i))
  expect first_sowing(board, id, planting, days)
    == days.first_where(it => planting.sown_on(it) is some(moved) and model.fits(board, id, moved))
}

test "a trial of several plots waits until the last of them would work" {
  board = board_with([planted("maize", "A1")])
  days = List.filled_by(50, i => Day(day("04-01") + i))
  expect first_sowing(board, "", planted("maize", each("B1 J6", "J6 B1")), days) == day("04-16")
}

test "the date that's offered after an overdue crop follows its rest from today" {
  overdue = planted("wheat", "A1", "03-01 03-02 03-03 03-04", :sown)
  board = Board { ..board_with([overdue]), today: day("03-20") }.with_standing_crops()
  expect nearest_sowings(board, "", planted("wheat", "A1")) == [day("04-20")]
}

test "no date is offered for a plot that's closed" {
  var board = board_with([planted("maize", "A1")])
  expect nearest_sowings(board, "", planted("maize", "B1 C1")) == [day("03-17"), day("04-16")]
  board.field.closed = plots("C1")
  expect nearest_sowings(board, "", planted("maize", "B1 C1")) == []
}

test "nor one whose harvest would be over ten years away" {
  // After 3,315 days of rest, the harvest is on March 1, 2037.
  (board, ours) = (board_with([planted("maize", "A1")]), planted("maize", "A1"))
  expect nearest_sowings(board.with_crop("maize", Crop { ..maize, rest_days: 3_315 }), "", ours)
    == [day("2036-09-29")]
  expect nearest_sowings(board.with_crop("maize", Crop { ..maize, rest_days: 3_316 }), "", ours)
    == []
}
