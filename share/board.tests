import json
import ./model { DrawnBoard }
import ./planting { maize, planted, wheat }
import ./schedule { day }

// A board of Ann's trials. Each one's id is the name of its first plot, and then its position.
pub fn board_with(plantings: [Planting]) -> Board {
  var trials = List<ShownTrial>()
  for at, planting in plantings {
    trials.push(ShownTrial {
      id: "{planting.plots[0].name()}/{at}",
      name: "A trial",
      scientist: "Ann",
      is_mine: true,
      planting,
      planned_sowing: planting.schedule.sowing,
    })
  }

  var crops = Map<Text, Crop>()
  crops["maize"] = maize
  crops["wheat"] = wheat
  Board { today: day("03-01"), field: Field {}, crops, trials }
}

fn ids_at_risk(board: Board) -> Text {
  board.trials.filter(trial => board.is_at_risk(trial)).map(trial => trial.id).join(" ")
}

test "two trials of one scientist are a risk to each other" {
  board = board_with([planted("maize", "A1"), planted("maize", "C1"), planted("maize", "J6")])
  expect ids_at_risk(board) == "A1/0 C1/1"
}

test "a clash over a plot flags the trial that isn't sown, and a harvested one isn't flagged" {
  expect ids_at_risk(board_with([planted("maize", "A1", stage: :sown), planted("wheat", "A1")]))
    == "A1/1"
  harvested = planted("maize", "A1", stage: :harvested(day("09-01")))
  expect ids_at_risk(board_with([harvested, planted("maize", "B1", stage: :sown)])) == "B1/1"
}

// The store reads older rows with the same defaults, which `stet check` compares with saved/.
test "a farm from before margins and records has none, and the flags that it had" {
  crop = json.decode<Crop>(`{"name":"Maize","pollen_distance":25,"rest_days":365,"color":"gold"}`)
  hybrids = json.decode<Planting>(
    `{"crop_id":"maize","plots":[{"row":1,"column":1}],"stage":"sown",`
      + `"schedule":{"sowing":20878,"flowering_start":20970,"flowering_end":20979,"harvest":21062}}`
  )

  expect crop.flowering_margin == 0 and not hybrids.has_recorded_flowering()
  for (start, flags) in [("06-10", "A1/0 B1/1"), ("06-11", "")] {
    sweet = planted("maize", "B1", "03-20 {start} 06-27 09-20", :sown)
    expect ids_at_risk(board_with([copy hybrids, sweet]).with_crop("maize", crop)) == flags
  }
}

test "the risks and the flags match the model" (drawn: DrawnBoard) {
  board = drawn.board()
  for trial in board.trials {
    expected = model.risks(board, trial)
    expect board.risks(trial).map(risk => (risk.other.id, risk.clash)) == expected
    expect board.is_at_risk(trial)
      == (expected.size > 0 and trial.planting.stage is not :harvested(_))
  }
}
