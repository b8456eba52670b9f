import json
import ./model { DrawnBoard, DrawnPlanting }
import ./planting { maize, planted, wheat }
import ./schedule { day }

// A board of Ann's trials. Each one's id is the name of its first plot, and then its position.
pub fn board_with(plantings: [Planting]) -> Board {
  var trials = List<ShownTrial>()
  for at, planting in plantings {
    trials.push(ShownTrial {
      id: "{planting.plots[0].name()}/{at}",
      name: "A trial",
      scientist: "Ann",
      is_mine: true,
      planting,
      planned_sowing: planting.schedule.sowing,
    })
  }

  var crops = Map<Text, Crop>()
  crops["maize"] = maize
  crops["wheat"] = wheat
  Board { today: day("03-01"), field: Field {}, crops, trials }
}

fn ids_at_risk(board: Board) -> Text {
  board.trials.filter(trial => board.is_at_risk(trial)).map(trial => trial.id).join(" ")
}

fn ids_newly_at_risk(before: Board, id: Str, planting: Planting) -> Text {
  before.with_planting(id, planting).newly_at_risk(before).map(trial => trial.id).join(" ")
}

const spring = "03-01 05-01 05-14 08-01"

test "two trials of one scientist are a risk to each other" {
  board = board_with([planted("maize", "A1"), planted("maize", "C1"), planted("maize", "J6")])
  expect ids_at_risk(board) == "A1/0 C1/1"
}

test "a clash over a plot flags the trial that isn't sown, and a harvested one isn't flagged" {
  expect ids_at_risk(board_with([planted("maize", "A1", stage: :sown), planted("wheat", "A1")]))
    == "A1/1"
  harvested = planted("maize", "A1", stage: :harvested(day("09-01")))
  expect ids_at_risk(board_with([harvested, planted("maize", "B1", stage: :sown)])) == "B1/1"
}

test "a trial is newly at risk when a second neighbor joins the first" {
  before =
    board_with([planted("maize", "A1"), planted("maize", "C1"), planted("maize", "E1", spring)])
  expect ids_newly_at_risk(before, "E1/2", planted("maize", "E1", stage: :sown)) == "C1/1 E1/2"
}

test "or when the same neighbor threatens it in another way, but not in the same way" {
  before = board_with([planted("maize", "A1", spring), planted("maize", "A1")])
  expect ids_newly_at_risk(before, "A1/0", planted("maize", "A1", stage: :sown)) == "A1/0 A1/1"
  expect ids_newly_at_risk(before, "A1/0", planted("maize", "A1", spring, :sown)) == ""
}

test "or on a day of flowering that they didn't share, even if they share no more days than before" {
  neighbor = planted("maize", "B1", "04-01 06-15 06-30 09-01")
  before = board_with([planted("maize", "A1", "04-01 06-20 06-22 09-01", :sown), neighbor])
  for (flowering, flagged_anew) in [
    ("06-20 06-22", ""),
    ("06-21 06-21", ""),
    ("06-19 06-22", "A1/0 B1/1"),
    ("06-20 06-23", "A1/0 B1/1"),
    ("06-25 06-25", "A1/0 B1/1"),
  ] {
    changed = planted("maize", "A1", "04-01 {flowering} 09-01", :sown)
    expect ids_newly_at_risk(before, "A1/0", changed) == flagged_anew
  }
}

// The store reads older rows with the same defaults, which `stet check` compares with saved/.
test "a farm from before margins and records has none, and the flags that it had" {
  crop = json.decode<Crop>(`{"name":"Maize","pollen_distance":25,"rest_days":365,"color":"gold"}`)
  hybrids = json.decode<Planting>(
    `{"crop_id":"maize","plots":[{"row":1,"column":1}],"stage":"sown",`
      + `"schedule":{"sowing":20878,"flowering_start":20970,"flowering_end":20979,"harvest":21062}}`
  )

  expect crop.flowering_margin == 0 and not hybrids.has_recorded_flowering()
  for (start, flags) in [("06-10", "A1/0 B1/1"), ("06-11", "")] {
    sweet = planted("maize", "B1", "03-20 {start} 06-27 09-20", :sown)
    expect ids_at_risk(board_with([copy hybrids, sweet]).with_crop("maize", crop)) == flags
  }
}

test "the risks and the flags match the model" (drawn: DrawnBoard) {
  board = drawn.board()
  for trial in board.trials {
    expected = model.risks(board, trial)
    expect board.risks(trial).map(risk => (risk.other.id, risk.clash)) == expected
    expect board.is_at_risk(trial)
      == (expected.size > 0 and trial.planting.stage is not :harvested(_))
  }
}

test "so do the trials that a change puts at risk" (drawn: DrawnBoard, changed: DrawnPlanting) {
  before = drawn.board()
  after = before.with_planting("0", changed.planting())
  expect after.newly_at_risk(before)
    == after.trials.filter(trial => model.is_newly_at_risk(before, after, trial))
}
