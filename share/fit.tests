// These compare the shading and the suggested dates with a slow model, which walks the calendar a
// day at a time and measures between the plots' corners.
import ./schedule { Schedule }

type Few = Int where 0 <= it <= 6
type Place = Int where 1 <= it <= 4

data Drawn {
  is_maize: Bool,
  row: Place,
  column: Place,
  start: Few,
  gaps: (Few, Few, Few),
  cut: Few?,
}

fn planting_of(drawn: Drawn) -> Planting {
  sowing = drawn.start * 3
  flowering_start = sowing + drawn.gaps.0
  flowering_end = flowering_start + drawn.gaps.1
  Planting {
    crop_id: if drawn.is_maize { "maize" } else { "wheat" },
    plots: [Plot { row: drawn.row, column: drawn.column }],
    schedule: Schedule {
      sowing,
      flowering_start,
      flowering_end,
      harvest: flowering_end + drawn.gaps.2,
    },
    stage: if drawn.cut is some(days) { :harvested(sowing + days) } else { :booked },
  }
}

// Plots are 2 m by 3 m, with paths of 1 m.
fn board_of(others: [Drawn], pollen_distance: Few, rest_days: Few) -> Board {
  crop = Crop { name: "Any", pollen_distance, rest_days, color: :gold }
  Board {
    today: 0,
    field: Field { columns: 4, rows: 4, plot_width: 2.0, plot_length: 3.0, path_width: 1.0 },
    crops: Map.of(["maize", "wheat"], id => (Text(id), copy crop)),
    trials: others.map(drawn => ShownTrial {
      id: "other",
      name: "",
      scientist: "",
      is_mine: false,
      planting: planting_of(drawn),
      planned_sowing: 0,
    }),
  }
}

fn corners(plot: Plot) -> List<(Int, Int)> {
  (x, y) = (plot.column * 3, plot.row * 4)
  [(x, y), (x + 2, y), (x, y + 3), (x + 2, y + 3)]
}

fn grows(planting: Planting, day: Int) -> Bool {
  end = if planting.stage is :harvested(cut) { cut } else { planting.schedule.harvest }
  planting.schedule.sowing <= day <= end
}

fn flowers(planting: Planting, day: Int) -> Bool {
  grows(planting, day)
    and planting.schedule.flowering_start <= day <= planting.schedule.flowering_end
}

fn model_clashes(crop: Crop, a: Planting, b: Planting) -> Bool {
  (is_one_crop, is_one_plot) = (a.crop_id == b.crop_id, a.plots == b.plots)
  is_near = corners(a.plots[0]).any(p => {
    corners(b.plots[0])
      .any(q => (p.0 - q.0).pow(2) + (p.1 - q.1).pow(2) <= crop.pollen_distance.pow(2))
  })

  rest = if is_one_crop { crop.rest_days } else { 0 }
  for day in 0..100 {
    if is_one_crop and is_near and flowers(a, day) and flowers(b, day) { return true }
    for other_day in day - rest..=day + rest {
      if is_one_plot and grows(a, day) and grows(b, other_day) { return true }
    }
  }

  false
}

fn model_fits(board: Board, planting: Planting) -> Bool {
  not board.trials.any(other => model_clashes(board.crop_of(planting), planting, other.planting))
}

test "the shading matches the model" (ours: Drawn, others: List<Drawn>, reach: Few, rest: Few) {
  (board, planting) = (board_of(others, reach, rest), planting_of(ours))
  among = rivals(board, "", planting)
  for plot in board.field.plots() {
    expect (obstacle(board, planting, among, plot) is none)
      == model_fits(board, Planting { ..planting, plots: [plot] })
  }

  expect rivals(board, "other", planting).is_empty()
}

test "the suggested sowing is the first that fits" (
  ours: Drawn,
  others: List<Drawn>,
  reach: Few,
  rest: Few,
) {
  (board, planting) = (board_of(others, reach, rest), planting_of(ours))
  days = List.filled_by(50, i => Day(i))
  expect first_sowing(board, "", planting, days)
    == days.first_where(day => model_fits(board, planting.sown_on(day) else never))
  expect first_sowing(board, "other", planting, days) == 0
}
