// A slow model of the clashes, which walks the calendar a day at a time and measures between the
// plots' corners, and small boards to try it on. It calls none of the code that it checks.
import ./board { Board, ShownTrial }
import ./crop { Crop }
import ./field { Field, Plot }
import ./planting { Clash, Planting }
import ./schedule { Schedule, Span }

// ## The model

pub fn last_day(planting: Planting) -> Int {
  if planting.stage is :harvested(cut) { cut } else { planting.schedule.harvest }
}

fn grows(planting: Planting, day: Int) -> Bool {
  planting.schedule.sowing <= day <= last_day(planting)
}

fn flowers(planting: Planting, day: Int) -> Bool {
  grows(planting, day)
    and planting.schedule.flowering_start <= day <= planting.schedule.flowering_end
}

// In tenths of a meter.
fn corners(field: Field, plot: Plot) -> List<(Int, Int)> {
  (width, length, path) = (field.plot_width.units, field.plot_length.units, field.path_width.units)
  (x, y) = (plot.column * (width + path), plot.row * (length + path))
  [(x, y), (x + width, y), (x, y + length), (x + width, y + length)]
}

fn is_near(field: Field, meters: Int, a: Planting, b: Planting) -> Bool {
  theirs = b.plots.flat_map(plot => corners(field, plot))
  a.plots.flat_map(plot => corners(field, plot)).any(p => {
    theirs.any(q => (p.0 - q.0).pow(2) + (p.1 - q.1).pow(2) <= (meters * 10).pow(2))
  })
}

// Every way in which two plantings clash on this board.
pub fn clashes_between(board: Board, a: Planting, b: Planting) -> Set<Clash> {
  crop = board.crops.get(a.crop_id) else panic("no such crop")
  (is_one_crop, shares_a_plot) = (a.crop_id == b.crop_id, a.plots.any(plot => b.plots.has(plot)))
  is_in_reach = is_one_crop and is_near(board.field, crop.pollen_distance, a, b)
  var found = Set<Clash>()
  for day in a.schedule.sowing..=last_day(a) {
    if is_in_reach and flowers(a, day) and flowers(b, day) { found.add(:pollen) }
    if shares_a_plot and grows(b, day) { found.add(:occupied) }
    for other_day in day - crop.rest_days..=day + crop.rest_days {
      if is_one_crop and shares_a_plot and grows(b, other_day) { found.add(:unrested) }
    }
  }

  are_both_recorded = a.expected_flowering is not none and b.expected_flowering is not none
  if is_in_reach
      and not found.has(:pollen)
      and not are_both_recorded
      and flower_within(crop.flowering_margin, a, b) {
    found.add(:close_call)
  }

  found
}

// Whether a day on which one flowers has fewer than `margin` days between it and one of the
// other's.
fn flower_within(margin: Int, a: Planting, b: Planting) -> Bool {
  for day in a.schedule.sowing..=last_day(a) {
    for between in 0..margin {
      if flowers(a, day) and (flowers(b, day + between + 1) or flowers(b, day - between - 1)) {
        return true
      }
    }
  }

  false
}

// Whether a trial is overdue, with nothing sown after it.
pub fn stands(board: Board, planting: Planting) -> Bool {
  in_its_plots = board.trials.filter(it => it.planting.plots.any(plot => planting.plots.has(plot)))
  planting.stage is :sown and last_day(planting) < board.today and in_its_plots.all(it => {
    it.planting.stage is :booked or it.planting.schedule.sowing <= planting.schedule.sowing
  })
}

// What the other trials take a trial's planting to be.
pub fn counted(board: Board, planting: Planting) -> Planting {
  if not stands(board, planting) { return planting }
  Planting { ..planting, schedule: Schedule { ..planting.schedule, harvest: board.today } }
}

// Whether the trial `id` would clash with no other if it had this planting.
pub fn fits(board: Board, id: Str, planting: Planting) -> Bool {
  board.trials.all(it => {
    it.id == id or clashes_between(board, planting, counted(board, it.planting)).size == 0
  })
}

// Each of a trial's risks, with the id of the trial that it comes from.
pub fn risks(board: Board, trial: ShownTrial) -> List<(Text, Clash)> {
  var found = List<(Text, Clash)>()
  for other in board.trials.filter(it => it.id != trial.id) {
    both = clashes_between(board, trial.planting, counted(board, other.planting))
    over_plots = [Clash.occupied, :unrested].first_where(clash => both.has(clash))
    if trial.planting.stage is :booked and over_plots is some(clash) {
      found.push((other.id, clash))
    }

    if both.has(:pollen) { found.push((other.id, :pollen)) }
    if both.has(:close_call) { found.push((other.id, :close_call)) }
  }

  found
}

// Each day on which a trial could cross-pollinate, with the id of the other trial.
fn pollen_days(board: Board, trial: ShownTrial) -> List<(Text, Int)> {
  var found = List<(Text, Int)>()
  all = risks(board, trial)
  for other in board.trials.filter(it => all.has((it.id, :pollen))) {
    for day in trial.planting.schedule.sowing..=last_day(trial.planting) {
      if flowers(trial.planting, day) and flowers(other.planting, day) {
        found.push((other.id, day))
      }
    }
  }

  found
}

// Days passing are no change, and a risk is also new if it would have been before anything was
// overdue, which nothing is on day 0.
pub fn is_newly_at_risk(before: Board, after: Board, trial: ShownTrial) -> Bool {
  [after.today, 0].any(
    today => gains_risk(Board { ..before, today }, Board { ..after, today }, trial)
  )
}

// Whether someone else's change is mailed to a trial's scientist. A new shared day of flowering
// always is, unless the trial is harvested and the day comes from a manager's figure.
pub fn is_mailed(before: Board, after: Board, trial: ShownTrial) -> Bool {
  has_same_figures = before.field == after.field and before.crops == after.crops
  is_newly_at_risk(before, after, trial) or (has_same_figures and gains_day(before, after, trial))
}

pub fn gains_day(before: Board, after: Board, trial: ShownTrial) -> Bool {
  was = before.trials.first_where(it => it.id == trial.id)
  known_days = if was is some(earlier) { pollen_days(before, earlier) } else { [] }
  pollen_days(after, trial).any(day => not known_days.has(day))
}

fn gains_risk(before: Board, after: Board, trial: ShownTrial) -> Bool {
  was = before.trials.first_where(it => it.id == trial.id)
  known = if was is some(earlier) { risks(before, earlier) } else { [] }
  has_new_risk = risks(after, trial).any(((id, clash)) => {
    not known.has((id, clash))
      and not (clash is :unrested and known.has((id, :occupied)))
      and not (clash is :close_call and known.has((id, :pollen)))
  })

  trial.planting.stage is not :harvested(_) and (has_new_risk or gains_day(before, after, trial))
}

// ## Small boards

type Few = Int where 0 <= it <= 6
type Place = Int where 1 <= it <= 4
type Places = List<(Place, Place)> where 1 <= it.size <= 3
type DrawnStage = booked | sown | cut_after(Few)

pub data DrawnPlanting {
  is_maize: Bool,
  places: Places,
  start: Few,
  gaps: (Few, Few, Few),
  stage: DrawnStage,
  has_record: Bool,
}

pub fn DrawnPlanting.planting(self) -> Planting {
  sowing = @start * 3
  flowering_start = sowing + @gaps.0
  flowering_end = flowering_start + @gaps.1

  // Only a sown trial has a record of its flowering, and then it isn't cut before that.
  is_recorded = @has_record and @stage is not :booked
  Planting {
    crop_id: if @is_maize { "maize" } else { "wheat" },
    plots: @places.map(((row, column)) => Plot { row, column }),
    schedule: Schedule { sowing, flowering_start, flowering_end, harvest: flowering_end + @gaps.2 },
    stage: match @stage {
      :booked => :booked
      :sown => :sown
      :cut_after(days) =>
        :harvested(if is_recorded { flowering_start + days } else { sowing + days })
    },
    expected_flowering: if is_recorded { Span { first: sowing, last: sowing } } else { none },
  }
}

data DrawnCrop { pollen_distance: Few, rest_days: Few, margin: Few }

fn DrawnCrop.crop(self) -> Crop {
  Crop {
    name: "Any",
    pollen_distance: @pollen_distance,
    rest_days: @rest_days,
    color: :gold,
    flowering_margin: @margin,
  }
}

data DrawnTrial { planting: DrawnPlanting, is_mine: Bool }

pub data DrawnBoard {
  trials: List<DrawnTrial>,
  maize: DrawnCrop,
  wheat: DrawnCrop,
  today: (Few, Few),
}

// Plots are 2 m by 3 m, with paths of 1 m. The trials' ids are "0", "1" and so on.
pub fn DrawnBoard.board(self) -> Board {
  var crops = Map<Text, Crop>(), trials = List<ShownTrial>()
  crops["maize"] = @maize.crop()
  crops["wheat"] = @wheat.crop()
  for at, trial in @trials {
    trials.push(ShownTrial {
      id: "{at}",
      name: "A trial",
      scientist: if trial.is_mine { "Ann" } else { "Bo" },
      is_mine: trial.is_mine,
      planting: trial.planting.planting(),
      planned_sowing: 0,
    })
  }

  field = Field { columns: 4, rows: 4, plot_width: 2.0, plot_length: 3.0, path_width: 1.0 }
  Board { today: @today.0 * 7 + @today.1, field, crops, trials }.with_standing_crops()
}
