// The parts of a plan that can't change once its trial has been sown, has flowered or is harvested.
// An unsaved change can be older than that, and still have other entries for them.
import editing { Draft }
import time { Date }
import ../../share/board { Board, ShownTrial }
import ../../share/field { Plot, plot_names }
import ../../share/plan { Plan }
import ../../share/schedule { date_of, day_text }

// The saved value of each part that's fixed.
pub data Fixed {
  crop_id: Text? = none,
  plots: List<Plot>? = none,
  sowing: Date? = none,
  flowering_start: Date? = none,
  flowering_end: Date? = none,
  harvest: Date? = none,
}

pub fn Fixed.of(trial: ShownTrial) -> Fixed {
  (planting, schedule) = (trial.planting, trial.planting.schedule)
  if not planting.is_sown() { return Fixed {} }
  is_over = planting.stage is :harvested(_)
  has_flowered = is_over or planting.has_recorded_flowering()
  Fixed {
    crop_id: planting.crop_id,
    plots: planting.plots,
    sowing: date_of(schedule.sowing),
    flowering_start: if has_flowered { date_of(schedule.flowering_start) } else { none },
    flowering_end: if has_flowered { date_of(schedule.flowering_end) } else { none },
    harvest: if is_over { date_of(schedule.harvest) } else { none },
  }
}

// Gives each fixed part its saved value, and returns a line for each entry that this replaces.
pub fn take_back(edit plan: Draft<Plan>, board: Board, trial: ShownTrial) -> List<Text> {
  var fixed = Fixed.of(trial), lost = List<Text>()
  if fixed.crop_id is some(id) and plan.crop_id.text() != id {
    lost.push("Crop: {board.crops.get(plan.crop_id.text())?.name else "none"}")
    plan.crop_id.set(id)
  }

  chosen = plan.plots.value() else []
  if fixed.plots is some(plots) and chosen != plots {
    lost.push("Plots: {if chosen.is_empty() { "none" } else { plot_names(chosen) }}")
    plan.plots.set(plots)
  }

  // Dates that were meant for another sowing day go with it.
  if take_back_date(edit plan.sowing, fixed.sowing, "Sowing", edit lost) {
    saved = Plan.of(trial.name, trial.planting)
    fixed = Fixed {
      flowering_start: saved.flowering_start,
      flowering_end: saved.flowering_end,
      harvest: saved.harvest,
    }
  }

  _ = take_back_date(
    edit plan.flowering_start,
    fixed.flowering_start,
    "Flowering starts",
    edit lost,
  )
  _ = take_back_date(edit plan.flowering_end, fixed.flowering_end, "Flowering ends", edit lost)
  _ = take_back_date(edit plan.harvest, fixed.harvest, "Harvest", edit lost)
  lost
}

fn take_back_date(
  edit entry: Draft<Date>,
  fixed: Date?,
  label: Str,
  edit lost: List<Text>,
) -> Bool {
  saved = fixed else return false
  if entry.value() == saved { return false }
  lost.push("{label}: {entry.value().map(date => day_text(date.day_number())) else "none"}")
  entry.set(saved)
  true
}
