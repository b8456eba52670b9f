// The parts of a plan that can't change once its trial has been sown, has flowered or is harvested.
// The planner's fields and its map both go by this. An unsaved change can be older than that, and
// still have other entries for them.
import editing { Draft }
import time { Date }
import ../../share/board { Board, ShownTrial }
import ../../share/field { Plot, plot_names }
import ../../share/plan { Plan }
import ../../share/planting { Planting }
import ../../share/schedule { date_of, day_text }

// The saved value of each part that's fixed.
pub data Fixed {
  crop_id: Text? = none,
  plots: List<Plot>? = none,
  sowing: Date? = none,
  flowering_start: Date? = none,
  flowering_end: Date? = none,
  harvest: Date? = none,
}

// `saved` is none for a trial that's new.
pub fn Fixed.of(saved: read Planting?) -> Fixed {
  planting = saved else return Fixed {}
  if not planting.is_sown() { return Fixed {} }
  schedule = planting.schedule
  is_over = planting.stage is :harvested(_)
  has_flowered = is_over or planting.has_recorded_flowering()
  Fixed {
    crop_id: planting.crop_id,
    plots: planting.plots,
    sowing: date_of(schedule.sowing),
    flowering_start: if has_flowered { date_of(schedule.flowering_start) } else { none },
    flowering_end: if has_flowered { date_of(schedule.flowering_end) } else { none },
    harvest: if is_over { date_of(schedule.harvest) } else { none },
  }
}

// The plots that a plan is shown and judged in.
pub fn Fixed.plots_for(self, plan: Draft<Plan>) -> List<Plot> {
  @plots else plan.plots.value() else []
}

// Gives each fixed part its saved value, and returns a line for each entry that this replaces.
pub fn take_back(edit plan: Draft<Plan>, board: Board, trial: ShownTrial) -> List<Text> {
  (fixed, saved) = (Fixed.of(trial.planting), Plan.of(trial.name, trial.planting))
  var lost = List<Text>()
  if fixed.crop_id is some(id) and plan.crop_id.text() != id {
    lost.push("Crop: {board.crops.get(plan.crop_id.text())?.name else "none"}")
    plan.crop_id.set(id)
  }

  chosen = plan.plots.value() else []
  if fixed.plots is some(plots) and chosen != plots {
    lost.push("Plots: {if chosen.is_empty() { "none" } else { plot_names(chosen) }}")
    plan.plots.set(plots)
  }

  // Dates that were meant for another sowing day go with it, even those that aren't fixed.
  has_other_sowing = fixed.sowing is some(day) and plan.sowing.value() != day
  if has_other_sowing {
    take_back_date(edit plan.sowing, saved.sowing, "Sowing", edit lost)
  }

  if has_other_sowing or fixed.flowering_start is not none {
    take_back_date(edit plan.flowering_start, saved.flowering_start, "Flowering starts", edit lost)
  }

  if has_other_sowing or fixed.flowering_end is not none {
    take_back_date(edit plan.flowering_end, saved.flowering_end, "Flowering ends", edit lost)
  }

  if has_other_sowing or fixed.harvest is not none {
    take_back_date(edit plan.harvest, saved.harvest, "Harvest", edit lost)
  }

  lost
}

fn take_back_date(edit entry: Draft<Date>, saved: Date, label: Str, edit lost: List<Text>) {
  if entry.value() == saved { return }
  lost.push("{label}: {entry.value().map(date => day_text(date.day_number())) else "none"}")
  entry.set(saved)
}
