// Decides whether a new layout may be saved, given the trials.
import calls
import ../share/field { Field }
import ../share/planting { Planting }
import ../share/schedule { Day }
import ./state { State }
import ./trial_rules

pub fn check_trials_keep_plots(db: State, field: Field, today: Day) {
  claim if succeeds {
    every _, trial in db.trials.contents() { trial.planting.plots.all(plot => field.has(plot)) }
  }

  claim if succeeds and db.plantings() returns plantings {
    every _, it in plantings { trial_rules.loses_no_plot(db.field, field, today, it) }
  }

  for id, trial in db.trials.all().to_map() {
    check_plots_are_kept(db.field, field, trial.name, db.planting_of(id, trial), today)
  }
}

fn check_plots_are_kept(was: Field, field: Field, name: Str, planting: Planting, today: Day) {
  claim succeeds
    == (planting.plots.all(plot => field.has(plot))
      and trial_rules.loses_no_plot(was, field, today, planting))

  for plot in planting.plots {
    if not field.has(plot) {
      fail calls.invalid("The field has to keep {plot.name()}, which “{name}” uses.")
    }

    if was.is_open(plot) and not field.is_open(plot) and planting.last_day() >= today {
      fail calls.invalid("{plot.name()} can't be closed until “{name}” is over.")
    }
  }
}

// Fails if `field` closes a plot in which an overdue crop counts as standing.
pub fn check_no_crop_stands(db: State, field: Field, today: Day) {
  claim succeeds == db.standing_crops(today)
    .all((_, standing) => { trial_rules.loses_no_plot(db.field, field, today, standing) })

  for id, standing in db.standing_crops(today) {
    plot =
      standing.plots.first_where(it => db.field.is_open(it) and not field.is_open(it)) else continue
    name = db.trials.get(id)?.name else panic("a standing crop has a trial")
    fail calls.invalid(
      "{plot.name()} can't be closed, since “{name}” is overdue and its harvest isn't recorded."
    )
  }
}
