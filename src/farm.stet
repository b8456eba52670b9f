// The field's layout, which a manager sets, and the farm's calendar.
import calls { Edit }
import time
import tzdata
import server/backend { Now, Staff }
import ../share/field { Field }
import ../share/schedule { Day }
import ./state { State, Trial }
import ./trial_rules

// The date at the farm, which may not be the date in UTC or on someone's device.
pub fn today_at(field: Field, now: Moment) -> Day {
  (tzdata.load(field.time_zone)?.to_local(now).date else time.date(now)).day_number()
}

export query time_zones(_: Staff) -> List<Text> { tzdata.names() }

// allow(mass-assignment): a manager sets all of the field.
export mutation set_layout(_: Staff, edit db: State, now: Now, change: Edit<Field>) -> Field {
  var field = change.over(db.field)
  if tzdata.load(field.time_zone) is none {
    fail calls.invalid("Choose a time zone from the list.", field: "time_zone")
  }

  // This puts them in order, and drops any that are repeated or off the field.
  field.closed = field.plots().filter(plot => field.closed.has(plot))
  today = today_at(db.field, now)
  trials = db.trials.all().values()
  for at, trial in trials {
    invariant every seen in trials[..at] {
      seen.planting.plots.all(plot => field.has(plot))
        and trial_rules.loses_no_plot(db.field, field, today, seen.planting)
    }

    check_plots_are_kept(db.field, field, trial, today)
  }

  check_no_crop_stands(db, field, today)
  db.field = field
  field
}

fn check_plots_are_kept(was: Field, field: Field, trial: Trial, today: Day) {
  claim succeeds
    == (trial.planting.plots.all(plot => field.has(plot))
      and trial_rules.loses_no_plot(was, field, today, trial.planting))

  for plot in trial.planting.plots {
    if not field.has(plot) {
      fail calls.invalid("The field has to keep {plot.name()}, which “{trial.name}” uses.")
    }

    if was.is_open(plot) and not field.is_open(plot) and trial.planting.last_day() >= today {
      fail calls.invalid("{plot.name()} can't be closed until “{trial.name}” is over.")
    }
  }
}

// Fails if `field` closes a plot in which an overdue crop counts as standing.
fn check_no_crop_stands(db: State, field: Field, today: Day) {
  claim succeeds == db.standing_crops(today)
    .all((_, standing) => { trial_rules.loses_no_plot(db.field, field, today, standing) })

  for id, standing in db.standing_crops(today) {
    plot =
      standing.plots.first_where(it => db.field.is_open(it) and not field.is_open(it)) else continue
    name = db.trials.get(id)?.name else panic("a standing crop has a trial")
    fail calls.invalid(
      "{plot.name()} can't be closed, since “{name}” is overdue and its harvest isn't recorded."
    )
  }
}
