// The field's layout, which a manager sets, and the farm's calendar.
import calls { Edit }
import time
import tzdata
import server/backend { Now, Staff, User }
import ../share/field { Field }
import ../share/schedule { Day }
import ./access
import ./state { State, Trial }

// The date at the farm, which may not be the date in UTC or on someone's device.
pub fn today_at(field: Field, now: Moment) -> Day {
  (tzdata.load(field.time_zone)?.to_local(now).date else time.date(now)).day_number()
}

export query layout(user: User, db: State) -> Field { access.field(db, user) }

export query time_zones(_: Staff) -> List<Text> { tzdata.names() }

// allow(mass-assignment): a manager sets all of the field.
export mutation set_layout(_: Staff, edit db: State, now: Now, change: Edit<Field>) -> Field {
  var field = change.over(db.field)
  if tzdata.load(field.time_zone) is none {
    fail calls.invalid("Choose a time zone from the list.", field: "time_zone")
  }

  // This puts them in order, and drops any that are repeated or off the field.
  field.closed = field.plots().filter(plot => field.closed.has(plot))
  for trial in db.trials.all().values() { check_plots_are_kept(field, trial, today_at(field, now)) }
  db.field = field
  field
}

fn check_plots_are_kept(field: Field, trial: Trial, today: Day) {
  for plot in trial.planting.plots {
    if not field.has(plot) {
      fail calls.invalid("The field has to keep {plot.name()}, which “{trial.name}” uses.")
    }

    if not field.is_open(plot) and trial.planting.last_day() >= today {
      fail calls.invalid("{plot.name()} can't be closed until “{trial.name}” is over.")
    }
  }
}
