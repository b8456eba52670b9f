// What a manager says of the field, which is its layout and the plots that were found clear, and
// the farm's calendar.
import calls { Edit, Seen }
import time
import tzdata
import server/backend { Now, Staff }
import ../share/field { Field }
import ../share/planting { Planting }
import ../share/schedule { Day }
import ./state { State }
import ./trial_rules

// The date at the farm, which may not be the date in UTC or on someone's device.
pub fn today_at(field: Field, now: Moment) -> Day {
  (tzdata.load(field.time_zone)?.to_local(now).date else time.date(now)).day_number()
}

export query time_zones(_: Staff) -> List<Text> { tzdata.names() }

// allow(mass-assignment): a manager sets all of the field.
export mutation set_layout(_: Staff, edit db: State, now: Now, change: Edit<Field>) -> Field {
  var field = change.over(db.field)
  if tzdata.load(field.time_zone) is none {
    fail calls.invalid("Choose a time zone from the list.", field: "time_zone")
  }

  // This puts them in order, and drops any that are repeated or off the field.
  field.closed = field.plots().filter(plot => field.closed.has(plot))
  today = today_at(db.field, now)
  check_trials_keep_plots(db, field, today)
  check_no_crop_stands(db, field, today)
  db.field = field
  field
}

fn check_trials_keep_plots(db: State, field: Field, today: Day) {
  claim if succeeds {
    every _, trial in db.trials.contents() { trial.planting.plots.all(plot => field.has(plot)) }
  }

  claim if succeeds and db.plantings() returns plantings {
    every _, it in plantings { trial_rules.loses_no_plot(db.field, field, today, it) }
  }

  for id, trial in db.trials.all().to_map() {
    check_plots_are_kept(db.field, field, trial.name, db.planting_of(id, trial), today)
  }
}

fn check_plots_are_kept(was: Field, field: Field, name: Str, planting: Planting, today: Day) {
  claim succeeds
    == (planting.plots.all(plot => field.has(plot))
      and trial_rules.loses_no_plot(was, field, today, planting))

  for plot in planting.plots {
    if not field.has(plot) {
      fail calls.invalid("The field has to keep {plot.name()}, which “{name}” uses.")
    }

    if was.is_open(plot) and not field.is_open(plot) and planting.last_day() >= today {
      fail calls.invalid("{plot.name()} can't be closed until “{name}” is over.")
    }
  }
}

// Fails if `field` closes a plot in which an overdue crop counts as standing.
fn check_no_crop_stands(db: State, field: Field, today: Day) {
  claim succeeds == db.standing_crops(today)
    .all((_, standing) => { trial_rules.loses_no_plot(db.field, field, today, standing) })

  for id, standing in db.standing_crops(today) {
    plot =
      standing.plots.first_where(it => db.field.is_open(it) and not field.is_open(it)) else continue
    name = db.trials.get(id)?.name else panic("a standing crop has a trial")
    fail calls.invalid(
      "{plot.name()} can't be closed, since “{name}” is overdue and its harvest isn't recorded."
    )
  }
}

// Notes that an overdue trial's plots were found clear today, so that nobody holds a plot forever.
export mutation note_clear(_: Staff, edit db: State, now: Now, id: Text, seen: Seen<Planting>) {
  trial = db.trials.get(id) else fail calls.not_found("That trial has been canceled.")
  seen.check_unchanged(db.planting_of(id, trial))
  today = today_at(db.field, now)
  if not db.standing_crops(today).has(id) {
    fail calls.invalid(
      "Plots can only be noted clear while an overdue crop counts as standing there."
    )
  }

  db.found_clear.insert(id, today)
}
