// A manager's calls about the field: laying it out, and noting plots clear.
import calls { Edit, Seen }
import tzdata
import server/backend { Now, Staff }
import ../share/field { Field }
import ../share/planting { Planting }
import ./layout
import ./state { State }
import ./today { today_at }

export query time_zones(_: Staff) -> List<Text> { tzdata.names() }

// allow(mass-assignment): a manager sets all of the field.
export mutation set_layout(_: Staff, edit db: State, now: Now, change: Edit<Field>) -> Field {
  var field = change.over(db.field)
  if tzdata.load(field.time_zone) is none {
    fail calls.invalid("Choose a time zone from the list.", field: "time_zone")
  }

  // This puts them in order, and drops any that are repeated or off the field.
  field.closed = field.plots().filter(plot => field.closed.has(plot))
  today = today_at(db.field, now)
  layout.check_trials_keep_plots(db, field, today)
  layout.check_no_crop_stands(db, field, today)
  db.field = field
  field
}

// Notes that an overdue trial's plots were found clear today, so that nobody holds a plot forever.
export mutation note_clear(_: Staff, edit db: State, now: Now, id: Text, seen: Seen<Planting>) {
  trial = db.trials.get(id) else fail calls.not_found("That trial has been canceled.")
  seen.check_unchanged(db.planting_of(id, trial))
  today = today_at(db.field, now)
  if not db.standing_crops(today).has(id) {
    fail calls.invalid(
      "Plots can only be noted clear while an overdue crop counts as standing there."
    )
  }

  db.found_clear.insert(id, today)
}
