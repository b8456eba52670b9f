// Recording what was done in the field. A sowing or a harvest that was late has already happened,
// so it's saved even if it puts other trials at risk. Recording either again corrects its date.
import calls { Seen }
import time { Date }
import server/backend { Now, User }
import ../share/planting { Planting }
import ../share/schedule { Day, farthest_days }
import ./access
import ./booking
import ./farm { today_at }
import ./state { State, Trial }

export mutation record_sowing(
  user: User,
  edit db: State,
  now: Now,
  id: Text,
  seen: Seen<Planting>,
  date: Date,
) {
  trial = access.own_trial_as_seen(db, user, id, seen)
  today = today_at(db.field, now)
  (was, day) = (db.planting_of(id, trial), day_that_has_come(date, today))
  if was.stage is :harvested(_) { fail calls.invalid("This trial has already been harvested.") }
  sown = was.sown_on(day) else fail calls.invalid("Check the year.", field: "date")
  if sown.schedule.harvest > today + farthest_days {
    fail calls.invalid("That moves the harvest over ten years away.", field: "date")
  }

  // The day that was recorded before may have been a slip, so this goes by the one that was booked.
  is_due = trial.planned_sowing is some(booked) and day >= booked
  booking.save(edit db, user, today, id, Trial { ..trial, planting: sown }, may_add_risk: is_due)
}

export mutation record_harvest(
  user: User,
  edit db: State,
  now: Now,
  id: Text,
  seen: Seen<Planting>,
  date: Date,
) {
  trial = access.own_trial_as_seen(db, user, id, seen)
  today = today_at(db.field, now)
  (was, day) = (db.planting_of(id, trial), day_that_has_come(date, today))
  if not was.is_sown() { fail calls.invalid("Record this trial's sowing first.") }
  cut = was.harvested_on(day) else fail calls.invalid("That's before it was sown.", field: "date")
  is_late = day > was.last_day()
  booking.save(edit db, user, today, id, Trial { ..trial, planting: cut }, may_add_risk: is_late)
}

fn day_that_has_come(date: Date, today: Day) -> Day {
  claim if succeeds { result == date.day_number() and result <= today }

  day = date.day_number()
  if day > today {
    fail calls.invalid("That day hasn't come yet.", field: "date")
  }

  booking.check_year(day, today, field: "date")
  day
}
