// Recording what was done in the field. A sowing or a harvest that was late has already happened,
// so it's saved even if it puts other trials at risk. Recording either again corrects its date.
import calls { Seen }
import time { Date }
import server/backend { Tx, User }
import ../share/planting { Planting }
import ../share/schedule { Day, farthest_days }
import ./access
import ./alerts
import ./booking
import ./farm { today_at }
import ./state { State, Trial }
import ./trial_rules

export mutation record_sowing(
  user: User,
  edit db: State,
  edit tx: Tx,
  id: Text,
  seen: Seen<Planting>,
  date: Date,
) {
  trial = access.own_trial_as_seen(db, user, id, seen)
  (was, day) = (trial.planting, day_that_has_come(db, tx.now, date))
  if was.stage is :harvested(_) { fail calls.invalid("This trial has already been harvested.") }
  now = was.sown_on(day) else fail calls.invalid("Check the year.", field: "date")
  if now.schedule.harvest > today_at(db.field, tx.now) + farthest_days {
    fail calls.invalid("That moves the harvest over ten years away.", field: "date")
  }

  // The day that was recorded before may have been a slip, so this goes by the one that was booked.
  is_due = trial.planned_sowing is some(booked) and day >= booked
  record(edit db, edit tx, user, id, Trial { ..trial, planting: now }, is_due)
}

export mutation record_harvest(
  user: User,
  edit db: State,
  edit tx: Tx,
  id: Text,
  seen: Seen<Planting>,
  date: Date,
) {
  trial = access.own_trial_as_seen(db, user, id, seen)
  (was, day) = (trial.planting, day_that_has_come(db, tx.now, date))
  if not was.is_sown() { fail calls.invalid("Record this trial's sowing first.") }
  now = was.harvested_on(day) else fail calls.invalid("That's before it was sown.", field: "date")
  is_late = day > was.last_day()
  record(edit db, edit tx, user, id, Trial { ..trial, planting: now }, is_late)
}

fn day_that_has_come(db: State, now: Moment, date: Date) -> Day {
  claim if succeeds {
    result == date.day_number() and result <= today_at(db.field, now)
  }

  (day, today) = (date.day_number(), today_at(db.field, now))
  if day > today {
    fail calls.invalid("That day hasn't come yet.", field: "date")
  }

  booking.check_year(day, today, field: "date")
  day
}

fn record(edit db: State, edit tx: Tx, user: User, id: Str, trial: Trial, may_add_risk: Bool) {
  proved require db.trials.row(id) is some(stored)
    and may_add_risk == trial_rules.may_add_risk(stored, trial.planting)

  before = access.board(db, user.id, today_at(db.field, tx.now))
  booking.save(edit db, user, before.today, id, trial, may_add_risk: may_add_risk)
  alerts.warn_scientists(db, edit tx, before)
}
