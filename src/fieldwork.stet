// Recording what happened in the field. Flowering, or a sowing or a harvest that was late, is saved
// even if it puts other trials at risk. Recording any of them again corrects it.
import calls { Seen }
import time { Date }
import server/backend { Now, User }
import ../share/planting { Planting }
import ../share/schedule { Day, Span, farthest_days }
import ./access
import ./booking
import ./state { State, Trial }
import ./today { today_at }

export mutation record_sowing(
  user: User,
  edit db: State,
  now: Now,
  id: Text,
  seen: Seen<Planting>,
  date: Date,
) {
  trial = access.own_trial_as_seen(db, user, id, seen)
  today = today_at(db.field, now)
  (was, day) = (db.planting_of(id, trial), day_that_has_come(date, today))
  if was.stage is :harvested(_) { fail calls.invalid("This trial has already been harvested.") }
  if was.has_recorded_flowering() and day > was.schedule.flowering_start {
    fail calls.invalid("That's after its recorded flowering began.", field: "date")
  }

  sown = was.sown_on(day) else fail calls.invalid("Check the year.", field: "date")
  if sown.schedule.harvest > today + farthest_days {
    fail calls.invalid("That moves the harvest over ten years away.", field: "date")
  }

  // The day that was recorded before may have been a slip, so this goes by the one that was booked.
  is_due = trial.planned_sowing is some(booked) and day >= booked
  booking.save(edit db, user, today, id, Trial { ..trial, planting: sown }, may_add_risk: is_due)
}

export mutation record_flowering(
  user: User,
  edit db: State,
  now: Now,
  id: Text,
  seen: Seen<Planting>,
  start: Date,
  end: Date,
) {
  spec first = start.day_number()
  spec last = end.day_number()

  // If the trial is the caller's, as they saw it, only its own stage and dates can refuse this.
  claim if access.own_trial_as_seen(old db, user, id, seen) returns own {
    succeeds == can_record((old db).planting_of(id, own), first, last, today_at(db.field, now))
  }

  claim if succeeds {
    db.trials.row(id) is some(saved)
      and saved.planting.expected_flowering is not none
      and saved.planting.flowering() == Span { first, last }
  }

  trial = access.own_trial_as_seen(db, user, id, seen)
  (was, today) = (db.planting_of(id, trial), today_at(db.field, now))

  // The rule that a plot rests reads this crop after any change to a sown trial, and its proof
  // can't take from `State.invariants` that the crop is listed.
  if not db.crops.has(was.crop_id) { panic("a crop that has trials is never removed") }

  // No other trial can stand in the way of this, so it doesn't go through `booking.save`.
  db.trials.put(id, Trial {
    ..trial,
    planting: flowered(was, start.day_number(), end.day_number(), today),
  })
}

spec fn can_record(was: Planting, first: Int, last: Int, today: Day) -> Bool {
  was.stage is :sown
    and was.schedule.sowing <= first <= today
    and first <= last <= was.schedule.harvest
}

// Returns what a planting becomes, or fails if its flowering can't be recorded for these days.
fn flowered(was: Planting, first: Day, last: Day, today: Day) -> Planting {
  if not was.is_sown() { fail calls.invalid("Record this trial's sowing first.") }
  if was.stage is :harvested(_) { fail calls.invalid("This trial has already been harvested.") }
  if first > today {
    fail calls.invalid("That day hasn't come yet.", field: "start")
  }

  if first < was.schedule.sowing {
    fail calls.invalid("That's before it was sown.", field: "start")
  }

  if first > was.schedule.harvest { fail calls.invalid(after_harvest, field: "start") }
  if last < first {
    fail calls.invalid("Flowering can't end before it starts.", field: "end")
  }

  was.in_flower_on(first, last) else fail calls.invalid(after_harvest, field: "end")
}

const after_harvest = "That's after its planned harvest. If that has moved, change the trial first."

export mutation record_harvest(
  user: User,
  edit db: State,
  now: Now,
  id: Text,
  seen: Seen<Planting>,
  date: Date,
) {
  trial = access.own_trial_as_seen(db, user, id, seen)
  today = today_at(db.field, now)
  (was, day) = (db.planting_of(id, trial), day_that_has_come(date, today))
  if not was.is_sown() { fail calls.invalid("Record this trial's sowing first.") }
  if was.has_recorded_flowering() and day < was.schedule.flowering_start {
    fail calls.invalid("That's before its recorded flowering began.", field: "date")
  }

  cut = was.harvested_on(day) else fail calls.invalid("That's before it was sown.", field: "date")
  is_late = day > was.last_day()
  booking.save(edit db, user, today, id, Trial { ..trial, planting: cut }, may_add_risk: is_late)
}

fn day_that_has_come(date: Date, today: Day) -> Day {
  claim if succeeds { result == date.day_number() and result <= today }

  day = date.day_number()
  if day > today {
    fail calls.invalid("That day hasn't come yet.", field: "date")
  }

  booking.check_year(day, today, field: "date")
  day
}
