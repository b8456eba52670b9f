// Booking trials, and showing them.
import calls
import server/backend { Now, Tx, User }
import ../share/board { Board }
import ../share/plan { Plan, read_schedule }
import ../share/planting { Planting, Stage }
import ../share/schedule { Day }
import ./access
import ./booking
import ./farm { today_at }
import ./state { State, Trial }

// Ten years. A date that's farther from today is taken for a slip, which would tie up its plots.
const farthest_days = 3_653

export query board(user: User, db: State, now: Now) -> Board {
  access.board(db, user, today_at(db.field, now))
}

// `is_sown` is for entering a trial that went into the ground before it was booked here.
export mutation book(
  user: User,
  edit db: State,
  edit tx: Tx,
  plan: Plan,
  is_sown: Bool = false,
) -> Text {
  today = today_at(db.field, tx.now)
  var planting = read_planting(plan, today)
  if is_sown {
    planting.stage = stage_by_now(planting, today)
  } else {
    check_sowing_is_ahead(planting, today)
  }

  id = tx.new_id()
  trial = Trial {
    scientist_id: user.id,
    name: plan.name,
    planting,
    planned_sowing: planting.schedule.sowing,
  }

  booking.check(db, user, today, id, planting)
  db.trials.insert(id, trial)
  id
}

fn read_planting(plan: Plan, today: Day) -> Planting {
  schedule = read_schedule(plan.sowing, plan.flowering_start, plan.flowering_end, plan.harvest)
  if schedule.harvest > today + farthest_days {
    fail calls.invalid("That's over ten years away. Check the year.", field: "harvest")
  }

  if schedule.sowing < today - farthest_days {
    fail calls.invalid("That's over ten years ago. Check the year.", field: "sowing")
  }

  if plan.plots.is_empty() { fail calls.invalid("Choose at least one plot on the map.") }
  Planting { crop_id: plan.crop_id, plots: Set.of(plan.plots).keys().sorted(), schedule }
}

fn check_sowing_is_ahead(planting: Planting, today: Day) {
  if planting.schedule.sowing < today {
    fail calls.invalid("That day has passed.", field: "sowing")
  }
}

// The stage of a planting that has already been sown.
fn stage_by_now(planting: Planting, today: Day) -> Stage {
  if planting.schedule.sowing > today {
    fail calls.invalid("It can't have been sown on a day that hasn't come.", field: "sowing")
  }

  if planting.schedule.harvest < today { :harvested(planting.schedule.harvest) } else { :sown }
}
