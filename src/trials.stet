// Showing trials, and booking, changing and canceling them.
import calls { Edit, Seen }
import server/backend { Now, Tx, User }
import ../share/board { Board }
import ../share/plan { Plan, read_schedule, stage_if_sown }
import ../share/planting { Planting, Stage }
import ../share/schedule { Day }
import ./access
import ./booking
import ./state { State, Trial }
import ./today { today_at }

export query board(user: User, db: State, now: Now) -> Board {
  access.board(db, user.id, today_at(db.field, now))
}

// `is_sown` is for entering a trial that went into the ground before it was booked here.
export mutation book(
  user: User,
  edit db: State,
  edit tx: Tx,
  plan: Plan,
  is_sown: Bool = false,
) -> Text {
  claim if succeeds {
    db.trials.row(result) is some(saved)
      and saved.name == plan.name
      and saved.planting.is_sown() == is_sown
      and is_as_entered(saved.planting, plan)
  }

  today = today_at(db.field, tx.now)
  var planting = read_planting(plan)
  check_years(planting, today)
  if is_sown {
    planting.stage = stage_by_now(planting, today)
  } else {
    check_sowing_is_ahead(planting, today)
  }

  id = tx.new_id()
  trial = Trial {
    scientist_id: user.id,
    name: plan.name,
    planting,
    planned_sowing: if is_sown { none } else { planting.schedule.sowing },
  }

  booking.add(edit db, user, today, id, trial)
  id
}

export mutation revise(user: User, edit db: State, now: Now, id: Text, change: Edit<Plan>) -> Plan {
  trial = access.own_trial(db, user, id)
  (today, was) = (today_at(db.field, now), db.planting_of(id, trial))
  plan = change.over(Plan.of(trial.name, was))
  asked = Planting { ..read_planting(plan), expected_flowering: was.expected_flowering }

  // A trial can always be renamed, even if it's at risk or its sowing date has passed.
  if asked == (Planting { ..was, stage: :booked }) {
    db.trials.put(id, Trial { ..trial, name: plan.name })
  } else {
    planned_sowing = if was.is_sown() { trial.planned_sowing } else { asked.schedule.sowing }
    changed = Trial {
      ..trial,
      name: plan.name,
      planting: revised(was, asked, today),
      planned_sowing,
    }

    booking.save(edit db, user, today, id, changed)
  }

  Plan.of(plan.name, asked)
}

// Returns what a planting becomes, or fails if it's too late to change what was `asked`.
fn revised(was: Planting, asked: Planting, today: Day) -> Planting {
  require asked.stage is :booked
  claim if succeeds { result.stage == was.stage and was.stage is not :harvested(_) }
  claim if succeeds and was.is_sown() { result.schedule.sowing == was.schedule.sowing }

  match was.stage {
    // No call gives a booked trial a record of flowering. But a proof starts from any row at all,
    // and `booking.save` needs one that no record is moved, so this covers `:booked` too.
    :booked | :sown if was.has_recorded_flowering() and asked.flowering() != was.flowering() =>
      fail calls.invalid(
        "Its flowering is recorded. To change that, correct it on the trial's page."
      )
    :booked => {
      check_years(asked, today)
      check_sowing_is_ahead(asked, today)
      asked
    }
    :sown if asked.plots != was.plots or asked.crop_id != was.crop_id =>
      fail calls.invalid("This trial has been sown, so it keeps its plots and its crop.")
    :sown if asked.schedule.sowing != was.schedule.sowing =>
      fail calls.invalid("To change this, correct the sowing on the trial's page.", field: "sowing")
    :sown => {
      booking.check_year(asked.schedule.harvest, today, field: "harvest")
      Planting { ..was, schedule: asked.schedule }
    }
    :harvested(_) =>
      fail calls.invalid("This trial has been harvested, so only its name can change.")
  }
}

export mutation cancel(user: User, edit db: State, id: Text, seen: Seen<Planting>) {
  if access.own_trial_as_seen(db, user, id, seen).planting.is_sown() {
    fail calls.invalid("A sown trial stays on record. To end it early, record its harvest.")
  }

  db.trials.remove(id)
  db.notebooks.remove(id)
}

fn read_planting(plan: Plan) -> Planting {
  claim if succeeds { result.stage is :booked and is_as_entered(result, plan) }

  schedule = read_schedule(plan.sowing, plan.flowering_start, plan.flowering_end, plan.harvest)
  if plan.plots.is_empty() { fail calls.invalid("Choose at least one plot on the map.") }
  Planting { crop_id: plan.crop_id, plots: Set.of(plan.plots).keys().sorted(), schedule }
}

spec fn is_as_entered(planting: Planting, plan: Plan) -> Bool {
  schedule = planting.schedule
  planting.crop_id == plan.crop_id
    and (every plot in plan.plots { planting.plots.has(plot) })
    and (every plot in planting.plots { plan.plots.has(plot) })
    and schedule.sowing == plan.sowing.day_number()
    and schedule.flowering_start == plan.flowering_start.day_number()
    and schedule.flowering_end == plan.flowering_end.day_number()
    and schedule.harvest == plan.harvest.day_number()
}

fn check_years(planting: Planting, today: Day) {
  booking.check_year(planting.schedule.harvest, today, field: "harvest")
  booking.check_year(planting.schedule.sowing, today, field: "sowing")
}

fn check_sowing_is_ahead(planting: Planting, today: Day) {
  if planting.schedule.sowing < today {
    fail calls.invalid("That day has passed.", field: "sowing")
  }
}

// The stage of a planting that has already been sown.
fn stage_by_now(planting: Planting, today: Day) -> Stage {
  if planting.schedule.sowing > today {
    fail calls.invalid("It can't have been sown on a day that hasn't come.", field: "sowing")
  }

  stage_if_sown(planting.schedule.harvest, today)
}
