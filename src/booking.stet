// Decides whether a trial may be saved, given the others.
import calls
import server/backend { User }
import ../share/crop { Crop }
import ../share/field { Field }
import ../share/overdue { standing_crops }
import ../share/planting { Clash, Planting, clashes }
import ../share/schedule { Day, farthest_days }
import ./access
import ./state { State, Trial }
import ./trial_rules

// A change to where or when the trial `id` grows. `was` is none for a trial that's new, and
// `may_add_risk` says that it records a sowing that wasn't early, or a harvest that was late.
data Change { id: Text, was: Planting? = none, now: Planting, may_add_risk: Bool = false }

pub fn check_year(day: Day, today: Day, field: Str) {
  if day > today + farthest_days {
    fail calls.invalid("That's over ten years away. Check the year.", field: field)
  }

  if day < today - farthest_days {
    fail calls.invalid("That's over ten years ago. Check the year.", field: field)
  }
}

// Fails with the reason if the change can't be made.
fn check(db: State, user: User, today: Day, change: Change) {
  claim if succeeds {
    db.crops.row(change.now.crop_id) is some(listed) and every id, other in db.plantings() {
      id == change.id or change.keeps_rules(db.field, listed, other)
    }
  }

  claim if succeeds and change.is_booking() {
    db.crops.row(change.now.crop_id) is some(listed) and every id, other in db.plantings() {
      id == change.id or trial_rules.are_apart(db.field, listed, change.now, other)
    }
  }

  claim if succeeds {
    trial_rules.gains_no_closed_day(db.field, today, change.was, change.now)
  }

  claim if succeeds {
    trial_rules.keeps_off_standing_crops(db, today, change.id, change.now)
  }

  // It refuses for no other reason than that, or a plot that isn't open.
  claim if fails and db.crops.row(change.now.crop_id) is some(listed) {
    (any plot in change.now.plots { not db.field.is_open(plot) })
      or not trial_rules.keeps_off_standing_crops(db, today, change.id, change.now)
      or any id, other in db.plantings() {
        id != change.id and not change.keeps_rules(db.field, listed, other)
      }
  }

  planting = change.now
  crop = db.crops.get(planting.crop_id) else fail calls.invalid("Choose a crop.", field: "crop_id")
  was_sown = change.was?.is_sown() else false
  if planting.plots.first_where(it => not db.field.is_open(it)) is some(plot) {
    if not was_sown { fail calls.invalid("{plot.name()} isn't open for booking.") }

    // The plot was closed while this trial's harvest was overdue.
    if change.puts_off_harvest() and planting.last_day() >= today {
      fail calls.invalid(
        "{plot.name()} has been closed, so this trial can't stay there longer. Record its harvest."
      )
    }
  }

  others = db.plantings()
  obstacle = standing_obstacle(db.field, crop, change, standing_crops(others, today))
    else first_obstacle(db.field, crop, change, others)
  if obstacle is some((clash, other_id)) {
    board = access.board(db, user.id, today)
    other = board.trial(other_id) else panic("every trial is on the board")
    fail calls.invalid("That doesn't fit. {board.explain(clash, planting, other)}")
  }
}

// Adds a trial under an id that's new, or fails with the reason.
pub fn add(edit db: State, user: User, today: Day, id: Str, trial: Trial) {
  claim if succeeds and trial_rules.is_booked_apart(db, id, none, trial) returns holds { holds }
  claim if succeeds
      and trial_rules.is_sown_in_rested_plots(db, id, none, trial.planting) returns holds {
    holds
  }

  claim if succeeds {
    trial_rules.keeps_off_standing_crops(old db, today, id, trial.planting)
  }

  check(db, user, today, Change { id, now: trial.planting })
  db.trials.insert(id, trial)
}

// Replaces a trial with what its scientist has changed it to, or fails with the reason.
pub fn save(
  edit db: State,
  user: User,
  today: Day,
  id: Str,
  trial: Trial,
  may_add_risk: Bool = false,
) {
  // A caller that got this wrong would let a clash in, or refuse to record what has happened.
  proved require db.trial_with_managers_note(id) is some(stored)
    and may_add_risk == trial_rules.may_add_risk(stored, trial.planting)

  // Only `fieldwork.record_flowering` makes or moves a record of flowering.
  proved require db.trials.row(id) is some(row)
    and trial_rules.keeps_its_record(row.planting, trial.planting)

  spec was = old db.trial_with_managers_note(id)
  claim if succeeds
      and trial_rules.is_booked_apart(db, id, old db.trials.row(id), trial) returns holds {
    holds
  }

  claim if succeeds
      and trial_rules.is_sown_in_rested_plots(db, id, was?.planting, trial.planting) returns holds {
    holds
  }

  claim if succeeds
      and was is some(earlier)
      and trial_rules.adds_no_clash(db, id, earlier, trial.planting) returns holds {
    holds
  }

  claim if succeeds {
    trial_rules.gains_no_closed_day(db.field, today, was?.planting, trial.planting)
  }

  claim if succeeds {
    trial_rules.keeps_off_standing_crops(old db, today, id, trial.planting)
  }

  saved = db.trial_with_managers_note(id)?.planting
  check(db, user, today, Change { id, was: saved, now: trial.planting, may_add_risk })
  spec others = db.plantings()
  db.trials.put(id, trial)
  prove if db.plantings() returns after {
    every key, other in after { key == id or others.get(key) == other }
  }
}

fn Change.is_booking(self) -> Bool { @was is none or not @now.is_sown() }

fn Change.puts_off_harvest(self) -> Bool {
  @now.stage is not :harvested(_) and @was is some(was) and @now.last_day() > was.last_day()
}

// Returns a clash with an overdue crop that counts as standing, and the id of its trial. A planting
// that begins before that crop's meets it on its recorded dates, if at all.
fn standing_obstacle(
  field: Field,
  crop: Crop,
  change: Change,
  standing: Map<Text, Planting>,
) -> (Clash, Text)? {
  claim (result is none) == every id, other in standing {
    id == change.id or trial_rules.keeps_off(crop, change.now, other)
  }

  for id, other in standing {
    if id == change.id or change.now.schedule.sowing < other.schedule.sowing { continue }
    if clashes(:occupied, field, crop, change.now, other) { return (:occupied, id) }
    if clashes(:unrested, field, crop, change.now, other) { return (:unrested, id) }
  }

  none
}

// Returns a clash that rules the change out, and the id of the trial that it's with.
fn first_obstacle(
  field: Field,
  crop: Crop,
  change: Change,
  others: Map<Text, Planting>,
) -> (Clash, Text)? {
  claim (result is none)
    == every id, other in others { id == change.id or change.keeps_rules(field, crop, other) }

  for id, other in others {
    if id == change.id { continue }
    if change.obstacle(field, crop, other) is some(clash) { return (clash, id) }
  }

  none
}

fn Change.obstacle(self, field: Field, crop: Crop, other: Planting) -> Clash? {
  claim (result is none) == @keeps_rules(field, crop, other)

  Clash.all.first_where(clash => @is_ruled_out(clash, field, crop, other))
}

// What the saved rules ask of a change, as it bears on one other trial. A change is refused for a
// clash exactly when it would break this.
spec fn Change.keeps_rules(self, field: Field, crop: Crop, other: Planting) -> Bool {
  opaque

  (not @is_booking() or trial_rules.are_apart(field, crop, @now, other))
    and trial_rules.leaves_rest(field, crop, @was, @now, other)
    and (@may_add_risk
      or if @was is some(was) {
        trial_rules.has_only_old_clashes(field, crop, was, @now, other)
      })
}

// A booking may have no clash at all. A sown trial can't move away from one that it already has, so
// that doesn't stop it from being changed, and being late may give it more.
fn Change.is_ruled_out(self, clash: Clash, field: Field, crop: Crop, other: Planting) -> Bool {
  if not clashes(clash, field, crop, @now, other) { return false }
  was = @was else return true
  if @is_booking() { return true }

  // Once both are in the ground, neither can make way for the other.
  is_closer = not was.is_sown() or @now.days_apart(other) < was.days_apart(other)
  if clash is :occupied | :unrested and other.is_sown() and is_closer { return true }

  // An overlap that eases to a close call is no new clash.
  if clash is :close_call and clashes(:pollen, field, crop, was, other) { return false }
  not @may_add_risk and not clashes(clash, field, crop, was, other)
}
