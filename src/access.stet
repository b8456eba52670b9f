// Who may see and do what. Queries and mutations get their rows from these functions, and don't
// test the user themselves. An export that's only for managers takes `Staff`.
import calls { Seen }
import server/backend { User }
import server/private_rows { Private }
import ../share/board { Board, ShownTrial }
import ../share/crop { Crop }
import ../share/planting { Planting }
import ../share/schedule { Day }
import ./account
import ./state { Notebook, Notes, State, Trial }

// Everyone who is signed in sees every crop.
pub fn crops(db: State, _user: User) -> Map<Text, Crop> { db.crops.all().to_map() }

// They see the field and every trial too, since each scientist has to plan around the others.
pub fn board(db: State, user_id: Str, today: Day) -> Board {
  claim result.today == today and result.field == db.field
  claim every id: Text { result.crops.get(id) == db.crops.row(id) }

  // The flags and the mail are worked out from this, so it has each trial, and no others.
  claim every id, _ in db.trials.contents() {
    any it in result.trials { it.id == id }
  }

  claim every it in result.trials {
    db.trials.row(it.id) is some(trial)
      and it.planting == db.planting_of(it.id, trial)
      and it.standing == db.standing_crops(today).get(it.id)
      and it.is_mine == (trial.scientist_id == user_id)
  }

  standing = db.standing_crops(today)
  var trials =
    db.trials.all().to_map().map((id, trial) => shown(db, user_id, id, trial, standing.get(id)))
  trials.sort_by(trial => trial.planting.schedule.sowing)
  Board { today, field: db.field, crops: db.crops.all().to_map(), trials }
}

fn shown(db: State, user_id: Str, id: Str, trial: Trial, standing: Planting?) -> ShownTrial {
  planting = db.planting_of(id, trial)
  ShownTrial {
    id,
    name: trial.name,
    scientist: account.name_of(db, trial.scientist_id),
    is_mine: trial.scientist_id == user_id,
    planting,
    is_found_clear: planting.stage != trial.planting.stage,
    planned_sowing: trial.planned_sowing,
    standing,
  }
}

// Returns a trial for `user` to change. Not even a manager may change someone else's.
pub fn own_trial(db: State, user: User, id: Str) -> Trial {
  claim succeeds == (db.trials.row(id)?.scientist_id == user.id)
  claim if succeeds {
    db.trials.row(id) is some(saved) and identical(saved, result)
  }

  trial = db.trials.get(id) else fail calls.not_found("That trial has been canceled.")
  if trial.scientist_id != user.id {
    fail calls.forbidden("Only its own scientist can change a trial.")
  }

  trial
}

// The same, for a decision that was made from a screen that may be out of date.
pub fn own_trial_as_seen(db: State, user: User, id: Str, seen: Seen<Planting>) -> Trial {
  trial = own_trial(db, user, id)
  seen.check_unchanged(db.planting_of(id, trial))
  trial
}

// Fails as `own_trial` does if the trial is canceled, or is someone else's.
pub fn own_notes(db: State, user: User, trial_id: Str) -> Notes {
  _ = own_trial(db, user, trial_id)
  notes_if_own(db, user, trial_id) else fail calls.not_found()
}

// The same for several trials, with their ids. Here one that's canceled, or someone else's, has
// empty notes.
pub fn own_notes_among(db: State, user: User, trial_ids: [Text]) -> List<(Text, Notes)> {
  trial_ids.map(id => (id, notes_if_own(db, user, id) else ""))
}

// A notebook that hasn't been begun is empty.
fn notes_if_own(db: State, user: User, trial_id: Str) -> Notes? {
  if db.trials.get(trial_id)?.scientist_id != user.id { return none }
  stored = db.notebooks.get(trial_id) else return ""
  open_notebook(user, stored)?.text
}

// Returns none if the notebook is someone else's.
pub fn open_notebook(user: User, stored: Private<Notebook>) -> read Notebook? {
  from stored

  claim if result is not none { stored.owner == user.id }

  stored.read(private_rows.read_as(user.id))
}
