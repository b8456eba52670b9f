// Who may see and do what. Queries and mutations get their rows from these functions, and don't
// test the user themselves. An export that's only for managers takes `Staff`.
import server/backend { User }
import ../share/board { Board, ShownTrial }
import ../share/crop { Crop }
import ../share/field { Field }
import ../share/schedule { Day }
import ./account
import ./state { State, Trial }

// Everyone who is signed in sees the field and every crop.
pub fn field(db: State, _user: User) -> Field { db.field }
pub fn crops(db: State, _user: User) -> Map<Text, Crop> { db.crops.all().to_map() }

// They see every trial too, since each scientist has to plan around the others.
pub fn board(db: State, user: User, today: Day) -> Board {
  var trials = db.trials.all().to_map().map((id, trial) => shown(db, user, id, trial))
  trials.sort_by(trial => trial.planting.schedule.sowing)
  Board { today, field: field(db, user), crops: crops(db, user), trials }
}

pub fn shown(db: State, user: User, id: Str, trial: Trial) -> ShownTrial {
  ShownTrial {
    id,
    name: trial.name,
    scientist: account.name_of(db, trial.scientist_id),
    is_mine: trial.scientist_id == user.id,
    planting: trial.planting,
    planned_sowing: trial.planned_sowing,
  }
}
