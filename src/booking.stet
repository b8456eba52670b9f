// Decides whether a trial may be saved, given the others.
import calls
import server/backend { User }
import ../share/crop { Crop }
import ../share/planting { Clash, Planting, clashes }
import ../share/schedule { Day }
import ./access
import ./state { State }

// Fails with the reason if the trial `id` can't have this planting.
pub fn check(db: State, user: User, today: Day, id: Str, planting: Planting) {
  crop = db.crops.get(planting.crop_id) else fail calls.invalid("Choose a crop.", field: "crop_id")
  if planting.plots.first_where(plot => not db.field.is_open(plot)) is some(plot) {
    fail calls.invalid("{plot.name()} isn't open for booking.")
  }

  if first_obstacle(db, id, crop, planting) is some((clash, other_id)) {
    board = access.board(db, user, today)
    other = board.trial(other_id) else panic("every trial is on the board")
    fail calls.invalid("That doesn't fit. {board.explain(clash, planting, other)}")
  }
}

// Returns a clash that rules the planting out, and the id of the trial that it's with.
fn first_obstacle(db: State, id: Str, crop: Crop, planting: Planting) -> (Clash, Text)? {
  claim (result is none) == every other_id, other in db.trials.contents() {
    other_id == id
      or every clash: Clash { not clashes(clash, db.field, crop, planting, other.planting) }
  }

  for other_id, other in db.trials.all().to_map() {
    if other_id == id { continue }
    if Clash.all.first_where(clash => clashes(clash, db.field, crop, planting, other.planting))
        is some(clash) {
      return (clash, other_id)
    }
  }

  none
}
