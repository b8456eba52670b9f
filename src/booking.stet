// Decides whether a trial may be saved, given the others.
import calls
import server/backend { User }
import ../share/crop { Crop }
import ../share/field { Field }
import ../share/planting { Clash, Planting, clashes }
import ../share/schedule { Day }
import ./access
import ./state { State }

// A change to where or when the trial `id` grows. `was` is none for a trial that's new, and
// `is_late` says that it records a sowing or a harvest which came after its date.
pub data Change { id: Text, was: Planting? = none, now: Planting, is_late: Bool = false }

// Ten years. A date that's farther from today is taken for a slip, which would tie up its plots.
const farthest_days = 3_653

pub fn check_year(day: Day, today: Day, field: Str) {
  if day > today + farthest_days {
    fail calls.invalid("That's over ten years away. Check the year.", field: field)
  }

  if day < today - farthest_days {
    fail calls.invalid("That's over ten years ago. Check the year.", field: field)
  }
}

// Fails with the reason if the change can't be made.
pub fn check(db: State, user: User, today: Day, change: Change) {
  planting = change.now
  crop = db.crops.get(planting.crop_id) else fail calls.invalid("Choose a crop.", field: "crop_id")
  if change.is_booking()
      and planting.plots.first_where(it => not db.field.is_open(it)) is some(plot) {
    fail calls.invalid("{plot.name()} isn't open for booking.")
  }

  if first_obstacle(db, crop, change) is some((clash, other_id)) {
    board = access.board(db, user, today)
    other = board.trial(other_id) else panic("every trial is on the board")
    fail calls.invalid("That doesn't fit. {board.explain(clash, planting, other)}")
  }
}

fn Change.is_booking(self) -> Bool { @was is none or not @now.is_sown() }

// Returns a clash that rules the change out, and the id of the trial that it's with.
fn first_obstacle(db: State, crop: Crop, change: Change) -> (Clash, Text)? {
  claim (result is none) == every id, other in db.trials.contents() {
    id == change.id or every clash: Clash {
      not change.is_ruled_out(clash, db.field, crop, other.planting)
    }
  }

  for id, other in db.trials.all().to_map() {
    if id == change.id { continue }
    found =
      Clash.all.first_where(clash => change.is_ruled_out(clash, db.field, crop, other.planting))
    if found is some(clash) { return (clash, id) }
  }

  none
}

// A booking may have no clash at all. A sown trial can't move away from one that it already has, so
// that doesn't stop it from being changed, and being late may give it more.
fn Change.is_ruled_out(self, clash: Clash, field: Field, crop: Crop, other: Planting) -> Bool {
  if not clashes(clash, field, crop, @now, other) { return false }
  was = @was else return true
  if @is_booking() { return true }

  // Once both are in the ground, neither can make way for the other.
  is_closer = not was.is_sown() or @now.days_apart(other) < was.days_apart(other)
  if clash is not :pollen and other.is_sown() and is_closer { return true }

  not @is_late and not clashes(clash, field, crop, was, other)
}
