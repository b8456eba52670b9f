// What `State.rules` asks of each change to a trial. `was` is none for a trial that's new.
//
// booking.stet decides the same things in its own way, so that it can say why it refuses. Keep the
// two apart, since the proof that they agree is worth nothing if one calls the other.
import ../share/planting { Clash, Planting, clashes }
import ./state { State, Trial }

// A trial that's booked, or whose booking is changed, clashes with no other.
pub fn is_booked_apart(db: State, id: Str, was: Trial?, now: Trial) -> Bool {
  if not is_booking(was, now) { return true }
  crop = db.crops.get(now.planting.crop_id) else return false
  db.trials.all().to_map().all((other_id, other) => {
    other_id == id
      or not (clashes(:pollen, db.field, crop, now.planting, other.planting)
        or clashes(:occupied, db.field, crop, now.planting, other.planting)
        or clashes(:unrested, db.field, crop, now.planting, other.planting))
  })
}

pub fn is_booked_on_open_plots(db: State, was: Trial?, now: Trial) -> Bool {
  not is_booking(was, now) or now.planting.plots.all(plot => db.field.is_open(plot))
}

fn is_booking(was: Trial?, now: Trial) -> Bool {
  earlier = was else return true
  not now.planting.is_sown() and now.planting != earlier.planting
}
