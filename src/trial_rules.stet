// What `State.rules` asks of each change to a trial. `was` is none for a trial that's new.
//
// booking.stet decides the same things in its own way, so that it can say why it refuses. Keep the
// two apart, since the proof that they agree is worth nothing if one calls the other.
import ../share/planting { Clash, Planting, clashes }
import ./state { State, Trial }

// A trial that's booked, or whose booking is changed, clashes with no other.
pub fn is_booked_apart(db: State, id: Str, was: Trial?, now: Trial) -> Bool {
  if not is_booking(was, now) { return true }
  crop = db.crops.get(now.planting.crop_id) else return false
  db.trials.all().to_map().all((other_id, other) => {
    other_id == id
      or not (clashes(:pollen, db.field, crop, now.planting, other.planting)
        or clashes(:occupied, db.field, crop, now.planting, other.planting)
        or clashes(:unrested, db.field, crop, now.planting, other.planting))
  })
}

pub fn is_booked_on_open_plots(db: State, was: Trial?, now: Trial) -> Bool {
  not is_booking(was, now) or now.planting.plots.all(plot => db.field.is_open(plot))
}

fn is_booking(was: Trial?, now: Trial) -> Bool {
  earlier = was else return true
  not now.planting.is_sown() and now.planting != earlier.planting
}

pub fn stays_once_sown(was: Trial?, now: Trial?) -> Bool {
  earlier = was else return true
  if not earlier.planting.is_sown() { return true }
  later = now else return false
  later.planting.is_sown()
    and later.planting.plots == earlier.planting.plots
    and later.planting.crop_id == earlier.planting.crop_id
}

// A sown trial shares no plot with another sown trial unless the plot rests between them. If a
// manager has since asked for more rest than two such trials left, they get no closer.
pub fn is_sown_in_rested_plots(db: State, id: Str, was: Trial?, now: Trial) -> Bool {
  if not now.planting.is_sown() or was?.planting == now.planting { return true }
  crop = db.crops.get(now.planting.crop_id) else return false
  db.trials.all().to_map().all((other_id, other) => {
    (ours, theirs) = (now.planting, other.planting)
    other_id == id
      or not theirs.is_sown()
      or not (clashes(:occupied, db.field, crop, ours, theirs)
        or clashes(:unrested, db.field, crop, ours, theirs))
      or (was is some(earlier)
        and earlier.planting.is_sown()
        and ours.days_apart(theirs) >= earlier.planting.days_apart(theirs))
  })
}

// A trial that's changed has no clash that it didn't have before, unless it was sown or harvested
// late.
pub fn adds_no_clash(db: State, id: Str, was: Planting, now: Planting) -> Bool {
  if was == now or is_sown_late(was, now) or is_harvested_late(was, now) { return true }
  crop = db.crops.get(now.crop_id) else return false
  db.trials.all().to_map().all((other_id, other) => {
    other_id == id or Clash.all.all(clash => {
      not clashes(clash, db.field, crop, now, other.planting)
        or clashes(clash, db.field, crop, was, other.planting)
    })
  })
}

// Every date has moved later by the same number of days, and nothing else has changed.
fn is_sown_late(was: Planting, now: Planting) -> Bool {
  (planned, actual) = (was.schedule, now.schedule)
  delay = actual.sowing - planned.sowing
  delay > 0
    and now.stage is :sown
    and now.plots == was.plots
    and now.crop_id == was.crop_id
    and actual.flowering_start == planned.flowering_start + delay
    and actual.flowering_end == planned.flowering_end + delay
    and actual.harvest == planned.harvest + delay
}

fn is_harvested_late(was: Planting, now: Planting) -> Bool {
  was.is_sown()
    and now.stage is :harvested(day)
    and day > was.last_day()
    and now.schedule == was.schedule
}
