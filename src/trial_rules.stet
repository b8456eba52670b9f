// What `State.rules` asks of each change to a trial. `was` is none for a trial that's new.
//
// The mutations decide the same things in their own way, so that they can say why they refuse. Only
// their claims may use this file, or the proof that the two agree would be worth nothing.
import ../share/crop { Crop }
import ../share/field { Field }
import ../share/planting { Clash, Planting, clashes }
import ../share/schedule { Day, Span }
import ./state { State, Trial }

// ## What's final

pub fn stays_once_sown(was: Trial?, now: Trial?) -> Bool {
  earlier = was else return true
  if not earlier.planting.is_sown() { return true }
  later = now else return false
  later.planting.is_sown()
    and later.planting.plots == earlier.planting.plots
    and later.planting.crop_id == earlier.planting.crop_id
}

// Only the day of its harvest can still be corrected.
pub fn stays_once_harvested(was: Planting?, now: Planting?) -> Bool {
  earlier = was else return true
  if earlier.stage is not :harvested(_) { return true }
  now is some(later) and later.stage is :harvested(_) and later.schedule == earlier.schedule
}

// ## Clashes and rest

// A trial that's booked, or whose booking is changed, clashes with no other.
pub fn is_booked_apart(db: State, id: Str, was: Trial?, now: Trial) -> Bool {
  if not is_booking(was, now) { return true }
  crop = db.crops.get(now.planting.crop_id) else return false
  db.plantings().all((other_id, other) => {
    other_id == id or are_apart(db.field, crop, now.planting, other)
  })
}

pub fn are_apart(field: Field, crop: Crop, a: Planting, b: Planting) -> Bool {
  not clashes(:pollen, field, crop, a, b)
    and not clashes(:close_call, field, crop, a, b)
    and not clashes(:occupied, field, crop, a, b)
    and not clashes(:unrested, field, crop, a, b)
}

fn is_booking(was: Trial?, now: Trial) -> Bool {
  earlier = was else return true
  not now.planting.is_sown() and now.planting != earlier.planting
}

// A sown trial shares no plot with another sown trial unless the plot rests between them.
pub fn is_sown_in_rested_plots(db: State, id: Str, was: Planting?, now: Planting) -> Bool {
  if not now.is_sown() or was == now { return true }
  crop = db.crops.get(now.crop_id) else return false
  db.plantings().all((other_id, other) => {
    other_id == id or leaves_rest(db.field, crop, was, now, other)
  })
}

pub fn leaves_rest(
  field: Field,
  crop: Crop,
  was: Planting?,
  now: Planting,
  other: Planting,
) -> Bool {
  is_too_close =
    clashes(:occupied, field, crop, now, other) or clashes(:unrested, field, crop, now, other)
  if not (now.is_sown() and other.is_sown() and is_too_close) { return true }

  // If a manager has since asked for more rest than two sown trials left, they get no closer.
  was is some(earlier) and earlier.is_sown() and now.days_apart(other) >= earlier.days_apart(other)
}

// A trial that's changed has no clash that it didn't have before, unless the change may add a risk
// or records its flowering.
pub fn adds_no_clash(db: State, id: Str, was: Trial, now: Planting) -> Bool {
  if was.planting == now or may_add_risk(was, now) { return true }
  if records_flowering(was.planting, now) { return true }
  crop = db.crops.get(now.crop_id) else return false
  db.plantings().all((other_id, other) => {
    other_id == id or has_only_old_clashes(db.field, crop, was.planting, now, other)
  })
}

// A close call isn't new if it was an overlap.
pub fn has_only_old_clashes(
  field: Field,
  crop: Crop,
  was: Planting,
  now: Planting,
  other: Planting,
) -> Bool {
  Clash.all.all(clash => {
    not clashes(clash, field, crop, now, other)
      or clashes(clash, field, crop, was, other)
      or (clash is :close_call and clashes(:pollen, field, crop, was, other))
  })
}

// A sowing that wasn't early, or a late harvest, is recorded even if it puts trials at risk.
pub fn may_add_risk(was: Trial, now: Planting) -> Bool {
  is_sown_when_due(was, now) or is_harvested_late(was.planting, now)
}

// It was booked, and is sown on that day or after it, whatever day was recorded before. Its other
// dates have moved as a sowing moves them, and nothing else has changed.
fn is_sown_when_due(was: Trial, now: Planting) -> Bool {
  was.planned_sowing is some(booked)
    and now.schedule.sowing >= booked
    and now.stage is :sown
    and now.plots == was.planting.plots
    and now.crop_id == was.planting.crop_id
    and moves_as_one(was.planting, now)
}

fn is_harvested_late(was: Planting, now: Planting) -> Bool {
  was.is_sown()
    and now.stage is :harvested(day)
    and day > was.last_day()
    and now.schedule == was.schedule
}

// ## Overdue crops

// A trial isn't booked or sown for a day on which an overdue crop counts as standing in its plot,
// or during the rest that follows. This goes by the trials as they were `before`, since a sowing
// would otherwise end the very crop that's in its way.
pub fn keeps_off_standing_crops(before: State, today: Day, id: Str, now: Planting) -> Bool {
  crop = before.crops.get(now.crop_id) else return false
  before.standing_crops(today)
    .all((other_id, standing) => { other_id == id or keeps_off(crop, now, standing) })
}

pub fn keeps_off(crop: Crop, now: Planting, standing: Planting) -> Bool {
  rest_days = if now.crop_id == standing.crop_id { crop.rest_days } else { 0 }
  not (now.plots.any(plot => standing.plots.has(plot))
    and standing.schedule.sowing <= now.schedule.sowing <= standing.last_day() + rest_days)
}

// ## Closed plots

pub fn is_booked_on_open_plots(db: State, was: Trial?, now: Trial) -> Bool {
  not is_booking(was, now) or now.planting.plots.all(plot => db.field.is_open(plot))
}

// A trial that's already sown keeps its plots, even if one is closed once its harvest is overdue.
pub fn is_sown_in_open_plots(db: State, was: Planting?, now: Planting) -> Bool {
  was?.is_sown() == true or not now.is_sown() or now.plots.all(plot => db.field.is_open(plot))
}

// No change plans for a trial to be in a closed plot today or later, on a day that it wasn't to be.
// A harvest that's recorded isn't a plan, and leaves the plot clear.
pub fn gains_no_closed_day(field: Field, today: Day, was: Planting?, now: Planting) -> Bool {
  now.stage is :harvested(_)
    or now.last_day() < today
    or (was is some(earlier) and now.last_day() <= earlier.last_day())
    or now.plots.all(plot => field.is_open(plot))
}

// A trial keeps its plots open through the day of its harvest.
pub fn loses_no_plot(was: Field, now: Field, today: Day, planting: Planting) -> Bool {
  planting.last_day() < today
    or planting.plots.all(plot => now.is_open(plot) or not was.is_open(plot))
}

// ## The dates of a sowing and a harvest

// This asks only about the days that a change records, since a new time zone can set `today` back.
pub fn records_only_days_that_have_come(today: Day, was: Planting?, now: Planting) -> Bool {
  is_old_sowing =
    was is some(earlier) and earlier.is_sown() and earlier.schedule.sowing == now.schedule.sowing
  if now.is_sown() and not is_old_sowing and now.schedule.sowing > today { return false }
  if now.stage is :harvested(day) and was?.stage != now.stage { day <= today } else { true }
}

// A sowing that's recorded for another day than the trial had takes its other dates along. Once
// its flowering is recorded, it moves none of them.
pub fn moves_with_its_sowing(was: Planting, now: Planting) -> Bool {
  not now.is_sown() or now.schedule.sowing == was.schedule.sowing or moves_as_one(was, now)
}

fn moves_as_one(was: Planting, now: Planting) -> Bool {
  (planned, actual) = (was.schedule, now.schedule)
  delay = if was.expected_flowering is none { actual.sowing - planned.sowing } else { 0 }
  actual.flowering_start == planned.flowering_start + delay
    and actual.flowering_end == planned.flowering_end + delay
    and actual.harvest == planned.harvest + delay
}

// Whether a sowing was early is judged by `planned_sowing`, so only a booking may set that. A trial
// that's entered as already sown never had one.
pub fn keeps_the_booked_day(was: Trial?, now: Trial) -> Bool {
  if was is none and now.planting.is_sown() { return now.planned_sowing is none }
  if is_booking(was, now) { return now.planned_sowing == now.planting.schedule.sowing }
  was?.planned_sowing == now.planned_sowing
}

// ## Recorded flowering

// A record of flowering is made or moved only by a change that does nothing else, and for a start
// that has come. No trial begins with one.
pub fn changes_flowering_by_record(today: Day, was: Planting?, now: Planting) -> Bool {
  earlier = was else return now.expected_flowering is none
  keeps_its_record(earlier, now)
    or (records_flowering(earlier, now) and now.schedule.flowering_start <= today)
}

// It gains no record of flowering, and any that it had is as it was.
pub fn keeps_its_record(was: Planting, now: Planting) -> Bool {
  now.expected_flowering == was.expected_flowering
    and (was.expected_flowering is none or entered_flowering(now) == entered_flowering(was))
}

// It's sown, and nothing changes but its flowering. The days that were expected before the first
// record are kept.
pub fn records_flowering(was: Planting, now: Planting) -> Bool {
  was.stage is :sown
    and now.stage is :sown
    and now.plots == was.plots
    and now.crop_id == was.crop_id
    and now.schedule.sowing == was.schedule.sowing
    and now.schedule.harvest == was.schedule.harvest
    and now.expected_flowering == (was.expected_flowering else entered_flowering(was))
}

// The days of its flowering, before any harvest cuts them short.
fn entered_flowering(planting: Planting) -> Span {
  Span { first: planting.schedule.flowering_start, last: planting.schedule.flowering_end }
}

// No sowing can follow the start of flowering, since a Schedule's dates are in order.
pub fn is_harvested_after_its_record(now: Planting) -> Bool {
  now.expected_flowering is none or now.schedule.flowering_start <= now.last_day()
}
