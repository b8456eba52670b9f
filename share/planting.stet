// What grows where and when, and the ways in which two plantings can clash. The server decides by
// these functions, and the page shades its map by them.
import json { Json }
import ./crop { Crop }
import ./field { Field, Plot }
import ./schedule { Day, Schedule, Span }

pub type Stage = booked | sown | harvested(Day)

pub data Planting {
  crop_id: Text,
  plots: List<Plot>,
  schedule: Schedule,
  stage: Stage = :booked,

  // This is none until its flowering is recorded. The schedule then has the recorded days, and this
  // has the ones that they first replaced.
  expected_flowering: Span? = none,
} where if stage is :harvested(day) { schedule.sowing <= day } else { true }

// Everyone may see all of a planting.
pub Stage is Json
pub Planting is Json

pub fn Planting.is_sown(self) -> Bool {
  claim result == (@stage is :sown | :harvested(_))

  @stage is not :booked
}

pub fn Planting.has_recorded_flowering(self) -> Bool { @expected_flowering is not none }

// What it becomes if it's sown on `day`. Its other dates move along, unless its flowering is
// recorded. Returns none if they'd run off the calendar, or if it was already in flower.
pub fn Planting.sown_on(self, day: Day) -> Planting? {
  claim if @expected_flowering is none {
    result?.schedule == @schedule.sown_on(day)
  } else {
    (result is none) == (day > @schedule.flowering_start)
  }

  claim if result is some(sown) {
    sown.stage is :sown and sown.plots == @plots and sown.crop_id == @crop_id
  }

  if not @has_recorded_flowering() {
    return Planting { ..self, schedule: try @schedule.sown_on(day), stage: :sown }
  }

  if day > @schedule.flowering_start { return none }
  Planting { ..self, schedule: Schedule { ..@schedule, sowing: day }, stage: :sown }
}

// What it becomes if its flowering is recorded for these days. Returns none unless they're in
// order, from its sowing through its planned harvest.
pub fn Planting.in_flower_on(self, first: Day, last: Day) -> Planting? {
  if not (@schedule.sowing <= first <= last <= @schedule.harvest) { return none }
  expected = Span { first: @schedule.flowering_start, last: @schedule.flowering_end }
  Planting {
    ..self,
    schedule: Schedule { ..@schedule, flowering_start: first, flowering_end: last },
    expected_flowering: @expected_flowering else expected,
  }
}

// What it becomes if it's harvested on `day`. Returns none if that's before its sowing, or before
// the flowering that was recorded.
pub fn Planting.harvested_on(self, day: Day) -> Planting? {
  earliest = if @has_recorded_flowering() { @schedule.flowering_start } else { @schedule.sowing }
  if day < earliest { none } else { Planting { ..self, stage: :harvested(day) } }
}

// The day of its harvest, which is the planned one until another is recorded.
pub fn Planting.last_day(self) -> Day {
  if @stage is :harvested(day) { day } else { @schedule.harvest }
}

pub fn Planting.in_ground(self) -> Span { Span { first: @schedule.sowing, last: @last_day() } }

// An early harvest cuts this short, and leaves it empty if the crop never came into flower.
pub fn Planting.flowering(self) -> Span {
  Span { first: @schedule.flowering_start, last: min(@schedule.flowering_end, @last_day()) }
}

pub fn Planting.flowering_with(self, other: Planting) -> Span {
  @flowering().shared_with(other.flowering())
}

// The whole days between one's flowering and the other's. It's negative if they share a day, and
// none if either was cleared before it flowered.
pub fn Planting.days_between_flowering(self, other: Planting) -> Int? {
  (ours, theirs) = (@flowering(), other.flowering())
  if ours.is_empty() or theirs.is_empty() { return none }
  max(theirs.first - ours.last, ours.first - theirs.last) - 1
}

// The days on which it keeps other plantings of its crop out of its plots.
pub fn Planting.with_rest(self, crop: Crop) -> Span {
  Span { first: @schedule.sowing, last: @last_day() + crop.rest_days }
}

// The whole days between one's harvest and the other's sowing. It's negative if they overlap.
pub fn Planting.days_apart(self, other: Planting) -> Int {
  max(other.schedule.sowing - @last_day(), @schedule.sowing - other.last_day()) - 1
}

pub type Clash =
  | occupied    // They need one plot at the same time.
  | unrested    // They grow one crop in one plot, without its rest between them.
  | pollen      // They could cross-pollinate.
  | close_call  // They could, if their flowering moved by no more than the crop's margin.

// Whether two plantings clash in this way. `crop` is the crop of `a`.
pub fn clashes(clash: Clash, field: Field, crop: Crop, a: Planting, b: Planting) -> Bool {
  dates_clash(clash, crop, a, b)
    and a.plots.any(plot => b.plots.any(other => plots_clash(clash, field, crop, plot, other)))
}

// A clash takes both time and place. This is the part that doesn't depend on the plots.
pub fn dates_clash(clash: Clash, crop: Crop, a: Planting, b: Planting) -> Bool {
  match clash {
    :occupied => a.in_ground().overlaps(b.in_ground())
    :unrested => a.crop_id == b.crop_id and a.with_rest(crop).overlaps(b.with_rest(crop))
    :pollen => a.crop_id == b.crop_id and a.flowering().overlaps(b.flowering())
    :close_call => is_within_margin(crop, a, b) and a.crop_id == b.crop_id
  }
}

// The margin allows for flowering that doesn't come when it's expected, so two records need none.
fn is_within_margin(crop: Crop, a: Planting, b: Planting) -> Bool {
  if a.has_recorded_flowering() and b.has_recorded_flowering() { return false }
  a.days_between_flowering(b) is some(days) and 0 <= days < crop.flowering_margin
}

pub fn plots_clash(clash: Clash, field: Field, crop: Crop, a: Plot, b: Plot) -> Bool {
  match clash {
    :occupied | :unrested => a == b
    :pollen | :close_call => field.is_within(crop.pollen_distance, a, b)
  }
}

// ## What it means not to clash
// These are worded from the brief, without the helpers above, so that a slip in one is noticed.

spec fn Planting.harvest_day(self) -> Int {
  match @stage {
    :harvested(day) => day
    :booked | :sown => @schedule.harvest
  }
}

spec fn Planting.is_in_flower(self, day: Int) -> Bool {
  @schedule.flowering_start <= day <= @schedule.flowering_end and day <= @harvest_day()
}

// Plantings of one crop that are in flower on the same day are farther apart than its pollen
// travels.
pub proof fn pollen_never_arrives(
  field: Field,
  crop: Crop,
  a: Planting,
  b: Planting,
  day: Int,
  plot: Plot,
  other: Plot,
) {
  require not clashes(:pollen, field, crop, a, b) and a.crop_id == b.crop_id
  require a.schedule.flowering_start <= day <= a.schedule.flowering_end and day <= a.harvest_day()
  require b.schedule.flowering_start <= day <= b.schedule.flowering_end and day <= b.harvest_day()
  require a.plots.has(plot) and b.plots.has(other)
  claim not field.is_within(crop.pollen_distance, plot, other)
}

// Unless both have their flowering recorded, no day on which one flowers is within the margin of a
// day on which a neighbor of its crop does.
pub proof fn neighbors_keep_the_margin(
  field: Field,
  crop: Crop,
  a: Planting,
  b: Planting,
  days: (Int, Int),
  plot: Plot,
  other: Plot,
) {
  require not clashes(:pollen, field, crop, a, b) and not clashes(:close_call, field, crop, a, b)
  require a.crop_id == b.crop_id and (a.expected_flowering is none or b.expected_flowering is none)
  require a.is_in_flower(days.0) and b.is_in_flower(days.1)
  require a.plots.has(plot) and b.plots.has(other)
  require field.is_within(crop.pollen_distance, plot, other)
  claim max(days.0 - days.1, days.1 - days.0) - 1 >= crop.flowering_margin
}

// A plot is harvested before it's sown again, and has all of its rest first if the crop is the
// same.
pub proof fn plots_get_their_rest(field: Field, crop: Crop, a: Planting, b: Planting, plot: Plot) {
  require not clashes(:occupied, field, crop, a, b) and not clashes(:unrested, field, crop, a, b)
  require a.plots.has(plot) and b.plots.has(plot)

  spec idle_days = max(b.schedule.sowing - a.harvest_day(), a.schedule.sowing - b.harvest_day()) - 1
  claim a.days_apart(b) == idle_days
  claim idle_days >= if a.crop_id == b.crop_id { crop.rest_days } else { 0 }
}

// The lemmas above would still hold if everything clashed. This one says that a clash has a cause.
pub proof fn no_clash_is_a_false_alarm(field: Field, crop: Crop, a: Planting, b: Planting) {
  spec idle_days = max(b.schedule.sowing - a.harvest_day(), a.schedule.sowing - b.harvest_day()) - 1
  spec shares_a_plot = any plot in a.plots { b.plots.has(plot) }
  claim if clashes(:occupied, field, crop, a, b) { shares_a_plot and idle_days < 0 }
  claim if clashes(:unrested, field, crop, a, b) {
    shares_a_plot and a.crop_id == b.crop_id and idle_days < crop.rest_days
  }

  spec both_flower = max(a.schedule.flowering_start, b.schedule.flowering_start)
  claim if clashes(:pollen, field, crop, a, b) {
    a.crop_id == b.crop_id
      and both_flower <= min(a.schedule.flowering_end, a.harvest_day())
      and both_flower <= min(b.schedule.flowering_end, b.harvest_day())
      and any plot in a.plots {
        any other in b.plots { field.is_within(crop.pollen_distance, plot, other) }
      }
  }

  // In a close call, the earlier one's flowering ends on `first_end`, and the other's starts on
  // `both_flower`.
  spec first_end = min(
    min(a.schedule.flowering_end, a.harvest_day()),
    min(b.schedule.flowering_end, b.harvest_day()),
  )

  claim if clashes(:close_call, field, crop, a, b) {
    a.crop_id == b.crop_id
      and (a.expected_flowering is none or b.expected_flowering is none)
      and a.is_in_flower(a.schedule.flowering_start)
      and b.is_in_flower(b.schedule.flowering_start)
      and 0 <= both_flower - first_end - 1 < crop.flowering_margin
      and a.days_between_flowering(b) == both_flower - first_end - 1
      and any plot in a.plots {
        any other in b.plots { field.is_within(crop.pollen_distance, plot, other) }
      }
  }
}
