// Crops whose harvest is overdue. Nobody has said that their plots are clear, so they count as
// standing through today.
import ./field { Plot }
import ./planting { Planting }
import ./schedule { Day, Schedule, Span }

// Returns the plantings that count as standing, each as if it were to be harvested today. Both maps
// are by the trial's id.
pub fn standing_crops(plantings: Map<Text, Planting>, today: Day) -> Map<Text, Planting> {
  claim every id: Text {
    result.get(id)
      == if plantings.get(id) is some(it) and is_standing(plantings, today, it) {
        some(until(today, it))
      } else {
        none
      }
  }

  var standing = Map<Text, Planting>()
  if not plantings.any((_, it) => is_overdue(it, today)) { return standing }
  latest = latest_sowings(plantings)
  for id, planting in plantings {
    invariant every key: Text {
      standing.get(key)
        == if not _rest.has(key)
            and plantings.get(key) is some(it)
            and is_standing(plantings, today, it) {
              some(until(today, it))
            } else {
              none
            }
    }

    sowing = planting.schedule.sowing
    if is_overdue(planting, today)
        and not planting.plots.any(plot => latest.get(plot) is some(day) and day > sowing) {
      standing[id] = until(today, planting)
    }
  }

  standing
}

// It's sown, its harvest is overdue, and no trial is recorded as sown after it in any of its plots.
spec fn is_standing(plantings: Map<Text, Planting>, today: Day, planting: Planting) -> Bool {
  planting.stage is :sown and planting.schedule.harvest < today and every plot in planting.plots {
    not is_sown_after(plantings, plot, planting.schedule.sowing)
  }
}

spec fn is_sown_after(plantings: Map<Text, Planting>, plot: Plot, day: Int) -> Bool {
  any _, next in plantings {
    next.is_sown() and next.plots.has(plot) and next.schedule.sowing > day
  }
}

pub fn is_overdue(planting: Planting, today: Day) -> Bool {
  planting.stage is :sown and planting.schedule.harvest < today
}

fn until(today: Day, overdue: Planting) -> Planting {
  require is_overdue(overdue, today)
  claim result.in_ground() == Span { first: overdue.schedule.sowing, last: today }
  claim result.plots == overdue.plots and result.crop_id == overdue.crop_id
  claim result.flowering() == overdue.flowering()
  claim result.expected_flowering == overdue.expected_flowering

  Planting { ..overdue, schedule: Schedule { ..overdue.schedule, harvest: today } }
}

// The last day on which each plot was sown. This saves comparing every trial with every other.
fn latest_sowings(plantings: Map<Text, Planting>) -> Map<Plot, Day> {
  claim are_sowings(plantings, result)
  claim every _, planting in plantings { has_sowing(result, planting) }

  var latest = Map<Plot, Day>()
  for _, planting in plantings {
    if planting.is_sown() {
      add_sowing(edit latest, planting.plots, planting.schedule.sowing)
    }
  }

  latest
}

fn add_sowing(edit latest: Map<Plot, Day>, plots: [Plot], day: Day) {
  spec was = old latest
  claim every plot: Plot {
    latest.get(plot)
      == if plots.has(plot) { some(max(day, was.get(plot) else day)) } else { was.get(plot) }
  }

  for plot in plots { latest[plot] = max(day, latest.get(plot) else day) }
}

spec fn are_sowings(plantings: Map<Text, Planting>, latest: Map<Plot, Day>) -> Bool {
  every plot, day in latest {
    any _, it in plantings {
      it.is_sown() and it.plots.has(plot) and it.schedule.sowing == day
    }
  }
}

spec fn has_sowing(latest: Map<Plot, Day>, planting: Planting) -> Bool {
  not planting.is_sown() or every plot in planting.plots {
    latest.get(plot) is some(day) and day >= planting.schedule.sowing
  }
}
