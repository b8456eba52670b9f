// Where and when a planting would fit among the other trials. `id` is the trial that it would
// replace, which isn't in its way, or "" for a new one.
import ./board { Board, Risk, ShownTrial }
import ./crop { Crop }
import ./field { Field, Plot }
import ./planting { Clash, Planting, clashes, dates_clash, plots_clash }
import ./schedule { Day, farthest_days }

// The trials that the planting has to keep away from. Most are ruled out by their dates, so this is
// worked out once for the whole map.
pub fn rivals(board: Board, id: Str, planting: Planting) -> List<ShownTrial> {
  crop = board.crop_of(planting)
  board.trials.filter(other => {
    other.id != id and Clash.all.any(clash => dates_clash(clash, crop, planting, other.counted()))
  })
}

// Returns what keeps the planting out of `plot`. A trial that's in the plot comes before pollen,
// and an overlap before a close call.
pub fn obstacle(board: Board, planting: Planting, among: [ShownTrial], plot: Plot) -> Risk? {
  (crop, here) = (board.crop_of(planting), Planting { ..planting, plots: [plot] })
  first_with(:occupied, board.field, crop, here, among)
    else first_with(:unrested, board.field, crop, here, among)
    else first_with(:pollen, board.field, crop, here, among)
    else first_with(:close_call, board.field, crop, here, among)
}

fn first_with(
  clash: Clash,
  field: Field,
  crop: Crop,
  ours: Planting,
  among: [ShownTrial],
) -> Risk? {
  other = try among.first_where(it => clashes(clash, field, crop, ours, it.counted()))
  Risk { clash, other }
}

// Whether the planting could be booked in `plot`.
pub spec fn would_work(board: Board, id: Str, planting: Planting, plot: Plot) -> Bool {
  board.field.is_open(plot)
    and board.crops.get(planting.crop_id) is some(crop)
    and fits(board, id, crop, Planting { ..planting, plots: [plot] })
}

// A plot is shaded as working exactly when a trial there would clash with no other.
pub proof fn shading_is_exact(board: Board, id: Str, planting: Planting, plot: Plot) {
  require board.crops.has(planting.crop_id)

  spec here = Planting { ..planting, plots: [plot] }
  claim (obstacle(board, planting, rivals(board, id, planting), plot) is none)
    == every other in board.trials {
      other.id == id or every clash: Clash {
        not clashes(clash, board.field, board.crop_of(planting), here, other.counted())
      }
    }
}

// The nearest day before the planting's sowing that would work, and the nearest after it.
pub fn nearest_sowings(board: Board, id: Str, planting: Planting) -> List<Day> {
  claim every day in result { could_be_booked_on(board, id, planting, day) }

  if planting.has_recorded_flowering() { return [] }
  if not planting.plots.all(plot => board.field.is_open(plot)) { return [] }
  growing_days = planting.schedule.harvest - planting.schedule.sowing
  days = List.filled_by(max(0, farthest_days - growing_days + 1), i => Day(board.today + i))
  earlier = days.filter(day => day < planting.schedule.sowing).reversed()
  later = days.filter(day => day > planting.schedule.sowing)
  [earlier, later].filter_map(choices => first_sowing(board, id, planting, choices))
}

spec fn could_be_booked_on(board: Board, id: Str, planting: Planting, day: Day) -> Bool {
  planting.sown_on(day) is some(moved)
    and board.today <= day
    and moved.schedule.harvest <= board.today + farthest_days
    and (every plot in moved.plots { board.field.is_open(plot) })
    and board.crops.get(planting.crop_id) is some(crop)
    and fits(board, id, crop, moved)
}

// Returns the first of `days` on which the planting could be sown in the plots that it has.
pub fn first_sowing(board: Board, id: Str, planting: Planting, days: [Day]) -> Day? {
  claim board.crops.get(planting.crop_id) is some(listed)
    and result == days.first_where(day => {
      planting.sown_on(day) is some(moved) and fits(board, id, listed, moved)
    })

  crop = board.crop_of(planting)
  near = neighbors(board, id, crop, planting)
  days.first_where(day => {
    moved = planting.sown_on(day) else return false
    is_clear = not near.any(it => dates_clash(it.clash, crop, moved, it.other.counted()))
    prove if is_clear { fits(board, id, crop, moved) }
    prove if fits(board, id, crop, moved) { is_clear }
    is_clear
  })
}

// Whether the trial `id` would clash with no other if it had this planting.
spec fn fits(board: Board, id: Str, crop: Crop, planting: Planting) -> Bool {
  every other in board.trials {
    other.id == id or every clash: Clash {
      not clashes(clash, board.field, crop, planting, other.counted())
    }
  }
}

// The trials that are close enough to clash with the planting, if their dates did.
fn neighbors(board: Board, id: Str, crop: Crop, planting: Planting) -> List<Risk> {
  claim every it in result {
    board.trials.has(it.other)
      and it.other.id != id
      and are_close(it.clash, board.field, crop, planting, it.other.counted())
  }

  claim every other in board.trials {
    every clash: Clash {
      if other.id != id and are_close(clash, board.field, crop, planting, other.counted()) {
        result.has(Risk { clash, other })
      }
    }
  }

  board.trials
    .filter(other => other.id != id)
    .flat_map(other => risks_by_place(board.field, crop, planting, other))
}

// The ways in which `other` is close enough to clash with the planting.
fn risks_by_place(field: Field, crop: Crop, planting: Planting, other: ShownTrial) -> List<Risk> {
  claim every it in result {
    it.other == other and are_close(it.clash, field, crop, planting, other.counted())
  }

  claim every clash: Clash {
    if are_close(clash, field, crop, planting, other.counted()) {
      result.has(Risk { clash, other })
    }
  }

  near_for = Clash.all.filter(clash => planting.plots.any(plot => {
    other.counted().plots.any(theirs => plots_clash(clash, field, crop, plot, theirs))
  }))

  near_for.map(clash => Risk { clash, other })
}

spec fn are_close(clash: Clash, field: Field, crop: Crop, a: Planting, b: Planting) -> Bool {
  any plot in a.plots {
    any other in b.plots { plots_clash(clash, field, crop, plot, other) }
  }
}
