// Trials that share a day of flowering with a neighbor. That matters after the harvest too, since
// their seed may be crossed.
import ./board { Board, ShownTrial }
import ./crop { Crop }
import ./extent { Extent, pollen_needs_extents_to_meet }
import ./field { Field }
import ./planting { clashes }

// Whether a trial is harvested, and may have been cross-pollinated.
pub fn is_possibly_crossed(board: Board, trial: ShownTrial) -> Bool {
  claim result
    == (trial.planting.stage is :harvested(_)
      and any other in board.trials { board.is_risk(trial.id, trial.planting, :pollen, other) })

  crop = board.crop_of(trial.planting)
  trial.planting.stage is :harvested(_)
    and board.trials.any(other => crosses(board.field, crop, trial, other))
}

// `crop` is the crop of `trial`.
pub fn crosses(field: Field, crop: Crop, trial: ShownTrial, other: ShownTrial) -> Bool {
  other.id != trial.id and clashes(:pollen, field, crop, trial.planting, other.counted())
}

// ## All of a farm's trials at once
// Ten years of trials are too many to compare in pairs. So they go in batches that are close in
// time and place, and each batch is compared only with the trials around it.

const batch_size = 100

data Placed { trial: ShownTrial, extent: Extent }

// The ids of the trials that are possibly crossed.
pub fn possibly_crossed(board: Board) -> Set<Text> {
  claim every id: Text {
    result.has(id)
      == any trial in board.trials { trial.id == id and is_possibly_crossed(board, trial) }
  }

  Set.of(board.crops.keys().flat_map(crop_id => crossed_of_crop(board, crop_id)))
}

fn crossed_of_crop(board: Board, crop_id: Str) -> List<Text> {
  claim every id: Text {
    result.has(id) == any trial in board.trials {
      trial.id == id and trial.planting.crop_id == crop_id and is_possibly_crossed(board, trial)
    }
  }

  others = board.trials
    .filter(it => it.counted().crop_id == crop_id)
    .map(trial => Placed { trial, extent: Extent.of(trial.counted()) })
  harvested = board.trials
    .filter(it => it.planting.stage is :harvested(_) and it.planting.crop_id == crop_id)
    .map(trial => Placed { trial, extent: Extent.of(trial.planting) })
    .sorted_by(it => (it.extent.days.first / 365, it.extent.rows.first, it.extent.columns.first))
  crossed_in_batches(board.field, board.crops[crop_id], harvested, others).map(it => it.trial.id)
}

fn crossed_in_batches(
  field: Field,
  crop: Crop,
  harvested: [Placed],
  others: [Placed],
) -> List<Placed> {
  proved require every it in harvested { it.extent == Extent.of(it.trial.planting) }
  proved require every it in others { it.extent == Extent.of(it.trial.counted()) }
  claim result
    == harvested.filter(ours => others.any(it => crosses(field, crop, ours.trial, it.trial)))

  reach = field.reach(crop.pollen_distance)
  prove every ours in harvested {
    every it in others {
      if crosses(field, crop, ours.trial, it.trial) { ours.extent.could_meet(it.extent, reach) }
    }
  } by {
    pollen_needs_extents_to_meet(field, crop, ours.trial.planting, it.trial.counted())
  }

  var crossed = List<Placed>(), done = 0
  while done < harvested.size {
    invariant 0 <= done <= harvested.size
    invariant crossed == harvested[..done].filter(
      ours => others.any(it => crosses(field, crop, ours.trial, it.trial))
    )

    batch = harvested[done..min(done + batch_size, harvested.size)]
    whole = Extent.around(batch.map(it => it.extent))
    near = others.filter(it => whole.could_meet(it.extent, reach))
    crossed.append(batch.filter(ours => {
      is_crossed = near.any(
        it => ours.extent.could_meet(it.extent, reach)
          and crosses(field, crop, ours.trial, it.trial)
      )
      prove is_crossed == others.any(it => crosses(field, crop, ours.trial, it.trial))
      is_crossed
    }))

    done += batch.size
  }

  crossed
}
