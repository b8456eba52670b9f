// Whom a change gives a new risk. src/alerts.stet mails those that either of these returns, and a
// form names the first one's before it's saved.
//
// - `newly_at_risk` finds any kind of risk from any cause, even a manager's new figure, but only to
//   trials that aren't harvested.
// - `newly_crossed` covers harvested trials too, but only finds a shared day of flowering that
//   comes from a change to another trial.
import ./board { Board, Risk, ShownTrial, threats }
import ./crop { Crop }
import ./crossing { crosses }
import ./field { Field }
import ./planting { Clash, Planting, clashes }

// ## Any new risk, until the harvest

// The unharvested trials that have a risk that they didn't have `before`, or share a day of
// flowering with a neighbor that they didn't. Nobody is mailed of a flag that an overdue crop
// raises as the days pass, so a risk is also new if it's new by the recorded dates alone.
pub fn newly_at_risk(before: Board, after: Board) -> List<ShownTrial> {
  claim every trial in after.trials {
    if needs_warning(before, after, trial) { result.has(trial) }
  }

  claim every trial in result {
    after.trials.has(trial) and needs_warning(before, after, trial)
  }

  (recorded, recorded_before) = (as_recorded(after), as_recorded(before))
  after.trials.filter(trial => {
    is_new = after.is_at_risk(trial)
      and (is_newly_at_risk(before, after, trial)
        or is_newly_at_risk(recorded_before, recorded, trial))
    prove is_new == needs_warning(before, after, trial)
    is_new
  })
}

// The board as it would be if no crop counted as standing past its planned harvest.
fn as_recorded(board: Board) -> Board {
  claim result.field == board.field
    and result.crops == board.crops
    and result.trials.size == board.trials.size
  claim every i in 0..board.trials.size {
    result.trials[i].id == board.trials[i].id
      and result.trials[i].counted() == board.trials[i].planting
      and result.trials[i].planting == board.trials[i].planting
  }

  Board { ..board, trials: board.trials.map(trial => ShownTrial { ..trial, standing: none }) }
}

fn is_newly_at_risk(before: Board, after: Board, trial: ShownTrial) -> Bool {
  claim result == has_new_risk(before, after, trial)

  if trial.planting.stage is :harvested(_) { return false }
  risks = after.risks(trial)
  if risks.is_empty() { return false }
  was = before.trial(trial.id) else return true
  known = before.risks(was)
  risks.any(risk => not known.any(it => is_same_risk(was, it, trial, risk)))
}

// Whether a `risk` to a trial is no more than one that was `known` of it as it `was`.
fn is_same_risk(was: ShownTrial, known: Risk, trial: ShownTrial, risk: Risk) -> Bool {
  if not includes(known.clash, risk.clash) or known.other.id != risk.other.id { return false }
  known_days = was.planting.flowering_with(known.other.planting)
  risk.clash is not :pollen or known_days.covers(trial.planting.flowering_with(risk.other.planting))
}

// A plot that was still held hadn't rested either, so it's no news that it's now only unrested. Nor
// is it that an overlap is now only a close call.
fn includes(known: Clash, clash: Clash) -> Bool {
  known == clash or (known, clash) is (:occupied, :unrested) | (:pollen, :close_call)
}

// ## A new shared day, even after the harvest

// The trials to which another's change has given a new shared day. Only those that changed are
// compared with the rest, so this stays quick however many years the farm has.
pub fn newly_crossed(before: Board, after: Board) -> List<ShownTrial> {
  claim every trial in after.trials {
    if gains_a_shared_day(before, after, trial) { result.has(trial) }
  }

  earlier = Map.of(before.trials, it => (it.id, it.counted()))
  changed = after.trials.filter(it => earlier.get(it.id) != it.counted())
  after.trials.filter(trial => changed.any(other => {
    crosses(after.field, after.crop_of(trial.planting), trial, other)
      and not already_reached(after, trial.planting, earlier.get(other.id), other.counted())
  }))
}

// Whether a neighbor, as it `was`, already reached ours on each of the days that it does `now`.
fn already_reached(board: Board, ours: Planting, was: read Planting?, now: Planting) -> Bool {
  was is some(theirs)
    and clashes(:pollen, board.field, board.crop_of(ours), ours, theirs)
    and theirs.flowering().covers(ours.flowering_with(now))
}

// ## What it means for a risk to be new
// These are worded from NOTES.md, without the functions that look for one.

// It has gained a risk, or it's at risk and has gained one that the recorded dates didn't give it.
pub spec fn needs_warning(before: Board, after: Board, trial: ShownTrial) -> Bool {
  opaque

  has_new_risk(before, after, trial)
    or (after.is_at_risk(trial) and has_new_risk(as_recorded(before), as_recorded(after), trial))
}

// A day of flowering that it didn't share with that trial counts as a new risk too.
spec fn has_new_risk(before: Board, after: Board, trial: ShownTrial) -> Bool {
  trial.planting.stage is :booked | :sown and any other in after.trials {
    any clash: Clash {
      after.is_risk(trial.id, trial.planting, clash, other) and match clash {
        :occupied => not had_risk(before, trial.id, :occupied, other.id)
        :unrested => not had_risk(before, trial.id, :unrested, other.id)
          and not had_risk(before, trial.id, :occupied, other.id)
        :pollen => not had_pollen_risk(before, trial, other)
        :close_call => not had_risk(before, trial.id, :close_call, other.id)
          and not had_risk(before, trial.id, :pollen, other.id)
      }
    }
  }
}

// Whether the two could already cross-pollinate, on each of the days that they now share.
spec fn had_pollen_risk(before: Board, ours: ShownTrial, theirs: ShownTrial) -> Bool {
  before.trial(ours.id) is some(trial) and any other in before.trials {
    other.id == theirs.id
      and before.is_risk(ours.id, trial.planting, :pollen, other)
      and every day: Int {
        if both_flower(ours, theirs, day) { both_flower(trial, other, day) }
      }
  }
}

spec fn both_flower(a: ShownTrial, b: ShownTrial, day: Int) -> Bool {
  a.planting.flowering().has(day) and b.planting.flowering().has(day)
}

spec fn had_risk(before: Board, id: Str, clash: Clash, other_id: Str) -> Bool {
  before.trial(id) is some(trial) and any other in before.trials {
    other.id == other_id and before.is_risk(id, trial.planting, clash, other)
  }
}

// Whether a change to another trial has made it a neighbor in flower on one of this trial's days.
// It makes no difference whether either is harvested. Both boards are judged by the figures that
// hold `after`, so a manager's new figure gives no day.
pub spec fn gains_a_shared_day(before: Board, after: Board, trial: ShownTrial) -> Bool {
  any other in after.trials {
    any day: Int {
      shares_day(after, trial, other, day) and every was in before.trials {
        was.id != other.id or not shares_day(after, trial, was, day)
      }
    }
  }
}

spec fn shares_day(board: Board, trial: ShownTrial, other: ShownTrial, day: Int) -> Bool {
  board.is_risk(trial.id, trial.planting, :pollen, other)
    and trial.planting.flowering().has(day)
    and other.counted().flowering().has(day)
}

// A change to a planting that gives it no new clash, which the server asks of all but some sowings
// and harvests, is no new kind of risk to another. `crop` is the crop of `theirs`.
pub proof fn old_clashes_are_no_new_risk(
  field: Field,
  crop: Crop,
  theirs: Planting,
  was: Planting,
  now: Planting,
) {
  require every clash: Clash {
    if clashes(clash, field, crop, now, theirs) {
      clashes(clash, field, crop, was, theirs)
        or (clash is :close_call and clashes(:pollen, field, crop, was, theirs))
    }
  }

  claim every clash in threats(field, crop, theirs, now) {
    any known in threats(field, crop, theirs, was) { includes(known, clash) }
  }
}
