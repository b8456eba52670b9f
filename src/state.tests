// These tests break each rule in `State.rules` on purpose. The mutations never do, so nothing else
// would notice if a rule were weakened or removed.
import ../share/field { plots }
import ../share/planting { Stage, maize, planted, summer, wheat }
import ../share/schedule { day }

// For the summer, Ann has booked maize in A1 and Bo has sown it in A6. Cy has sown wheat after
// that, and Bo has booked maize in B1 that flowers before Ann's. J1 is closed.
fn sample_state() -> State {
  var sample = State {}
  sample.field.closed = plots("J1")
  sample.crops.insert("maize", maize)
  sample.crops.insert("wheat", wheat)
  sample.crops.insert("unused", Crop { ..wheat, name: "Oats" })
  sample.trials.insert("booked", trial_of("ann", planted("maize", "A1")))
  sample.trials.insert("sown", trial_of("bo", planted("maize", "A6", summer, :sown)))
  sample.trials.insert(
    "next",
    trial_of("cy", planted("wheat", "A6", "09-05 11-01 11-09 12-01", :sown)),
  )
  sample.trials.insert("early", trial_of("bo", planted("maize", "B1", "03-01 05-22 05-31 08-01")))
  sample
}

fn trial_of(scientist_id: Str, planting: Planting) -> Trial {
  Trial { scientist_id, name: "A trial", planting, planned_sowing: planting.schedule.sowing }
}

// Returns whether the rules let `user_id` make this edit to the sample.
fn is_allowed(user_id: Str, role: Role = :scientist, make_edit: fn(edit State)) -> Bool {
  before = sample_state()
  var after = copy before, tx = saved_state.fake_tx(user_id, Moment.epoch(), role.rank())
  make_edit(edit after)
  saved_state.run_rules(before, after, edit tx)
  tx.broken_rule is none
}

test "only a manager can set someone else's name" {
  expect is_allowed("ann", db => db.names.put("ann", "Ann"))
  expect not is_allowed("bo", db => db.names.put("ann", "Ann"))
  expect is_allowed("bo", :manager, db => db.names.put("ann", "Ann"))
}

test "only a manager changes the crops or the field" {
  changed = Crop { ..maize, pollen_distance: 0 }
  expect is_allowed("mo", :manager, db => db.crops.put(each("maize", "new"), changed))
  expect not is_allowed("ann", db => db.crops.put(each("maize", "new"), changed))
  expect is_allowed("mo", :manager, db => { db.field.path_width = 9.0 })
  expect not is_allowed("ann", db => { db.field.path_width = 9.0 })
}

// Returns whether the rules let Bo save this planting as a trial of his own.
fn bo_may_save(id: Str, planting: Planting) -> Bool {
  is_allowed("bo", db => db.trials.put(id, trial_of("bo", planting)))
}

test "only its own scientist books or changes a trial" {
  moved = trial_of("ann", planted("maize", "F1"))
  expect is_allowed("ann", db => db.trials.put(each("booked", "new"), moved))
  expect not is_allowed(
    "bo",
    each(Role.scientist, :admin),
    db => db.trials.put(each("booked", "new"), moved),
  )
  expect not is_allowed("bo", db => db.trials.remove("booked"))
  expect not bo_may_save("booked", planted("maize", "A1"))
  expect not is_allowed(
    "ann",
    db => db.trials.put("booked", trial_of("bo", planted("maize", "A1"))),
  )
}

test "a booking clashes with no other trial" {
  stage = each(Stage.booked, :sown)
  expect bo_may_save("new", planted("maize", "D1", summer, stage))
  expect not bo_may_save("new", planted("maize", "C1", summer, stage))
  expect not bo_may_save("new", planted("wheat", "A1", summer, stage))
  expect not bo_may_save("new", planted("maize", "A1", "10-01 11-01 11-09 12-01", stage))
}

test "two bookings in one change can't clash with each other" {
  expect not is_allowed("bo", db => {
    db.trials.put("one", trial_of("bo", planted("maize", "F1")))
    db.trials.put("two", trial_of("bo", planted("maize", "G1")))
  })
}

test "only open plots are booked" {
  expect not bo_may_save("new", planted("wheat", each("J1", "I1 K1")))
}

test "a trial's crop is listed, and its plots are on the field" {
  expect is_allowed("mo", :manager, db => db.crops.remove("unused"))
  expect not is_allowed("mo", :manager, db => db.crops.remove("maize"))
  expect not bo_may_save("new", planted("rice", "F1"))
  expect is_allowed("mo", :manager, db => { db.field.columns = 2 })
  expect not is_allowed("mo", :manager, db => { db.field.columns = 1 })
}

test "a sown trial keeps its plots and its crop for good" {
  expect bo_may_save("sown", planted("maize", "A6", "04-01 06-11 06-25 09-04", :sown))
  expect not bo_may_save("sown", planted("maize", each("F6", "A6 B6"), summer, :sown))
  expect not bo_may_save("sown", planted("wheat", "A6", "04-01 06-10 06-24 07-01", :sown))
  expect not bo_may_save("sown", planted("maize", "A6", summer, :booked))
  expect not is_allowed("bo", db => db.trials.remove("sown"))
}

test "a plot rests between the trials that are sown in it" {
  expect not bo_may_save("sown", planted("maize", "A6", summer, :harvested(day("09-05"))))
  expect not bo_may_save("sown", planted("maize", "A6", "04-05 06-14 06-28 09-05", :sown))
}

test "only a late sowing or harvest puts a trial at risk" {
  expect bo_may_save("early", planted("maize", "B1", "03-11 06-01 06-10 08-11", :sown))
  expect not bo_may_save("early", planted("maize", "B1", "03-01 06-01 06-10 08-01", :sown))
  expect not bo_may_save("early", planted("maize", "B1", "03-02 06-01 06-10 08-02", :sown))
  expect not bo_may_save("early", planted("maize", "B1", "03-11 06-01 06-10 08-11", :booked))
  expect not is_allowed("ann", db => {
    db.trials.put("booked", trial_of("ann", planted("maize", "B6", summer, :sown)))
  })
}

test "only its own scientist writes in a notebook" {
  anns = Private("ann", Notebook { text: "Line 7" })
  expect is_allowed("ann", db => db.notebooks.put("booked", anns))
  expect not is_allowed("bo", db => db.notebooks.put("booked", anns))
}
