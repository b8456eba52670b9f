// These tests break each rule in `State.rules` on purpose. The mutations never do, so nothing else
// would notice if a rule were weakened or removed.
import ../share/planting { maize }

fn sample_state() -> State {
  var sample = State {}
  sample.crops.insert("maize", maize)
  sample
}

// Returns whether the rules let `user_id` make this edit to the sample.
fn is_allowed(user_id: Str, role: Role = :scientist, make_edit: fn(edit State)) -> Bool {
  before = sample_state()
  var after = copy before, tx = saved_state.fake_tx(user_id, Moment.epoch(), role.rank())
  make_edit(edit after)
  saved_state.run_rules(before, after, edit tx)
  tx.broken_rule is none
}

test "only a manager can set someone else's name" {
  expect is_allowed("ann", db => db.names.put("ann", "Ann"))
  expect not is_allowed("bo", db => db.names.put("ann", "Ann"))
  expect is_allowed("bo", :manager, db => db.names.put("ann", "Ann"))
}

test "only a manager changes the crops or the field" {
  changed = Crop { ..maize, pollen_distance: 0 }
  expect is_allowed("mo", :manager, db => db.crops.put(each("maize", "new"), changed))
  expect not is_allowed("ann", db => db.crops.put(each("maize", "new"), changed))
  expect is_allowed("mo", :manager, db => { db.field.path_width = 9.0 })
  expect not is_allowed("ann", db => { db.field.path_width = 9.0 })
}
