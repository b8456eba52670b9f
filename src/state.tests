// These tests break each rule in `State.rules` on purpose. The mutations never do, so nothing else
// would notice if a rule were weakened or removed. Each names the rule that refuses the change,
// since another could otherwise stand in for it.
import time
import ../share/field { plots }
import ../share/planting { Stage, maize, planted, summer, wheat }
import ../share/schedule { Span, day }

// For the summer, Ann has booked maize in A1 and Bo has sown it in A6. Cy has sown wheat after
// that, and Bo has booked maize in B1 that flowers before Ann's. He has harvested wheat in B4 and
// C6, sown maize in B2 two months early, and never sowed what he booked in A3 and B3. B3 and J1 are
// closed, and so is B5, where his wheat is still standing. He entered his maize in A2 as sown.
// His wheat in A5 was due on September 1, and a manager found it gone on September 5. He has
// recorded the flowering of his wheat in A4.
fn sample_state() -> State {
  var sample = State {}
  sample.field.closed = plots("J1 B3 B5")
  sample.crops.insert("maize", Crop { ..maize, flowering_margin: 3 })
  sample.crops.insert("wheat", wheat)
  sample.crops.insert("unused", Crop { ..wheat, name: "Oats" })
  sample.trials.insert("booked", trial_of("ann", planted("maize", "A1")))
  sample.trials.insert("sown", trial_of("bo", planted("maize", "A6", summer, :sown)))
  sample.trials.insert(
    "next",
    trial_of("cy", planted("wheat", "A6", "09-05 11-01 11-09 12-01", :sown)),
  )
  sample.trials.insert("early", trial_of("bo", planted("maize", "B1", "03-01 05-22 05-31 08-01")))
  sample.trials.insert("done", trial_of("bo", harvested_wheat("09-01")))
  sample.trials.insert("edge", trial_of("bo", Planting {
    ..harvested_wheat("09-01"),
    plots: plots("C6"),
  }))

  sample.trials.insert("lapsed", trial_of("bo", planted("wheat", "A3 B3")))
  ahead = trial_of("bo", planted("maize", "B2", "02-01 04-12 04-26 07-04", :sown))
  sample.trials.insert("ahead", Trial { ..ahead, planned_sowing: day("04-01") })
  entered = trial_of("bo", planted("maize", "A2", "02-01 04-12 04-26 07-04", :sown))
  sample.trials.insert("entered", Trial { ..entered, planned_sowing: none })
  sample.trials.insert("overdue", trial_of("bo", planted("wheat", "B5", summer, :sown)))
  sample.trials.insert("noted", trial_of("bo", noted_wheat(:sown)))
  sample.found_clear.insert("noted", day("09-05"))
  sample.trials.insert("seen", trial_of("bo", seen_wheat("04-01 06-12 06-20 09-01")))
  sample.notebooks.insert("early", notebook_of("bo"))
  sample
}

fn notebook_of(owner: Str) -> Private<Notebook> { Private(owner, Notebook { text: "Line 7" }) }

fn harvested_wheat(on: Str) -> Planting { planted("wheat", "B4", summer, :harvested(day(on))) }

fn noted_wheat(stage: Stage) -> Planting { planted("wheat", "A5", summer, stage) }

fn seen_wheat(days: Str) -> Planting {
  expected_flowering = Span { first: day("06-10"), last: day("06-24") }
  Planting { ..planted("wheat", "A4", days, :sown), expected_flowering }
}

fn trial_of(scientist_id: Str, planting: Planting) -> Trial {
  Trial { scientist_id, name: "A trial", planting, planned_sowing: planting.schedule.sowing }
}

const allowed = "allowed"

// Returns the first rule that `user_id` would break by this edit to the sample, or `allowed`.
fn verdict(
  user_id: Str,
  role: Role = :scientist,
  today: Str = "12-31",
  make_edit: fn(edit State),
) -> Text {
  (before, noon) = (sample_state(), time.parse("2027-{today}T12:00:00Z") else never)
  var after = copy before, tx = saved_state.fake_tx(user_id, noon, role.rank())
  make_edit(edit after)
  saved_state.run_rules(before, after, edit tx)
  if tx.broken_rule is some(rule) { "{rule.text()}" } else { allowed }
}

// The verdict on Bo's saving this planting as a trial of his own. Sowing keeps its booked day.
fn bo_saves(id: Str, planting: Planting, today: Str = "12-31") -> Text {
  var trial = trial_of("bo", planting)
  if planting.is_sown() {
    trial.planned_sowing = sample_state().trials.get(id)?.planned_sowing
  }

  verdict("bo", today: today, db => db.trials.put(id, trial))
}

// ## People's names, the crops and the field

test "only a manager can set someone else's name" {
  expect verdict("ann", db => db.names.put("ann", "Ann")) == allowed
  expect verdict("bo", db => db.names.put("ann", "Ann"))
    == "only a manager can set someone else's name"
  expect verdict("bo", :manager, db => db.names.put("ann", "Ann")) == allowed
}

test "only a manager changes the crops or the field" {
  rule = "only a manager changes the crops or the field"
  (id, changed) = (each("maize", "new"), Crop { ..maize, name: "Corn", pollen_distance: 0 })
  expect verdict("mo", :manager, db => db.crops.put(id, changed)) == allowed
  expect verdict("ann", db => db.crops.put(id, changed)) == rule
  expect verdict("ann", db => db.crops.remove("unused")) == rule
  expect verdict("mo", :manager, db => { db.field.path_width = 9.0 }) == allowed
  expect verdict("ann", db => { db.field.path_width = 9.0 }) == rule
}

test "no two crops have the same name" {
  (id, twin) = (each("unused", "new"), Crop { ..wheat, name: " MAIZE " })
  expect verdict("mo", :manager, db => db.crops.put(id, twin)) == "no two crops have the same name"
  expect verdict("mo", :manager, db => db.crops.put("maize", twin)) == allowed
}

// ## Whose a trial and its notebook are

test "only its own scientist books or changes a trial" {
  rule = "only its own scientist books or changes a trial"
  (id, moved) = (each("booked", "new"), trial_of("ann", planted("maize", "F1")))
  expect verdict("ann", db => db.trials.put(id, moved)) == allowed
  expect verdict("bo", each(Role.scientist, :admin), db => db.trials.put(id, moved)) == rule
  expect verdict("bo", db => db.trials.remove("booked")) == rule
  expect bo_saves("booked", planted("maize", "A1")) == rule
  given_away = trial_of("bo", planted("maize", "A1"))
  expect verdict("ann", db => db.trials.put("booked", given_away)) == rule
}

test "only its own scientist writes in a notebook" {
  rule = "only its own scientist writes in a notebook"
  expect verdict("ann", db => db.notebooks.put("booked", notebook_of("ann"))) == allowed
  expect verdict("bo", db => db.notebooks.put("booked", notebook_of("ann"))) == rule
  expect verdict("ann", db => db.notebooks.put("early", notebook_of("ann"))) == rule
  expect verdict("ann", db => db.notebooks.remove("early")) == rule
}

test "only a trial's scientist changes its notebook" {
  expect verdict("bo", db => db.notebooks.put(each("booked", "no such trial"), notebook_of("bo")))
    == "only a trial's scientist changes its notebook"
}

// ## What's final

test "a sown trial keeps its plots and its crop for good" {
  rule = "a sown trial keeps its plots and its crop for good"
  expect bo_saves("sown", planted("maize", "A6", "04-01 06-11 06-25 09-04", :sown)) == allowed
  expect bo_saves("sown", planted("maize", each("F6", "A6 B6"), summer, :sown)) == rule
  expect bo_saves("sown", planted("wheat", "A6", "04-01 06-10 06-24 07-01", :sown)) == rule
  expect bo_saves("sown", planted("maize", "A6", summer, :booked)) == rule
  expect verdict("bo", db => db.trials.remove("sown")) == rule
}

test "a harvested trial stays harvested" {
  rule = "a harvested trial stays harvested"
  expect bo_saves("done", harvested_wheat(each("08-30", "09-03"))) == allowed
  expect bo_saves("done", planted("wheat", "B4", summer, :sown)) == rule
  resown = planted("wheat", "B4", "04-02 06-11 06-25 09-02", :harvested(day("09-01")))
  expect bo_saves("done", resown) == rule
}

// ## Clashes and rest

test "a booking clashes with no other trial" {
  (rule, stage) = ("a booking clashes with no other trial", each(Stage.booked, :sown))
  expect bo_saves("new", planted("maize", "D1", summer, stage)) == allowed
  expect bo_saves("new", planted("maize", "C1", summer, stage)) == rule
  expect bo_saves("new", planted("wheat", "A1", summer, stage)) == rule
  expect bo_saves("new", planted("maize", "A1", "10-01 11-01 11-09 12-01", stage)) == rule
  expect bo_saves("early", planted("maize", "B1", "03-11 06-01 06-10 08-11")) == rule
}

test "and keeps its crop's margin, which is 3 days" {
  stage = each(Stage.booked, :sown)
  expect bo_saves("new", planted("maize", "C1", "04-01 06-28 07-01 09-01", stage)) == allowed
  expect bo_saves("new", planted("maize", "C1", "04-01 06-27 07-01 09-01", stage))
    == "a booking clashes with no other trial"
}

test "two bookings in one change can't clash with each other" {
  refused = verdict("bo", db => {
    db.trials.put("one", trial_of("bo", planted("maize", "F1")))
    db.trials.put("two", trial_of("bo", planted("maize", "G1")))
  })

  expect refused == "a booking clashes with no other trial"
}

test "a plot rests between the trials that are sown in it" {
  rule = "a plot rests between the trials that are sown in it"
  expect bo_saves("sown", planted("maize", "A6", summer, :harvested(day("09-05")))) == rule
  expect bo_saves("sown", planted("maize", "A6", "04-05 06-14 06-28 09-05", :sown)) == rule
}

test "only flowering, a sowing that wasn't early or a late harvest adds a risk" {
  rule = "only flowering, a sowing that wasn't early or a late harvest adds a risk"
  expect bo_saves("early", planted("maize", "B1", "03-11 06-01 06-10 08-11", :sown)) == allowed
  expect bo_saves("early", planted("maize", "B1", "03-01 06-01 06-10 08-01", :sown)) == rule
  expect bo_saves("early", planted("maize", "B1", "03-02 06-01 06-10 08-02", :sown)) == rule
  expect bo_saves("early", planted("maize", "B1", "03-01 06-01 06-07 08-01", :sown)) == rule
  expect bo_saves("early", planted("maize", "B1", "03-01 06-01 06-06 08-01", :sown)) == allowed
  moved = trial_of("ann", planted("maize", "B6", summer, :sown))
  expect verdict("ann", db => db.trials.put("booked", moved)) == rule

  // Bo booked this for April 1, and it would flower with Ann's if it were sown on either day.
  expect bo_saves("ahead", planted("maize", "B2", "03-31 06-09 06-23 08-31", :sown)) == rule
  expect bo_saves("ahead", planted("maize", "B2", summer, :sown)) == allowed

  // This one was never booked, so no day is a late one for it.
  expect bo_saves("entered", planted("maize", "A2", summer, :sown)) == rule
  expect bo_saves("entered", planted("maize", "A2", "03-01 05-10 05-24 08-01", :sown)) == rule
  expect bo_saves("entered", planted("maize", "A2", "02-02 04-13 04-27 07-05", :sown)) == allowed
}

test "flowering that's recorded may add a risk" {
  was = planted("maize", "A2", "02-01 04-12 04-26 07-04", :sown)
  expect bo_saves("entered", was.in_flower_on(day("06-10"), day("06-24")) else never) == allowed
}

// ## Overdue crops, and a manager's note

test "an overdue crop keeps its plots and their rest" {
  // Bo's maize in B2 was due on July 4, and rests for 365 days.
  (rule, later) =
    ("an overdue crop keeps its plots and their rest", "2028-11-01 2028-11-09 2028-12-01")
  for (crop_id, last_day, next_day) in [
    ("wheat", "09-10", "09-11"), ("maize", "2028-09-09", "2028-09-10"),
  ] {
    id = each("new", "lapsed")
    expect bo_saves(id, planted(crop_id, "F1 B2", "{last_day} {later}"), today: "09-10") == rule
    expect bo_saves(id, planted(crop_id, "F1 B2", "{next_day} {later}"), today: "09-10") == allowed
  }

  expect bo_saves("new", planted("wheat", "B2", "07-05 {later}", :sown), today: "09-10") == rule
  expect bo_saves("new", planted("wheat", "B2", "07-05 {later}"), today: "07-04") == allowed

  // His maize in A6 was due on September 1, but Cy has sown there since.
  between = planted("unused", "A6", "09-02 09-02 09-03 09-04", :harvested(day("09-04")))
  expect bo_saves("new", between, today: "09-10") == allowed
}

test "only a manager notes plots clear" {
  expect verdict("mo", :manager, db => db.found_clear.put("ahead", day("12-31"))) == allowed
  expect verdict(each("ann", "bo"), db => db.found_clear.put("ahead", day("12-31")))
    == "only a manager notes plots clear"
}

test "a standing crop's plots are noted clear once, for today" {
  rule = "a standing crop's plots are noted clear once, for today"
  expect verdict("mo", :manager, db => db.found_clear.put("ahead", day("12-30"))) == rule
  expect verdict("mo", :manager, today: "07-04", db => db.found_clear.put("ahead", day("07-04")))
    == rule
  expect verdict("mo", :manager, db => db.found_clear.remove("noted")) == rule
  id = each("booked", "sown", "done", "noted", "no such trial")
  expect verdict("mo", :manager, db => db.found_clear.put(id, day("12-31"))) == rule
}

test "the other rules take a trial whose plots were found clear as harvested that day" {
  later = "11-20 11-29 12-01"
  expect bo_saves("new", planted("wheat", "A5", "10-05 {later}"))
    == "a booking clashes with no other trial"
  expect bo_saves("new", planted("wheat", "A5", "10-06 {later}")) == allowed
  expect bo_saves("noted", planted("wheat", "A5", "04-01 06-10 06-24 09-02", :sown))
    == "a harvested trial stays harvested"
  expect bo_saves("noted", noted_wheat(each(Stage.sown, :harvested(day("09-01"))))) == allowed
  expect verdict("mo", :manager, today: "09-05", db => db.field.closed.extend(plots("A5")))
    == "a plot isn't closed until its trials are over"
}

// ## Closed plots

test "only open plots are booked" {
  expect bo_saves(each("new", "early"), planted("wheat", each("J1", "I1 K1")))
    == "only open plots are booked"
}

test "nothing is sown in a closed plot" {
  stage = each(Stage.sown, :harvested(day("09-01")))
  expect bo_saves("lapsed", planted("wheat", "A3 B3", summer, stage))
    == "nothing is sown in a closed plot"
  expect bo_saves("lapsed", planted("wheat", "A3", summer, stage)) == allowed
}

test "no trial is given more time in a closed plot" {
  longer = planted("wheat", "B5", each("04-01 06-10 06-24 09-03", "04-03 06-12 06-26 09-03"), :sown)
  expect bo_saves("overdue", longer, today: "09-03")
    == "no trial is given more time in a closed plot"
  expect bo_saves("overdue", longer, today: "09-04") == allowed
  harvested = planted("wheat", "B5", summer, :harvested(day("09-03")))
  expect bo_saves("overdue", harvested, today: "09-03") == allowed
}

test "a plot isn't closed until its trials are over" {
  // The trials in these plots all end on September 1.
  closed = plots("J1 B3 {each("A1", "A3", "B4")}")
  expect verdict("mo", :manager, today: "09-01", db => { db.field.closed = closed })
    == "a plot isn't closed until its trials are over"
  expect verdict("mo", :manager, today: "09-02", db => { db.field.closed = closed }) == allowed
}

test "nor while an overdue crop counts as standing in it" {
  expect verdict("mo", :manager, db => db.field.closed.extend(plots("B2")))
    == "a plot isn't closed until its trials are over"
}

// ## The dates of a sowing and a harvest

test "no sowing or harvest is recorded ahead of its day" {
  rule = "no sowing or harvest is recorded ahead of its day"
  for (id, planting, day_before, its_day) in [
    ("new", planted("wheat", "F1", summer, :sown), "03-31", "04-01"),
    ("new", planted("wheat", "F1", summer, :harvested(day("08-20"))), "08-19", "08-20"),
    ("early", planted("maize", "B1", "03-01 05-22 05-31 08-01", :sown), "02-28", "03-01"),
    ("sown", planted("maize", "A6", "04-02 06-11 06-25 09-02", :sown), "04-01", "04-02"),
    ("sown", planted("maize", "A6", summer, :harvested(day("08-20"))), "08-19", "08-20"),
    ("done", harvested_wheat("09-03"), "09-02", "09-03"),
  ] {
    expect bo_saves(id, planting, today: day_before) == rule
    expect bo_saves(id, planting, today: its_day) == allowed
  }
}

test "a trial can still be renamed if a new time zone has set the day back" {
  renamed = Trial { ..trial_of("bo", harvested_wheat("09-01")), name: "Renamed" }
  expect verdict("bo", today: "08-31", db => db.trials.put("done", renamed)) == allowed
}

test "a sowing moves the other dates by as many days" {
  for dates in ["03-03 05-24 06-02 08-03", "02-27 05-20 05-29 07-30"] {
    expect bo_saves("early", planted("maize", "B1", dates, :sown)) == allowed
  }

  for dates in ["03-03 05-22 06-02 08-03", "03-03 05-24 05-31 08-03", "03-03 05-24 06-02 08-01"] {
    expect bo_saves("early", planted("maize", "B1", dates, :sown))
      == "a sowing moves the other dates along, until flowering is recorded"
  }
}

test "but none of them once flowering is recorded" {
  expect bo_saves("seen", seen_wheat("04-03 06-12 06-20 09-01")) == allowed
  expect bo_saves("seen", seen_wheat(each("04-03 06-14 06-22 09-03", "04-03 06-12 06-20 09-03")))
    == "a sowing moves the other dates along, until flowering is recorded"
}

test "a trial keeps the day that was booked" {
  (id, planting) = each(
    ("new", planted("wheat", "F1")),
    ("new", planted("wheat", "F1", summer, :sown)),
    ("early", planted("wheat", "F1")),
    ("early", planted("maize", "B1", "03-02 05-23 06-01 08-02", :sown)),
    ("sown", planted("maize", "A6", summer, :sown)),
  )

  backdated = Trial { ..trial_of("bo", planting), planned_sowing: day("01-01") }
  expect bo_saves(id, planting) == allowed
  expect verdict("bo", db => db.trials.put(id, backdated))
    == "a trial keeps the day that was booked"
}

// ## Recorded flowering

test "flowering is recorded by itself, once it has begun" {
  rule = "flowering is recorded by itself, once it has begun"
  corrected = seen_wheat("04-01 06-15 06-30 09-01")
  expect bo_saves("seen", corrected, today: "06-15") == allowed
  expect bo_saves("seen", corrected, today: "06-14") == rule
  expect bo_saves("seen", seen_wheat("04-01 06-12 06-20 09-02")) == allowed
  expect bo_saves("seen", seen_wheat("04-01 06-15 06-30 09-02")) == rule
  expect bo_saves("seen", Planting { ..corrected, stage: :harvested(day("09-01")) }) == rule

  // The days that were expected stay, and so the record can't be taken back.
  expected_flowering = each(none, some(corrected.flowering()))
  expect bo_saves("seen", Planting { ..corrected, expected_flowering }) == rule

  // Only a trial that's already saved as sown can have one.
  (id, stage) = (each("new", "lapsed"), each(Stage.booked, :sown))
  expect bo_saves(id, Planting { ..corrected, plots: plots("F1"), stage }) == rule
}

test "no harvest comes before the recorded flowering" {
  recorded = seen_wheat("04-01 06-12 06-20 09-01")
  expect bo_saves("seen", Planting { ..recorded, stage: :harvested(day("06-12")) }) == allowed
  expect bo_saves("seen", Planting { ..recorded, stage: :harvested(day("06-11")) })
    == "no harvest comes before the recorded flowering"
}

// ## `State.invariants`

test "a trial's crop is listed, and its plots are on the field" {
  expect verdict("mo", :manager, db => db.crops.remove("unused")) == allowed
  expect verdict("mo", :manager, db => db.crops.remove("maize")) == "a trial's crop is listed"
  expect bo_saves("new", planted("rice", "F1")) != allowed
  expect verdict("mo", :manager, db => { db.field.columns = 3 }) == allowed
  expect verdict("mo", :manager, db => { db.field.columns = 2 })
    == "a trial's plots are on the field"
}

test "a notebook goes with its trial" {
  expect verdict("bo", db => db.trials.remove("early")) == "a notebook goes with its trial"
  with_notebook = verdict("bo", db => {
    db.trials.remove("early")
    db.notebooks.remove("early")
  })

  expect with_notebook == allowed
}
