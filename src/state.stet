// What the server saves, and the rules that it follows. Rows are held in memory, and each change is
// synced to a log on disk before the reply is sent.
import server/members
import server/private_rows { Private }
import server/saved_state
import server/store
import ../share/crop { Crop, name_key }
import ../share/field { Field }
import ../share/overdue
import ../share/plan { TrialName }
import ../share/planting { Planting }
import ../share/schedule { Day }
import ./alerts
import ./roles { Role }
import ./today { today_at }
import ./trial_rules

// A form shows the message that follows each `where`.
pub type UserName = Text
  where not it.is_blank() and it.char_count() <= 100, "Enter a name of up to 100 characters."

// `planned_sowing` is the day that was booked, which stays when a late sowing moves the dates. It's
// none for a trial that was entered as already sown.
pub data Trial { scientist_id: Text, name: TrialName, planting: Planting, planned_sowing: Day? }

pub type Notes = Text where it.char_count() <= 20_000, "Keep the notes to 20,000 characters."

pub data Notebook { text: Notes }

pub type State {
  // By user id. Show these to others, and not email addresses.
  pub names: store.Table<Text, UserName> = store.Table(),
  pub field: Field = Field {},
  pub crops: store.Table<Text, Crop> = store.Table(),                   // by id
  pub trials: store.Table<Text, Trial> = store.Table(),                 // by id
  pub notebooks: store.Table<Text, Private<Notebook>> = store.Table(),  // by trial id

  // By trial id, the day on which a manager found an overdue trial's plots clear. This is the
  // farm's record, and so isn't in the scientist's row.
  pub found_clear: store.Table<Text, Day> = store.Table(),
}

pub State is store.Tables

// A trial's planting, with any manager's note. If its plots were found clear, it was harvested on
// that day, until its scientist records the true one.
pub fn State.planting_of(self, id: Str, trial: Trial) -> Planting {
  claim if trial.planting.stage is :sown and @found_clear.row(id) is some(noted) {
    trial.planting.harvested_on(noted) == result
  } else {
    result == trial.planting
  }

  if trial.planting.stage is not :sown { return trial.planting }
  day = @found_clear.get(id) else return trial.planting
  trial.planting.harvested_on(day) else panic("plots are only found clear once they're overdue")
}

// A trial with its `planting_of`. Don't save this, since its row is its scientist's.
pub fn State.trial_with_managers_note(self, id: Str) -> Trial? {
  trial = try @trials.get(id)
  Trial { ..trial, planting: @planting_of(id, trial) }
}

// Each trial's `planting_of`, by id.
pub fn State.plantings(self) -> Map<Text, Planting> {
  claim every id: Text { result.get(id) == @trial_with_managers_note(id)?.planting }

  var plantings = Map<Text, Planting>()
  for row in @trials.all() { plantings[row.key()] = @planting_of(row.key(), row.value()) }
  plantings
}

pub fn State.standing_crops(self, today: Day) -> Map<Text, Planting> {
  overdue.standing_crops(@plantings(), today)
}

pub const database = saved_state.Database<State>.new()

// Users sign in with an email address that they've shown is theirs. Their session is in a cookie.
pub const store_options: saved_state.Options = saved_state.Options {
  members: members.Options {
    token_transport: :cookie,
    names: :confirmed_emails,
    // So that an admin who leaves can be removed by another. Any admin can then demote or disable
    // the rest, so say that in your README.
    top_role: Role.admin.rank(),
  },
}

pub State is saved_state.Stored {
  keeps_members = true
  keeps_jobs = true
  staff_role = Role.manager.rank()  // The lowest rank for an export that takes `Staff`.

  fn add_to_change(before: State, edit after: State, edit tx: saved_state.Tx) {
    alerts.warn_scientists(before, after, edit tx)
  }

  // This runs after every change, whichever mutation, job or sign-up made it. If a rule is broken,
  // nothing is saved. state.tests breaks each of them on purpose, under the same headings.
  //
  // The subjects can't be functions of their own, since a `proved require` is only proved of every
  // route if it's in this one.
  fn rules(before: State, after: State, edit tx: saved_state.Tx) {
    State { names, field, crops, trials, notebooks, found_clear } = after
    is_manager = tx.role >= Role.manager.rank()

    // ## People's names, the crops and the field

    only_own_name = names.all_changes(before.names, (member_id, _, _) => member_id == tx.user_id)
    tx.guard_rule("only a manager can set someone else's name", only_own_name or is_manager)

    same_crops = crops.all_changes(before.crops, (_, _, _) => false)
    same_farm = same_crops and field == before.field
    kept_farm =
      tx.keeps_rule("only a manager changes the crops or the field", same_farm or is_manager)
    proved require kept_farm

    // If one crop were listed twice, trials of the two entries wouldn't be kept apart.
    listed_once = crops.all_changes(before.crops, (id, _, now) => {
      key = name_key(now?.name else return true)
      crops.all().to_map().all((other_id, it) => other_id == id or name_key(it.name) != key)
    })

    kept_crop_names = tx.keeps_rule("no two crops have the same name", listed_once)
    proved require kept_crop_names

    // ## Whose a trial and its notebook are

    only_own_trials = trials.all_old_rows(before.trials, trial => trial.scientist_id == tx.user_id)
      and trials.all_new_values(before.trials, trial => trial.scientist_id, id => id == tx.user_id)
    kept_owners = tx.keeps_rule("only its own scientist books or changes a trial", only_own_trials)
    proved require kept_owners

    only_own_notebooks = notebooks.all_old_rows(before.notebooks, row => row.owner == tx.user_id)
      and notebooks.all_new_values(before.notebooks, row => row.owner, id => id == tx.user_id)
    tx.guard_rule("only its own scientist writes in a notebook", only_own_notebooks)

    // Otherwise someone could begin a notebook of their own on another's trial.
    on_own_trials = notebooks.all_changes(before.notebooks, (id, _, _) => {
      (before.trials.get(id) else trials.get(id))?.scientist_id == tx.user_id
    })

    kept_own_notebooks =
      tx.keeps_rule("only a trial's scientist changes its notebook", on_own_trials)
    proved require kept_own_notebooks

    // ## What's final

    sown_stays =
      trials.all_changes(before.trials, (_, was, now) => trial_rules.stays_once_sown(was, now))
    kept_sown = tx.keeps_rule("a sown trial keeps its plots and its crop for good", sown_stays)
    proved require kept_sown

    harvested_stays = trials.all_changes(before.trials, (id, was, now) => {
      with_note = before.trial_with_managers_note(id)?.planting
      was?.planting == now?.planting or trial_rules.stays_once_harvested(with_note, now?.planting)
    })

    kept_harvested = tx.keeps_rule("a harvested trial stays harvested", harvested_stays)
    proved require kept_harvested

    // ## Clashes and rest

    booked_apart = trials.all_changes(before.trials, (id, was, now) => {
      trial_rules.is_booked_apart(after, id, was, now else return true)
    })

    kept_apart = tx.keeps_rule("a booking clashes with no other trial", booked_apart)
    proved require kept_apart

    plots_rest = trials.all_changes(before.trials, (id, was, now) => {
      later = now?.planting else return true
      with_note = before.trial_with_managers_note(id)?.planting
      was?.planting == later or trial_rules.is_sown_in_rested_plots(after, id, with_note, later)
    })

    kept_rest = tx.keeps_rule("a plot rests between the trials that are sown in it", plots_rest)
    proved require kept_rest

    no_new_risk = trials.all_changes(before.trials, (id, was, now) => {
      (some(earlier), some(later)) = (was, now) else return true
      with_note = before.trial_with_managers_note(id) else return true
      earlier.planting == later.planting
        or trial_rules.adds_no_clash(after, id, with_note, later.planting)
    })

    kept_no_new_risk = tx.keeps_rule(
      "only flowering, a sowing that wasn't early or a late harvest adds a risk",
      no_new_risk,
    )
    proved require kept_no_new_risk

    // ## Overdue crops, and a manager's note

    off_standing_crops = trials.all_changes(before.trials, (id, was, now) => {
      later = now else return true
      today = today_at(before.field, tx.now)
      was?.planting == later.planting
        or (was is some(earlier)
          and trial_rules.records_flowering(earlier.planting, later.planting))
        or trial_rules.keeps_off_standing_crops(before, today, id, later.planting)
    })

    kept_standing =
      tx.keeps_rule("an overdue crop keeps its plots and their rest", off_standing_crops)
    proved require kept_standing

    none_found_clear = found_clear.all_changes(before.found_clear, (_, _, _) => false)
    kept_cleared_by_manager =
      tx.keeps_rule("only a manager notes plots clear", none_found_clear or is_manager)
    proved require kept_cleared_by_manager

    found_clear_today = found_clear.all_changes(before.found_clear, (id, was, now) => {
      today = today_at(before.field, tx.now)
      was is none and now == today and before.standing_crops(today).has(id)
    })

    kept_cleared_today =
      tx.keeps_rule("a standing crop's plots are noted clear once, for today", found_clear_today)
    proved require kept_cleared_today

    // ## Closed plots

    on_open_plots = trials.all_changes(before.trials, (_, was, now) => {
      trial_rules.is_booked_on_open_plots(after, was, now else return true)
    })

    kept_open = tx.keeps_rule("only open plots are booked", on_open_plots)
    proved require kept_open

    sown_in_open_plots = trials.all_changes(before.trials, (_, was, now) => {
      trial_rules.is_sown_in_open_plots(after, was?.planting, now?.planting else return true)
    })

    kept_sown_in_open = tx.keeps_rule("nothing is sown in a closed plot", sown_in_open_plots)
    proved require kept_sown_in_open

    no_closed_day = trials.all_changes(before.trials, (_, was, now) => {
      later = now else return true
      today = today_at(before.field, tx.now)
      trial_rules.gains_no_closed_day(field, today, was?.planting, later.planting)
    })

    kept_no_closed_day =
      tx.keeps_rule("no trial is given more time in a closed plot", no_closed_day)
    proved require kept_no_closed_day

    closed_when_over = field == before.field or closes_no_held_plot(before, after, tx.now)
    kept_closed_when_over =
      tx.keeps_rule("a plot isn't closed until its trials are over", closed_when_over)
    proved require kept_closed_when_over

    // ## The dates of a sowing and a harvest

    days_have_come = trials.all_changes(before.trials, (_, was, now) => {
      later = now else return true
      today = today_at(before.field, tx.now)
      trial_rules.records_only_days_that_have_come(today, was?.planting, later.planting)
    })

    kept_days = tx.keeps_rule("no sowing or harvest is recorded ahead of its day", days_have_come)
    proved require kept_days

    dates_move = trials.all_changes(before.trials, (_, was, now) => {
      (some(earlier), some(later)) = (was, now) else return true
      trial_rules.moves_with_its_sowing(earlier.planting, later.planting)
    })

    kept_dates =
      tx.keeps_rule("a sowing moves the other dates along, until flowering is recorded", dates_move)
    proved require kept_dates

    booked_day_stays = trials.all_changes(before.trials, (_, was, now) => {
      trial_rules.keeps_the_booked_day(was, now else return true)
    })

    kept_booked_day = tx.keeps_rule("a trial keeps the day that was booked", booked_day_stays)
    proved require kept_booked_day

    // ## Recorded flowering

    record_stays = trials.all_changes(before.trials, (_, was, now) => {
      later = now else return true
      today = today_at(before.field, tx.now)
      trial_rules.changes_flowering_by_record(today, was?.planting, later.planting)
    })

    kept_record = tx.keeps_rule("flowering is recorded by itself, once it has begun", record_stays)
    proved require kept_record

    flowers_first = trials.all_changes(before.trials, (_, was, now) => {
      later = now?.planting else return true
      was?.planting == later or trial_rules.is_harvested_after_its_record(later)
    })

    kept_order = tx.keeps_rule("no harvest comes before the recorded flowering", flowers_first)
    proved require kept_order
  }

  // A release also tests these on the rows that it starts with.
  fn invariants(before: State, after: State, edit checks: saved_state.Checks) {
    State { field, crops, trials, notebooks, .. } = after

    crop_is_listed =
      trials.all_new_values(before.trials, trial => trial.planting.crop_id, id => crops.has(id))
    no_trials_left = crops.all_changes(before.crops, (id, _, _) => {
      crops.has(id) or trials.all().values().all(trial => trial.planting.crop_id != id)
    })

    kept_crops = checks.keeps_rule("a trial's crop is listed", crop_is_listed and no_trials_left)
    proved require kept_crops

    plots_exist = trials.all_new_values(
      before.trials,
      trial => trial.planting.plots,
      plots => plots.all(plot => field.has(plot)),
    )

    plots_stay = field == before.field
      or trials.all().values().all(trial => trial.planting.plots.all(plot => field.has(plot)))
    kept_plots = checks.keeps_rule("a trial's plots are on the field", plots_exist and plots_stay)
    proved require kept_plots

    has_its_trial = notebooks.all_changes(before.notebooks, (id, _, now) => {
      now is none or trials.get(id)?.scientist_id == now?.owner
    })

    goes_with_it = trials.all_changes(before.trials, (id, _, now) => {
      now is not none or not notebooks.has(id)
    })

    kept_with_trial =
      checks.keeps_rule("a notebook goes with its trial", has_its_trial and goes_with_it)
    proved require kept_with_trial
  }
}

fn closes_no_held_plot(before: State, after: State, now: Moment) -> Bool {
  today = today_at(before.field, now)
  after.plantings().all((_, it) => trial_rules.loses_no_plot(before.field, after.field, today, it))
    and before.standing_crops(today).all((_, it) => {
      trial_rules.loses_no_plot(before.field, after.field, today, it)
    })
}
