import test_tabs { css }
import server/saved_state
import server/scenarios { checkpoint, kill, set_peer, start, wait }
import ../share/board { board_with }
import ../share/planting { Planting, planted }
import ../share/model { DrawnBoard, DrawnPlanting }
import ./account { joined, signed_in }
import ./helpers {
  Farm, booking, farm_with_margin, flowering, harvesting, last_mail_to, mail_counts, on, open_farm,
  plan_of, revising, shown, sowing,
}
import ./main { play }
import ./people { id_of }
import ./sample_trials { sow_both }
import ./state { Trial }

with scenarios

test "a late sowing mails the other scientist once, when it puts their trial at risk" {
  play(() => {
    farm = open_farm()
    anns = farm.ann.send(booking("Hybrids", farm.maize, "A1", "03-02 06-01 06-10 09-01"))
    bos = farm.bo.send(booking("Sweet", farm.maize, "B1", "03-20 06-15 06-25 09-20"))
    wait(24h * 7)
    since = checkpoint()
    farm.ann.send(sowing(farm.ann, anns, "03-06"))
    expect mail_counts(since) == (0, 0)

    farm.ann.send(sowing(farm.ann, anns, "03-07"))
    expect mail_counts(since) == (0, 1)
    body = last_mail_to("bo", since)
    expect body.contains("is 2 m away") and body.contains("https://app.example/trials/{bos}")

    // A day later they share June 16 too, and moving back takes that away again.
    farm.ann.send(sowing(farm.ann, anns, "03-08"))
    expect mail_counts(since) == (0, 2)
    farm.ann.send(sowing(farm.ann, anns, "03-07"))
    expect mail_counts(since) == (0, 2)
  })
}

test "a flagged trial is mailed again when a neighbor's change gives them more days of flowering" {
  play(() => {
    farm = open_farm()
    (anns, _) = neighbors_a_week_on(farm)
    since = checkpoint()
    farm.ann.send(sowing(farm.ann, anns, "03-07"))
    expect mail_counts(since) == (0, 1)

    wider = plan_of("Hybrids", farm.maize, "A1", "03-07 06-15 06-25 09-06")
    _ = farm.ann.send(revising(farm.ann, anns, wider))
    expect mail_counts(since) == (0, 2)
    expect last_mail_to("bo", since).contains("Jun 15 to Jun 25")

    narrower = plan_of("Hybrids", farm.maize, "A1", "03-07 06-15 06-20 09-06")
    _ = farm.ann.send(revising(farm.ann, anns, narrower))
    expect mail_counts(since) == (0, 2)
  })
}

test "a trial that's at risk from one neighbor is mailed again when a second joins it" {
  play(() => {
    (farm, cy) = (open_farm(), joined("cy"))
    anns = farm.ann.send(booking("West", farm.maize, "A1", "03-02 06-01 06-10 09-01"))
    _ = farm.bo.send(booking("Middle", farm.maize, "C1", "03-20 06-15 06-25 09-20"))
    cys = cy.send(booking("East", farm.maize, "E1", "03-02 06-01 06-10 09-01"))
    wait(24h * 7)
    since = checkpoint()
    farm.ann.send(sowing(farm.ann, anns, "03-07"))
    expect mail_counts(since) == (0, 1)

    cy.send(sowing(cy, cys, "03-07"))
    expect mail_counts(since) == (0, 2)
    body = last_mail_to("bo", since)
    expect body.contains("West") and body.contains("East")
  })
}

test "an early harvest that eases a risk isn't mailed as a new one" {
  play(() => {
    farm = open_farm()
    anns = farm.ann.send(booking("First", farm.wheat, "A1", "03-01 03-02 03-03 03-04"))
    _ = farm.bo.send(booking("Second", farm.wheat, "A1", "04-04 05-01 05-02 06-01"))
    farm.ann.send(sowing(farm.ann, anns, "03-01"))
    wait(24h * 35)
    (ann, since) = (signed_in("ann"), checkpoint())
    ann.send(harvesting(ann, anns, "04-05"))
    expect mail_counts(since) == (0, 1)

    // The plot is now free on Bo's day, though it still hasn't rested.
    ann.send(harvesting(ann, anns, "04-01"))
    expect mail_counts(since) == (0, 1)
  })
}

test "a manager is shown whom a new pollen distance puts at risk, and they're mailed"
    with test_tabs {
  play(() => {
    farm = open_farm()
    _ = farm.ann.send(booking("Hybrids", farm.maize, "A1"))
    _ = farm.bo.send(booking("Sweet", farm.maize, "D1"))
    (tab, since) = (farm.manager.open_tab("/crops"), checkpoint())
    tab.click("Edit Maize")
    expect tab.count(css(".risk-warning")) == 0
    tab.type("Pollen travels (m)", "26")
    expect tab.texts(css(".risk-warning"))
      == ["This puts “Hybrids” (ann) and “Sweet” (bo) at risk."]
    tab.click("Save")
    expect mail_counts(since) == (1, 1)
  })
}

test "the same goes for narrower paths" with test_tabs {
  play(() => {
    farm = open_farm()
    _ = farm.ann.send(booking("Hybrids", farm.maize, "A1"))
    _ = farm.bo.send(booking("Sweet", farm.maize, "D1"))
    (tab, since) = (farm.manager.open_tab("/layout"), checkpoint())
    tab.type("Paths between (m)", "1")
    expect tab.texts(css(".risk-warning"))
      == ["This puts “Hybrids” (ann) and “Sweet” (bo) at risk."]
    tab.click("Save the layout")
    expect mail_counts(since) == (1, 1)
  })
}

// ## Whatever a route saves

fn state_of(board: Board) -> State {
  var db = State { field: board.field }
  for id, crop in board.crops { db.crops.insert(id, crop) }
  for it in board.trials {
    (planting, planned_sowing) = (it.planting, it.planned_sowing)
    db.trials.insert(it.id, Trial {
      scientist_id: it.scientist,
      name: it.name,
      planting,
      planned_sowing,
    })
  }

  db
}

// If the rules let Ann save this planting as the trial `id`, the alerts are the model's.
fn check_alerts(was: Board, id: Str, planting: Planting) {
  planned_sowing = if planting.is_sown() {
    was.trial(id)?.planned_sowing
  } else {
    planting.schedule.sowing
  }

  before = state_of(was)
  var after = copy before, tx = saved_state.fake_tx("Ann", Moment.epoch() + 24h * was.today)
  after.trials.put(id, Trial { scientist_id: "Ann", name: "Changed", planting, planned_sowing })
  saved_state.run_rules(before, after, edit tx)
  if tx.broken_rule is not none { return }

  now = access.board(after, "Ann", was.today)
  for trial in now.trials {
    is_due = not trial.is_mine and model.is_mailed(was, now, trial)
    expect Alerts {}.count_for(tx, trial.id) == if is_due { 1 } else { 0 }
  }
}

// This covers the changes that `is_harmless` skips, including some that no route makes today.
test "any trial that's saved alerts whom it should" (drawn: DrawnBoard, changed: DrawnPlanting) {
  check_alerts(drawn.board(), each("0", "new"), changed.planting())
}

test "even a new one that fits by its own dates, but is already overdue" {
  lapsed = board_with([planted("maize", "A1", "02-20 06-10 06-24 09-01")])
  bos = lapsed.trials.map(trial => ShownTrial { ..trial, scientist: "Bo" })
  check_alerts(
    Board { ..lapsed, trials: bos },
    "new",
    planted("wheat", "A1", "02-01 02-02 02-03 02-04", :sown),
  )
}

// ## When the mail can't go at once

// Returns the ids of two trials. Sowing Ann's today would put Bo's at risk.
fn neighbors_a_week_on(farm: Farm) -> (Text, Text) {
  anns = farm.ann.send(booking("Hybrids", farm.maize, "A1", "03-02 06-01 06-10 09-01"))
  bos = farm.bo.send(booking("Sweet", farm.maize, "B1", "03-20 06-15 06-25 09-20"))
  wait(24h * 7)
  (anns, bos)
}

type Meanwhile = nothing | server_restarts | bo_moves_it | bo_leaves

test "an alert waits for the relay, and is dropped if there's no longer anything to do" {
  play(() => {
    farm = open_farm()
    (anns, bos) = neighbors_a_week_on(farm)
    set_peer("smtp", :down)
    farm.ann.send(sowing(farm.ann, anns, "03-08"))
    wait(1m)
    meanwhile = each(Meanwhile.nothing, :server_restarts, :bo_moves_it, :bo_leaves)
    match meanwhile {
      :nothing => {}
      :server_restarts => {
        kill()
        start([])
      }
      :bo_moves_it => _ = farm.bo.send(revising(farm.bo, bos, plan_of("Sweet", farm.maize, "J6")))
      :bo_leaves => farm.manager.send(Server.people.set_disabled(id_of(farm.manager, "bo"), true))
    }

    since = checkpoint()
    set_peer("smtp", :ok)
    wait(1h)
    expect mail_counts(since) == (0, if meanwhile is :nothing | :server_restarts { 1 } else { 0 })
  })
}

type Cause = late_sowing | late_flowering | close_call

test "one about an overlap still goes after the harvest, but not one about a close call" {
  set_time_limit(2m)
  play(() => {
    ((hybrids, sweet), ann, bo) =
      (sow_both(farm_with_margin(7)), on("08-25", "ann"), signed_in("bo"))
    set_peer("smtp", :down)
    (cause, is_harvested) = (each(Cause.all), each(false, true))
    ann.send(match cause {
      :late_sowing => sowing(ann, hybrids, "03-09")
      :late_flowering => flowering(ann, hybrids, "06-10", "06-19")
      :close_call => flowering(ann, hybrids, "06-10", "06-17")
    })

    if is_harvested { bo.send(harvesting(bo, sweet, "08-25")) }
    since = checkpoint()
    set_peer("smtp", :ok)
    wait(1h)
    is_dropped = is_harvested and cause is :close_call
    expect mail_counts(since) == (0, if is_dropped { 0 } else { 1 })
    expect is_dropped
      or last_mail_to("bo", since)
        .contains(if is_harvested { "may have been cross-pollinated" } else { "is at risk" })
  })
}

test "whatever fails, a late sowing that's saved is mailed, and one that isn't saved isn't" {
  set_time_limit(3m)
  play(() => {
    farm = open_farm()
    (anns, _) = neighbors_a_week_on(farm)
    (late, since) = (sowing(farm.ann, anns, "03-08"), checkpoint())
    simulate(() => {
      _ = farm.ann.post_call(late)
      wait(2s)
    })

    wait(1h)
    expect (mail_counts(since).1 > 0) == shown(farm.bo, anns).planting.is_sown()
  })
}
