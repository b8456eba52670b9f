import calls { Edit, Seen }
import server/access_test { Customer }
import server/scenarios { TestClient, anonymous }
import server/two_worlds
import ../share/crop { Crop }
import ../share/field { Field }
import ../share/planting { maize, planted }
import ./account { joined, signed_in }
import ./crops
import ./farm
import ./helpers {
  booking, canceling, flowering, harvesting, open_farm, plan_of, refusal, revising, sowing,
}
import ./main { play }
import ./notebook
import ./people { id_of, invited }
import ./trials

// This fails if a user can see or change what's another's, or use what's only for staff. It finds
// each export by itself, and what the whole farm is meant to see is listed here.
test "each route keeps users apart" with scenarios {
  set_time_limit(5m)
  access_test.run(play, set_up_users, [
    :shared("/_calls/account/join"),
    :shared("/_calls/reset/*"),
    :shared("/_calls/crops/list"),
    :shared("/_calls/trials/board"),
  ])
}

// The test above lets a `:shared` route send anything. This one plays a scene twice, changing only
// a secret, and fails if any route then sends an outsider something different.
test "only a manager can tell what a member's email address is" with scenarios {
  set_time_limit(5m)
  two_worlds.run(play, worlds => {
    (admin, (bo, _)) = (signed_in("admin"), invited("bo"))
    _ = worlds.secretly_either(
      owner: admin,
      outsiders: [bo, anonymous()],
      () => admin.post_call(Server.people.invite("Ann", "ann@example.com", :scientist)),
      () => admin.post_call(Server.people.invite("Ann", "amy@example.com", :scientist)),
    )

    // The test can't make up this call's arguments by itself.
    cancel = Server.trials.cancel("no such trial", Seen.of(planted("maize", "A1")))
    for outsider in [copy bo, anonymous()] { _ = outsider.post_call(cancel) }
  })
}

test "someone who has left can't reach their trial or its notebook, and it keeps its plots"
    with scenarios {
  play(() => {
    farm = open_farm()
    id = farm.ann.send(booking("Hybrids", farm.maize, "A1"))
    cancel = canceling(farm.ann, id)
    farm.manager.send(Server.people.set_disabled(id_of(farm.manager, "ann"), true))
    expect farm.ann.send(cancel) fails e and e.kind is :signed_out
    expect farm.ann.send(Server.notebook.notes(id)) fails e and e.kind is :signed_out
    expect farm.ann.send(Server.trials.board()) fails e and e.kind is :signed_out
    expect farm.manager.send(cancel) fails e and e.kind is :forbidden
    expect refusal(farm.bo, booking("Durum", farm.wheat, "A1")).contains("(ann) holds A1")
  })
}

// List what a lower role may use after `except`, so that a route that's added later is refused too.
const only_for_admins = """
  /_calls/people/* except /_calls/people/list /_calls/people/invite /_calls/people/withdraw
  /_calls/people/set_disabled
  """

// This is called for each of two users, on one server. If the test can't make an export work, it
// prints a line to add here, and a release waits for that.
fn set_up_users(name: Str) -> Customer {
  (user, signed_out, admin) = (joined(name), joined("old-{name}"), signed_in("admin"))
  expect signed_out.post("/_calls/sign_out", "").status() == 204
  ((clerk, _), (leaver, leaver_id)) =
    (invited("clerk-{name}", :manager), invited("left-{name}", :manager))
  crop_id = admin.send(Server.crops.add(Crop { ..maize, name: "Crop of {name}" }))
  set_up_trials(user, name, crop_id)
  set_up_leaver(leaver, name, crop_id)
  add_a_row(clerk)
  Customer {
    people: [user],
    staff: [copy admin, copy clerk],  // They may see every user's data.
    staff_only: ["/_calls/people/*", "/_calls/crops/* except /_calls/crops/list", "/_calls/farm/*"],
    refused: [(signed_out, "/_calls/account/my_name"), (clerk, only_for_admins)],
    leavers: [(leaver, admin.new_call(Server.people.set_disabled(leaver_id, true)))],
  }
}

// The test repeats these calls as other people. Each user has a crop and plots to themselves.
fn set_up_trials(user: TestClient, name: Str, crop_id: Str) {
  plot = if name < "b" { "A1" } else { "J6" }
  canceled = user.send(booking("Canceled by {name}", crop_id, plot))
  user.send(canceling(user, canceled))
  id = user.send(booking("Trial of {name}", crop_id, plot))
  _ = user.send(revising(user, id, plan_of("Renamed by {name}", crop_id, plot)))
  _ = user.send(Server.notebook.save(id, Edit.of("", "Notes of {name}")))
  sown = user.send(booking("Sown by {name}", crop_id, if name < "b" { "A6" } else { "J1" }))
  user.send(sowing(user, sown, "02-01"))
  user.send(flowering(user, sown, "02-10", "02-15"))
  user.send(harvesting(user, sown, "02-20"))
}

// The leaver has a trial and a notebook, which have to stop working for them once they've left.
fn set_up_leaver(leaver: TestClient, name: Str, crop_id: Str) {
  id = leaver.send(booking("Left by {name}", crop_id, if name < "b" { "E1" } else { "E6" }))
  _ = leaver.send(Server.notebook.save(id, Edit.of("", "Last notes of {name}")))
}

// The test's own guess at `rows` would cut off a trial, and so is refused.
fn add_a_row(manager: TestClient) {
  field = manager.send(Server.trials.board()).field
  _ = manager.send(Server.farm.set_layout(Edit.of(field, Field { ..field, rows: field.rows + 1 })))
}
