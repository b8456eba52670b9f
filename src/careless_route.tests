// Whoever is put at risk is mailed, even by a route that was written with no thought of that.
import server/backend
import server/http
import server/saved_state
import server/scenarios { checkpoint, wait }
import server/verbs { Verbs }
import ../share/schedule { day }
import ./booking
import ./helpers { open_farm }
import ./main { play_on }
import ./people
import ./routes
import ./state { Trial, database }
import ./today { today_at }

// The app's routes, and one more, which saves a sowing for March 7 and does nothing else.
fn main_with_a_careless_route() -> u8 {
  with saved_state.Store = database.open(state.store_options) {
    people.add_first_admin()
    http.serve(
      "127.0.0.1",
      scenarios.port,
      routes.config(),
      routes.identify,
      backend.error_response,
      store: database.upkeep(),
      router => {
        routes.add(edit router)
        router.write("POST /sow/:id", sow)
      },
    )
  } catch _ {
    return 1
  }

  0
}

fn sow(user: backend.User, request: http.Request, id: Str) -> http.Response {
  database.write(request, user, (db, tx) => {
    trial = db.trials.get(id) else never
    sown = Trial { ..trial, planting: trial.planting.sown_on(day("03-07")) else never }
    booking.save(edit db, user, today_at(db.field, tx.now), id, sown, may_add_risk: true) catch _ {
      return http.empty(400)
    }

    http.empty(204)
  })
}

test "a route that only saves a late sowing still mails the neighbor" with scenarios {
  play_on(main_with_a_careless_route, () => {
    farm = open_farm()
    anns = farm.ann.send(helpers.booking("Hybrids", farm.maize, "A1", "03-02 06-01 06-10 09-01"))
    _ = farm.bo.send(helpers.booking("Sweet", farm.maize, "B1", "03-20 06-15 06-25 09-20"))
    wait(24h * 7)
    since = checkpoint()
    expect farm.ann.post("/sow/{anns}", "").status() == 204
    wait(1m)
    expect since.outgoing_calls("MAIL bo@example.com").size == 1
  })
}
