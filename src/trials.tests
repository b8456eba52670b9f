import calls { Edit, Seen }
import server/scenarios { anonymous, kill, start, wait }
import ../share/field { Field, plots }
import ../share/planting { maize, planted }
import ../share/schedule { day }
import ./account { joined }
import ./crops { ListedCrop }
import ./helpers { booking, canceling, open_farm, plan_of, race, refusal, revising, shown }
import ./main { play }
import ./farm

with scenarios

test "a booking is shown to everyone who is signed in, with its plots in order" {
  play(() => {
    farm = open_farm()
    id = farm.ann.send(booking("Hybrids", farm.maize, "A2 B1 A1 B1"))
    trial = shown(farm.bo, id)
    expect trial.title() == "“Hybrids” (ann)" and trial.planting == planted(farm.maize, "A1 B1 A2")
    expect shown(farm.ann, id).is_mine and not trial.is_mine
    expect anonymous().send(Server.trials.board()) fails e and e.kind is :signed_out
  })
}

test "a booking that would clash is refused with the reason" {
  play(() => {
    farm = open_farm()
    _ = farm.ann.send(
      booking("Hybrids", farm.maize, "A1", "2028-04-01 2028-06-10 2028-06-24 2028-09-01")
    )
    refused = refusal(
      farm.bo,
      booking("Near", farm.maize, "J6 C1", "2028-04-01 2028-06-20 2028-07-04 2028-09-01"),
    )
    expect refused
      == "That doesn't fit. “Hybrids” (ann) is 14 m away, and also flowers from Jun 20 to Jun 24, 2028. Maize pollen travels 25 m."
    expect refusal(
      farm.bo,
      booking("Winter", farm.wheat, "A1", "10-01 2028-03-01 2028-03-09 2028-04-01"),
    ) == "That doesn't fit. “Hybrids” (ann) holds A1 from Apr 1 to Sep 1, 2028."
    expect refusal(farm.bo, booking("Before", farm.maize, "A1"))
      == "That doesn't fit. A1 must rest for 365 days before “Hybrids” (ann) is sown on Apr 1, 2028."
    expect refusal(
      farm.bo,
      booking("After", farm.maize, "A1", "2029-09-01 2029-10-01 2029-10-09 2029-11-01"),
    ) == "That doesn't fit. After “Hybrids” (ann), A1 must rest from Maize through Sep 1, 2029."
  })
}

test "a booking with a mistake in it is refused with the reason" {
  play(() => {
    farm = open_farm()
    for (dates, message) in [
      ("02-28 06-10 06-24 09-01", "That day has passed."),
      ("04-01 06-10 06-24 2072-09-01", "That's over ten years away. Check the year."),
      ("0027-04-01 06-10 06-24 09-01", "That's over ten years ago. Check the year."),
    ] {
      expect refusal(farm.ann, booking("Slip", farm.maize, "A1", dates)) == message
    }

    good = plan_of("Slip", farm.maize, "A1")
    for (bad, message) in [
      (Plan { ..good, crop_id: "rice" }, "Choose a crop."),
      (Plan { ..good, plots: [] }, "Choose at least one plot on the map."),
      (Plan { ..good, plots: plots("K1") }, "K1 isn't open for booking."),
      (Plan { ..good, sowing: good.harvest }, "Flowering can't start before sowing."),
      (Plan { ..good, flowering_end: good.sowing }, "Flowering can't end before it starts."),
      (Plan { ..good, harvest: good.sowing }, "The harvest can't come before flowering ends."),
    ] {
      expect refusal(farm.ann, Server.trials.book(bad, false)) == message
    }
  })
}

test "a trial from before the app can be entered, and its plot then rests" {
  play(() => {
    farm = open_farm()
    last_year = plan_of("Old", farm.maize, "A1", "2026-04-01 2026-06-10 2026-06-24 2026-09-01")
    id = farm.ann.send(Server.trials.book(last_year, true))
    expect shown(farm.ann, id).planting.stage == :harvested(day("2026-09-01"))
    expect refusal(farm.bo, booking("New", farm.maize, "A1")).contains("through Sep 1, 2027")
    expect refusal(farm.ann, Server.trials.book(plan_of("Soon", farm.wheat, "J6"), true))
      == "It can't have been sown on a day that hasn't come."
  })
}

test "the planner's tick isn't sent with a plan, and makes no trial sown" {
  play(() => {
    farm = open_farm()
    plan = plan_of("Hybrids", farm.maize, "A1", "03-01 06-01 06-10 09-01")
    ticked = Server.trials.book(Plan { ..plan, is_ticked_sown: true }, false)
    expect not farm.ann.new_call(ticked).body.contains("is_ticked_sown")
    expect shown(farm.ann, farm.ann.send(ticked)).planting.stage is :booked
  })
}

test "one that's entered on its harvest day is still in the ground" {
  play(() => {
    farm = open_farm()
    (harvest, stage) = each(("03-01", Stage.sown), ("02-28", Stage.harvested(day("02-28"))))
    plan = plan_of("Winter", farm.wheat, "A1", "01-01 02-01 02-10 {harvest}")
    expect shown(farm.bo, farm.ann.send(Server.trials.book(plan, true))).planting.stage == stage
  })
}

test "of four scientists who book neighboring plots at once, exactly one succeeds" {
  play(() => {
    farm = open_farm()
    scientists = [copy farm.ann, copy farm.bo, joined("cy"), joined("di")]
    bookings = List.filled_by(4, i => {
      scientists[i].new_call(booking("Race", farm.maize, ["A1", "B1", "A2", "B2"][i]))
    })

    race(bookings, replies => {
      expect replies.count(reply => reply.status() == 200) == 1
      expect farm.ann.send(Server.trials.board()).trials.size == 1
    })
  })
}

test "a booking is saved once, and holds its plots, through a crash or a failing disk" {
  play(() => {
    farm = open_farm()
    same_call = farm.ann.with_header("idempotency-key", "first-booking")
    _ = simulate(() => same_call.post_call(booking("Hybrids", farm.maize, "A1")))
    _ = same_call.send(booking("Hybrids", farm.maize, "A1"))
    kill()
    start([])
    expect farm.bo.send(Server.trials.board()).trials.size == 1
    expect refusal(farm.bo, booking("Near", farm.maize, "B1")).contains("is 2 m away")
  })
}

test "a manager can't take a trial's crop or plots from under it" {
  play(() => {
    farm = open_farm()
    _ = farm.ann.send(booking("Hybrids", farm.maize, "J6"))
    expect refusal(farm.manager, Server.crops.remove(Seen.of(ListedCrop {
      id: farm.maize,
      crop: maize,
    }))) == "Maize has trials, so it can't be removed."

    expect refusal(farm.manager, Server.farm.set_layout(Edit.of(Field {}, Field { rows: 5 })))
      == "The field has to keep J6, which “Hybrids” uses."
    expect refusal(
      farm.manager,
      Server.farm.set_layout(Edit.of(Field {}, Field { closed: plots("J6") })),
    ) == "J6 can't be closed until “Hybrids” is over."

    _ = farm.manager.send(Server.farm.set_layout(Edit.of(Field {}, Field { closed: plots("A1") })))
    expect refusal(farm.bo, booking("Pond", farm.wheat, "A1")) == "A1 isn't open for booking."
  })
}

// ## Changing and canceling

test "a trial moves only to where it fits, and isn't in its own way" {
  play(() => {
    farm = open_farm()
    id = farm.ann.send(booking("Hybrids", farm.maize, "A1"))
    _ = farm.bo.send(booking("Sweet", farm.maize, "E1"))
    _ = farm.ann.send(revising(farm.ann, id, plan_of("Renamed", farm.maize, "A1 B1")))
    expect shown(farm.bo, id).name == "Renamed"
    expect refusal(farm.ann, revising(farm.ann, id, plan_of("Renamed", farm.maize, "C1")))
      .contains("“Sweet” (bo) is 14 m away")
    expect refusal(
      farm.ann,
      revising(farm.ann, id, plan_of("Renamed", farm.maize, "A1", "02-01 03-01 03-02 04-01")),
    ) == "That day has passed."
    far_off = plan_of("Renamed", farm.maize, "A1", "04-01 06-10 06-24 2072-09-01")
    expect refusal(farm.ann, revising(farm.ann, id, far_off)).ends_with("Check the year.")
    expect shown(farm.bo, id).planting.plots == plots("A1 B1")
  })
}

test "only its own scientist changes or cancels a trial, which frees its plots" {
  play(() => {
    farm = open_farm()
    id = farm.ann.send(booking("Hybrids", farm.maize, "A1"))
    for other in [copy farm.bo, copy farm.manager] {
      not_yours = "Only its own scientist can change a trial."
      expect refusal(other, revising(other, id, plan_of("Mine", farm.maize, "F1"))) == not_yours
      expect refusal(other, canceling(other, id)) == not_yours
    }

    farm.ann.send(canceling(farm.ann, id))
    _ = farm.bo.send(booking("Sweet", farm.maize, "A1"))
  })
}

test "a screen that's out of date can't change or cancel a trial" {
  play(() => {
    farm = open_farm()
    id = farm.ann.send(booking("Hybrids", farm.maize, "A1"))
    stale_move = revising(farm.ann, id, plan_of("Hybrids", farm.maize, "F1"))
    stale_cancel = canceling(farm.ann, id)
    _ = farm.ann.send(revising(farm.ann, id, plan_of("Hybrids", farm.maize, "B1")))
    expect farm.ann.send(stale_move) fails e and e.code == "changed_elsewhere"
    expect farm.ann.send(stale_cancel) fails e and e.code == "changed_elsewhere"
  })
}

test "a sown trial keeps its plots, and its later dates change only if they still fit" {
  play(() => {
    (farm, dates) = (open_farm(), "02-20 05-10 05-24 09-01")
    id = farm.ann.send(Server.trials.book(plan_of("Early", farm.maize, "A1", dates), true))
    _ = farm.bo.send(booking("Sweet", farm.maize, "B1"))
    for (changed, reason) in [
      (plan_of("Early", farm.maize, "F1", dates), "it keeps its plots and its crop"),
      (plan_of("Early", farm.wheat, "A1", dates), "it keeps its plots and its crop"),
      (plan_of("Early", farm.maize, "A1", "02-21 05-10 05-24 09-01"), "correct the sowing"),
      (plan_of("Early", farm.maize, "A1", "02-20 05-10 06-10 09-01"), "“Sweet” (bo) is 2 m away"),
    ] {
      expect refusal(farm.ann, revising(farm.ann, id, changed)).contains(reason)
    }

    expect refusal(farm.ann, canceling(farm.ann, id)).starts_with("A sown trial stays on record.")
    _ = farm.ann.send(
      revising(farm.ann, id, plan_of("Early", farm.maize, "A1", "02-20 05-10 06-09 09-09"))
    )
    expect shown(farm.bo, id).planting
      == planted(farm.maize, "A1", "02-20 05-10 06-09 09-09", :sown)
  })
}

test "a trial that was sown over ten years ago can still be renamed, or given a later harvest" {
  play(() => {
    farm = open_farm()
    orchard = plan_of("Orchard", farm.wheat, "A1", "2017-02-28 06-10 06-24 09-01")
    id = farm.ann.send(Server.trials.book(orchard, true))
    wait(24h)
    _ = farm.ann.send(revising(farm.ann, id, Plan { ..orchard, name: "Old orchard" }))
    expect shown(farm.bo, id).name == "Old orchard"

    later = plan_of("Old orchard", farm.wheat, "A1", "2017-02-28 06-10 06-24 10-01")
    _ = farm.ann.send(revising(farm.ann, id, later))
    expect shown(farm.bo, id).planting.last_day() == day("10-01")
    slip = plan_of("Old orchard", farm.wheat, "A1", "2017-02-28 06-10 06-24 2072-10-01")
    expect refusal(farm.ann, revising(farm.ann, id, slip))
      == "That's over ten years away. Check the year."
  })
}
