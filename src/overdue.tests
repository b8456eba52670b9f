// A sown trial whose harvest isn't recorded.
import calls { Edit }
import server/scenarios { TestClient, checkpoint, stored_rows, wait }
import ../share/field { Field, plots }
import ../share/schedule { dates, day }
import ./account { signed_in }
import ./farm
import ./helpers {
  Farm, booking, canceling, harvesting, mail_counts, names_at_risk, noting_clear, on, open_farm,
  plan_of, race, refusal, revising, shown, sowing,
}
import ./main { play }
import ./people { id_of }
import ./sample_trials { book_first, book_second, sow_first }
import ./trials

with scenarios

const still_held =
  "That doesn't fit. “First” (ann) is overdue and its harvest isn't recorded, so it still holds A1."

test "an overdue crop flags the next booking with no mail, and keeps it from being sown" {
  play(() => {
    farm = open_farm()
    (_, second, since) = (sow_first(farm), book_second(farm), checkpoint())
    expect names_at_risk(on("03-04", "bo")) == []
    expect names_at_risk(on("03-05", "bo")) == ["Second"]
    bo = on("04-04", "bo")
    expect refusal(bo, sowing(bo, second, "04-04")) == still_held
    expect mail_counts(since) == (0, 0)
  })
}

test "its late harvest is then accepted and mailed, and the plot has all of its rest" {
  play(() => {
    farm = open_farm()
    (first, second, since) = (sow_first(farm), book_second(farm), checkpoint())
    ann = on("04-04", "ann")
    ann.send(harvesting(ann, first, "04-03"))
    expect mail_counts(since) == (0, 1) and names_at_risk(ann) == ["Second"]

    bo = on("05-04", "bo")
    expect refusal(bo, sowing(bo, second, "05-03"))
      == "That doesn't fit. After “First” (ann), A1 must rest from Wheat through May 3, 2027."
    bo.send(sowing(bo, second, "05-04"))
  })
}

test "if it was cut on time after all, recording that lifts the flag, with no mail" {
  play(() => {
    farm = open_farm()
    (first, second, since) = (sow_first(farm), book_second(farm), checkpoint())
    (ann, bo) = (on("04-04", "ann"), signed_in("bo"))
    ann.send(harvesting(ann, first, "03-04"))
    expect mail_counts(since) == (0, 0) and names_at_risk(bo) == []
    bo.send(sowing(bo, second, "04-04"))
  })
}

test "nothing is booked in its plot through today, nor its crop until the rest after that" {
  play(() => {
    farm = open_farm()
    _ = sow_first(farm)
    bo = on("03-20", "bo")
    later = "06-01 06-10 09-01"
    expect refusal(bo, booking("Sweet", farm.maize, "A1", "03-20 {later}")) == still_held
    expect refusal(bo, booking("Durum", farm.wheat, "A1", "04-19 {later}"))
      == "That doesn't fit. “First” (ann) is overdue and its harvest isn't recorded, so A1 must rest from Wheat through Apr 19, 2027 at least."
    already_sown =
      plan_of("Sweet", farm.maize, "A1", each("03-10 {later}", "03-10 03-11 03-12 03-13"))
    expect refusal(bo, Server.trials.book(already_sown, true)) == still_held

    (crop_id, first_day) = each((copy farm.maize, "03-21"), (copy farm.wheat, "04-20"))
    _ = bo.send(booking("Next", crop_id, "A1", "{first_day} {later}"))
  })
}

test "nor is its plot closed" {
  play(() => {
    _ = sow_first(open_farm())
    closing = Server.farm.set_layout(Edit.of(Field {}, Field { closed: plots("A1") }))
    expect refusal(on("03-20", "admin"), closing)
      == "A1 can't be closed, since “First” is overdue and its harvest isn't recorded."
  })
}

test "its planned harvest stands if the next trial is already recorded as sown" {
  play(() => {
    farm = open_farm()
    (first, second) = (book_first(farm), book_second(farm))
    bo = on("04-04", "bo")
    bo.send(sowing(bo, second, "04-04"))
    ann = on("04-05", "ann")
    ann.send(sowing(ann, first, "03-01"))
    expect refusal(ann, harvesting(ann, first, "04-03"))
      == "That doesn't fit. A1 must rest for 30 days before “Second” (bo) is sown on Apr 4, 2027."
    ann.send(harvesting(ann, first, "03-04"))
  })
}

test "a sowing that's recorded when the crop is already overdue mails whom that flags" {
  play(() => {
    farm = open_farm()
    (first, _, since) = (book_first(farm), book_second(farm), checkpoint())
    ann = on("03-10", "ann")
    ann.send(sowing(ann, first, each("03-01", "02-27")))
    expect mail_counts(since) == (0, 1) and names_at_risk(ann) == ["Second"]
  })
}

test "a change to the overdue trial is judged and mailed by its own dates" {
  play(() => {
    farm = open_farm()
    (first, _, since) = (sow_first(farm), book_second(farm), checkpoint())
    ann = on("03-10", "ann")
    longer = plan_of("First", farm.wheat, "A1", "03-01 03-02 03-03 03-05")
    expect refusal(ann, revising(ann, first, longer)).contains("before “Second” (bo) is sown")
    ann.send(sowing(ann, first, "02-28"))
    expect mail_counts(since) == (0, 0)
    ann.send(sowing(ann, first, "03-02"))
    expect mail_counts(since) == (0, 1)
  })
}

// ## A manager's note that its plots were found clear

const not_standing = "Plots can only be noted clear while an overdue crop counts as standing there."

fn set_ann_disabled(manager: TestClient, is_disabled: Bool) {
  manager.send(Server.people.set_disabled(id_of(manager, "ann"), is_disabled))
}

test "only a manager notes a leaver's plots clear, once they're overdue, and the rest follows that" {
  play(() => {
    farm = open_farm()
    (first, second, since) = (sow_first(farm), book_second(farm), checkpoint())
    set_ann_disabled(farm.manager, true)
    expect refusal(on("03-04", "admin"), noting_clear(farm.manager, first)) == not_standing
    expect on("03-10", "bo").send(noting_clear(farm.bo, first)) fails e and e.kind is :forbidden

    row = stored_rows("trials")
    farm.manager.send(noting_clear(farm.manager, first))
    expect stored_rows("trials") == row and row.size == 2
    expect shown(farm.bo, first).planting.schedule == dates("03-01 03-02 03-03 03-04")
    expect mail_counts(since) == (0, 1)
    expect refusal(on("03-11", "admin"), noting_clear(farm.manager, first)) == not_standing

    bo = on("04-10", "bo")
    expect refusal(bo, sowing(bo, second, "04-09"))
      == "That doesn't fit. After “First” (ann), A1 must rest from Wheat through Apr 9, 2027."
    bo.send(sowing(bo, second, "04-10"))
  })
}

// Returns the ids of First, whose plots were found clear on March 10, and of Second.
fn noted_on_march_10(farm: Farm) -> (Text, Text) {
  (first, second) = (sow_first(farm), book_second(farm))
  on("03-10", "admin").send(noting_clear(farm.manager, first))
  wait(1m)
  (first, second)
}

test "the true harvest takes the note's place, with no second mail for the same risk" {
  play(() => {
    farm = open_farm()
    (first, _) = noted_on_march_10(farm)
    for is_disabled in [true, false] { set_ann_disabled(farm.manager, is_disabled) }
    (ann, since, cut) = (on("03-11", "ann"), checkpoint(), each("03-04", "03-10", "03-11"))
    ann.send(harvesting(ann, first, cut))
    expect shown(ann, first).planting.last_day() == day(cut)
      and not shown(ann, first).is_found_clear
    expect names_at_risk(ann) == (if cut == "03-04" { [] } else { ["Second"] })
    expect mail_counts(since) == (0, 0)
  })
}

test "a harvest after the note's day flags and mails a booking that went by the note" {
  play(() => {
    farm = open_farm()
    first = sow_first(farm)
    on("03-10", "admin").send(noting_clear(farm.manager, first))
    _ = farm.bo.send(booking("Sweet", farm.maize, "A1", "03-11 06-01 06-10 09-01"))
    (ann, since) = (on("03-12", "ann"), checkpoint())
    expect names_at_risk(ann) == []
    ann.send(harvesting(ann, first, "03-11"))
    expect names_at_risk(ann) == ["Sweet"] and mail_counts(since) == (0, 1)
  })
}

test "a noted trial counts as harvested, so it can only be renamed, and its plot closed the next day" {
  play(() => {
    farm = open_farm()
    (ann, (first, second)) = (farm.ann, noted_on_march_10(farm))
    expect refusal(ann, sowing(ann, first, "03-02")) == "This trial has already been harvested."
    longer = plan_of("First", farm.wheat, "A1", "03-01 03-02 03-03 09-01")
    expect refusal(ann, revising(ann, first, longer)).contains("only its name")
    renamed = plan_of("Renamed", farm.wheat, "A1", "03-01 03-02 03-03 03-04")
    _ = ann.send(revising(ann, first, renamed))
    expect shown(ann, first).is_found_clear

    farm.bo.send(canceling(farm.bo, second))
    closing = Server.farm.set_layout(Edit.of(Field {}, Field { closed: plots("A1") }))
    expect refusal(farm.manager, closing) == "A1 can't be closed until “Renamed” is over."
    _ = on("03-11", "admin").send(closing)
  })
}

test "if a note races the scientist's harvest, one is saved, and the other is told of it" {
  play(() => {
    farm = open_farm()
    (first, ann) = (sow_first(farm), on("03-10", "ann"))
    (note, cut) = (noting_clear(farm.manager, first), harvesting(ann, first, "03-04"))
    race([farm.manager.new_call(note), ann.new_call(cut)], replies => {
      is_noted = replies[0].status() == 200
      expect replies[if is_noted { 1 } else { 0 }].contains("changed_elsewhere")
      expect shown(ann, first).planting.last_day() == day(if is_noted { "03-10" } else { "03-04" })
    })
  })
}
