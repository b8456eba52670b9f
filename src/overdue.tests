// A sown trial whose harvest isn't recorded. "First" is Ann's wheat in A1, due on March 4, and
// "Second" is Bo's wheat there, to be sown on April 4, the day after First's rest would end.
import calls { Edit }
import server/scenarios { TestClient, checkpoint, wait }
import ../share/field { Field, plots }
import ../share/schedule { day }
import ./account { signed_in }
import ./farm
import ./helpers { Farm, booking, harvesting, open_farm, plan_of, refusal, revising, sowing }
import ./alerts { mail_counts }
import ./main { play }
import ./trials

with scenarios

pub fn book_first(farm: Farm) -> Text {
  farm.ann.send(booking("First", farm.wheat, "A1", "03-01 03-02 03-03 03-04"))
}

pub fn book_second(farm: Farm) -> Text {
  farm.bo.send(booking("Second", farm.wheat, "A1", "04-04 05-01 05-02 06-01"))
}

pub fn sow_first(farm: Farm) -> Text {
  id = book_first(farm)
  farm.ann.send(sowing(farm.ann, id, "03-01"))
  id
}

// Lets the days pass until that one, and then signs `name` in, since their session may have ended.
pub fn on(date: Str, name: Str) -> TestClient {
  wait(24h * (day(date) - signed_in(name).send(Server.trials.board()).today))
  signed_in(name)
}

pub fn flagged(client: TestClient) -> List<Text> {
  board = client.send(Server.trials.board())
  board.trials.filter(trial => board.is_at_risk(trial)).map(trial => trial.name)
}

const still_held =
  "That doesn't fit. “First” (ann) is overdue and its harvest isn't recorded, so it still holds A1."

test "an overdue crop flags the next booking with no mail, and keeps it from being sown" {
  play(() => {
    farm = open_farm()
    (_, second, since) = (sow_first(farm), book_second(farm), checkpoint())
    expect flagged(on("03-04", "bo")) == []
    expect flagged(on("03-05", "bo")) == ["Second"]
    bo = on("04-04", "bo")
    expect refusal(bo, sowing(bo, second, "04-04")) == still_held
    expect mail_counts(since) == (0, 0)
  })
}

test "its late harvest is then accepted and mailed, and the plot has all of its rest" {
  play(() => {
    farm = open_farm()
    (first, second, since) = (sow_first(farm), book_second(farm), checkpoint())
    ann = on("04-04", "ann")
    ann.send(harvesting(ann, first, "04-03"))
    expect mail_counts(since) == (0, 1) and flagged(ann) == ["Second"]

    bo = on("05-04", "bo")
    expect refusal(bo, sowing(bo, second, "05-03"))
      == "That doesn't fit. After “First” (ann), A1 must rest from Wheat through May 3, 2027."
    bo.send(sowing(bo, second, "05-04"))
  })
}

test "if it was cut on time after all, recording that lifts the flag, with no mail" {
  play(() => {
    farm = open_farm()
    (first, second, since) = (sow_first(farm), book_second(farm), checkpoint())
    (ann, bo) = (on("04-04", "ann"), signed_in("bo"))
    ann.send(harvesting(ann, first, "03-04"))
    expect mail_counts(since) == (0, 0) and flagged(bo) == []
    bo.send(sowing(bo, second, "04-04"))
  })
}

test "nothing is booked in its plot through today, nor its crop until the rest after that" {
  play(() => {
    farm = open_farm()
    _ = sow_first(farm)
    bo = on("03-20", "bo")
    later = "06-01 06-10 09-01"
    expect refusal(bo, booking("Sweet", farm.maize, "A1", "03-20 {later}")) == still_held
    expect refusal(bo, booking("Durum", farm.wheat, "A1", "04-19 {later}"))
      == "That doesn't fit. “First” (ann) is overdue and its harvest isn't recorded, so A1 must rest from Wheat through Apr 19, 2027 at least."
    already_sown =
      plan_of("Sweet", farm.maize, "A1", each("03-10 {later}", "03-10 03-11 03-12 03-13"))
    expect refusal(bo, Server.trials.book(already_sown, true)) == still_held

    (crop_id, first_day) = each((copy farm.maize, "03-21"), (copy farm.wheat, "04-20"))
    _ = bo.send(booking("Next", crop_id, "A1", "{first_day} {later}"))
  })
}

test "nor is its plot closed" {
  play(() => {
    _ = sow_first(open_farm())
    closing = Server.farm.set_layout(Edit.of(Field {}, Field { closed: plots("A1") }))
    expect refusal(on("03-20", "admin"), closing)
      == "A1 can't be closed, since “First” is overdue and its harvest isn't recorded."
  })
}

test "its planned harvest stands if the next trial is already recorded as sown" {
  play(() => {
    farm = open_farm()
    (first, second) = (book_first(farm), book_second(farm))
    bo = on("04-04", "bo")
    bo.send(sowing(bo, second, "04-04"))
    ann = on("04-05", "ann")
    ann.send(sowing(ann, first, "03-01"))
    expect refusal(ann, harvesting(ann, first, "04-03"))
      == "That doesn't fit. A1 must rest for 30 days before “Second” (bo) is sown on Apr 4, 2027."
    ann.send(harvesting(ann, first, "03-04"))
  })
}

test "a sowing that's recorded when the crop is already overdue mails whom that flags" {
  play(() => {
    farm = open_farm()
    (first, _, since) = (book_first(farm), book_second(farm), checkpoint())
    ann = on("03-10", "ann")
    ann.send(sowing(ann, first, each("03-01", "02-27")))
    expect mail_counts(since) == (0, 1) and flagged(ann) == ["Second"]
  })
}

test "a change to the overdue trial is judged and mailed by its own dates" {
  play(() => {
    farm = open_farm()
    (first, _, since) = (sow_first(farm), book_second(farm), checkpoint())
    ann = on("03-10", "ann")
    longer = plan_of("First", farm.wheat, "A1", "03-01 03-02 03-03 03-05")
    expect refusal(ann, revising(ann, first, longer)).contains("before “Second” (bo) is sown")
    ann.send(sowing(ann, first, "02-28"))
    expect mail_counts(since) == (0, 0)
    ann.send(sowing(ann, first, "03-02"))
    expect mail_counts(since) == (0, 1)
  })
}
