import calls { Edit }
import server/scenarios { TestClient, wait }
import ../share/crop { Crop }
import ../share/field { Field, plots }
import ../share/planting { Clash, maize, planted }
import ../share/schedule { day }
import ./account { signed_in }
import ./farm
import ./helpers {
  Farm, booking, clashes_of_trial, harvesting, open_farm, plan_of, race, refusal, revising, shown,
  sowing,
}
import ./main { play }
import ./trials
import ./crops

with scenarios

// Ann's maize flowers until June 10, and Bo's, which is next to it, from June 15.
const anns_dates = "03-02 06-01 06-10 09-01"
const bos_dates = "03-20 06-15 06-25 09-20"

test "a late sowing moves the dates, and flags both trials once they'd flower together" {
  play(() => {
    farm = open_farm()
    anns = farm.ann.send(booking("Hybrids", farm.maize, "A1", anns_dates))
    bos = farm.bo.send(booking("Sweet", farm.maize, "B1", bos_dates))
    wait(24h * 7)
    farm.ann.send(sowing(farm.ann, anns, "03-06"))
    expect clashes_of_trial(farm.bo, bos) == [] and clashes_of_trial(farm.bo, anns) == []

    farm.ann.send(sowing(farm.ann, anns, "03-07"))
    expect shown(farm.bo, anns).planting
      == planted(farm.maize, "A1", "03-07 06-06 06-15 09-06", :sown)
    expect shown(farm.bo, anns).planned_sowing == day("03-02")
    expect shown(farm.bo, bos).planting == planted(farm.maize, "B1", bos_dates)
    expect clashes_of_trial(farm.bo, bos) == [:pollen]
      and clashes_of_trial(farm.bo, anns) == [:pollen]

    // Bo can still rename his, and moving it clears both flags.
    _ = farm.bo.send(revising(farm.bo, bos, plan_of("Sweeter", farm.maize, "B1", bos_dates)))
    _ = farm.bo.send(revising(farm.bo, bos, plan_of("Sweeter", farm.maize, "D1", bos_dates)))
    expect clashes_of_trial(farm.bo, bos) == [] and clashes_of_trial(farm.bo, anns) == []
  })
}

test "a trial that has lost its plot's rest is flagged, and can't be sown until the plot has rested" {
  play(() => {
    farm = open_farm()
    anns = farm.ann.send(booking("First", farm.wheat, "A1", "03-01 03-02 03-03 03-04"))
    bos = farm.bo.send(booking("Second", farm.wheat, "A1", "04-04 05-01 05-02 06-01"))
    wait(24h * 2)
    farm.ann.send(sowing(farm.ann, anns, "03-03"))
    expect clashes_of_trial(farm.bo, bos) == [:unrested] and clashes_of_trial(farm.bo, anns) == []

    wait(24h * 3)
    farm.ann.send(harvesting(farm.ann, anns, "03-06"))
    wait(24h * 32)
    bo = signed_in("bo")
    expect refusal(bo, sowing(bo, bos, each("04-04", "04-05")))
      == "That doesn't fit. After “First” (ann), A1 must rest from Wheat through Apr 5, 2027."
    bo.send(sowing(bo, bos, "04-06"))
    expect clashes_of_trial(bo, bos) == []
  })
}

test "an early sowing can't put another trial at risk" {
  play(() => {
    farm = open_farm()
    _ = farm.ann.send(booking("Hybrids", farm.maize, "A1", anns_dates))
    bos = farm.bo.send(booking("Sweet", farm.maize, "B1", bos_dates))
    wait(24h * 16)
    expect refusal(farm.bo, sowing(farm.bo, bos, "03-15")).contains("“Hybrids” (ann) is 2 m away")
    farm.bo.send(sowing(farm.bo, bos, "03-16"))
  })
}

test "nor can one that's first recorded as earlier still, and then corrected" {
  play(() => {
    farm = open_farm()
    anns = farm.ann.send(booking("Hybrids", farm.maize, "A1", anns_dates))
    bos = farm.bo.send(booking("Sweet", farm.maize, "B1", bos_dates))
    wait(24h * 16)
    farm.bo.send(sowing(farm.bo, bos, "02-01"))
    expect refusal(farm.bo, sowing(farm.bo, bos, "03-15")).contains("“Hybrids” (ann) is 2 m away")
    expect clashes_of_trial(farm.ann, anns) == []
  })
}

test "a late sowing that was first recorded as later still can be corrected, and is flagged" {
  play(() => {
    farm = open_farm()
    anns = farm.ann.send(booking("Hybrids", farm.maize, "A1", anns_dates))
    bos = farm.bo.send(booking("Sweet", farm.maize, "B1", bos_dates))
    wait(24h * 26)

    // Ann sowed on March 12, but leaves the dialog's date as it is, which is today.
    farm.ann.send(sowing(farm.ann, anns, "03-27"))
    expect clashes_of_trial(farm.bo, bos) == []
    farm.ann.send(sowing(farm.ann, anns, "03-12"))
    expect clashes_of_trial(farm.bo, bos) == [:pollen]
  })
}

test "a sowing can be corrected to the day that was booked, and flags what was booked meanwhile" {
  play(() => {
    farm = open_farm()
    anns = farm.ann.send(booking("Hybrids", farm.maize, "A1", anns_dates))
    wait(24h * 16)
    farm.ann.send(sowing(farm.ann, anns, each("02-02", "03-17")))
    bos = farm.bo.send(booking("Sweet", farm.maize, "B1", "03-20 06-01 06-10 09-20"))
    farm.ann.send(sowing(farm.ann, anns, "03-02"))
    expect clashes_of_trial(farm.bo, bos) == [:pollen]
  })
}

test "a trial that was entered as sown can't be corrected into a colleague's booking" {
  play(() => {
    farm = open_farm()
    bos = farm.bo.send(booking("Sweet", farm.maize, "A1", "03-10 06-10 06-24 09-01"))
    winter = plan_of("Winter", farm.wheat, "A1", "01-01 01-20 01-25 03-01")
    anns = farm.ann.send(Server.trials.book(winter, true))
    expect refusal(farm.ann, sowing(farm.ann, anns, each("03-01", "01-10")))
      == "That doesn't fit. “Sweet” (bo) holds A1 from Mar 10 to Sep 1, 2027."
    farm.ann.send(sowing(farm.ann, anns, "01-09"))
    expect clashes_of_trial(farm.bo, bos) == [] and clashes_of_trial(farm.bo, anns) == []
  })
}

test "but it can hold a booked plot by leaving its harvest overdue, or by a late one" {
  play(() => {
    farm = open_farm()
    bos = farm.bo.send(booking("Sweet", farm.maize, "A1", "03-03 06-10 06-24 09-01"))
    winter = plan_of("Winter", farm.wheat, "A1", "01-01 01-20 01-25 03-01")
    anns = farm.ann.send(Server.trials.book(winter, true))
    wait(24h * 2)
    if each(false, true) { farm.ann.send(harvesting(farm.ann, anns, "03-03")) }
    expect clashes_of_trial(farm.bo, bos) == [:occupied]
    expect refusal(farm.bo, sowing(farm.bo, bos, "03-03")).contains("holds A1")
  })
}

test "a late harvest flags the next booking, unless that's already sown" {
  play(() => {
    farm = open_farm()
    anns = farm.ann.send(booking("First", farm.maize, "A1", "03-01 03-02 03-03 03-04"))
    bos = farm.bo.send(booking("Second", farm.wheat, "A1", "03-06 05-01 05-02 06-01"))
    farm.ann.send(sowing(farm.ann, anns, "03-01"))
    wait(24h * 9)
    farm.ann.send(harvesting(farm.ann, anns, "03-07"))
    expect clashes_of_trial(farm.bo, bos) == [:occupied]
    expect refusal(farm.bo, sowing(farm.bo, bos, "03-07")).contains("“First” (ann) holds A1")

    farm.bo.send(sowing(farm.bo, bos, "03-08"))
    expect clashes_of_trial(farm.bo, bos) == []
    expect refusal(farm.ann, harvesting(farm.ann, anns, "03-08")).contains("“Second” (bo) holds A1")
  })
}

test "clearing a crop early frees its plot and its neighbors" {
  play(() => {
    farm = open_farm()
    id = farm.ann.send(booking("Frosted", farm.maize, "A1", "03-01 06-10 06-24 09-01"))
    farm.ann.send(sowing(farm.ann, id, "03-01"))
    farm.ann.send(harvesting(farm.ann, id, "03-01"))
    _ = farm.bo.send(booking("Next door", farm.maize, "B1"))
    _ = farm.bo.send(booking("Same plot", farm.wheat, "A1"))
  })
}

test "fieldwork is recorded in order, on days that have come, by the trial's own scientist" {
  play(() => {
    farm = open_farm()
    (ann, id) = (farm.ann, farm.ann.send(booking("Hybrids", farm.maize, "A1", anns_dates)))
    expect refusal(ann, harvesting(ann, id, "03-01")) == "Record this trial's sowing first."
    expect refusal(ann, sowing(ann, id, "03-02")) == "That day hasn't come yet."
    expect refusal(ann, sowing(ann, id, "0027-03-01")).ends_with("Check the year.")
    expect farm.manager.send(sowing(ann, id, "03-01")) fails e and e.kind is :forbidden
    stale = sowing(ann, id, "02-27")
    ann.send(sowing(ann, id, "03-01"))
    expect ann.send(stale) fails e and e.code == "changed_elsewhere"

    expect refusal(ann, harvesting(ann, id, "02-28")) == "That's before it was sown."
    expect refusal(ann, harvesting(ann, id, "03-02")) == "That day hasn't come yet."
    expect farm.bo.send(harvesting(ann, id, "03-01")) fails e and e.kind is :forbidden
    ann.send(harvesting(ann, id, "03-01"))
    expect refusal(ann, sowing(ann, id, "03-01")) == "This trial has already been harvested."
    expect refusal(ann, revising(ann, id, plan_of("Hybrids", farm.maize, "A1")))
      .contains("only its name")
  })
}

test "correcting a sowing can't move the harvest over ten years away" {
  play(() => {
    farm = open_farm()
    orchard = plan_of("Orchard", farm.wheat, "A1", "02-01 06-10 06-24 2037-02-28")
    id = farm.ann.send(Server.trials.book(orchard, true))
    expect refusal(farm.ann, sowing(farm.ann, id, "02-03"))
      == "That moves the harvest over ten years away."
    farm.ann.send(sowing(farm.ann, id, "02-02"))
  })
}

test "raising a crop's pollen distance flags the trials that it now joins" {
  play(() => {
    farm = open_farm()
    anns = farm.ann.send(booking("Hybrids", farm.maize, "A1"))
    _ = farm.bo.send(booking("Sweet", farm.maize, "D1"))
    farther = Edit.of(maize, Crop { ..maize, pollen_distance: 26 })
    _ = farm.manager.send(Server.crops.update(farm.maize, farther))
    expect clashes_of_trial(farm.ann, anns) == [:pollen]
  })
}

// Returns Bo's trial, which stands overdue in B1 and C1 on March 3, with the field laid out as
// `closed`. That could be saved while a sowing of Ann's, since corrected, seemed to have ended it.
fn closed_under_a_crop(farm: Farm, closed: Field) -> Text {
  id = farm.bo.send(booking("Standing", farm.maize, "B1 C1", "03-01 03-01 03-01 03-01"))
  next = farm.ann.send(booking("Next", farm.wheat, "C1", "03-02 03-02 03-02 03-02"))
  wait(24h * 2)
  farm.ann.send(sowing(farm.ann, next, "03-02"))
  farm.bo.send(sowing(farm.bo, id, "03-01"))
  _ = farm.manager.send(Server.farm.set_layout(Edit.of(Field {}, closed)))
  farm.ann.send(sowing(farm.ann, next, "02-01"))
  id
}

test "a booking that has lapsed can't be sown in a plot that has since been closed" {
  play(() => {
    farm = open_farm()
    lapsed = farm.ann.send(booking("Lapsed", farm.wheat, "A1", "03-01 03-01 03-01 03-01"))
    closed = Field { closed: plots("A1 B1") }
    standing = closed_under_a_crop(farm, closed)
    expect refusal(farm.ann, sowing(farm.ann, lapsed, "03-03")) == "A1 isn't open for booking."

    // A crop that was still standing there doesn't stop the layout from being saved again.
    if each(true, false) { farm.bo.send(harvesting(farm.bo, standing, "03-03")) }
    _ = farm.manager.send(Server.farm.set_layout(Edit.of(closed, Field { ..closed, rows: 9 })))
  })
}

test "nor can a crop that was overdue when its plot was closed take the plot back" {
  play(() => {
    farm = open_farm()
    id = closed_under_a_crop(farm, Field { closed: plots("B1") })
    closed = "B1 has been closed, so this trial can't stay there longer. Record its harvest."
    longer = plan_of("Standing", farm.maize, "B1 C1", "03-01 06-01 06-10 2036-09-01")
    expect refusal(farm.bo, revising(farm.bo, id, longer)) == closed
    expect refusal(farm.bo, sowing(farm.bo, id, "03-03")) == closed

    // What's past can still be corrected.
    farm.bo.send(sowing(farm.bo, id, "03-02"))
    farm.bo.send(harvesting(farm.bo, id, "03-03"))
  })
}

test "if a trial is sown and moved at once from two devices, only one of those happens" {
  play(() => {
    farm = open_farm()
    id = farm.ann.send(booking("Hybrids", farm.maize, "A1", "03-01 06-01 06-10 09-01"))
    sow = sowing(farm.ann, id, "03-01")
    move = revising(farm.ann, id, plan_of("Hybrids", farm.maize, "F1", "03-01 06-01 06-10 09-01"))
    race([farm.ann.new_call(sow), farm.ann.new_call(move)], replies => {
      now = shown(farm.bo, id).planting
      expect replies.count(reply => reply.status() == 200) == 1
      expect now.plots == plots(if now.is_sown() { "A1" } else { "F1" })
    })
  })
}

test "if a late sowing races a booking beside it, the booking is refused or flagged" {
  play(() => {
    farm = open_farm()
    id = farm.ann.send(booking("Hybrids", farm.maize, "A1", anns_dates))
    wait(24h * 7)
    (sow, book) = (sowing(farm.ann, id, "03-08"), booking("Sweet", farm.maize, "B1", bos_dates))
    race([farm.ann.new_call(sow), farm.bo.new_call(book)], replies => {
      expect replies[0].status() == 200
      expect clashes_of_trial(farm.ann, id).size == if replies[1].status() == 200 { 1 } else { 0 }
    })
  })
}
