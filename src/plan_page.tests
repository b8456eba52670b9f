// The planner. What it keeps of an unsaved plan or change is in unsaved_page.tests.
import calls { Edit }
import test_tabs { BrowserTab, css }
import server/scenarios { becomes_true, wait }
import ../share/field { Field, plots }
import ../share/planting { planted }
import ./account { joined }
import ./farm
import ./helpers { Farm, booking, farm_with_margin, harvesting, open_farm, plan_of, shown, sowing }
import ./main { play }
import ./page_helpers { enter_maize, plots_that, press_plot }
import ./sample_trials { book_hybrids, sow_hybrids }
import ./trials

with scenarios, test_tabs

test "the map shades the plots that would work, and books the chosen ones" {
  play(() => {
    farm = open_farm()
    _ = farm.ann.send(booking("Hybrids", farm.maize, "A1"))
    _ = farm.ann.send(booking("Durum", farm.wheat, "F1"))
    _ = farm.ann.send(
      booking("Next year", farm.maize, "J6", "2028-04-01 2028-06-10 2028-06-24 2028-09-01")
    )
    tab = farm.bo.open_tab("/plan")
    expect tab.texts(css(".verdict")) == ["Choose a crop to see which plots would work."]
    enter_maize(tab)
    expect tab.texts(css(".verdict")) == ["49 of 60 plots would work."]
    expect plots_that(tab, ".look-taken") == "A1 F1"
    expect plots_that(tab, ".look-pollen") == "B1 C1 A2 B2 C2 A3 B3 C3"
    expect plots_that(tab, ".look-resting") == "J6"

    tab.click("Book these plots")
    expect tab.is_visible("Choose at least one plot on the map.")
    for name in ["E2", "D1", "H4", "H4"] { press_plot(tab, name) }
    expect tab.is_visible("Chosen: D1, E2")
    tab.click("Book these plots")
    expect tab.texts(css(".details dd"))[..4]
      == ["D1, E2", "Apr 10, 2027", "Jun 20 to Jul 4, 2027", "Sep 10, 2027"]
  })
}

test "a closed plot is never shaded as one that would work, and can't be chosen" {
  play(() => {
    farm = open_farm()
    _ = farm.manager.send(Server.farm.set_layout(Edit.of(Field {}, Field { closed: plots("C2") })))
    tab = farm.bo.open_tab("/plan")
    expect plots_that(tab, ".look-closed") == "C2"
    enter_maize(tab)
    expect plots_that(tab, ".look-closed") == "C2" and tab.count(css(".plot.look-works")) == 59
    expect tab.texts(css(".verdict")) == ["59 of 59 plots would work."]
    for name in ["C2", "D2"] { press_plot(tab, name) }
    expect tab.is_visible("Chosen: D2")
  })
}

test "a chosen plot that the manager then takes off the field can be left out" {
  play(() => {
    farm = open_farm()
    tab = farm.bo.open_tab("/plan?plot=J6")
    enter_maize(tab)
    press_plot(tab, "A1")
    _ = farm.manager.send(Server.farm.set_layout(Edit.of(Field {}, Field { rows: 5 })))
    expect becomes_true(15s, () => tab.is_visible("J6 can no longer be booked."))
    tab.click("Leave out J6")
    tab.click("Book these plots")
    expect tab.texts(css(".details dd"))[0] == "A1"
  })
}

test "whatever happens to the field under a plan, its open plots can still be booked" {
  play(() => {
    farm = open_farm()
    tab = farm.bo.open_tab("/plan")
    enter_maize(tab)
    for name in ["A1", "J1", "A6"] { press_plot(tab, name) }
    field = Field { columns: each(9, 10), rows: each(5, 6), closed: each([], plots("A6")) }
    _ = farm.manager.send(Server.farm.set_layout(Edit.of(Field {}, field)))
    wait(10s)
    if tab.count(css(".lost-plots")) > 0 { tab.click(css(".lost-plots button")) }
    tab.click("Book these plots")
    expect farm.bo.send(Server.trials.board()).trials.map(trial => trial.planting.plots)
      == [plots("A1 J1 A6").filter(plot => field.is_open(plot))]
  })
}

test "a plot that doesn't work says why, and offers the nearest dates that do" {
  play(() => {
    farm = open_farm()
    _ = farm.ann.send(booking("Hybrids", farm.maize, "A1"))
    tab = farm.bo.open_tab("/plan?plot=B1")
    enter_maize(tab)
    expect tab.texts(css(".reason")) == [
      "“Hybrids” (ann) is 2 m away, and also flowers from Jun 20 to Jun 24, 2027. Maize pollen travels 25 m.",
    ]
    expect plots_that(tab, ".at-risk") == "B1"
    expect tab.texts(css(".advice button"))
      == ["Sow 25 days earlier, on Mar 16, 2027", "Sow 5 days later, on Apr 15, 2027"]

    tab.click("Sow 5 days later, on Apr 15, 2027")
    expect tab.value("Flowering starts") == "2027-06-25" and tab.value("Harvest") == "2027-09-15"
    expect tab.count(css(".advice")) == 0
      and tab.texts(css(".verdict")) == ["59 of 60 plots would work."]
    tab.click("A week earlier")
    expect tab.value("Sowing") == "2027-04-08" and tab.count(css(".advice")) == 1
  })
}

test "a close call is shaded apart from an overlap, and the offered dates keep the margin" {
  play(() => {
    farm = farm_with_margin(7)
    _ = sow_hybrids(farm)
    tab = farm.bo.open_tab("/plan?plot=B1")
    enter_maize(tab)
    tab.type("Sowing", "2027-03-20")
    tab.type("Flowering starts", "2027-06-17")
    tab.type("Flowering ends", "2027-06-26")
    tab.type("Harvest", "2027-09-20")
    expect plots_that(tab, ".look-close_call") == "B1 C1 B2 C2 A3 B3 C3 A4 B4 C4"
    expect plots_that(tab, ".look-pollen") == ""
      and plots_that(tab, ".look-works").starts_with("D1")
    expect tab.texts(css(".reason")) == [
      "“Hybrids” (ann) is 2 m away, and a close call, with 6 days between their flowering and 7 needed. Maize pollen travels 25 m.",
    ]
    expect tab.texts(css(".advice button")) == ["Sow 1 day later, on Mar 21, 2027"]
    expect plots_that(tab, ".has-close-call") == "B1" and plots_that(tab, ".at-risk") == ""

    // Where a plot is near both, the overlap is shown.
    _ = farm.ann.send(booking("Late", farm.maize, "E1", "03-20 06-26 06-30 09-20"))
    expect becomes_true(15s, () => plots_that(tab, ".look-close_call") == "B1 B2 A3 B3 A4 B4 C4")
  })
}

test "dates that are out of order or past are explained, and what was typed stays" {
  play(() => {
    tab = open_farm().bo.open_tab("/plan?plot=B1")
    enter_maize(tab)
    tab.type("Harvest", "2027-07-01")
    expect tab.texts(css(".verdict")) == ["The harvest can't come before flowering ends."]
    tab.type("Harvest", "2027-09-10")
    tab.type("Sowing", "2027-02-20")
    tab.click("Book these plots")
    expect tab.is_visible("That day has passed.") and tab.value("Name") == "Sweet"
    tab.click("It has already been sown")
    tab.click("Book these plots")
    expect tab.is_visible("Growing")
  })
}

test "of two scientists who both see a plot as free, the second is told who got there first" {
  play(() => {
    farm = open_farm()
    (ann, bo) = (farm.ann.open_tab("/plan?plot=A1"), farm.bo.open_tab("/plan?plot=B1"))
    enter_maize(ann)
    enter_maize(bo)
    bo.set_network(:late_request(2s))
    bo.click("Book these plots")
    ann.click("Book these plots")
    expect becomes_true(
      10s,
      () => bo.has_text(css("form"), "That doesn't fit. “Sweet” (ann) is 2 m away"),
    )
    expect becomes_true(15s, () => plots_that(bo, ".look-taken") == "A1")
    expect farm.bo.send(Server.trials.board()).trials.size == 1
  })
}

test "a trial is booked once, whatever the network does" {
  play(() => {
    farm = open_farm()
    tab = farm.bo.open_tab("/plan?plot=B1")
    enter_maize(tab)
    tab.set_network(each(:lost_request(1), :lost_reply(1), :repeat(5s)))
    tab.click("Book these plots")
    wait(45s)
    expect tab.is_visible("Booked") and farm.bo.send(Server.trials.board()).trials.size == 1
  })
}

test "a scientist moves a trial, but not once it's sown, and not someone else's" {
  play(() => {
    farm = open_farm()
    id = farm.ann.send(booking("Hybrids", farm.maize, "A1"))
    expect farm.bo.open_tab("/trials/{id}/edit").is_visible("Only ann can change this trial.")
    tab = farm.ann.open_tab("/trials/{id}")
    tab.click("Change")
    expect tab.texts(css(".verdict")) == ["60 of 60 plots would work."]
    expect tab.count(css(".advice")) == 0 and plots_that(tab, ".at-risk") == ""
    for name in ["A1", "B2"] { press_plot(tab, name) }
    tab.click("Save changes")
    expect shown(farm.bo, id).planting == planted(farm.maize, "B2")

    farm.ann.send(sowing(farm.ann, id, "03-01"))
    tab.visit("/trials/{id}/edit")
    press_plot(tab, "C3")
    expect tab.is_visible("Chosen: B2") and tab.is_disabled("Crop") and tab.is_disabled("Sowing")
    expect plots_that(tab, ".look-works") == "B2"
  })
}

test "a trial that was cleared early isn't said to clash with those that took its place" {
  play(() => {
    farm = open_farm()
    id = farm.ann.send(booking("Frosted", farm.maize, "A1", "03-01 06-10 06-24 09-01"))
    farm.ann.send(sowing(farm.ann, id, "03-01"))
    farm.ann.send(harvesting(farm.ann, id, "03-01"))
    _ = farm.bo.send(booking("Next door", farm.maize, "B1"))
    _ = farm.bo.send(booking("Same plot", farm.wheat, "A1"))
    tab = farm.ann.open_tab("/trials/{id}/edit")
    expect tab.texts(css(".reason")) == [] and plots_that(tab, ".at-risk") == ""
  })
}

test "a trial that was sown over ten years ago is checked like any other, and not taken for a slip" {
  play(() => {
    farm = open_farm()
    orchard = plan_of("Orchard", farm.wheat, "A1", "2017-02-28 06-10 06-24 09-01")
    id = farm.ann.send(Server.trials.book(orchard, true))
    _ = farm.bo.send(booking("Next", farm.maize, "A1", "09-10 10-01 10-02 11-01"))
    wait(24h)
    tab = farm.ann.open_tab("/trials/{id}/edit")
    expect tab.texts(css(".verdict")) == ["These plots are sown, and can't change."]
    tab.type("Harvest", "2027-09-10")
    expect tab.texts(css(".reason")) == ["“Next” (bo) holds A1 from Sep 10 to Nov 1, 2027."]
  })
}

test "no plot is offered to a booking whose sowing has passed, until it's given a new date" {
  play(() => {
    farm = open_farm()
    id = farm.ann.send(booking("Hybrids", farm.maize, "A1", "03-01 06-01 06-10 09-01"))
    wait(24h)
    tab = farm.ann.open_tab("/trials/{id}/edit")
    expect tab.texts(css(".verdict")) == ["Choose a new sowing date to see which plots would work."]
    expect plots_that(tab, ".look-works") == ""
    tab.type("Sowing", "2027-03-02")
    expect tab.texts(css(".verdict")) == ["60 of 60 plots would work."]
  })
}

type Standing = booked | overdue | sown | sown_long_ago | cleared_early

// Returns the id of Ann's trial in A1, which is planned to end on September 1. By then it's
// March 2.
fn trial_that_is(farm: Farm, standing: Standing) -> Text {
  sown_on = match standing {
    :booked => "03-02"
    :sown_long_ago => "2017-02-28"
    else => "03-01"
  }

  plan = plan_of("Durum", farm.wheat, "A1", "{sown_on} 06-10 06-24 09-01")
  id = farm.ann.send(Server.trials.book(plan, standing is not :booked | :overdue))
  if standing is :cleared_early { farm.ann.send(harvesting(farm.ann, id, "03-01")) }
  next = if standing is :cleared_early { "03-02" } else { "09-10" }
  _ = farm.bo.send(booking("Next", farm.maize, "A1", "{next} 10-01 10-02 11-01"))
  wait(24h)
  id
}

test "however a trial stands, the map shows that its plot works exactly if the change is saved" {
  set_time_limit(2m)
  play(() => {
    (farm, standing) = (open_farm(), each(Standing.all))
    id = trial_that_is(farm, standing)
    tab = farm.ann.open_tab("/trials/{id}/edit")
    tab.type("Name", "Changed")
    if not tab.is_disabled("Harvest") {
      tab.type("Harvest", each("2027-09-09", "2027-09-10", "2072-09-09"))
    }

    works = tab.count(css("[data-plot=A1].look-works")) == 1
    tab.click("Save changes")
    expect works == (shown(farm.bo, id).name == "Changed")
  })
}

test "in a window of 1280 by 800, the button for booking is in view, on a field of any size" {
  set_time_limit(2m)
  play(() => {
    farm = farm_with_margin(7)
    field = each(Field {}, Field { columns: 26, rows: 40 })
    _ = farm.manager.send(Server.farm.set_layout(Edit.of(Field {}, field)))
    _ = farm.ann.send(booking("Hybrids", farm.maize, "A1"))
    tab = farm.bo.open_tab("/plan?plot=B1")
    tab.resize(1280, 800)
    empty = tab.bounding_box("Book these plots")
    enter_maize(tab)
    expect tab.count(css(".advice")) == 1
    for box in [empty, tab.bounding_box("Book these plots")] {
      expect 0.0 <= box.y and box.y + box.height <= 800.0 and box.x + box.width <= 1280.0
    }

    // Nothing has scrolled it into view.
    expect tab.bounding_box(css("h1")).y > 0.0
  })
}

// Bo's planner in a window of 1280 by 800, with maize that flowers from June 1 to 10.
fn planner_in_window(farm: Farm) -> BrowserTab {
  tab = farm.bo.open_tab("/plan")
  tab.resize(1280, 800)
  enter_maize(tab, "03-20 06-01 06-10 09-20")
  tab
}

// Presses B1, and returns the offers, which have to be in view below a map that hasn't moved.
fn offers_in_view(tab: BrowserTab) -> List<Text> {
  map = tab.bounding_box(css(".map"))
  press_plot(tab, "B1")
  expect tab.bounding_box(css(".map")) == map and tab.bounding_box(css("h1")).y > 0.0
  for box in tab.bounding_boxes(css(".advice button")) {
    expect map.y + map.height <= box.y and box.y + box.height <= 800.0
    expect box.x + box.width <= 1280.0
  }

  tab.texts(css(".advice button"))
}

test "in that window, the offered dates are in view on any field of six rows, and the map stays put" {
  set_time_limit(2m)
  play(() => {
    farm = open_farm()
    field = each(
      Field {},
      Field { columns: 2 },
      Field { columns: 8, closed: plots("H6") },
      Field { columns: 14, plot_length: 40.0 },
      Field { columns: 26, plot_length: 40.0 },
    )

    _ = farm.manager.send(Server.farm.set_layout(Edit.of(Field {}, field)))
    _ = book_hybrids(farm)
    expect offers_in_view(planner_in_window(farm))
      == ["Sow 10 days earlier, on Mar 10, 2027", "Sow 10 days later, on Mar 30, 2027"]
  })
}

test "so they are however many reasons come with them" {
  set_time_limit(2m)
  play(() => {
    farm = open_farm()
    for at, plot in ["A1", "C1", "A2", "B2", "C2"] {
      dates = "03-01 06-0{at + 1} 06-0{at + 1} 09-01"
      _ = farm.ann.send(booking("Next to B1, in {plot}", farm.maize, plot, dates))
    }

    tab = planner_in_window(farm)
    expect offers_in_view(tab).size == 2 and tab.count(css(".reason")) == 5
  })
}

test "there's nothing to plan until a crop is listed" {
  play(() => {
    tab = joined("ann").open_tab("/plan")
    expect tab.is_visible("The farm manager has to list a crop before a trial can be booked.")
  })
}
