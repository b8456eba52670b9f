// The page of one trial.
import calls { Edit }
import test_tabs { css }
import server/scenarios { becomes_true, wait }
import ../share/crop { Crop }
import ../share/planting { maize }
import ./crops
import ./helpers { booking, harvesting, open_farm, plan_of, shown, sowing }
import ./main { play }
import ./page_helpers { plots_that }
import ./trials

with scenarios, test_tabs

test "a trial's page shows its dates and how far its pollen reaches" {
  play(() => {
    farm = open_farm()
    id = farm.ann.send(booking("Hybrids", farm.maize, "A1 B1"))
    tab = farm.bo.open_tab("/trials/{id}")
    expect tab.texts(css(".facts > *")) == ["Maize", "ann", "Booked"]
    expect tab.texts(css(".details dd")) == [
      "A1, B1",
      "Apr 1, 2027",
      "Jun 10 to Jun 24, 2027",
      "Sep 1, 2027",
      "No Maize through Aug 31, 2028",
    ]
    expect plots_that(tab, ".look-flowering") == "A1 B1"
    expect plots_that(tab, ".look-pollen") == "C1 D1 A2 B2 C2 D2 A3 B3 C3 D3"
    expect not tab.is_visible("Record sowing") and not tab.is_visible("Cancel trial")
  })
}

test "a late sowing is previewed, and then flagged on the other scientist's open page" {
  play(() => {
    farm = open_farm()
    anns = farm.ann.send(booking("Hybrids", farm.maize, "A1", "03-02 06-01 06-10 09-01"))
    bos = farm.bo.send(booking("Sweet", farm.maize, "B1", "03-20 06-15 06-25 09-20"))
    wait(24h * 7)
    (ann, bo) = (farm.ann.open_tab("/trials/{anns}"), farm.bo.open_tab("/trials/{bos}"))
    expect ann.is_visible("Sowing overdue") and not bo.is_visible("At risk")

    ann.click("Record sowing")
    ann.type("Sown on", "2027-03-06")
    expect ann.texts(css(".preview"))
      == ["It will flower from Jun 5 to Jun 14, 2027, and be harvested on Sep 5, 2027."]
    ann.type("Sown on", "2027-03-09")
    ann.click("Save")
    expect ann.is_visible("That day hasn't come yet.")
    ann.type("Sown on", "2027-03-08")
    expect ann.is_visible("This puts “Hybrids” (ann) and “Sweet” (bo) at risk.")
    ann.click("Save")
    expect ann.is_visible("Mar 8, 2027 (6 days late)") and ann.is_visible("Growing")
    expect ann.is_visible("At risk") and not ann.is_visible("Cancel trial")

    expect becomes_true(15s, () => bo.is_visible("At risk"))
    expect bo.texts(css(".reason")) == [
      "“Hybrids” (ann) is 2 m away, and also flowers from Jun 15 to Jun 16, 2027. Maize pollen travels 25 m.",
    ]
    expect plots_that(bo, ".at-risk") == "A1"

    // Bo is reminded before he sows, while he could still move.
    bo.click("Record sowing")
    bo.type("Sown on", "2027-03-20")
    expect bo.texts(css(".preview")) == bo.texts(css(".reason"))
  })
}

test "so is a late harvest, which takes the next trial's rest, and then its plot" {
  play(() => {
    farm = open_farm()
    anns = farm.ann.send(booking("First", farm.maize, "A1", "03-01 03-02 03-03 03-04"))
    _ = farm.manager.send(Server.crops.update(farm.maize, Edit.of(maize, Crop {
      ..maize,
      rest_days: 1,
    })))

    bos = farm.bo.send(booking("Second", farm.maize, "A1", "03-06 05-01 05-02 06-01"))
    farm.ann.send(sowing(farm.ann, anns, "03-01"))
    wait(24h * 5)
    ann = farm.ann.open_tab("/trials/{anns}")
    for (button, date, summary) in [
      ("Record harvest", "2027-03-05", "Too little rest from “First” (ann)."),
      ("Correct harvest", "2027-03-06", "Shares a plot with “First” (ann)."),
    ] {
      ann.click(button)
      ann.type("Harvested on", date)
      expect ann.texts(css(".risk-warning")) == ["This puts “Second” (bo) at risk."]
      ann.click("Save")
      expect farm.bo.open_tab("/").texts(css(".at-risk-list small")) == [summary]
    }

    // Everyone sees the flag, and not only its scientist.
    ann.visit("/trials/{bos}")
    expect ann.texts(css(".facts .badge")) == ["Booked", "At risk"]
  })
}

test "a harvest is recorded, even if the reply is lost" {
  play(() => {
    farm = open_farm()
    id = farm.ann.send(booking("Frosted", farm.wheat, "A1", "03-01 06-10 06-24 09-01"))
    farm.ann.send(sowing(farm.ann, id, "02-27"))
    tab = farm.ann.open_tab("/trials/{id}")
    tab.click("Record harvest")
    tab.set_network(:lost_reply(1))
    tab.click("Save")
    expect becomes_true(45s, () => tab.is_visible("Correct harvest"))
    expect tab.texts(css(".details dd")) == [
      "A1",
      "Feb 27, 2027 (2 days early)",
      "Cleared before it flowered",
      "Mar 1, 2027",
      "No Wheat through Mar 31, 2027",
    ]
  })
}

test "a trial that was entered as sown isn't called late when its sowing is corrected" {
  play(() => {
    farm = open_farm()
    winter = plan_of("Winter", farm.wheat, "A1", "01-01 05-01 05-10 07-01")
    id = farm.ann.send(Server.trials.book(winter, true))
    farm.ann.send(sowing(farm.ann, id, "01-09"))
    expect farm.bo.open_tab("/trials/{id}").texts(css(".details dd"))[1] == "Jan 9, 2027"
  })
}

test "a scientist cancels a trial, after being asked" {
  play(() => {
    farm = open_farm()
    id = farm.ann.send(booking("Hybrids", farm.maize, "A1"))
    tab = farm.ann.open_tab("/trials/{id}")
    tab.click("Cancel trial")
    tab.click("Keep it")
    expect shown(farm.ann, id).name == "Hybrids"
    tab.click("Cancel trial")
    tab.click("Cancel the trial")
    tab.visit("/trials/{id}")
    expect tab.is_visible("There's no such trial")
  })
}

test "a trial's status follows the calendar, and its flag goes once it's harvested" {
  set_time_limit(2m)
  play(() => {
    farm = open_farm()
    anns = farm.ann.send(booking("Hybrids", farm.maize, "A1", "03-01 03-02 03-02 03-03"))
    _ = farm.bo.send(booking("Sweet", farm.maize, "B1", "03-02 03-03 03-03 03-09"))
    wait(24h)
    farm.ann.send(sowing(farm.ann, anns, "03-02"))
    tab = farm.ann.open_tab("/calendar")
    expect tab.count(css(".timeline [aria-label='At risk']")) == 2

    for status in ["Growing", "Flowering", "Growing", "Harvest overdue"] {
      tab.visit("/trials/{anns}")
      expect tab.texts(css(".facts .badge")) == [status, "At risk"]
      wait(24h)
    }

    farm.ann.send(harvesting(farm.ann, anns, "03-04"))
    tab.reload()
    expect tab.texts(css(".facts .badge")) == ["Harvested"]
    expect tab.is_visible("This trial may have been cross-pollinated.")
    tab.visit("/calendar")
    expect tab.count(css(".timeline [aria-label='At risk']")) == 1
  })
}
