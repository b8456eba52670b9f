// What the screens show of a crop whose harvest is overdue.
import test_tabs { css }
import server/scenarios
import ./helpers { on, open_farm }
import ./main { play }
import ./page_helpers { plots_that }
import ./sample_trials { book_first, book_second, sow_first }

with scenarios, test_tabs

test "the map shows an overdue crop as growing through today, and its rest after that" {
  play(() => {
    first = sow_first(open_farm())
    tab = on("03-20", "bo").open_tab("/")
    expect tab.texts(css(".summary")) == ["Mar 20, 2027: 1 of 60 plots in use, 0 in flower"]
    for (days_ahead, growing, resting) in [
      ("0", "A1", ""), ("1", "", "A1"), ("30", "", "A1"), ("31", "", ""),
    ] {
      tab.type("Day shown", days_ahead)
      expect plots_that(tab, ".look-growing") == growing
        and plots_that(tab, ".look-resting") == resting
    }

    tab.click(css("[data-plot=A1]"))
    expect tab.texts(css(".plot-card li small"))
      == ["Wheat · ann", "Mar 1 to Mar 20, 2027", "Its harvest isn't recorded."]
    tab.visit("/trials/{first}")
    expect tab.texts(css(".details dd"))[3..]
      == ["Mar 4, 2027", "No Wheat through Apr 19, 2027 at least"]
  })
}

test "the flag that it raises says that its harvest isn't recorded" {
  play(() => {
    farm = open_farm()
    (_, second) = (sow_first(farm), book_second(farm))
    tab = on("03-05", "bo").open_tab("/")
    expect tab.texts(css(".at-risk-list small"))
      == ["Too little rest from “First” (ann), whose harvest isn't recorded."]
    tab.visit("/trials/{second}")
    expect tab.texts(css(".reason")) == [
      "“First” (ann) is overdue and its harvest isn't recorded, so A1 must rest from Wheat through Apr 4, 2027 at least.",
    ]
  })
}

test "the planner shades its plot as the server would judge it" {
  play(() => {
    _ = sow_first(open_farm())
    tab = on("03-20", "bo").open_tab("/plan?plot=A1")
    tab.type("Flowering starts", "2027-06-01")
    tab.type("Flowering ends", "2027-06-10")
    tab.type("Harvest", "2027-09-01")
    for (crop, sowing, look) in [
      ("Maize", "2027-03-20", "taken"),
      ("Maize", "2027-03-21", "works"),
      ("Wheat", "2027-04-20", "works"),
      ("Wheat", "2027-04-19", "resting"),
    ] {
      tab.type("Crop", crop)
      tab.type("Sowing", sowing)
      expect tab.count(css("[data-plot=A1].look-{look}")) == 1
    }

    expect tab.texts(css(".advice button")) == ["Sow 1 day later, on Apr 20, 2027"]
  })
}

test "a sowing that would leave the crop overdue shows whom that puts at risk" {
  play(() => {
    farm = open_farm()
    (first, _) = (book_first(farm), book_second(farm))
    tab = on("03-10", "ann").open_tab("/trials/{first}")
    tab.click("Record sowing")
    tab.type("Sown on", "2027-03-01")
    expect tab.texts(css(".risk-warning")) == ["This puts “Second” (bo) at risk."]
  })
}

test "a manager notes its plots clear, after being asked, and its page shows the note" {
  play(() => {
    farm = open_farm()
    (first, _) = (sow_first(farm), book_second(farm))
    expect not on("03-04", "admin").open_tab("/trials/{first}").is_visible("Note plots clear")
    ann = on("03-10", "ann").open_tab("/trials/{first}")
    expect not ann.is_visible("Note plots clear")

    tab = farm.manager.open_tab("/trials/{first}")
    tab.click("Note plots clear")
    expect tab.texts(css(".risk-warning")) == ["This puts “Second” (bo) at risk."]
    tab.click("Cancel")
    expect tab.is_visible("Harvest overdue")
    tab.click("Note plots clear")
    tab.click("Save the note")
    expect tab.texts(css(".details dd")) == [
      "A1",
      "Mar 1, 2027",
      "Mar 2 to Mar 3, 2027",
      "Mar 4, 2027 (not recorded)",
      "Mar 10, 2027, as a manager noted",
      "No Wheat through Apr 9, 2027",
    ]
    expect tab.is_visible("Found clear") and not tab.is_visible("Note plots clear")
    expect tab.is_visible("The plots are noted clear.")

    ann.reload()
    ann.click("Correct harvest")
    ann.type("Harvested on", "2027-03-04")
    ann.click("Save")
    expect ann.texts(css(".details dd"))[3..] == ["Mar 4, 2027", "No Wheat through Apr 3, 2027"]
  })
}
