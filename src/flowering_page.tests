// Recording flowering on the page.
import test_tabs { css }
import server/scenarios { checkpoint }
import ./helpers { booking, farm_with_margin, flowering, harvesting, mail_counts, on, open_farm }
import ./main { play }
import ./page_helpers { plots_that }
import ./sample_trials { sow_both, sow_hybrids }

with scenarios, test_tabs

test "a scientist is shown whom late flowering puts at risk, records it, and corrects it" {
  play(() => {
    (hybrids, _) = sow_both(open_farm())
    (tab, since) = (on("06-10", "ann").open_tab("/trials/{hybrids}"), checkpoint())
    tab.click("Record flowering")
    tab.type("Flowering started", "2027-06-08")
    expect tab.value("Flowering ends") == "2027-06-17" and tab.count(css(".risk-warning")) == 0
    tab.type("Flowering started", "2027-06-10")
    expect tab.value("Flowering ends") == "2027-06-19"
    expect tab.texts(css(".risk-warning"))
      == ["This puts “Hybrids” (ann) and “Sweet” (bo) at risk."]
    tab.click("Save")
    expect tab.has_text(css(".reason"), "also flowers from Jun 18 to Jun 19, 2027")
    expect mail_counts(since) == (0, 1)

    tab.click("Correct flowering")
    expect tab.value("Flowering started") == "2027-06-10"
      and tab.value("Flowering ends") == "2027-06-19"
    tab.type("Flowering ends", "2027-06-17")
    tab.click("Save")
    expect tab.texts(css(".facts .badge")) == ["Flowering"]
    expect tab.texts(css(".details dt"))[2..5] == ["Flowering", "Expected", "Harvest"]
    expect tab.texts(css(".details dd"))[1..5] == [
      "Mar 1, 2027",
      "Jun 10 to Jun 17, 2027 (recorded)",
      "Jun 1 to Jun 10, 2027",
      "Sep 1, 2027",
    ]
  })
}

test "the end that's offered stops at the harvest, and doesn't replace one that was typed" {
  play(() => {
    hybrids = sow_hybrids(open_farm())
    tab = on("08-28", "ann").open_tab("/trials/{hybrids}")
    tab.click("Record flowering")
    expect tab.value("Flowering started") == "2027-08-28"
      and tab.value("Flowering ends") == "2027-09-01"
    tab.type("Flowering ends", "2027-08-30")
    tab.type("Flowering started", "2027-08-29")
    tab.click("Save")
    expect tab.is_visible("That day hasn't come yet.")
      and tab.value("Flowering ends") == "2027-08-30"
  })
}

test "its scientist's list prompts for a record on the days when it should be in flower" {
  play(() => {
    farm = open_farm()
    _ = sow_hybrids(farm)
    _ = farm.ann.send(booking("Never sown", farm.wheat, "F1", "03-01 06-01 06-10 09-01"))
    for (date, name, prompts) in [
      ("05-31", "ann", 0), ("06-01", "ann", 1), ("06-05", "bo", 0), ("06-10", "ann", 1),
      ("06-11", "ann", 0),
    ] {
      tab = on(date, name).open_tab("/")
      expect tab.count(css(".next-steps .prompt")) == prompts
      tab.close()
    }
  })
}

test "the prompt opens the form, and goes once there's a record" {
  play(() => {
    _ = sow_hybrids(open_farm())
    tab = on("06-05", "ann").open_tab("/")
    tab.click("Record flowering of Hybrids")
    tab.click("Save")
    expect tab.is_visible("The flowering is recorded.") and tab.count(css(".prompt")) == 0
    tab.type("Day shown", "9")
    expect plots_that(tab, ".look-flowering") == "A1 A2"
  })
}

test "the other forms leave recorded flowering alone, and see no close call between two records" {
  play(() => {
    ((hybrids, sweet), ann) = (sow_both(farm_with_margin(7)), on("06-16", "ann"))
    ann.send(flowering(ann, hybrids, "06-04", "06-13"))
    bo = on("06-16", "bo")
    bo.send(flowering(bo, sweet, "06-16", "06-25"))

    tab = ann.open_tab("/trials/{hybrids}/edit")
    expect tab.is_disabled("Flowering starts") and tab.is_disabled("Flowering ends")
    tab.type("Harvest", "2027-09-05")
    expect plots_that(tab, ".look-works") == "A1 A2" and tab.count(css(".advice")) == 0
    tab.click("Save changes")
    tab.click("Correct sowing")
    tab.type("Sown on", "2027-03-03")
    expect tab.texts(css(".preview")) == ["Its flowering is recorded, so no other date moves."]
    tab.click("Save")
    expect tab.texts(css(".details dd"))[1..5] == [
      "Mar 3, 2027 (2 days late)",
      "Jun 4 to Jun 13, 2027 (recorded)",
      "Jun 1 to Jun 10, 2027",
      "Sep 5, 2027",
    ]

    ann.send(harvesting(ann, hybrids, "06-12"))
    tab.reload()
    expect tab.is_visible("Jun 4 to Jun 12, 2027 (recorded)")
      and not tab.is_visible("Correct flowering")
  })
}
