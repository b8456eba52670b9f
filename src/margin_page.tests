// How the screens flag a close call.
import test_tabs { css }
import server/scenarios
import ./helpers { booking, farm_with_margin, on, open_farm, sowing }
import ./main { play }
import ./page_helpers { plots_that }
import ./sample_trials { book_sweet, sow_hybrids }

with scenarios, test_tabs

test "each screen flags a close call apart from an overlap, which comes first" {
  set_time_limit(2m)
  play(() => {
    farm = farm_with_margin(7)
    (hybrids, sweet) = (sow_hybrids(farm), book_sweet(farm))
    dent = farm.bo.send(booking("Dent", farm.maize, "A3", "03-01 05-20 05-24 09-01"))
    ann = on("03-12", "ann")
    ann.send(sowing(ann, hybrids, "03-03"))
    farm.bo.send(sowing(farm.bo, dent, "03-11"))

    // Hybrids now shares June 3 with Dent, and has 5 days between it and Sweet.
    tab = farm.bo.open_tab("/")
    expect plots_that(tab, ".at-risk") == "A1 A2 A3" and plots_that(tab, ".has-close-call") == "B1"
    expect tab.texts(css(".at-risk-list a")) == ["Dent", "Sweet", "Hybrids"]
    expect tab.texts(css(".at-risk-list .close-call")) == ["Close call", "Yours"]
    expect tab.texts(css(".at-risk-list small"))[1]
      == "Close call with “Hybrids” (ann): 5 days between their flowering and 7 needed."

    tab.visit("/trials/{sweet}")
    expect tab.texts(css(".facts .badge")) == ["Booked", "Close call"]
    expect tab.has_text(css(".risks.close-call"), "This trial has a close call.")
    tab.visit("/trials/{hybrids}")
    expect tab.texts(css(".facts .badge")) == ["Growing", "At risk"]
    expect plots_that(tab, ".at-risk") == "A3" and plots_that(tab, ".has-close-call") == "B1"

    tab.visit("/trials")
    expect tab.texts(css("tbody .badge"))
      == ["Booked", "Close call", "Growing", "At risk", "Growing", "At risk"]
    tab.visit("/calendar")
    expect tab.count(css(".timeline [aria-label='At risk']")) == 2
    expect tab.count(css(".timeline li:last-child [aria-label='Close call']")) == 1
  })
}

test "a manager is shown whom a new margin puts at risk" {
  play(() => {
    farm = open_farm()
    _ = (sow_hybrids(farm), book_sweet(farm))
    tab = farm.manager.open_tab("/crops")
    tab.click("Edit Maize")
    tab.type("Flowering margin (days)", "7")
    expect tab.count(css(".risk-warning")) == 0
    tab.type("Flowering margin (days)", "8")
    expect tab.texts(css(".risk-warning"))
      == ["This puts “Hybrids” (ann) and “Sweet” (bo) at risk."]
  })
}
