// The example in README.md.
import test_tabs { BrowserTab, css }
import server/scenarios
import ./helpers { on }
import ./main { play }
import ./page_helpers { enter_plan, press_plot }

with scenarios, test_tabs

fn plan_maize(tab: BrowserTab, name: Str, year: Int) {
  tab.click("Trials")
  tab.click("Plan a trial")
  enter_plan(tab, name, "Maize", "{year}-04-01 {year}-06-01 {year}-06-10 {year}-09-01")
}

test "README.md's example goes as it says, at either end of a year" {
  set_time_limit(2m)
  play(() => {
    (today, next_year) = each(("2027-12-31", 2028), ("2028-01-01", 2029))
    tab = on(today, "admin").open_tab("/")
    tab.click("Crops")
    tab.click("Add a crop")
    tab.type("Name", "Maize")
    tab.type("Pollen travels (m)", "25")
    tab.type("Plot rests (days)", "365")
    tab.click("Save")

    plan_maize(tab, "Hybrids", next_year)
    press_plot(tab, "A1")
    tab.click("Book these plots")
    expect tab.texts(css(".facts .badge")) == ["Booked"]

    plan_maize(tab, "Sweet", next_year)
    expect tab.is_visible("51 of 60 plots would work.")
    press_plot(tab, "B1")
    tab.click("Book these plots")
    expect tab.is_visible(
      "That doesn't fit. “Hybrids” (Admin) is 2 m away, and also flowers from Jun 1 to Jun 10, {next_year}. Maize pollen travels 25 m."
    )

    for plot in ["B1", "D1"] { press_plot(tab, plot) }
    tab.click("Book these plots")
    expect tab.texts(css("h1, .facts .badge")) == ["Sweet", "Booked"]
  })
}
