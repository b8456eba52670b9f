// The calendar, and the timelines on other screens.
import test_tabs { BrowserTab, css }
import server/scenarios
import ./helpers { booking, noting_clear, on, open_farm }
import ./main { play }
import ./sample_trials { sow_both, sow_hybrids }

with scenarios, test_tabs

// The first and last days of the year that a bar covers, as it's drawn.
fn drawn_days(tab: BrowserTab, bar: Str) -> (Int, Int) {
  (track, box) = (tab.bounding_box(css("li:first-child .track")), tab.bounding_box(css(bar)))
  first = ((box.x - track.x) / track.width * 365.0).round().to_int() else never
  last = ((box.x + box.width - track.x) / track.width * 365.0).round().to_int() else never
  (first + 1, last)
}

test "the calendar draws each of a year's trials on its dates, a crop at a time" {
  play(() => {
    farm = open_farm()
    _ = farm.bo.send(booking("Winter", farm.wheat, "F1", "03-05 2028-05-01 2028-05-10 2028-07-01"))
    _ = farm.ann.send(booking("Hybrids", farm.maize, "A1 B1"))
    tab = farm.ann.open_tab("/calendar")
    expect tab.texts(css(".timeline li small")) == ["Maize · ann · A1, B1", "Wheat · bo · F1"]
    expect drawn_days(tab, "li:first-child .in-ground") == (91, 244)
    expect drawn_days(tab, "li:first-child .in-flower") == (161, 175)
    expect drawn_days(tab, "li:last-child .in-ground") == (64, 365)
    expect tab.count(css(".in-flower")) == 1

    tab.click("2028")
    expect tab.texts(css(".timeline li a")) == ["Winter"]
    tab.click("2029")
    expect tab.is_visible("No trials grow in 2029.")
  })
}

test "a trial's timeline has the other trials of its crop that grow with it" {
  play(() => {
    farm = open_farm()
    id = farm.ann.send(booking("Hybrids", farm.maize, "A1"))
    _ = farm.bo.send(booking("Sweet", farm.maize, "J1"))
    _ = farm.bo.send(booking("Durum", farm.wheat, "B1"))
    _ = farm.bo.send(booking("Autumn", farm.maize, "J6", "09-02 10-01 10-10 11-01"))
    tab = farm.ann.open_tab(each("/trials/{id}", "/trials/{id}/edit"))
    expect tab.texts(css(".timeline .title")) == ["This trial", "Sweet"]
    expect tab.texts(css(".month")) == ["Apr", "May", "Jun", "Jul", "Aug", "Sep"]
  })
}

test "the calendar draws an overdue crop through today, even in a later year, until it's cleared" {
  play(() => {
    (hybrids, _) = sow_both(open_farm())
    tab = on("09-11", "ann").open_tab("/calendar")
    expect drawn_days(tab, "li:first-child .in-ground") == (60, 254)
    expect drawn_days(tab, ".overdue") == (245, 254)
    expect tab.attribute(css("li:first-child .track"), "aria-label")
      == "Maize, Mar 1 to Sep 11, 2027. Flowers Jun 1 to Jun 10, 2027. Overdue Sep 2 to Sep 11, 2027."
    tab.close()

    manager = on("2028-01-10", "admin")
    next_year = manager.open_tab("/calendar")
    expect next_year.texts(css(".timeline li a")) == ["Hybrids", "Sweet"]
    expect next_year.count(css(".overdue")) == 2
    manager.send(noting_clear(manager, hybrids))
    next_year.reload()
    expect next_year.count(css(".overdue")) == 1
  })
}

test "so do the timelines of the overdue trial, and of one that's in the ground with it since" {
  play(() => {
    farm = open_farm()
    hybrids = sow_hybrids(farm)
    autumn = farm.bo.send(booking("Autumn", farm.maize, "J6", "09-05 10-01 10-10 11-01"))
    tab = on("10-02", "ann").open_tab(each("/trials/{hybrids}", "/trials/{hybrids}/edit"))
    expect tab.texts(css(".timeline .title")) == ["This trial", "Autumn"]
    expect tab.texts(css(".month")).last() == "Oct"
      and tab.count(css("li:first-child .overdue")) == 1

    tab.visit("/trials/{autumn}")
    expect tab.texts(css(".timeline .title")) == ["This trial", "Hybrids"]
    expect tab.count(css("li:last-child .overdue")) == 1 and tab.count(css(".overdue")) == 1
  })
}
