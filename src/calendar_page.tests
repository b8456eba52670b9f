// The calendar, and the timelines on other screens.
import test_tabs { BrowserTab, css }
import server/scenarios
import ./helpers { booking, open_farm }
import ./main { play }

with scenarios, test_tabs

// The first and last days of the year that a bar covers, as it's drawn.
fn drawn_days(tab: BrowserTab, bar: Str) -> (Int, Int) {
  (track, box) = (tab.bounding_box(css("li:first-child .track")), tab.bounding_box(css(bar)))
  first = ((box.x - track.x) / track.width * 365.0).round().to_int() else never
  last = ((box.x + box.width - track.x) / track.width * 365.0).round().to_int() else never
  (first + 1, last)
}

test "the calendar draws each of a year's trials on its dates, a crop at a time" {
  play(() => {
    farm = open_farm()
    _ = farm.bo.send(booking("Winter", farm.wheat, "F1", "03-05 2028-05-01 2028-05-10 2028-07-01"))
    _ = farm.ann.send(booking("Hybrids", farm.maize, "A1 B1"))
    tab = farm.ann.open_tab("/calendar")
    expect tab.texts(css(".timeline li small")) == ["Maize · ann · A1, B1", "Wheat · bo · F1"]
    expect drawn_days(tab, "li:first-child .in-ground") == (91, 244)
    expect drawn_days(tab, "li:first-child .in-flower") == (161, 175)
    expect drawn_days(tab, "li:last-child .in-ground") == (64, 365)
    expect tab.count(css(".in-flower")) == 1

    tab.click("2028")
    expect tab.texts(css(".timeline li a")) == ["Winter"]
    tab.click("2029")
    expect tab.is_visible("No trials grow in 2029.")
  })
}

test "a trial's timeline has the other trials of its crop that grow with it" {
  play(() => {
    farm = open_farm()
    id = farm.ann.send(booking("Hybrids", farm.maize, "A1"))
    _ = farm.bo.send(booking("Sweet", farm.maize, "J1"))
    _ = farm.bo.send(booking("Durum", farm.wheat, "B1"))
    _ = farm.bo.send(booking("Autumn", farm.maize, "J6", "09-02 10-01 10-10 11-01"))
    tab = farm.ann.open_tab(each("/trials/{id}", "/trials/{id}/edit"))
    expect tab.texts(css(".timeline .title")) == ["This trial", "Sweet"]
    expect tab.texts(css(".month")) == ["Apr", "May", "Jun", "Jul", "Aug", "Sep"]
  })
}
