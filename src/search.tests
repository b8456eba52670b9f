// Searching the table of trials.
import test_tabs { BrowserTab, css, open_blank_tab, role }
import server/scenarios { TestClient, wait }
import ../share/schedule { date_of, day, day_text, short_day_text }
import ./account { signed_in }
import ./helpers { booking, flowering, harvesting, named_farm, on, plan_of, setting_margin }
import ./main { play }
import ./page_helpers { download, downloaded_names }
import ./sample_trials { sow_both }
import ./trials

with scenarios, test_tabs

// The names of the trials that a search leaves on the screen.
fn found(tab: BrowserTab, search: Str) -> List<Text> {
  tab.type("Search", search)
  wait(1s)
  tab.texts(css("tbody .row-link"))
}

test "it finds a flag, and the day that flowering ends" {
  play(() => {
    farm = named_farm()
    ((hybrids, sweet), ann, manager) = (sow_both(farm), on("06-20", "ann"), signed_in("admin"))
    ann.send(flowering(ann, hybrids, "06-10", "06-19"))
    tab = ann.open_tab("/trials")
    expect found(tab, "At risk") == ["Sweet", "Hybrids"]
      and downloaded_names(tab) == ["Sweet", "Hybrids"]
    for date in ["Jun 19", "2027-06-19", "2027-06-10"] { expect found(tab, date) == ["Hybrids"] }

    ann.send(flowering(ann, hybrids, "06-10", "06-17"))
    _ = manager.send(setting_margin(manager, farm.maize, 7))
    tab.reload()
    expect found(tab, "Close call") == ["Sweet", "Hybrids"] and found(tab, "At risk") == []

    ann.send(flowering(ann, hybrids, "06-10", "06-19"))
    ann.send(harvesting(ann, hybrids, "06-20"))
    bo = signed_in("bo")
    bo.send(harvesting(bo, sweet, "06-20"))
    tab.reload()
    expect found(tab, "Possibly crossed") == ["Sweet", "Hybrids"]
    expect downloaded_names(tab) == ["Sweet", "Hybrids"]
  })
}

test "a trial that didn't flower is found by those words, and not by the days that were planned" {
  play(() => {
    ((hybrids, _), ann) = (sow_both(named_farm()), on("05-31", "ann"))
    ann.send(harvesting(ann, hybrids, "05-31"))
    tab = ann.open_tab("/trials")
    expect found(tab, "Didn't flower") == ["Hybrids"] and found(tab, "2027-06-01") == []
  })
}

test "a day isn't found in another month's date, or in a year" {
  play(() => {
    farm = named_farm()
    _ = sow_both(farm)
    tab = signed_in("ann").open_tab("/trials")
    expect found(tab, "Jun 27") == ["Sweet"] and found(tab, "Jun 1") == ["Hybrids"]
    expect found(tab, "Jun 20") == [] and downloaded_names(tab) == []
    expect not tab.is_visible("No trials are booked yet.")
  })
}

test "a row needs all of the words, and its flag and dates are found even in a hidden column" {
  play(() => {
    ((hybrids, _), ann) = (sow_both(named_farm()), on("06-20", "ann"))
    ann.send(flowering(ann, hybrids, "06-10", "06-19"))
    tab = ann.open_tab("/trials")
    if each(false, true) {
      tab.click("Columns")
      for column in ["Flowering", "Status"] { tab.click(role(:checkbox, column)) }
      tab.press("escape")
    }

    expect found(tab, "risk Bo") == ["Sweet"] and found(tab, "jun 19 ann") == ["Hybrids"]
    expect found(tab, "2027-06") == ["Sweet", "Hybrids"]
    for search in ["Jun 27 Ann", "Jun 15", "Sep 1, 2028"] { expect found(tab, search) == [] }
  })
}

// ## Whatever the rows show

type Few = Int where 0 <= it <= 5

// The dates of a trial that's sown on `sowing`, with `step` days from each to the next.
fn spaced(sowing: Str, step: Few) -> Text {
  [0, 1, 2, 3].map(it => "{date_of(day(sowing) + it * step)}").join(" ")
}

// Signs Ann in on March 3. The farm has each flag, a trial that didn't flower, and three whose
// dates are drawn.
fn farm_with(step: Few) -> TestClient {
  farm = named_farm()
  _ = farm.manager.send(setting_margin(farm.manager, farm.maize, 2))
  ids = [
    plan_of("Mover", farm.maize, "B1", "02-01 02-02 02-03 09-01"),
    plan_of("Cut", farm.maize, "A1", "02-01 02-20 02-21 02-28"),
    plan_of("Near", farm.maize, "C1", "02-01 02-25 02-26 03-02"),
    plan_of("Frosted", farm.wheat, "A6 B6", "2026-12-21 02-22 02-27 09-01"),
    plan_of("Past", farm.wheat, "D6", spaced("02-18", step)),
    plan_of("Present", farm.wheat, "F6", spaced("02-24", step)),
  ].map(plan => farm.ann.send(Server.trials.book(plan, true)))
  _ = farm.bo.send(booking("Größe “2”, to come", farm.wheat, "H6", spaced("03-01", step)))
  farm.ann.send(flowering(farm.ann, ids[0], "02-21", "02-23"))
  farm.ann.send(harvesting(farm.ann, ids[3], "02-19"))
  on("03-03", "ann")
}

test "a trial is found by each thing that its row shows, even in a browser that writes dates otherwise" (
  step: Few,
) {
  set_time_limit(3m)
  play(() => {
    farm_with(step).open_tab("/", browser: "abroad").close()
    tab = open_blank_tab(browser: "abroad")
    tab.set_language("en-GB")
    tab.visit("/trials")
    badges = tab.texts(css("tbody .badge"))
    expect ["At risk", "Close call", "Possibly crossed"].all(flag => badges.has(flag))
    names = tab.texts(css("tbody .row-link"))
    rows = List.filled_by(names.size, i => tab.texts(css("tbody tr:nth-child({i + 1}) td")))
    for at, cells in rows {
      for text in cells + [cells.join(" ")] { expect found(tab, text).has(names[at]) }
    }
  })
}

test "a date, however it's written, finds just the trials that have it in the download" (
  step: Few,
) {
  set_time_limit(3m)
  play(() => {
    tab = farm_with(step).open_tab("/trials")
    (names, rows) = (tab.texts(css("tbody .row-link")), download(tab).1)
    for it in day("02-17")..=day("03-12") {
      having = List
        .filled_by(rows.size, i => i)
        .filter(i => rows[i].contains("{date_of(it)}"))
        .map(i => names[i])
      for search in ["{date_of(it)}", day_text(it), short_day_text(it)] {
        expect found(tab, search) == having
      }
    }

    expect found(tab, "Dec 21, 2026") == ["Frosted"] and found(tab, "Dec 21, 2027") == []
  })
}

test "a date in a name is found as it's typed, like the rest of the name" {
  play(() => {
    farm = named_farm()
    _ = farm.ann.send(booking("Sown  May 12b", farm.wheat, "A1"))
    tab = farm.ann.open_tab("/trials")
    for search in ["may", "May 1", "sown May 12", "May 12b"] { expect found(tab, search).size == 1 }
    expect found(tab, "May 2") == []
  })
}
