// Searching the table of trials. download.tests describes the trials.
import test_tabs { BrowserTab, css }
import server/scenarios { wait }
import ./account { signed_in }
import ./download { named_farm, names_in, sow_both }
import ./helpers { flowering, harvesting }
import ./main { play }
import ./margin { setting_margin }
import ./overdue { on }

with scenarios, test_tabs

// The names of the trials that a search leaves on the screen.
fn found(tab: BrowserTab, search: Str) -> List<Text> {
  tab.type("Search", search)
  wait(1s)
  tab.texts(css("tbody .row-link"))
}

test "it finds a flag, and the day that flowering ends" {
  play(() => {
    farm = named_farm()
    ((hybrids, sweet), ann, manager) = (sow_both(farm), on("06-20", "ann"), signed_in("admin"))
    ann.send(flowering(ann, hybrids, "06-10", "06-19"))
    tab = ann.open_tab("/trials")
    expect found(tab, "At risk") == ["Sweet", "Hybrids"] and names_in(tab) == ["Sweet", "Hybrids"]
    for date in ["Jun 19", "2027-06-19", "2027-06-10"] { expect found(tab, date) == ["Hybrids"] }

    ann.send(flowering(ann, hybrids, "06-10", "06-17"))
    _ = manager.send(setting_margin(manager, farm.maize, 7))
    tab.reload()
    expect found(tab, "Close call") == ["Sweet", "Hybrids"] and found(tab, "At risk") == []

    ann.send(flowering(ann, hybrids, "06-10", "06-19"))
    ann.send(harvesting(ann, hybrids, "06-20"))
    bo = signed_in("bo")
    bo.send(harvesting(bo, sweet, "06-20"))
    tab.reload()
    expect found(tab, "Possibly crossed") == ["Sweet", "Hybrids"]
    expect names_in(tab) == ["Sweet", "Hybrids"]
  })
}

test "a trial that didn't flower is found by those words, and not by the days that were planned" {
  play(() => {
    ((hybrids, _), ann) = (sow_both(named_farm()), on("05-31", "ann"))
    ann.send(harvesting(ann, hybrids, "05-31"))
    tab = ann.open_tab("/trials")
    expect found(tab, "Didn't flower") == ["Hybrids"] and found(tab, "2027-06-01") == []
  })
}

test "a day isn't found in another month's date, or in a year" {
  play(() => {
    farm = named_farm()
    _ = sow_both(farm)
    tab = signed_in("ann").open_tab("/trials")
    expect found(tab, "Jun 27") == ["Sweet"] and found(tab, "Jun 1") == ["Hybrids"]
    expect found(tab, "Jun 20") == [] and names_in(tab) == []
    expect not tab.is_visible("No trials are booked yet.")
  })
}
