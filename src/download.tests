// Downloading the table of trials.
import calls { Edit }
import test_tabs { BrowserTab, css, role }
import server/scenarios { TestClient, becomes_true, wait }
import ../share/field { Field }
import ./account { signed_in }
import ./farm
import ./helpers {
  booking, flowering, harvesting, named_farm, noting_clear, on, open_farm, plan_of, revising,
  setting_margin,
}
import ./main { play }
import ./notebook
import ./page_helpers { download, downloaded_names, downloaded_rows }
import ./sample_trials { sow_both, sow_hybrids_and_book_sweet }

with scenarios, test_tabs

test "with no trials, the file has only its headings" {
  play(() => {
    expect download(open_farm().ann.open_tab("/trials")) == ("trials-2027-03-01.csv", [])
  })
}

test "it's named for today at the farm, even from a screen that was opened yesterday" {
  play(() => {
    farm = open_farm()
    honolulu = Field { time_zone: "Pacific/Honolulu" }
    _ = farm.manager.send(Server.farm.set_layout(Edit.of(Field {}, honolulu)))
    tab = farm.ann.open_tab("/trials")
    expect download(tab).0 == "trials-2027-02-28.csv"
    wait(1h + 2s)  // Midnight is in an hour, and a screen asks for the day every 2 seconds.
    expect download(tab).0 == "trials-2027-03-01.csv"
  })
}

fn save_notes(client: TestClient, id: Str, text: Str) {
  _ = client.send(Server.notebook.save(id, Edit.of("", text)))
}

test "the latest sowing comes first, and the notes are those that are saved by then" {
  play(() => {
    farm = named_farm()
    ((hybrids, _), tab) = (sow_hybrids_and_book_sweet(farm), farm.ann.open_tab("/trials"))
    save_notes(farm.ann, hybrids, "Seed lot 7")
    expect download(tab).1 == [
      "Sweet,Maize,Bo,B1,2027-03-20,2027-06-18,2027-06-27,no,2027-09-20,Booked,,",
      `Hybrids,Maize,Ann,"A1, A2",2027-03-01,2027-06-01,2027-06-10,no,2027-09-01,Growing,,Seed lot 7`,
    ]
  })
}

test "nobody else's notes are in the file, or reach the browser, even a manager's" {
  play(() => {
    farm = named_farm()
    (hybrids, sweet) = sow_hybrids_and_book_sweet(farm)
    save_notes(farm.ann, hybrids, "Seed lot 7")
    save_notes(farm.bo, sweet, "Seed lot 9")
    for (client, notes) in [(copy farm.bo, "Seed lot 9"), (copy farm.manager, "")] {
      tab = client.open_tab("/trials")
      expect download(tab).1.map(row => Text(row.cut_last(',').1 else row)) == [notes, ""]
      expect not tab.received_text().contains("Seed lot 7")
    }
  })
}

test "no name or note splits a row, shifts a column or runs as a formula" {
  play(() => {
    farm = named_farm()
    (hybrids, _) = sow_hybrids_and_book_sweet(farm)
    renamed = plan_of("=1+1", farm.maize, "A1 A2", "03-01 06-01 06-10 09-01")
    _ = farm.ann.send(revising(farm.ann, hybrids, renamed))
    save_notes(farm.ann, hybrids, "-3 °C, so \"late\"\nGröße 2 m")
    _ = farm.bo.send(Server.account.rename(Edit.of("Bo", "@Bo, Jr.")))
    expect downloaded_rows(farm.ann) == [
      `Sweet,Maize,"'@Bo, Jr.",B1,2027-03-20,2027-06-18,2027-06-27,no,2027-09-20,Booked,,`,
      `'=1+1,Maize,Ann,"A1, A2",2027-03-01,2027-06-01,2027-06-10,no,2027-09-01,Growing,,`
        + `"'-3 °C, so ""late""`
        + "\nGröße 2 m\"",
    ]
  })
}

test "no file is saved without its notes, when they can't be fetched" {
  play(() => {
    farm = named_farm()
    save_notes(farm.ann, sow_hybrids_and_book_sweet(farm).0, "ö".repeat(20_000))
    tab = farm.ann.open_tab("/trials")
    tab.set_network(:offline)
    tab.click("Download")
    wait(1m)
    expect tab.downloads().is_empty()
    tab.set_network(:ok)
    expect download(tab).1[1].ends_with(",Growing,,{"ö".repeat(20_000)}")
  })
}

test "it has recorded flowering, and the flags" {
  play(() => {
    farm = named_farm()
    ((hybrids, _), ann, manager) = (sow_both(farm), on("06-10", "ann"), signed_in("admin"))
    ann.send(flowering(ann, hybrids, "06-10", "06-19"))
    expect download(manager.open_tab("/trials"))
      == (
        "trials-2027-06-10.csv",
        [
          "Sweet,Maize,Bo,B1,2027-03-20,2027-06-18,2027-06-27,no,2027-09-20,Growing,At risk,",
          `Hybrids,Maize,Ann,"A1, A2",2027-03-01,2027-06-10,2027-06-19,yes,2027-09-01,Flowering,At risk,`,
        ],
      )

    ann.send(flowering(ann, hybrids, "06-10", "06-17"))
    _ = manager.send(setting_margin(manager, farm.maize, 7))
    expect downloaded_rows(manager) == [
      "Sweet,Maize,Bo,B1,2027-03-20,2027-06-18,2027-06-27,no,2027-09-20,Growing,Close call,",
      `Hybrids,Maize,Ann,"A1, A2",2027-03-01,2027-06-10,2027-06-17,yes,2027-09-01,Flowering,Close call,`,
    ]
  })
}

test "an early harvest cuts the flowering short, or leaves its dates empty" {
  play(() => {
    ((hybrids, _), ann) = (sow_both(named_farm()), on("06-05", "ann"))
    ann.send(harvesting(ann, hybrids, "06-05"))
    expect downloaded_rows(ann)[1]
      == `Hybrids,Maize,Ann,"A1, A2",2027-03-01,2027-06-01,2027-06-05,no,2027-06-05,Harvested,,`
    ann.send(harvesting(ann, hybrids, "05-31"))
    expect downloaded_rows(ann)[1]
      == `Hybrids,Maize,Ann,"A1, A2",2027-03-01,,,no,2027-05-31,Harvested,,`
  })
}

test "an overdue trial has its planned harvest, until its plots are noted clear" {
  play(() => {
    ((hybrids, _), manager) = (sow_hybrids_and_book_sweet(named_farm()), on("09-05", "admin"))
    expect downloaded_rows(manager) == [
      "Sweet,Maize,Bo,B1,2027-03-20,2027-06-18,2027-06-27,no,2027-09-20,Sowing overdue,,",
      `Hybrids,Maize,Ann,"A1, A2",2027-03-01,2027-06-01,2027-06-10,no,2027-09-01,Harvest overdue,,`,
    ]

    manager.send(noting_clear(manager, hybrids))
    expect downloaded_rows(manager)[1].ends_with(",2027-09-05,Harvested,,")
  })
}

test "it follows the table's order, filters and search, but keeps a column that's hidden" {
  play(() => {
    farm = named_farm()
    _ = sow_hybrids_and_book_sweet(farm)
    tab = farm.bo.open_tab("/trials")
    tab.click(css("th button", text: "Trial"))
    expect downloaded_names(tab) == ["Hybrids", "Sweet"]

    tab.click(css("button:not(th *)", showing: "Scientist"))
    tab.click(css("label", showing: "Bo"))
    tab.press("escape")
    tab.click("Columns")
    tab.click(role(:checkbox, "Plots"))
    tab.press("escape")
    expect not tab.texts(css("th")).has("Plots")
    expect download(tab).1
      == ["Sweet,Maize,Bo,B1,2027-03-20,2027-06-18,2027-06-27,no,2027-09-20,Booked,,"]

    tab.type("Search", "zzz")
    expect downloaded_names(tab) == []
  })
}

test "a trial that didn't flower is ordered by when it would have, as it is on the screen" {
  play(() => {
    farm = named_farm()
    _ = farm.ann.send(booking("Durum", farm.wheat, "J6", "06-01 06-25 06-30 09-01"))
    ((_, sweet), bo) = (sow_both(farm), on("05-31", "bo"))
    bo.send(harvesting(bo, sweet, "05-31"))
    tab = bo.open_tab("/trials")
    tab.click(css("th button", text: "Flowering"))
    expect tab.texts(css("tbody td:nth-child(6)"))
      == ["Jun 1 to Jun 10, 2027", "Didn't flower", "Jun 25 to Jun 30, 2027"]
    expect tab.texts(css("tbody .row-link")) == ["Hybrids", "Sweet", "Durum"]
    expect downloaded_names(tab) == ["Hybrids", "Sweet", "Durum"]
  })
}

test "it has each of 300 trials once, with its notes, from all of the table's pages" {
  set_time_limit(3m)
  play(() => {
    (farm, field) = (open_farm(), Field { columns: 20, rows: 15, path_width: 4.0 })
    _ = farm.manager.send(Server.farm.set_layout(Edit.of(Field {}, field)))
    plots = field.plots().map(plot => plot.name())
    for plot in plots {
      save_notes(farm.ann, farm.ann.send(booking(plot, farm.wheat, plot)), "On {plot}")
    }

    tab = farm.ann.open_tab("/trials")
    tab.click("Next page")
    rows = download(tab).1
    expect rows.all(row => row.ends_with(",On {row.cut(',').0}"))
    names = rows.map(row => Text(row.cut(',').0))
    expect names.sorted() == plots.sorted()
    expect names[25..50] == tab.texts(css("tbody .row-link"))
  })
}
