// The first screen.
import calls { Edit }
import test_tabs { css }
import server/scenarios { wait }
import ../share/field { Field, plots }
import ./account { signed_in }
import ./farm
import ./helpers { booking, open_farm, plan_of, sowing }
import ./main { play }
import ./page_helpers { plots_that }
import ./trials

with scenarios, test_tabs

test "the map shows each plot as it is on the chosen day" {
  play(() => {
    farm = open_farm()
    for sown in [
      plan_of("Old", farm.maize, "J6", "2026-04-01 2026-06-10 2026-06-24 2026-09-01"),
      plan_of("Winter", farm.wheat, "F1 G1", "2026-10-01 02-25 03-01 06-15"),
    ] {
      _ = farm.bo.send(Server.trials.book(sown, true))
    }

    _ = farm.ann.send(booking("Hybrids", farm.maize, "A1"))
    tab = farm.ann.open_tab("/")
    expect tab.texts(css(".summary")) == ["Mar 1, 2027: 2 of 60 plots in use, 2 in flower"]
    expect plots_that(tab, ".look-flowering") == "F1 G1" and plots_that(tab, ".look-booked") == "A1"
    expect plots_that(tab, ".look-resting") == "J6"

    tab.type("Day shown", "106")
    expect tab.texts(css(".summary")) == ["Jun 15, 2027: 3 of 60 plots in use, 1 in flower"]
    expect plots_that(tab, ".look-flowering") == "A1"
      and plots_that(tab, ".look-growing") == "F1 G1"

    tab.type("Day shown", "184")
    expect plots_that(tab, ".look-growing") == "A1" and plots_that(tab, ".look-resting") == "J6"
    tab.type("Day shown", "185")
    expect plots_that(tab, ".look-growing") == "" and plots_that(tab, ".look-resting") == "A1"

    tab.click(css("[data-plot=G1]"))
    expect tab.texts(css(".plot-card li small")) == ["Wheat · bo", "Oct 1, 2026 to Jun 15, 2027"]
    tab.click("Plan a trial here")
    expect tab.is_visible("Chosen: G1")
  })
}

test "a scientist sees the trials at risk, their own first, and their own next steps" {
  play(() => {
    farm = open_farm()
    anns = farm.ann.send(booking("Hybrids", farm.maize, "A1", "03-02 06-01 06-10 09-01"))
    _ = farm.bo.send(booking("Sweet", farm.maize, "B1", "03-20 06-15 06-25 09-20"))
    _ = farm.bo.send(booking("Durum", farm.wheat, "F1", "03-07 06-15 06-25 09-20"))
    wait(24h * 7)
    farm.ann.send(sowing(farm.ann, anns, "03-08"))

    tab = farm.bo.open_tab("/")
    expect tab.texts(css(".at-risk-list a")) == ["Sweet", "Hybrids"]
    expect tab.texts(css(".at-risk-list small"))
      == ["Flowers with “Hybrids” (ann).", "Flowers with “Sweet” (bo)."]
    expect plots_that(tab, ".at-risk") == "A1 B1"
    expect plots_that(tab, ".look-booked") == "B1 F1"
    expect tab.texts(css(".next-steps small")) == ["Sowing was due 1 day ago", "Sowing in 12 days"]
    expect farm.ann.open_tab("/").texts(css(".next-steps small")) == ["Flowering starts in 91 days"]
  })
}

test "two of one scientist's own trials are flagged when they'd flower together" {
  play(() => {
    farm = open_farm()
    first = farm.ann.send(booking("Hybrids", farm.maize, "A1", "03-02 06-01 06-10 09-01"))
    _ = farm.ann.send(booking("Sweet", farm.maize, "B1", "03-20 06-15 06-25 09-20"))
    wait(24h * 7)
    farm.ann.send(sowing(farm.ann, first, "03-08"))

    tab = farm.ann.open_tab("/")
    expect tab.texts(css(".at-risk-list a")) == ["Hybrids", "Sweet"]
    expect plots_that(tab, ".at-risk") == "A1 B1"
  })
}

test "a new farm tells its manager where to begin" {
  play(() => {
    tab = signed_in("admin").open_tab("/")
    expect tab.is_visible("You have no trials under way.")
    tab.click("list its crops")
    expect tab.address() == "/crops"
  })
}

test "every map has a key for closed plots, when it shows one" {
  play(() => {
    farm = open_farm()
    id = farm.manager.send(booking("Hybrids", farm.maize, "A1"))
    tab = farm.manager.open_tab(each("/", "/plan", "/trials/{id}", "/trials/{id}/edit", "/layout"))
    expect tab.count(css(".legend .look-closed")) == 0
    _ = farm.manager.send(Server.farm.set_layout(Edit.of(Field {}, Field { closed: plots("C2") })))
    tab.reload()
    expect plots_that(tab, ".look-closed") == "C2" and tab.count(css(".legend .look-closed")) == 1
    expect tab.texts(css(".legend li")).last() == "Closed"
  })
}
