// What a scientist is told before a trial becomes harvested, which is for good.
import test_tabs { BrowserTab, css }
import server/scenarios
import ../share/schedule { Span, day, span_text }
import ./helpers { on, open_farm, plan_of, shown }
import ./main { play }
import ./page_helpers { enter_plan }
import ./sample_trials { sow_hybrids }
import ./trials

with scenarios, test_tabs

const is_final = "A harvest can't be taken back. Only its date can be corrected."

fn lost_days(tab: BrowserTab) -> List<Text> { tab.texts(css(".lost-flowering")) }

test "the dialog says that a first harvest is final, and names the flowering that it loses" {
  play(() => {
    farm = open_farm()
    path = "/trials/{sow_hybrids(farm)}"
    early = farm.ann.open_tab(path)
    early.click("Record harvest")
    expect early.value("Harvested on") == "2027-03-01" and early.is_visible(is_final)
    expect lost_days(early) == ["It won't count as flowering from Jun 1 to Jun 10, 2027."]
    early.close()

    tab = on("06-20", "ann").open_tab(path)
    tab.click("Record harvest")
    tab.type("Harvested on", "2027-06-05")
    expect lost_days(tab) == ["It won't count as flowering from Jun 6 to Jun 10, 2027."]
    tab.type("Harvested on", "2027-06-10")
    expect lost_days(tab) == [] and tab.is_visible(is_final)
    tab.click("Save")
    tab.click("Correct harvest")
    tab.type("Harvested on", "2027-06-08")
    expect lost_days(tab) == ["It won't count as flowering from Jun 9 to Jun 10, 2027."]
    expect not tab.is_visible(is_final)
  })
}

fn enter_wheat(tab: BrowserTab, harvest: Str) {
  enter_plan(tab, "Winter", "Wheat", "2026-10-01 01-10 01-20 {harvest}")
}

test "the planner says when a trial will be saved as harvested" {
  play(() => {
    tab = open_farm().ann.open_tab("/plan?plot=A1")
    enter_wheat(tab, "2027-02-28")
    expect tab.count(css(".saved-as-harvested")) == 0
    tab.click("It has already been sown")
    expect tab.texts(css(".saved-as-harvested")) == [
      "This will be saved as harvested on Feb 28, 2027, for good. A crop that still stands needs a harvest date from today on.",
    ]

    tab.type("Harvest", "2027-03-01")
    expect tab.count(css(".saved-as-harvested")) == 0
    tab.click("Book these plots")
    expect tab.texts(css(".facts .badge")) == ["Growing"]
  })
}

test "that's in view with the button, even in a short window" {
  play(() => {
    tab = open_farm().ann.open_tab("/plan?plot=A1")
    tab.resize(1280, 700)
    enter_wheat(tab, "2027-02-28")
    tab.click("It has already been sown")
    for box in [
      tab.bounding_box("Book these plots"),
      tab.bounding_box(css(".saved-as-harvested")),
    ] {
      expect 0.0 <= box.y and box.y + box.height <= 700.0
    }
  })
}

// ## Whatever the dates
// These compare what was said beforehand with what the server then saves.

type Few = Int where 0 <= it <= 5

test "the dialog names just the days of flowering that saving it takes away" (
  first: Few,
  second: Few,
) {
  set_time_limit(2m)
  play(() => {
    farm = open_farm()
    plan = plan_of("Winter", farm.wheat, "A1", "02-01 02-11 02-14 04-01")
    id = farm.ann.send(Server.trials.book(plan, true))
    tab = farm.ann.open_tab("/trials/{id}")
    for (button, days) in [("Record harvest", first), ("Correct harvest", second)] {
      was = shown(farm.ann, id).planting
      tab.click(button)
      tab.type("Harvested on", "2027-02-1{days}")
      (said, is_said_final) = (lost_days(tab), tab.is_visible(is_final))
      tab.click("Save")

      now = shown(farm.ann, id).planting
      expect now.stage == :harvested(day("02-1{days}")) and is_said_final == (was.stage is :sown)
      lost = List
        .filled_by(28, i => day("02-01") + i)
        .filter(it => was.flowering().has(it) and not now.flowering().has(it))
      expect said
        == if (lost.first(), lost.last()) is (some(from), some(to)) {
          ["It won't count as flowering from {span_text(Span { first: from, last: to })}."]
        } else {
          []
        }
    }
  })
}

test "the planner warns exactly when the trial is then saved as harvested" {
  set_time_limit(2m)
  play(() => {
    farm = open_farm()
    tab = farm.ann.open_tab("/plan?plot=A1")
    enter_wheat(tab, each("2027-01-20", "2027-02-28", "2027-03-01", "2027-03-02"))
    if each(true, false) { tab.click("It has already been sown") }
    is_warned = tab.count(css(".saved-as-harvested")) == 1
    tab.click("Book these plots")
    expect is_warned
      == farm.ann.send(Server.trials.board()).trials.any(it => it.planting.stage is :harvested(_))
  })
}
