// A plan or a change that's left unsaved, and what comes back.
import calls { Seen }
import test_tabs { BrowserTab, css }
import server/scenarios { TestClient, wait }
import ../share/field { plot_names }
import ../share/plan { Plan }
import ../share/planting { maize, planted }
import ./crops { ListedCrop }
import ./helpers {
  Farm, booking, flowering, harvesting, on, open_farm, plan_of, revising, shown, sowing,
}
import ./main { play }
import ./page_helpers { enter_maize, plots_that, press_plot }
import ./sample_trials { book_hybrids, book_sweet, sow_both }

with scenarios, test_tabs

const tick = "It has already been sown"

fn plan_for_today(tab: BrowserTab) {
  enter_maize(tab, "03-01 06-01 06-10 09-20")
  press_plot(tab, "A1")
}

type Absence = looks_at_trials | goes_back | reloads | signs_out

// Leaves a form, and comes back to it. Looking at the trials or signing out ends at Bo's planner.
fn step_away(tab: BrowserTab, absence: Absence) {
  match absence {
    :looks_at_trials => {
      tab.click("Trials")
      tab.click("Plan a trial")
    }
    :goes_back => {
      tab.click("Calendar")
      tab.back()
    }
    :reloads => tab.reload()
    :signs_out => {
      tab.click("Sign out")
      tab.type("Email", "bo@example.com")
      tab.type("Password", "a-password")
      tab.press("enter")
      tab.click("Plan a trial")
    }
  }
}

test "a plan is still there after a look at another screen or a reload, and gone once it's booked" {
  play(() => {
    tab = open_farm().bo.open_tab("/plan")
    enter_maize(tab)
    press_plot(tab, "D1")
    tab.click("A week later")
    step_away(tab, each(Absence.reloads, :goes_back))
    expect tab.is_visible("Chosen: D1")
    tab.click("Book these plots")
    expect tab.texts(css("h1")) == ["Sweet"]
    expect tab.texts(css(".details dd"))[..4]
      == ["D1", "Apr 17, 2027", "Jun 27 to Jul 11, 2027", "Sep 17, 2027"]
    tab.visit("/plan")
    expect tab.value("Name") == "" and tab.is_visible("Press the plots that you want.")
  })
}

test "so is a change to a trial, until it's canceled" {
  play(() => {
    farm = open_farm()
    id = farm.ann.send(booking("Hybrids", farm.maize, "A1"))
    tab = farm.ann.open_tab("/trials/{id}/edit")
    press_plot(tab, "B2")
    tab.type("Harvest", "2027-09-20")
    step_away(tab, each(Absence.reloads, :goes_back))
    expect tab.is_visible("Chosen: A1, B2") and tab.value("Harvest") == "2027-09-20"
    tab.click("Cancel")
    tab.click("Change")
    expect tab.is_visible("Chosen: A1") and tab.value("Harvest") == "2027-09-01"
  })
}

test "a plan comes back with its tick, which goes once it's booked or discarded" {
  set_time_limit(2m)
  play(() => {
    tab = open_farm().bo.open_tab("/plan")
    plan_for_today(tab)
    tab.click(tick)
    step_away(tab, each(Absence.all))
    expect tab.is_checked(tick)
    if each(true, false) {
      tab.click("Book these plots")
      expect tab.texts(css(".facts .badge")) == ["Growing"]
      step_away(tab, :looks_at_trials)
    } else {
      tab.click("Discard")
    }

    tab.type("Sowing", "2027-03-01")
    expect tab.value("Name") == "" and not tab.is_checked(tick)
  })
}

test "a tick doesn't count while the sowing is still to come, and its box is hidden" {
  play(() => {
    tab = open_farm().bo.open_tab("/plan")
    plan_for_today(tab)
    tab.click(tick)
    tab.click("A week later")
    expect not tab.is_visible(tick)
    tab.click("Book these plots")
    expect tab.texts(css(".facts .badge")) == ["Booked"]
  })
}

// What's in each of the form's controls, whichever it has, and what the planner makes of that.
fn entries(tab: BrowserTab) -> List<Text> {
  typed = tab.texts(css("form label:has(input:not([type=checkbox]))")).map(it => tab.value(it))
  ticks = tab.texts(css("form label:has([type=checkbox])")).map(it => "{tab.is_checked(it)}")
  typed + ticks + tab.texts(css("form option:checked, .chosen, .verdict, .saved-as-harvested"))
}

test "every control of the planner comes back as it was left" {
  set_time_limit(3m)
  play(() => {
    tab = open_farm().bo.open_tab("/plan")
    plan_for_today(tab)
    tab.type("Sowing", "2027-02-01")
    tab.type("Flowering starts", "2027-02-10")
    tab.type("Flowering ends", "2027-02-20")
    if each(true, false) { tab.type("Harvest", "2027-02-28") }
    for label in tab.texts(css("form label:has([type=checkbox])")) {
      if each(true, false) { tab.click(label) }
    }

    left = entries(tab)
    step_away(tab, each(Absence.all))
    expect entries(tab) == left
  })
}

test "a plan whose crop has since been removed says so, and can be booked with another" {
  play(() => {
    farm = open_farm()
    tab = farm.bo.open_tab("/plan")
    plan_for_today(tab)
    tab.click("Trials")
    farm.manager.send(Server.crops.remove(Seen.of(ListedCrop { id: farm.maize, crop: maize })))
    tab.click("Plan a trial")
    removed = "The crop that you chose has been removed."
    expect tab.is_visible(removed) and tab.value("Name") == "Sweet"
    tab.type("Crop", "Wheat")
    expect not tab.is_visible(removed)
    tab.click("Book these plots")
    expect tab.texts(css(".facts > *")) == ["Wheat", "bo", "Booked"]
  })
}

// ## A change that's left while its trial moves on

fn swap_for_h4(tab: BrowserTab) {
  for plot in ["A1", "A2", "H4"] { press_plot(tab, plot) }
}

test "a trial that has since been sown is shown and judged in its own plots" {
  play(() => {
    farm = open_farm()
    id = book_hybrids(farm)
    _ = book_sweet(farm)
    tab = farm.ann.open_tab("/trials/{id}")
    tab.click("Change")
    swap_for_h4(tab)
    tab.back()
    tab.click("Record sowing")
    tab.click("Save")
    tab.click("Change")
    expect tab.is_visible("Chosen: A1, A2") and plots_that(tab, "[aria-pressed=true]") == "A1 A2"
    expect tab.has_text(css(".not-put-back"), "couldn't be put back")
    expect tab.texts(css(".not-put-back li")) == ["Plots: H4"]

    tab.type("Flowering ends", "2027-06-25")
    expect tab.texts(css(".reason")) == [
      "“Sweet” (bo) is 2 m away, and also flowers from Jun 18 to Jun 25, 2027. Maize pollen travels 25 m.",
    ]

    tab.type("Flowering ends", "2027-06-12")
    tab.click("Save changes")
    expect shown(farm.ann, id).planting
      == planted(farm.maize, "A1 A2", "03-01 06-01 06-12 09-01", :sown)
    tab.click("Change")
    expect tab.count(css(".not-put-back")) == 0
  })
}

test "once its flowering is recorded, a change loses only its days of flowering" {
  play(() => {
    (hybrids, _) = sow_both(open_farm())
    tab = on("06-05", "ann").open_tab("/trials/{hybrids}")
    tab.click("Change")
    tab.type("Name", "Hybrids 2")
    tab.type("Flowering ends", "2027-06-12")
    tab.type("Harvest", "2027-09-05")
    tab.back()
    tab.click("Record flowering")
    tab.click("Save")
    tab.click("Change")
    expect tab.texts(css(".not-put-back li")) == ["Flowering ends: Jun 12, 2027"]
    expect ["Name", "Flowering starts", "Flowering ends", "Harvest"].map(it => tab.value(it))
      == ["Hybrids 2", "2027-06-05", "2027-06-14", "2027-09-05"]
  })
}

type Part = plots | crop | sowing | flowering_end | harvest
type Event = sown | sown_early | flowered | harvested

const changes: List<List<Part>> = [
  [],
  [:plots, :flowering_end],
  [:crop, :harvest],
  [:plots, :sowing, :harvest],
]

// Changes a part, and returns the line that says so if it can't be put back.
fn change(tab: BrowserTab, part: Part) -> Text {
  (label, typed, said) = match part {
    :plots => {
      swap_for_h4(tab)
      return "Plots: H4"
    }
    :crop => ("Crop", "Wheat", "Wheat")
    :sowing => ("Sowing", "2027-03-02", "Mar 2, 2027")
    :flowering_end => ("Flowering ends", "2027-06-12", "Jun 12, 2027")
    :harvest => ("Harvest", "2027-09-05", "Sep 5, 2027")
  }

  tab.type(label, typed)
  "{label}: {said}"
}

// Whether a plan has what `change` enters.
fn has_change(farm: Farm, plan: Plan, part: Part) -> Bool {
  match part {
    :plots => plot_names(plan.plots) == "H4"
    :crop => plan.crop_id == farm.wheat
    :sowing => "{plan.sowing}" == "2027-03-02"
    :flowering_end => "{plan.flowering_end}" == "2027-06-12"
    :harvest => "{plan.harvest}" == "2027-09-05"
  }
}

fn happen(ann: TestClient, id: Str, event: Event) {
  ann.send(sowing(ann, id, if event is :sown_early { "02-27" } else { "03-01" }))
  if event is :flowered { ann.send(flowering(ann, id, "03-01", "03-05")) }
  if event is :harvested { ann.send(harvesting(ann, id, "03-01")) }
}

test "whatever happens to a trial, each part of a change is either saved or said to be lost" {
  set_time_limit(5m)
  play(() => {
    farm = open_farm()
    id = book_hybrids(farm)
    tab = farm.ann.open_tab("/trials/{id}/edit")
    tab.type("Name", "Renamed")
    parts = each(changes)
    lines = parts.map(part => change(tab, part))
    is_left_open = each(true, false)
    if not is_left_open { tab.click("Trials") }
    happen(farm.ann, id, each(Event.all))
    if is_left_open { wait(10s) } else { tab.back() }

    expect tab.is_visible("Chosen: A1, A2") and plots_that(tab, "[aria-pressed=true]") == "A1 A2"
    expect tab.texts(css(".timeline small")) == ["A1, A2"]
    said = tab.texts(css(".not-put-back li"))
    expect said.all(line => lines.has(line))

    // If its saved dates have moved meanwhile, the first press only says so, and asks about any
    // that she changed too.
    tab.click("Save changes")
    if tab.is_visible("Keep mine") { tab.click("Keep mine") }
    if tab.is_visible("Save changes") { tab.click("Save changes") }
    trial = shown(farm.ann, id)
    expect trial.name == "Renamed"
    for at, part in parts {
      expect has_change(farm, Plan.of(trial.name, trial.planting), part) != said.has(lines[at])
    }
  })
}

test "that goes for a trial that was moved from another screen before it was sown, too" {
  set_time_limit(2m)
  play(() => {
    (farm, dates) = (open_farm(), "03-01 06-01 06-10 09-01")
    id = farm.ann.send(booking("Hybrids", farm.maize, "A1 A2", dates))
    tab = farm.ann.open_tab("/trials/{id}/edit")
    tab.type("Name", "Renamed")
    lines = each(changes[..2]).map(part => change(tab, part))
    is_left_open = each(true, false)
    if not is_left_open { tab.click("Trials") }
    _ = farm.ann.send(revising(farm.ann, id, plan_of("Hybrids", farm.maize, "C3", dates)))
    happen(farm.ann, id, :sown)
    if is_left_open { wait(10s) } else { tab.back() }

    expect tab.is_visible("Chosen: C3")
    expect tab.texts(css(".not-put-back li")) == lines.filter(line => line.starts_with("Plots"))
    tab.click("Save changes")
    if tab.is_visible("Save changes") { tab.click("Save changes") }
    expect shown(farm.ann, id).name == "Renamed"
  })
}
