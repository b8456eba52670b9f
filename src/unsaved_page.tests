// A plan or a change that's left unsaved, and what comes back.
import test_tabs { BrowserTab, css }
import server/scenarios { wait }
import ./helpers { open_farm }
import ./main { play }

with scenarios, test_tabs

const tick = "It has already been sown"

fn enter_maize(tab: BrowserTab) {
  tab.type("Name", "Sweet")
  tab.type("Crop", "Maize")
  tab.type("Sowing", "2027-03-01")
  tab.type("Flowering starts", "2027-06-01")
  tab.type("Flowering ends", "2027-06-10")
  tab.type("Harvest", "2027-09-20")
  tab.click(css("[data-plot=A1]"))
}

type Absence = looks_at_trials | goes_back | reloads | signs_out

// Leaves Bo's planner, and comes back to it.
fn step_away(tab: BrowserTab, absence: Absence) {
  match absence {
    :looks_at_trials => {
      tab.click("Trials")
      tab.click("Plan a trial")
    }
    :goes_back => {
      tab.click("Calendar")
      tab.back()
    }
    :reloads => tab.reload()
    :signs_out => {
      tab.click("Sign out")
      tab.type("Email", "bo@example.com")
      tab.type("Password", "a-password")
      tab.press("enter")
      tab.click("Plan a trial")
    }
  }
}

test "a plan comes back with its tick, which goes once it's booked or discarded" {
  set_time_limit(2m)
  play(() => {
    tab = open_farm().bo.open_tab("/plan")
    enter_maize(tab)
    tab.click(tick)
    step_away(tab, each(Absence.all))
    expect tab.is_checked(tick)
    if each(true, false) {
      tab.click("Book these plots")
      expect tab.texts(css(".facts .badge")) == ["Growing"]
      step_away(tab, :looks_at_trials)
    } else {
      tab.click("Discard")
    }

    tab.type("Sowing", "2027-03-01")
    expect tab.value("Name") == "" and not tab.is_checked(tick)
  })
}

test "a tick doesn't count while the sowing is still to come, and its box is hidden" {
  play(() => {
    tab = open_farm().bo.open_tab("/plan")
    enter_maize(tab)
    tab.click(tick)
    tab.click("A week later")
    expect not tab.is_visible(tick)
    tab.click("Book these plots")
    expect tab.texts(css(".facts .badge")) == ["Booked"]
  })
}

// What's in each of the form's controls, whichever it has, and what the planner makes of that.
fn entries(tab: BrowserTab) -> List<Text> {
  typed = tab.texts(css("form label:has(input:not([type=checkbox]))")).map(it => tab.value(it))
  ticks = tab.texts(css("form label:has([type=checkbox])")).map(it => "{tab.is_checked(it)}")
  typed + ticks + tab.texts(css("form option:checked, .chosen, .verdict, .saved-as-harvested"))
}

test "every control of the planner comes back as it was left" {
  set_time_limit(3m)
  play(() => {
    tab = open_farm().bo.open_tab("/plan")
    enter_maize(tab)
    tab.type("Sowing", "2027-02-01")
    tab.type("Flowering starts", "2027-02-10")
    tab.type("Flowering ends", "2027-02-20")
    if each(true, false) { tab.type("Harvest", "2027-02-28") }
    for label in tab.texts(css("form label:has([type=checkbox])")) {
      if each(true, false) { tab.click(label) }
    }

    left = entries(tab)
    step_away(tab, each(Absence.all))
    expect entries(tab) == left
  })
}
