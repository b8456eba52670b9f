// A small farm for scenes, which begin on March 1, 2027. Its field has plots of 10 m and paths of
// 2 m, so maize pollen, which travels 25 m, gets from A1 to C1 (14 m) but not to D1 (26 m).
import calls { Edit, ExportCall, Seen }
import test_tabs { BrowserTab, css }
import server/scenarios { TestClient }
import ../share/board { ShownTrial }
import ../share/field { Field }
import ../share/plan { Plan }
import ../share/planting { maize, planted, summer, wheat }
import ../share/schedule { date_of, day }
import ./account { joined, signed_in }
import ./crops
import ./farm
import ./fieldwork
import ./trials

pub data Farm { manager: TestClient, ann: TestClient, bo: TestClient, maize: Text, wheat: Text }

pub fn open_farm() -> Farm {
  manager = signed_in("admin")
  Farm {
    maize: manager.send(Server.crops.add(maize)),
    wheat: manager.send(Server.crops.add(wheat)),
    ann: joined("ann"),
    bo: joined("bo"),
    manager,
  }
}

pub fn plan_of(name: Str, crop_id: Str, plots: Str, dates: Str = summer) -> Plan {
  Plan.of(name, planted(crop_id, plots, dates))
}

pub fn booking(name: Str, crop_id: Str, plots: Str, dates: Str = summer) -> ExportCall<Text> {
  Server.trials.book(plan_of(name, crop_id, plots, dates), false)
}

pub fn shown(client: TestClient, id: Str) -> ShownTrial {
  client.send(Server.trials.board()).trial(id) else panic("there's no such trial")
}

// The call that changes a trial from how `client` sees it now.
pub fn revising(client: TestClient, id: Str, to: Plan) -> ExportCall<Plan> {
  trial = shown(client, id)
  Server.trials.revise(id, Edit.of(Plan.of(trial.name, trial.planting), to))
}

pub fn canceling(client: TestClient, id: Str) -> ExportCall<()> {
  Server.trials.cancel(id, Seen.of(shown(client, id).planting))
}

pub fn sowing(client: TestClient, id: Str, on: Str) -> ExportCall<()> {
  Server.fieldwork.record_sowing(id, Seen.of(shown(client, id).planting), date_of(day(on)))
}

pub fn flowering(client: TestClient, id: Str, first: Str, last: Str) -> ExportCall<()> {
  seen = Seen.of(shown(client, id).planting)
  Server.fieldwork.record_flowering(id, seen, date_of(day(first)), date_of(day(last)))
}

pub fn harvesting(client: TestClient, id: Str, on: Str) -> ExportCall<()> {
  Server.fieldwork.record_harvest(id, Seen.of(shown(client, id).planting), date_of(day(on)))
}

pub fn noting_clear(client: TestClient, id: Str) -> ExportCall<()> {
  Server.farm.note_clear(id, Seen.of(shown(client, id).planting))
}

// Returns the message with which the server refuses a call.
pub fn refusal<T: Owned>(client: TestClient, call: ExportCall<T>) -> Text {
  _ = client.send(call) catch error { return error.message }
  panic("the call wasn't refused")
}

// Names the plots on the page's map that match a selector, a row at a time.
pub fn plots_that(tab: BrowserTab, selector: Str) -> Text {
  names = Field {}.plots().map(plot => plot.name())
  names.filter(name => tab.count(css("[data-plot={name}]{selector}")) == 1).join(" ")
}
