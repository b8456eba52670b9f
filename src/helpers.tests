// What the scenes share: a small farm, its calls, and ways to read back what happened.
//
// A scene begins on March 1, 2027. The field has plots of 10 m and paths of 2 m, so maize pollen,
// which travels 25 m, gets from A1 to C1 (14 m) but not to D1 (26 m).
import calls { Edit, ExportCall, Seen }
import tasks
import server/scenarios { Call, Checkpoint, Reply, TestClient, last_as_reply, wait }
import ../share/board { ShownTrial }
import ../share/crop { Crop }
import ../share/plan { Plan }
import ../share/planting { Clash, maize, planted, summer, wheat }
import ../share/schedule { date_of, day }
import ./account { joined, signed_in }
import ./crops
import ./farm
import ./fieldwork
import ./trials

// ## The farm

pub data Farm { manager: TestClient, ann: TestClient, bo: TestClient, maize: Text, wheat: Text }

pub fn open_farm() -> Farm {
  manager = signed_in("admin")
  Farm {
    maize: manager.send(Server.crops.add(maize)),
    wheat: manager.send(Server.crops.add(wheat)),
    ann: joined("ann"),
    bo: joined("bo"),
    manager,
  }
}

// The same, with Ann and Bo shown by those names, and not as "ann" and "bo".
pub fn named_farm() -> Farm {
  farm = open_farm()
  _ = farm.ann.send(Server.account.rename(Edit.of("ann", "Ann")))
  _ = farm.bo.send(Server.account.rename(Edit.of("bo", "Bo")))
  farm
}

pub fn farm_with_margin(days: Int) -> Farm {
  farm = open_farm()
  _ = farm.manager.send(setting_margin(farm.manager, farm.maize, days))
  farm
}

// Lets the days pass until that one, and then signs `name` in, since their session may have ended.
pub fn on(date: Str, name: Str) -> TestClient {
  wait(24h * (day(date) - signed_in(name).send(Server.trials.board()).today))
  signed_in(name)
}

// ## Calls, for a client to send

pub fn plan_of(name: Str, crop_id: Str, plots: Str, dates: Str = summer) -> Plan {
  Plan.of(name, planted(crop_id, plots, dates))
}

pub fn booking(name: Str, crop_id: Str, plots: Str, dates: Str = summer) -> ExportCall<Text> {
  Server.trials.book(plan_of(name, crop_id, plots, dates), false)
}

// The call that changes a trial from how `client` sees it now.
pub fn revising(client: TestClient, id: Str, to: Plan) -> ExportCall<Plan> {
  trial = shown(client, id)
  Server.trials.revise(id, Edit.of(Plan.of(trial.name, trial.planting), to))
}

pub fn canceling(client: TestClient, id: Str) -> ExportCall<()> {
  Server.trials.cancel(id, Seen.of(shown(client, id).planting))
}

pub fn sowing(client: TestClient, id: Str, date: Str) -> ExportCall<()> {
  Server.fieldwork.record_sowing(id, Seen.of(shown(client, id).planting), date_of(day(date)))
}

pub fn flowering(client: TestClient, id: Str, first: Str, last: Str) -> ExportCall<()> {
  seen = Seen.of(shown(client, id).planting)
  Server.fieldwork.record_flowering(id, seen, date_of(day(first)), date_of(day(last)))
}

pub fn harvesting(client: TestClient, id: Str, date: Str) -> ExportCall<()> {
  Server.fieldwork.record_harvest(id, Seen.of(shown(client, id).planting), date_of(day(date)))
}

pub fn noting_clear(client: TestClient, id: Str) -> ExportCall<()> {
  Server.farm.note_clear(id, Seen.of(shown(client, id).planting))
}

pub fn setting_margin(client: TestClient, crop_id: Str, days: Int) -> ExportCall<Crop> {
  was = client.send(Server.trials.board()).crops.get(crop_id) else panic("there's no such crop")
  Server.crops.update(crop_id, Edit.of(was, Crop { ..was, flowering_margin: days }))
}

// Sends the calls at the same time, in several orders. `check` gets their replies after each.
pub fn race(calls: [Call], check: fn([Reply])) {
  simulate(only: [], () => check(tasks.map_index(calls.size, i => calls[i].send())))
}

// ## What happened

// Returns the message with which the server refuses a call.
pub fn refusal<T: Owned>(client: TestClient, call: ExportCall<T>) -> Text {
  _ = client.send(call) catch error { return error.message }
  panic("the call wasn't refused")
}

pub fn shown(client: TestClient, id: Str) -> ShownTrial {
  client.send(Server.trials.board()).trial(id) else panic("there's no such trial")
}

// The names of the trials that have a risk and aren't harvested.
pub fn names_at_risk(client: TestClient) -> List<Text> {
  board = client.send(Server.trials.board())
  board.trials.filter(trial => board.is_at_risk(trial)).map(trial => trial.name)
}

// The clashes of all of those. One that's a risk to both of its trials is listed twice.
pub fn clashes_of_unharvested(client: TestClient) -> List<Clash> {
  board = client.send(Server.trials.board())
  board.trials
    .filter(trial => board.is_at_risk(trial))
    .flat_map(trial => board.risks(trial).map(risk => risk.clash))
}

// The clashes that are a risk to one trial, even if it's harvested.
pub fn clashes_of_trial(client: TestClient, id: Str) -> List<Clash> {
  board = client.send(Server.trials.board())
  board.risks(shown(client, id)).map(risk => risk.clash)
}

// How many mails Ann and Bo have each been sent.
pub fn mail_counts(since: Checkpoint) -> (Int, Int) {
  wait(1m)
  (
    since.outgoing_calls("MAIL ann@example.com").size,
    since.outgoing_calls("MAIL bo@example.com").size,
  )
}

// This joins the lines that the mail's encoding broke.
pub fn last_mail_to(name: Str, since: Checkpoint) -> Text {
  last_as_reply(since.outgoing_calls("MAIL {name}@example.com")).body.replace("=\r\n", "")
}
