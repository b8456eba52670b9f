// Mail to a scientist whose trial has been put at risk, since they may not open the app before they
// sow it.
import error
import smtp
import server/backend { Tx }
import server/jobs
import server/mail
import ../share/board { Board, ShownTrial }
import ./access
import ./farm { today_at }
import ./mail_settings { Mailer }
import ./state { State, database }

// Each job holds a trial's id.
data Alerts {}

Alerts is jobs.Queue { name = "alerts" }

// Call this at the end of a change that can put trials at risk, with the board as it was at the
// start. Whoever made the change has been shown what it would do, and gets no mail.
pub fn warn_scientists(db: State, edit tx: Tx, before: Board) {
  spec after = access.board(db, old tx.user_id, before.today)
  claim every trial in after.trials {
    if after.has_new_risk(before, trial) and not trial.is_mine { add_alert(_, trial.id) called }
  }

  for trial in access.board(db, tx.user_id, before.today).newly_at_risk(before) {
    if not trial.is_mine { add_alert(edit tx, trial.id) }
  }
}

fn add_alert(edit tx: Tx, trial_id: Str) { Alerts {}.add(edit tx, trial_id, trial_id) }

// Sends the alerts until the server stops. account_mail logs what's wrong with the settings.
pub fn send_all() {
  (mailer, site_url) = (mail_settings.mailer(), mail_settings.site_url()) catch _ { return }
  Alerts {}.run_calls(database, :one_peer, job => send(mailer, site_url, job.value))
}

// This reads the trial as it is now, so it sends nothing if the risk has been dealt with meanwhile.
fn send(mailer: Mailer, site_url: Href, trial_id: Str) {
  db = database.state()
  scientist = database.members().get(db.trials.get(trial_id)?.scientist_id else return) else return
  board = access.board(db, scientist.id, today_at(db.field, Clock.now()))
  trial = board.trial(trial_id) else return
  if scientist.disabled or not board.is_at_risk(trial) { return }

  address = smtp.Address.parse_international(scientist.name)
    else fail jobs.give_up(error.other("bad address"))
  message = smtp.Mail {
    sender: smtp.Mailbox { name: "Field Plots", address: mailer.sender },
    to: [smtp.Mailbox { name: "", address }],
    subject: "One of your trials is at risk",
    text: alert_text(board, trial, "{site_url}/trials/{trial_id}"),
  }

  jobs.require_sent(mail.try_send_smtp(mailer.relay, "", message))
}

fn alert_text(board: Board, trial: ShownTrial, link: Href) -> Text {
  proved require board.is_at_risk(trial)  // Nobody is warned of a trial that no screen flags.

  reasons = board.risks(trial).map(risk => board.explain(risk.clash, trial.planting, risk.other))
  "Your trial “{trial.name}” is at risk.\n\n{reasons.join("\n")}\n\n{link}\n"
}
