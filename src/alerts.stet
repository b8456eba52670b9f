// Mail to a scientist whose trial has been put at risk, since they may not open the app before they
// sow it, or before they use its seed.
import error
import smtp
import server/backend { Tx }
import server/jobs
import server/mail
import ../share/board { Board, ShownTrial }
import ../share/flags { Flag, flag_of }
import ../share/new_risks { gains_a_shared_day, needs_warning, newly_at_risk, newly_crossed }
import ../share/overdue { is_overdue }
import ../share/schedule { Day }
import ./access
import ./mail_settings { Mailer }
import ./state { State, database }
import ./today { today_at }

// Each job holds a trial's id.
data Alerts {}

Alerts is jobs.Queue { name = "alerts" }

// The store calls this at the end of every change, so no route can leave it out.
pub fn warn_scientists(before: State, after: State, edit tx: Tx) {
  spec day = today_at(before.field, old tx.now)
  claim is_harmless(before, after, day) or any add_alerts(_, was, now) returned _ {
    identical(was, access.board(before, old tx.user_id, day))
      and identical(now, access.board(after, old tx.user_id, day))
  }

  today = today_at(before.field, tx.now)
  if is_harmless(before, after, today) { return }
  (was, now) = (access.board(before, tx.user_id, today), access.board(after, tx.user_id, today))
  add_alerts(edit tx, was, now)
}

// Comparing two boards is slow on a large farm, so it's skipped for a change that only books,
// moves, renames or cancels trials, or adds or removes crops. No booking may clash with another
// trial, but one that came in overdue could stand in another's way.
fn is_harmless(before: State, after: State, today: Day) -> Bool {
  // A new table has to be listed.
  State { field, crops, trials, found_clear, names: _, notebooks: _ } = after
  field == before.field
    and found_clear.all_changes(before.found_clear, (_, _, _) => false)
    and crops.all_changes(before.crops, (_, was, now) => was is none or now is none)
    and trials.all_changes(before.trials, (_, was, now) => {
      planting = now?.planting else return true
      if was is none { return not is_overdue(planting, today) }
      not planting.is_sown() or was?.planting == planting
    })
}

// Whoever made the change has been shown what it would do, and gets no mail.
fn add_alerts(edit tx: Tx, before: Board, after: Board) {
  claim every trial in after.trials {
    if needs_warning(before, after, trial) and not trial.is_mine { add_alert(_, trial.id) called }
  }

  // Nobody is left unaware of a new shared day of flowering, however their trial stands.
  claim every trial in after.trials {
    if gains_a_shared_day(before, after, trial) and not trial.is_mine {
      add_alert(_, trial.id) called
    }
  }

  // The first leaves out harvested trials. The second has them, but finds only shared days, and
  // none that come from a manager's figure. A trial that both find gets one mail.
  affected = newly_at_risk(before, after) + newly_crossed(before, after)
  ids = Set.of(affected.filter(trial => not trial.is_mine).map(trial => trial.id))
  for id in ids { add_alert(edit tx, id) }
}

fn add_alert(edit tx: Tx, trial_id: Str) { Alerts {}.add(edit tx, trial_id, trial_id) }

// Sends the alerts until the server stops. account_mail logs what's wrong with the settings.
pub fn send_all() {
  (mailer, site_url) = (mail_settings.mailer(), mail_settings.site_url()) catch _ { return }
  Alerts {}.run_calls(database, :one_peer, job => send(mailer, site_url, job.value))
}

// This reads the trial as it is now, so it sends nothing if the risk has been dealt with meanwhile.
fn send(mailer: Mailer, site_url: Href, trial_id: Str) {
  db = database.state()
  scientist = database.members().get(db.trials.get(trial_id)?.scientist_id else return) else return
  board = access.board(db, scientist.id, today_at(db.field, Clock.now()))
  trial = board.trial(trial_id) else return
  if scientist.disabled { return }
  flag = flag_of(board, trial) else return

  address = smtp.Address.parse_international(scientist.name)
    else fail jobs.give_up(error.other("bad address"))
  message = smtp.Mail {
    sender: smtp.Mailbox { name: "Field Plots", address: mailer.sender },
    to: [smtp.Mailbox { name: "", address }],
    subject: "One of your trials {predicament(flag)}",
    text: alert_text(board, trial, flag, "{site_url}/trials/{trial_id}"),
  }

  jobs.require_sent(mail.try_send_smtp(mailer.relay, "", message))
}

table predicament(flag: Flag) -> Str {
  :at_risk or :close_call => "is at risk"
  :possibly_crossed       => "may have been cross-pollinated"
}

fn alert_text(board: Board, trial: ShownTrial, flag: Flag, link: Href) -> Text {
  proved require flag_of(board, trial) == flag  // Nobody is warned of a trial that no screen flags.

  // A close call is no reason to doubt harvested seed.
  reasons = board.risks(trial)
    .filter(risk => risk.clash is :pollen or flag is not :possibly_crossed)
    .map(risk => board.explain(risk.clash, trial.planting, risk.other))
  "Your trial “{trial.name}” {predicament(flag)}.\n\n{reasons.join("\n")}\n\n{link}\n"
}
