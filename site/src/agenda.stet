// The trials that are at risk, and what the person has to do next.
import icons { Icon }
import ../../share/board { Board, ShownTrial }
import ../../share/flags { flag_until_harvest }
import ../../share/planting { Planting }
import ../../share/schedule { Day }
import ./fieldwork_forms { RecordFlowering }
import ./status { RiskBadge }

pub view Agenda(board: Board) {
  live at_risk = board.trials
    .filter_map(trial => flag_until_harvest(board, trial).map(flag => (trial, flag)))
    .sorted_by(((trial, _)) => not trial.is_mine)
  live steps = board.trials
    .filter(trial => trial.is_mine)
    .filter_map(trial => next_step(trial, board.today))
    .sorted_by(step => step.day)

  if not @at_risk.is_empty() {
    <section class="card stack at-risk-list" aria-label="Trials at risk">
      <h2 class="row danger"><Icon name={icons.triangle_alert}/>"At risk"</h2>
      <ul class="list">
        for (trial, flag) in @at_risk key trial.id {
          <li>
            <div>
              <a href="/trials/{trial.id}">{trial.name}</a>
              if flag is :close_call { <RiskBadge flag={flag}/> }
              <small>{risk_summary(board, trial)}</small>
            </div>
            if trial.is_mine { <span class="badge {flag.tone}">"Yours"</span> }
          </li>
        }
      </ul>
    </section>
  }
  <section class="card stack next-steps" aria-label="Your trials">
    <h2>"Your trials"</h2>
    if @steps.is_empty() { <p class="muted">"You have no trials under way."</p> }
    <ul class="list">
      for step in @steps key step.trial.id {
        <li>
          <div>
            <a href="/trials/{step.trial.id}">{step.trial.name}</a>
            <small class.warning={step.day < board.today}>{step_text(step, board.today)}</small>
            if awaits_record(step.trial.planting, board.today) {
              <div class="row prompt">
                <span class="warning">"It should be in flower."</span>
                <RecordFlowering
                  board={board}
                  trial={step.trial}
                  class="small"
                  aria-label="Record flowering of {step.trial.name}"
                />
              </div>
            }
          </div>
        </li>
      }
    </ul>
  </section>
}

fn risk_summary(board: Board, trial: ShownTrial) -> Text {
  board.risks(trial)
    .map(risk => {
      cause = if risk.other.standing is none { "" } else { ", whose harvest isn't recorded" }
      match risk.clash {
        :pollen => "Flowers with {risk.other.title()}."
        :close_call => "Close call with {risk.other.title()}: {board.margin_text(trial.planting, risk.other.planting)}."
        :occupied => "Shares a plot with {risk.other.title()}{cause}."
        :unrested => "Too little rest from {risk.other.title()}{cause}."
      }
    })
    .join(" ")
}

fn awaits_record(planting: Planting, today: Day) -> Bool {
  planting.stage is :sown
    and planting.flowering().has(today)
    and not planting.has_recorded_flowering()
}

data Step { trial: ShownTrial, event: Text, day: Day }

fn next_step(trial: ShownTrial, today: Day) -> Step? {
  schedule = trial.planting.schedule
  (event, day) = match trial.planting.stage {
    :booked => ("Sowing", schedule.sowing)
    :sown if today <= schedule.flowering_start => ("Flowering starts", schedule.flowering_start)
    :sown if today <= schedule.flowering_end => ("Flowering ends", schedule.flowering_end)
    :sown => ("Harvest", schedule.harvest)
    :harvested(_) => return none
  }

  Step { trial, event, day }
}

fn step_text(step: Step, today: Day) -> Text {
  days = (step.day - today).abs().with_noun("day", "days")
  if step.day < today { return "{step.event} was due {days} ago" }
  if step.day == today { "{step.event} today" } else { "{step.event} in {days}" }
}
