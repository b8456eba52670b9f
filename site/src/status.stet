// Where a trial stands today, and the small views that say so.
import icons { Icon }
import locale
import ../../share/board { Board, Risk, ShownTrial }
import ../../share/crop { Crop }
import ../../share/planting { Clash, Planting }
import ../../share/schedule { Day }

pub table Status  | label: Str        | tone: Literal {
  booked          | "Booked"          | "neutral"
  sowing_overdue  | "Sowing overdue"  | "warning"
  growing         | "Growing"         | "success"
  flowering       | "Flowering"       | "hue-3"
  harvest_overdue | "Harvest overdue" | "warning"
  harvested       | "Harvested"       | "neutral"
}

pub fn status_of(planting: Planting, today: Day) -> Status {
  match planting.stage {
    :booked if planting.schedule.sowing < today => :sowing_overdue
    :booked => :booked
    :sown if planting.schedule.harvest < today => :harvest_overdue
    :sown if planting.flowering().has(today) => :flowering
    :sown => :growing
    :harvested(_) => :harvested
  }
}

pub view StatusBadge(status: Status) { <span class="badge {status.tone}">{status.label}</span> }

pub table Flag     | label: Str         | tone: Literal {
  at_risk          | "At risk"          | "danger"
  close_call       | "Close call"       | "close-call"
  possibly_crossed | "Possibly crossed" | "danger"
}

// A flag shows a close call only if there's nothing worse.
pub fn flag_for(risks: [Risk]) -> Flag? {
  if risks.is_empty() { return none }
  if risks.all(risk => risk.clash is :close_call) { :close_call } else { :at_risk }
}

// The flag of a trial that isn't harvested, which every screen shows.
pub fn flag_of(board: Board, trial: ShownTrial) -> Flag? {
  claim (result is not none) == board.is_at_risk(trial) and result != :possibly_crossed
  claim (result == :at_risk)
    == (trial.planting.stage is :booked | :sown and any other in board.trials {
      any clash: Clash {
        clash is not :close_call and board.is_risk(trial.id, trial.planting, clash, other)
      }
    })

  if trial.planting.stage is :harvested(_) { none } else { flag_for(board.risks(trial)) }
}

pub view FlagIcon(flag: Flag) {
  match flag {
    :at_risk | :possibly_crossed => <Icon name={icons.triangle_alert}/>
    :close_call => <Icon name={icons.equal_approximately}/>
  }
}

pub view RiskBadge(flag: Flag) {
  <span class="badge {flag.tone}"><FlagIcon flag={flag}/>{flag.label}</span>
}

pub view CropLabel(crop: Crop) {
  <span class="crop-label"><span class="swatch crop-{crop.color.name}"></span>{crop.name}</span>
}

// Names the trials that a change would put at risk, before it's saved.
pub view RiskWarning(before: Board, after: Board) {
  live titles = after.newly_at_risk(before).map(trial => trial.title())

  if not @titles.is_empty() {
    <p class="alert warning risk-warning" role="status">
      "This puts {locale.list(@titles)} at risk."
    </p>
  }
}
