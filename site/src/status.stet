// Where a trial stands today, and the small views that say so.
import icons { Icon }
import locale
import ../../share/board { Board }
import ../../share/crop { Crop }
import ../../share/flags { Flag }
import ../../share/new_risks { newly_at_risk }
import ../../share/planting { Planting }
import ../../share/schedule { Day }

pub table Status  | label: Str        | tone: Literal {
  booked          | "Booked"          | "neutral"
  sowing_overdue  | "Sowing overdue"  | "warning"
  growing         | "Growing"         | "success"
  flowering       | "Flowering"       | "hue-3"
  harvest_overdue | "Harvest overdue" | "warning"
  harvested       | "Harvested"       | "neutral"
}

pub fn status_of(planting: Planting, today: Day) -> Status {
  match planting.stage {
    :booked if planting.schedule.sowing < today => :sowing_overdue
    :booked => :booked
    :sown if planting.schedule.harvest < today => :harvest_overdue
    :sown if planting.flowering().has(today) => :flowering
    :sown => :growing
    :harvested(_) => :harvested
  }
}

pub view StatusBadge(status: Status) { <span class="badge {status.tone}">{status.label}</span> }

pub view FlagIcon(flag: Flag) {
  match flag {
    :at_risk | :possibly_crossed => <Icon name={icons.triangle_alert}/>
    :close_call => <Icon name={icons.equal_approximately}/>
  }
}

pub view RiskBadge(flag: Flag) {
  <span class="badge {flag.tone}"><FlagIcon flag={flag}/>{flag.label}</span>
}

pub view CropLabel(crop: Crop) {
  <span class="crop-label"><span class="swatch crop-{crop.color.name}"></span>{crop.name}</span>
}

// Names the trials that a change would put at risk, before it's saved.
pub view RiskWarning(before: Board, after: Board) {
  live titles = newly_at_risk(before, after).map(trial => trial.title())

  if not @titles.is_empty() {
    <p class="alert warning risk-warning" role="status">
      "This puts {locale.list(@titles)} at risk."
    </p>
  }
}
