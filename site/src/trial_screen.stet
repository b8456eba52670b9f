// One trial: its dates, its plots, what threatens it, and what its scientist can do next.
import calls
import icons { Icon }
import router
import widgets/dialog
import ../../share/board { Board, Risk, ShownTrial }
import ../../share/field { Plot, plot_names }
import ../../share/flags { Flag, flag_of, flag_until_harvest, worst_flag }
import ../../share/planting { Stage }
import ../../share/schedule { day_text, span_text }
import ../../src/account
import ../../src/trials
import ./field_map { FieldMap, Key, Tile }
import ./fieldwork_forms { Fieldwork, NoteClear }
import ./frame { Shell }
import ./notebook_form { NotebookCard }
import ./status { CropLabel, FlagIcon, RiskBadge, StatusBadge, status_of }
import ./timeline { SameCropTimeline }

view TrialScreen(id: Text) at "/trials/{id}" in Shell {
  live board = await Server.trials.board()
  live is_manager = await Server.account.is_manager()

  if @board.trial(id) is some(trial) {
    <TrialPage key={trial.id} board={@board} trial={trial} is_manager={@is_manager}/>
  } else {
    <NoSuchTrial/>
  }
}

view TrialPage(board: Board, trial: ShownTrial, is_manager: Bool) {
  live risks = board.risks(trial)

  <title>{trial.name}</title>
  <header>
    <hgroup>
      <h1>{trial.name}</h1>
      <p class="row facts">
        <CropLabel crop={board.crop_of(trial.planting)}/>
        <span>{trial.scientist}</span>
        <StatusBadge status={status_of(trial.planting, board.today)}/>
        if flag_until_harvest(board, trial) is some(flag) { <RiskBadge flag={flag}/> }
      </p>
    </hgroup>
    if trial.is_mine and not trial.planting.is_sown() { <CancelButton trial={trial}/> }
    if trial.is_mine {
      <a class="button" href="/trials/{trial.id}/edit"><Icon name={icons.pencil}/>"Change"</a>
    }
  </header>
  if not @risks.is_empty() { <Risks board={board} trial={trial} risks={@risks}/> }
  <div class="two-panes">
    <div class="stack">
      <div class="card stack">
        <Facts board={board} trial={trial}/>
        if trial.is_mine { <Fieldwork board={board} trial={trial}/> }
        if is_manager and trial.standing is not none { <NoteClear board={board} trial={trial}/> }
      </div>
      if trial.is_mine { <NotebookCard trial_id={trial.id}/> }
    </div>
    <TrialMap board={board} trial={trial} risks={@risks}/>
  </div>
}

pub view NoSuchTrial() {
  <h1>"There's no such trial"</h1>
  <p>"It may have been canceled. " <a href="/">"Back to the field"</a></p>
}

view CancelButton(trial: ShownTrial) {
  live decision = calls.deciding_on(trial.planting)

  <button
    class="ghost"
    on.click={
      is_sure = await dialog.confirm(
        "Cancel “{trial.name}”?",
        detail: "Its plots will be free for others to book, and its notebook will be deleted.",
        accept: "Cancel the trial",
        decline: "Keep it",
        is_destructive: true,
      )

      if is_sure {
        await Server.trials.cancel(trial.id, @decision.seen)
        router.push("/")
      }
    }
  >
    "Cancel trial"
  </button>
}

view Risks(board: Board, trial: ShownTrial, risks: [Risk]) {
  // The one risk that gives no flag is a harvested trial's close call, which only shows here.
  flag = flag_of(board, trial) else Flag.close_call

  <div class="alert {flag.tone} risks" role="status">
    <FlagIcon flag={flag}/>
    <div>
      <strong>{risk_heading(flag, trial.planting.stage)}</strong>
      <ul>
        for risk in risks key "{risk.other.id} {risk.clash.name}" {
          <li>
            <span class="reason">{board.explain(risk.clash, trial.planting, risk.other)}</span>
            " "
            <a href="/trials/{risk.other.id}">"See that trial"</a>
          </li>
        }
      </ul>
    </div>
  </div>
}

table risk_heading(flag: Flag, stage: Stage) -> Str {
  :at_risk          | :booked => "This trial is at risk. It isn't sown yet, so its plots or dates can still change."
  :at_risk          | _       => "This trial is at risk of cross-pollination."
  :possibly_crossed | _       => "This trial may have been cross-pollinated."
  :close_call       | :booked => "This trial has a close call. It isn't sown yet, so its plots or dates can still change."
  :close_call       | :sown   => "This trial has a close call."
  :close_call       | _       => "This trial had a close call."
}

view Facts(board: Board, trial: ShownTrial) {
  planting = trial.planting
  crop = board.crop_of(planting)

  <dl class="details">
    <dt>
      if planting.plots.size == 1 { "Plot" } else { "Plots" }
    </dt>
    <dd>{plot_names(planting.plots)}</dd>
    <dt>
      if planting.is_sown() { "Sown" } else { "Sowing" }
    </dt>
    <dd>"{day_text(planting.schedule.sowing)}{lateness(trial)}"</dd>
    <dt>"Flowering"</dt>
    <dd>
      if planting.flowering().is_empty() {
        "Cleared before it flowered"
      } else {
        {span_text(planting.flowering())}
        if planting.has_recorded_flowering() { " (recorded)" }
      }
    </dd>
    if planting.expected_flowering is some(expected) {
      <dt>"Expected"</dt>
      <dd>{span_text(expected)}</dd>
    }
    if trial.is_found_clear {
      <dt>"Harvest"</dt>
      <dd>"{day_text(planting.schedule.harvest)} (not recorded)"</dd>
      <dt>"Found clear"</dt>
      <dd>"{day_text(planting.last_day())}, as a manager noted"</dd>
    } else {
      <dt>
        if planting.stage is :harvested(_) { "Harvested" } else { "Harvest" }
      </dt>
      <dd>{day_text(planting.last_day())}</dd>
    }
    if crop.rest_days > 0 {
      <dt>"Rest"</dt>
      <dd>
        "No {crop.name} through {day_text(trial.counted().with_rest(crop).last)}"
        if trial.standing is not none { " at least" }
      </dd>
    }
  </dl>
}

fn lateness(trial: ShownTrial) -> Text {
  delay = trial.planting.schedule.sowing - (trial.planned_sowing else return "")
  if delay == 0 { return "" }
  " ({delay.abs().with_noun("day", "days")} {if delay > 0 { "late" } else { "early" }})"
}

view TrialMap(board: Board, trial: ShownTrial, risks: [Risk]) {
  live crop = board.crop_of(trial.planting)
  live tiles = board.field.plots().map(plot => tile(board, trial, risks, plot))

  <div class="stack">
    <FieldMap
      field={board.field}
      tiles={@tiles}
      label="This trial's plots"
      on.pick={
        if risks_from(value, risks).first() is some(risk) { router.push("/trials/{risk.other.id}") }
      }
    >
      <Key look={:flowering} color={@crop.color} label="This trial"/>
      <Key look={:pollen} label="Its pollen's reach, {@crop.pollen_distance.with_commas()} m"/>
      if not risks.is_empty() { <Key look={:taken} label="A trial that it clashes with"/> }
    </FieldMap>
    <SameCropTimeline board={board} id={trial.id} planting={trial.planting}/>
  </div>
}

fn risks_from(plot: Plot, risks: [Risk]) -> List<Risk> {
  risks.filter(risk => risk.other.planting.plots.has(plot))
}

fn tile(board: Board, trial: ShownTrial, risks: [Risk], plot: Plot) -> Tile {
  (crop, ours, here) =
    (board.crop_of(trial.planting), trial.planting.plots, risks_from(plot, risks))
  if ours.has(plot) {
    Tile {
      plot,
      look: :flowering,
      color: crop.color,
      description: "this trial",
      flag: worst_flag(here),
    }
  } else if here.first() is some(risk) {
    Tile { plot, look: :taken, description: risk.other.title(), flag: worst_flag(here) }
  } else if not board.field.is_open(plot) {
    Tile { plot, look: :closed, description: "closed" }
  } else if ours.any(source => board.field.is_within(crop.pollen_distance, source, plot)) {
    Tile { plot, look: :pollen, description: "within reach of its pollen" }
  } else {
    Tile { plot, look: :free, description: "out of its pollen's reach" }
  }
}
