// Recording a sowing, flowering or a harvest, or noting plots clear. Each dialog shows what that
// would do before it's saved.
import calls
import time { Date }
import widgets/dialog
import widgets/toasts
import ../../share/board { Board, ShownTrial }
import ../../share/flags { flag_for }
import ../../share/planting { Planting }
import ../../share/schedule { Day, Span, date_of, day_text, span_text }
import ../../src/farm
import ../../src/fieldwork
import ./frame { Input }
import ./status { RiskWarning }

table Work | title: Str       | date_label: Str {
  sowing   | "Record sowing"  | "Sown on"
  harvest  | "Record harvest" | "Harvested on"
}

pub view Fieldwork(board: Board, trial: ShownTrial) {
  var open: Work? = none

  <div class="row">
    match trial.planting.stage {
      :booked => <button class="primary" on.click={@open = :sowing}>"Record sowing"</button>
      :sown => {
        <button class="primary" on.click={@open = :harvest}>"Record harvest"</button>
        <RecordFlowering board={board} trial={trial}/>
        <button class="ghost" on.click={@open = :sowing}>"Correct sowing"</button>
      }
      :harvested(_) => <button on.click={@open = :harvest}>"Correct harvest"</button>
    }
  </div>
  if @open is some(work) {
    <WorkDialog work={work} board={board} trial={trial} on.close={@open = none}/>
  }
}

view WorkDialog(work: Work, board: Board, trial: ShownTrial, on.close) {
  var typed: Date? = date_of(likely_day(work, trial.planting, board.today))
  live decision = calls.deciding_on(trial.planting)
  live outcome = outcome_of(work, trial.planting, @typed)

  <dialog.Dialog aria-label={work.title} on.close={on.close()}>
    <h2>{work.title}</h2>
    <form
      on.submit={
        match work {
          :sowing => await Server.fieldwork.record_sowing(trial.id, @decision.seen, form)
          :harvest => await Server.fieldwork.record_harvest(trial.id, @decision.seen, form)
        }
        toasts.show("The {work.name} is recorded.", kind: :success)
        await on.close()
      }
    >
      <Input
        label={work.date_label}
        name="date"
        type="date"
        value={edit @typed}
        required
        autofocus
      />
      if @outcome is some(now) {
        if work is :harvest { <LostFlowering was={trial.planting} cut={now}/> }
        <Preview board={board} trial={trial} now={now}/>
      }
      if not trial.planting.is_sown() {
        <p class="muted">"Once it's sown, a trial can't change plots or be canceled."</p>
      } else if work is :harvest and trial.planting.stage is :sown {
        <p>"A harvest can't be taken back. Only its date can be corrected."</p>
      }
      <footer>
        <button class="primary">"Save"</button>
        <button type="button" on.click={on.close()}>"Cancel"</button>
      </footer>
    </form>
  </dialog.Dialog>
}

// A correction begins from the day that was recorded.
fn likely_day(work: Work, planting: Planting, today: Day) -> Day {
  match (work, planting.stage) {
    (:sowing, :sown) => planting.schedule.sowing
    (:harvest, :harvested(day)) => day
    else => today
  }
}

fn outcome_of(work: Work, planting: Planting, date: Date?) -> Planting? {
  day = (try date).day_number()
  if work is :sowing { planting.sown_on(day) } else { planting.harvested_on(day) }
}

// Neighbors could book into the days of flowering that come after a harvest.
view LostFlowering(was: Planting, cut: Planting) {
  flowering = was.flowering()
  lost = Span { ..flowering, first: max(flowering.first, cut.last_day() + 1) }

  if lost.is_empty() { return }

  <p class="alert warning lost-flowering" role="status">
    "It won't count as flowering from {span_text(lost)}."
  </p>
}

view Preview(board: Board, trial: ShownTrial, now: Planting) {
  live after = board.with_planting(trial.id, now)

  if now.schedule != trial.planting.schedule {
    <p class="preview">
      if now.has_recorded_flowering() {
        "Its flowering is recorded, so no other date moves."
      } else {
        "It will flower from {span_text(now.flowering())}, and be harvested on {day_text(now.last_day())}."
      }
    </p>
  }
  <RiskWarning before={board} after={@after}/>

  // Sowing is the last chance to move away from a risk, whether or not this date is its cause.
  if not trial.planting.is_sown() {
    <Reasons board={board} id={trial.id} planting={Planting { ..now, stage: :booked }}/>
  }
}

// What would threaten the trial `id` if it had this planting.
view Reasons(board: Board, id: Str, planting: Planting) {
  for risk in board.risks_to(id, planting) key "{risk.other.id} {risk.clash.name}" {
    flag = flag_for(risk.clash)
    <p class="alert {flag.tone} preview">{board.explain(risk.clash, planting, risk.other)}</p>
  }
}

// For its scientist, while the trial is sown and isn't harvested.
pub view RecordFlowering(board: Board, trial: ShownTrial, ...button) {
  var is_open = false
  live title = if trial.planting.has_recorded_flowering() {
    "Correct flowering"
  } else {
    "Record flowering"
  }

  <button on.click={@is_open = true} ...>{@title}</button>
  if @is_open {
    <FloweringDialog title={@title} board={board} trial={trial} on.close={@is_open = false}/>
  }
}

view FloweringDialog(title: Str, board: Board, trial: ShownTrial, on.close) {
  var start: Date? = date_of(likely_start(trial.planting, board.today))
  var end: Date? = offered_end(trial.planting, @start)
  var is_end_typed = false
  live decision = calls.deciding_on(trial.planting)

  <dialog.Dialog aria-label={title} on.close={on.close()}>
    <h2>"{title} of “{trial.name}”"</h2>
    <form
      on.submit={
        await Server.fieldwork.record_flowering(trial.id, @decision.seen, form)
        toasts.show("The flowering is recorded.", kind: :success)
        await on.close()
      }
    >
      <div class="pair">
        <Input
          label="Flowering started"
          name="start"
          type="date"
          value={edit @start}
          on.input={if not @is_end_typed { @end = offered_end(trial.planting, @start) }}
          required
          autofocus
        />
        <Input
          label="Flowering ends"
          name="end"
          type="date"
          value={edit @end}
          on.input={@is_end_typed = true}
          required
        />
      </div>
      <p class="muted">
        "The end may be a day to come, and you can correct both until the harvest."
      </p>
      if (@start, @end) is (some(first), some(last))
          and trial.planting.in_flower_on(first.day_number(), last.day_number()) is some(now) {
        <RiskWarning before={board} after={board.with_planting(trial.id, now)}/>
        <Reasons board={board} id={trial.id} planting={now}/>
      }
      <footer>
        <button class="primary">"Save"</button>
        <button type="button" on.click={on.close()}>"Cancel"</button>
      </footer>
    </form>
  </dialog.Dialog>
}

// A first record begins from today, unless that's too late for one.
fn likely_start(planting: Planting, today: Day) -> Day {
  is_today = not planting.has_recorded_flowering() and planting.in_ground().has(today)
  if is_today { today } else { planting.schedule.flowering_start }
}

// This keeps the flowering's length, and stops at the planned harvest.
fn offered_end(planting: Planting, start: Date?) -> Date? {
  schedule = planting.schedule
  length = schedule.flowering_end - schedule.flowering_start
  date_of(min((try start).day_number() + length, schedule.harvest))
}

// For a manager, while the trial is overdue and counts as standing.
pub view NoteClear(board: Board, trial: ShownTrial) {
  var is_asking = false

  <div class="row"><button on.click={@is_asking = true}>"Note plots clear"</button></div>
  if @is_asking {
    <NoteClearDialog board={board} trial={trial} on.close={@is_asking = false}/>
  }
}

view NoteClearDialog(board: Board, trial: ShownTrial, on.close) {
  live decision = calls.deciding_on(trial.planting)

  <dialog.Dialog aria-label="Note plots clear" on.close={on.close()}>
    <h2>"Were its plots found clear today?"</h2>
    <form
      on.submit={
        await Server.farm.note_clear(trial.id, @decision.seen)
        toasts.show("The plots are noted clear.", kind: :success)
        await on.close()
      }
    >
      <p>
        "{trial.title()} will count as harvested on {day_text(board.today)}. The note can't be taken back, but its scientist can still record the true harvest."
      </p>
      if trial.planting.harvested_on(board.today) is some(cleared) {
        <RiskWarning before={board} after={board.with_planting(trial.id, cleared)}/>
      }
      <footer>
        <button class="primary">"Save the note"</button>
        <button type="button" autofocus on.click={on.close()}>"Cancel"</button>
      </footer>
    </form>
  </dialog.Dialog>
}
