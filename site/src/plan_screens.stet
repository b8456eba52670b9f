// Planning a new trial, and changing one. The form is on one side, and the shaded map on the other.
import drafts
import editing { Draft }
import icons { Icon }
import router
import time { Date }
import ../../share/board { Board, ShownTrial }
import ../../share/plan { Plan, stage_if_sown }
import ../../share/schedule { day_text }
import ../../src/trials
import ./fixed_parts { Fixed, take_back }
import ./frame { Input, Shell }
import ./plan_map { PlanMap, move_dates }
import ./trial_screen { NoSuchTrial }

// `plot` names a plot to begin with.
view NewTrialScreen(plot: Text = "") at "/plan" in Shell {
  live board = await Server.trials.board()
  var draft = Draft<Plan>.blank()
    .preset((edit new) => new.plots.set(@board.field.plots().filter(it => it.name() == plot)))
  live has_begun = @draft.sowing.value() is some(date) and date.day_number() <= @board.today

  <title>"Plan a trial"</title>
  <header>
    <hgroup>
      <h1>"Plan a trial"</h1>
      <p>"Enter its crop and dates, and the map shades the plots that would work."</p>
    </hgroup>
  </header>
  if @board.crops.size == 0 {
    <p class="empty">"The farm manager has to list a crop before a trial can be booked."</p>
    return
  }
  <form
    class="two-panes"
    edits={edit @draft}
    key={1}
    on.submit={
      id = await Server.trials.book(form)
      form.reset()
      router.push("/trials/{id}")
    }
  >
    <div class="card stack">
      <drafts.Autosave name="plan"/>
      <PlanFields plan={edit @draft} board={@board}/>
      if @has_begun {
        <label>
          <input type="checkbox" name="is_sown" checked={edit @draft.is_ticked_sown}/>
          "It has already been sown"
        </label>
        if @draft.is_ticked_sown.value() == true
            and @draft.harvest.value() is some(date)
            and stage_if_sown(date.day_number(), @board.today) is :harvested(day) {
          <p class="alert warning saved-as-harvested" role="status">
            "This will be saved as harvested on {day_text(day)}, for good. A crop that still stands needs a harvest date from today on."
          </p>
        }
      }
    </div>
    <PlanMap plan={edit @draft} board={@board}>
      <button class="primary">"Book these plots"</button>
    </PlanMap>
  </form>
}

view EditTrialScreen(id: Text) at "/trials/{id}/edit" in Shell {
  live board = await Server.trials.board()

  <title>"Change a trial"</title>
  match @board.trial(id) {
    some(trial) if trial.is_mine => <TrialEditor key={trial.id} board={@board} trial={trial}/>
    some(trial) => <h1>"Only {trial.scientist} can change this trial."</h1>
    none => <NoSuchTrial/>
  }
}

view TrialEditor(board: Board, trial: ShownTrial) {
  var draft = Draft.of(Plan.of(trial.name, trial.planting))
  var lost = List<Text>()

  task drop_what_is_fixed {
    restart on @draft, trial

    // The draft follows a change to the trial just after it's drawn.
    await next_draw()
    @lost += take_back(edit @draft, board, trial)
  }

  <header>
    <hgroup>
      <h1>"Change “{trial.name}”"</h1>
      <p>
        match trial.planting.stage {
          :booked
            if trial.planting.schedule.sowing
              < board.today => "Its sowing date has passed, so to change it, choose a new one."
          :booked => "It keeps its booking until you save."
          :sown
            if trial.planting.has_recorded_flowering() => "Its flowering is recorded, so only its name and its harvest can change here."
          :sown => "It has been sown, so it keeps its plots and its crop."
          :harvested(_) => "It has been harvested, so only its name can change."
        }
      </p>
    </hgroup>
  </header>
  <form
    class="two-panes"
    edits={edit @draft}
    key={trial.id}
    on.submit={
      await Server.trials.revise(trial.id, form)
      router.push("/trials/{trial.id}")
    }
  >
    <div class="card stack">
      <drafts.Autosave name="change"/>
      if not @lost.is_empty() {
        <div class="alert warning not-put-back" role="status">
          <div>
            "These couldn't be put back:"
            <ul>
              for at, line in @lost key at { <li>{line}</li> }
            </ul>
          </div>
        </div>
      }
      <PlanFields plan={edit @draft} board={board} fixed={Fixed.of(trial.planting)}/>
    </div>
    <PlanMap plan={edit @draft} board={board} saved={trial}>
      <button
        type="button"
        on.click={
          form.reset()
          router.push("/trials/{trial.id}")
        }
      >
        "Cancel"
      </button>
      <button class="primary">"Save changes"</button>
    </PlanMap>
  </form>
}

// A fixed part's field isn't tied to the draft, since Stet puts back none of a draft that has an
// entry for a disabled field.
view PlanFields(edit plan: Draft<Plan>, board: Board, fixed: Fixed = Fixed {}) {
  live crop_ids =
    board.crops.keys().sorted_by(id => board.crops.get(id)?.name.lower_ascii() else "")

  <Input label="Name" value={edit @plan.name} required/>
  <div>
    <label>
      "Crop"
      if fixed.crop_id is some(id) {
        <select disabled><option value={id}>{board.crops.get(id)?.name else ""}</option></select>
      } else {
        <select value={edit @plan.crop_id} required>
          <option value="">"Choose a crop"</option>
          for id in @crop_ids {
            <option value={id}>{board.crops.get(id)?.name else ""}</option>
          }
        </select>
      }
    </label>
    if board.crops.get(@plan.crop_id.text()) is some(crop) {
      <small class="muted">
        "Pollen travels {crop.pollen_distance.with_commas()} m. A plot rests {crop.rest_days.with_noun("day", "days")}."
        if crop.flowering_margin > 0 {
          " Neighbors keep {crop.flowering_margin.with_noun("day", "days")} between their flowering."
        }
      </small>
    } else if not @plan.crop_id.text().is_empty() {
      <small class="warning" role="status">"The crop that you chose has been removed."</small>
    }
  </div>
  <DateField label="Sowing" date={edit @plan.sowing} fixed={fixed.sowing}/>
  <div class="pair">
    <DateField
      label="Flowering starts"
      date={edit @plan.flowering_start}
      fixed={fixed.flowering_start}
    />
    <DateField label="Flowering ends" date={edit @plan.flowering_end} fixed={fixed.flowering_end}/>
  </div>
  <DateField label="Harvest" date={edit @plan.harvest} fixed={fixed.harvest}/>
  if fixed.sowing is none {
    <div class="pair">
      <button type="button" class="small" on.click={move_dates(edit @plan, -7)}>
        <Icon name={icons.chevron_left}/>
        "A week earlier"
      </button>
      <button type="button" class="small" on.click={move_dates(edit @plan, 7)}>
        "A week later"
        <Icon name={icons.chevron_right}/>
      </button>
    </div>
  }
}

view DateField(label: Str, edit date: Draft<Date>, fixed: Date?) {
  if fixed is some(saved) {
    <Input label={label} type="date" value="{saved}" disabled/>
  } else {
    <Input label={label} type="date" value={edit @date} required/>
  }
}
