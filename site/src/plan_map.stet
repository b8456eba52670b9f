// The planner's map, which shades the plots that would work and says why the others wouldn't.
import editing { Draft }
import time { Date }
import ../../share/board { Board, ShownTrial }
import ../../share/field { Plot, plot_names }
import ../../share/fit
import ../../share/flags { Flag }
import ../../share/plan { Plan, read_schedule }
import ../../share/planting { Clash, Planting }
import ../../share/schedule { day_text, farthest_days }
import ./field_map { FieldMap, Key, Look, Tile }
import ./fixed_parts { Fixed }
import ./timeline { SameCropTimeline }

// `saved` is the trial that's being changed, and `children` are the form's buttons.
pub view PlanMap(
  edit plan: Draft<Plan>,
  board: Board,
  saved: read ShownTrial? = none,
  children: view(),
) {
  live id = saved?.id else ""
  live fixed = Fixed.of(saved?.planting)
  live chosen = @fixed.plots_for(@plan)
  live lost = @chosen.filter(plot => not board.field.is_open(plot))
  live reading = read_draft(@plan, board, saved?.planting)
  live tiles = tiles_for(board, @id, @reading, @chosen)
    .map(tile => if @fixed.plots is not none { without_offer(tile) } else { tile })

  fn toggle(plot: Plot) {
    if @fixed.plots is not none { return }
    if @chosen.has(plot) {
      @plan.plots.set(@chosen.filter(it => it != plot))
    } else if board.field.is_open(plot) {
      @plan.plots.set((@chosen + [plot]).sorted())
    }
  }

  <div class="stack">
    // The buttons come before the map, which can be taller than the window.
    <div class="row choice">
      <div>
        <strong class="verdict" role="status">{verdict(@reading, @tiles, @fixed)}</strong>
        <span class="chosen">
          if @chosen.is_empty() {
            "Press the plots that you want."
          } else {
            "Chosen: {plot_names(@chosen)}"
          }
        </span>
      </div>
      children()
    </div>
    <FieldMap field={board.field} tiles={@tiles} label="Choose plots" on.pick={toggle(value)}>
      <Key look={:works} label="Works"/>
      <Key look={:pollen} label="Too near the same crop in flower"/>
      <Key look={:close_call} label="Close call"/>
      <Key look={:resting} label="Needs its rest"/>
      <Key look={:taken} label="Taken"/>
    </FieldMap>
    if @reading is :complete(planting) {
      <Advice
        board={board}
        id={@id}
        planting={planting}
        fixed={@fixed}
        on.move={move_dates(edit @plan, value)}
      />
    }

    // A plot that has been taken off the field isn't on the map to be pressed.
    if @fixed.plots is none and not @lost.is_empty() {
      <div class="alert warning lost-plots" role="status">
        <span>"{plot_names(@lost)} can no longer be booked."</span>
        <button
          type="button"
          class="small"
          on.click={@plan.plots.set(@chosen.filter(plot => not @lost.has(plot)))}
        >
          "Leave out {plot_names(@lost)}"
        </button>
      </div>
    }
    if @reading is :complete(planting) {
      <SameCropTimeline board={board} id={@id} planting={planting}/>
    }
  </div>
}

type Reading = complete(Planting) | incomplete(hint: Text)

// `was` is none for a trial that's new.
fn read_draft(plan: Draft<Plan>, board: Board, was: Planting?) -> Reading {
  // The map, the advice and the timeline go by this, so they never put a sown trial anywhere else.
  claim if was is some(sown) and sown.is_sown() and result is :complete(it) {
    it.plots == sown.plots
  }

  fixed = Fixed.of(was)

  // The form has the planned harvest, but the one that was recorded counts, and can't change here.
  if was is some(saved) and fixed.harvest is not none { return :complete(saved) }

  crop_id = plan.crop_id.text()
  if not board.crops.has(crop_id) {
    return :incomplete("Choose a crop to see which plots would work.")
  }

  (some(sowing), some(start), some(end), some(harvest)) = (
    plan.sowing.value(),
    plan.flowering_start.value(),
    plan.flowering_end.value(),
    plan.harvest.value(),
  ) else return :incomplete("Enter all four dates to see which plots would work.")
  schedule = read_schedule(sowing, start, end, harvest) catch error {
    return :incomplete(error.message)
  }

  if was is not none and fixed.sowing is none and schedule.sowing < board.today {
    return :incomplete("Choose a new sowing date to see which plots would work.")
  }

  if (was is none and schedule.sowing < board.today - farthest_days)
      or (schedule.harvest - board.today).abs() > farthest_days {
    return :incomplete("Check the year.")
  }

  plots = fixed.plots_for(plan)
  :complete(Planting { crop_id, plots, schedule, expected_flowering: was?.expected_flowering })
}

pub fn move_dates(edit plan: Draft<Plan>, days: Int) {
  move_date(edit plan.sowing, days)
  move_date(edit plan.flowering_start, days)
  move_date(edit plan.flowering_end, days)
  move_date(edit plan.harvest, days)
}

fn move_date(edit date: Draft<Date>, days: Int) {
  if date.value() is some(old_date) and old_date.plus_days(days) is some(moved) { date.set(moved) }
}

fn verdict(reading: Reading, tiles: [Tile], fixed: Fixed) -> Text {
  if reading is :incomplete(hint) { return hint }
  if fixed.plots is not none { return "These plots are sown, and can't change." }
  working = tiles.count(tile => tile.look is :works)
  if working == 0 {
    return "No plot works on these dates. Press one to see when it would."
  }

  "{working} of {tiles.count(tile => tile.look is not :closed)} plots would work."
}

fn tiles_for(board: Board, id: Str, reading: Reading, chosen: [Plot]) -> List<Tile> {
  claim every tile in result {
    (tile.look is :works)
      == (reading is :complete(planting) and fit.would_work(board, id, planting, tile.plot))
  }

  rivals = if reading is :complete(planting) { fit.rivals(board, id, planting) } else { [] }
  board.field.plots().map(plot => {
    (look, description) = shade(board, reading, rivals, plot)
    is_chosen = chosen.has(plot)
    Tile { plot, look, description, is_chosen, flag: if is_chosen { flag_on(look) } else { none } }
  })
}

table flag_on(chosen: Look) -> Flag? {
  :works or :free => none
  :close_call     => :close_call
  else            => :at_risk
}

// A sown trial can't move, so no other plot is shown as working.
fn without_offer(tile: Tile) -> Tile {
  if tile.look is :works and not tile.is_chosen {
    Tile { ..tile, look: :free, description: "free" }
  } else {
    tile
  }
}

fn shade(board: Board, reading: Reading, rivals: [ShownTrial], plot: Plot) -> (Look, Text) {
  if not board.field.is_open(plot) { return (:closed, "closed") }
  :complete(planting) = reading else return (:free, "open")
  risk = fit.obstacle(board, planting, rivals, plot) else return (:works, "works")
  (
    look_of(risk.clash),
    board.explain(risk.clash, Planting { ..planting, plots: [plot] }, risk.other),
  )
}

table look_of(clash: Clash) -> Look {
  :occupied   => :taken
  :unrested   => :resting
  :pollen     => :pollen
  :close_call => :close_call
}

// Says what's wrong with the chosen plots, and offers the nearest dates on which they'd all work.
view Advice(board: Board, id: Str, planting: Planting, fixed: Fixed, on.move: Int) {
  live problems = board.risks_to(id, planting)

  if @problems.is_empty() { return }
  <div class="alert warning advice" role="status">
    <div class="stack">
      // The offers come first, so that no number of reasons pushes them out of the window.
      if fixed.sowing is none {
        <div class="row">
          for day in fit.nearest_sowings(board, id, planting) {
            shift = day - planting.schedule.sowing
            <button type="button" class="small" on.click={on.move(shift)}>
              "Sow {shift.abs().with_noun("day", "days")} {if shift < 0 { "earlier" } else { "later" }}, on {day_text(day)}"
            </button>
          }
        </div>
      }
      for risk in @problems key "{risk.other.id} {risk.clash.name}" {
        <p class="reason">{board.explain(risk.clash, planting, risk.other)}</p>
      }
    </div>
  </div>
}
