// The first screen: the field on any day, and what needs someone's attention.
import icons { Icon }
import ../../share/board { Board, ShownTrial }
import ../../share/field { Plot }
import ../../share/flags { Flag, flag_until_harvest }
import ../../share/planting { Planting }
import ../../share/schedule { Day, day_text, span_text }
import ../../src/account
import ../../src/trials
import ./agenda { Agenda }
import ./field_map { FieldMap, Key, Look, Tile }
import ./frame { Shell }
import ./status { CropLabel }

view FieldScreen() at "/" in Shell {
  live board = await Server.trials.board()
  live is_manager = await Server.account.is_manager()
  var days_ahead: Int = 0
  var picked: Plot? = none
  live day = Day(@board.today + @days_ahead)
  live flags = Map.of(@board.trials, trial => (trial.id, flag_until_harvest(@board, trial)))
  live tiles = tiles_on(@board, @day, @flags, @picked)

  <title>"The field"</title>
  <header>
    <hgroup>
      <h1>"The field"</h1>
      <p class="summary">{summary(@tiles, @day)}</p>
    </hgroup>
    <a class="button primary" href="/plan"><Icon name={icons.plus}/>"Plan a trial"</a>
  </header>
  if @board.crops.size == 0 { <FirstSteps is_manager={@is_manager}/> }
  <div class="two-panes side-last">
    <div class="stack">
      <div class="row scrubber">
        <button class="small" disabled={@days_ahead == 0} on.click={@days_ahead = 0}>
          "Today"
        </button>
        <input
          type="range"
          aria-label="Day shown"
          aria-valuetext={day_text(@day)}
          min="-180"
          max="540"
          value={edit @days_ahead}
        />
        <strong>{day_text(@day)}</strong>
      </div>
      <FieldMap
        field={@board.field}
        tiles={@tiles}
        label="The field"
        on.pick={@picked = if @picked == value { none } else { value }}
      >
        <Key look={:booked} label="Booked"/>
        <Key look={:growing} label="Growing"/>
        <Key look={:flowering} label="Flowering"/>
        <Key look={:resting} label="Resting"/>
        <Key look={:free} label="Free"/>
      </FieldMap>
    </div>
    <div class="stack">
      if @picked is some(plot) {
        <PlotCard board={@board} plot={plot} on.close={@picked = none}/>
      }
      <Agenda board={@board}/>
    </div>
  </div>
}

view FirstSteps(is_manager: Bool) {
  <p class="alert">
    if is_manager {
      <span>
        "To open the farm, " <a href="/layout">"lay out the field"</a> ", "
        <a href="/crops">"list its crops"</a>
        " and "
        <a href="/people">"invite the scientists"</a> "."
      </span>
    } else {
      "The farm manager hasn't listed any crops yet."
    }
  </p>
}

fn summary(tiles: [Tile], day: Day) -> Text {
  in_use = tiles.count(tile => tile.look is :growing | :flowering)
  flowering = tiles.count(tile => tile.look is :flowering)
  open = tiles.count(tile => tile.look is not :closed)
  "{day_text(day)}: {in_use} of {open} plots in use, {flowering} in flower"
}

fn tiles_on(board: Board, day: Day, flags: Map<Text, Flag?>, picked: Plot?) -> List<Tile> {
  current = board.trials.filter(
    trial => trial.counted().with_rest(board.crop_of(trial.planting)).last >= day
  )
  board.field.plots().map(plot => {
    Tile { ..tile(board, current, flags, plot, day), is_chosen: picked == plot }
  })
}

// Shows the trial that holds the plot on that day, or else the next one, or else the plot's rest.
// None of the `current` trials has finished its rest.
fn tile(
  board: Board,
  current: [ShownTrial],
  flags: Map<Text, Flag?>,
  plot: Plot,
  day: Day,
) -> Tile {
  here = current.filter(trial => trial.planting.plots.has(plot))
  ahead = here.filter(trial => trial.counted().last_day() >= day)
  if ahead.min_by(trial => not is_in_ground(trial.counted(), day, board.today)) is some(trial) {
    (crop, look) = (board.crop_of(trial.planting), look_on(trial.counted(), day, board.today))
    return Tile {
      plot,
      look,
      color: crop.color,
      caption: crop.name,
      description: "{crop.name}, {look.name}, {trial.title()}",
      flag: flags[trial.id],
    }
  }

  if not board.field.is_open(plot) { return Tile { plot, look: :closed, description: "closed" } }
  if here.is_empty() { return Tile { plot, look: :free, description: "free" } }
  Tile {
    plot,
    look: :resting,
    description: here.map(trial => rest_text(board, trial.counted())).join(", "),
  }
}

fn rest_text(board: Board, planting: Planting) -> Text {
  crop = board.crop_of(planting)
  "resting from {crop.name} through {day_text(planting.with_rest(crop).last)}"
}

// Days to come are shown as planned, but up to today a trial only grows if it has been sown.
fn is_in_ground(planting: Planting, day: Day, today: Day) -> Bool {
  planting.in_ground().has(day) and (planting.is_sown() or day > today)
}

fn look_on(planting: Planting, day: Day, today: Day) -> Look {
  if not is_in_ground(planting, day, today) { return :booked }
  if planting.flowering().has(day) { :flowering } else { :growing }
}

view PlotCard(board: Board, plot: Plot, on.close) {
  live history = board.trials.filter(trial => trial.planting.plots.has(plot)).reversed()

  <section class="card stack plot-card" aria-label="Plot {plot.name()}">
    <div class="row">
      <h2>"Plot {plot.name()}"</h2>
      <button class="ghost icon end" aria-label="Close" on.click={on.close()}>
        <Icon name={icons.x}/>
      </button>
    </div>
    if @history.is_empty() { <p class="muted">"Nothing has been booked here."</p> }
    <ul class="list">
      for trial in @history {
        <li>
          <div>
            <a href="/trials/{trial.id}">{trial.name}</a>
            <small><CropLabel crop={board.crop_of(trial.planting)}/> " · {trial.scientist}"</small>
            <small>{span_text(trial.counted().in_ground())}</small>
            if trial.standing is not none {
              <small class="warning">"Its harvest isn't recorded."</small>
            }
          </div>
        </li>
      }
    </ul>
    if board.field.is_open(plot) {
      <a class="button" href="/plan?plot={plot.name()}">"Plan a trial here"</a>
    }
  </section>
}
