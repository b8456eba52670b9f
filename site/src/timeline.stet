// Trials as bars along a calendar, with their flowering picked out.
import ../../share/board { Board, ShownTrial }
import ../../share/field { plot_names }
import ../../share/flags { Flag }
import ../../share/planting { Planting }
import ../../share/schedule { Day, Span, date_of, month_text, span_text }
import ./status { FlagIcon }

// `trial_id` is none for a trial that isn't booked yet.
pub data Bar {
  name: Text,
  detail: Text,
  planting: Planting,
  trial_id: Text? = none,
  flag: Flag? = none,
  standing_through: Day? = none,  // Today, if it's overdue and counts as standing.
}

// The days that it covers, including those that it's overdue.
fn Bar.days(self) -> Span {
  planned = @planting.in_ground()
  Span { ..planned, last: max(planned.last, @standing_through else planned.last) }
}

fn Bar.overdue_days(self) -> Span { Span { ..@days(), first: @planting.last_day() + 1 } }

pub fn bar_of(trial: ShownTrial) -> Bar {
  detail = "{trial.scientist} · {plot_names(trial.planting.plots)}"
  Bar {
    name: trial.name,
    detail,
    planting: trial.planting,
    trial_id: trial.id,
    standing_through: trial.standing?.last_day(),
  }
}

// `band` is a run of days to mark behind every bar.
pub view Timeline(board: Board, window: Span, bars: [Bar], band: Span? = none) {
  <div class="timeline">
    <div class="backdrop" aria-hidden="true">
      for start in month_starts(window) {
        <span class="month" style.left="{percent(window, start)}%">{month_label(start)}</span>
      }
      if band is some(days) { <Stretch class="band" window={window} days={days}/> }
      if window.has(board.today) {
        <span class="today" style.left="{percent(window, board.today)}%"></span>
      }
    </div>
    <ul>
      for bar in bars key bar.trial_id else "" { <BarRow board={board} window={window} bar={bar}/> }
    </ul>
  </div>
}

view BarRow(board: Board, window: Span, bar: Bar) {
  live description = describe(board, bar)

  <li
    class="crop-{board.crop_of(bar.planting).color.name}"
    class.unsown={not bar.planting.is_sown()}
  >
    <div class="name">
      <span class="title">
        if bar.flag is some(flag) {
          <span class="flag {flag.tone}" role="img" aria-label={flag.label} data-tip={flag.label}>
            <FlagIcon flag={flag}/>
          </span>
        }
        if bar.trial_id is some(id) {
          <a href="/trials/{id}">{bar.name}</a>
        } else {
          <strong>{bar.name}</strong>
        }
      </span>
      <small>{bar.detail}</small>
    </div>
    <div class="track" role="img" aria-label={@description} data-tip={@description}>
      <Stretch class="in-ground" window={window} days={bar.days()}/>
      <Stretch class="overdue" window={window} days={bar.overdue_days()}/>
      <Stretch class="in-flower" window={window} days={bar.planting.flowering()}/>
    </div>
  </li>
}

view Stretch(window: Span, days: Span, ...span) {
  shown = window.shared_with(days)
  if shown.is_empty() { return }
  <span
    style.left="{percent(window, shown.first)}%"
    style.right="{100.0 - percent(window, shown.last + 1)}%"
    ...
  ></span>
}

// How far along the window a day begins.
fn percent(window: Span, day: Int) -> F64 {
  F64(day - window.first) * 100.0 / F64(window.last + 1 - window.first)
}

fn describe(board: Board, bar: Bar) -> Text {
  (flowering, overdue) = (bar.planting.flowering(), bar.overdue_days())
  var text = "{board.crop_of(bar.planting).name}, {span_text(bar.days())}."
  if not flowering.is_empty() { text.add(" Flowers {span_text(flowering)}.") }
  if not overdue.is_empty() { text.add(" Overdue {span_text(overdue)}.") }
  text
}

// A long window names only some of its months, so that the names have room.
fn month_starts(window: Span) -> List<Day> {
  months = date_of(window.first).year_month().through(date_of(window.last).year_month())
  step = months.size.ceil_div(13)
  months
    .filter(month => (month.year * 12 + month.month - 1) % step == 0)
    .map(month => month.first_day().day_number())
    .filter(day => window.has(day))
}

fn month_label(day: Day) -> Text {
  if date_of(day).month == 1 { "{date_of(day).year}" } else { month_text(day) }
}

// Shows one planting above the other trials of its crop that are in the ground with it. `id` is
// its own trial's, or "" if it has none.
pub view SameCropTimeline(board: Board, id: Str, planting: Planting) {
  live ours = Bar {
    name: "This trial",
    detail: plot_names(planting.plots),
    planting,
    standing_through: board.trial(id)?.standing?.last_day(),
  }

  live others = board.trials.filter(other => {
    other.id != id
      and other.planting.crop_id == planting.crop_id
      and other.counted().in_ground().overlaps(@ours.days())
  })

  <Timeline
    board={board}
    window={whole_months(@ours.days())}
    bars={[@ours] + @others.map(other => bar_of(other))}
    band={planting.flowering()}
  />
}

fn whole_months(span: Span) -> Span {
  Span {
    first: date_of(span.first).year_month().first_day().day_number(),
    last: date_of(span.last).year_month().last_day().day_number(),
  }
}
