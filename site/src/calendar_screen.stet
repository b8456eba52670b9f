// A year of trials, with each crop's together, so that their flowering can be compared.
import icons { Icon }
import time { Date }
import ../../share/board { Board }
import ../../share/flags { flag_until_harvest }
import ../../share/schedule { Span, date_of }
import ../../src/trials
import ./frame { Shell }
import ./timeline { Bar, Timeline, bar_of }

view CalendarScreen(year: Int? = none) at "/calendar" in Shell {
  live board = await Server.trials.board()
  live shown = (year else date_of(@board.today).year).clamp(1, 9_998)
  live window = days_of(@shown)
  live bars = bars_in(@board, @window)

  <title>"Calendar"</title>
  <header>
    <hgroup>
      <h1>"Calendar for {@shown}"</h1>
      <p>
        "Each bar runs from sowing to harvest, and its solid part is flowering. A dashed one isn't sown yet, and a hatched part is overdue."
      </p>
    </hgroup>
    <a class="button" href="/calendar?year={@shown - 1}">
      <Icon name={icons.chevron_left}/>"{@shown - 1}"
    </a>
    <a class="button" href="/calendar?year={@shown + 1}">
      "{@shown + 1}"<Icon name={icons.chevron_right}/>
    </a>
  </header>
  if @bars.is_empty() {
    <p class="empty">"No trials grow in {@shown}."</p>
  } else {
    <Timeline board={@board} window={@window} bars={@bars}/>
  }
}

fn days_of(year: time.Year) -> Span {
  Span {
    first: Date { year, month: 1, day: 1 }.day_number(),
    last: Date { year, month: 12, day: 31 }.day_number(),
  }
}

fn bars_in(board: Board, window: Span) -> List<Bar> {
  board.trials
    .filter(trial => trial.counted().in_ground().overlaps(window))
    .sorted_by(trial => board.crop_of(trial.planting).name.lower_ascii())
    .map(trial => {
      bar = bar_of(trial)
      crop = board.crop_of(trial.planting)
      Bar { ..bar, detail: "{crop.name} · {bar.detail}", flag: flag_until_harvest(board, trial) }
    })
}
