// A row of the table of trials, which the screen, the search and the download all go by.
import fields
import time { Date }
import ../../share/board { Board, ShownTrial }
import ../../share/crop { Crop }
import ../../share/crossing
import ../../share/field { plot_names }
import ../../share/flags { Flag, all_flags }
import ../../share/schedule { Span, date_of, span_text }
import ./status { Status, status_of }
import ./trials_search

pub data TrialRow {
  id: Text,
  name: Text,
  crop: Crop,
  scientist: Text,
  plots: Text,
  sowing: Date,
  flowering: Flowering,
  harvest: Date,
  status: Status,
  flag: Flag?,
  search_text: Text = "",  // The table only searches fields, so this holds `trials_search.text_of`.
}

pub TrialRow is fields.Fields

// If it didn't flower, these aren't its dates, and `start` only gives it a place in the order.
pub data Flowering { did_flower: Bool, start: Date, end: Date, is_recorded: Bool }

pub Flowering is fields.Fields

pub fn Flowering.text(self) -> Text {
  if not @did_flower { return "Didn't flower" }
  span_text(Span { first: @start.day_number(), last: @end.day_number() })
}

pub fn rows_of(board: Board) -> List<TrialRow> {
  claim result.size == board.trials.size
  claim every i in 0..result.size {
    (result[i].flag == :possibly_crossed)
      == crossing.possibly_crossed(board).has(board.trials[i].id)
  }

  flags = all_flags(board)
  List.filled_by(flags.size, i => row_of(board, board.trials[i], flags[i]))
}

fn row_of(board: Board, trial: ShownTrial, flag: Flag?) -> TrialRow {
  (planting, days) = (trial.planting, trial.planting.flowering())
  var row = TrialRow {
    id: trial.id,
    name: trial.name,
    crop: board.crop_of(planting),
    scientist: trial.scientist,
    plots: plot_names(planting.plots),
    sowing: date_of(planting.schedule.sowing),
    flowering: Flowering {
      did_flower: not days.is_empty(),
      start: date_of(days.first),
      end: date_of(days.last),
      is_recorded: planting.has_recorded_flowering(),
    },
    harvest: date_of(planting.last_day()),
    status: status_of(planting, board.today),
    flag,
  }

  row.search_text = trials_search.text_of(row)
  row
}
